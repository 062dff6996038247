// Checks that no one leaking valve would join two fluids that are double-isolated. A leak makes one
// region of those on its two sides, so it's enough to compare what they hold.
part proofs/leaks

import ./clashes
import ./galleries { Gallery, Leak, Meeting, Place }
import ./histories { History, Sample }
import ./leftovers { Body, Leftovers, bodies_in_mains }
import ./lineups { Lineup }
import ./mixing
import ./neighbors { Mains }
import ./plant { Isolation, LinkId, ModeId, Plant, PointId, Problem }
import ./zones { Zones }

// Some points that are joined while nothing leaks. Either they're open to the mains, or each unit
// that's in `mode` has its own.
type Region = mains(zone: PointId) | own(mode: ModeId, zone: PointId)

type UnitZones = SideTable<ModeId, Zones>

// The plant while there are units in each of `mains.modes`.
type Regions { mains: read Mains, unit_zones: read UnitZones }

data Held { region: Region, body: Body }

// A valve that may leak, in a unit that's in or entering `mode`.
data LeakSite { mode: ModeId, valve: LinkId }

// Each pair of regions that some leak would make one, in both orders, with the first such leak.
type Pairs = Map<(Region, Region), LeakSite>

// A change only ever has part of one of its two modes open, so it's enough to look at whole modes.
// This has to come after the checks for open paths, or it could blame a valve for one of those.
pub fn check_leaks(plant: Plant, lineups: SideTable<ModeId, Lineup>, leftovers: Leftovers) {
  proved require leftovers.accounts_for(plant, lineups.items)
  proved require galleries.keeps_fluids_apart(plant, lineups.items),
    mixing.isolates_incompatible_fluids(plant)
  claim if succeeds { galleries.withstands_leaks(plant, lineups.items) }

  if plant.isolations.is_empty() { return }

  sections = zones.sections_of(plant)
  reaches = neighbors.reaches_of(plant, sections, lineups)
  unit_zones = UnitZones.filled_by(lineups.items, lineup => zones.zones_of(plant, lineup.open))
  combinations = in_use_together(plant)
  for at, modes in combinations {
    invariant every done in combinations[..at] {
      withstand_leaks_together(plant, lineups.items, done)
    }

    mains = Mains(plant, modes, sections, reaches)
    regions = Regions { mains, unit_zones }
    (contents, pairs) = (regions.contents(plant, leftovers), regions.joined_by_leaks(plant))
    check_pairs(plant, leftovers, contents, pairs)
    proof safe_pairs_withstand_leaks(plant, lineups.items, leftovers, regions, contents, pairs)
  }
}

fn in_use_together(plant: Plant) -> List<List<ModeId>> {
  claim every gallery: Gallery {
    if galleries.is_possible(plant, gallery) {
      any modes in result { neighbors.covers(modes, [], gallery) }
    }
  } by {
    if plant.units.size == 1 and mode_of(gallery, 0) is some(mode) {
      prove neighbors.covers(result[Int(mode)], [], gallery)
    }
  }

  if plant.units.size != 1 { return neighbors.combinations(plant) }
  List.filled_by(plant.modes.size, mode => [ModeId(mode)])
}

fn check_pairs(plant: Plant, leftovers: Leftovers, contents: [Held], pairs: Pairs) {
  claim if succeeds {
    every (near, far), _ in pairs { are_safe_to_join(plant, leftovers, contents, near, far) }
  }

  grouped = contents.group_by(held => (held.region, held.body.fluid))
  prove every held in contents {
    grouped.get((held.region, held.body.fluid)) is some(group) and group.has(held)
  }

  for (near, far), site in pairs {
    for at, isolation in plant.isolations {
      invariant every done in plant.isolations[..at] {
        every a in contents {
          every b in contents {
            if (a.region, a.body.fluid, b.region, b.body.fluid)
                == (near, done.first, far, done.other) {
              never_meet(plant, leftovers, a, b)
            }
          }
        }
      }

      these = grouped.get((near, isolation.first)) else continue
      those = grouped.get((far, isolation.other)) else continue
      (a, b) = clashes.find_together(
        plant,
        leftovers,
        these.map(held => held.body),
        those.map(held => held.body),
        (a, b) => is_within_unit(plant, near, far) or neighbors.are_in_one_unit(plant, a, b),
      ) else continue
      fail explain(plant, isolation, site, a, b)
    }
  }
}

fn Regions.region_of(self, mode: ModeId, point: PointId) -> Region {
  claim @at(mode, point) == result

  zone = @mains.zone_in(mode, point) else return :own(mode, @unit_zones[mode][point])
  :mains(zone)
}

// The fluids in the mains, and the leftovers that a unit may bring into any of the modes.
fn Regions.contents(self, plant: Plant, leftovers: Leftovers) -> List<Held> {
  claim has_contents(plant, leftovers, self, result)

  @mains.modes.flat_map(mode => {
    bodies_in(plant, leftovers, mode)
      .map(body => Held { region: @region_of(mode, body.point), body })
  })
}

fn bodies_in(plant: Plant, leftovers: Leftovers, mode: ModeId) -> List<Body> {
  claim every body: Body {
    if is_brought_in(plant, leftovers, mode, body) { result.has(body) }
  }

  entries = plant.changes.filter(change => change.to == mode)
  bodies_in_mains(plant) + entries.flat_map(change => leftovers.opened_by(change))
}

fn Regions.joined_by_leaks(self, plant: Plant) -> Pairs {
  claim every site: LeakSite {
    if @mains.modes.has(site.mode) { has_sides(plant, self, site, result) }
  }

  var pairs = Pairs()
  for at, mode in @mains.modes {
    for valve: LinkId, link in plant.links {
      invariant every done: LeakSite {
        if @mains.modes[..at].has(done.mode) or (done.mode == mode and Int(done.valve) < valve) {
          has_sides(plant, self, done, pairs)
        }
      }

      if link.kind is not :valve { continue }
      (from, to) = (@region_of(mode, link.from), @region_of(mode, link.to))

      // A path may cross the leak and come back, so each side is paired with itself too.
      for pair in [(from, to), (to, from), (from, from), (to, to)] {
        if not pairs.has(pair) { pairs[pair] = LeakSite { mode, valve } }
      }
    }
  }

  pairs
}

// Whether the bodies in two regions that a leak joins are all in the unit that leaks.
fn is_within_unit(plant: Plant, near: Region, far: Region) -> Bool {
  plant.units.size == 1 or (near is :own(_, _) and far is :own(_, _))
}

fn explain(plant: Plant, isolation: Isolation, site: LeakSite, a: Body, b: Body) -> Problem {
  Problem {
    line: isolation.line,
    message: "a leak in '{plant.links[site.valve].name}', while its unit is in or entering "
      + "{plant.modes[site.mode].name}, would join {a.describe(plant)} "
      + "to {b.describe(plant)}",
  }
}
