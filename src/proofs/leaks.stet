// Why `check_leaks` misses no path. One that doesn't cross the leak is open anyway, and so is safe.
// Any other has both its ends in the regions beside the leak, and the fluid at each has a body
// there.
part of leaks

spec fn Regions.at(self, mode: ModeId, point: PointId) -> Region? {
  if @mains.zone_in(mode, point) is some(zone) { return :mains(zone) }
  joined = try @unit_zones.items.get(Int(mode))
  :own(mode, try joined.items.get(Int(point)))
}

spec fn are_regions(plant: Plant, lined_up: [Lineup], regions: Regions) -> Bool {
  regions.mains.accounts_for(plant, lined_up)
    and regions.unit_zones.items.size == lined_up.size
    and every at, lineup in lined_up {
      zones.are_zones(plant, lineup.open, regions.unit_zones.items[at])
    }
}

// Whether a body is in a main, or is a leftover that some change into this mode opens.
spec fn is_brought_in(plant: Plant, leftovers: Leftovers, mode: ModeId, body: Body) -> Bool {
  body.is_in_main(plant)
    or any change in plant.changes { change.to == mode and leftovers.is_opened_by(change, body) }
}

spec fn has_contents(
  plant: Plant,
  leftovers: Leftovers,
  regions: Regions,
  contents: [Held],
) -> Bool {
  every mode in regions.mains.modes {
    every body: Body {
      if is_brought_in(plant, leftovers, mode, body)
          and regions.at(mode, body.point) is some(region) {
        contents.has(Held { region, body })
      }
    }
  }
}

spec fn is_side(plant: Plant, regions: Regions, site: LeakSite, region: Region) -> Bool {
  plant.links.get(Int(site.valve)) is some(link)
    and link.kind is :valve
    and (regions.at(site.mode, link.from) == region or regions.at(site.mode, link.to) == region)
}

// Whether each end of a valve is in some region.
spec fn is_mapped(plant: Plant, regions: Regions, site: LeakSite) -> Bool {
  link = plant.links.get(Int(site.valve)) else return true
  link.kind is not :valve
    or (regions.at(site.mode, link.from) is not none and regions.at(site.mode, link.to) is not none)
}

spec fn has_sides(plant: Plant, regions: Regions, site: LeakSite, pairs: Pairs) -> Bool {
  is_mapped(plant, regions, site) and every near: Region {
    every far: Region {
      if is_side(plant, regions, site, near) and is_side(plant, regions, site, far) {
        pairs.has((near, far))
      }
    }
  }
}

// Whether two bodies would have to be in one unit, and no history puts them there.
spec fn never_meet(plant: Plant, leftovers: Leftovers, a: Held, b: Held) -> Bool {
  (is_within_unit(plant, a.region, b.region)
      or neighbors.are_in_one_unit(plant, a.body.origin, b.body.origin))
    and not leftovers.coincide(plant, a.body, b.body)
}

spec fn are_safe_to_join(
  plant: Plant,
  leftovers: Leftovers,
  contents: [Held],
  near: Region,
  far: Region,
) -> Bool {
  every a in contents {
    every b in contents {
      if a.region == near
          and b.region == far
          and mixing.is_isolated_from(plant, a.body.fluid, b.body.fluid) {
        never_meet(plant, leftovers, a, b)
      }
    }
  }
}

spec fn withstand_leaks_together(plant: Plant, lined_up: [Lineup], modes: [ModeId]) -> Bool {
  every gallery: Gallery {
    if galleries.is_possible(plant, gallery) and neighbors.covers(modes, [], gallery) {
      galleries.is_leakproof(plant, lined_up, gallery)
    }
  }
}

spec fn mode_of(gallery: Gallery, unit: Int) -> ModeId? {
  (try gallery.units.get(unit)).modes.last()
}

spec fn region_at(regions: Regions, gallery: Gallery, place: Place) -> Region? {
  regions.at(try mode_of(gallery, place.unit), place.point)
}

// Whether two places are in one region, and in one unit unless that's open to the mains.
spec fn share_region(regions: Regions, gallery: Gallery, a: Place, b: Place) -> Bool {
  region_at(regions, gallery, a) == region_at(regions, gallery, b)
    and (a.unit == b.unit or region_at(regions, gallery, a) is some(:mains(_)))
}

spec fn is_beside(
  plant: Plant,
  regions: Regions,
  gallery: Gallery,
  leak: Leak,
  place: Place,
) -> Bool {
  mode = mode_of(gallery, leak.unit) else return false
  region = region_at(regions, gallery, place) else return false
  is_side(plant, regions, LeakSite { mode, valve: leak.valve }, region)
    and (place.unit == leak.unit or region is :mains(_))
}

proof fn step_stays_in_region(
  plant: Plant,
  lined_up: [Lineup],
  regions: Regions,
  gallery: Gallery,
  a: Place,
  b: Place,
) {
  require are_regions(plant, lined_up, regions), galleries.is_possible(plant, gallery)
  require neighbors.covers(regions.mains.modes, [], gallery), 0 <= b.unit < gallery.units.size
  require galleries.are_adjacent(plant, galleries.open_valves(lined_up, gallery), a, b)
  claim share_region(regions, gallery, a, b)

  if a.unit == b.unit and mode_of(gallery, a.unit) is some(mode) {
    zones.link_joins(plant, lined_up[Int(mode)].open, a.point, b.point)
  }
}

proof fn path_stays_beside_leak(
  plant: Plant,
  lined_up: [Lineup],
  regions: Regions,
  gallery: Gallery,
  leak: Leak,
  path: [Place],
) {
  spec open = galleries.open_valves(lined_up, gallery)

  require are_regions(plant, lined_up, regions), galleries.is_possible(plant, gallery)
  require neighbors.covers(regions.mains.modes, [], gallery)
  require galleries.is_leaky_path(plant, open, leak, path)
  require if mode_of(gallery, leak.unit) is some(mode) {
    is_mapped(plant, regions, LeakSite { mode, valve: leak.valve })
  }

  claim (galleries.is_open_path(plant, open, path)
      and share_region(regions, gallery, path[0], path[path.size - 1]))
    or (is_beside(plant, regions, gallery, leak, path[0])
      and is_beside(plant, regions, gallery, leak, path[path.size - 1]))

  if path.size > 1 {
    (a, b) = (path[path.size - 2], path[path.size - 1])
    path_stays_beside_leak(plant, lined_up, regions, gallery, leak, path[..path.size - 1])
    if galleries.are_adjacent(plant, open, a, b) {
      step_stays_in_region(plant, lined_up, regions, gallery, a, b)
    } else {
      // This step crosses the leak itself.
      prove is_beside(plant, regions, gallery, leak, a)
        and is_beside(plant, regions, gallery, leak, b)
    }
  }
}

// Whether a body is in a unit, and has the fluid and the region of a sample from it.
spec fn is_held(
  plant: Plant,
  leftovers: Leftovers,
  regions: Regions,
  unit: History,
  sample: Sample,
  held: Held,
) -> Bool {
  unit.modes.last() is some(mode)
    and regions.at(mode, sample.point) == held.region
    and held.body.fluid == sample.fluid
    and leftovers.is_in(plant, unit.modes, held.body)
}

proof fn sample_is_held(
  plant: Plant,
  lined_up: [Lineup],
  leftovers: Leftovers,
  regions: Regions,
  contents: [Held],
  unit: History,
  sample: Sample,
) {
  require leftovers.accounts_for(plant, lined_up), are_regions(plant, lined_up, regions)
  require has_contents(plant, leftovers, regions, contents)
  require histories.is_history(plant, unit.modes), galleries.is_in_group(unit, regions.mains.modes)
  require histories.may_hold(plant, lined_up, unit.modes, sample.point, sample.fluid)

  spec mode = unit.modes[unit.modes.size - 1]

  require regions.at(mode, sample.point) is not none

  claim any held in contents { is_held(plant, leftovers, regions, unit, sample, held) }

  leftovers.sample_has_body(plant, lined_up, unit.modes, sample)
}

proof fn safe_pairs_withstand_leaks(
  plant: Plant,
  lined_up: [Lineup],
  leftovers: Leftovers,
  regions: Regions,
  contents: [Held],
  pairs: Pairs,
) {
  require leftovers.accounts_for(plant, lined_up), are_regions(plant, lined_up, regions)
  require galleries.keeps_fluids_apart(plant, lined_up), mixing.isolates_incompatible_fluids(plant)
  require has_contents(plant, leftovers, regions, contents)
  require every site: LeakSite {
    if regions.mains.modes.has(site.mode) { has_sides(plant, regions, site, pairs) }
  }

  require every (near, far), _ in pairs { are_safe_to_join(plant, leftovers, contents, near, far) }
  claim withstand_leaks_together(plant, lined_up, regions.mains.modes)

  prove every gallery: Gallery {
    every leak: Leak {
      every meeting: Meeting {
        if galleries.is_possible(plant, gallery)
            and neighbors.covers(regions.mains.modes, [], gallery) {
          not galleries.leak_mixes(plant, lined_up, gallery, leak, meeting)
        }
      }
    }
  } by {
    (start, end) = (meeting.path[0], meeting.path[meeting.path.size - 1])
    path_stays_beside_leak(plant, lined_up, regions, gallery, leak, meeting.path)
    prove not galleries.mixes(plant, lined_up, gallery, meeting)
    prove is_beside(plant, regions, gallery, leak, start)
      and is_beside(plant, regions, gallery, leak, end)

    (one, a) = (gallery.units[start.unit], Sample { point: start.point, fluid: meeting.first })
    (other, b) = (gallery.units[end.unit], Sample { point: end.point, fluid: meeting.last })
    sample_is_held(plant, lined_up, leftovers, regions, contents, one, a)
    sample_is_held(plant, lined_up, leftovers, regions, contents, other, b)
    prove every first in contents {
      every second in contents {
        not (is_held(plant, leftovers, regions, one, a, first)
          and is_held(plant, leftovers, regions, other, b, second))
      }
    } by {
      // The two bodies were compared, so they'd have to be in one unit, which can't hold both.
      prove pairs.has((first.region, second.region))
      prove never_meet(plant, leftovers, first, second)
      prove start.unit == end.unit
    }
  }
}
