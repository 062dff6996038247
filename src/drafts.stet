// Works out everything that goes on the sheets, and refuses a plant that can't be run safely.
part proofs/drafts

import ./blame
import ./carryover
import ./cavities
import ./clashes
import ./feeding
import ./galleries
import ./histories
import ./leaks
import ./leftovers { Leftovers }
import ./lineups { Lineup }
import ./mixing
import ./neighbors
import ./plant { Change, LinkId, ModeId, Plant }
import ./steps { Step }

// The units match, so this is the same for each, apart from the tags.
pub type Draft { pub readonly plant: Plant, pub readonly lineups: SideTable<ModeId, Lineup> }
  claim every lineup in @lineups.items { mixing.keeps_mains_apart(@plant, lineup.open) }
  // No open path in a unit joins incompatible fluids, in the mains or left by any run of changes.
  claim histories.keeps_fluids_apart(@plant, @lineups.items)
  // Nor does a path through other units.
  claim galleries.keeps_fluids_apart(@plant, @lineups.items)
  // Nor would one leaking valve join fluids that are double-isolated.
  claim galleries.withstands_leaks(@plant, @lineups.items)
  // No change carries a leftover into a main that's allowed to meet something that it mustn't.
  claim histories.keeps_mains_clean(@plant, @lineups.items)
  // Each mode's lineup is traced from that mode's flows.
  claim @lineups.items.size == @plant.modes.size
  claim every at, mode in @plant.modes { lineups.is_lineup_for(@plant, mode, @lineups.items[at]) }
  claim every lineup in @lineups.items {
    feeding.has_pumps_in_series(@plant, lineup.routes, lineup.needed_by)
  }
  // No flow escapes to a main or a drain that its mode doesn't name.
  claim every at, mode in @plant.modes { lineups.contains_flows(@plant, mode, @lineups.items[at]) }
  // In every mode, a bleed is open if both its blocks are closed, and otherwise only for a flow.
  claim every lineup in @lineups.items { lineups.bleeds_cavities(@plant, lineup) }
  claim cavities.are_sound(@plant)
  // A locked-open valve is open in every mode.
  claim every lineup in @lineups.items {
    every valve in @plant.locked { lineup.open.has(valve) }
  }
  claim @plant.locks_only_valves()

// Fails with the first Problem that it finds.
pub fn draft(take plant: Plant) -> Draft {
  proved require every bleed in plant.bleeds { cavities.is_well_formed(plant, bleed) }
  proved require mixing.isolates_incompatible_fluids(plant), plant.locks_only_valves()

  cavities.check_cavities(plant)
  mixing.check_mains(plant, open: plant.locked, line: none)

  var lined_up = SideTable<ModeId, Lineup>.new()
  for mode in plant.modes {
    lineup = lineups.line_up(plant, mode)
    mixing.check_mains(plant, lineup.open, mode.line)
    lined_up.push(lineup)
  }

  leftovers = Leftovers.follow(plant, lined_up)
  if clashes.find_unsafe_change(plant, lined_up, leftovers) is some(first) {
    fail blame.explain(plant, lined_up, leftovers, suspects: plant.changes[first..])
  }

  proof clashes.safe_changes_keep_fluids_apart(plant, leftovers, lined_up.items)
  neighbors.check_neighbors(plant, lined_up, leftovers)
  carryover.check_carryover(plant, lined_up, leftovers)
  leaks.check_leaks(plant, lined_up, leftovers)

  Draft { plant, lineups: lined_up }
}

// Whether some of a mode's flows run through a pump, and these steps leave every valve on them
// open, and on the flows in series with them.
spec fn can_pump(plant: Plant, from: Lineup, done: [Step], pump: LinkId, lineup: Lineup) -> Bool {
  lineup.passes(pump) and every valve: LinkId {
    if plant.link_is(valve, :valve) and is_in_series(plant, lineup, pump, valve) {
      steps.is_open(from, done, valve)
    }
  }
}

// Whether a link is on one of a pump's flows, on one that feeds those, or on one that they feed.
spec fn is_in_series(plant: Plant, lineup: Lineup, pump: LinkId, link: LinkId) -> Bool {
  any own, route in lineup.routes {
    any other, other_route in lineup.routes {
      route.parts.has(:link(pump))
        and other_route.parts.has(:link(link))
        and (own == other or feeding.are_in_series(plant, lineup.routes, own, other))
    }
  }
}

pub fn Draft.steps_of(self, change: Change) -> List<Step> {
  require Int(change.from) < @lineups.items.size, Int(change.to) < @lineups.items.size
  spec from = @lineups[change.from]
  spec to = @lineups[change.to]

  // In the end, just the valves and pumps that the new mode's flows pass are open and running,
  // along with the locked-open valves, and the bleeds between closed blocks.
  claim every id: LinkId {
    steps.is_open(from, result, id) == lineups.must_be_open(@plant, to, id)
      and steps.is_running(from, result, id) == (@plant.link_is(id, :pump) and to.passes(id))
  }

  // What's opened or closed is a valve, and what's started or stopped is a pump.
  claim every step in result {
    @plant.link_is(step.link, if step.action is :open | :close { :valve } else { :pump })
  }

  // A valve is only listed if just one of the two modes opens it, and its step really moves it.
  claim every at, step in result {
    if step.action is :open | :close {
      lineups.must_be_open(@plant, from, step.link) != lineups.must_be_open(@plant, to, step.link)
        and steps.is_open(from, result[..at], step.link) == (step.action is :close)
    }
  }

  // No step names a locked-open valve, and each of them is open throughout.
  claim every step in result { not @plant.locked.has(step.link) }
  claim every at in 0..=result.size {
    every valve in @plant.locked { steps.is_open(from, result[..at], valve) }
  }

  // At no step are valves open together that aren't open together in one of the two modes.
  claim every at in 0..=result.size {
    steps.is_within(from, result[..at], from) or steps.is_within(from, result[..at], to)
  }

  // At no step is a bleed open together with one of its blocks, unless a flow runs through it.
  claim every at in 0..=result.size {
    every bleed in @plant.bleeds {
      if steps.is_open(from, result[..at], bleed.valve)
          and any block in bleed.blocks { steps.is_open(from, result[..at], block) } {
        from.passes(bleed.valve) or to.passes(bleed.valve)
      }
    }
  }

  // A pump is started only after its whole path is open.
  claim every at, step in result {
    if step.action is :start { can_pump(@plant, from, result[..at], step.link, to) }
  }

  // A pump is stopped before any of its path closes.
  claim every at, step in result {
    every route in from.routes {
      every pump: LinkId {
        if step.action is :close
            and route.parts.has(:link(step.link))
            and route.parts.has(:link(pump)) {
          not steps.is_running(from, result[..at], pump)
        }
      }
    }
  }

  // No pump ever runs against a closed valve, or with its supply shut.
  claim every at in 0..=result.size {
    every pump: LinkId {
      if steps.is_running(from, result[..at], pump) {
        can_pump(@plant, from, result[..at], pump, from)
          or can_pump(@plant, from, result[..at], pump, to)
      }
    }
  }

  // A pump only runs right through a change if those in series with it do.
  claim every pump in from.running {
    every step in result {
      if step.action is :stop and is_in_series(@plant, from, pump, step.link) {
        result.has(Step { action: :stop, link: pump })
      }
    }
  }

  proof lineups.works_what_it_passes(@plant, @plant.modes[change.from], from)
  proof lineups.works_what_it_passes(@plant, @plant.modes[change.to], to)
  checklist = steps.steps_between(@lineups[change.from], @lineups[change.to])
  proof open_paths_can_be_pumped(self, change.from, from, checklist)
  proof open_paths_can_be_pumped(self, change.to, from, checklist)
  proof series_stops_together(self, change.from, checklist)
  checklist
}
