// Why it's enough to follow the leftovers that are listed for each change.
part of carryover

spec fn lists_supplies(plant: Plant, open: [LinkId], traced: [Route], listed: Set<Sample>) -> Bool {
  every sample: Sample {
    listed.has(sample) == any route in traced {
      any at in 0..route.parts.size {
        histories.supplies_from(plant, open, route.parts, at, sample)
      }
    }
  }
}

spec fn are_supplies(plant: Plant, lined_up: [Lineup], supplies: Supplies) -> Bool {
  supplies.items.size == lined_up.size and every mode, lineup in lined_up {
    every sample: Sample {
      supplies.items[mode].has(sample) == histories.supplies(plant, lineup, sample)
    }
  }
}

// Whether a route carries none of these bodies into a main that it spoils, before the part at
// `end`.
spec fn is_clean_until(
  plant: Plant,
  open: [LinkId],
  parts: [Part],
  end: Int,
  bodies: [Body],
) -> Bool {
  every at, part in parts {
    every body in bodies {
      every main: PointId {
        if at < end
            and part is :point(reached)
            and zones.is_main_or_closed_drain(plant, reached)
            and zones.are_joined(plant, plant.locked, reached, main)
            and histories.picks_up(plant, open, parts[..at], body.point) {
          not histories.is_spoiled_by(plant, main, body.fluid)
        }
      }
    }
  }
}

spec fn has_excuse(
  plant: Plant,
  lined_up: [Lineup],
  to: Lineup,
  left: Sample,
  left_by: ModeId,
) -> Bool {
  was_supplied =
    lined_up.get(Int(left_by)) is some(lineup) and histories.supplies(plant, lineup, left)
  histories.is_open_to(plant, to, left.point, left.fluid)
    and (not was_supplied or histories.supplies(plant, to, left))
}

spec fn is_clean_change(
  plant: Plant,
  lined_up: [Lineup],
  leftovers: Leftovers,
  change: Change,
) -> Bool {
  lined_up.get(Int(change.to)) is some(to) and every body: Body {
    every main: PointId {
      if leftovers.is_opened_by(change, body)
          and histories.carries_into(plant, to, body.point, main)
          and histories.is_spoiled_by(plant, main, body.fluid) {
        body.origin is :leftover(left_by, _)
          and has_excuse(
            plant,
            lined_up,
            to,
            Sample { point: body.point, fluid: body.fluid },
            left_by,
          )
      }
    }
  }
}

proof fn clean_changes_keep_mains_clean(plant: Plant, lined_up: [Lineup], leftovers: Leftovers) {
  require leftovers.accounts_for(plant, lined_up)
  require every change in plant.changes { is_clean_change(plant, lined_up, leftovers, change) }
  claim histories.keeps_mains_clean(plant, lined_up)

  prove every history: History {
    every left: Sample {
      every main: PointId {
        not histories.spoils_main(plant, lined_up, history.modes, left, main)
      }
    }
  } by {
    earlier = histories.before_last(history.modes)
    to = lined_up[Int(history.modes[history.modes.size - 1])]
    some_mode_left_it(plant, lined_up, earlier, left)
    prove every left_by: ModeId {
      if histories.is_left_by(plant, lined_up, earlier, left, left_by) {
        has_excuse(plant, lined_up, to, left, left_by)
      }
    } by {
      leftovers.leftover_has_body(plant, lined_up, history.modes, left, left_by)
      prove every body: Body {
        if leftovers.is_leftover_of(plant, history.modes, left, left_by, body) {
          has_excuse(plant, lined_up, to, left, left_by)
        }
      } by {
        pocket_goes_together(plant, to, left, body.point, main)
        if lined_up.get(Int(left_by)) is some(lineup) {
          pocket_goes_together(plant, lineup, left, body.point, main)
        }
      }
    }
  }
}

// Two points that no valve parts are supplied alike, and are open and carried to the same mains.
proof fn pocket_goes_together(
  plant: Plant,
  lineup: Lineup,
  left: Sample,
  pocket: PointId,
  main: PointId,
) {
  spec alone = histories.unit_alone(plant)

  require zones.are_joined(alone, [], left.point, pocket)

  claim histories.carries_into(plant, lineup, left.point, main)
    == histories.carries_into(plant, lineup, pocket, main)
  claim histories.is_open_to(plant, lineup, left.point, left.fluid)
    == histories.is_open_to(plant, lineup, pocket, left.fluid)
  claim histories.supplies(plant, lineup, left)
    == histories.supplies(plant, lineup, Sample { ..left, point: pocket })

  // A junction that's joined to one inside the unit is joined to the other.
  zones.more_links_join(alone, [], alone, lineup.open, left.point, pocket)
  zones.joining_is_an_equivalence(alone, lineup.open)

  // So is a main, in the whole plant.
  zones.more_links_join(alone, [], plant, lineup.open, left.point, pocket)
}
