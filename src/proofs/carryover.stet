// Why it's enough to follow the leftovers that are listed for each change.
part of carryover

// Whether a route carries none of these bodies into a main that it spoils, before the part at
// `end`.
spec fn is_clean_until(
  plant: Plant,
  open: [LinkId],
  parts: [Part],
  end: Int,
  bodies: [Body],
) -> Bool {
  every at, part in parts {
    every body in bodies {
      every main: PointId {
        if at < end
            and part is :point(reached)
            and zones.is_main(plant, reached)
            and zones.are_joined(plant, plant.locked, reached, main)
            and histories.picks_up(plant, open, parts[..at], body.point) {
          not histories.is_spoiled_by(plant, main, body.fluid)
        }
      }
    }
  }
}

spec fn is_clean_change(
  plant: Plant,
  lined_up: [Lineup],
  standing: Leftovers,
  change: Change,
) -> Bool {
  lined_up.get(Int(change.to)) is some(to) and every body: Body {
    every main: PointId {
      if standing.is_opened_by(change, body)
          and histories.carries_into(plant, to, body.point, main)
          and histories.is_spoiled_by(plant, main, body.fluid) {
        histories.is_open_to(plant, to, body.point, body.fluid)
      }
    }
  }
}

proof fn clean_changes_keep_mains_clean(plant: Plant, lined_up: [Lineup], standing: Leftovers) {
  require standing.accounts_for(plant, lined_up)
  require every change in plant.changes { is_clean_change(plant, lined_up, standing, change) }
  claim histories.keeps_mains_clean(plant, lined_up)

  prove every history: History {
    every left: Sample {
      every main: PointId {
        not histories.spoils_main(plant, lined_up, history.modes, left, main)
      }
    }
  } by {
    leftovers.leftover_has_body(standing, plant, lined_up, history.modes, left)
    to = lined_up[Int(history.modes[history.modes.size - 1])]
    prove every body: Body {
      not standing.is_leftover_of(plant, history.modes, left, body)
    } by {
      pocket_goes_together(plant, to, left, body.point, main)
    }
  }
}

// Two points that no valve parts are supplied alike, and are carried to the same mains.
proof fn pocket_goes_together(
  plant: Plant,
  lineup: Lineup,
  left: Sample,
  pocket: PointId,
  main: PointId,
) {
  spec alone = histories.unit_alone(plant)

  require zones.are_joined(alone, [], left.point, pocket)
  require histories.carries_into(plant, lineup, left.point, main)
  require not histories.is_open_to(plant, lineup, left.point, left.fluid)

  claim histories.carries_into(plant, lineup, pocket, main)
  claim not histories.is_open_to(plant, lineup, pocket, left.fluid)

  // A junction that's joined to one inside the unit is joined to the other.
  zones.more_links_join(alone, [], alone, lineup.open, left.point, pocket)
  zones.joining_is_an_equivalence(alone, lineup.open)

  // So is a main, in the whole plant.
  zones.more_links_join(alone, [], plant, lineup.open, left.point, pocket)

  // So a main that supplied the pocket would supply the point.
  zones.joining_is_an_equivalence(plant, lineup.open)
}
