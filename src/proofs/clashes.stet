// Why it's enough to look for a clash among the bodies of each change.
part of clashes

pub spec fn would_clash(plant: Plant, a: Zoned, b: Zoned) -> Bool {
  a.zone == b.zone and mixing.must_not_meet(plant, a.body.fluid, b.body.fluid)
}

spec fn is_sought(plant: Plant, ignored: Ignored, a: Zoned, b: Zoned) -> Bool {
  would_clash(plant, a, b) and not ignored.has((a.body.fluid, b.body.fluid))
}

// Whether no two bodies that these valves join are incompatible, in any unit that makes this
// change.
pub spec fn is_safe_change(
  plant: Plant,
  leftovers: Leftovers,
  change: Change,
  open: [LinkId],
) -> Bool {
  every history: History {
    every a: Body {
      every b: Body {
        if last_change(plant, history.modes) == change
            and leftovers.is_in(plant, history.modes, a)
            and leftovers.is_in(plant, history.modes, b)
            and zones.are_joined(plant, open, a.point, b.point) {
          not mixing.must_not_meet(plant, a.fluid, b.fluid)
        }
      }
    }
  }
}

pub proof fn safe_changes_keep_fluids_apart(
  plant: Plant,
  leftovers: Leftovers,
  lined_up: [Lineup],
) {
  require leftovers.accounts_for(plant, lined_up)
  require every lineup in lined_up { mixing.keeps_mains_apart(plant, lineup.open) }
  require every change in plant.changes {
    lined_up.get(Int(change.to)) is some(to) and is_safe_change(plant, leftovers, change, to.open)
  }

  claim histories.keeps_fluids_apart(plant, lined_up)

  prove every history: History {
    every a: Sample {
      every b: Sample {
        not histories.mix_in_unit(plant, lined_up, history.modes, a, b)
      }
    }
  } by {
    open = histories.open_after(lined_up, history.modes)
    leftovers.sample_has_body(plant, lined_up, history.modes, a)
    leftovers.sample_has_body(plant, lined_up, history.modes, b)
    prove every first: Body {
      every second: Body {
        not (leftovers.is_body_of(plant, lined_up, history.modes, a, first)
          and leftovers.is_body_of(plant, lined_up, history.modes, b, second))
      }
    } by {
      zones.joins_both_ways(plant, open, a.point, first.point)
      zones.joins_through(plant, open, first.point, a.point, b.point)

      // So the two bodies are joined to each other.
      zones.joins_through(plant, open, first.point, b.point, second.point)
    }
  }
}
