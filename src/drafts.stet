// Works out everything that goes on the sheets, and refuses a plant that can't be run safely.
import ./leftovers
import ./lineups { Lineup }
import ./mixing
import ./neighbors
import ./plant { Change, ModeId, Plant }
import ./steps { Step }

// The units match, so this is the same for each, apart from the tags.
pub type Draft { pub readonly plant: Plant, pub readonly lineups: SideTable<ModeId, Lineup> }

// Fails with the first Problem that it finds.
pub fn draft(take plant: Plant) -> Draft {
  mixing.check_mains(plant, open: [], line: none)

  var lined_up = SideTable<ModeId, Lineup>.new()
  for mode in plant.modes {
    lineup = lineups.line_up(plant, mode)
    mixing.check_mains(plant, lineup.open, mode.line)
    lined_up.push(lineup)
  }

  standing = leftovers.follow(plant, lined_up)
  for change in plant.changes { standing.check_change(plant, change, lined_up[change.to]) }
  neighbors.check_neighbors(plant, lined_up, standing)

  Draft { plant, lineups: lined_up }
}

pub fn Draft.steps_of(self, change: Change) -> List<Step> {
  steps.steps_between(@lineups[change.from], @lineups[change.to])
}
