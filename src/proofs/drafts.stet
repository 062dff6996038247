// Why the routes that a lineup lists as needed by a pump cover all that's in series with it.
part of drafts

proof fn open_paths_can_be_pumped(draft: Draft, mode: ModeId, from: Lineup, checklist: [Step]) {
  require Int(mode) < draft.lineups.items.size

  spec lineup = draft.lineups[mode]

  claim every at in 0..=checklist.size {
    every pump: LinkId {
      if steps.has_open_path(from, checklist[..at], pump, lineup) {
        can_pump(draft.plant, from, checklist[..at], pump, lineup)
      }
    }
  }

  prove lineups.is_lineup_for(draft.plant, draft.plant.modes[mode], lineup)
  prove feeding.has_pumps_in_series(draft.plant, lineup.routes, lineup.needed_by)
}

proof fn series_stops_together(draft: Draft, mode: ModeId, checklist: [Step]) {
  require Int(mode) < draft.lineups.items.size

  spec from = draft.lineups[mode]

  require steps.stops_whole_series(from, checklist)
  require every step in checklist {
    step.action is not :stop or draft.plant.link_is(step.link, :pump)
  }

  claim every pump in from.running {
    every step in checklist {
      if step.action is :stop and is_in_series(draft.plant, from, pump, step.link) {
        checklist.has(Step { action: :stop, link: pump })
      }
    }
  }

  prove lineups.is_lineup_for(draft.plant, draft.plant.modes[mode], from)
  prove feeding.has_pumps_in_series(draft.plant, from.routes, from.needed_by)
}
