// Why `check_neighbors` misses no path. One that never touches a main stays in one unit, which is
// safe by itself. Any other stays in one zone of the joined mains, and the fluid at each of its
// ends has a body in that zone.
part of neighbors

// Whether each unit is in one of these modes, or in one of these groups.
pub spec fn covers(modes: [ModeId], groups: [List<ModeId>], gallery: Gallery) -> Bool {
  every unit in gallery.units {
    galleries.is_in_group(unit, modes) or any group in groups { galleries.is_in_group(unit, group) }
  }
}

proof fn one_of_a_group_is_enough(
  plant: Plant,
  at: Int,
  found: [List<ModeId>],
  longer: [List<ModeId>],
) {
  require 0 <= at < plant.turn_groups.size, plant.turn_groups[at].size > 0
  require every modes in found {
    every mode in plant.turn_groups[at] { longer.has(modes + [mode]) }
  }

  claim every gallery: Gallery {
    every modes in found {
      if galleries.is_possible(plant, gallery) and covers(modes, plant.turn_groups[at..], gallery) {
        any more in longer { covers(more, plant.turn_groups[at + 1..], gallery) }
      }
    }
  } by {
    group = plant.turn_groups[at]
    mode = group[
      group.find_where(each => any unit in gallery.units { unit.modes.last() == each }) else 0
    ]
    prove longer.has(modes + [mode])
  }
}

spec fn are_safe_together(plant: Plant, lined_up: [Lineup], modes: [ModeId]) -> Bool {
  every gallery: Gallery {
    if galleries.is_possible(plant, gallery) and covers(modes, [], gallery) {
      galleries.is_safe(plant, lined_up, gallery)
    }
  }
}

spec fn reaches_mains(plant: Plant, reach: Reach) -> Bool {
  every main: PointId {
    if zones.is_main_or_closed_drain(plant, main) { reach.items.get(Int(main)) is some(some(_)) }
  }
}

spec fn is_reach(plant: Plant, lineup: Lineup, reach: Reach) -> Bool {
  reaches_mains(plant, reach) and every a: PointId {
    every b: PointId {
      if zones.are_joined(plant, lineup.open, a, b) {
        reach.items.get(Int(a)) == reach.items.get(Int(b))
      }
    }
  }
}

pub spec fn are_reaches(plant: Plant, lined_up: [Lineup], reaches: Reaches) -> Bool {
  reaches.items.size == lined_up.size
    and lined_up.size == plant.modes.size
    and every at, lineup in lined_up { is_reach(plant, lineup, reaches.items[at]) }
}

spec fn has_bridges(plant: Plant, sections: Zones, reach: Reach, bridges: [Bridge]) -> Bool {
  every id: PointId {
    if zones.is_main_or_closed_drain(plant, id) and reach.items.get(Int(id)) is some(some(main)) {
      sections.items.get(Int(id)) is some(own)
        and (own == main or any bridge in bridges { bridge.ends == (Int(own), Int(main)) })
    }
  }
}

spec fn Mains.zone_of(self, main: PointId) -> PointId? {
  @joined.items.get(Int(try @sections.items.get(Int(main))))
}

// Whether each main is in the same zone, whichever unit it's seen from.
spec fn agree_on_mains(plant: Plant, mains: Mains) -> Bool {
  every mode in mains.modes {
    every main: PointId {
      if zones.is_main_or_closed_drain(plant, main) {
        mains.zone_of(main) is some(zone) and mains.zone_in(mode, main) == zone
      }
    }
  }
}

pub spec fn Mains.accounts_for(self, plant: Plant, lined_up: [Lineup]) -> Bool {
  are_reaches(plant, lined_up, @reaches) and agree_on_mains(plant, self)
}

spec fn has_shared_bodies(
  plant: Plant,
  leftovers: Leftovers,
  mains: Mains,
  bodies: [Zoned],
) -> Bool {
  has_mains = every body: Body {
    if body.is_in_main(plant) and mains.zone_of(body.point) is some(zone) {
      bodies.has(Zoned { zone, body })
    }
  }

  has_mains and every change in plant.changes {
    every body: Body {
      if mains.modes.has(change.to)
          and leftovers.is_opened_by(change, body)
          and mains.zone_in(change.to, body.point) is some(zone) {
        bodies.has(Zoned { zone, body })
      }
    }
  }
}

spec fn stays_in_unit(plant: Plant, open: [List<LinkId>], a: Place, b: Place) -> Bool {
  a.unit == b.unit
    and 0 <= a.unit < open.size
    and zones.are_joined(plant, open[a.unit], a.point, b.point)
}

// A path stays in its first unit, at least until it gets to a main.
proof fn path_leaves_by_a_main(plant: Plant, open: [List<LinkId>], path: [Place]) {
  require galleries.is_open_path(plant, open, path)
  claim stays_in_unit(plant, open, path[0], path[path.size - 1])
    or (open.size > 1 and any main: PointId {
      zones.is_main_or_closed_drain(plant, main)
        and zones.are_joined(plant, open[path[0].unit], path[0].point, main)
    })

  if path.size > 1 {
    (a, b) = (path[path.size - 2], path[path.size - 1])
    path_leaves_by_a_main(plant, open, path[..path.size - 1])
    if a.unit == b.unit {
      zones.link_joins(plant, open[a.unit], a.point, b.point)
      zones.joins_through(plant, open[a.unit], path[0].point, a.point, b.point)
    }
  } else {
    zones.joins_each_point_to_itself(plant, open[path[0].unit])
  }
}

proof fn mixing_leaves_the_unit(
  plant: Plant,
  lined_up: [Lineup],
  gallery: Gallery,
  meeting: Meeting,
) {
  require histories.keeps_fluids_apart(plant, lined_up), galleries.is_possible(plant, gallery)
  require galleries.mixes(plant, lined_up, gallery, meeting)

  spec start = meeting.path[0]
  claim gallery.units.size > 1
  claim any main: PointId {
    zones.is_main_or_closed_drain(plant, main)
      and zones.are_joined(
        plant,
        histories.open_after(lined_up, gallery.units[start.unit].modes),
        start.point,
        main,
      )
  }

  path_leaves_by_a_main(plant, galleries.open_valves(lined_up, gallery), meeting.path)
}

proof fn lone_unit_is_safe(plant: Plant, lined_up: [Lineup]) {
  require histories.keeps_fluids_apart(plant, lined_up), plant.units.size == 1
  claim galleries.keeps_fluids_apart(plant, lined_up)

  prove every gallery: Gallery {
    every meeting: Meeting {
      not (galleries.is_possible(plant, gallery)
        and galleries.mixes(plant, lined_up, gallery, meeting))
    }
  } by {
    mixing_leaves_the_unit(plant, lined_up, gallery, meeting)
  }
}

spec fn zone_at(mains: Mains, gallery: Gallery, place: Place) -> PointId? {
  unit = try gallery.units.get(place.unit)
  mains.zone_in(try unit.modes.last(), place.point)
}

proof fn path_stays_in_zone(
  plant: Plant,
  lined_up: [Lineup],
  mains: Mains,
  gallery: Gallery,
  path: [Place],
) {
  require are_reaches(plant, lined_up, mains.reaches), agree_on_mains(plant, mains)
  require galleries.is_possible(plant, gallery), covers(mains.modes, [], gallery)
  require galleries.is_open_path(plant, galleries.open_valves(lined_up, gallery), path)
  claim zone_at(mains, gallery, path[0]) == zone_at(mains, gallery, path[path.size - 1])

  if path.size > 1 {
    (a, b, open) =
      (path[path.size - 2], path[path.size - 1], galleries.open_valves(lined_up, gallery))
    path_stays_in_zone(plant, lined_up, mains, gallery, path[..path.size - 1])
    if a.unit == b.unit { zones.link_joins(plant, open[a.unit], a.point, b.point) }
  }
}

proof fn sample_has_shared_body(
  plant: Plant,
  lined_up: [Lineup],
  leftovers: Leftovers,
  mains: Mains,
  bodies: [Zoned],
  unit: History,
  sample: Sample,
  zone: PointId,
) {
  require leftovers.accounts_for(plant, lined_up), are_reaches(plant, lined_up, mains.reaches)
  require agree_on_mains(plant, mains)
  require has_shared_bodies(plant, leftovers, mains, bodies)
  require histories.is_history(plant, unit.modes), galleries.is_in_group(unit, mains.modes)
  require histories.may_hold(plant, lined_up, unit.modes, sample.point, sample.fluid)
  require mains.zone_in(unit.modes[unit.modes.size - 1], sample.point) == zone
  claim any each in bodies {
    each.zone == zone
      and each.body.fluid == sample.fluid
      and leftovers.is_in(plant, unit.modes, each.body)
  }

  leftovers.sample_has_body(plant, lined_up, unit.modes, sample)
}

proof fn no_clash_is_safe(
  plant: Plant,
  lined_up: [Lineup],
  leftovers: Leftovers,
  mains: Mains,
  bodies: [Zoned],
) {
  require leftovers.accounts_for(plant, lined_up), histories.keeps_fluids_apart(plant, lined_up)
  require are_reaches(plant, lined_up, mains.reaches), agree_on_mains(plant, mains)
  require has_shared_bodies(plant, leftovers, mains, bodies)
  require every a in bodies {
    every b in bodies {
      if clashes.would_clash(plant, a, b) {
        are_in_one_unit(plant, a.body.origin, b.body.origin)
          and not leftovers.coincide(plant, a.body, b.body)
      }
    }
  }

  claim are_safe_together(plant, lined_up, mains.modes)

  prove every gallery: Gallery {
    every meeting: Meeting {
      if galleries.is_possible(plant, gallery) and covers(mains.modes, [], gallery) {
        not galleries.mixes(plant, lined_up, gallery, meeting)
      }
    }
  } by {
    (start, end) = (meeting.path[0], meeting.path[meeting.path.size - 1])
    mixing_leaves_the_unit(plant, lined_up, gallery, meeting)
    path_stays_in_zone(plant, lined_up, mains, gallery, meeting.path)
    prove zone_at(mains, gallery, start) is not none
    if zone_at(mains, gallery, start) is some(zone) {
      (one, a) = (gallery.units[start.unit], Sample { point: start.point, fluid: meeting.first })
      (other, b) = (gallery.units[end.unit], Sample { point: end.point, fluid: meeting.last })
      sample_has_shared_body(plant, lined_up, leftovers, mains, bodies, one, a, zone)
      sample_has_shared_body(plant, lined_up, leftovers, mains, bodies, other, b, zone)
    }
  }
}
