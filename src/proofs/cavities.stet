// Why no flow gets into a cavity except by one of its blocks.
part of cavities

proof fn has_no_shared_points(plant: Plant, bleed: Bleed) {
  require histories.is_junction(plant, bleed.point)
  claim every point: PointId {
    if is_in_cavity(plant, bleed, point) {
      not zones.is_air_gap(plant, point) and not zones.is_main_or_closed_drain(plant, point)
    }
  }
}

proof fn separate_cavities_are_sound(plant: Plant) {
  require every bleed in plant.bleeds { is_sealed(plant, bleed) }
  require every i in 0..plant.bleeds.size {
    every j in 0..i {
      not is_in_cavity(plant, plant.bleeds[i], plant.bleeds[j].point)
    }
  }

  claim are_sound(plant)

  zones.joins_each_point_to_itself(histories.pipes_alone(plant), [])
  prove every a in plant.bleeds {
    every b in plant.bleeds { a == b or not is_in_cavity(plant, a, b.point) }
  } by {
    zones.joining_is_an_equivalence(histories.pipes_alone(plant), [])
  }

  prove every other in plant.bleeds {
    every bleed in plant.bleeds { not other.blocks.has(bleed.valve) }
  } by {
    has_no_shared_points(plant, other)
  }
}

pub proof fn route_stays_out(plant: Plant, bleed: Bleed, flow: Flow, parts: [Part], at: Int) {
  require is_sealed(plant, bleed), routes.is_path_for(plant, flow, parts), 0 <= at < parts.size
  require every block in bleed.blocks { not parts.has(:link(block)) }
  claim if parts[at] is :point(id) { not is_in_cavity(plant, bleed, id) }

  has_no_shared_points(plant, bleed)
  if at >= 2 { route_stays_out(plant, bleed, flow, parts, at - 2) }
}

pub proof fn section_stays_out(plant: Plant, bleed: Bleed, a: PointId, b: PointId) {
  require is_sealed(plant, bleed), zones.are_joined(plant, plant.locked, a, b)
  require every block in bleed.blocks { not plant.locked.has(block) }
  claim is_in_cavity(plant, bleed, a) == is_in_cavity(plant, bleed, b)

  prove every walk: zones.Walk {
    if zones.leads(plant, plant.locked, walk, a, b) {
      is_in_cavity(plant, bleed, a) == is_in_cavity(plant, bleed, b)
    }
  } by {
    path_stays_out(plant, bleed, walk.points)
  }
}

proof fn path_stays_out(plant: Plant, bleed: Bleed, path: [PointId]) {
  require is_sealed(plant, bleed), zones.is_open_path(plant, plant.locked, path)
  require every block in bleed.blocks { not plant.locked.has(block) }
  claim is_in_cavity(plant, bleed, path[0]) == is_in_cavity(plant, bleed, path[path.size - 1])

  if path.size > 1 { path_stays_out(plant, bleed, path[..path.size - 1]) }
}
