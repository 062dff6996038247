// Facts about open paths.
part of zones

proof fn path_stays_in_zone(plant: Plant, open: [LinkId], zones: Zones, path: [PointId]) {
  require is_open_path(plant, open, path)
  require groups_linked_points(plant, open, zones)
  claim share_zone(zones, path[0], path[path.size - 1])

  if path.size > 1 {
    path_stays_in_zone(plant, open, zones, path[..path.size - 1])
  }
}

proof fn walk_joins(plant: Plant, open: [LinkId], walk: Walk, a: PointId, b: PointId) {
  require leads(plant, open, walk, a, b)
  claim are_joined(plant, open, a, b)
}

pub proof fn joins_each_point_to_itself(plant: Plant, open: [LinkId]) {
  claim every a: PointId { are_joined(plant, open, a, a) } by {
    walk_joins(plant, open, Walk { points: [a] }, a, a)
  }
}

pub proof fn link_joins(plant: Plant, open: [LinkId], a: PointId, b: PointId) {
  require are_linked(plant, open, a, b)
  claim are_joined(plant, open, a, b)

  walk_joins(plant, open, Walk { points: [a, b] }, a, b)
}

proof fn link_extends(plant: Plant, open: [LinkId], a: PointId, b: PointId, c: PointId) {
  require are_joined(plant, open, a, b), are_linked(plant, open, b, c)
  claim are_joined(plant, open, a, c)

  prove every walk: Walk {
    if leads(plant, open, walk, a, b) { are_joined(plant, open, a, c) }
  } by {
    walk_joins(plant, open, Walk { points: walk.points + [c] }, a, c)
  }
}

// A point that's joined to one end of a path is joined to the other.
proof fn path_extends(plant: Plant, open: [LinkId], a: PointId, path: [PointId]) {
  require is_open_path(plant, open, path)
  claim are_joined(plant, open, a, path[0]) == are_joined(plant, open, a, path[path.size - 1])

  if path.size > 1 {
    (b, c) = (path[path.size - 2], path[path.size - 1])
    path_extends(plant, open, a, path[..path.size - 1])
    if are_joined(plant, open, a, c) { link_extends(plant, open, a, c, b) }
  }
}

pub proof fn joins_through(plant: Plant, open: [LinkId], a: PointId, b: PointId, c: PointId) {
  require are_joined(plant, open, b, c)
  claim are_joined(plant, open, a, b) == are_joined(plant, open, a, c)

  prove every walk: Walk {
    if leads(plant, open, walk, b, c) {
      are_joined(plant, open, a, b) == are_joined(plant, open, a, c)
    }
  } by {
    path_extends(plant, open, a, walk.points)
  }
}

pub proof fn joins_both_ways(plant: Plant, open: [LinkId], a: PointId, b: PointId) {
  require are_joined(plant, open, a, b)
  claim are_joined(plant, open, b, a)

  joins_each_point_to_itself(plant, open)
  joins_through(plant, open, b, a, b)
}

pub proof fn joining_is_an_equivalence(plant: Plant, open: [LinkId]) {
  claim every a: PointId {
    every b: PointId {
      every c: PointId {
        if are_joined(plant, open, b, c) {
          are_joined(plant, open, a, b) == are_joined(plant, open, a, c)
        }
      }
    }
  } by {
    joins_through(plant, open, a, b, c)
  }
}

pub proof fn zones_are_exact(plant: Plant, open: [LinkId], zones: Zones) {
  require groups_linked_points(plant, open, zones), zones.items.size == plant.points.size
  require are_joined_to_zones(plant, open, zones)
  claim are_zones(plant, open, zones)

  prove every a: PointId {
    every b: PointId {
      if are_joined(plant, open, a, b) { share_zone(zones, a, b) }
    }
  } by {
    prove every walk: Walk {
      if leads(plant, open, walk, a, b) { share_zone(zones, a, b) }
    } by {
      path_stays_in_zone(plant, open, zones, walk.points)
    }
  }

  prove every a: PointId {
    every b: PointId {
      if Int(a) < zones.items.size and share_zone(zones, a, b) { are_joined(plant, open, a, b) }
    }
  } by {
    joins_through(plant, open, a, b, zones[b])
  }
}

// What's joined stays joined if more of the links are open.
pub proof fn more_links_join(
  plant: Plant,
  open: [LinkId],
  wider: Plant,
  more: [LinkId],
  a: PointId,
  b: PointId,
) {
  require are_joined(plant, open, a, b), plant.links.size == wider.links.size
  require every at, link in plant.links {
    link == wider.links[at] or (link.kind is :valve and open.size == 0)
  }

  require every valve in open { more.has(valve) }
  require every point: PointId {
    if is_air_gap(wider, point) { is_air_gap(plant, point) }
  }

  claim are_joined(wider, more, a, b)
}
