// Which points an open path joins. Only a closed valve or an air gap stops a fluid: it can creep
// either way through a pump, whether or not that's running.
//
// These words all mean some points that are joined. They differ in what may join them, and in
// whether a path may leave the unit's own points, or junctions, to go by a main or a closed drain.
//
//   Word     Joined by                            By mains  Made by
//   zone     pipes, pumps and some open valves    yes       zones_of
//   section  pipes, pumps and locked-open valves  yes       sections_of
//   header   pipes                                yes       feeding.headers_of
//   stretch  pipes, pumps and locked-open valves  no        interior.stretches_of
//   pocket   pipes                                no        interior.pockets_of
//   region   all that's open, in any unit         yes       leaks.Regions.region_of
//
// A header is only of interest if it has a main or a closed drain, and a cavity is a pocket that
// has a bleed. All but a region take one unit by itself, and are kinds of zone that are held in a
// `Zones`.
part proofs/zones

import graph
import ./plant { Link, LinkId, Plant, PointId }

// For each point, the one point that stands for all those that it's joined to.
pub type Zones = SideTable<PointId, PointId>

pub spec fn is_air_gap(plant: Plant, id: PointId) -> Bool {
  plant.points.get(Int(id)) is some(point) and point.kind is :air_gap
}

// Whether pumps only ever empty an air gap into another. A pipe or a valve is taken to run into it.
pub spec fn air_gaps_are_final(plant: Plant) -> Bool {
  every link in plant.links {
    if link.kind is :pump {
      plant.points.get(Int(link.from)) is some(suction)
        and (suction.kind is not :air_gap or is_air_gap(plant, link.to))
    }
  }
}

pub spec fn is_main_or_closed_drain(plant: Plant, id: PointId) -> Bool {
  plant.points.get(Int(id)) is some(point) and point.kind is :main(_) | :closed_drain(_)
}

// Whether a pipe, a pump or one of these valves runs between two points, and neither is an air gap.
pub spec fn are_linked(plant: Plant, open: [LinkId], a: PointId, b: PointId) -> Bool {
  not is_air_gap(plant, a) and not is_air_gap(plant, b) and any id: LinkId, link in plant.links {
    runs_between(link, a, b) and (link.kind is not :valve or open.has(id))
  }
}

// Whether a pipe, a pump or one of these valves runs from a point into an air gap.
pub spec fn spills(plant: Plant, open: [LinkId], point: PointId, gap: PointId) -> Bool {
  is_air_gap(plant, gap) and any id: LinkId, link in plant.links {
    runs_between(link, point, gap) and (link.kind is not :valve or open.has(id))
  }
}

pub spec fn runs_between(link: Link, a: PointId, b: PointId) -> Bool {
  (link.from == a and link.to == b) or (link.from == b and link.to == a)
}

pub spec fn is_open_path(plant: Plant, open: [LinkId], path: [PointId]) -> Bool {
  path.size > 0 and every i in 1..path.size { are_linked(plant, open, path[i - 1], path[i]) }
}

// A path of any length.
pub spec data Walk { points: List<PointId> }

pub spec fn leads(plant: Plant, open: [LinkId], walk: Walk, a: PointId, b: PointId) -> Bool {
  is_open_path(plant, open, walk.points)
    and walk.points[0] == a
    and walk.points[walk.points.size - 1] == b
}

// Whether there's an open path in the unit between two points.
pub spec fn are_joined(plant: Plant, open: [LinkId], a: PointId, b: PointId) -> Bool {
  opaque
  any walk: Walk { leads(plant, open, walk, a, b) }
}

pub spec fn share_zone(zones: Zones, a: PointId, b: PointId) -> Bool {
  zones.items.get(Int(a)) == zones.items.get(Int(b))
}

pub spec fn groups_linked_points(plant: Plant, open: [LinkId], zones: Zones) -> Bool {
  every a: PointId {
    every b: PointId {
      if are_linked(plant, open, a, b) { share_zone(zones, a, b) }
    }
  }
}

// Whether each point is joined to the one that stands for its zone.
pub spec fn are_joined_to_zones(plant: Plant, open: [LinkId], zones: Zones) -> Bool {
  every point: PointId {
    if zones.items.get(Int(point)) is some(zone) { are_joined(plant, open, point, zone) }
  }
}

// Whether points share a zone if an open path joins them, and only then.
pub spec fn are_zones(plant: Plant, open: [LinkId], zones: Zones) -> Bool {
  zones.items.size == plant.points.size and every a: PointId {
    every b: PointId {
      if are_joined(plant, open, a, b) {
        share_zone(zones, a, b)
      } else {
        Int(a) >= zones.items.size or not share_zone(zones, a, b)
      }
    }
  }
}

// Whether fluid can get from one end of a link to the other, when just these valves are open.
pub fn conducts(plant: Plant, open: [LinkId], id: LinkId) -> Bool {
  link = plant.links[id]
  ends_at_air_gap = [link.from, link.to].any(end => plant.points[end].kind is :air_gap)
  not ends_at_air_gap and (link.kind is not :valve or open.has(id))
}

// Where a link joins two zones, the point that stood for its `from` end stands for both. The
// union-find of `interior.joined_inside` would give the same zones, but with other points standing
// for them. That shows in a reason: those points break the tie between two equally short paths
// through other units, and so decide which modes neighbors.stet names.
pub fn zones_of(plant: Plant, open: [LinkId]) -> Zones {
  claim groups_linked_points(plant, open, result)
  claim are_zones(plant, open, result)
  claim every zone in result.items { Int(zone) < plant.points.size }

  var zones = Zones.filled(plant.points, PointId(0))
  for point: PointId, _ in plant.points { zones[point] = point }
  proof joins_each_point_to_itself(plant, open)
  for id: LinkId, link in plant.links {
    invariant are_joined_to_zones(plant, open, zones)
    invariant every at, done in plant.links[..Int(id)] {
      if not is_air_gap(plant, done.from)
          and not is_air_gap(plant, done.to)
          and (done.kind is not :valve or open.has(LinkId(at))) {
        share_zone(zones, done.from, done.to)
      }
    }

    if not conducts(plant, open, id) { continue }
    (kept, merged) = (zones[link.from], zones[link.to])
    proof link_joins(plant, open, link.from, link.to)
    proof joining_is_an_equivalence(plant, open)
    zones.items = zones.items.map(zone => if zone == merged { kept } else { zone })
  }

  proof zones_are_exact(plant, open, zones)
  zones
}

// A section is what's still joined when every valve is closed, apart from those that are locked
// open.
pub fn sections_of(plant: Plant) -> Zones { zones_of(plant, plant.locked) }

// The shared points that each zone is open to: the mains and closed drains in it, and the air gaps
// that its pipes and pumps run into. An air gap that's past a valve isn't listed, even if that's
// open.
pub type Outlets = SideTable<PointId, List<PointId>>

pub spec fn is_outlet(joined: Zones, outlets: Outlets, point: PointId, outlet: PointId) -> Bool {
  joined.items.get(Int(point)) is some(zone)
    and outlets.items.get(Int(zone)) is some(listed)
    and listed.has(outlet)
}

pub spec fn lists_outlets(plant: Plant, joined: Zones, outlets: Outlets) -> Bool {
  every point: PointId {
    every outlet: PointId {
      if (point == outlet and is_main_or_closed_drain(plant, point))
          or spills(plant, [], point, outlet) {
        is_outlet(joined, outlets, point, outlet)
      }
    }
  }
}

// A main is only listed under its own zone.
pub spec fn has_no_stray_mains(plant: Plant, joined: Zones, outlets: Outlets) -> Bool {
  every zone, listed in outlets.items {
    every outlet in listed {
      if is_main_or_closed_drain(plant, outlet) {
        joined.items.get(Int(outlet)) is some(own) and Int(own) == zone
      }
    }
  }
}

pub fn outlets_of(plant: Plant, joined: Zones) -> Outlets {
  claim has_no_stray_mains(plant, joined, result)
  claim lists_outlets(plant, joined, result)

  var outlets = Outlets.filled(plant.points, [])
  for id: PointId, point in plant.points {
    invariant every main: PointId {
      if Int(main) < id and is_main_or_closed_drain(plant, main) {
        is_outlet(joined, outlets, main, main)
      }
    }

    if point.fluid() is not none { outlets[joined[id]].push(id) }
  }

  for at, link in plant.links {
    invariant every done in plant.links[..at] {
      if done.kind is not :valve and is_air_gap(plant, done.to) {
        is_outlet(joined, outlets, done.from, done.to)
      }
    }

    invariant every done in plant.links[..at] {
      if done.kind is not :valve and is_air_gap(plant, done.from) {
        is_outlet(joined, outlets, done.to, done.from)
      }
    }

    if link.kind is :valve { continue }
    if plant.points[link.to].kind is :air_gap { outlets[joined[link.from]].push(link.to) }
    if plant.points[link.from].kind is :air_gap { outlets[joined[link.to]].push(link.from) }
  }

  outlets
}

// The valves on an open path between two points. There has to be one, and it may end at an air gap.
pub fn valves_between(plant: Plant, open: [LinkId], from: PointId, to: PointId) -> List<LinkId> {
  var ids = List<LinkId>(), edges = List<(Int, Int)>()
  for id: LinkId, link in plant.links {
    ends_path = plant.points[to].kind is :air_gap
      and (link.from == to or link.to == to)
      and (link.kind is not :valve or open.has(id))
    if not conducts(plant, open, id) and not ends_path { continue }
    ids.push(id)
    edges.push((Int(link.from), Int(link.to)))
  }

  edges_between(plant, edges, from, to)
    .map(edge => ids[edge])
    .filter(id => plant.links[id].kind is :valve)
}

// The positions in `edges` of those on a shortest path between two points. There has to be a path.
pub fn edges_between(plant: Plant, edges: [(Int, Int)], from: PointId, to: PointId) -> List<u32> {
  network = graph.Network.undirected(plant.points.size, edges) else panic("the edges join points")
  path = network.shortest_path(Int(from), Int(to), List.filled(edges.size, u32(1)))
    else panic("the points are joined")
  path.edges
}
