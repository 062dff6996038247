// Which points an open path joins. Only a closed valve or an air gap stops a fluid: it can creep
// either way through a pump, whether or not that's running.
import graph
import ./plant { LinkId, Plant, PointId }

// For each point, the one point that stands for all those that it's joined to.
pub type Zones = SideTable<PointId, PointId>

// Whether fluid can get from one end of a link to the other, when just these valves are open.
pub fn conducts(plant: Plant, open: [LinkId], id: LinkId) -> Bool {
  link = plant.links[id]
  ends_at_air_gap = [link.from, link.to].any(end => plant.points[end].kind is :air_gap)
  not ends_at_air_gap and (link.kind is not :valve or open.has(id))
}

pub fn zones_of(plant: Plant, open: [LinkId]) -> Zones {
  var zones = Zones.filled(plant.points, PointId(0))
  for point: PointId, _ in plant.points { zones[point] = point }
  for id: LinkId, link in plant.links {
    if not conducts(plant, open, id) { continue }
    (kept, merged) = (zones[link.from], zones[link.to])
    for point: PointId, _ in plant.points {
      if zones[point] == merged { zones[point] = kept }
    }
  }

  zones
}

// A section is what's still joined when every valve is closed.
pub fn sections_of(plant: Plant) -> Zones { zones_of(plant, []) }

// The shared points that no valve shuts off from each section: the mains and closed drains in it,
// and the air gaps that it runs into.
pub fn outlets_of(plant: Plant, sections: Zones) -> SideTable<PointId, List<PointId>> {
  var outlets = SideTable<PointId, List<PointId>>.filled(plant.points, [])
  for id: PointId, point in plant.points {
    if point.fluid() is not none { outlets[sections[id]].push(id) }
  }

  for link in plant.links {
    if link.kind is :valve { continue }
    for (near, far) in [(link.from, link.to), (link.to, link.from)] {
      if plant.points[far].kind is :air_gap { outlets[sections[near]].push(far) }
    }
  }

  outlets
}

// The valves on an open path between two points, which have to be in one zone.
pub fn valves_between(plant: Plant, open: [LinkId], from: PointId, to: PointId) -> List<LinkId> {
  var ids = List<LinkId>(), edges = List<(Int, Int)>()
  for id: LinkId, link in plant.links {
    if not conducts(plant, open, id) { continue }
    ids.push(id)
    edges.push((Int(link.from), Int(link.to)))
  }

  edges_between(plant, edges, from, to)
    .map(edge => ids[edge])
    .filter(id => plant.links[id].kind is :valve)
}

// The positions in `edges` of those on a shortest path between two points. There has to be a path.
pub fn edges_between(plant: Plant, edges: [(Int, Int)], from: PointId, to: PointId) -> List<u32> {
  network = graph.Network.undirected(plant.points.size, edges) else panic("the edges join points")
  path = network.shortest_path(Int(from), Int(to), List.filled(edges.size, u32(1)))
    else panic("the points are joined")
  path.edges
}
