// Groups a unit's own points, by the paths that stay inside it and so never pass a main or a drain.
part proofs/interior

import graph
import ./histories
import ./plant { LinkId, Part, Plant, PointId }
import ./zones { Zones }

// For each junction, the first of those that an open path inside the unit joins it to.
//
// A reason names a leftover by that first point, so this uses a union-find, which keeps the lowest
// number of each set. `zones.zones_of` picks another point, and says why it has to.
pub fn joined_inside(plant: Plant, open: [LinkId]) -> Zones {
  spec alone = histories.unit_alone(plant)
  claim zones.are_zones(alone, open, result)
  claim zones.are_joined_to_zones(alone, open, result)

  var piped = graph.UnionFind.new()
  proof zones.joins_each_point_to_itself(alone, open)
  for id: LinkId, link in plant.links {
    invariant every point: PointId {
      every first: PointId {
        if Int(first) == piped.smallest_in_set(Int(point)) {
          zones.are_joined(alone, open, point, first)
        }
      }
    }

    invariant every at, done in plant.links[..Int(id)] {
      if (done.kind is not :valve or open.has(LinkId(at)))
          and not zones.is_air_gap(alone, done.from)
          and not zones.is_air_gap(alone, done.to) {
        Int(done.from) < plant.points.size
          and Int(done.to) < plant.points.size
          and piped.smallest_in_set(Int(done.from)) == piped.smallest_in_set(Int(done.to))
      }
    }

    is_inside_unit = [link.from, link.to].all(end => plant.points[end].kind is :junction)
    if is_inside_unit and (link.kind is not :valve or open.has(id)) {
      prove zones.are_joined(alone, open, link.from, PointId(piped.smallest_in_set(Int(link.from))))
      prove zones.are_joined(alone, open, link.to, PointId(piped.smallest_in_set(Int(link.to))))
      proof zones.link_joins(alone, open, link.from, link.to)
      proof zones.joining_is_an_equivalence(alone, open)
      _ = piped.union(Int(link.from), Int(link.to))
    }
  }

  joined = Zones.filled_by(piped.labels(plant.points.size), first => PointId(first))
  proof zones.zones_are_exact(alone, open, joined)
  joined
}

pub spec fn are_pockets(plant: Plant, pockets: Zones) -> Bool {
  zones.are_zones(histories.pipes_alone(plant), [], pockets)
    and zones.are_joined_to_zones(histories.unit_alone(plant), [], pockets)
}

// For each junction, the first of those that plain pipe joins it to inside the unit.
pub fn pockets_of(plant: Plant) -> Zones {
  claim are_pockets(plant, result)

  // A pump ends a pocket just as a valve does.
  pockets = joined_inside(plant.without_pumps(), [])
  proof pockets_are_inside_stretches(plant, pockets)
  pockets
}

// For each junction, the first of those that no valve can shut off from it inside the unit.
pub fn stretches_of(plant: Plant) -> Zones { joined_inside(plant, plant.locked) }

// The zones of the junctions among these parts.
pub fn zones_passed(plant: Plant, inside: Zones, parts: [Part]) -> Set<PointId> {
  Set.of(parts.filter_map(part => {
    :point(id) = part else return none
    if plant.points[id].kind is :junction { inside[id] } else { none }
  }))
}
