// What a unit holds after any run of the requested changes. These are the terms of the claims about
// standing fluid, and none of this is built. A history lists the modes that a unit has been in.
import ./lineups { Lineup }
import ./mixing
import ./plant { FluidId, ModeId, Plant, Point, PointId }
import ./zones

// A unit may begin in any mode.
pub spec fn is_history(plant: Plant, history: [ModeId]) -> Bool {
  history.size > 0
    and (every mode in history { Int(mode) < plant.modes.size })
    and every at in 1..history.size {
      any change in plant.changes { change.from == history[at - 1] and change.to == history[at] }
    }
}

pub spec fn is_junction(plant: Plant, id: PointId) -> Bool {
  plant.points.get(Int(id)) is some(point) and point.kind is :junction
}

// The unit's own piping, cut off at each main as if that were an air gap.
pub spec fn unit_alone(plant: Plant) -> Plant {
  claim result.links == plant.links and result.points.size == plant.points.size
  claim every id: PointId {
    zones.is_air_gap(result, id) == (zones.is_air_gap(plant, id) or zones.is_main(plant, id))
  }

  points = plant.points.map(point => if point.kind is :junction {
    point
  } else {
    Point { ..point, kind: :air_gap }
  })

  Plant { ..plant, points }
}

// A flow flushes the junctions that it passes, and all those that are piped to them inside the
// unit.
pub spec fn flushes(plant: Plant, lineup: Lineup, point: PointId) -> Bool {
  any passed: PointId {
    is_junction(plant, passed)
      and lineups.is_on_route(plant, lineup, passed)
      and zones.are_joined(unit_alone(plant), [], passed, point)
  }
}

// Whether a lineup joins a point to a main of this fluid. A closed drain supplies nothing.
pub spec fn is_supplied(plant: Plant, lineup: Lineup, point: PointId, fluid: FluidId) -> Bool {
  any id: PointId, main in plant.points {
    main.kind == :main(fluid) and zones.are_joined(plant, lineup.open, id, point)
  }
}

// Whether a fluid is left at a point. A unit begins empty, and a point keeps what it had until it's
// flushed.
pub spec fn is_left(
  plant: Plant,
  lined_up: [Lineup],
  history: [ModeId],
  point: PointId,
  fluid: FluidId,
) -> Bool {
  mode = history.last() else return false
  lineup = lined_up.get(Int(mode)) else return false
  if flushes(plant, lineup, point) {
    is_supplied(plant, lineup, point, fluid)
  } else {
    is_left(plant, lined_up, history[..history.size - 1], point, fluid)
  }
}
