// Follows the fluid that each mode leaves standing in a unit, through any run of the requested
// changes. It says what may be there, and leaves it to other modules to judge whether that's safe.
part proofs/leftovers

import graph
import ./histories { History, Sample }
import ./interior
import ./lineups { Lineup }
import ./mixing
import ./plant { Change, FluidId, LinkId, ModeId, Part, Plant, PointId }
import ./zones { Zones }

// Fluid that the mode `left_by` put in a pocket of the unit, whose first junction is `point`.
pub data Leftover { point: PointId, fluid: FluidId, left_by: ModeId }

// Some fluid that's there as a change opens its valves.
pub data Body { point: PointId, fluid: FluidId, origin: Origin }
pub type Origin = main | leftover(left_by: ModeId, opened_by: Change)

// A mode's flows flush the pockets that they run through, and wet every pocket in the same stretch.
// A cavity that's bleeding is flushed and not wetted, which leaves it empty.
data Refill { flushed: Set<PointId>, wetted: Set<PointId> }
type Refills = SideTable<ModeId, Refill>

// All that may be standing in a unit in each mode, by one history or another.
type Standing = SideTable<ModeId, Set<Leftover>>

pub type Leftovers { refilled: Refills, standing: Standing }

pub fn Leftovers.follow(plant: Plant, lineups: SideTable<ModeId, Lineup>) -> Leftovers {
  proved require lineups.items.size == plant.modes.size
  claim result.accounts_for(plant, lineups.items)

  refilled = refills_of(plant, lineups)
  var standing = Standing.filled(plant.modes, Set())
  for left_by: ModeId, _ in plant.modes {
    invariant standing.items.size == plant.modes.size and is_carried_on(plant, refilled, standing)
    invariant is_all_put_in(plant, lineups.items, refilled, standing)
    invariant every left: Leftover {
      if Int(left.left_by) < left_by and is_put_in(plant, lineups.items, refilled, left) {
        lists(standing, left.left_by, left)
      }
    }

    joined = zones.zones_of(plant, lineups[left_by].open)
    pockets = refilled[left_by].wetted.keys()
    for at, point in pockets {
      invariant standing.items.size == plant.modes.size and is_carried_on(plant, refilled, standing)
      invariant is_all_put_in(plant, lineups.items, refilled, standing)
      invariant every left: Leftover {
        if (left.left_by < left_by or (left.left_by == left_by and pockets[..at].has(left.point)))
            and is_put_in(plant, lineups.items, refilled, left) {
          lists(standing, left.left_by, left)
        }
      }

      put_in = joined_fluids(plant, joined, point).map(fluid => Leftover { point, fluid, left_by })
      prove every left: Leftover {
        if left.left_by == left_by
            and left.point == point
            and is_put_in(plant, lineups.items, refilled, left) {
          put_in.has(left)
        }
      }

      prove every left in put_in { is_put_in(plant, lineups.items, refilled, left) }
      leave(edit standing, undisturbed(plant, refilled, left_by, [point]), put_in)
    }
  }

  Leftovers { refilled, standing }
}

fn leave(edit standing: Standing, modes: Set<ModeId>, put_in: [Leftover]) {
  claim standing.items.size == old standing.items.size
  claim every mode: ModeId {
    every left: Leftover {
      lists(standing, mode, left)
        == (lists(old standing, mode, left) or (modes.has(mode) and put_in.has(left)))
    }
  }

  for mode in modes {
    invariant every other: ModeId {
      every left: Leftover {
        lists(standing, other, left)
          == (lists(old standing, other, left)
            or (modes.has(other) and not _rest.has(other) and put_in.has(left)))
      }
    }

    standing[mode].extend(put_in)
  }
}

// The modes that a unit can get to from `start`, without flushing any of these pockets.
fn undisturbed(plant: Plant, refilled: Refills, start: ModeId, pockets: [PointId]) -> Set<ModeId> {
  claim result.has(start) and has_onward_modes(plant, refilled, pockets, result)

  keeping = plant.changes.filter(
    change => not pockets.any(pocket => refilled[change.to].flushed.has(pocket))
  )
  graph.reachable(
    [start],
    mode => keeping.filter(change => change.from == mode).map(change => change.to),
  )
}

fn refills_of(plant: Plant, lineups: SideTable<ModeId, Lineup>) -> Refills {
  claim has_every_pocket(plant, lineups.items, result)

  (pockets, stretches) = (interior.pockets_of(plant), interior.stretches_of(plant))
  Refills.filled_by(lineups.items, lineup => refill_of(plant, pockets, stretches, lineup))
}

fn refill_of(plant: Plant, pockets: Zones, stretches: Zones, lineup: Lineup) -> Refill {
  claim if interior.are_pockets(plant, pockets) {
    every point: PointId {
      if histories.is_junction(plant, point) {
        result.flushed.has(pockets[point]) == histories.flushes(plant, lineup, point)
      }
    }
  }

  claim if interior.are_pockets(plant, pockets)
      and zones.are_zones(histories.unit_alone(plant), plant.locked, stretches) {
    every point: PointId {
      if histories.wets(plant, lineup, point) { result.wetted.has(pockets[point]) }
    }
  }

  // The order decides which point a refusal names: the first that's declared in its stretch.
  by_stretch = pockets.items.group_by(pocket => stretches[pocket])
  wet = zones_on_routes(plant, stretches, lineup).keys()
  proof interior.pockets_share_stretches(plant, pockets, stretches)
  prove every point: PointId {
    if interior.are_pockets(plant, pockets)
        and zones.are_zones(histories.unit_alone(plant), plant.locked, stretches)
        and histories.wets(plant, lineup, point) {
      wet.has(stretches[point])
        and stretches[point] == stretches[pockets[point]]
        and by_stretch[stretches[point]].has(pockets[point])
    }
  }

  var flushed = zones_on_routes(plant, pockets, lineup)
  flushed.extend(lineup.bleeding.map(bleed => pockets[bleed.point]))
  Refill { flushed, wetted: Set.of(wet.flat_map(stretch => by_stretch[stretch])) }
}

fn zones_on_routes(plant: Plant, joined: Zones, lineup: Lineup) -> Set<PointId> {
  claim every piping: Plant {
    every open: List<LinkId> {
      every point: PointId {
        if zones.are_zones(piping, open, joined)
            and piping.points.size == plant.points.size
            and histories.is_junction(plant, point) {
          result.has(joined[point]) == histories.is_near_flow(plant, piping, open, lineup, point)
        }
      }
    }
  }

  interior.zones_passed(plant, joined, lineup.routes.flat_map(route => route.parts))
}

// The fluids of the mains that a point is joined to. A filter turns one fluid into another
// somewhere along the way, so the pipes may hold the destination's as well as the source's.
fn joined_fluids(plant: Plant, joined: Zones, point: PointId) -> Set<FluidId> {
  claim every id: PointId, main in plant.points {
    if main.kind is :main(fluid) and zones.share_zone(joined, id, point) { result.has(fluid) }
  }

  claim every fluid in result {
    any id: PointId, main in plant.points {
      main.kind == :main(fluid) and zones.share_zone(joined, id, point)
    }
  }

  var fluids = Set<FluidId>()
  for id: PointId, other in plant.points {
    if other.kind is :main(fluid) and joined[id] == joined[point] { fluids.add(fluid) }
  }

  fluids
}

pub fn Leftovers.opened_by(self, change: Change) -> List<Body> {
  claim every body: Body {
    if @is_opened_by(change, body) { result.has(body) }
  }

  @standing[change.from].map(left => Body {
    point: left.point,
    fluid: left.fluid,
    origin: :leftover(left.left_by, change),
  })
}

// Whether a mode itself leaves this body's fluid at its point.
pub fn Leftovers.is_left_by(self, mode: ModeId, body: Body) -> Bool {
  claim if result { lists(@standing, mode, left_as(body, mode)) }

  @standing[mode].has(Leftover { point: body.point, fluid: body.fluid, left_by: mode })
}

pub fn Leftovers.is_flushed_by(self, mode: ModeId, body: Body) -> Bool {
  @refilled[mode].flushed.has(body.point)
}

// Whether one run of changes can leave both in a unit at once.
pub fn Leftovers.can_share_unit(self, plant: Plant, a: Body, b: Body) -> Bool {
  claim if @coincide(plant, a, b) { result } by {
    prove every history: History {
      if @is_in(plant, history.modes, a) and @is_in(plant, history.modes, b) { result }
    } by {
      bodies_last_together(self, plant, history.modes, a, b)
    }
  }

  (:leftover(a_mode, change), :leftover(b_mode, b_change)) = (a.origin, b.origin) else return true
  if change != b_change { return false }

  left_a = Leftover { point: a.point, fluid: a.fluid, left_by: a_mode }
  left_b = Leftover { point: b.point, fluid: b.fluid, left_by: b_mode }
  @both_last_until(plant, left_a, left_b, change.from)
    or @both_last_until(plant, left_b, left_a, change.from)
}

// Whether `earlier` can still be there when `later` is left, and both can then last until `mode`.
fn Leftovers.both_last_until(
  self,
  plant: Plant,
  earlier: Leftover,
  later: Leftover,
  mode: ModeId,
) -> Bool {
  claim if @last_together(plant, earlier, later, mode) { result }

  @standing[later.left_by].has(earlier)
    and undisturbed(plant, @refilled, later.left_by, [earlier.point, later.point]).has(mode)
}

// Whether a body may still be there when one of a later origin is left.
pub fn Leftovers.may_be_there_for(self, body: Body, later: Origin) -> Bool {
  (:leftover(left_by, _), :leftover(mode, _)) = (body.origin, later) else return true
  @standing[mode].has(Leftover { point: body.point, fluid: body.fluid, left_by })
}

pub fn bodies_in_mains(plant: Plant) -> List<Body> {
  claim every body: Body {
    if body.is_in_main(plant) { result.has(body) }
  }

  var bodies = List<Body>()
  for id: PointId, point in plant.points {
    if point.fluid() is some(fluid) { bodies.push(Body { point: id, fluid, origin: :main }) }
  }

  bodies
}

pub fn Body.describe(self, plant: Plant) -> Text {
  :leftover(left_by, _) = @origin else return mixing.describe_main(plant, @point)
  "{plant.fluids[@fluid].name} left in '{plant.points[@point].name}' by {plant.modes[left_by].name}"
}
