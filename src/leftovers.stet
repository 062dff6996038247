// Follows the fluid that each mode leaves standing in a unit, through any run of the requested
// changes, and checks what it meets when a change opens the valves around it.
import graph
import ./lineups { Lineup }
import ./mixing
import ./plant { Change, FluidId, ModeId, Part, Plant, PointId, Problem }
import ./zones { Zones }

// Fluid that the mode `left_by` put in a pocket of the unit, whose first junction is `point`.
pub data Leftover { point: PointId, fluid: FluidId, left_by: ModeId }

// Some fluid that's there as a change opens its valves.
pub data Body { point: PointId, fluid: FluidId, origin: Origin }
pub type Origin = main | leftover(left_by: ModeId, opened_by: Change)

// The pockets that each mode's flows run through, and so refill.
type Refills = SideTable<ModeId, Set<PointId>>

pub type Leftovers {
  refilled: Refills,
  // All that may be standing in a unit in each mode, by one history or another.
  standing: SideTable<ModeId, Set<Leftover>>,
}

pub fn follow(plant: Plant, lineups: SideTable<ModeId, Lineup>) -> Leftovers {
  pockets = pockets_of(plant)
  refilled = Refills.filled_by(lineups.items, lineup => {
    Set.of(lineup.routes.flat_map(route => route.parts.filter_map(part => pockets.get(part))))
  })

  var standing = SideTable<ModeId, Set<Leftover>>.filled(plant.modes, Set())
  for left_by: ModeId, _ in plant.modes {
    joined = zones.zones_of(plant, lineups[left_by].open)
    for point in refilled[left_by] {
      fluids = supplies(plant, joined, point)
      for mode in undisturbed(plant, refilled, left_by, [point]) {
        for fluid in fluids { standing[mode].add(Leftover { point, fluid, left_by }) }
      }
    }
  }

  Leftovers { refilled, standing }
}

// The modes that a unit can get to from `start`, without refilling any of these pockets.
fn undisturbed(plant: Plant, refilled: Refills, start: ModeId, pockets: [PointId]) -> Set<ModeId> {
  graph.reachable([start], mode => {
    plant.changes
      .filter(
        change => change.from == mode and not pockets.any(pocket => refilled[change.to].has(pocket))
      )
      .map(change => change.to)
  })
}

// A pocket is some junctions that are piped together inside the unit, with no valve between them. A
// flow through one of them flushes them all. This gives the first junction of each one's pocket.
fn pockets_of(plant: Plant) -> Map<Part, PointId> {
  var piped = graph.UnionFind.new()
  for link in plant.links {
    is_inside_unit = [link.from, link.to].all(end => plant.points[end].kind is :junction)
    if is_inside_unit and link.kind is not :valve { _ = piped.union(Int(link.from), Int(link.to)) }
  }

  var pockets = Map<Part, PointId>()
  for id: PointId, point in plant.points {
    if point.kind is :junction { pockets[:point(id)] = PointId(piped.find(Int(id))) }
  }

  pockets
}

// The fluids of the mains that a point is joined to. A filter turns one fluid into another
// somewhere along the way, so the pipes may hold the destination's as well as the source's.
fn supplies(plant: Plant, joined: Zones, point: PointId) -> Set<FluidId> {
  var fluids = Set<FluidId>()
  for id: PointId, other in plant.points {
    if other.kind is :main(fluid) and joined[id] == joined[point] { fluids.add(fluid) }
  }

  fluids
}

pub fn Leftovers.opened_by(self, change: Change) -> List<Body> {
  @standing[change.from].map(left => Body {
    point: left.point,
    fluid: left.fluid,
    origin: :leftover(left.left_by, change),
  })
}

// Whether one run of changes can leave both in a unit at once.
pub fn Leftovers.can_share_unit(self, plant: Plant, a: Body, b: Body) -> Bool {
  (:leftover(a_mode, change), :leftover(b_mode, b_change)) = (a.origin, b.origin) else return true
  if change != b_change { return false }

  left_a = Leftover { point: a.point, fluid: a.fluid, left_by: a_mode }
  left_b = Leftover { point: b.point, fluid: b.fluid, left_by: b_mode }
  @both_last_until(plant, left_a, left_b, change.from)
    or @both_last_until(plant, left_b, left_a, change.from)
}

// Whether `earlier` can still be there when `later` is left, and both can then last until `mode`.
fn Leftovers.both_last_until(
  self,
  plant: Plant,
  earlier: Leftover,
  later: Leftover,
  mode: ModeId,
) -> Bool {
  @standing[later.left_by].has(earlier)
    and undisturbed(plant, @refilled, later.left_by, [earlier.point, later.point]).has(mode)
}

// Fails if a change to the lineup `to` could join a leftover to a fluid that it mustn't meet.
pub fn Leftovers.check_change(self, plant: Plant, change: Change, to: Lineup) {
  joined = zones.zones_of(plant, to.open)
  bodies = bodies_in_mains(plant) + @opened_by(change)
  (a, b) = find_clash(
    plant,
    bodies,
    body => joined[body.point],
    (a, b) => @can_share_unit(plant, a, b),
  ) else return
  fail Problem {
    line: change.line,
    message: "this change would join {describe(plant, a)} to {describe(plant, b)}, "
      + "{mixing.describe_path(plant, to.open, a.point, b.point)}. Go by way of a mode that flushes it out",
  }
}

pub fn bodies_in_mains(plant: Plant) -> List<Body> {
  var bodies = List<Body>()
  for id: PointId, point in plant.points {
    if point.fluid() is some(fluid) { bodies.push(Body { point: id, fluid, origin: :main }) }
  }

  bodies
}

// Returns two bodies of incompatible fluids that can be in one zone at the same time.
pub fn find_clash(
  plant: Plant,
  bodies: [Body],
  zone_of: fn(Body) -> PointId,
  can_coincide: fn(Body, Body) -> Bool,
) -> (Body, Body)? {
  grouped = bodies.group_by(body => (zone_of(body), body.fluid))
  for (zone, fluid), group in grouped {
    for other_fluid: FluidId, _ in plant.fluids {
      if not plant.are_incompatible(fluid, other_fluid) { continue }
      others = grouped.get((zone, other_fluid)) else continue
      for body in group {
        if others.first_where(other => can_coincide(body, other)) is some(other) {
          return (body, other)
        }
      }
    }
  }

  none
}

pub fn describe(plant: Plant, body: Body) -> Text {
  :leftover(left_by, _) = body.origin else return mixing.describe_main(plant, body.point)
  "{plant.fluids[body.fluid].name} left in '{plant.points[body.point].name}' by {plant.modes[left_by].name}"
}
