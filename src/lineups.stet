// A lineup is the position of every valve and pump of a unit in one mode.
part proofs/lineups

import ./cavities
import ./containment
import ./feeding
import ./histories
import ./ordering
import ./plant { Bleed, Flow, LinkId, Mode, Part, Plant, PointId, Problem }
import ./routes { Route }
import ./zones

// There's a route for each of the mode's flows. Every valve that isn't in `open` is closed, and
// every pump that isn't in `running` is stopped.
pub type Lineup {
  pub readonly routes: List<Route>,
  // The valves on the routes, upstream ones first.
  pub readonly carrying: List<LinkId>,
  // The bleeds whose blocks are both closed, in the order of their lines.
  pub readonly bleeding: List<Bleed>,
  // The valves that are carrying, bleeding or locked open. Their order means nothing.
  pub readonly open: List<LinkId>,
  // The pumps on the routes, upstream ones first.
  pub readonly running: List<LinkId>,
  // For each route, the pumps that need it: its own, and those of the routes in series with it.
  pub readonly needed_by: List<Set<LinkId>>,
}
  claim every id: LinkId {
    @carrying.has(id) == any route in @routes { route.valves.has(id) }
  }
  claim every id: LinkId {
    if @uses(id) { @open.has(id) }
  }
  claim every id: LinkId {
    @running.has(id) == any route in @routes { route.pumps.has(id) }
  }
  claim has_no_repeats(@open) and has_no_repeats(@carrying) and cavities.have_own_valves(@bleeding)
  claim every bleed in @bleeding { not @carrying.has(bleed.valve) }
  claim @needed_by.size == @routes.size and every at, route in @routes {
    every pump in route.pumps { @needed_by[at].has(pump) }
  }

pub fn Lineup.is_bleeding(self, valve: LinkId) -> Bool {
  @bleeding.any(bleed => bleed.valve == valve)
}

// Whether the mode would have a valve open even if it weren't locked.
pub spec fn Lineup.uses(self, valve: LinkId) -> Bool { @carrying.has(valve) or @is_bleeding(valve) }

pub spec fn has_no_repeats(ids: [LinkId]) -> Bool {
  every i in 0..ids.size {
    every j in 0..i { ids[i] != ids[j] }
  }
}

// Whether a lineup has a route for each of this mode's flows, and no others, opens just the valves
// that it uses and those that are locked open, and bleeds just the cavities whose blocks are
// neither locked open nor on a route.
pub spec fn is_lineup_for(plant: Plant, mode: Mode, lineup: Lineup) -> Bool {
  lineup.routes.size == mode.flows.size
    and (every at, flow in mode.flows { routes.is_route_for(plant, flow, lineup.routes[at]) })
    and (every id: LinkId {
      lineup.open.has(id) == (lineup.uses(id) or plant.locked.has(id))
    })
    and every bleed: Bleed {
      lineup.bleeding.has(bleed)
        == (plant.bleeds.has(bleed) and every block in bleed.blocks {
          not plant.locked.has(block)
            and every route in lineup.routes { not route.valves.has(block) }
        })
    }
}

// Whether no open path leads from any of a mode's flows to a main or a drain that it doesn't name.
pub spec fn contains_flows(plant: Plant, mode: Mode, lineup: Lineup) -> Bool {
  every id: PointId {
    if is_on_route(plant, lineup, id) { containment.is_contained(plant, mode, lineup.open, id) }
  }
}

// Whether a flow passes a point, before any air gap that it ends at.
pub spec fn is_on_route(plant: Plant, lineup: Lineup, id: PointId) -> Bool {
  plant.points.get(Int(id)) is some(point)
    and point.kind is not :air_gap
    and any route in lineup.routes { route.parts.has(:point(id)) }
}

// Whether any of a mode's flows runs through a link.
pub spec fn Lineup.passes(self, id: LinkId) -> Bool {
  any route in @routes { route.parts.has(:link(id)) }
}

// Whether a valve is a bleed, and neither of its blocks is locked open or passed by a mode's flows.
pub spec fn is_blocked_in(plant: Plant, lineup: Lineup, id: LinkId) -> Bool {
  any bleed in plant.bleeds {
    bleed.valve == id
      and every block in bleed.blocks { not plant.locked.has(block) and not lineup.passes(block) }
  }
}

pub spec fn must_be_open(plant: Plant, lineup: Lineup, id: LinkId) -> Bool {
  plant.link_is(id, :valve)
    and (plant.locked.has(id) or lineup.passes(id) or is_blocked_in(plant, lineup, id))
}

// A mode opens just the valves that are locked open or that its flows run through, and the bleeds
// between other valves. It runs just the pumps that its flows run through.
pub proof fn works_what_it_passes(plant: Plant, mode: Mode, lineup: Lineup) {
  require cavities.are_sound(plant), plant.locks_only_valves(), is_lineup_for(plant, mode, lineup)
  claim every id: LinkId { lineup.open.has(id) == must_be_open(plant, lineup, id) }

  claim every id: LinkId {
    lineup.running.has(id) == (plant.link_is(id, :pump) and lineup.passes(id))
  }
}

// Whether each bleed is open if both its blocks are closed, and otherwise only to carry a flow.
pub spec fn bleeds_cavities(plant: Plant, lineup: Lineup) -> Bool {
  every bleed in plant.bleeds {
    lineup.open.has(bleed.valve)
      == (lineup.passes(bleed.valve) or every block in bleed.blocks { not lineup.open.has(block) })
  }
}

pub fn line_up(plant: Plant, mode: Mode) -> Lineup {
  proved require cavities.are_sound(plant), plant.locks_only_valves()
  claim if succeeds { is_lineup_for(plant, mode, result) }
  claim if succeeds {
    feeding.has_pumps_in_series(plant, result.routes, result.needed_by)
  }

  claim if succeeds { contains_flows(plant, mode, result) } by {
    lineup_is_contained(plant, mode, result)
  }

  claim if succeeds { bleeds_cavities(plant, result) } by {
    lineup_bleeds_cavities(plant, mode, result)
  }

  traced = mode.flows.map(flow => routes.trace_flow(plant, mode, flow))
  carrying = traced.flat_map(route => route.valves)
  bleeding = bleeding_beside(plant, carrying)
  prove every bleed in bleeding {
    every at, route in traced { not route.valves.has(bleed.valve) }
  } by {
    route_misses_bleed(plant, mode.flows[at], route, bleed)
  }

  check_locked_bleeds(plant, mode, carrying)
  check_directions(plant, mode, traced)

  feeds = feeding.feeds_among(plant, traced)
  var ranks = Map<LinkId, Int>()
  for rank, id in ordering.upstream_first(plant, traced, feeds) { ranks[id] = rank }

  Lineup {
    carrying: in_order(carrying, ranks),
    open: open_valves(plant, carrying, bleeding),
    running: in_order(traced.flat_map(route => route.pumps), ranks),
    needed_by: feeding.pumps_in_series(traced, feeds),
    routes: traced,
    bleeding,
  }
}

// The bleeds whose blocks are neither carrying a flow nor locked open.
fn bleeding_beside(plant: Plant, carrying: [LinkId]) -> List<Bleed> {
  claim every bleed: Bleed {
    result.has(bleed)
      == (plant.bleeds.has(bleed)
        and every block in bleed.blocks { not plant.locked.has(block) and not carrying.has(block) })
  }

  claim if cavities.have_own_valves(plant.bleeds) { cavities.have_own_valves(result) }

  held_open = carrying + plant.locked
  plant.bleeds.filter(bleed => not bleed.blocks.any(block => held_open.has(block)))
}

fn open_valves(plant: Plant, carrying: [LinkId], bleeding: [Bleed]) -> List<LinkId> {
  claim every id: LinkId {
    result.has(id)
      == (carrying.has(id) or plant.locked.has(id) or any bleed in bleeding { bleed.valve == id })
  }

  claim has_no_repeats(result)

  Set.of(carrying + bleeding.map(bleed => bleed.valve) + plant.locked).keys()
}

// A bleed that can't be closed would spill whatever an open block lets into its cavity. That's only
// allowed if it's one of the valves that are `carrying` the mode's flows.
fn check_locked_bleeds(plant: Plant, mode: Mode, carrying: [LinkId]) {
  claim fails == any bleed in plant.bleeds {
    plant.locked.has(bleed.valve)
      and not carrying.has(bleed.valve)
      and any block in bleed.blocks { plant.locked.has(block) or carrying.has(block) }
  }

  for bleed in plant.bleeds {
    if not plant.locked.has(bleed.valve) or carrying.has(bleed.valve) { continue }
    block = bleed.blocks.first_where(block => plant.locked.has(block) or carrying.has(block))
      else continue
    fail Problem {
      line: mode.line,
      message: "this mode has the block '{plant.links[block].name}' open, but its bleed "
        + "'{plant.links[bleed.valve].name}' is locked open, and no flow runs through that",
    }
  }
}

fn in_order(ids: [LinkId], ranks: Map<LinkId, Int>) -> List<LinkId> {
  claim every id: LinkId { result.has(id) == ids.has(id) }
  claim has_no_repeats(result)

  var ordered = List<LinkId>()
  sorted = ids.sorted_by(id => ranks[id])
  for at, id in sorted {
    invariant every other: LinkId { ordered.has(other) == sorted[..at].has(other) }

    _ = ordered.push_unique(id)
  }

  ordered
}

// Fails if two flows pass one link in opposite directions.
fn check_directions(plant: Plant, mode: Mode, traced: [Route]) {
  var inlets = Map<LinkId, Part>()
  for route in traced {
    for index, part in route.parts {
      :link(id) = part else continue
      inlet = route.parts[index - 1]
      if inlets.get_or_insert(id, inlet) != inlet { fail opposed(plant, mode, id) }
    }
  }
}

fn opposed(plant: Plant, mode: Mode, id: LinkId) -> Problem {
  (from, to) = (plant.points[plant.links[id].from].name, plant.points[plant.links[id].to].name)
  Problem {
    line: mode.line,
    message: "this mode's flows run against each other between '{from}' and '{to}'",
  }
}
