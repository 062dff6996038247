// Which of a mode's flows feed which. They meet at a header: a main or a closed drain, together
// with any others that plain pipe joins to it.
part proofs/feeding

import graph
import ./plant { Link, LinkId, Part, Plant, PointId }
import ./routes { Route }
import ./zones

// A flow at a header, which may be where it begins or ends. `flow` is its position in the mode, and
// `passed` counts the valves and pumps that it has been through.
pub data Visit { flow: Int, header: PointId, passed: Int, begins: Bool, ends: Bool }

pub data Feed { feeder: Visit, fed: Visit }

// The plant with a valve in place of each pump.
spec fn plain_pipes(plant: Plant) -> Plant {
  links =
    plant.links.map(link => if link.kind is :pump { Link { ..link, kind: :valve } } else { link })
  Plant { ..plant, links }
}

// Whether part of a route has no valve, pump or air gap, and so can't get out of a header.
spec fn is_plain(plant: Plant, parts: [Part]) -> Bool {
  every part in parts {
    match part {
      :link(id) => plant.link_is(id, :pipe)
      :point(id) => not zones.is_air_gap(plant, id)
    }
  }
}

// Whether one route runs into a header that the other runs out of, and either the first ends there
// or the second begins there.
pub spec fn feeds(plant: Plant, first: Route, second: Route) -> Bool {
  opaque
  any i, inlet in first.parts {
    any j, outlet in second.parts {
      inlet is :point(a)
        and zones.is_main_or_closed_drain(plant, a)
        and outlet is :point(b)
        and zones.is_main_or_closed_drain(plant, b)
        and zones.are_joined(plain_pipes(plant), [], a, b)
        and not is_plain(plant, first.parts[..i])
        and not is_plain(plant, second.parts[j..])
        and (is_plain(plant, first.parts[i..]) or is_plain(plant, second.parts[..j]))
    }
  }
}

// The positions of some of a mode's flows. There may be any number of them.
pub spec data Chain { flows: List<Int> }

spec fn is_chain(plant: Plant, traced: [Route], flows: [Int]) -> Bool {
  flows.size > 0
    and (every flow in flows { 0 <= flow < traced.size })
    and every at in 1..flows.size { feeds(plant, traced[flows[at - 1]], traced[flows[at]]) }
}

spec fn has_ends(flows: [Int], a: Int, b: Int) -> Bool {
  (flows.first() == a and flows.last() == b) or (flows.first() == b and flows.last() == a)
}

// Whether two flows are the same, or one feeds the other, through any number of further flows.
pub spec fn are_in_series(plant: Plant, traced: [Route], a: Int, b: Int) -> Bool {
  opaque
  any chain: Chain {
    is_chain(plant, traced, chain.flows) and has_ends(chain.flows, a, b)
  }
}

// Whether each route's set has the pumps of all the routes that are in series with it.
pub spec fn has_pumps_in_series(plant: Plant, traced: [Route], sets: [Set<LinkId>]) -> Bool {
  sets.size == traced.size and every own, route in traced {
    every other, set in sets {
      if are_in_series(plant, traced, own, other) {
        every pump in route.pumps { set.has(pump) }
      }
    }
  }
}

// Two mains or closed drains share a zone if they're one header.
pub fn headers_of(plant: Plant) -> zones.Zones {
  claim zones.are_zones(plain_pipes(plant), [], result)

  zones.zones_of(plant.without_pumps(), [])
}

pub fn feeds_among(plant: Plant, traced: [Route]) -> List<Feed> {
  claim lists_feeds(plant, traced, result)

  headers = headers_of(plant)
  var visits = List<Visit>()
  for flow, route in traced {
    invariant every done in 0..flow {
      lists_visits(plant, headers, done, traced[done].parts, visits)
    }

    visits += visits_of(plant, headers, flow, route.parts)
  }

  paired(visits)
}

fn paired(visits: [Visit]) -> List<Feed> {
  claim has_pairs(visits, result)

  visits.flat_map(feeder => visits
    .filter(fed => hands_over(feeder, fed))
    .map(fed => Feed { feeder, fed }))
}

fn hands_over(feeder: Visit, fed: Visit) -> Bool {
  feeder.header == fed.header and not feeder.begins and not fed.ends and (feeder.ends or fed.begins)
}

fn visits_of(plant: Plant, headers: zones.Zones, flow: Int, parts: [Part]) -> List<Visit> {
  claim lists_visits(plant, headers, flow, parts, result)

  var visits = List<Visit>()
  for at, part in parts {
    :point(id) = part else continue
    if plant.points[id].fluid() is none { continue }
    _ = visits.push_unique(Visit {
      flow,
      header: headers[id],
      passed: parts[..at].count(earlier => plant.is_device(earlier)),
      begins: stays_in_header(plant, parts[..at]),
      ends: stays_in_header(plant, parts[at..]),
    })
  }

  visits
}

fn stays_in_header(plant: Plant, parts: [Part]) -> Bool {
  claim result == is_plain(plant, parts)

  not parts.any(
    part => plant.is_device(part) or (part is :point(id) and plant.points[id].kind is :air_gap)
  )
}

// For each route, the pumps that are on it, on a route that feeds it, or on one that it feeds.
pub fn pumps_in_series(traced: [Route], found: [Feed]) -> List<Set<LinkId>> {
  claim result.size == traced.size
  claim every at, route in traced {
    every pump in route.pumps { result[at].has(pump) }
  }

  claim every plant: Plant {
    if lists_feeds(plant, traced, found) { has_pumps_in_series(plant, traced, result) }
  }

  List.filled_by(traced.size, flow => pumps_on(traced, flows_in_series(found, flow)))
}

fn pumps_on(traced: [Route], flows: Set<Int>) -> Set<LinkId> {
  claim every at, route in traced {
    if flows.has(at) {
      every pump in route.pumps { result.has(pump) }
    }
  }

  Set.of(flows.keys().flat_map(flow => traced[flow].pumps))
}

fn flows_in_series(found: [Feed], flow: Int) -> Set<Int> {
  claim result.has(flow)
  claim every plant: Plant {
    every traced: List<Route> {
      every other: Int {
        if lists_feeds(plant, traced, found) and are_in_series(plant, traced, other, flow) {
          result.has(other)
        }
      }
    }
  }

  below = graph.reachable(
    [flow],
    from => found.filter(feed => feed.feeder.flow == from).map(feed => feed.fed.flow),
  )
  above = graph.reachable(
    [flow],
    to => found.filter(feed => feed.fed.flow == to).map(feed => feed.feeder.flow),
  )
  proof series_is_reached(found, flow, above, below)
  above.union(below)
}
