// Why the flows that are found miss none that's in series.
part of feeding

spec fn lists_visit(
  plant: Plant,
  headers: zones.Zones,
  flow: Int,
  parts: [Part],
  at: Int,
  visits: [Visit],
) -> Bool {
  some(:point(id)) = parts.get(at) else return true
  not zones.is_main_or_closed_drain(plant, id) or any visit in visits {
    visit.flow == flow
      and headers.items.get(Int(id)) == visit.header
      and visit.begins == is_plain(plant, parts[..at])
      and visit.ends == is_plain(plant, parts[at..])
  }
}

spec fn lists_visits(
  plant: Plant,
  headers: zones.Zones,
  flow: Int,
  parts: [Part],
  visits: [Visit],
) -> Bool {
  every at in 0..parts.size { lists_visit(plant, headers, flow, parts, at, visits) }
}

spec fn has_feed(found: [Feed], feeder: Int, fed: Int) -> Bool {
  any feed in found { feed.feeder.flow == feeder and feed.fed.flow == fed }
}

spec fn has_pairs(visits: [Visit], found: [Feed]) -> Bool {
  every feeder in visits {
    every fed in visits {
      if hands_over(feeder, fed) { found.has(Feed { feeder, fed }) }
    }
  }
}

pub spec fn lists_feeds(plant: Plant, traced: [Route], found: [Feed]) -> Bool {
  every a, first in traced {
    every b, second in traced {
      if feeds(plant, first, second) { has_feed(found, a, b) }
    }
  }
}

// Whether no feed comes into `above` from elsewhere, or leads out of `below`.
spec fn are_complete(found: [Feed], above: Set<Int>, below: Set<Int>) -> Bool {
  every feed in found {
    (above.has(feed.feeder.flow) or not above.has(feed.fed.flow))
      and (below.has(feed.fed.flow) or not below.has(feed.feeder.flow))
  }
}

proof fn chain_is_reached(
  plant: Plant,
  traced: [Route],
  found: [Feed],
  above: Set<Int>,
  below: Set<Int>,
  flows: [Int],
) {
  require lists_feeds(plant, traced, found),
    are_complete(found, above, below),
    is_chain(plant, traced, flows)
  claim if above.has(flows[flows.size - 1]) { above.has(flows[0]) }
  claim if below.has(flows[0]) { below.has(flows[flows.size - 1]) }

  if flows.size > 1 {
    chain_is_reached(plant, traced, found, above, below, flows[..flows.size - 1])
    prove has_feed(found, flows[flows.size - 2], flows[flows.size - 1])
  }
}

proof fn series_is_reached(found: [Feed], flow: Int, above: Set<Int>, below: Set<Int>) {
  require above.has(flow), below.has(flow), are_complete(found, above, below)
  claim every plant: Plant {
    every traced: List<Route> {
      every other: Int {
        if lists_feeds(plant, traced, found) and are_in_series(plant, traced, other, flow) {
          above.has(other) or below.has(other)
        }
      }
    }
  } by {
    prove every chain: Chain {
      if is_chain(plant, traced, chain.flows) and has_ends(chain.flows, other, flow) {
        above.has(other) or below.has(other)
      }
    } by {
      chain_is_reached(plant, traced, found, above, below, chain.flows)
    }
  }
}
