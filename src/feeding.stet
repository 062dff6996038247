// Which of a mode's flows feed which. They meet at a header: a main or a closed drain, together
// with any others that plain pipe joins to it.
import ./plant { Link, Part, Plant }
import ./routes { Route }
import ./zones

// The plant with a valve in place of each pump.
spec fn plain_pipes(plant: Plant) -> Plant {
  links =
    plant.links.map(link => if link.kind is :pump { Link { ..link, kind: :valve } } else { link })
  Plant { ..plant, links }
}

// Whether a stretch of a route has no valve, pump or air gap, and so can't get out of a header.
spec fn is_plain(plant: Plant, parts: [Part]) -> Bool {
  every part in parts {
    match part {
      :link(id) => plant.link_is(id, :pipe)
      :point(id) => not zones.is_air_gap(plant, id)
    }
  }
}

// Whether one route runs into a header that the other runs out of, and either the first ends there
// or the second begins there.
pub spec fn feeds(plant: Plant, first: Route, second: Route) -> Bool {
  any i, inlet in first.parts {
    any j, outlet in second.parts {
      inlet is :point(a)
        and zones.is_main(plant, a)
        and outlet is :point(b)
        and zones.is_main(plant, b)
        and zones.are_joined(plain_pipes(plant), [], a, b)
        and not is_plain(plant, first.parts[..i])
        and not is_plain(plant, second.parts[j..])
        and (is_plain(plant, first.parts[i..]) or is_plain(plant, second.parts[..j]))
    }
  }
}

// The positions of some of a mode's flows. There may be any number of them.
pub spec data Chain { flows: List<Int> }

spec fn is_chain(plant: Plant, traced: [Route], flows: [Int]) -> Bool {
  flows.size > 0
    and (every flow in flows { 0 <= flow < traced.size })
    and every at in 1..flows.size { feeds(plant, traced[flows[at - 1]], traced[flows[at]]) }
}

// Whether two flows are the same, or one feeds the other, through any number of further flows.
pub spec fn are_in_series(plant: Plant, traced: [Route], a: Int, b: Int) -> Bool {
  opaque
  any chain: Chain {
    is_chain(plant, traced, chain.flows)
      and ((chain.flows[0] == a and chain.flows[chain.flows.size - 1] == b)
        or (chain.flows[0] == b and chain.flows[chain.flows.size - 1] == a))
  }
}
