// Checks that each `bleed` line describes a cavity that only its two blocks and its bleed lead out
// of. That takes the whole description, since a later line may add to the piping.
part proofs/cavities

import ./histories
import ./interior
import ./plant { Bleed, Flow, Link, LinkId, Part, Plant, PointId, Problem }
import ./routes
import ./zones { Zones }

pub spec fn is_in_cavity(plant: Plant, bleed: Bleed, point: PointId) -> Bool {
  zones.are_joined(histories.pipes_alone(plant), [], bleed.point, point)
}

// Whether a bleed and its blocks are different valves, and it runs from its junction to an air gap.
pub spec fn is_well_formed(plant: Plant, bleed: Bleed) -> Bool {
  link = plant.links.get(Int(bleed.valve)) else return false
  link.kind is :valve
    and histories.is_junction(plant, bleed.point)
    and ((link.from == bleed.point and zones.is_air_gap(plant, link.to))
      or (link.to == bleed.point and zones.is_air_gap(plant, link.from)))
    and every block in bleed.blocks { block != bleed.valve and plant.link_is(block, :valve) }
}

// Whether only its bleed and its blocks lead out of a cavity.
pub spec fn is_sealed(plant: Plant, bleed: Bleed) -> Bool {
  is_well_formed(plant, bleed) and every id: LinkId, link in plant.links {
    id == bleed.valve or leads_out(plant, bleed, link) == bleed.blocks.has(id)
  }
}

spec fn leads_out(plant: Plant, bleed: Bleed, link: Link) -> Bool {
  is_in_cavity(plant, bleed, link.from) != is_in_cavity(plant, bleed, link.to)
}

pub spec fn have_own_valves(bleeds: [Bleed]) -> Bool {
  every i in 0..bleeds.size {
    every j in 0..i { bleeds[i].valve != bleeds[j].valve }
  }
}

// Whether every cavity is sealed, and its bleed isn't a block or the bleed of another.
pub spec fn are_sound(plant: Plant) -> Bool {
  have_own_valves(plant.bleeds) and every bleed in plant.bleeds {
    is_sealed(plant, bleed) and every other in plant.bleeds { not other.blocks.has(bleed.valve) }
  }
}

pub fn check_cavities(plant: Plant) {
  proved require every bleed in plant.bleeds { is_well_formed(plant, bleed) }
  claim if succeeds { are_sound(plant) }

  pockets = interior.pockets_of(plant)
  for at, bleed in plant.bleeds {
    rival = plant.bleeds[..at].first_where(other => pockets[other.point] == pockets[bleed.point])
    if rival is some(earlier) {
      fail problem(plant, bleed, "already has a bleed, on line {earlier.line}")
    }

    check_cavity(plant, pockets, bleed)
  }

  proof separate_cavities_are_sound(plant)
}

fn check_cavity(plant: Plant, pockets: Zones, bleed: Bleed) {
  proved require zones.are_zones(histories.pipes_alone(plant), [], pockets),
    is_well_formed(plant, bleed)
  claim if succeeds { is_sealed(plant, bleed) }

  for block in bleed.blocks {
    if ends_in_cavity(plant, pockets, bleed, block) != 1 {
      fail problem(plant, bleed, "must have exactly one end of '{plant.links[block].name}' in it")
    }
  }

  for id: LinkId, link in plant.links {
    if id == bleed.valve or bleed.blocks.has(id) { continue }
    ends = ends_in_cavity(plant, pockets, bleed, id)
    if ends == 0 or (ends == 2 and link.kind is :pipe) { continue }
    stray = if link.kind is :pipe {
      "the pipe from '{plant.points[link.from].name}' to '{plant.points[link.to].name}'"
    } else {
      "'{link.name}'"
    }

    fail problem(plant, bleed, "may only touch its blocks and its own pipes, but touches {stray}")
  }
}

fn ends_in_cavity(plant: Plant, pockets: Zones, bleed: Bleed, id: LinkId) -> Int {
  [plant.links[id].from, plant.links[id].to].count(end => pockets[end] == pockets[bleed.point])
}

fn problem(plant: Plant, bleed: Bleed, fault: Str) -> Problem {
  Problem { line: bleed.line, message: "the cavity of '{plant.links[bleed.valve].name}' {fault}" }
}
