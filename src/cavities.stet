// Checks that each `bleed` line describes a cavity that only its two blocks and its bleed lead out
// of. That takes the whole description, since a later line may add to the piping.
import ./histories
import ./leftovers
import ./plant { Bleed, LinkId, Plant, PointId, Problem }
import ./zones { Zones }

pub spec fn is_in_cavity(plant: Plant, bleed: Bleed, point: PointId) -> Bool {
  zones.are_joined(histories.pipes_alone(plant), [], bleed.point, point)
}

pub fn check_cavities(plant: Plant) {
  pockets = leftovers.pockets_of(plant)
  for at, bleed in plant.bleeds {
    rival = plant.bleeds[..at].first_where(other => pockets[other.point] == pockets[bleed.point])
    if rival is some(earlier) {
      fail problem(plant, bleed, "already has a bleed, on line {earlier.line}")
    }

    check_cavity(plant, pockets, bleed)
  }
}

fn check_cavity(plant: Plant, pockets: Zones, bleed: Bleed) {
  for block in bleed.blocks {
    if ends_in_cavity(plant, pockets, bleed, block) != 1 {
      fail problem(plant, bleed, "must have exactly one end of '{plant.links[block].name}' in it")
    }
  }

  for id: LinkId, link in plant.links {
    if id == bleed.valve or bleed.blocks.has(id) { continue }
    ends = ends_in_cavity(plant, pockets, bleed, id)
    if ends == 0 or (ends == 2 and link.kind is :pipe) { continue }
    stray = if link.kind is :pipe {
      "the pipe from '{plant.points[link.from].name}' to '{plant.points[link.to].name}'"
    } else {
      "'{link.name}'"
    }

    fail problem(plant, bleed, "may only touch its blocks and its own pipes, but touches {stray}")
  }
}

fn ends_in_cavity(plant: Plant, pockets: Zones, bleed: Bleed, id: LinkId) -> Int {
  [plant.links[id].from, plant.links[id].to].count(end => pockets[end] == pockets[bleed.point])
}

fn problem(plant: Plant, bleed: Bleed, fault: Str) -> Problem {
  Problem { line: bleed.line, message: "the cavity of '{plant.links[bleed.valve].name}' {fault}" }
}
