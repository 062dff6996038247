// The tags that are on each unit's valves and pumps.
import ./plant { Link, LinkId, Plant, Problem, Unit }

// Each unit's name takes the place of this in a tag.
pub const placeholder = `{unit}`

// A pump whose tag is the same for every unit is one pump, which they share.
pub fn is_shared(link: Link) -> Bool { link.kind is :pump and not link.tag.contains(placeholder) }

pub fn tag_in(plant: Plant, unit: Unit, id: LinkId) -> Text {
  if unit.own_tags.get(id) is some(tag) { return tag }
  plant.links[id].tag.replace(placeholder, unit.name)
}

// Fails if two valves or pumps anywhere in the plant would have the same tag. Tags that differ only
// in case count as the same, since they're read aloud and stamped in capitals.
pub fn check_unique(plant: Plant) {
  var owners = Map<Text, Text>()
  for index, unit in plant.units {
    for id: LinkId, link in plant.links {
      if link.kind is :pipe or (is_shared(link) and index > 0) { continue }
      tag = tag_in(plant, unit, id)
      owner = if is_shared(link) { "'{link.name}'" } else { "'{link.name}' in unit {unit.name}" }
      if owners.get(tag.upper_ascii()) is some(first) {
        fail Problem { line: none, message: "the tag {tag} is on both {first} and {owner}" }
      }

      owners[tag.upper_ascii()] = owner
    }
  }
}
