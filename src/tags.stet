// The tags that are on each unit's valves and pumps.
import unicode
import ./plant { Link, LinkId, Plant, Problem, Unit }

// Each unit's name takes the place of this in a tag.
pub const placeholder = `{unit}`

// A pump whose tag is the same for every unit is one pump, which they share.
pub fn is_shared(link: Link) -> Bool { link.kind is :pump and not link.tag.contains(placeholder) }

pub fn tag_in(plant: Plant, unit: Unit, id: LinkId) -> Text {
  if unit.own_tags.get(id) is some(tag) { return tag }
  plant.links[id].tag.replace(placeholder, unit.name)
}

// One of the plant's valves or pumps. A shared pump is counted under the first unit.
pub data Device { unit: Size, link: LinkId }

pub spec fn is_device(plant: Plant, device: Device) -> Bool {
  link = plant.links.get(Int(device.link)) else return false
  device.unit < plant.units.size
    and link.kind is not :pipe
    and (device.unit == 0 or not is_shared(link))
}

fn stamped_tag(plant: Plant, device: Device) -> Text {
  unicode.name_key(tag_in(plant, plant.units[device.unit], device.link))
}

pub spec fn are_unique(plant: Plant) -> Bool {
  every a: Device {
    every b: Device {
      if is_device(plant, a) and is_device(plant, b) and a != b {
        stamped_tag(plant, a) != stamped_tag(plant, b)
      }
    }
  }
}

// Fails if two valves or pumps anywhere in the plant would have the same tag. Tags that differ only
// in case count as the same, since they're read aloud and stamped in capitals.
pub fn check_unique(plant: Plant) {
  claim if succeeds { are_unique(plant) }

  var owners = Map<Text, Device>()
  for index, unit in plant.units {
    for id: LinkId, link in plant.links {
      invariant every done: Device {
        if is_device(plant, done)
            and (done.unit < index or (done.unit == index and Int(done.link) < id)) {
          owners.get(stamped_tag(plant, done)) == done
        }
      }

      if link.kind is :pipe or (is_shared(link) and index > 0) { continue }
      device = Device { unit: index, link: id }
      first = owners.put(stamped_tag(plant, device), device) else continue
      fail Problem {
        line: none,
        message: "the tag {tag_in(plant, unit, id)} is on both "
          + "{describe(plant, first)} and {describe(plant, device)}",
      }
    }
  }
}

fn describe(plant: Plant, device: Device) -> Text {
  (link, unit) = (plant.links[device.link], plant.units[device.unit])
  if is_shared(link) { "'{link.name}'" } else { "'{link.name}' in unit {unit.name}" }
}
