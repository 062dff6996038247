// Where a flow may run without escaping to a main or a drain that its mode doesn't name.
import ./plant { Flow, Mode, Part, Plant, PointId }
import ./zones

fn named_points(flow: Flow) -> List<PointId> {
  [flow.from, flow.to] + flow.via.filter_map(part => if part is :point(id) { id } else { none })
}

// The points that a flow has to keep out of, each with the main or drain that it would escape to.
pub fn escapes_of(plant: Plant, mode: Mode, flow: Flow) -> Map<Part, PointId> {
  sections = zones.sections_of(plant)
  outlets = zones.outlets_of(plant, sections)
  named_by_flow = Set.of(named_points(flow))
  named_by_mode = Set.of(mode.flows.flat_map(other => named_points(other)))

  var escapes = Map<Part, PointId>()
  for id: PointId, point in plant.points {
    if point.kind is :air_gap { continue }  // A flow ends there, whatever empties it.

    // To name a main is to name all that's piped to it with no valve, such as its tank.
    mains = outlets[sections[id]].filter(outlet => plant.points[outlet].fluid() is not none)
    if mains.any(main => named_by_flow.has(main)) { continue }

    if point.fluid() is not none {
      escapes[:point(id)] = id  // Another flow's main isn't a short cut either.
    } else if not mains.any(main => named_by_mode.has(main)) {
      outlet =
        outlets[sections[id]].first_where(outlet => not named_by_mode.has(outlet)) else continue
      escapes[:point(id)] = outlet
    }
  }

  escapes
}
