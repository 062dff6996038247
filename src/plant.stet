// A plant as its engineers describe it. Its units all match, so this holds the piping of just one,
// along with the mains and drains that they share.

pub data Plant {
  title: Text = "",
  fluids: List<Fluid> = [],
  incompatible: List<(FluidId, FluidId)> = [],
  isolations: List<Isolation> = [],
  points: List<Point> = [],
  links: List<Link> = [],
  bleeds: List<Bleed> = [],
  // The valves that are chained open, in every unit and every mode.
  locked: List<LinkId> = [],
  units: List<Unit> = [],
  modes: List<Mode> = [],
  changes: List<Change> = [],
  // Only one unit at a time may be in, entering or leaving any of the modes of a group.
  turn_groups: List<List<ModeId>> = [],
}

pub type FluidId = index of Plant.fluids
pub type PointId = index of Plant.points
pub type LinkId = index of Plant.links
pub type ModeId = index of Plant.modes

pub data Fluid { name: Text }

// Two incompatible fluids that even a leaking valve mustn't join.
pub data Isolation { line: Int, first: FluidId, other: FluidId }

// A place where pipes meet or end.
pub data Point { name: Text, kind: PointKind }

pub type PointKind =
  | junction               // inside the unit, so each unit has its own
  | main(FluidId)          // shared, and always full of its fluid
  | closed_drain(FluidId)  // like a main, but it only receives
  | air_gap                // an open drain, which doesn't join the pipes that run into it

// What runs between two points. A pipe has no name or tag. A pump delivers from `from` to `to`.
pub data Link { kind: LinkKind, from: PointId, to: PointId, name: Text = "", tag: Text = "" }

pub type LinkKind = pipe | valve | pump

// A double block and bleed. `valve` runs between an air gap and `point`, which is in the cavity
// between the blocks.
pub data Bleed { line: Int, valve: LinkId, point: PointId, blocks: [LinkId; 2] }

// `own_tags` has the tags that don't follow their link's pattern in this unit.
pub data Unit { name: Text, own_tags: Map<LinkId, Text> = Map() }

// `line` is where a mode, a flow or a change is in the description.
pub data Mode { name: Text, line: Int, flows: List<Flow> = [] }

// A flow begins at a main, and carries that main's fluid.
pub data Flow { line: Int, from: PointId, via: List<Part>, to: PointId }

// Something that has a name in the piping: a point, a valve or a pump.
pub type Part = point(PointId) | link(LinkId)

// A change of mode that the engineers want a checklist for.
pub data Change { line: Int, from: ModeId, to: ModeId }

// A reason why no sheets can be written, and the line of the description that it's about.
pub data Problem { line: Int?, message: Text }

pub fn Plant.are_incompatible(self, a: FluidId, b: FluidId) -> Bool {
  @incompatible.has((a, b)) or @incompatible.has((b, a))
}

// The fluid that's always at a point, if there is one.
pub fn Point.fluid(self) -> FluidId? {
  match @kind {
    :main(fluid) | :closed_drain(fluid) => fluid
    :junction | :air_gap => none
  }
}

pub spec fn Plant.link_is(self, id: LinkId, kind: LinkKind) -> Bool {
  @links.get(Int(id)) is some(link) and link.kind == kind
}

pub spec fn Plant.locks_only_valves(self) -> Bool {
  every id in @locked { @link_is(id, :valve) }
}

pub fn Plant.name_of(self, part: Part) -> Str {
  match part {
    :point(id) => @points[id].name
    :link(id) => @links[id].name
  }
}

// Whether a part is something that an operator works: a valve or a pump.
pub fn Plant.is_device(self, part: Part) -> Bool {
  part is :link(id) and @links[id].kind is not :pipe
}

pub fn Plant.turn_group(self, mode: ModeId) -> read List<ModeId>? {
  @turn_groups.first_where(group => group.has(mode))
}

// The plant with a valve in place of each pump, so that only plain pipe joins its points.
pub fn Plant.without_pumps(self) -> Plant {
  links = @links.map(link => if link.kind is :pump { Link { ..link, kind: :valve } } else { link })
  Plant { ..self, links }
}
