import ./lineups
import ./samples { names, sketch }

// The valves and the pumps of a mode with these flows, upstream ones first.
fn ordered(piping: Str, flows: Str) -> (Text, Text) {
  mains = "a b c d".words().map(name => "main {name} carries sea; ").join("")
  lines = flows.split(',').map(flow => "flow sea from {flow}; ").join("")
  plant = sketch("fluid sea; unit 1; drain sump air-gap; {mains} {piping}; mode run; {lines}")
  lineup = lineups.line_up(plant, plant.modes[0])
  (names(plant, lineup.carrying), names(plant, lineup.running))
}

const chain = "pump ab a b; pump bc b c; pump cd c d"

test "a chain of flows has one order, however it's written" {
  flows = each("a to b, b to c, c to d", "c to d, b to c, a to b", "b to c, c to d, a to b")
  expect ordered(chain, flows) == ("", "ab bc cd")
}

test "only what a feeder passes before the main is upstream of the other flow" {
  expect ordered(chain + "; pump spill b sump", "b to sump, a to d") == ("", "ab spill bc cd")
}

test "a loop of flows begins at the earliest line, and follows the fluid" {
  ring = "pump ab a b; pump bc b c; pump ca c a"
  expect ordered(ring, each("a to b, b to c, c to a", "a to b, c to a, b to c")) == ("", "ab bc ca")
  expect ordered(ring, "b to c, a to b, c to a") == ("", "bc ca ab")
}

test "a flow's own order outranks feeding, even by an earlier line" {
  expect ordered("pump ab a b; pump ba b a", "b to a, a via b to a") == ("", "ab ba")
}

const circuit = """
  point x y z; valve out a x; valve on x y; valve further y z; valve back z a
  valve makeup b z; valve purge x sump; valve waste z sump
  """

test "what runs into a loop comes before all of it, and what leaves it after" {
  (round, through) = ("a via x y z to a", "b via a purge to sump")
  expect ordered(circuit, "{round}, {through}") == ("makeup out on further back purge", "")
  expect ordered(circuit, "{through}, {round}") == ("makeup back out on further purge", "")
}

test "a flow that only crosses a loop at a tee still runs into it and leaves it" {
  expect ordered(
    circuit,
    each("a via x y z to a, b via waste to sump", "b via waste to sump, a via x y z to a"),
  ) == ("makeup out on further back waste", "")
}
