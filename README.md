# lineup

This command writes draft valve checklists for a plant with several matching units, such as the filters
of a desalination plant. You describe one unit, the mains that the units share, and what must flow
where in each mode. Each unit then gets a lineup sheet for every mode, and a checklist for every change
of mode that you ask for. If the plant can't be run safely, you get the reason and no sheets.

The sheets are drafts for engineering review, and are only as right as the description.

## Building and running it

The file [examples/first.plant](examples/first.plant) describes two filters that can be rinsed:

    fluid seawater
    main intake carries seawater
    drain trench air-gap
    point suction filter
    valve inlet  XV-{unit}01 intake  suction
    pump  feed   P-{unit}01  suction filter
    valve outlet XV-{unit}02 filter  trench
    unit 1 2
    mode idle
    mode rinsing
      flow seawater from intake to trench
    change idle to rinsing

These commands build the program, and print the sheets for unit 2:

    stet build
    tmp/main examples/first.plant --unit 2

The output is plain text, with a form feed between the sheets:

    DRAFT FOR ENGINEERING REVIEW. NOT APPROVED FOR OPERATION.
    Unit 2: lineup for idle

    Use this sheet only to verify positions. To move anything, use a change sheet.

    Flows
      none

    Valves
      [ ]  CLOSED  XV-201  inlet   not in use
      [ ]  CLOSED  XV-202  outlet  not in use

    Pumps
      [ ]  STOPPED  P-201  feed

    Reviewed by ____________________  Date __________
    Done by     ____________________  Date __________

    DRAFT FOR ENGINEERING REVIEW. NOT APPROVED FOR OPERATION.
    Unit 2: lineup for rinsing

    Use this sheet only to verify positions. To move anything, use a change sheet.

    Flows
      intake > XV-201 > suction > P-201 > filter > XV-202 > trench

    Valves
      [ ]  OPEN  XV-201  inlet   carries the flow
      [ ]  OPEN  XV-202  outlet  carries the flow

    Pumps
      [ ]  RUNNING  P-201  feed

    Reviewed by ____________________  Date __________
    Done by     ____________________  Date __________

    DRAFT FOR ENGINEERING REVIEW. NOT APPROVED FOR OPERATION.
    Unit 2: change from idle to rinsing

    Before you begin
      [ ]  Unit 2 matches its lineup sheet for idle.

    Steps, in order. Confirm each one before the next
      [ ]  1.  OPEN   XV-202  outlet
      [ ]  2.  OPEN   XV-201  inlet
      [ ]  3.  START  P-201   feed

    Afterward
      [ ]  Unit 2 matches its lineup sheet for rinsing.

    Reviewed by ____________________  Date __________
    Done by     ____________________  Date __________

Leave out `--unit` to get every unit's sheets. The whole plant is checked either way. Add `--out FILE`
to save the sheets in a file.

If the description has a mistake or asks for something unsafe, the command gives the first reason and
exits with 1. It exits with 2 for a wrong command line or an unreadable file, and with 3 if it can't
write the sheets.

## Describing a plant

Each line has one statement. A name is one word, and is declared before it's used. A word that begins
with `#` starts a comment. [examples/gulf-coast.plant](examples/gulf-coast.plant) is a fuller
description, and [examples/double-block.plant](examples/double-block.plant) adds bleeds and double
isolation.

| Statement | Meaning |
|-|-|
| `plant TITLE` | Gives each sheet a heading. |
| `fluid NAME...` | Declares fluids. |
| `incompatible FLUID with FLUID...` | The first fluid must never meet any of the others. |
| `double-isolate FLUID from FLUID...` | They must never meet, even if any one valve leaks. |
| `main NAME carries FLUID` | Declares a shared main or tank, which is always full of that fluid. |
| `drain NAME carries FLUID` | Declares a shared closed drain. It's like a main, but no flow begins there, or runs from it to a unit's `point`. |
| `drain NAME air-gap` | Declares a shared open drain, which doesn't join the pipes that run into it. A pump may only empty it into another air gap. |
| `point NAME...` | Declares places inside the unit, where pipes meet. |
| `pipe POINT POINT` | Declares plain pipe, or equipment that doesn't isolate, such as a filter. Any POINT may be a main or a drain. |
| `valve NAME TAG POINT POINT` | Declares one of the unit's valves. The unit's name replaces `{unit}` in its tag. |
| `pump NAME TAG SUCTION DISCHARGE` | Declares a pump. One between mains is shared if its tag has no `{unit}`. |
| `bleed BLEED between BLOCK BLOCK` | These three valves make a double block and bleed. |
| `locked-open VALVE...` | These valves are chained open, in every unit and every mode. |
| `unit NAME...` | Names the matching units. |
| `tag VALVE-OR-PUMP TAG in UNIT` | Gives a tag that breaks the pattern in one unit. |
| `mode NAME` | Begins a mode. One with no flows has everything shut, but for bleeds and locked-open valves. |
| `flow FLUID from MAIN [via NAME...] to MAIN-OR-DRAIN` | Says what must flow in the mode above. `via` lists points, valves or pumps to pass, in order. A flow may come back to where it began. |
| `one-at-a-time MODE...` | Only one unit at a time may be in, entering or leaving any of these modes. Their lineup sheets and the checklists that lead to them say so. |
| `change MODE to MODE` | Asks for a checklist. |

A flow takes the way with the fewest valves and pumps from each place that it names to the next. If
two ways tie, you're asked to choose by `via`. The valves on a flow's route are open, as are locked-open
valves and a bleed between two closed blocks, and all others are closed.

A change stops pumps, closes valves, opens valves and starts pumps, in that order. Valves close from
the supply down, and open from the outlet up. Pumps start from the supply down, and stop in the
opposite order.

What a mode leaves in a unit is a *leftover*, and counts as a fluid until another mode flushes it out.
So if you add `change cleaning to producing` to gulf-coast.plant, it's refused:

    this change would join seawater in 'intake' to cleaner left in 'filter-top' by cleaning,
    through 'feed-suction', 'feed-inlet'. Go by way of a mode that flushes it out

A change is also refused if its flows would carry a leftover into a main that's allowed to meet
something that the leftover mustn't, as when a cleaned filter is rinsed back to the flush tank.

[NOTES.md](NOTES.md) has the finer rules, which a reviewer should read.

### Limits

The program knows nothing of pressures, levels, lengths or check valves.

- Only a closed valve or an air gap stops a fluid. A stopped pump or a locked-open valve doesn't.
- A dead leg of plain pipe counts as flushed, however long it is.
- A tank is treated like a header, so a pump that draws from a full tank is stopped while the flow that
  fills it changes.

These hazards get sheets with no warning.

- A locked-open bypass between compatible mains is accepted.
- A main that no flow reaches may be left open to a drain.
- Incompatible fluids may run into one air gap. If they mustn't meet in a sump, declare it as a drain
  that `carries` a fluid.
- A flow's own fluid is taken to become what its destination carries, as seawater becomes filtrate. So
  a mode may run cleaner straight to the flush tank.
- A leftover isn't followed beyond the flow that picks it up. It could still reach a tank by a second
  flow out of a closed drain, or by a tee that the flow passes and that's open to a main.
- `unit 1-4` declares one unit, so nothing is checked between units. Write `unit 1 2 3 4`.
- Two `one-at-a-time` lines can leave two units waiting for each other for good.
- Turns that the units can never keep are accepted, as when every mode is on one `one-at-a-time` line.
  The proofs about the whole plant then say nothing.
- If one unit draws from a main that another fills, their sheets don't wait for each other.
- Round a loop, a pump may run before one that feeds it. Write first the flow that should start first.

A safe plant may be refused in these cases.

- A route is traced from one `via` to the next, and an earlier leg isn't redone to suit a later one or
  to avoid an incompatible flow. A longer `via` settles that.
- On a ring of plain pipe, the order of the `pipe` lines can decide whether a plant is refused.
- With two or more units, the program supposes that there are enough for every mode to be in use at
  once, so it can find a danger that needs more units than you have.

A refusal leaves the `--out` file as it was, so that may still hold an earlier run's sheets.

A plant of 20 units with 1,000 valves each and 13 modes takes about a second. The time grows with the
square of the number of valves, and each `one-at-a-time` line multiplies the checks between units and
for leaks by the number of its modes. A plant whose units can hold incompatible leftovers at once may
take far longer, and one with 1,000 valves took three minutes. If such a plant is refused, finding the
change to blame can at worst try every set of leftovers in a unit.

## What's proved, and what's tested

These three rules are proved for every plant that the program accepts. Each unit may have begun in any
mode, made any run of the requested changes, and be partway through another.

- At no step does an open path join two incompatible fluids, whether they stand in a main, were left
  in a unit or come through other units.
- At no step would one leaking valve, in any one unit, join two double-isolated fluids.
- No flow carries a leftover into a main that's allowed to meet something that the leftover mustn't.
  This covers each main further along the flow's route, and any that no valve can shut off from a main
  or closed drain there. It leaves out the leftovers that NOTES.md calls excused.

Those proofs suppose the following.

- Operators wait their turn and finish flushing and bleeding, as the sheets tell them to.
- Each unit begins empty, and a main holds just its declared fluid, whatever is sent into it.
- Fluids don't meet in an air gap, and neither a closed drain nor a leak leaves anything in a unit.
- A flush clears dead legs of plain pipe.
- What's flushed out doesn't lodge further along, even behind a pump or a locked-open valve.

These rules are proved for one unit by itself.

- At no step do its valves join two mains of incompatible fluids, even if nobody waits their turn.
- Each mode has a route for each flow, and opens just the valves on those routes, the locked-open ones
  and each bleed whose blocks are both closed. It runs just the pumps on those routes.
- A change ends with every valve and pump as the new mode has it. It lists a valve only if the two
  modes differ on it, and that step moves it. A locked-open valve is open throughout, and is in no step.
- At no step is a bleed open together with one of its blocks, unless a flow of the old or the new mode
  runs through it. Nothing but its bleed and its blocks leads out of the cavity between them.
- A pump is stopped before any valve on its routes closes. It starts and runs only while those routes,
  the ones that feed them and the ones that they feed are open. It only runs right through a change if
  no pump on them in the old mode is stopped.
- No open path leads from a flow to a main or a drain that its mode doesn't name. What pipes and pumps
  alone join to a named main counts as part of it.

It's also proved that no two valves or pumps have the same tag, that no pump draws from an air gap
unless it delivers to another, and that a refused plant gets no sheets.

The search for a route isn't proved, so its answer is checked on every run, and the proofs rely on that
check. A route that was broken, missed its `via`, ran backward through a pump or couldn't be contained
would stop the program with a panic, before it wrote anything.

The rest is only tested.

- Reading the description is tested, and the proofs begin with the plant as it was read.
- Printing the sheets is tested. That includes filling in each unit's tags, which spellings count as
  the same tag, the notes that tell an operator to wait, and the sharing of a pump among units.
- Tests check that a safe plant is accepted, that a route is the shortest, and that ties, opposed flows
  and wrong `bleed` lines are refused, with a reason that names the right valve, mode and change.
- Tests check the order among the valves, or the pumps, that a change works, such as that a pump starts
  after those that feed it. They also check that a pump stops when the new mode adds a flow in series
  with it, and that unrelated pumps run on.

Besides examples, the tests compare the program with three separate models, on random plants. One
judges each plant by brute force, one runs all the units at once from their printed sheets, and one
checks the order of the steps. Where a flow could take either side of a ring of plain pipe, the first
checks only the route, on plants with one flow.
