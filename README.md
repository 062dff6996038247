# lineup

Expands a plant's piping description into draft valve checklists. You describe one unit, the mains
that the units share, and what must flow where in each mode. It traces the paths, and writes each
unit a lineup sheet for every mode and a checklist for every change of mode that you ask for. The
sheets are drafts for engineering review: they're only as right as the description.

Build it with `stet build`, which writes tmp/main. Then:

    tmp/main examples/gulf-coast.plant                            # every unit's sheets
    tmp/main examples/gulf-coast.plant --unit 2 --out unit-2.txt  # one unit's, in a file

The sheets are plain text, with a form feed between them. Here is part of one:

    Unit 2: change from flushing to producing

    Before you begin
      [ ]  Unit 2 matches its lineup sheet for flushing.
      [ ]  It has been in flushing long enough to displace what was in it before.

    Steps, in order. Confirm each one before the next
      [ ]  1.  STOP   P-910   flush-pump       unless another unit is using it
      [ ]  2.  CLOSE  XV-204  flush-inlet
      [ ]  3.  CLOSE  XV-205  waste-outlet
      [ ]  4.  OPEN   XV-203  filtrate-outlet
      [ ]  5.  OPEN   XV-202  feed-inlet
      [ ]  6.  OPEN   XV-201  feed-suction
      [ ]  7.  START  P-201   feed-pump

    A unit is using a shared pump from its START step until its STOP step, even if
    it skips them. Ask the other units' operators, and don't go by their valves.

If the description has a mistake, or asks for something unsafe, it writes no sheets, gives the first
reason and exits with 1. For instance, if you add `change cleaning to producing` to the example:

    this change would join seawater in 'intake' to cleaner left in 'filter-top' by cleaning,
    through 'feed-suction', 'feed-inlet'. Go by way of a mode that flushes it out

Such a reason only blames a change that itself brings the two fluids together: the first that some
run of changes reaches with them still apart. One that always finds them joined already isn't blamed,
so it may be refused later, once the change at fault has been mended.

It exits with 2 for a wrong command line or an unreadable file, and 3 if it can't write the sheets.

## Describing a plant

[examples/gulf-coast.plant](examples/gulf-coast.plant) is a whole description, and
[examples/double-block.plant](examples/double-block.plant) is one with bleeds and double isolation.
Each line has one statement. A name is one word, and is declared before it's used. A word that begins
with `#` starts a comment.

| Statement | Meaning |
|-|-|
| `plant TITLE` | The heading of each sheet. |
| `fluid NAME...` | Declares fluids. |
| `incompatible FLUID with FLUID...` | The first must never meet any of the others. |
| `double-isolate FLUID from FLUID...` | The same, even if any one valve leaks. |
| `main NAME carries FLUID` | A shared main or tank, which is always full of that fluid. |
| `drain NAME carries FLUID` | A shared closed drain. It's like a main, but no flow begins there, or runs from it to a unit's `point`. |
| `drain NAME air-gap` | A shared open drain, which doesn't join the pipes that run into it. A pump may only empty it into another air gap. |
| `point NAME...` | Places inside the unit, where pipes meet. |
| `pipe POINT POINT` | Plain pipe, or equipment that doesn't isolate, such as a filter. Any POINT may be a main or a drain. |
| `valve NAME TAG POINT POINT` | One of the unit's valves. The unit's name replaces `{unit}` in its tag. |
| `pump NAME TAG SUCTION DISCHARGE` | A pump. One between mains is shared if its tag has no `{unit}`. |
| `bleed BLEED between BLOCK BLOCK` | Three valves that make a double block and bleed. |
| `locked-open VALVE...` | Valves that are chained open, in every unit and every mode. |
| `unit NAME...` | The matching units. |
| `tag VALVE-OR-PUMP TAG in UNIT` | A tag that breaks the pattern in one unit. |
| `mode NAME` | Begins a mode. One with no flows has everything shut, but for bleeds and locked-open valves. |
| `flow FLUID from MAIN [via NAME...] to MAIN-OR-DRAIN` | What must flow in the mode above. `via` lists points, valves or pumps to pass, in order. A flow may come back to where it began. |
| `one-at-a-time MODE...` | Only one unit at a time may be in, entering or leaving any of these modes. Their lineup sheets say so, and so do the checklists that lead to them. |
| `change MODE to MODE` | Asks for a checklist. |

A flow takes the way with the fewest valves and pumps from each place that it names to the next. If
two ways tie, you're asked to choose by `via`. Valves on a flow's route are open, as are locked-open
valves and a bleed between two closed blocks, and all others are closed. A change stops pumps, closes
valves, opens valves and starts pumps, in that order.

A flow carries what was left in the unit along with it. A change is refused if that would put a
leftover into a main that's allowed to meet something that the leftover mustn't, as when a cleaned
filter is rinsed back to the flush tank. A closed drain or an air gap may itself be sent any leftover.
But a flow's own fluid is taken to become what its destination carries, as seawater becomes filtrate.
So a mode that runs cleaner straight to the flush tank isn't refused for it.

A mode *supplies* a fluid to a point if one of its routes passes a main of that fluid, and later that
point or one that an open path inside the unit joins to it. A leftover that was supplied by the mode
that left it is excused only if the new mode supplies that fluid there too. So it doesn't help to send
part of the rinse to the cleaning tank. Any other leftover, such as a membrane's brine, is excused if
the new mode joins it to a main of the same fluid, even a downstream one.

A leftover isn't followed beyond the flow that picks it up. So these are both accepted, though
cleaner could reach a tank:

- One flow sends leftover cleaner to a closed drain, and another runs from that drain through an open
  valve to a tank.
- A flow that has picked up cleaner passes a tee that's open to a main, by a pipe or a locked-open
  valve, but doesn't run into that main.

A flush doesn't clear what stands behind a pump or a locked-open valve that it doesn't go through. But
a description gives no lengths, so a dead leg of plain pipe counts as flushed, however long it is.
[NOTES.md](NOTES.md) has what else the program assumes about a plant, which a reviewer should read.

### Flows that meet at a main

    flow water from tank to header
    flow water from header to trench

Within a mode, one flow *feeds* another if it runs into a main or closed drain that the other runs out
of, and either the first ends there or the second begins there. Mains and closed drains that plain
pipe joins count as one, even if that pipe passes one of the unit's points. Feeding carries on through
further flows.

A pump runs right through a change only if its own routes, those that feed them and those that they
feed are the same in both modes, and no pump on any of them is stopped. Otherwise it's stopped, and
started again if the new mode needs it. Unrelated pumps run on.

Valves close from the supply down, and open from the outlet up. Pumps start from the supply down, and
stop in the opposite order. Where one flow feeds another, everything on the first up to that main is
upstream of everything on the second after it, however the lines are ordered.

A mode's flows may merge, split and go round loops. They're only refused for running against each
other if they pass one pipe, valve or pump in opposite directions. What runs into a loop is upstream
of all of it, and what leaves it is downstream. Within it, a flow's own order outranks feeding, and
otherwise the earlier `flow` line keeps its order, or counts as the feeder.

These rules have limits:

- Round a loop, no order suits everything, so a pump there may run before one that feeds it. Write
  first the flow that should start first.
- A description gives no levels, so a tank is treated like a header. A pump that draws from a full
  tank is stopped while the flow that fills it changes.
- Two flows that both just pass through a main don't feed each other.
- Feeding is within one unit's mode. If one unit draws from a main that another fills, their sheets
  don't wait for each other. And a shared pump stays on for as long as another unit is using it.

### Double block and bleed

    valve cleaner-outer XV-{unit}41 cleaning-supply cleaner-spool
    valve cleaner-inner XV-{unit}42 cleaner-spool   filter
    valve cleaner-bleed XV-{unit}43 cleaner-spool   waste-trench
    bleed cleaner-bleed between cleaner-outer cleaner-inner

The bleed runs between an air gap and one of the unit's points. That point, with the unit's points
that plain pipe joins to it, is the cavity. Each block has exactly one end in the cavity, and nothing
else may touch it but its own pipes. A cavity has one `bleed` line, but a block may serve two cavities.

In a mode with both blocks closed, the bleed is bleeding. The lineup sheet shows it OPEN with `bleeds
the cavity`, and its blocks CLOSED with `double block`. Otherwise it's an ordinary valve, open only if
a flow runs through it. A flow to that air gap will take it if it's the shortest way, so name the
outlet that you mean by `via`.

A change closes the old flows' valves, closes bleeds that were bleeding, opens those that will be, and
then opens the new flows' valves. It doesn't list a valve that's open in both modes. Before it begins,
the operator confirms that nothing is running from each bleed that's bleeding. So a cavity's leftovers
still count while the unit enters a mode that bleeds it, and are gone by the next change.

### Double isolation

`double-isolate cleaner from seawater filtrate` declares those fluids incompatible, and also refuses
the plant if, at any step, opening any one closed valve in any one unit would join cleaner to either
of the others. Mains, leftovers and other units all count. A supposed leak leaves no leftovers, and
changes no route. Any other reason to refuse the plant is given first.

Two closed valves are enough, even with no bleed, unless what's trapped between them is itself one
valve from the other fluid. If you take the cleaner's `bleed` line out of the second example:

    a leak in 'cleaner-inner', while its unit is in or entering producing, would join
    cleaner left in 'cleaner-spool' by cleaning to seawater in 'intake'

### Locked-open valves

    valve feed-suction HV-{unit}01 intake suction
    locked-open feed-suction

The line names one or more valves that are declared above, and there may be several such lines. A
valve is only locked once. Each lineup sheet shows it in its usual row, whether or not a flow runs
through it, and no checklist has a step for it:

    [ ]  OPEN    HV-201  feed-suction     locked open

On a route it counts as one valve, and `via` may name it. But it shuts nothing off, so locking a valve
can get a plant refused:

- It doesn't keep two fluids apart, or count as one of the two valves between double-isolated ones.
- It doesn't contain a flow. If it opens part of a route to a main or a drain that the mode doesn't
  name, the flow takes a longer way. If there's none, the reason is like this:

      this flow can't be contained: no valve shuts 'filter' off from 'trench', with 'vent' locked open

- A flow's fluid gets behind it, and stays there until a flow runs through that part. And a leftover
  that's carried into a main or a closed drain goes on through it to other mains.
- If it's a block, its cavity is never bled. If it's a bleed, a mode may only have one of its blocks
  open while a flow of that mode runs through the bleed.

## What's proved, and what's tested

These are proved, for every plant that the program accepts:

- At no step does an open path join two incompatible fluids, whether they stand in a main, were left
  in a unit, even behind a stopped pump or a locked-open valve, or come through other units. Each
  unit may have begun in any mode, made any run of the requested changes, and be partway through
  another.
- On the same terms, at no step would one leaking valve, in any one unit, join two double-isolated
  fluids. [src/safety.stet](src/safety.stet) has both claims.
- After any run of the requested changes, no flow carries a leftover into a main that's allowed to
  meet something that the leftover mustn't. This covers each main further along that flow's route,
  and any that no valve can shut off from a main or closed drain there. It leaves out a leftover that's
  excused: the new mode joins it to a main of the same fluid, and supplies it there if the mode that
  left it did.
- Each mode has a route for each of its flows. It opens just the valves that those routes pass, the
  locked-open ones, and each bleed whose blocks are both closed. It runs just the pumps that the routes
  pass. A change ends with every valve and pump as the new mode has it.
- A locked-open valve is open in every mode and at every step of a change, and no step names it.
- A change lists a valve, even a bleed, only if the two modes differ on it, and each of those steps
  moves it.
- At no step is a bleed open together with one of its blocks, unless a flow of the old or the new mode
  runs through it. Nothing but its bleed and its blocks leads out of a cavity.
- A pump is stopped before any valve on its routes closes. It's started only after every valve is open
  on its routes, on those that feed them and on those that they feed. Whenever it runs, all of those
  in the old mode or all of those in the new one are open. It only runs right through a change if no
  pump on them in the old mode is stopped. This takes one unit by itself.
- In no mode does an open path lead from a flow to a main or a drain that the mode doesn't name. What
  pipes and pumps alone join to a named main counts as part of it, but what's past a locked-open valve
  doesn't. This too takes one unit by itself. A main that no flow reaches may still be open to a drain.
- No pump draws from an air gap, unless it delivers to another.
- No two valves or pumps have the same tag, counting a shared pump under its tag in the first unit.
  Filling in a unit's tags, and which spellings count as the same tag, are only tested.

It's also proved that the command writes no sheets for a plant that it refuses.

The first three rules, on keeping fluids apart, suppose that:

- Operators wait their turn and finish flushing and bleeding, as the sheets tell them to.
- Each unit begins empty, and a main holds just its declared fluid, whatever is sent into it.
- Fluids don't meet in an air gap, and neither a closed drain nor a leak leaves anything in a unit.
- A flush clears dead legs of plain pipe.
- What's flushed out doesn't lodge further along, even behind a pump or a locked-open valve.

The search for a route isn't proved, so its answer is checked on every run, and the proofs rely on
that check. A route has to run unbroken from the flow's source to its destination, by its `via` in
order, forward through pumps and only where valves can contain it. One that didn't would stop the
program with a panic, before it wrote anything.

These are only tested:

- Reading the description. The proofs begin with the plant as it was read.
- Printing the sheets: that each has the right tags, lists every valve once, shows a locked one
  as `locked open`, gives and numbers the steps in order, and tells the operator when to wait and which
  bleeds to look at.
- The rest of what a `bleed` line has to meet, and that a reason names the right valve, mode and
  change.
- The sharing of a pump among units.
- That a route is the shortest, and that ties and opposed flows are refused.
- The order among the valves, or the pumps, that a change works. So it's only tested that, outside a
  loop, a pump starts after those that feed it and stops before them.
- That a pump is stopped when the new mode adds a flow in series with it, and that unrelated pumps
  run on.
- Accepting plants that are safe.

Besides examples, the tests make random plants and compare the program with separate models. One
judges each plant by brute force, and has to agree on whether it's refused, on the kind of reason and
on every route. Where a flow could take either side of a ring of plain pipe, it checks only the
route, on plants with one flow. Another runs the accepted plants from their printed sheets, with
all the units changing at once. Both follow bleeds and locked-open valves, and try a leak in every
valve. A third model checks which pumps each change stops, and the order of its steps, on plants whose
flows meet at mains and go round loops.

The tests' plant of 20 units with 1,000 valves each and 13 modes takes about a second. So does their
double-isolated one with 200 valves each, whose modes take turns in six pairs. The time grows with
the square of the number of valves, and each `one-at-a-time` line multiplies the check between units
and the check for leaks by the number of modes on that line. A plant whose units can hold incompatible
leftovers at once may take far longer: one with 1,000 valves took three minutes. If such a
plant is refused, finding the change to blame can at worst try every set of leftovers in a unit.
