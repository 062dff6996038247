# Reviews

## 2027-01-08, at b5ca4c4 (locked-open valves)

One bug, in the order of pumps. None was found in the ticket's own rules.

Tried, with the built program:

- Locks on each valve of the first example, and on blocks and bleeds of the second. Bad
  `locked-open` lines.
- 6,000 random plants, again with their piping lines shuffled, and with random locks (13,531 accepted
  and 9,121 refused). Nothing panicked. Locked valves were always OPEN and in no step, and each
  checklist was numbered from 1 and ended at its lineup sheet. Where a lock changed no route or bleed,
  the other steps kept their order.
- Empty, cut, doubled, CR LF and non-UTF-8 files, and odd tags. `--out` onto the description by a link
  or by standard input, and outputs that can't be written.
- Flows that chain, split or loop, plants of up to 1,000 valves a unit, and the gaps that README.md
  and NOTES.md name.

### Bug: a booster starts before the pump that feeds it, if its flow is written first

    fluid water
    main tank carries water
    main header carries water
    drain trench air-gap
    point suction discharge
    pump supply P-910 tank header
    valve inlet XV-{unit}01 header suction
    pump booster P-{unit}01 suction discharge
    valve outlet XV-{unit}02 discharge trench
    unit 1
    mode idle
    mode flushing
      flow water from header to trench
      flow water from tank to header
    change idle to flushing
    change flushing to idle

**Right answer:** start P-910 and then P-101, and stop P-101 and then P-910. The mode runs both pumps,
and P-910 feeds P-101. NOTES.md says "Pumps in series start from the supply down, and stop in the
opposite order", and doesn't limit that to one flow.

**What it did:** it exits with 0, and both checklists run the booster while its supply is stopped.

    idle to flushing                    flushing to idle
    3.  START  P-101   booster          1.  STOP   P-910   supply
    4.  START  P-910   supply           2.  STOP   P-101   booster

Swapping the two `flow` lines gives the right order, and so does one flow from `tank` to `trench`.

### For the owner to decide

Each of these was run. Those up to 8 get sheets with no warning, and follow a rule in NOTES.md or
README.md or break none, but could hurt a user. The worst are first.

1. **A split rinse carries cleaner into the flush tank.** Add this to examples/gulf-coast.plant, with
   just `unit 1` and no `tag` line:

       valve rinse-return XV-{unit}08 filter-top flush-tank
       mode rinsing
         flow flush-water from flush-tank via filter-bottom filter-top rinse-return to flush-tank
         flow flush-water from flush-tank via filter-bottom filter-top to cleaning-return
       change cleaning to rinsing

   Without the second flow, it's refused for carrying cleaner into `flush-tank`. With it, the same
   path is open and it's accepted. Rule 8 excuses a mode that "runs that fluid there anyway", and this
   one runs only flush water. But the claim excuses any mode that joins the point to a main of that
   fluid, even a downstream one, as NOTES.md's other rules allow. Should only a flow's source count?
2. **Cleaner that's flushed past a locked-open valve doesn't get behind it.** Clean a filter, flush it
   to the trench through a spool that has a gauge leg behind a locked valve, and then run seawater
   through the spool. The leg counts as free of cleaner, since only a leftover passed it.
3. **A tank can be spoiled in the three ways that README.md gives:** by a second flow from a closed
   drain, by a locked-open tee that a flush passes, and by a mode that runs cleaner to the flush main.
4. **A locked-open bypass goes unremarked.** With a locked valve from the intake to the product main,
   "Flows" shows only the way through the filter. Seawater is open to the product even in an idle
   mode, unless the two are declared incompatible.
5. **A main can drain to the trench for good.** A locked valve may run there from a main that no flow
   reaches. A pipe may run there from any main, or from the discharge of a pump with no suction valve.
6. **An air gap joins nothing, however it's piped.** `pipe waste-trench intake` is accepted in the
   first example, and so is a mode that runs both cleaner and seawater into the trench.
7. **A lock can change a route without a word,** even to one that leaves by a bleed and misses the
   filter. A `via` prevents it.
8. **A dead leg of plain pipe counts as flushed,** however long it is.
9. **A refusal leaves the old `--out` file,** and nothing on those sheets shows that they're stale.
10. **Some plants are much slower than the tests' plants.** Take two trains, one for cleaner and one
    for seawater, each with four running modes and a flush. Any running mode may change to any other
    or to either flush, and a flush leads, directly or by an idle mode, to a flush of both trains in
    series. That's 12 modes and 85 changes, in 20 units. With 1,000 valves it took 15 s. With double
    isolation and four `one-at-a-time` pairs it took 3 minutes, or 6 s with 200 valves. It isn't
    counted as a bug, since no real unit has 1,000 valves.
11. **With a ring of plain pipe, the order of the piping lines can decide whether a longer `via` is
    asked for.** It never changed the valves of an accepted plant.

## 2027-01-08, at 761cf76 (a second look at the same code)

Three bugs: one on a checklist, and two in the reasons for a refusal. None joins incompatible fluids.
The bug above hasn't been fixed yet.

Tried, with the built program:

- Pumps that run right through a change, flows that chain or recirculate, several flows on one ring
  of pipe, and whether a reason names the line that's at fault.
- 8,000 random plants (4,865 accepted). Each was run again with its valves and pipes written end for
  end, its points shuffled, its piping shuffled, its modes, flows and changes shuffled, and every flow
  written twice. Nothing panicked. Only the order of the piping ever changed a verdict (16 plants: see
  11 above and 3 below), and nothing changed a position or which steps were listed. Along any one
  flow, the steps were always in order.
- Turns that can't be taken, and ten `one-at-a-time` lines of three modes each (5 s with 60 valves).
- Odd command lines, `--out` onto a hard link to the description, two runs that write one `--out` at
  once, UTF-16, and the sheets as a description.

### Bug 1: a pump is left running while its supply is stopped, or its outlet is shut

    fluid water
    main tank carries water
    main header carries water
    drain trench air-gap
    point suction discharge
    pump duty P-910 tank header
    pump standby P-911 tank header
    valve inlet XV-{unit}01 header suction
    pump booster P-{unit}01 suction discharge
    valve outlet XV-{unit}02 discharge trench
    unit 1
    mode on-duty
      flow water from tank via duty to header
      flow water from header to trench
    mode on-standby
      flow water from tank via standby to header
      flow water from header to trench
    change on-duty to on-standby

**Right answer:** stop P-101, stop P-910, start P-911, start P-101. NOTES.md says "Pumps in series
start from the supply down, and stop in the opposite order". The program gives just these steps if
each mode is written as one flow from `tank` to `trench`.

**What it did:** it exits with 0, and the booster runs on while nothing feeds its header.

    1.  STOP   P-910  duty
    2.  START  P-911  standby

This isn't the earlier bug again. The supply's flow is written first here, and the booster's steps are
missing, so no reordering would mend it. README.md warns only of a wrong order.

Two more cases of flows that meet at a main:

- Both modes have `flow water from tank to header`, by a pump. One goes on from `header` to the trench
  by branch `a`, and the other by branch `b`, each with two valves. The change closes `a` and then
  opens `b`, with no STOP, so the pump runs against closed valves. Written as one flow, it's stopped.
- With a valve from `tank` to `header`, another from there to the trench, and the flow from `header`
  written first, the supply valve opens first and closes last. NOTES.md says "Valves close from the
  supply down, and open from the outlet up". So the earlier bug affects valves too.

### Bug 2: a refusal blames a change that only closes valves

    fluid seawater cleaner
    incompatible cleaner with seawater
    main intake carries seawater
    main cip carries cleaner
    drain trench air-gap
    point filter gauge
    valve feed XV-{unit}01 intake filter
    valve dose XV-{unit}02 cip filter
    valve waste XV-{unit}03 filter trench
    valve root HV-{unit}04 filter gauge
    locked-open root
    unit 1
    mode idle
    mode producing
      flow seawater from intake to trench
    mode cleaning
      flow cleaner from cip to trench
    change producing to idle
    change cleaning to producing

**Right answer:** refuse line 19, `change cleaning to producing`, which is what lets seawater in on
the cleaner. Without that line the plant is accepted. Without line 18 it's still refused.

**What it did:** it refuses line 18, whose only steps are to close `feed` and `waste`. That sends the
engineer to add a flush to the wrong change.

    18: this change would join seawater left in 'filter' by producing to cleaner left in 'gauge' by
    cleaning, through 'root'. Go by way of a mode that flushes it out

It happens with no lock too, if the leftover is behind a pump. Of the 206 random plants that were
refused for a change that joins fluids, 5 blamed a change to a mode with no flows.

### Bug 3: flows that go the same way round a loop are said to run against each other

    fluid cleaner
    main day-tank carries cleaner
    main loop-tank carries cleaner
    drain trench air-gap
    point discharge filter return
    pump circ P-{unit}01 loop-tank discharge
    valve inlet XV-{unit}01 discharge filter
    valve recycle XV-{unit}02 filter return
    valve back XV-{unit}03 return loop-tank
    valve makeup XV-{unit}04 day-tank return
    valve purge XV-{unit}05 filter trench
    unit 1
    mode cleaning
      flow cleaner from loop-tank via circ recycle to loop-tank
      flow cleaner from day-tank via loop-tank circ to trench

**Right answer:** sheets, with all five valves open and the pump running. This is a recirculating
clean with make-up and a purge. NOTES.md lets flows merge and split, and these two pass everything
that they share in the same direction. It gets those sheets if the second flow is cut in two at
`loop-tank`.

**What it did:** it exits with 1, and names the pump, which both flows go through forward.

    13: this mode's flows run against each other between 'loop-tank' and 'discharge'

The test "flows can't each be upstream of the other" expects a refusal of this kind. If the owner
wants one, it needs a reason that's true, and a line in NOTES.md.

### For the owner to decide

Each of these was run, and the worst are first.

1. **Two `one-at-a-time` lines can leave two units waiting for each other for good.** In the first
   example, add a mode `rinsing` with the flow of `flushing`. Ask only for the changes from producing
   to flushing, to cleaning, to rinsing and back to producing. Give `one-at-a-time flushing rinsing`
   and `one-at-a-time cleaning`. It's accepted. A unit may begin flushing while another is cleaning,
   and then each one's only checklist waits for the other. The way out is to ignore a wait, which the
   proofs suppose that nobody does. Should this be refused?
2. **Turns that the units can never keep are accepted.** With `one-at-a-time producing flushing
   cleaning`, the first example's four units get sheets, though a second unit has no mode to be in.
   What's proved about the whole plant then covers no state at all.
3. **On a ring of plain pipe, the order of the `pipe` lines decides whether two flows are "against each
   other".** Pipe `n`, `e`, `s` and `w` in a ring, and run one flow from `n` to `s` and another from `e`
   to `w`. Of the 24 orders of those four lines, 12 are accepted and 12 refused. The reason doesn't
   suggest a `via`.
4. **Some ordinary ways of writing are misread without a word.** `unit 1-4` is one unit, so nothing is
   checked between units: the first example is then accepted without its `one-at-a-time` line.
   `unit 1, 2, 3, 4` gives tags such as `XV-1,01`. `plant Gallery #2 North` loses `#2 North`, so two
   galleries can get the same heading. All three show on the sheets.
