# Reviews

## 2027-01-08, at b5ca4c4 (locked-open valves)

One bug, in the order of pumps. None was found in the ticket's own rules.

Tried, with the built program:

- Locks on each valve of the first example, and on blocks and bleeds of the second. Bad
  `locked-open` lines.
- 6,000 random plants, again with their piping lines shuffled, and with random locks (13,531 accepted
  and 9,121 refused). Nothing panicked. Locked valves were always OPEN and in no step, and each
  checklist was numbered from 1 and ended at its lineup sheet. Where a lock changed no route or bleed,
  the other steps kept their order.
- Empty, cut, doubled, CR LF and non-UTF-8 files, and odd tags. `--out` onto the description by a link
  or by standard input, and outputs that can't be written.
- Flows that chain, split or loop, plants of up to 1,000 valves a unit, and the gaps that README.md
  and NOTES.md name.

### Bug: a booster starts before the pump that feeds it, if its flow is written first

    fluid water
    main tank carries water
    main header carries water
    drain trench air-gap
    point suction discharge
    pump supply P-910 tank header
    valve inlet XV-{unit}01 header suction
    pump booster P-{unit}01 suction discharge
    valve outlet XV-{unit}02 discharge trench
    unit 1
    mode idle
    mode flushing
      flow water from header to trench
      flow water from tank to header
    change idle to flushing
    change flushing to idle

**Right answer:** start P-910 and then P-101, and stop P-101 and then P-910. The mode runs both pumps,
and P-910 feeds P-101. NOTES.md says "Pumps in series start from the supply down, and stop in the
opposite order", and doesn't limit that to one flow.

**What it did:** it exits with 0, and both checklists run the booster while its supply is stopped.

    idle to flushing                    flushing to idle
    3.  START  P-101   booster          1.  STOP   P-910   supply
    4.  START  P-910   supply           2.  STOP   P-101   booster

Swapping the two `flow` lines gives the right order, and so does one flow from `tank` to `trench`.

### For the owner to decide

Each of these was run. Those up to 8 get sheets with no warning, and follow a rule in NOTES.md or
README.md or break none, but could hurt a user. The worst are first.

1. **A split rinse carries cleaner into the flush tank.** Add this to examples/gulf-coast.plant, with
   just `unit 1` and no `tag` line:

       valve rinse-return XV-{unit}08 filter-top flush-tank
       mode rinsing
         flow flush-water from flush-tank via filter-bottom filter-top rinse-return to flush-tank
         flow flush-water from flush-tank via filter-bottom filter-top to cleaning-return
       change cleaning to rinsing

   Without the second flow, it's refused for carrying cleaner into `flush-tank`. With it, the same
   path is open and it's accepted. Rule 8 excuses a mode that "runs that fluid there anyway", and this
   one runs only flush water. But the claim excuses any mode that joins the point to a main of that
   fluid, even a downstream one, as NOTES.md's other rules allow. Should only a flow's source count?
2. **Cleaner that's flushed past a locked-open valve doesn't get behind it.** Clean a filter, flush it
   to the trench through a spool that has a gauge leg behind a locked valve, and then run seawater
   through the spool. The leg counts as free of cleaner, since only a leftover passed it.
3. **A tank can be spoiled in the three ways that README.md gives:** by a second flow from a closed
   drain, by a locked-open tee that a flush passes, and by a mode that runs cleaner to the flush main.
4. **A locked-open bypass goes unremarked.** With a locked valve from the intake to the product main,
   "Flows" shows only the way through the filter. Seawater is open to the product even in an idle
   mode, unless the two are declared incompatible.
5. **A main can drain to the trench for good.** A locked valve may run there from a main that no flow
   reaches. A pipe may run there from any main, or from the discharge of a pump with no suction valve.
6. **An air gap joins nothing, however it's piped.** `pipe waste-trench intake` is accepted in the
   first example, and so is a mode that runs both cleaner and seawater into the trench.
7. **A lock can change a route without a word,** even to one that leaves by a bleed and misses the
   filter. A `via` prevents it.
8. **A dead leg of plain pipe counts as flushed,** however long it is.
9. **A refusal leaves the old `--out` file,** and nothing on those sheets shows that they're stale.
10. **Some plants are much slower than the tests' plants.** Take two trains, one for cleaner and one
    for seawater, each with four running modes and a flush. Any running mode may change to any other
    or to either flush, and a flush leads, directly or by an idle mode, to a flush of both trains in
    series. That's 12 modes and 85 changes, in 20 units. With 1,000 valves it took 15 s. With double
    isolation and four `one-at-a-time` pairs it took 3 minutes, or 6 s with 200 valves. It isn't
    counted as a bug, since no real unit has 1,000 valves.
11. **With a ring of plain pipe, the order of the piping lines can decide whether a longer `via` is
    asked for.** It never changed the valves of an accepted plant.
