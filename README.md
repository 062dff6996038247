# lineup

Expands a plant's piping description into draft valve checklists. You describe one unit, the mains
that the units share, and what must flow where in each mode. It traces the paths, and writes each
unit a lineup sheet for every mode and a checklist for every change of mode that you ask for. The
sheets are drafts for engineering review: they're only as right as the description.

Build it with `stet build`, which writes tmp/main. Then:

    tmp/main examples/gulf-coast.plant                            # every unit's sheets
    tmp/main examples/gulf-coast.plant --unit 2 --out unit-2.txt  # one unit's, in a file

The sheets are plain text, with a form feed between them. Here is part of one:

    Unit 2: change from flushing to producing

    Before you begin
      [ ]  Unit 2 matches its lineup sheet for flushing.
      [ ]  It has been in flushing long enough to displace what was in it before.

    Steps, in order. Confirm each one before the next
      [ ]  1.  STOP   P-910   flush-pump       unless another unit is using it
      [ ]  2.  CLOSE  XV-204  flush-inlet
      [ ]  3.  CLOSE  XV-205  waste-outlet
      [ ]  4.  OPEN   XV-203  filtrate-outlet
      [ ]  5.  OPEN   XV-202  feed-inlet
      [ ]  6.  OPEN   XV-201  feed-suction
      [ ]  7.  START  P-201   feed-pump

If the description has a mistake, or asks for something unsafe, it writes no sheets, gives the first
reason and exits with 1. For instance, if you add `change cleaning to producing` to the example:

    this change would join seawater in 'intake' to cleaner left in 'filter-top' by cleaning,
    through 'feed-suction', 'feed-inlet'. Go by way of a mode that flushes it out

It exits with 2 for a wrong command line or an unreadable file, and 3 if it can't write the sheets.

## Describing a plant

[examples/gulf-coast.plant](examples/gulf-coast.plant) is a whole description. Each line has one
statement. A name is one word, and is declared before it's used. A word that begins with `#` starts
a comment.

| Statement | Meaning |
|-|-|
| `plant TITLE` | The heading of each sheet. |
| `fluid NAME...` | Declares fluids. |
| `incompatible FLUID with FLUID...` | The first must never meet any of the others. |
| `main NAME carries FLUID` | A shared main or tank, which is always full of that fluid. |
| `drain NAME carries FLUID` | A shared closed drain. It's like a main, but no flow begins there. |
| `drain NAME air-gap` | A shared open drain, which doesn't join the pipes that run into it. |
| `point NAME...` | Places inside the unit, where pipes meet. |
| `pipe POINT POINT` | Plain pipe, or equipment that doesn't isolate, such as a filter. Any POINT may be a main or a drain. |
| `valve NAME TAG POINT POINT` | One of the unit's valves. The unit's name replaces `{unit}` in its tag. |
| `pump NAME TAG SUCTION DISCHARGE` | A pump. One between mains is shared if its tag has no `{unit}`. |
| `unit NAME...` | The matching units. |
| `tag VALVE-OR-PUMP TAG in UNIT` | A tag that breaks the pattern in one unit. |
| `mode NAME` | Begins a mode. One with no flows has everything shut. |
| `flow FLUID from MAIN [via NAME...] to MAIN-OR-DRAIN` | What must flow in the mode above. `via` lists points, valves or pumps to pass, in order. A flow may come back to where it began. |
| `one-at-a-time MODE...` | Only one unit at a time may be in, entering or leaving any of these modes. |
| `change MODE to MODE` | Asks for a checklist. |

A flow takes the way with the fewest valves and pumps from each place that it names to the next. If
two ways tie, you're asked to choose by `via`. Valves on a flow's route are open, and all others are
closed. A change stops pumps, closes valves, opens valves and starts pumps, in that order.
[NOTES.md](NOTES.md) has what the program assumes about a plant, which a reviewer should read.

## What's proved, and what's tested

These are proved, for every description that the program accepts:

- At no step of a change does an open path within a unit join two mains or closed drains whose
  fluids are incompatible.
- A mode opens just the valves on its routes, and runs just the pumps on them. A change ends with
  every valve and pump as the new mode has it.
- A change lists a valve only if the two modes differ on it, and each of those steps moves it.
- A pump is started only after every valve on its routes is open. Whenever it runs, all its routes
  in the old mode or all those in the new one are open. This takes one unit by itself.

These are only tested:

- Keeping apart the fluids that are left standing in a unit, and those that could meet by way of
  other units. Also, the sharing of a pump among units.
- Reading the description, tracing a route and listing its valves and pumps, containing a flow, and
  accepting plants that are safe.
- Tags, and the printed sheets, including that each lists every valve once.

Besides examples, the tests make random plants and run them from their printed sheets, with all the
units changing at once, against a separate model of the piping. A plant of 20 units with 1,000 valves
each and 13 modes takes about 3 seconds.
