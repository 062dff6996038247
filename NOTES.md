# Notes

## Rules that must always hold

1. At no step does an open path join two fluids that I declared incompatible, whether they stand in
   a main, were left in my unit, even behind a stopped pump, or come through another unit. If I
   declared them double-isolated, nor would one leaking valve.
2. Every valve has exactly one position in each mode.
3. A change lists only valves that move, bleeds included, and leaves the unit in the mode that I
   asked for, with every valve as the new lineup sheet has it.
4. A pump runs only while its whole path is open, along with the flows that feed it and those that
   it feeds. So it's started after all of that opens, and stopped before any of it closes. Outside a
   loop, it doesn't run while a feeding flow's upstream pump is stopped.
5. What I said must flow has an open path, and doesn't escape to a main or drain that I didn't name.
6. No change carries a leftover into a main that's allowed to meet something that the leftover
   mustn't, unless the new mode would itself leave that fluid there. If the leftover was supplied by
   the mode that left it, the new mode has to supply that fluid there too.
7. In every mode, a bleed is open if both its blocks are closed. At no step is it open together
   with one of them, unless a flow of the old or the new mode runs through it.
8. A locked-open valve is OPEN on every lineup sheet of every unit, and no checklist moves it.
9. A tag on my sheet means one valve or pump in the whole plant.
10. If any of this can't be met, I get the reason and no sheets at all.

## Other rules

- Liquid that's left standing in a unit counts as a fluid. A filter that has just been cleaned is
  full of cleaner, so it can't be opened to the product main until a mode has flushed it.
- Each of the other units may be in any mode or partway through any change, unless the description
  says `one-at-a-time`.
- Every valve belongs to a unit. Mains, drains and pumps can be shared.
- An air gap doesn't join what runs into it. If two fluids mustn't meet in a sump, it has to be
  declared as a drain that `carries` a fluid.
- A flow has to be contained by its own unit's valves. Naming a main also names every main and drain
  that's piped to it with no valve, and other units may open it to further ones, as long as no
  incompatible fluids meet. So if a pump has no suction valve, an open pipe from its discharge to a
  trench isn't counted as a leak.
- A locked-open valve contains nothing, and naming a main doesn't name what's beyond one. So if one
  opens a flow to a main or a drain, even from the flow's own source, the mode has to name that.
- A route keeps clear of the points where it couldn't be contained, whether a pipe or a locked-open
  valve is the cause. It takes a longer way if there is one, and otherwise the plant is refused.
- Only a closed valve or an air gap stops a fluid. A stopped pump doesn't, and there are no check
  valves, pressures or levels. One closed valve counts as enough, unless the fluids are
  double-isolated.
- For double-isolated fluids, we suppose that any one closed valve in any one unit is open, and count
  mains, leftovers and other units just as for incompatible ones. Two closed valves are enough, even
  with no bleed, unless what's trapped between them is one valve from the other fluid. A supposed
  leak leaves no leftovers, and changes no route.
- A cavity's own pipes run between its points. One that runs to a main or a drain is refused.
- A bleed doesn't affect routes. Bleeding empties its cavity, but as with a flush, the leftovers
  still count while the unit enters the mode, and are gone by the next change.
- A block may be locked open. Its cavity is then never bled, and the bleed is an ordinary valve.
- A bleed may be locked open, but a mode that has one of its blocks open is then refused, unless a
  flow of that mode runs through the bleed. While it's bleeding, its row says `locked open`, and a
  checklist still begins by confirming that nothing is running from it.
- A route goes through a pump only forward, passes no point twice, and doesn't run through a main
  unless the flow names it, or names one that's piped to it with no valve.
- A route is traced a leg at a time, and an earlier leg isn't redone to suit a later one or to avoid
  an incompatible flow. If that gets a plant refused, a longer `via` settles it.
- A flow may take either side of a ring of plain pipe, but that never decides which valves or pumps
  it uses. Where it might, the plant is refused until a `via` names a side.
- A flow flushes the unit's points that it passes, and those that plain pipe alone joins to them
  inside the unit. They then hold the fluids of all the mains that they're joined to, but not a
  closed drain's. A point that's joined to them only through a pump or a locked-open valve gains
  those fluids, and keeps what it had. Everywhere else just keeps what it had, through any run of
  requested changes.
- In a change, a flow of the new mode picks up every leftover that an open path inside the unit joins
  to one of the unit's points on its route. It carries that into each main or closed drain that its
  route reaches after that point, and into every main that no valve shuts off from one of those. A
  locked-open valve shuts nothing off.
- A leftover isn't followed beyond the flow that picks it up.
- If a plant would both join incompatible fluids and spoil a main, the joining is the reason given.
  A wrong `bleed` line comes before any reason about routes or fluids, and a leak after all others.
- Two fluids that are left in one unit only count as meeting if one run of changes can leave both.
- A flow may go on from a closed drain to a main or another drain. A sump that a unit draws from has
  to be declared as a main.
- A flow ends at an air gap. A pipe or a valve there is taken to run into it, whichever end is
  written first.
- A unit begins empty, in any mode. A main counts as holding just its declared fluid, even after
  it's been sent a leftover that doesn't spoil it.
- With two or more units, we suppose that there are enough for all the modes to be in use at once.
  That can refuse a plant whose danger needs more units than it has.
- A flow that runs between two mains by plain pipe alone stays within what counts as one main, so it
  neither feeds nor is fed.
- A ring of flows that feed each other begins at its earliest line, and follows the fluid.
- A loop is any way that a mode's routes let fluid go all the way round. A flow that crosses one at
  a tee runs into it, though it doesn't feed it.
- Two fluids count as already joined, when a change is blamed, if they're joined anywhere in the unit.
- Bleeds that were bleeding close after the old flows' valves, and those that will be open before the
  new flows' valves. They go in the order of their `bleed` lines, as do the rows that say that
  nothing is running from them.
- Tags that differ only in case, or in how an accent was typed, count as the same tag. Characters
  that merely look alike, such as O and 0 or two kinds of dash, are different. Names are
  case-sensitive.
- Any Unicode space parts two words. An invisible character in a name or a tag is refused.
- Lines end with LF or CR LF. Any other line break inside one is refused, even in a comment.
- `--unit` only chooses what's printed. The whole plant is still checked.
- A refusal leaves the `--out` file as it was, so it may still hold an earlier run's sheets.
