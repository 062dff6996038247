# Notes

## Rules that must always hold

1. At no step does an open path join two fluids that I declared incompatible, whether they stand in
   a main, were left in my unit, even behind a stopped pump, or come through another unit. If I
   declared them double-isolated, nor would one leaking valve.
2. Every valve has exactly one position in each mode.
3. A change lists only valves that move, bleeds included, and leaves the unit in the mode that I
   asked for, with every valve as the new lineup sheet has it.
4. A pump runs only while its whole path is open, along with the flows that feed it and those that
   it feeds. So it's started after all of that opens, and stopped before any of it closes. Outside a
   loop, it doesn't run while a feeding flow's upstream pump is stopped.
5. What I said must flow has an open path, and doesn't escape to a main or drain that I didn't name.
6. No change carries a leftover into a main that's allowed to meet something that the leftover
   mustn't, unless the new mode would itself leave that fluid there. If the leftover was supplied by
   the mode that left it, the new mode has to supply that fluid there too.
7. In every mode, a bleed is open if both its blocks are closed. At no step is it open together
   with one of them, unless a flow of the old or the new mode runs through it.
8. A locked-open valve is OPEN on every lineup sheet of every unit, and no checklist moves it.
9. A tag on my sheet means one valve or pump in the whole plant.
10. If any of this can't be met, I get the reason and no sheets at all.

## Other rules

README.md gives the statements, the main rules and the limits. These are the rest.

### Reading a description

- Lines end with LF or CR LF. Any other line break inside one is refused, even in a comment.
- Any Unicode space parts two words. An invisible character in a name or a tag is refused.
- Tags that differ only in case, or in how an accent was typed, count as the same tag. Characters
  that merely look alike, such as O and 0 or two kinds of dash, are different. Names are
  case-sensitive.
- There may be several `locked-open` lines, but a valve is only locked once.

### Routes

- A route goes through a pump only forward, passes no point twice, and doesn't run through a main
  unless the flow names it, or names one that's piped to it with no valve. A locked-open valve counts
  as one valve, and `via` may name it.
- A flow may go on from a closed drain to a main or another drain. A sump that a unit draws from has
  to be declared as a main.
- A flow ends at an air gap. A pipe or a valve there is taken to run into it, whichever end is
  written first.
- A flow may take either side of a ring of plain pipe, but that never decides which valves or pumps
  it uses. Where it might, the plant is refused until a `via` names a side.
- A mode's flows may merge, split and go round loops. They're only refused for running against each
  other if they pass one pipe, valve or pump in opposite directions.
- A flow has to be contained by its own unit's valves. Naming a main also names every main and drain
  that's piped to it with no valve, and other units may open it to further ones, as long as no
  incompatible fluids meet. So if a pump has no suction valve, an open pipe from its discharge to a
  trench isn't counted as an escape.
- Naming a main doesn't name what's beyond a locked-open valve. So if one opens a flow to a main or a
  drain, even from the flow's own source, the mode has to name that.
- A route keeps clear of the points where it couldn't be contained, whether a pipe or a locked-open
  valve is the cause. It takes a longer way if there is one, and otherwise the plant is refused.

### Feeding, and the order of steps

- Within a mode, one flow *feeds* another if it runs into a main or closed drain that the other runs
  out of, and either the first ends there or the second begins there. So two that both just pass
  through don't feed each other. Feeding carries on through further flows.
- For feeding, mains and closed drains that plain pipe joins count as one, even if that pipe passes one
  of the unit's points. So a flow between them by plain pipe alone neither feeds nor is fed.
- Where one flow feeds another, everything on the first up to that main is upstream of everything on
  the second after it, however the lines are ordered.
- A loop is any way that a mode's routes let fluid go all the way round. What runs into it is upstream
  of all of it, and what leaves it is downstream. A flow that crosses it at a tee runs into it.
- Within a loop, a flow's own order outranks feeding, and otherwise the earlier `flow` line keeps its
  order, or counts as the feeder. A ring of flows begins at its earliest line, and follows the fluid.
- A pump runs right through a change only if its own routes, those that feed them and those that they
  feed are the same in both modes, and no pump on any of them is stopped. Otherwise it's stopped, and
  started again if the new mode needs it.
- A shared pump stays on for as long as another unit is using it, which is from that unit's START step
  until its STOP step.

### Leftovers

- A flow flushes the unit's points that it passes, and those that plain pipe alone joins to them
  inside the unit. They then hold the fluids of all the mains that they're joined to, but not a
  closed drain's. A point that's joined to them only through a pump or a locked-open valve gains
  those fluids, and keeps what it had. Everywhere else just keeps what it had, through any run of
  requested changes.
- Two fluids that are left in one unit only count as meeting if one run of changes can leave both.
- In a change, a flow of the new mode picks up every leftover that an open path inside the unit joins
  to one of the unit's points on its route. A closed drain or an air gap may itself be sent any
  leftover.
- A mode *supplies* a fluid to a point if one of its routes passes a main of that fluid, and later that
  point or one that an open path inside the unit joins to it.
- For rule 6, a leftover is *excused* if the new mode joins it to a main of the same fluid, even a
  downstream one, as with a membrane's brine. One that was supplied has to be supplied again as well.

### Bleeds, locks and double isolation

- A bleed runs between an air gap and one of the unit's points. That point, with the unit's points that
  plain pipe joins to it, is the *cavity*. Each block has exactly one end in it, and nothing else may
  touch it but the pipes between its own points. A cavity has one `bleed` line, but a block may serve
  two cavities.
- A bleed doesn't affect routes. A flow to its air gap takes it if it's the shortest way, unless a `via`
  names another outlet.
- With both blocks closed, a bleed is *bleeding*. The lineup sheet shows it with `bleeds the cavity`,
  and its blocks with `double block`. A checklist begins by confirming that nothing is running from it.
- Bleeding empties a cavity, but as with a flush, the leftovers still count while the unit enters the
  mode, and are gone by the next change.
- Bleeds that were bleeding close after the old flows' valves, and those that will be open before the
  new flows' valves. They go in the order of their `bleed` lines, as do the rows that say that
  nothing is running from them.
- A locked-open valve has its usual row on a lineup sheet, which says `locked open`, even if it's
  carrying a flow or bleeding.
- A block may be locked open. Its cavity is then never bled, and the bleed is an ordinary valve.
- A bleed may be locked open, but a mode that has one of its blocks open is then refused, unless a
  flow of that mode runs through the bleed. While it's bleeding, a checklist still begins by
  confirming that nothing is running from it.
- One closed valve is enough between two fluids, unless they're double-isolated. Then two are enough,
  even with no bleed, unless what's trapped between them is one valve from the other fluid. Mains,
  leftovers and other units all count, and a supposed leak changes no route.

### Reasons

- A wrong `bleed` line comes before any reason about routes or fluids, and a leak after all others. If
  a plant would both join incompatible fluids and spoil a main, the joining is the reason given.
- The change that's blamed for joining two fluids is the first that some run of changes reaches with
  them still apart, everywhere in the unit. One that always finds them joined already isn't blamed, so
  it may be refused later, once the change at fault has been mended.
