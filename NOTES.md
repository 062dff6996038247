# Notes

## Open questions about the spec

1. **Does liquid that is left standing in a unit count as a fluid?** We say yes. A filter that has
   just been cleaned is full of cleaner, so opening it to the product main is refused, even though
   the cleaner's own valves were closed first. The change has to go through a mode that flushes it.
2. **What are the other units doing meanwhile?** The spec doesn't say, so we assume anything: each
   may be in any mode or partway through any change, unless the description says `one-at-a-time`.
3. **Can valves be shared?** The spec gives valves to the unit, and a shared valve couldn't have one
   position in a unit's mode. So every valve belongs to a unit. Mains, drains and pumps can be shared.
4. **Does an open drain join what runs into it?** We say no, if it's declared `air-gap`. If two
   fluids mustn't meet in a sump, declare it as a drain that `carries` a fluid, which does join them.

## Rules that must always hold

1. At no step does an open path join two fluids that I declared incompatible, whether they stand in
   a main, were left in my unit, or come through another unit.
2. Every valve has exactly one position in each mode.
3. A change lists only valves that move, and leaves the unit in the mode that I asked for.
4. A pump is started only after its whole path is open, and is stopped before any of it closes.
5. What I said must flow has an open path, and doesn't escape to a main or drain that I didn't name.
6. A tag on my sheet means one valve or pump in the whole plant.
7. If any of this can't be met, I get the reason and no sheets at all.
