fluid cleaner
main loop-tank carries cleaner
main day-tank carries cleaner
drain trench air-gap
point filter tee
valve spill XV-{unit}05 tee trench
valve back XV-{unit}03 tee loop-tank
valve outlet XV-{unit}02 filter tee
valve inlet XV-{unit}01 loop-tank filter
valve makeup XV-{unit}04 day-tank tee
unit 1
mode idle
mode cleaning
  flow cleaner from loop-tank via inlet outlet back to loop-tank
  flow cleaner from day-tank via spill to trench
change idle to cleaning
change cleaning to idle
