fluid cleaner
main day-tank carries cleaner
main loop-tank carries cleaner
drain trench air-gap
point discharge filter return
pump circ P-{unit}01 loop-tank discharge
valve inlet XV-{unit}01 discharge filter
valve recycle XV-{unit}02 filter return
valve back XV-{unit}03 return loop-tank
valve makeup XV-{unit}04 day-tank return
valve purge XV-{unit}05 filter trench
unit 1
mode cleaning
  flow cleaner from loop-tank via circ recycle to loop-tank
  flow cleaner from day-tank via loop-tank circ to trench
mode idle
change idle to cleaning
change cleaning to idle
