plant Membrane Trains
fluid seawater brine permeate cleaner
incompatible cleaner with seawater brine
main east-intake carries seawater
main west-intake carries seawater
main brine-main carries brine
main permeate-main carries permeate
drain outfall air-gap
point membrane
valve east-inlet XV-{unit}01 east-intake membrane
valve west-inlet XV-{unit}02 west-intake membrane
valve brine-outlet XV-{unit}03 membrane brine-main
valve permeate-outlet XV-{unit}04 membrane permeate-main
valve brine-dump XV-{unit}05 brine-main outfall
unit 1
mode on-east
  flow seawater from east-intake to brine-main
  flow seawater from east-intake to permeate-main
  flow brine from brine-main to outfall
mode on-west
  flow seawater from west-intake to brine-main
  flow seawater from west-intake to permeate-main
  flow brine from brine-main to outfall
change on-east to on-west
