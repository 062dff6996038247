fluid seawater cleaner
double-isolate cleaner from seawater
main intake carries seawater
main cleaning-tank carries cleaner
drain trench air-gap
point spool filter
valve cleaner-outer XV-{unit}01 cleaning-tank spool
valve cleaner-inner XV-{unit}02 spool filter
valve cleaner-bleed XV-{unit}03 spool trench
valve feed-inlet XV-{unit}04 intake filter
valve waste-outlet XV-{unit}05 filter trench
bleed cleaner-bleed between cleaner-outer cleaner-inner
unit 1
mode priming
  flow cleaner from cleaning-tank via cleaner-bleed to trench
mode filtering
  flow seawater from intake to trench
change priming to filtering
