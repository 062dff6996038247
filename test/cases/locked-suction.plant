plant Filter Gallery
fluid seawater filtrate flush-water cleaner
incompatible cleaner with seawater filtrate
main intake carries seawater
main filtrate-main carries filtrate
main flush-main carries flush-water
main cleaning-main carries cleaner
drain trench air-gap
point suction discharge filter
valve feed-suction HV-{unit}01 intake suction
pump feed-pump P-{unit}01 suction discharge
valve feed-inlet XV-{unit}02 discharge filter
valve filtrate-outlet XV-{unit}03 filter filtrate-main
valve flush-inlet XV-{unit}04 flush-main filter
valve waste-outlet XV-{unit}05 filter trench
valve cleaner-inlet XV-{unit}06 cleaning-main filter
locked-open feed-suction
unit 1 2
tag feed-suction HV-4417 in 2
mode producing
  flow seawater from intake to filtrate-main
mode flushing
  flow flush-water from flush-main to trench
mode cleaning
  flow cleaner from cleaning-main to trench
one-at-a-time flushing
change producing to flushing
change flushing to producing
change flushing to cleaning
change cleaning to flushing
