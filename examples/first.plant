fluid seawater
main intake carries seawater
drain trench air-gap
point suction filter
valve inlet  XV-{unit}01 intake  suction
pump  feed   P-{unit}01  suction filter
valve outlet XV-{unit}02 filter  trench
unit 1 2
mode idle
mode rinsing
  flow seawater from intake to trench
change idle to rinsing
