fluid seawater cleaner
incompatible cleaner with seawater
main intake carries seawater
main cip carries cleaner
drain trench air-gap
point filter gauge
valve feed XV-{unit}01 intake filter
valve dose XV-{unit}02 cip filter
valve waste XV-{unit}03 filter trench
valve root HV-{unit}04 filter gauge
locked-open root
unit 1
mode idle
mode producing
  flow seawater from intake to trench
mode cleaning
  flow cleaner from cip to trench
change producing to idle
change cleaning to producing
