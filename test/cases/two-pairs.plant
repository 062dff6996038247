fluid seawater cleaner acid lye
incompatible cleaner with seawater
incompatible acid with lye
main intake carries seawater
main cip carries cleaner
main acid-main carries acid
main lye-main carries lye
drain trench air-gap
point filter gauge spool
valve feed XV-{unit}01 intake filter
valve dose XV-{unit}02 cip filter
valve waste XV-{unit}03 filter trench
valve root HV-{unit}04 filter gauge
valve acid-in XV-{unit}05 acid-main spool
valve lye-in XV-{unit}06 lye-main spool
valve spool-out XV-{unit}07 spool trench
locked-open root
unit 1
mode cleaning
  flow cleaner from cip to trench
mode souring
  flow seawater from intake to trench
  flow acid from acid-main to trench
mode sweetening
  flow seawater from intake to trench
  flow lye from lye-main to trench
change souring to sweetening
change cleaning to souring
