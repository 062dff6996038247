fluid water acid
main water-main carries water
main acid-main carries acid
drain trench air-gap
point stub spool vessel tail
valve acid-root HV-{unit}1 acid-main stub
valve acid-outer XV-{unit}2 stub spool
valve acid-inner XV-{unit}3 spool vessel
valve acid-bleed XV-{unit}4 spool trench
bleed acid-bleed between acid-outer acid-inner
valve water-inlet XV-{unit}5 water-main vessel
valve outlet XV-{unit}6 vessel tail
valve trench-root HV-{unit}7 tail trench
locked-open acid-root
locked-open trench-root
unit 1
mode rinsing
  flow water from water-main via outlet to trench
mode dosing
  flow acid from acid-main via outlet to trench
change rinsing to dosing
change dosing to rinsing
