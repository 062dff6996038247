fluid water
main tank carries water
main header carries water
drain trench air-gap
main suction-main carries water
main branch carries water
point suction discharge
valve tank-outlet XV-{unit}00 tank suction-main
pump supply P-910 suction-main header
pipe header branch
valve inlet XV-{unit}01 branch suction
pump booster P-{unit}01 suction discharge
valve outlet XV-{unit}02 discharge trench
unit 1
mode idle
mode flushing
  flow water from branch to trench
  flow water from tank to header
change idle to flushing
change flushing to idle
