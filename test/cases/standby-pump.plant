fluid water
main tank carries water
main header carries water
drain trench air-gap
point suction discharge
pump duty P-910 tank header
pump standby P-911 tank header
valve inlet XV-{unit}01 header suction
pump booster P-{unit}01 suction discharge
valve outlet XV-{unit}02 discharge trench
unit 1
mode on-duty
  flow water from tank via duty to header
  flow water from header to trench
mode on-standby
  flow water from tank via standby to header
  flow water from header to trench
change on-duty to on-standby
