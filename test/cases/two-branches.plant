fluid water
main tank carries water
main header carries water
drain trench air-gap
main seal-tank carries water
point a b seal
pump supply P-910 tank header
valve a-inlet XV-{unit}01 header a
valve a-outlet XV-{unit}02 a trench
valve b-inlet XV-{unit}03 header b
valve b-outlet XV-{unit}04 b trench
pump seal-pump P-{unit}05 seal-tank seal
valve seal-outlet XV-{unit}05 seal trench
unit 1
mode on-a
  flow water from tank to header
  flow water from header via a to trench
  flow water from seal-tank to trench
mode on-b
  flow water from tank to header
  flow water from header via b to trench
  flow water from seal-tank to trench
change on-a to on-b
