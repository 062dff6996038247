fluid water
main tank carries water
main header carries water
point filter
pump circ P-910 tank header
valve inlet XV-{unit}01 header filter
point discharge
pump booster P-{unit}01 filter discharge
valve outlet XV-{unit}02 discharge tank
unit 1
mode idle
mode circulating
  flow water from tank via circ to header
  flow water from header via booster to tank
change idle to circulating
