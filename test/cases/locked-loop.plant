fluid brine
main tank carries brine
point suction discharge
valve pump-suction HV-{unit}1 tank suction
pump mixer P-{unit}1 suction discharge
valve pump-discharge HV-{unit}2 discharge tank
unit A
mode standby
mode mixing
  flow brine from tank via mixer to tank
change standby to mixing
change mixing to standby
locked-open pump-suction pump-discharge
