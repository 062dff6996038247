fluid seawater
main intake carries seawater
drain trench air-gap
point first second filter
valve root HV-{unit}01 intake first
valve outer XV-{unit}02 first second
valve inner XV-{unit}03 second filter
valve waste XV-{unit}04 filter trench
valve first-bleed XV-{unit}05 first trench
valve second-bleed XV-{unit}06 second trench
bleed first-bleed between root outer
bleed second-bleed between outer inner
locked-open root
unit 1 2
mode idle
mode running
  flow seawater from intake via waste to trench
mode purging
  flow seawater from intake via first-bleed to trench
change idle to running
change running to purging
