fluid flush-water
main flush-main carries flush-water
drain trench air-gap
point first second filter
valve outer XV-{unit}01 flush-main first
valve middle XV-{unit}02 first second
valve inner XV-{unit}03 second filter
valve first-bleed XV-{unit}04 first trench
valve second-bleed XV-{unit}05 second trench
valve waste-outlet XV-{unit}06 filter trench
bleed second-bleed between middle inner
bleed first-bleed between outer middle
unit 1
mode standby
mode purging
  flow flush-water from flush-main via first-bleed to trench
mode flushing
  flow flush-water from flush-main via filter to trench
change standby to purging
change purging to flushing
change flushing to standby
