plant Filter Gallery
fluid seawater flush-water cleaner
double-isolate cleaner from seawater
main intake carries seawater
main flush-main carries flush-water
main cleaning-tank carries cleaner
main cleaning-supply carries cleaner
drain trench air-gap
pump cleaning-pump P-920 cleaning-tank cleaning-supply
point filter feed-spool cleaner-spool
valve feed-outer XV-{unit}01 intake feed-spool
valve feed-inner XV-{unit}02 feed-spool filter
valve feed-bleed XV-{unit}03 feed-spool trench
valve cleaner-outer XV-{unit}04 cleaning-supply cleaner-spool
valve cleaner-inner XV-{unit}05 cleaner-spool filter
valve cleaner-bleed XV-{unit}06 trench cleaner-spool
valve waste-outlet XV-{unit}07 filter trench
point flush-spool flush-tee
pipe flush-spool flush-tee
valve flush-outer XV-{unit}08 flush-main flush-spool
valve flush-inner XV-{unit}09 flush-spool filter
valve flush-bleed XV-{unit}10 flush-tee trench
bleed cleaner-bleed between cleaner-outer cleaner-inner
bleed feed-bleed between feed-inner feed-outer
bleed flush-bleed between flush-outer flush-inner
unit 1 2
tag feed-bleed HV-4417 in 2
mode filtering
  flow seawater from intake via waste-outlet to trench
mode flushing
  flow flush-water from flush-main via waste-outlet to trench
mode cleaning
  flow cleaner from cleaning-tank via waste-outlet to trench
one-at-a-time flushing
change filtering to flushing
change flushing to cleaning
change cleaning to flushing
change flushing to filtering
