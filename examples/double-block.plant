plant Gulf Coast Desalination, Double-Blocked Filter Gallery

fluid seawater filtrate flush-water cleaner
double-isolate cleaner from seawater filtrate

# What the units share.
main  intake          carries seawater
main  filtrate-main   carries filtrate
main  flush-main      carries flush-water
main  cleaning-tank   carries cleaner
main  cleaning-supply carries cleaner
drain waste-trench    air-gap

pump cleaning-pump P-920 cleaning-tank cleaning-supply

# One filter unit.
point filter feed-spool filtrate-spool flush-spool cleaner-spool
valve waste-outlet XV-{unit}01 filter waste-trench

valve feed-outer XV-{unit}11 intake     feed-spool
valve feed-inner XV-{unit}12 feed-spool filter
valve feed-bleed XV-{unit}13 feed-spool waste-trench
bleed feed-bleed between feed-outer feed-inner

valve filtrate-inner XV-{unit}21 filter         filtrate-spool
valve filtrate-outer XV-{unit}22 filtrate-spool filtrate-main
valve filtrate-bleed XV-{unit}23 filtrate-spool waste-trench
bleed filtrate-bleed between filtrate-inner filtrate-outer

# A unit that's flushing out cleaner is open to the flush main, so that needs two blocks as well.
valve flush-outer XV-{unit}31 flush-main  flush-spool
valve flush-inner XV-{unit}32 flush-spool filter
valve flush-bleed XV-{unit}33 flush-spool waste-trench
bleed flush-bleed between flush-outer flush-inner

# Without its bleed, this spool would keep its cleaner, one valve from the seawater in the filter.
valve cleaner-outer XV-{unit}41 cleaning-supply cleaner-spool
valve cleaner-inner XV-{unit}42 cleaner-spool   filter
valve cleaner-bleed XV-{unit}43 cleaner-spool   waste-trench
bleed cleaner-bleed between cleaner-outer cleaner-inner

unit 1 2 3

mode producing
  flow seawater from intake to filtrate-main

# A bleed is a shorter way to the trench, so these flows have to name their outlet.
mode flushing
  flow flush-water from flush-main via waste-outlet to waste-trench

mode cleaning
  flow cleaner from cleaning-tank via waste-outlet to waste-trench

one-at-a-time flushing

change producing to flushing
change flushing to producing
change flushing to cleaning
change cleaning to flushing
