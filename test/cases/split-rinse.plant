plant Gulf Coast Desalination, Filter Gallery

fluid seawater filtrate flush-water cleaner
incompatible cleaner with seawater filtrate

main  intake          carries seawater
main  filtrate-main   carries filtrate
main  flush-tank      carries flush-water
main  flush-main      carries flush-water
main  cleaning-tank   carries cleaner
main  cleaning-supply carries cleaner
drain cleaning-return carries cleaner
drain waste-trench    air-gap

pump flush-pump    P-910 flush-tank    flush-main
pump cleaning-pump P-920 cleaning-tank cleaning-supply
pipe cleaning-return cleaning-tank

point suction discharge filter-top filter-bottom
pipe filter-top filter-bottom  # through the filter bed

valve feed-suction    XV-{unit}01 intake          suction
pump  feed-pump       P-{unit}01  suction         discharge
valve feed-inlet      XV-{unit}02 discharge       filter-top
valve filtrate-outlet XV-{unit}03 filter-bottom   filtrate-main
valve flush-inlet     XV-{unit}04 flush-main      filter-bottom
valve waste-outlet    XV-{unit}05 filter-top      waste-trench
valve cleaner-inlet   XV-{unit}06 cleaning-supply filter-bottom
valve cleaner-outlet  XV-{unit}07 filter-top      cleaning-return

unit 1

mode producing
  flow seawater from intake via filter-top filter-bottom to filtrate-main

mode flushing
  flow flush-water from flush-tank via filter-bottom filter-top to waste-trench

mode cleaning
  flow cleaner from cleaning-tank via cleaning-pump filter-bottom filter-top to cleaning-tank


change producing to flushing
change flushing to producing
change flushing to cleaning
change cleaning to flushing

valve rinse-return XV-{unit}08 filter-top flush-tank
mode rinsing
  flow flush-water from flush-tank via filter-bottom filter-top rinse-return to flush-tank
  flow flush-water from flush-tank via filter-bottom filter-top to cleaning-return
change cleaning to rinsing
