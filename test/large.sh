#!/bin/sh
# Runs a plant that's far larger than a real one: 20 units of over 1,000 valves, in 13 modes. Each of
# 12 mutually incompatible fluids runs down one long train, which is rinsed in between.
set -e

valves=${VALVES:-1000}
{
  echo "unit $(seq -s ' ' 1 20)"
  echo "fluid water $(seq -s ' ' -f 'f%g' 1 12)"
  echo "drain sump air-gap"
  echo "point $(seq -s ' ' -f 'p%g' 0 "$valves")"
  for i in $(seq 1 "$valves"); do echo "valve v$i V$i-{unit} p$((i - 1)) p$i"; done
  echo "valve outlet OUT-{unit} p$valves sump"
  for fluid in water $(seq -f 'f%g' 1 12); do
    echo "main $fluid-tank carries $fluid"
    echo "main $fluid-main carries $fluid"
    echo "pump $fluid-pump P-$fluid $fluid-tank $fluid-main"
    echo "valve $fluid-inlet IN-$fluid-{unit} $fluid-main p0"
    echo "mode $fluid-run"
    echo "flow $fluid from $fluid-tank to sump"
  done
  echo "one-at-a-time water-run"
  for i in $(seq 1 12); do
    for j in $(seq $((i + 1)) 12); do echo "incompatible f$i with f$j"; done
    echo "change f$i-run to water-run"
    echo "change water-run to f$i-run"
  done
} > large.plant

"$PROGRAM" large.plant --out sheets
[ "$(grep -c '^DRAFT' sheets)" = $((20 * (13 + 24))) ]

# A change closes one inlet and opens another, and leaves the train alone.
[ "$(grep -cE '[0-9]\.  (OPEN|CLOSE) ' sheets)" = $((20 * 24 * 2)) ]

# With the whole train locked open, every lineup sheet shows it so, and no checklist grows.
echo "locked-open $(seq -s ' ' -f 'v%g' 1 "$valves")" >> large.plant
"$PROGRAM" large.plant --out sheets
[ "$(grep -c 'OPEN .* locked open$' sheets)" = $((20 * 13 * valves)) ]
[ "$(grep -cE '[0-9]\.  (OPEN|CLOSE) ' sheets)" = $((20 * 24 * 2)) ]
