#!/bin/sh
# Runs 20 units of 200 valves in 13 modes, laid out to make the checks work hard. Each of 6 mutually
# double-isolated fluids runs down one long train, and may stand there through any run of 6 idle
# modes before it's rinsed. The modes take turns in pairs, so they can be in use in 64 ways.
set -e

train=179
{
  echo "unit $(seq -s ' ' 1 20)"
  echo "fluid water $(seq -s ' ' -f 'f%g' 1 6)"
  echo "drain sump air-gap"
  echo "point $(seq -s ' ' -f 'p%g' 1 $train)"
  for i in $(seq 2 $train); do echo "valve v$i V$i-{unit} p$((i - 1)) p$i"; done
  echo "valve outlet OUT-{unit} p$train sump"
  for fluid in water $(seq -f 'f%g' 1 6); do
    echo "main $fluid-main carries $fluid"
    echo "point $fluid-spool"
    echo "valve $fluid-outer A-$fluid-{unit} $fluid-main $fluid-spool"
    echo "valve $fluid-inner B-$fluid-{unit} $fluid-spool p1"
    echo "valve $fluid-bleed C-$fluid-{unit} $fluid-spool sump"
    echo "bleed $fluid-bleed between $fluid-outer $fluid-inner"
    echo "mode $fluid-run"
    echo "flow $fluid from $fluid-main via outlet to sump"
  done
  echo "one-at-a-time water-run"
  seq -f 'mode idle%g' 1 6
  for i in $(seq 1 6); do
    echo "one-at-a-time f$i-run idle$i"
    echo "change water-run to f$i-run"
    echo "change idle$i to water-run"
    for j in $(seq 1 6); do
      echo "change f$i-run to idle$j"
      [ "$i" = "$j" ] || echo "change idle$i to idle$j"
      [ "$i" -ge "$j" ] || echo "double-isolate f$i from f$j"
    done
  done
} > isolated.plant

"$PROGRAM" isolated.plant --out sheets

# Of the 7 cavities, a running mode bleeds all but its own, and an idle one bleeds them all.
[ "$(grep -c 'bleeds the cavity' sheets)" = $((20 * (7 * 6 + 6 * 7))) ]

grep -v '^bleed f6-bleed' isolated.plant > trapped.plant
code=0
"$PROGRAM" trapped.plant 2> reason || code=$?
[ "$code" = 1 ]
grep -q "a leak in 'f6-inner'" reason
