#!/bin/sh
# Runs 20 units whose loop of 1,000 valves is made up by a chain of 200 flows, each with its own pump.
# The flows are written from the outlet up.
set -e

{
  echo "unit $(seq -s ' ' 1 20)"
  echo "fluid water"
  echo "drain sump air-gap"
  seq -f 'main h%g carries water' 0 200
  for i in $(seq 1 200); do echo "pump lift$i P$i-{unit} h$((i - 1)) h$i"; done
  echo "point $(seq -s ' ' -f 'p%g' 1 999)"
  echo "valve v1 V1-{unit} h200 p1"
  for i in $(seq 2 999); do echo "valve v$i V$i-{unit} p$((i - 1)) p$i"; done
  echo "valve v1000 V1000-{unit} p999 h200"
  echo "valve v1001 V1001-{unit} p500 sump"
  echo "mode idle"
  echo "mode running"
  echo "flow water from h200 via v1 to sump"
  echo "flow water from h200 via v1 to h200"
  for i in $(seq 200 -1 1); do echo "flow water from h$((i - 1)) to h$i"; done
  echo "change idle to running"
} > series.plant

"$PROGRAM" series.plant --unit 20 --out sheets

# The purge opens first, then the loop from its end back, and the pumps start from the supply down.
[ "$(awk '$4 == "OPEN" { print $6 }' sheets)" = "$(seq -f 'v%g' 1001 -1 1)" ]
[ "$(awk '$4 == "START" { print $6 }' sheets)" = "$(seq -f 'lift%g' 1 200)" ]
