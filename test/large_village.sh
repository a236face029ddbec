#!/bin/sh
# Runs the built program on 300 stops, and checks the files that it writes against the input.
set -eu

# Fares rise with distance, and one pair in 37 has a local discount.
awk 'BEGIN {
  n = 300
  for (a = 0; a < n; a++) printf ",停%d", a > "fares.csv"
  print "" > "fares.csv"
  print "from,to,trips" > "ridership.csv"
  for (a = 0; a < n; a++) {
    printf "停%d", a > "fares.csv"
    for (b = 0; b < n; b++) {
      distance = sqrt((a % 20 - b % 20) ^ 2 + (int(a / 20) - int(b / 20)) ^ 2)
      fare = 200 + 100 * int(distance / 3) - ((a * b + a + b) % 37 == 0 ? 50 : 0)
      printf ",%s", (a == b ? "" : fare) > "fares.csv"
      if (a != b) print "停" a ",停" b "," (a * 7 + b * 13) % 5 > "ridership.csv"
    }
    print "" > "fares.csv"
  }
}'
printf 'from,to\n停1,停299\n停19,停280\n' > protected.csv

"$PROGRAM" fares.csv --ridership ridership.csv --protected protected.csv --zones 8 --out plan \
  > summary

awk -F, '
  function fail(message) { print message; exit 1 }
  { sub(/\r$/, "") }
  FNR == 1 { if (FILENAME == "fares.csv") for (i = 2; i <= NF; i++) stop[i] = $i; next }
  FILENAME == "fares.csv" { for (i = 2; i <= NF; i++) if ($i != "") old[$1, stop[i]] = $i }
  FILENAME == "ridership.csv" { trips[$1, $2] = $3 }
  FILENAME == "protected.csv" { protected[$1, $2] = 1 }
  FILENAME == "plan/zones.csv" { zone[$1] = $2; zone_rows[$1]++ }
  FILENAME == "plan/prices.csv" { for (i = 2; i <= NF; i++) price[$1, i - 1] = $i }
  FILENAME == "plan/changes.csv" { listed[$1, $2] = $3 " " $4 " " $5 " " $6; change_rows++ }
  END {
    for (i in stop) {
      name = stop[i]
      if (zone_rows[name] != 1 || zone[name] !~ /^[1-8]$/) fail(name " has no single zone")
    }

    for (journey in old) {
      split(journey, ends, SUBSEP)
      name = ends[1] " to " ends[2]
      fare = price[zone[ends[1]], zone[ends[2]]]
      if (fare !~ /^[0-9]+$/) fail(name " has no price in whole yen")
      if (fare + 0 > old[journey] + 0) fail(name " costs more than before")
      if (fare + 0 == old[journey] + 0) continue
      if (journey in protected) fail(name " was protected")
      cost = trips[journey] * (old[journey] - fare)
      if (listed[journey] != old[journey] " " fare " " trips[journey] " " cost) {
        fail(name " is listed wrongly")
      }
      changed++
      total += cost
    }

    if (changed == 0 || changed != change_rows) fail("the wrong number of changes is listed")
    printf "%d\n", total > "total"
  }
' fares.csv ridership.csv protected.csv plan/zones.csv plan/prices.csv plan/changes.csv

tr -d , < summary | grep -q "Yearly cost: *¥$(cat total) "
