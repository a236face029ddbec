#!/bin/sh
# Runs the built program on 300 stops, and checks the files that it writes against the input.
set -eu

# Fares rise with distance, and one pair in 37 has a local discount. A tidy table is full, and the
# same both ways. An untidy one is the lower half, with a few other fares for the way back, some fares
# from a stop to itself, one of them free, and some journeys' trips in a second row.
write_village() {
  awk -v untidy="$1" 'BEGIN {
    n = 300
    for (a = 0; a < n; a++) printf ",停%d", a > "fares.csv"
    print "" > "fares.csv"
    print "from,to,trips" > "ridership.csv"
    for (a = 0; a < n; a++) {
      row = "停" a
      for (b = 0; b < n; b++) {
        distance = sqrt((a % 20 - b % 20) ^ 2 + (int(a / 20) - int(b / 20)) ^ 2)
        fare = 200 + 100 * int(distance / 3) - ((a * b + a + b) % 37 == 0 ? 50 : 0)
        if (a == b) cell = !untidy ? "" : a % 10 == 3 ? 120 + a : a % 10 == 4 ? 0 : a == 155 ? "free" : ""
        else if (untidy && b > a) cell = (a + 3 * b) % 101 == 0 ? fare + (a % 2 ? 30 : -30) : ""
        else cell = fare
        row = row "," cell
        if (a != b || cell + 0 > 0) print "停" a ",停" b "," (a * 7 + b * 13 + 1) % 5 > "ridership.csv"
      }
      if (untidy) sub(/,+$/, "", row)
      print row > "fares.csv"
    }

    for (a = 0; untidy && a < n; a++) {
      for (b = a % 3; b < a; b += 3) print "停" a ",停" b "," (a + b) % 4 > "ridership.csv"
    }
  }'
  printf 'from,to\n停1,停299\n停19,停280\n' > protected.csv
}

# Takes a pattern for the zones' names, and the price step if there is one.
check_files() {
  awk -F, -v allowed="$1" -v step="${2:-1}" '
    function fail(message) { print message; exit 1 }
    { sub(/\r$/, "") }
    FNR == 1 && FILENAME == "plan/prices.csv" { for (i = 2; i <= NF; i++) name_at[i] = $i; zones = NF - 1 }
    FNR == 1 { if (FILENAME == "fares.csv") for (i = 2; i <= NF; i++) stop[i] = $i; next }
    FILENAME == "fares.csv" {
      for (i = 2; i <= NF; i++) {
        if ($i == "" || (stop[i] == $1 && $i == 0)) continue
        old[$1, stop[i]] = $i
        if (!((stop[i], $1) in old)) old[stop[i], $1] = $i
      }
    }
    FILENAME == "ridership.csv" { trips[$1, $2] += $3 }
    FILENAME == "protected.csv" { protected[$1, $2] = 1 }
    FILENAME == "plan/zones.csv" { zone[$1] = $2; zone_rows[$1]++ }
    FILENAME == "plan/prices.csv" { for (i = 2; i <= NF; i++) if ($i != "") price[$1, name_at[i]] = $i }
    FILENAME == "plan/changes.csv" {
      listed[$1, $2] = $3 " " $4 " " $5 " " $6
      if (change_rows++ && $6 + 0 > last_cost) fail("the costliest changes are not first")
      last_cost = $6 + 0
    }
    END {
      if (zones > 8) fail("there are too many zones")
      for (i in stop) {
        name = stop[i]
        if (zone_rows[name] != 1 || zone[name] !~ "^(" allowed ")$") fail(name " has no single zone")
      }

      for (journey in old) {
        split(journey, ends, SUBSEP)
        name = ends[1] " to " ends[2]
        from = zone[ends[1]]
        to = zone[ends[2]]
        fare = price[from, to]
        if (fare !~ /^[0-9]+$/) fail(name " has no price in whole yen")
        if (fare + 0 > old[journey] + 0) fail(name " costs more than before")
        if (fare % step != 0) fail(name " has a price between two steps")
        if (fare + step > old[journey] + 0) highest[from, to] = highest[to, from] = 1
        before += trips[journey] * old[journey]
        after += trips[journey] * fare
        if (fare + 0 == old[journey] + 0) continue
        if (journey in protected) fail(name " was protected")
        cost = trips[journey] * (old[journey] - fare)
        if (listed[journey] != old[journey] " " fare " " trips[journey] " " cost) {
          fail(name " is listed wrongly")
        }
        changed++
        total += cost
      }

      for (pair in price) if (!(pair in highest)) fail("a price could be higher")
      if (changed == 0 || changed != change_rows) fail("the wrong number of changes is listed")
      printf "¥%d (income goes from ¥%d to ¥%d)\n", total, before, after > "totals"
    }
  ' fares.csv ridership.csv protected.csv plan/zones.csv plan/prices.csv plan/changes.csv

  tr -d , < summary | grep -qx "Yearly cost: *$(cat totals)"
}

for untidy in 0 1; do
  write_village $untidy
  "$PROGRAM" fares.csv --ridership ridership.csv --protected protected.csv --zones 8 --out plan \
    > summary
  check_files '[1-8]'
  rm -r plan
done

# The northern 200 stops are in hamlets of 2 by 2, and two of those and one other stop have a zone.
# A few more have only dashes, which ask for nothing.
awk 'BEGIN {
  print "stop,zone,hamlet"
  for (a = 0; a < 200; a++) {
    zone = a == 4 ? "West" : a == 176 ? "East" : ""
    print "停" a "," zone ",H" int(a % 20 / 2) "-" int(a / 40)
  }
  print "停290,South,"
  for (a = 200; a < 290; a += 10) print "停" a ",-,ー"
}' > placed.csv
inputs="fares.csv --ridership ridership.csv --protected protected.csv --zones 8"
"$PROGRAM" $inputs --placed placed.csv --out plan > summary
check_files '[1-5]|West|East|South'
grep -qx "Placed stops: *201 kept" summary
awk -F, '
  { sub(/\r$/, "") }
  FNR == 1 { next }
  FILENAME == "plan/zones.csv" { zone[$1] = $2; next }
  $2 == "-" { next }
  $2 != "" && zone[$1] != $2 { print $1 " is not in its zone"; exit 1 }
  $3 in hamlet_zone && hamlet_zone[$3] != zone[$1] { print $3 " is split"; exit 1 }
  $3 != "" { hamlet_zone[$3] = zone[$1] }
' plan/zones.csv placed.csv

"$PROGRAM" $inputs --placed plan/zones.csv --out again > summary
diff -r plan again
grep -q "^No other choice of zones keeps the placed stops" summary

# The same zones, priced in round steps.
rm -r plan
"$PROGRAM" $inputs --placed again/zones.csv --step 100 --out plan > summary
check_files '[1-5]|West|East|South' 100
grep -qx "Price step: *¥100" summary
