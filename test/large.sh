#!/bin/sh
# Runs every command on large estuaries, and checks the rules in what's printed. To go larger, set
# SIDE (the square root of the number of reaches) and PLACES (sources, beds and stations, each).
# There are two measures for each source.
set -e

# A tree has a river in every reach. A grid is open water, with a river down each column.
generate() {
  awk -v shape="$1" -v side="${SIDE:-100}" -v places="${PLACES:-200}" '
    function below(n) { seed = seed * 16807 % 2147483647; return seed % n }
    BEGIN {
      seed = 12345
      count = side * side
      print "estuary salinity=35 decay=1/0.6"
      for (at = count - 1; at >= 0; at--) {
        print "reach r" at, "volume=" 1000 * (1 + below(100))
        if (shape == "tree" || at >= count - side) {
          print "river w" at, "reach=r" at, "flow=0.01/0.05"
          flow[at] += 1
        }
        if (shape == "tree") down = at - 1 - below(at < 20 ? 1 : 20)
        else down = at - side
        flow[down] += flow[at]
        printf "link r%d %s flow=%de-2/%de-2 mixing=%d\n",
          at, (down < 0 ? "sea" : "r" down), flow[at], 5 * flow[at], 1 + below(50)
        if (shape == "grid" && at % side > 0) print "link r" at, "r" at - 1, "flow=0 mixing=20"
      }
      for (at = 0; at < places; at++) {
        print "source s" at, "reach=r" below(count), "load=1e" 9 + below(3) "/3e" 9 + below(4)
        print "bed b" at, "reach=r" below(count)
        print "station t" at, "reach=r" below(count), "access=" (at % 10 == 0 ? "no" : "yes")
      }
      for (at = 0; at < 2 * places; at++) {
        print "measure m" at, "source=s" at % places, "cut=" below(100) "/" below(100),
          "cost=" 1000 * (1 + below(100))
      }
    }'
}

for shape in tree grid; do
  generate $shape > estuary

  "$PROGRAM" reaches estuary > out
  awk '/^r[0-9]/ { rows++; if ($2 < 0 || $2 > 35 || $3 < 0 || $3 > 35 || $4 < 0 || $5 < 0) bad = 1 }
    END { exit bad || !rows }' out

  "$PROGRAM" beds estuary > out
  awk '/^Sources at/ { beds++ }
    /^s[0-9]/ { gsub(/[.%]/, ""); dry[beds] += $3; wet[beds] += $5 }
    END { for (at = 1; at <= beds; at++) if (dry[at] != 10000 || wet[at] != 10000) bad = 1
      exit bad || !beds }' out

  "$PROGRAM" stations estuary --max 12 > out
  awk '/^t[0-9]/ { chosen++; if (seen[$1]++ || $1 ~ /0$/) bad = 1 }
    END { exit bad || !chosen || chosen > 12 }' out

  "$PROGRAM" reductions estuary --limit 14 > out
  grep -q 'removes the least load' out
  awk '/^b[0-9]/ { rows++; if ($4 > 14 || $5 > 14) bad = 1 } END { exit bad || !rows }' out

  # The sources whose names end in 0 become wildlife, whose load is smaller.
  sed '/^source s[0-9]*0 /s|load=.*|load=1e8/3e8 controllable=no|' estuary > wild
  "$PROGRAM" reductions wild --limit 14 > out
  grep -q 'removes the least load' out
  awk '/^s[0-9]*0 / { wild++; if ($2 != "0.00%" || $3 != "0.00%") bad = 1 }
    /^b[0-9]/ { rows++; if ($4 > 14 || $5 > 14) bad = 1 } END { exit bad || !rows || !wild }' out

  # A limit of 0 is refused, and the highest level in the refusal is met.
  if "$PROGRAM" reductions wild --limit 0 2> err; then exit 1; fi
  highest=$(awk '{ level = $(NF - 3); if (level + 0 > most + 0) most = level } END { print most }' err)
  "$PROGRAM" reductions wild --limit "$highest" > out

  "$PROGRAM" measures estuary --limit 14 --budget 2000000 > out
  awk '/^m[0-9]/ { cost += $3; if (seen[$1]++) bad = 1 }
    /^b[0-9].* within/ { if ($3 > 14 || $5 > 14) bad = 1 }
    /^b[0-9].* ABOVE/ { if ($3 < 14 && $5 < 14) bad = 1 }
    END { exit bad || !cost || cost > 2000000 }' out

  "$PROGRAM" measures estuary --limit 14 > out
  if grep 'needs more budget' out; then exit 1; fi
done

# Twenty measures that are about equally good value, of which half are needed, leave the search
# little to rule out. It still has to finish.
awk 'BEGIN {
  print "estuary salinity=35 decay=0\nreach r volume=1\nlink r sea flow=0 mixing=1"
  print "source s reach=r load=864e8"
  for (at = 0; at < 50; at++) print "bed b" at, "reach=r"
  for (at = 500; at < 520; at++) print "measure m" at, "source=s cut=" at "e-2 cost=" at
}' > estuary
"$PROGRAM" measures estuary --limit 59.5 > out
grep -q 'Chose 10 measures' out
if grep 'cut short' out; then exit 1; fi
