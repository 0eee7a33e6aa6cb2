#!/bin/sh
# Gives the built program a thousand noisy runs and one of a million readings, on real cores.
set -eu

mkdir runs
awk '
function write_run(file, material, readings,    i, t, mass) {
  printf "# material: M%d\ntemperature,mass\n", material > file
  for (i = 0; i < readings; i++) {
    t = 25 + 975 * i / readings
    mass = 10 - 2 / (1 + exp((200 + 10 * material - t) / 10)) - 3 / (1 + exp((700 - t) / 15))
    printf "%.2f,%.4f\n", t, mass + (rand() - 0.5) / 250 > file
  }
  close(file)
}
BEGIN {
  for (run = 0; run < 1000; run++) write_run("runs/" run ".csv", run % 4, 2000)
  write_run("runs/0-long.csv", 4, 1000000)
}'

STET_CORES=4 "$PROGRAM" runs > together
STET_CORES=4 "$PROGRAM" runs --jobs 1 > alone

# The long run is listed first, so others only finish ahead of it if they're on other cores.
first_to_finish() { head -1 "$1" | cut -d: -f1; }
[ "$(first_to_finish alone)" = 0-long.csv ] || { echo "--jobs 1 used several cores"; exit 1; }
[ "$(first_to_finish together)" != 0-long.csv ] || { echo "the runs weren't shared"; exit 1; }

# The final tables are the same either way.
sed -n '/^Steps$/,$p' together > together_tables
sed -n '/^Steps$/,$p' alone > alone_tables
cmp together_tables alone_tables

# Each printed tally has one more curve than its material's last, and both steps of every curve.
awk '/ so far: / { lines++; if ($7 != ++curves[$4] || $9 != 2 * $7) { print "wrong: " $0; exit 1 } }
  END { if (lines != 1001) exit 1 }' together

# Each material's average onsets are within half a degree of the true ones.
awk 'function near(a, b) { return a - b < 0.5 && b - a < 0.5 }
  /^M[0-4] / && near($4, 180 + 10 * substr($1, 2)) && near($6, 670) { right++ }
  END { exit right != 5 }' together_tables || { tail -9 together_tables; exit 1; }

# A range that starts after the first step leaves only the second, which is 3 mg of the 8 left.
STET_CORES=4 "$PROGRAM" runs --from 400 --to 900 > ranged
sed -n '/^Summary$/,/^$/p' ranged |
  awk '$2 ~ /^[0-9]+$/ { groups++; if (($4 - 670) ^ 2 < 0.25 && ($7 - 37.5) ^ 2 < 0.01) curves += $3 }
    END { exit groups != 5 || curves != 1001 }' || { tail -20 ranged; exit 1; }

# A reading that's 1.5% high on the long run's last plateau changes nothing, even unsmoothed. Nor
# does a higher minimum, since the run is clean and both its steps are larger.
mkdir long blip
mv runs/0-long.csv long/a.csv
awk -F, 'NR == 900000 { $0 = $1 "," ($2 + 0.15) } { print }' long/a.csv > blip/a.csv
"$PROGRAM" long --window 0 > long_out
"$PROGRAM" blip --window 0 --min-loss 5 > blip_out
cmp long_out blip_out
