#!/bin/sh
# Gives the built program five thousand runs of one material, which it groups again for each line.
set -eu

# Fills a folder with runs that have this many steps, this far apart. Each run is up to `spread` °C
# later than the coolest.
write_runs() {
  mkdir "$1"
  awk -v folder="$1" -v steps="$2" -v apart="$3" -v spread="$4" 'BEGIN {
    for (run = 0; run < 5000; run++) {
      file = folder "/" run ".csv"
      printf "# material: M\ntemperature,mass\n25,20\n" > file
      late = spread * rand()
      for (step = 0; step < steps; step++) {
        onset = 100 + apart * step + late + rand()
        printf "%.2f,%d\n%.2f,%d\n", onset, 20 - step, onset + 4, 19 - step > file
      }
      printf "1025,%d\n", 20 - steps > file
      close(file)
    }
  }'
}

# Prints the final tables. This takes a few seconds at most, so the limit allows for a slow machine.
tables_of() {
  timeout 60 "$PROGRAM" --window 0 "$@" > printed
  sed -n '/^Steps$/,$p' printed
}

# Prints how many groups the summary has, and how many steps are in them.
count_groups() {
  sed -n '/^Summary$/,/^$/p' "$1" | awk '$2 ~ /^[0-9]+$/ { groups++; steps += $3 } END { print groups, steps }'
}

write_runs apart 4 200 8
tables_of apart > tables
[ "$(count_groups tables)" = "4 20000" ] || { echo "wrong groups: $(count_groups tables)"; exit 1; }
grep -qx 'To check: none' tables

# These steps overlap between runs, so they take many cuts.
write_runs close 8 20 30
tables_of close > together
tables_of close --jobs 1 > alone
cmp together alone
[ "$(count_groups together | cut -d' ' -f2)" = 40000 ] || { echo "steps were lost"; exit 1; }
