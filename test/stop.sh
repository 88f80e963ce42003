#!/bin/sh
# Runs a pass with an eight-hour stop through the built program, $PROGRAM. The drill is 12 m wide,
# stays down, and reports ten times a second with up to 5 cm of wobble. It runs in an empty folder.
set -eu
. "$(dirname "$0")/helpers.sh"

mkdir -p ordered/inbox mixed/inbox
awk "$awk_functions"'BEGIN {
  print "{\"fields\":[" field("home", -5.5, 0, 5.49, 99.99) "]}" > "ordered/farm.json"
  for (y = -5; y < 105; tick++) {
    if (y != 50.25 || stood++ == 288000) y += 0.25
    where = place(0.07 * (rand() - 0.5), y + 0.07 * (rand() - 0.5))
    print report("ann", tick / 10, where, 12, 1) > "pass"
  }
}'
cp ordered/farm.json mixed/

# One worker gets an upload for each minute. The other gets the odd lines, and then the even lines
# backward.
split -a 3 -l 600 pass ordered/inbox/
awk 'NR % 2' pass > mixed/inbox/1
awk 'NR % 2 == 0' pass | tac > mixed/inbox/2

"$PROGRAM" ordered --once > out
grep -q '"covered_m2": 1100,' ordered/maps/home.json
grep -q '"double_covered_m2": 0,' ordered/maps/home.json

"$PROGRAM" mixed --once > out
diff -r -q ordered/maps mixed/maps

# Two more get an upload for each ten seconds, named newest first. One finds them in its inbox, and
# the other has them from an earlier run. Each needs a second or two of the processor's time.
for folder in inbox accepted; do
  mkdir -p backward-$folder/$folder
  cp ordered/farm.json backward-$folder/
  awk -v folder=backward-$folder/$folder '
    NR % 100 == 1 { close(name); name = folder "/" (999999 - NR) }
    { print > name }
  ' pass

  (ulimit -t 30 && "$PROGRAM" backward-$folder --once > out)
  diff -r -q ordered/maps backward-$folder/maps
done
