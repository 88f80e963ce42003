#!/bin/sh
# Runs statements through the built program, $PROGRAM: on the demo, beside a busy worker, and on the
# largest field. It runs in an empty folder.
set -eu
. "$(dirname "$0")/helpers.sh"

listing() { ls -lARi --full-time "$1"; }

# The demo's sown ground adds up to what its map covers, and the folder stays as it was.
sh "$(dirname "$0")/../demo/setup.sh" demo
listing demo > before
"$PROGRAM" demo --statement --totals > out
listing demo | diff before -
diff - out <<'END'
field,machine,sown_m2,over_own_m2,over_others_m2
Long Acre,ann,17722.63,172.81,0.13
Long Acre,bo,16882.75,121.00,599.88
END
"$PROGRAM" demo --statement > expected
"$PROGRAM" demo --once > out
grep -q '"covered_m2": 34605.38,' 'demo/maps/Long Acre.json'

# Statements are whole while a worker moves the same positions, cut into some 900 uploads.
mkdir -p busy/inbox
cp demo/farm.json busy/
sort -u demo/accepted/* | split -a 3 -l 2 - busy/inbox/
in_background busy --once
for _ in $(seq 20); do
  "$PROGRAM" busy --statement > out
  diff expected out
done
wait_for_worker

# The largest field has 20,000 cells each way. Ann sows it all, and then Bo goes over her first pass.
mkdir -p large/inbox
awk "$awk_functions"'BEGIN {
  print "{\"fields\":[" field("large", 0, 0, 9999.9, 9999.9) "]}" > "large/farm.json"
  for (pass = 0; pass <= 400; pass++) {
    machine = pass < 400 ? "ann" : "bo"
    for (step = 0; step <= 102; step++) {
      where = place(12.5 + pass % 400 * 25, step * 100 - 100)
      print report(machine, (pass * 103 + step) * 5, where, 25, step < 102) > "large/inbox/1"
    }
  }
}'
"$PROGRAM" large --statement --totals > out
diff - out <<'END'
field,machine,sown_m2,over_own_m2,over_others_m2
large,ann,100000000.00,0.00,0.00
large,bo,0.00,0.00,250000.00
END

# A boundary that was driven has 200,000 corners, and is checked for crossings in no time.
mkdir round
awk 'BEGIN {
  printf "{\"fields\":[{\"name\":\"round\",\"boundary\":["
  for (n = 0; n < 200000; n++)
    printf "%s{\"lat\":%.9f,\"lon\":%.9f}", n ? "," : "", sin(n / 31831) / 100, cos(n / 31831) / 100
  print "]}]}"
}' > round/farm.json
(ulimit -t 10 && "$PROGRAM" round --statement > out)
