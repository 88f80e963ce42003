#!/bin/sh
# Runs a season's uploads through the built program, $PROGRAM: 1,200,000 positions from four
# machines, over twenty fields of 36 ha. It runs in an empty folder.
set -eu
. "$(dirname "$0")/helpers.sh"

mkdir -p ordered/inbox mixed/inbox
awk "$awk_functions"'BEGIN {
  for (n = 0; n < 20; n++) {
    west = n * 700
    fields = fields (n ? "," : "") field("field" n, west, 0, west + 599.9, 599.9)
    for (pass = 0; pass < 100; pass++) {
      for (step = 0; step <= 600; step++) {
        s = int(n / 4) * 86400 + pass * 350 + step / 2
        where = place(west + 3 + pass * 6, pass % 2 ? 600 - step : step)
        print report("m" (n % 4), s, where, 6, "1111") > "season"
      }
    }
  }
  print "{\"fields\":[" fields "]}" > "ordered/farm.json"
}'
cp ordered/farm.json mixed/

# One worker gets the season in order. The other gets the odd lines, then the even lines backward,
# and then a part of the season again.
awk 'NR % 2' season > mixed/inbox/1
awk 'NR % 2 == 0' season | tac > mixed/inbox/2
head -n 200000 season > mixed/inbox/3
mv season ordered/inbox/

"$PROGRAM" ordered --once > out
test "$(grep -c ': 36.00 ha of 36.00 ha covered, 0 m² of it twice or more, 0 m² in missed' out)" = 20

"$PROGRAM" mixed --once > out
diff -r -q ordered/maps mixed/maps

# A third has it all 4 m wide, and then gets it again as corrections.
mkdir -p corrected/inbox corrected/accepted
cp ordered/farm.json corrected/
sed 's/"width":6/"width":4/' ordered/accepted/* > corrected/accepted/1
sed 's/}$/,"correction":true}/' ordered/accepted/* > corrected/inbox/2
"$PROGRAM" corrected --once > out
diff -r -q ordered/maps corrected/maps

# A statement credits each field whole to its machine, in seconds, even if every line is shuffled.
mkdir -p shuffled/inbox
cp ordered/farm.json shuffled/
shuf ordered/accepted/* > shuffled/inbox/1
awk 'BEGIN {
  print "field,machine,date,first,last,sown_m2,over_own_m2,over_others_m2"
  for (field = 0; field < 20; field++)
    printf "field%d,m%d,2026-10-%02d,00:00:00,09:42:29,360000.00,0.00,0.00\n", field, field % 4, 1 + field / 4
}' > expected

for folder in ordered mixed corrected shuffled; do
  (ulimit -t 30 && "$PROGRAM" $folder --statement > out)
  diff expected out
done
