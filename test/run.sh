#!/bin/sh
# Tests the built program, $PROGRAM, with real files and signals. It runs in an empty folder.
set -eu
. "$(dirname "$0")/helpers.sh"

sh "$(dirname "$0")/../demo/setup.sh" demo
"$PROGRAM" demo --once > out
echo 'Long Acre: 3.46 ha of 3.54 ha covered, 894 m² of it twice or more, 276 m² in missed strips' | diff - out

mkdir -p farm/inbox
cat > farm/farm.json <<'END'
{"cell_meters": 1, "fields": [{"name": "home", "boundary": [
  {"lat": 0, "lon": 0}, {"lat": 0.0009, "lon": 0},
  {"lat": 0.0009, "lon": 0.0009}, {"lat": 0, "lon": 0.0009}]}]}
END

# pass MACHINE LON: prints a pass of the field's whole length, 10 m wide.
pass() {
  for second in 0 1 2 3 4 5 6 7 8 9; do
    printf '{"machine":"%s","time":"2027-01-01T00:00:0%sZ",' "$1" $second
    printf '"lat":0.000%s,"lon":%s,"width":10,"sections":"11"}\n' $second "$2"
  done
}

in_background farm --save-every 100ms

# An upload that's still being written is left alone, while another is drawn.
exec 3> farm/inbox/slow
pass bo 0.0004 | head -n 5 >&3
pass ann 0.0002 > farm/inbox/.new
mv farm/inbox/.new farm/inbox/quick
within 30 has_covered home 1000
test -e farm/inbox/slow

pass bo 0.0004 | tail -n 5 >&3
exec 3>&-
within 30 has_covered home 2000

if "$PROGRAM" farm --once 2> err; then echo "a second worker started"; exit 1; fi

kill -TERM $worker
exits_with 143 wait_for_worker  # This is how the shell reports SIGTERM.

# The next run remembers what was sent.
pass ann 0.0002 > farm/inbox/quick
"$PROGRAM" farm --once > out
has_covered home 2000
grep -q '"double_covered_m2": 0,' farm/maps/home.json

# A run that has to leave an upload says so.
exec 3> farm/inbox/slow
pass cy 0.0006 >&3
exits_with 3 "$PROGRAM" farm --once > out 2> err
grep -q 'left in the inbox: "farm/inbox/slow"' err

# So does one that finds anything but a plain file, even a link that leads out of the folder.
exec 3>&-
mkdir farm/inbox/monday
mkfifo farm/inbox/pipe
ln -s ../../out farm/inbox/link
exits_with 3 "$PROGRAM" farm --once > out 2> err
for name in monday pipe link; do
  test "$(grep -c "left in the inbox: \"farm/inbox/$name\"" err)" = 1
done

# A worker stops if another job's folder is put in place of its own, by renaming or by a link.
rm -r farm/inbox farm/accepted farm/maps
mv farm blank
for way in rename link; do
  for job in first next; do cp -r blank $job; "$PROGRAM" $job --once > out; done
  if [ $way = link ]; then ln -s first farm; else mv first farm; fi
  pass ann 0.0002 > farm/inbox/ann
  pass bo 0.0002 > next/inbox/bo

  in_background farm --save-every 100ms 2> err
  within 30 has_covered home 1000
  if [ $way = link ]; then ln -sfn next farm; else mv farm first; mv next farm; fi
  within 30 grep -q 'folder was replaced' err
  exits_with 1 wait_for_worker
  test -e farm/inbox/bo
  has_covered home 0

  "$PROGRAM" farm --once > out
  has_covered home 1000
  grep -q '"double_covered_m2": 0,' farm/maps/home.json
  rm -rf farm first next
done
