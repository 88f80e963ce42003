#!/bin/sh
# Tests the built program, $PROGRAM, with real files and signals. It runs in an empty folder.
set -eu

# wait_for TEST...: waits up to thirty seconds for the test to pass.
wait_for() {
  for _ in $(seq 300); do
    if "$@"; then return; fi
    sleep 0.1
  done
  echo "still not true: $*"
  exit 1
}

sh "$(dirname "$0")/../demo/setup.sh" demo
"$PROGRAM" demo --once > out
echo 'Long Acre: 3.46 ha of 3.54 ha covered, 894 m² of it twice or more, 276 m² in missed strips' | diff - out

mkdir -p farm/inbox
cat > farm/farm.json <<'END'
{"cell_meters": 1, "fields": [{"name": "home", "boundary": [
  {"lat": 0, "lon": 0}, {"lat": 0.0009, "lon": 0},
  {"lat": 0.0009, "lon": 0.0009}, {"lat": 0, "lon": 0.0009}]}]}
END

# pass MACHINE LON: prints a pass of the field's whole length, 10 m wide.
pass() {
  for second in 0 1 2 3 4 5 6 7 8 9; do
    printf '{"machine":"%s","time":"2027-01-01T00:00:0%sZ",' "$1" $second
    printf '"lat":0.000%s,"lon":%s,"width":10,"sections":"11"}\n' $second "$2"
  done
}

has_covered() { grep -qs "\"covered_m2\": $1," farm/maps/home.json; }

"$PROGRAM" farm --save-every 100ms > out &
worker=$!
trap 'kill $worker 2> /dev/null || true' EXIT

# An upload that's still being written is left alone, while another is drawn.
exec 3> farm/inbox/slow
pass bo 0.0004 | head -n 5 >&3
pass ann 0.0002 > farm/inbox/.new
mv farm/inbox/.new farm/inbox/quick
wait_for has_covered 1000
test -e farm/inbox/slow

pass bo 0.0004 | tail -n 5 >&3
exec 3>&-
wait_for has_covered 2000

if "$PROGRAM" farm --once 2> err; then echo "a second worker started"; exit 1; fi

kill -TERM $worker
status=0
wait $worker || status=$?
trap - EXIT
test $status = 143  # This is how the shell reports SIGTERM.

# The next run remembers what was sent.
pass ann 0.0002 > farm/inbox/quick
"$PROGRAM" farm --once > out
has_covered 2000
grep -q '"double_covered_m2": 0,' farm/maps/home.json

# A run that has to leave an upload says so.
exec 3> farm/inbox/slow
pass cy 0.0006 >&3
status=0
"$PROGRAM" farm --once > out 2> err || status=$?
test $status = 3
grep -q 'left in the inbox: "farm/inbox/slow"' err

# So does one that finds anything but a plain file, even a link that leads out of the folder.
exec 3>&-
mkdir farm/inbox/monday
mkfifo farm/inbox/pipe
ln -s ../../out farm/inbox/link
status=0
"$PROGRAM" farm --once > out 2> err || status=$?
test $status = 3
for name in monday pipe link; do
  test "$(grep -c "left in the inbox: \"farm/inbox/$name\"" err)" = 1
done

# A worker stops if another job's folder is put in place of its own, by renaming or by a link.
rm -r farm/inbox farm/accepted farm/maps
mv farm blank
for way in rename link; do
  for job in first next; do cp -r blank $job; "$PROGRAM" $job --once > out; done
  if [ $way = link ]; then ln -s first farm; else mv first farm; fi
  pass ann 0.0002 > farm/inbox/ann
  pass bo 0.0002 > next/inbox/bo

  "$PROGRAM" farm --save-every 100ms > out 2> err &
  worker=$!
  trap 'kill $worker 2> /dev/null || true' EXIT
  wait_for has_covered 1000
  if [ $way = link ]; then ln -sfn next farm; else mv farm first; mv next farm; fi
  wait_for grep -q 'folder was replaced' err
  status=0
  wait $worker || status=$?
  trap - EXIT
  test $status = 1
  test -e farm/inbox/bo
  has_covered 0

  "$PROGRAM" farm --once > out
  has_covered 1000
  grep -q '"double_covered_m2": 0,' farm/maps/home.json
  rm -rf farm first next
done
