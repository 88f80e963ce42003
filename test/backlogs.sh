#!/bin/sh
# Runs many small uploads beside a long stop through the built program, $PROGRAM. It runs in an
# empty folder.
set -eu
. "$(dirname "$0")/helpers.sh"

# Each run needs a few seconds of the processor's time.
ulimit -t 20

has_right_maps() { diff -r -q right/maps farm/maps > /dev/null 2>&1; }

# try_late LINES: the file `early` is accepted, and then `late` comes in uploads of this many lines.
# However they're taken in, they give the maps of `whole`, which has the same job in order.
try_late() {
  mkdir -p right/inbox farm/inbox farm/accepted uploads
  echo "{\"fields\":[$(field Home 0 864)]}" | tee right/farm.json > farm/farm.json
  mv whole right/inbox/
  mv early farm/accepted/
  "$PROGRAM" right --once > right.out

  split -a 4 -l "$1" late farm/inbox/
  for _ in once restart; do
    "$PROGRAM" farm --once > out
    has_right_maps
    rm -r farm/maps
  done

  find farm/accepted -type f ! -name early -delete
  split -a 4 -l "$1" late uploads/
  start_worker
  arrive uploads
  within 120 has_right_maps
  kill_worker
  rm -r right farm
}

# Ann's twelve parked hours are accepted, and then her earlier eight hours come as 5,760 uploads.
reports ann 29400 72600 1 0 'place(-50, -50)' > early
reports ann 0 28800 1 1 'sowing(s)' > late
cat late early > whole
try_late 5
grep -q '^Home: 34.41 ha of 34.56 ha covered' right.out

# As many corrections move a pass with an eight-hour stop by 4 m, at ten reports a second.
north='s < 50 ? s : s < 28750 ? 50 : s - 28700'
reports ann 0 28800 10 1 "place(50, $north)" > early
reports ann 0 28800 10 1 "place(54, $north)" > whole
sed 's/}$/,"correction":true}/' whole > late
try_late 50
