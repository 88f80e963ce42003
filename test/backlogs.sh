#!/bin/sh
# Runs many small uploads beside a long stop through the built program, $PROGRAM. It runs in an
# empty folder.
set -eu
. "$(dirname "$0")/helpers.sh"

mkdir -p farm/inbox farm/accepted
echo "{\"fields\":[$(field Home 0 864)]}" > farm/farm.json

# Ann's twelve parked hours are accepted, and then her earlier eight hours come as 5,760 uploads.
# That needs a second or two of the processor's time.
reports ann 29400 72600 1 0 'place(-50, -50)' > farm/accepted/parked
reports ann 0 28800 1 1 'sowing(s)' | split -a 4 -l 5 - farm/inbox/
(ulimit -t 20 && "$PROGRAM" farm --once > out)
grep -q '^Home: 34.41 ha of 34.56 ha covered' out
