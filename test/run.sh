#!/bin/sh
# Tests the built program, $PROGRAM, with real files. It runs in an empty folder.
set -eu

mkdir -p farm/inbox
cat > farm/farm.json <<'END'
{"cell_meters": 1, "fields": [{"name": "home", "boundary": [
  {"lat": 0, "lon": 0}, {"lat": 0.0009, "lon": 0},
  {"lat": 0.0009, "lon": 0.0009}, {"lat": 0, "lon": 0.0009}]}]}
END

# pass MACHINE LON: prints a pass of the field's whole length, 10 m wide.
pass() {
  for second in 0 1 2 3 4 5 6 7 8 9; do
    printf '{"machine":"%s","time":"2027-01-01T00:00:0%sZ",' "$1" $second
    printf '"lat":0.000%s,"lon":%s,"width":10,"sections":"11"}\n' $second "$2"
  done
}

pass ann 0.0002 > farm/inbox/a
"$PROGRAM" farm --once
grep -q '"covered_m2": 1000,' farm/maps/home.json
