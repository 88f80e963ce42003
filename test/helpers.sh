# What the scripts about backlogs share. Places are in meters east and north of 0°, 0°.
export LC_ALL=C

places='
  function place(x, y) { return sprintf("\"lat\":%.9f,\"lon\":%.9f", y / 110574.276, x / 111319.491) }
  function corner(x, y) { return "{" place(x, y) "}" }

  # Where a machine is after this many seconds, going up and down in passes of 400 m, 6 m apart.
  function sowing(s) { return place(3 + int(s / 200) * 6, 2 * (s % 400 < 200 ? s % 200 : 200 - s % 200)) }
'

# field NAME WEST EAST: prints a field for farm.json, which runs 400 m to the north.
field() {
  awk -v name="$1" -v west="$2" -v east="$3" "$places"'BEGIN {
    printf "{\"name\":\"%s\",\"boundary\":[%s,%s,%s,%s]}", name,
      corner(west, 0), corner(west, 399.99), corner(east - 0.01, 399.99), corner(east - 0.01, 0)
  }'
}

# reports MACHINE FROM TO RATE SECTIONS PLACE: prints RATE positions a second, of a 6 m drill. The
# times are in seconds from 1 October 2026, and PLACE is an awk expression of the time, s.
reports() {
  awk -v machine="$1" -v from="$2" -v to="$3" -v rate="$4" -v sections="$5" "$places"'BEGIN {
    for (tick = from * rate; tick < to * rate; tick++) {
      s = tick / rate
      printf "{\"machine\":\"%s\",\"time\":\"2026-10-%02dT%02d:%02d:%04.1fZ\",%s,\"width\":6,\"sections\":\"%s\"}\n",
        machine, 1 + s / 86400, s / 3600 % 24, s / 60 % 60, s % 60, '"$6"', sections
    }
  }'
}

# arrive FOLDER: moves its uploads to the inbox.
arrive() { (cd "$1" && ls | xargs mv -t ../farm/inbox); }

# has_covered FIELD AREA
has_covered() { grep -qs "\"covered_m2\": $2," "farm/maps/$1.json"; }

# within SECONDS TEST...: waits for the test to pass.
within() {
  deadline=$(($(date +%s) + $1))
  shift
  until "$@"; do
    if [ "$(date +%s)" -gt $deadline ]; then echo "still not true: $*"; exit 1; fi
    sleep 0.1
  done
}

# Starts a worker on farm/, and waits for its first save.
start_worker() {
  rm -rf farm/maps
  "$PROGRAM" farm --save-every 1s > out &
  worker=$!
  trap 'kill -KILL $worker 2> /dev/null || true' EXIT
  within 60 test -e farm/maps/Home.json
}

kill_worker() {
  kill -KILL $worker
  wait $worker 2> /dev/null || true
  trap - EXIT
}
