# What the scripts share. Places are in meters east and north of 0°, 0°, and times are in seconds
# from 1 October 2026.
export LC_ALL=C

awk_functions='
  function place(x, y) { return sprintf("\"lat\":%.9f,\"lon\":%.9f", y / 110574.276, x / 111319.491) }
  function corner(x, y) { return "{" place(x, y) "}" }

  # A field for farm.json.
  function field(name, west, south, east, north) {
    return sprintf("{\"name\":\"%s\",\"boundary\":[%s,%s,%s,%s]}", name,
      corner(west, south), corner(west, north), corner(east, north), corner(east, south))
  }

  # A line of an upload.
  function report(machine, s, where, width, sections) {
    return sprintf("{\"machine\":\"%s\",\"time\":\"2026-10-%02dT%02d:%02d:%04.1fZ\",%s,\"width\":%d,\"sections\":\"%s\"}",
      machine, 1 + s / 86400, s / 3600 % 24, s / 60 % 60, s % 60, where, width, sections)
  }

  # Where a machine is after this many seconds, going up and down in passes of 400 m, 6 m apart.
  function sowing(s) { return place(3 + int(s / 200) * 6, 2 * (s % 400 < 200 ? s % 200 : 200 - s % 200)) }
'

# field NAME WEST EAST: prints a field for farm.json, which runs 400 m to the north.
field() {
  awk -v name="$1" -v west="$2" -v east="$3" "$awk_functions"'BEGIN {
    print field(name, west, 0, east - 0.01, 399.99)
  }'
}

# reports MACHINE FROM TO RATE SECTIONS PLACE: prints RATE positions a second, of a 6 m drill. PLACE
# is an awk expression of the time, s.
reports() {
  awk -v machine="$1" -v from="$2" -v to="$3" -v rate="$4" -v sections="$5" "$awk_functions"'BEGIN {
    for (tick = from * rate; tick < to * rate; tick++) {
      s = tick / rate
      print report(machine, s, '"$6"', 6, sections)
    }
  }'
}

# arrive FOLDER: moves its uploads to the inbox.
arrive() { (cd "$1" && ls | xargs mv -t ../farm/inbox); }

# has_covered FIELD AREA
has_covered() { grep -qs "\"covered_m2\": $2," "farm/maps/$1.json"; }

# within SECONDS TEST...: waits for the test to pass.
within() {
  deadline=$(($(date +%s) + $1))
  shift
  until "$@"; do
    if [ "$(date +%s)" -gt $deadline ]; then echo "still not true: $*"; exit 1; fi
    sleep 0.1
  done
}

# exits_with STATUS COMMAND...
exits_with() {
  wanted=$1 status=0
  shift
  "$@" || status=$?
  test $status = "$wanted"
}

# in_background ARGUMENT...: starts a worker, which is killed if the script ends first.
in_background() {
  "$PROGRAM" "$@" > worker.out &
  worker=$!
  trap 'kill -KILL $worker 2> /dev/null || true' EXIT
}

# Returns the worker's exit status.
wait_for_worker() {
  worker_status=0
  wait $worker || worker_status=$?
  trap - EXIT
  return $worker_status
}

# Starts a worker on farm/, and waits for its first save.
start_worker() {
  rm -rf farm/maps
  in_background farm --save-every 1s
  within 60 test -e farm/maps/Home.json
}

kill_worker() {
  kill -KILL $worker
  wait_for_worker 2> /dev/null || true
}
