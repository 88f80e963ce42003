#!/bin/sh
# setup.sh FOLDER: makes a farm with one field, and a morning's uploads from two neighbors.
set -eu
mkdir -p "$1/inbox"

FOLDER=$1 LC_ALL=C awk '
  # The field is turned by 15 degrees. x runs across the passes and y along them, in meters.
  function place(x, y) {
    return sprintf("\"lat\":%.8f,\"lon\":%.8f",
      52.5 + (y * 0.9659 - x * 0.2588) / 111277, 5.6 + (x * 0.9659 + y * 0.2588) / 67911)
  }

  function corner(x, y) { return "{" place(x, y) "}" }

  function report(machine, width, x, y, sections,    line) {
    second++
    line = sprintf("{\"machine\":\"%s\",\"time\":\"2026-10-05T%02d:%02d:%02dZ\",%s,\"width\":%d,\"sections\":\"%s\"}",
      machine, 7 + int(second / 3600), int(second / 60) % 60, second % 60, place(x, y), width, sections)
    print line > (inbox machine "-" int(second / 600) ".jsonl")
    if (second < 900) print line > (inbox machine "-resent.jsonl")
  }

  # Sections lift on the headlands and over the pond.
  function lowered(x, y, is_going_north, width,    at, across, digits) {
    for (at = 0; at < 4; at++) {
      across = x + (is_going_north ? 1 : -1) * (at - 1.5) * width / 4
      digits = digits (y < 0 || y > 150 || (across > 174 && across < 198 && y > 90 && y < 114) ? 0 : 1)
    }
    return digits
  }

  function sow(machine, width, first_x, direction, passes,    pass, step, x, y, ahead, sections) {
    second = 0
    for (pass = 0; pass < passes; pass++) {
      for (step = -3; step <= 53; step++) {
        y = pass % 2 ? 150 - step * 3 : step * 3
        ahead = pass % 2 ? -1.5 : 1.5
        x = first_x + direction * pass * width
        if (machine == "ann" && pass == 6) x += 1.8 * sin(y / 150 * 3.1416)  # She drifts.
        sections = lowered(x, y + ahead, pass % 2 == 0, width)
        if (machine == "ann" && pass == 14 && y > 30 && y < 100) sections = "1011"  # One jams.
        if (machine == "bo" && pass == 7 && y > 20 && y < 62) { second++; continue }  # No signal.
        report(machine, width, x, y, sections)
      }
      second += 20
    }
  }

  BEGIN {
    inbox = ENVIRON["FOLDER"] "/inbox/"
    printf "{\n  \"cell_meters\": 0.25,\n  \"fields\": [{\n    \"name\": \"Long Acre\",\n" \
      "    \"boundary\": [%s, %s, %s, %s],\n    \"obstacles\": [[%s, %s, %s, %s]]\n  }]\n}\n",
      corner(0, 0), corner(0, 150), corner(240, 150), corner(240, 0),
      corner(174, 90), corner(174, 114), corner(198, 114), corner(198, 90) > (ENVIRON["FOLDER"] "/farm.json")
    sow("ann", 6, 3, 1, 20)
    sow("bo", 12, 234, -1, 10)
    second = 5000
    for (y = 0; y <= 150; y += 3) report("bo", 12, 116, y, y < 60 ? "1111" : "0000")  # To be sure.
  }
'
