#!/bin/sh
# Sends live uploads to the built program, $PROGRAM, while it has slow backlogs to draw. It runs in
# an empty folder.
set -eu
. "$(dirname "$0")/helpers.sh"

# A live upload should take about ten seconds at most. This leaves room for a busy machine.
patience=20

# send_live MACHINE EAST: sends its last five seconds, in which it sowed 48 m².
send_live() {
  now=$(date +%s)
  for second in 0 1 2 3 4; do
    reports "$1" 0 1 1 1 "place($2, $second * 2)" |
      sed "s/2026[^Z]*/$(date -u -d @$((now - 5 + second)) +%FT%T)/"
  done > farm/inbox/.live
  mv farm/inbox/.live "farm/inbox/$1-live"
}

# Ann's backlog arrives, and then 40,320 uploads of Bo's. Zoe doesn't have to wait for them, and nor
# do Ann's own live positions.
try_backlog() {
  reports bo 86400 288000 1 1 'sowing(s % 28800)' | split -a 4 -l 5 - bo/bo-
  start_worker
  arrive ann
  sleep 3
  arrive bo
  send_live ann -160
  send_live zoe -180
  within $patience has_covered Far 96
  kill_worker
  find farm/inbox farm/accepted -type f ! -name parked -delete
}

mkdir -p farm/inbox farm/accepted ann bo
fields="\"fields\":[$(field Home 0 864),$(field Far -200 -150)]"
echo "{$fields}" > farm/farm.json

# Each backlog is slow to draw in its own way. These are eight hours from before a parked weekend.
reports ann 29400 245400 10 0 'place(-50, -50)' > farm/accepted/parked
reports ann 0 28800 10 1 'sowing(s)' | split -a 4 -l 50 - ann/ann-
try_backlog

# This moves a day of that weekend's stop, newest first.
head -n 864000 farm/accepted/parked | tac | sed 's/"lon":-/"lon":/; s/}$/,"correction":true}/' > ann/moved
try_backlog

# Each of these 200,000 strips covers 16 million cells. Drawing them all takes minutes.
rm farm/accepted/parked
echo "{\"cell_meters\":0.1,\"max_speed_kmh\":300,$fields}" > farm/farm.json
reports ann 0 2000000 0.1 1 'place(tick % 2 * 800, 200)' | sed 's/"width":6/"width":200/' > ann/wide
try_backlog
