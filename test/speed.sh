#!/usr/bin/env bash
# Times the built program, $PROGRAM, on batches that gather many attempts. It compares processor
# times with each other, so the speed and the load of the machine matter little.
set -eu
export LC_ALL=C

# Takes a scenario with ' / ' between its lines and a number of inputs, and prints the milliseconds
# that it took. The run's summary is left in the file summary.
cost() {
  { echo "${1// \/ /$'\n'}"; seq -f 'input %g' "$2"; } > scenario
  local TIMEFORMAT='%3U %3S'
  { time "$PROGRAM" scenario | tail -n 2 > summary; } 2> times
  grep -q 'packets sent' summary || { echo "$1: it didn't finish: $(cat times)" >&2; return 1; }
  awk '{ printf "%d\n", ($1 + $2) * 1000 }' times
}

# Takes a limit in milliseconds, and then what cost takes.
expect_within() {
  spent=$(cost "$2" "$3")
  [ "$spent" -le "$1" ] || { echo "$2: took $spent ms, and the limit was $1"; exit 1; }
}

expect_summary() {
  grep -qxF "$1" summary || { echo "expected '$1', but got: $(cat summary)"; exit 1; }
}

# This batch never fills, so it makes more replays than any below, and no joined message is drawn.
unfilled=$(cost 'timeout 400 / spacing 1000 / retries 1000 / stage batch join 301' 300)
expect_summary '0 of 300 inputs acknowledged, 300,000 replays, 0 outputs, 300 set aside'

expect_within $((3 * unfilled)) 'timeout 60 / retries 1000 / stage a join 1000 wait 50000' 50
expect_summary '50 of 50 inputs acknowledged, 41,633 replays, 1 output'
expect_within $((6 * unfilled)) \
  'timeout 400 / spacing 1000 / retries 1000 / stage batch join 300' 300
expect_summary '300 of 300 inputs acknowledged, 112,050 replays, 1 output'
expect_within $((12 * unfilled)) \
  'timeout 600 / spacing 1000 / retries 1000 / stage batch join 500' 500
expect_summary '500 of 500 inputs acknowledged, 207,750 replays, 1 output'

# Eight times the attempts should take about eight times as long. Work on all of a message's
# attempts, done for each of them, would make that 64. These runs are short enough for a burst of
# load to upset them, so the best of three counts.
expect_steady_growth() {
  for _ in 1 2 3; do
    small=$(cost "timeout 60 / retries 125 / stage a join 1000 wait 7500 $1" 30)
    large=$(cost "timeout 60 / retries 1000 / stage a join 1000 wait 60000 $1" 30)
    [ "$large" -gt $((24 * small)) ] || return 0
  done
  echo "a batch $1: eight times the attempts took $large ms, against $small"
  exit 1
}

# Every kind of stage follows the batch, and so handles messages that have all of its attempts.
expect_steady_growth '-> output'
expect_steady_growth '/ stage b fail +'
expect_steady_growth '/ stage b fail + first 1 / stage c unique'
expect_steady_growth '/ stage b split 7 / stage c join 2 wait 5'
expect_steady_growth '-> b b / stage b unique / stage c join 2 wait 5'
