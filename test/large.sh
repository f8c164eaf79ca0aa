#!/bin/sh
# Runs large scenarios through the built program, $PROGRAM, and compares all their final outputs.
set -eu

# Takes a scenario's name, and expects the outputs in NAME.expected, in any order.
check() {
  "$PROGRAM" "$1" > "$1.printed"
  sed -n '/^Final outputs$/,/^$/s/^  //p' "$1.printed" | sort > "$1.outputs"
  sort "$1.expected" | cmp - "$1.outputs"
  grep -q 'replayed, as' "$1.printed" || { echo "$1: nothing was replayed"; exit 1; }
}

# Each of 20,000 inputs is joined with both its neighbors, through 400 deaths on a bad network.
awk 'BEGIN {
  print "workers 8\nloss 10%\nrepeat 10%\nstage cut words\nstage pack join 2 by :\nstage loud upper"
  for (i = 0; i < 20000; i++) {
    print "input " i ":a " (i + 1) % 20000 ":b"
    print "\"" i ":A+" i ":B\"" > "ring.expected"
  }
  for (i = 0; i < 200; i++) {
    print "kill worker " i % 8 + 1 " at " i * 100 + 50
    print "kill tracker " i % 2 + 1 " at " i * 100 + 77
  }
}' > ring
check ring

# One input splits 20,000 ways, is joined and splits again, and is replayed after the join.
awk 'BEGIN {
  printf "stage cut words\nstage pack join 20000\nstage unpack split +\nkill tracker 1 at 20010\ninput"
  for (i = 0; i < 20000; i++) {
    printf " w%d", i
    print "\"w" i "\"" > "wide.expected"
  }
}' > wide
check wide

# Each of 20,000 orders is sent twice, some close together and some far apart, through 400 deaths.
awk 'BEGIN {
  print "workers 8\nloss 10%\nrepeat 10%\nstage once unique by :\nstage loud upper\nstage again unique"
  for (i = 0; i < 20000; i++) {
    print "input " i ":order\ninput " 19999 - i ":order"
    print "\"" i ":ORDER\"" > "twice.expected"
  }
  for (i = 0; i < 200; i++) {
    print "kill worker " i % 8 + 1 " at " i * 200 + 50
    print "kill tracker " i % 2 + 1 " at " i * 200 + 77
  }
}' > twice
check twice

# The most nodes, and then the worst network. Together they take minutes, since a restart is
# announced to every node, and at 99% loss each letter is sent about 10,000 times.
cat > common <<'END'
spacing 1000000000
stage pack join 9223372036854775807 wait 1000000000
input alone
kill tracker 1 at 0
END
printf 'workers 10000\ntrackers 10000\n' | cat - common > nodes
printf 'loss 99%%\nrepeat 99%%\ndelay 0..1000000000\n' | cat - common > network
for name in nodes network; do
  echo '"alone"' > "$name.expected"
  check "$name"
done

# Takes a scenario's name and a line of its summary, and expects the dead letters in NAME.expected.
check_dead_letters() {
  code=0
  "$PROGRAM" "$1" > "$1.printed" || code=$?
  [ "$code" = 4 ] || { echo "$1: expected exit code 4, but got $code"; exit 1; }
  sed -n '/^Dead letters$/,/^$/s/^  //p' "$1.printed" | cmp - "$1.expected"
  grep -qxF "$2" "$1.printed" || { echo "$1: expected the summary '$2'"; exit 1; }
}

# The most retries, with the longest waits.
cat > patient <<'END'
retries 1000
backoff 1000000000
timeout 1000000000
stage cut words
stage check fail bad
stage pack join 2 by :
input ok:1 ok:2 bad
input alone
END
printf 'input 1 "ok:1 ok:2 bad"\n  wrote "ok:1+ok:2"\ninput 2 "alone"\n' > patient.expected
check_dead_letters patient '0 of 2 inputs acknowledged, 2,000 replays, 1 output, 2 set aside'

# Every other one of 20,000 inputs is poison, and is also joined with a good one.
awk 'BEGIN {
  print "workers 8\nloss 10%\nrepeat 10%\nstage cut words\nstage check fail bad\nstage pack join 2 by :"
  for (i = 1; i < 20000; i += 2) {
    print "input " i ":a bad\ninput " i ":b"
    print "input " i " \"" i ":a bad\"\n  wrote \"" i ":a+" i ":b\"" > "poison.expected"
  }
}' > poison
check_dead_letters poison \
  '10,000 of 20,000 inputs acknowledged, 20,000 replays, 10,000 outputs, 10,000 set aside'

# Each of 10,000 poison inputs displaces a good one. They're far enough apart for each to be retried
# before the next starts, so a pair has seven messages.
awk 'BEGIN {
  print "spacing 100\nstage once unique by :\nstage check fail bad"
  for (i = 0; i < 10000; i++) {
    print "input " i ":bad\ninput " i ":good"
    print "input " 2 * i + 1 " \"" i ":bad\"" > "displaced.expected"
    print "  displaced #" 7 * i + 7 " \"" i ":good\" at once" > "displaced.expected"
  }
}' > displaced
check_dead_letters displaced \
  '10,000 of 20,000 inputs acknowledged, 20,000 replays, 0 outputs, 10,000 set aside'

# A batch of 1,000 is split and joined again, so each pair is shared by all of the inputs.
{
  printf 'stage batch join 1000\nstage unpack split +\nstage pair join 2\n'
  seq 1000 | sed 's/^/input /'
} > batch
"$PROGRAM" batch > batch.printed
[ "$(grep -cF '(shared with inputs 1-4, 6-1000)' batch.printed)" = 501 ] \
  || { echo "batch: expected input 5 to share the batch and 500 pairs with all the rest"; exit 1; }
[ "$(wc -c < batch.printed)" -lt 150000000 ] || { echo "batch: it printed too much"; exit 1; }
