#!/bin/sh
# Runs the built program, $PROGRAM, and checks the spec's rules on the file that it writes.
set -eu

# Usage: fly FROM TO DURATION SPEED ACCEL DRIFT, where DRIFT is one number, halved for x and y.
fly() {
  "$PROGRAM" --from "$1" --to "$2" --duration "$3" --speed "$4" --accel "$5" --drift "$6" \
    --csv cue.csv --svg cue.svg

  [ "$(sed -n 2p cue.csv)" = "0,$1" ]
  [ "$(tail -n 1 cue.csv)" = "$3,$2" ]
  [ "$(tail -n 1 cue.svg)" = "</svg>" ]
  awk -F, -v speed="$4" -v accel="$5" -v from="$1" -v to="$2" -v drift="$6" '
    BEGIN {
      split("frame," from, start)
      split("frame," to, end)
      for (axis = 2; axis <= 4; axis++) {
        room = axis == 4 ? drift : int(drift / 2)
        low[axis] = (start[axis] < end[axis] ? start[axis] : end[axis]) - room
        high[axis] = (start[axis] > end[axis] ? start[axis] : end[axis]) + room
      }
    }
    function check(axis, step) {
      if (step > speed || -step > speed || step - last[axis] > accel || last[axis] - step > accel) {
        print "over a limit at line " NR
        exit 1
      }
      last[axis] = step
    }
    NR > 1 && $1 != NR - 2 { print "a frame is missing at line " NR; exit 1 }
    NR > 1 {
      for (axis = 2; axis <= 4; axis++) {
        if ($axis < low[axis] || $axis > high[axis]) { print "past the drift at line " NR; exit 1 }
      }
    }
    NR > 2 { for (axis = 2; axis <= 4; axis++) check(axis, $axis - at[axis]) }
    { for (axis = 2; axis <= 4; axis++) at[axis] = $axis }
    END { for (axis = 2; axis <= 4; axis++) check(axis, 0) }
  ' cue.csv
}

# A refusal writes nothing, and the duration that it names works.
code=0
"$PROGRAM" --from -3000,0,6000 --to 3000,1500,4500 --duration 100 --speed 14 --accel 3 --drift 250 \
  --csv cue.csv --svg cue.svg 2> refusal || code=$?
[ "$code" = 1 ]
[ "$(ls)" = refusal ]
fly -3000,0,6000 3000,1500,4500 "$(sed 's/.*--duration //' refusal)" 14 3 250

# The positions can't replace the picture through a link to a file that isn't there yet.
ln -s new.svg link.csv
code=0
"$PROGRAM" --from 0,0,0 --to 5,0,0 --duration 5 --speed 3 --accel 1 --drift 0 \
  --csv link.csv --svg new.svg 2> refusal || code=$?
[ "$code" = 2 ]
[ "$(tail -n 1 new.svg)" = "</svg>" ]

# The largest numbers, and then eleven hours at 25 frames a second.
billion=1000000000
fly "-$billion,$billion,0" "$billion,-$billion,0" 2 $billion $billion $billion
fly "-$billion,$billion,0" "$billion,-$billion,0" 90000 $billion 1 $billion
fly 0,0,6000 9000,-2000,4000 1000000 8 1 300

# The longest cue that's allowed. Reading its rows back would take a minute, so this checks its ends.
"$PROGRAM" --from 0,0,6000 --to 9000,-2000,4000 --duration 10000000 --speed 40 --accel 3 \
  --drift 250 --svg cue.svg | tail -n 1 > last_row
[ "$(cat last_row)" = 10000000,9000,-2000,4000 ]
[ "$(tail -n 1 cue.svg)" = "</svg>" ]
