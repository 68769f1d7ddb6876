#!/bin/sh
# Runs scenes through $PROGRAM: the largest ones, and those that need real links and pipes.
set -eu

sheet() { printf '%s\n' cue,duration,x,y,z,end "$@" > scene.csv; }

# Usage: fly FROM SPEED ACCEL DRIFT, where DRIFT is for every axis of a cue that has none of its own.
# Checks the rules on each frame.
fly() {
  "$PROGRAM" --scene scene.csv --from "$1" --speed "$2" --accel "$3" --drift "$4,$4,$4" \
    --csv out.csv --svg out.svg 2> lost

  [ "$(sed -n 2p out.csv)" = "0,$1" ]
  [ "$(tail -n 1 out.svg)" = "</svg>" ]
  [ "$(grep -c 'of the drift' out.svg)" = "$(grep -c '' lost)" ]
  awk -F, -v from="$1" -v speed="$2" -v accel="$3" -v usual="$4" '
    function refuse(why) { print why " at frame " $1; failed = 1; exit 1 }
    function beyond(size, limit) { return size > limit || -size > limit }
    BEGIN { split(from, start); for (axis = 1; axis <= 3; axis++) end[0, axis] = at[axis] = start[axis] }
    FNR == 1 { cue = 1; next }
    NR == FNR {
      cues++; last[cues] = last[cues - 1] + $2; lands[cues] = $6 == "land"
      has_own = split($7, own, " ")
      for (axis = 1; axis <= 3; axis++) {
        end[cues, axis] = $(axis + 2); drifts[cues, axis] = has_own ? own[axis] : usual
      }
      next
    }
    {
      if ($1 != FNR - 2) refuse("a frame is missing")
      if ($1 > last[cue]) cue++
      for (axis = 1; axis <= 3; axis++) {
        here = $(axis + 1); a = end[cue - 1, axis]; b = end[cue, axis]; step = here - at[axis]
        drift = drifts[cue, axis]
        if (beyond(step, speed) || beyond(step - before[axis], accel)) refuse("over a limit")
        if (beyond(here - (a + b) / 2, (a < b ? b - a : a - b) / 2 + drift)) refuse("past the drift")
        if ($1 == last[cue] && beyond(here - b, lands[cue] ? 0 : drift)) refuse("off its end")
        if (lands[cue - 1] && $1 == last[cue - 1] + 1 && here != a) refuse("off its landing")
        at[axis] = here; before[axis] = step
      }
    }
    END {
      if (failed) exit 1
      if ($1 != last[cues]) refuse("the table ends")
      for (axis = 1; axis <= 3; axis++) if (beyond(before[axis], accel)) refuse("still moving")
    }
  ' scene.csv out.csv
}

# The largest numbers.
billion=1000000000
sheet "a,2,$billion,-$billion,0,float" "b,3,-$billion,$billion,0,float" "c,400,0,0,0,land"
fly "-$billion,$billion,0" $billion $billion $billion
sheet "a,89442,$billion,-$billion,0,float" "b,1,$billion,-$billion,0,float" "c,70000,0,0,0,land"
fly "-$billion,$billion,0" $billion 1 $billion

# Twenty thousand cues in one stretch, each with a little more time than the one before.
awk 'BEGIN {
  print "cue,duration,x,y,z,end"
  for (n = 1; n <= 20000; n++) print n "," 16 + int(n / 400) "," n % 2 * 60 ",0," n * 50 ",float"
  print "out,300,0,0,1000000,land"
}' > scene.csv
fly 0,0,0 8 1 300

# The largest drifts beside the smallest.
printf '%s\n' cue,duration,x,y,z,end,drift "a,400,$billion,-$billion,0,float,$billion $billion 0" \
  "b,3,-$billion,$billion,0,float,0 1 $billion" "c,400,-$billion,$billion,0,float," \
  "d,400,0,0,0,land,$billion 0 1" > scene.csv
fly "-$billion,$billion,0" $billion $billion 2

# Twenty thousand cues in one stretch, each with a little more drift than the one before. With a
# layer for each, this would take minutes.
awk 'BEGIN {
  print "cue,duration,x,y,z,end,drift"
  for (n = 1; n <= 20000; n++) print n ",12,0,0,0,float," n " " 20000 - n " " 900000 + n
  print "out,300,0,0,0,land,"
}' > scene.csv
fly 0,0,0 $billion $billion 0
[ ! -s lost ]

# No name for the sheet lets an output replace it.
hop() { "$PROGRAM" --from 0,0,0 --speed 3 --accel 1 --drift 0 "$@"; }
sheet hop,5,5,0,0,land
cp scene.csv kept.csv
ln -s scene.csv soft.csv
ln scene.csv hard.csv
for read in scene.csv soft.csv /dev/stdin; do
  for output in "--csv soft.csv" "--csv hard.csv" "--svg soft.csv" "--svg $PWD/scene.csv" ""; do
    code=0
    hop --scene $read $output < scene.csv >> scene.csv 2> refusal || code=$?
    [ "$code" = 2 ] || { echo "--scene $read $output exited with $code"; exit 1; }
    cmp scene.csv kept.csv
    named=${output%% *}
    grep -qxF "cloud-drift: ${named:-standard output} is the cue sheet (see --help)" refusal
  done
done

# The sheet can come down a pipe, but can't be a folder.
hop --to 5,0,0 --duration 5 > alone.csv
cat scene.csv | hop --scene /dev/stdin | cmp - alone.csv
code=0
hop --scene . 2> refusal || code=$?
[ "$code" = 3 ]
