#!/bin/sh
# Sends $PROGRAM's positions and picture to real pipes and redirections, which a fake can't show.
set -eu

hop() { "$PROGRAM" --from 0,0,0 --to 5,0,0 --duration 5 --speed 3 --accel 1 --drift 0 "$@"; }
hop --csv right.csv --svg right.svg

# The positions can go down a pipe, as with --csv >(upload), while the picture is saved.
hop --csv /dev/fd/3 --svg cue.svg 3>&1 | cat > piped.csv
cmp piped.csv right.csv
cmp cue.svg right.svg
