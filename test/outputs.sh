#!/bin/sh
# Sends $PROGRAM's positions and picture to real pipes and redirections, which a fake can't show.
set -eu

hop() { "$PROGRAM" --from 0,0,0 --to 5,0,0 --duration 5 --speed 3 --accel 1 --drift 0 "$@"; }
hop --csv right.csv --svg right.svg

# The positions can go down a pipe, as with --csv >(upload), while the picture is saved.
hop --csv /dev/fd/3 --svg cue.svg 3>&1 | cat > piped.csv
cmp piped.csv right.csv
cmp cue.svg right.svg

# The picture can't replace the file that the positions are being printed to.
code=0
hop --svg cue > cue 2> refusal || code=$?
[ "$code" = 2 ] || { echo "--svg cue > cue exited with $code"; exit 1; }
[ ! -s cue ]
grep -q '^cloud-drift: --svg is where the positions are printed, so give them a --csv' refusal

# Usage: via KIND FORMAT DESCRIPTOR COMMAND..., which adds an option that leads to got.FORMAT.
# It runs in a subshell, so that one can be inside another.
via() (
  kind=$1 format=$2 descriptor=$3
  shift 3
  got=got.$format
  case $kind in
    new_file) "$@" "--$format" "$got" ;;
    old_file) echo old > "$got" && "$@" "--$format" "$got" ;;
    link) ln -sf "$got" "link.$format" && "$@" "--$format" "link.$format" ;;
    open_file) eval '"$@" "--$format" "/dev/fd/$descriptor"' "$descriptor> $got" ;;
    pipe) eval '"$@" "--$format" "/dev/fd/$descriptor"' "$descriptor>&1" | cat > "$got" ;;
    printed_to_file) "$@" > "$got" ;;
    printed_to_pipe) "$@" | cat > "$got" ;;
  esac
)

# Sent to two places of any kinds, each output arrives whole, with nothing else.
hop_noting_code() { hop "$@" && echo 0 > code || echo $? > code; }
kinds="new_file old_file link open_file pipe"
for csv in $kinds printed_to_file printed_to_pipe; do
  for svg in $kinds; do
    rm -f got.csv got.svg code
    via "$svg" svg 4 via "$csv" csv 3 hop_noting_code
    if ! { [ "$(cat code)" = 0 ] && cmp got.csv right.csv && cmp got.svg right.svg; }; then
      echo "the positions by $csv and the picture by $svg didn't both arrive"
      exit 1
    fi
  done
done

# Sent to one place, by any two of its names, they're refused and nothing arrives.
ln -s /dev/stdout stdout_link
ln -s got got_link
for kind in file pipe; do
  names="/dev/stdout /dev/fd/1 /dev/fd/3 stdout_link"
  if [ $kind = file ]; then names="$names got ./got got_link"; fi
  for csv in "" $names; do
    for svg in $names; do
      rm -f got code
      set -- hop_noting_code ${csv:+--csv "$csv"} --svg "$svg"
      if [ $kind = file ]; then "$@" > got 3>&1; else "$@" 3>&1 | cat > got; fi 2> refusal
      if [ "$(cat code)" != 2 ] || [ -s got ]; then
        echo "the positions by ${csv:-printing} and the picture by $svg shared a $kind"
        exit 1
      fi
    done
  done
done

# Where the positions can't be saved on a real disk, no picture is saved or sent either.
mkdir folder
ln -s missing/cue.csv broken_link
ln -s loop loop
echo old > old.svg
for csv in missing/cue.csv folder new_folder/ broken_link loop "$(printf %0300d 0)"; do
  for svg in new.svg old.svg /dev/stdout; do
    hop_noting_code --csv "$csv" --svg $svg > printed 2> refusal
    if [ "$(cat code)" != 3 ] || [ -e new.svg ] || [ "$(cat old.svg)" != old ] || [ -s printed ]; then
      echo "the picture went to $svg, though the positions couldn't go to $csv"
      exit 1
    fi
  done
done

# Each named pipe is opened just once, and the picture's first, so one reader can take them in turn.
mkfifo csv_pipe svg_pipe
timeout 20 cat svg_pipe csv_pipe > both &
timeout 20 "$PROGRAM" --from 0,0,0 --to 5,0,0 --duration 5 --speed 3 --accel 1 --drift 0 \
  --csv csv_pipe --svg svg_pipe
wait $!
cat right.svg right.csv | cmp - both

# Throwing both away loses nothing that was wanted.
hop --svg /dev/null > /dev/null

# The positions can be printed to a file that the program can't look up. This one is too deep.
mkdir deep
(
  top=$PWD name=$(printf %0200d 0)
  cd deep
  for _ in $(seq 25); do mkdir "$name" && cd -P "$name"; done 2> /dev/null
  exec 3> got.csv 4< got.csv
  cd "$top"
  hop --svg got.svg >&3 2> warning
  cmp - right.csv <&4
)
rm -r deep
