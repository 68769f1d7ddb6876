# Floating Cloud Drift

Adds a gentle, never-repeating bob to a flown prop's move. It writes the position at each frame for
the console, keeps within the winches' limits, and lands exactly on the cue's end. It can also draw
the path and its speed as an SVG.

## Running it
`stet build` writes the program to tmp/main.

    tmp/main --from -3000,0,6000 --to 3000,1500,4500 --duration 750 \
      --speed 14 --accel 3 --drift 250 --seed 7 --csv cloud.csv --svg cloud.svg

Everything is in whole millimetres and frames. x is across the stage, y is upstage and z is up. Each
axis is a winch, and the limits apply to each by itself. At 25 frames a second, `--speed 14` is
350 mm/s, and `--accel 1` is 625 mm/s².

| Option | What it sets |
|-|-|
| `--from X,Y,Z`, `--to X,Y,Z` | Where the cue starts and ends. The prop is at rest at both. |
| `--duration FRAMES` | The last frame's number. The first is frame 0. |
| `--speed MM` | The most that an axis may move in one frame. |
| `--accel MM` | The most that an axis's speed may change in one frame. |
| `--drift MM` | How far the prop may bob up and down. It sways half as far. `X,Y,Z` sets each axis, so `0,0,250` suits a prop on one line, and `0` gives a plain move. |
| `--period FRAMES` | Roughly how long one bob takes. The default is 150. The bob fades in and out, and a cue needs two thirds of a period to fade in fully. |
| `--seed N` | Which motion it gets. Give each cloud in a flock its own. The default is 0. |
| `--csv PATH` | Where to save the rows of `frame,x,y,z`. Without it, they're printed. |
| `--svg PATH` | Where to save the picture. It marks each frame at 90% or more of a limit: red for speed, and amber for acceleration. |

A cue that's too brief to fade in fully is flown with less drift. If the limits leave no room for
all of the drift on an axis, it's scaled down there. Standard error gets a line for each, and the
picture shows the same lines under its heading:

    cloud-drift: the cue is too brief for all of the drift: give it 100 frames, or a shorter --period
    cloud-drift: the limits leave room for 18% of the drift on z

If the limits leave no room for the move, nothing is written:

    $ tmp/main --from 0,0,0 --to 0,0,6000 --duration 100 --speed 40 --accel 2 --drift 100
    cloud-drift: the cue is too short for these limits: the shortest that would work is --duration 169

The exit code is 1 for that, 2 for a mistake in the options, and 3 if a file can't be written.

## Two warnings for riggers
- **A move near its shortest duration can be some centimetres off the line, even with `--drift 0`.**
  That's up to 7 cm in a move of 20 m, and more in a longer one. Give a cue that passes close to
  scenery more time: with twice its shortest duration, the move stays within 2 mm of the line.
- **Cues played back to back keep to the acceleration limit only if the console plays each frame 0.**
  It repeats the last position of the cue before. If the console drops it, a prop that turns round
  there can be asked for twice the limit.

## What's proved
For every cue and seed, of the positions:
- No axis goes over the speed limit or the acceleration limit, counting the start from rest and the
  stop at the end.
- The first frame is exactly the start, and the last is exactly the end, at the duration asked for.
- No axis goes past the start or the end by more than its drift.
- A cue is refused as too short only if no whole-millimetre motion could fly it, and the refusal has
  the shortest duration that works. Wording it, and its exit code, are only tested.
- A cue is found too brief for its drift just when it has some drift and is under two thirds of a
  period, and the duration that's worked out for it is the least that isn't. Putting that on
  standard error and in the picture is only tested.

Of what's written:
- What's written and drawn is a flight of the cue in the options, so no positions or picture are
  saved or printed for a cue that's refused. Reading the options from their text is only tested.
- The CSV that's printed is exactly the heading and then each frame's position, in order. The same
  code writes the `--csv` file, but that file's contents are only tested.
- A run that plans a cue exits with 0 only after it has handed over the positions to be saved or
  printed. That they arrive is only tested.

Of the picture:
- The frames that are picked for marking are exactly those at 90% or more of a limit, in order.
- A strip makes a bar that takes in each frame that it's given to mark.
- When a chart thins a curve, it keeps a frame that's as high as each one that it drops, and one
  that's as low, from the same small group of frames.

These stop at frame numbers. Turning them into pixels and putting them in the SVG are only tested.

The proofs are about runs that finish. They don't rule out a crash, or running out of memory.

## What's only tested
- Reading the options, the messages and the exit codes.
- The saved CSV. For generated cues it's the same as the printed one, which is read back and checked
  against the rules. A script checks it at the largest numbers, and at a million frames.
- The picture. Its dots, bars, legend, paths and curves are read back by the numbers on its grids,
  for generated cues. So are the marks of cues of up to 20,000 frames, and the curves up to 50,000.
  No test opens it in a browser.
- That the move is straight, within the bounds in NOTES.md. Those come from measuring many cues.
- That the share of the drift that's reported is the most that fits, and is the share that's flown.
- That the picture has the same lines about lost drift as standard error, each on the page and in a
  clear row.
- The length and the shape of the fade, and that the bob fades in fully unless the cue is too brief.
- That five sample cues, of two periods or more or with no drift, keep their exact positions.
- That the bob is smooth, takes about a period, differs by seed on every axis and doesn't repeat
  within an hour.
- That in mid-move the bob stays within its drift of the straight move, give or take the lag in
  NOTES.md. What's proved is only that it doesn't go further than that past the ends.
- That a kill, a power cut or a failing disk leaves the old `--csv` file or the new, and never a part.
- That one output doesn't replace the other or get mixed in with it, and that both arrive, in files,
  in pipes and on standard output.
- That shaping the route and drawing never crash.

## What's checked as it runs
- Each number in the options is in its range, or the run is refused.
- No file is written but those that `--csv` and `--svg` name.
