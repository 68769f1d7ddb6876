# Floating Cloud Drift

Adds a gentle, never-repeating bob to a flown prop's move. It writes the position at each frame for
the console, keeps within the winches' limits, and lands exactly on the cue's end. It can fly a
whole scene from a cue sheet, and draw the path and its speed as an SVG.

## Running it
`stet build` writes the program to tmp/main.

    tmp/main --from -3000,0,6000 --to 3000,1500,4500 --duration 750 \
      --speed 14 --accel 3 --drift 250 --seed 7 --csv cloud.csv --svg cloud.svg

Everything is in whole millimetres and frames. x is across the stage, y is upstage and z is up. Each
axis is a winch, and the limits apply to each by itself. At 25 frames a second, `--speed 14` is
350 mm/s, and `--accel 1` is 625 mm/s².

| Option | What it sets |
|-|-|
| `--from X,Y,Z`, `--to X,Y,Z` | Where the cue starts and ends. The prop is at rest at both. |
| `--duration FRAMES` | The last frame's number, up to 10000000. The first is frame 0. |
| `--scene PATH` | A cue sheet to fly, in place of `--to` and `--duration`. |
| `--speed MM` | The most that an axis may move in one frame. |
| `--accel MM` | The most that an axis's speed may change in one frame. |
| `--drift MM` | How far the prop may bob up and down. It sways half as far. `X,Y,Z` sets each axis, so `0,0,250` suits a prop on one line, and `0` gives a plain move. |
| `--period FRAMES` | Roughly how long one bob takes. The default is 150. The bob fades in and out, and a cue needs two thirds of a period to fade in fully. |
| `--seed N` | Which motion it gets. Give each cloud in a flock its own. The default is 0. |
| `--csv PATH` | Where to save the rows of `frame,x,y,z`. Without it, they're printed. |
| `--svg PATH` | Where to save the picture. It marks each frame at 90% or more of a limit: red for speed, and amber for acceleration. |

A cue that's too brief to fade in fully is flown with less drift. If the limits leave no room for
all of the drift on an axis, it's scaled down there. Standard error gets a line for each, and the
picture shows the same lines under its heading:

    cloud-drift: the cue is too brief for all of the drift: give it 100 frames, or a shorter --period
    cloud-drift: the limits leave room for 18% of the drift on z

If the limits leave no room for the move, nothing is written:

    $ tmp/main --from 0,0,0 --to 0,0,6000 --duration 100 --speed 40 --accel 2 --drift 100
    cloud-drift: the cue is too short for these limits: the shortest that would work is --duration 169

The exit code is 1 for that, 2 for a mistake in the options, and 3 if a file can't be written. A
refusal names the true shortest duration, even if that's over the limit of 10000000 frames. A cue of
that length takes under 1 GB of memory. There's no limit on the number of cues. Ten million cues of
one frame take 2.5 GB, and 5.6 GB with `--svg` if each gets a line about lost drift.

If the `--csv` file can't be created, because its folder is missing, there's no permission or it's a
folder, the picture's file stays as it was. If the picture can't be saved, the old positions stay,
and none are printed. The picture is saved first, so these show too late, and leave a new picture
without its positions:
- The positions go to a pipe that's been closed or can't be opened, or to a standard output or a
  device that refuses them.
- The disk fills up or fails as they're written, or the run is killed or loses power.
- The `--csv` file is mounted by itself, so that it can't be replaced, or someone changes its folder
  or its permissions during the run.
- `--csv` and `--svg` turn out to be one new file, through a link or on a disk that ignores case.

## Flying a scene
    tmp/main --scene scene.csv --from 0,0,9000 --speed 14 --accel 3 --drift 250 --seed 7

The sheet has this heading, and then a line for each cue:

    cue,duration,x,y,z,end
    fly in,225,0,0,6000,float
    hang,750,0,0,6000,float
    fly out,1000,0,0,9000,land

Each cue goes from the position before it, or `--from`, to its own. Names are any text without a
comma, not empty and all different. Nothing is quoted. Spaces around fields, blank lines, Windows
line ends and a byte-order mark are ignored. The other options apply to the whole scene, though a
cue can have a drift of its own.

- **Time.** The output is one table, from frame 0 to the sum of the durations, which can be
  10000000 at most. Each cue after the first rests for a frame before it moves, so its shortest
  duration is one more than it would be alone.
- **`land`** puts the prop exactly on the position at the cue's last frame, and at the next. The
  last cue has to land.
- **`float`** only stops the straight move. The bob carries on through the join, so the cue ends
  within the drift of its position. Now and then an axis lands there instead, with no line, to keep
  the next cue close to its move.
- **The bob** fades in and out once in each stretch, which runs from the start or a landing to the
  next landing. Each cue gets as much of its drift as the limits leave room for, on each axis. Where
  that differs at a float, the larger eases to the smaller within a period of the join.
- **The picture** adds the joins and the names that fit to the charts, and each cue's position to
  the views. A landing is a solid line and a square, and a float is a dotted line and a diamond.

The lines about lost drift come in cue order, each with its cue's name. A stretch that's too brief
is reported under its last cue, with the duration to give that cue. Each cue that's too short gets a
line:

    cloud-drift: fly in: the limits leave room for 8% of the drift on z
    cloud-drift: fly out: the cue is too short for these limits: the shortest that would work is 170 frames

The exit code is 1 if a cue is too short. Ahead of that, it's 3 if the sheet can't be read, and 2 if
it has a mistake, which is named by its line, or has no cues, or if an output would replace it. None
of these runs writes anything.

### A drift for each cue
The sheet can have a seventh column, and then every cue has seven fields:

    cue,duration,x,y,z,end,drift
    come down,400,0,0,1200,land,
    board,250,0,0,1200,land,0
    lift,900,0,0,6000,land,0 0 40

One number means what it does for `--drift`, and three with spaces between them are x, y and z. They
may be more than `--drift`. An empty field means `--drift`, which is always required.

It's the same bob, at each cue's own size. At a float, the change of size is all in the cue that has
more. A line about the limits gives a percentage of that cue's own drift. If the cues' drifts
differ, the picture's heading says `drift by cue`.

A float on either side of a cue with no drift on any axis, such as `board`, gives the positions and
the lines that `land` would. The picture still shows it as a float. So a "too brief" line never
names a cue that has no drift. But beside a cue with only a little drift, or none on just some axes,
a short cue can still lose its bob without a line.

## Three warnings for riggers
- **A move near its shortest duration can be some centimetres off the line, even with `--drift 0`.**
  That's up to 7 cm in a move of 20 m, and more in a longer one. Give a cue that passes close to
  scenery more time: with twice its shortest duration, the move stays within 2 mm of the line. That
  holds after a float too, on each axis that has no drift. On any other, it stays within its drift,
  plus 1 mm, plus 1 mm for each frame that the winch needs to get up to speed.
- **In a chain of quicker moves that float, an axis can lag 2.5 times as far as in one cue.** That's
  for cues with under twice their shortest duration. At `--speed 40 --accel 1`, allow 103 mm on top
  of the drift, in place of 41 mm.
- **Cues played back to back keep to the acceleration limit only if the console plays each frame
  0.** It repeats the last position of the cue before. If the console drops it, a prop that turns
  round there can be asked for twice the limit. A scene has those frames in its one table.

## What's proved
These hold for every cue, scene and seed, once the options and the sheet have been read. Reading
them is only tested, and that includes adding up the durations and giving each cue its drift. So are
the wording of the messages and the exit code of a refusal. The proofs are about runs that finish,
so they don't rule out a crash, or running out of memory.

Of the positions:
- No axis goes over the speed limit or the acceleration limit, counting the start from rest, every
  join and the stop at the end.
- The first frame is exactly the start, and the last is exactly the end, at the duration asked for.
- A cue that lands is exactly on its position at its last frame, and at the next if there is one. A
  cue that floats ends within its own drift of its position. A float beside a cue with no drift is
  as exact as a landing.
- During a cue, no axis goes past that cue's start or end by more than that cue's own drift. So an
  axis that has no drift and nowhere to go is still for the whole cue, whatever the others ask for.
  How close a move stays to its straight line isn't proved.

Of cues that need more time:
- A cue by itself is refused as too short only if no whole-millimetre motion could fly it, and the
  refusal has the shortest duration that works, though that may be too long to ask for.
- A scene's refusal lists every cue that it finds too short, in order, each with a duration that's
  enough. That this is the shortest, and so that no cue of a scene is refused needlessly, is only
  tested.
- No cue's drift changes what's refused, or the durations that are given.
- A cue or a stretch is found too brief for its drift exactly when it has some drift and lasts under
  two thirds of a period, not counting an opening frame of rest. The duration that's given for its
  last cue is the least that makes it long enough. That doesn't promise each cue its full bob.
  Dividing a scene into stretches, and showing the warning, are only tested.
- The last cue of a stretch that's found too brief always has some drift.

Of what's written:
- The positions and the picture are made from the cue or the scene that was asked for. If it's
  refused, neither is saved or printed.
- The CSV that's printed is exactly the heading and then each frame's position, in order. The same
  code writes the `--csv` file, but that file's contents are only tested.
- A run that plans a cue or a scene exits with 0 only after it has handed over the positions to be
  saved or printed. That they arrive is only tested.

Of the picture, as far as choosing the frames to draw. Drawing them in the SVG is only tested.
- The frames that are picked for marking are exactly those at 90% or more of a limit.
- Each of those frames is covered by a bar in the strips under the speed chart.
- When a chart has more frames than pixels, it keeps the highest and the lowest of each group of
  neighboring frames, so no peak is left out.

## What's only tested
- Reading the options and the sheet, the messages and the exit codes.
- That a cue of a scene needs just the frames that it would alone, plus one if it isn't the first.
- The saved CSV. For generated cues it's the same as the printed one, which is read back and checked
  against the rules. Scripts check it at the largest numbers, at a million frames and at
  20,000 cues. At ten million frames, they only check the last row that's printed.
- The picture. Its dots, bars, legend, paths and curves are read back by the numbers on its grids,
  for generated cues. So are the marks of cues of up to 20,000 frames, and the curves up to 50,000.
  No test opens it in a browser.
- That the move is straight, within the bounds in NOTES.md. Those come from measuring many cues.
- That the share of the drift that's reported for a cue by itself is the most that fits, and is the
  share that's flown.
- That the picture has the same lines about lost drift as standard error, each on the page and in a
  clear row.
- The length and the shape of the fade, and that the bob fades in fully unless the cue is too brief.
- That five sample cues, of two periods or more or with no drift, keep their exact positions.
- That the bob is smooth, takes about a period, differs by seed on every axis and doesn't repeat
  within an hour.
- That in mid-move the bob stays within its drift of the straight move, give or take the lag in
  NOTES.md. What's proved is only that it doesn't go further than that past the ends.
- That each cue keeps the clearance in the warnings for riggers, after a float or a landing.
- That a float beside a cue with no drift gives the same positions and lines as `land`.
- That the picture is left alone if the positions' file can't be created, and the other way round.
- That a kill, a power cut or a failing disk leaves the old `--csv` file or the new, and never a
  part.
- That one output doesn't replace the other or get mixed in with it, and that both arrive, in files,
  in pipes and on standard output.
- That no output replaces the sheet, by any of its names.
- That a scene of one cue has that cue's positions, and that with no drift a scene is its cues'
  moves with a frame of rest between them.
- That the bob carries on through a float, and fades over a stretch as over one cue. The proofs
  would allow a prop that landed at every float.
- That each cue's share fits the limits with its easing, and that the easing stays within a period
  of the join. So is the lag through floats that NOTES.md gives.
- That each cue bobs at its own size, eases between sizes at a float, and loses nothing by asking
  for less. The proofs would allow a cue that didn't bob at all.
- That an empty drift column changes nothing, and that one drift for every cue in the sheet is the
  same as `--drift`, in the positions, the messages and the picture.
- A scene's heading, joins, names, positions and legend in the picture.
- That shaping the route and drawing never crash.

## What's checked as it runs
- Each number in the options and the sheet is in its range, or the run is refused.
- Each move that follows a float is measured against its clearance, and flown again with less bob if
  it's outside. The last resort is the plain move from rest, whose clearance is only tested.
- No file is written but those that `--csv` and `--svg` name.
