# Floating Cloud Drift

A cloud that hangs perfectly still on stage looks dead. This program is for the riggers and
automation programmers who fly such props on winches. You give it a move, and it adds a gentle bob
that never repeats. It writes the prop's position at each frame for the console, keeps within the
winches' speed and acceleration limits, and lands exactly on the end. It can fly one cue or a whole
scene, and it can draw the path and its speed as an SVG picture.

Before you fly anything near people or scenery, read the
[three warnings for riggers](#three-warnings-for-riggers) and
[what you can rely on](#what-you-can-rely-on).

## Flying a cue
Run `stet build`, which writes the program to tmp/main. In the examples, a command follows a `$`,
and the lines below it are what it prints.

This cue lowers a cloud by 1.5 m as it crosses the stage, over 750 frames. It saves the positions
in cloud.csv and the picture in cloud.svg. Without `--csv`, the positions would be printed.

    $ tmp/main --from -3000,0,6000 --to 3000,1500,4500 --duration 750 \
        --speed 14 --accel 3 --drift 250 --seed 7 --csv cloud.csv --svg cloud.svg
    $ head -n 3 cloud.csv
    frame,x,y,z
    0,-3000,0,6000
    1,-3000,0,6000
    $ tail -n 1 cloud.csv
    750,3000,1500,4500

Everything is in whole millimetres and frames. x is across the stage, y is upstage and z is up. Each
axis is a winch, and the limits apply to each by itself. At 25 frames a second, `--speed 14` is
350 mm/s, and `--accel 1` is 625 mm/s².

| Option | What it sets |
|-|-|
| `--from X,Y,Z`, `--to X,Y,Z` | Where the cue starts and ends. The prop is at rest at both. |
| `--duration FRAMES` | The last frame's number. The first is frame 0. |
| `--scene PATH` | A cue sheet to fly, in place of `--to` and `--duration`. |
| `--speed MM` | The most that an axis may move in one frame. |
| `--accel MM` | The most that an axis's speed may change in one frame. |
| `--drift MM` | How far the prop may bob up and down. It sways half as far. `X,Y,Z` sets each axis, so `0,0,250` suits a prop on one line, and `0` gives a plain move. |
| `--period FRAMES` | Roughly how long one bob takes. The default is 150. |
| `--seed N` | Which motion it gets. Give each cloud in a flock its own. The default is 0. |
| `--csv PATH` | Where to save the positions. |
| `--svg PATH` | Where to save the picture. It marks each frame at 90% or more of a limit: red for speed, and amber for acceleration. |

A cue or a whole scene can last up to ten million frames, and one cue of that length takes under
1 GB of memory. There's no limit on the number of cues. Ten million cues of one frame take 2.5 to
3 GB, and 5.6 GB with `--svg` if each gets a line about lost drift.

### When a cue gets less drift
The bob fades in and out, and a cue needs two thirds of a period to fade in fully. A briefer cue is
flown with less drift. If the limits leave no room for all of the drift on an axis, it's scaled down
there. Standard error gets a line for each, and the picture shows the same lines under its heading.

    $ tmp/main --from 0,0,6000 --to 0,0,6000 --duration 90 --speed 2 --accel 1 \
        --drift 0,0,250 --seed 7 --csv hang.csv
    cloud-drift: the cue is too brief for all of the drift: give it 100 frames, or a shorter --period
    cloud-drift: the limits leave room for 92% of the drift on z

### When a cue is too short
If the limits leave no room for the move itself, the cue is refused and nothing is written. The
refusal names the true shortest duration, even if that's over ten million frames.

    $ tmp/main --from 0,0,0 --to 0,0,6000 --duration 100 --speed 40 --accel 2 --drift 100
    cloud-drift: the cue is too short for these limits: the shortest that would work is --duration 169

## Flying a scene
A scene is several cues that are flown one after another, as one table of positions. You list them
in a cue sheet. Save this one as scene.csv:

    cue,duration,x,y,z,end
    fly in,225,0,0,6000,float
    hang,750,0,0,6000,float
    fly out,1000,0,0,9000,land

Then fly it. The fly-in needs most of the winch's speed, so it gets only a little of its drift.

    $ tmp/main --scene scene.csv --from 0,0,9000 --speed 14 --accel 3 --drift 250 --seed 7 \
        --csv positions.csv --svg scene.svg
    cloud-drift: fly in: the limits leave room for 8% of the drift on z
    $ tail -n 1 positions.csv
    1975,0,0,9000

The sheet has that heading, and then a line for each cue. Each cue goes from the position before it,
or from `--from`, to its own. Names are any text without a comma, and they have to be all different
and not empty. Nothing is quoted. Spaces around fields, blank lines, Windows line ends and a
byte-order mark are ignored. The other options apply to the whole scene.

- **The table runs from frame 0 to the sum of the durations.** Each cue after the first rests for a
  frame before it moves, so its shortest duration is one more than it would be alone.
- **`land` puts the prop exactly on the position,** at the cue's last frame and at the next. The
  last cue has to land.
- **`float` only stops the straight move.** The bob carries on through the join, so the cue ends
  within the drift of its position. Now and then an axis lands there instead, with no line, to keep
  the next cue close to its move.
- **The bob fades in and out once in each stretch,** which runs from the start or a landing to the
  next landing. Each cue gets as much of its drift as the limits leave room for, on each axis. Where
  that differs at a float, the larger eases to the smaller within a period of the join.
- **The picture adds the joins and the names that fit to the charts,** and each cue's position to
  the views. A landing is a solid line and a square, and a float is a dotted line and a diamond.

The lines about lost drift come in cue order, each with its cue's name. A stretch that's too brief
is reported under its last cue, with the duration to give that cue.

If any cues are too short, the scene is refused, and each of them gets a line. Here is the same
sheet on a much slower winch:

    $ tmp/main --scene scene.csv --from 0,0,9000 --speed 3 --accel 3 --drift 250
    cloud-drift: fly in: the cue is too short for these limits: the shortest that would work is 1000 frames
    cloud-drift: fly out: the cue is too short for these limits: the shortest that would work is 1001 frames

### A drift for each cue
The sheet can have a seventh column, and then every cue has seven fields. In this one, the cloud
holds still while someone steps onto it, and then rises with a small bob. Save it as board.csv:

    cue,duration,x,y,z,end,drift
    come down,400,0,0,1200,land,
    board,250,0,0,1200,land,0
    lift,900,0,0,6000,land,0 0 40

These are three of the frames of `board`:

    $ tmp/main --scene board.csv --from 0,0,6000 --speed 40 --accel 3 --drift 250 --seed 7 \
        | grep -E '^(401|525|650),'
    401,0,0,1200
    525,0,0,1200
    650,0,0,1200

One number means what it does for `--drift`, and three with spaces between them are x, y and z. They
may be more than `--drift`. An empty field means `--drift`, which is always required.

It's the same bob, at each cue's own size. At a float, the change of size is all in the cue that has
more. A line about the limits gives a percentage of that cue's own drift. If the cues' drifts
differ, the picture's heading says `drift by cue`.

A float on either side of a cue with no drift on any axis, such as `board`, gives the positions and
the lines that `land` would. The picture still shows it as a float. So a "too brief" line never
names a cue that has no drift. But beside a cue with only a little drift, or none on just some axes,
a short cue can still lose its bob without a line.

## When a run fails
| Exit code | What it means |
|-|-|
| 1 | A cue is too short for the limits. |
| 2 | The options or the sheet have a mistake, the sheet has no cues, or an output would replace the sheet or the other output. |
| 3 | The sheet can't be read, or an output can't be written. |

A mistake in the sheet is named by its line. Any trouble with the sheet is reported ahead of a cue
that's too short, and neither kind of run writes anything.

If the `--csv` file can't be created, because its folder is missing, there's no permission or it's a
folder, the picture's file stays as it was. If the picture can't be saved, the old positions stay,
and none are printed. The picture is saved first, so these failures show too late, and leave a new
picture without its positions:
- The positions go to a pipe that's been closed or can't be opened, or to a standard output or a
  device that refuses them.
- The disk fills up or fails as they're written, or the run is killed or loses power.
- The `--csv` file is mounted by itself, so that it can't be replaced, or someone changes its folder
  or its permissions during the run.
- `--csv` and `--svg` turn out to be one new file, through a link or on a disk that ignores case.

## Three warnings for riggers
- **A move near its shortest duration can be some centimetres off the line, even with `--drift 0`.**
  That's up to 7 cm in a move of 20 m, and more in a longer one. Give a cue that passes close to
  scenery more time: with twice its shortest duration, the move stays within 2 mm of the line. That
  holds after a float too, on each axis that has no drift. On any other, it stays within its drift,
  plus 1 mm, plus 1 mm for each frame that the winch needs to get up to speed.
- **In a chain of quicker moves that float, an axis can lag 2.5 times as far as in one cue.** That's
  for cues with under twice their shortest duration. At `--speed 40 --accel 1`, allow 103 mm on top
  of the drift, in place of 41 mm.
- **Cues played back to back keep to the acceleration limit only if the console plays each frame
  0.** It repeats the last position of the cue before. If the console drops it, a prop that turns
  round there can be asked for twice the limit. A scene has those frames in its one table.

## What you can rely on
What's proved holds for every cue, scene and seed. What's only tested has held for the examples and
the generated cues and scenes that the tests try. In short, the limits, the landings and how far the
prop can go past a cue's ends are proved. How close it stays to its line on the way is only tested,
and so is the look of the bob.

### What's proved
The proofs begin once the options and the sheet have been read, and they're about runs that finish.

**The prop keeps to the limits, and lands where it should.**
- No axis goes over the speed limit or the acceleration limit, counting the start from rest, every
  join and the stop at the end.
- The first frame is exactly the start, and the last is exactly the end, at the duration asked for.
- A cue that lands is exactly on its position at its last frame, and at the next if there is one. A
  cue that floats ends within its own drift of its position. A float beside a cue with no drift is
  as exact as a landing.
- During a cue, no axis goes past that cue's start or end by more than that cue's own drift. So an
  axis that has no drift and nowhere to go is still for the whole cue, whatever the others ask for.

**A cue that needs more time is given a duration that's enough.**
- A cue by itself is refused as too short only if no whole-millimetre motion could fly it, and the
  refusal has the shortest duration that works, though that may be too long to ask for.
- A scene's refusal lists every cue that it finds too short, in order, each with a duration that's
  enough.
- No cue's drift changes what's refused, or the durations that are given.
- A cue or a stretch is found too brief for its drift exactly when it has some drift and lasts under
  two thirds of a period, not counting an opening frame of rest. Its last cue then always has some
  drift, and the duration that's worked out for that cue is the least that makes it long enough.
  That doesn't promise each cue its full bob.

**What's written is what you asked for.**
- The positions and the picture are made from the cue or the scene that was asked for. If it's
  refused, neither is saved or printed.
- The positions that are printed are exactly the heading and then each frame's position, in order.
- A run that plans a cue or a scene exits with 0 only after it has handed over the positions to be
  saved or printed.

**The picture picks the right frames to draw.**
- The frames that are picked for marking are exactly those at 90% or more of a limit, and each of
  them is given a bar in the strips under the speed chart.
- When a chart has more frames than pixels, it keeps the highest and the lowest of each group of
  neighboring frames, so no peak is left out.

### What's only tested
**How close the prop stays to its line.** Every distance in the warnings for riggers is only tested,
after a float or a landing, and so are the bounds on lag in NOTES.md. They come from measuring many
cues. That includes that in mid-move the bob stays within its drift of the straight move, give or
take the lag.

**How the bob looks.** The proofs would allow a cue that didn't bob at all, or a prop that landed at
every float.
- The bob is smooth, takes about a period, differs by seed on every axis and doesn't repeat within
  an hour. Five sample cues, of two periods or more or with no drift, keep their exact positions.
- Each fade has the right length and shape, and the bob fades in fully unless the cue is too brief.
- A scene is divided into stretches at its landings. The bob carries on through a float, and fades
  over a stretch as it would over one cue.
- Each cue bobs at its own size, and loses nothing by asking for less. It eases between sizes within
  a period of a float, and its share of the drift fits the limits with that easing.

**Reading what you ask for.**
- The options and the sheet are read correctly, which includes adding up the durations and giving
  each cue its drift.
- An empty drift column changes nothing, and one drift for every cue in the sheet is the same as
  `--drift`, in the positions, the messages and the picture.
- A scene of one cue has that cue's positions. With no drift, a scene is its cues' moves with a
  frame of rest between them.
- A float beside a cue with no drift gives the same positions and lines as `land`.

**What you're told.**
- The messages have the right words, and a run that fails has the right exit code.
- A cue of a scene needs just the frames that it would alone, plus one if it isn't the first. So the
  duration in a scene's refusal is the shortest, and no cue of a scene is refused needlessly.
- A cue or a stretch that's found too brief gets its line.
- The share of the drift that's reported for a cue by itself is the most that fits, and is the share
  that's flown.

**The files.**
- The saved positions are the same as the printed ones, which the tests read back and check against
  the rules. Scripts check the file at the largest numbers, at a million frames and at 20,000 cues.
  At ten million frames, they only check the last row that's printed.
- Both outputs arrive, in files, in pipes and on standard output. One doesn't replace the other or
  get mixed in with it, and neither replaces the sheet, by any of its names.
- The picture is left alone if the positions' file can't be created, and the other way round.
- A kill, a power cut or a failing disk leaves the old `--csv` file or the new, and never a part.

**Drawing the picture.** No test opens it in a browser.
- The tests read back its dots, bars, legend, paths and curves by the numbers on its grids. They do
  that for generated cues, for the marks of cues of up to 20,000 frames, and for the curves up to
  50,000. They also read back a scene's heading, joins, names, positions and legend.
- It has the same lines about lost drift as standard error, each on the page and in a clear row.

**That a run finishes.** The proofs don't rule out a crash, or running out of memory. That reading
the sheet, shaping the route and drawing never crash is only tested.

### What's checked on every run
- Each number in the options and the sheet is in its range, or the run is refused.
- Each move that follows a float is measured against its clearance, and flown again with less bob if
  it's outside. The last resort is the plain move from rest, whose clearance is only tested.
- No file is written but those that `--csv` and `--svg` name.
