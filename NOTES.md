# Notes

## Open questions about the spec
None.

## Rules that must always hold
1. No winch is asked to move further in one frame than its speed limit, or to change speed by more
   than its acceleration limit, even as it starts and stops, or at a join between two cues.
2. The first frame is exactly the start, and the last is exactly the end, on time. A cue that lands
   is exactly on its position at its last frame, and at the next if there is one. A cue that floats
   ends within its own drift of its position.
3. During a cue, on no axis does the prop go past that cue's start or end by more than that cue's
   own drift.
4. A cue keeps its clearance from its straight move, though in whole millimetres an axis can run
   ahead of its route or behind it. The *lag bound* is 1 mm, plus 1 mm for each frame that the winch
   needs to get up to speed.
   - A cue with twice its shortest duration stays within 2 mm on an axis with no drift, and within
     its drift plus the lag bound on any other, after a float as after a landing.
   - A quicker cue has the bounds that the owner has accepted from measurements, and isn't refused
     for lagging. From rest, it stays within its drift plus the lag bound. With no drift, a move of
     up to 20 m on each axis stays within 7 cm of its line. The worst that are known, at
     `--accel 1` and about the shortest duration, are 6 cm in 20 m, 12 cm in 90 m and 39 cm in
     950 m. A hang whose bob is held back by the limits lags by up to 16 mm.
   - After a float, a quicker cue can take over the lag of those before it, which the winch makes up
     at 1 mm a frame. It stays within its drift plus 2.5 times the lag bound of a move that reaches
     the speed limit, which the owner has accepted too.
5. A cue is refused only if no motion could fly it, and the duration that's named is the shortest
   that works, even if it's over the limit of ten million frames. In a scene, that's a motion from
   rest to rest, after one frame of rest in every cue but the first, whatever floats or lands and
   whatever the drifts are.
6. A refused cue or scene writes nothing, and no output replaces the cue sheet.
7. If the `--csv` file can't be created, the picture's file stays as it was, or absent. If the
   picture can't be saved, the old positions are left alone, and none are printed.
8. Every frame that came near a limit is marked in the picture.
9. In a run that succeeds, the picture and standard error say the same about drift that was lost, in
   the same words and order.
10. It doesn't matter how a flight is asked for. A scene of one cue has the same positions as that
    cue alone, and a drift column that's all empty, or has one drift for every cue, is the same as
    giving that drift by `--drift`.
11. A float on either side of a cue with no drift on any axis gives the positions and the lines that
    `land` would. So a "too brief" line never names a cue that has no drift.

## Other rules
### The move
- On a diagonal, the prop can cross the air up to 1.73 times as fast as any one axis moves. Cable
  lengths on a multi-line rig aren't worked out.
- The move is a straight line that speeds up, cruises and slows down. Each ramp takes a quarter of
  the time that would be left over at full speed, or longer if the winch needs it.
- Rounding to whole millimetres makes the speed flicker by 1 mm a frame, and now and then by 2. That
  counts toward the acceleration limit, so with `--accel 1` most frames are marked as near it.
- An axis lands at a float if lag or rounding would otherwise break a rule that must always hold,
  and at as few of the floats before it as that takes. If it's to keep the next cue's clearance,
  that cue's bob fades in over a period, or over the whole cue if that's shorter. If that isn't
  enough, the cue gets less of its bob on that axis, and at last none. The owner has ruled that such
  a landing needs no line. The axis loses all of its bob there, which can be the whole drift. The
  most that's been measured is 59 cm, with a drift of 600 mm, `--accel 1` and the float on a peak of
  the bob. Of 500,000 generated scenes on tight limits, with drifts of up to a metre, about 150 lost
  over 5 cm, and the most was 20 cm.

### The bob
- Each fade takes half of its stretch, but at most one period and at least a third of one, and
  needn't be a whole number of frames.
- Sideways the drift wanders more slowly than it bobs. Each axis is scaled down by itself, so under
  tight limits the prop can sway further than it bobs.
- A cue's share of its drift is the most that fits in its own frames. It's less if the easing that
  falls in those frames needs more room. A cue that the limits hold back can get the smaller bob of
  another cue in its stretch, if that comes to the same whole percent of its own drift.
- At a float, each axis eases between the sizes that the two cues really get, so a cue with no drift
  on an axis has no bob there from its first frame to its last. Neighboring cues that have more than
  the smaller size ease as one, over as many frames as a cue of their total length takes to fade. So
  the easing can run on through a short cue into the next, and a cue that's all within it gets no
  line for that.
- Where the bob climbs through more than a hundred sizes in one stretch, it can dip up to 5% below
  the smaller size within a period of a join. That keeps such a sheet quick to plan.

### The options and the cue sheet
- Millimetre values go up to a billion, and `--period` to two billion, to keep the arithmetic in 64
  bits.
- If several options are missing, `--speed`, `--accel` and `--drift` are named ahead of `--to` and
  `--duration`.
- The heading and the words `float` and `land` are in lower case. Names that differ only in case are
  different. Tabs count as spaces, a line of only spaces is blank, and a cue's three drifts can have
  any number of spaces between them.
- A line that isn't UTF-8 is a mistake in the sheet. A repeated name is a mistake on its second
  line, and durations that total too much on the line that takes them over. An empty sheet has no
  cues. A cue after the first with a duration of 0 is too short, and not a mistake.
- The message for a wrong heading names the drift column only if that heading has the word in it.

### The messages
- A cue's line about being too brief comes ahead of its lines about the limits. The duration in it
  brings the stretch to two thirds of the period, rounded up. A cue with no drift on any axis
  doesn't get it.
- The share of the drift that there was room for is rounded down to a whole percent. An axis that
  gets all of its drift has no line.
- A message names any duration in the same words, so it can say "1 frames", or more than the limit
  of ten million.
- A run that's refused or can't write its files prints no line about the drift.
- In messages and in the picture, a name has U+FFFD in place of each control character but a tab,
  each direction mark and each character that an SVG can't hold.

### The files
- The positions and the picture can't go to the same file or pipe, other than /dev/null. Without
  `--csv`, that means `--svg` can't be wherever standard output goes.
- The sheet is read before the outputs are compared with it, so a missing sheet exits with 3 even if
  an output has its name. Printing the positions onto the sheet, as with `>>`, is refused too.
- If neither output can be saved, the message names the `--csv` file.

### The picture
- The heading gives the drift that was asked for, and not what there was room for. Each line about
  lost drift gets a row under it, without "cloud-drift: ", and makes the page 20 pixels taller. A
  long name in such a line makes the page wider.
- A name is shown on a chart if it fits between its cue's two joins.
- Marked frames that are about a pixel apart share a dot or a bar, so in a cue of over 990 frames a
  bar's tooltip can take in frames that weren't near the limit.
- The speed chart leaves out the limit's lines when the limit is over four times the peak speed.
