# Notes

## Open questions about the spec
None.

## Rules that must always hold
1. No winch is asked to move further in one frame than its speed limit.
2. No winch is asked to change speed by more than its acceleration limit, even as it starts and
   stops, or at a join between two cues of a scene.
3. The first frame is exactly the start, and the last is exactly the end, on time. In a scene, a cue
   that lands is exactly on its position at its last frame, and at the next if there is one.
4. A cue is refused only if no motion could fly it, and the duration that I'm told is the shortest
   that works, even if it's over the limit of ten million frames. In a scene, that's a motion from
   rest to rest, after one frame of rest in every cue but the first, whatever floats or lands.
5. A refused cue or scene writes nothing.
6. During a cue, on no axis does the prop go past that cue's start or end by more than that cue's
   own drift. A cue that floats ends within its own drift of its position.
7. Every frame that came near a limit is marked in the picture.
8. In a run that succeeds, the picture and standard error say the same about drift that was lost, in
   the same words and order.
9. A scene of one cue has the same positions as that cue alone.
10. No output replaces the cue sheet.
11. A drift column that's all empty changes nothing, and giving every cue one drift in the sheet is
    the same as giving it by `--drift`.
12. A cue's drift never changes which scenes are refused as too short.
13. A cue with twice its shortest duration keeps the same clearance after a float as after a
    landing. On an axis with no drift, that's within 2 mm of the straight move. On any other, it's
    within the drift, plus 1 mm, plus 1 mm for each frame that the winch needs to get up to speed.
14. A float on either side of a cue with no drift on any axis gives the positions and the lines that
    `land` would. So a "too brief" line never names a cue that has no drift.
15. If the `--csv` file can't be created, the picture's file stays as it was, or absent. If the
    picture can't be saved, the old positions are left alone, and none are printed.

## Other rules
- The limits are the winch's, so they apply to each of x, y and z by itself. On a diagonal the prop
  can cross the air up to 1.73 times as fast as any one axis moves. Cable lengths on a multi-line
  rig aren't worked out.
- The prop is at rest before and after a cue, so the first step and the last are within the
  acceleration limit too. Cues played back to back keep to it only if the console plays each
  frame 0.
- Time is in frames. A duration of N runs from frame 0 to frame N, which is N + 1 rows.
- The move is a straight line that speeds up, cruises and slows down. Each ramp takes a quarter of
  the time that would be left over at full speed, or longer if the winch needs it.
- The bob fades in and out. Each fade takes half of the cue's duration, but at most one period and
  at least a third of one, and needn't be a whole number of frames.
- The line for a cue that's too brief comes ahead of those about the limits. It names two thirds of
  the period, rounded up, and always in the same words, so `--period 1` gets "give it 1 frames". A
  cue with no drift on any axis doesn't get it.
- If several options are missing, `--speed`, `--accel` and `--drift` are named ahead of `--to` and
  `--duration`.
- A run that's refused or can't write its files prints no line about the drift.
- Sideways the drift wanders more slowly than it bobs. Each axis is scaled down by itself, so under
  tight limits the prop can sway further than it bobs.
- The share of the drift that there was room for is rounded down to a whole percent. An axis that
  gets all of its drift has no line.
- Whole millimetres can't always match the planned curve. In a cue that needs nearly all of the
  acceleration limit, an axis can run ahead of the others or behind them, which takes the prop off
  the line even with `--drift 0`. The rules above still hold, so no cue is refused for it. The
  owner has accepted these measured bounds:
  - With twice its shortest duration, a move stays within 2 mm of the line.
  - A move of up to 20 m on each axis stays within 7 cm of it.
  - Any move stays within 1 mm of it, plus 1 mm for each frame that the winch needs to get up to
    speed. With drift, an axis can lag by that much on top of its drift.
  - A hang whose bob is held back by the limits lags by up to 16 mm.
  - The worst that are known, at `--accel 1` and about the shortest duration, are 6 cm off the line
    in a 20 m move, 12 cm in 90 m and 39 cm in 950 m.
- Rounding to whole millimetres makes the speed flicker by 1 mm a frame, and now and then by 2. That
  counts toward the acceleration limit, so with `--accel 1` most frames are marked as near it.
- Millimetre values go up to a billion, and `--period` to two billion, to keep the arithmetic in 64
  bits.
- If neither output can be saved, the message names the `--csv` file.
- The picture's heading gives the drift that was asked for, or says `drift by cue` if two cues
  differ on any axis. Each line about lost drift gets a row under it, without "cloud-drift: ", and
  makes the page 20 pixels taller.
- The positions and the picture can't go to the same file or pipe, other than /dev/null. Without
  `--csv`, that means `--svg` can't be wherever standard output goes. If a clash only shows once the
  picture is saved, as with a link to a new file, the picture stays and the positions aren't
  written.
- Marked frames that are about a pixel apart share a dot or a bar, so in a cue of over 990 frames a
  bar's tooltip can take in frames that weren't near the limit.
- The speed chart leaves out the limit's lines when the limit is over four times the peak speed.

## Other rules of scenes
- The heading and the words `float` and `land` are in lower case. Names that differ only in case are
  different. Tabs count as spaces, and a line of only spaces is blank.
- A line that isn't UTF-8 is a mistake in the sheet. A repeated name is a mistake on its second
  line, and durations that total too much on the line that takes them over. An empty sheet has no
  cues.
- A cue's three drifts can have any number of spaces between them. The message for a wrong heading
  names the drift column only if that heading has the word in it.
- A cue after the first with a duration of 0 is too short, and not a mistake. The refusal is always
  in the same words, so it can say "1 frames".
- A duration that a message names isn't checked against the limit of ten million frames.
- The sheet is read before the outputs are compared with it, so a missing sheet exits with 3 even if
  an output has its name. Printing the positions onto the sheet, as with `>>`, is refused too.
- A cue's share of its drift is the most that fits in its own frames. It's less if the easing that
  falls in those frames needs more room. A cue that the limits hold back can get the smaller bob of
  another cue in its stretch, if that comes to the same whole percent of its own drift.
- At a float, each axis eases between the sizes that the two cues really get, which is each one's
  share of its own drift. The easing is all on the side of the larger, so a cue with no drift on an
  axis has no bob there from its first frame to its last.
- Neighboring cues that have more than the smaller size ease as one, over as many frames as a cue of
  their total length takes to fade. So the easing can run on through a short cue into the next, and
  a cue that's all within it gets no line for that.
- Where the bob climbs through more than a hundred sizes in one stretch, it can dip up to 5% below
  the smaller size within a period of a join. That keeps such a sheet quick to plan.
- After a move near its shortest duration, an axis can be lagging as it floats, and make that up at
  1 mm a frame. Over a chain of such moves, the owner has accepted a measured lag of up to 2.5 times
  the bound for one. So after a float, a cue with under twice its shortest duration has a clearance
  of its drift plus 2.5 times the bound for a move that reaches the speed limit.
- If that lag, or rounding, would break a rule that must always hold, that axis lands at the float
  instead, and at as few of the floats before it as it takes. No line says so, and the owner has
  ruled that none is needed.
- An axis also lands at a float, with no line, if the next cue would otherwise lose its clearance.
  That cue's bob then fades in over a period, or over the whole cue if that's shorter. If that isn't
  enough, the cue gets less of its bob on that axis, and at last none.
- An axis that lands at a float loses all of its bob there, which can be the whole drift. The most
  that's been measured is 59 cm, with a drift of 600 mm, `--accel 1` and the float on a peak of the
  bob. Of 500,000 generated scenes on tight limits, with drifts of up to a metre, about 150 lost
  over 5 cm, and the most was 20 cm.
- A name is shown on a chart if it fits between its cue's two joins. A long name in a line about
  lost drift makes the page wider.
- In messages and in the picture, a name has U+FFFD in place of each control character but a tab,
  each direction mark and each character that an SVG can't hold.
