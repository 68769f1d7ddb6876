# Reviews

## 2027-01-07, at 1bf84e4

### What I tried
- 20,000 random scenes with mixed drifts, against the limits and against the same scene 1,000 times
  larger, which shows the planned curve. In 8,000, I compared each cue's size of bob with its own
  drift and its reported percentage. Both held.
- 24,000 lone moves of up to 20 m. The worst was 49 mm off the line, and under 1 mm with twice its
  shortest duration. Then 6,000 such moves after a float, which found the bug below.
- Sheets with odd names (markup, emoji, Persian, control characters), odd drifts, a repeated
  heading, an empty row and a line cut short. Outputs that lead to the sheet by a link, a descriptor
  or standard input, and a full disk. Nothing was lost or misread.
- Rising, falling and alternating drifts over 5,000 cues, 200,000 one-frame cues, 10 million frames
  and the largest positions. None took over 7 s. I didn't try a duration that would exhaust memory.
- The 24 given cases, and a mixed scene's picture in Chromium.

### Bug: after a float, a slow cue with no drift can be centimetres off its line
    cue,duration,x,y,z,end,drift
    fly in,82,1700,0,7300,float,
    pass,324,2400,2700,6800,land,0

    tmp/main --scene scene.csv --from 0,0,9000 --speed 40 --accel 1 --drift 250

**The right answer:** `pass` stays within 2 mm of the line from 1700,0,7300 to 2400,2700,6800. It
has no drift, and three times its shortest duration of 108 frames. README.md tells riggers to give
"a cue that passes close to scenery more time: with twice its shortest duration, the move stays
within 2 mm of the line", and NOTES.md has the same bound.

**What it did:** frame 84, the second of `pass`, is 1728,0,7270, which is 39 mm off the line. It's
more than 2 mm off from frame 83 to frame 111. It exits with 0, and no line mentions `pass`. If
`fly in` lands, or has a drift of 0, `pass` stays within 1 mm.

Of 6,000 such scenes, each with a first cue within 3 frames of its shortest duration and an
`--accel` of 1 to 3, 1,436 were over 2 mm. The worst was 62 mm, at `--speed 80 --accel 1`. No limit
or landing is broken. The owner has accepted lag through a float (NOTES.md), but the 2 mm promise
makes no exception for it, and it's the one that a rigger would set a clearance by.

### Known gaps, for the owner to decide
The first two use `--from 0,0,6000 --speed 40 --accel 3 --drift 250 --seed 7`.

1. **Following the "too brief" advice can remove the warning and restore no drift.** With the cues
   `sway,40,0,0,6000,float,250` and `board,30,0,0,6000,land,0`, it says to give `board` 60 frames.
   With 60, the line goes, but `sway` still bobs just 5 mm of its 250. The cue that needs the time
   is `sway`. NOTES.md allows this. Should the line name a cue that has drift?
2. **A short cue between still ones loses its drift without a word.** `gust,25,0,0,6000,float,250`,
   between two 300-frame hangs that have a drift of 0, bobs 1 mm and gets no line when both joins
   float. When they land, it bobs the same 1 mm and is reported as too brief. Should it get a line?
3. **A run that can't save the positions still saves the new picture.** With
   `--svg new.svg --csv missing/cue.csv`, it exits with 3 and new.svg is there. Someone who missed
   the message could approve a picture of positions that the console doesn't have.
4. **On the open question in NOTES.md:** in 25,000 scenes of hangs with mixed drifts of up to
   3,000 mm, the worst lag was 16 mm, at `--accel 1`. NOTES.md has 12 mm.
