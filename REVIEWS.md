# Reviews

## 2027-01-07, at 1bf84e4

### What I tried
- 20,000 random scenes with mixed drifts, against the limits and against the same scene 1,000 times
  larger, which shows the planned curve. In 8,000, I compared each cue's size of bob with its own
  drift and its reported percentage. Both held.
- 24,000 lone moves of up to 20 m. The worst was 49 mm off the line, and under 1 mm with twice its
  shortest duration. Then 6,000 such moves after a float, which found the bug below.
- Sheets with odd names (markup, emoji, Persian, control characters), odd drifts, a repeated
  heading, an empty row and a line cut short. Outputs that lead to the sheet by a link, a descriptor
  or standard input, and a full disk. Nothing was lost or misread.
- Rising, falling and alternating drifts over 5,000 cues, 200,000 one-frame cues, 10 million frames
  and the largest positions. None took over 7 s. I didn't try a duration that would exhaust memory.
- The 24 given cases, and a mixed scene's picture in Chromium.

### Bug: after a float, a slow cue with no drift can be centimetres off its line
    cue,duration,x,y,z,end,drift
    fly in,82,1700,0,7300,float,
    pass,324,2400,2700,6800,land,0

    tmp/main --scene scene.csv --from 0,0,9000 --speed 40 --accel 1 --drift 250

**The right answer:** `pass` stays within 2 mm of the line from 1700,0,7300 to 2400,2700,6800. It
has no drift, and three times its shortest duration of 108 frames. README.md tells riggers to give
"a cue that passes close to scenery more time: with twice its shortest duration, the move stays
within 2 mm of the line", and NOTES.md has the same bound.

**What it did:** frame 84, the second of `pass`, is 1728,0,7270, which is 39 mm off the line. It's
more than 2 mm off from frame 83 to frame 111. It exits with 0, and no line mentions `pass`. If
`fly in` lands, or has a drift of 0, `pass` stays within 1 mm.

Of 6,000 such scenes, each with a first cue within 3 frames of its shortest duration and an
`--accel` of 1 to 3, 1,436 were over 2 mm. The worst was 62 mm, at `--speed 80 --accel 1`. No limit
or landing is broken. The owner has accepted lag through a float (NOTES.md), but the 2 mm promise
makes no exception for it, and it's the one that a rigger would set a clearance by.

### Known gaps, for the owner to decide
The first two use `--from 0,0,6000 --speed 40 --accel 3 --drift 250 --seed 7`.

1. **Following the "too brief" advice can remove the warning and restore no drift.** With the cues
   `sway,40,0,0,6000,float,250` and `board,30,0,0,6000,land,0`, it says to give `board` 60 frames.
   With 60, the line goes, but `sway` still bobs just 5 mm of its 250. The cue that needs the time
   is `sway`. NOTES.md allows this. Should the line name a cue that has drift?
2. **A short cue between still ones loses its drift without a word.** `gust,25,0,0,6000,float,250`,
   between two 300-frame hangs that have a drift of 0, bobs 1 mm and gets no line when both joins
   float. When they land, it bobs the same 1 mm and is reported as too brief. Should it get a line?
3. **A run that can't save the positions still saves the new picture.** With
   `--svg new.svg --csv missing/cue.csv`, it exits with 3 and new.svg is there. Someone who missed
   the message could approve a picture of positions that the console doesn't have.
4. **On the open question in NOTES.md:** in 25,000 scenes of hangs with mixed drifts of up to
   3,000 mm, the worst lag was 16 mm, at `--accel 1`. NOTES.md has 12 mm.

## 2027-01-07, at ad8b336

A second look at the same code, where the review above didn't go. Its bug is still open.

### What I tried
- About 160,000 two-cue scenes with the float put on a peak of the bob, which random scenes seldom
  hit. That found the bug below. Nothing went wrong in the 92,600 that were two hangs.
- 42,000 chains of the quickest moves, many of them there and back (gap 1). 20,000 quick moves with
  no drift after a quick float all kept to README.md's 7 cm. 6,000 scenes with no drift at all had
  exactly their cues' own positions.
- A flock of 1,000 seeds in ten cues, down to 100 frames on one axis. No two moved alike. Over 200
  seeds, there was no frame in mid-hang at which all were at the centre.
- Odd options: signs, spaces, `-`, empty values, repeats and the largest seed. Odd outputs: a folder,
  a 255-byte name, a name that isn't UTF-8, a hard link, `>>` and a closed standard output.
- Pictures in Chromium, with long names in capitals, the largest numbers and a day-long hang (gap 2).
- 20 million frames took 5 s and 1.1 GB, as NOTES.md says. A million frames in 1,000 cues of
  different drifts took up to 4 s. I didn't exhaust the memory either.

### Bug: after a float, a slow cue can be 15 cm further off its line than its drift allows
    cue,duration,x,y,z,end,drift
    fly in,205,0,0,6000,float,300
    cross,750,6000,0,7000,land,

    tmp/main --scene scene.csv --from 0,0,10500 --speed 40 --accel 1 --drift 250 --seed 1248

**The right answer:** `cross` stays within about 250 mm of its straight move on z. README.md says
that "in mid-move the bob stays within its drift of the straight move, give or take the lag in
NOTES.md". That lag is 41 mm here, or 82 mm over a chain of quick moves, so 332 mm is the most on
any reading. Neither cue is near its shortest duration: those are 152 and 190 frames.

**What it did:** frame 269 has z = 6422, where the straight move has 6022. That's 400 mm off, and
it's past its drift from frame 244 to frame 291. It exits with 0. The only line is that `fly in` has
room for 83% of its drift, and none mentions `cross`. If `fly in` has 204 or 206 frames, or lands,
`cross` stays within 250 mm.

At the join, z is exactly 6000, where those two neighboring durations have about 5750. So the float
also loses all 25 cm of its bob. The owner ruled that such a landing needs no line after "a very
quick move", when NOTES.md put its cost at up to 4 cm. The open question there has 7 cm. Neither
says that the next cue can then go outside its drift, which is what a rigger would set a clearance by.

It can be too low as well as too high. With `--from 0,0,3000 --seed 1069` and the same limits, the
cues `a,160,0,0,6000,float,500` and `b,750,6000,0,3000,land,300` put frame 291 at z = 5260, which is
456 mm under the straight move.

It's rare: 2 of the first 10,000 seeds take `cross` over 255 mm. Of 14,573 scenes aimed at it, 18
were past the drift by more than the accepted lag. The worst was 645 mm off with a drift of 400. No
limit or landing is broken.

### Known gaps, for the owner to decide
1. **On the open question in NOTES.md: two quick moves can lag by 2.5 times the bound for one.**
   Twice was accepted, and the question has 2.1. With
   `--from 0,0,6000 --speed 60 --accel 2 --drift 500 --seed 6`, take the cues
   `out,91,3700,3400,8950,float`, `back,92,0,0,6000,float` and `hang,300,0,0,6000,land`. At frame
   122, x is 77 mm from the planned curve, as the same scene 1,000 times larger shows it. Twice the
   bound is 62 mm. Of 30,000 there-and-back chains, 456 were over twice. Is 2.5 acceptable?
2. **The picture of a very long hang is huge.** A day at 25 frames a second, `--duration 2160000`
   with `--speed 40 --accel 1 --drift 250`, makes an SVG of 48 MB. Chromium drew it in about 40 s.
   20 million frames make 436 MB. Does anyone plan a hang that long with `--svg`?
