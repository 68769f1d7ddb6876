// Cues that are flown one after another.
import ./space { Point }
import ./winch { Frames }

pub type Ending = float | land

// One cue of a scene. It runs from the frame after the last of the cue before, or else from frame 0.
pub data Entry { name: Text, last_frame: Frames, end: Point, ending: Ending }

pub type Entries = List<Entry>
  where it.size > 0 and it[it.size - 1].ending == :land,
    every later in 1..it.size { it[later - 1].last_frame <= it[later].last_frame }
