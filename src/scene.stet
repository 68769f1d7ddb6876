// Cues that are flown one after another.
import ./cue { Cue, DriftSize, Period }
import ./space { Point }
import ./winch { Frames, Limits }

pub type Ending = float | land

// One cue of a scene. Its name is empty only if it came from the options, and not from a sheet.
pub data Entry { name: Text, last_frame: Frames, end: Point, ending: Ending }

pub type Entries = List<Entry>
  where it.size > 0 and it[it.size - 1].ending == :land,
    every later in 1..it.size { it[later - 1].last_frame <= it[later].last_frame }

pub data Scene {
  start: Point,
  cues: Entries,
  limits: Limits,
  drift: DriftSize,
  period: Period,
  seed: u64,
}

pub fn Scene.of(cue: Cue) -> Scene {
  Scene {
    start: cue.start,
    cues: [Entry { name: "", last_frame: cue.duration, end: cue.end, ending: :land }],
    limits: cue.limits,
    drift: cue.drift,
    period: cue.period,
    seed: cue.seed,
  }
}

pub fn Scene.last_frame(self) -> Frames { @cues[@cues.size - 1].last_frame }

// Where a cue's straight move has its frame 0. After the first cue, this is the frame of rest.
pub fn Scene.first_frame(self, index: Int) -> Int {
  if index == 0 { 0 } else { @cues[index - 1].last_frame + 1 }
}

pub fn Scene.start_of(self, index: Int) -> Point {
  if index == 0 { @start } else { @cues[index - 1].end }
}

// The fewest frames for a cue's straight move.
pub fn Scene.shortest_move(self, index: Int) -> Frames { @move_in(index, 0).shortest_duration() }

fn Scene.move_in(self, index: Int, duration: Frames) -> Cue {
  Cue {
    start: @start_of(index),
    end: @cues[index].end,
    duration,
    limits: @limits,
    drift: @drift,
    period: @period,
    seed: @seed,
  }
}

pub spec fn Scene.has_time_for(self, index: Int) -> Bool {
  @cues[index].last_frame - @first_frame(index) >= @shortest_move(index)
}

pub spec fn Scene.has_time(self) -> Bool {
  every index in 0..@cues.size { @has_time_for(index) }
}
