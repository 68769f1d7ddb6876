// Cues that are flown one after another. A cue by itself is a scene of one.
import ./cue { Cue, DriftSize, Ending, Length, Period }
import ./space { Point }
import ./straight { StraightMove }
import ./winch { Limits }

pub type Cues = List<Cue>
  where it.size > 0 and it[it.size - 1].drawn_ending == :land,
    every later in 1..it.size { it[later - 1].last_frame <= it[later].last_frame }

pub data Scene { start: Point, cues: Cues, limits: Limits, period: Period, seed: u64 }

pub fn Scene.is_from_sheet(self) -> Bool { @cues[0].origin is :sheet(_) }

// The drift that all of the cues have, unless they differ.
pub fn Scene.common_drift(self) -> DriftSize? {
  claim if result is some(drift) {
    every cue in @cues { cue.drift == drift }
  } else {
    any cue in @cues { cue.drift != @cues[0].drift }
  }

  first = @cues[0].drift
  if @cues.all(cue => cue.drift == first) { first } else { none }
}

pub fn Scene.last_frame(self) -> Length { @cues[@cues.size - 1].last_frame }

// Where a cue's straight move has its frame 0. After the first cue, this is the frame of rest.
pub fn Scene.first_frame(self, index: Int) -> Int {
  if index == 0 { 0 } else { @cues[index - 1].last_frame + 1 }
}

pub fn Scene.start_of(self, index: Int) -> Point {
  if index == 0 { @start } else { @cues[index - 1].end }
}

// No bob can carry on into or out of a cue that has no drift, so a float beside one is flown as a
// landing, though it's still drawn as a float.
pub fn Scene.flown_ending(self, index: Int) -> Ending {
  claim if @cues[index].drawn_ending == :land { result == :land }
  claim every other in index..min(index + 2, @cues.size) {
    if @cues[other].drift == (DriftSize { x: 0, y: 0, z: 0 }) { result == :land }
  }

  cue = @cues[index]
  floats = cue.drawn_ending == :float and cue.has_drift() and @cues[index + 1].has_drift()
  if floats { :float } else { :land }
}

pub fn Scene.follows_float(self, index: Int) -> Bool {
  index > 0 and @flown_ending(index - 1) == :float
}

pub fn Scene.duration_of(self, index: Int) -> Int {
  @cues[index].last_frame - if index == 0 { 0 } else { @cues[index - 1].last_frame }
}

// Each cue after the first needs one frame more than it would alone, to rest in.
pub fn Scene.shortest_duration(self, index: Int) -> Int {
  @straight_move_in(index, 0).shortest_duration() + if index == 0 { 0 } else { 1 }
}

// What the cue would be by itself, and with no drift.
pub fn Scene.straight_move(self, index: Int) -> StraightMove {
  @straight_move_in(index, @cues[index].last_frame - @first_frame(index))
}

fn Scene.straight_move_in(self, index: Int, duration: Length) -> StraightMove {
  StraightMove { start: @start_of(index), end: @cues[index].end, duration, limits: @limits }
}

pub spec fn Scene.has_time(self) -> Bool {
  every index in 0..@cues.size { @duration_of(index) >= @shortest_duration(index) }
}

// Neighboring cues, by the indexes of the first and the last.
pub data Run { first: Int, last: Int }

// The first frame of these cues and the last.
pub fn Scene.frames_of(self, run: Run) -> (Int, Int) {
  (@first_frame(run.first), @cues[run.last].last_frame)
}

// The most drift that any of these cues asks for, on each axis.
pub fn Scene.largest_drift(self, run: Run) -> DriftSize {
  var largest = DriftSize { x: 0, y: 0, z: 0 }
  for index in run.first..run.last + 1 {
    DriftSize { x, y, z } = @cues[index].drift
    largest = DriftSize { x: max(largest.x, x), y: max(largest.y, y), z: max(largest.z, z) }
  }

  largest
}

// Whether the run is one cue, or else has drift in all of its cues.
pub spec fn Scene.is_single_or_all_drifting(self, run: Run) -> Bool {
  0 <= run.first <= run.last < @cues.size
    and (run.first == run.last or every index in run.first..=run.last { @cues[index].has_drift() })
}

// The runs of cues from one landing to the next.
pub fn Scene.stretches(self) -> List<Run> {
  claim every stretch in result { @is_single_or_all_drifting(stretch) }

  var stretches = List<Run>(), first = 0
  for last in 0..@cues.size {
    if @flown_ending(last) == :land {
      stretches.push(Run { first, last })
      first = last + 1
    }
  }

  stretches
}
