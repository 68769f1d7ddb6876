// What one winch can do, in whole millimetres and frames.
must only panic explicitly

part proofs/winch

// The spec sets no bounds. These keep the arithmetic within 64 bits, and leave room for the longest
// move at the lowest speed, so that any move has a shortest duration for a refusal to name.
pub const max_mm = 1_000_000_000
pub const max_frames = 2 * max_mm

pub type Position = Int where -max_mm <= it <= max_mm
pub type Speed = Int where -max_mm <= it <= max_mm  // Millimetres per frame, with a direction.
pub type Limit = Int where 1 <= it <= max_mm
pub type Frames = Int where 0 <= it <= max_frames

// `speed` is in millimetres per frame, and `acceleration` is how much that may change in a frame.
pub data Limits { speed: Limit, acceleration: Limit }

// The step that arrives at `frame`. The winch is at rest before a track and after it.
pub spec fn step_into(track: [Int], frame: Int) -> Int {
  if 1 <= frame < track.size { track[frame] - track[frame - 1] } else { 0 }
}

pub spec fn Limits.allow_frame(self, track: [Int], frame: Int) -> Bool {
  step_into(track, frame).abs() <= @speed
    and (step_into(track, frame) - step_into(track, frame - 1)).abs() <= @acceleration
}

// Whether a winch can follow `track`, which has a position for each frame, and then stop.
pub spec fn Limits.allow(self, track: [Int]) -> Bool {
  every frame in 1..=track.size { @allow_frame(track, frame) }
}

// How far a winch that's moving at `speed` gets if it takes the longest step that it can in each of
// `frames` frames, and then has to be at rest.
pub spec fn Limits.farthest(self, speed: Int, frames: Int) -> Int {
  if frames <= 0 { return 0 }
  step = min(min(@speed, speed + @acceleration), frames * @acceleration)
  step + @farthest(step, frames - 1)
}

// The distance covered in `frames` frames of speeding up from `speed`, as far as the speed limit.
fn Limits.run_up(self, speed: Speed, frames: Frames) -> Int {
  require speed <= @speed
  claim result == @run_up_by_frames(speed, frames)

  rising = min(frames, (@speed - speed) / @acceleration)
  proof run_up_has_closed_form(self, speed, frames, rising)
  rising * speed + @acceleration * rising * (rising + 1) / 2 + (frames - rising) * @speed
}

// Works out `farthest` without a loop. The winch speeds up until it has to brake, and braking to
// rest covers the same ground as speeding up from rest.
pub fn Limits.reach(self, speed: Speed, frames: Frames) -> Int {
  require speed.abs() <= @speed and speed.abs() <= (frames + 1) * @acceleration
  claim result == @farthest(speed, frames)

  before_braking = min(frames, ((frames + 1) * @acceleration - speed) / (2 * @acceleration))
  proof farthest_is_two_run_ups(self, speed, frames, before_braking)
  @run_up(speed, before_braking) + @run_up(0, frames - before_braking)
}

// How far a winch that's moving at `speed` goes on forwards if it brakes as hard as it can.
pub spec fn Limits.overrun(self, speed: Int) -> Int {
  decreases speed
  claim result >= 0

  if speed <= @acceleration { return 0 }
  speed - @acceleration + @overrun(speed - @acceleration)
}

// Works out `overrun` without a loop.
pub fn Limits.braking_distance(self, speed: Speed) -> Int {
  claim result == @overrun(speed)

  if speed <= 0 { return 0 }
  frames = speed / @acceleration
  proof overrun_has_closed_form(self, speed, frames)
  frames * speed - @acceleration * frames * (frames + 1) / 2
}

// The fewest frames in which a winch can get from rest at `start` to rest at `end`.
pub fn Limits.shortest_duration(self, start: Position, end: Position) -> Frames {
  claim @farthest(0, result) >= (end - start).abs()
  claim result == 0 or @farthest(0, result - 1) < (end - start).abs()

  distance = (end - start).abs()
  proof covers_a_millimetre_each_frame(self, 0, distance)
  var too_few = -1, enough = distance
  while enough - too_few > 1 {
    middle = too_few + (enough - too_few) / 2
    if @reach(0, middle) >= distance { enough = middle } else { too_few = middle }
  }

  enough
}

// No track at all, however it was made, is quicker than the shortest duration.
pub proof fn nothing_is_quicker(limits: Limits, start: Position, end: Position, track: [Int]) {
  require track.size >= 1 and track[0] == start and track[track.size - 1] == end
  require limits.allow(track)
  claim track.size - 1 >= limits.shortest_duration(start, end)

  stays_within_farthest(limits, track, 0)
  if track.size - 1 < limits.shortest_duration(start, end) {
    farthest_grows(limits, 0, 0, track.size - 1, limits.shortest_duration(start, end) - 1)
  }
}

// Any duration from the shortest up is long enough.
pub proof fn more_time_is_enough(limits: Limits, start: Position, end: Position, duration: Frames) {
  require duration >= limits.shortest_duration(start, end)
  claim limits.farthest(0, duration) >= (end - start).abs()

  farthest_grows(limits, 0, 0, limits.shortest_duration(start, end), duration)
}
