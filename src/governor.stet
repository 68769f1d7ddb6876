// Turns the route that we'd like for one axis into a track that its winch can really follow.
//
// The governor takes one whole-millimetre step at a time, and only takes a step after which it can
// still land. So its guarantees hold whatever the route is, and the code that shapes the route is
// free to use floats and noise.
must only panic explicitly

part proofs/governor

import ./winch { Frames, Limits, Position, Speed, max_mm }

pub type Drift = Int where 0 <= it <= max_mm

// One axis of a cue. `drift` is how far it may go past `start` or `end`, and `deadline` is the
// frame by which it has to be able to land.
pub data Move { start: Position, end: Position, deadline: Frames, drift: Drift, limits: Limits }

pub fn Move.low(self) -> Int { min(@start, @end) - @drift }
pub fn Move.high(self) -> Int { max(@start, @end) + @drift }

type Distance = Int where -4 * max_mm <= it <= 4 * max_mm

// A winch partway through a move, with distances measured from where it is.
data State {
  limits: Limits,
  speed: Speed,
  frames_left: Frames,
  to_end: Distance,
  room_ahead: Distance,
  room_behind: Distance,
}

// Whether the winch can still stop on the end in time, and can brake within the room that it has.
spec fn State.can_land(self) -> Bool {
  @speed.abs() <= @limits.speed
    and @speed.abs() <= (@frames_left + 1) * @limits.acceleration
    and -@room_behind <= @to_end <= @room_ahead
    and -@limits.farthest(-@speed, @frames_left)
      <= @to_end
      <= @limits.farthest(@speed, @frames_left)
    and @limits.overrun(@speed) <= @room_ahead
    and @limits.overrun(-@speed) <= @room_behind
}

// The same state with forwards and backwards swapped.
fn State.mirrored(self) -> State {
  State {
    ..self,
    speed: -@speed,
    to_end: -@to_end,
    room_ahead: @room_behind,
    room_behind: @room_ahead,
  }
}

// The longest step forwards that keeps to the limits and leaves enough frames to stop.
fn State.top_step(self) -> Speed {
  min(min(@limits.speed, @speed + @limits.acceleration), @frames_left * @limits.acceleration)
}

spec fn State.can_take(self, step: Int) -> Bool { -@mirrored().top_step() <= step <= @top_step() }

// Whether the winch, after `step`, can still get as far forwards as the end, and can still brake
// within the room behind it.
spec fn State.suffices(self, step: Int) -> Bool {
  step + @limits.farthest(step, @frames_left - 1) >= @to_end
    and @limits.overrun(-step) - step <= @room_behind
}

spec fn State.is_safe(self, step: Int) -> Bool {
  @can_take(step) and @suffices(step) and @mirrored().suffices(-step)
}

fn State.is_enough(self, step: Speed) -> Bool {
  proved require @frames_left >= 1 and @can_take(step)
  claim result == @suffices(step)

  step + @limits.reach(step, @frames_left - 1) >= @to_end
    and @limits.braking_distance(-step) - step <= @room_behind
}

// Raises a step that isn't enough to the lowest one that is.
fn State.raised(self, step: Speed) -> Speed {
  proved require @can_land() and @frames_left >= 1 and @can_take(step) and not @suffices(step)
  claim @is_safe(result)

  var too_low = step, enough = @top_step()
  while enough - too_low > 1 {
    invariant step <= too_low < enough <= @top_step()

    // So the search ends on a step that's enough, just above one that isn't.
    invariant @suffices(enough) and not @suffices(too_low)

    middle = too_low + (enough - too_low) / 2
    if @is_enough(middle) { enough = middle } else { too_low = middle }
  }

  proof next_step_is_not_too_much(self, too_low)
  enough
}

// The step nearest to `wanted` after which the winch can still land.
fn State.safe_step(self, wanted: Int) -> Speed {
  proved require @can_land() and @frames_left >= 1
  claim @is_safe(result)

  // It only leaves the route when it has to.
  claim if @is_safe(wanted) { result == wanted }

  mirrored = @mirrored()
  step = wanted.clamp(-mirrored.top_step(), @top_step())
  if not @is_enough(step) { return @raised(step) }
  if not mirrored.is_enough(-step) { return -mirrored.raised(-step) }
  step
}

// The route's own step, corrected by up to a millimetre toward the route. A larger correction would
// make a winch with little acceleration swing from one side of the route to the other.
fn wanted_step(position: Int, from: F64, to: F64) -> Int {
  correction = (from - F64(position)).clamp(-1.0, 1.0)
  (to - from + correction).round().to_int() else panic("a route's steps are finite")
}

fn last_step(track: [Int]) -> Int {
  proved require track.size >= 1 and winch.step_into(track, track.size - 1).abs() <= max_mm

  if track.size == 1 { 0 } else { track[track.size - 1] - track[track.size - 2] }
}

// Whether the winch is somewhere that this move can judge, at the end of `track`. After a move with
// more drift, that may be outside its own bounds, and then it can't take over.
pub spec fn Move.takes_in(self, track: [Int]) -> Bool {
  1 <= track.size <= @deadline + 1
    and track[track.size - 1].abs() <= 2 * max_mm
    and winch.step_into(track, track.size - 1).abs() <= @limits.speed
}

fn Move.state_after(self, track: [Int]) -> State {
  proved require @takes_in(track)

  position = track[track.size - 1]
  State {
    limits: @limits,
    speed: last_step(track),
    frames_left: @deadline + 1 - track.size,
    to_end: @end - position,
    room_ahead: @high() - position,
    room_behind: position - @low(),
  }
}

// Whether a winch that has followed `track` can go on to land this move.
pub fn Move.can_take_over(self, track: [Int]) -> Bool {
  proved require @takes_in(track)
  claim result == @state_after(track).can_land()

  // From rest on the start, all that it takes is the time.
  claim if track[track.size - 1] == @start and winch.step_into(track, track.size - 1) == 0 {
    result == (@limits.farthest(0, @deadline + 1 - track.size) >= (@end - @start).abs())
  }

  State { limits, speed, frames_left, to_end, room_ahead, room_behind } = @state_after(track)
  speed.abs() <= (frames_left + 1) * limits.acceleration
    and -limits.reach(-speed, frames_left) <= to_end <= limits.reach(speed, frames_left)
    and limits.braking_distance(speed) <= room_ahead
    and limits.braking_distance(-speed) <= room_behind
}

// Adds a position for each frame up to `last`, as near to `route`'s as the rules let it be.
pub fn Move.follow(self, route: [F64], edit track: List<Int>, last: Frames) {
  require last < route.size
  proved require @takes_in(track) and @can_take_over(track) and track.size - 1 <= last <= @deadline
  claim track.size == last + 1
    and every frame in 0..(old track).size { track[frame] == (old track)[frame] }
  claim every frame in (old track).size..=last {
    @limits.allow_frame(track, frame) and @low() <= track[frame] <= @high()
  }

  // At the deadline it has landed, and can stop.
  claim if last == @deadline { track[last] == @end and @limits.allow_frame(track, last + 1) }

  var state = @state_after(track)
  for frame in track.size - 1..last {
    invariant track.size == frame + 1

    // A safe step keeps this true, and with no frames left it means that the winch has landed.
    invariant state.can_land()
      and state.limits == @limits
      and state.frames_left == @deadline - frame
    invariant state.to_end == @end - track[frame] and state.speed == winch.step_into(track, frame)
    invariant state.room_ahead == @high() - track[frame]
      and state.room_behind == track[frame] - @low()

    step = state.safe_step(wanted_step(track[frame], route[frame], route[frame + 1]))
    track.push(track[frame] + step)
    state = State {
      ..state,
      speed: step,
      frames_left: state.frames_left - 1,
      to_end: state.to_end - step,
      room_ahead: state.room_ahead - step,
      room_behind: state.room_behind + step,
    }
  }
}
