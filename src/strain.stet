// Finds the frames that come near a limit.
import ./flight { Flight }
import ./winch { Limit, Limits }

pub const near_percent = 90

pub type Kind = speed | acceleration

// The step that arrives at `frame`. The prop is at rest before the cue and after it.
pub fn speed_at(track: [Int], frame: Int) -> Int {
  if 1 <= frame < track.size { track[frame] - track[frame - 1] } else { 0 }
}

// How the step that leaves `frame` differs from the one that arrives.
fn acceleration_at(track: [Int], frame: Int) -> Int {
  speed_at(track, frame + 1) - speed_at(track, frame)
}

pub fn Kind.limit(self, limits: Limits) -> Limit {
  match self {
    :speed => limits.speed
    :acceleration => limits.acceleration
  }
}

fn Kind.on_track(self, track: [Int], frame: Int) -> Int {
  match self {
    :speed => speed_at(track, frame).abs()
    :acceleration => acceleration_at(track, frame).abs()
  }
}

// The speed or the acceleration of the axis that's working hardest at `frame`.
fn Kind.at(self, flown: Flight, frame: Int) -> Int {
  max(@on_track(flown.x, frame), max(@on_track(flown.y, frame), @on_track(flown.z, frame)))
}

pub fn Kind.peak(self, flown: Flight) -> Int {
  var peak = 0
  for frame in 0..flown.x.size { peak = max(peak, @at(flown, frame)) }
  peak
}

spec fn Kind.is_near_on(self, track: [Int], frame: Int, limits: Limits) -> Bool {
  arriving = winch.step_into(track, frame)
  leaving = winch.step_into(track, frame + 1)
  match self {
    :speed => 10 * arriving.abs() >= 9 * limits.speed
    :acceleration => 10 * (leaving - arriving).abs() >= 9 * limits.acceleration
  }
}

spec fn Kind.is_near(self, flown: Flight, frame: Int) -> Bool {
  limits = flown.scene.limits
  @is_near_on(flown.x, frame, limits)
    or @is_near_on(flown.y, frame, limits)
    or @is_near_on(flown.z, frame, limits)
}

// Whether `frames` has each frame of the flight that's near this limit, and nothing else.
spec fn Kind.picks(self, flown: Flight, frames: [Int]) -> Bool {
  (every frame in frames { 0 <= frame < flown.x.size })
    and every frame in 0..flown.x.size { frames.has(frame) == @is_near(flown, frame) }
}

pub spec fn is_rising(frames: [Int]) -> Bool {
  every later in 1..frames.size { frames[later - 1] < frames[later] }
}

// The frames, in order, at which any axis uses at least `near_percent` of this limit.
pub fn Kind.near_frames(self, flown: Flight) -> List<Int> {
  claim @picks(flown, result) and is_rising(result)

  var near = List<Int>()
  for frame in 0..flown.x.size {
    invariant every found in near { 0 <= found < frame }

    if 100 * @at(flown, frame) >= near_percent * @limit(flown.scene.limits) { near.push(frame) }
  }

  near
}

// The frames to mark for one of the limits.
pub type Marks { pub readonly kind: Kind, pub readonly frames: List<Int> }
  claim is_rising(@frames)

pub fn marks(flown: Flight) -> List<Marks> {
  claim result.size == 2 and result[0].kind == :speed and result[1].kind == :acceleration
  claim every each_kind in result { each_kind.kind.picks(flown, each_kind.frames) }

  Kind.all.map(kind => Marks { kind, frames: kind.near_frames(flown) })
}
