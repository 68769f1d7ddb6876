// Plans a whole cue, on all three axes.
import ./bob
import ./cue { Cue }
import ./pilot
import ./scene { Scene }
import ./space { Axis, Vec3 }
import ./straight
import ./winch { Frames }

// Each axis's position at every frame of a cue, and the share of the drift that it had room for.
pub type Flight {
  pub readonly cue: Cue,
  pub readonly x: List<Int>,
  pub readonly y: List<Int>,
  pub readonly z: List<Int>,
  pub readonly drift_share: Vec3,
}
  // These are on the type, so that they hold of whatever is written or drawn, however it was made.
  claim meets_cue(@cue, @x, @y, @z)
  claim stays_near(@x, @cue.start.x, @cue.end.x, @cue.drift.x)
  claim stays_near(@y, @cue.start.y, @cue.end.y, @cue.drift.y)
  claim stays_near(@z, @cue.start.z, @cue.end.z, @cue.drift.z)

pub fn Flight.track(self, axis: Axis) -> [Int] {
  match axis {
    :x => @x
    :y => @y
    :z => @z
  }
}

// A line for each way that the flight has less drift than its cue asked for. Standard error and the
// picture both show these, so that they can't disagree.
pub fn Flight.lost_drift(self) -> List<Text> {
  var lines = List<Text>()
  if bob.duration_needed(@cue) is some(frames) {
    lines.push(
      "the cue is too brief for all of the drift: give it {frames} frames, or a shorter --period"
    )
  }

  for axis in Axis.all {
    share = @drift_share.on(axis)
    if share < 1.0 {
      percent = (share * 100.0).floor().to_fixed(0)
      lines.push("the limits leave room for {percent}% of the drift on {axis.name}")
    }
  }

  lines
}

pub data TooShort { shortest: Frames }

pub TooShort is Shown {
  fn text(self) -> LogLine {
    "the cue is too short for these limits: the shortest that would work is --duration {@shortest}"
  }
}

// Whether these tracks take the prop from the cue's start to its end, on time and within its
// limits.
pub spec fn meets_cue(cue: Cue, x: [Int], y: [Int], z: [Int]) -> Bool {
  frames = cue.duration + 1
  x.size == frames
    and y.size == frames
    and z.size == frames
    and x[0] == cue.start.x
    and y[0] == cue.start.y
    and z[0] == cue.start.z
    and x[frames - 1] == cue.end.x
    and y[frames - 1] == cue.end.y
    and z[frames - 1] == cue.end.z
    and cue.limits.allow(x)
    and cue.limits.allow(y)
    and cue.limits.allow(z)
}

spec fn stays_near(track: [Int], start: Int, end: Int, drift: Int) -> Bool {
  every position in track {
    min(start, end) - drift <= position <= max(start, end) + drift
  }
}

fn fly_axis(scene: Scene, axis: Axis, route: [Vec3]) -> List<Int> {
  proved require scene.has_time()

  pilot.fly(scene, axis, route.map(position => position.on(axis)))
}

pub fn plan(cue: Cue) -> Flight {
  claim if cue.duration >= cue.shortest_duration() {
    succeeds and result.cue == cue
  } else {
    fails TooShort { shortest } and shortest == cue.shortest_duration()
  }

  shortest = cue.shortest_duration()
  if cue.duration < shortest { fail TooShort { shortest } }

  var route = straight.route(cue)
  offsets = bob.offsets(cue)
  drift_share = bob.gain(cue, route, offsets)
  for frame, offset in offsets { route[frame] += offset * drift_share }

  scene = Scene.of(cue)
  Flight {
    cue,
    x: fly_axis(scene, :x, route),
    y: fly_axis(scene, :y, route),
    z: fly_axis(scene, :z, route),
    drift_share,
  }
}

// A cue that any tracks at all could meet is never refused.
pub proof fn only_impossible_cues_are_refused(cue: Cue, x: [Int], y: [Int], z: [Int]) {
  require meets_cue(cue, x, y, z)
  claim cue.duration >= cue.shortest_duration()

  // No axis can beat its own shortest duration, and the cue's is the longest of the three.
  winch.nothing_is_quicker(cue.limits, cue.start.x, cue.end.x, x)
  winch.nothing_is_quicker(cue.limits, cue.start.y, cue.end.y, y)
  winch.nothing_is_quicker(cue.limits, cue.start.z, cue.end.z, z)
}

// So the duration that a refusal names is accepted when it's asked for, and one frame less isn't.
pub proof fn shortest_is_the_same_when_asked_again(cue: Cue, duration: Frames) {
  claim Cue { ..cue, duration }.shortest_duration() == cue.shortest_duration()
}
