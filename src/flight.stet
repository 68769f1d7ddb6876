// Plans a whole cue or scene, on all three axes.
import ./bob
import ./cue { Cue, Length }
import ./pilot
import ./scene { Scene }
import ./shares
import ./space { Axis, Vec3 }
import ./straight
import ./winch

// Each axis's position at every frame of a scene, and the share of its own drift that each cue had
// room for.
pub type Flight {
  pub readonly scene: Scene,
  pub readonly x: List<Int>,
  pub readonly y: List<Int>,
  pub readonly z: List<Int>,
  pub readonly drift_shares: List<Vec3>,
}
  // These are on the type, so that they hold of whatever is written or drawn, however it was made.
  claim pilot.keeps_scene(@scene, :x, @x)
  claim pilot.keeps_scene(@scene, :y, @y)
  claim pilot.keeps_scene(@scene, :z, @z)

pub fn Flight.track(self, axis: Axis) -> [Int] {
  match axis {
    :x => @x
    :y => @y
    :z => @z
  }
}

// A line for each way that the flight has less drift than was asked for. Standard error and the
// picture both show these, so that they can't disagree.
pub fn Flight.lost_drift(self) -> List<Text> {
  var lines = List<Text>()
  for stretch in @scene.stretches() {
    for index in stretch.first..=stretch.last {
      cue = @scene.cues[index]
      if index == stretch.last and bob.duration_needed(@scene, stretch) is some(frames) {
        lines.push(
          cue.message(
            "the cue is too brief for all of the drift: give it {frames} frames, or a shorter --period"
          )
        )
      }

      for axis in Axis.all {
        share = @drift_shares[index].on(axis)
        if share < 1.0 {
          percent = shares.percent(share).to_fixed(0)
          lines.push(
            cue.message("the limits leave room for {percent}% of the drift on {axis.name}")
          )
        }
      }
    }
  }

  lines
}

// A cue that's too short for the limits.
pub data ShortCue { cue: Cue, shortest: Int }
pub data ShortCues { cues: List<ShortCue> }

pub fn ShortCue.message(self) -> Text {
  shortest = match @cue.origin {
    :options => "--duration {@shortest}"
    :sheet(_) => "{@shortest} frames"
  }

  @cue.message("the cue is too short for these limits: the shortest that would work is {shortest}")
}

// Whether the scene has just one cue, and these tracks take the prop from its start to its end, on
// time and within the limits.
pub spec fn meets_lone_cue(scene: Scene, x: [Int], y: [Int], z: [Int]) -> Bool {
  cue = scene.cues[0]
  frames = cue.last_frame + 1
  scene.cues.size == 1
    and x.size == frames
    and y.size == frames
    and z.size == frames
    and x[0] == scene.start.x
    and y[0] == scene.start.y
    and z[0] == scene.start.z
    and x[frames - 1] == cue.end.x
    and y[frames - 1] == cue.end.y
    and z[frames - 1] == cue.end.z
    and scene.limits.allow(x)
    and scene.limits.allow(y)
    and scene.limits.allow(z)
}

spec fn stays_near(track: [Int], start: Int, end: Int, drift: Int) -> Bool {
  every position in track {
    min(start, end) - drift <= position <= max(start, end) + drift
  }
}

fn fly_axis(scene: Scene, axis: Axis, route: [Vec3]) -> List<Int> {
  proved require scene.has_time()

  pilot.fly(scene, axis, route.map(position => position.on(axis)))
}

fn fly(scene: Scene) -> Flight {
  proved require scene.has_time()
  claim result.scene == scene

  var route = straight.scene_route(scene)
  drift_shares = shares.add_bob(scene, edit route)
  Flight {
    scene,
    x: fly_axis(scene, :x, route),
    y: fly_axis(scene, :y, route),
    z: fly_axis(scene, :z, route),
    drift_shares,
  }
}

// Each cue that has less than its shortest duration, in order.
pub spec fn short_cues(scene: Scene, count: Int) -> [ShortCue] {
  if count <= 0 or count > scene.cues.size { return [] }
  shortest = scene.shortest_duration(count - 1)
  earlier = short_cues(scene, count - 1)
  if scene.duration_of(count - 1) >= shortest { return earlier }
  earlier + [ShortCue { cue: scene.cues[count - 1], shortest }]
}

pub fn plan(scene: Scene) -> Flight {
  claim if scene.has_time() {
    succeeds and result.scene == scene
  } else {
    fails ShortCues { cues } and cues == short_cues(scene, scene.cues.size)
  }

  var too_short = List<ShortCue>()
  for index, cue in scene.cues {
    shortest = scene.shortest_duration(index)
    if scene.duration_of(index) < shortest { too_short.push(ShortCue { cue, shortest }) }
  }

  if not too_short.is_empty() { fail ShortCues { cues: too_short } }
  fly(scene)
}

// For a cue by itself, the rules of a scene come to the rules of a cue.
pub proof fn a_lone_cue_is_met(cue: Cue, flown: Flight) {
  require flown.scene.cues.size == 1 and flown.scene.cues[0] == cue
  claim meets_lone_cue(flown.scene, flown.x, flown.y, flown.z)
  claim stays_near(flown.x, flown.scene.start.x, cue.end.x, cue.drift.x)
  claim stays_near(flown.y, flown.scene.start.y, cue.end.y, cue.drift.y)
  claim stays_near(flown.z, flown.scene.start.z, cue.end.z, cue.drift.z)
}

// A cue by itself that any tracks at all could meet is never refused.
pub proof fn only_impossible_cues_are_refused(scene: Scene, x: [Int], y: [Int], z: [Int]) {
  require meets_lone_cue(scene, x, y, z)
  claim scene.has_time()

  // No axis can beat its own shortest duration, and the cue's is the longest of the three.
  winch.nothing_is_quicker(scene.limits, scene.start.x, scene.cues[0].end.x, x)
  winch.nothing_is_quicker(scene.limits, scene.start.y, scene.cues[0].end.y, y)
  winch.nothing_is_quicker(scene.limits, scene.start.z, scene.cues[0].end.z, z)
}

// So the duration that a refusal names is accepted, up to the limit, and one frame less isn't.
pub proof fn shortest_is_the_same_when_asked_again(scene: Scene, duration: Length) {
  require scene.cues.size == 1

  spec again = Scene { ..scene, cues: [Cue { ..scene.cues[0], last_frame: duration }] }
  claim again.shortest_duration(0) == scene.shortest_duration(0)
  claim again.has_time() == (duration >= scene.shortest_duration(0))
}

// Nobody who steps onto the prop is heaved about, whatever the cues on either side ask for.
pub proof fn a_hang_with_no_drift_is_still(flown: Flight, index: Int, axis: Axis, frame: Int) {
  require 0 <= index < flown.scene.cues.size
  require flown.scene.cues[index].drift.on(axis) == 0
  require flown.scene.cues[index].end.on(axis) == flown.scene.start_of(index).on(axis)
  require flown.scene.first_frame(index) <= frame <= flown.scene.cues[index].last_frame
  claim flown.track(axis)[frame] == flown.scene.cues[index].end.on(axis)
}

// Scenes that differ only in their cues' drifts are refused alike, and are told the same durations.
pub proof fn drift_never_changes_a_refusal(scene: Scene, other: Scene) {
  require other.start == scene.start and other.limits == scene.limits
  require other.cues.size == scene.cues.size
  require every index in 0..scene.cues.size {
    other.cues[index] == Cue { ..scene.cues[index], drift: other.cues[index].drift }
  }

  claim other.has_time() == scene.has_time()
  claim every index in 0..scene.cues.size {
    other.duration_of(index) == scene.duration_of(index)
      and other.shortest_duration(index) == scene.shortest_duration(index)
  }
}
