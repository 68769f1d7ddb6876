// Gives each cue as much of its drift as its limits have room for. Shrinking all of an axis's bob
// keeps it smooth, where cutting off its peaks would show as a jolt.
//
// The bob goes on in layers. The first covers a whole stretch, and is as thick as the cue that asks
// for least, or has least room, allows. Each run of cues that can take more then gets another,
// which eases in and out beside the cues that are full. A layer is measured with its easing, so
// that fits the limits too. A level is a part of the stretch's bob, which has the size of its
// largest drift, and a share is a part of one cue's own drift.
import ./bob
import ./scene { Run, Scene }
import ./space { Axis, Vec3 }
import ./winch { Limits }

// More of the bob on one axis, for a run of cues that has the level `below` already, from `depth`
// layers.
data Layer {
  axis: Axis,
  run: Run,
  below: F64,
  depth: Int,
  first_frame: Int,
  last_frame: Int,
  eases_in: Bool,
  eases_out: Bool,
  ease_frames: F64,
}

fn Layer.new(scene: Scene, axis: Axis, run: Run, below: F64, depth: Int) -> Layer {
  (first_frame, last_frame) = scene.frames_of(run)
  Layer {
    axis,
    run,
    below,
    depth,
    first_frame,
    last_frame,
    eases_in: scene.follows_float(run.first),
    eases_out: scene.flown_ending(run.last) == :float,
    ease_frames: bob.fade_frames(last_frame - first_frame, scene.period),
  }
}

// What the layer would add at this frame, if it were as thick as the whole bob. That's nothing on
// its first frame and its last, so it takes none of the room of the cues beside it.
fn Layer.offset_at(self, offsets: [Vec3], frame: Int) -> F64 {
  if frame < @first_frame or frame > @last_frame { return 0.0 }

  var offset = offsets[frame].on(@axis)
  if @eases_in {
    offset *= bob.fade_in(F64(frame - @first_frame) / @ease_frames)
  }

  if @eases_out {
    offset *= bob.fade_in(F64(@last_frame - frame) / @ease_frames)
  }

  offset
}

// The largest share of `extra`, up to all of it, that can be added to `used` within `limit`.
fn share_that_fits(used: F64, extra: F64, limit: F64) -> F64 {
  room = max(0.0, limit - if extra < 0.0 { -used } else { used })
  if extra.abs() <= room { 1.0 } else { room / extra.abs() }
}

fn step_into(route: [Vec3], frame: Int, axis: Axis) -> F64 {
  if 1 <= frame < route.size { route[frame].on(axis) - route[frame - 1].on(axis) } else { 0.0 }
}

// How thick the layer can be in a cue with these frames, counting the step that leaves the last.
fn Layer.room(self, frames: (Int, Int), limits: Limits, route: [Vec3], offsets: [Vec3]) -> F64 {
  (first, last) = frames
  var room = 1.0
  var last_used = step_into(route, first, @axis)
  var last_extra = @offset_at(offsets, first) - @offset_at(offsets, first - 1)
  for frame in first + 1..=last + 1 {
    used = step_into(route, frame, @axis)
    extra = @offset_at(offsets, frame) - @offset_at(offsets, frame - 1)
    by_speed = share_that_fits(used, extra, F64(limits.speed))
    by_acceleration =
      share_that_fits(used - last_used, extra - last_extra, F64(limits.acceleration))
    room = min(room, min(by_speed, by_acceleration))
    last_used = used
    last_extra = extra
  }

  room
}

// A share as it's reported.
pub fn percent(share: F64) -> F64 { (share * 100.0).floor() }

// Nothing is all of nothing, so a cue that asks for no drift never loses any.
fn part_of(part: F64, whole: F64) -> F64 {
  if part == whole { 1.0 } else { part / whole }
}

// The levels of one axis, by cue.
data Levels {
  asked: List<F64>,     // What would give the cue all of its own drift.
  ceilings: List<F64>,  // The most that it could take, as far as the layers have been measured.
  given: List<F64>,     // What the layers have brought it up to.
}

fn Levels.new(scene: Scene, axis: Axis) -> Levels {
  asked = scene.stretches().flat_map(stretch => {
    largest = F64(scene.largest_drift(stretch).on(axis))
    scene.cues[stretch.first..=stretch.last].map(cue => part_of(F64(cue.drift.on(axis)), largest))
  })

  Levels { asked, ceilings: asked, given: List.filled(asked.size, 0.0) }
}

// The lowest and the highest of the ceilings in a layer's run. The layer goes up to the lowest.
data Headroom { lowest: F64, highest: F64 }

// Lowers each cue's ceiling to what the limits leave room for in this layer.
fn Layer.measure(
  self,
  scene: Scene,
  offsets: [Vec3],
  route: [Vec3],
  edit ceilings: List<F64>,
) -> Headroom {
  var lowest = 1.0, highest = 0.0
  for index in @run.first..=@run.last {
    frames = scene.frames_of(Run { first: index, last: index })
    ceilings[index] = min(ceilings[index], @below + @room(frames, scene.limits, route, offsets))
    lowest = min(lowest, ceilings[index])
    highest = max(highest, ceilings[index])
  }

  Headroom { lowest, highest }
}

// Brings the run's bob up to the level `top`.
fn Layer.add(self, top: F64, offsets: [Vec3], edit route: List<Vec3>, edit given: List<F64>) {
  thickness = @axis.unit() * (top - @below)
  for frame in @first_frame..=@last_frame { route[frame] += thickness * @offset_at(offsets, frame) }
  for index in @run.first..=@run.last { given[index] = top }
}

// With a layer for each different level, a scene of many cues could take time in proportion to
// their square. So a cue counts as full once it's in the same whole percent of its own drift as its
// ceiling is.
fn Levels.is_full(self, index: Int) -> Bool {
  asked = @asked[index]
  percent(part_of(@ceilings[index], asked)) <= percent(part_of(@given[index], asked))
}

// Whole percents keep the pile to about this many layers if the cues all ask for the same drift.
// They can't thin out cues that ask for different drifts, since each has to get all of its own. So
// from this depth, cues that are nearly full are topped up apart, and the rest skip their levels.
const deep_pile = 100

// A cue is nearly full if what it lacks is within a twentieth of the level that it has. The bob
// falls back to that level at its joins, so this is the dip of 5% that NOTES.md allows. It also has
// to be within a twentieth of the run's remaining headroom, so that the cues which are topped up
// apart have a much narrower range of levels to climb.
const nearness_divisor = 20.0

fn Levels.is_nearly_full(self, index: Int, headroom: Headroom) -> Bool {
  // A cue that asks for the stretch's largest drift is only held back by the limits, and whole
  // percents are enough to thin those out. So a scene with one drift never has the dip.
  if @asked[index] >= 1.0 { return false }

  given = @given[index]
  @ceilings[index] - given <= min(given, headroom.highest - given) / nearness_divisor
}

// How much more a cue can take. Neighbors with the same need share their next layer.
type Need = nothing | a_little | more

fn Layer.need_after(self, levels: Levels, index: Int, headroom: Headroom) -> Need {
  if levels.is_full(index) { return :nothing }
  if @depth >= deep_pile and levels.is_nearly_full(index, headroom) { :a_little } else { :more }
}

// The runs of cues that get a layer on top of this one.
fn Layer.runs_above(self, levels: Levels, headroom: Headroom) -> List<Run> {
  var runs = List<Run>(), previous = Need.nothing
  for index in @run.first..=@run.last {
    need = @need_after(levels, index, headroom)
    match need {
      :nothing => {}
      :a_little | :more if need == previous => runs[runs.size - 1].last = index
      :a_little | :more => runs.push(Run { first: index, last: index })
    }

    previous = need
  }

  runs
}

// Adds one axis of the bob to `route`, and returns each cue's share.
fn fill(scene: Scene, axis: Axis, offsets: [Vec3], edit route: List<Vec3>) -> List<F64> {
  var levels = Levels(scene, axis)
  var layers = scene.stretches().map(stretch => Layer(scene, axis, stretch, 0.0, 0))
  while layers.pop() is some(layer) {
    headroom = layer.measure(scene, offsets, route, edit levels.ceilings)
    layer.add(headroom.lowest, offsets, edit route, edit levels.given)
    for run in layer.runs_above(levels, headroom) {
      layers.push(Layer(scene, axis, run, headroom.lowest, layer.depth + 1))
    }
  }

  List.filled_by(scene.cues.size, index => part_of(levels.given[index], levels.asked[index]))
}

// Adds the bob to `route`, and returns the share of its own drift that each cue got, from 0 to 1.
pub fn add_bob(scene: Scene, edit route: List<Vec3>) -> List<Vec3> {
  offsets = bob.offsets(scene)
  x = fill(scene, :x, offsets, edit route)
  y = fill(scene, :y, offsets, edit route)
  z = fill(scene, :z, offsets, edit route)
  List.filled_by(scene.cues.size, index => Vec3 { x: x[index], y: y[index], z: z[index] })
}
