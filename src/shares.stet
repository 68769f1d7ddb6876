// Gives each cue as much of its drift as its limits have room for. Shrinking all of an axis's bob
// keeps it smooth, where cutting off its peaks would show as a jolt.
//
// The bob goes on in layers. The first covers a whole stretch, and is as thick as the cue that asks
// for least, or has least room, allows. Each run of cues that can take more then gets another,
// which eases in and out beside the cues that are full. A layer is measured with its easing, so
// that fits the limits too. A level is a part of the stretch's bob, which has the size of its
// largest drift, and a share is a part of one cue's own drift.
import ./bob
import ./scene { Run, Scene }
import ./space { Axis, Vec3 }
import ./winch { Limits }

// More of the bob on one axis, for a run of cues that has the level `below` already.
data Layer {
  axis: Axis,
  run: Run,
  below: F64,
  first_frame: Int,
  last_frame: Int,
  eases_in: Bool,
  eases_out: Bool,
  ease_frames: F64,
}

fn Layer.new(scene: Scene, axis: Axis, run: Run, below: F64) -> Layer {
  (first_frame, last_frame) = scene.frames_of(run)
  Layer {
    axis,
    run,
    below,
    first_frame,
    last_frame,
    eases_in: run.first > 0 and scene.cues[run.first - 1].ending == :float,
    eases_out: scene.cues[run.last].ending == :float,
    ease_frames: bob.fade_frames(last_frame - first_frame, scene.period),
  }
}

// What the layer would add at this frame, if it were as thick as the whole bob. That's nothing on
// its first frame and its last, so it takes none of the room of the cues beside it.
fn Layer.offset_at(self, offsets: [Vec3], frame: Int) -> F64 {
  if frame < @first_frame or frame > @last_frame { return 0.0 }

  var offset = offsets[frame].on(@axis)
  if @eases_in {
    offset *= bob.fade_in(F64(frame - @first_frame) / @ease_frames)
  }

  if @eases_out {
    offset *= bob.fade_in(F64(@last_frame - frame) / @ease_frames)
  }

  offset
}

// The largest share of `extra`, up to all of it, that can be added to `used` within `limit`.
fn share_that_fits(used: F64, extra: F64, limit: F64) -> F64 {
  room = max(0.0, limit - if extra < 0.0 { -used } else { used })
  if extra.abs() <= room { 1.0 } else { room / extra.abs() }
}

fn step_into(route: [Vec3], frame: Int, axis: Axis) -> F64 {
  if 1 <= frame < route.size { route[frame].on(axis) - route[frame - 1].on(axis) } else { 0.0 }
}

// How thick the layer can be in a cue with these frames, counting the step that leaves the last.
fn Layer.room(self, frames: (Int, Int), limits: Limits, route: [Vec3], offsets: [Vec3]) -> F64 {
  (first, last) = frames
  var room = 1.0
  var last_used = step_into(route, first, @axis)
  var last_extra = @offset_at(offsets, first) - @offset_at(offsets, first - 1)
  for frame in first + 1..=last + 1 {
    used = step_into(route, frame, @axis)
    extra = @offset_at(offsets, frame) - @offset_at(offsets, frame - 1)
    by_speed = share_that_fits(used, extra, F64(limits.speed))
    by_acceleration =
      share_that_fits(used - last_used, extra - last_extra, F64(limits.acceleration))
    room = min(room, min(by_speed, by_acceleration))
    last_used = used
    last_extra = extra
  }

  room
}

// A share as it's reported.
pub fn percent(share: F64) -> F64 { (share * 100.0).floor() }

// Nothing is all of nothing, so a cue that asks for no drift never loses any.
fn part_of(part: F64, whole: F64) -> F64 {
  if part == whole { 1.0 } else { part / whole }
}

// The level at which each cue would have all of its own drift.
fn levels_asked(scene: Scene, axis: Axis) -> List<F64> {
  scene.stretches().flat_map(stretch => {
    largest = F64(scene.largest_drift(stretch).on(axis))
    scene.cues[stretch.first..=stretch.last].map(
      entry => part_of(F64(entry.drift.on(axis)), largest)
    )
  })
}

// Adds one axis of the bob to `route`, and returns each cue's share.
fn fill(scene: Scene, axis: Axis, offsets: [Vec3], edit route: List<Vec3>) -> List<F64> {
  asked = levels_asked(scene, axis)
  var levels = copy asked
  var layers = scene.stretches().map(stretch => Layer(scene, axis, stretch, 0.0))
  while layers.pop() is some(layer) {
    Run { first, last } = layer.run
    var top = 1.0
    for index in first..=last {
      frames = scene.frames_of(Run { first: index, last: index })
      room = layer.room(frames, scene.limits, route, offsets)
      levels[index] = min(levels[index], layer.below + room)
      top = min(top, levels[index])
    }

    thickness = axis.unit() * (top - layer.below)
    for frame in layer.first_frame..=layer.last_frame {
      route[frame] += thickness * layer.offset_at(offsets, frame)
    }

    // Every cue in the same whole percent of its own drift counts as full. Otherwise a scene of
    // many cues could need a layer for each, and so take time in proportion to their square.
    var roomy = first
    for index in first..=last + 1 {
      if index <= last
          and percent(part_of(levels[index], asked[index])) > percent(part_of(top, asked[index])) {
        continue
      }

      if index <= last { levels[index] = top }
      if roomy < index {
        layers.push(Layer(scene, axis, Run { first: roomy, last: index - 1 }, top))
      }

      roomy = index + 1
    }
  }

  List.filled_by(levels.size, index => part_of(levels[index], asked[index]))
}

// Adds the bob to `route`, and returns the share of its own drift that each cue got, from 0 to 1.
pub fn add_bob(scene: Scene, edit route: List<Vec3>) -> List<Vec3> {
  offsets = bob.offsets(scene)
  x = fill(scene, :x, offsets, edit route)
  y = fill(scene, :y, offsets, edit route)
  z = fill(scene, :z, offsets, edit route)
  List.filled_by(scene.cues.size, index => Vec3 { x: x[index], y: y[index], z: z[index] })
}
