// Gives each cue as much of its drift as its limits have room for. Shrinking all of an axis's bob
// keeps it smooth, where cutting off its peaks would show as a jolt.
//
// The bob goes on in layers. The first covers a whole stretch, and is as thick as the cue that asks
// for least, or has least room, allows. Each run of cues that can take more then gets another,
// which eases in and out beside the cues that are full. A layer is measured with its easing, so
// that fits the limits too. A level is a part of the stretch's bob, which has the size of its
// largest drift, and a share is a part of one cue's own drift.
import ./bob
import ./scene { Run, Scene }
import ./space { Axis, Vec3 }
import ./winch { Limits }

// More of the bob on one axis, for a run of cues that has the level `below` already, from `depth`
// layers.
data Layer {
  axis: Axis,
  run: Run,
  below: F64,
  depth: Int,
  first_frame: Int,
  last_frame: Int,
  eases_in: Bool,
  eases_out: Bool,
  ease_frames: F64,
}

fn Layer.new(scene: Scene, axis: Axis, run: Run, below: F64, depth: Int) -> Layer {
  (first_frame, last_frame) = scene.frames_of(run)
  Layer {
    axis,
    run,
    below,
    depth,
    first_frame,
    last_frame,
    eases_in: scene.follows_float(run.first),
    eases_out: scene.flown_ending(run.last) == :float,
    ease_frames: bob.fade_frames(last_frame - first_frame, scene.period),
  }
}

// What the layer would add at this frame, if it were as thick as the whole bob. That's nothing on
// its first frame and its last, so it takes none of the room of the cues beside it.
fn Layer.offset_at(self, offsets: [Vec3], frame: Int) -> F64 {
  if frame < @first_frame or frame > @last_frame { return 0.0 }

  var offset = offsets[frame].on(@axis)
  if @eases_in {
    offset *= bob.fade_in(F64(frame - @first_frame) / @ease_frames)
  }

  if @eases_out {
    offset *= bob.fade_in(F64(@last_frame - frame) / @ease_frames)
  }

  offset
}

// The largest share of `extra`, up to all of it, that can be added to `used` within `limit`.
fn share_that_fits(used: F64, extra: F64, limit: F64) -> F64 {
  room = max(0.0, limit - if extra < 0.0 { -used } else { used })
  if extra.abs() <= room { 1.0 } else { room / extra.abs() }
}

fn step_into(route: [Vec3], frame: Int, axis: Axis) -> F64 {
  if 1 <= frame < route.size { route[frame].on(axis) - route[frame - 1].on(axis) } else { 0.0 }
}

// How thick the layer can be in a cue with these frames, counting the step that leaves the last.
fn Layer.room(self, frames: (Int, Int), limits: Limits, route: [Vec3], offsets: [Vec3]) -> F64 {
  (first, last) = frames
  var room = 1.0
  var last_used = step_into(route, first, @axis)
  var last_extra = @offset_at(offsets, first) - @offset_at(offsets, first - 1)
  for frame in first + 1..=last + 1 {
    used = step_into(route, frame, @axis)
    extra = @offset_at(offsets, frame) - @offset_at(offsets, frame - 1)
    by_speed = share_that_fits(used, extra, F64(limits.speed))
    by_acceleration =
      share_that_fits(used - last_used, extra - last_extra, F64(limits.acceleration))
    room = min(room, min(by_speed, by_acceleration))
    last_used = used
    last_extra = extra
  }

  room
}

// A share as it's reported.
pub fn percent(share: F64) -> F64 { (share * 100.0).floor() }

// Nothing is all of nothing, so a cue that asks for no drift never loses any.
fn part_of(part: F64, whole: F64) -> F64 {
  if part == whole { 1.0 } else { part / whole }
}

// The level at which each cue would have all of its own drift.
fn levels_asked(scene: Scene, axis: Axis) -> List<F64> {
  scene.stretches().flat_map(stretch => {
    largest = F64(scene.largest_drift(stretch).on(axis))
    scene.cues[stretch.first..=stretch.last].map(cue => part_of(F64(cue.drift.on(axis)), largest))
  })
}

// How much more a cue can take. Neighbors with the same need share their next layer.
type Need = nothing | a_little | more

const exact_depth = 100

// What a cue that can take `level` needs once this layer has brought its run up to `top`. `highest`
// is the most that any cue of the run can take.
//
// With a layer for each different level, a scene of many cues could take time in proportion to
// their square. So every cue in the same whole percent of its own drift counts as full. That can't
// thin out cues that ask for different drifts, since they have to get all of them. So in a deep
// pile, those that need only a little are topped up apart, and the rest skip their levels.
fn Layer.need_after(self, top: F64, highest: F64, level: F64, asked: F64) -> Need {
  if percent(part_of(level, asked)) <= percent(part_of(top, asked)) { return :nothing }

  is_near = level - top <= min(top, highest - top) / 20.0
  if @depth >= exact_depth and asked < 1.0 and is_near { :a_little } else { :more }
}

// Adds one axis of the bob to `route`, and returns each cue's share.
fn fill(scene: Scene, axis: Axis, offsets: [Vec3], edit route: List<Vec3>) -> List<F64> {
  asked = levels_asked(scene, axis)
  var levels = copy asked
  var layers = scene.stretches().map(stretch => Layer(scene, axis, stretch, 0.0, 0))
  while layers.pop() is some(layer) {
    Run { first, last } = layer.run
    var top = 1.0, highest = 0.0
    for index in first..=last {
      frames = scene.frames_of(Run { first: index, last: index })
      room = layer.room(frames, scene.limits, route, offsets)
      levels[index] = min(levels[index], layer.below + room)
      top = min(top, levels[index])
      highest = max(highest, levels[index])
    }

    thickness = axis.unit() * (top - layer.below)
    for frame in layer.first_frame..=layer.last_frame {
      route[frame] += thickness * layer.offset_at(offsets, frame)
    }

    var group_first = first, group = Need.nothing
    for index in first..=last + 1 {
      need = if index <= last {
        layer.need_after(top, highest, levels[index], asked[index])
      } else {
        :nothing
      }

      if need != group {
        if group != :nothing {
          run = Run { first: group_first, last: index - 1 }
          layers.push(Layer(scene, axis, run, top, layer.depth + 1))
        }

        group_first = index
        group = need
      }

      if index <= last and need == :nothing { levels[index] = top }
    }
  }

  List.filled_by(levels.size, index => part_of(levels[index], asked[index]))
}

// Adds the bob to `route`, and returns the share of its own drift that each cue got, from 0 to 1.
pub fn add_bob(scene: Scene, edit route: List<Vec3>) -> List<Vec3> {
  offsets = bob.offsets(scene)
  x = fill(scene, :x, offsets, edit route)
  y = fill(scene, :y, offsets, edit route)
  z = fill(scene, :z, offsets, edit route)
  List.filled_by(scene.cues.size, index => Vec3 { x: x[index], y: y[index], z: z[index] })
}
