// Cues for the tests of several modules.
import random
import ./cue { Cue, DriftSize, Ending, Length, Period }
import ./flight { Flight }
import ./scene { Scene }
import ./space { Point }
import ./straight { StraightMove }
import ./winch { Frames, Limits }

// What a command line asks for when it has no sheet. It's flat, so that a test can vary one part.
pub data LoneCue {
  start: Point,
  end: Point,
  duration: Length,
  limits: Limits,
  drift: DriftSize,
  period: Period,
  seed: u64,
}

pub fn LoneCue.scene(self) -> Scene {
  cues: List<Cue> = [Cue.alone(@end, @duration, @drift)]
  Scene { start: @start, cues, limits: @limits, period: @period, seed: @seed }
}

pub fn LoneCue.straight_move(self) -> StraightMove { @scene().straight_move(0) }
pub fn LoneCue.shortest_duration(self) -> Int { @scene().shortest_duration(0) }
pub fn LoneCue.flown(self) -> Flight { flight.plan(@scene()) }

// A move with no drift, which takes at least 169 frames.
pub fn crossing(duration: Frames) -> LoneCue {
  LoneCue {
    start: Point { x: -3000, y: 0, z: 6000 },
    end: Point { x: 3000, y: 1500, z: 4000 },
    duration,
    limits: Limits { speed: 40, acceleration: 2 },
    drift: DriftSize { x: 0, y: 0, z: 0 },
    period: 150,
    seed: 0,
  }
}

pub type Coordinate = Int where -3000 <= it <= 3000
pub type SpeedLimit = Int where 1 <= it <= 80
pub type AccelerationLimit = Int where 1 <= it <= 12
pub type SampleDrift = Int where 0 <= it <= 1000
pub type SamplePeriod = Int where 1 <= it <= 300

// A cue that can be flown, with some frames to spare.
pub data Sample {
  start: [Coordinate; 3],
  end: [Coordinate; 3],
  speed: SpeedLimit,
  acceleration: AccelerationLimit,
  spare_frames: u8,
  drift: [SampleDrift; 3],
  period: SamplePeriod,
  seed: u64,
}

pub fn Sample.cue(self) -> LoneCue {
  untimed = LoneCue {
    start: Point { x: @start[0], y: @start[1], z: @start[2] },
    end: Point { x: @end[0], y: @end[1], z: @end[2] },
    duration: 0,
    limits: Limits { speed: @speed, acceleration: @acceleration },
    drift: DriftSize { x: @drift[0], y: @drift[1], z: @drift[2] },
    period: @period,
    seed: @seed,
  }

  LoneCue { ..untimed, duration: untimed.shortest_duration() + @spare_frames }
}

// A later cue of a sample scene. It hangs if it has no `end`, and a quarter of the moves are as
// quick as they can be.
pub data SampleCue { end: [Coordinate; 3]?, spare_frames: u8, lands: u8 }

pub data SampleScene { first: Sample, floats: Bool, later: List<SampleCue> } where later.size <= 6

pub fn SampleScene.scene(self) -> Scene {
  var cue = @first.cue(), last_frame = cue.duration
  ending: Ending = if @floats and not @later.is_empty() { :float } else { :land }
  var cues: List<Cue> = [
    Cue {
      origin: :sheet("cue 0"),
      last_frame,
      end: cue.end,
      drawn_ending: ending,
      drift: cue.drift,
    },
  ]
  for index, next in @later {
    end = next.end.map(([x, y, z]) => Point { x, y, z }) else cue.end
    cue = LoneCue { ..cue, start: cue.end, end }
    last_frame += 1 + cue.shortest_duration()
    if next.spare_frames % 4 != 0 { last_frame += next.spare_frames }
    lands = next.lands % 4 == 3 or index == @later.size - 1
    cues.push(Cue {
      origin: :sheet("cue {index + 1}"),
      last_frame,
      end,
      drawn_ending: if lands { :land } else { :float },
      drift: cue.drift,
    })
  }

  Scene { ..@first.cue().scene(), cues }
}

// The same scene, with each cue's drift chosen by its index.
pub fn with_drifts(scene: Scene, drift_of: fn(Int) -> DriftSize) -> Scene {
  cues =
    List.filled_by(scene.cues.size, index => Cue { ..scene.cues[index], drift: drift_of(index) })
  Scene { ..scene, cues }
}

// A sample scene in which each cue may have a drift of its own.
pub data MixedScene { usual: SampleScene, drifts: [[SampleDrift; 3]?; 7] }

pub fn MixedScene.scene(self) -> Scene {
  scene = @usual.scene()
  with_drifts(
    scene,
    index => @drifts[index].map(([x, y, z]) => DriftSize { x, y, z }) else scene.cues[index].drift,
  )
}

// Runs the test on the scene with one drift for all of its cues, and again with their own. Drawing
// each cue's drift by itself would seldom give them all the same.
pub fn MixedScene.each_scene(self) -> Scene { each(@usual.scene(), @scene()) }

// The same scene, with these drifts up and down and none sideways.
pub fn with_heights(scene: Scene, drifts: [Int]) -> Scene {
  with_drifts(scene, index => DriftSize { x: 0, y: 0, z: drifts[index] })
}

// Straight up and down. Each row is a cue's duration, height and ending.
pub fn vertical(limits: Limits, drift: SampleDrift, rows: [(Int, Int, Ending)]) -> Scene {
  var cues = List<Cue>(), last_frame = 0
  for index, (duration, z, ending) in rows {
    last_frame += duration
    cues.push(Cue {
      origin: :sheet("cue {index}"),
      last_frame,
      end: Point { x: 0, y: 0, z },
      drawn_ending: ending,
      drift: DriftSize { x: 0, y: 0, z: drift },
    })
  }

  Scene { start: Point { x: 0, y: 0, z: 0 }, cues, limits, period: 150, seed: 7 }
}

// Slow moves among the quickest, on a winch with little acceleration, so that it often comes to a
// float behind its route. Generated values lean small, so a seed spreads these out.
pub fn tight_scene(seed: u64) -> Scene {
  var rng = random.new(seed)
  limits = Limits { speed: 5 + rng.below(100), acceleration: 1 + rng.below(3) }
  var cue = LoneCue { ..crossing(0), limits, period: 20 + rng.below(200), seed }
  first = LoneCue { ..cue, start: cue.end }
  var cues = List<Cue>(), last_frame = 0
  for index in 0..8 {
    end = List.filled_by(3, _ => rng.below(6001) - 3000)
    cue = LoneCue { ..cue, start: cue.end, end: Point { x: end[0], y: end[1], z: end[2] } }
    shortest = cue.shortest_duration() + min(index, 1)
    last_frame += shortest * (1 + rng.below(2)) + rng.below(3)
    sizes = List.filled_by(3, _ => if rng.below(3) == 0 { 0 } else { rng.below(501) })
    cues.push(Cue {
      origin: :sheet("cue {index}"),
      last_frame,
      end: cue.end,
      drawn_ending: if index < 7 { :float } else { :land },
      drift: DriftSize { x: sizes[0], y: sizes[1], z: sizes[2] },
    })
  }

  Scene { ..first.scene(), cues }
}

pub fn name_of(cue: Cue) -> Text {
  :sheet(name) = cue.origin else panic("the cue is from a sheet")
  name
}
