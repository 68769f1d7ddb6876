// Cues for the tests of several modules.
import ./cue { Cue, DriftSize }
import ./space { Point }
import ./winch { Frames, Limits }

// A move with no drift, which takes at least 169 frames.
pub fn crossing(duration: Frames) -> Cue {
  Cue {
    start: Point { x: -3000, y: 0, z: 6000 },
    end: Point { x: 3000, y: 1500, z: 4000 },
    duration,
    limits: Limits { speed: 40, acceleration: 2 },
    drift: DriftSize { x: 0, y: 0, z: 0 },
    period: 150,
    seed: 0,
  }
}

pub type Coordinate = Int where -3000 <= it <= 3000
pub type SpeedLimit = Int where 1 <= it <= 80
pub type AccelerationLimit = Int where 1 <= it <= 12
pub type SampleDrift = Int where 0 <= it <= 1000
pub type SamplePeriod = Int where 1 <= it <= 300

// A cue that can be flown, with some frames to spare.
pub data Sample {
  start: [Coordinate; 3],
  end: [Coordinate; 3],
  speed: SpeedLimit,
  acceleration: AccelerationLimit,
  spare_frames: u8,
  drift: [SampleDrift; 3],
  period: SamplePeriod,
  seed: u64,
}

pub fn Sample.cue(self) -> Cue {
  untimed = Cue {
    start: Point { x: @start[0], y: @start[1], z: @start[2] },
    end: Point { x: @end[0], y: @end[1], z: @end[2] },
    duration: 0,
    limits: Limits { speed: @speed, acceleration: @acceleration },
    drift: DriftSize { x: @drift[0], y: @drift[1], z: @drift[2] },
    period: @period,
    seed: @seed,
  }

  Cue { ..untimed, duration: untimed.shortest_duration() + @spare_frames }
}
