// Cues for the tests of several modules.
import ./cue { Cue, DriftSize }
import ./space { Point }
import ./winch { Frames, Limits }

// A move with no drift, which takes at least 169 frames.
pub fn crossing(duration: Frames) -> Cue {
  Cue {
    start: Point { x: -3000, y: 0, z: 6000 },
    end: Point { x: 3000, y: 1500, z: 4000 },
    duration,
    limits: Limits { speed: 40, acceleration: 2 },
    drift: DriftSize { x: 0, y: 0, z: 0 },
    period: 150,
    seed: 0,
  }
}
