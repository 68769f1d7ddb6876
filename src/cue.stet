// What the designer asks for.
import ./governor { Drift }
import ./space { Axis, Point, Vec3 }
import ./straight { StraightMove }
import ./winch { Frames, Limits, max_frames }

// How far the prop may drift from the straight move, on each axis.
pub data DriftSize { x: Drift, y: Drift, z: Drift }

pub DriftSize is Shown {
  fn text(self) -> Text { "{@x},{@y},{@z}" }
}

pub DriftSize is FromText {
  misfit = "must be MM or X,Y,Z in whole millimetres, each from 0 to a billion"

  fn read(text: Str) -> DriftSize? {
    if Point.read(text) is some(Point { x, y, z }) {
      return DriftSize { x: try Drift.of(x), y: try Drift.of(y), z: try Drift.of(z) }
    }

    height = try Drift.of(try text.trim().to_int())
    DriftSize { x: height / 2, y: height / 2, z: height }
  }
}

pub fn DriftSize.on(self, axis: Axis) -> Drift {
  match axis {
    :x => @x
    :y => @y
    :z => @z
  }
}

pub fn DriftSize.vector(self) -> Vec3 { Vec3 { x: F64(@x), y: F64(@y), z: F64(@z) } }

// How many frames a cue or a whole scene may last. The owner set this limit, since every frame is
// held in memory. A move's shortest duration can be longer.
pub type Length = Int where 0 <= it <= 10_000_000

// Roughly how many frames one bob takes, up and down.
pub type Period = Int where 1 <= it <= max_frames

// Each axis has a winch of its own, and they all have the same limits.
pub data LoneCue {
  start: Point,
  end: Point,
  duration: Length,
  limits: Limits,
  drift: DriftSize,
  period: Period,
  seed: u64,
}

pub fn LoneCue.straight_move(self) -> StraightMove {
  StraightMove { start: @start, end: @end, duration: @duration, limits: @limits }
}

pub fn LoneCue.shortest_duration(self) -> Frames { @straight_move().shortest_duration() }
