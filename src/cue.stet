// What the designer asks for.
import ./governor { Drift }
import ./space { Axis, Point, Vec3 }
import ./winch { max_frames }

// How far the prop may drift from the straight move, on each axis.
pub data DriftSize { x: Drift, y: Drift, z: Drift }

pub DriftSize is Shown {
  fn text(self) -> Text { "{@x},{@y},{@z}" }
}

pub DriftSize is FromText {
  misfit = "must be MM or X,Y,Z in whole millimetres, each from 0 to a billion"

  fn read(text: Str) -> DriftSize? {
    if Point.read(text) is some(Point { x, y, z }) {
      return DriftSize { x: try Drift.of(x), y: try Drift.of(y), z: try Drift.of(z) }
    }

    height = try Drift.of(try text.trim().to_int())
    DriftSize { x: height / 2, y: height / 2, z: height }
  }
}

pub fn DriftSize.on(self, axis: Axis) -> Drift {
  match axis {
    :x => @x
    :y => @y
    :z => @z
  }
}

pub fn DriftSize.vector(self) -> Vec3 { Vec3 { x: F64(@x), y: F64(@y), z: F64(@z) } }

// How many frames a cue or a whole scene may last. The owner set this limit, since every frame is
// held in memory. A move's shortest duration can be longer.
pub type Length = Int where 0 <= it <= 10_000_000

// Roughly how many frames one bob takes, up and down.
pub type Period = Int where 1 <= it <= max_frames

pub type Ending = float | land

// Where a cue was asked for. Only a cue sheet gives its cues names.
pub type Origin = options | sheet(name: Text)

// One cue of a scene. It starts where the one before it ends.
pub data Cue {
  origin: Origin,
  last_frame: Length,
  end: Point,
  drawn_ending: Ending,
  drift: DriftSize,
}

// The cue that the options ask for, which is all of its scene.
pub fn Cue.alone(end: Point, duration: Length, drift: DriftSize) -> Cue {
  Cue { origin: :options, last_frame: duration, end, drawn_ending: :land, drift }
}

pub fn Cue.has_drift(self) -> Bool { @drift.x > 0 or @drift.y > 0 or @drift.z > 0 }

// The name with U+FFFD for whatever a terminal would act on or an SVG can't hold, so that it reads
// the same in both.
pub fn Cue.shown_name(self) -> Text? {
  :sheet(name) = @origin else return none
  var shown = ""
  for letter in name.chars {
    is_unfit = (letter.is_unsafe_to_print() and letter != '\t') or letter is '\u{fffe}' | '\u{ffff}'
    shown.push_char(if is_unfit { '\u{fffd}' } else { letter })
  }

  shown
}

// Puts the cue's name, if it has one, in front of a line about it.
pub fn Cue.message(self, line: Str) -> Text {
  if @shown_name() is some(name) { "{name}: {line}" } else { line }
}
