// Positions on the stage: x is across it, y is upstage and z is up.
import ./winch { Position }

pub type Axis = x | y | z

// A position as the console knows it, in whole millimetres.
pub data Point { x: Position, y: Position, z: Position }

pub Point is Shown {
  fn text(self) -> Text { "{@x},{@y},{@z}" }
}

pub Point is FromText {
  misfit = "must be X,Y,Z in whole millimetres, each within a billion of 0"

  fn read(text: Str) -> Point? {
    [x, y, z] = text.split(',').list() else return none
    Point.of_fields(x, y, z)
  }
}

pub fn Point.of_fields(x: Str, y: Str, z: Str) -> Point? {
  Point { x: try read_position(x), y: try read_position(y), z: try read_position(z) }
}

fn read_position(text: Str) -> Position? { Position.of(try text.trim().to_int()) }

pub fn Point.on(self, axis: Axis) -> Position {
  match axis {
    :x => @x
    :y => @y
    :z => @z
  }
}

// A position or an offset while the route is being shaped, before it's rounded.
pub data Vec3 { x: F64, y: F64, z: F64 }
pub Vec3 is vector

// `a * b` scales each axis by itself.
pub fn Vec3.times(self, other: Vec3) -> Vec3 {
  Vec3 { x: @x * other.x, y: @y * other.y, z: @z * other.z }
}

pub fn Axis.unit(self) -> Vec3 {
  match self {
    :x => Vec3 { x: 1.0, y: 0.0, z: 0.0 }
    :y => Vec3 { x: 0.0, y: 1.0, z: 0.0 }
    :z => Vec3 { x: 0.0, y: 0.0, z: 1.0 }
  }
}

pub fn Point.vector(self) -> Vec3 { Vec3 { x: F64(@x), y: F64(@y), z: F64(@z) } }

pub fn Vec3.on(self, axis: Axis) -> F64 {
  match axis {
    :x => @x
    :y => @y
    :z => @z
  }
}
