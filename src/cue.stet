// What the designer asks for.
import ./space { Axis, Point }
import ./winch { Frames, Limits }

// Each axis has a winch of its own, and they all have the same limits.
pub data Cue { start: Point, end: Point, duration: Frames, limits: Limits }

pub fn Cue.distance(self, axis: Axis) -> Int { (@end.on(axis) - @start.on(axis)).abs() }

// The duration that the axis with furthest to go needs.
pub fn Cue.shortest_duration(self) -> Frames {
  x = @limits.shortest_duration(@start.x, @end.x)
  y = @limits.shortest_duration(@start.y, @end.y)
  z = @limits.shortest_duration(@start.z, @end.z)
  max(x, max(y, z))
}
