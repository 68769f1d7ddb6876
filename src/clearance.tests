import ./cue { DriftSize }
import ./cues { tight_scene, vertical, with_heights }
import ./flight
import ./plans { Plan }
import ./space { Point }
import ./winch { Limits }

// The bob is at a peak at the float, where the winch is just outside the second cue's drift.
fn fly_in_and_rise(duration: Int) -> Scene {
  limits = Limits { speed: 40, acceleration: 1 }
  scene = vertical(limits, 0, [(205, 6000, :float), (duration, 7000, :land)])
  Scene { ..with_heights(scene, [300, 250]), start: Point { x: 0, y: 0, z: 10_500 }, seed: 1248 }
}

test "after a float that had to land, the bob fades in over a period and then is whole" {
  scene = fly_in_and_rise(750)
  (plain, planned) = (scene.straight_move(1).route_on(:z), Plan(scene, :z).route)
  z = flight.plan(scene).z
  expect planned[205] < 5760.0 and z[205..=206] == [6000, 6000]
  for frame, height in plain {
    done = min(F64(frame) / 150.0, 1.0)
    offset = (planned[206 + frame] - height) * (3.0 * done.powi(2) - 2.0 * done.powi(3))
    expect (F64(z[206 + frame]) - height - offset).abs() <= 2.0
  }
}

test "a winch that can keep up with its route gives up no bob at a float" (seed: u64) {
  limits = Limits { speed: 1000, acceleration: 1000 }
  scene = Scene {
    ..cues.with_drifts(tight_scene(seed), _ => DriftSize { x: 0, y: 9, z: 400 }),
    limits,
  }

  flown = flight.plan(scene)
  for axis in Axis.all {
    for frame, position in Plan(scene, axis).route {
      expect (F64(flown.track(axis)[frame]) - position).abs() <= 0.501
    }
  }
}
