import ./checks
import ./cues { MixedScene, tight_scene, vertical, with_heights }
import ./straight
import ./winch { Limits }

const slow = Limits { speed: 3, acceleration: 1 }

fn fly_near(scene: Scene, route: [Int]) -> List<Int> {
  fly(scene, :z, route.map(position => F64(position)))
}

test "even a wild route is flown within the rules of a scene" (
  sample: MixedScene,
  wishes: [i16; 5],
) {
  scene = sample.each_scene()
  hold = each(1, 40)
  route = List.filled_by(scene.last_frame() + 1, frame => F64(wishes[frame / hold % 5]) / 8.0)
  for axis in Axis.all {
    checks.expect_scene_is_kept(scene, axis, fly(scene, axis, route))
  }
}

// A wild route brings the winch to each float anywhere in its drift, at any speed.
test "however the winch comes to a float, the cue after it keeps its clearance" (
  seed: u64,
  wishes: [i16; 5],
) {
  scene = tight_scene(seed)
  hold = each(1, 40)
  plain = straight.scene_route(scene)
  for axis in Axis.all {
    route = List.filled_by(
      plain.size,
      frame => plain[frame].on(axis) + F64(wishes[frame / hold % 5]) / 8.0,
    )
    track = fly(scene, axis, route)
    checks.expect_scene_is_kept(scene, axis, track)
    for index in 1..scene.cues.size {
      // Beside a cue with no drift the float is a landing, where a real route is never wild.
      if scene.cues[index - 1..=index].all(cue => cue.has_drift()) {
        checks.expect_cue_is_clear(scene, axis, track, index)
      }
    }
  }
}

test "the winch keeps moving through a float, even in cues of one frame" {
  scene = vertical(slow, 9, [(2, 0, :float), (1, 0, :float), (1, 0, :float), (8, 0, :land)])
  route = [0, 1, 3, 5, 7, 8, 8, 7, 5, 3, 1, 0, 0]
  expect fly_near(scene, route) == route
}

test "a landing is held for a frame, wherever the route goes" {
  scene = vertical(slow, 9, [(2, 1, :land), (5, 1, :land)])
  expect fly_near(scene, [0, 1, 2, 3, 4, 5, 6, 7])[2..=4] == [1, 1, 2]
}

test "a float lands instead if the next cue couldn't take over from it" {
  // The last cue needs all of its time, and the short ones can't make up 4 mm.
  scene = vertical(slow, 9, [(8, 0, :float), (1, 0, :float), (1, 0, :float), (7, 12, :land)])
  route = [0, -1, -2, -3, -4, -4, -4, -4, -4, -4, -4, -4, -2, 1, 5, 9, 11, 12]
  expect fly_near(scene, route) == [0, -1, -2, -3, -4, -4, -3, -1, 0, 0, 0, 0, 1, 3, 6, 9, 11, 12]
}

test "a float lands instead if it would end too far from its position" {
  scene = vertical(slow, 2, [(7, 9, :float), (2, 9, :land)])
  expect fly_near(scene, [0; 10]) == [0, 0, 0, 1, 3, 6, 8, 9, 9, 9]
}

test "a float lands instead if it would end outside the next cue's smaller drift" {
  scene = vertical(slow, 9, [(8, 0, :float), (6, 0, :land)])
  route = [0, 1, 2, 3, 4, 4, 4, 4, 4, 4, 3, 2, 1, 0, 0]
  expect fly_near(with_heights(scene, [9, 4]), route) == route
  expect fly_near(with_heights(scene, [9, 3]), route)[..10] == [0, 1, 2, 3, 4, 4, 3, 1, 0, 0]
}
