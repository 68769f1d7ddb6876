// Takes one axis through a whole scene, by handing the governor a cue at a time.
//
// At a float the winch is still moving, and off its position, so the next cue may turn out not to
// have the time or the room to take over from there. Then the pilot goes back and lands instead,
// since every cue can be flown from rest.
import ./governor { Move }
import ./scene { Ending, Scene }
import ./space { Axis }
import ./winch { max_frames }

// Whether the track does what this cue asks of it.
pub spec fn keeps_cue(scene: Scene, axis: Axis, track: [Int], index: Int) -> Bool {
  first = scene.first_frame(index)
  last = scene.cues[index].last_frame
  start = scene.start_of(index).on(axis)
  end = scene.cues[index].end.on(axis)
  drift = scene.drift.on(axis)
  first <= last < track.size
    and (every frame in first..=last {
      min(start, end) - drift <= track[frame] <= max(start, end) + drift
    })
    and (track[last] - end).abs() <= drift
    and (scene.cues[index].ending == :float or track[last] == end)
    and (index == 0 or scene.cues[index - 1].ending == :float or track[first] == start)
}

// All that one axis's track has to satisfy.
pub spec fn keeps_scene(scene: Scene, axis: Axis, track: [Int]) -> Bool {
  track.size == scene.last_frame() + 1
    and track[0] == scene.start.on(axis)
    and scene.limits.allow(track)
    and every index in 0..scene.cues.size { keeps_cue(scene, axis, track, index) }
}

// A cue that floats has no time by which it has to be at rest.
fn move_for(scene: Scene, axis: Axis, index: Int, ending: Ending) -> Move {
  Move {
    start: scene.start_of(index).on(axis),
    end: scene.cues[index].end.on(axis),
    deadline: if ending == :land { scene.cues[index].last_frame } else { max_frames },
    drift: scene.drift.on(axis),
    limits: scene.limits,
  }
}

fn rest(edit track: List<Int>) { track.push(track[track.size - 1]) }

// Cuts the track back to where this cue takes over.
fn rewind(scene: Scene, edit track: List<Int>, index: Int) {
  if index == 0 {
    track.truncate(1)
  } else {
    track.truncate(scene.first_frame(index))
    if scene.cues[index - 1].ending == :land { rest(edit track) }
  }
}

// Flies a cue with the ending that it asks for, and returns whether that worked.
fn attempt(scene: Scene, axis: Axis, route: [F64], edit track: List<Int>, index: Int) -> Bool {
  last = scene.cues[index].last_frame
  move = move_for(scene, axis, index, scene.cues[index].ending)
  rewind(scene, edit track, index)
  if not move.can_take_over(track) { return false }

  move.follow(route, edit track, last)
  (track[last] - move.end).abs() <= move.drift
}

// Lands this cue, and as few of those before it as that takes.
fn settle(scene: Scene, axis: Axis, route: [F64], edit track: List<Int>, index: Int) {
  var earliest = index
  rewind(scene, edit track, earliest)
  while not move_for(scene, axis, earliest, :land).can_take_over(track) {
    earliest -= 1
    rewind(scene, edit track, earliest)
  }

  for landed in earliest..=index {
    if landed > earliest { rest(edit track) }
    move_for(scene, axis, landed, :land).follow(route, edit track, scene.cues[landed].last_frame)
  }
}

// Returns a position for each frame, as near to `route`'s as the rules let it be.
pub fn fly(scene: Scene, axis: Axis, route: [F64]) -> List<Int> {
  require route.size == scene.last_frame() + 1
  proved require scene.has_time()
  claim keeps_scene(scene, axis, result)

  var track: List<Int> = [scene.start.on(axis)]
  for index in 0..scene.cues.size {
    if not attempt(scene, axis, route, edit track, index) {
      settle(scene, axis, route, edit track, index)
    }
  }

  track
}
