// Takes one axis through a whole scene, by handing the governor a cue at a time.
//
// At a float the winch is still moving, and off its position. That gives the pilot two separate
// reasons to turn back:
// 1. The rules. A float may end too far from its position, or the next cue may not have the time or
//    the room to take over from it. `fly_or_land` then lands instead, since every cue can be flown
//    from rest. That always works, and is proved to.
// 2. The clearance. A cue that kept the rules may still have strayed too far from its straight
//    move. The course is then calmed, and `fly` goes over that cue and the one before it again.
part proofs/pilot

import ./course { Course }
import ./cue { Ending }
import ./governor { Move }
import ./scene { Run, Scene }
import ./space { Axis }
import ./winch { max_frames }

// Whether the track does what this cue asks of it.
pub spec fn keeps_cue(scene: Scene, axis: Axis, track: [Int], index: Int) -> Bool {
  first = scene.first_frame(index)
  last = scene.cues[index].last_frame
  start = scene.start_of(index).on(axis)
  end = scene.cues[index].end.on(axis)
  drift = scene.cues[index].drift.on(axis)
  first <= last < track.size
    and (every frame in first..=last {
      min(start, end) - drift <= track[frame] <= max(start, end) + drift
    })
    and (track[last] - end).abs() <= drift
    and (scene.flown_ending(index) == :float or track[last] == end)
    and (index == 0 or scene.flown_ending(index - 1) == :float or track[first] == start)
}

// All that one axis's track has to satisfy.
pub spec fn keeps_scene(scene: Scene, axis: Axis, track: [Int]) -> Bool {
  track.size == scene.last_frame() + 1
    and track[0] == scene.start.on(axis)
    and scene.limits.allow(track)
    and every index in 0..scene.cues.size { keeps_cue(scene, axis, track, index) }
}

// A cue that floats has no time by which it has to be at rest.
fn move_for(scene: Scene, axis: Axis, index: Int, ending: Ending) -> Move {
  Move {
    start: scene.start_of(index).on(axis),
    end: scene.cues[index].end.on(axis),
    deadline: if ending == :land { scene.cues[index].last_frame } else { max_frames },
    drift: scene.cues[index].drift.on(axis),
    limits: scene.limits,
  }
}

// Holds the landing of the cue before this one for a frame.
fn rest(scene: Scene, axis: Axis, edit track: List<Int>, index: Int) {
  proved require 0 < index < scene.cues.size and has_flown(scene, axis, track, index)
  proved require has_landed(scene, axis, track, index - 1)
  claim is_ready(scene, axis, track, index) and is_at_rest(scene, axis, track, index)

  track.push(scene.start_of(index).on(axis))
}

// Cuts the track back to where this cue takes over.
fn rewind(scene: Scene, axis: Axis, edit track: List<Int>, index: Int) {
  proved require index < scene.cues.size and has_flown(scene, axis, track, index)
  claim is_ready(scene, axis, track, index)

  track.truncate(if index == 0 { 1 } else { scene.first_frame(index) })
  proof cues_stay_flown(scene, axis, old track, track, index)
  if index > 0 and scene.flown_ending(index - 1) == :land { rest(scene, axis, edit track, index) }
}

// Flies a cue to its last frame, and returns whether it ends within the drift of its position.
fn fly_cue(
  scene: Scene,
  axis: Axis,
  route: [F64],
  edit track: List<Int>,
  index: Int,
  ending: Ending,
) -> Bool {
  proved require scene.has_time() and is_ready(scene, axis, track, index)
  proved require ending == :land or scene.flown_ending(index) == :float
  proved require move_for(scene, axis, index, ending).takes_in(track)
    and move_for(scene, axis, index, ending).can_take_over(track)
  claim has_flown(scene, axis, track, index) and track.size == size_after(scene, index + 1)
  claim if result { has_flown(scene, axis, track, index + 1) }
  claim if ending == :land { result and has_landed(scene, axis, track, index) }

  last = scene.cues[index].last_frame
  move = move_for(scene, axis, index, ending)
  move.follow(route, edit track, last)
  proof cues_stay_flown(scene, axis, old track, track, index)
  (track[last] - move.end).abs() <= move.drift
}

// Flies a cue with the ending that it asks for, and returns whether that worked.
fn try_as_asked(scene: Scene, axis: Axis, route: [F64], edit track: List<Int>, index: Int) -> Bool {
  proved require scene.has_time()
    and index < scene.cues.size
    and has_flown(scene, axis, track, index)
  claim has_flown(scene, axis, track, index)
  claim if result {
    has_flown(scene, axis, track, index + 1) and track.size == size_after(scene, index + 1)
  }

  ending = scene.flown_ending(index)
  rewind(scene, axis, edit track, index)
  move_for(scene, axis, index, ending).can_take_over(track)
    and fly_cue(scene, axis, route, edit track, index, ending)
}

// Cuts the track back to the latest cue that can land, up to this one, and returns its index.
fn rewind_to_land(scene: Scene, axis: Axis, edit track: List<Int>, index: Int) -> Int {
  proved require scene.has_time()
    and index < scene.cues.size
    and has_flown(scene, axis, track, index)
  claim result <= index and is_ready(scene, axis, track, result)
  claim move_for(scene, axis, result, :land).takes_in(track)
    and move_for(scene, axis, result, :land).can_take_over(track)

  var earliest = index
  loop {
    rewind(scene, axis, edit track, earliest)
    if move_for(scene, axis, earliest, :land).can_take_over(track) { return earliest }

    // The first cue sets off from rest, so it can always land.
    prove earliest > 0 by {
      if earliest == 0 { can_land_from_rest(scene, axis, track, 0) }
    }

    earliest -= 1
  }
}

// Lands this cue, and as few of those before it as that takes. Returns the earliest's index.
fn force_landing(scene: Scene, axis: Axis, route: [F64], edit track: List<Int>, index: Int) -> Int {
  proved require scene.has_time()
    and index < scene.cues.size
    and has_flown(scene, axis, track, index)
  claim has_flown(scene, axis, track, index + 1) and track.size == size_after(scene, index + 1)
  claim 0 <= result <= index

  earliest = rewind_to_land(scene, axis, edit track, index)
  _ = fly_cue(scene, axis, route, edit track, earliest, :land)
  for later in earliest + 1..index + 1 {
    // The cue before has landed, so this one sets off from rest.
    invariant has_flown(scene, axis, track, later) and has_landed(scene, axis, track, later - 1)

    rest(scene, axis, edit track, later)
    proof can_land_from_rest(scene, axis, track, later)
    _ = fly_cue(scene, axis, route, edit track, later, :land)
  }

  earliest
}

// Flies this cue within the rules. Returns the cues that were flown, which start earlier if any
// before it had to land.
fn fly_or_land(scene: Scene, axis: Axis, course: Course, edit track: List<Int>, index: Int) -> Run {
  proved require scene.has_time()
    and index < scene.cues.size
    and has_flown(scene, axis, track, index)
  claim has_flown(scene, axis, track, index + 1) and track.size == size_after(scene, index + 1)
  claim 0 <= result.first <= index and result.last == index

  if not course.must_land(index) and try_as_asked(scene, axis, course.route, edit track, index) {
    return Run { first: index, last: index }
  }

  Run { first: force_landing(scene, axis, course.route, edit track, index), last: index }
}

// Returns a position for each frame, as near to `route`'s as the rules let it be.
pub fn fly(scene: Scene, axis: Axis, take route: List<F64>) -> List<Int> {
  require route.size == scene.last_frame() + 1
  proved require scene.has_time()
  claim keeps_scene(scene, axis, result)

  var track: List<Int> = [scene.start.on(axis)], index = 0
  var course = Course(scene, route)
  while index < scene.cues.size {
    // Turning back keeps this true, since the cues before `index` are still in the track.
    invariant has_flown(scene, axis, track, index)
    invariant index < scene.cues.size or track.size == size_after(scene, index)

    flown = fly_or_land(scene, axis, course, edit track, index)
    if course.calm_first_stray(scene, axis, track, flown) is some(stray) {
      // The cue before it now has to land. A cue can be calmed just a few times, so this ends.
      index = stray - 1
    } else {
      index += 1
    }
  }

  track
}
