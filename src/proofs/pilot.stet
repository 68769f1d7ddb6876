part of pilot

// How many positions the first `count` cues take.
spec fn size_after(scene: Scene, count: Int) -> Int {
  if 1 <= count <= scene.cues.size { scene.cues[count - 1].last_frame + 1 } else { 1 }
}

// Whether the winch could be at rest on the frame after this one.
spec fn can_stop(scene: Scene, track: [Int], frame: Int) -> Bool {
  winch.step_into(track, frame).abs() <= scene.limits.acceleration
}

spec fn has_flown_cue(scene: Scene, axis: Axis, track: [Int], index: Int) -> Bool {
  keeps_cue(scene, axis, track, index)
    and (scene.flown_ending(index) == :float
      or can_stop(scene, track, scene.cues[index].last_frame))
}

// Whether the track begins with the first `count` cues, whatever comes after them.
spec fn has_flown(scene: Scene, axis: Axis, track: [Int], count: Int) -> Bool {
  0 <= count <= scene.cues.size
    and track.size >= size_after(scene, count)
    and track[0] == scene.start.on(axis)
    and (every frame in 1..size_after(scene, count) { scene.limits.allow_frame(track, frame) })
    and every index in 0..count { has_flown_cue(scene, axis, track, index) }
}

// Whether the track ends with this cue's landing.
spec fn has_landed(scene: Scene, axis: Axis, track: [Int], index: Int) -> Bool {
  last = scene.cues[index].last_frame
  track.size == last + 1
    and track[last] == scene.cues[index].end.on(axis)
    and can_stop(scene, track, last)
}

// Whether the track ends at rest on this cue's first frame.
spec fn is_at_rest(scene: Scene, axis: Axis, track: [Int], index: Int) -> Bool {
  first = scene.first_frame(index)
  track.size == first + 1
    and track[first] == scene.start_of(index).on(axis)
    and winch.step_into(track, first) == 0
    and scene.limits.allow_frame(track, first)
}

// Whether the track ends where this cue takes over.
spec fn is_ready(scene: Scene, axis: Axis, track: [Int], index: Int) -> Bool {
  0 <= index < scene.cues.size
    and has_flown(scene, axis, track, index)
    and (is_at_rest(scene, axis, track, index)
      or (index > 0
        and scene.flown_ending(index - 1) == :float
        and track.size == scene.first_frame(index)))
}

// Cutting a track or adding to it doesn't undo the cues whose frames are left alone.
proof fn cues_stay_flown(scene: Scene, axis: Axis, before: [Int], after: [Int], count: Int) {
  require has_flown(scene, axis, before, count) and after.size >= size_after(scene, count)
  require every frame in 0..size_after(scene, count) { after[frame] == before[frame] }
  claim has_flown(scene, axis, after, count)
}

// This is why going back always ends, and why no scene that has the time is refused.
proof fn can_land_from_rest(scene: Scene, axis: Axis, track: [Int], index: Int) {
  require scene.has_time()
    and is_ready(scene, axis, track, index)
    and is_at_rest(scene, axis, track, index)
  claim move_for(scene, axis, index, :land).takes_in(track)
    and move_for(scene, axis, index, :land).can_take_over(track)

  winch.more_time_is_enough(
    scene.limits,
    scene.start_of(index).on(axis),
    scene.cues[index].end.on(axis),
    scene.cues[index].last_frame - scene.first_frame(index),
  )
}
