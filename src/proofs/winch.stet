part of winch

spec fn Limits.run_up_by_frames(self, speed: Int, frames: Int) -> Int {
  if frames <= 0 { return 0 }
  @run_up_by_frames(speed, frames - 1) + min(@speed, speed + frames * @acceleration)
}

proof fn run_up_has_closed_form(limits: Limits, speed: Int, frames: Int, rising: Int) {
  require 0 <= rising <= frames and speed + rising * limits.acceleration <= limits.speed
  require rising == frames or speed + (rising + 1) * limits.acceleration > limits.speed
  claim 2 * limits.run_up_by_frames(speed, frames)
    == 2 * rising * speed
      + limits.acceleration * rising * (rising + 1)
      + 2 * (frames - rising) * limits.speed

  if frames > 0 {
    run_up_has_closed_form(limits, speed, frames - 1, min(rising, frames - 1))
  }
}

proof fn run_up_after_first_step(limits: Limits, speed: Int, frames: Int) {
  require frames >= 1
  claim limits.run_up_by_frames(speed, frames)
    == min(limits.speed, speed + limits.acceleration)
      + limits.run_up_by_frames(min(limits.speed, speed + limits.acceleration), frames - 1)

  if frames > 1 { run_up_after_first_step(limits, speed, frames - 1) }
}

proof fn farthest_is_two_run_ups(limits: Limits, speed: Int, frames: Int, first: Int) {
  require 0 <= first <= frames
  require first == 0
    or min(limits.speed, speed + first * limits.acceleration)
      <= (frames + 1 - first) * limits.acceleration
  require first == frames
    or min(limits.speed, (frames - first) * limits.acceleration)
      <= speed + (first + 1) * limits.acceleration
  claim limits.farthest(speed, frames)
    == limits.run_up_by_frames(speed, first) + limits.run_up_by_frames(0, frames - first)

  if frames > 0 {
    step = min(min(limits.speed, speed + limits.acceleration), frames * limits.acceleration)
    if first > 0 { run_up_after_first_step(limits, speed, first) }
    farthest_is_two_run_ups(limits, step, frames - 1, max(first - 1, 0))
  }
}

proof fn covers_a_millimetre_each_frame(limits: Limits, speed: Int, frames: Int) {
  require speed >= 0 and frames >= 0
  claim limits.farthest(speed, frames) >= frames

  if frames > 0 {
    step = min(min(limits.speed, speed + limits.acceleration), frames * limits.acceleration)
    covers_a_millimetre_each_frame(limits, step, frames - 1)
  }
}

// A faster start gets at least as far. So does more time, unless the winch starts off backwards.
proof fn farthest_grows(limits: Limits, slow: Int, fast: Int, fewer: Int, more: Int) {
  require slow <= fast and 0 <= fewer <= more and (fewer == more or fast >= 0)
  claim limits.farthest(slow, fewer) <= limits.farthest(fast, more)

  if fewer > 0 {
    slow_step = min(min(limits.speed, slow + limits.acceleration), fewer * limits.acceleration)
    fast_step = min(min(limits.speed, fast + limits.acceleration), more * limits.acceleration)
    farthest_grows(limits, slow_step, fast_step, fewer - 1, more - 1)
  } else if more > 0 {
    covers_a_millimetre_each_frame(limits, fast, more)
  }
}

proof fn stays_within_farthest(limits: Limits, track: [Int], frame: Int) {
  require limits.allow(track) and 0 <= frame < track.size
  decreases track.size - frame
  claim step_into(track, frame).abs() <= (track.size - frame) * limits.acceleration
  claim track[track.size - 1] - track[frame]
    <= limits.farthest(step_into(track, frame), track.size - 1 - frame)
  claim track[frame] - track[track.size - 1]
    <= limits.farthest(-step_into(track, frame), track.size - 1 - frame)

  speed = step_into(track, frame)
  step = step_into(track, frame + 1)
  left = track.size - 1 - frame
  if left > 0 {
    stays_within_farthest(limits, track, frame + 1)
    cap = min(limits.speed, left * limits.acceleration)
    farthest_grows(limits, step, min(cap, speed + limits.acceleration), left - 1, left - 1)
    farthest_grows(limits, -step, min(cap, limits.acceleration - speed), left - 1, left - 1)
  }
}

proof fn overrun_has_closed_form(limits: Limits, speed: Int, frames: Int) {
  require frames >= 0 and 0 <= speed - frames * limits.acceleration < limits.acceleration
  claim 2 * limits.overrun(speed)
    == 2 * frames * speed - limits.acceleration * frames * (frames + 1)

  if frames > 0 {
    overrun_has_closed_form(limits, speed - limits.acceleration, frames - 1)
  }
}
