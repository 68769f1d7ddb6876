part of governor

// Between what two neighboring speeds can reach, there's no position that neither can.
proof fn reaches_leave_no_gap(limits: Limits, forwards: Int, backwards: Int, frames: Int) {
  require frames >= 0 and forwards + backwards >= -1
  require forwards.abs() <= min(limits.speed, (frames + 1) * limits.acceleration)
  require backwards.abs() <= min(limits.speed, (frames + 1) * limits.acceleration)
  claim limits.farthest(forwards, frames) + limits.farthest(backwards, frames) >= 0

  if frames > 0 {
    cap = min(limits.speed, frames * limits.acceleration)
    reaches_leave_no_gap(
      limits,
      min(cap, forwards + limits.acceleration),
      min(cap, backwards + limits.acceleration),
      frames - 1,
    )
  }
}

// Braking goes no further than driving on does, even from a speed that's one higher.
proof fn braking_is_within_reach(limits: Limits, braking: Int, driving: Int, frames: Int) {
  require frames >= 0 and driving >= 0 and braking <= driving + 1
  require braking <= min(limits.speed, (frames + 1) * limits.acceleration)
  claim limits.overrun(braking) <= limits.farthest(driving, frames)

  if frames > 0 {
    step = min(min(limits.speed, driving + limits.acceleration), frames * limits.acceleration)
    braking_is_within_reach(limits, braking - limits.acceleration, step, frames - 1)
  }
}

// If one step isn't enough, the next one up isn't too much. So there's always a safe step.
proof fn next_step_is_not_too_much(state: State, step: Int) {
  require state.can_land() and state.frames_left >= 1
  require state.can_take(step) and state.can_take(step + 1) and not state.suffices(step)
  claim state.mirrored().suffices(-step - 1)

  frames = state.frames_left - 1
  reaches_leave_no_gap(state.limits, step, -step - 1, frames)
  if step >= 0 {
    braking_is_within_reach(state.limits, step + 1, step, frames)
  } else {
    braking_is_within_reach(state.limits, -step, -step - 1, frames)
  }
}
