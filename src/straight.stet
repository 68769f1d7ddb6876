// The move without any drift: a straight line, eased in and out.
import ./cue { Cue }
import ./space { Axis, Vec3 }

// The share of the limits that easing may use. The rest is left for the drift.
const easing_load = 0.6

// Rises from 0 to 1 as `t` does, and is level at both ends.
pub fn ease(t: F64) -> F64 { t * t * (3.0 - 2.0 * t) }

// There are two ways to pace the move. The eased one looks best. The brisk one is the winch's
// quickest move scaled down to the distance, and asks the least of the limits. This returns how
// much of the eased one can be mixed in, from 0 to 1.
fn eased_share(cue: Cue) -> F64 {
  distance = F64(Axis.all.map(axis => cue.distance(axis)).max() else panic("there are axes"))
  frames = F64(cue.duration)
  brisk_load = distance / F64(cue.limits.reach(0, cue.duration))
  eased_load = max(
    1.5 * distance / frames / F64(cue.limits.speed),
    6.0 * distance / (frames * frames) / F64(cue.limits.acceleration),
  )

  if eased_load <= easing_load { return 1.0 }
  if brisk_load >= easing_load { return 0.0 }
  (easing_load - brisk_load) / (eased_load - brisk_load)
}

// Returns a position for each frame. All axes keep the same pace, so that the line is straight.
pub fn route(cue: Cue) -> List<Vec3> {
  start = cue.start.vector()
  var positions: List<Vec3> = [start]
  if cue.duration == 0 { return positions }

  travel = cue.end.vector() - start
  share = eased_share(cue)
  brisk_total = F64(cue.limits.reach(0, cue.duration))
  var brisk_so_far = 0
  for frame in 1..=cue.duration {
    frames_from_rest = min(frame, cue.duration + 1 - frame)
    brisk_so_far += min(cue.limits.speed, frames_from_rest * cue.limits.acceleration)
    brisk = F64(brisk_so_far) / brisk_total
    eased = ease(F64(frame) / F64(cue.duration))
    positions.push(start + travel * (brisk + share * (eased - brisk)))
  }

  positions
}
