// The route that the pilot steers one axis by, and how it's calmed where a cue loses its clearance.
import ./bob
import ./clearance
import ./scene { Run, Scene }
import ./space { Axis }

// What's done to a cue's bob each time that the cue strays, in order. Each fades in what the one
// before left, and scales it. The first is nearly always enough. After the last, the cue is flown
// as a plain move by itself would be.
table Calming | bob_scale: F64 {
  fade_in     | 1.0
  trim        | 0.9
  halve       | 0.5
  remove      | 0.0
}

pub type Course {
  pub readonly route: List<F64>,  // The position that's wanted at each frame.
  next_calmings: List<Calming?>,  // By cue. It's none once all have been tried.
  forced_landings: List<Bool>,    // By cue.
}

pub fn Course.new(scene: Scene, take route: List<F64>) -> Course {
  Course {
    route,
    next_calmings: List.filled(scene.cues.size, some(Calming.fade_in)),
    forced_landings: List.filled(scene.cues.size, false),
  }
}

// Whether the cue has to land, though it asks to float, because the one after it has been calmed.
pub fn Course.must_land(self, index: Int) -> Bool { @forced_landings[index] }

// Finds the first of these cues that lost its clearance in `track` and can still be calmed. Calms
// it, and returns its index.
pub fn Course.calm_first_stray(
  edit self,
  scene: Scene,
  axis: Axis,
  track: [Int],
  flown: Run,
) -> Int? {
  claim if result is some(index) { 0 < index <= flown.last }

  for index in flown.first..flown.last + 1 {
    if @next_calmings[index] is some(calming) and clearance.is_broken(scene, axis, track, index) {
      @land_before(scene, axis, index)
      @calm(scene, axis, index, calming)
      return index
    }
  }

  none
}

fn Course.land_before(edit self, scene: Scene, axis: Axis, index: Int) {
  @route[scene.cues[index - 1].last_frame] = F64(scene.start_of(index).on(axis))
  @forced_landings[index - 1] = true
}

fn Course.calm(edit self, scene: Scene, axis: Axis, index: Int, calming: Calming) {
  move = scene.straight_move(index)
  first = scene.first_frame(index)
  fade_length = F64(min(move.duration, scene.period))
  for frame, planned in move.route_on(axis) {
    offset = @route[first + frame] - planned
    @route[first + frame] =
      planned + offset * calming.bob_scale * bob.fade_in(F64(frame) / fade_length)
  }

  @next_calmings[index] = Calming.all.get(Int(calming) + 1)
}
