// The command line.
import cli
import ./cue { Cue, DriftSize, Length, Period }
import ./scene { Cues, Scene }
import ./space { Point }
import ./winch { Limit, Limits }

// Adds a gentle bob to a flown prop's move, and writes its position at each frame, in millimetres.
pub data Options {
  start: Point,          // where the cue starts: x is across the stage, y is upstage and z is up
  end: Point?,           // where it ends (required without --scene)
  duration: Length?,     // how long it takes (required without --scene)
  scene: cli.File?,      // fly the cues in this sheet, headed cue,duration,x,y,z,end[,drift]
  speed: Limit,          // the most that an axis may move in one frame
  acceleration: Limit,   // the most that an axis's speed may change in one frame
  drift: DriftSize,      // how far it may bob, with half as much sway, or X,Y,Z to set each axis
  period: Period = 150,  // roughly how long one bob takes
  seed: u64 = 0,         // give each cloud in a flock its own
  csv: cli.File?,        // save the positions here instead of printing them
  svg: cli.File?,        // save a picture of the path and its speed here
}
  where scene is none or (end is none and duration is none),
    "--scene takes the place of --to and --duration",
    scene is not none or end is not none, "--to is needed",
    scene is not none or duration is not none, "--duration is needed"

pub Options is cli.Cli {
  start as "--from X,Y,Z",
  end as "--to X,Y,Z",
  duration as "--duration FRAMES",
  speed as "--speed MM",
  acceleration as "--accel MM",
  drift as "--drift MM",
  period as "--period FRAMES"
}

pub fn Options.cue(self) -> Cue {
  end = @end else panic("without --scene, there's a --to")
  duration = @duration else panic("without --scene, there's a --duration")
  Cue.alone(end, duration, @drift)
}

pub fn Options.scene_of(self, cues: Cues) -> Scene {
  limits = Limits { speed: @speed, acceleration: @acceleration }
  Scene { start: @start, cues, limits, period: @period, seed: @seed }
}

pub spec fn Options.asks_for(self, scene: Scene) -> Bool {
  scene.start == @start
    and (@scene is not none
      or (scene.cues.size == 1
        and scene.cues[0].origin == :options
        and scene.cues[0].end == @end
        and scene.cues[0].last_frame == @duration
        and scene.cues[0].drift == @drift))
    and scene.limits.speed == @speed
    and scene.limits.acceleration == @acceleration
    and scene.period == @period
    and scene.seed == @seed
}
