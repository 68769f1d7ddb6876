import cli
import io
import ./cue { Cue }
import ./flight { Flight, TooShort }
import ./sheet
import ./space { Point }
import ./winch { Frames, Limit, Limits }

// Plans a flown prop's move, and writes its position at each frame, in millimetres.
data Options {
  start: Point,         // where the cue starts: x is across the stage, y is upstage and z is up
  end: Point,           // where it ends
  duration: Frames,     // how long it takes
  speed: Limit,         // the most that an axis may move in one frame
  acceleration: Limit,  // the most that an axis's speed may change in one frame
  csv: cli.File?,       // save the positions here instead of printing them
}

Options is cli.Cli {
  start as "--from X,Y,Z",
  end as "--to X,Y,Z",
  duration as "--duration FRAMES",
  speed as "--speed MM",
  acceleration as "--accel MM"
}

fn Options.cue(self) -> Cue {
  limits = Limits { speed: @speed, acceleration: @acceleration }
  Cue { start: @start, end: @end, duration: @duration, limits }
}

fn write(flown: Flight, csv: Path?) { io.save_or_print(csv, add => sheet.write(flown, add)) }

fn run(options: Options) {
  // A cue that's refused writes nothing.
  claim before write(_, _) { flight.plan returned _ }
  claim never uses files except [write]
  claim never uses Stdout except [write]

  flown = flight.plan(options.cue())
  write(flown, options.csv?.path())
}

fn main() -> u8 {
  options = cli.read<Options>("cloud-drift") catch e { return cli.report(e) }
  run(options) catch e {
    return match e {
      TooShort(refusal) => io.report(1, "cloud-drift: {refusal}")
      io.Error(reason) => io.report(3, "cloud-drift: can't write {reason}")
    }
  }

  0
}
