// Runs the command, and gives each way that it can fail its message and its exit code.
import cli
import io
import ./clashes { Clash }
import ./cue { DriftSize }
import ./cue_sheet { Mistake, Unreadable }
import ./flight { ShortCues }
import ./options { Options }
import ./outputs
import ./positions
import ./scene { Cues }

// Only a flight of the cue or the sheet on the command line is ever written, so a refusal writes
// nothing.
claim before outputs.write(flown, _, _) {
  any cli.read<Options>(_, _, _, _, _) returned options {
    options.asks_for(flown.scene)
      and flight.plan returned _
      and if options.scene is not none {
        any cue_sheet.read(_, usual_drift) returned cues {
          usual_drift == options.drift and flown.scene.cues == cues
        }
      }
  }
}

claim never uses files except [outputs.write, read_cues]
claim never uses Stdout except [outputs.write, cli.read, cli.report]

fn read_cues(sheet_path: Path, usual_drift: DriftSize, csv: Path?, svg: Path?) -> Cues {
  claim never uses files except [files.read]

  cues = cue_sheet.load(sheet_path, usual_drift)
  clashes.check_sheet_is_kept(sheet_path, csv, svg)
  cues
}

fn run(options: Options) {
  // Nothing but the planner calls a cue too short, and the duration that it names is passed on.
  claim if fails ShortCues { .. } { flight.plan failed }
  claim if options.scene is none and fails ShortCues { cues } {
    cues.size == 1
      and options.duration is some(duration)
      and duration < cues[0].shortest
      and cues[0].shortest == options.scene_of([options.cue()]).shortest_duration(0)
  }

  (csv, svg) = (options.csv?.path(), options.svg?.path())
  asked: Cues = if options.scene is some(file) {
    read_cues(file.path(), options.drift, csv, svg)
  } else {
    [options.cue()]
  }

  flown = flight.plan(options.scene_of(asked))
  outputs.write(flown, csv, svg)
  for line in flown.lost_drift() { io.print_error("cloud-drift: {line}") }
}

fn main() -> u8 {
  // A run that reports success has written the positions.
  claim if result == 0 { positions.write returned _ }

  options = cli.read<Options>("cloud-drift") catch e { return cli.report(e) }
  run(options) catch e {
    return match e {
      ShortCues(refusal) => {
        for short in refusal.cues { io.print_error("cloud-drift: {short.message()}") }
        1
      }
      Mistake(mistake) => io.report(2, "cloud-drift: {mistake}")
      Clash(clash) => cli.report(cli.invalid("cloud-drift", clash.message))
      Unreadable(unread) => io.report(3, "cloud-drift: can't read {unread.reason}")
      io.Error(reason) => io.report(3, "cloud-drift: can't write {reason}")
    }
  }

  0
}
