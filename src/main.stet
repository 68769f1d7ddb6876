import cli
import io
import ./clashes { Clash }
import ./cue { DriftSize }
import ./cue_sheet { Mistake }
import ./flight { Flight, ShortCues }
import ./options { Options }
import ./picture
import ./positions
import ./scene { Cues }

// Only a flight of the cue or the sheet on the command line is ever written, so a refusal writes
// nothing.
claim before write(flown, _, _) {
  any cli.read<Options>(_, _, _, _, _) returned options {
    options.asks_for(flown.scene)
      and flight.plan returned _
      and if options.scene is not none {
        any cue_sheet.read(_, usual_drift) returned cues {
          usual_drift == options.drift and flown.scene.cues == cues
        }
      }
  }
}

claim never uses files except [write, read_cues]
claim never uses Stdout except [write, cli.read, cli.report]

type Unreadable { reason: io.Error }

fn read_cues(sheet_path: Path, usual_drift: DriftSize, csv: Path?, svg: Path?) -> Cues {
  claim never uses files except [files.read]

  contents = io.read(sheet_path) catch reason { fail Unreadable { reason } }
  cues = cue_sheet.read(contents, usual_drift)
  clashes.check_sheet_is_kept(sheet_path, csv, svg)
  cues
}

type CalledOff {}

// Begins a save and calls it off, which fails as the real one would begin to, and changes nothing.
fn check_can_save(path: Path) {
  claim io.save_or_print never returned _

  // Opening a pipe waits for its reader, who would take the close for the end of the output.
  if io.stat(path)?.kind == :pipe { return }
  io.save_or_print(path, _ => fail CalledOff {}) catch CalledOff(_) {}
}

// The positions go last, so that a run which fails leaves the console's old ones in place. Their
// file is tried first, so that there's no picture of positions that the console doesn't have.
fn write(flown: Flight, csv: Path?, svg: Path?) {
  claim before positions.write(written, _) { identical(written, flown) }
  claim before picture.draw(drawn) { identical(drawn, flown) }
  claim before picture.draw(_) {
    if csv is some(csv_path) { check_can_save(csv_path) returned _ }
  }

  claim if succeeds {
    positions.write returned _ and positions.write.calls.size == 1
  }

  claim never uses files except [files.read, io.save_or_print]
  claim never uses Stdout except [io.save_or_print]
  claim io.save_or_print.calls.size <= if svg is none { 1 } else if csv is none { 2 } else { 3 }

  if svg is some(svg_path) {
    clashes.check_outputs_are_apart(csv, svg_path)
    if csv is some(csv_path) { check_can_save(csv_path) }
    io.save_or_print(svg_path, add => add(picture.draw(flown)))

    // Through a link, or on a disk that ignores case, two names may only meet once the file exists.
    clashes.check_outputs_are_apart(csv, svg_path)
  }

  positions.write(flown, csv)
}

fn run(options: Options) {
  // Nothing but the planner calls a cue too short, and the duration that it names is passed on.
  claim if fails ShortCues { .. } { flight.plan failed }
  claim if options.scene is none and fails ShortCues { cues } {
    cues.size == 1
      and options.duration is some(duration)
      and duration < cues[0].shortest
      and cues[0].shortest == options.scene_of([options.cue()]).shortest_duration(0)
  }

  (csv, svg) = (options.csv?.path(), options.svg?.path())
  asked: Cues = if options.scene is some(file) {
    read_cues(file.path(), options.drift, csv, svg)
  } else {
    [options.cue()]
  }

  flown = flight.plan(options.scene_of(asked))
  write(flown, csv, svg)
  for line in flown.lost_drift() { io.print_error("cloud-drift: {line}") }
}

fn main() -> u8 {
  // A run that reports success has written the positions.
  claim if result == 0 { positions.write returned _ }

  options = cli.read<Options>("cloud-drift") catch e { return cli.report(e) }
  run(options) catch e {
    return match e {
      ShortCues(refusal) => {
        for short in refusal.cues { io.print_error("cloud-drift: {short.message()}") }
        1
      }
      Mistake(mistake) => io.report(2, "cloud-drift: {mistake}")
      Clash(clash) => cli.report(cli.invalid("cloud-drift", clash.message))
      Unreadable(unread) => io.report(3, "cloud-drift: can't read {unread.reason}")
      io.Error(reason) => io.report(3, "cloud-drift: can't write {reason}")
    }
  }

  0
}
