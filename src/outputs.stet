// Saves a flight's positions and its picture, so that a run which fails changes as little as it
// can.
import io
import ./clashes
import ./flight { Flight }
import ./picture
import ./positions

type CalledOff {}

// Begins a save and calls it off, which fails as the real one would begin to, and changes nothing.
fn check_can_save(path: Path) {
  claim io.save_or_print never returned _

  // Opening a pipe waits for its reader, who would take the close for the end of the output.
  if io.stat(path)?.kind == :pipe { return }
  io.save_or_print(path, _ => fail CalledOff {}) catch CalledOff(_) {}
}

// The positions go last, so that a run which fails leaves the console's old ones in place. Their
// file is tried first, so that there's no picture of positions that the console doesn't have.
pub fn write(flown: Flight, csv: Path?, svg: Path?) {
  claim before positions.write(written, _) { identical(written, flown) }
  claim before picture.draw(drawn) { identical(drawn, flown) }
  claim before picture.draw(_) {
    if csv is some(csv_path) { check_can_save(csv_path) returned _ }
  }

  claim if succeeds {
    positions.write returned _ and positions.write.calls.size == 1
  }

  claim never uses files except [files.read, io.save_or_print]
  claim never uses Stdout except [io.save_or_print]
  claim io.save_or_print.calls.size <= if svg is none { 1 } else if csv is none { 2 } else { 3 }

  if svg is some(svg_path) {
    clashes.check_outputs_are_apart(csv, svg_path)
    if csv is some(csv_path) { check_can_save(csv_path) }
    io.save_or_print(svg_path, add => add(picture.draw(flown)))

    // Through a link, or on a disk that ignores case, two names may only meet once the file exists.
    clashes.check_outputs_are_apart(csv, svg_path)
  }

  positions.write(flown, csv)
}
