// Which of a run's paths may lead to the same place. There are two rules: no output may replace the
// cue sheet, and the positions and the picture may only meet in /dev/null. Without a --csv, the
// positions go to standard output.
import io

pub table Clash     | message: LogLine {
  csv_and_sheet     | "--csv is the cue sheet"
  svg_and_sheet     | "--svg is the cue sheet"
  printed_and_sheet | "standard output is the cue sheet"
  csv_and_svg       | "--csv and --svg are the same file"
  printed_and_svg   | "--svg is where the positions are printed, so give them a --csv of their own"
}

// Fails if an output would replace the sheet, which has to be there already.
pub fn check_sheet_is_kept(sheet: Path, csv: Path?, svg: Path?) {
  // Only a file can be replaced. A terminal can give the sheet and then show the positions.
  if io.stat(sheet)?.kind != :file { return }

  if csv is some(path) and io.is_same_file(path, sheet) { fail Clash.csv_and_sheet }
  if svg is some(path) and io.is_same_file(path, sheet) { fail Clash.svg_and_sheet }
  if csv is none and is_standard_output(sheet) { fail Clash.printed_and_sheet }
}

// Fails if one output would replace the other, or be mixed in with it. Neither has to be there yet.
pub fn check_outputs_are_apart(csv: Path?, svg: Path) {
  (is_shared, clash) = match csv {
    some(path) => (is_same_place(path, svg), Clash.csv_and_svg)
    none => (is_standard_output(svg), Clash.printed_and_svg)
  }

  if is_shared and not io.is_same_file(svg, "/dev/null") { fail clash }
}

fn is_same_place(first: Path, second: Path) -> Bool {
  // A pipe has no full path to compare, so names are only used when nothing's there yet.
  if io.exists(first) or io.exists(second) { return io.is_same_file(first, second) }
  io.is_within(first, second) and io.is_within(second, first)
}

fn is_standard_output(path: Path) -> Bool {
  named = io.stat(path) else return false

  // The shell may have opened a file that we can't look up. Then it isn't the one that we just did.
  printed = io.stat("/dev/stdout") catch io.Error { reason: :denied, .. } { none }
  printed is some(output) and output.is_same_file(named)
}
