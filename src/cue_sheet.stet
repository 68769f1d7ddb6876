// Reads the designer's list of cues.
import ./cue { Cue, DriftSize, Ending, Length }
import ./scene { Cues }
import ./space { Point }

const heading = "cue,duration,x,y,z,end"
const drift_heading = "cue,duration,x,y,z,end,drift"
const byte_order_mark = "\u{feff}"

pub table Problem   | message: LogLine {
  not_utf8          | "it isn't UTF-8 text"
  bad_heading       | "the heading has to be cue,duration,x,y,z,end"
  bad_drift_heading | "the heading has to be cue,duration,x,y,z,end,drift"
  bad_field_count   | "a cue has to have six fields: cue,duration,x,y,z,end"
  not_seven_fields  | "a cue has to have seven fields: cue,duration,x,y,z,end,drift"
  no_name           | "the cue has no name"
  repeated_name     | "an earlier cue has the same name"
  bad_duration      | "the duration has to be whole frames, from 0 to ten million"
  too_long          | "the durations total more than ten million frames"
  bad_position      | "x, y and z have to be whole millimetres, each within a billion of 0"
  bad_ending        | "the end has to be float or land"
  bad_drift         | "the drift has to be empty, MM or X Y Z in whole millimetres, each from 0 to a billion"
  last_floats       | "the last cue has to land"
}

pub type Mistake = on_line(Int, Problem) | no_cues

pub Mistake is Shown {
  fn text(self) -> LogLine {
    match self {
      :on_line(number, problem) => "line {number} of the cue sheet: {problem.message}"
      :no_cues => "the cue sheet has no cues"
    }
  }
}

fn fields_in(line: [u8]) -> List<Str> {
  text = line.utf8() else fail Problem.not_utf8
  text.split(',').map(field => field.trim())
}

fn read_drift(field: Str, usual_drift: DriftSize) -> DriftSize {
  if field.is_empty() { return usual_drift }

  // It's written as for --drift, but with spaces in place of the commas.
  DriftSize.read(field.words().list().join(",")) else fail Problem.bad_drift
}

fn read_cue(
  line: [u8],
  has_drift_column: Bool,
  frames_before: Length,
  edit names: Set<Text>,
  usual_drift: DriftSize,
) -> Cue {
  var fields = fields_in(line)
  if not has_drift_column { fields.push("") }
  [name, frames, x, y, z, word, drift] = fields else {
    fail if has_drift_column { Problem.not_seven_fields } else { Problem.bad_field_count }
  }

  if name.is_empty() { fail Problem.no_name }
  if not names.add(name) { fail Problem.repeated_name }

  number = frames.to_int() else fail Problem.bad_duration
  duration = Length.of(number) else fail Problem.bad_duration
  last_frame = Length.of(frames_before + duration) else fail Problem.too_long
  end = Point.of_fields(x, y, z) else fail Problem.bad_position
  ending = Ending.from_name(word) else fail Problem.bad_ending
  Cue {
    origin: :sheet(name),
    last_frame,
    end,
    drawn_ending: ending,
    drift: read_drift(drift, usual_drift),
  }
}

// Returns whether the sheet has the drift column.
fn read_heading(line: [u8]) -> Bool {
  given = fields_in(line).join(",")
  if given == heading { return false }
  if given == drift_heading { return true }
  fail if given.lower_ascii().contains("drift") {
    Problem.bad_drift_heading
  } else {
    Problem.bad_heading
  }
}

// A cue with no drift of its own gets `usual_drift`. Fails with the first mistake.
pub fn read(sheet: [u8], usual_drift: DriftSize) -> Cues {
  var cues = List<Cue>(), names = Set<Text>(), last_line = 0
  var has_heading = false, has_drift_column = false
  for index, line in (sheet.strip_prefix(byte_order_mark) else sheet).split('\n').list() {
    if line.trim().is_empty() { continue }

    last_line = index + 1
    {
      if has_heading {
        cue = read_cue(
          line,
          has_drift_column,
          cues.last()?.last_frame else 0,
          edit names,
          usual_drift,
        )
        cues.push(cue)
      } else {
        has_drift_column = read_heading(line)
        has_heading = true
      }
    } catch problem {
      fail Mistake.on_line(last_line, problem)
    }
  }

  last = cues.last() else fail Mistake.no_cues
  if last.drawn_ending == :float { fail Mistake.on_line(last_line, :last_floats) }
  cues
}
