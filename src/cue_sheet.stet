// Reads the designer's list of cues.
import io
import ./cue { Cue, DriftSize, Ending, Length }
import ./scene { Cues }
import ./space { Point }

const byte_order_mark = "\u{feff}"

// The columns that a sheet can have. Its heading says which.
pub table Layout | heading: Literal               | field_count: Int | count_in_words: Literal {
  plain          | "cue,duration,x,y,z,end"       | 6                | "six"
  with_drift     | "cue,duration,x,y,z,end,drift" | 7                | "seven"
}

pub type Problem =
  | not_utf8
  | bad_heading(Layout)
  | bad_field_count(Layout)
  | no_name
  | repeated_name
  | bad_duration
  | too_long
  | bad_position
  | bad_ending
  | bad_drift
  | last_floats

fn Problem.message(self) -> LogLine {
  match self {
    :not_utf8 => "it isn't UTF-8 text"
    :bad_heading(layout) => "the heading has to be {layout.heading}"
    :bad_field_count(layout) => "a cue has to have {layout.count_in_words} fields: {layout.heading}"
    :no_name => "the cue has no name"
    :repeated_name => "an earlier cue has the same name"
    :bad_duration => "the duration has to be whole frames, from 0 to ten million"
    :too_long => "the durations total more than ten million frames"
    :bad_position => "x, y and z have to be whole millimetres, each within a billion of 0"
    :bad_ending => "the end has to be float or land"
    :bad_drift =>
      "the drift has to be empty, MM or X Y Z in whole millimetres, each from 0 to a billion"
    :last_floats => "the last cue has to land"
  }
}

pub type Mistake = on_line(Int, Problem) | no_cues

pub Mistake is Shown {
  fn text(self) -> LogLine {
    match self {
      :on_line(number, problem) => "line {number} of the cue sheet: {problem.message()}"
      :no_cues => "the cue sheet has no cues"
    }
  }
}

fn fields_in(line: [u8]) -> List<Str> {
  text = line.utf8() else fail Problem.not_utf8
  text.split(',').map(field => field.trim())
}

fn read_drift(field: Str, usual_drift: DriftSize) -> DriftSize {
  if field.is_empty() { return usual_drift }

  // It's written as for --drift, but with spaces in place of the commas.
  DriftSize.read(field.words().list().join(",")) else fail Problem.bad_drift
}

fn read_cue(
  line: [u8],
  layout: Layout,
  frames_before: Length,
  edit names: Set<Text>,
  usual_drift: DriftSize,
) -> Cue {
  fields = fields_in(line)
  if fields.size != layout.field_count { fail Problem.bad_field_count(layout) }

  [name, frames, x, y, z, word, ..] = fields else panic("every layout starts with these")
  if name.is_empty() { fail Problem.no_name }
  if not names.add(name) { fail Problem.repeated_name }

  number = frames.to_int() else fail Problem.bad_duration
  duration = Length.of(number) else fail Problem.bad_duration
  last_frame = Length.of(frames_before + duration) else fail Problem.too_long
  end = Point.of_fields(x, y, z) else fail Problem.bad_position
  ending = Ending.from_name(word) else fail Problem.bad_ending
  drift = match layout {
    :plain => usual_drift
    :with_drift => read_drift(fields[6], usual_drift)
  }

  Cue { origin: :sheet(name), last_frame, end, drawn_ending: ending, drift }
}

fn read_heading(line: [u8]) -> Layout {
  given = fields_in(line).join(",")

  // A wrong heading is told the one that it was most likely meant to be.
  layout: Layout = if given.lower_ascii().contains("drift") { :with_drift } else { :plain }
  if given != layout.heading { fail Problem.bad_heading(layout) }
  layout
}

// A cue with no drift of its own gets `usual_drift`. Fails with the first mistake.
pub fn read(sheet: [u8], usual_drift: DriftSize) -> Cues {
  claim if succeeds {
    every cue in result { cue.origin is :sheet(_) }
  }

  lines = (sheet.strip_prefix(byte_order_mark) else sheet).split('\n').list()
  top = lines.find_where(line => not line.trim().is_empty()) else fail Mistake.no_cues
  layout = read_heading(lines[top]) catch problem { fail Mistake.on_line(top + 1, problem) }

  var cues = List<Cue>(), names = Set<Text>(), line_number = 0
  for index in top + 1..lines.size {
    if lines[index].trim().is_empty() { continue }

    line_number = index + 1
    frames_before = cues.last()?.last_frame else 0
    cue = read_cue(lines[index], layout, frames_before, edit names, usual_drift) catch problem {
      fail Mistake.on_line(line_number, problem)
    }

    cues.push(cue)
  }

  last = cues.last() else fail Mistake.no_cues
  if last.drawn_ending == :float { fail Mistake.on_line(line_number, :last_floats) }
  cues
}

pub data Unreadable { reason: io.Error }

pub fn load(path: Path, usual_drift: DriftSize) -> Cues {
  sheet = io.read(path) catch reason { fail Unreadable { reason } }
  read(sheet, usual_drift)
}
