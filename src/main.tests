// Runs the real main on a simulated machine, and reads back what it wrote. The tests that do so are
// in motion.tests, lost_drift.tests, options.tests, refusals.tests, outputs.tests and
// clashes.tests.
import server/scenarios { CommandResult, read_file, run_command, write_file }
import ./checks
import ./cues { LoneCue, name_of }
import ./reading
import ./scene { Scene }
import ./space { Axis }

pub fn with_tool(scene: fn()) {
  scenarios.run(main, autostart: false, files: [("old.csv", "last night's cue\n")], scene)
}

pub const both_outputs = "--csv old.csv --svg new.svg"

// Whether the files that `both_outputs` names are as `with_tool` left them.
pub fn is_nothing_written() -> Bool {
  read_file("old.csv") == "last night's cue\n" and read_file("new.svg") is none
}

// A move that takes at least 5 frames.
pub const hop = "--from -4,0,100 --to 5,0,91 --speed 3 --accel 1 --drift 0"
pub const hop_csv = "frame,x,y,z\n0,-4,0,100\n1,-3,0,99\n2,-1,0,97\n3,2,0,94\n4,4,0,92\n5,5,0,91\n"

pub const hang = "--from 0,0,6000 --to 0,0,6000"
pub const roomy = "--speed 1000 --accel 1000"
pub const stage = "--from 0,0,9000 --speed 14 --accel 3 --drift 125,125,250 --period 150"
pub const tight = "--speed 40 --accel 1 --drift 125,125,250 --period 150"

pub fn command_for(cue: LoneCue) -> Text {
  "--from {cue.start.x},{cue.start.y},{cue.start.z} --to {cue.end.x},{cue.end.y},{cue.end.z} "
    + "--duration {cue.duration} --speed {cue.limits.speed} --accel {cue.limits.acceleration} "
    + "--drift {cue.drift.x},{cue.drift.y},{cue.drift.z} --period {cue.period} --seed {cue.seed}"
}

pub const heading = "cue,duration,x,y,z,end\n"
pub const drift_heading = "cue,duration,x,y,z,end,drift\n"

pub fn run_sheet(sheet: Str, options: Str) -> CommandResult {
  write_file("scene.csv", sheet)
  run_command("--scene scene.csv {options}")
}

// The scene's cue sheet, with or without a column for each cue's drift.
pub fn sheet_of(scene: Scene, has_drifts: Bool = false) -> Text {
  var sheet: Text = if has_drifts { drift_heading } else { heading }, frames = 0
  for cue in scene.cues {
    sheet.add("{name_of(cue)},{cue.last_frame - frames},{cue.end},{cue.drawn_ending.name}")
    if has_drifts { sheet.add(",{cue.drift.x} {cue.drift.y} {cue.drift.z}") }
    sheet.add("\n")
    frames = cue.last_frame
  }

  sheet
}

pub fn options_for(scene: Scene) -> Text {
  "--from {scene.start} --speed {scene.limits.speed} --accel {scene.limits.acceleration} "
    + "--drift {scene.cues[0].drift} --period {scene.period} --seed {scene.seed}"
}

// The table of these positions, which have spaces between them.
pub fn table_of(positions: Str) -> Text {
  var csv = "frame,x,y,z\n"
  for frame, position in positions.words() { csv.add("{frame},{position}\n") }
  csv
}

pub fn table_of_heights(heights: Str) -> Text {
  table_of(heights.words().map(z => "0,0,{z}").join(" "))
}

// Reads the positions as a console would, and returns the tracks of x, y and z.
pub fn tracks_in(csv: Str) -> List<List<Int>> {
  expect csv.starts_with("frame,x,y,z\n") and csv.ends_with("\n")
  var tracks: List<List<Int>> = [[], [], []]
  for frame, line in csv.lines()[1..] {
    cells = line.split(',').map(cell => cell.to_int() else panic("a cell is a whole number"))
    expect cells.size == 4 and cells[0] == frame
    for axis in 0..3 { tracks[axis].push(cells[axis + 1]) }
  }

  tracks
}

pub fn expect_rules_hold(csv: Str, cue: LoneCue) {
  for index, track in tracks_in(csv) {
    axis = Axis.all[index]
    (start, end, drift) = (cue.start.on(axis), cue.end.on(axis), cue.drift.on(axis))
    expect track.size == cue.duration + 1 and track[0] == start and track[cue.duration] == end
    expect checks.keeps_to_limits(track, cue.limits.speed, cue.limits.acceleration)
    expect track.all(position => min(start, end) - drift <= position <= max(start, end) + drift)
  }
}

// A line as standard error shows it.
pub fn reported(line: Str) -> Text { "cloud-drift: {line}\n" }

pub fn lost_drift_in(svg: Str) -> Text {
  shown = reading.labels(svg).filter(label => label.is_about_lost_drift())
  shown.sorted_by(label => label.y).map(label => reported(label.words)).join("")
}
