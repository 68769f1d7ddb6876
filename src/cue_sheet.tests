import ./winch { Position }

const heading = "cue,duration,x,y,z,end"
const drift_heading = "cue,duration,x,y,z,end,drift"
const usual = DriftSize { x: 11, y: 22, z: 33 }

fn read_sheet(sheet: [u8]) -> Cues { read(sheet, usual) }

fn cue_to(name: Str, last_frame: Length, z: Position, ending: Ending) -> Cue {
  Cue {
    origin: :sheet(name),
    last_frame,
    end: Point { x: 0, y: 0, z },
    drawn_ending: ending,
    drift: usual,
  }
}

test "a sheet's cues are read in order, each up to the total of the durations so far" {
  sheet =
    "{heading}\nfly in,300,0,0,6000,float\nhang,750,0,0,6000,float\nfly out,300,0,0,9000,land\n"
  expect read_sheet(sheet) == [
    cue_to("fly in", 300, 6000, :float),
    cue_to("hang", 1050, 6000, :float),
    cue_to("fly out", 1350, 9000, :land),
  ]
}

test "spaces, blank lines, Windows line ends and a byte-order mark are ignored" {
  sheet = "\u{feff}\r\n cue , duration,x,y,z,\tend \r\nverse, 5, 0, 0, 6000, float\r\n \t\r\n\n"
    + " \"chorus\"  & <bows> ,7,0,0,6000,land{each("", "\r\n", "\n\n ")}"
  expect read_sheet(sheet)
    == [cue_to("verse", 5, 6000, :float), cue_to("\"chorus\"  & <bows>", 12, 6000, :land)]
}

test "any cues that are written down are read back" (rows: List<(u16, Point, Ending)>) {
  var sheet = "{heading}\n", expected = List<Cue>(), last_frame = 0
  for index, (duration, end, ending) in rows + [(0, Point { x: 1, y: 2, z: 3 }, :land)] {
    sheet.add("nº {index},{duration},{end.x},{end.y},{end.z},{ending.name}\n")
    last_frame += duration
    expected.push(Cue {
      origin: :sheet("nº {index}"),
      last_frame,
      end,
      drawn_ending: ending,
      drift: usual,
    })
  }

  expect read_sheet(sheet) == expected
}

test "the largest numbers are accepted" {
  expect read_sheet("{heading}\na,9999999,0,0,1000000000,float\nA,1,0,0,-1000000000,land") == [
    cue_to("a", 9_999_999, 1_000_000_000, :float),
    cue_to("A", 10_000_000, -1_000_000_000, :land),
  ]
}

test "the first mistake is named by its line, counting blank ones" {
  (line, problem) = each(
    ("b,5,0,0,land", Problem.bad_field_count(:plain)),
    ("b,5,0,0,0,land,", :bad_field_count(:plain)),
    ("\"b,c\",5,0,0,0,land", :bad_field_count(:plain)),
    (" ,5,0,0,0,land", :no_name),
    (" a ,5,0,0,0,land", :repeated_name),
    ("b,,0,0,0,land", :bad_duration),
    ("b,-1,0,0,0,land", :bad_duration),
    ("b,5s,0,0,0,land", :bad_duration),
    ("b,10000001,0,0,0,land", :bad_duration),
    ("b,2000000001,0,0,0,land", :bad_duration),
    ("b,99999999999999999999,0,0,0,land", :bad_duration),
    ("b,9999996,0,0,0,land", :too_long),
    ("b,5,1.5,0,0,land", :bad_position),
    ("b,5,0,-1000000001,0,land", :bad_position),
    ("b,5,0,0,1000000001,land", :bad_position),
    ("b,5,0,0,0,", :bad_ending),
    ("b,5,0,0,0,Land", :bad_ending),
  )

  sheet = "\n{heading}\na,5,0,0,0,float\r\n\r\n{line}\n{each("", "nonsense\n")}"
  expect read_sheet(sheet) fails Mistake.on_line(5, found) and found == problem
}

test "a line that isn't UTF-8 is a mistake, in its turn" {
  latin: List<u8> = ['c', 'a', 'f', 0xe9]
  expect read_sheet(concat(["{heading}\n", latin, ",5,0,0,0,land"])) fails Mistake.on_line(
    2,
    :not_utf8,
  )
  expect read_sheet(concat(["{heading}\na\n", latin])) fails Mistake.on_line(
    2,
    :bad_field_count(:plain),
  )
}

test "the heading is required" {
  first = each("a,5,0,0,0,land", "cue,duration,x,z,y,end", "Cue,duration,x,y,z,end", "{heading},")
  expect read_sheet("\n{first}\nb,5,0,0,0,land\n") fails Mistake.on_line(2, :bad_heading(:plain))
}

test "a last cue that floats is a mistake on its own line" {
  expect read_sheet("{heading}\na,5,0,0,0,land\n\nb,5,0,0,0,float\n\n\n") fails Mistake.on_line(
    4,
    :last_floats,
  )
}

test "a sheet has to have a cue" {
  expect read_sheet(
    each("", "\u{feff}", " \n", "{heading}", "{heading}\r\n\r\n")
  ) fails Mistake.no_cues
}

test "no sheet crashes the reader" (bytes: List<u8>) {
  _ = read_sheet(concat([each("", "{heading}\n", "{heading}\na,1,0,0,"), bytes])) catch _ { return }
}

test "a cue's drift is one number, three, or empty for the usual one" {
  (field, [x, y, z]) = each(
    ("", [11, 22, 33]),
    (" \t", [11, 22, 33]),
    ("0", [0, 0, 0]),
    (" 251 ", [125, 125, 251]),
    ("1000000000", [500_000_000, 500_000_000, 1_000_000_000]),
    ("0 0 40", [0, 0, 40]),
    (" 1000000000  2\t3 ", [1_000_000_000, 2, 3]),
  )

  sheet = " cue,duration,x,y,z,end , drift\r\na,5,0,0,0,float,{field}\r\nb,5,0,0,0,land,"
  expect read_sheet(sheet) == [
    Cue { ..cue_to("a", 5, 0, :float), drift: DriftSize { x, y, z } },
    cue_to("b", 10, 0, :land),
  ]
}

test "any drifts that are written down are read back" (drifts: List<DriftSize?>) {
  var sheet = "{drift_heading}\n"
  for index, drift in drifts {
    sheet.add("{index},1,0,0,0,float,{drift.map(size => "{size.x} {size.y} {size.z}") else ""}\n")
  }

  expect read_sheet("{sheet}out,1,0,0,0,land,").map(cue => cue.drift)
    == drifts.map(drift => drift else usual) + [usual]
}

test "a bad drift is named by its line" {
  field = each(
    "-5",
    "1000000001",
    "2.5",
    "25mm",
    "none",
    "0 250",
    "1 2 3 4",
    "1 -2 3",
    "1 2 1000000001",
    "1;2;3",
    "- 5",
  )
  sheet = "{drift_heading}\na,5,0,0,0,float,7\n\nb,5,0,0,0,{each("land", "float")},{field}\n"
  expect read_sheet(sheet) fails Mistake.on_line(4, :bad_drift)
}

test "each cue has as many fields as the heading" {
  (first, line, problem) = each(
    (heading, "a,5,0,0,0,land,40", Problem.bad_field_count(:plain)),
    (drift_heading, "a,5,0,0,0,land", Problem.bad_field_count(:with_drift)),
    (drift_heading, "a,5,0,0,0,land,40,", Problem.bad_field_count(:with_drift)),
    (drift_heading, "a,5,0,0,0,land,0,0,40", Problem.bad_field_count(:with_drift)),
  )

  expect read_sheet("{first}\n{line}\n") fails Mistake.on_line(2, found) and found == problem
}

test "a wrong heading that's meant to have the drift column is told the right one" {
  first = each("{heading},Drift", "{drift_heading},", "cue,duration,x,y,z,drift,end")
  expect read_sheet("{first}\na,5,0,0,0,land,\n") fails Mistake.on_line(
    1,
    :bad_heading(:with_drift),
  )
}

test "no drift crashes the reader" (bytes: List<u8>) {
  _ = read_sheet(concat(["{drift_heading}\na,1,0,0,0,land,", bytes])) catch _ { return }
}
