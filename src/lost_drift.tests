// What standard error and the picture say when a run has less drift than was asked for.
import server/scenarios { CommandResult, read_file, run_command }
import ./bob
import ./checks { brief_line }
import ./cues { LoneCue, Sample, SamplePeriod }
import ./main {
  both_outputs, command_for, drift_heading, hang, heading, hop, hop_csv, lost_drift_in, reported,
  roomy, run_sheet, stage, table_of_heights, tracks_in, with_tool,
}
import ./plans { Plan }
import ./scene { Run }
import ./space { Axis }

test "the designer is told when a cue is too brief for its drift" with scenarios {
  with_tool(() => {
    expect run_command("{hang} --duration 99 --speed 40 --accel 3 --drift 250 --csv a --svg b")
      == CommandResult { stderr: reported(brief_line(100)) }
  })
}

test "a hang of no frames has one row, and is too brief" with scenarios {
  with_tool(() => {
    expect run_command("{hang} --speed 40 --accel 3 --drift 250 --duration 0")
      == CommandResult { stdout: table_of_heights("6000"), stderr: reported(brief_line(100)) }
  })
}

test "any cue of under two thirds of a period is told the least duration that isn't" (
  period: SamplePeriod,
) with scenarios {
  var enough = 0
  while 3 * enough < 2 * period { enough += 1 }

  command = "{hang} {roomy} --period {period} --drift {each("1,0,0", "0,1,0", "0,0,1")}"
  with_tool(() => {
    for duration in [0, enough / 2, enough - 1, enough, enough + 1] {
      flown = run_command("{command} --duration {duration}")
      expect flown.exit_code == 0
      expect flown.stderr == if duration < enough { reported(brief_line(enough)) } else { "" }
    }
  })
}

test "a brief cue gets no such line if it has no drift, is refused or can't be written"
    with scenarios {
  with_tool(() => {
    expect run_command("--from 0,0,0 --to 0,0,12 --duration 6 --speed 3 --accel 1 --drift 0")
      == CommandResult {
        stdout: "frame,x,y,z\n0,0,0,0\n1,0,0,1\n2,0,0,3\n3,0,0,6\n4,0,0,9\n5,0,0,11\n6,0,0,12\n",
      }

    expect run_command("--from 0,0,0 --to 0,0,6000 --duration 50 --speed 40 --accel 2 --drift 250")
      == CommandResult {
        exit_code: 1,
        stderr: "cloud-drift: the cue is too short for these limits: "
          + "the shortest that would work is --duration 169\n",
      }

    expect run_command("{hop} --duration 5 --drift 250 {each("--csv", "--svg")} missing/cue")
      == CommandResult {
        exit_code: 3,
        stderr: "cloud-drift: can't write \"missing/cue\": no such file or folder\n",
      }
  })
}

test "a brief stretch is reported under its last cue" with scenarios {
  with_tool(() => {
    expect run_sheet(
      "{heading}wait,300,0,0,6000,land\ndip,30,0,0,5900,float\nrise,40,0,0,6000,land\n",
      "--from 0,0,6000 --speed 40 --accel 3 --drift 125,125,250 --period 150 --seed 7 --csv out.csv",
    ) == CommandResult { stderr: reported("rise: {brief_line(71)}") }
  })
}

test "only the brief stretch that has some drift gets a line" with scenarios {
  with_tool(() => {
    expect run_sheet(
      "{drift_heading}wait,30,0,0,6000,land,\ndip,40,0,0,5900,land,60\n",
      "--from 0,0,6000 --speed 40 --accel 3 --drift 0,0,0 --period 150 --seed 7 --csv out.csv",
    ) == CommandResult { stderr: reported("dip: {brief_line(101)}") }
  })
}

test "before a still cue, the advice names the cue that bobs, and following it helps"
    with scenarios {
  options = "--from 0,0,6000 --speed 40 --accel 3 --drift 125,125,250 --period 150 --seed 7"
  board = "board,30,0,0,6000,land,0\n"
  with_tool(() => {
    expect run_sheet(
      "{drift_heading}sway,40,0,0,6000,float,250\n{board}",
      "{options} --csv out.csv",
    ) == CommandResult { stderr: reported("sway: {brief_line(100)}") }

    longer = run_sheet("{drift_heading}sway,100,0,0,6000,float,250\n{board}", options)
    expect longer.stderr == "" and tracks_in(longer.stdout)[2].any(height => height >= 6055)
  })
}

test "brief cues that float between two still ones get a line, and are drawn as floats"
    with scenarios {
  heights = "6000 6000 6000 6000 6000 6020 6006 5978 6000 6000 6000 6000 6000"
  with_tool(() => {
    expect run_sheet(
      drift_heading
        + "wait,3,0,0,6000,float,0\ngust,3,0,0,6000,float,\nlull,2,0,0,6000,float,\nboard,4,0,0,6000,land,0\n",
      "--from 0,0,6000 {roomy} --drift 0,0,250 --period 9 --seed 7 --svg scene.svg",
    )
      == CommandResult {
        stdout: table_of_heights(heights),
        stderr: reported("lull: {brief_line(4)}"),
      }

    // The legend has the only landing's line.
    expect (read_file("scene.svg") else "").count("class=\"join land\"") == 1
  })
}

test "the designer is told when there's no room for the drift" with scenarios {
  with_tool(() => {
    expect run_command("{hop} --duration 5 --drift 50,0,0") == CommandResult {
      stdout: hop_csv,
      stderr: reported(brief_line(100))
        + "cloud-drift: the limits leave room for 0% of the drift on x\n",
    }
  })
}

// The percentage of the drift that each axis is said to have room for, or 100 if it has no line.
fn percentages_in(stderr: Str) -> [Int; 3] {
  var percentages = [100; 3], unread = stderr
  for index, name in ["x", "y", "z"] {
    if unread.strip_prefix("cloud-drift: the limits leave room for ") is some(line)
        and line.cut_text("% of the drift on {name}\n") is (digits, some(rest))
        and digits.to_int() is some(percent) {
      expect 0 <= percent < 100
      percentages[index] = percent
      unread = rest
    }
  }

  expect unread == ""
  percentages
}

test "the share of the drift that's reported fits, and one percent more doesn't" (sample: Sample)
    with scenarios {
  cue = sample.cue()
  with_tool(() => {
    stderr = run_command(command_for(cue)).stderr
    brief = if bob.duration_needed(cue.scene(), Run { first: 0, last: 0 }) is some(frames) {
      reported(brief_line(frames))
    } else {
      ""
    }

    expect stderr.starts_with(brief)
    for index, percent in percentages_in(stderr.trim_prefix(brief)) {
      axis = Axis.all[index]
      (plan, one_percent) = (Plan(cue.scene(), axis), F64(cue.drift.on(axis)) / 100.0)
      expect plan.load_with(0, F64(percent) * one_percent) <= 1.0 + 1e-9
      if percent < 100 {
        expect cue.drift.on(axis) > 0
        expect plan.load_with(0, F64(percent + 1) * one_percent) >= 1.0 - 1e-9
      }
    }
  })
}

test "the share of the drift that's reported is the share that's flown" with scenarios {
  hover = "--from 0,0,0 --to 0,0,0 --duration 600 --period 60 --drift 1500,2500,2000"
  (limits, expected) = each(
    ("--speed 40 --accel 50", [42, 28, 19]),
    ("--speed 120 --accel 50", [100, 84, 57]),
    ("--speed 500 --accel 8", [100, 68, 25]),
  )

  with_tool(() => {
    free = run_command("{hover} --speed 500 --accel 50")
    calmed = run_command("{hover} {limits}")
    expect free.stderr == "" and calmed.exit_code == 0
    expect percentages_in(calmed.stderr) == expected

    for index, track in tracks_in(calmed.stdout) {
      flown = track.sum(position => position.abs())
      whole = tracks_in(free.stdout)[index].sum(position => position.abs())
      expect 100 * flown / whole == expected[index]
    }
  })
}

test "only the fast fly-in loses drift" with scenarios {
  with_tool(() => {
    expect run_sheet(
      heading + "fly in,225,0,0,6000,float\nhang,750,0,0,6000,float\nfly out,1000,0,0,9000,land\n",
      "{stage} --seed 7 {both_outputs}",
    )
      == CommandResult {
        stderr: "cloud-drift: fly in: the limits leave room for 8% of the drift on z\n",
      }
  })
}

test "a line about the limits gives a percentage of the cue's own drift" with scenarios {
  with_tool(() => {
    expect run_sheet(
      drift_heading
        + "fly in,225,0,0,6000,float,250\nhang,750,0,0,6000,land,250\nfly out,1000,0,0,9000,land,40\n",
      "--from 0,0,9000 --speed 14 --accel 3 --drift 500,500,1000 --period 150 --seed 7 --csv out.csv",
    )
      == CommandResult {
        stderr: "cloud-drift: fly in: the limits leave room for 8% of the drift on z\n",
      }
  })
}

test "the lines come in cue order, with a brief stretch's ahead of its last cue's others"
    with scenarios {
  with_tool(() => {
    flown = run_sheet(
      "{heading}a,10,20,0,0,float\nb,11,0,0,0,land\nc,11,0,20,0,land\n",
      "--from 0,0,0 --speed 2 --accel 2 --drift 250",
    )

    expect flown.stderr.lines() == [
      "cloud-drift: a: the limits leave room for 0% of the drift on x",
      "cloud-drift: b: the cue is too brief for all of the drift: give it 90 frames, or a shorter --period",
      "cloud-drift: b: the limits leave room for 0% of the drift on x",
      "cloud-drift: c: the cue is too brief for all of the drift: give it 101 frames, or a shorter --period",
      "cloud-drift: c: the limits leave room for 0% of the drift on y",
    ]
  })
}

test "the picture says what drift was lost, and keeps its heading" with scenarios {
  (options, lines) = each(
    (
      "--duration 750 --speed 2 --accel 1 --seed 7",
      "the limits leave room for 68% of the drift on x\n"
        + "the limits leave room for 70% of the drift on y\n"
        + "the limits leave room for 18% of the drift on z",
    ),
    (
      "--duration 99 --speed 40 --accel 3",
      "the cue is too brief for all of the drift: give it 100 frames, or a shorter --period",
    ),
  )

  with_tool(() => {
    flown = run_command("{hang} --drift 250 {options} --csv cue.csv --svg cue.svg")
    stderr = lines.lines().map(line => reported(line)).join("")
    expect flown == CommandResult { stderr }

    svg = read_file("cue.svg") else panic("the picture was saved")
    expect svg.contains(" · drift 125,125,250 · ")
    for line in lines.lines() { expect svg.contains(">{line}</text>") }
  })
}

test "the picture of any cue says the same about lost drift as standard error" (sample: Sample)
    with scenarios {
  cue = sample.cue()

  // The second period makes the cue too brief.
  period = each(cue.period, 2 * cue.duration + 1)
  with_tool(() => {
    flown = run_command("{command_for(LoneCue { ..cue, period })} --svg cue.svg")
    svg = read_file("cue.svg") else panic("the picture was saved")
    expect lost_drift_in(svg) == flown.stderr
  })
}

test "a name can't act on the terminal, and reads the same in the picture" with scenarios {
  with_tool(() => {
    flown =
      run_sheet("{heading}\u{1b}[31mé\ra\tb\u{ffff},9,0,0,9000,land", "{stage} --svg scene.svg")
    expect flown.stderr.starts_with(
      "cloud-drift: \u{fffd}[31mé\u{fffd}a\tb\u{fffd}: the cue is too brief"
    )
    expect lost_drift_in(read_file("scene.svg") else "") == flown.stderr
  })
}
