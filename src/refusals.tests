// Runs that write nothing, because a cue is too short or the sheet is bad.
import server/scenarios { CommandResult, read_file, run_command }
import ./cues { LoneCue, Sample }
import ./main {
  both_outputs, command_for, drift_heading, expect_rules_hold, heading, hop, is_nothing_written,
  run_sheet, stage, tight, with_tool,
}

test "a cue that's too short is refused, and nothing is written" with scenarios {
  refusal = CommandResult {
    exit_code: 1,
    stderr: "cloud-drift: the cue is too short for these limits: "
      + "the shortest that would work is --duration 5\n",
  }

  with_tool(() => {
    expect run_command("{hop} --duration 4") == refusal
    expect run_command("{hop} --duration 0 --csv new.csv --svg new.svg") == refusal
    expect run_command("{hop} --duration 4 --csv old.csv") == refusal
    expect read_file("new.csv") is none and read_file("new.svg") is none
    expect read_file("old.csv") == "last night's cue\n"
  })
}

test "the duration that a refusal names works, and one frame less doesn't" (sample: Sample)
    with scenarios {
  cue = sample.cue()
  if cue.start == cue.end { return }

  with_tool(() => {
    refused = run_command(command_for(LoneCue { ..cue, duration: 0 }))
    shortest = refused.stderr.trim().cut_last(' ').1?.to_int() else panic("it names a duration")
    hurried = command_for(LoneCue { ..cue, duration: shortest - 1 })
    expect run_command("{hurried} --csv old.csv --svg new.svg")
      == CommandResult { exit_code: 1, stderr: refused.stderr }
    expect read_file("old.csv") == "last night's cue\n" and read_file("new.svg") is none

    quickest = LoneCue { ..cue, duration: shortest }
    expect_rules_hold(run_command(command_for(quickest)).stdout, quickest)
  })
}

test "each cue that's too short gets a line, and nothing is written" with scenarios {
  refusal = "the cue is too short for these limits: the shortest that would work is"
  with_tool(() => {
    expect run_sheet(
      heading + "fly in,100,0,0,3000,float\nhang,750,0,0,3000,float\nfly out,169,0,0,9000,land\n",
      "--from 0,0,9000 --speed 40 --accel 2 --drift 125,125,250 {each("", both_outputs)}",
    )
      == CommandResult {
        exit_code: 1,
        stderr: "cloud-drift: fly in: {refusal} 169 frames\ncloud-drift: fly out: {refusal} 170 frames\n",
      }

    expect is_nothing_written()
  })
}

test "only the first cue of a scene can take no frames" with scenarios {
  with_tool(() => {
    expect run_sheet(
      "{heading}wait,0,0,0,6000,float\nhold,0,0,0,6000,land\n",
      "--from 0,0,6000 --speed 40 --accel 3 --drift 250",
    )
      == CommandResult {
        exit_code: 1,
        stderr: "cloud-drift: hold: the cue is too short for these limits: "
          + "the shortest that would work is 1 frames\n",
      }
  })
}

test "a refusal names the true shortest duration, even if that's too long to ask for"
    with scenarios {
  options = "--from 0,0,0 --speed 1 --accel 1 --drift 0"
  refusal = "the cue is too short for these limits: the shortest that would work is"
  with_tool(() => {
    expect run_command("{options} --to 0,0,10000001 --duration 10000000")
      == CommandResult { exit_code: 1, stderr: "cloud-drift: {refusal} --duration 10000001\n" }
    expect run_sheet("{heading}up,10000000,0,0,1000000000,land\n", options)
      == CommandResult { exit_code: 1, stderr: "cloud-drift: up: {refusal} 1000000000 frames\n" }
  })
}

test "a cue's drift doesn't change what's refused as too short" with scenarios {
  rows = "in,{each(168, 169)},0,0,3000,float\nhang,1,0,0,3000,float\nout,{each(169, 170)},0,0,9000,land\n"
  options = "--from 0,0,9000 --speed 40 --accel 2 --drift 0"
  (floating, landing) = each(("1000000000", "0"), ("0", "1000000000"))
  with_tool(() => {
    plain = run_sheet("{heading}{rows}", options)
    drift_rows = rows.replace("float", "float,{floating}").replace("land", "land,{landing}")
    flown = run_sheet("{drift_heading}{drift_rows}", options)
    expect flown.exit_code == plain.exit_code
    if plain.exit_code != 0 { expect flown == plain }
  })
}

test "a sheet that can't be read is reported, and nothing is written" with scenarios {
  with_tool(() => {
    expect run_command("--scene missing.csv {stage} {both_outputs}") == CommandResult {
      exit_code: 3,
      stderr: "cloud-drift: can't read \"missing.csv\": no such file or folder\n",
    }

    expect is_nothing_written()
  })
}

test "a bad sheet or bad options come ahead of a cue that's too short, and nothing is written"
    with scenarios {
  short = "fly in,3,0,0,6000,land\n"
  (rows, options, message) = each(
    (
      "fly in,300,0,0,6000,land\n\nhang,750,0,0,6000,float\n",
      "",
      "line 4 of the cue sheet: the last cue has to land",
    ),
    (
      "{short}hang,750,0,0,6000,stop\n",
      "",
      "line 3 of the cue sheet: the end has to be float or land",
    ),
    ("", "", "the cue sheet has no cues"),
    (short, "--to 0,0,0", "--scene takes the place of --to and --duration (see --help)"),
    (short, "--duration 0", "--scene takes the place of --to and --duration (see --help)"),
    (short, "--csv ./scene.csv", "--csv is the cue sheet (see --help)"),
    (short, "--svg scene.csv", "--svg is the cue sheet (see --help)"),
  )

  with_tool(() => {
    expect run_sheet("{heading}{rows}", "{stage} {both_outputs} {options}")
      == CommandResult { exit_code: 2, stderr: "cloud-drift: {message}\n" }
    expect is_nothing_written() and read_file("scene.csv") == "{heading}{rows}"
  })
}

test "a bad drift or a wrong count of fields is a mistake in the sheet" with scenarios {
  bad_drift =
    "the drift has to be empty, MM or X Y Z in whole millimetres, each from 0 to a billion"
  (rows, line, problem) = each(
    ("wait,300,0,0,6000,land,0\nhang,750,0,0,6000,land,-5\n", 3, bad_drift),
    ("wait,300,0,0,6000,land,0 250\nhang,750,0,0,6000,land,\n", 2, bad_drift),
    (
      "wait,300,0,0,6000,land,0\n\nhang,750,0,0,6000,land\n",
      4,
      "a cue has to have seven fields: cue,duration,x,y,z,end,drift",
    ),
  )

  options = "--from 0,0,6000 --speed 40 --accel 3 --drift 125,125,250 --period 150 --seed 7"
  with_tool(() => {
    expect run_sheet("{drift_heading}{rows}", "{options} {each("", both_outputs)}")
      == CommandResult {
        exit_code: 2,
        stderr: "cloud-drift: line {line} of the cue sheet: {problem}\n",
      }

    expect is_nothing_written()
  })
}

test "a drift with no heading, or under a wrong one, is told what the sheet needs" with scenarios {
  (above, problem) = each(
    (heading, "a cue has to have six fields: cue,duration,x,y,z,end"),
    ("\ncue,duration,x,y,z,end,Drift\n", "the heading has to be cue,duration,x,y,z,end,drift"),
  )

  with_tool(() => {
    expect run_sheet(
      "{above}hang,750,0,0,6000,land,40\n",
      "--from 0,0,6000 --speed 40 --accel 3 --drift 250",
    ) == CommandResult { exit_code: 2, stderr: "cloud-drift: line 2 of the cue sheet: {problem}\n" }
  })
}

test "a scene of over ten million frames is a mistake, in one cue or in all" with scenarios {
  (rows, message) = each(
    (
      "first half,6000000,0,0,6000,float\nsecond half,4000000,0,0,6000,float\nbows,1,0,0,6000,land\n",
      "line 4 of the cue sheet: the durations total more than ten million frames",
    ),
    (
      "hang,10000001,0,0,6000,land\n",
      "line 2 of the cue sheet: the duration has to be whole frames, from 0 to ten million",
    ),
  )

  with_tool(() => {
    expect run_sheet("{heading}{rows}", "--from 0,0,6000 {tight} --seed 0 {both_outputs}")
      == CommandResult { exit_code: 2, stderr: "cloud-drift: {message}\n" }
    expect is_nothing_written()
  })
}
