// What the options mean, and which of them are refused.
import server/scenarios { CommandResult, read_file, run_command }
import ./checks { brief_line }
import ./main { drift_heading, hang, hop, reported, roomy, run_sheet, with_tool }

test "one number for the drift means half as much sideways" with scenarios {
  hover = "--from 0,0,0 --to 0,0,0 --duration 300 --speed 40 --accel 4"
  with_tool(() => {
    drifting = run_command("{hover} --drift 200")
    expect drifting.exit_code == 0 and drifting.stderr == ""
    expect run_command("{hover} --drift 100,100,200") == drifting
    expect run_command("{hover} --drift 200 --period 150 --seed 0") == drifting
    expect run_command("{hover} --drift 201") == run_command("{hover} --drift 100,100,201")
    expect run_command("{hover} --drift 200 --seed 1").stdout != drifting.stdout
    expect run_command("{hover} --drift 200 --period 200").stdout != drifting.stdout
  })
}

test "a period can be longer than any cue" with scenarios {
  with_tool(() => {
    expect run_command("{hang} {roomy} --duration 5 --drift 9 --period 2000000000 --csv out.csv")
      == CommandResult { stderr: reported(brief_line(1_333_333_334)) }
  })
}

test "a bad value is refused by its option's name" with scenarios {
  (option, value) = each(
    ("--from", "1,2"),
    ("--from", "1,2,3,4"),
    ("--to", "1.5,0,0"),
    ("--to", "0,0,1000000001"),
    ("--speed", "0"),
    ("--accel", "-1"),
    ("--drift", "-1"),
    ("--drift", "0,-1,0"),
    ("--period", "0"),
    ("--duration", "-1"),
    ("--duration", "20s"),
  )

  with_tool(() => {
    refused = run_command("{hop} --duration 5 {option} {value}")
    expect refused.exit_code == 2 and refused.stdout == ""
    expect refused.stderr.starts_with("cloud-drift: {option} ")
  })
}

test "a duration of over ten million frames is a mistake" with scenarios {
  with_tool(() => {
    refused =
      run_command("{hang} --duration 10000001 --speed 40 --accel 3 --drift 250 --csv out.csv")
    expect refused.exit_code == 2 and refused.stdout == "" and read_file("out.csv") is none
    expect refused.stderr.starts_with("cloud-drift: --duration must be 0 to 10000000 ")
  })
}

test "without a scene, a cue still needs its end and its duration" with scenarios {
  (options, missing) = each(("", "--to"), ("--duration 5", "--to"), ("--to 0,0,0", "--duration"))
  with_tool(() => {
    expect run_command("--from 0,0,0 {roomy} --drift 0 {options}")
      == CommandResult { exit_code: 2, stderr: "cloud-drift: {missing} is needed (see --help)\n" }
  })
}

test "--drift is required even if every cue has its own" with scenarios {
  with_tool(() => {
    expect run_sheet("{drift_heading}hang,300,0,0,0,land,40\n", "--from 0,0,0 {roomy}")
      == CommandResult { exit_code: 2, stderr: "cloud-drift: --drift is needed (see --help)\n" }
  })
}
