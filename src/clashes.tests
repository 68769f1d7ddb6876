// Runs in which two paths lead to one file.
import server/scenarios { CommandResult, main_host, read_file, run_command }
import ./main { hang, heading, hop, run_sheet, stage, with_tool }

test "one output can't overwrite the other" with scenarios {
  cue = each("{hop} --duration 5", "{hang} --speed 40 --accel 3 --drift 250 --duration 750")
  with_tool(() => {
    expect run_command("{cue} --csv cue --svg ./cue") == CommandResult {
      exit_code: 2,
      stderr: "cloud-drift: --csv and --svg are the same file (see --help)\n",
    }

    expect read_file("cue") is none
  })
}

test "one output can't overwrite the other on a disk that ignores case" with scenarios {
  with_tool(() => {
    main_host().edit_disk(disk => { disk.ignores_case = true })
    expect run_command("{hop} --duration 5 --csv CUE --svg cue") == CommandResult {
      exit_code: 2,
      stderr: "cloud-drift: --csv and --svg are the same file (see --help)\n",
    }

    expect (read_file("cue") else "").starts_with("<svg ")
  })
}

test "an output can't replace the sheet, even on a disk that ignores case" with scenarios {
  rows = "fly in,300,0,0,6000,land\n"
  with_tool(() => {
    main_host().edit_disk(disk => { disk.ignores_case = true })
    refused = run_sheet(
      "{heading}{rows}",
      "{stage} {each("--csv", "--svg")} {each("./scene.csv", "SCENE.csv")}",
    )
    expect refused.exit_code == 2 and refused.stdout == ""
    expect read_file("scene.csv") == "{heading}{rows}"
  })
}

test "a missing sheet is reported as missing, even if an output has its name" with scenarios {
  options = "--from 0,0,6000 --speed 40 --accel 3 --drift 250"
  with_tool(() => {
    expect run_command("--scene scene.csv {options} --csv scene.csv") == CommandResult {
      exit_code: 3,
      stderr: "cloud-drift: can't read \"scene.csv\": no such file or folder\n",
    }

    expect read_file("scene.csv") is none
  })
}
