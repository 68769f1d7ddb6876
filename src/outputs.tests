// Where a run's positions and picture go, and what's left if they can't be saved.
import server/scenarios { CommandResult, main_host, read_file, run_command, write_file }
import ./main { hang, hop, hop_csv, with_tool }

test "the positions are printed, or saved" with scenarios {
  with_tool(() => {
    expect run_command("{hop} --duration 5") == CommandResult { stdout: hop_csv }
    expect run_command("{hop} --duration 5 --csv old.csv") == CommandResult {}
    expect read_file("old.csv") == hop_csv
  })
}

test "the picture is saved beside the positions" with scenarios {
  with_tool(() => {
    expect run_command("{hop} --duration 5 --svg cue.svg") == CommandResult { stdout: hop_csv }
    expect (read_file("cue.svg") else "").contains("From -4,0,100 to 5,0,91 in 5 frames")
  })
}

test "a file that can't be written is reported" with scenarios {
  with_tool(() => {
    expect run_command("{hop} --duration 5 --csv missing/cue.csv") == CommandResult {
      exit_code: 3,
      stderr: "cloud-drift: can't write \"missing/cue.csv\": no such file or folder\n",
    }
  })
}

test "the positions are left alone if the picture can't be saved" with scenarios {
  with_tool(() => {
    expect run_command("{hop} --duration 5 --csv old.csv --svg missing/cue.svg").exit_code == 3
    expect read_file("old.csv") == "last night's cue\n"
  })
}

test "no positions are printed if the picture can't be saved" with scenarios {
  with_tool(() => {
    flown =
      run_command("{hop} --duration 5 --svg {each("missing/cue.svg", ".", "old.csv/cue.svg")}")
    expect flown.exit_code == 3 and flown.stdout == ""
  })
}

test "no picture is saved if the positions' folder is missing" with scenarios {
  cue = "{hang} --duration 750 --speed 40 --accel 3 --drift 250"
  with_tool(() => {
    expect run_command("{cue} --svg new.svg --csv missing/cue.csv") == CommandResult {
      exit_code: 3,
      stderr: "cloud-drift: can't write \"missing/cue.csv\": no such file or folder\n",
    }

    expect read_file("new.svg") is none
  })
}

// Each kind of place that an output can be sent to, and whether it can be saved there.
const places = [
  ("new", true),
  ("old", true),
  ("folder/new", true),
  ("missing/new", false),
  ("old.csv/new", false),
  ("folder", false),
  ("locked", false),
  ("locked_folder/new", false),
]

fn all_files() -> Map<Text, List<u8>> { main_host().edit_disk(disk => copy disk.files) }

test "wherever they're sent, both outputs are saved or nothing on the disk changes" with scenarios {
  (csv, can_save_csv) = each(places)
  (svg, can_save_svg) = each(places)
  with_tool(() => {
    for side in ["a", "b"] {
      for name in ["old", "old.csv", "folder/old", "locked", "locked_folder/old"] {
        write_file("{side}/{name}", "last night's")
      }
    }

    main_host().edit_disk(disk => {
      disk.denied = ["a/locked", "b/locked", "a/locked_folder", "b/locked_folder"]
    })

    before = all_files()
    flown = run_command("{hop} --duration 5 --csv a/{csv} --svg b/{svg}")
    if can_save_csv and can_save_svg {
      expect flown == CommandResult {} and read_file("a/{csv}") == hop_csv
      expect (read_file("b/{svg}") else "").ends_with("</svg>\n")
    } else {
      expect flown.exit_code == 3 and flown.stdout == "" and all_files() == before
    }
  })
}

// Half of the positions would leave the prop in mid-air, at speed.
test "a kill, a power cut or a failing disk leaves the old positions or the new" with scenarios {
  with_tool(() => scenarios.check_all_or_nothing("{hop} --duration 5 --csv old.csv"))
}
