// The positions that a run writes: for a cue, for a scene, for cues with drifts of their own, and
// after a float.
import codec
import sha256
import server/scenarios { CommandResult, read_file, run_command }
import ./checks { brief_line }
import ./cue { DriftSize }
import ./cues { MixedScene, Sample, SampleScene }
import ./main {
  command_for, drift_heading, expect_rules_hold, hang, heading, lost_drift_in, options_for,
  reported, roomy, run_sheet, sheet_of, table_of, table_of_heights, tight, tracks_in, with_tool,
}
import ./picture
import ./space { Axis }

test "the rows of any cue keep the rules, printed or saved" (sample: Sample) with scenarios {
  cue = sample.cue()
  with_tool(() => {
    printed = run_command(command_for(cue))
    expect printed.exit_code == 0
    expect_rules_hold(printed.stdout, cue)

    saved = run_command("{command_for(cue)} --csv old.csv --svg cue.svg")
    expect saved == CommandResult { stderr: printed.stderr }
    expect read_file("old.csv") == printed.stdout
    expect read_file("cue.svg") == picture.draw(cue.flown())
  })
}

// Shows have been programmed with these positions, so a change to any of them has to be deliberate.
test "a cue of two periods or more, or with no drift, keeps its positions" with scenarios {
  (command, checksum) = each(
    ("{hang} --duration 300 --speed 40 --accel 3 --drift 250 --seed 7", "39a2bd5bcacfbd15"),
    (
      "--from -3000,0,6000 --to 3000,1500,4500 --duration 750 --speed 14 --accel 3 --drift 250 "
        + "--seed 7",
      "dc1b70cb0c94afaf",
    ),
    (
      "--from 0,0,6000 --to 90,0,5900 --duration 99 --speed 4 --accel 1 --drift 250 --period 49",
      "645078d3a32d33e0",
    ),
    (
      "--from 0,0,0 --to 0,0,0 --duration 14 --speed 1000000000 --accel 1000000000 "
        + "--drift 100000000 --period 7",
      "1c33f579546df536",
    ),
    (
      "--from 0,0,6000 --to 300,-70,5900 --duration 40 --speed 14 --accel 3 --drift 0",
      "d315275d26454174",
    ),
  )

  with_tool(() => {
    expect codec.hex(sha256.sha256(run_command(command).stdout)[..8]) == checksum
  })
}

test "a four-second hang bobs" with scenarios {
  with_tool(() => {
    flown = run_command("{hang} --duration 100 --speed 40 --accel 3 --drift 250 --seed 7")
    expect flown.exit_code == 0 and flown.stderr == ""
    expect tracks_in(flown.stdout)[2].max() is some(top) and 6055 <= top <= 6065
  })
}

test "a short cue fades over half its duration, within a third of a period and a whole one"
    with scenarios {
  (options, heights, stderr) = each(
    ("--duration 7 --period 5 --seed 7", "6000 6006 6040 6054 5905 5900 5963 6000", ""),
    ("--duration 6 --period 9 --seed 11", "6000 5989 5963 5929 5939 5976 6000", ""),
    ("--duration 5 --period 10 --seed 7", "6000 6011 6020 6024 6014 6000", reported(brief_line(7))),
  )

  stdout = table_of_heights(heights)
  with_tool(() => {
    expect run_command("{hang} {roomy} --drift 0,0,250 {options}")
      == CommandResult { stdout, stderr }
  })
}

test "a move of two periods fades over one at each end" with scenarios {
  move = "--from 0,0,6000 --to 200,0,5900 --duration 8"
  with_tool(() => {
    expect run_command("{move} {roomy} --drift 250 --period 4 --seed 7") == CommandResult {
      stdout: "frame,x,y,z\n0,0,0,6000\n1,6,13,5997\n2,28,12,6021\n3,84,-51,5914\n4,159,-95,5786\n"
        + "5,207,-33,5763\n6,216,30,5834\n7,199,18,5926\n8,200,0,5900\n",
    }
  })
}

test "the rows of any scene keep the rules, and its picture says what standard error does" (
  sample: MixedScene,
) with scenarios {
  scene = sample.each_scene()
  sheet = sheet_of(scene, has_drifts: scene != sample.usual.scene())
  with_tool(() => {
    flown = run_sheet(sheet, "{options_for(scene)} --svg scene.svg")
    expect flown.exit_code == 0
    for index, track in tracks_in(flown.stdout) {
      checks.expect_scene_is_kept(scene, Axis.all[index], track)
    }

    expect lost_drift_in(read_file("scene.svg") else "") == flown.stderr
  })
}

test "a sheet of one cue gives that cue's rows, and its lines with its name" (sample: Sample)
    with scenarios {
  cue = sample.cue()
  with_tool(() => {
    alone = run_command(command_for(cue))
    expect run_sheet("{heading}solo,{cue.duration},{cue.end},land", options_for(cue.scene()))
      == CommandResult {
        ..alone,
        stderr: alone.stderr.replace("cloud-drift: ", "cloud-drift: solo: "),
      }
  })
}

test "each later cue of a scene rests for a frame, and then moves" with scenarios {
  stdout = table_of(
    "0,0,0 0,0,1 0,0,3 0,0,6 0,0,9 0,0,11 0,0,12 0,0,12 0,0,11 0,0,9 0,0,6 0,0,3 0,0,1 0,0,0 "
      + "0,0,0 1,0,0 3,0,0 4,0,0"
  )

  with_tool(() => {
    expect run_sheet(
      "{heading}up,6,0,0,12,float\ndown,7,0,0,0,land\nover,4,4,0,0,land\n",
      "--from 0,0,0 --speed 3 --accel 1 --drift 0,0,0 --period 150 --seed 0",
    ) == CommandResult { stdout }
  })
}

test "the bob carries on through a float, in a sheet from Windows" with scenarios {
  heights = "6000 6003 6023 6037 5910 5836 5812 5773 5937 6104 6038 5989 6000"
  with_tool(() => {
    sheet = "\u{feff}cue,duration,x,y,z,end\r\nverse, 5, 0, 0, 6000, float\r\n\r\n"
      + " chorus & <bows> ,7,0,0,6000,land"
    options = "--from 0,0,6000 {roomy} --drift 0,0,250 --period 5 --seed 7 --svg scene.svg"
    expect run_sheet(sheet, options) == CommandResult { stdout: table_of_heights(heights) }
  })
}

test "a landing is held for a frame, and the bob then fades in again" with scenarios {
  stdout = table_of(
    "0,0,6000 17,13,5966 48,12,5948 112,-51,5799 196,-95,5630 268,-39,5534 317,61,5524 "
      + "288,118,5820 193,93,5792 156,19,5638 184,-10,5699 200,0,5700 200,0,5700 192,0,5735 "
      + "197,21,5890 104,-33,6055 0,-69,5989 -5,-17,5906 0,0,6000"
  )

  with_tool(() => {
    expect run_sheet(
      "{heading}in,6,200,0,5700,float\nhang,5,200,0,5700,land\nout,7,0,0,6000,land\n",
      "--from 0,0,6000 {roomy} --drift 125,125,250 --period 4 --seed 7",
    ) == CommandResult { stdout }
  })
}

test "each cue bobs by its own drift, and the picture says so" with scenarios {
  stdout = table_of(
    "0,0,6000 -9,13,5959 -15,12,5912 12,-51,5734 59,-95,5536 79,-33,5442 59,30,5443 "
      + "14,18,5465 0,0,5400 0,0,5400 0,0,5400 0,0,5400 0,0,5400 0,0,5400 0,0,5400 0,0,5451 "
      + "0,0,5540 0,0,5587 0,0,5681 0,0,5764 0,0,5859 0,0,5951 0,0,6000"
  )

  with_tool(() => {
    expect run_sheet(
      drift_heading
        + "come down,8,0,0,5400,land,\nboard,5,0,0,5400,land,0\nlift,9,0,0,6000,land,0 0 40\n",
      "--from 0,0,6000 {roomy} --drift 125,125,250 --period 4 --seed 7 --svg scene.svg",
    ) == CommandResult { stdout }
    expect (read_file("scene.svg") else "").contains(" 22 frames · drift by cue · period 4 · ")
  })
}

test "a cue's drift can be more than --drift, as one number or as three" with scenarios {
  stdout = table_of(
    "0,0,6000 17,13,5966 48,12,5948 112,-51,5799 196,-95,5629 268,-39,5533 317,61,5524 "
      + "288,118,5820 193,93,5792 156,19,5637 184,-10,5699 200,0,5700 200,0,5700 174,0,5739 "
      + "137,0,5794 100,0,5850 63,0,5906 26,0,5961 0,0,6000"
  )

  with_tool(() => {
    expect run_sheet(
      drift_heading
        + "in,6,200,0,5700,float,251\nhang,5,200,0,5700,land, 125  125 251 \nout,7,0,0,6000,land,\n",
      "--from 0,0,6000 {roomy} --drift 0,0,0 --period 4 --seed 7",
    ) == CommandResult { stdout }
  })
}

test "the bob eases between drifts at two floats" with scenarios {
  heights = "6000 6001 6007 5992 5974 5967 5972 6019 6032 5928 5992 5856 5788 5985 6112 6119 6033 "
    + "5966 5981 5976 5978 5982 5985 6000 6000"
  with_tool(() => {
    expect run_sheet(
      drift_heading
        + "calm,6,0,0,6000,float,0 0 40\ngust,11,0,0,6000,float,\nsettle,7,0,0,6000,land,0 0 40\n",
      "--from 0,0,6000 {roomy} --drift 0,0,250 --period 4 --seed 7",
    ) == CommandResult { stdout: table_of_heights(heights) }
  })
}

test "an empty drift means --drift, in a sheet from Windows" with scenarios {
  heights = "6000 6003 6023 6037 5910 5836 5812 5773 5937 6104 6038 5989 6000"
  with_tool(() => {
    expect run_sheet(
      "cue,duration,x,y,z,end,drift\r\nverse,5,0,0,6000,float,\r\nchorus,7,0,0,6000,land,\r\n",
      "--from 0,0,6000 {roomy} --drift 0,0,250 --period 5 --seed 7",
    ) == CommandResult { stdout: table_of_heights(heights) }
  })
}

test "an empty column changes nothing, and one drift in the sheet is the same as by --drift" (
  sample: SampleScene,
  other_drift: DriftSize,
) with scenarios {
  scene = sample.scene()
  options = "{options_for(scene)} --svg scene.svg"
  with_tool(() => {
    plain = run_sheet(sheet_of(scene), options)
    svg = read_file("scene.svg") else panic("the picture was saved")
    rows = sheet_of(scene).trim_prefix(heading).replace("\n", ",\n")
    expect run_sheet("{drift_heading}{rows}", options) == plain
    expect read_file("scene.svg") == svg
    expect run_sheet(sheet_of(scene, has_drifts: true), "{options} --drift {other_drift}") == plain
    expect read_file("scene.svg") == svg
  })
}

// How far the second cue gets from its straight move, on each axis. The move is the same cue by
// itself, with no drift and a thousand times as large, so that it isn't rounded.
fn strays_in(csv: Str, first_frame: Int, large_move: Str) -> List<Int> {
  (flown, move) = (tracks_in(csv), tracks_in(run_command("{large_move} --drift 0").stdout))
  List.filled_by(3, axis => {
    gaps = List.filled_by(
      move[axis].size,
      frame => (1000 * flown[axis][first_frame + frame] - move[axis][frame]).abs().ceil_div(1000),
    )
    gaps.max() else panic("a move has frames")
  })
}

const large_tight = "--speed 40000 --accel 1000"
const fly_in_and_pass = "fly in,82,1700,0,7300,float,\npass,324,2400,2700,6800,land"

test "after a float, a slow cue stays within its drift, and still bobs" with scenarios {
  with_tool(() => {
    flown = run_sheet(
      "{drift_heading}fly in,205,0,0,6000,float,300\ncross,750,6000,0,7000,land,\n",
      "--from 0,0,10500 {tight} --seed 1248 --csv out.csv",
    )
    expect flown == CommandResult {
      stderr: "cloud-drift: fly in: the limits leave room for 83% of the drift on z\n",
    }

    cross = "--from 0,0,6000000 --to 6000000,0,7000000 --duration 749 {large_tight}"
    strays = strays_in(read_file("out.csv") else "", 206, cross)
    expect strays[0] <= 166 and strays[1] <= 166 and 150 <= strays[2] <= 291
  })
}

// The cue's shortest duration is 190 frames, and 2.5 times its bound on lag is 102.5 mm.
test "after a float, a quicker cue stays within its drift and the lag of a chain" with scenarios {
  duration = each(191, 379)
  with_tool(() => {
    flown = run_sheet(
      "{drift_heading}fly in,205,0,0,6000,float,300\ncross,{duration},6000,0,7000,land,\n",
      "--from 0,0,10500 {tight} --seed 1248",
    )

    cross = "--from 0,0,6000000 --to 6000000,0,7000000 --duration {duration - 1} {large_tight}"
    expect strays_in(flown.stdout, 206, cross)[2] <= 352
  })
}

test "after a float, a slow cue keeps to its line on each axis that has no drift" with scenarios {
  (drift, z_bound) = each(("0", 2), ("0 0 40", 81))
  with_tool(() => {
    flown =
      run_sheet("{drift_heading}{fly_in_and_pass},{drift}\n", "--from 0,0,9000 {tight} --seed 0")
    pass = "--from 1700000,0,7300000 --to 2400000,2700000,6800000 --duration 323 {large_tight}"
    strays = strays_in(flown.stdout, 83, pass)
    expect strays[0] <= 2 and strays[1] <= 2 and strays[2] <= z_bound
  })
}

test "one axis can land at a float while another carries on" with scenarios {
  // The join is frame 15, where x is on its position and z isn't.
  stdout = table_of(
    "0,0,6000 1,0,5999 3,0,5997 6,0,5994 10,0,5991 14,0,5987 19,1,5982 25,2,5976 32,4,5969 "
      + "39,5,5961 45,5,5954 50,4,5948 54,2,5943 57,1,5939 59,0,5936 60,0,5934 60,0,5933 60,0,5933 "
      + "61,0,5934 61,0,5935 62,0,5935 63,0,5935 64,0,5936 66,0,5938 67,0,5939 68,0,5940 69,0,5940 "
      + "69,0,5940 70,0,5940 70,0,5940"
  )

  stderr = reported("fly in: the limits leave room for 7% of the drift on x")
    + reported("fly in: the limits leave room for 61% of the drift on y")
    + reported("fly in: the limits leave room for 0% of the drift on z")
    + reported("pass: the limits leave room for 19% of the drift on z")
  with_tool(() => {
    expect run_sheet(
      "{drift_heading}fly in,15,60,0,5940,float,20\npass,14,70,0,5940,land,0 0 10\n",
      "--from 0,0,6000 --speed 14 --accel 1 --drift 0,0,0 --period 9 --seed 5",
    ) == CommandResult { stdout, stderr }
  })
}

test "a fly-in that floats into a pass with no drift is flown as if it landed" with scenarios {
  with_tool(() => {
    flown = run_sheet("{drift_heading}{fly_in_and_pass},0\n", "--from 0,0,9000 {tight} --seed 0")
    expect codec.hex(sha256.sha256(flown.stdout)[..8]) == "292a063572aeea14"
    expect flown.exit_code == 0 and flown.stderr.starts_with(reported("fly in: {brief_line(100)}"))
  })
}
