// These tests run the real main on a simulated machine.
import csv
import server/scenarios { CommandResult, read_file, run_command, write_file }
import ./runs/flat_runs { closing, flat, group_closing }

pub const trials = """
  participant,trial,left_rating,right_rating,choice,rt_ms
  ann,1,5,2,left,450
  ann,2,1,4,right,520
  ann,3,3,3,,610
  ann,4,2,3,none,700
  ann,5,6,5,right,480
  ann,3,3,3,left,610
  "Bo, Jr",1,2,6,right,400
  """

pub const glances = """
  participant,trial,side,start_ms,end_ms
  ann,1,left,0,200
  ann,1,right,220,450
  ann,2,right,50,520
  ann,4,left,0,300
  ann,4,neither,300,700
  ann,5,right,0,480
  ann,6,right,0,480
  "Bo, Jr",1,left,0,400
  """

// What an earlier run with --save-used may have left in trials.csv.
pub const saved_header = "participant,trial,left_rating,right_rating,choice,rt_ms,status"

pub const saved_trials = "{saved_header}\nann,1,7,4,left,1000,fitted\n"

pub const quick = "--simulations 1 --min-trials 2 --time-limit 1s"

pub fn with_recordings(scene: fn()) {
  scenarios.run(main, autostart: false, files: [("t.csv", trials), ("g.csv", glances)], scene)
}

pub fn run_on(trial_file: Str, glance_file: Str, options: Str) -> CommandResult {
  write_file("t.csv", trial_file)
  write_file("g.csv", glance_file)
  run_command("t.csv g.csv -o out {options}")
}

// Returns the report's lines, for a run in which nobody is fitted.
pub fn counts_for(trial_file: Str, glance_file: Str, options: Str) -> List<Text> {
  result = run_on(trial_file, glance_file, options)
  expect result.exit_code == 1 and result.stderr.contains("usable")
  result.stdout.lines().map(line => "{line}")
}

pub fn saved_rows(name: Str) -> List<List<Text>> {
  csv.rows(read_file("out/{name}") else panic("{name} wasn't saved"), ',')
}

pub fn refusal(message: Str) -> CommandResult {
  CommandResult { exit_code: 2, stderr: "sway: {message}\n" }
}

test "every trial is listed once, and only held-out ones have scores" with scenarios {
  with_recordings(() => {
    expect run_command("t.csv g.csv -o out {quick}").exit_code == 0
    rows = saved_rows("listing.csv")
    expect rows.map(row => row[..6].join("|")) == [
      "participant|trial|status|reason|file|line",
      "ann|1|fitted|||",
      "ann|2|fitted|||",
      "ann|3|excluded|repeated|trials|7",
      "ann|4|fitted|||",
      "ann|5|held_out|||",
      "Bo, Jr|1|excluded|too_few_trials|trials|8",
      "ann|6|excluded|no_trial_row|glances|8",
    ]
    for row in rows[1..] {
      expect row[6..].all(cell => if row[2] == "held_out" {
        cell.to_float() is not none
      } else {
        cell == ""
      })
    }
  })
}

test "with nobody to fit, the trials are still listed" with scenarios {
  with_recordings(() => {
    result = run_command("t.csv g.csv -o out")
    expect result.exit_code == 1
    expect result.stderr == "sway: no participant has 20 usable trials. See listing.csv\n"
    expect saved_rows("listing.csv")[1..].map(row => row[2]) == List.filled(7, "excluded")
    expect saved_rows("fits.csv").size == 1
  })
}

test "a file that can't be understood is refused" with scenarios {
  with_recordings(() => {
    expect run_command("x.csv g.csv -o out") == refusal("x.csv: no such file or folder")
    expect run_command("g.csv t.csv -o out")
      == refusal("g.csv: there's no column called left_rating")
    write_file("g.csv", "{glances}\nann,7,left")
    expect run_command("t.csv g.csv -o out")
      == refusal("g.csv: a row has a different number of cells than the header, on line 10")
    expect read_file("out/listing.csv") is none
  })
}

test "both files may be laid out in any of the usual ways" with scenarios {
  trial_file = [
    "\u{feff};;;;;;",
    "RT_ms;note;Choice; Trial;Participant;left_rating;right_rating",
    `1000;"a;b";LEFT;1;ann;7;4`,
    "1000;;right;01;ann\u{a0};3;5",
    "",
    "1000;;None; 2 ;ann;8;1",
    "1000;;right;3;ann;2;4",
    "99.5;;left;4;ann;6;2.5",
    ";;\r\n",
  ].join("\r\n")
  glance_file = """
    participant,trial,side,start_ms,end_ms
    ann,1,Left,0,1000
    ann,01,right,0,600
    ann,01,,500,1000
    ann,2,left,0,1000
    ann,3,right,0,1000
    ann,4,left,0,100

    """
  options = "--min-trials 5 --hold-out 50 --simulations 1025 --time-limit 100ms"
  with_recordings(() => {
    result = run_on(trial_file, glance_file.replace(",", "\t"), options)
    expect result.exit_code == 0
    expect result.stdout == """
      Trials: 5 recorded, 2 fitted, 3 held out, 0 excluded
      Used as undecided, with no choice within 100ms: 5

      participant  drift  discount  noise  delay ms  sway   gain  better model
      ann              0         -   3.16       190   0.0  0.000  unclear

      {closing("8,192", gain: "0.000 (95% interval 0.000 to 0.000)")}

      """
  })
}

test "a trial with several faults is excluded for the first" with scenarios {
  trial_file = """
    participant,trial,left_rating,right_rating,choice,rt_ms
    ann,1,7,4,left,900
    ann,1,,4,left,900
    ann,2,2e9,4,up,900
    ann,3,7,4,up,NA
    ann,4,7,4,,900
    ann,5,7,4,none,
    ann,6,7,4,left,99.4
    ann,7,7,4,left,900
    ann,8,7,4,left,900
    ann,9,7,4,left,900
    ann,10,1e9,-1e9,left,900
    """
  glance_file = """
    participant|trial|side|start_ms|end_ms
    ann|1|left|0|900
    ann|5|up|0|900
    ann|6|up|0|90
    ann|7|left|0|500
    ann|7|right|400|900
    ann|7|up|0|900
    ann|8|left|500|499
    ann|9|left|0|
    ann|10|left|0|900
    ann|10|neither|x|
    """
  with_recordings(() => {
    expect counts_for(trial_file, glance_file, "") == [
      "Trials: 10 recorded, 0 fitted, 0 held out, 10 excluded",
      "  1 because it has more than one row in the trials file",
      "  1 because a rating is missing, or isn't a usable number",
      "  2 because the choice isn't left, right or none",
      "  1 because the response time is missing, or isn't a usable number",
      "  1 because the response time is under 100 ms",
      "  3 because a glance has an unknown side, or impossible times",
      "  1 because the participant has too few usable trials",
    ]
  })
}

test "glances with no end, or a row with no participant, are refused" with scenarios {
  trial_file = "participant,trial,left_rating,right_rating,choice,rt_ms\nann,1,7,4,left,900\n"
  glance_file = "participant,trial,side,start_ms,end_ms\nann,1,left,0,900\n"
  with_recordings(() => {
    expect run_on(trial_file, glance_file.replace("end_ms", "duration_ms"), "")
      == refusal("g.csv: there's no column called end_ms")
    expect run_on("{trial_file},2,3,5,right,900\n", glance_file, "")
      == refusal("t.csv: line 3: the participant or the trial is blank")
  })
}

test "an option that's out of range is refused" with scenarios {
  option = each(
    "--simulations 0",
    "--time-limit 0s",
    "--time-limit 301s",
    "--hold-out 0",
    "--hold-out 51",
    "--min-looking 101",
    "--min-looking -1",
    "--min-looking 25.5",
    "--min-looking 25%",
    "--min-trials 1",
  )
  with_recordings(() => {
    result = run_command("t.csv g.csv -o out {option}")
    expect result.exit_code == 2 and result.stderr.contains(option.cut(' ').0)
  })
}

test "the report accounts for every trial" with scenarios {
  with_recordings(() => {
    expect run_command("t.csv g.csv -o out {quick}").stdout.lines()[..6] == [
      "Trials: 7 recorded, 3 fitted, 1 held out, 3 excluded",
      "  1 because it has glances, but no row in the trials file",
      "  1 because it has more than one row in the trials file",
      "  1 because the participant has too few usable trials",
      "Used as undecided, with no choice within 1s: 1",
      "",
    ]
  })
}

test "the report says how many recorded choices came too late" with scenarios {
  with_recordings(() => {
    result = run_command("t.csv g.csv -o out --simulations 1 --min-trials 2 --time-limit 400ms")
    expect result.stdout.contains("Used as undecided, with no choice within 400ms: 4\n")
  })
}

const four_trials = """
  participant,trial,left_rating,right_rating,choice,rt_ms
  ann,1,7,4,left,1420
  ann,2,3,6,right,1800
  ann,3,5,5,left,2610
  ann,4,8,1,left,480
  """

// Returns the glances of `four_trials`, in a unit that's this many milliseconds long.
fn glances_in(unit_ms: F64) -> Text {
  looks = [
    (1, "right", 180, 610),
    (1, "left", 640, 1420),
    (2, "left", 200, 900),
    (2, "right", 930, 1800),
    (3, "left", 210, 1200),
    (3, "right", 1240, 2610),
    (4, "left", 150, 480),
  ]
  rows = looks.map(((number, side, start, end)) => {
    "ann,{number},{side},{F64(start) / unit_ms},{F64(end) / unit_ms}\n"
  })

  "participant,trial,side,start_ms,end_ms\n" + rows.join("")
}

test "glances in seconds or in frames get no fit" with scenarios {
  (unit_ms, exit_code, fits) = each((1.0, 0, 1), (1000.0, 1, 0), (1000.0 / 60.0, 1, 0))
  with_recordings(() => {
    expect run_on(four_trials, glances_in(unit_ms), quick).exit_code == exit_code
    expect saved_rows("fits.csv")[1..].size == fits
  })
}

test "a trial in which the camera lost the eyes early is excluded" with scenarios {
  with_recordings(() => {
    result = run_on("{trials}\nann,7,6,2,left,900", "{glances}\nann,7,left,0,150", quick)
    expect result.exit_code == 0
    expect saved_rows("listing.csv").filter(row => row[1] == "7")
      == [["ann", "7", "excluded", "too_little_looking", "trials", "9", "", ""]]
  })
}

test "the report says that glances in seconds are too little looking" with scenarios {
  with_recordings(() => {
    expect counts_for(four_trials, glances_in(1000.0), "--min-trials 2") == [
      "Trials: 4 recorded, 0 fitted, 0 held out, 4 excluded",
      "  1 because neither snack was looked at before the response",
      "  3 because the snacks were looked at for too little of the trial",
    ]
  })
}

test "too little looking comes after the other faults, and isn't counted as usable" with scenarios {
  trial_file = """
    participant,trial,left_rating,right_rating,choice,rt_ms
    ann,1,7,4,left,90
    ann,2,7,4,left,2000
    ann,3,7,4,left,2000
    ann,4,7,4,left,2000
    ann,5,2,6,right,900
    ann,6,5,3,left,800
    """
  glance_file = """
    participant,trial,side,start_ms,end_ms
    ann,1,left,0,10
    ann,2,left,0,50
    ann,2,right,40,90
    ann,3,neither,0,2000
    ann,4,left,0,300
    ann,5,right,100,900
    ann,6,left,150,800
    """
  with_recordings(() => {
    expect counts_for(trial_file, glance_file, "--min-trials 3") == [
      "Trials: 6 recorded, 0 fitted, 0 held out, 6 excluded",
      "  1 because the response time is under 100 ms",
      "  1 because two glances overlap",
      "  1 because neither snack was looked at before the response",
      "  1 because the snacks were looked at for too little of the trial",
      "  2 because the participant has too few usable trials",
    ]
  })
}

test "the time limit plays no part in the share of looking" with scenarios {
  trial_file = """
    participant,trial,left_rating,right_rating,choice,rt_ms
    ann,1,7,4,left,1000
    ann,2,7,4,right,1000
    ann,3,7,4,none,4000
    ann,4,7,4,left,30000
    ann,5,7,4,left,40000
    """
  glance_file = """
    participant,trial,side,start_ms,end_ms
    ann,1,left,0,200
    ann,1,neither,200,1000
    ann,2,left,-500,100
    ann,2,right,900,3000
    ann,3,left,0,999
    ann,4,left,0,6000
    ann,5,right,25000,35000
    """
  with_recordings(() => {
    expect counts_for(trial_file, glance_file, each("", "--time-limit 500ms")) == [
      "Trials: 5 recorded, 0 fitted, 0 held out, 5 excluded",
      "  4 because the snacks were looked at for too little of the trial",
      "  1 because the participant has too few usable trials",
    ]
  })
}

test "with --min-looking 0, any looking is enough" with scenarios {
  with_recordings(() => {
    expect counts_for(four_trials, glances_in(1000.0), "--min-looking 0") == [
      "Trials: 4 recorded, 0 fitted, 0 held out, 4 excluded",
      "  1 because neither snack was looked at before the response",
      "  3 because the participant has too few usable trials",
    ]
  })
}

test "with --min-looking 100, a gap of one millisecond is too much" with scenarios {
  trial_file = """
    participant,trial,left_rating,right_rating,choice,rt_ms
    ann,1,7,4,left,1000
    ann,2,7,4,left,1000
    ann,3,7,4,left,1000
    """
  glance_file = """
    participant,trial,side,start_ms,end_ms
    ann,1,left,0,400
    ann,1,right,400,1000
    ann,2,left,0,400
    ann,2,right,401,1000
    ann,3,right,-20,1300
    """
  with_recordings(() => {
    expect counts_for(trial_file, glance_file, "--min-looking 100") == [
      "Trials: 3 recorded, 0 fitted, 0 held out, 3 excluded",
      "  1 because the snacks were looked at for too little of the trial",
      "  2 because the participant has too few usable trials",
    ]
  })
}

test "the least share is 25% unless it's given" with scenarios {
  trial_file = """
    participant,trial,left_rating,right_rating,choice,rt_ms
    ann,1,7,4,left,1000
    ann,2,7,4,left,1000
    ann,3,7,4,left,1001
    ann,4,7,4,left,1000
    ann,5,7,4,left,1000
    """
  glance_file = """
    participant,trial,side,start_ms,end_ms
    ann,1,left,200,450
    ann,2,left,200,449
    ann,3,left,200,450
    ann,4,left,100,200
    ann,4,right,850,1000
    ann,5,left,200.4,449.6
    """
  with_recordings(() => {
    expect counts_for(trial_file, glance_file, "") == [
      "Trials: 5 recorded, 0 fitted, 0 held out, 5 excluded",
      "  2 because the snacks were looked at for too little of the trial",
      "  3 because the participant has too few usable trials",
    ]
  })
}

test "fits.csv has the columns that were asked for, even with nobody fitted" with scenarios {
  (options, columns): (Text, Text) = each(
    ("", "warnings"),
    ("--fit-bonus", "warnings,bonus"),
    ("--fit-lean", "warnings,lean,no_gaze_lean"),
    ("--fit-lean --fit-bonus", "warnings,bonus,lean,no_gaze_lean"),
  )
  with_recordings(() => {
    _ = run_command("t.csv g.csv -o out {each(quick, "--min-trials 20")} {options}")
    expect saved_rows("fits.csv")[0][22..].join(",") == columns
  })
}

test "the same trials are excluded and held out, whatever is fitted" with scenarios {
  with_recordings(() => {
    expect run_command("t.csv g.csv -o out {quick}").exit_code == 0
    usual = saved_rows("listing.csv").map(row => row[..6].join("|"))
    expect run_command("t.csv g.csv -o out {quick} --fit-bonus --fit-lean").exit_code == 0
    expect saved_rows("listing.csv").map(row => row[..6].join("|")) == usual
  })
}

const messy_trials = """
  participant,trial,left_rating,right_rating,choice,rt_ms,room
  ann,1,7,4,LEFT,1000.4,a
  ann,2,3,5.25,right,1000,a
  ann,3,8,1,none,1000,a
  ann,4,2,4,right,1000,a
  ann,5,,4,left,1000,a
  ann,6,6,3,left,1000,a
  "lee, b",1,6,-0.0000001,left,1000,b
  "lee, b",2,1,3,right,1000,b
  "lee, b",3,9,4,left,1000,b
  "lee, b",4,2,7,right,1000,b
  cy,1,5,2,left,1000,c
  """

const messy_glances = """
  participant,trial,side,start_ms,end_ms
  ann,1,right,600,1300
  ann,1,Left,-200,599.6
  ann,2,right,0,400
  ann,2,neither,400,700
  ann,2,left,700,1000
  ann,3,left,0,500
  ann,3,left,500,1000
  ann,3,right,1000,1200
  ann,4,right,0,1000
  ann,5,left,0,1000
  ann,6,left,0,200
  ann,7,left,0,900
  "lee, b",1,left,0,1000
  "lee, b",2,right,0,1000
  "lee, b",3,left,100,600
  "lee, b",4,right,0,1000
  cy,1,left,0,1000
  """

// Returns the report on those recordings with `flat`, which begins with these lines.
fn messy_report(counts: [Str], simulated: Str = "49,152") -> CommandResult {
  rest = """

    participant  drift  discount  noise  delay ms  sway   gain  better model
    ann              0         -   3.16       190   0.0  0.000  unclear
    lee, b           0         -   3.16       190   0.0  0.000  unclear

    Warning: ratings below 0 can hide the sway. Try --fit-bonus.

    {group_closing(simulated)}

    """
  CommandResult { exit_code: 0, stdout: counts.join("\n") + "\n" + rest }
}

test "--save-used saves the used trials and glances, and changes nothing else" with scenarios {
  report = messy_report([
    "Trials: 12 recorded, 6 fitted, 2 held out, 4 excluded",
    "  1 because it has glances, but no row in the trials file",
    "  1 because a rating is missing, or isn't a usable number",
    "  1 because the snacks were looked at for too little of the trial",
    "  1 because the participant has too few usable trials",
    "Used as undecided, with no choice within 100ms: 8",
  ])
  with_recordings(() => {
    expect run_on(messy_trials, messy_glances, flat) == report
    expect read_file("out/trials.csv") is none and read_file("out/glances.csv") is none
    expect run_command("out/trials.csv out/glances.csv -o again {flat}")
      == refusal("out/trials.csv: no such file or folder")

    usual = (saved_rows("listing.csv"), saved_rows("fits.csv"))
    expect run_command("t.csv g.csv -o out {flat} --save-used") == report
    expect (saved_rows("listing.csv"), saved_rows("fits.csv")) == usual
    expect saved_rows("trials.csv")[1..].map(row => "{row[0]}|{row[1]}|{row[6]}")
      == usual.0[1..].filter(row => row[2] != "excluded").map(row => row[..3].join("|"))
    expect saved_rows("trials.csv").map(row => row[..6].join("|")) == [
      "participant|trial|left_rating|right_rating|choice|rt_ms",
      "ann|1|7|4|left|1000",
      "ann|2|3|5.25|right|1000",
      "ann|3|8|1|none|1000",
      "ann|4|2|4|right|1000",
      "lee, b|1|6|-1e-7|left|1000",
      "lee, b|2|1|3|right|1000",
      "lee, b|3|9|4|left|1000",
      "lee, b|4|2|7|right|1000",
    ]
    expect read_file("out/glances.csv") == """
      participant,trial,side,start_ms,end_ms
      ann,1,left,0,600
      ann,1,right,600,1000
      ann,2,right,0,400
      ann,2,left,700,1000
      ann,3,left,0,500
      ann,3,left,500,1000
      ann,4,right,0,1000
      "lee, b",1,left,0,1000
      "lee, b",2,right,0,1000
      "lee, b",3,left,100,600
      "lee, b",4,right,0,1000

      """
  })
}

test "the saved files can be analyzed again, with the same settings or others" with scenarios {
  with_recordings(() => {
    expect run_on(messy_trials, messy_glances, "{flat} --save-used").exit_code == 0
    expect run_command("out/trials.csv out/glances.csv -o again {flat}") == messy_report([
      "Trials: 8 recorded, 6 fitted, 2 held out, 0 excluded",
      "Used as undecided, with no choice within 100ms: 8",
    ])
    expect run_command("out/trials.csv out/glances.csv -o again {flat} --min-looking 100")
      == messy_report(
        [
          "Trials: 8 recorded, 4 fitted, 2 held out, 2 excluded",
          "  2 because the snacks were looked at for too little of the trial",
          "Used as undecided, with no choice within 100ms: 6",
        ],
        "32,768",
      )
  })
}

test "the saved files give the same fits, and the same scores for the same trials" with scenarios {
  options = "{quick} {each("", "--fit-bonus --fit-lean --seed 7 --hold-out 50")}"
  with_recordings(() => {
    expect run_command("t.csv g.csv -o first {options} --save-used").exit_code == 0
    expect run_command("first/trials.csv first/glances.csv -o out {options}").exit_code == 0
    expect read_file("out/fits.csv") == read_file("first/fits.csv")
    expect saved_rows("listing.csv")
      == csv.rows(read_file("first/listing.csv") else "", ',').filter(row => row[2] != "excluded")
  })
}

test "with nobody fitted, the saved files are replaced by their headers" with scenarios {
  with_recordings(() => {
    expect run_on(messy_trials, messy_glances, "{flat} --save-used").exit_code == 0
    expect counts_for(messy_trials, messy_glances, "--save-used") == [
      "Trials: 12 recorded, 0 fitted, 0 held out, 12 excluded",
      "  1 because it has glances, but no row in the trials file",
      "  1 because a rating is missing, or isn't a usable number",
      "  1 because the snacks were looked at for too little of the trial",
      "  9 because the participant has too few usable trials",
    ]
    expect read_file("out/trials.csv")
      == "participant,trial,left_rating,right_rating,choice,rt_ms,status\n"
    expect read_file("out/glances.csv") == "participant,trial,side,start_ms,end_ms\n"
    expect run_command("out/trials.csv out/glances.csv -o again {flat}") == CommandResult {
      exit_code: 1,
      stdout: "Trials: 0 recorded, 0 fitted, 0 held out, 0 excluded\n",
      stderr: "sway: no participant has 2 usable trials. See listing.csv\n",
    }
  })
}
