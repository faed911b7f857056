// These tests run the real main on a simulated machine.
import csv
import file_details
import system { FakeDisk }
import server/scenarios { CommandResult, check_concurrent, read_file, run_command, write_file }
import ./tables { Used }

const trials = """
  participant,trial,left_rating,right_rating,choice,rt_ms
  ann,1,5,2,left,450
  ann,2,1,4,right,520
  ann,3,3,3,,610
  ann,4,2,3,none,700
  ann,5,6,5,right,480
  ann,3,3,3,left,610
  "Bo, Jr",1,2,6,right,400
  """

const glances = """
  participant,trial,side,start_ms,end_ms
  ann,1,left,0,200
  ann,1,right,220,450
  ann,2,right,50,520
  ann,4,left,0,300
  ann,4,neither,300,700
  ann,5,right,0,480
  ann,6,right,0,480
  "Bo, Jr",1,left,0,400
  """

const quick = "--simulations 1 --min-trials 2 --time-limit 1s"

fn with_recordings(scene: fn()) {
  scenarios.run(main, autostart: false, files: [("t.csv", trials), ("g.csv", glances)], scene)
}

fn saved_rows(name: Str) -> List<List<Text>> {
  csv.rows(read_file("out/{name}") else panic("{name} wasn't saved"), ',')
}

fn refusal(message: Str) -> CommandResult {
  CommandResult { exit_code: 2, stderr: "sway: {message}\n" }
}

test "every trial is listed once, and only held-out ones have scores" with scenarios {
  with_recordings(() => {
    expect run_command("t.csv g.csv -o out {quick}").exit_code == 0
    rows = saved_rows("listing.csv")
    expect rows.map(row => row[..6].join("|")) == [
      "participant|trial|status|reason|file|line",
      "ann|1|fitted|||",
      "ann|2|fitted|||",
      "ann|3|excluded|repeated|trials|7",
      "ann|4|fitted|||",
      "ann|5|held_out|||",
      "Bo, Jr|1|excluded|too_few_trials|trials|8",
      "ann|6|excluded|no_trial_row|glances|8",
    ]
    for row in rows[1..] {
      expect row[6..].all(cell => if row[2] == "held_out" {
        cell.to_float() is not none
      } else {
        cell == ""
      })
    }
  })
}

test "with nobody to fit, the trials are still listed" with scenarios {
  with_recordings(() => {
    result = run_command("t.csv g.csv -o out")
    expect result.exit_code == 1
    expect result.stderr == "sway: no participant has 20 usable trials. See listing.csv\n"
    expect saved_rows("listing.csv")[1..].map(row => row[2]) == List.filled(7, "excluded")
    expect saved_rows("fits.csv").size == 1
  })
}

test "a file that can't be understood is refused" with scenarios {
  with_recordings(() => {
    expect run_command("x.csv g.csv -o out") == refusal("x.csv: no such file or folder")
    expect run_command("g.csv t.csv -o out")
      == refusal("g.csv: there's no column called left_rating")
    write_file("g.csv", "{glances}\nann,7,left")
    expect run_command("t.csv g.csv -o out")
      == refusal("g.csv: a row has a different number of cells than the header, on line 10")
    expect read_file("out/listing.csv") is none
  })
}

test "both files may be laid out in any of the usual ways" with scenarios {
  trial_file = [
    "\u{feff};;;;;;",
    "RT_ms;note;Choice; Trial;Participant;left_rating;right_rating",
    `1000;"a;b";LEFT;1;ann;7;4`,
    "1000;;right;01;ann\u{a0};3;5",
    "",
    "1000;;None; 2 ;ann;8;1",
    "1000;;right;3;ann;2;4",
    "99.5;;left;4;ann;6;2.5",
    ";;\r\n",
  ].join("\r\n")
  glance_file = """
    participant,trial,side,start_ms,end_ms
    ann,1,Left,0,1000
    ann,01,right,0,600
    ann,01,,500,1000
    ann,2,left,0,1000
    ann,3,right,0,1000
    ann,4,left,0,100

    """
  options = "--min-trials 5 --hold-out 50 --simulations 1025 --time-limit 100ms"
  with_recordings(() => {
    result = run_on(trial_file, glance_file.replace(",", "\t"), options)
    expect result.exit_code == 0
    expect result.stdout == """
      Trials: 5 recorded, 2 fitted, 3 held out, 0 excluded
      Used as undecided, with no choice within 100ms: 5

      participant  drift  discount  noise  delay ms  sway   gain  better model
      ann              0         -   3.16       190   0.0  0.000  unclear

      {closing("8,192", gain: "0.000 (95% interval 0.000 to 0.000)")}

      """
  })
}

test "a trial with several faults is excluded for the first" with scenarios {
  trial_file = """
    participant,trial,left_rating,right_rating,choice,rt_ms
    ann,1,7,4,left,900
    ann,1,,4,left,900
    ann,2,2e9,4,up,900
    ann,3,7,4,up,NA
    ann,4,7,4,,900
    ann,5,7,4,none,
    ann,6,7,4,left,99.4
    ann,7,7,4,left,900
    ann,8,7,4,left,900
    ann,9,7,4,left,900
    ann,10,1e9,-1e9,left,900
    """
  glance_file = """
    participant|trial|side|start_ms|end_ms
    ann|1|left|0|900
    ann|5|up|0|900
    ann|6|up|0|90
    ann|7|left|0|500
    ann|7|right|400|900
    ann|7|up|0|900
    ann|8|left|500|499
    ann|9|left|0|
    ann|10|left|0|900
    ann|10|neither|x|
    """
  with_recordings(() => {
    expect counts_for(trial_file, glance_file, "") == [
      "Trials: 10 recorded, 0 fitted, 0 held out, 10 excluded",
      "  1 because it has more than one row in the trials file",
      "  1 because a rating is missing, or isn't a usable number",
      "  2 because the choice isn't left, right or none",
      "  1 because the response time is missing, or isn't a usable number",
      "  1 because the response time is under 100 ms",
      "  3 because a glance has an unknown side, or impossible times",
      "  1 because the participant has too few usable trials",
    ]
  })
}

test "glances with no end, or a row with no participant, are refused" with scenarios {
  trial_file = "participant,trial,left_rating,right_rating,choice,rt_ms\nann,1,7,4,left,900\n"
  glance_file = "participant,trial,side,start_ms,end_ms\nann,1,left,0,900\n"
  with_recordings(() => {
    expect run_on(trial_file, glance_file.replace("end_ms", "duration_ms"), "")
      == refusal("g.csv: there's no column called end_ms")
    expect run_on("{trial_file},2,3,5,right,900\n", glance_file, "")
      == refusal("t.csv: line 3: the participant or the trial is blank")
  })
}

test "an option that's out of range is refused" with scenarios {
  option = each(
    "--simulations 0",
    "--time-limit 0s",
    "--time-limit 301s",
    "--hold-out 0",
    "--hold-out 51",
    "--min-looking 101",
    "--min-looking -1",
    "--min-looking 25.5",
    "--min-looking 25%",
    "--min-trials 1",
  )
  with_recordings(() => {
    result = run_command("t.csv g.csv -o out {option}")
    expect result.exit_code == 2 and result.stderr.contains(option.cut(' ').0)
  })
}

test "a recording is never overwritten" with scenarios {
  name = each("listing.csv", "fits.csv")
  (arguments, contents) = each(("{name} g.csv", trials), ("t.csv {name}", glances))
  with_recordings(() => {
    write_file(name, contents)
    expect run_command("{arguments} -o . {quick}")
      == refusal("{name} in the --out folder is an input, and would be overwritten")
    expect read_file(name) == contents
  })
}

test "an input among the results is refused, even with nobody to fit" with scenarios {
  with_recordings(() => {
    write_file("out/fits.csv", glances)
    expect run_command("t.csv out/fits.csv --out out")
      == refusal("fits.csv in the --out folder is an input, and would be overwritten")
  })
}

test "a folder that can't be made is reported" with scenarios {
  with_recordings(() => {
    expect run_command("t.csv g.csv -o t.csv/out {quick}").exit_code == 3
  })
}

test "two runs at once leave the files of one of them" with scenarios {
  set_time_limit(120s)
  with_recordings(() => {
    check_concurrent("t.csv g.csv -o out {quick}", "t.csv g.csv -o out --min-trials 20")
  })
}

test "whatever fails, fits.csv is never beside another run's listing" with scenarios {
  with_recordings(() => {
    // These stand for an earlier run's files, since fitting again for each fault is too slow.
    write_file("out/listing.csv", "participant,trial,status\nann,1,fitted\n")
    write_file("out/fits.csv", "participant\nann\n")
    var is_finished = false
    simulate(() => {
      is_finished = run_command("t.csv g.csv -o out --min-trials 20").exit_code == 1
    })

    is_old_listing = saved_rows("listing.csv")[1][2] == "fitted"
    fits = read_file("out/fits.csv") else panic("it's never removed")
    if fits == "" { expect not is_finished } else { expect fits.contains("ann") == is_old_listing }
  })
}

test "the report accounts for every trial" with scenarios {
  with_recordings(() => {
    expect run_command("t.csv g.csv -o out {quick}").stdout.lines()[..6] == [
      "Trials: 7 recorded, 3 fitted, 1 held out, 3 excluded",
      "  1 because it has glances, but no row in the trials file",
      "  1 because it has more than one row in the trials file",
      "  1 because the participant has too few usable trials",
      "Used as undecided, with no choice within 1s: 1",
      "",
    ]
  })
}

test "the report says how many recorded choices came too late" with scenarios {
  with_recordings(() => {
    result = run_command("t.csv g.csv -o out --simulations 1 --min-trials 2 --time-limit 400ms")
    expect result.stdout.contains("Used as undecided, with no choice within 400ms: 4\n")
  })
}

const four_trials = """
  participant,trial,left_rating,right_rating,choice,rt_ms
  ann,1,7,4,left,1420
  ann,2,3,6,right,1800
  ann,3,5,5,left,2610
  ann,4,8,1,left,480
  """

// Returns the glances of `four_trials`, in a unit that's this many milliseconds long.
fn glances_in(unit_ms: F64) -> Text {
  looks = [
    (1, "right", 180, 610),
    (1, "left", 640, 1420),
    (2, "left", 200, 900),
    (2, "right", 930, 1800),
    (3, "left", 210, 1200),
    (3, "right", 1240, 2610),
    (4, "left", 150, 480),
  ]
  rows = looks.map(((number, side, start, end)) => {
    "ann,{number},{side},{F64(start) / unit_ms},{F64(end) / unit_ms}\n"
  })

  "participant,trial,side,start_ms,end_ms\n" + rows.join("")
}

fn run_on(trial_file: Str, glance_file: Str, options: Str) -> CommandResult {
  write_file("t.csv", trial_file)
  write_file("g.csv", glance_file)
  run_command("t.csv g.csv -o out {options}")
}

test "glances in seconds or in frames get no fit" with scenarios {
  (unit_ms, exit_code, fits) = each((1.0, 0, 1), (1000.0, 1, 0), (1000.0 / 60.0, 1, 0))
  with_recordings(() => {
    expect run_on(four_trials, glances_in(unit_ms), quick).exit_code == exit_code
    expect saved_rows("fits.csv")[1..].size == fits
  })
}

test "a trial in which the camera lost the eyes early is excluded" with scenarios {
  with_recordings(() => {
    result = run_on("{trials}\nann,7,6,2,left,900", "{glances}\nann,7,left,0,150", quick)
    expect result.exit_code == 0
    expect saved_rows("listing.csv").filter(row => row[1] == "7")
      == [["ann", "7", "excluded", "too_little_looking", "trials", "9", "", ""]]
  })
}

// Returns the report's lines, for a run in which nobody is fitted.
fn counts_for(trial_file: Str, glance_file: Str, options: Str) -> List<Text> {
  result = run_on(trial_file, glance_file, options)
  expect result.exit_code == 1 and result.stderr.contains("usable")
  result.stdout.lines().map(line => "{line}")
}

test "the report says that glances in seconds are too little looking" with scenarios {
  with_recordings(() => {
    expect counts_for(four_trials, glances_in(1000.0), "--min-trials 2") == [
      "Trials: 4 recorded, 0 fitted, 0 held out, 4 excluded",
      "  1 because neither snack was looked at before the response",
      "  3 because the snacks were looked at for too little of the trial",
    ]
  })
}

test "too little looking comes after the other faults, and isn't counted as usable" with scenarios {
  trial_file = """
    participant,trial,left_rating,right_rating,choice,rt_ms
    ann,1,7,4,left,90
    ann,2,7,4,left,2000
    ann,3,7,4,left,2000
    ann,4,7,4,left,2000
    ann,5,2,6,right,900
    ann,6,5,3,left,800
    """
  glance_file = """
    participant,trial,side,start_ms,end_ms
    ann,1,left,0,10
    ann,2,left,0,50
    ann,2,right,40,90
    ann,3,neither,0,2000
    ann,4,left,0,300
    ann,5,right,100,900
    ann,6,left,150,800
    """
  with_recordings(() => {
    expect counts_for(trial_file, glance_file, "--min-trials 3") == [
      "Trials: 6 recorded, 0 fitted, 0 held out, 6 excluded",
      "  1 because the response time is under 100 ms",
      "  1 because two glances overlap",
      "  1 because neither snack was looked at before the response",
      "  1 because the snacks were looked at for too little of the trial",
      "  2 because the participant has too few usable trials",
    ]
  })
}

test "the time limit plays no part in the share of looking" with scenarios {
  trial_file = """
    participant,trial,left_rating,right_rating,choice,rt_ms
    ann,1,7,4,left,1000
    ann,2,7,4,right,1000
    ann,3,7,4,none,4000
    ann,4,7,4,left,30000
    ann,5,7,4,left,40000
    """
  glance_file = """
    participant,trial,side,start_ms,end_ms
    ann,1,left,0,200
    ann,1,neither,200,1000
    ann,2,left,-500,100
    ann,2,right,900,3000
    ann,3,left,0,999
    ann,4,left,0,6000
    ann,5,right,25000,35000
    """
  with_recordings(() => {
    expect counts_for(trial_file, glance_file, each("", "--time-limit 500ms")) == [
      "Trials: 5 recorded, 0 fitted, 0 held out, 5 excluded",
      "  4 because the snacks were looked at for too little of the trial",
      "  1 because the participant has too few usable trials",
    ]
  })
}

test "with --min-looking 0, any looking is enough" with scenarios {
  with_recordings(() => {
    expect counts_for(four_trials, glances_in(1000.0), "--min-looking 0") == [
      "Trials: 4 recorded, 0 fitted, 0 held out, 4 excluded",
      "  1 because neither snack was looked at before the response",
      "  3 because the participant has too few usable trials",
    ]
  })
}

test "with --min-looking 100, a gap of one millisecond is too much" with scenarios {
  trial_file = """
    participant,trial,left_rating,right_rating,choice,rt_ms
    ann,1,7,4,left,1000
    ann,2,7,4,left,1000
    ann,3,7,4,left,1000
    """
  glance_file = """
    participant,trial,side,start_ms,end_ms
    ann,1,left,0,400
    ann,1,right,400,1000
    ann,2,left,0,400
    ann,2,right,401,1000
    ann,3,right,-20,1300
    """
  with_recordings(() => {
    expect counts_for(trial_file, glance_file, "--min-looking 100") == [
      "Trials: 3 recorded, 0 fitted, 0 held out, 3 excluded",
      "  1 because the snacks were looked at for too little of the trial",
      "  2 because the participant has too few usable trials",
    ]
  })
}

test "the least share is 25% unless it's given" with scenarios {
  trial_file = """
    participant,trial,left_rating,right_rating,choice,rt_ms
    ann,1,7,4,left,1000
    ann,2,7,4,left,1000
    ann,3,7,4,left,1001
    ann,4,7,4,left,1000
    ann,5,7,4,left,1000
    """
  glance_file = """
    participant,trial,side,start_ms,end_ms
    ann,1,left,200,450
    ann,2,left,200,449
    ann,3,left,200,450
    ann,4,left,100,200
    ann,4,right,850,1000
    ann,5,left,200.4,449.6
    """
  with_recordings(() => {
    expect counts_for(trial_file, glance_file, "") == [
      "Trials: 5 recorded, 0 fitted, 0 held out, 5 excluded",
      "  2 because the snacks were looked at for too little of the trial",
      "  3 because the participant has too few usable trials",
    ]
  })
}

test "fits.csv has the columns that were asked for, even with nobody fitted" with scenarios {
  (options, columns): (Text, Text) = each(
    ("", "warnings"),
    ("--fit-bonus", "warnings,bonus"),
    ("--fit-lean", "warnings,lean,no_gaze_lean"),
    ("--fit-lean --fit-bonus", "warnings,bonus,lean,no_gaze_lean"),
  )
  with_recordings(() => {
    _ = run_command("t.csv g.csv -o out {each(quick, "--min-trials 20")} {options}")
    expect saved_rows("fits.csv")[0][22..].join(",") == columns
  })
}

test "the same trials are excluded and held out, whatever is fitted" with scenarios {
  with_recordings(() => {
    expect run_command("t.csv g.csv -o out {quick}").exit_code == 0
    usual = saved_rows("listing.csv").map(row => row[..6].join("|"))
    expect run_command("t.csv g.csv -o out {quick} --fit-bonus --fit-lean").exit_code == 0
    expect saved_rows("listing.csv").map(row => row[..6].join("|")) == usual
  })
}

// With this time limit, all settings fit equally well, so a report's numbers are known.
const flat = "--min-trials 2 --time-limit 100ms"

// Returns a row of the trials file for each pair of ratings. The left snack is chosen in odd
// trials, and the right one in even trials.
fn rows_of(participant: Str, pairs: [(Int, Int)]) -> Text {
  var rows = ""
  for at, (left, right) in pairs {
    side = if at % 2 == 0 { "left" } else { "right" }
    rows.add("{participant},{at + 1},{left},{right},{side},1000\n")
  }

  rows
}

// Returns the two files for these rows. The chosen snack is looked at throughout each trial, except
// in the unwatched ones, which have no glances.
fn files_for(rows: Str, unwatched: Str = "") -> (Text, Text) {
  var glance_file = "participant,trial,side,start_ms,end_ms\n"
  for row in csv.rows(rows, ',') { glance_file.add("{row[0]},{row[1]},{row[4]},0,1000\n") }
  ("participant,trial,left_rating,right_rating,choice,rt_ms\n{rows}\n{unwatched}", glance_file)
}

fn flat_report(rows: Str, options: Str = "", unwatched: Str = "") -> Text {
  (trial_file, glance_file) = files_for(rows, unwatched)
  result = run_on(trial_file, glance_file, "{flat} {options}")
  expect result.exit_code == 0
  result.stdout
}

// Returns the paragraphs on the sway and the gain, for a run with `flat` on one participant.
fn closing(simulated: Str, sway: Str = "0.0", gain: Str = "0.000") -> Text {
  """
    Sway: {sway}
      That's the percentage points added to a snack's chance of being chosen when it
      gets three quarters of the looking, and not half. Of {simulated} simulated
      decisions, {simulated} reached the time limit of 100ms and were undecided.

    Gain: {gain}
      That's the log likelihood that gaze adds for each held-out trial.
      On those trials, neither model clearly predicts better.
    """
}

// Returns the same for several participants, whose means have intervals.
fn group_closing(simulated: Str) -> Text {
  closing(simulated, "0.0 (95% interval 0.0 to 0.0)", "0.000 (95% interval 0.000 to 0.000)")
}

test "the report ends with the bonus and the lean" with scenarios {
  rows = rows_of("ann", [(7, 4), (3, 5), (8, 1), (2, 4)])
    + rows_of("bob", [(6, 0), (1, 3), (9, 4), (2, 7)])
  with_recordings(() => {
    expect flat_report(rows, "--fit-bonus --fit-lean") == """
      Trials: 8 recorded, 6 fitted, 2 held out, 0 excluded
      Used as undecided, with no choice within 100ms: 8

      participant  drift  discount  bonus  lean  noise  delay ms  sway   gain  better model
      ann              0         -   0.00  0.00   3.16       190   0.0  0.000  unclear
      bob              0         -   0.00  0.00   3.16       190   0.0  0.000  unclear

      {group_closing("49,152")}

      Bonus: 0.00 (95% interval 0.00 to 0.00)
      Lean: 0.00 (95% interval 0.00 to 0.00)

      """
  })
}

test "a bonus alone has its own column and line" with scenarios {
  rows = rows_of("ann", [(2, -1), (-2, 0), (3, -4), (-3, -1)])
  with_recordings(() => {
    expect flat_report(rows, "--fit-bonus") == """
      Trials: 4 recorded, 3 fitted, 1 held out, 0 excluded
      Used as undecided, with no choice within 100ms: 4

      participant  drift  discount  bonus  noise  delay ms  sway   gain  better model
      ann              0         -   0.00   3.16       190   0.0  0.000  unclear

      {closing("24,576")}

      Bonus: 0.00

      """
  })
}

test "with a bonus, pairs of one sum get a warning" with scenarios {
  rows = rows_of("ann", [(7, 3), (4, 6), (8, 2), (1, 9)])
    + rows_of("bob", [(7, 4), (3, 5), (8, 1), (2, 4)])
  with_recordings(() => {
    expect flat_report(rows, "--fit-bonus") == """
      Trials: 8 recorded, 6 fitted, 2 held out, 0 excluded
      Used as undecided, with no choice within 100ms: 8

      participant  drift  discount  bonus  noise  delay ms  sway   gain  better model
      ann              0         -   0.00   3.16       190   0.0  0.000  unclear
      bob              0         -   0.00   3.16       190   0.0  0.000  unclear

      Warning: in ann's gaze fit, the ratings can't tell the drift from the discount.
      Warning: in ann's no-gaze fit, the ratings can't tell the drift from the discount.

      {group_closing("49,152")}

      Bonus: 0.00 (95% interval 0.00 to 0.00)

      """
  })
}

test "a lean alone has its own column and line, and doesn't mind pairs of one sum" with scenarios {
  rows = rows_of("ann", [(7, 3), (4, 6), (8, 2), (1, 9)])
  with_recordings(() => {
    expect flat_report(rows, "--fit-lean") == """
      Trials: 4 recorded, 3 fitted, 1 held out, 0 excluded
      Used as undecided, with no choice within 100ms: 4

      participant  drift  discount  lean  noise  delay ms  sway   gain  better model
      ann              0         -  0.00   3.16       190   0.0  0.000  unclear

      {closing("24,576")}

      Lean: 0.00

      """
  })
}

test "with nobody fitted, the report has no bonus, lean or warning" with scenarios {
  (trial_file, glance_file) = files_for(rows_of("ann", [(2, -1), (-2, 0), (3, -4), (-3, -1)]))
  with_recordings(() => {
    expect counts_for(trial_file, glance_file, each("--fit-lean --fit-bonus", "")) == [
      "Trials: 4 recorded, 0 fitted, 0 held out, 4 excluded",
      "  4 because the participant has too few usable trials",
    ]
  })
}

test "ratings below 0 get one warning" with scenarios {
  rows = rows_of("ann", [(7, 4), (3, 5), (8, -1), (2, 4)])
    + rows_of("bob", [(2, -1), (-2, 0), (3, -4), (-3, -1)])
  with_recordings(() => {
    expect flat_report(rows) == """
      Trials: 8 recorded, 6 fitted, 2 held out, 0 excluded
      Used as undecided, with no choice within 100ms: 8

      participant  drift  discount  noise  delay ms  sway   gain  better model
      ann              0         -   3.16       190   0.0  0.000  unclear
      bob              0         -   3.16       190   0.0  0.000  unclear

      Warning: ratings below 0 can hide the sway. Try --fit-bonus.

      {group_closing("49,152")}

      """
  })
}

test "the warning of ratings below 0 comes after the others" with scenarios {
  rows = rows_of("ann", [(2, -2), (-1, 1), (3, -3), (-4, 4)])
  with_recordings(() => {
    expect flat_report(rows, "--fit-lean") == """
      Trials: 4 recorded, 3 fitted, 1 held out, 0 excluded
      Used as undecided, with no choice within 100ms: 4

      participant  drift  discount  lean  noise  delay ms  sway   gain  better model
      ann              0         -  0.00   3.16       190   0.0  0.000  unclear

      Warning: in ann's gaze fit, the ratings can't tell the drift from the discount.
      Warning: in ann's no-gaze fit, the ratings can't tell the drift from the discount.
      Warning: ratings below 0 can hide the sway. Try --fit-bonus.

      {closing("24,576")}

      Lean: 0.00

      """
  })
}

test "a rating of 0, or one below it in an excluded trial, gets no warning" with scenarios {
  rows = rows_of("ann", [(6, 0), (1, 3), (9, 4), (2, 7)])
  with_recordings(() => {
    expect flat_report(rows, unwatched: "ann,5,-3,2,left,1000") == """
      Trials: 5 recorded, 3 fitted, 1 held out, 1 excluded
        1 because neither snack was looked at before the response
      Used as undecided, with no choice within 100ms: 4

      participant  drift  discount  noise  delay ms  sway   gain  better model
      ann              0         -   3.16       190   0.0  0.000  unclear

      {closing("24,576")}

      """
  })
}

test "one rating below 0 is enough, whether its trial is fitted or held out" with scenarios {
  var pairs = [(7, 4), (3, 5), (8, 1), (2, 4)]
  pairs[each(0..4)] = each((-1, 3), (3, -1))
  with_recordings(() => {
    expect flat_report(rows_of("ann", pairs)).contains("ratings below 0")
  })
}

test "a participant with too few trials causes no warning of ratings below 0" with scenarios {
  rows = rows_of("ann", [(7, 4), (3, 5)]) + rows_of("bob", [(-1, -2)])
  with_recordings(() => { expect not flat_report(rows).contains("below 0") })
}

const messy_trials = """
  participant,trial,left_rating,right_rating,choice,rt_ms,room
  ann,1,7,4,LEFT,1000.4,a
  ann,2,3,5.25,right,1000,a
  ann,3,8,1,none,1000,a
  ann,4,2,4,right,1000,a
  ann,5,,4,left,1000,a
  ann,6,6,3,left,1000,a
  "lee, b",1,6,-0.0000001,left,1000,b
  "lee, b",2,1,3,right,1000,b
  "lee, b",3,9,4,left,1000,b
  "lee, b",4,2,7,right,1000,b
  cy,1,5,2,left,1000,c
  """

const messy_glances = """
  participant,trial,side,start_ms,end_ms
  ann,1,right,600,1300
  ann,1,Left,-200,599.6
  ann,2,right,0,400
  ann,2,neither,400,700
  ann,2,left,700,1000
  ann,3,left,0,500
  ann,3,left,500,1000
  ann,3,right,1000,1200
  ann,4,right,0,1000
  ann,5,left,0,1000
  ann,6,left,0,200
  ann,7,left,0,900
  "lee, b",1,left,0,1000
  "lee, b",2,right,0,1000
  "lee, b",3,left,100,600
  "lee, b",4,right,0,1000
  cy,1,left,0,1000
  """

// Returns the report on those recordings with `flat`, which begins with these lines.
fn messy_report(counts: [Str], simulated: Str = "49,152") -> CommandResult {
  rest = """

    participant  drift  discount  noise  delay ms  sway   gain  better model
    ann              0         -   3.16       190   0.0  0.000  unclear
    lee, b           0         -   3.16       190   0.0  0.000  unclear

    Warning: ratings below 0 can hide the sway. Try --fit-bonus.

    {group_closing(simulated)}

    """
  CommandResult { exit_code: 0, stdout: counts.join("\n") + "\n" + rest }
}

test "--save-used saves the used trials and glances, and changes nothing else" with scenarios {
  report = messy_report([
    "Trials: 12 recorded, 6 fitted, 2 held out, 4 excluded",
    "  1 because it has glances, but no row in the trials file",
    "  1 because a rating is missing, or isn't a usable number",
    "  1 because the snacks were looked at for too little of the trial",
    "  1 because the participant has too few usable trials",
    "Used as undecided, with no choice within 100ms: 8",
  ])
  with_recordings(() => {
    expect run_on(messy_trials, messy_glances, flat) == report
    expect read_file("out/trials.csv") is none and read_file("out/glances.csv") is none
    expect run_command("out/trials.csv out/glances.csv -o again {flat}")
      == refusal("out/trials.csv: no such file or folder")

    usual = (saved_rows("listing.csv"), saved_rows("fits.csv"))
    expect run_command("t.csv g.csv -o out {flat} --save-used") == report
    expect (saved_rows("listing.csv"), saved_rows("fits.csv")) == usual
    expect saved_rows("trials.csv")[1..].map(row => "{row[0]}|{row[1]}|{row[6]}")
      == usual.0[1..].filter(row => row[2] != "excluded").map(row => row[..3].join("|"))
    expect saved_rows("trials.csv").map(row => row[..6].join("|")) == [
      "participant|trial|left_rating|right_rating|choice|rt_ms",
      "ann|1|7|4|left|1000",
      "ann|2|3|5.25|right|1000",
      "ann|3|8|1|none|1000",
      "ann|4|2|4|right|1000",
      "lee, b|1|6|-1e-7|left|1000",
      "lee, b|2|1|3|right|1000",
      "lee, b|3|9|4|left|1000",
      "lee, b|4|2|7|right|1000",
    ]
    expect read_file("out/glances.csv") == """
      participant,trial,side,start_ms,end_ms
      ann,1,left,0,600
      ann,1,right,600,1000
      ann,2,right,0,400
      ann,2,left,700,1000
      ann,3,left,0,500
      ann,3,left,500,1000
      ann,4,right,0,1000
      "lee, b",1,left,0,1000
      "lee, b",2,right,0,1000
      "lee, b",3,left,100,600
      "lee, b",4,right,0,1000

      """
  })
}

test "the saved files can be analyzed again, with the same settings or others" with scenarios {
  with_recordings(() => {
    expect run_on(messy_trials, messy_glances, "{flat} --save-used").exit_code == 0
    expect run_command("out/trials.csv out/glances.csv -o again {flat}") == messy_report([
      "Trials: 8 recorded, 6 fitted, 2 held out, 0 excluded",
      "Used as undecided, with no choice within 100ms: 8",
    ])
    expect run_command("out/trials.csv out/glances.csv -o again {flat} --min-looking 100")
      == messy_report(
        [
          "Trials: 8 recorded, 4 fitted, 2 held out, 2 excluded",
          "  2 because the snacks were looked at for too little of the trial",
          "Used as undecided, with no choice within 100ms: 6",
        ],
        "32,768",
      )
  })
}

test "the saved files give the same fits, and the same scores for the same trials" with scenarios {
  options = "{quick} {each("", "--fit-bonus --fit-lean --seed 7 --hold-out 50")}"
  with_recordings(() => {
    expect run_command("t.csv g.csv -o first {options} --save-used").exit_code == 0
    expect run_command("first/trials.csv first/glances.csv -o out {options}").exit_code == 0
    expect read_file("out/fits.csv") == read_file("first/fits.csv")
    expect saved_rows("listing.csv")
      == csv.rows(read_file("first/listing.csv") else "", ',').filter(row => row[2] != "excluded")
  })
}

test "with nobody fitted, the saved files are replaced by their headers" with scenarios {
  with_recordings(() => {
    expect run_on(messy_trials, messy_glances, "{flat} --save-used").exit_code == 0
    expect counts_for(messy_trials, messy_glances, "--save-used") == [
      "Trials: 12 recorded, 0 fitted, 0 held out, 12 excluded",
      "  1 because it has glances, but no row in the trials file",
      "  1 because a rating is missing, or isn't a usable number",
      "  1 because the snacks were looked at for too little of the trial",
      "  9 because the participant has too few usable trials",
    ]
    expect read_file("out/trials.csv")
      == "participant,trial,left_rating,right_rating,choice,rt_ms,status\n"
    expect read_file("out/glances.csv") == "participant,trial,side,start_ms,end_ms\n"
    expect run_command("out/trials.csv out/glances.csv -o again {flat}") == CommandResult {
      exit_code: 1,
      stdout: "Trials: 0 recorded, 0 fitted, 0 held out, 0 excluded\n",
      stderr: "sway: no participant has 2 usable trials. See listing.csv\n",
    }
  })
}

test "a file of used trials or glances that can't be written is reported" with scenarios {
  name = each("trials.csv", "glances.csv")
  with_recordings(() => {
    write_file("out/{name}/note.txt", "This is a folder.\n")
    result = run_on(messy_trials, messy_glances, "{flat} --save-used")
    expect result.exit_code == 3 and result.stderr.contains(name) and result.stdout == ""
    expect read_file("out/{name}/note.txt") == "This is a folder.\n"
  })
}

test "a recording with a saved file's name is kept, with --save-used or without" with scenarios {
  name = each("trials.csv", "glances.csv")
  (arguments, contents) = each(("{name} g.csv", trials), ("t.csv {name}", glances))
  with_recordings(() => {
    write_file(name, contents)
    expect run_command("{arguments} -o . {quick} --save-used")
      == refusal("{name} in the --out folder is an input, and would be overwritten")
    expect read_file("listing.csv") is none
    expect run_command("{arguments} -o . {quick}").exit_code == 0
    expect read_file(name) == contents
  })
}

test "two runs at once leave the used trials and glances of one of them" with scenarios {
  set_time_limit(120s)
  with_recordings(() => {
    check_concurrent("t.csv g.csv -o out {quick} --save-used", "t.csv g.csv -o out --save-used")
  })
}

test "whatever fails, --save-used mixes no runs' files, and can be run again" with scenarios {
  set_time_limit(120s)

  others = ["out/fits.csv", "out/trials.csv", "out/glances.csv"]
  with_recordings(() => {
    write_file("out/listing.csv", "participant,trial,status\nann,1,fitted\n")
    for name in others { write_file(name, saved_trials) }
    var is_finished = false
    simulate(() => {
      is_finished = run_command("t.csv g.csv -o out --save-used").exit_code == 1
    })

    is_old_listing = saved_rows("listing.csv")[1][2] == "fitted"
    for name in others {
      text = read_file(name) else panic("it's never removed")
      if text == "" {
        expect not is_finished
      } else {
        expect text.contains("ann") == is_old_listing
      }
    }

    expect run_command("t.csv g.csv -o out --save-used").exit_code == 1
  })
}

const ann_rows = rows_of("ann", [(7, 4), (3, 5), (8, 1), (2, 4)])
const all_rows = ann_rows + rows_of("bob", [(6, 2), (1, 3), (9, 4), (2, 7)])

fn not_saved_earlier(name: Str) -> CommandResult {
  refusal("{name} in the --out folder may be a recording, and would be overwritten")
}

test "recordings aren't replaced by the used trials of a filtered copy" with scenarios {
  (all_trials, all_glances) = files_for(all_rows)
  (ann_trials, ann_glances) = files_for(ann_rows)
  with_recordings(() => {
    write_file("out/trials.csv", all_trials)
    write_file("out/glances.csv", all_glances)
    expect run_on(ann_trials, ann_glances, "{flat} --save-used") == not_saved_earlier("trials.csv")
    expect read_file("out/trials.csv") == all_trials and read_file("out/glances.csv") == all_glances
    expect run_command("out/trials.csv out/glances.csv -o out {flat}")
      == CommandResult { stdout: flat_report(all_rows) }

    write_file("out/trials.csv", "")
    expect run_on(ann_trials, ann_glances, "{flat} --save-used") == not_saved_earlier("glances.csv")
    expect read_file("out/glances.csv") == all_glances
  })
}

const saved_header = "participant,trial,left_rating,right_rating,choice,rt_ms,status"
const saved_trials = "{saved_header}\nann,1,7,4,left,1000,fitted\n"

const result_names: List<Text> = ["listing.csv", "fits.csv", "trials.csv", "glances.csv"]

// Returns what each of the results' files holds.
fn results() -> List<Text?> { result_names.map(name => read_file("out/{name}")) }

test "--save-used replaces only what's empty or was saved earlier" with scenarios {
  (old_trials, is_saved): (Text?, Bool) = each(
    (saved_trials, true),
    (saved_header, true),
    ("{saved_header}\nanything", true),
    (none, false),
    ("", false),
    ("\n", false),
    (trials, false),
    (saved_header.trim_suffix("s"), false),
    ("{saved_header},room\n", false),
    ("{saved_header}\r\n", false),
    ("\n{saved_trials}", false),
    ("\u{feff}{saved_trials}", false),
    (saved_trials.upper_ascii(), false),
  )
  old_glances: Text? = each(none, "", "\n", glances)
  with_recordings(() => {
    write_file("out/fits.csv", "participant\nann\n")
    if old_trials is some(text) { write_file("out/trials.csv", text) }
    if old_glances is some(text) { write_file("out/glances.csv", text) }
    before = results()
    result = run_command("t.csv g.csv -o out --save-used")
    if is_saved or (old_trials else "") == "" and (old_glances else "") == "" {
      expect result.exit_code == 1 and read_file("out/trials.csv") == "{saved_header}\n"
      expect read_file("out/glances.csv") == "participant,trial,side,start_ms,end_ms\n"
    } else {
      name = if (old_trials else "") == "" { "glances.csv" } else { "trials.csv" }
      expect result == not_saved_earlier(name) and results() == before
    }
  })
}

test "a recording that arrives during the fitting is kept"
    with Fs, Disk, FileInfo, FileControl = FakeDisk.new() {
  out_folder.prepare("out", "t.csv", "g.csv", save_used: true)
  Fs.files["out/{each("trials.csv", "glances.csv")}"] = copy trials.bytes
  before = copy Fs.files
  texts = Results { listing: "listing", fits: "fits", used: Used { trials: "a", glances: "b" } }
  expect out_folder.save("out", texts) fails :may_be_recording(_)
  expect Fs.files == before
}

fn set_mode(name: Str, mode: Int) {
  scenarios.main_host().edit_disk(disk => {
    with Fs, Disk, FileInfo, FileControl = edit disk { file_details.chmod("out/{name}", mode) }
  })
}

fn mode_of(name: Str) -> Int? {
  scenarios.main_host().edit_disk(disk => {
    with Fs, Disk, FileInfo, FileControl = edit disk {
      file_details.metadata("out/{name}", follow: false)?.mode
    }
  })
}

test "write-protected results are kept" with scenarios {
  protected: List<Text> = each(["listing.csv", "fits.csv"], ["fits.csv"])
  with_recordings(() => {
    expect run_command("t.csv g.csv -o out {quick}").exit_code == 0
    for name in protected { set_mode(name, 0o444) }
    before = results()
    result = run_command("t.csv g.csv -o out {quick} --seed 2")
    expect result.exit_code == 3 and result.stderr.contains(protected[0]) and results() == before
  })
}

test "a folder called glances.csv doesn't cost the trials that were saved" with scenarios {
  (ann_trials, ann_glances) = files_for(ann_rows)
  (_, all_glances) = files_for(all_rows)
  with_recordings(() => {
    write_file(
      "out/trials.csv",
      "{saved_header}\n" + all_rows.lines().map(row => "{row},fitted\n").join(""),
    )
    write_file("out/glances.csv/note.txt", "This is a folder.\n")
    result = run_on(ann_trials, ann_glances, "{flat} --save-used")
    expect result.exit_code == 3 and result.stderr.contains("glances.csv") and result.stdout == ""
    write_file("all.csv", all_glances)
    expect run_command("out/trials.csv all.csv -o again {flat}")
      == CommandResult { stdout: flat_report(all_rows) }
  })
}

// What can stand in the way of a save.
type Obstacle = protected(mode: Int) | protected_from_root | folder | link

fn obstruct(name: Str, obstacle: Obstacle) {
  if obstacle is :folder | :link { scenarios.remove_file("out/{name}") }
  match obstacle {
    :protected(mode) => set_mode(name, mode)
    :protected_from_root => {
      set_mode(name, 0o444)
      scenarios.main_host().edit_disk(disk => { disk.ignores_modes = true })
    }
    :folder => write_file("out/{name}/note.txt", "This is a folder.\n")
    :link => scenarios.main_host()
      .run_function(() => { file_details.make_symlink("kept.csv", "out/{name}") })
  }
}

test "if any file to be written can't be replaced, it's named and none is touched" with scenarios {
  name = each(result_names)
  obstacle =
    each(Obstacle.protected(0o444), :protected(0o464), :protected_from_root, :folder, :link)
  (fitting, exit_code) = each(("", 1), (quick, 0))
  saving = each("", "--save-used")
  others: List<Text> = each(result_names, ["trials.csv", "glances.csv"])
  with_recordings(() => {
    for earlier in others + [name, "kept.csv"] { write_file("out/{earlier}", saved_trials) }
    obstruct(name, obstacle)

    // Without the trials' header, these glances would be taken for a recording.
    if name == "trials.csv" and obstacle is :folder { write_file("out/glances.csv", "") }
    (texts, modes) = (results(), result_names.map(mode_of))
    result = run_command("t.csv g.csv -o out {fitting} {saving}")
    if saving == "" and (name == "trials.csv" or name == "glances.csv") {
      expect result.exit_code == exit_code and results()[2..] == texts[2..]
    } else {
      expect result.exit_code == 3 and result.stderr.contains(name) and result.stdout == ""
      expect results() == texts
    }

    for at, mode in modes {
      if mode is not none { expect mode_of(result_names[at]) == mode }
    }

    expect read_file("out/kept.csv") == saved_trials
  })
}

test "every file that's replaced keeps its permissions" with scenarios {
  mode = each(0o600, 0o640, 0o666)
  (options, exit_code, replaced): (Str, u8, List<Text>) =
    each(("--save-used", 1, result_names), (quick, 0, ["fits.csv"]))
  with_recordings(() => {
    for name in replaced {
      write_file("out/{name}", saved_trials)
      set_mode(name, mode)
    }

    expect run_command("t.csv g.csv -o out {options}").exit_code == exit_code
    for name in replaced {
      expect read_file("out/{name}") != saved_trials and mode_of(name) == mode
    }
  })
}

test "a possible recording is refused before any file is found to be protected" with scenarios {
  (recording, name) = (each("trials.csv", "glances.csv"), each(result_names))
  with_recordings(() => {
    write_file("out/{name}", "")
    write_file("out/{recording}", "another study")
    set_mode(name, 0o444)
    before = results()
    expect run_command("t.csv g.csv -o out --save-used") == not_saved_earlier(recording)
    expect results() == before
  })
}

test "a code for a missing rating gets a warning, unless its trial is excluded" with scenarios {
  rows = """
    ann,1,7,4,left,1000
    ann,2,3,99,right,1000
    ann,3,99,1,left,1000
    ann,4,2,4,right,1000
    bob,1,6,2,left,1000
    bob,2,1,3,right,1000
    bob,3,9,4,left,1000
    bob,4,2,7,right,1000
    cy,1,-99,4,right,1000
    cy,2,3,5,right,1000
    cy,3,8,1,left,1000
    cy,4,2,4,right,1000
    """
  with_recordings(() => {
    expect flat_report(rows, unwatched: "bob,5,99,2,left,1000") == """
      Trials: 13 recorded, 9 fitted, 3 held out, 1 excluded
        1 because neither snack was looked at before the response
      Used as undecided, with no choice within 100ms: 12

      participant  drift  discount  noise  delay ms  sway   gain  better model
      ann              0         -   3.16       190   0.0  0.000  unclear
      bob              0         -   3.16       190   0.0  0.000  unclear
      cy               0         -   3.16       190   0.0  0.000  unclear

      Warning: one of ann's ratings is far from the rest. Leave missing ratings blank.
      Warning: one of cy's ratings is far from the rest. Leave missing ratings blank.
      Warning: ratings below 0 can hide the sway. Try --fit-bonus.

      {group_closing("73,728")}

      """
  })
}

test "a far rating needs two others, and over three times their span" with scenarios {
  rows = """
    ann,1,1,2,right,1000
    ann,2,3,2,left,1000
    ann,3,9,1,left,1000
    ann,4,1,3,right,1000
    bob,1,1,2,right,1000
    bob,2,3,2,left,1000
    bob,3,9.5,1,left,1000
    bob,4,1,3,right,1000
    cy,1,1,99,right,1000
    cy,2,99,99,left,1000
    cy,3,99,1,left,1000
    cy,4,1,1,left,1000
    cy,5,1,99,right,1000
    cy,6,99,99,left,1000
    dee,1,7,8,right,1000
    dee,2,9,8,left,1000
    dee,3,1,7,right,1000
    dee,4,7,9,right,1000
    eve,1,7,8,right,1000
    eve,2,9,8,left,1000
    eve,3,0.5,7,right,1000
    eve,4,7,9,right,1000
    """
  with_recordings(() => {
    expect flat_report(rows) == """
      Trials: 22 recorded, 16 fitted, 6 held out, 0 excluded
      Used as undecided, with no choice within 100ms: 22

      participant  drift  discount  noise  delay ms  sway   gain  better model
      ann              0         -   3.16       190   0.0  0.000  unclear
      bob              0         -   3.16       190   0.0  0.000  unclear
      cy               0         -   3.16       190   0.0  0.000  unclear
      dee              0         -   3.16       190   0.0  0.000  unclear
      eve              0         -   3.16       190   0.0  0.000  unclear

      Warning: one of bob's ratings is far from the rest. Leave missing ratings blank.
      Warning: one of eve's ratings is far from the rest. Leave missing ratings blank.

      {group_closing("131,072")}

      """
  })
}

test "a far rating gets its warning with any options, on any scale" with scenarios {
  rows = """
    ann,1,1007,1004,left,1000
    ann,2,1003,1005,right,1000
    ann,3,1008,1001,left,1000
    ann,4,1002,1004,right,1000
    bob,1,-3,-6,left,1000
    bob,2,-7,89,right,1000
    bob,3,-2,-9,left,1000
    bob,4,-8,-6,right,1000
    """
  with_recordings(() => {
    write_file("out/trials.csv", saved_trials)
    write_file("out/glances.csv", glances)
    expect flat_report(rows, "--fit-bonus --save-used") == """
      Trials: 8 recorded, 6 fitted, 2 held out, 0 excluded
      Used as undecided, with no choice within 100ms: 8

      participant  drift  discount  bonus  noise  delay ms  sway   gain  better model
      ann              0         -   0.00   3.16       190   0.0  0.000  unclear
      bob              0         -   0.00   3.16       190   0.0  0.000  unclear

      Warning: one of bob's ratings is far from the rest. Leave missing ratings blank.

      {group_closing("49,152")}

      Bonus: 0.00 (95% interval 0.00 to 0.00)

      """
  })
}
