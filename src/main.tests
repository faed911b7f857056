// These tests run the real main on a simulated machine. So do those in out_folder.tests and in
// runs/, which share the helpers below.
import csv
import server/scenarios { CommandResult, read_file, run_command, write_file }
import ./runs/flat_runs { closing }

pub const trials = """
  participant,trial,left_rating,right_rating,choice,rt_ms
  ann,1,5,2,left,450
  ann,2,1,4,right,520
  ann,3,3,3,,610
  ann,4,2,3,none,700
  ann,5,6,5,right,480
  ann,3,3,3,left,610
  "Bo, Jr",1,2,6,right,400
  """

pub const glances = """
  participant,trial,side,start_ms,end_ms
  ann,1,left,0,200
  ann,1,right,220,450
  ann,2,right,50,520
  ann,4,left,0,300
  ann,4,neither,300,700
  ann,5,right,0,480
  ann,6,right,0,480
  "Bo, Jr",1,left,0,400
  """

// What an earlier run with --save-used may have left in trials.csv.
pub const saved_header = "participant,trial,left_rating,right_rating,choice,rt_ms,status"
pub const saved_trials = "{saved_header}\nann,1,7,4,left,1000,fitted\n"

pub const quick = "--simulations 1 --min-trials 2 --time-limit 1s"

pub fn with_recordings(scene: fn()) {
  scenarios.run(main, autostart: false, files: [("t.csv", trials), ("g.csv", glances)], scene)
}

pub fn run_on(trial_file: Str, glance_file: Str, options: Str) -> CommandResult {
  write_file("t.csv", trial_file)
  write_file("g.csv", glance_file)
  run_command("t.csv g.csv -o out {options}")
}

// Returns the report's lines, for a run in which nobody is fitted.
pub fn counts_for(trial_file: Str, glance_file: Str, options: Str) -> List<Text> {
  result = run_on(trial_file, glance_file, options)
  expect result.exit_code == 1 and result.stderr.contains("usable")
  result.stdout.lines().map(line => "{line}")
}

pub fn saved_rows(name: Str) -> List<List<Text>> {
  csv.rows(read_file("out/{name}") else panic("{name} wasn't saved"), ',')
}

pub fn refusal(message: Str) -> CommandResult {
  CommandResult { exit_code: 2, stderr: "sway: {message}\n" }
}

// Options and inputs

test "an option that's out of range is refused" with scenarios {
  option = each(
    "--simulations 0",
    "--time-limit 0s",
    "--time-limit 301s",
    "--hold-out 0",
    "--hold-out 51",
    "--min-looking 101",
    "--min-looking -1",
    "--min-looking 25.5",
    "--min-looking 25%",
    "--min-trials 1",
  )
  with_recordings(() => {
    result = run_command("t.csv g.csv -o out {option}")
    expect result.exit_code == 2 and result.stderr.contains(option.cut(' ').0)
  })
}

test "both files may be laid out in any of the usual ways" with scenarios {
  trial_file = [
    "\u{feff};;;;;;",
    "RT_ms;note;Choice; Trial;Participant;left_rating;right_rating",
    `1000;"a;b";LEFT;1;ann;7;4`,
    "1000;;right;01;ann\u{a0};3;5",
    "",
    "1000;;None; 2 ;ann;8;1",
    "1000;;right;3;ann;2;4",
    "99.5;;left;4;ann;6;2.5",
    ";;\r\n",
  ].join("\r\n")
  glance_file = """
    participant,trial,side,start_ms,end_ms
    ann,1,Left,0,1000
    ann,01,right,0,600
    ann,01,,500,1000
    ann,2,left,0,1000
    ann,3,right,0,1000
    ann,4,left,0,100

    """
  options = "--min-trials 5 --hold-out 50 --simulations 1025 --time-limit 100ms"
  with_recordings(() => {
    result = run_on(trial_file, glance_file.replace(",", "\t"), options)
    expect result.exit_code == 0
    expect result.stdout == """
      Trials: 5 recorded, 2 fitted, 3 held out, 0 excluded
      Used as undecided, with no choice within 100ms: 5

      participant  drift  discount  noise  delay ms  sway   gain  better model
      ann              0         -   3.16       190   0.0  0.000  unclear

      {closing("8,192", gain: "0.000 (95% interval 0.000 to 0.000)")}

      """
  })
}

test "a file that can't be understood is refused" with scenarios {
  with_recordings(() => {
    expect run_command("x.csv g.csv -o out") == refusal("x.csv: no such file or folder")
    expect run_command("g.csv t.csv -o out")
      == refusal("g.csv: there's no column called left_rating")
    write_file("g.csv", "{glances}\nann,7,left")
    expect run_command("t.csv g.csv -o out")
      == refusal("g.csv: a row has a different number of cells than the header, on line 10")
    expect read_file("out/listing.csv") is none
  })
}

test "glances with no end, or a row with no participant, are refused" with scenarios {
  trial_file = "participant,trial,left_rating,right_rating,choice,rt_ms\nann,1,7,4,left,900\n"
  glance_file = "participant,trial,side,start_ms,end_ms\nann,1,left,0,900\n"
  with_recordings(() => {
    expect run_on(trial_file, glance_file.replace("end_ms", "duration_ms"), "")
      == refusal("g.csv: there's no column called end_ms")
    expect run_on("{trial_file},2,3,5,right,900\n", glance_file, "")
      == refusal("t.csv: line 3: the participant or the trial is blank")
  })
}

// The listing and the fits

test "every trial is listed once, and only held-out ones have scores" with scenarios {
  with_recordings(() => {
    expect run_command("t.csv g.csv -o out {quick}").exit_code == 0
    rows = saved_rows("listing.csv")
    expect rows.map(row => row[..6].join("|")) == [
      "participant|trial|status|reason|file|line",
      "ann|1|fitted|||",
      "ann|2|fitted|||",
      "ann|3|excluded|repeated|trials|7",
      "ann|4|fitted|||",
      "ann|5|held_out|||",
      "Bo, Jr|1|excluded|too_few_trials|trials|8",
      "ann|6|excluded|no_trial_row|glances|8",
    ]
    for row in rows[1..] {
      expect row[6..].all(cell => if row[2] == "held_out" {
        cell.to_float() is not none
      } else {
        cell == ""
      })
    }
  })
}

test "with nobody to fit, the trials are still listed" with scenarios {
  with_recordings(() => {
    result = run_command("t.csv g.csv -o out")
    expect result.exit_code == 1
    expect result.stderr == "sway: no participant has 20 usable trials. See listing.csv\n"
    expect saved_rows("listing.csv")[1..].map(row => row[2]) == List.filled(7, "excluded")
    expect saved_rows("fits.csv").size == 1
  })
}

test "the same trials are excluded and held out, whatever is fitted" with scenarios {
  with_recordings(() => {
    expect run_command("t.csv g.csv -o out {quick}").exit_code == 0
    usual = saved_rows("listing.csv").map(row => row[..6].join("|"))
    expect run_command("t.csv g.csv -o out {quick} --fit-bonus --fit-lean").exit_code == 0
    expect saved_rows("listing.csv").map(row => row[..6].join("|")) == usual
  })
}

test "fits.csv has the columns that were asked for, even with nobody fitted" with scenarios {
  (options, columns): (Text, Text) = each(
    ("", "warnings"),
    ("--fit-bonus", "warnings,bonus"),
    ("--fit-lean", "warnings,lean,no_gaze_lean"),
    ("--fit-lean --fit-bonus", "warnings,bonus,lean,no_gaze_lean"),
  )
  with_recordings(() => {
    _ = run_command("t.csv g.csv -o out {each(quick, "--min-trials 20")} {options}")
    expect saved_rows("fits.csv")[0][22..].join(",") == columns
  })
}

// The report's counts

test "the report accounts for every trial" with scenarios {
  with_recordings(() => {
    expect run_command("t.csv g.csv -o out {quick}").stdout.lines()[..6] == [
      "Trials: 7 recorded, 3 fitted, 1 held out, 3 excluded",
      "  1 because it has glances, but no row in the trials file",
      "  1 because it has more than one row in the trials file",
      "  1 because the participant has too few usable trials",
      "Used as undecided, with no choice within 1s: 1",
      "",
    ]
  })
}

test "a trial with several faults is excluded for the first" with scenarios {
  trial_file = """
    participant,trial,left_rating,right_rating,choice,rt_ms
    ann,1,7,4,left,900
    ann,1,,4,left,900
    ann,2,2e9,4,up,900
    ann,3,7,4,up,NA
    ann,4,7,4,,900
    ann,5,7,4,none,
    ann,6,7,4,left,99.4
    ann,7,7,4,left,900
    ann,8,7,4,left,900
    ann,9,7,4,left,900
    ann,10,1e9,-1e9,left,900
    """
  glance_file = """
    participant|trial|side|start_ms|end_ms
    ann|1|left|0|900
    ann|5|up|0|900
    ann|6|up|0|90
    ann|7|left|0|500
    ann|7|right|400|900
    ann|7|up|0|900
    ann|8|left|500|499
    ann|9|left|0|
    ann|10|left|0|900
    ann|10|neither|x|
    """
  with_recordings(() => {
    expect counts_for(trial_file, glance_file, "") == [
      "Trials: 10 recorded, 0 fitted, 0 held out, 10 excluded",
      "  1 because it has more than one row in the trials file",
      "  1 because a rating is missing, or isn't a usable number",
      "  2 because the choice isn't left, right or none",
      "  1 because the response time is missing, or isn't a usable number",
      "  1 because the response time is under 100 ms",
      "  3 because a glance has an unknown side, or impossible times",
      "  1 because the participant has too few usable trials",
    ]
  })
}

test "the report says how many recorded choices came too late" with scenarios {
  with_recordings(() => {
    result = run_command("t.csv g.csv -o out --simulations 1 --min-trials 2 --time-limit 400ms")
    expect result.stdout.contains("Used as undecided, with no choice within 400ms: 4\n")
  })
}
