// What --save-used writes. out_folder.tests has the files that it may replace.
import csv
import server/scenarios { CommandResult, read_file, run_command }
import /src/main { counts_for, quick, refusal, run_on, saved_rows, with_recordings }
import ./flat_runs { flat, group_closing }

const messy_trials = """
  participant,trial,left_rating,right_rating,choice,rt_ms,room
  ann,1,7,4,LEFT,1000.4,a
  ann,2,3,5.25,right,1000,a
  ann,3,8,1,none,1000,a
  ann,4,2,4,right,1000,a
  ann,5,,4,left,1000,a
  ann,6,6,3,left,1000,a
  "lee, b",1,6,-0.0000001,left,1000,b
  "lee, b",2,1,3,right,1000,b
  "lee, b",3,9,4,left,1000,b
  "lee, b",4,2,7,right,1000,b
  cy,1,5,2,left,1000,c
  """

const messy_glances = """
  participant,trial,side,start_ms,end_ms
  ann,1,right,600,1300
  ann,1,Left,-200,599.6
  ann,2,right,0,400
  ann,2,neither,400,700
  ann,2,left,700,1000
  ann,3,left,0,500
  ann,3,left,500,1000
  ann,3,right,1000,1200
  ann,4,right,0,1000
  ann,5,left,0,1000
  ann,6,left,0,200
  ann,7,left,0,900
  "lee, b",1,left,0,1000
  "lee, b",2,right,0,1000
  "lee, b",3,left,100,600
  "lee, b",4,right,0,1000
  cy,1,left,0,1000
  """

// Returns the report on those recordings with `flat`, which begins with these lines.
fn messy_report(counts: [Str], simulated: Str = "49,152") -> CommandResult {
  rest = """

    participant  drift  discount  noise  delay ms  sway   gain  better model
    ann              0         -   3.16       190   0.0  0.000  unclear
    lee, b           0         -   3.16       190   0.0  0.000  unclear

    Warning: ratings below 0 can hide the sway. Try --fit-bonus.

    {group_closing(simulated)}

    """
  CommandResult { exit_code: 0, stdout: counts.join("\n") + "\n" + rest }
}

test "--save-used saves the used trials and glances, and changes nothing else" with scenarios {
  report = messy_report([
    "Trials: 12 recorded, 6 fitted, 2 held out, 4 excluded",
    "  1 because it has glances, but no row in the trials file",
    "  1 because a rating is missing, or isn't a usable number",
    "  1 because the snacks were looked at for too little of the trial",
    "  1 because the participant has too few usable trials",
    "Used as undecided, with no choice within 100ms: 8",
  ])
  with_recordings(() => {
    expect run_on(messy_trials, messy_glances, flat) == report
    expect read_file("out/trials.csv") is none and read_file("out/glances.csv") is none
    expect run_command("out/trials.csv out/glances.csv -o again {flat}")
      == refusal("out/trials.csv: no such file or folder")

    usual = (saved_rows("listing.csv"), saved_rows("fits.csv"))
    expect run_command("t.csv g.csv -o out {flat} --save-used") == report
    expect (saved_rows("listing.csv"), saved_rows("fits.csv")) == usual
    expect saved_rows("trials.csv")[1..].map(row => "{row[0]}|{row[1]}|{row[6]}")
      == usual.0[1..].filter(row => row[2] != "excluded").map(row => row[..3].join("|"))
    expect saved_rows("trials.csv").map(row => row[..6].join("|")) == [
      "participant|trial|left_rating|right_rating|choice|rt_ms",
      "ann|1|7|4|left|1000",
      "ann|2|3|5.25|right|1000",
      "ann|3|8|1|none|1000",
      "ann|4|2|4|right|1000",
      "lee, b|1|6|-1e-7|left|1000",
      "lee, b|2|1|3|right|1000",
      "lee, b|3|9|4|left|1000",
      "lee, b|4|2|7|right|1000",
    ]
    expect read_file("out/glances.csv") == """
      participant,trial,side,start_ms,end_ms
      ann,1,left,0,600
      ann,1,right,600,1000
      ann,2,right,0,400
      ann,2,left,700,1000
      ann,3,left,0,500
      ann,3,left,500,1000
      ann,4,right,0,1000
      "lee, b",1,left,0,1000
      "lee, b",2,right,0,1000
      "lee, b",3,left,100,600
      "lee, b",4,right,0,1000

      """
  })
}

test "the saved files can be analyzed again, with the same settings or others" with scenarios {
  with_recordings(() => {
    expect run_on(messy_trials, messy_glances, "{flat} --save-used").exit_code == 0
    expect run_command("out/trials.csv out/glances.csv -o again {flat}") == messy_report([
      "Trials: 8 recorded, 6 fitted, 2 held out, 0 excluded",
      "Used as undecided, with no choice within 100ms: 8",
    ])
    expect run_command("out/trials.csv out/glances.csv -o again {flat} --min-looking 100")
      == messy_report(
        [
          "Trials: 8 recorded, 4 fitted, 2 held out, 2 excluded",
          "  2 because the snacks were looked at for too little of the trial",
          "Used as undecided, with no choice within 100ms: 6",
        ],
        "32,768",
      )
  })
}

test "the saved files give the same fits, and the same scores for the same trials" with scenarios {
  options = "{quick} {each("", "--fit-bonus --fit-lean --seed 7 --hold-out 50")}"
  with_recordings(() => {
    expect run_command("t.csv g.csv -o first {options} --save-used").exit_code == 0
    expect run_command("first/trials.csv first/glances.csv -o out {options}").exit_code == 0
    expect read_file("out/fits.csv") == read_file("first/fits.csv")
    expect saved_rows("listing.csv")
      == csv.rows(read_file("first/listing.csv") else "", ',').filter(row => row[2] != "excluded")
  })
}

test "with nobody fitted, the saved files are replaced by their headers" with scenarios {
  with_recordings(() => {
    expect run_on(messy_trials, messy_glances, "{flat} --save-used").exit_code == 0
    expect counts_for(messy_trials, messy_glances, "--save-used") == [
      "Trials: 12 recorded, 0 fitted, 0 held out, 12 excluded",
      "  1 because it has glances, but no row in the trials file",
      "  1 because a rating is missing, or isn't a usable number",
      "  1 because the snacks were looked at for too little of the trial",
      "  9 because the participant has too few usable trials",
    ]
    expect read_file("out/trials.csv")
      == "participant,trial,left_rating,right_rating,choice,rt_ms,status\n"
    expect read_file("out/glances.csv") == "participant,trial,side,start_ms,end_ms\n"
    expect run_command("out/trials.csv out/glances.csv -o again {flat}") == CommandResult {
      exit_code: 1,
      stdout: "Trials: 0 recorded, 0 fitted, 0 held out, 0 excluded\n",
      stderr: "sway: no participant has 2 usable trials. See listing.csv\n",
    }
  })
}
