// Which trials whole runs exclude for too little looking.
import server/scenarios
import /src/main { counts_for, glances, quick, run_on, saved_rows, trials, with_recordings }

const four_trials = """
  participant,trial,left_rating,right_rating,choice,rt_ms
  ann,1,7,4,left,1420
  ann,2,3,6,right,1800
  ann,3,5,5,left,2610
  ann,4,8,1,left,480
  """

// Returns the glances of `four_trials`, in a unit that's this many milliseconds long.
fn glances_in(unit_ms: F64) -> Text {
  looks = [
    (1, "right", 180, 610),
    (1, "left", 640, 1420),
    (2, "left", 200, 900),
    (2, "right", 930, 1800),
    (3, "left", 210, 1200),
    (3, "right", 1240, 2610),
    (4, "left", 150, 480),
  ]
  rows = looks.map(((number, side, start, end)) => {
    "ann,{number},{side},{F64(start) / unit_ms},{F64(end) / unit_ms}\n"
  })

  "participant,trial,side,start_ms,end_ms\n" + rows.join("")
}

test "glances in seconds or in frames get no fit" with scenarios {
  (unit_ms, exit_code, fits) = each((1.0, 0, 1), (1000.0, 1, 0), (1000.0 / 60.0, 1, 0))
  with_recordings(() => {
    expect run_on(four_trials, glances_in(unit_ms), quick).exit_code == exit_code
    expect saved_rows("fits.csv")[1..].size == fits
  })
}

test "the report says that glances in seconds are too little looking" with scenarios {
  with_recordings(() => {
    expect counts_for(four_trials, glances_in(1000.0), "--min-trials 2") == [
      "Trials: 4 recorded, 0 fitted, 0 held out, 4 excluded",
      "  1 because neither snack was looked at before the response",
      "  3 because the snacks were looked at for too little of the trial",
    ]
  })
}

test "a trial in which the camera lost the eyes early is excluded" with scenarios {
  with_recordings(() => {
    result = run_on("{trials}\nann,7,6,2,left,900", "{glances}\nann,7,left,0,150", quick)
    expect result.exit_code == 0
    expect saved_rows("listing.csv").filter(row => row[1] == "7")
      == [["ann", "7", "excluded", "too_little_looking", "trials", "9", "", ""]]
  })
}

test "too little looking comes after the other faults, and isn't counted as usable" with scenarios {
  trial_file = """
    participant,trial,left_rating,right_rating,choice,rt_ms
    ann,1,7,4,left,90
    ann,2,7,4,left,2000
    ann,3,7,4,left,2000
    ann,4,7,4,left,2000
    ann,5,2,6,right,900
    ann,6,5,3,left,800
    """
  glance_file = """
    participant,trial,side,start_ms,end_ms
    ann,1,left,0,10
    ann,2,left,0,50
    ann,2,right,40,90
    ann,3,neither,0,2000
    ann,4,left,0,300
    ann,5,right,100,900
    ann,6,left,150,800
    """
  with_recordings(() => {
    expect counts_for(trial_file, glance_file, "--min-trials 3") == [
      "Trials: 6 recorded, 0 fitted, 0 held out, 6 excluded",
      "  1 because the response time is under 100 ms",
      "  1 because two glances overlap",
      "  1 because neither snack was looked at before the response",
      "  1 because the snacks were looked at for too little of the trial",
      "  2 because the participant has too few usable trials",
    ]
  })
}

test "the least share is 25% unless it's given" with scenarios {
  trial_file = """
    participant,trial,left_rating,right_rating,choice,rt_ms
    ann,1,7,4,left,1000
    ann,2,7,4,left,1000
    ann,3,7,4,left,1001
    ann,4,7,4,left,1000
    ann,5,7,4,left,1000
    """
  glance_file = """
    participant,trial,side,start_ms,end_ms
    ann,1,left,200,450
    ann,2,left,200,449
    ann,3,left,200,450
    ann,4,left,100,200
    ann,4,right,850,1000
    ann,5,left,200.4,449.6
    """
  with_recordings(() => {
    expect counts_for(trial_file, glance_file, "") == [
      "Trials: 5 recorded, 0 fitted, 0 held out, 5 excluded",
      "  2 because the snacks were looked at for too little of the trial",
      "  3 because the participant has too few usable trials",
    ]
  })
}

test "the time limit plays no part in the share of looking" with scenarios {
  trial_file = """
    participant,trial,left_rating,right_rating,choice,rt_ms
    ann,1,7,4,left,1000
    ann,2,7,4,right,1000
    ann,3,7,4,none,4000
    ann,4,7,4,left,30000
    ann,5,7,4,left,40000
    """
  glance_file = """
    participant,trial,side,start_ms,end_ms
    ann,1,left,0,200
    ann,1,neither,200,1000
    ann,2,left,-500,100
    ann,2,right,900,3000
    ann,3,left,0,999
    ann,4,left,0,6000
    ann,5,right,25000,35000
    """
  with_recordings(() => {
    expect counts_for(trial_file, glance_file, each("", "--time-limit 500ms")) == [
      "Trials: 5 recorded, 0 fitted, 0 held out, 5 excluded",
      "  4 because the snacks were looked at for too little of the trial",
      "  1 because the participant has too few usable trials",
    ]
  })
}

test "with --min-looking 0, any looking is enough" with scenarios {
  with_recordings(() => {
    expect counts_for(four_trials, glances_in(1000.0), "--min-looking 0") == [
      "Trials: 4 recorded, 0 fitted, 0 held out, 4 excluded",
      "  1 because neither snack was looked at before the response",
      "  3 because the participant has too few usable trials",
    ]
  })
}

test "with --min-looking 100, a gap of one millisecond is too much" with scenarios {
  trial_file = """
    participant,trial,left_rating,right_rating,choice,rt_ms
    ann,1,7,4,left,1000
    ann,2,7,4,left,1000
    ann,3,7,4,left,1000
    """
  glance_file = """
    participant,trial,side,start_ms,end_ms
    ann,1,left,0,400
    ann,1,right,400,1000
    ann,2,left,0,400
    ann,2,right,401,1000
    ann,3,right,-20,1300
    """
  with_recordings(() => {
    expect counts_for(trial_file, glance_file, "--min-looking 100") == [
      "Trials: 3 recorded, 0 fitted, 0 held out, 3 excluded",
      "  1 because the snacks were looked at for too little of the trial",
      "  2 because the participant has too few usable trials",
    ]
  })
}
