import ./sheets

const id = TrialId { participant: "ann", trial: "1" }

type Verdict = usable(Trial, line: Int) | excluded(Exclusion)

// Screens one trial, given what follows the participant and the trial in each of its rows.
fn verdict(trial_rows: [Str], glance_rows: [Str], min_looking: MinLooking = 25) -> Verdict {
  trials = "participant,trial,left_rating,right_rating,choice,rt_ms\n"
    + trial_rows.map(row => "ann,1,{row}\n").join("")
  glances =
    "participant,trial,side,start_ms,end_ms\n" + glance_rows.map(row => "ann,1,{row}\n").join("")
  screened = screen(sheets.read_trials(trials), sheets.read_glances(glances), min_looking)
  expect screened.statuses.keys() == [id]
  :excluded(why) = screened.statuses[id] else panic("no lots have been drawn")
  expect screened.usable.size == Int(why.reason is :too_few_trials)
  if screened.usable is [trial] { :usable(trial, why.line) } else { :excluded(why) }
}

fn exclusion(trial_rows: [Str], glance_rows: [Str]) -> (Reason, Int)? {
  :excluded(found) = verdict(trial_rows, glance_rows) else return none
  (found.reason, found.line)
}

test exclusion {
  ["1,2,left,900"], ["left,0,300"]                        => none
  ["1,2,none,900"], ["left,0,300"]                        => none
  ["1,2,left,100"], ["left,0,300", "neither,x,"]          => none
  [], ["left,0,300", "right,300,400"]                     => (:no_trial_row, 2)
  ["1,2,left,900", "1,2,left,900"], ["left,0,300"]        => (:repeated, 3)
  ["1,2,left,900", ",,,", "1,2,left,900"], ["left,0,300"] => (:repeated, 4)
  ["NA,2,left,900"], ["left,0,300"]                       => (:bad_rating, 2)
  ["1,,left,900"], ["left,0,300"]                         => (:bad_rating, 2)
  ["1,2,,900"], ["left,0,300"]                            => (:bad_choice, 2)
  ["1,2,none,"], ["left,0,300"]                           => (:bad_response_time, 2)
  ["1,2,left,99"], ["left,0,300"]                         => (:too_fast, 2)
  ["1,2,left,1.35"], ["left,0,0.9"]                       => (:too_fast, 2)
  ["1,2,left,900"], ["left,0,300", "up,300,400"]          => (:bad_glance, 3)
  ["1,2,left,900"], ["left,300,299"]                      => (:bad_glance, 2)
  ["1,2,left,900"], ["left,0,"]                           => (:bad_glance, 2)
  ["1,2,left,900"], ["right,299,400", "left,0,300"]       => (:overlapping_glances, 2)
  ["1,2,left,900"], ["left,0,300", "left,0,300"]          => (:overlapping_glances, 3)
  ["1,2,left,900"], []                                    => (:no_glances, 2)
  ["1,2,left,900"], ["neither,0,900", "left,900,950", "left,5,5", "right,-9,0"] => (:no_glances, 2)
}

test "a trial needs a quarter of its time in glances at snacks, once they're rounded and cut" {
  (response, glance_rows, is_enough): (Str, List<Str>, Bool) = each(
    ("left,1000", ["left,200,450"], true),
    ("left,1000", ["left,200,449"], false),
    ("left,1001", ["left,200,450"], false),
    ("left,1000", ["left,100,200", "right,850,1000"], true),
    ("left,1000", ["left,200.4,449.6"], true),
    ("left,1000", ["left,0,200", "neither,200,1000"], false),
    ("right,1000", ["left,-500,100", "right,900,3000"], false),
    ("none,4000", ["left,0,999"], false),
    ("none,4000", ["left,0,1000"], true),
    ("left,30000", ["left,0,6000"], false),
    ("left,40000", ["right,25000,35000"], true),
    ("left,9007199254740992", ["left,0,2251799813685248"], true),
    ("left,9007199254740992", ["left,0,2251799813685247"], false),
  )
  expected: (Reason, Int)? = if is_enough { none } else { (:too_little_looking, 2) }
  expect exclusion(["7,4,{response}"], glance_rows) == expected
}

type Gaze = left | right | neither | lost

// The recording is a row of 20 ms frames, which begins before the snacks appear.
test "any share is held against the milliseconds of looking, counted one by one" (
  frames: [Gaze; 12],
  extra_ms: u8,
  min_looking: MinLooking,
) {
  time = 100 + Int(extra_ms)
  var glance_rows = List<Text>(), looking = 0
  for at, gaze in frames {
    (start, end) = (20 * at - 30, 20 * at - 10)
    if gaze is not :lost { glance_rows.push("{gaze.name},{start},{end}") }
    for ms in start..end {
      if gaze is :left | :right and 0 <= ms < time { looking += 1 }
    }
  }

  found = verdict(["7,4,left,{time}"], glance_rows.map(row => row[..]), min_looking)
  if looking == 0 {
    expect found == :excluded(Exclusion { reason: :no_glances, line: 2 })
  } else if F64(100 * looking) / F64(time) < F64(min_looking) {
    expect found == :excluded(Exclusion { reason: :too_little_looking, line: 2 })
  } else {
    expect found is :usable(_, _)
  }
}

test "glances are put in order, and cut to the trial" {
  glances = [
    Glance { side: :left, start: 0, end: 300 },
    Glance { side: :right, start: 300, end: 900 },
  ]
  trial = Trial {
    id,
    ratings: Ratings { left: 1.0, right: 2.0 },
    glances,
    choice: :right,
    time: 900,
  }

  expect verdict(["1,2,right,900"], ["right,300,1200", "left,1100,1300", "left,-50,300"])
    == :usable(trial, 2)
}
