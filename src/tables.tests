import ./fitting { Fit }
import ./model { Settings }
import ./study { Design }
import ./sway { Outcomes }

test "each of a finding's numbers goes in its own column" {
  id = TrialId { participant: "Bo, Jr", trial: "1" }
  finding = Finding {
    participant: id.participant,
    fitted: 9,
    fits: Fits {
      gaze: Fit {
        settings: Settings {
          drift: 0.4,
          unlooked_drift: 0.1,
          noise: 0.7,
          lean: 0.25,
          centered_bonus: 1.0,
          center: 5.0,
        },
        delay: 300,
        warnings: [:unsettled],
      },
      no_gaze: Fit {
        settings: Settings { drift: 2e-7, unlooked_drift: 2e-7, noise: 0.8, lean: -0.125 },
        delay: 100,
        warnings: [:delay_at_limit],
      },
    },
    scores: [Score { id, gaze: -1.0, no_gaze: -3.0 }, Score { id, gaze: -1.0, no_gaze: -3.25 }],
    sway: Sway {
      even: Outcomes { chosen: 45, passed_over: 44, undecided: 11 },
      favored: Outcomes { chosen: 60, passed_over: 35, undecided: 5 },
    },
  }

  [header, row] = csv.rows(fits([finding], Extras {}), ',') else panic("there's one participant")
  expect List.filled_by(header.size, at => "{header[at]}={row[at]}").join(" ")
    == "participant=Bo, Jr fitted=9 held_out=2 "
      + "drift=0.4 unlooked_drift=0.1 discount=0.25 noise=0.7 delay_ms=300 "
      + "no_gaze_drift=2e-07 no_gaze_noise=0.8 no_gaze_delay_ms=100 "
      + "gain=2.125 gain_low=0.536724 gain_high=3.71328 better_model=gaze sway_points=15 "
      + "even_chosen=45 even_passed_over=44 even_undecided=11 "
      + "favored_chosen=60 favored_passed_over=35 favored_undecided=5 "
      + "warnings=unsettled no_gaze_delay_at_limit"

  (extras, names, cells): (Extras, List<Text>, List<Text>) = each(
    (Extras { bonus: true }, ["bonus"], ["-0.5"]),
    (Extras { lean: true }, ["lean", "no_gaze_lean"], ["0.25", "-0.125"]),
    (
      Extras { bonus: true, lean: true },
      ["bonus", "lean", "no_gaze_lean"],
      ["-0.5", "0.25", "-0.125"],
    ),
  )
  expect csv.rows(fits([finding], extras), ',') == [header + names, row + cells]
  expect csv.rows(fits([], extras), ',') == [header + names]
}

test "a held-out trial's row has its score under each model" {
  id = TrialId { participant: "ann", trial: "7" }
  expect listing_row(id, :held_out, Score { id, gaze: -1.5, no_gaze: -2.0 })
    == ["ann", "7", "held_out", "", "", "", "-1.5", "-2"]
}

fn study_from(trial_file: Str, glance_file: Str) -> Study {
  design = Design { held_out_percent: 25, min_looking: 25, min_trials: 2, seed: 1 }
  Study(sheets.read_trials(trial_file), sheets.read_glances(glance_file), design)
}

test "the used trials are in the listing's order, with their glances rounded, cut and sorted" {
  trial_file = """
    trial;participant;left_rating;right_rating;choice;rt_ms
    2;lee, b;+6.50;-0.0;Right;30000.5
    9;ann;1e2;0.1;none;800
    3;ann;1;2;left;800
    1;lee, b;3;4;left;500
    3;ann;1;2;left;800
    1;cy;1;2;left;800
    10;ann;0;-3;left;900
    """
  glance_file = """
    participant,trial,side,start_ms,end_ms
    ann,10,left,400,900
    ann,10,left,0,400
    ann,9,RIGHT,500.5,2000
    ann,9,neither,300,500
    ann,9,left,-50,299.6
    ann,9,right,-90,-50
    ann,9,left,350.1,350.2
    ann,9,left,800,900
    ann,3,left,0,800
    ann,4,left,0,800
    cy,1,left,0,800
    "lee, b",1,left,0,500
    "lee, b",2,right,21000,31000
    """
  recorded = study_from(trial_file, glance_file)
  expect csv.rows(listing(recorded, []), ',')[1..].map(row => row[..3].join("|")) == [
    "lee, b|2|fitted", "ann|9|held_out", "ann|3|excluded", "lee, b|1|held_out", "cy|1|excluded",
    "ann|10|fitted", "ann|4|excluded",
  ]

  saved = used(recorded)
  expect saved.trials == """
    participant,trial,left_rating,right_rating,choice,rt_ms,status
    "lee, b",2,6.5,-0,right,30001,fitted
    ann,9,100,0.1,none,800,held_out
    "lee, b",1,3,4,left,500,held_out
    ann,10,0,-3,left,900,fitted

    """
  expect saved.glances == """
    participant,trial,side,start_ms,end_ms
    "lee, b",2,right,21000,30001
    ann,9,left,0,300
    ann,9,right,501,800
    "lee, b",1,left,0,500
    ann,10,left,0,400
    ann,10,left,400,900

    """
}

fn reads_back(rating: Rating) -> Bool { exact(rating).to_float()?.bits() == rating.bits() }

test "a saved rating reads back to the last bit" (bits: u64, rating: Rating) {
  expect reads_back(rating)
  if Rating.of(F64.from_bits(bits)) is some(other) { expect reads_back(other) }
}

expect reads_back(each(0.0, -0.0, 5e-324, -1e-7, 0.1 + 0.2, 999_999_999.9999999, 1e9, -1e9))
