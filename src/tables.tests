import ./fitting { Fit }
import ./model { Settings }
import ./sway { Outcomes }

test "each of a finding's numbers goes in its own column" {
  id = TrialId { participant: "Bo, Jr", trial: "1" }
  finding = Finding {
    participant: id.participant,
    fitted: 9,
    fits: Fits {
      gaze: Fit {
        settings: Settings {
          drift: 0.4,
          unlooked_drift: 0.1,
          noise: 0.7,
          lean: 0.25,
          centered_bonus: 1.0,
          center: 5.0,
        },
        delay: 300,
        warnings: [:unsettled],
      },
      no_gaze: Fit {
        settings: Settings { drift: 2e-7, unlooked_drift: 2e-7, noise: 0.8, lean: -0.125 },
        delay: 100,
        warnings: [:delay_at_limit],
      },
    },
    scores: [Score { id, gaze: -1.0, no_gaze: -3.0 }, Score { id, gaze: -1.0, no_gaze: -3.25 }],
    sway: Sway {
      even: Outcomes { chosen: 45, passed_over: 44, undecided: 11 },
      favored: Outcomes { chosen: 60, passed_over: 35, undecided: 5 },
    },
  }

  [header, row] = csv.rows(fits([finding], Extras {}), ',') else panic("there's one participant")
  expect List.filled_by(header.size, at => "{header[at]}={row[at]}").join(" ")
    == "participant=Bo, Jr fitted=9 held_out=2 "
      + "drift=0.4 unlooked_drift=0.1 discount=0.25 noise=0.7 delay_ms=300 "
      + "no_gaze_drift=2e-07 no_gaze_noise=0.8 no_gaze_delay_ms=100 "
      + "gain=2.125 gain_low=0.536724 gain_high=3.71328 better_model=gaze sway_points=15 "
      + "even_chosen=45 even_passed_over=44 even_undecided=11 "
      + "favored_chosen=60 favored_passed_over=35 favored_undecided=5 "
      + "warnings=unsettled no_gaze_delay_at_limit"

  (extras, names, cells): (Extras, List<Text>, List<Text>) = each(
    (Extras { bonus: true }, ["bonus"], ["-0.5"]),
    (Extras { lean: true }, ["lean", "no_gaze_lean"], ["0.25", "-0.125"]),
    (
      Extras { bonus: true, lean: true },
      ["bonus", "lean", "no_gaze_lean"],
      ["-0.5", "0.25", "-0.125"],
    ),
  )
  expect csv.rows(fits([finding], extras), ',') == [header + names, row + cells]
  expect csv.rows(fits([], extras), ',') == [header + names]
}

test "a held-out trial's row has its score under each model" {
  id = TrialId { participant: "ann", trial: "7" }
  expect listing_row(id, :held_out, Score { id, gaze: -1.5, no_gaze: -2.0 })
    == ["ann", "7", "held_out", "", "", "", "-1.5", "-2"]
}
