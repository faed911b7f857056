import ./fitting { Fit }
import ./model { Settings }
import ./studies { study_of_files }
import ./sway { Outcomes }

test "each of a finding's numbers goes in its own column" {
  id = TrialId { participant: "Bo, Jr", trial: "1" }
  finding = Finding {
    participant: id.participant,
    fitted: 9,
    fits: Fits {
      gaze: Fit {
        settings: Settings {
          drift: 0.4,
          unlooked_drift: 0.1,
          noise: 0.7,
          lean: 0.25,
          centered_bonus: 1.0,
          center: 5.0,
        },
        delay: 300,
        warnings: [:unsettled],
      },
      no_gaze: Fit {
        settings: Settings { drift: 2e-7, unlooked_drift: 2e-7, noise: 0.8, lean: -0.125 },
        delay: 100,
        warnings: [:delay_at_limit],
      },
    },
    scores: [Score { id, gaze: -1.0, no_gaze: -3.0 }, Score { id, gaze: -1.0, no_gaze: -3.25 }],
    sway: Sway {
      even: Outcomes { chosen: 45, passed_over: 44, undecided: 11 },
      favored: Outcomes { chosen: 60, passed_over: 35, undecided: 5 },
    },
  }

  [header, row] = csv.rows(fits([finding], Extras {}), ',') else panic("there's one participant")
  expect List.filled_by(header.size, at => "{header[at]}={row[at]}").join(" ")
    == "participant=Bo, Jr fitted=9 held_out=2 "
      + "drift=0.4 unlooked_drift=0.1 discount=0.25 noise=0.7 delay_ms=300 "
      + "no_gaze_drift=2e-07 no_gaze_noise=0.8 no_gaze_delay_ms=100 "
      + "gain=2.125 gain_low=0.536724 gain_high=3.71328 better_model=gaze sway_points=15 "
      + "even_chosen=45 even_passed_over=44 even_undecided=11 "
      + "favored_chosen=60 favored_passed_over=35 favored_undecided=5 "
      + "warnings=unsettled no_gaze_delay_at_limit"

  (extras, names, cells): (Extras, List<Text>, List<Text>) = each(
    (Extras { bonus: true }, ["bonus"], ["-0.5"]),
    (Extras { lean: true }, ["lean", "no_gaze_lean"], ["0.25", "-0.125"]),
    (
      Extras { bonus: true, lean: true },
      ["bonus", "lean", "no_gaze_lean"],
      ["-0.5", "0.25", "-0.125"],
    ),
  )
  expect csv.rows(fits([finding], extras), ',') == [header + names, row + cells]
  expect csv.rows(fits([], extras), ',') == [header + names]
}

test "a held-out trial's row has its score under each model" {
  id = TrialId { participant: "ann", trial: "7" }
  expect listing_row(id, :held_out, Score { id, gaze: -1.5, no_gaze: -2.0 })
    == ["ann", "7", "held_out", "", "", "", "-1.5", "-2"]
}

test "the used trials are in the listing's order, with their glances rounded, cut and sorted" {
  trial_file = """
    trial;participant;left_rating;right_rating;choice;rt_ms
    2;lee, b;+6.50;-0.0;Right;30000.5
    9;ann;1e2;0.1;none;800
    3;ann;1;2;left;800
    1;lee, b;3;4;left;500
    3;ann;1;2;left;800
    1;cy;1;2;left;800
    10;ann;0;-3;left;900
    """
  glance_file = """
    participant,trial,side,start_ms,end_ms
    ann,10,left,400,900
    ann,10,left,0,400
    ann,9,RIGHT,500.5,2000
    ann,9,neither,300,500
    ann,9,left,-50,299.6
    ann,9,right,-90,-50
    ann,9,left,350.1,350.2
    ann,9,left,800,900
    ann,3,left,0,800
    ann,4,left,0,800
    cy,1,left,0,800
    "lee, b",1,left,0,500
    "lee, b",2,right,21000,31000
    """
  recorded = study_of_files(trial_file, glance_file, held_out_percent: 25)
  expect csv.rows(listing(recorded, []), ',')[1..].map(row => row[..3].join("|")) == [
    "lee, b|2|fitted", "ann|9|held_out", "ann|3|excluded", "lee, b|1|held_out", "cy|1|excluded",
    "ann|10|fitted", "ann|4|excluded",
  ]

  saved = used(recorded)
  expect saved.trials == """
    participant,trial,left_rating,right_rating,choice,rt_ms,status
    "lee, b",2,6.5,-0,right,30001,fitted
    ann,9,100,0.1,none,800,held_out
    "lee, b",1,3,4,left,500,held_out
    ann,10,0,-3,left,900,fitted

    """
  expect saved.glances == """
    participant,trial,side,start_ms,end_ms
    "lee, b",2,right,21000,30001
    ann,9,left,0,300
    ann,9,right,501,800
    "lee, b",1,left,0,500
    ann,10,left,0,400
    ann,10,left,400,900

    """
}

fn reads_back(rating: Rating) -> Bool { exact(rating).to_float()?.bits() == rating.bits() }

test "a saved rating reads back to the last bit" (bits: u64, rating: Rating) {
  expect reads_back(rating)
  if Rating.of(F64.from_bits(bits)) is some(other) { expect reads_back(other) }
}

expect reads_back(each(0.0, -0.0, 5e-324, -1e-7, 0.1 + 0.2, 999_999_999.9999999, 1e9, -1e9))

// These need quotes or trimming, hold another separator, or look like a header or a number.
const odd_names: List<Text> = [
  "1",
  "01",
  " 1\u{a0}",
  "lee, b",
  "a \"b\"",
  "a\nb",
  "a\r\nb",
  "a\rb",
  "a;b|c\td",
  "=é",
  "\u{feff}participant",
  "#",
]

// A trial of a made-up study. Its times are in tenths of a millisecond.
data Drawn {
  participant: u8,
  trial: u8,
  ratings: (Rating, Rating),
  choice: u8,
  time: u16,
  glances: List<(u8, u16)>,  // each one's side and length
}

// Returns the two files, with the glances backward and starting before the snacks appear.
fn files_of(trials: [Drawn]) -> (Text, Text) {
  var trial_file = csv.Writer.for_programs(';'), glance_file = csv.Writer.for_programs('\t')
  trial_file.write_row(trials_header[..6])
  glance_file.write_row(glances_header)
  for drawn in trials {
    id = [odd_names[drawn.participant % 3 * 3], odd_names[Int(drawn.trial) % odd_names.size]]
    choice = ["left", "RIGHT", "none", "left", ""][drawn.choice % 5]
    time = "{F64(drawn.time) / 10.0 + 99.0}"
    trial_file.write_row([id[0], id[1], "{drawn.ratings.0}", "{drawn.ratings.1}", choice, time])

    var end = Int(drawn.time) + 1200
    for (side, length) in drawn.glances + [(0, 65_535)] {
      word = ["left", "Right", "neither"][side % 3]
      start = end - length
      glance_file.write_row([id[0], id[1], word, "{F64(start) / 10.0}", "{F64(end) / 10.0}"])
      end = start
    }
  }

  (trial_file.take_text(), glance_file.take_text())
}

// Returns how many trials were saved.
fn check_reading_back(trials: [Drawn]) -> Int {
  (trial_file, glance_file) = files_of(trials)
  first = study_of_files(trial_file, glance_file, held_out_percent: 25)
  saved = used(first)
  again = study_of_files(saved.trials, saved.glances, held_out_percent: 25)
  expect again.statuses.entry_list()
    == first.statuses.entry_list().filter(entry => entry.value is not :excluded(_))

  // This is all that the analysis takes from a study.
  expect again.participants == first.participants
  for name in first.participants {
    for status in [Status.fitted, :held_out] {
      expect again.trials(name, status) == first.trials(name, status)
    }
  }

  expect used(again) == saved
  again.statuses.size
}

test "the saved files read back as the same trials, with none excluded" (trials: List<Drawn>) {
  _ = check_reading_back(trials)
}

test "a trial with any of the odd names reads back" {
  first = u8(each(0..odd_names.size))
  trials = [first, first + 1].map(trial => {
    Drawn { participant: 2, trial, ratings: (1.0, 2.0), choice: 0, time: 9000, glances: [] }
  })

  expect check_reading_back(trials) == 2
}
