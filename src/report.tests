import ./fitting { Fit, Fits, Score }
import ./likelihood { Delay }
import ./model { Settings }
import ./studies { study_of_files }
import ./sway { Outcomes, Sway }
import ./trial { TrialId }

fn finding(participant: Str, drift: F64, chosen: Int, gain: F64) -> Finding {
  fit = Fit {
    settings: Settings { drift, unlooked_drift: 0.1, noise: 0.7 },
    delay: 300,
    warnings: [],
  }

  id = TrialId { participant, trial: "1" }
  Finding {
    participant,
    fitted: 9,
    fits: Fits { gaze: fit, no_gaze: Fit { ..fit, delay: 100, warnings: [:delay_at_limit] } },
    scores: List.filled(2, Score { id, gaze: gain - 1.0, no_gaze: -1.0 }),
    sway: Sway {
      even: Outcomes { chosen: 450, passed_over: 450, undecided: 100 },
      favored: Outcomes { chosen, passed_over: 950 - chosen, undecided: 50 },
    },
  }
}

const findings = [finding("ann", 0.4, 600, 0.25), finding("bo", -0.25, 580, -0.125)]

test "the table has a row for each participant" {
  expect participant_table(findings, Extras {}).lines() == [
    "participant  drift  discount  noise  delay ms  sway    gain  better model",
    "ann            0.4      0.25   0.70       300  15.0   0.250  gaze",
    "bo           -0.25         -   0.70       300  13.0  -0.125  no gaze",
  ]
}

fn with_extras(take found: Finding, centered_bonus: F64, lean: F64) -> Finding {
  found.fits.gaze.settings = Settings {
    ..found.fits.gaze.settings,
    centered_bonus,
    center: 2.0,
    lean,
  }

  found
}

const extended = [with_extras(findings[0], 1.0, 0.25), with_extras(findings[1], -1.0, 0.2)]
const both = Extras { bonus: true, lean: true }

test "the table has the gaze model's bonus and lean, if they were asked for" {
  expect participant_table(extended, both).lines() == [
    "participant  drift  discount  bonus  lean  noise  delay ms  sway    gain  better model",
    "ann            0.4      0.25   0.40  0.25   0.70       300  15.0   0.250  gaze",
    "bo           -0.25         -  -0.30  0.20   0.70       300  13.0  -0.125  no gaze",
  ]
}

test "the bonus and the lean have the group's means, and no interval for one participant" {
  expect extra_means(analysis.summarize(extended), both).lines()
    == ["Bonus: 0.05 (95% interval -4.40 to 4.50)", "Lean: 0.23 (95% interval -0.09 to 0.54)"]
  expect extra_means(analysis.summarize(extended[..1]), both) == "Bonus: 0.40\nLean: 0.25\n"
  expect extra_means(analysis.summarize(extended), Extras {}) == ""
}

test "a warning names its participant and its model" {
  expect fit_warnings(findings[..1])
    == "Warning: in ann's no-gaze fit, the delay is at the end of its range.\n"
}

fn conclusions_of(found: [Finding]) -> Text { conclusions(analysis.summarize(found), found, 3s) }

test "the conclusions give the group's means, and count the undecided" {
  expect conclusions_of(findings).lines() == [
    "Sway: 14.0 (95% interval 1.3 to 26.7)",
    "  That's the percentage points added to a snack's chance of being chosen when it",
    "  gets three quarters of the looking, and not half. Of 4,000 simulated",
    "  decisions, 300 reached the time limit of 3s and were undecided.",
    "",
    "Gain: 0.063 (95% interval -2.320 to 2.445)",
    "  That's the log likelihood that gaze adds for each held-out trial.",
    "  On those trials, neither model clearly predicts better.",
  ]
}

test "one participant gets a verdict, but no interval for the sway" {
  expect conclusions_of(findings[..1]).starts_with("Sway: 15.0\n")
  expect conclusions_of(findings[..1]).ends_with("the gaze model predicts better.\n")
  expect conclusions_of(findings[1..]).ends_with("the model without gaze predicts better.\n")
}

// Returns a study with a trial for each participant and pair of ratings.
fn study_of_ratings(rows: [(Text, Text, Text)]) -> Study {
  var trials = "participant,trial,left_rating,right_rating,choice,rt_ms\n"
  var glances = "participant,trial,side,start_ms,end_ms\n"
  for at, (name, left, right) in rows {
    trials.add("{name},{at},{left},{right},left,900\n")
    glances.add("{name},{at},left,0,900\n")
  }

  study_of_files(trials, glances, held_out_percent: 50)
}

fn warnings_in(recorded: Study, found: [Finding], extras: Extras) -> List<Text> {
  text(recorded, found, 3s, extras)
    .lines()
    .filter(line => line.starts_with("Warning"))
    .map(line => "{line}")
}

const delay_line =
  "Warning: a delay of 100 ms can mean that looking after the decision was counted as sway."

test "the sway is questioned once, just if a gaze fit has a delay of 100 ms" (
  delays: List<(Delay, Delay)>,
  extras: Extras,
) {
  found = delays.map(((gaze, no_gaze)) => {
    var one = copy findings[0]
    (one.fits.gaze.delay, one.fits.no_gaze.delay) = (gaze, no_gaze)
    one
  })

  expect warnings_in(study_of_ratings([]), found, extras).count(line => line == delay_line)
    == Int(delays.any(((gaze, _)) => gaze == 100))
}

fn far_line(name: Str) -> Text {
  "Warning: one of {name}'s ratings is far from the rest. Leave missing ratings blank."
}

// The rule, in whole numbers. Only the highest or the lowest can be that far from all the others.
fn has_far_value(values: [Int]) -> Bool {
  different = Set.of(values).keys()
  different.size >= 3 and different.any(value => {
    others = different.filter(other => other != value)
    span = (others.max() else 0) - (others.min() else 0)
    others.all(other => (value - other).abs() > 3 * span)
  })
}

fn has_far_line(pairs: [(Text, Text)], extras: Extras) -> Bool {
  rows: List<(Text, Text, Text)> = pairs.map(((left, right)) => ("ann", left, right))
  lines =
    warnings_in(study_of_ratings(rows + [("bo", "1", "2"), ("bo", "3", "4")]), findings, extras)
  expect lines.count(line => line == far_line("ann")) <= 1 and not lines.has(far_line("bo"))
  lines.has(far_line("ann"))
}

type Usual = Int where 0 <= it <= 4

test "a rating is far just if it is on paper, whatever the scale and wherever it's given" (
  usual: List<(Usual, Usual)>,
  shift: i16,
  extras: Extras,
) {
  // These are just short of, at and beyond three times each span that the usual ones can have.
  odd = each(-13, -12, -11, -4, -3, 4, 5, 8, 9, 15, 16, 17)
  exponent = each(0, -1, -7, 4)
  var pairs: List<(Int, Int)> = [(1, 0)]
  for (left, right) in usual { pairs.push((left, right)) }
  pairs.push(each((0, odd), (odd, 0)))
  written =
    pairs.map(((left, right)) => { ("{left + shift}e{exponent}", "{right + shift}e{exponent}") })

  expect has_far_line(written, extras) == has_far_value(pairs.flat_map(pair => [pair.0, pair.1]))
}

test "0 and -0 are one rating, and the ratings' limits make no difference" {
  expect not has_far_line([("0", "-0"), ("99", "0")], Extras {})
  expect not has_far_line([("999999996", "999999997"), ("1e9", "1e9")], Extras {})
  expect has_far_line([("999999995", "999999996"), ("1e9", "1e9")], Extras {})
}

test "the warnings come in their order" {
  var found = copy findings
  found[1].fits.gaze.delay = 100
  rows: List<(Text, Text, Text)> = [
    ("bo", "1", "2"),
    ("bo", "3", "-99"),
    ("ann", "99", "2"),
    ("ann", "3", "99"),
  ]
  expect warnings_in(study_of_ratings(rows), found, Extras {}) == [
    "Warning: in ann's no-gaze fit, the delay is at the end of its range.",
    "Warning: in bo's no-gaze fit, the delay is at the end of its range.",
    far_line("ann"),
    far_line("bo"),
    delay_line,
    "Warning: ratings below 0 can hide the sway. Try --fit-bonus.",
  ]
}
