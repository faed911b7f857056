import random
import ./people { Person }
import ./screening { Status }
import ./simulator { Side }
import ./statistics { Interval }
import ./studies { study_of_files }
import ./trial { Glance, Ratings, Trial }

const quick = Simulation { blocks: 1, time_limit: 3000, seed: 1 }
const held_out_percent = 50

fn study_of_trials(trials: [Trial]) -> Study {
  (trial_file, glance_file) = people.files(trials)
  study_of_files(trial_file, glance_file, held_out_percent)
}

test "the gaze model wins only for someone whom gaze sways" {
  trials = Person { name: "swayed", discount: 0.1 }.trials(160, 1)
    + Person { name: "unmoved", discount: 1.0 }.trials(480, 2)
  [swayed, unmoved] =
    analyze(study_of_trials(trials), quick) else panic("there are two participants")
  expect winner(swayed.gain()) == :gaze and swayed.sway.points() > 8.0
  expect winner(unmoved.gain()) != :gaze and unmoved.sway.points().abs() < 4.0
}

test "held-out trials are the ones that are scored, and have no say in the fit or the sway" {
  trials = Person { discount: 0.3 }.trials(16, 1)
  recorded = study_of_trials(trials)
  held_out = recorded.trials("ann", :held_out).map(trial => trial.id)

  others = people.shifted(Person { discount: 1.5, noise: 0.9 }.trials(16, 2), each(0.0, -20.0))
  swapped =
    List.filled_by(16, at => if held_out.has(trials[at].id) { others[at] } else { trials[at] })
  extras = Extras { bonus: each(false, true), lean: each(false, true) }
  (before, after) =
    (analyze(recorded, quick, extras)[0], analyze(study_of_trials(swapped), quick, extras)[0])
  expect (before.fits, before.sway) == (after.fits, after.sway)
  expect before.scores != after.scores
  expect before.scores.map(score => score.id) == held_out and held_out.size == 8
}

test "with a bonus, adding a whole number to the ratings changes nothing else" {
  set_time_limit(120s)

  // The second has a few pairs that are large enough for a finer search.
  person = Person { discount: 0.3, lean: 0.2 }
  trials = each(
    person.trials(12, 1),
    person.offered(
      List.filled_by(16, at => Ratings {
        left: F64(at % 3),
        right: F64(if at < 11 { at % 2 } else { 30 }),
      }),
      1,
    ),
  )
  extras = Extras { bonus: true, lean: each(false, true) }
  usual = analyze(study_of_trials(trials), quick, extras)[0]
  settings = usual.fits.gaze.settings
  for shift in [-5.0, 1e9 - 30.0, -1e9] {
    moved = analyze(study_of_trials(people.shifted(trials, shift)), quick, extras)[0]
    expected = settings.bonus() - (settings.drift - settings.unlooked_drift) * shift
    expect moved.fits.gaze.settings.bonus().is_near(expected, 1e-12 * shift.abs())

    var restored = copy moved
    restored.fits.gaze.settings.center -= shift
    restored.fits.no_gaze.settings.center -= shift
    expect restored == usual
  }
}

test "the time limit reaches the fit, the scores and the sway" {
  // Every response is later than this, and so is the shortest delay. So when the responses came,
  // and what was chosen, can't matter.
  brief = Simulation { ..quick, time_limit: 100 }
  trials = Person { discount: 0.3 }.trials(8, 1)
  finding = analyze(study_of_trials(trials), brief)[0]
  others =
    trials.map(trial => Trial { ..trial, choice: trial.choice?.other(), time: trial.time + 1 })
  changed = analyze(study_of_trials(others), brief)[0]
  expect (changed.fits, changed.scores) == (finding.fits, finding.scores)
  for outcomes in [finding.sway.even, finding.sway.favored] {
    expect outcomes.undecided == outcomes.total() == 4 * 1024
  }
}

test "a participant's results don't depend on the rows' order, or on other participants" {
  ann = Person { discount: 0.3 }.trials(10, 1)
  both = (ann + Person { name: "al", discount: 0.5 }.trials(6, 2)).reversed()
  expect analyze(study_of_trials(both), quick)[1] == analyze(study_of_trials(ann), quick)[0]
}

// The camera caught just the first fifth of the trial.
fn barely_caught(trial: Trial) -> Trial {
  Trial { ..trial, glances: [Glance { ..trial.glances[0], end: trial.time / 5 }] }
}

test "trials with too little looking might as well be in neither file" (is_lost: [Bool; 12]) {
  trials = Person { discount: 0.3 }.trials(9, 1) + Person { name: "al", discount: 0.5 }.trials(3, 2)
  var recorded = List<Trial>(), caught = List<Trial>()
  for at, trial in trials {
    recorded.push(if is_lost[at] { barely_caught(trial) } else { trial })
    if not is_lost[at] { caught.push(trial) }
  }

  (whole, without) = (study_of_trials(recorded), study_of_trials(caught))
  expect whole.statuses.size == 12 and whole.participants == without.participants
  for at, trial in trials {
    is_too_little = whole.statuses[trial.id] is :excluded(why) and why.reason is :too_little_looking
    expect is_too_little == is_lost[at]
  }

  // The analysis sees no more of a study than this.
  for participant in without.participants {
    for status in [Status.fitted, :held_out] {
      expect whole.trials(participant, status) == without.trials(participant, status)
    }
  }
}

test "in the group's means, each participant counts once" {
  trials =
    Person { discount: 0.3 }.trials(12, 1) + Person { name: "bo", discount: 0.5 }.trials(4, 2)
  findings = analyze(study_of_trials(trials), quick)
  summary = summarize(findings)
  expect summary.gain.mean == (findings[0].gain().mean + findings[1].gain().mean) / 2.0
  expect summary.sway.mean == (findings[0].sway.points() + findings[1].sway.points()) / 2.0
  expect summarize(findings[..1]).gain == findings[0].gain()
}

test winner {
  Estimate { mean: 0.2, interval: Interval { low: 0.1, high: 0.3 } }    => :gaze
  Estimate { mean: -0.2, interval: Interval { low: -0.3, high: -0.1 } } => :no_gaze
  Estimate { mean: 0.2, interval: Interval { low: -0.1, high: 0.5 } }   => :unclear
  Estimate { mean: 0.0, interval: Interval { low: 0.0, high: 0.0 } }    => :unclear
  Estimate { mean: 9.0, interval: none }                                => :unclear
}

table OddRating | value: F64 {
  zero          | 0.0
  tiny          | 1e-160
  usual         | 3.0
  huge          | 1e9
  hated         | -1e9
}

data OddTrial { left: OddRating, right: OddRating, choice: Side?, side: Side, time: u64 }

test "odd trials give finite results" (odd: [OddTrial; 4], time_limit: u8, extras: Extras) {
  trials = List.filled_by(4, at => {
    time = 100 + Int(odd[at].time >> 12)
    Trial {
      id: TrialId { participant: "ann", trial: "{at}" },
      ratings: Ratings { left: odd[at].left.value, right: odd[at].right.value },
      glances: [Glance { side: odd[at].side, start: 0, end: time }],
      choice: odd[at].choice,
      time,
    }
  })

  finding = analyze(
    study_of_trials(trials),
    Simulation { ..quick, time_limit: 1 + 2 * Int(time_limit) },
    extras,
  )[0]
  expect finding.gain().mean.is_finite() and finding.sway.points().abs() <= 100.0
  expect finding.fits.gaze.settings.bonus().is_finite()
  expect finding.fits.gaze.settings.lean.abs() <= 0.7
}

fn shuffled(file: Str, edit rng: random.Rng) -> Text {
  var lines = file.lines()
  rng.shuffle(edit lines[1..])
  lines.join("\n")
}

test "both files' rows may come in any order, even within a trial" (seed: u64) {
  trials =
    Person { discount: 0.3 }.trials(12, 1) + Person { name: "al", discount: 0.5 }.trials(4, 2)
  (trial_file, glance_file) = people.files(trials)
  var rng = random.new(seed)
  mixed = study_of_files(
    shuffled(trial_file, edit rng),
    shuffled(glance_file, edit rng),
    held_out_percent,
  )

  // The analysis sees no more of a study than this.
  usual = study_of_trials(trials)
  expect mixed.statuses == usual.statuses and mixed.participants == usual.participants
  for participant in usual.participants {
    for status in [Status.fitted, :held_out] {
      expect mixed.trials(participant, status) == usual.trials(participant, status)
    }
  }
}
