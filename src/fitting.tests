import random
import ./people { Person }
import ./trial { Glance, Ratings }

const quick = Simulation { blocks: 1, time_limit: 5000, seed: 1 }

test "recovers the settings that made the trials" {
  set_time_limit(120s)
  person = each(
    Person { discount: 0.3 },
    Person { discount: 1.0 },
    Person { discount: 0.1, noise: 0.6 },  // The drift outweighs the noise.
  )

  // With 600 trials, the discount's tolerance is three standard errors. With fewer simulations, too
  // many likely trials are missed, and the drift and noise come out low.
  fits = fit(person.trials(600, 1), Simulation { ..quick, blocks: 4 })
  expect fits.gaze.warnings.is_empty()
  expect fits.gaze.discount() is some(discount) and discount.is_near(person.discount, 0.12)
  expect fits.gaze.settings.drift.is_near(person.drift, 0.2)
  expect fits.gaze.settings.noise.is_near(person.noise, 0.15)
  expect (fits.gaze.delay - person.delay).abs() <= 30
  expect fits.no_gaze.settings.drift == fits.no_gaze.settings.unlooked_drift
}

test "the ratings' scale changes only the drift's" {
  trials = Person { discount: 0.3 }.trials(20, 2)
  scaled = trials.map(trial => {
    Trial {
      ..trial,
      ratings: Ratings { left: 64.0 * trial.ratings.left, right: 64.0 * trial.ratings.right },
    }
  })

  (usual, large) = (fit(trials, quick).gaze, fit(scaled, quick).gaze)
  expect usual.settings.drift == 64.0 * large.settings.drift
  expect (usual.discount(), usual.settings.noise) == (large.discount(), large.settings.noise)
}

test "ratings that never differ give a warning, and no discount" {
  rating = each(0.0, 3.0)
  trials = Person { discount: 0.3 }.trials(10, 3)
    .map(trial => Trial { ..trial, ratings: Ratings { left: rating, right: rating } })
  fitted = fit(trials, quick).gaze
  expect fitted.warnings.has(:ratings_too_alike) and fitted.discount() is none
}

test "settings at the end of their range give a warning" {
  trial = Trial {
    id: TrialId { participant: "ann", trial: "1" },
    ratings: Ratings { left: 1.0, right: 2.0 },
    glances: [Glance { side: :left, start: 0, end: 110 }],
    choice: :left,
    time: 110,
  }

  fitted = fit([trial, Trial { ..trial, choice: :right }], quick).gaze
  expect fitted.warnings.has(:noise_at_limit) and fitted.warnings.has(:delay_at_limit)
}

test "one stray rating doesn't derail the fit" {
  trials = Person { discount: 0.3 }.trials(60, 4)
  stray = Trial { ..trials[0], ratings: Ratings { left: 9999.0, right: 1.0 } }
  (usual, disturbed) = (fit(trials, quick).gaze, fit(trials + [stray], quick).gaze)
  expect disturbed.settings.drift.is_near(usual.settings.drift, 0.1)
}

test "a finer search that suits only stray ratings is set aside, with a warning" {
  person = Person { drift: 0.6, discount: 0.3 }
  strays = person.trials(30, 5)
    .map(trial => Trial { ..trial, ratings: Ratings { ..trial.ratings, left: 999.0 } })
  trials = person.trials(120, 4) + strays
  simulation = Simulation { ..quick, blocks: 4 }
  typical = fit_in(Space.of(trials, simulation.time_limit, Extras {}), trials, simulation).gaze
  expect fit(trials, simulation).gaze == Fit { ..typical.fit, warnings: [:stray_ratings] }
}

test "recovers the settings when most pairs were matched to be nearly equal" {
  pairs = List.filled_by(240, at => {
    left = F64(1 + at % 7)
    Ratings { left, right: if at % 3 == 0 { F64(1 + at % 5) } else { left + 0.02 } }
  })

  fitted = fit(Person { discount: 0.3 }.offered(pairs, 1), Simulation { ..quick, blocks: 4 }).gaze
  expect fitted.settings.drift.is_near(1.0, 0.3)
  expect fitted.discount() is some(discount) and discount.is_near(0.3, 0.2)
}

// How the ratings of a study's faint pairs are related.
type Faint = nearly_equal | nearly_opposite | nearly_zero

// Most of the pairs are faint, by this factor, and the others are spread evenly.
fn mixed_pairs(faint: Faint, share: F64, factor: F64, seed: Int) -> List<Ratings> {
  var rng = random.new(seed)
  List.filled_by(100, _ => {
    (left, right) = (7.0 * rng.float(), 7.0 * rng.float())
    if not rng.chance(share) { return Ratings { left, right } }
    match faint {
      :nearly_equal => Ratings { left, right: left + right / factor }
      :nearly_opposite => Ratings { left, right: right / factor - left }
      :nearly_zero => Ratings { left: left / factor, right: right / factor }
    }
  })
}

test "however the ratings are spread, no model's fit is clearly worse than its true settings" {
  set_time_limit(120s)
  pairs = mixed_pairs(each(Faint.all), each(0.6, 0.85), each(20.0, 5000.0), 1)
  expect_good_fits(Person { discount: each(0.2, 1.0) }, pairs)
}

test "nor is it with gaps in the looking, even if every pair is faint" {
  set_time_limit(120s)
  pairs = mixed_pairs(each(Faint.all), 1.0, each(20.0, 5000.0), 1)
  (discount, first_look, gap) = each((1.0, 100, 100), (0.2, 0, 40), (0.2, 200, 0))
  expect_good_fits(Person { discount, first_look, gap }, pairs)
}

fn expect_good_fits(person: Person, pairs: [Ratings]) {
  trials = person.offered(pairs, 2)
  fits = fit(trials, Simulation { ..quick, blocks: 4 })

  truth = Fit {
    settings: Settings {
      drift: person.drift,
      unlooked_drift: person.drift * person.discount,
      noise: person.noise,
    },
    delay: person.delay,
    warnings: [],
  }

  // The tolerance is for the simulations' noise.
  for found in [fits.gaze, fits.no_gaze][..if person.discount == 1.0 { 2 } else { 1 }] {
    scores = Fits { gaze: found, no_gaze: truth }.score(trials, Simulation { ..quick, blocks: 16 })
    expect scores.sum(score => score.gaze - score.no_gaze) > -5.0
  }
}

// Rule 12. A pair or two that are unlike the rest can lead a search astray.
test "on its own trials, a gaze fit is never clearly less likely than the one without gaze" {
  set_time_limit(120s)
  faint = mixed_pairs(each(Faint.all), 1.0, 5000.0, 1)
  pairs = faint + [Ratings { left: 7.0, right: 1.0 }, Ratings { left: 2.0, right: 6.0 }]
  (gap, extras) = each(
    (0, Extras {}),
    (100, Extras {}),
    (0, Extras { lean: true }),
    (100, Extras { bonus: true }),
  )
  trials = Person { discount: 1.0, gap }.offered(pairs, 3)

  // With a long time limit, a trial that's left as a lapse costs more.
  simulation = Simulation { ..quick, time_limit: 60_000 }
  fits = fit(trials, simulation, extras)
  expect fits.score(trials, simulation).sum(score => score.gaze - score.no_gaze) > -8.0
}

test "each model is scored with its own settings and delay" {
  gaze = Fit {
    settings: Settings { drift: 0.9, unlooked_drift: 0.2, noise: 1.5 },
    delay: 250,
    warnings: [],
  }

  no_gaze = Fit {
    settings: Settings { drift: 0.5, unlooked_drift: 0.5, noise: 1.8 },
    delay: 200,
    warnings: [],
  }

  trials = Person { discount: 0.3 }.trials(5, 5)
  for index, score in Fits { gaze, no_gaze }.score(trials, quick) {
    alone = [gaze, no_gaze].flat_map(one => {
      likelihood.log_likelihoods(
        trials[index],
        [one.settings],
        [one.delay],
        for_trial(quick, index),
      )
    })

    expect [score.gaze, score.no_gaze] == alone
  }
}

test "recovers a lean, and gives each model its own" {
  set_time_limit(120s)
  person = Person { discount: 0.3, lean: each(0.3, -0.5) }
  fits = fit(person.trials(400, 1), Simulation { ..quick, blocks: 4 }, Extras { lean: true })
  expect fits.gaze.warnings.is_empty() and fits.no_gaze.warnings.is_empty()
  expect fits.gaze.settings.lean.is_near(person.lean, 0.08)
  expect fits.gaze.discount() is some(discount) and discount.is_near(person.discount, 0.15)
  expect fits.no_gaze.settings.lean.is_near(person.lean, 0.15)
  expect fits.no_gaze.settings.lean != fits.gaze.settings.lean
}

test "a lean stops at the end of its range, with a warning" {
  set_time_limit(120s)
  sign = each(1.0, -1.0)
  trials = Person { drift: 0.2, discount: 1.0, noise: 0.8, lean: 0.85 * sign }.trials(100, 1)
  fits = fit(trials, Simulation { ..quick, blocks: 4 }, Extras { lean: true })
  for fitted in [fits.gaze, fits.no_gaze] {
    expect fitted.settings.lean == 0.7 * sign and fitted.warnings.has(:lean_at_limit)
  }
}

test "a lean stays at 0 if it makes no difference" {
  // With a long enough delay, no response comes within these limits, whatever the lean.
  simulation = Simulation { ..quick, time_limit: each(100, 300, 1000), seed: each(1, 2, 3) }
  trials = Person { discount: 0.3 }.trials(6, 1).map(trial => Trial { ..trial, choice: none })
  fits = fit(trials, simulation, Extras { lean: true })
  expect fits.gaze.settings.lean == 0.0 and fits.no_gaze.settings.lean == 0.0
}

test "recovers a bonus, with or without a lean" {
  set_time_limit(120s)
  (bonus, lean) = each((2.0, 0.0), (-1.5, 0.3))
  var rng = random.new(1)
  pairs = List.filled_by(400, _ => {
    Ratings { left: F64(rng.between(-3, 3)), right: F64(rng.between(-3, 3)) }
  })

  // The tolerances are three standard errors. test/recovery.py has tighter ones, for whole studies.
  trials = Person { discount: 0.3, bonus, lean }.offered(pairs, 1)
  fits = fit(trials, Simulation { ..quick, blocks: 4 }, Extras { bonus: true, lean: lean != 0.0 })
  expect fits.gaze.warnings.is_empty()
  expect fits.gaze.settings.bonus().is_near(bonus, 0.5)
  expect fits.gaze.settings.lean.is_near(lean, 0.08)
  expect fits.gaze.discount() is some(discount) and discount.is_near(0.3, 0.4)
  expect fits.no_gaze.settings.bonus() == 0.0
}

test "if every pair has the same sum, the bonus takes all of gaze's effect" {
  pairs = List.filled_by(100, at => {
    left = 3.8 + F64(at % 9) * 0.3
    Ratings { left, right: 10.1 - left }
  })

  // Looking adds 0.35 for each point of the sum. The tolerance is three standard errors.
  trials = people.shifted(Person { discount: 0.3 }.offered(pairs, 1), each(0.0, 999_999_990.7))
  fits = fit(trials, Simulation { ..quick, blocks: 4 }, Extras { bonus: true })
  expect fits.gaze.settings.bonus().is_near(0.35 * 10.1, 1.5)
  for fitted in [fits.gaze, fits.no_gaze] {
    expect fitted.warnings == [:ratings_too_alike] and fitted.discount() is none
    expect fitted.settings.drift == fitted.settings.unlooked_drift
  }
}

test "a bonus stays at 0 if it makes no difference" {
  // Nothing is looked at within the time limit, and nothing is chosen.
  simulation = Simulation { ..quick, time_limit: each(100, 1000, 2000), seed: each(1, 2) }
  trials = Person { discount: 0.3 }.trials(6, 1).map(trial => {
    Trial { ..trial, glances: [Glance { side: :left, start: 2000, end: 4000 }], time: 4000 }
  })

  fits = fit(trials, simulation, Extras { bonus: true, lean: each(false, true) })
  expect fits.gaze.settings.bonus() == 0.0
}

test "no glance has a say in the model without gaze, whatever else is fitted" {
  extras = Extras { bonus: each(false, true), lean: each(false, true) }
  trials = Person { discount: 0.3, bonus: 1.0, lean: 0.2 }.trials(12, 1)
  staring =
    trials.map(trial => Trial { ..trial, glances: [Glance { side: :right, start: 0, end: 100 }] })
  (fits, others) = (fit(trials, quick, extras), fit(staring, quick, extras))
  expect fits.no_gaze == others.no_gaze and fits.gaze != others.gaze
  expect fits.score(trials, quick).map(score => score.no_gaze)
    == fits.score(staring, quick).map(score => score.no_gaze)
}

test "with a bonus, sums that hardly differ don't spoil a fit of looking that starts late" {
  set_time_limit(120s)
  pairs = List.filled_by(150, at => {
    left = F64(1 + at % 7)
    Ratings { left, right: 8.0 - left + F64(at % 5) / 100.0 }
  })

  person = Person { discount: 0.3, first_look: 150 }
  fitted =
    fit(person.offered(pairs, 1), Simulation { ..quick, blocks: 4 }, Extras { bonus: true }).gaze
  expect fitted.warnings.is_empty()
  expect fitted.settings.drift.is_near(person.drift, 0.4)
  expect fitted.settings.noise.is_near(person.noise, 0.2)
  expect fitted.discount() is some(discount) and discount.is_near(0.3, 0.3)
}
