import ./people { Person }

const quick = Simulation { blocks: 1, time_limit: 5000, seed: 1 }

test "every trial counts once toward a fit, however they're batched" {
  trials = Person { discount: 0.3 }.trials(each(1, trials_at_once, 2 * trials_at_once + 1), 6)
  all = [0.1, 0.4, 0.9].map(unlooked_drift => Settings { drift: 0.9, unlooked_drift, noise: 1.5 })
  for column, best in best_delays(all, trials, quick) {
    var totals = List.filled(delays.size, 0.0)
    for index, trial in trials {
      scores = likelihood.log_likelihoods(trial, [all[column]], delays, for_trial(quick, index))
      for at, score in scores { totals[at] += score }
    }

    expect totals.all(total => total <= best.log_likelihood)
    expect delays.find(best.delay) is some(at) and totals[at] == best.log_likelihood
  }
}
