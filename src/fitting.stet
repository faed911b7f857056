// Fits one participant's settings by maximum likelihood, with and without an effect of gaze. This
// runs the searches and chooses among their fits. space sizes them, and totals scores their places.
import parallel
import ./likelihood { Delay, Simulation, longest_delay, shortest_delay }
import ./model { Extras, Settings }
import ./search
import ./space { Axes, Place, Space, has_no_gaze, least_noise, most_lean, most_noise }
import ./totals { Best, best_delays, for_trial }
import ./trial { Trial, TrialId }

pub table Warning   | message: Str {
  unsettled         | "the search didn't settle"
  noise_at_limit    | "the noise is at the end of its range"
  delay_at_limit    | "the delay is at the end of its range"
  lean_at_limit     | "the lean is at the end of its range"
  ratings_too_alike | "the ratings can't tell the drift from the discount"
  stray_ratings     | "some very large ratings don't agree with the rest"
}

pub data Fit { settings: Settings, delay: Delay, warnings: List<Warning> }

pub data Fits { gaze: Fit, no_gaze: Fit }

pub spec fn Fits.are_as_asked(self, extras: Extras) -> Bool {
  extras.allow(@gaze.settings) and extras.allow(@no_gaze.settings)
}

pub fn fit(trials: [Trial], simulation: Simulation, extras: Extras = Extras {}) -> Fits {
  require trials.size > 0
  claim result.no_gaze.settings.ignore_gaze()
  claim result.are_as_asked(extras)

  best = search_all_spaces(trials, simulation, extras)
  Fits { gaze: best.gaze_fit(), no_gaze: best.no_gaze.fit }
}

// A trial's log likelihood under each model.
pub data Score { id: TrialId, gaze: F64, no_gaze: F64 }

pub fn Fits.score(self, trials: [Trial], simulation: Simulation) -> List<Score> {
  claim result.size == trials.size and every at, score in result { score.id == trials[at].id }

  both = [@gaze.settings, @no_gaze.settings]
  both_delays = [@gaze.delay, @no_gaze.delay]
  parallel.filled_by(trials.size, index => {
    trial = trials[index]
    found = likelihood.log_likelihoods(trial, both, both_delays, for_trial(simulation, index))

    // The middle two have one model's settings with the other's delay.
    [gaze, _, _, no_gaze] = found else panic("each delay is tried with each of the settings")
    Score { id: trial.id, gaze, no_gaze }
  })
}

// Returns what share of its weight a snack keeps while it isn't looked at. That has no meaning if a
// rating didn't draw the choice to begin with.
pub fn Fit.discount(self) -> F64? {
  if @settings.drift <= 0.0 or @warnings.has(:ratings_too_alike) { return none }
  @settings.unlooked_drift / @settings.drift
}

// A fit, and how likely its own trials are under it.
data Candidate { fit: Fit, log_likelihood: F64 }

data Candidates { gaze: Candidate, no_gaze: Candidate }

spec fn Candidates.are_as_asked(self, extras: Extras) -> Bool {
  extras.allow(@gaze.fit.settings) and extras.allow(@no_gaze.fit.settings)
}

// Chance alone seldom lets a fit beat the true settings by this much log likelihood.
const clearly_likelier = 8.0

// The gaze model includes the other, so it can always take that one's settings.
fn Candidates.gaze_fit(self) -> Fit {
  if not @is_gaze_astray() { return @gaze.fit }

  var fit = copy @no_gaze.fit
  fit.warnings.push_unique(:unsettled)
  fit
}

// Rule 12. A search that ends clearly below the model without gaze went astray, unless a likelier
// fit was set aside on purpose.
fn Candidates.is_gaze_astray(self) -> Bool {
  @no_gaze.log_likelihood - @gaze.log_likelihood >= clearly_likelier
    and not @gaze.fit.warnings.has(:stray_ratings)
}

// Searches the space of the typical trials, and then finer ones for the trials that it leaves out.
fn search_all_spaces(trials: [Trial], simulation: Simulation, extras: Extras) -> Candidates {
  claim result.no_gaze.fit.settings.ignore_gaze() and result.are_as_asked(extras)

  var space = Space.of(trials, simulation.time_limit, extras)
  var best = fit_in(space, trials, simulation)
  while space.finer(trials) is some(finer) {
    // A finer space keeps the extras and the center, so its fits are as asked too.
    invariant space.extras == extras and (extras.bonus or space.center == 0.0)
    invariant best.are_as_asked(extras)

    found = fit_in(finer, trials, simulation)
    covered = trials.filter(trial => space.covers(trial.ratings))
    best.gaze.consider(found.gaze, covered, simulation)
    best.no_gaze.consider(found.no_gaze, covered, simulation)
    space = finer
  }

  best
}

// Changes to a finer space's fit if it's likelier, unless that's at the cost of the trials that
// were already covered. Then the larger ratings are probably codes, such as 999 for a missing one.
fn Candidate.consider(edit self, finer: Candidate, covered: [Trial], simulation: Simulation) {
  claim identical(@fit.settings, old @fit.settings) or identical(@fit.settings, finer.fit.settings)

  if finer.log_likelihood <= @log_likelihood { return }
  bests = best_delays([@fit.settings, finer.fit.settings], covered, simulation)
  if bests[0].log_likelihood - bests[1].log_likelihood < clearly_likelier {
    self = finer
  } else {
    @fit.warnings.push_unique(:stray_ratings)
  }
}

// Returns the best that a search of this space finds for each model.
fn fit_in(space: Space, trials: [Trial], simulation: Simulation) -> Candidates {
  claim result.no_gaze.fit.settings.ignore_gaze()
  claim if space.extras.bonus or space.center == 0.0 { result.are_as_asked(space.extras) }

  // The gaze model includes the other, so it starts from that one's best.
  var fitter = Fitter { space, trials, simulation }
  no_gaze = fitter.climb(space.axes_without_gaze())
  gaze = fitter.climb(space.axes_with_gaze(no_gaze.place, trials))
  Candidates { gaze: fitter.fit_at(gaze), no_gaze: fitter.fit_at(no_gaze) }
}

// Searches one space.
type Fitter {
  space: Space,
  trials: [Trial],
  simulation: Simulation,
  tried: List<(Place, Best)> = [],  // each place that's been scored
}

// Where a search ended.
data Top { place: Place, is_settled: Bool }

fn Fitter.climb(edit self, axes: Axes) -> Top {
  claim identical(@space, old @space)
  claim axes.rating_pull.allows(result.place.rating_pull)
    and axes.gaze_pull.allows(result.place.gaze_pull)
    and axes.log_noise.allows(result.place.log_noise)
    and axes.bonus_pull.allows(result.place.bonus_pull)
    and axes.lean.allows(result.place.lean)

  top = search.climb(space.in_search_order(axes), grid => {
    places = grid.map(space.place_of)
    bests = best_delays(places.map(place => @space.settings(place)), @trials, @simulation)
    for at, place in places { @tried.push((place, bests[at])) }
    bests.map(best => best.log_likelihood)
  })

  Top { place: space.place_of(top.point), is_settled: top.is_settled }
}

fn Fitter.fit_at(self, top: Top) -> Candidate {
  claim if has_no_gaze(top.place) { result.fit.settings.ignore_gaze() }

  Scored { settings, best } = @simplified(@scored_at(top.place))
  warnings = @warnings_for(top, settings, best.delay)
  Candidate {
    fit: Fit { settings, delay: best.delay, warnings },
    log_likelihood: best.log_likelihood,
  }
}

data Scored { settings: Settings, best: Best }

fn Fitter.scored(self, settings: Settings) -> Scored {
  Scored { settings, best: best_delays([settings], @trials, @simulation)[0] }
}

// A search often ends at a place that it has already scored.
fn Fitter.scored_at(self, place: Place) -> Scored {
  settings = @space.settings(place)
  match @tried.first_where(((other, _)) => other == place) {
    some((_, best)) => Scored { settings, best }
    none => @scored(settings)
  }
}

// The search follows a smoothed surface, so it can move an extra that does no good. This puts any
// such extra back at 0.
fn Fitter.simplified(self, take found: Scored) -> Scored {
  if @space.extras.lean {
    @prefer(Settings { ..found.settings, lean: 0.0 }, edit found)
  }

  // The bonus is dropped along with the discount. Where it's 0 by itself depends on the scale's
  // zero.
  if @space.extras.bonus {
    drift = found.settings.unlooked_drift
    @prefer(Settings { ..found.settings, drift, centered_bonus: 0.0 }, edit found)
  }

  found
}

// Changes to the plainer settings, unless they're less likely.
fn Fitter.prefer(self, plainer: Settings, edit found: Scored) {
  other = @scored(plainer)
  if other.best.log_likelihood >= found.best.log_likelihood { found = other }
}

// A search may stop just short of a bound, so a noise within this share of one counts as at it.
const noise_margin = 0.02

// A lean that's this near to a limit is shown as that limit, in the report's two decimals.
const lean_margin = 0.005

fn Fitter.warnings_for(self, top: Top, settings: Settings, delay: Delay) -> List<Warning> {
  var warnings = List<Warning>()
  if not top.is_settled { warnings.push(:unsettled) }
  if not ((1.0 + noise_margin) * least_noise < settings.noise < (1.0 - noise_margin) * most_noise) {
    warnings.push(:noise_at_limit)
  }

  if delay == shortest_delay or delay == longest_delay { warnings.push(:delay_at_limit) }
  if settings.lean.abs() >= most_lean - lean_margin { warnings.push(:lean_at_limit) }
  if @space.has_ratings_too_alike() { warnings.push(:ratings_too_alike) }
  warnings
}
