// Fits both models to each participant's fitted trials, and compares them on the held-out ones.
import parallel
import ./fitting { Fits, Score }
import ./likelihood { Simulation }
import ./model { Extras }
import ./statistics { Estimate }
import ./study { Study }
import ./sway { Sway }
import ./trial { TrialId }

pub data Finding { participant: Text, fitted: Size, fits: Fits, scores: List<Score>, sway: Sway }

// A held-out trial is scored once where a fitted one is scored hundreds of times, so it can have
// many more simulations.
const scoring_effort = 16

pub fn analyze(
  recorded: Study,
  simulation: Simulation,
  extras: Extras = Extras {},
) -> List<Finding> {
  // Each participant has one finding. A trial has a score in it just if it's theirs and held out.
  claim result.map(finding => finding.participant) == recorded.participants
  claim every finding in result { finding.scores_held_out(recorded) }

  // No bonus or lean is fitted unless it's asked for, and no lean is out of its range.
  claim every finding in result { finding.fits.are_as_asked(extras) }

  parallel.map(recorded.participants, participant => {
    seed = study.participant_seed(participant, simulation.seed)
    analyze_participant(recorded, participant, Simulation { ..simulation, seed }, extras)
  })
}

spec fn Finding.scores_held_out(self, recorded: Study) -> Bool {
  @scores.all_distinct(score => score.id) and every id: TrialId {
    @scores.any(score => score.id == id)
      == (id.participant == @participant and recorded.statuses.get(id) == :held_out)
  }
}

fn analyze_participant(
  recorded: Study,
  participant: Str,
  simulation: Simulation,
  extras: Extras,
) -> Finding {
  // The fitted trials alone shape the settings and the sway, and the held-out ones alone are
  // scored.
  claim before fitting.fit(trials, _, _) { recorded.are_all(trials, participant, :fitted) }
  claim before sway.estimate(_, trials, _) { recorded.are_all(trials, participant, :fitted) }
  claim before fitting.Fits.score(_, trials, _) { recorded.are_all(trials, participant, :held_out) }

  // The finding holds that fit, the sway of its gaze model, and the scores under its two models.
  claim last fitting.fit returned fits and identical(fits, result.fits)
  claim any sway.estimate(fit, _, _) returned found {
    identical(fit, result.fits.gaze) and found == result.sway
  }

  claim any fitting.Fits.score(fits, _, _) returned scores {
    identical(fits, result.fits) and identical(scores, result.scores)
  }

  claim result.fits.are_as_asked(extras)
  claim result.participant == participant and result.scores_held_out(recorded)

  fitted = recorded.trials(participant, :fitted)
  fits = fitting.fit(fitted, simulation, extras)
  thorough = Simulation { ..simulation, blocks: simulation.blocks * scoring_effort }
  scores = fits.score(recorded.trials(participant, :held_out), thorough)
  Finding {
    participant,
    fitted: fitted.size,
    fits,
    scores,
    sway: sway.estimate(fits.gaze, fitted, simulation),
  }
}

// Returns how much log likelihood the gaze model gains over the other, for each held-out trial.
pub fn Finding.gain(self) -> Estimate {
  statistics.estimate_mean(@scores.map(score => score.gaze - score.no_gaze))
}

// The group's means. Each participant counts once, however many trials they have.
pub data Summary { sway: Estimate, gain: Estimate, bonus: Estimate, lean: Estimate }

pub fn summarize(findings: [Finding]) -> Summary {
  require findings.size > 0

  Summary {
    sway: statistics.estimate_mean(findings.map(finding => finding.sway.points())),
    // Without a group to vary, the interval is over the one participant's trials.
    gain: if findings is [only] {
      only.gain()
    } else {
      statistics.estimate_mean(findings.map(finding => finding.gain().mean))
    },
    bonus: statistics.estimate_mean(findings.map(finding => finding.fits.gaze.settings.bonus())),
    lean: statistics.estimate_mean(findings.map(finding => finding.fits.gaze.settings.lean)),
  }
}

pub type Winner = gaze | no_gaze | unclear

// A model wins only if the gain's whole interval is on its side.
pub fn winner(gain: Estimate) -> Winner {
  range = gain.interval else return :unclear
  if range.low > 0.0 { :gaze } else if range.high < 0.0 { :no_gaze } else { :unclear }
}
