// What a run prints for a person to read.
import printf
import unicode { Align }
import ./analysis { Finding }
import ./screening { Reason }
import ./statistics { Estimate }
import ./study { Study }

pub fn text(recorded: Study, findings: [Finding], time_limit: Duration) -> Text {
  if findings.is_empty() { return trial_counts(recorded, time_limit) }

  sections = [
    trial_counts(recorded, time_limit),
    participant_table(findings),
    warnings(findings),
    conclusions(findings, time_limit),
  ]
  sections.filter(section => not section.is_empty()).join("\n")
}

fn trial_counts(recorded: Study, time_limit: Duration) -> Text {
  statuses = recorded.statuses.values()
  fitted = statuses.count(status => status is :fitted)
  held_out = statuses.count(status => status is :held_out)
  excluded = statuses.count(status => status is :excluded(_))
  var out =
    "Trials: {statuses.size} recorded, {fitted} fitted, {held_out} held out, {excluded} excluded\n"
  for reason in Reason.all {
    count = statuses.count(status => status is :excluded(why) and why.reason == reason)
    if count > 0 { out.add("  {count} because {reason.message}\n") }
  }

  undecided = recorded.count_undecided(time_limit.ms())
  if undecided > 0 {
    out.add("Used as undecided, with no choice within {time_limit}: {undecided}\n")
  }

  out
}

fn participant_table(findings: [Finding]) -> Text {
  var rows: List<List<Text>> = [
    ["participant", "drift", "discount", "noise", "delay ms", "sway", "gain", "better model"],
  ]
  for finding in findings {
    fit = finding.fits.gaze
    rows.push([
      finding.participant,
      printf.format_double(fit.settings.drift, 'g', 3),
      fit.discount().map(discount => discount.to_fixed(2)) else "-",
      fit.settings.noise.to_fixed(2),
      "{fit.delay}",
      finding.sway.points().to_fixed(1),
      finding.gain().mean.to_fixed(3),
      analysis.winner(finding.gain()).name.replace("_", " "),
    ])
  }

  unicode.format_table(rows, [Align.left, :right, :right, :right, :right, :right, :right, :left])
}

fn warnings(findings: [Finding]) -> Text {
  var out = ""
  for finding in findings {
    name = printf.replace_control_chars(finding.participant)
    for (model, fit) in [("gaze", finding.fits.gaze), ("no-gaze", finding.fits.no_gaze)] {
      for warning in fit.warnings {
        out.add("Warning: in {name}'s {model} fit, {warning.message}.\n")
      }
    }
  }

  out
}

fn conclusions(findings: [Finding], time_limit: Duration) -> Text {
  summary = analysis.summarize(findings)
  verdict = match analysis.winner(summary.gain) {
    :gaze => "the gaze model predicts better"
    :no_gaze => "the model without gaze predicts better"
    :unclear => "neither model clearly predicts better"
  }

  experiments = findings.flat_map(finding => [finding.sway.even, finding.sway.favored])
  simulated = experiments.sum(outcomes => outcomes.total()).with_commas()
  undecided = experiments.sum(outcomes => outcomes.undecided).with_commas()
  """
    Sway: {with_interval(summary.sway, 1)}
      That's the percentage points added to a snack's chance of being chosen when it
      gets three quarters of the looking, and not half. Of {simulated} simulated
      decisions, {undecided} reached the time limit of {time_limit} and were undecided.

    Gain: {with_interval(summary.gain, 3)}
      That's the log likelihood that gaze adds for each held-out trial.
      On those trials, {verdict}.

    """
}

fn with_interval(estimate: Estimate, places: u8) -> Text {
  mean = estimate.mean.to_fixed(places)
  range = estimate.interval else return mean
  "{mean} (95% interval {range.low.to_fixed(places)} to {range.high.to_fixed(places)})"
}
