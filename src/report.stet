// What a run prints for a person to read.
import printf
import unicode { Align }
import ./analysis { Finding, Summary }
import ./likelihood { shortest_delay }
import ./model { Extras }
import ./ratings
import ./screening { Reason }
import ./statistics { Estimate }
import ./study { Study }

pub fn text(recorded: Study, findings: [Finding], time_limit: Duration, extras: Extras) -> Text {
  if findings.is_empty() { return trial_counts(recorded, time_limit) }

  summary = analysis.summarize(findings)
  sections = [
    trial_counts(recorded, time_limit),
    participant_table(findings, extras),
    warnings(recorded, findings, extras),
    conclusions(summary, findings, time_limit),
    extra_means(summary, extras),
  ]
  sections.filter(section => not section.is_empty()).join("\n")
}

fn trial_counts(recorded: Study, time_limit: Duration) -> Text {
  statuses = recorded.statuses.values()
  fitted = statuses.count(status => status is :fitted)
  held_out = statuses.count(status => status is :held_out)
  excluded = statuses.count(status => status is :excluded(_))
  var out =
    "Trials: {statuses.size} recorded, {fitted} fitted, {held_out} held out, {excluded} excluded\n"
  for reason in Reason.all {
    count = statuses.count(status => status is :excluded(why) and why.reason == reason)
    if count > 0 { out.add("  {count} because {reason.message}\n") }
  }

  undecided = recorded.count_undecided(time_limit.ms())
  if undecided > 0 {
    out.add("Used as undecided, with no choice within {time_limit}: {undecided}\n")
  }

  out
}

fn participant_table(findings: [Finding], extras: Extras) -> Text {
  var header: List<Text> = ["participant", "drift", "discount"]
  if extras.bonus { header.push("bonus") }
  if extras.lean { header.push("lean") }
  header.extend(["noise", "delay ms", "sway", "gain", "better model"])

  var rows: List<List<Text>> = [header]
  for finding in findings {
    fit = finding.fits.gaze
    var row: List<Text> = [
      finding.participant,
      printf.format_double(fit.settings.drift, 'g', 3),
      fit.discount().map(discount => discount.to_fixed(2)) else "-",
    ]
    if extras.bonus { row.push(fit.settings.bonus().to_fixed(2)) }
    if extras.lean { row.push(fit.settings.lean.to_fixed(2)) }
    row.extend([
      fit.settings.noise.to_fixed(2),
      "{fit.delay}",
      finding.sway.points().to_fixed(1),
      finding.gain().mean.to_fixed(3),
      analysis.winner(finding.gain()).name.replace("_", " "),
    ])
    rows.push(row)
  }

  var aligns = List.filled(header.size, Align.right)
  (aligns[0], aligns[header.size - 1]) = (:left, :left)
  unicode.format_table(rows, aligns)
}

fn warnings(recorded: Study, findings: [Finding], extras: Extras) -> Text {
  fit_warnings(findings)
    + far_rating_warnings(recorded, findings)
    + shortest_delay_warning(findings)
    + negative_rating_warning(recorded, extras)
}

fn fit_warnings(findings: [Finding]) -> Text {
  var out = ""
  for finding in findings {
    name = printf.replace_control_chars(finding.participant)
    for (model, fit) in [("gaze", finding.fits.gaze), ("no-gaze", finding.fits.no_gaze)] {
      for warning in fit.warnings {
        out.add("Warning: in {name}'s {model} fit, {warning.message}.\n")
      }
    }
  }

  out
}

fn far_rating_warnings(recorded: Study, findings: [Finding]) -> Text {
  var out = ""
  for finding in findings {
    if not ratings.has_far(recorded.used_by(finding.participant)) { continue }
    name = printf.replace_control_chars(finding.participant)
    out.add("Warning: one of {name}'s ratings is far from the rest. Leave missing ratings blank.\n")
  }

  out
}

// A fit explains looks that follow the choice by putting the decision as late as it can.
fn shortest_delay_warning(findings: [Finding]) -> Text {
  if not findings.any(finding => finding.fits.gaze.delay == shortest_delay) { return "" }
  "Warning: a delay of {shortest_delay} ms can mean that looking after the decision was counted as sway.\n"
}

fn negative_rating_warning(recorded: Study, extras: Extras) -> Text {
  if extras.bonus or not ratings.has_negative(recorded.used) { return "" }
  "Warning: ratings below 0 can hide the sway. Try --fit-bonus.\n"
}

fn conclusions(summary: Summary, findings: [Finding], time_limit: Duration) -> Text {
  verdict = match analysis.winner(summary.gain) {
    :gaze => "the gaze model predicts better"
    :no_gaze => "the model without gaze predicts better"
    :unclear => "neither model clearly predicts better"
  }

  experiments = findings.flat_map(finding => [finding.sway.even, finding.sway.favored])
  simulated = experiments.sum(outcomes => outcomes.total()).with_commas()
  undecided = experiments.sum(outcomes => outcomes.undecided).with_commas()
  """
    Sway: {with_interval(summary.sway, 1)}
      That's the percentage points added to a snack's chance of being chosen when it
      gets three quarters of the looking, and not half. Of {simulated} simulated
      decisions, {undecided} reached the time limit of {time_limit} and were undecided.

    Gain: {with_interval(summary.gain, 3)}
      That's the log likelihood that gaze adds for each held-out trial.
      On those trials, {verdict}.

    """
}

fn extra_means(summary: Summary, extras: Extras) -> Text {
  var out = ""
  if extras.bonus { out.add("Bonus: {with_interval(summary.bonus, 2)}\n") }
  if extras.lean { out.add("Lean: {with_interval(summary.lean, 2)}\n") }
  out
}

fn with_interval(estimate: Estimate, places: u8) -> Text {
  mean = estimate.mean.to_fixed(places)
  range = estimate.interval else return mean
  "{mean} (95% interval {range.low.to_fixed(places)} to {range.high.to_fixed(places)})"
}
