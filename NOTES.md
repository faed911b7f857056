# Notes

## Rules that must always hold
1. Every trial that I recorded is listed exactly once: as fitted, as held out, or as excluded with a reason.
2. The models are compared only on held-out trials, and those trials have no say in the fit, nor in any bonus or lean.
3. A simulated decision that reaches the time limit is counted as undecided, and is never given a choice.
4. No simulated decision is lost or counted twice.
5. Gaze has no effect at all in the model that I compare mine with, whichever options I give.
6. The same recordings and seed give me the same results, in whatever order the rows come.
7. These files are never replaced or removed, so a run that would replace one stops and changes nothing:
   - One of its two inputs. The one exception is a file that's moved onto a result's name during the run.
   - A trials.csv or glances.csv with anything in it, unless that trials.csv counts as saved earlier: its first line is exactly the header that `--save-used` writes.
   - A write-protected file.
8. No trial with less than the least share of looking is fitted or held out, and no other trial is excluded for that reason. Every fit, sway and gain is just what it would be if such a trial were in neither file.
9. With `--fit-bonus`, adding one number to all of a participant's ratings, within their limits, changes nothing but their bonus and the group's. That's exact where the ratings and the number are whole. Otherwise only rounding may make a difference.
10. The files that `--save-used` writes have every fitted and held-out trial exactly once, with its own glances, and nothing of an excluded trial. Running the command on them, with the same settings, excludes nothing, holds out the same trials, and gives the same fits.csv.
11. A stopped or failed run never leaves files that make the next one refuse.
12. On its fitted trials, a gaze fit is never clearly less likely than the fit without gaze, unless there's a warning about very large ratings.

## Other rules
Reading:
- A trial is known by its participant and trial cells, as text, so `1` and `01` are different trials.
- Cells are trimmed of all blanks, such as no-break spaces, and headers and the words in `choice` and `side` may be in any case. The separator may be a comma, a semicolon, a tab or a bar. Files are UTF-8, and decimals have a point.
- A file is refused whole if it lacks or repeats a column that's needed, isn't valid CSV, or has a row with a blank participant or trial or with more or fewer cells than the header. A row that's all blank is skipped, even above the header.
- A rating may be any number within a billion of 0.
- A blank `side` means `neither`.

Excluding, where the first reason that applies is given:
- `no_trial_row`: the trial is only in the glances file.
- `repeated`: it has several rows in the trials file. It's listed once, with the last one's line.
- `bad_rating`, `bad_choice`, `bad_response_time`: that cell is blank or makes no sense.
- `too_fast`: the response took under 100 ms.
- `bad_glance`: a glance's side is unknown, a time is missing, or it ends before it starts.
- `overlapping_glances`: two glances at snacks overlap within the trial.
- `no_glances`: neither snack was looked at before the response.
- `too_little_looking`: the listing points to its row in the trials file.
- `too_few_trials`: it's usable, but its participant falls short of `--min-trials`.

Fitting:
- The number of held-out trials is rounded up. They're drawn by lot from the names and the seed.
- Evidence builds from the moment that the snacks appear, in steps of 10 ms. While neither is looked at, both are discounted.
- The discount is free to come out above 1 or below 0, since one that could only fall below 1 would find some sway even where there is none.
- A trial in which the person ran out of time is kept as undecided, since leaving out slow trials would make everyone seem quicker than they are.
- The time limit is on the response, and so includes the delay. A response just at the limit is too late, whether it's simulated or recorded.
- Both models take 2% of trials to be lapses, and let the delay vary by up to 100 ms either way.
- The noise is fitted between 0.2 and 4, and the delay between 100 and 1,200 ms. A fit gets a warning if it's at one of those ends, or if its search didn't settle.
- A fit gets `lean_at_limit` even if its lean only rounds to an end of its range. The bonus has no limits.
- A bonus stays at 0 unless gaze's whole effect is likelier than none, since asking that of the bonus alone would depend on the scale's zero.
- Ratings whose difference or sum is over six times the median get a finer search of their own, unless they're in only one trial or 2% of them. Its fit is used if it's likelier. But if it's clearly worse for the other trials, as when 999 stands for a missing rating, the earlier fit is kept, with a warning.
- *Clearly* less likely means by 8 or more in log likelihood, as the fit's own simulations measure it.
- With `--fit-bonus`, a sum's size is its distance from the median sum. A sum alone then gets a finer search only if that's over 36 times both the median distance and the median difference.
- No discount is shown if the drift isn't positive, or if the two ratings are always equal or always opposite.
- `--simulations` is rounded up to a multiple of 128, or of 1,024 for the sway. A held-out trial gets 16 times as many.

Reporting:
- With nobody fitted, a bonus or a lean that was asked for has its columns in fits.csv, but no line in the report.
- The fits' own warnings come first, then those about far ratings, in the table's order, then the one about a delay of 100 ms, and last a single one about ratings below 0. Only the fits' own are also in fits.csv. `--fit-bonus` silences the last, and no option silences the others.
- The simulations behind the sway have no lapses, no looks at neither snack, and a fixed delay.
- The sway is simulated on the participant's fitted pairs, with glances as long as their own. For three quarters of the looking, glances at one snack are made half as long again, and those at the other are halved. Each decision begins at a random moment of that looking, so the snack has its share at every moment, including the first.
- A glance that the response cut short is taken to go on as the participant's longer ones did. None counts as longer than their longest, or than the time limit.
- A snack's chance is out of all the simulations, including the undecided ones.
- In the group's means each participant counts once, and the intervals are across participants. With only one, the sway, the bonus and the lean have no interval, and the gain's is across trials.

Saving:
- The `--out` folder is checked before the fitting, and again before anything is saved. So a run can also be refused at its end, with nothing changed.
- A file counts as write-protected if its owner may not write it, even for root, or if the user may not. A symbolic link or a pipe with a result's name stops the run as a folder does.
- A run that's stopped while it saves, or whose disk fills or fails then, may leave fits.csv empty, with no header. With `--save-used`, that goes for trials.csv and glances.csv too. It never leaves an earlier run's beside its own listing.
- A saved rating has the fewest digits that read back exactly, and may have an exponent.
