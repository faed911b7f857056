# Notes

## Open questions
SPEC.md is a short brief. These are the choices that its owner should confirm.

- **Must the snack that isn't looked at count for less?** The fit doesn't force it. A discount that could only fall below 1 would find some sway even where there is none, so it may come out above 1 or below 0.
- **Where is the ratings' zero?** The discount multiplies a rating, so the zero matters, and looking at a snack that's rated below 0 counts against it. Ratings are used as they're given.
- **What is "looking at an option"?** The estimate compares a snack that gets three quarters of the looking with one that gets half.
- **What about a person who ran out of time?** The trial is kept as undecided, since leaving out slow trials would make everyone seem quicker than they are.

## Rules that must always hold
1. Every trial that I recorded is listed exactly once: as fitted, as held out, or as excluded with a reason.
2. The models are compared only on held-out trials, and those trials have no say in the fit.
3. A simulated decision that reaches the time limit is counted as undecided, and is never given a choice.
4. No simulated decision is lost or counted twice.
5. Gaze has no effect at all in the model that I compare mine with.
6. The same recordings and seed give me the same results, in whatever order the rows come.
7. My recordings are never overwritten.
