# Reviews

## 2027-01-09, at f34764b

### Bug: the gaze model's fit is far off when a pair's ratings are nearly opposite
**Input.** One liked snack and one that's about as disliked, on a scale from -100 to 100, with 100 ms
before each glance in which neither is looked at. No options. The true drift is 0.008, the noise 0.65
and the delay 350 ms, and gaze has no effect. After `stet build`:

```sh
python3 -B -c "import sys; sys.path[0] = 'test'; import made_up_study as m; m.DRIFT = 0.008
m.ratings = lambda r: (a := r.choice([-1, 1]) * r.randint(20, 95), r.randint(-5, 5) - a)
m.write('tmp/opposite', 6, 200, 1.0)"
awk -F, -v OFS=, 'NR > 1 { $4 += 100 } NR == 1 || $4 < $5' tmp/opposite/glances.csv > tmp/opposite/gaps.csv
tmp/main tmp/opposite/trials.csv tmp/opposite/gaps.csv --out tmp/opposite
```

**The right answer** is a gain near 0, "neither model clearly predicts better", and about the true
noise and delay. The gaze model includes the other, so it can always fit at least as well, and
README.md says that a fit is about as likely as the true settings. The same files with `--fit-bonus`
give a gain of 0.000, and the glances without their gaps give 0.008.

**The program** prints a gain of -0.264 (-0.369 to -0.159) and "the model without gaze predicts
better". All six gaze fits have a drift of 0.023 to 0.040, a discount of -0.10 to 0.35, a noise of
about 1 and a delay of about 500 ms. On its own fitted trials, each is 29 to 61 in log likelihood
*below* the program's no-gaze fit. None of the six has a warning. The report does give its usual one
about ratings below 0, but that's about the sway, and the scale's zero is right here.

It also happens with a true discount of 0.3, with gaps of 40 ms, and with `--fit-lean`. It's worse the
closer the sums are to 0: within 2 of it, fits were up to 430 below the true settings. Pairs drawn
freely from a scale around 0 were fitted well.

### For the owner to decide
README.md or NOTES.md names each of these gaps. "The demo" is README.md's study, whose sway is 20.7.
1. **`--save-used` can destroy the recordings, with exit code 0 and no warning.** In the demo's folder,
   `sway <(grep -v p04 trials.csv) <(grep -v p04 glances.csv) --out . --save-used` leaves no row of
   p04's in either original. So does running there on filtered copies under other names. README.md
   warns of both, but rule 7 in NOTES.md says that its "one exception" is a file that's moved during
   a run, which is replaced too. Should a file be kept if it lacks the `status` column that a saved
   trials.csv always has?
2. **A `--save-used` run that fails can still empty trials.csv.** With a folder called glances.csv in
   `--out`, it exits with 3, saves nothing, and leaves the trials.csv that was there at 0 bytes.
3. **A code of 99 for a missing rating can spoil every fit, with no warning.** With it in a tenth of the
   demo's ratings, the sway is 7.7, the discounts are about -0.9, and the gaze model no longer wins.
   With 999 in the same cells, the sway is 19.2 and everyone gets the warning that NOTES.md describes.
   Should ratings that are far beyond the rest always get one?
4. **Glances that are counted in samples halve the sway, with no warning.** At 500 a second, the demo's
   sway is 10.1 and its gain 0.022. Should a study get a warning if the looking always ends well
   before the response?

### What else was tried, and found no bug
- 3,000 small studies with odd names, cells, separators, line ends and options, against a separate
  model of the listing and the saved files. Each was run again shuffled, and on its saved files.
- Some 750 runs on made-up studies, with each fit scored by a separate likelihood that doesn't
  simulate. They varied the scale, the pairing, speed, gaps, deadlines, bonus and lean. Apart from the
  above, fits fell well short of the truth only in eight studies where one glance all but decides the
  choice at once. All but one of those fits had a warning. In the 150 or so runs where the held-out
  scores were compared too, they agreed.
- The sway with a bonus, a lean and a deadline together, against a separate simulation.
- Files that were empty, cut short, doubled, swapped or UTF-16, a linked `--out`, and a full standard
  output. Four runs at once, 40 times, and 300 kills never mixed two runs' results.
- One participant with 20,000 trials (10 s), 3,000 with 20 each (42 s), and a row for every
  millisecond of looking (1 s).

Write-protected files couldn't be tried, since the review ran as root, which may replace them.
