# Reviews

## 2027-01-09, at f34764b

### Bug: the gaze model's fit is far off when a pair's ratings are nearly opposite
**Input.** One liked snack and one that's about as disliked, on a scale from -100 to 100, with 100 ms
before each glance in which neither is looked at. No options. The true drift is 0.008, the noise 0.65
and the delay 350 ms, and gaze has no effect. After `stet build`:

```sh
python3 -B -c "import sys; sys.path[0] = 'test'; import made_up_study as m; m.DRIFT = 0.008
m.ratings = lambda r: (a := r.choice([-1, 1]) * r.randint(20, 95), r.randint(-5, 5) - a)
m.write('tmp/opposite', 6, 200, 1.0)"
awk -F, -v OFS=, 'NR > 1 { $4 += 100 } NR == 1 || $4 < $5' tmp/opposite/glances.csv > tmp/opposite/gaps.csv
tmp/main tmp/opposite/trials.csv tmp/opposite/gaps.csv --out tmp/opposite
```

**The right answer** is a gain near 0, "neither model clearly predicts better", and about the true
noise and delay. The gaze model includes the other, so it can always fit at least as well, and
README.md says that a fit is about as likely as the true settings. The same files with `--fit-bonus`
give a gain of 0.000, and the glances without their gaps give 0.008.

**The program** prints a gain of -0.264 (-0.369 to -0.159) and "the model without gaze predicts
better". All six gaze fits have a drift of 0.023 to 0.040, a discount of -0.10 to 0.35, a noise of
about 1 and a delay of about 500 ms. On its own fitted trials, each is 29 to 61 in log likelihood
*below* the program's no-gaze fit. None of the six has a warning. The report does give its usual one
about ratings below 0, but that's about the sway, and the scale's zero is right here.

It also happens with a true discount of 0.3, with gaps of 40 ms, and with `--fit-lean`. It's worse the
closer the sums are to 0: within 2 of it, fits were up to 430 below the true settings. Pairs drawn
freely from a scale around 0 were fitted well.

### For the owner to decide
README.md or NOTES.md names each of these gaps. "The demo" is README.md's study, whose sway is 20.7.
1. **`--save-used` can destroy the recordings, with exit code 0 and no warning.** In the demo's folder,
   `sway <(grep -v p04 trials.csv) <(grep -v p04 glances.csv) --out . --save-used` leaves no row of
   p04's in either original. So does running there on filtered copies under other names. README.md
   warns of both, but rule 7 in NOTES.md says that its "one exception" is a file that's moved during
   a run, which is replaced too. Should a file be kept if it lacks the `status` column that a saved
   trials.csv always has?
2. **A `--save-used` run that fails can still empty trials.csv.** With a folder called glances.csv in
   `--out`, it exits with 3, saves nothing, and leaves the trials.csv that was there at 0 bytes.
3. **A code of 99 for a missing rating can spoil every fit, with no warning.** With it in a tenth of the
   demo's ratings, the sway is 7.7, the discounts are about -0.9, and the gaze model no longer wins.
   With 999 in the same cells, the sway is 19.2 and everyone gets the warning that NOTES.md describes.
   Should ratings that are far beyond the rest always get one?
4. **Glances that are counted in samples halve the sway, with no warning.** At 500 a second, the demo's
   sway is 10.1 and its gain 0.022. Should a study get a warning if the looking always ends well
   before the response?

### What else was tried, and found no bug
- 3,000 small studies with odd names, cells, separators, line ends and options, against a separate
  model of the listing and the saved files. Each was run again shuffled, and on its saved files.
- Some 750 runs on made-up studies, with each fit scored by a separate likelihood that doesn't
  simulate. They varied the scale, the pairing, speed, gaps, deadlines, bonus and lean. Apart from the
  above, fits fell well short of the truth only in eight studies where one glance all but decides the
  choice at once. All but one of those fits had a warning. In the 150 or so runs where the held-out
  scores were compared too, they agreed.
- The sway with a bonus, a lean and a deadline together, against a separate simulation.
- Files that were empty, cut short, doubled, swapped or UTF-16, a linked `--out`, and a full standard
  output. Four runs at once, 40 times, and 300 kills never mixed two runs' results.
- One participant with 20,000 trials (10 s), 3,000 with 20 each (42 s), and a row for every
  millisecond of looking (1 s).

Write-protected files couldn't be tried, since the review ran as root, which may replace them.

## 2027-01-09, at e23049d
This review looked where the one above didn't. The code is the same, so that one's bug is still open,
and is worse than any of these three. None of them gives a wrong number. Each starts from the demo:

```sh
stet build
python3 -B test/made_up_study.py tmp/demo 4 200 0.3
```

### Bug: a run that's denied access still deletes a write-protected fits.csv
**Input.** Results that were write-protected to keep them, and a second run into their folder. Root
ignores such protection, so as root, put `setpriv --bounding-set=-dac_override` before the last line.

```sh
tmp/main tmp/demo/trials.csv tmp/demo/glances.csv --out tmp/kept
chmod a-w tmp/kept/*
tmp/main tmp/demo/trials.csv tmp/demo/glances.csv --out tmp/kept --seed 2
```

**The right answer** is exit code 3, with both files kept. They're protected, and the run saved nothing.

**The program** exits with 3 and says only `"tmp/kept/listing.csv": access is denied`, but fits.csv is
gone. It's also lost if listing.csv is over a limit on files' size, or is a link that leaves the folder.
If fits.csv alone is write-protected, it's replaced with exit code 0. And a successful run turns a
private fits.csv (mode 600) into one that anyone can read (644), while the other three keep their modes.

### Bug: recordings that are reached through a link are refused if the link is under `--out`
**Input.** A folder for the analysis, with a link to where the recordings are kept.

```sh
mkdir tmp/linked
ln -s ../demo tmp/linked/raw
tmp/main tmp/linked/raw/trials.csv tmp/linked/raw/glances.csv --out tmp/linked
```

**The right answer** is the demo's results. Both files can be read, nothing would overwrite them, and
README.md's own example has its inputs in the `--out` folder. It works with `--out tmp/linked/results`.

**The program** exits with 2, says `access is denied`, and advises editing package.stet. It does the
same if each file is a link of its own.

### Bug: an `--out` that ends in `/.` is refused, after all the fitting
**Input.** `tmp/main tmp/demo/trials.csv tmp/demo/glances.csv --out tmp/demo/.`, as a script's
`"$PWD/$folder"` gives when the folder is `.`.

**The right answer** is the demo's results, as with `--out tmp/demo` or `--out tmp/demo/./`.

**The program** fits everyone, saves and reports nothing, and exits with 3. Its message has "(an invalid
path, such as one with a name that's empty, . or .., or contains a slash)" in place of the path.

### For the owner to decide
README.md names each of these gaps, and the list above is still open too.
1. **Looking at the snack after choosing it is counted as sway.** Take 12 people whom gaze doesn't sway
   (`made_up_study.py DIR 12 200 1.0`), and give the last 200 ms of every trial to the chosen snack.
   Their delay is 250 to 450 ms, so they've all decided by then. The sway goes from -0.1 to 9.9 (5.2 to
   14.5), and "the gaze model predicts better". With 250 ms it's 16.3, with 100 ms it's -0.2, and
   `--fit-bonus --fit-lean` doesn't help. Nine of the 12 get a delay of 100 ms, and a warning
   that says only that it's "at the end of its range". README.md warns of looking while leaning toward
   a snack, but not of this sign of it. Should it, or should the warning say that the sway may be false?
2. **Saved trials can disagree with the listing beside them, with no warning.** After a run on the demo
   with `--save-used`, and one with `--seed 2` but without it, 288 of the 782 rows of trials.csv have
   the wrong `status`. Should the report mention a trials.csv that was left from an earlier run?

### What else was tried, and found no bug
- False findings. In nine designs with 120 people whom gaze doesn't sway, the sway's interval always
  included 0, and the gaze model never won for the group. They had 24 to 200 trials each, and variously
  guesses, a deadline, a favorite side, or 256 simulations. With a discount of 0.3, it always won.
- 888 studies with 19 kinds of ratings, such as yes or no, mostly 0, at the ceiling, long-tailed, two
  scales mixed, a single pair, and reversed. A separate likelihood scored the gaze fits, and the no-gaze
  fits where gaze had no effect. Apart from the bug of opposite ratings, just two of 1,774 people had
  a fit over 8 below the true settings, by about 11. One had a warning, and the other only 18 trials.
- On 51 of those, with `--fit-bonus`, swapping every glance's side changed nothing in the model without
  gaze, and adding 0.1 or -1234.5 to the ratings changed no sway.
- Without AVX-512, under valgrind, the report and both files were the same to the byte.
- A glances file of 4 GB and 33 million rows took 12 s and 5 GB, and gave the same fits as the 1.6 MB
  file that it was made from.
- The options' edges and spellings, odd names for `--out`, standard input, and stray quotes in an unused
  column. A write-protected trials.csv or glances.csv was always kept, as were the results in a
  write-protected folder.
