Trials: 96 recorded, 72 fitted, 24 held out, 0 excluded
Used as undecided, with no choice within 4s: 7

participant  drift  discount  bonus   lean  noise  delay ms  sway    gain  better model
ann          0.241      0.12   0.00  -0.04   0.74       420  25.2  -0.158  unclear
bob          0.246      0.25   0.14   0.26   0.67       420  24.0  -0.045  unclear

Sway: 24.6 (95% interval 17.0 to 32.2)
  That's the percentage points added to a snack's chance of being chosen when it
  gets three quarters of the looking, and not half. Of 147,456 simulated
  decisions, 7,179 reached the time limit of 4s and were undecided.

Gain: -0.102 (95% interval -0.819 to 0.615)
  That's the log likelihood that gaze adds for each held-out trial.
  On those trials, neither model clearly predicts better.

Bonus: 0.07 (95% interval -0.84 to 0.98)
Lean: 0.11 (95% interval -1.82 to 2.03)
