Trials: 96 recorded, 72 fitted, 24 held out, 0 excluded
Used as undecided, with no choice within 4s: 7

participant  drift  discount  noise  delay ms  sway    gain  better model
ann          0.249      0.30   0.71       390  17.8   0.121  unclear
bob          0.291      0.11   0.69       390  26.3  -0.580  unclear

Sway: 22.1 (95% interval -32.0 to 76.2)
  That's the percentage points added to a snack's chance of being chosen when it
  gets three quarters of the looking, and not half. Of 147,456 simulated
  decisions, 6,458 reached the time limit of 4s and were undecided.

Gain: -0.229 (95% interval -4.684 to 4.225)
  That's the log likelihood that gaze adds for each held-out trial.
  On those trials, neither model clearly predicts better.
