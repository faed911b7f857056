Trials: 140 recorded, 105 fitted, 35 held out, 0 excluded

participant  drift  discount  noise  delay ms  sway   gain  better model
cy           0.299      0.63   0.49       100  14.9  0.478  gaze
dee          0.385      0.50   0.67       290  15.0  0.228  unclear
eve          0.029     13.04   0.66       410   0.0  0.057  unclear

Warning: in cy's gaze fit, the delay is at the end of its range.
Warning: in dee's gaze fit, some very large ratings don't agree with the rest.
Warning: in dee's no-gaze fit, some very large ratings don't agree with the rest.
Warning: one of dee's ratings is far from the rest. Leave missing ratings blank.
Warning: a delay of 100 ms can mean that looking after the decision was counted as sway.
Warning: ratings below 0 can hide the sway. Try --fit-bonus.

Sway: 10.0 (95% interval -11.5 to 31.4)
  That's the percentage points added to a snack's chance of being chosen when it
  gets three quarters of the looking, and not half. Of 215,040 simulated
  decisions, 23 reached the time limit of 20s and were undecided.

Gain: 0.254 (95% interval -0.272 to 0.780)
  That's the log likelihood that gaze adds for each held-out trial.
  On those trials, neither model clearly predicts better.
