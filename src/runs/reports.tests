// What whole runs print about the bonus, the lean and the ratings.
import server/scenarios { write_file }
import /src/main { counts_for, glances, saved_trials, with_recordings }
import ./flat_runs { closing, files_for, flat_report, group_closing, rows_of }

// The bonus and the lean

test "the report ends with the bonus and the lean" with scenarios {
  rows = rows_of("ann", [(7, 4), (3, 5), (8, 1), (2, 4)])
    + rows_of("bob", [(6, 0), (1, 3), (9, 4), (2, 7)])
  with_recordings(() => {
    expect flat_report(rows, "--fit-bonus --fit-lean") == """
      Trials: 8 recorded, 6 fitted, 2 held out, 0 excluded
      Used as undecided, with no choice within 100ms: 8

      participant  drift  discount  bonus  lean  noise  delay ms  sway   gain  better model
      ann              0         -   0.00  0.00   3.16       190   0.0  0.000  unclear
      bob              0         -   0.00  0.00   3.16       190   0.0  0.000  unclear

      {group_closing("49,152")}

      Bonus: 0.00 (95% interval 0.00 to 0.00)
      Lean: 0.00 (95% interval 0.00 to 0.00)

      """
  })
}

test "a bonus alone has its own column and line" with scenarios {
  rows = rows_of("ann", [(2, -1), (-2, 0), (3, -4), (-3, -1)])
  with_recordings(() => {
    expect flat_report(rows, "--fit-bonus") == """
      Trials: 4 recorded, 3 fitted, 1 held out, 0 excluded
      Used as undecided, with no choice within 100ms: 4

      participant  drift  discount  bonus  noise  delay ms  sway   gain  better model
      ann              0         -   0.00   3.16       190   0.0  0.000  unclear

      {closing("24,576")}

      Bonus: 0.00

      """
  })
}

test "with a bonus, pairs of one sum get a warning" with scenarios {
  rows = rows_of("ann", [(7, 3), (4, 6), (8, 2), (1, 9)])
    + rows_of("bob", [(7, 4), (3, 5), (8, 1), (2, 4)])
  with_recordings(() => {
    expect flat_report(rows, "--fit-bonus") == """
      Trials: 8 recorded, 6 fitted, 2 held out, 0 excluded
      Used as undecided, with no choice within 100ms: 8

      participant  drift  discount  bonus  noise  delay ms  sway   gain  better model
      ann              0         -   0.00   3.16       190   0.0  0.000  unclear
      bob              0         -   0.00   3.16       190   0.0  0.000  unclear

      Warning: in ann's gaze fit, the ratings can't tell the drift from the discount.
      Warning: in ann's no-gaze fit, the ratings can't tell the drift from the discount.

      {group_closing("49,152")}

      Bonus: 0.00 (95% interval 0.00 to 0.00)

      """
  })
}

test "a lean alone has its own column and line, and doesn't mind pairs of one sum" with scenarios {
  rows = rows_of("ann", [(7, 3), (4, 6), (8, 2), (1, 9)])
  with_recordings(() => {
    expect flat_report(rows, "--fit-lean") == """
      Trials: 4 recorded, 3 fitted, 1 held out, 0 excluded
      Used as undecided, with no choice within 100ms: 4

      participant  drift  discount  lean  noise  delay ms  sway   gain  better model
      ann              0         -  0.00   3.16       190   0.0  0.000  unclear

      {closing("24,576")}

      Lean: 0.00

      """
  })
}

test "with nobody fitted, the report has no bonus, lean or warning" with scenarios {
  (trial_file, glance_file) = files_for(rows_of("ann", [(2, -1), (-2, 0), (3, -4), (-3, -1)]))
  with_recordings(() => {
    expect counts_for(trial_file, glance_file, each("--fit-lean --fit-bonus", "")) == [
      "Trials: 4 recorded, 0 fitted, 0 held out, 4 excluded",
      "  4 because the participant has too few usable trials",
    ]
  })
}

// Ratings below 0

test "ratings below 0 get one warning" with scenarios {
  rows = rows_of("ann", [(7, 4), (3, 5), (8, -1), (2, 4)])
    + rows_of("bob", [(2, -1), (-2, 0), (3, -4), (-3, -1)])
  with_recordings(() => {
    expect flat_report(rows) == """
      Trials: 8 recorded, 6 fitted, 2 held out, 0 excluded
      Used as undecided, with no choice within 100ms: 8

      participant  drift  discount  noise  delay ms  sway   gain  better model
      ann              0         -   3.16       190   0.0  0.000  unclear
      bob              0         -   3.16       190   0.0  0.000  unclear

      Warning: ratings below 0 can hide the sway. Try --fit-bonus.

      {group_closing("49,152")}

      """
  })
}

test "the warning of ratings below 0 comes after the others" with scenarios {
  rows = rows_of("ann", [(2, -2), (-1, 1), (3, -3), (-4, 4)])
  with_recordings(() => {
    expect flat_report(rows, "--fit-lean") == """
      Trials: 4 recorded, 3 fitted, 1 held out, 0 excluded
      Used as undecided, with no choice within 100ms: 4

      participant  drift  discount  lean  noise  delay ms  sway   gain  better model
      ann              0         -  0.00   3.16       190   0.0  0.000  unclear

      Warning: in ann's gaze fit, the ratings can't tell the drift from the discount.
      Warning: in ann's no-gaze fit, the ratings can't tell the drift from the discount.
      Warning: ratings below 0 can hide the sway. Try --fit-bonus.

      {closing("24,576")}

      Lean: 0.00

      """
  })
}

test "a rating of 0, or one below it in an excluded trial, gets no warning" with scenarios {
  rows = rows_of("ann", [(6, 0), (1, 3), (9, 4), (2, 7)])
  with_recordings(() => {
    expect flat_report(rows, unwatched: "ann,5,-3,2,left,1000") == """
      Trials: 5 recorded, 3 fitted, 1 held out, 1 excluded
        1 because neither snack was looked at before the response
      Used as undecided, with no choice within 100ms: 4

      participant  drift  discount  noise  delay ms  sway   gain  better model
      ann              0         -   3.16       190   0.0  0.000  unclear

      {closing("24,576")}

      """
  })
}

test "one rating below 0 is enough, whether its trial is fitted or held out" with scenarios {
  var pairs = [(7, 4), (3, 5), (8, 1), (2, 4)]
  pairs[each(0..4)] = each((-1, 3), (3, -1))
  with_recordings(() => {
    expect flat_report(rows_of("ann", pairs)).contains("ratings below 0")
  })
}

test "a participant with too few trials causes no warning of ratings below 0" with scenarios {
  rows = rows_of("ann", [(7, 4), (3, 5)]) + rows_of("bob", [(-1, -2)])
  with_recordings(() => { expect not flat_report(rows).contains("below 0") })
}

// Far ratings

test "a code for a missing rating gets a warning, unless its trial is excluded" with scenarios {
  rows = """
    ann,1,7,4,left,1000
    ann,2,3,99,right,1000
    ann,3,99,1,left,1000
    ann,4,2,4,right,1000
    bob,1,6,2,left,1000
    bob,2,1,3,right,1000
    bob,3,9,4,left,1000
    bob,4,2,7,right,1000
    cy,1,-99,4,right,1000
    cy,2,3,5,right,1000
    cy,3,8,1,left,1000
    cy,4,2,4,right,1000
    """
  with_recordings(() => {
    expect flat_report(rows, unwatched: "bob,5,99,2,left,1000") == """
      Trials: 13 recorded, 9 fitted, 3 held out, 1 excluded
        1 because neither snack was looked at before the response
      Used as undecided, with no choice within 100ms: 12

      participant  drift  discount  noise  delay ms  sway   gain  better model
      ann              0         -   3.16       190   0.0  0.000  unclear
      bob              0         -   3.16       190   0.0  0.000  unclear
      cy               0         -   3.16       190   0.0  0.000  unclear

      Warning: one of ann's ratings is far from the rest. Leave missing ratings blank.
      Warning: one of cy's ratings is far from the rest. Leave missing ratings blank.
      Warning: ratings below 0 can hide the sway. Try --fit-bonus.

      {group_closing("73,728")}

      """
  })
}

test "a far rating needs two others, and over three times their span" with scenarios {
  rows = """
    ann,1,1,2,right,1000
    ann,2,3,2,left,1000
    ann,3,9,1,left,1000
    ann,4,1,3,right,1000
    bob,1,1,2,right,1000
    bob,2,3,2,left,1000
    bob,3,9.5,1,left,1000
    bob,4,1,3,right,1000
    cy,1,1,99,right,1000
    cy,2,99,99,left,1000
    cy,3,99,1,left,1000
    cy,4,1,1,left,1000
    cy,5,1,99,right,1000
    cy,6,99,99,left,1000
    dee,1,7,8,right,1000
    dee,2,9,8,left,1000
    dee,3,1,7,right,1000
    dee,4,7,9,right,1000
    eve,1,7,8,right,1000
    eve,2,9,8,left,1000
    eve,3,0.5,7,right,1000
    eve,4,7,9,right,1000
    """
  with_recordings(() => {
    expect flat_report(rows) == """
      Trials: 22 recorded, 16 fitted, 6 held out, 0 excluded
      Used as undecided, with no choice within 100ms: 22

      participant  drift  discount  noise  delay ms  sway   gain  better model
      ann              0         -   3.16       190   0.0  0.000  unclear
      bob              0         -   3.16       190   0.0  0.000  unclear
      cy               0         -   3.16       190   0.0  0.000  unclear
      dee              0         -   3.16       190   0.0  0.000  unclear
      eve              0         -   3.16       190   0.0  0.000  unclear

      Warning: one of bob's ratings is far from the rest. Leave missing ratings blank.
      Warning: one of eve's ratings is far from the rest. Leave missing ratings blank.

      {group_closing("131,072")}

      """
  })
}

test "a far rating gets its warning with any options, on any scale" with scenarios {
  rows = """
    ann,1,1007,1004,left,1000
    ann,2,1003,1005,right,1000
    ann,3,1008,1001,left,1000
    ann,4,1002,1004,right,1000
    bob,1,-3,-6,left,1000
    bob,2,-7,89,right,1000
    bob,3,-2,-9,left,1000
    bob,4,-8,-6,right,1000
    """
  with_recordings(() => {
    write_file("out/trials.csv", saved_trials)
    write_file("out/glances.csv", glances)
    expect flat_report(rows, "--fit-bonus --save-used") == """
      Trials: 8 recorded, 6 fitted, 2 held out, 0 excluded
      Used as undecided, with no choice within 100ms: 8

      participant  drift  discount  bonus  noise  delay ms  sway   gain  better model
      ann              0         -   0.00   3.16       190   0.0  0.000  unclear
      bob              0         -   0.00   3.16       190   0.0  0.000  unclear

      Warning: one of bob's ratings is far from the rest. Leave missing ratings blank.

      {group_closing("49,152")}

      Bonus: 0.00 (95% interval 0.00 to 0.00)

      """
  })
}
