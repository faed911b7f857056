const trial_header = "participant,trial,left_rating,right_rating,choice,rt_ms\n"
const id = TrialId { participant: "ann", trial: "1" }

test "reads trials, whatever the columns' order, case and separator" {
  text = "\u{feff}RT_ms,note,choice, Trial,participant,left_rating,right_rating\r\n"
    + "812.6,\"x\",Left, 1 ,ann,-2.5,7\r\n\r\n,,,,,,\r\n900,,none,2,ann,1,1\r\n"
  rows = read_trials(text.replace(",", each(",", ";", "\t")))
  expect rows.size == 2
  expect rows[0] == TrialRow {
    id,
    line: 2,
    left_rating: -2.5,
    right_rating: 7.0,
    response: :chose(:left),
    time: 813,
  }

  expect (rows[1].line, rows[1].response) == (5, :undecided)
}

test "a cell that makes no sense keeps its row" {
  cell = each("", "NA", "nan", "inf", "1e300", "3 4")
  expect read_trials("{trial_header}ann,1,{cell},{cell},{cell},{cell}\n")
    == [TrialRow { id, line: 2, left_rating: none, right_rating: none, response: none, time: none }]
}

test "a space that can't be seen is trimmed from any cell, and isn't a name" {
  space = each("\u{a0}", "\u{202f}", "\u{3000}", "\u{200b}", "\u{feff}", "\u{b}")
  text = "{trial_header}ann,1,5,2,left,900\n"
  expect read_trials(text.replace(",", "{space},{space} ")) == read_trials(text)
  expect read_trials("{trial_header}{space},1,5,2,left,900\n") fails Damage.unnamed_row(2)

  glances = "participant,trial,side,start_ms,end_ms\nann,1,left,0,300\n"
  expect read_glances(glances.replace(",", "{space},{space} ")) == read_glances(glances)
}

test "blank rows of any length are skipped, and other columns may share a name" {
  text = each(
    "{trial_header}ann,1,5,2,left,900\n  \n",
    "{trial_header}ann,1,5,2,left,900\n,,\n",
    ",,,,,\n{trial_header}ann,1,5,2,left,900\n",
    "note,Note,{trial_header}a,b,ann,1,5,2,left,900\n",
  )
  expect read_trials(text).map(row => (row.id, row.time else 0)) == [(id, 900)]
}

table Separator | text: Str {
  comma         | ","
  semicolon     | ";"
  tab           | "\t"
  bar           | "|"
}

// What a file may hold that isn't read. It's used both as a column's name and for its cells.
table Unused  | text: Str {
  empty       | ""
  space       | " "
  note        | "note"
  capitalized | "Note"
  commas      | "a,b,c,d,e,f,g,h,i"
  bars        | "a|b|c|d|e|f|g|h|i"
}

type Clutter = column(at: u8, Unused) | blank_row(at: u8, width: u8)

test "what isn't read makes no difference" (clutter: List<Clutter>, separator: Separator) {
  plain = "{trial_header}ann,1,5,2,left,900\nann,2,1,,right,800\n"
  var rows = csv.rows(plain, ',')
  for piece in clutter {
    if piece is :column(at, unused) and not unused.text.contains(separator.text) {
      for edit row in rows { row.insert(Int(at) % 7, unused.text) }
    }
  }

  for piece in clutter {
    if piece is :blank_row(at, width) {
      rows.insert(Int(at) % (rows.size + 1), List.filled(Int(width) % 12, " "))
    }
  }

  found = read_trials(rows.map(row => row.join(separator.text)).join("\n"))
  expect found.map(row => TrialRow { ..row, line: 0 })
    == read_trials(plain).map(row => TrialRow { ..row, line: 0 })
}

test "reads glances" {
  rows = read_glances(
    "participant,trial,side,start_ms,end_ms\nann,1,right,-20,300\nann,1,,1,2\nann,1,neither,1,2\nann,1,up,1,2"
  )
  expect rows.keys() == [id]
  expect rows[id][0] == GlanceRow { line: 2, look: :snack(:right, -20, 300) }
  expect rows[id][1..].map(row => row.look) == [:neither, :neither, :unreadable]
}

test "groups each trial's glances, wherever they are in the file" {
  rows = read_glances("participant,trial,side,start_ms,end_ms\nbo,1,,,\nann,1,,,\nbo,1,,,")
  expect rows.map((named, found) => (named.participant, found.map(row => row.line)))
    == [("bo", [2, 4]), ("ann", [3])]
}

test "refuses a file whose rows can't all be told apart" {
  expect read_trials("") fails Damage.missing_column("participant")
  expect read_glances(trial_header) fails Damage.missing_column("side")
  expect read_trials("{trial_header}ann,,1,2,left,500\n") fails Damage.unnamed_row(2)
  expect read_trials("{trial_header}ann,1,2,left,500\n") fails csv.ParseError { line: 2, .. }
  expect read_trials("Trial,{trial_header}") fails csv.ParseError { kind: :duplicate_column, .. }
}
