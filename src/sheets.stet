// Reads the two CSV files into rows. A cell that makes no sense is read as none or as unreadable,
// which costs only its trial. The whole file is refused if it's unclear which trial a row belongs
// to.
import csv
import ./simulator { Side }
import ./trial { Rating, TrialId }

pub type Response = chose(Side) | undecided

pub data TrialRow {
  id: TrialId,
  line: Int,
  left_rating: Rating?,
  right_rating: Rating?,
  response: Response?,
  time: Int?,
}

pub type Look = snack(Side, start: Int, end: Int) | neither | unreadable

pub data GlanceRow { line: Int, look: Look }

// Each trial's rows of the glances file, in the order of first mention.
pub type GlanceRows = Map<TrialId, List<GlanceRow>>

pub type Damage = missing_column(Text) | unnamed_row(line: Int)

Damage is Shown {
  fn text(self) -> Text {
    match self {
      :missing_column(name) => "there's no column called {name}"
      :unnamed_row(line) => "line {line}: the participant or the trial is blank"
    }
  }
}

pub fn read_trials(text: Str) -> List<TrialRow> {
  var rows = List<TrialRow>()
  each_row(text, ["left_rating", "right_rating", "choice", "rt_ms"], (id, line, cells) => {
    rows.push(TrialRow {
      id,
      line,
      left_rating: parse_rating(cells[0]),
      right_rating: parse_rating(cells[1]),
      response: parse_response(cells[2]),
      time: parse_ms(cells[3]),
    })
  })

  rows
}

pub fn read_glances(text: Str) -> GlanceRows {
  var rows = GlanceRows()
  each_row(text, ["side", "start_ms", "end_ms"], (id, line, cells) => {
    row = GlanceRow { line, look: parse_look(cells[0], cells[1], cells[2]) }
    rows.get_or_insert(id, []).push(row)
  })

  rows
}

// Calls `visit` with each row's trial, its line, and its cells in `columns`.
fn each_row(text: Str, columns: [Str], visit: fn(TrialId, Int, [Str])) {
  var reader = csv.named_reader(text, csv.guess_separator(text))
  reader.rename_columns(name => name.trim().lower_ascii())
  participant_at = find_column(reader.names, "participant")
  trial_at = find_column(reader.names, "trial")
  positions = columns.map(name => find_column(reader.names, name))

  while reader.next() {
    if reader.row.all(cell => cell.is_blank()) { continue }  // Spreadsheets leave these at the end.

    id = TrialId {
      participant: reader.row[participant_at].trim(),
      trial: reader.row[trial_at].trim(),
    }

    if id.participant.is_empty() or id.trial.is_empty() { fail Damage.unnamed_row(reader.line) }
    visit(id, reader.line, positions.map(at => reader.row[at].trim()))
  }
}

fn find_column(names: [Text], name: Str) -> Int {
  names.find(name) else fail Damage.missing_column(name)
}

fn parse_rating(cell: Str) -> Rating? { Rating.of(try cell.to_float()) }

// A time is rounded to a whole millisecond. The range is what a float holds exactly.
fn parse_ms(cell: Str) -> Int? { (try cell.to_float()).round().to_int(-(1 << 53), 1 << 53) }

fn parse_response(cell: Str) -> Response? {
  word = cell.lower_ascii()
  if word == "none" { :undecided } else { :chose(try Side.from_name(word)) }
}

fn parse_look(side: Str, start: Str, end: Str) -> Look {
  word = side.lower_ascii()
  if word == "neither" or word == "" { return :neither }
  (some(snack), some(from), some(until)) =
    (Side.from_name(word), parse_ms(start), parse_ms(end)) else return :unreadable
  :snack(snack, from, until)
}
