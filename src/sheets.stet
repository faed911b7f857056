// Reads the two CSV files into rows. A cell that makes no sense is read as none, which costs only
// its trial. The whole file is refused if it's unclear which trial a row belongs to.
import csv
import ./simulator { Side }
import ./trial { Rating, TrialId }

pub type Response = chose(Side) | undecided

pub data TrialRow {
  id: TrialId,
  line: Int,
  left_rating: Rating?,
  right_rating: Rating?,
  response: Response?,
  time: Int?,
}

pub type Place = snack(Side) | neither

pub data GlanceRow { id: TrialId, line: Int, place: Place?, start: Int?, end: Int? }

pub type Damage = missing_column(Text) | unnamed_row(line: Int)

Damage is Shown {
  fn text(self) -> Text {
    match self {
      :missing_column(name) => "there's no column called {name}"
      :unnamed_row(line) => "line {line}: the participant or the trial is blank"
    }
  }
}

pub fn read_trials(text: Str) -> List<TrialRow> {
  read_rows(text, ["left_rating", "right_rating", "choice", "rt_ms"], (id, line, cells) => {
    TrialRow {
      id,
      line,
      left_rating: parse_rating(cells[0]),
      right_rating: parse_rating(cells[1]),
      response: parse_response(cells[2]),
      time: parse_ms(cells[3]),
    }
  })
}

pub fn read_glances(text: Str) -> List<GlanceRow> {
  read_rows(text, ["side", "start_ms", "end_ms"], (id, line, cells) => {
    GlanceRow {
      id,
      line,
      place: parse_place(cells[0]),
      start: parse_ms(cells[1]),
      end: parse_ms(cells[2]),
    }
  })
}

// Calls `make` with each row's trial, its line, and its cells in `columns`.
fn read_rows<Row: Owned>(
  text: Str,
  columns: [Str],
  make: fn(TrialId, Int, [Str]) -> Row,
) -> List<Row> {
  var reader = csv.named_reader(text, csv.guess_separator(text))
  reader.rename_columns(name => name.trim().lower_ascii())
  participant_at = find_column(reader.names, "participant")
  trial_at = find_column(reader.names, "trial")
  positions = columns.map(name => find_column(reader.names, name))

  var rows = List<Row>()
  while reader.next() {
    if reader.row.all(cell => cell.is_blank()) { continue }  // Spreadsheets leave these at the end.

    id = TrialId {
      participant: reader.row[participant_at].trim(),
      trial: reader.row[trial_at].trim(),
    }

    if id.participant.is_empty() or id.trial.is_empty() { fail Damage.unnamed_row(reader.line) }
    rows.push(make(id, reader.line, positions.map(at => reader.row[at].trim())))
  }

  rows
}

fn find_column(names: [Text], name: Str) -> Int {
  names.find(name) else fail Damage.missing_column(name)
}

fn parse_rating(cell: Str) -> Rating? { Rating.of(try cell.to_float()) }

// A time is rounded to a whole millisecond. The range is what a float holds exactly.
fn parse_ms(cell: Str) -> Int? { (try cell.to_float()).round().to_int(-(1 << 53), 1 << 53) }

fn parse_response(cell: Str) -> Response? {
  word = cell.lower_ascii()
  if word == "none" { :undecided } else { :chose(try Side.from_name(word)) }
}

fn parse_place(cell: Str) -> Place? {
  word = cell.lower_ascii()
  if word == "neither" or word == "" { :neither } else { :snack(try Side.from_name(word)) }
}
