// Reads the two CSV files into rows. A cell that makes no sense is read as none or as unreadable,
// which costs only its trial. The whole file is refused if it's unclear which trial a row belongs
// to.
import csv
import ./simulator { Side }
import ./trial { Rating, TrialId }

pub type Response = chose(Side) | undecided

pub data TrialRow {
  id: TrialId,
  line: Int,
  left_rating: Rating?,
  right_rating: Rating?,
  response: Response?,
  time: Int?,
}

pub type Look = snack(Side, start: Int, end: Int) | neither | unreadable

pub data GlanceRow { line: Int, look: Look }

// Each trial's rows of the glances file, in the order of first mention.
pub type GlanceRows = Map<TrialId, List<GlanceRow>>

pub type Damage = missing_column(Text) | unnamed_row(line: Int)

Damage is Shown {
  fn text(self) -> Text {
    match self {
      :missing_column(name) => "there's no column called {name}"
      :unnamed_row(line) => "line {line}: the participant or the trial is blank"
    }
  }
}

// A trial's two cells, as bytes.
pub spec data Name { participant: List<u8>, trial: List<u8> }

pub spec fn name_of(id: TrialId) -> Name {
  Name { participant: id.participant.bytes, trial: id.trial.bytes }
}

// The trial of each row of a file, going by the csv library's own account of its format.
pub spec fn names_in(text: Str, separator: u8) -> List<Name> {
  names_from(csv.table_of(csv.without_bom(text, true), separator))
}

// The header is the first row that isn't blank.
spec fn names_from(rows: [List<List<u8>>]) -> List<Name> {
  header = rows.first() else return []
  if header.all(cell => is_blank(cell)) { return names_from(rows[1..]) }
  names_under(rows[1..], column_of(header, "participant"), column_of(header, "trial"))
}

spec fn column_of(header: [List<u8>], name: [u8]) -> Int {
  header.find_where(cell => trimmed(cell).lower_ascii() == name) else -1
}

spec fn names_under(rows: [List<List<u8>>], participant_at: Int, trial_at: Int) -> List<Name> {
  row = rows.first() else return []
  later = names_under(rows[1..], participant_at, trial_at)
  if row.all(cell => is_blank(cell)) { return later }
  [
    Name {
      participant: trimmed(row.get(participant_at) else []),
      trial: trimmed(row.get(trial_at) else []),
    },
  ] + later
}

spec fn is_blank(cell: [u8]) -> Bool {
  every char in utf8_chars(cell) { is_blank_char(char) }
}

// The cell without the blank characters at its ends.
spec fn trimmed(cell: [u8]) -> [u8] {
  decreases cell.size

  if cell.is_empty() { return cell }
  second = min(utf8_width(cell[0]), cell.size)
  if is_blank(cell[..second]) { return trimmed(cell[second..]) }
  last = cell.find_last_where(byte => byte is not 0x80..=0xbf) else 0
  if is_blank(cell[last..]) { trimmed(cell[..last]) } else { cell }
}

// A trial that has any of these rows has a group, with just as many rows. There are no others.
pub spec fn are_grouped(rows: GlanceRows, names: [Name]) -> Bool {
  (every name in names {
    any id, _ in rows { name_of(id) == name }
  })
    and every id: TrialId {
      rows.has(id) == names.has(name_of(id)) and count_rows(rows, id) == names.count_of(name_of(id))
    }
}

pub fn read_trials(text: Str) -> List<TrialRow> {
  // Each of the file's rows is read once, unless it's all blank.
  claim if succeeds {
    separator_of(text) returns _
      and result.map(row => name_of(row.id)) == names_in(text, separator_of(text))
  }

  var rows = List<TrialRow>()
  var sheet = Sheet(text, ["left_rating", "right_rating", "choice", "rt_ms"])
  while sheet.next() is some(id) {
    invariant sheet.skips_blank_lines()
      and rows.map(row => name_of(row.id)) + sheet.remaining() == names_in(text, separator_of(text))

    rows.push(TrialRow {
      id,
      line: sheet.reader.line,
      left_rating: parse_rating(sheet.cell(0)),
      right_rating: parse_rating(sheet.cell(1)),
      response: parse_response(sheet.cell(2)),
      time: parse_ms(sheet.cell(3)),
    })
  }

  rows
}

pub fn read_glances(text: Str) -> GlanceRows {
  claim if succeeds {
    separator_of(text) returns _ and are_grouped(result, names_in(text, separator_of(text)))
  }

  var rows = GlanceRows(), sheet = Sheet(text, ["side", "start_ms", "end_ms"])
  spec var done = List<Name>()
  while sheet.next() is some(id) {
    invariant sheet.skips_blank_lines()
      and done + sheet.remaining() == names_in(text, separator_of(text))
    invariant are_grouped(rows, done)

    spec done = done + [name_of(id)]
    look = parse_look(sheet.cell(0), sheet.cell(1), sheet.cell(2))
    rows.get_or_insert(id, []).push(GlanceRow { line: sheet.reader.line, look })
  }

  rows
}

spec fn count_rows(rows: GlanceRows, id: TrialId) -> Int {
  if rows.get(id) is some(found) { found.size } else { 0 }
}

// A file that's being read, and where its columns are.
type Sheet {
  reader: csv.Reader,
  participant_at: Int,
  trial_at: Int,
  positions: List<Int>,
  width: Int,
}

spec fn Sheet.skips_blank_lines(self) -> Bool { not @reader.is_exact() }

spec fn Sheet.remaining(self) -> List<Name> {
  names_under(rows_left(@reader), @participant_at, @trial_at)
}

fn Sheet.new(text: Str, columns: [Str]) -> Sheet {
  from text
  claim if succeeds {
    result.skips_blank_lines() and result.remaining() == names_in(text, separator_of(text))
  }

  // A named reader would refuse a blank row of another width, or two unused columns of one name.
  var reader = csv.reader(text, separator_of(text))
  header = read_header(edit reader)
  participant_at = find_column(header, "participant", reader.line)
  trial_at = find_column(header, "trial", reader.line)
  positions = columns.map(name => find_column(header, name, reader.line))
  Sheet { reader, participant_at, trial_at, positions, width: header.size }
}

// Returns the separator that gives the header a participant column, or a guess if none does.
pub fn separator_of(text: Str) -> csv.Separator {
  separators: [csv.Separator; 4] = [',', ';', '\t', '|']
  for separator in separators {
    var reader = csv.reader(text, separator)
    header = read_header(edit reader) catch _ { continue }
    if header.has("participant") { return separator }
  }

  csv.guess_separator(text)
}

// Returns the columns' names, trimmed and in lower case.
fn read_header(edit reader: csv.Reader) -> List<Text> {
  proved require not reader.is_exact()
  claim if succeeds {
    not reader.is_exact()
      and names_from(rows_left(old reader)) == names_under(
        rows_left(reader),
        result.find("participant") else -1,
        result.find("trial") else -1,
      )
  }

  loop {
    invariant not reader.is_exact()
      and names_from(rows_left(reader)) == names_from(rows_left(old reader))

    spec header = rows_left(reader).first() else []
    if not reader.next() { return [] }
    if reader.row.all(cell => cell.is_blank()) { continue }
    names = reader.row.map(name => trim(name).lower_ascii())
    prove header.size == names.size
      and every at, name in names { name.bytes == trimmed(header[at]).lower_ascii() }
    prove (names.find("participant") else -1) == column_of(header, "participant")
    prove (names.find("trial") else -1) == column_of(header, "trial")
    return names
  }
}

spec fn rows_left(reader: csv.Reader) -> List<List<List<u8>>> {
  csv.table_of(reader.remaining(), reader.separator_byte())
}

// Moves on to the next row, and returns its trial.
fn Sheet.next(edit self) -> TrialId? {
  proved require @skips_blank_lines()
  claim if succeeds {
    @skips_blank_lines() and match result {
      some(id) => (old self).remaining() == [name_of(id)] + @remaining()
      none => (old self).remaining().is_empty()
    }
  }

  while @reader.next() {
    invariant @skips_blank_lines() and @remaining() == (old self).remaining()

    // Spreadsheets leave these at the end.
    if @reader.row.all(cell => cell.is_blank()) { continue }

    if @reader.row.size != @width {
      fail csv.ParseError { line: @reader.line, kind: :wrong_cell_count }
    }

    id = TrialId {
      participant: trim(@reader.row[@participant_at]),
      trial: trim(@reader.row[@trial_at]),
    }

    if id.participant.is_empty() or id.trial.is_empty() { fail Damage.unnamed_row(@reader.line) }
    return id
  }

  none
}

// Returns the row's cell in one of the columns that were asked for.
fn Sheet.cell(self, index: Int) -> Str { trim(@reader.row[@positions[index]]) }

// Unlike `Str.trim`, this takes off every blank character, such as a no-break or zero-width space.
fn trim(cell: Str) -> Str {
  claim result.bytes == trimmed(cell.bytes)

  var rest = cell
  while not rest.is_empty() {
    invariant trimmed(rest.bytes) == trimmed(cell.bytes)

    (_, second) = rest.bytes.decode_char(0) else panic("a Str is UTF-8")
    last = rest.bytes.find_last_where(byte => byte is not 0x80..=0xbf) else 0
    if rest[..second].is_blank() {
      rest = rest[second..]
    } else if rest[last..].is_blank() {
      rest = rest[..last]
    } else {
      break
    }
  }

  rest
}

fn find_column(names: [Text], name: Str, line: Size) -> Int {
  if names.count(other => other == name) > 1 {
    fail csv.ParseError { line, kind: :duplicate_column }
  }

  names.find(name) else fail Damage.missing_column(name)
}

fn parse_rating(cell: Str) -> Rating? { Rating.of(try cell.to_float()) }

// A time is rounded to a whole millisecond. The range is what a float holds exactly.
fn parse_ms(cell: Str) -> Int? { (try cell.to_float()).round().to_int(-(1 << 53), 1 << 53) }

fn parse_response(cell: Str) -> Response? {
  word = cell.lower_ascii()
  if word == "none" { :undecided } else { :chose(try Side.from_name(word)) }
}

fn parse_look(side: Str, start: Str, end: Str) -> Look {
  word = side.lower_ascii()
  if word == "neither" or word == "" { return :neither }
  (some(snack), some(from), some(until)) =
    (Side.from_name(word), parse_ms(start), parse_ms(end)) else return :unreadable
  :snack(snack, from, until)
}
