// Reads the lots and the jurisdictions from CSV. Columns are found by name, and others are ignored.
pub module

import csv
import unicode
import ./cellar { Cellar, Liters, Lot, Name, Year }
import ./label { Threshold, Thresholds }

// A row that's well formed, but can't be used. The readers also fail with csv's own errors.
pub data Problem { line: Int, message: Text }

pub Problem is Shown {
  fn text(self) -> Text { "{@message}, on line {@line}" }
}

data LotRow { lot: Text, liters: Liters, varietal: Text, vintage: Text, region: Text }
LotRow is csv.Csv

data JurisdictionRow {
  jurisdiction: Text,
  varietal: Threshold,
  vintage: Threshold,
  region: Threshold,
}

JurisdictionRow is csv.Csv

pub fn read_cellar(text: Str) -> Cellar fails Problem | csv.ParseError | csv.RecordError {
  var cellar = Map<Text, Lot>()
  each_row<LotRow>(text, (row, line) => {
    if row.lot.is_blank() { fail Problem { line, message: "the lot has no name" } }
    if cellar.has(row.lot) {
      fail Problem { line, message: "lot {row.lot} is listed twice" }
    }

    cellar[row.lot] = Lot {
      available: row.liters,
      varietal: optional_name(row.varietal),
      vintage: read_vintage(row.vintage, line),
      region: optional_name(row.region),
    }
  })

  cellar
}

// Returns each jurisdiction's thresholds, by its name.
pub fn read_jurisdictions(text: Str) -> Map<Text, Thresholds>
    fails Problem | csv.ParseError | csv.RecordError {
  var jurisdictions = Map<Text, Thresholds>()
  each_row<JurisdictionRow>(text, (row, line) => {
    name = row.jurisdiction
    if name.is_blank() {
      fail Problem { line, message: "the jurisdiction has no name" }
    }

    if jurisdictions.has(name) {
      fail Problem { line, message: "jurisdiction {name} is listed twice" }
    }

    jurisdictions[name] = Thresholds {
      varietal: row.varietal,
      vintage: row.vintage,
      region: row.region,
    }
  })

  jurisdictions
}

// Passes each row that isn't empty to `handle`, with its line number.
fn each_row<Row: csv.Csv + Owned>(text: Str, handle: fn(Row, Int) fails Problem) {
  wanted = csv.column_names<Row>()
  separator = find_separator(text, wanted)
  tidy = tidied(text, separator, wanted)
  var reader = csv.named_reader(tidy, separator)

  // Decoding a row would find this too, but there may be no rows.
  if wanted.first_where(name => not reader.names.has(name)) is some(column) {
    fail csv.RecordError {
      column,
      line: reader.line,
      message: "there's no column with this name",
      hint: "the header needs {wanted.join(", ")}",
    }
  }

  while reader.next() { handle(reader.decode<Row>(), reader.line) }
}

const separators: List<csv.Separator> = [',', ';', '\t', '|']

// Empty rows can mislead a guess, so that's only for a file that's going to be refused.
fn find_separator(text: Str, wanted: [Text]) -> csv.Separator {
  for separator in separators {
    // A quoted cell is malformed if it's read with the wrong separator.
    header = read_header(text, separator) catch _ { continue }
    names = column_names(header, wanted)
    if wanted.all(name => names.has(name)) { return separator }
  }

  csv.guess_separator(text)
}

fn read_header(text: Str, separator: csv.Separator) -> List<Text> {
  var reader = csv.reader(text, separator)
  while reader.next() {
    if not is_empty_row(reader.row) { return reader.row }
  }

  []
}

fn is_empty_row(cells: [Text]) -> Bool { cells.all(cell => cell.is_blank()) }

// Leaves out the empty rows that spreadsheets save, which a named reader would take for the header
// or refuse for their length, trims the cells and tidies the header. Each row stays on its line,
// for the errors.
fn tidied(text: Str, separator: csv.Separator, wanted: [Text]) -> Text {
  var reader = csv.reader(text, separator), writer = csv.Writer.for_programs(separator, :lf)
  var tidy = "", line = 1
  while reader.next() {
    if is_empty_row(reader.row) { continue }
    writer.write_row(
      if tidy.is_empty() { column_names(reader.row, wanted) } else { trimmed(reader.row) }
    )
    written = "\n".repeat(reader.line - line) + writer.take_text()
    tidy += written
    line += written.count("\n")
  }

  tidy
}

// csv's own `trim_cells` leaves no-break spaces, which pasted text often has.
fn trimmed(cells: [Text]) -> List<Text> { cells.map(cell => Text(unicode.trim(cell))) }

// A named reader refuses a name that's repeated, so a repeat that isn't wanted loses its name.
fn column_names(header: [Text], wanted: [Text]) -> List<Text> {
  var seen = Set<Text>()
  trimmed(header).map(cell => {
    name = cell.lower_ascii()
    if seen.add(name) or wanted.has(name) { name } else { "" }
  })
}

fn optional_name(cell: Str) -> Name? {
  name = Name(cell)
  if name.key.is_empty() { none } else { name }
}

fn read_vintage(cell: Str, line: Int) -> Year? {
  if cell.is_blank() or cell.equals_no_case_ascii("NV") { return none }
  if cell.to_int() is some(number) and Year.of(number) is some(year) { return year }
  fail Problem { line, message: "the vintage must be a year, NV or blank" }
}
