// Reads the lots and the jurisdictions from CSV. Columns are found by name, and others are ignored.
import csv
import ./cellar { Cellar, Liters, Lot, Name, Year }
import ./label { Threshold, Thresholds }

// A row that's well formed, but can't be used. The readers also fail with csv's own errors.
pub data Problem { line: Int, message: Text }

pub Problem is Shown {
  fn text(self) -> Text { "{@message}, on line {@line}" }
}

data LotRow { lot: Text, liters: Liters, varietal: Text, vintage: Text, region: Text }
LotRow is csv.Csv

data JurisdictionRow {
  jurisdiction: Text,
  varietal: Threshold,
  vintage: Threshold,
  region: Threshold,
}

JurisdictionRow is csv.Csv

pub fn read_cellar(text: Str) -> Cellar {
  var cellar = Map<Text, Lot>()
  each_row<LotRow>(text, (row, line) => {
    if row.lot.is_empty() { fail Problem { line, message: "the lot has no name" } }
    if cellar.has(row.lot) {
      fail Problem { line, message: "lot {row.lot} is listed twice" }
    }

    cellar[row.lot] = Lot {
      available: row.liters,
      varietal: optional_name(row.varietal),
      vintage: read_vintage(row.vintage, line),
      region: optional_name(row.region),
    }
  })

  cellar
}

// Returns each jurisdiction's thresholds, by its name.
pub fn read_jurisdictions(text: Str) -> Map<Text, Thresholds> {
  var jurisdictions = Map<Text, Thresholds>()
  each_row<JurisdictionRow>(text, (row, line) => {
    name = row.jurisdiction
    if name.is_empty() {
      fail Problem { line, message: "the jurisdiction has no name" }
    }

    if jurisdictions.has(name) {
      fail Problem { line, message: "jurisdiction {name} is listed twice" }
    }

    jurisdictions[name] = Thresholds {
      varietal: row.varietal,
      vintage: row.vintage,
      region: row.region,
    }
  })

  jurisdictions
}

// Passes each row to `handle` with its line number, apart from the empty rows that spreadsheets
// leave.
fn each_row<Row: csv.Csv + Owned>(text: Str, handle: fn(Row, Int) fails Problem) {
  var reader = csv.named_reader(text, csv.guess_separator(text))
  reader.rename_columns(name => name.trim().lower_ascii())
  while reader.next() {
    if reader.row.all(cell => cell.is_blank()) { continue }
    handle(reader.decode<Row>(csv.RecordOptions { trim_cells: true }), reader.line)
  }
}

fn optional_name(cell: Str) -> Name? {
  name = Name(cell)
  if name.key.is_empty() { none } else { name }
}

fn read_vintage(cell: Str, line: Int) -> Year? {
  if cell.is_empty() or cell.equals_no_case_ascii("NV") { return none }
  if cell.to_int() is some(number) and Year.of(number) is some(year) { return year }
  fail Problem { line, message: "the vintage must be a year, NV or blank" }
}
