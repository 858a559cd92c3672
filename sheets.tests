fn lots(rows: Str) -> Cellar { read_cellar("lot,liters,varietal,vintage,region\n{rows}") }

fn jurisdictions(rows: Str) -> Map<Text, Thresholds> {
  read_jurisdictions("jurisdiction,varietal,vintage,region\n{rows}")
}

test "lots are read, and a blank or NV means none" {
  expect lots("T1, 500, Merlot, 2023, Napa\nT2,0,,nv, \nT3,7,,,")
      .entry_list()
      .map(entry => (entry.key, entry.value))
    == [
      ("T1", Lot { available: 500, varietal: Name("Merlot"), vintage: 2023, region: Name("Napa") }),
      ("T2", Lot { available: 0 }),
      ("T3", Lot { available: 7 }),
    ]
}

test "a spreadsheet's export is read as it is" {
  cellar = read_cellar(
    "\u{feff}Region;Notes;Lot;Vintage;Varietal;Liters\r\n;\"oak; new\";T1;2022;;40\r\n;;;;;\r\n"
  )
  expect cellar.keys() == ["T1"]
  expect cellar["T1"] == Lot { available: 40, vintage: 2022 }
}

test "a no-break space beside a name doesn't let a lot be listed twice" {
  expect lots("T1,900,,,\nT1\u{a0},5,,,") fails Problem {
    line: 3,
    message: "lot T1 is listed twice",
  }
}

test "a vintage that looks blank is blank" {
  expect lots("T1,5,,{each("\u{a0}", "\u{200b}")},")["T1"] == Lot { available: 5 }
}

test "an empty row is ignored wherever it is, and however many cells it has" {
  header = "lot,liters,varietal,vintage,region"
  empty = each("", "  ", ",,", ",,,,", ", ,,,,,,", "\"\n\",")
  expect read_cellar("{empty}\n{header}\n{empty}\nT1,5,,,\n{empty}").keys() == ["T1"]
}

test "a row of spaces above the header doesn't hide the separator" {
  expect read_cellar(" \nlot|liters|varietal|vintage|region\nT1|5|||").keys() == ["T1"]
}

test "empty rows and line breaks in cells count toward a problem's line" {
  expect read_cellar(
    ",,\nlot,liters,varietal,vintage,region,notes\nT1,5,,,,\"a\r\nb\"\n \nT1,6,,,,"
  ) fails Problem { line: 6, message: "lot T1 is listed twice" }
}

test "a column may be repeated only if it's ignored" {
  header = "lot,liters,varietal,vintage,region"
  expect read_cellar("{header},notes,{each("notes", "Notes")}\nT1,5,,,,oak,new").keys() == ["T1"]
  expect read_cellar("{header},{each("liters", " Liters")}\nT1,5,,,,900") fails csv.ParseError {
    line: 1,
    kind: :duplicate_column,
  }
}

type Quarter = Int where 0 <= it <= 3

const spaces = ["", " ", "\u{a0}", "\u{202f} \u{3000}"]

// How a spreadsheet might have saved a table.
data Layout {
  separator: Quarter,
  is_upper_case: Bool,
  ends_lines_with_cr: Bool,
  other_columns: Quarter,
  padding: [Quarter; 5],  // which of `spaces` go around the cells of each column
  column_ranks: [u8; 8],
  empty_rows: [(u8, Quarter)?; 3],  // where each goes, and how many separators it has
}

fn Layout.write(self, rows: [List<Text>]) -> Text {
  separator = [",", ";", "\t", "|"][@separator]
  var lines = List<Text>()
  for at, row in rows {
    others = List.filled(@other_columns, Text(if at == 0 { "notes" } else { `"a,b;c|d ""e"""` }))
    var cells = List<Text>()
    for column, cell in row {
      space = spaces[@padding[column]]
      cells.push(
        "{space}{if at == 0 and @is_upper_case { cell.upper_ascii() } else { cell }}{space}"
      )
    }

    cells += others
    order = List.filled_by(cells.size, column => column).sorted_by(column => @column_ranks[column])
    lines.push(order.map(column => cells[column]).join(separator))
  }

  for empty_row in @empty_rows {
    if empty_row is some((position, width)) {
      lines.insert(Int(position) % (lines.size + 1), " " + separator.repeat(width))
    }
  }

  lines.join(if @ends_lines_with_cr { "\r\n" } else { "\n" })
}

test "a file's layout makes no difference to what's read" (layout: Layout) {
  expect read_cellar(layout.write([
    ["lot", "liters", "varietal", "vintage", "region"],
    ["T1", "500", "Merlot", "2023", "Napa"],
    ["T2", "7", "", "", ""],
  ]))
    == Map.of_pairs([
      (
        Text("T1"),
        Lot { available: 500, varietal: Name("Merlot"), vintage: 2023, region: Name("Napa") },
      ),
      (Text("T2"), Lot { available: 7 }),
    ])
  expect read_jurisdictions(layout.write([
    ["jurisdiction", "varietal", "vintage", "region"],
    ["North", "75", "95.5", "85"],
  ])) == Map.of_pairs([(Text("North"), Thresholds { varietal: 75, vintage: 95.5, region: 85 })])
}

test "a bad lot is refused, with its line" {
  expect lots("T1,5,,,\n\nT1,6,,,") fails Problem { line: 4, message: "lot T1 is listed twice" }
  expect lots(",5,,,") fails Problem { line: 2, message: "the lot has no name" }
  expect lots("T1,5,,{each("old", "0", "2021/22")},") fails Problem {
    line: 2,
    message: "the vintage must be a year, NV or blank",
  }
}

test "a tank's liters are a whole number that isn't negative" {
  expect lots(
    "T1,{each("", "-1", "1.5", "\"1,200\"", "9223372036854775808")},,,"
  ) fails csv.RecordError { column: "liters", line: 2, .. }
}

test "a missing column or a stray comma is refused" {
  expect read_cellar("lot,liters,varietal,vintage\nT1,5,,") fails csv.RecordError {
    column: "region",
    ..,
  }

  expect lots("T1,5,,") fails csv.ParseError { line: 2, kind: :wrong_cell_count }
  expect lots("T1,1,200,,,") fails csv.ParseError { line: 2, kind: :wrong_cell_count }
}

// A sheet of `columns`, with `lost` renamed and every cell set to 1.
fn sheet_without(lost: Str, columns: [Str], empty_rows: Int, rows: Int) -> Text {
  header = columns.map(name => Text(if name == lost { "other" } else { name })).join(",")
  "\n".repeat(empty_rows) + header + "\n{columns.map(_ => Text("1")).join(",")}".repeat(rows)
}

test "any missing column of lots is reported at the header, however many rows there are" {
  columns = ["lot", "liters", "varietal", "vintage", "region"]
  lost = columns[each(0..5)]
  empty_rows = each(0..3)
  expect read_cellar(sheet_without(lost, columns, empty_rows, each(0..3))) fails csv.RecordError {
    column,
    line,
    ..,
  }
    and column == lost
    and line == empty_rows + 1
}

test "so is any missing column of jurisdictions" {
  columns = ["jurisdiction", "varietal", "vintage", "region"]
  lost = columns[each(0..4)]
  empty_rows = each(0..3)
  expect read_jurisdictions(
    sheet_without(lost, columns, empty_rows, each(0..3))
  ) fails csv.RecordError { column, line, .. }
    and column == lost
    and line == empty_rows + 1
}

test "each jurisdiction has its own thresholds" {
  found = jurisdictions("North,75,95,85\nSouth,66.67,0.01,100")
  expect found.keys() == ["North", "South"]
  expect found.values() == [
    Thresholds { varietal: 75, vintage: 95, region: 85 },
    Thresholds { varietal: 66.67, vintage: 0.01, region: 100 },
  ]
}

test "a threshold that's out of range or too fine is refused, and never rounded" {
  expect jurisdictions("North,75,{each("", "0", "100.01", "66.667")},85") fails csv.RecordError {
    column: "vintage",
    line: 2,
    ..,
  }
}

test "a jurisdiction needs a name of its own" {
  expect jurisdictions("US,1,1,1\nUS,2,2,2") fails Problem {
    line: 3,
    message: "jurisdiction US is listed twice",
  }

  expect jurisdictions(",1,1,1") fails Problem { line: 2, message: "the jurisdiction has no name" }
}
