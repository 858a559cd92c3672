// Generated inputs for the command, and a slow model of what it should print. The model shares no
// code with the program. It searches where the program divides, and it knows which spellings mean
// the same wine from the tables here.

type Hundredths = Int where 1 <= it <= 10_000
type Spelling = Int where 0 <= it <= 3

// A row of a table of spellings. There are few, so that lots often share one. Row 0 is blank.
type Meaning = Int where 0 <= it <= 3
const blank = 0

// Varietals and regions use the same names, so that mixing up the two would show.
const names: List<List<Text>> = [
  ["", " ", "\u{a0}", "\u{200b}"],
  ["Mourvèdre", "MOURVE\u{300}DRE", " mourvèdre ", "Mour\u{ad}vèdre"],
  ["Mourvedre", "MOURVEDRE", "mourvedre", "Mourvedre\u{200b}"],
  ["Petit Verdot", "petit verdot ", "PETIT VERDOT", "Petit \u{a0}Verdot"],
]

const years: List<List<Text>> = [
  ["", "NV", "nv", "Nv"],
  ["2024", " 2024", "2024 ", " 2024 "],
  ["2023", " 2023", "2023 ", " 2023 "],
  ["1999", " 1999", "1999 ", " 1999 "],
]

const kinds = ["varietal", "vintage", "region"]

data Cell { meaning: Meaning, spelling: Spelling }

data SampleLot {
  hundredths: Int where 0 <= it <= 10_000,
  cells: [Cell; 3],          // one for each of `kinds`
  spare: Int where it >= 0,  // what the tank holds beyond its draw
}

// A minimum that's just what the trial gives the first lot's wine leaves the verdict to rounding.
type Minimum = fixed(Hundredths) | as_in_trial

pub data Sample {
  lots: List<SampleLot> where 1 <= it.size <= 5,
  remainder_lot: Size,
  volume: Int where it >= 1,
  jurisdictions: List<[Minimum; 3]> where 1 <= it.size <= 3,
}

// The largest number from 0 to `limit` that fits, given that all smaller ones do too.
fn largest(limit: Int, fits: fn(i128) -> Bool) -> Int {
  var found = 0
  for bit in reverse 0..63 {
    if 1 << bit <= limit - found and fits(found + (1 << bit)) { found += 1 << bit }
  }

  found
}

fn percent(hundredths: Int) -> Text {
  digits = "{hundredths / 100}.{(hundredths % 100).zero_pad(2)}"
  digits.trim_suffix("0").trim_suffix(".0")
}

fn liters(amount: Int) -> Text { "{amount.with_commas()} L" }

fn SampleLot.text(self, kind: Int) -> Text {
  cell = @cells[kind]
  (if kinds[kind] == "vintage" { years } else { names })[cell.meaning][cell.spelling]
}

fn Sample.named_lot(self) -> Int { @remainder_lot % @lots.size }

// Cuts the shares down, or tops up the last, so that they make 100%.
fn Sample.shares(self) -> List<Int> {
  var shares = List<Int>()
  for lot in @lots[..@lots.size - 1] { shares.push(min(lot.hundredths, 10_000 - shares.sum())) }
  shares + [10_000 - shares.sum()]
}

fn Sample.rounded_down(self) -> List<Int> {
  @shares().map(share => largest(@volume, draw => draw * 10_000 <= i128(@volume) * share))
}

fn Sample.remainder(self) -> Int { @volume - @rounded_down().sum() }

pub fn Sample.draws(self) -> List<Int> {
  var draws = @rounded_down()
  draws[@named_lot()] += @remainder()
  draws
}

// Tanks that hold enough.
pub fn Sample.tanks(self) -> List<Int> {
  draws = @draws()
  List.filled_by(@lots.size, at => draws[at] + min(@lots[at].spare, Int.max_value() - draws[at]))
}

// Adds up `amounts` over the lots whose varietal, vintage or region is `meaning`.
fn Sample.matching(self, amounts: [Int], kind: Int, meaning: Meaning) -> Int {
  var total = 0
  for at, lot in @lots {
    if lot.cells[kind].meaning == meaning { total += amounts[at] }
  }

  total
}

fn Sample.minimum(self, jurisdiction: Int, kind: Int) -> Int {
  match @jurisdictions[jurisdiction][kind] {
    :fixed(hundredths) => hundredths
    :as_in_trial => max(@matching(@shares(), kind, @lots[0].cells[kind].meaning), 1)
  }
}

// The file's order isn't the trial's, and it has a lot that the trial doesn't use.
pub fn Sample.lots_csv(self, tanks: [Int]) -> Text {
  var sheet = "lot,liters,varietal,vintage,region\nUnused,9,Gamay,1961,Fleurie\n"
  for at, lot in reverse @lots {
    sheet += "T{at},{tanks[at]},{lot.text(0)},{lot.text(1)},{lot.text(2)}\n"
  }

  sheet
}

pub fn Sample.jurisdictions_csv(self) -> Text {
  var sheet = "jurisdiction,varietal,vintage,region\n"
  for at in 0..@jurisdictions.size {
    sheet += "J{at},{List.filled_by(3, kind => percent(@minimum(at, kind))).join(",")}\n"
  }

  sheet
}

pub fn Sample.arguments(self) -> Text {
  var arguments = "--liters {@volume} --remainder T{@named_lot()}"
  for at, share in @shares() { arguments += " T{at}={percent(share)}" }
  arguments
}

// The lines that the command prints, with one space between columns.
pub fn Sample.answer(self) -> List<Text> {
  shares = @shares()
  tanks = @tanks()
  var lines: List<Text> = ["Lot Trial Draw Left in tank"]
  for at, draw in @draws() {
    var line = "T{at} {percent(shares[at])}% {liters(draw)} {liters(tanks[at] - draw)}"
    if at == @named_lot() and @remainder() > 0 {
      line += " includes the rounding remainder of {liters(@remainder())}"
    }

    lines.push(line)
  }

  lines.push("Total 100% {liters(@volume)}")
  for at in 0..@jurisdictions.size { lines += ["", "Label claims in J{at}"] + @claim_lines(at) }
  lines
}

fn Sample.claim_lines(self, jurisdiction: Int) -> List<Text> {
  draws = @draws()
  var passing = List<Text>(), failing = List<Text>()
  for kind, kind_name in kinds {
    minimum = @minimum(jurisdiction, kind)
    needed = largest(@volume, amount => amount * 10_000 < i128(@volume) * minimum) + 1
    for at, lot in @lots {
      meaning = lot.cells[kind].meaning
      is_repeat = @lots[..at].any(earlier => earlier.cells[kind].meaning == meaning)
      if meaning == blank or is_repeat { continue }

      matching = @matching(draws, kind, meaning)
      share = largest(10_000, part => part * @volume <= i128(matching) * 10_000)
      line = "{kind_name} {lot.text(kind).trim()} {percent(share)}% {percent(minimum)}% "
        + "{liters(matching)} {liters(needed)} "
        + "{if matching > needed { "+" } else { "" }}{liters(matching - needed)}"
      if matching >= needed { passing.push("pass {line}") } else { failing.push("FAIL {line}") }
    }
  }

  if passing.is_empty() and failing.is_empty() {
    return ["None: no lot has a varietal, a vintage or a region."]
  }

  ["Result Claim Share Minimum Matching Needed Margin"] + passing + failing
}

// What the command says about the tanks that hold less than their draws.
pub fn Sample.complaints(self, tanks: [Int]) -> Text {
  var text = ""
  for at, draw in @draws() {
    if tanks[at] < draw {
      text += "blend: lot T{at} has {liters(tanks[at])}, but the blend needs {liters(draw)}\n"
    }
  }

  text
}
