// Words the library's answers for a person.
import blend { Blend, Refusal, Trial }
import cellar { Percentage }
import label { LabelClaim, Verdict }
import printf
import unicode

pub fn draws(blend: Blend, trial: Trial) -> Text {
  var rows: List<List<Text>> = [["Lot", "Trial", "Draw", "Left in tank"]]
  for name, draw in blend.draws {
    share = trial.shares.get(name) else panic("a blend only draws from its trial's lots")
    rows.push([name, percent(share), liters(draw.liters), liters(draw.lot.available - draw.liters)])
    if name == trial.remainder_lot and blend.remainder > 0 {
      rows[rows.size - 1].push("includes the rounding remainder of {liters(blend.remainder)}")
    }
  }

  rows.push(["Total", percent(100), liters(blend.volume)])
  unicode.format_table(rows, [:left, :right, :right, :right])
}

// Lists the claims that pass, and then those that fail.
pub fn claims(jurisdiction: Str, verdicts: [Verdict]) -> Text {
  heading = "Label claims in {printf.replace_control_chars(jurisdiction)}\n"
  if verdicts.is_empty() {
    return heading + "None: no lot has a varietal, a vintage or a region.\n"
  }

  var rows: List<List<Text>> = [
    ["Result", "Claim", "Share", "Minimum", "Matching", "Needed", "Margin"],
  ]
  for verdict in verdicts.sorted_by(verdict => not verdict.passes) {
    rows.push([
      if verdict.passes { "pass" } else { "FAIL" },
      wording(verdict.label_claim),
      percent(verdict.share),
      percent(verdict.threshold),
      liters(verdict.matching),
      liters(verdict.needed),
      if verdict.margin > 0 { "+{liters(verdict.margin)}" } else { liters(verdict.margin) },
    ])
  }

  heading + unicode.format_table(rows, [:left, :left, :right, :right, :right, :right, :right])
}

// Returns a line for each reason why the blend can't be made.
pub fn refusal(refusal: Refusal) -> List<Text> {
  match refusal {
    :wrong_total(hundredths) => [
      "the percentages add up to {hundredths / 100}.{Int(hundredths % 100).zero_pad(2)}, and not to 100",
    ]
    :remainder_lot_not_in_trial(name) => [
      "the remainder lot {name} isn't in the trial; to take just the remainder from it, add {name}=0",
    ]
    :unknown_lot(name) => ["there's no lot named {name}"]
    :not_enough_wine(shortages) => shortages.map(
      short => "lot {short.lot} has {liters(short.available)}, but the blend needs {liters(short.needed)}"
    )
  }
}

fn wording(label_claim: LabelClaim) -> Text {
  match label_claim {
    :varietal(name) => "varietal {name.text}"
    :vintage(year) => "vintage {year}"
    :region(name) => "region {name.text}"
  }
}

fn percent(share: Percentage) -> Text { "{share.text().without_trailing_zeros()}%" }

fn liters(amount: Int) -> Text { "{amount.with_commas()} L" }

test "a percentage is printed exactly, so two that differ never look alike" {
  for hundredths in 0..=10_000 {
    share = Percentage.units(hundredths)
    expect Percentage.read(percent(share).trim_suffix("%")) == share
  }
}
