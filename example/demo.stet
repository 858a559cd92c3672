// Uses the library without the command: scales one trial, and checks one claim.
import blend { Trial, scale }
import cellar { Cellar, Lot, Name }
import label { Thresholds, judge }

fn main() {
  cellar: Cellar = Map.of_pairs([
    ("T1", Lot { available: 900, varietal: Name("Syrah"), vintage: 2024 }),
    ("T2", Lot { available: 300, varietal: Name("Grenache"), vintage: 2024 }),
  ])
  trial = Trial { shares: Map.of_pairs([("T1", 77.5), ("T2", 22.5)]), remainder_lot: "T1" }

  blend = scale(cellar, trial, 1001)
  for name, draw in blend.draws { Console.print("draw {draw.liters} L from {name}") }

  thresholds = Thresholds { varietal: 75, vintage: 95, region: 85 }
  verdict = judge(blend, :varietal(Name("Syrah")), thresholds)
  Console.print(
    "Syrah {if verdict.passes { "passes" } else { "fails" }}, margin {verdict.margin} L"
  )
}
