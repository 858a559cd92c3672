import ./blend { Trial, scale }
import ./cellar { Cellar }

const limits = Thresholds { varietal: 75, vintage: 95, region: 85 }

fn wine(varietal: Str, vintage: Year, region: Str) -> Lot {
  Lot { available: Int.max_value(), varietal: Name(varietal), vintage, region: Name(region) }
}

// Lot A takes the remainder.
fn blend_of(volume: Volume, take shares: List<(Text, Percent)>) -> Blend {
  cellar: Cellar = Map.of_pairs([
    ("A", wine("Merlot", 2023, "Sonoma")),
    ("B", wine("Syrah", 2024, "Napa")),
    ("C", wine("SYRAH", 2024, "sonoma")),
    ("unknown", Lot { available: Int.max_value() }),
  ])
  scale(cellar, Trial { shares: Map.of_pairs(shares), remainder_lot: "A" }, volume)
}

fn outcome(blend: Blend, label_claim: LabelClaim) -> (Bool, Int) {
  verdict = judge(blend, label_claim, limits)
  (verdict.passes, verdict.margin)
}

test "a claim passes exactly at its threshold, and fails a liter below" {
  syrah = LabelClaim.varietal(Name("Syrah"))
  expect outcome(blend_of(10_000, [("A", 25), ("B", 75)]), syrah) == (true, 0)
  expect outcome(blend_of(10_000, [("A", 25.01), ("B", 74.99)]), syrah) == (false, -1)
}

test "each kind of claim has its own threshold, and adds up its lots whatever their case" {
  blend = blend_of(1000, [("A", 10), ("B", 20), ("C", 70)])
  expect outcome(blend, :varietal(Name("syrah"))) == (true, 150)
  expect outcome(blend, :vintage(2024)) == (false, -50)
  expect outcome(blend, :region(Name("Sonoma"))) == (false, -50)
}

test "rounding can fail a claim that the trial's percentages would meet" {
  verdict = judge(blend_of(1001, [("A", 25), ("B", 75)]), :varietal(Name("Syrah")), limits)
  expect (verdict.passes, verdict.matching, verdict.needed) == (false, 750, 751)
}

test "wine of unknown origin counts toward the total, and supports nothing" {
  expect outcome(blend_of(100, [("A", 70), ("unknown", 30)]), :varietal(Name("Merlot")))
    == (false, -5)
}

test "a region doesn't support a varietal of the same name" {
  expect outcome(blend_of(100, [("A", 100)]), :varietal(Name("Sonoma"))) == (false, -75)
}

test "the largest blend is judged exactly" {
  expect outcome(blend_of(Int.max_value(), [("A", 25), ("B", 75)]), :varietal(Name("Syrah")))
    == (false, -1)
}

test "every varietal, vintage and region in the blend is judged once" {
  blend = blend_of(100, [("B", 40), ("unknown", 5), ("C", 50), ("A", 5)])
  expect judge_all(blend, limits).map(verdict => (verdict.label_claim, verdict.margin)) == [
    (:varietal(Name("Syrah")), 15),
    (:varietal(Name("Merlot")), -70),
    (:vintage(2024), -5),
    (:vintage(2023), -90),
    (:region(Name("Napa")), -45),
    (:region(Name("sonoma")), -30),
  ]
}

test "lots that aren't in the blend suggest no claims" {
  expect judge_all(blend_of(100, [("A", 0), ("unknown", 100)]), limits)
      .map(verdict => verdict.label_claim)
    == [:varietal(Name("Merlot")), :vintage(2023), :region(Name("Sonoma"))]
}
