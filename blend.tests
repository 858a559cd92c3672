fn tanks(volumes: [(Text, Liters)]) -> Cellar {
  Map.of(volumes, ((name, available)) => (name, Lot { available }))
}

fn full_tanks() -> Cellar {
  tanks([("A", Int.max_value()), ("B", Int.max_value()), ("C", Int.max_value())])
}

fn trial_of(take shares: List<(Text, Percent)>, remainder_lot: Str) -> Trial {
  Trial { shares: Map.of_pairs(shares), remainder_lot }
}

fn thirds(remainder_lot: Str) -> Trial {
  trial_of([("A", 33.33), ("B", 33.33), ("C", 33.34)], remainder_lot)
}

fn Blend.liters(self) -> List<Int> { @draws.map((_, draw) => draw.liters) }

test "percentages that come out even leave no remainder" {
  blend = scale(full_tanks(), trial_of([("B", 62.5), ("A", 37.5)], "A"), 1000)
  expect blend.draws.keys() == ["B", "A"]
  expect blend.liters() == [625, 375]
  expect blend.remainder == 0
}

test "the remainder goes to the lot that's named" {
  expect scale(full_tanks(), thirds("A"), 101).liters() == [35, 33, 33]
  expect scale(full_tanks(), thirds("B"), 101).liters() == [33, 35, 33]
  expect scale(full_tanks(), thirds("B"), 101).remainder == 2
}

test "a lot at 0% can take the remainder" {
  expect scale(full_tanks(), trial_of([("A", 50), ("B", 50), ("C", 0)], "C"), 7).liters()
    == [3, 3, 1]
}

test "the smallest and the largest volume" {
  expect scale(full_tanks(), thirds("B"), 1).liters() == [0, 1, 0]
  expect scale(full_tanks(), trial_of([("A", 50), ("B", 50)], "A"), Int.max_value()).liters()
    == [1 << 62, (1 << 62) - 1]
}

test "a tank can be emptied, but the remainder can't overdraw it" {
  cellar = tanks([("A", 33), ("B", 33), ("C", 34)])
  expect scale(cellar, thirds("C"), 100).liters() == [33, 33, 34]
  expect scale(cellar, thirds("A"), 100) fails :not_enough_wine([
    Shortage { lot: "A", needed: 34, available: 33 },
  ])
}

test "every tank that's short is reported" {
  expect scale(tanks([("A", 0), ("B", 50), ("C", 20)]), thirds("C"), 100) fails :not_enough_wine([
    Shortage { lot: "A", needed: 33, available: 0 },
    Shortage { lot: "C", needed: 34, available: 20 },
  ])
}

test "a trial that makes no sense is refused" {
  cellar = full_tanks()
  expect scale(cellar, trial_of([], "A"), 10) fails :wrong_total(0)
  expect scale(cellar, trial_of([("A", 99.99)], "A"), 10) fails :wrong_total(9999)
  expect scale(cellar, trial_of([("A", 100), ("B", 0.01)], "A"), 10) fails :wrong_total(10_001)
  expect scale(cellar, trial_of([("A", 100)], "B"), 10) fails :remainder_lot_not_in_trial("B")
  expect scale(cellar, trial_of([("A", 100), ("X", 0)], "A"), 10) fails :unknown_lot("X")
}

test "a trial with several faults is refused for the first reason" {
  cellar = tanks([("A", 0)])
  expect scale(cellar, trial_of([("A", 50), ("X", 40)], "B"), 10) fails :wrong_total(9000)
  expect scale(cellar, trial_of([("A", 50), ("X", 50)], "B"), 10) fails :remainder_lot_not_in_trial(
    "B"
  )
  expect scale(cellar, trial_of([("A", 50), ("X", 50)], "A"), 10) fails :unknown_lot("X")
}
