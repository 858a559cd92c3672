// Scales a bench trial to a production blend, in whole liters.
pub module

must be proved
must only panic explicitly

import maps
import ./cellar { Cellar, Liters, Lot, Percent, whole }

pub type Volume = Int where it >= 1

// Each lot's percentage, by the lot's name, and which of those lots takes the rounding remainder.
pub data Trial { shares: Map<Text, Percent>, remainder_lot: Text }

pub data Draw { lot: Lot, liters: Liters }

// Only `scale` makes one. The draws are by lot name, in the trial's order, and the draw from the
// trial's remainder lot includes `remainder`.
pub type Blend {
  pub readonly volume: Volume,
  pub readonly draws: Map<Text, Draw>,
  pub readonly remainder: Liters,
}
  claim maps.sum(@draws, draw => draw.liters) == @volume
  claim every _, draw in @draws { draw.liters <= draw.lot.available }

pub data Shortage { lot: Text, needed: Liters, available: Liters }

// If several of these apply, the first is given.
pub type Refusal =
  | wrong_total(hundredths: i128)  // the percentages don't add up to 100
  | remainder_lot_not_in_trial(Text)
  | unknown_lot(Text)
  | not_enough_wine(List<Shortage>)  // every tank that's short, in the trial's order

spec fn floor_share(share: Percent, volume: Int) -> Int { volume * share.units / 10_000 }

spec fn left_over(shares: Map<Text, Percent>, volume: Int) -> Int {
  volume - shares.values().sum(share => floor_share(share, volume))
}

// What a lot of the trial owes to the blend.
spec fn owed(trial: Trial, volume: Int, name: Text, share: Percent) -> Int {
  floor_share(share, volume)
    + if name == trial.remainder_lot { left_over(trial.shares, volume) } else { 0 }
}

spec fn can_be_made(cellar: Cellar, trial: Trial, volume: Int) -> Bool {
  trial.shares.values().sum(share => share.units) == 10_000
    and trial.shares.has(trial.remainder_lot)
    and every name, share in trial.shares {
      cellar.get(name) is some(lot) and owed(trial, volume, name, share) <= lot.available
    }
}

// There's a draw for each lot of the trial and for no other, of what that lot owes.
spec fn follows_trial(draws: Map<Text, Draw>, cellar: Cellar, trial: Trial, volume: Int) -> Bool {
  (every name, _ in trial.shares { draws.has(name) }) and every name, draw in draws {
    cellar.get(name) == draw.lot
      and trial.shares.get(name) is some(share)
      and draw.liters == owed(trial, volume, name, share)
  }
}

spec fn is_short(cellar: Cellar, trial: Trial, volume: Int, name: Text) -> Bool {
  trial.shares.get(name) is some(share)
    and cellar.get(name) is some(lot)
    and owed(trial, volume, name, share) > lot.available
}

// Every tank that's short is listed once, in the trial's order, with what it owes and what it
// holds.
spec fn lists_short_tanks(
  shortages: [Shortage],
  cellar: Cellar,
  trial: Trial,
  volume: Int,
) -> Bool {
  shortages.map(shortage => shortage.lot)
      == trial.shares.keys().filter(name => is_short(cellar, trial, volume, name))
    and every shortage in shortages {
      trial.shares.get(shortage.lot) is some(share)
        and shortage.needed == owed(trial, volume, shortage.lot, share)
        and cellar.get(shortage.lot)?.available == shortage.available
    }
}

// The refusal is true, and no earlier case of Refusal applies.
spec fn is_first_reason(refusal: Refusal, cellar: Cellar, trial: Trial, volume: Int) -> Bool {
  total = trial.shares.values().sum(share => share.units)
  is_well_formed = total == 10_000 and trial.shares.has(trial.remainder_lot)
  match refusal {
    :wrong_total(hundredths) => hundredths == total and total != 10_000
    :remainder_lot_not_in_trial(name) =>
      total == 10_000 and name == trial.remainder_lot and not trial.shares.has(name)
    :unknown_lot(name) => is_well_formed and trial.shares.has(name) and not cellar.has(name)
    :not_enough_wine(shortages) => is_well_formed
      and (every name, _ in trial.shares { cellar.has(name) })
      and lists_short_tanks(shortages, cellar, trial, volume)
  }
}

// Works out how much to draw from each lot to make `volume` liters of the trial.
pub fn scale(cellar: Cellar, trial: Trial, volume: Volume) -> Blend fails Refusal {
  claim never panics
  claim succeeds == can_be_made(cellar, trial, volume)
  claim if fails refusal { is_first_reason(refusal, cellar, trial, volume) }
  claim if succeeds { result.volume == volume }
  claim if succeeds { result.remainder == left_over(trial.shares, volume) }
  claim if succeeds { follows_trial(result.draws, cellar, trial, volume) }
  claim if succeeds { result.draws.keys() == trial.shares.keys() }

  // Rounding never moves as much as a liter for each lot.
  claim if succeeds { result.remainder < trial.shares.size }

  total = maps.sum(trial.shares, share => share.units)
  if total != whole { fail :wrong_total(total) }
  if not trial.shares.has(trial.remainder_lot) {
    fail :remainder_lot_not_in_trial(trial.remainder_lot)
  }

  remainder = rounding_remainder(trial.shares, volume)
  draws = plan_draws(cellar, trial, volume, remainder)
  shortages = find_shortages(draws)
  if not shortages.is_empty() { fail :not_enough_wine(shortages) }
  Blend { volume, draws, remainder }
}

// The draws depend on the trial and the volume alone. The order in which the trial lists its lots
// makes no difference, and nor does anything in the cellar.
pub proof fn draws_are_repeatable(
  cellar: Cellar,
  trial: Trial,
  other_cellar: Cellar,
  same_trial: Trial,
  volume: Volume,
) {
  require trial == same_trial
  require can_be_made(cellar, trial, volume), can_be_made(other_cellar, same_trial, volume)

  spec first = scale(cellar, trial, volume)
  spec second = scale(other_cellar, same_trial, volume)
  claim every name: Text {
    first.draws.get(name)?.liters == second.draws.get(name)?.liters
  }

  permutation_of_equal_maps(trial.shares, same_trial.shares)
  permutation_sum(
    trial.shares.values(),
    same_trial.shares.values(),
    share => floor_share(share, volume),
  )
  prove left_over(trial.shares, volume) == left_over(same_trial.shares, volume)
  prove every name: Text { trial.shares.get(name) == same_trial.shares.get(name) }
  prove follows_trial(first.draws, cellar, trial, volume)
  prove follows_trial(second.draws, other_cellar, same_trial, volume)
  prove every name: Text { first.draws.has(name) == second.draws.has(name) }
}

// The draws that the trial calls for, whether or not the tanks hold that much.
fn plan_draws(cellar: Cellar, trial: Trial, volume: Volume, remainder: Liters) -> Map<Text, Draw>
    fails Refusal {
  proved require trial.shares.has(trial.remainder_lot), remainder == left_over(trial.shares, volume)
  proved require every _, share in trial.shares { floor_share(share, volume) + remainder <= volume }
  claim succeeds == every name, _ in trial.shares { cellar.has(name) }
  claim if fails refusal {
    refusal is :unknown_lot(name) and trial.shares.has(name) and not cellar.has(name)
  }

  claim if succeeds { follows_trial(result, cellar, trial, volume) }
  claim if succeeds { result.keys() == trial.shares.keys() }
  claim if succeeds { maps.sum(result, draw => draw.liters) == volume }

  var draws = Map<Text, Draw>()
  for name, share in trial.shares {
    invariant draws.keys() + _rest.keys() == trial.shares.keys()
    invariant maps.sum(draws, draw => draw.liters)
        + _rest.entry_list().sum(entry => floor_share(entry.value, volume))
        + (if _rest.has(trial.remainder_lot) { remainder } else { 0 })
      == volume

    lot = cellar.get(name) else fail :unknown_lot(name)
    extra = if name == trial.remainder_lot { remainder } else { 0 }
    draws[name] = Draw { lot, liters: rounded_down(share, volume) + extra }
  }

  draws
}

fn find_shortages(draws: Map<Text, Draw>) -> List<Shortage> {
  claim result.is_empty() == every _, draw in draws { draw.liters <= draw.lot.available }
  claim result.map(shortage => shortage.lot) == draws.keys()
    .filter(name => draws.get(name) is some(draw) and draw.liters > draw.lot.available)
  claim every shortage in result {
    draws.get(shortage.lot) is some(draw)
      and shortage.needed == draw.liters
      and shortage.available == draw.lot.available
  }

  var shortages = List<Shortage>()
  for name, draw in draws {
    if draw.liters > draw.lot.available {
      shortages.push(Shortage { lot: name, needed: draw.liters, available: draw.lot.available })
    }
  }

  shortages
}

fn rounded_down(share: Percent, volume: Volume) -> Liters {
  claim result == floor_share(share, volume)

  Int(i128(volume) * share.units / whole)
}

// The liters that are left over when every share is rounded down.
fn rounding_remainder(shares: Map<Text, Percent>, volume: Volume) -> Liters {
  proved require maps.sum(shares, share => share.units) == whole
  claim result == left_over(shares, volume)
  claim result < shares.size
  claim every _, share in shares { floor_share(share, volume) + result <= volume }

  proof floors_fall_just_short(shares.values(), volume)
  Int(volume - maps.sum(shares, share => rounded_down(share, volume)))
}

// Rounding down loses less than a liter from each share, and never adds any.
proof fn floors_fall_just_short(shares: [Percent], volume: Int) {
  require volume >= 0

  spec lost = volume * shares.sum(share => share.units)
    - 10_000 * shares.sum(share => floor_share(share, volume))
  claim 0 <= lost <= 9_999 * shares.size

  if not shares.is_empty() { floors_fall_just_short(shares[..shares.size - 1], volume) }
}
