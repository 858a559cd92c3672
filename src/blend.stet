// Scales a bench trial to a production blend, in whole liters.
import maps
import ./cellar { Cellar, Liters, Lot, Percent, whole }

pub type Volume = Int where it >= 1

// Each lot's percentage, by the lot's name, and which of those lots takes the rounding remainder.
pub data Trial { shares: Map<Text, Percent>, remainder_lot: Text }

pub data Draw { lot: Lot, liters: Liters }

// Only `scale` makes one. The draws are by lot name, in the trial's order, and the draw from the
// trial's remainder lot includes `remainder`.
pub type Blend {
  pub readonly volume: Volume,
  pub readonly draws: Map<Text, Draw>,
  pub readonly remainder: Liters,
}

pub data Shortage { lot: Text, needed: Liters, available: Liters }

pub type Refusal =
  | wrong_total(hundredths: i128)  // the percentages don't add up to 100
  | remainder_lot_not_in_trial(Text)
  | unknown_lot(Text)
  | not_enough_wine(List<Shortage>)  // every tank that's short, in the trial's order

// Works out how much to draw from each lot to make `volume` liters of the trial.
pub fn scale(cellar: Cellar, trial: Trial, volume: Volume) -> Blend fails Refusal {
  total = maps.sum(trial.shares, share => share.units)
  if total != whole { fail :wrong_total(total) }
  if not trial.shares.has(trial.remainder_lot) {
    fail :remainder_lot_not_in_trial(trial.remainder_lot)
  }

  remainder = rounding_remainder(trial.shares, volume)
  var draws = Map<Text, Draw>()
  for name, share in trial.shares {
    lot = cellar.get(name) else fail :unknown_lot(name)
    extra = if name == trial.remainder_lot { remainder } else { 0 }
    draws[name] = Draw { lot, liters: rounded_down(share, volume) + extra }
  }

  shortages = draws.filter_map((name, draw) => shortage(name, draw))
  if not shortages.is_empty() { fail :not_enough_wine(shortages) }
  Blend { volume, draws, remainder }
}

fn rounded_down(share: Percent, volume: Volume) -> Liters {
  Int(i128(volume) * share.units / whole)
}

// The liters that are left over when every share is rounded down.
fn rounding_remainder(shares: Map<Text, Percent>, volume: Volume) -> Liters {
  Int(volume - maps.sum(shares, share => rounded_down(share, volume)))
}

fn shortage(name: Str, draw: Draw) -> Shortage? {
  if draw.liters <= draw.lot.available { return none }
  Shortage { lot: name, needed: draw.liters, available: draw.lot.available }
}
