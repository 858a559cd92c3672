// Checks what the label of a blend may claim.
pub module

must be proved
must only panic explicitly

import maps
import ./blend { Blend, Volume }
import ./cellar { Liters, Lot, Name, Percent, Percentage, Year, whole }

// Zero is ruled out, since it would let a label name a wine that isn't in the bottle.
pub type Threshold = Percentage where 0 < it <= 100

// One jurisdiction's minimum share of matching wine, for each kind of claim.
pub data Thresholds { varietal: Threshold, vintage: Threshold, region: Threshold }

pub type LabelClaim = varietal(Name) | vintage(Year) | region(Name)

pub data Verdict {
  label_claim: LabelClaim,
  passes: Bool,
  threshold: Threshold,
  matching: Liters,  // the wine in the blend that supports the claim
  share: Percent,    // that wine's part of the blend, rounded down
  needed: Liters,    // the fewest whole liters that meet the threshold
  margin: Int,       // the liters to spare, which is negative if the claim fails
}

spec fn is_described_by(lot: Lot, label_claim: LabelClaim) -> Bool {
  match label_claim {
    :varietal(name) => lot.varietal is some(own) and own.key == name.key
    :vintage(year) => lot.vintage is some(own) and own == year
    :region(name) => lot.region is some(own) and own.key == name.key
  }
}

spec fn described_liters(blend: Blend, label_claim: LabelClaim) -> Int {
  blend.draws.values()
    .sum(draw => if is_described_by(draw.lot, label_claim) { draw.liters } else { 0 })
}

// Whether two claims differ at most in how they're spelled.
spec fn is_same_claim(a: LabelClaim, b: LabelClaim) -> Bool {
  match a {
    :varietal(name) => b is :varietal(other) and other.key == name.key
    :vintage(year) => b is :vintage(other) and other == year
    :region(name) => b is :region(other) and other.key == name.key
  }
}

spec fn is_in_blend(blend: Blend, label_claim: LabelClaim) -> Bool {
  any _, draw in blend.draws { is_described_by(draw.lot, label_claim) }
}

spec fn has_no_repeats(claims: [LabelClaim]) -> Bool {
  every later in 0..claims.size {
    every earlier in 0..later { not is_same_claim(claims[earlier], claims[later]) }
  }
}

// Each varietal, vintage and region of the blend's lots is listed once, and nothing else is.
spec fn lists_each_once(claims: [LabelClaim], blend: Blend) -> Bool {
  has_no_repeats(claims)
    and (every listed in claims { is_in_blend(blend, listed) })
    and every possible: LabelClaim {
      if is_in_blend(blend, possible) {
        any listed in claims { is_same_claim(listed, possible) }
      }
    }
}

spec fn reaches(liters: Int, volume: Int, threshold: Threshold) -> Bool {
  liters * 10_000 >= volume * threshold.units
}

// Judges one claim by the liters that are really drawn, and not by the trial's percentages.
pub fn judge(blend: Blend, label_claim: LabelClaim, thresholds: Thresholds) -> Verdict {
  claim never panics
  claim result.label_claim == label_claim
  claim result.threshold == match label_claim {
    :varietal(_) => thresholds.varietal
    :vintage(_) => thresholds.vintage
    :region(_) => thresholds.region
  }

  claim result.matching == described_liters(blend, label_claim)
  claim result.passes == reaches(result.matching, blend.volume, result.threshold)
  claim reaches(result.needed, blend.volume, result.threshold)
  claim not reaches(result.needed - 1, blend.volume, result.threshold)
  claim result.margin == result.matching - result.needed
  claim result.share.units == result.matching * 10_000 / blend.volume

  // Neither the margin nor the share ever contradicts the verdict, and a label never names a wine
  // that isn't there.
  claim result.passes == (result.margin >= 0)
  claim result.passes == (result.share >= result.threshold)
  claim if result.passes { result.matching > 0 }

  threshold = thresholds.for_claim(label_claim)
  matching = matching_liters(blend, label_claim)
  share = share_of(matching, blend.volume)
  needed = liters_needed(blend.volume, threshold)
  passes = meets(matching, blend.volume, threshold)
  Verdict { label_claim, passes, threshold, matching, share, needed, margin: matching - needed }
}

// Judges each varietal, then each vintage, then each region that the blend's lots have. Each comes
// once, spelled as its first lot spells it.
pub fn judge_all(blend: Blend, thresholds: Thresholds) -> List<Verdict> {
  claim never panics
  claim every verdict in result { verdict == judge(blend, verdict.label_claim, thresholds) }
  claim lists_each_once(result.map(verdict => verdict.label_claim), blend)

  claims_in(blend).map(label_claim => judge(blend, label_claim, thresholds))
}

fn claims_in(blend: Blend) -> List<LabelClaim> {
  claim lists_each_once(result, blend)

  var varietals = Map<Text, Name>(), vintages = Set<Year>(), regions = Map<Text, Name>()
  for _, draw in blend.draws {
    invariant every key, name in varietals {
      name.key == key and is_in_blend(blend, :varietal(name))
    }

    invariant every year in vintages { is_in_blend(blend, :vintage(year)) }
    invariant every key, name in regions { name.key == key and is_in_blend(blend, :region(name)) }
    invariant every lot_name, done in blend.draws {
      if not _rest.has(lot_name) {
        (if done.lot.varietal is some(name) { varietals.has(name.key) })
          and (if done.lot.vintage is some(year) { vintages.has(year) })
          and (if done.lot.region is some(name) { regions.has(name.key) })
      }
    }

    if draw.lot.varietal is some(name) { _ = varietals.get_or_insert(name.key, name) }
    if draw.lot.vintage is some(year) { vintages.add(year) }
    if draw.lot.region is some(name) { _ = regions.get_or_insert(name.key, name) }
  }

  varietals.map((_, name) => LabelClaim.varietal(name))
    + vintages.map(year => LabelClaim.vintage(year))
    + regions.map((_, name) => LabelClaim.region(name))
}

fn Thresholds.for_claim(self, label_claim: LabelClaim) -> Threshold {
  match label_claim {
    :varietal(_) => @varietal
    :vintage(_) => @vintage
    :region(_) => @region
  }
}

fn supports(lot: Lot, label_claim: LabelClaim) -> Bool {
  match label_claim {
    :varietal(name) => lot.varietal?.key == name.key
    :vintage(year) => lot.vintage == year
    :region(name) => lot.region?.key == name.key
  }
}

fn matching_liters(blend: Blend, label_claim: LabelClaim) -> Liters {
  claim result == described_liters(blend, label_claim)
  claim result <= blend.volume

  Int(maps.sum(blend.draws, draw => if supports(draw.lot, label_claim) { draw.liters } else { 0 }))
}

// Compares by multiplying, so that no rounding can tip a verdict.
fn meets(matching: Liters, volume: Volume, threshold: Threshold) -> Bool {
  i128(matching) * whole >= i128(volume) * threshold.units
}

// Rounds down, so that a claim that fails never seems to reach its minimum.
fn share_of(matching: Liters, volume: Volume) -> Percent {
  require matching <= volume

  Percentage.units(Int(i128(matching) * whole / volume))
}

fn liters_needed(volume: Volume, threshold: Threshold) -> Liters {
  Int((i128(volume) * threshold.units + whole - 1) / whole)
}
