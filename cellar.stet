// The tank lots that a blend is drawn from, and the units that they're measured in.
pub module

import unicode

pub type Liters = Int where it >= 0

// A percentage with two places. Its `units` count hundredths of a percent.
pub type Percentage = Decimal(2)
pub type Percent = Percentage where 0 <= it <= 100

// 100%, in a Percent's units.
pub const whole = 10_000

// The name of a varietal or a region. People type and paste these, so they're compared by `key`,
// which ignores case, invisible characters, how words are spaced, and how an accent was encoded.
pub type Name { pub readonly text: Text, pub readonly key: Text }

pub fn Name.new(text: Str) -> Name {
  var visible = ""
  for c in text.chars {
    if not unicode.is_default_ignorable(c) { visible.push_char(c) }
  }

  Name { text, key: unicode.name_key(unicode.words(visible).join(" ")) }
}

pub type Year = Int where it >= 1

// The wine in one tank. What's mixed or unknown is none, and supports no label claim.
pub data Lot {
  available: Liters,
  varietal: Name? = none,
  vintage: Year? = none,
  region: Name? = none,
}

// The lots, by name.
pub type Cellar = Map<Text, Lot>

expect Name("Mourvèdre").key == Name(" MOURVE\u{300}DRE ").key
expect Name("Pinot Noir").key != Name("Pinot Gris").key
