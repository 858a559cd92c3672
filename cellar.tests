// The proofs take Name.key as given, so these tests are all that says which names are the same.

fn every_char() -> List<Char> {
  List.filled_by(0x11_0000, code => code).filter_map(code => Char.of(u32(code)))
}

test "any run of spaces, of any kind, is one gap between words" {
  for space in every_char().filter(c => c.is_space()) {
    for gap in ["{space}", "{space}{space}", " {space}", "{space}\u{200b} "] {
      expect Name("{gap}Côtes{gap}du{gap}Rhône{gap}").key == Name("Côtes du Rhône").key
    }
  }
}

test "a character that can't be seen makes no difference, wherever it is" {
  for unseen in every_char().filter(unicode.is_default_ignorable) {
    expect Name("{unseen} Co{unseen}\u{302}te {unseen} Rôtie{unseen}").key == Name("Côte Rôtie").key
    expect Name("{unseen}").key == ""
  }
}

test "any other character makes it another wine" {
  joined = Name("AB").key
  apart = Name("A B").key
  expect joined != apart
  for c in every_char().filter(c => not c.is_space() and not unicode.is_default_ignorable(c)) {
    key = Name("A{c}B").key
    expect key != joined and key != apart
  }
}
