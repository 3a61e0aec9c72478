// The name of a spot, such as p3s7 for the seventh spot of a dish's third picture.

pub type Ordinal = Int where it >= 1

pub data Label { picture: Ordinal, spot: Ordinal }

pub Label is Shown {
  fn text(self) -> Text { "p{@picture}s{@spot}" }
}

pub Label is FromText {
  misfit = "must be a spot's label, such as p3s7"

  fn read(text: Str) -> Label? {
    (picture, spot) = (try text.strip_prefix("p")).cut('s')
    Label { picture: try ordinal(picture), spot: try ordinal(try spot) }
  }
}

fn ordinal(digits: Str) -> Ordinal? {
  if digits.get(0) is not some('1'..='9') { return none }
  Ordinal.of(try digits.to_int())
}

test "a label reads back" (label: Label) { expect Label.read("{label}") == label }

test "other text isn't a label" {
  text =
    each("", "p", "p1", "p1s", "1s1", "p0s1", "p1s-1", "p01s1", "p1s1s1", "p1s99999999999999999999")
  expect Label.read(text) is none
}
