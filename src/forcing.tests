import ./catalog as catalogs

const decays = """
  particle A 9
  particle B 3
  particle a 1
  particle b 1
  particle -> 0
  decay A 1 a a b
  decay A 0 b a b
  decay A 1 a b b
  decay A 1 b a
  decay B 1 a b
  decay B 1 -> a
  """

// Returns the positions of the channels that these texts force, for A and for B.
fn forced_by(texts: [Str]) -> (Size?, Size?) {
  var catalog = catalogs.parse(decays)
  for text in texts { apply(edit catalog, text) }
  (catalog.species[0].forced, catalog.species[1].forced)
}

test "the daughters may be in any order, and each counts as often as it's written" {
  expect forced_by([each("A -> a a b", "A -> a b a", "A -> b a a")]) == (0, none)
  expect forced_by([each("A -> a b", "A -> b a")]) == (3, none)
}

test "of several lines that match, the first is forced, even if a later one is in this order" {
  expect forced_by(["A -> a b b"]) == (1, none)
}

test "words are split as the table's are, and a name may be any word" {
  expect forced_by(["  B  ->\tb   a "]) == (none, 0)
  expect forced_by(["B -> a ->"]) == (none, 1)
}

test "each parent may be forced once" {
  expect forced_by(["B -> a b", "A -> a b"]) == (3, 0)
  expect forced_by(["A -> a b", "B -> a b", each("A -> a b", "A -> a a b")]) fails :repeated
}

test "a text needs a parent, an arrow and two or more daughters, with spaces between" {
  text = each("", "A", "A ->", "A -> a", "A a b b", "A->a b", "A ->a b b", "-> a b", "A B -> a b")
  expect forced_by([text]) fails :malformed
}

test "a text has to name one of its own parent's lines" {
  text = each(
    "A -> a a",
    "A -> a a b b",
    "A -> a b Q",
    "A -> a b # note",
    "B -> a a b",
    "Q -> a b",
    "a -> a b",
  )
  expect forced_by([text]) fails :no_match
}
