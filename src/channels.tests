import ./helpers { Forced, catalog_for, expect_share }

// Returns the menu of a parent A with this mass, whose channels lead to b, c and a massless g.
fn menu_for(mass: Str, decays: [Str], forced: Forced? = none) -> Menu {
  particles = "particle A {mass}; particle b 0.1; particle c 0.2; particle g 0"
  catalog = catalog_for(particles + decays.map(decay => "; decay A {decay}").join(""), forced)
  Menu.of(catalog, catalog.species[0])
}

test "a channel is open at its exact threshold, and closed just below it" {
  expect menu_for("0.3", ["1 b c"]).channels == [0]
  expect menu_for("0.3", ["1 b b g b"]).channels == [0]
  expect menu_for("0.29999999999999999999999999", ["1 b c"]).channels.is_empty()
}

test "a channel with a fraction of zero is left out" {
  expect menu_for("1", ["0 b c", "1e-60 b b"]).channels == [1]
}

test "the channels that remain keep their relative odds" {
  menu = menu_for("0.35", ["0.1 b b", "0.5 c c", "0.3 b c", "0 g g", "0.1 b g"])
  var rng = random.new(1), counts = [0; 5]
  for _ in 0..50_000 { counts[menu.channels[menu.pick(edit rng)]] += 1 }
  expect_share(counts[0], 50_000, 0.2)
  expect_share(counts[2], 50_000, 0.6)
  expect_share(counts[4], 50_000, 0.2)
  expect counts[1] == 0 and counts[3] == 0
}

test "a forced channel is the only one, whatever its fraction" {
  fraction = each("0", "1e-60", "1e25")
  menu = menu_for("1", ["1 b b", "{fraction} b c", "1 c c"], forced: ("A", 1))
  var rng = random.new(1)
  expect menu.channels == [1] and menu.pick(edit rng) == 0
}

test "a forced channel that's closed leaves no channel" {
  expect menu_for("0.3", ["1 b b", "1 b c"], forced: ("A", 1)).channels == [1]
  expect menu_for("0.29999999999999999999999999", ["1 b b", "1 b c"], forced: ("A", 1)).channels
    .is_empty()
}

test "the unforced odds are shared among the open channels, whether or not one is forced" {
  forced: Forced? = if each(false, true) { ("A", each(0..4)) } else { none }
  decays = "decay A 3 g g; decay A 9 A A; decay A 0 g g; decay A 1 g g g"
  catalog = catalog_for("particle A 1; particle g 0; {decays}", forced)
  expect unforced_odds(catalog, catalog.species[0]) == [0.75, 0.0, 0.0, 0.25]
}
