import ./catalog as catalogs

// Returns what stands in the way of a run that starts with A. A semicolon separates the lines.
fn obstacle(lines: Str) -> Text {
  catalog = catalogs.parse("particle A 10; particle g 0; {lines}".replace(";", "\n"))
  _ = Plan(catalog, 0) catch e { return e.describe(catalog) }
  "none"
}

test "a stable particle, or one with a channel left, can start a run" {
  expect obstacle("") == "none"
  expect obstacle("particle B 6; decay A 0.99 B B; decay A 0.01 B g") == "none"
}

test "if no channel remains, the reason for each is given" {
  expect obstacle("particle B 5.0001; decay A 1 B B; decay A 0 g g") == """
    no decay channel remains for A, whose mass is 10
      A -> B B: the daughters weigh 10.0002
      A -> g g: the fraction is 0
    """
}

test "a dead end is found however rarely a chain would reach it" {
  expect obstacle("particle B 1; decay A 1 g g; decay A 1e-60 B g; decay B 1 A g")
    .starts_with("no decay channel remains for B,")
}

test "what no chain can reach doesn't matter" {
  trouble = each("decay B 1 B B", "decay B 1 B g", "particle Z 0; decay B 1 Z g; decay Z 1 g g")
  expect obstacle("particle B 6; decay A 1 g g; decay A 1 B B; decay A 0 B g; {trouble}") == "none"
}

test "a massless particle can't decay" {
  expect obstacle("particle Z 0; decay A 1 Z g; decay Z 1 g g")
    == "Z is massless, so it has no rest frame to decay in"
}

test "a chain that could go round for ever is refused" {
  expect obstacle("decay A 1 A g").ends_with("back to itself: A -> A")
  expect obstacle("particle B 10; decay A 1 B g; decay B 1 A g").ends_with(": A -> B -> A")

  // The way back is closed here, since B is lighter.
  expect obstacle("particle B 9; decay A 1 B g; decay B 1 A g; decay B 1 g g") == "none"
}
