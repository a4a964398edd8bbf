import random { Rng }
import ./catalog as catalogs
import ./helpers { Forced, catalog_for }

// Returns what stands in the way of a run that starts with A. A semicolon separates the lines.
fn obstacle(lines: Str, forced: Forced? = none) -> Text {
  catalog = catalog_for("particle A 10; particle g 0; {lines}", forced)
  _ = Plan(catalog, 0) catch e { return e.describe(catalog) }
  "none"
}

test "a stable particle, or one with a channel left, can start a run" {
  expect obstacle("") == "none"
  expect obstacle("particle B 6; decay A 0.99 B B; decay A 0.01 B g") == "none"
}

test "if no channel remains, the reason for each is given" {
  expect obstacle("particle B 5.0001; decay A 1 B B; decay A 0 g g") == """
    no decay channel remains for A, whose mass is 10
      A -> B B: the daughters weigh 10.0002
      A -> g g: the fraction is 0
    """
}

test "a dead end is found however rarely a chain would reach it" {
  expect obstacle("particle B 1; decay A 1 g g; decay A 1e-60 B g; decay B 1 A g")
    .starts_with("no decay channel remains for B,")
}

test "what no chain can reach doesn't matter" {
  trouble = each("decay B 1 B B", "decay B 1 B g", "particle Z 0; decay B 1 Z g; decay Z 1 g g")
  expect obstacle("particle B 6; decay A 1 g g; decay A 1 B B; decay A 0 B g; {trouble}") == "none"
}

test "a massless particle can't decay" {
  expect obstacle("particle Z 0; decay A 1 Z g; decay Z 1 g g")
    == "Z is massless, so it has no rest frame to decay in"
}

test "a chain that could go round for ever is refused" {
  expect obstacle("decay A 1 A g").ends_with("back to itself: A -> A")
  expect obstacle("particle B 10; decay A 1 B g; decay B 1 A g").ends_with(": A -> B -> A")

  // The way back is closed here, since B is lighter.
  expect obstacle("particle B 9; decay A 1 B g; decay B 1 A g; decay B 1 g g") == "none"
}

test "a forced channel that's closed is refused, though another is open" {
  expect obstacle("particle B 6; decay A 1 B g; decay A 1 B B", forced: ("A", 1)) == """
    no decay channel remains for A, whose mass is 10
      A -> B g: another channel is forced
      A -> B B: the daughters weigh 12
    """
}

test "forcing can avoid an obstacle, or lead to one" {
  trouble = each("decay B 1 B B", "decay B 1 B g", "particle Z 0; decay B 1 Z g; decay Z 1 g g")
  refused = obstacle("particle B 6; decay A 1 B g; {trouble}")
  expect refused != "none"
  expect obstacle("particle B 6; decay A 0 g g; decay A 1 B g; {trouble}", forced: ("A", 0))
    == "none"
  expect obstacle("particle B 6; decay A 1 g g; decay A 0 B g; {trouble}", forced: ("A", 1))
    == refused
}

// A plain model of a table. Its particles are named 0, 1 and so on, and a run starts with 0.
data Line { parent: Int, fraction: Int, daughters: List<Int>, is_forced: Bool = false }
data Model { masses: List<Int>, lines: List<Line> }

// The masses are few and small, so that ties, massless particles and cycles are common.
fn Model.random(edit rng: Rng) -> Model {
  masses = List.filled_by(5, id => if id == 0 { 4 } else { rng.below(4) })
  lines = List.filled_by(rng.below(10), _ => {
    daughters = List.filled_by(rng.between(2, 3), _ => rng.below(5))
    Line { parent: rng.below(4), fraction: rng.below(4), daughters }
  })

  Model { masses, lines }
}

fn Model.table(self) -> Text {
  var text = ""
  for id, mass in @masses { text.add("particle {id} {mass}\n") }
  for line in @lines {
    text.add("decay {line.parent} {line.fraction} {line.daughters.map(id => "{id}").join(" ")}\n")
  }

  text
}

fn Model.is_forced(self, id: Int) -> Bool {
  @lines.any(line => line.parent == id and line.is_forced)
}

fn Model.force_some(edit self, edit rng: Rng) {
  for at in 0..@lines.size {
    if not @is_forced(@lines[at].parent) and rng.chance(0.4) { @lines[at].is_forced = true }
  }
}

fn Model.catalog(self) -> Catalog {
  var catalog = catalogs.parse(@table())
  for at, line in @lines {
    position = @lines[..at].count(earlier => earlier.parent == line.parent)
    if line.is_forced { catalog.force(line.parent, position) }
  }

  catalog
}

fn Model.daughters_of(self, id: Int) -> List<Int> {
  @lines
    .filter(line => line.parent == id)
    .filter(line => if @is_forced(id) { line.is_forced } else { line.fraction > 0 })
    .filter(line => line.daughters.sum(daughter => @masses[daughter]) <= @masses[id])
    .flat_map(line => line.daughters)
}

fn Model.descendants_of(self, id: Int) -> Set<Int> {
  var found = Set.of(@daughters_of(id))
  for _ in @masses {
    found.extend(found.keys().flat_map(each => @daughters_of(each)))
  }

  found
}

fn Model.is_stuck(self, id: Int) -> Bool {
  @lines.any(line => line.parent == id) and @daughters_of(id).is_empty()
}

fn Model.decays_without_mass(self, id: Int) -> Bool {
  @masses[id] == 0 and not @daughters_of(id).is_empty()
}

// Checks the plan's verdict on a table against the model's, and returns its name.
fn checked_verdict(model: Model) -> Text {
  reached = model.descendants_of(0).keys() + [0]
  _ = Plan(model.catalog(), 0) catch Obstacle(obstacle) {
    match obstacle {
      :no_channel(id) => {
        expect reached.has(id) and model.is_stuck(id)
        return "no channel"
      }
      :massless(id) => {
        expect reached.has(id) and model.decays_without_mass(id)
        return "massless"
      }
      :cycle(ids) => {
        expect reached.has(ids[0])
        for at, id in ids { expect model.daughters_of(id).has(ids[(at + 1) % ids.size]) }
        return "cycle"
      }
    }
  }

  for id in reached {
    expect not model.is_stuck(id) and not model.decays_without_mass(id)
    expect not model.descendants_of(id).has(id)
  }

  if reached.size > 2 { "accepted" } else { "trivial" }
}

test "a run is refused just when a chain from its particle can't end, and for a true reason" {
  has_forcing = each(false, true)
  var rng = random.new(1), verdicts = Map<Text, Int>()
  for _ in 0..5000 {
    var model = Model.random(edit rng)
    if has_forcing { model.force_some(edit rng) }
    verdicts.increment(checked_verdict(model))
  }

  for verdict in ["no channel", "massless", "cycle", "accepted"] {
    expect (verdicts.get(verdict) else 0) >= 20
  }
}
