import vectors { Vec3, vec3 }
import ./event as events { Decay, Particle }
import ./helpers { plan_for }
import ./motion { Motion }

// Returns the report's lines, with one space between columns.
fn rows_of(summary: Summary, plan: Plan) -> List<Text> {
  summary.report(plan, 1).lines().map(line => line.words().list().join(" "))
}

// B is in only some of the events, and its open channels come after ones that can't happen.
test "a channel's shares are of its own parent's decays" {
  plan = plan_for("""
    particle A 5; particle B 1; particle g 0; particle unseen 2
    decay A 1 B g; decay A 4 g g; decay unseen 1 g g
    decay B 7 A g; decay B 0 B g; decay B 1 g g; decay B 3 g g g
    """)
  var summary = Summary(plan), two = 0, three = 0
  for number in 1..=1000 {
    event = events.generate(plan, Vec3.zero(), 1, number)
    summary.add(event)

    // An event's size says which way it went.
    if event.particles.size == 5 { two += 1 }
    if event.particles.size == 6 { three += 1 }
  }

  both = two + three
  photons = 3 * two + 4 * three + 2 * (1000 - both)
  expect two > 0 and three > 0
  expect rows_of(summary, plan)[2..14] == [
    "particle count per event",
    "A 1000 1.0000 decays",
    "B {both} {(F64(both) / 1000.0).to_fixed(4)} decays",
    "g {photons} {(F64(photons) / 1000.0).to_fixed(4)} stable",
    "",
    "channel fraction expected observed count",
    "A -> B g 1 20% {percent(F64(both) / 1000.0)} {both}",
    "A -> g g 4 80% {percent(F64(1000 - both) / 1000.0)} {1000 - both}",
    "B -> A g 7 closed 0% 0",
    "B -> B g 0 0% 0% 0",
    "B -> g g 1 25% {percent(F64(two) / F64(both))} {two}",
    "B -> g g g 3 75% {percent(F64(three) / F64(both))} {three}",
  ]
}

// Returns a decay of a mass of 10 into two photons, whose energy is off by twice the error.
fn unbalanced(error: F64) -> Event {
  decay = Decay { channel: 0, start: 1, end: 3 }
  particles: List<Particle> = [
    Particle { species: 0, parent: none, motion: Motion(10.0, Vec3.zero()), decay },
    Particle { species: 1, parent: 0, motion: Motion(0.0, vec3(5.0 + error, 0.0, 0.0)) },
    Particle { species: 1, parent: 0, motion: Motion(0.0, vec3(-5.0 - error, 0.0, 0.0)) },
  ]

  Event { number: 1, particles }
}

test "the imbalance is the run's worst, as a share of the parent's energy" {
  plan = plan_for("particle A 10; particle g 0; decay A 1 g g")
  var summary = Summary(plan)
  for error in [0.125, -0.25, 0.0] { summary.add(unbalanced(error)) }
  expect rows_of(summary, plan).has("worst four-momentum imbalance: 0.05 of the parent's energy")
}

test "escaped particles are counted, and left out of their channels' shares" {
  plan = plan_for("particle A 10; particle g 0; decay A 1 g g; decay A 1 A A")
  motion = Motion(10.0, vec3(0.0, 0.0, 1.0))
  escape = Event {
    number: 1,
    particles: [Particle { species: 0, parent: none, motion, has_escaped: true }],
  }

  var summary = Summary(plan)
  for _ in 0..1200 { summary.add(escape) }
  expect rows_of(summary, plan)[3..] == [
    "A 1200 1.0000 decays, 1200 escaped",
    "",
    "channel fraction expected observed count",
    "A -> g g 1 100% - 0",
    "A -> A A 1 closed - 0",
    "",
    "worst four-momentum imbalance: 0 of the parent's energy",
  ]

  summary.add(unbalanced(0.0))
  rows = rows_of(summary, plan)
  expect rows[3] == "A 1201 1.0000 decays, 1200 escaped"
  expect rows[7..9] == ["A -> g g 1 100% 100% 1", "A -> A A 1 closed 0% 0"]
}

// Returns the channels' rows after ten events, in which A is forced to take its second channel.
fn forced_rows(decays: Str) -> List<Text> {
  plan = plan_for("particle A 5; particle b 1; particle g 0; {decays}", forced: ("A", 1))
  var summary = Summary(plan)
  for number in 1..=10 { summary.add(events.generate(plan, Vec3.zero(), 1, number)) }
  rows_of(summary, plan).filter(row => row.starts_with("A ->"))
}

test "a forced channel is marked, and what's expected is still the table's odds" {
  expect forced_rows("decay A 3 g g; decay A 1 b b; decay A 9 A b; decay A 4 b b") == [
    "A -> g g 3 37.5% 0% 0",
    "A -> b b 1 12.5% 100% 10 forced",
    "A -> A b 9 closed 0% 0",
    "A -> b b 4 50% 0% 0 same daughters",
  ]
}

// With so few daughters to choose from, lines often repeat each other. Three of c are too heavy.
const parent_mass = 5

table Daughter | mass: Int {
  a            | 0
  b            | 1
  c            | 2
}

type Line { fraction: u8, first: Daughter, second: Daughter, third: Daughter? }

fn Line.daughters(self) -> List<Daughter> {
  var daughters: List<Daughter> = [@first, @second]
  if @third is some(third) { daughters.push(third) }
  daughters
}

fn Line.is_closed(self) -> Bool { @daughters().sum(daughter => daughter.mass) > parent_mass }

fn Line.count_of(self, kind: Daughter) -> Int { @daughters().count(daughter => daughter == kind) }

fn Line.has_daughters_of(self, other: Line) -> Bool {
  Daughter.all.all(kind => @count_of(kind) == other.count_of(kind))
}

test "the marked rows add up to the unforced odds of the forced daughters" (
  before: [Line; 8],
  chosen: Line,
  after: [Line; 8],
) {
  if chosen.is_closed() { return }  // A closed channel can't be forced.

  var lines: List<Line> = copy before[..]
  lines.push(chosen)
  lines.extend(after)
  var table = "particle A {parent_mass}", matching = 0.0, open = 0.0
  for daughter in Daughter.all { table.add("; particle {daughter.name} {daughter.mass}") }
  for line in lines {
    table.add("; decay A {line.fraction} {line.daughters().map(each => each.name).join(" ")}")
    if line.has_daughters_of(chosen) { matching += F64(line.fraction) }
    if not line.is_closed() { open += F64(line.fraction) }
  }

  plan = plan_for(table, forced: ("A", before.size))
  var summary = Summary(plan), marked_percent = 0.0
  summary.add(events.generate(plan, Vec3.zero(), 1, 1))
  rows = rows_of(summary, plan).filter(row => row.starts_with("A ->"))
  for at, line in lines {
    is_marked = rows[at].ends_with(if at == before.size { " forced" } else { " same daughters" })
    expect is_marked == line.has_daughters_of(chosen)
    if not is_marked { continue }

    expected = rows[at].words().list()[3 + line.daughters().size]
    marked_percent += expected.trim_suffix("%").to_float() else panic("it's a percentage")
  }

  // Each figure has five significant digits.
  expect (marked_percent / 100.0 * open).is_near(matching, 5e-5 * matching)
}

test "a forced fraction of 0 is expected 0%, even if all of the others are 0 too" {
  expect forced_rows("decay A 0 g g; decay A 0 b b")
    == ["A -> g g 0 0% 0% 0", "A -> b b 0 0% 100% 10 forced"]
}

test "a rare channel's share isn't shown as 0" {
  expect percent(1.25e-9) == "1.25e-07%"
  expect percent(2.0 / 3.0) == "66.667%"
}

type Positive = Int where it > 0

// Returns the "per event" figure in the report of a run with these totals.
fn shown_rate(count: Int, event_count: Int) -> Text {
  summary = Summary { events: event_count, particles: [count], escapes: [0], decays: [[]] }
  rows_of(summary, plan_for("particle a 1"))[3].words().list()[2]
}

test "a rate is a plain decimal, and is within 0.5%" (count: Positive, event_count: Positive) {
  figure = shown_rate(count, event_count)
  rate = F64(count) / F64(event_count)
  expect figure.bytes.all(byte => byte.is_digit() or byte == '.')
  expect figure.to_float() is some(shown) and shown.is_near(rate, 0.005 * rate)
}

// In the longest of these runs, a float can't tell the three rates apart.
test "a rate gains a decimal just below each power of ten, from 0.01 down" {
  power = each(1..=18)
  count = each(1, 7)
  offset = each(-1, 0, 1)
  (_, decimals) = shown_rate(count, count * 10.pow(power) + offset).cut('.')
  expect decimals?.size == max(4, if offset == 1 { power + 3 } else { power + 2 })
}
