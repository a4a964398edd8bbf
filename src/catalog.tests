import tasks

const pions = """
  # A decay may come before the particles that it names.
  decay pi0 0.988 gamma gamma
  decay pi0 1.2e-2 e+ e- gamma  # Dalitz

  particle pi0 0.135
  particle gamma 0
  particle e+ 0.000511
  particle e- 0.000511
  """

test "a table is read in order, without its comments" {
  catalog = parse(pions)
  expect catalog.species.map(each => "{each.name} {each.mass}")
    == ["pi0 0.135", "gamma 0", "e+ 0.000511", "e- 0.000511"]
  expect catalog.species[0].channels.map(each => "{each.fraction} {catalog.names(each.daughters)}")
    == ["0.988 gamma gamma", "0.012 e+ e- gamma"]
  expect catalog.species.map(each => each.is_stable()) == [false, true, true, true]
  expect catalog.find("e+") == 2
  expect catalog.find("E+") is none
}

test "a table may have a byte-order mark, CR LF, tabs and Greek" {
  expect parse("\u{feff}particle\tπ⁰\t1\r\nparticle γ 0\r\n").names([0, 1]) == "π⁰ γ"
}

fn mistake_in(line: Str) -> Text {
  _ = parse("particle A 1\n\n{line}") catch e { return "{e.line_number}: {e.message}" }
  "none"
}

test "each mistake is reported with its line" {
  expect mistake_in("partical B 1")
    == "3: expected `particle`, `decay` or `lifetime`, but found partical"
  expect mistake_in("particle B") == "3: expected `particle NAME MASS`"
  expect mistake_in("particle B 1 GeV") == "3: expected `particle NAME MASS`"
  expect mistake_in("particle A 2") == "3: A is declared twice"
  expect mistake_in("particle B -1") == "3: the mass -1 is negative"
  expect mistake_in("particle \u{1b}B 1") == "3: a name can't have a control character"
  expect mistake_in("decay A 1 A")
    == "3: expected `decay PARENT FRACTION` and two or more daughters"
  expect mistake_in("decay A A A A") == "3: the fraction A isn't a number"
  expect mistake_in("decay A -0.5 A A") == "3: the fraction -0.5 is negative"
  expect mistake_in("decay B 1 A A") == "3: B has no `particle` line"
  expect mistake_in("decay A 1 A C") == "3: C has no `particle` line"
}

test "a lifetime may come anywhere, and is 0 without a line" {
  catalog = parse("lifetime B 1e25\nparticle A 1\nparticle B 2\nparticle C 3\nlifetime A 1e-60 # m")
  expect catalog.species.map(each => each.lifetime) == [1e-60, 1e25, 0.0]
}

test "any lifetime line counts, even a stable particle's of 0" {
  expect not parse(pions).has_lifetimes
  expect parse("{pions}\nlifetime gamma 0").has_lifetimes
}

test "each mistake in a lifetime is reported with its line" {
  for line in ["lifetime", "lifetime A", "lifetime A 1 mm"] {
    expect mistake_in(line) == "3: expected `lifetime NAME CTAU`"
  }

  expect mistake_in("lifetime a 1") == "3: a has no `particle` line"
  expect mistake_in("lifetime A inf") == "3: the lifetime inf isn't a number"
  expect mistake_in("lifetime A -1") == "3: the lifetime -1 is negative"
  expect mistake_in("lifetime A 2e25") == "3: the lifetime 2e25 is larger than 1e25"
  expect mistake_in("lifetime A 1e-61") == "3: the lifetime 1e-61 has more than 60 decimal places"
  expect mistake_in("lifetime A 0\nlifetime A 0") == "4: A already has a lifetime"
}

test "a comment can't swallow the lines that follow a lone CR" {
  message = "3: a line has to end in LF or CR LF, but this one has another kind of line break"
  expect mistake_in("particle g 0  # photon\rdecay A 1 g g\r") == message
}

// These are all of Unicode's line breaks, and an editor may start a new line at any of them.
table LineEnd | chars: Str {
  lf          | "\n"
  cr_lf       | "\r\n"
  cr          | "\r"
  vt          | "\u{b}"
  ff          | "\u{c}"
  next_line   | "\u{85}"
  line        | "\u{2028}"
  paragraph   | "\u{2029}"
}

// One of the lines gets an ending of any kind.
test "a table is read as its author sees it, or is refused" (comments: [Bool; 8], crs: [Bool; 8]) {
  odd_at = each(0..8)
  odd_end = each(LineEnd.all)
  var text = ""
  for at, line in pions.lines() {
    end = if at == odd_at { odd_end } else if crs[at] { LineEnd.cr_lf } else { LineEnd.lf }
    text.add("{line}{if comments[at] { " # π⁰ → γγ,\tPDG" } else { "" }}{end.chars}")
  }

  catalog = parse(text) catch refusal {
    expect odd_end is not :lf | :cr_lf
    expect refusal.line_number == odd_at + 1
    return
  }

  expect catalog.species == parse(pions).species
}

test "a damaged table is read or refused, with no panic or hang" (position: u16, new_byte: u8?) {
  var input = copy pions.bytes
  index = Int(position) % input.size
  if new_byte is some(byte) { input[index] = byte } else { input.truncate(index) }
  _ = tasks.isolated(
    limits: tasks.Limits { cpu: :total(1s), memory: 1 << 28 },
    () => parse(input.utf8_lossy()).species.size catch _ { 0 },
  )
}
