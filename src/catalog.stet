// The user's table of masses, decay channels and lifetimes, as it's written. Its lines are:
//
//   particle NAME MASS
//   decay PARENT FRACTION DAUGHTER DAUGHTER...
//   lifetime NAME CTAU
//
// A run may also force a particle to take one of its channels.
import ./exact { Exact }

pub data Channel {
  fraction: Exact,
  rounded_fraction: F64,  // the nearest float, for the random choice
  daughters: List<Size>,  // positions in the catalog's list of species
}

// A kind of particle. It's stable if it has no channels.
pub data Species {
  name: Text,
  mass: Exact,
  rounded_mass: F64,  // the nearest float, for the kinematics
  channels: List<Channel> = [],
  lifetime: F64 = 0.0,   // c times the mean proper lifetime
  forced: Size? = none,  // the position of the only channel that it may take
}

pub type Catalog {
  pub readonly species: List<Species>,
  pub readonly has_lifetimes: Bool,  // there's a lifetime line, even if it's 0 or unused
}
  claim every each in @species { each.is_well_formed(@species.size) }

// The float that the kinematics use is the exact mass, rounded.
pub spec fn Species.is_well_formed(self, species_count: Int) -> Bool {
  identical(@rounded_mass, @mass.to_float())
    and (every channel in @channels { channel.is_well_formed(species_count) })
    and if @forced is some(at) { at < @channels.size }
}

// So is the float that the random choice uses, and there are two or more known daughters.
pub spec fn Channel.is_well_formed(self, species_count: Int) -> Bool {
  identical(@rounded_fraction, @fraction.to_float())
    and @daughters.size >= 2
    and every id in @daughters { id < species_count }
}

pub data BadLine { line_number: Int, message: Text }

type Mistake { message: Text }

// Two channels that list the same daughters, in any order, have equal final states.
pub fn Channel.final_state(self) -> List<Size> { @daughters.sorted() }

pub fn Species.is_stable(self) -> Bool { @channels.is_empty() }

// Returns the positions of the other channels that have the forced one's daughters.
pub fn Species.repeats_of_forced(self) -> Set<Size> {
  forced = @forced else return Set()
  state = @channels[forced].final_state()
  var repeats = Set<Size>()
  for at, channel in @channels {
    if at != forced and channel.final_state() == state { repeats.add(at) }
  }

  repeats
}

pub fn Catalog.find(self, name: Str) -> Size? { @species.find_where(each => each.name == name) }

// Gives the names with a space between them, as in "pi+ pi-".
pub fn Catalog.names(self, ids: [Size]) -> Text { ids.map(id => @species[id].name).join(" ") }

pub fn Catalog.force(edit self, id: Size, channel: Size) {
  require id < @species.size and channel < @species[id].channels.size

  // Nothing changes but this one particle's forcing.
  claim @has_lifetimes == old @has_lifetimes and @species.size == (old @species).size
  claim every at, before in old @species {
    identical(@species[at], if at == id { Species { ..before, forced: channel } } else { before })
  }

  @species[id].forced = channel
}

pub fn parse(text: Str) -> Catalog {
  claim if succeeds {
    every each in result.species { each.forced is none }
  }

  var species = List<Species>(), ids = Map<Text, Size>()

  // The particles are read first, so that another line can name one that's declared below it.
  each_line(text, words => {
    invariant every each in species { each.is_well_formed(species.size) }
    invariant every _, id in ids { id < species.size }

    if words[0] is "decay" | "lifetime" { return }
    particle = parse_particle(words)
    if ids.has(particle.name) {
      fail Mistake { message: "{particle.name} is declared twice" }
    }

    ids[particle.name] = species.size
    species.push(particle)
  })

  each_line(text, words => {
    invariant every each in species { each.is_well_formed(species.size) }
    invariant every _, id in ids { id < species.size }

    if words[0] != "decay" { return }
    (parent, channel) = parse_decay(words, ids)
    species[parent].channels.push(channel)
  })

  var timed = Set<Size>()
  each_line(text, words => {
    invariant every each in species { each.is_well_formed(species.size) }

    if words[0] != "lifetime" { return }
    (id, lifetime) = parse_lifetime(words, ids)
    if timed.has(id) {
      fail Mistake { message: "{species[id].name} already has a lifetime" }
    }

    timed.add(id)
    species[id].lifetime = lifetime
  })

  Catalog { species, has_lifetimes: not timed.is_empty() }
}

// Passes on the words of each line that has any, and adds the line's number to a mistake.
fn each_line(text: Str, handle: fn([Str]) fails Mistake) {
  for index, line in text.trim_prefix("\u{feff}").lines() {
    // Editors disagree on whether these end a line, and so on where a comment ends.
    if line.trim().char_list().any(char => is_odd_line_break(char)) {
      message = "a line has to end in LF or CR LF, but this one has another kind of line break"
      fail BadLine { line_number: index + 1, message }
    }

    (content, _) = line.cut('#')
    words = content.words().list()
    if words.is_empty() { continue }
    handle(words) catch mistake {
      fail BadLine { line_number: index + 1, message: mistake.message }
    }
  }
}

fn is_odd_line_break(char: Char) -> Bool {
  char is '\r' | '\u{b}' | '\u{c}' | '\u{85}' | '\u{2028}' | '\u{2029}'
}

fn parse_particle(words: [Str]) -> Species {
  if words[0] != "particle" {
    fail Mistake { message: "expected `particle`, `decay` or `lifetime`, but found {words[0]}" }
  }

  [_, name, mass_text] = words else fail Mistake { message: "expected `particle NAME MASS`" }
  if name.char_list().any(char => char.is_unsafe_to_print()) {
    fail Mistake { message: "a name can't have a control character" }
  }

  mass = parse_number("mass", mass_text)
  Species { name, mass, rounded_mass: mass.to_float() }
}

fn parse_decay(words: [Str], ids: Map<Text, Size>) -> (Size, Channel) {
  claim if succeeds {
    identical(result.1.rounded_fraction, result.1.fraction.to_float())
      and result.1.daughters.size == words.size - 3
      and words.size >= 5
      and every daughter in result.1.daughters {
        any _, id in ids { id == daughter }
      }
  }

  [_, parent, fraction_text, _, _, ..] = words
    else fail Mistake { message: "expected `decay PARENT FRACTION` and two or more daughters" }

  parent_id = look_up(parent, ids)
  fraction = parse_number("fraction", fraction_text)
  var channel = Channel { fraction, rounded_fraction: fraction.to_float(), daughters: [] }
  for name in words[3..] { channel.daughters.push(look_up(name, ids)) }
  (parent_id, channel)
}

fn parse_lifetime(words: [Str], ids: Map<Text, Size>) -> (Size, F64) {
  [_, name, length_text] = words else fail Mistake { message: "expected `lifetime NAME CTAU`" }
  (look_up(name, ids), parse_number("lifetime", length_text).to_float())
}

fn look_up(name: Str, ids: Map<Text, Size>) -> Size {
  ids.get(name) else fail Mistake { message: "{name} has no `particle` line" }
}

fn parse_number(meaning: Str, text: Str) -> Exact {
  exact.parse(text) catch problem {
    fail Mistake { message: "the {meaning} {text} {problem.message}" }
  }
}
