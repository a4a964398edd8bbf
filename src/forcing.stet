// Reads the user's choice of a channel to force, such as "B0 -> J/psi K0S".
import ./catalog { Catalog }

pub table Problem | message: Str {
  malformed       | "isn't of the form PARENT -> DAUGHTER DAUGHTER..., with spaces between the words"
  no_match        | "matches no `decay` line in the table"
  repeated        | "is the second for its parent"
}

// Forces the first of the parent's channels that has these daughters, in any order.
pub fn apply(edit catalog: Catalog, text: Str) {
  words = text.words().list()
  [parent, "->", _, _, ..] = words else fail Problem.malformed
  id = catalog.find(parent) else fail Problem.no_match
  wanted = words[2..].map(name => catalog.find(name) else fail Problem.no_match).sorted()
  channel = catalog.species[id].channels.find_where(each => each.final_state() == wanted)
    else fail Problem.no_match

  if catalog.species[id].forced is not none { fail Problem.repeated }
  catalog.force(id, channel)
}
