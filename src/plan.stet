// What a run needs to know of each particle, worked out once. A plan is only made if every chain
// from the starting particle can reach its end, so that no event has to be dropped.
import graph { Graph }
import ./catalog { Catalog, Channel, Species }
import ./channels { Menu }
import ./phase_space { PhaseSpace }

pub type Plan {
  pub readonly catalog: Catalog,
  pub readonly start: Size,
  pub readonly entries: List<Entry>,  // one for each of the catalog's species
}
  claim @start < @catalog.species.size
  claim @entries.size == @catalog.species.size
  claim every id, entry in @entries { is_entry_for(@catalog, @catalog.species[id], entry) }

// There's a phase space for each channel on the menu.
pub data Entry { menu: Menu, spaces: List<PhaseSpace> }

pub spec fn is_entry_for(catalog: Catalog, species: Species, entry: Entry) -> Bool {
  entry.menu.is_for(catalog, species)
    and entry.spaces.size == entry.menu.channels.size
    and every i, at in entry.menu.channels {
      are_masses_of(catalog, species.channels[at].daughters, entry.spaces[i].masses)
    }
}

pub spec fn are_masses_of(catalog: Catalog, ids: [Size], masses: [F64]) -> Bool {
  masses.size == ids.size and every at, id in ids {
    id < catalog.species.size and identical(masses[at], catalog.species[id].rounded_mass)
  }
}

// Why a chain can't be finished. Each number is a position in the catalog.
pub type Obstacle = no_channel(Size) | massless(Size) | cycle(List<Size>)

// The particle isn't stable, and none of its channels can happen.
pub spec fn is_stuck(catalog: Catalog, id: Size) -> Bool {
  species = catalog.species.get(id) else return false
  not species.channels.is_empty()
    and every at in 0..species.channels.size { not channels.can_happen(catalog, species, at) }
}

pub fn Plan.new(take catalog: Catalog, start: Size) -> Plan {
  require start < catalog.species.size

  claim if succeeds {
    identical(result.catalog, old catalog) and result.start == start
  }

  // It never says that no channel remains while one does.
  claim if fails Obstacle.no_channel(id) { is_stuck(old catalog, id) }
  claim if is_stuck(old catalog, start) { fails }

  entries = catalog.species.map(species => Entry.of(catalog, species))
  check_chains(catalog, entries.map(entry => entry.menu), start)
  Plan { catalog, start, entries }
}

fn Entry.of(catalog: Catalog, species: Species) -> Entry {
  claim is_entry_for(catalog, species, result)

  menu = Menu.of(catalog, species)
  var spaces = List<PhaseSpace>()
  for at in menu.channels {
    spaces.push(phase_space_of(catalog, species, species.channels[at]))
  }

  Entry { menu, spaces }
}

fn phase_space_of(catalog: Catalog, parent: Species, channel: Channel) -> PhaseSpace {
  claim are_masses_of(catalog, channel.daughters, result.masses)

  release = channels.released_energy(catalog, parent, channel) else panic("the channel is open")
  PhaseSpace(channel.daughters.map(id => catalog.species[id].rounded_mass), release.to_float())
}

fn check_chains(catalog: Catalog, menus: [Menu], start: Size) {
  decays = Graph.filled_by(menus.size, (edit edges, id) => {
    for at in menus[id].channels {
      for daughter in catalog.species[id].channels[at].daughters { edges.add(daughter) }
    }
  })

  is_reached = decays.reached([start])  // allow(slow-guard): the list has one item
  for id, species in catalog.species {
    if not is_reached[id] or species.is_stable() { continue }
    if menus[id].channels.is_empty() { fail Obstacle.no_channel(id) }
    if species.mass.is_zero() { fail Obstacle.massless(id) }
  }

  _ = decays.filter_edges((from, _) => is_reached[from]).reverse_toposort() catch cycle {
    fail Obstacle.cycle(cycle.nodes.map(id => Size(id)))
  }
}

pub fn Obstacle.describe(self, catalog: Catalog) -> Text {
  match self {
    :no_channel(id) => {
      species = catalog.species[id]
      reasons =
        List.filled_by(species.channels.size, at => "\n  {why_excluded(catalog, species, at)}")
      "no decay channel remains for {species.name}, whose mass is {species.mass}{reasons.join("")}"
    }
    :massless(id) => "{catalog.species[id].name} is massless, so it has no rest frame to decay in"
    :cycle(ids) => {
      path = (ids + [ids[0]]).map(id => catalog.species[id].name).join(" -> ")
      "a chain might never end, since a particle can decay back to itself: {path}"
    }
  }
}

fn why_excluded(catalog: Catalog, parent: Species, at: Size) -> Text {
  channel = parent.channels[at]
  reason = if parent.forced is some(forced) and forced != at {
    "another channel is forced"
  } else if channels.is_closed(catalog, parent, channel) {
    "the daughters weigh {channels.daughters_mass(catalog, channel)}"
  } else {
    "the fraction is 0"
  }

  "{parent.name} -> {catalog.names(channel.daughters)}: {reason}"
}
