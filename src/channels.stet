// Which of a particle's channels its mass and any forcing allow, and the choice among them.
import big { Nat }
import random { Rng }
import ./catalog { Catalog, Channel, Species }
import ./exact { Exact }

// The channels that a particle can decay by, as positions in its list, and the fraction of each.
pub type Menu { pub readonly channels: List<Size>, pub readonly fractions: List<F64> }
  claim @channels.size == @fractions.size

spec fn mass_of(catalog: Catalog, id: Size) -> Int {
  if id < catalog.species.size { catalog.species[id].mass.units.value() } else { 0 }
}

pub spec fn outweighs(catalog: Catalog, channel: Channel, parent: Species) -> Bool {
  channel.daughters.sum(id => mass_of(catalog, id)) > parent.mass.units.value()
}

// Forcing overrules the fractions, but not the masses.
pub spec fn can_happen(catalog: Catalog, parent: Species, at: Size) -> Bool {
  at < parent.channels.size
    and not outweighs(catalog, parent.channels[at], parent)
    and if parent.forced is some(forced) {
      at == forced
    } else {
      parent.channels[at].fraction.units.value() > 0
    }
}

pub fn daughters_mass(catalog: Catalog, channel: Channel) -> Exact {
  claim result.units.value() == channel.daughters.sum(id => mass_of(catalog, id))

  var units = Nat.zero()
  for id in channel.daughters { units = units.add(catalog.species[id].mass.units) }
  Exact { units }
}

// Returns the mass that the decay turns into motion, or none if the channel is closed.
pub fn released_energy(catalog: Catalog, parent: Species, channel: Channel) -> Exact? {
  claim (result is none) == outweighs(catalog, channel, parent)

  Exact { units: try parent.mass.units.checked_sub(daughters_mass(catalog, channel).units) }
}

// A channel is closed if its daughters outweigh the parent, whatever its fraction.
pub fn is_closed(catalog: Catalog, parent: Species, channel: Channel) -> Bool {
  claim result == outweighs(catalog, channel, parent)

  released_energy(catalog, parent, channel) is none
}

// It has all the channels that can happen and no others, once each. They're at the table's
// fractions, except that a forced one is at 1.
pub spec fn Menu.is_for(self, catalog: Catalog, parent: Species) -> Bool {
  (every i, at in @channels {
    can_happen(catalog, parent, at)
      and identical(
        @fractions[i],
        if parent.forced is none { parent.channels[at].rounded_fraction } else { 1.0 },
      )
  })
    and (every at in 0..parent.channels.size {
      if can_happen(catalog, parent, at) { @channels.has(at) }
    })
    and (every i in 1..@channels.size { @channels[i - 1] < @channels[i] })
}

pub fn Menu.of(catalog: Catalog, parent: Species) -> Menu {
  claim result.is_for(catalog, parent)

  at = parent.forced else return Menu.unforced(catalog, parent)
  if is_closed(catalog, parent, parent.channels[at]) { return Menu { channels: [], fractions: [] } }

  // It's still drawn, as a table's only channel would be, so that a seed gives the same events.
  Menu { channels: [at], fractions: [1.0] }
}

// Returns the menu that the table alone gives, whether or not the particle is forced.
fn Menu.unforced(catalog: Catalog, parent: Species) -> Menu {
  claim result.is_for(catalog, Species { ..parent, forced: none })

  var channels = List<Size>(), fractions = List<F64>()
  for at, channel in parent.channels {
    if channel.fraction.is_zero() or is_closed(catalog, parent, channel) { continue }
    channels.push(at)
    fractions.push(channel.rounded_fraction)
  }

  Menu { channels, fractions }
}

// Returns each channel's odds by the table alone, which are 0 if it can't happen. These are the
// summary's "expected", by which a user normalizes a forced sample.
pub fn unforced_odds(catalog: Catalog, parent: Species) -> List<F64> {
  menu = Menu.unforced(catalog, parent)
  var odds = parent.channels.map(_ => 0.0), total = 0.0
  for fraction in menu.fractions { total += fraction }
  for i, at in menu.channels { odds[at] = menu.fractions[i] / total }
  odds
}

// Returns a position in the menu, with odds in proportion to the fractions.
pub fn Menu.pick(self, edit rng: Rng) -> Size {
  require not @channels.is_empty()

  claim result < @channels.size
  claim Rng.weighted.calls.size == 1
  claim any Rng.weighted(_, weights) returned drawn {
    identical(weights, @fractions) and drawn == result
  }

  rng.weighted(@fractions) else panic("a menu's fractions are positive and finite")
}
