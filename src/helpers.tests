// What the tests of several modules share.
//
// The statistical checks are given fixed seeds, so they never fail on one run and pass on the next.
// A fair sample fails any one of them about once in 10,000 seeds.
import ./catalog as catalogs { Catalog }
import ./plan { Plan }

// A particle's name, and the position of the channel that it's forced to take.
pub type Forced = (Str, Size)

// A semicolon separates the table's lines.
pub fn catalog_for(lines: Str, forced: Forced? = none) -> Catalog {
  var catalog = catalogs.parse(lines.replace(";", "\n"))
  if forced is some((name, channel)) {
    catalog.force(catalog.find(name) else panic("the table has no such particle"), channel)
  }

  catalog
}

// The run starts with the table's first particle.
pub fn plan_for(lines: Str, forced: Forced? = none) -> Plan { Plan(catalog_for(lines, forced), 0) }

// Checks that the values are spread evenly from 0 to 1, by Kolmogorov and Smirnov's test.
pub fn expect_uniform(values: [F64]) {
  expect values.size >= 1000  // A much smaller sample would pass with any shape.

  count = F64(values.size)
  for rank, value in values.sorted_by(value => value) {
    expect (value - F64(rank) / count).abs() < 2.2 / count.sqrt()
  }
}

// Checks that a count is within four standard deviations of its share of the trials.
pub fn expect_share(count: Int, trials: Int, share: F64) {
  expect trials >= 1000

  mean = F64(trials) * share
  expect F64(count).is_near(mean, 4.0 * (mean * (1.0 - share)).sqrt())
}
