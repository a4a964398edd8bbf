// decay TABLE PARTICLE [options]
//
// Reads the table, checks that the particle's chains can all end, and writes the events and their
// summary.
import cli
import io
import vectors { Vec3, vec3 }
import ./catalog as catalogs
import ./destination { Destination }
import ./detector { Detector }
import ./event as events
import ./exact
import ./failure { Failure }
import ./forcing
import ./output
import ./plan { Plan }
import ./stopping
import ./summary { Summary }

// Simulates chains of particle decays. Each line of TABLE has one of these forms:
// particle NAME MASS
// decay PARENT FRACTION DAUGHTER DAUGHTER...
// lifetime NAME CTAU
data Options {
  table: cli.File,
  particle: Text,
  momentum: Text = "0,0,0",       // the starting particle's momentum, in the units of the masses
  events: Count = 1,              // how many events to generate
  seed: Int = 1,                  // the same seed always gives the same events
  detector: Text?,                // a particle escapes if it would decay beyond radius R or |z| = Z
  force: List<cli.AnyText>,       // always take this channel: "PARENT -> DAUGHTER DAUGHTER..."
  format: output.Format = :tree,  // trees to read, or a line of JSON for each event
  out: cli.File?,                 // write the events here, and the summary to standard output
}

type Count = Int where it >= 0

Options is cli.Cli {
  table as "TABLE"
  particle as "PARTICLE"
  momentum as "-p --momentum PX,PY,PZ"
  events as "-n --events"
  seed as "-s --seed"
  detector as "--detector R,Z"
  force as "--force CHANNEL"
  format as "-f --format"
  out as "-o --out"
}

fn parse_momentum(text: Str) -> Vec3<F64> {
  [x, y, z] = text.split(',').list()
    else fail Failure.bad_input("--momentum needs three numbers, as in 0,0,12.5")

  vec3(parse_component(x), parse_component(y), parse_component(z))
}

fn parse_component(text: Str) -> F64 { parse_number("--momentum", text) }

fn parse_detector(text: Str) -> Detector {
  [radius, half_length] = text.split(',').list()
    else fail Failure.bad_input("--detector needs two numbers, as in 1000,3000")

  Detector { radius: parse_extent(radius), half_length: parse_extent(half_length) }
}

fn parse_extent(text: Str) -> F64 {
  extent = parse_number("--detector", text)
  if extent <= 0.0 {
    fail Failure.bad_input("--detector: \"{text}\" isn't above 0")
  }

  extent
}

fn parse_number(option: Str, text: Str) -> F64 {
  exact.parse_float(text.trim()) catch problem {
    fail Failure.bad_input("{option}: \"{text}\" {problem.message}")
  }
}

fn read_plan(table: cli.File, particle: Str, has_detector: Bool, forces: [cli.AnyText]) -> Plan {
  text = io.read_text(table.path()) catch e { fail Failure.bad_input("{e}") }
  var catalog = catalogs.parse(text) catch e {
    fail Failure.bad_input("{table.text()}:{e.line_number}: {e.message}")
  }

  if has_detector and not catalog.has_lifetimes {
    fail Failure.bad_input("--detector needs a `lifetime` line, and {table.text()} has none")
  }

  for force in forces {
    forcing.apply(edit catalog, force.text()) catch problem {
      fail Failure.bad_input("--force: \"{force.text()}\" {problem.message}")
    }
  }

  start = catalog.find(particle)
    else fail Failure.bad_input("{table.text()} has no particle named {particle}")

  Plan(catalog, start) catch obstacle { fail Failure.impossible(obstacle.describe(catalog)) }
}

fn run(options: Options) {
  // The events are numbered from 1, with none skipped or repeated, and all have the user's seed.
  claim before events.generate(_, _, seed, number, _) {
    seed == options.seed and number == events.generate.calls.size + 1
  }

  // A run only succeeds if the system has accepted its events and its summary.
  claim if succeeds { io.save_or_print returned _ }
  claim if succeeds { io.write_stdout returned _ or Stderr.write returned :done }

  // An unfinished run has no summary.
  claim before Summary.report(_, _, _) { io.save_or_print returned _ }

  // Only the first fault is reported, so the order of these steps is the order of the refusals.
  momentum = parse_momentum(options.momentum)
  detector = if options.detector is some(text) { parse_detector(text) } else { none }
  has_detector = detector is not none
  plan = read_plan(options.table, options.particle, has_detector, options.force)
  destination = Destination(options.out, options.table)

  var summary = Summary(plan), buffer = ""
  destination.write_events((add, checkpoint) => {
    for number in 1..=options.events {
      var event = events.generate(plan, momentum, options.seed, number, checkpoint)
      if detector is some(cylinder) { event = cylinder.observe(event) }
      summary.add(event)
      output.write(options.format, plan.catalog, event, has_detector, edit buffer, add)
    }
  })

  destination.write_summary(summary.report(plan, options.seed))
}

fn report(exit_code: u8, message: Str) -> u8 {
  io.print_error("decay: {message}")
  exit_code
}

fn main() -> u8 {
  options = cli.read<Options>("decay") catch e { return cli.report(e) }
  run(options) catch failure {
    return match failure {
      :impossible(message) => report(1, message)
      :bad_input(message) => report(2, message)
      :write_failed(message) => report(3, message)
      :stopped(signal) => {
        stopping.end_by(signal)
        signal.exit_code()
      }
    }
  }

  0
}
