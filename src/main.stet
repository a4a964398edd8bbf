// decay TABLE PARTICLE [options]
//
// Reads the table, checks that the particle's chains can all end, and writes the events and their
// summary.
import cli
import file_details
import io
import unix
import vectors { Vec3, vec3 }
import ./catalog as catalogs
import ./detector { Detector }
import ./event as events
import ./exact
import ./forcing
import ./hidden_files
import ./output
import ./plan { Plan }
import ./stopping { Stopped }
import ./summary { Summary }

// Simulates chains of particle decays. Each line of TABLE has one of these forms:
// particle NAME MASS
// decay PARENT FRACTION DAUGHTER DAUGHTER...
// lifetime NAME CTAU
data Options {
  table: cli.File,
  particle: Text,
  momentum: Text = "0,0,0",       // the starting particle's momentum, in the units of the masses
  events: Count = 1,              // how many events to generate
  seed: Int = 1,                  // the same seed always gives the same events
  detector: Text?,                // a particle escapes if it would decay beyond radius R or |z| = Z
  force: List<cli.AnyText>,       // always take this channel: "PARENT -> DAUGHTER DAUGHTER..."
  format: output.Format = :tree,  // trees to read, or a line of JSON for each event
  out: cli.File?,                 // write the events here, and the summary to standard output
}

type Count = Int where it >= 0

Options is cli.Cli {
  table as "TABLE"
  particle as "PARTICLE"
  momentum as "-p --momentum PX,PY,PZ"
  events as "-n --events"
  seed as "-s --seed"
  detector as "--detector R,Z"
  force as "--force CHANNEL"
  format as "-f --format"
  out as "-o --out"
}

// The ways that a run can fail. Each Text is the message for the user.
type Failure = impossible(Text) | bad_input(Text) | write_failed(Text) | stopped(unix.SignalKind)

fn parse_momentum(text: Str) -> Vec3<F64> {
  [x, y, z] = text.split(',').list()
    else fail Failure.bad_input("--momentum needs three numbers, as in 0,0,12.5")

  vec3(parse_component(x), parse_component(y), parse_component(z))
}

fn parse_component(text: Str) -> F64 { parse_number("--momentum", text) }

fn parse_detector(text: Str) -> Detector {
  [radius, half_length] = text.split(',').list()
    else fail Failure.bad_input("--detector needs two numbers, as in 1000,3000")

  Detector { radius: parse_extent(radius), half_length: parse_extent(half_length) }
}

fn parse_extent(text: Str) -> F64 {
  extent = parse_number("--detector", text)
  if extent <= 0.0 {
    fail Failure.bad_input("--detector: \"{text}\" isn't above 0")
  }

  extent
}

fn parse_number(option: Str, text: Str) -> F64 {
  exact.parse_float(text.trim()) catch problem {
    fail Failure.bad_input("{option}: \"{text}\" {problem.message}")
  }
}

fn read_plan(table: cli.File, particle: Str, has_detector: Bool, forces: [cli.AnyText]) -> Plan {
  text = io.read_text(table.path()) catch e { fail Failure.bad_input("{e}") }
  var catalog = catalogs.parse(text) catch e {
    fail Failure.bad_input("{table.text()}:{e.line_number}: {e.message}")
  }

  if has_detector and not catalog.has_lifetimes {
    fail Failure.bad_input("--detector needs a `lifetime` line, and {table.text()} has none")
  }

  for force in forces {
    forcing.apply(edit catalog, force.text()) catch problem {
      fail Failure.bad_input("--force: \"{force.text()}\" {problem.message}")
    }
  }

  start = catalog.find(particle)
    else fail Failure.bad_input("{table.text()} has no particle named {particle}")

  Plan(catalog, start) catch obstacle { fail Failure.impossible(obstacle.describe(catalog)) }
}

fn check_is_not_table(out: cli.File, table: cli.File) {
  is_table = io.is_same_file(out.path(), table.path()) catch e { fail Failure.write_failed("{e}") }
  if is_table { fail Failure.bad_input("--out would overwrite the table") }
}

fn is_stdout(out: cli.File) -> Bool {
  io.is_same_file(out.path(), "/dev/stdout") catch e { fail Failure.write_failed("{e}") }
}

// Returns the file that saving the events will replace or create, or none if they go to a stream.
fn saved_file(out: cli.File) -> Path? {
  // A link that can't be followed is one to a stream, or else the save will report it.
  file = file_details.resolve_link(out.path()) catch _ { return none }
  found = file_details.metadata(file, follow: false) catch _ { return none }
  if found is some(metadata) and metadata.kind != :file { none } else { file }
}

// A save replaces only one name of a file, so it spares a stream that has another hard link open.
fn would_replace_stderr(file: Path) -> Bool {
  replaced = file_details.metadata(file, follow: false) else return false
  stderr = file_details.metadata("/dev/stderr", follow: true) else return false
  replaced.is_same_file(stderr)
    and (replaced.links == 1 or Disk.real_path(file) == Disk.real_path("/dev/stderr"))
}

fn check_spares_stderr(file: Path) {
  is_replaced = would_replace_stderr(file) catch e { fail Failure.write_failed("{e}") }
  if is_replaced {
    fail Failure.bad_input("--out would replace the file that the summary is going to")
  }
}

fn is_file_or_absent(out: cli.File) -> Bool {
  stat = io.stat(out.path()) else return true
  stat.kind == :file
}

// A file is saved by way of a hidden one, which a stopped run has to remove. Any other output
// leaves nothing behind and may block forever on its reader, so a signal has to end that at once.
fn with_clean_stop(out: cli.File?, write: fn(fn() fails Stopped) fails io.Error | Stopped) {
  if out is some(file) and is_file_or_absent(file) {
    stopping.at_checkpoints(write)
  } else {
    write(stopping.never_stop)
  }
}

fn run(options: Options) {
  // The events are numbered from 1, with none skipped or repeated, and all have the user's seed.
  claim before events.generate(_, _, seed, number, _) {
    seed == options.seed and number == events.generate.calls.size + 1
  }

  // A run only succeeds if the system has accepted its events and its summary.
  claim if succeeds { io.save_or_print returned _ }
  claim if succeeds { io.write_stdout returned _ or Stderr.write returned :done }

  // An unfinished run has no summary.
  claim before Summary.report(_, _, _) { io.save_or_print returned _ }

  momentum = parse_momentum(options.momentum)
  detector = if options.detector is some(text) { parse_detector(text) } else { none }
  has_detector = detector is not none
  plan = read_plan(options.table, options.particle, has_detector, options.force)
  if options.out is some(out) { check_is_not_table(out, options.table) }

  // These are asked first, since saving the events replaces their file.
  is_stdout_free = options.out is some(out) and not is_stdout(out)
  saved = if options.out is some(out) { saved_file(out) } else { none }
  if not is_stdout_free and saved is some(file) { check_spares_stderr(file) }

  // What killed runs have left goes before the events are saved, since those may need its room.
  hidden = if saved is some(file) { hidden_files.find(file) } else { none }
  if hidden is some(files) { files.remove_abandoned() }

  var summary = Summary(plan), buffer = ""
  with_clean_stop(options.out, checkpoint => {
    io.save_or_print(options.out?.path(), add => {
      for number in 1..=options.events {
        var event = events.generate(plan, momentum, options.seed, number, checkpoint)
        if detector is some(cylinder) { event = cylinder.observe(event) }
        summary.add(event)
        output.write(options.format, plan.catalog, event, has_detector, edit buffer, add)
      }
    })
  }) catch e {
    match e {
      io.Error(error) => fail Failure.write_failed("couldn't write the events: {error}")
      Stopped(stopped) => fail Failure.stopped(stopped.signal)
    }
  }

  // A run that had just been killed may have still been exiting the first time.
  if hidden is some(files) { files.remove_abandoned() }

  // The summary stays out of the stream that has the events.
  counts = summary.report(plan, options.seed)
  if is_stdout_free {
    io.write_stdout(counts) catch e { fail Failure.write_failed("couldn't write the summary: {e}") }
  } else if Stderr.write(counts) is :failed(_) {
    fail Failure.write_failed("couldn't write the summary to standard error")
  }
}

fn report(exit_code: u8, message: Str) -> u8 {
  io.print_error("decay: {message}")
  exit_code
}

fn main() -> u8 {
  options = cli.read<Options>("decay") catch e { return cli.report(e) }
  run(options) catch failure {
    return match failure {
      :impossible(message) => report(1, message)
      :bad_input(message) => report(2, message)
      :write_failed(message) => report(3, message)
      :stopped(signal) => {
        Signals.exit_with_signal(signal)
        signal.exit_code()
      }
    }
  }

  0
}
