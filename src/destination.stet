// Where a run's events and its summary go.
//
// The events go to `--out`, or to standard output if there's none. The summary stays out of their
// way: it goes to standard error if they have standard output, and otherwise to standard output.
// An `--out` is refused if it's the table, or if saving it would replace the summary's file.
import cli
import file_details
import io
import ./checkpoints { never_stop }
import ./failure { Failure }
import ./hidden_files
import ./stopping { Stopped }

pub type Destination { out: Path?, target: Target, events_have_stdout: Bool }

// "File or stream" is two questions, since a stream can lead to a file that the shell opened. With
// `-o /dev/fd/3 3> ev.txt`, the events end up in a file, but no file is replaced.
type Target {
  is_file: Bool,    // the events end up in a file, so writing them never waits for a reader
  replaced: Path?,  // the file that's replaced or created all at once, by way of a hidden one
}

// A pipe, a terminal or a device. With no `--out`, standard output is taken for one.
fn Target.stream() -> Target { Target { is_file: false, replaced: none } }

// Everything is asked here, before the events are written, since saving them replaces their file.
pub fn Destination.new(out: cli.File?, table: cli.File) -> Destination {
  path = out?.path()
    else return Destination { out: none, target: Target.stream(), events_have_stdout: true }

  Destination.named(path, table.path()) catch io.Error(e) { fail Failure.write_failed("{e}") }
}

fn Destination.named(out: Path, table: Path) -> Destination {
  if io.is_same_file(out, table) { fail Failure.bad_input("--out would overwrite the table") }

  events_have_stdout = io.is_same_file(out, "/dev/stdout")
  target = Target.of(out)
  if events_have_stdout and target.replaced is some(file) and would_replace_stderr(file) {
    fail Failure.bad_input("--out would replace the file that the summary is going to")
  }

  Destination { out, target, events_have_stdout }
}

fn Target.of(out: Path) -> Target {
  // This follows every link, so it says what the events end up in.
  end = io.stat(out) catch e { fail events_failure(e) }
  if end is some(stat) and stat.kind != :file { return Target.stream() }

  Target { is_file: true, replaced: file_to_replace(out) }
}

// This follows only the links that a save would, and so none that leads to an open stream.
fn file_to_replace(out: Path) -> Path? {
  // A link that can't be followed is one to a stream, or else the save will report it.
  file = file_details.resolve_link(out) catch _ { return none }
  found = file_details.metadata(file, follow: false) catch _ { return none }
  if found is some(metadata) and metadata.kind != :file { none } else { file }
}

// A save replaces only one name of a file, so it spares a stream that has another hard link open.
fn would_replace_stderr(file: Path) -> Bool {
  replaced = file_details.metadata(file, follow: false) else return false
  stderr = file_details.metadata("/dev/stderr", follow: true) else return false
  replaced.is_same_file(stderr)
    and (replaced.links == 1 or Disk.real_path(file) == Disk.real_path("/dev/stderr"))
}

// Gives `fill` a function that adds to the events, and a checkpoint that it has to call often.
pub fn Destination.write_events(
  self,
  fill: fn(fn([u8]) fails io.Error, fn() fails Stopped) fails io.Error | Stopped,
) {
  // What killed runs have left goes before the events are saved, since those may need its room.
  hidden = if @target.replaced is some(file) { hidden_files.find(file) } else { none }
  if hidden is some(files) { files.remove_abandoned() }

  @target.with_clean_stop(checkpoint => {
    io.save_or_print(@out, add => fill(add, checkpoint))
  }) catch e {
    match e {
      io.Error(error) => fail events_failure(error)
      Stopped(stopped) => fail Failure.stopped(stopped.signal)
    }
  }

  // A run that had just been killed may have still been exiting the first time.
  if hidden is some(files) { files.remove_abandoned() }
}

// A run that writes a file stops at a checkpoint, so that it can remove any hidden file. A stream
// leaves nothing behind and may block forever on its reader, so a signal has to end that at once.
fn Target.with_clean_stop(self, write: fn(fn() fails Stopped) fails io.Error | Stopped) {
  if @is_file { stopping.at_checkpoints(write) } else { write(never_stop) }
}

fn events_failure(error: io.Error) -> Failure {
  :write_failed("couldn't write the events: {error}")
}

pub fn Destination.write_summary(self, summary: Str) {
  if not @events_have_stdout {
    io.write_stdout(summary) catch e {
      fail Failure.write_failed("couldn't write the summary: {e}")
    }
  } else if Stderr.write(summary) is :failed(_) {
    fail Failure.write_failed("couldn't write the summary to standard error")
  }
}
