// Lets work clean up after itself when Ctrl-C, a closed terminal or a batch system stops it.
import io
import sockets { SignalQueue }
import unix { SignalKind }

pub data Stopped { signal: SignalKind }

// A look at the queue costs more than a small step of the work does.
const checkpoints_per_look = 1024

// How long a stop waits for the system to notice a CPU limit. Linux takes 10 ms or less.
const cpu_limit_patience = 500ms

// Runs `work` with the signals held back. It has to call its checkpoint often, which fails soon
// after a signal comes. If the work finishes first, this call fails instead.
//
// `sockets.until_signal` won't do here. It lets a second Ctrl-C skip the cleanup, and a large save
// takes some 15% longer inside it.
pub fn at_checkpoints<E>(work: fn(fn() fails Stopped) fails E | Stopped) {
  sockets.receive_signals(heeded_signals(), queue => {
    var checkpoints = 0
    work(() => {
      checkpoints += 1
      if checkpoints % checkpoints_per_look == 0 { stop_if_signaled(queue) }
    })

    stop_if_signaled(queue)
  })
}

fn stop_if_signaled(queue: SignalQueue) {
  if queue.next(wait: 0s) is some(signal) { fail Stopped { signal } }
}

// Has the program end by this signal, at the latest when `main` returns.
pub fn end_by(signal: SignalKind) {
  Signals.exit_with_signal(signal)
  if signal == :xcpu { run_into_cpu_limit() }
}

// `exit_with_signal` alone loses a race about once in 700 stops on a busy machine, and then exits
// with code 152. It sends SIGXCPU again, which the runtime's own signal thread may take first. The
// other five signals dump no core, so Linux ends the program before that thread can take them.
//
// So this has the system send SIGXCPU while `main` is still running, and that thread ends the
// program. Sending it ourselves would need `ProcessControl.signal`, which can reach any process.
fn run_into_cpu_limit() {
  :ok(_, hard) = Process.resource_limit(:cpu) else return
  if ProcessControl.set_resource_limit(:cpu, 0, hard) is :failed(_) { return }

  // The limit is only checked while the program is running, so a sleep won't do.
  start = Clock.monotonic()
  while Clock.monotonic() - start < cpu_limit_patience {}
}

// Leaves out any signal that the program was started to ignore, as by nohup or a script's `&`,
// since a queue would catch it anyway.
fn heeded_signals() -> List<SignalKind> { heeded_stop_signals() + heeded_user_signals() }

// `Signals.catch` leaves out those that are ignored, on any system.
fn heeded_stop_signals() -> List<SignalKind> {
  all: List<SignalKind> = [:int, :term, :hup, :xcpu]
  :held(level, heeded) = Signals.catch(all, mutes: false, ms: Int.max_value()) else return all
  if Signals.release(level, failed: false) is some(signal) { fail Stopped { signal } }
  heeded
}

// `Signals.catch` doesn't take these two. If the system can't say whether they're ignored, they're
// left alone, since a hidden file does less harm than a run that stops when it shouldn't.
fn heeded_user_signals() -> List<SignalKind> {
  status = io.read("/proc/self/status") catch _ { return [] }
  all: List<SignalKind> = [:usr1, :usr2]
  all.filter(signal => is_ignored(signal, status.utf8_lossy()) == false)
}

// Linux gives the ignored signals as a mask in hexadecimal, whose lowest bit is for signal 1.
fn is_ignored(signal: SignalKind, status: Str) -> Bool? {
  line = try status.lines().first_where(each => each.starts_with("SigIgn:"))
  digits = line.trim_prefix("SigIgn:").trim()  // The whole mask may not fit in an Int.
  bit = signal.number - 1
  digit = try (try digits.get(digits.size - 1 - bit / 4)).to_digit(16)
  (digit >> (bit % 4)) & 1 == 1
}
