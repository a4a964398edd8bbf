// Lets work clean up after itself when Ctrl-C, SIGTERM or SIGHUP stops it.
import sockets { SignalQueue }
import unix { SignalKind }

pub data Stopped { signal: SignalKind }

// A look at the queue costs more than a small step of the work does.
const checkpoints_per_look = 1024

// Runs `work` with the signals held back. It has to call its checkpoint often, which fails soon
// after a signal comes. If the work finishes first, this call fails instead.
//
// `sockets.until_signal` won't do here. It lets a second Ctrl-C skip the cleanup, and a large save
// takes some 15% longer inside it.
pub fn at_checkpoints<E>(work: fn(fn() fails Stopped) fails E | Stopped) {
  sockets.receive_signals(heeded_signals(), queue => {
    var checkpoints = 0
    work(() => {
      checkpoints += 1
      if checkpoints % checkpoints_per_look == 0 { stop_if_signaled(queue) }
    })

    stop_if_signaled(queue)
  })
}

// The checkpoint for work that has nothing to clean up.
pub fn never_stop() {}

fn stop_if_signaled(queue: SignalQueue) {
  if queue.next(wait: 0s) is some(signal) { fail Stopped { signal } }
}

// Leaves out any signal that the program was started to ignore, as by nohup or a script's `&`. A
// queue would catch an ignored Ctrl-C, so this asks `Signals.catch`, which doesn't.
fn heeded_signals() -> List<SignalKind> {
  all: List<SignalKind> = [:int, :term, :hup]
  :held(level, heeded) = Signals.catch(all, mutes: false, ms: Int.max_value()) else return all
  if Signals.release(level, failed: false) is some(signal) { fail Stopped { signal } }
  heeded
}
