// The ways that a run can fail. Each Text is the message for the user.
import unix

pub type Failure =
  | impossible(Text)
  | bad_input(Text)
  | write_failed(Text)
  | stopped(unix.SignalKind)
