// This machine's date and time, as the protocol counts it.
import unix
import ./wire { Timestamp }

pub data OutOfRange {}

pub OutOfRange is Shown {
  fn text(self) -> LogLine { "this machine's clock is set before 1970" }
}

// `Clock.now` would only give microseconds.
pub fn now() -> Timestamp {
  claim Process.read_clock.calls.size == 1
  claim every Process.read_clock(clock) returned reading {
    clock is :wall and if reading >= 0 { succeeds and result == reading } else { fails }
  }

  Timestamp.of(Process.read_clock(:wall)) else fail OutOfRange {}
}
