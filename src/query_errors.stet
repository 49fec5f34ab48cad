// What can go wrong in `query`.

// Why a request that wasn't kissed gave no sample.
pub type Miss = no_reply | unreachable | contradictory

pub Miss is Shown {
  fn text(self) -> LogLine {
    match self {
      :no_reply => "the server didn't reply"
      :unreachable => "the server couldn't be reached"
      :contradictory => "the timestamps contradict each other"
    }
  }
}

// Why the whole command failed.
pub type Error = not_connected(reason: LogLine) | socket_failed | no_samples

pub Error is Shown {
  fn text(self) -> LogLine {
    match self {
      :not_connected(reason) => "couldn't connect: {reason}"
      :socket_failed => "the socket failed"
      :no_samples => "no request gave a usable sample"
    }
  }
}
