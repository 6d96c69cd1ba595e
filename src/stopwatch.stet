// The time for which the relay has been running. While the relay is suspended, workers' answers
// wait unread and messages can't be handed out, so that time mustn't count.

// The longest that a running relay leaves its stopwatch unread, apart from a little lateness.
pub const tick_interval = 100ms

const longest_gap = 150ms

// `now` is the latest reading. It falls behind the monotonic clock at each pause.
pub type Stopwatch {
  pub readonly now: MonotonicTime,
  read_at: MonotonicTime,  // by the monotonic clock
  was_paused: Bool = false,
}

pub fn Stopwatch.new() -> Stopwatch {
  now = Clock.monotonic()
  Stopwatch { now, read_at: now }
}

pub fn Stopwatch.read(edit self) -> MonotonicTime {
  // However long the relay was away, the time doesn't jump.
  claim result == @now and result - old @now <= 150ms

  read_at = Clock.monotonic()
  gap = read_at - replace(edit @read_at, read_at)
  is_pause = gap > longest_gap
  if not is_pause {
    @now += gap
  } else if @was_paused {
    @now += tick_interval  // Even a relay that's always late has to notice a hung worker.
  }

  @was_paused = is_pause
  @now
}
