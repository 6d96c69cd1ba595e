import tasks

// Returns how far a new stopwatch has run after it's read at the end of each gap.
fn time_after(gaps: [Duration]) -> Duration {
  var watch = Stopwatch()
  start = watch.now
  for gap in gaps {
    _ = tasks.sleep(gap)
    _ = watch.read()
  }

  watch.now - start
}

test "a stopwatch keeps time while it's read at every tick, even a little late" {
  expect time_after([100ms, 1ms, 0s, 150ms]) == 251ms
}

test "a stopwatch leaves out a pause" {
  expect time_after([100ms, each(151ms, 1h), 20ms, 3s, 100ms]) == 220ms
}

test "a stopwatch still runs if every reading is late" {
  expect time_after(List.filled(11, 500ms)) == 1s
}
