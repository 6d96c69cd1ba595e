const start = MonotonicTime.distant_past()

fn answer_at(at: MonotonicTime) -> WorkerAnswer { WorkerAnswer { worker: "w2", answered_at: at } }

// Returns the machine to quarantine.
fn Inquiry.crash(edit self, worker: Name, talkers: [Name]) -> Name? {
  @record_failure(worker, Set.of(talkers), Moment.epoch())?.machine
}

test "the machine that two failures have in common is quarantined, with both as evidence" {
  var inquiry = Inquiry()
  expect inquiry.crash("w1", ["a", "bad", "b"]) is none

  later = Moment.epoch() + 5s
  verdict = inquiry.record_failure("w2", Set.of(["c", "bad"]), later) else panic("no verdict")
  expect verdict.machine == "bad"
  expect verdict.quarantine.failures == Map.of_pairs([("w1", Moment.epoch()), ("w2", later)])
}

test "one worker's failures are never enough, even with nobody else to blame" {
  var inquiry = Inquiry()
  for _ in 0..10 { expect inquiry.crash("w1", ["a"]) is none }
}

test "failures with no machine in common point to nobody" {
  var inquiry = Inquiry()
  expect inquiry.crash("w1", ["a"]) is none
  expect inquiry.crash("w2", ["b"]) is none
  expect inquiry.crash("w3", []) is none
}

test "a tie waits for a failure that breaks it" {
  var inquiry = Inquiry()
  expect inquiry.crash("w1", ["a", "bad"]) is none
  expect inquiry.crash("w2", ["a", "bad"]) is none
  expect inquiry.is_tied("a") and inquiry.is_tied("bad")
  expect inquiry.crash(each("w1", "w3"), ["bad"]) == "bad"
  expect inquiry.failures_of("a").is_empty()
}

test "a tie is tried in eight groups at most, and each failure makes the groups smaller" {
  var inquiry = Inquiry()
  crowd = List.filled_by(120, i => Name("m{i}"))
  for worker in ["w1", "w2"] { expect inquiry.crash(Name(worker), crowd) is none }
  expect inquiry.tie_of("m0") == Tie { strikes: 2, group_size: 15 }

  // Those who aren't level with it don't make its group any larger.
  expect inquiry.crash("w3", crowd[..15] + List.filled_by(99, i => Name("new{i}"))) is none
  expect inquiry.tie_of("m0") == Tie { strikes: 3, group_size: 2 }
  expect inquiry.tie_of("m15") == Tie { strikes: 2, group_size: 15 }
  expect inquiry.tie_of("new0") is none

  expect inquiry.crash("w1", crowd[..2]) is none
  expect inquiry.tie_of("m0") == Tie { strikes: 4, group_size: 1 }
}

test "a bystander doesn't draw level with a machine that has been at more failures" {
  var inquiry = Inquiry()
  expect inquiry.crash("w1", ["a", "bad"]) is none
  expect inquiry.crash("w2", ["a", "b", "bad"]) is none
  expect inquiry.crash("w1", ["b", "bad"]) == "bad"
}

test "a failure that has been explained isn't held against a bystander" {
  var inquiry = Inquiry()
  expect inquiry.crash("w1", ["a", "bad"]) is none
  expect inquiry.crash("w2", ["bad"]) == "bad"
  expect inquiry.crash("w3", ["a"]) is none
  expect inquiry.failures_of("a").keys() == ["w3"]
}

test "a suspect is cleared once a worker has answered it and survived" {
  var inquiry = Inquiry()
  _ = inquiry.crash("w1", ["a", "silent"])
  inquiry.record_answer("a", answer_at(start))
  inquiry.record_answer("a", answer_at(start + 900ms))
  inquiry.clear_harmless(_ => false)
  expect inquiry.failures_of("a").size == 1

  inquiry.clear_harmless(answer => answer == answer_at(start))
  expect inquiry.failures_of("a").is_empty()
  expect inquiry.failures_of("silent").size == 1
}

test "an answer doesn't clear a suspect if its worker then fails" {
  var inquiry = Inquiry()
  _ = inquiry.crash("w1", ["a"])
  inquiry.record_answer("a", answer_at(start))
  _ = inquiry.crash("w1", ["a"])
  inquiry.clear_harmless(_ => true)
  expect inquiry.failures_of("a").size == 1
}

type Worker = w1 | w2 | w3 | w4
type Bystander = a | b | c

test "nobody else is quarantined while one machine is at every failure" (
  failures: List<(Worker, List<Bystander>)>,
) {
  var inquiry = Inquiry()
  for (worker, bystanders) in failures {
    talkers = bystanders.map(bystander => Name(bystander.name)) + ["bad"]
    expect inquiry.crash(Name(worker.name), talkers) is none | some("bad")
  }
}
