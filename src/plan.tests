fn names(prefix: Str, count: Size) -> List<Name> {
  List.filled_by(count, i => Name("{prefix}{i + 1}"))
}

fn plan_of(handfuls: [(Name, List<Name>)]) -> Plan { Plan(Map.of_pairs(handfuls), 1) }

test "sharing as many workers as the limit is fine, and one more warns about both machines" {
  plan = plan_of([("a", ["w1", "w2", "w3"]), ("b", ["w3", "w4", "w5"]), ("c", ["w4", "w5", "w6"])])
  expect plan.warnings == Map.of_pairs([("b", "c"), ("c", "b")])
}

test "there are no warnings while there's room, and every machine gets a handful when there isn't" {
  limits = Limits { handful_size: 3, overlap_limit: 1 }
  expect deal(names("m", 40), names("w", 20), limits).warnings.is_empty()

  crowded = deal(names("m", 40), names("w", 3), limits)
  expect crowded.warnings.size == 40
  expect crowded.handfuls.values() == List.filled(40, names("w", 3))
}

test "a machine exposes everyone that shares a worker with it, and nobody else" {
  plan =
    plan_of([("a", ["w1", "w2"]), ("b", ["w2", "w3"]), ("c", ["w3", "w4"]), ("d", ["w1", "w2"])])
  exposed = plan.exposed_to("a")
  expect exposed.keys() == ["b", "d"]
  expect exposed["b"] == ["w2"] and exposed["d"] == ["w1", "w2"]
}

test "a plan may have no machines" {
  expect deal([], names("w", 3), Limits { handful_size: 3, overlap_limit: 1 }).handfuls.is_empty()
}

test "new machines and workers leave the earlier handfuls alone" {
  limits = Limits { handful_size: 3, overlap_limit: 1 }
  before = deal(names("m", 10), names("w", 12), limits)
  after = deal(names("a", 10) + names("m", 10), names("w", 15), limits, before.handfuls)
  for machine, handful in before.handfuls { expect after.handfuls[machine] == handful }
  expect after.warnings.is_empty()
}

test "a retired worker is replaced, and the rest of each handful stays" {
  limits = Limits { handful_size: 3, overlap_limit: 1 }
  before = deal(names("m", 20), names("w", 20), limits)
  after = deal(names("m", 20), names("w", 19), limits, before.handfuls)
  for machine, handful in after.handfuls {
    expect handful.size == 3 and not handful.has("w20")
    expect before.handfuls[machine].all(worker => worker == "w20" or handful.has(worker))
  }

  expect after.warnings.is_empty()
}

test "a handful grows or shrinks to a new size" {
  before = deal(["m1"], names("w", 9), Limits { handful_size: 3, overlap_limit: 1 }).handfuls
  size: Size = each(2, 4)
  after = deal(["m1"], names("w", 9), Limits { handful_size: size, overlap_limit: 1 }, before)
  expect after.handfuls["m1"].size == size
  expect after.handfuls["m1"].count(worker => before["m1"].has(worker)) == min(size, 3)
}
