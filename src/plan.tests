fn names(prefix: Str, count: Size) -> List<Name> {
  List.filled_by(count, i => Name("{prefix}{i + 1}"))
}

fn plan_of(handfuls: [(Name, List<Name>)]) -> Plan { Plan(Map.of_pairs(handfuls), 1) }

test "sharing as many workers as the limit is fine, and one more warns about both machines" {
  plan = plan_of([("a", ["w1", "w2", "w3"]), ("b", ["w3", "w4", "w5"]), ("c", ["w4", "w5", "w6"])])
  expect plan.warnings == Map.of_pairs([("b", "c"), ("c", "b")])
}

test "there are no warnings while there's room, and every machine gets a handful when there isn't" {
  limits = Limits { handful_size: 3, overlap_limit: 1 }
  expect deal(names("m", 40), names("w", 20), limits).warnings.is_empty()

  crowded = deal(names("m", 40), names("w", 3), limits)
  expect crowded.warnings.size == 40
  expect crowded.handfuls.values() == List.filled(40, names("w", 3))
}

test "a machine exposes everyone that shares a worker with it, and nobody else" {
  plan =
    plan_of([("a", ["w1", "w2"]), ("b", ["w2", "w3"]), ("c", ["w3", "w4"]), ("d", ["w1", "w2"])])
  exposed = plan.exposed_to("a")
  expect exposed.keys() == ["b", "d"]
  expect exposed["b"] == ["w2"] and exposed["d"] == ["w1", "w2"]
}

test "a plan may have no machines" {
  expect deal([], names("w", 3), Limits { handful_size: 3, overlap_limit: 1 }).handfuls.is_empty()
}
