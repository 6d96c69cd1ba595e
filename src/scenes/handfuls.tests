// What an operator is shown of the handfuls.
import server/scenarios { checkpoint }
import ../helpers/relay { restart, with_relay }
import ../helpers/scene { ask, field, handful_of, numbered, say }

with scenarios

test "an operator sees everyone who is exposed to a machine, with the most exposed first" {
  with_relay(numbered(12, 7), () => {
    expect ask("MACHINES").size == 12
    handful = handful_of("m1")
    listed = ask("EXPOSED m1")

    var expected = List<Text>()
    for i in 2..=12 {
      shared = handful_of("m{i}").filter(worker => handful.has(worker))
      if shared.size > 0 {
        expected.push("m{i} shares={shared.join(",")} keeps={3 - shared.size}")
      }
    }

    expect listed.sorted() == expected.sorted()
    expect listed.map(line => field(line, "keeps")).is_sorted()
  })
}

test "handfuls that fit raise no warning" {
  with_relay(numbered(12, 12), () => { expect ask("WARNINGS").is_empty() })
}

test "an overlap beyond the limit is logged at every start, and listed" {
  with_relay(numbered(2, 3), () => {
    since = checkpoint()
    restart()
    expect since.was_logged("warning: the handful of m1 overlaps that of m2 beyond the limit")
    expect ask("WARNINGS") == ["m1 overlaps=m2 shares=w1,w2,w3", "m2 overlaps=m1 shares=w1,w2,w3"]
  })
}

test "an operator's mistake is refused, and the connection stays open" {
  with_relay(numbered(1, 3), () => {
    for command in ["", "EXPOSED", "WARNINGS now", "DANCE"] {
      expect say("olga", command) == "ERR bad-command"
    }

    for name in ["m9", "w1", "m,1"] {
      expect say("olga", "EXPOSED {name}") == "ERR unknown-machine"
    }

    expect ask("EXPOSED m1").is_empty()
  })
}
