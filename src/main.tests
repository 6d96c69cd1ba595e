// These tests run the real main on a simulated network, disk and clock. They cover starting it and
// signing in, and scenes/ has a file for each of the other topics.
import server/scenarios { run_command, start, write_bytes, write_file }
import ./helpers/relay { arguments, arguments_with, defaults, with_relay }
import ./helpers/scene {
  dial, dial_all, expect_echo, expect_last_words, numbered, roster_of, say, token_of,
}

with scenarios

test "a token decides its caller's name and role" {
  with_relay(numbered(1, 3), () => {
    expect say("a", "HELLO {token_of("m1")}") == "OK machine m1"
    expect say("b", "HELLO {token_of("w2")}") == "OK worker w2"
    expect say("c", "HELLO {token_of("lab")}") == "OK test-worker lab"
    expect say("d", "HELLO {token_of("olga")}") == "OK operator olga"
  })
}

test "a stranger is turned away, and what it sends next isn't read" {
  with_relay(numbered(1, 3), () => {
    (first_line, answer) = each(("HELLO guess", "ERR denied\n"), ("WORKERS", "ERR bad-command\n"))
    reply = write_bytes("stranger", "{first_line}\nHELLO {token_of("olga")}\n", 1s)
    expect reply.bytes() == answer
    expect reply.is_closed()
  })
}

test "a caller's or an operator's overlong line ends its connection" {
  with_relay("atm1 w1 w2 w3", defaults, () => {
    expect_last_words("stranger", "HELLO {"x".repeat(2_000)}\n", "ERR too-long\n")
    expect_last_words("olga", "{"x".repeat(2_000)}\n", "ERR too-long\n")
  })
}

test "a caller has ten seconds to sign in, and a machine may then be silent for longer" {
  with_relay("atm1 w1 w2 w3", defaults, () => {
    dial("atm1")
    first = write_bytes("silent", "", 9s)
    last = write_bytes("silent", "", 2s)
    expect not first.is_closed() and last.is_closed()
    expect first.bytes().is_empty() and last.bytes().is_empty()

    dial("w1")
    expect_echo()
  })
}

test "the relay doesn't start with a bad roster" {
  (extra_line, reason) = each(
    ("m,2 1 {token_of("x")}", "isn't 1 to 63 letters"),
    ("x 5 {token_of("x")}", "needs a role from 1 to 4"),
    ("olga 0 {token_of("x")}", "needs a role from 1 to 4"),
    ("m1 2 {token_of("x")}", "has two roles"),
    ("x 3 {token_of("x")}", "exactly one test worker"),
  )
  scenarios.run(main, autostart: false, () => {
    write_file("roster", "{roster_of(numbered(1, 3))}{extra_line}\n")
    run = run_command(arguments)
    expect run.exit_code == 2
    expect run.stderr.contains(reason)
  })
}

table Listed | role: Int {
  m1         | 1
  w1         | 2
  lab        | 3
  olga       | 4
}

type RoleNumber = Int where 0 <= it <= 1 << 30

test "a name's second token is accepted only with the same role as its first" (
  listed: Listed,
  role: RoleNumber,
  is_first: Bool,
) {
  scenarios.run(main, autostart: false, () => {
    line = "{listed.name}\t{role} {token_of("x")}\n"
    others = "# role 0 comment\n#retired 0 {token_of("y")}\n{roster_of(numbered(1, 3))}"
    write_file("roster", if is_first { line + others } else { others + line })
    if role == listed.role {
      start(arguments_with(defaults))
      expect say("x", "HELLO {token_of("x")}").ends_with(" {listed.name}")
    } else {
      expect run_command(arguments).exit_code == 2
    }
  })
}

test "the relay doesn't start with limits that it can't keep" {
  (option, reason) = each(
    ("--handful 4", "there are 3 workers, and a handful takes 4"),
    ("--handful 1 --overlap 0", "at least 2"),
    ("--overlap 3", "--overlap has to be less than --handful"),
  )
  scenarios.run(main, autostart: false, files: [("roster", roster_of(numbered(1, 3)))], () => {
    run = run_command("{arguments} {option}")
    expect run.exit_code == 2
    expect run.stderr.contains(reason)
  })
}

test "--release-after takes only a whole number from 1 up" {
  scenarios.run(main, autostart: false, files: [("roster", roster_of(numbered(1, 3)))], () => {
    value = each("0", "-1", "soon", "1.5", "")
    run = run_command("{arguments} --release-after {value}")
    expect run.exit_code == 2 and run.stderr.contains("--release-after")
  })
}

test "--timeout and --patience have to be at least a second" {
  scenarios.run(main, autostart: false, files: [("roster", roster_of("atm1 w1 w2 w3"))], () => {
    for option in ["--timeout", "--patience"] {
      run = run_command("{arguments} {option} 999ms")
      expect run.exit_code == 2 and run.stdout == ""
      expect run.stderr.contains(option) and run.stderr.contains("has to be at least 1s")
    }

    start(arguments_with("--timeout 1s --patience 1s"))
    dial("atm1")
  })
}

test "a second relay on the same data exits with 3, and the first goes on" {
  with_relay("atm1 w1 w2 w3", defaults, () => {
    expect run_command("--listen 127.0.0.1:8091 --roster roster").exit_code == 3
    dial_all(["w1", "atm1"])
    expect_echo()
  })
}
