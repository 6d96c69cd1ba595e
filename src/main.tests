// These tests run the real main on a simulated network, disk and clock.
import server/scenarios { run_command, write_bytes, write_file }
import ./scene { roster_of, say, token_of }

with scenarios

const arguments: List<Str> = ["--listen", "127.0.0.1:8090", "--roster", "roster"]

fn with_relay(machines: Size, workers: Size, scene: fn()) {
  scenarios.run(main, settings: arguments, files: [("roster", roster_of(machines, workers))], scene)
}

// ## Signing in

test "a token decides its caller's name and role" {
  with_relay(1, 3, () => {
    expect say("a", "HELLO {token_of("m1")}") == "OK machine m1"
    expect say("b", "HELLO {token_of("w2")}") == "OK worker w2"
    expect say("c", "HELLO {token_of("lab")}") == "OK test-worker lab"
    expect say("d", "HELLO {token_of("olga")}") == "OK operator olga"
  })
}

test "a stranger is turned away, and what it sends next isn't read" {
  with_relay(1, 3, () => {
    (first_line, answer) = each(("HELLO guess", "ERR denied\n"), ("WORKERS", "ERR bad-command\n"))
    reply = write_bytes("stranger", "{first_line}\nHELLO {token_of("olga")}\n", 1s)
    expect reply.bytes() == answer
    expect reply.is_closed()
  })
}

test "the relay doesn't start with a bad roster" {
  (extra_line, reason) = each(
    ("m,2 1 {token_of("x")}", "isn't 1 to 63 letters"),
    ("x 5 {token_of("x")}", "needs a role from 1 to 4"),
    ("m1 2 {token_of("x")}", "has two roles"),
  )
  scenarios.run(main, autostart: false, () => {
    write_file("roster", "{roster_of(1, 3)}{extra_line}\n")
    run = run_command(arguments.join(" "))
    expect run.exit_code == 2
    expect run.stderr.contains(reason)
  })
}
