// Starting, reloading and stopping the real main, on a simulated network, disk and clock.
import server/scenarios { checkpoint, close, send_sigterm, start }
import ../main
import ./scene { ask, dial, roster_of, write_roster }

pub const arguments = "--listen 127.0.0.1:8090 --roster roster"

// Options for a scene. With a long timeout, its workers needn't answer pings.
pub const long_timeout = "--timeout 1h"
pub const pairs = "--handful 2 --timeout 1h"
pub const defaults = ""

pub fn arguments_with(options: Str) -> List<Text> {
  "{arguments} {options}".words().map(word => Text(word))
}

// Starts a relay whose roster has these names, and connects olga.
pub fn with_relay(names: Str, options: Str = long_timeout, scene: fn()) {
  scenarios.run(
    main.main,
    settings: "{arguments} {options}".words().list(),
    files: [("roster", roster_of(names))],
    () => {
      dial("olga")
      scene()
    },
  )
}

// Starts the relay again, and reconnects olga. It keeps its options unless it's given new ones.
pub fn restart(options: Str? = none) {
  close("olga")
  start(if options is some(given) { arguments_with(given) } else { [] })
  dial("olga")
}

// Stops the relay, which has to exit with 0 within the limit.
pub fn stop_within(limit: Duration) {
  since = checkpoint()
  send_sigterm()
  expect since.exit_codes() == [0] and checkpoint().at - since.at < limit.ms()
}

pub fn reload_with(names: Str) -> List<Text> {
  write_roster(names)
  ask("RELOAD")
}

pub fn drops_since(since: scenarios.Checkpoint, machine: Str = "m1") -> Int {
  since.log_lines().count(line => line == "dropped messages from {machine}")
}
