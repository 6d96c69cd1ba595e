import tasks
import server/saved_state
import server/scenarios { close, write_bytes, write_file }
import ./board { Board, Live, Timeouts }
import ./lineup { Lineup }
import ./plan { Limits }
import ./reload
import ./saved
import ./helpers/scene {
  ask, dial, dial_all, dial_as, dial_for_jobs, hear, numbered, only_job_at, roster_of, say,
  status_of, tell, token_of, write_roster,
}

with scenarios

const slot_count = 8

// The real main has thousands of slots in a scene.
fn small_relay() -> u8 { relay_with(slot_count) }

fn roomier_relay() -> u8 { relay_with(12) }

fn relay_with(slots: Int) -> u8 {
  callers = roster.load("roster", 2) catch _ { return 2 }
  limits = Limits { handful_size: 2, overlap_limit: 1 }
  first = Lineup(callers, limits, Map(), redeal: false)
  store = saved.database.open_in("data") catch _ { return 1 }
  with saved_state.Store = take store,
      Live = Board(first, Timeouts { answer: 1h, patience: 1h }, Map()).share(),
      reload.Reloads = reload.no_requests() {
    _ = listener.serve(
      "127.0.0.1",
      8090,
      listener.Options { ..options, max_connections: slots },
      _ => {},
      connection => handle_connection(edit connection, slots),
      send_goodbye,
      background: () => reload.answer_requests("roster", limits),
    )
  }

  0
}

// Returns false if the relay is full.
fn knock(name: Str) -> Bool {
  greeting = say(name, "HELLO {token_of(name)}")
  if greeting.starts_with("OK ") { return true }
  expect greeting == "ERR full"
  close(name)
  false
}

type Staff = w1 | w2 | lab | olga
type MachineNumber = Int where 1 <= it <= slot_count

type Event =
  | machines_dial
  | machine_leaves(MachineNumber)
  | staff_dials(Staff)
  | staff_leaves(Staff)

test "a worker or an operator gets a slot, however many machines want one" (events: List<Event>) {
  scenarios.run(small_relay, files: [("roster", roster_of(numbered(slot_count, 2)))], () => {
    var machines_in = Set<Int>(), staff_in = Set<Staff>()
    for event in events.first_items(12) {
      match event {
        :machines_dial => {
          for i in 1..=slot_count {
            if not machines_in.has(i) and knock("m{i}") { machines_in.add(i) }
          }

          expect machines_in.size >= slot_count - Staff.all.size  // They get all the other slots.
        }
        :machine_leaves(i) => if machines_in.swap_remove(i) { close("m{i}") }
        :staff_dials(staff) => if staff_in.add(staff) { expect knock(staff.name) }
        :staff_leaves(staff) => if staff_in.swap_remove(staff) { close(staff.name) }
      }
    }
  })
}

test "machines that sign in at once don't take a kept slot, and one that's in can dial again" {
  scenarios.run(small_relay, files: [("roster", roster_of(numbered(slot_count, 2)))], () => {
    admitted = tasks.map_index(slot_count, i => knock("m{i + 1}"))
    expect admitted.count(is_in => is_in) == 4

    name = "m{(admitted.find(true) else panic("nobody got in")) + 1}"
    expect say("again", "HELLO {token_of(name)}") == "OK machine {name}"
  })
}

test "machines get half of the slots, however many workers the roster lists" {
  scenarios.run(small_relay, files: [("roster", roster_of(numbered(slot_count, 20)))], () => {
    for i in 1..=slot_count { expect knock("m{i}") == (i <= 4) }
  })
}

test "the kept slots follow a reload, but nobody is disconnected to make room" {
  scenarios.run(roomier_relay, files: [("roster", roster_of(numbered(12, 2)))], () => {
    dial("olga")
    for i in 1..=7 { expect knock("m{i}") }
    write_roster(numbered(12, 4))
    expect ask("RELOAD") == ["w3 added", "w4 added"]
    expect not knock("m8")
    for i in 1..=7 { expect say("m{i}", "a\rb") == "FAILED carriage-return" }

    write_roster(numbered(12, 2))
    expect ask("RELOAD") == ["w3 removed", "w4 removed"]
    expect knock("m8") and not knock("m9")
  })
}

test "a worker that a full relay evicts partway through a line hasn't failed" {
  scenarios.run(small_relay, files: [("roster", roster_of(numbered(1, 2)))], () => {
    dial_all(["w1", "olga", "m1"])
    tell("m1", "status")
    job = only_job_at(["w1"])
    for i in 4..=slot_count { dial_as("olga{i}", "olga") }

    // It's never silent for a minute, but takes longer than that over the line.
    for piece in ["DONE ", job.id, " no", "ted"] {
      expect write_bytes("w1", piece, 25s).bytes().is_empty()
    }

    expect dial_for_jobs("w2").map(retried => retried.message) == ["status"]
    expect hear("w1") == "ERR full"
    expect status_of("m1") == "ok"
  })
}
