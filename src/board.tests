// These tests drive the board through random histories. The World plays the machines and workers,
// and checks the rules in NOTES.md against its own record of who was sent what.
import ./plan { Limits }
import ./roster { Role, Withdrawn }
import ./helpers/scene { caller_with, lineup_of }

const machine_names: List<Name> = ["m0", "m1", "m2", "m3", "m4"]
const worker_names: List<Name> = ["w0", "w1", "w2", "w3", "w4", "w5"]
const all_workers: List<Name> = worker_names + ["lab"]

data FakeMachine { session: Session, token: Text, awaits: Text? = none }

data FakeWorker {
  session: Session,
  token: Text,
  heard_at: MonotonicTime,
  jobs: List<Job> = [],
  answers: List<(Name, MonotonicTime)> = [],  // those that it hasn't yet shown itself to survive
  is_frozen: Bool = false,
  is_dismissed: Bool = false,
}

type World {
  board: Board,
  limits: Limits,
  release_after: RunLength?,
  tokens: Map<Name, Text>,  // the roster
  handfuls: Map<Name, List<Name>>,
  senders: Map<List<u8>, Text> = Map(),  // each message's token, until that's withdrawn
  tx: Tx = Tx.for_test(),
  sent: Int = 0,
  paused: Duration = 0s,  // for how long in all
  machines: Map<Name, FakeMachine> = Map(),
  workers: Map<Name, FakeWorker> = Map(),
  failed_under: Set<(Name, Name)> = Set(),  // since the machine's last release
  blamed: Set<(Name, Name)> = Set(),  // those of them that have to be on the machine's record now
  cleared: Set<Name> = Set(),  // A worker has survived its answer since the machine's last failure.
  quarantine_edits: Int = 0,  // as of the last check
  tries: Map<(List<u8>, Bool), Int> = Map(),  // by message, and whether it was on the test worker
  runs: Map<Name, List<MonotonicTime>> = Map(),  // when lab answered each machine in quarantine
}

// With three workers, all the handfuls are the same.
fn World.new(worker_count: Size, limits: Limits, release_after: RunLength? = none) -> World {
  names = machine_names + worker_names[..worker_count] + ["lab"]
  tokens = Map.of(names, name => (name, "{name}-a"))
  first = lineup_of(roster_text(tokens), limits)
  board = Board(first, Timeouts { answer: 10s, patience: 30s }, Map(), release_after)
  var world = World { board, limits, release_after, tokens, handfuls: first.plan.handfuls }
  for machine in machine_names { world.dial(machine) }
  for worker in all_workers { world.start(worker) }
  world
}

fn role_of(name: Name) -> Role {
  if name == "lab" { :test_worker } else if machine_names.has(name) { :machine } else { :worker }
}

fn roster_text(tokens: Map<Name, Text>) -> Text {
  tokens.map((name, token) => "{name} {role_of(name).number} {token}\n").join("")
}

fn World.dial(edit self, machine: Name) {
  token = @tokens.get(machine) else return
  session = @board.connect_machine(edit @tx, caller_with(token, machine, :machine))
  @machines[machine] = FakeMachine { session, token }
}

fn World.send(edit self, machine: Name) {
  fake = @machines.get(machine) else return
  if @board.is_busy(fake.session) { return }
  @sent += 1
  message = "{machine}-{@sent}"
  @senders[message.bytes] = fake.token
  @board.submit(edit @tx, fake.session, Frozen.of(copy message.bytes))
  @machines[machine].awaits = message
}

fn World.start(edit self, worker: Name) {
  if @workers.has(worker) { return }
  token = @tokens.get(worker) else return
  session = @board.connect_worker(edit @tx, caller_with(token, worker, role_of(worker)))
  @workers[worker] = FakeWorker { session, token, heard_at: @now() }
}

// A name has two tokens in turn, so that one that was withdrawn can be put back.
type RosterEdit =
  | add_or_remove_machine(MachineIndex)
  | add_or_remove_worker(WorkerIndex)
  | change_machine_token(MachineIndex)
  | change_worker_token(WorkerIndex)
  | redeal

fn World.add_or_remove(edit self, name: Name) {
  if @tokens.swap_remove(name) is none { @tokens[name] = "{name}-a" }
}

fn World.change_token(edit self, name: Name) {
  edit token = @tokens.get(name) else return
  token = if token.ends_with("a") { "{name}-b" } else { "{name}-a" }
}

fn World.reload(edit self, change: RosterEdit) {
  match change {
    :add_or_remove_machine(i) => @add_or_remove(machine_names[i])
    :add_or_remove_worker(i) => {
      others = worker_names.count(other => other != all_workers[i] and @tokens.has(other))
      if all_workers[i] != "lab" and others >= @limits.handful_size {
        @add_or_remove(all_workers[i])
      }
    }
    :change_machine_token(i) => @change_token(machine_names[i])
    :change_worker_token(i) => @change_token(all_workers[i])
    :redeal => {}
  }

  next = lineup_of(roster_text(@tokens), @limits, @handfuls, redeal: change is :redeal)
  @handfuls = next.plan.handfuls
  records = @records()
  @board.switch_to(edit @tx, next)
  expect @records() == records

  listed = @tokens.values()
  @senders.retain((_, token) => listed.has(token))
  for _, fake in @machines {
    expect @board.is_seated(fake.session) == listed.has(fake.token)
  }

  @machines.retain((_, fake) => listed.has(fake.token))
  for worker in @workers.keys() {
    edit fake = @workers[worker]
    if not listed.has(fake.token) { fake.is_dismissed = true }
    expect @board.is_linked(fake.session)
  }

  for machine in machine_names {
    if not @machines.has(machine) { @dial(machine) }
  }
}

// What the board holds against each machine.
fn World.records(self) -> List<(Text, Trial)> {
  machine_names.map(machine => {
    trial = @board.trials.get(machine) else Trial {}
    ("{@board.inquiry.failures_of(machine)} {@board.quarantines.has(machine)}", trial)
  })
}

fn World.crash(edit self, worker: Name) {
  session = @workers.get(worker)?.session else return
  @forget(worker)
  @board.disconnect_worker(edit @tx, session, false)
}

fn World.forget(edit self, worker: Name) {
  fake = @workers.swap_remove(worker) else return
  for machine in fake.jobs.map(job => job.machine) + fake.answers.map(((machine, _)) => machine) {
    if worker == "lab" {
      @runs.swap_remove(machine)
      continue
    }

    @failed_under.add((machine, worker))
    @blamed.add((machine, worker))
    @cleared.swap_remove(machine)
  }
}

// Call this for each DONE, PONG or BYE.
fn World.hear(edit self, worker: Name) {
  now = @now()
  @workers[worker].heard_at = now
  survived = @workers[worker].answers.filter(((_, at)) => now - at >= 1s)
  @workers[worker].answers.retain(answer => not survived.has(answer))
  if worker == "lab" { return }
  for (machine, _) in survived {
    @blamed.retain(((other, _)) => other != machine)
    @cleared.add(machine)
  }
}

fn World.freeze(edit self, worker: Name) { @workers[worker].is_frozen = true }

// Returns the worker's session, if it's in a state to say anything.
fn World.voice_of(self, worker: Name) -> Session? {
  fake = try @workers.get(worker)
  if fake.is_frozen { none } else { fake.session }
}

// A worker's reply is the message itself.
fn World.answer(edit self, worker: Name, index: Size) {
  session = @voice_of(worker) else return
  now = @now()
  edit fake = @workers[worker]
  if index >= fake.jobs.size { return }
  job = fake.jobs.remove(index)
  fake.answers.push((job.machine, now))
  if worker == "lab" and @board.quarantines.has(job.machine) {
    @runs.get_or_insert(job.machine, []).push(now)
  }

  @hear(worker)
  @board.answer(edit @tx, session, job.id, job.payload)
}

// Sends a worker its orders, but only if its connection would have been woken.
fn World.deliver(edit self, worker: Name, is_woken: Bool = false) {
  session = @workers.get(worker)?.session else return
  if not is_woken and not @board.has_news(session) { return }
  while @board.next_order(session) is some(order) {
    match order {
      :job(job) => {
        expect job.payload.value.starts_with("{job.machine}-")
        expect @senders.has(job.payload.value) and not @workers[worker].is_dismissed
        expect if @board.quarantines.has(job.machine) {
          worker == "lab"
        } else {
          @handfuls[job.machine].has(worker)
        }

        expect @workers.all((_, fake) => fake.jobs.all(other => other.machine != job.machine))
        edit tries = @tries.get_or_insert((job.payload.value, worker == "lab"), 0)
        tries += 1
        expect tries <= if worker == "lab" { 1 } else { @limits.handful_size }
        @workers[worker].jobs.push(job)
      }
      :ping => if not @workers[worker].is_frozen {
        @hear(worker)
        @board.pong(session)
      }
      :bye => {
        expect @workers[worker].jobs.is_empty()
        @workers.swap_remove(worker)
        @board.disconnect_worker(edit @tx, session, false)
      }
    }
  }
}

// Time in which the relay is paused doesn't count.
fn World.now(self) -> MonotonicTime { Clock.monotonic() - @paused }

// Lets time pass in which the relay is running, but has no tick.
fn World.run_for(edit self, time: Duration) {
  until = @now() + time
  while @now() < until {
    _ = tasks.sleep(min(until - @now(), tick_interval))
    _ = @board.stopwatch.read()
  }
}

// Nothing may come of a pause that wouldn't have come without it.
fn World.suspend(edit self) {
  @wait(0s)
  workers = @workers.keys()
  calls = @board.calls.size()
  _ = tasks.sleep(1m)
  @paused += 1m
  @wait(0s)
  expect @workers.keys() == workers and @board.calls.size() == calls
}

fn World.wait(edit self, time: Duration) {
  @run_for(time)
  quarantined = @board.quarantines.keys()
  @board.tick(edit @tx)
  for worker in @workers.keys() {
    if not @board.is_linked(@workers[worker].session) { @forget(worker) }
  }

  for machine in @cleared { expect @board.inquiry.failures_of(machine).is_empty() }
  for machine in quarantined {
    if @board.quarantines.has(machine) {
      expect not @is_release_overdue(machine)
    } else {
      expect @earned_at(machine) is not none and @board.inquiry.failures_of(machine).is_empty()
      @note_release(machine)
    }
  }
}

// Returns the time of the machine's Nth answer in a row.
fn World.earned_at(self, machine: Name) -> MonotonicTime? {
  (try @runs.get(machine)).get((try @release_after) - 1)
}

fn World.is_release_overdue(self, machine: Name) -> Bool {
  earned_at = @earned_at(machine) else return false
  is_lab_silent = @workers.get("lab") is some(lab) and lab.heard_at < @runs[machine][0] + 1s
  @now() - earned_at >= 1500ms and not is_lab_silent
}

fn World.note_release(edit self, machine: Name) {
  @failed_under.retain(((other, _)) => other != machine)
  @runs.swap_remove(machine)
}

// Collects the machines' answers, and checks the rules.
fn World.check(edit self) {
  // A verdict strikes out the failures that it explains.
  if replace(edit @quarantine_edits, @board.quarantine_edits) != @quarantine_edits {
    @blamed.clear()
  }

  for (machine, worker) in @blamed { expect @board.inquiry.failures_of(machine).has(worker) }

  for machine in machine_names {
    if edit @machines.get(machine) is some(fake) {
      if @board.take_outcome(fake.session) is some(outcome) {
        message = fake.awaits.take() else panic("an answer to no message")
        if outcome is :reply(reply) { expect reply.value == message.bytes }
      }

      expect fake.awaits is none or @board.is_busy(fake.session)
    }

    for worker, _ in @board.inquiry.failures_of(machine) {
      expect @failed_under.has((machine, worker))
    }

    if @board.quarantines.has(machine) {
      expect worker_names.count(worker => @failed_under.has((machine, worker))) >= 2
    }
  }
}

type MachineIndex = Int where 0 <= it < 5
type WorkerIndex = Int where 0 <= it < 7
type JobIndex = Int where 0 <= it < 2

// Time in which the relay runs.
table Stretch | time: Duration {
  short       | 300ms
  long        | 1100ms
  very_long   | 11s
}

type Step =
  | send(MachineIndex)
  | redial(MachineIndex)
  | release(MachineIndex)
  | release_all
  | deliver(WorkerIndex)
  | answer(WorkerIndex, JobIndex)
  | crash(WorkerIndex)
  | crash_busy_workers
  | bye(WorkerIndex)
  | start(WorkerIndex)
  | wait(Stretch)
  | suspend
  | reload(RosterEdit)

fn World.take_step(edit self, step: Step) {
  match step {
    :send(i) => @send(machine_names[i])
    :redial(i) => @dial(machine_names[i])
    :release(i) => if @board.release(edit @tx, machine_names[i]) { @note_release(machine_names[i]) }
    :release_all => for machine in @board.release_all(edit @tx) { @note_release(machine) }
    :deliver(i) => @deliver(all_workers[i])
    :answer(i, job) => {
      @answer(all_workers[i], job)
      @deliver(all_workers[i], is_woken: true)
    }
    :crash(i) => @crash(all_workers[i])
    :crash_busy_workers => for worker in all_workers {
      @deliver(worker)
      if @workers.get(worker) is some(fake) and not fake.jobs.is_empty() { @crash(worker) }
    }
    :bye(i) => if @voice_of(all_workers[i]) is some(session) {
      @hear(all_workers[i])
      @board.begin_leaving(edit @tx, session)
      @deliver(all_workers[i], is_woken: true)
    }
    :start(i) => @start(all_workers[i])
    :wait(stretch) => @wait(stretch.time)
    :suspend => @suspend()
    :reload(change) => @reload(change)
  }

  @check()
}

test "whatever happens, traffic is confined, quarantine has evidence, and each message gets its own answer" (
  steps: List<Step>,
  is_crowded: Bool,
) {
  var world = World(if is_crowded { 3 } else { 6 }, Limits { handful_size: 3, overlap_limit: 1 })
  for step in steps { world.take_step(step) }
  world.wind_down()
}

// Once the workers behave, nothing is left waiting.
fn World.wind_down(edit self) {
  for _ in 0..40 {
    for i in 0..7 {
      for step in [Step.start(i), :deliver(i), :answer(i, 0)] { @take_step(step) }
    }

    @take_step(:wait(:short))
  }

  expect @machines.all((_, fake) => fake.awaits is none)
  expect @workers.all((_, fake) => not fake.is_dismissed)
}

// How m0's messages bring a worker down.
type Poison = crash | hang | crash_after_answering | hang_after_answering

// Runs 300 ms, in which workers restart, and answer all that they can.
fn World.run_poisoned(edit self, poison: Poison, edit doomed: Set<Name>) {
  for worker in doomed { @crash(worker) }
  doomed.clear()

  for worker in all_workers {
    @start(worker)
    @deliver(worker)
    while @voice_of(worker) is not none
        and @workers[worker].jobs.first()?.machine is some(machine) {
      if machine == "m0" {
        match poison {
          :crash => @crash(worker)
          :hang => break
          :crash_after_answering => { doomed.add(worker) }
          :hang_after_answering => {
            @answer(worker, 0)
            @freeze(worker)
          }
        }
      }

      @answer(worker, 0)
      @deliver(worker, is_woken: true)
    }
  }

  @wait(300ms)
  @check()
}

fn expect_only_culprit_is_quarantined(rounds: [List<MachineIndex>], poison: Poison) {
  for (worker_count, handful_size, overlap_limit) in [(2, 2, 1), (3, 3, 1), (6, 3, 1), (6, 4, 2)] {
    var world = World(worker_count, Limits { handful_size, overlap_limit }), doomed = Set<Name>()

    // After the given rounds, everyone talks as fast as it can.
    for round in 0..rounds.size + 200 {
      for i in rounds.get(round) else [4, 3, 0, 2, 1] { world.send(machine_names[i]) }
      world.run_poisoned(poison, edit doomed)
      if world.board.quarantines.has("m0") { break }
    }

    expect world.board.quarantines.keys() == ["m0"]
  }
}

test "the machine that crashes whatever it talks to is quarantined, and nobody else is" (
  rounds: List<List<MachineIndex>>,
  poison: Poison,
) {
  expect_only_culprit_is_quarantined(rounds, poison)
}

test "a culprit is caught, though the bystanders at its two workers keep changing" {
  expect_only_culprit_is_quarantined([[2, 1, 0, 3], [2, 0], [2, 0, 1], []], :crash_after_answering)
}

// ## A culprit among untidy workers

type Tenths = Int where 0 <= it <= 10

// What one of m0's messages does to its worker. One that's stuck still answers the other machines.
type Harm = crash | stick | crash_after_answering(Tenths) | hang_after_answering(Tenths)

// A worker is named by the machine whose job it was last sent, so that most moves do something.
type Move =
  | send(MachineIndex)
  | everyone_sends
  | answer(MachineIndex)
  | bye(MachineIndex)
  | start(WorkerIndex)
  | wait(Tenths)
  | suspend
  | reload(RosterEdit)

// A history in which only m0 makes workers fail. They stay down until a move starts them.
type Siege {
  world: World,
  harms: List<Harm>,  // for each of m0's jobs in turn, and then from the start again
  harm_count: Int = 0,
  ticks: Int = 0,
  latest_jobs: Map<Name, (Name, Int)> = Map(),  // for each machine, the worker and the job's id
  fuses: Map<Int, Int> = Map(),  // for a worker's session, the tick at which it crashes
  frosts: Map<Int, Int> = Map(),  // the same for when it freezes
}

fn Siege.harm(self) -> Harm {
  if @harms.is_empty() { :crash } else { @harms[@harm_count % @harms.size] }
}

// Sends the workers their orders, and crashes those that are due to, until nothing more happens.
fn Siege.settle(edit self) {
  var is_settled = false
  while not is_settled {
    is_settled = true
    for worker in all_workers {
      @world.deliver(worker)
      fake = @world.workers.get(worker) else continue
      var is_doomed = @fuses.get(fake.session.id) is some(tick) and tick <= @ticks
      for job in fake.jobs {
        if @latest_jobs.get(job.machine) == (worker, job.id) { continue }
        @latest_jobs[job.machine] = (worker, job.id)
        if job.machine == "m0" {
          @harm_count += 1
          if @harm() is :crash { is_doomed = true }
        }
      }

      if @frosts.get(fake.session.id) is some(tick) and tick <= @ticks { @world.freeze(worker) }
      if is_doomed {
        @world.crash(worker)
        is_settled = false
      }
    }
  }

  @check()
}

// Nobody else is in quarantine, or could get there before m0 on the evidence so far.
fn Siege.check(edit self) {
  @world.check()
  inquiry = @world.board.inquiry
  for machine in machine_names[1..] {
    expect not @world.board.quarantines.has(machine)
    expect inquiry.failures_of(machine).all((worker, _) => inquiry.failures_of("m0").has(worker))
  }
}

fn Siege.answer(edit self, machine: Name) {
  (worker, id) = @latest_jobs.get(machine) else return
  fake = @world.workers.get(worker) else return
  index = fake.jobs.find_where(job => job.id == id) else return
  if machine == "m0" {
    match @harm() {
      :crash_after_answering(delay) => _ = @fuses.get_or_insert(fake.session.id, @ticks + delay)
      :hang_after_answering(delay) => _ = @frosts.get_or_insert(fake.session.id, @ticks + delay)
      :crash | :stick => return
    }
  }

  @world.answer(worker, index)
  @world.deliver(worker, is_woken: true)
  @settle()
}

fn Siege.tick(edit self) {
  @ticks += 1
  @world.wait(100ms)

  // Harm that's due now comes before this tick's ping. A worker that answered that a full second
  // after the culprit's job would have survived it.
  for worker in @world.workers.keys() {
    id = @world.workers[worker].session.id
    if @fuses.get(id) == @ticks or @frosts.get(id) == @ticks { @world.freeze(worker) }
  }

  @settle()

  // No worker is slow enough to time out by itself.
  if @ticks % 40 == 0 {
    for machine in machine_names { @answer(machine) }
  }
}

fn Siege.make(edit self, move: Move) {
  match move {
    :send(i) => @world.send(machine_names[i])
    :everyone_sends => for machine in machine_names { @world.send(machine) }
    :answer(i) => @answer(machine_names[i])
    :bye(i) => if @latest_jobs.get(machine_names[i]) is some((worker, _)) {
      @world.take_step(:bye(all_workers.find(worker) else panic("that isn't a worker")))
    }
    :start(i) => @world.start(all_workers[i])
    :wait(tenths) => for _ in 0..tenths { @tick() }
    :suspend => @world.suspend()
    :reload(change) => @world.reload(change)
  }

  @settle()
}

// `spared` picks the two of m0's workers that are started again after the moves. The rest of the
// workers that are down by then stay down.
fn besiege(pool: Pool, harms: [Harm], moves: [Move], spared: WorkerIndex) {
  limits = Limits { handful_size: pool.handful_size, overlap_limit: pool.overlap_limit }
  var siege = Siege { world: World(pool.worker_count, limits), harms: copy harms }
  for move in moves { siege.make(move) }

  if not siege.world.tokens.has("m0") { siege.make(:reload(:add_or_remove_machine(0))) }
  handful = copy siege.world.handfuls["m0"]
  for _ in 0..200 {
    if siege.world.board.quarantines.has("m0") { break }
    for i in spared..spared + 2 { siege.world.start(handful[i % handful.size]) }
    siege.make(:everyone_sends)
    for machine in machine_names.reversed() { siege.answer(machine) }
    siege.make(:wait(3))
  }

  siege.make(:wait(10))  // A crash may still be on its way.
  expect siege.world.board.quarantines.keys() == ["m0"]
}

table Pool | worker_count: Size | handful_size: Size | overlap_limit: Size {
  pair     | 2                  | 2                  | 1
  crowded  | 3                  | 3                  | 1
  roomy    | 6                  | 3                  | 1
  wide     | 6                  | 4                  | 2
}

test "the culprit alone is quarantined, though workers answer out of turn, leave, stay down, or crash or hang late" (
  pool: Pool,
  harms: List<Harm>,
  moves: List<Move>,
  spared: WorkerIndex,
) {
  besiege(pool, harms, moves, spared)
}

test "a culprit is blamed for a leaving worker's crash, though it has sent its next message" {
  moves: List<Move> = [:everyone_sends, :bye(0), :answer(0), :everyone_sends, :wait(10)]
  besiege(:roomy, [:crash_after_answering(each(1, 10))], moves, 0)
}

test "a culprit isn't cleared by a worker that left before it could crash" {
  moves: List<Move> = [
    :everyone_sends,
    :answer(0),
    :everyone_sends,
    :answer(0),
    :start(0),
    :everyone_sends,
    :bye(0),
  ]
  besiege(:pair, [:crash_after_answering(0)], moves, 0)
}

test "a culprit is blamed for harm that comes in the same instant as a ping, a second after its answer" {
  moves: List<Move> = [
    :send(4),
    :wait(1),
    :wait(9),
    :wait(1),
    :wait(6),
    :everyone_sends,
    :wait(2),
    :wait(8),
    :answer(3),
    :wait(1),
    :answer(0),
    :wait(2),
    :wait(10),
  ]
  besiege(:crowded, [each(Harm.hang_after_answering(10), :crash_after_answering(10))], moves, 0)
}

test "a crash is evidence until the worker has been heard from a second after the answer, however late it comes" {
  var world = World.with_one_worker()
  for step in [Step.send(0), :send(1), :send(2), :deliver(0), :answer(0, 0)] {
    world.take_step(step)
  }

  (delay, is_evidence) = each((999ms, true), (1000ms, false))
  world.run_for(delay)
  session = world.workers["w0"].session
  match each("DONE", "PONG", "BYE") {
    "DONE" => world.answer("w0", 0)
    "PONG" => world.board.pong(session)
    else => world.board.begin_leaving(edit world.tx, session)
  }

  if each(true, false) { world.wait(5s) }
  world.crash("w0")
  expect world.board.inquiry.failures_of("m0").has("w0") == is_evidence
}

// ## Slow workers

// Returns a world in which only w0 is up.
fn World.with_one_worker() -> World {
  var world = World(3, Limits { handful_size: 3, overlap_limit: 1 })
  for worker in ["w1", "w2"] { world.crash(worker) }
  world
}

type Seconds = Int where 0 <= it <= 9

// One thing that a worker does: who sends a message as it begins, and how long it takes.
data Chore { senders: List<MachineIndex>, seconds: Seconds }

test "a worker that takes its jobs and pings in turn, and answers each in time, never fails" (
  chores: List<Chore>,
) {
  var world = World.with_one_worker(), inbox = Deque<Order>()
  session = world.workers["w0"].session
  for chore in chores.first_items(20) {
    for i in chore.senders { world.send(machine_names[i]) }
    for second in 0..=chore.seconds {
      if second > 0 { world.wait(1050ms) }
      while world.board.next_order(session) is some(order) { inbox.push_back(order) }
    }

    match inbox.pop_front() else continue {
      :job(job) => world.board.answer(edit world.tx, session, job.id, job.payload)
      :ping => world.board.pong(session)
      :bye => panic("it never said goodbye")
    }

    expect world.board.is_linked(session)
    world.check()
  }
}

test "a busy worker gets jobs while a ping waits its turn, and fails if it then skips the ping" {
  var world = World.with_one_worker()
  session = world.workers["w0"].session
  for step in [Step.send(0), :send(1), :deliver(0), :answer(0, 0), :wait(:long)] {
    world.take_step(step)
  }

  expect world.board.next_order(session) is some(:ping)
  for step in [Step.send(2), :deliver(0), :answer(0, 0), :send(3)] { world.take_step(step) }
  expect world.workers["w0"].jobs.map(job => job.machine) == ["m2"]

  world.wait(9s)
  world.answer("w0", 0)
  expect world.board.is_linked(session)
  world.wait(1s)
  expect not world.board.is_linked(session)
}

type Occupation = idle | busy | leaving
type Millisecond = Int where 0 <= it < 100

test "a machine's talk with a worker that answers pings at once is over within 1.5 seconds" (
  occupation: Occupation,
  first_tick: Millisecond,
) {
  var world = World.with_one_worker()
  world.send("m0")
  if occupation is not :idle { world.send("m1") }
  world.deliver("w0")
  if occupation is :leaving { world.take_step(:bye(0)) }
  world.answer("w0", 0)
  for tick in 0..15 {
    world.wait(if tick == 0 { 1ms * first_tick } else { 100ms })
    world.deliver("w0")
  }

  expect world.board.still_talking_to("m0") is none
  world.crash("w0")
  expect world.board.inquiry.failures_of("m0").is_empty()
}

test "a suspect is cleared by an answer, though the same worker is slow over its next message" {
  var world = World.with_one_worker()
  for step in [Step.send(0), :deliver(0), :crash(0), :start(0), :deliver(0), :answer(0, 0)] {
    world.take_step(step)
  }

  for step in [Step.send(0), :deliver(0), :wait(:long)] { world.take_step(step) }
  expect world.board.inquiry.failures_of("m0").size == 1
  for step in [Step.deliver(0), :wait(:short)] { world.take_step(step) }
  expect world.board.inquiry.failures_of("m0").is_empty()
}

// ## Earning a release

type ShortRun = Int where 1 <= it <= 3

const lab_index = 6

// Few plain steps have to do with the test worker, so these make more of them.
type TrialStep =
  | exchange(MachineIndex)
  | leave_with_lab(MachineIndex)
  | lab_crashes
  | lab_leaves
  | wait(Stretch)
  | other(Step)

fn TrialStep.steps(self) -> List<Step> {
  match self {
    :exchange(i) => [:start(lab_index), :send(i), :deliver(lab_index), :answer(lab_index, 0)]
    :leave_with_lab(i) => [:send(i), :deliver(lab_index)]
    :lab_crashes => [:crash(lab_index)]
    :lab_leaves => [:bye(lab_index)]
    :wait(stretch) => [:wait(stretch)]
    :other(step) => [step]
  }
}

test "whatever happens, the relay releases a machine after N test answers in a row, and no sooner" (
  steps: List<TrialStep>,
  release_after: ShortRun?,
) {
  var world = World(6, Limits { handful_size: 3, overlap_limit: 1 }, release_after)
  for i in 0..4 {
    world.send(machine_names[i])
    while not world.board.quarantines.has(machine_names[i]) {
      world.take_step(:crash_busy_workers)
      for worker in all_workers { world.start(worker) }
    }
  }

  for step in steps.flat_map(step => step.steps()) { world.take_step(step) }
  world.wind_down()
}

test "a culprit never earns a release, however many answers it gets before each crash or hang" (
  harms: List<Harm>,
  release_after: ShortRun,
  gap: Tenths,
) {
  world = World(3, Limits { handful_size: 3, overlap_limit: 1 }, release_after)
  var siege = Siege { world, harms }
  while siege.ticks < 600 {
    for worker in all_workers { siege.world.start(worker) }
    for _ in 0..4 {
      siege.make(:send(0))
      siege.make(:answer(0))
    }

    siege.make(:wait(max(gap, 1)))
    expect siege.world.board.quarantine_edits <= 1
  }

  expect siege.world.board.quarantines.keys() == ["m0"]
}

// ## Reloads

test "a withdrawn token connects nobody, though it had passed the check" {
  var world = World(3, Limits { handful_size: 3, overlap_limit: 1 })
  world.reload(:change_machine_token(0))
  world.reload(:change_worker_token(0))
  expect world.board.connect_machine(
    edit world.tx,
    caller_with("m0-a", "m0", :machine),
  ) fails Withdrawn {}
  expect world.board.connect_worker(
    edit world.tx,
    caller_with("w0-a", "w0", :worker),
  ) fails Withdrawn {}
}

test "a withdrawn message isn't tried again, even if its token is put back" {
  var world = World.with_one_worker()
  for step in [Step.send(0), :deliver(0), :start(1)] { world.take_step(step) }
  for _ in 0..each(1, 2) { world.reload(:add_or_remove_machine(0)) }

  for step in [Step.crash(0), :deliver(1)] { world.take_step(step) }
  expect world.board.calls.is_empty()
  expect world.board.inquiry.failures_of("m0").keys() == ["w0"]
}

test "a dismissed worker's silence doesn't clear a suspect" {
  var world = World.with_one_worker()
  for step in [Step.send(0), :deliver(0), :crash(0), :start(1), :deliver(1), :answer(1, 0)] {
    world.take_step(step)
  }

  world.freeze("w1")
  for step in [Step.wait(:long), :reload(:change_worker_token(1)), :deliver(1), :wait(:long)] {
    world.take_step(step)
  }

  expect not world.workers.has("w1")
  expect world.board.inquiry.failures_of("m0").keys() == ["w0"]
}

test "a dismissed worker's crash is a failure until it has been told BYE, though it holds no job" {
  var world = World.with_one_worker()
  for step in [Step.send(0), :deliver(0), :answer(0, 0), :reload(:change_worker_token(0))] {
    world.take_step(step)
  }

  is_told = each(true, false)
  if is_told { world.deliver("w0") } else { world.crash("w0") }
  expect world.board.inquiry.failures_of("m0").is_empty() == is_told
}
