// A worker's connection. The relay sends jobs, and the worker answers them in any order.
import shared_state
import server/listener
import ./board { Live, Order, Payload, Session }
import ./machines { max_message_size }
import ./roster { Name }

const max_line_size = max_message_size + 32  // with room for DONE and the job's id

// A worker may write all of its answers before it reads the rest of its jobs.
const max_unread_size = board.max_jobs * max_line_size

type Report = done(job: Int, reply: Payload) | pong | bye

// However the connection ends, the board hears of it. If it hasn't by the time of this cleanup, the
// relay has stopped the connection's task, as it does when it's out of memory.
unique type Linked { session: Session } cleanup leave(session, is_cut_off: true)

fn leave(session: Session, is_cut_off: Bool) {
  is_excused = is_cut_off or listener.is_stopping()
  shared_state.change(Live, (live, tx) => live.disconnect_worker(edit tx, session, is_excused))
}

pub fn serve(edit connection: listener.Connection, worker: Name) {
  linked = Linked {
    session: shared_state.change(Live, (live, tx) => live.connect_worker(edit tx, worker)),
  }

  connection.idle_timeout = forever  // The board times its answers.
  work(edit connection, linked.session) catch reason {
    leave(linked.session, is_cut_off: reason is :full)
    fail reason
  }

  leave(linked.session, is_cut_off: false)
}

fn work(edit connection: listener.Connection, session: Session) {
  // A connection asks only for its own worker's orders.
  claim before board.Board.next_order(_, _, asked) { asked == session }

  while shared_state.read(Live, live => live.is_linked(session)) {
    if shared_state.change(Live, (live, tx) => live.next_order(edit tx, session)) is some(order) {
      connection.send_while_reading(encode(order), max_unread_size)
      if order is :bye { return }
      continue
    }

    // A shutdown waits a little for a worker that has jobs.
    if not shared_state.read(Live, live => live.holds_jobs(session)) { connection.mark_idle() }
    line = connection.read_line_or(
      max_line_size,
      session.news(),
      () => shared_state.read(Live, live => live.has_news(session)),
    ) else continue

    report = parse(line) else return connection.send("ERR bad-command\n")
    apply(session, report) catch board.UnknownJob(_) { return connection.send("ERR unknown-job\n") }
  }

  connection.send("ERR dropped\n")
}

fn encode(order: Order) -> List<u8> {
  claim if order is :job(job) {
    result == "JOB {job.id} {job.machine} ".bytes + job.payload.value + "\n".bytes
  }

  match order {
    :job(job) => concat(["JOB {job.id} {job.machine} ", job.payload.value, "\n"])
    :ping => copy "PING\n".bytes
    :bye => copy "BYE\n".bytes
  }
}

fn parse(line: [u8]) -> Report? {
  if line == "PONG" { return :pong }
  if line == "BYE" { return :bye }
  (job, reply) = (try line.strip_prefix("DONE ")).cut(' ')
  :done(try job.parse_digits(10), Frozen.of(copy reply else []))
}

fn apply(session: Session, report: Report) {
  shared_state.change(Live, (live, tx) => match report {
    :done(job, reply) => live.answer(edit tx, session, job, reply)
    :pong => live.pong(session)
    :bye => live.begin_leaving(edit tx, session)
  })
}
