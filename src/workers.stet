// A worker's connection. The relay sends jobs, and the worker answers them in any order.
import net
import queue
import shared_state
import tasks
import server/listener
import ./board { Live, Order, Payload, Session }
import ./machines { max_message_size }
import ./roster { Caller }
import ./stopwatch { tick_interval }

const max_line_size = max_message_size + 32  // with room for DONE and the job's id

// A worker is sent no more than its jobs and a ping before it has to answer.
const outbox_size = board.max_jobs + 1

type Report = done(job: Int, reply: Payload) | pong | bye

// However the connection ends, the board hears of it. If it hasn't by the time of this cleanup, the
// relay has stopped the connection's task, as it does when it's out of memory.
unique type Linked { session: Session } cleanup leave(session, is_cut_off: true)

fn leave(session: Session, is_cut_off: Bool) {
  shared_state.change(Live, (live, tx) => live.disconnect_worker(edit tx, session, is_cut_off))
}

pub fn serve(edit connection: listener.Connection, worker: Caller) {
  linked = Linked {
    session: shared_state.change(Live, (live, tx) => live.connect_worker(edit tx, worker)),
  }

  connection.idle_timeout = forever  // The board times its answers.
  work(edit connection, linked.session) catch reason {
    leave(linked.session, is_cut_off: reason is :full or tasks.is_canceled())
    fail reason
  }

  leave(linked.session, is_cut_off: false)
}

// Orders are written by a task of their own. A busy worker's socket may be full for a long time,
// and its answers have to be heard meanwhile, or it would seem to be stuck.
fn work(edit connection: listener.Connection, session: Session) {
  socket = connection.socket
  last_line = queue.Queue<Order>.new(outbox_size).with_handle(
    outbox => tasks.cancel_when(
      () => converse(edit connection, session, order => queue.try_put(outbox, order)),
      () => while queue.pop(outbox) is :ok(order) { write(socket, order) },
    )
  )

  connection.send(last_line)
}

// Posts the worker's orders and applies its reports. Returns the line to end with.
fn converse(
  edit connection: listener.Connection,
  session: Session,
  post: fn(Order) -> Bool,
) -> List<u8> {
  // A connection asks only for its own worker's orders.
  claim before board.Board.next_order(_, asked) { asked == session }

  while shared_state.read(Live, live => live.is_linked(session)) {
    if shared_state.change(Live, (live, _) => live.next_order(session)) is some(order) {
      if order is :bye { return encode(order) }
      if not post(order) { break }  // It has been answering what it hasn't read.
      continue
    }

    line = read_line(edit connection, session) else continue
    report = parse(line) else return refusal("bad-command")
    apply(session, report) catch board.UnknownJob(_) { return refusal("unknown-job") }
  }

  refusal("dropped")
}

// Returns none if the caller should look for orders, and then try again.
fn read_line(edit connection: listener.Connection, session: Session) -> List<u8>? {
  // A stop doesn't wait for a connection that's marked idle, and only the worker's next line takes
  // the mark off. So it isn't marked before a stop, and while it's marked it looks for no orders.
  if shared_state.read(Live, live => live.is_done_with(session)) {
    connection.mark_idle()
    return connection.read_line(max_line_size)
  }

  connection.read_line_or(
    max_line_size,
    session.news(),
    () => shared_state.read(Live, live => live.has_news(session)),
  ) catch :idle {
    // The listener counts a pause of the relay as silence, though the line may have gone on.
    size = connection.buffered_size()
    _ = connection.wait_for(session.news(), tick_interval, () => false)
    if connection.buffered_size() == size { fail listener.EndReason.idle }
    none
  }
}

fn refusal(reason: Str) -> List<u8> { concat(["ERR {reason}\n"]) }

// If the write fails, the connection's read will too. If it's stuck, the board drops the worker,
// and Net.write then lets nothing follow the half of a job that was sent.
fn write(socket: net.Conn, order: Order) {
  _ = tasks.idle_write_timeout(forever, () => Net.write(socket, encode(order)))
}

fn encode(order: Order) -> List<u8> {
  claim if order is :job(job) {
    result == "JOB {job.id} {job.machine} ".bytes + job.payload.value + "\n".bytes
  }

  match order {
    :job(job) => concat(["JOB {job.id} {job.machine} ", job.payload.value, "\n"])
    :ping => copy "PING\n".bytes
    :bye => copy "BYE\n".bytes
  }
}

fn parse(line: [u8]) -> Report? {
  if line == "PONG" { return :pong }
  if line == "BYE" { return :bye }
  (job, reply) = (try line.strip_prefix("DONE ")).cut(' ')
  :done(try job.parse_digits(10), Frozen.of(copy reply else []))
}

fn apply(session: Session, report: Report) {
  shared_state.change(Live, (live, tx) => match report {
    :done(job, reply) => live.answer(edit tx, session, job, reply)
    :pong => live.pong(session)
    :bye => live.begin_leaving(edit tx, session)
  })
}
