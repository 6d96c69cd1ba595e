// Reading the roster again. Operators ask, and one task takes their requests in turn. So a reload
// isn't held to a connection's limit on CPU time, and can't be cut short along with one.
import cores
import shared_state { SharedState, Table, Visitor }
import tasks
import ./board { Live }
import ./lineup { Lineup }
import ./plan { Limits }
import ./refusal { Refusal }
import ./roster { Caller, Withdrawn }
import ./saved

pub type Answer = done(changes: Frozen<List<Text>>) | refused(Refusal) | withdrawn

data Request { operator: Caller, redeal: Bool, answer: Answer? = none }

// Ids count up, so the lowest has waited longest.
pub type Requests { last_id: Int = 0, by_id: Table<Int, Request> = Table() }

pub shared port Reloads = SharedState<Requests>

const news = tasks.Notify.new()

fn Requests.visit_tables(edit self, edit visitor: Visitor) { @by_id.visit(edit visitor) }

pub fn no_requests() -> SharedState<Requests> {
  shared_state.new(Requests {}, Requests.visit_tables)
}

unique type OpenRequest { id: Int } cleanup forget(id)

fn forget(id: Int) {
  shared_state.change(Reloads, (requests, _) => requests.by_id.remove(id))
}

// Returns none if the wait for the answer was canceled.
pub fn ask(operator: Caller, redeal: Bool) -> Answer? {
  request = OpenRequest {
    id: shared_state.change(Reloads, (requests, tx) => {
      requests.last_id += 1
      requests.by_id.put(requests.last_id, Request { operator, redeal })
      tx.wake_all(news)
      requests.last_id
    }),
  }

  _ = news.wait_until(forever, () => answer_to(request) is not none)
  answer_to(request)
}

fn answer_to(request: OpenRequest) -> Answer? {
  shared_state.read(Reloads, requests => requests.by_id.at(request.id).answer)
}

// Answers requests until the task is canceled.
pub fn answer_requests(file: Path, limits: Limits) {
  while news.wait_for_item(next_request) is :ok((id, request)) {
    answer = Answer.done(carry_out(request, file, limits)) catch e {
      match e {
        Refused { refusal, reason } => {
          Log.line("operator {request.operator.name} got ERR {refusal.word} for a reload: {reason}")
          Answer.refused(refusal)
        }
        Withdrawn(_) => Answer.withdrawn
      }
    }

    // Nothing has waited since the switch, so an operator who withdrew their own token finds this.
    shared_state.change(Reloads, (requests, tx) => {
      if edit requests.by_id.get_to_edit(id) is some(waiting) { waiting.answer = answer }
      tx.wake_all(news)
    })
  }
}

fn next_request() -> (Int, Request)? {
  shared_state.read(Reloads, requests => {
    id = requests.by_id.keys_where((_, request) => request.answer is none).min() else return none
    (id, requests.by_id.at(id))
  })
}

data Refused { refusal: Refusal, reason: LogLine }

data Proposal { next: Lineup, changes: Frozen<List<Text>> }

fn carry_out(request: Request, file: Path, limits: Limits) -> Frozen<List<Text>> {
  // **Whole or not at all.** The board switches exactly when the answer is OK, and only to handfuls
  // that have been saved.
  claim (board.Board.switch_to called) == succeeds
  claim before board.Board.switch_to(_, _, next) {
    any saved.replace_handfuls(wanted) returned _ { wanted == next.plan.handfuls }
  }

  claim before saved.replace_handfuls(_) { board.check_token(request.operator) returned _ }

  board.check_token(request.operator)  // The reload before this one may have withdrawn it.
  proposal = tasks.isolated(
    () => propose(file, limits, request.redeal)
  ) catch tasks.StopReport(why) {
    fail Refused { refusal: :full, reason: "{why}" }
  }

  saved.replace_handfuls(proposal.next.plan.handfuls) catch e {
    fail Refused { refusal: :cannot_save, reason: "{e}" }
  }

  proposal.next.log_warnings()
  shared_state.change(Live, (live, tx) => live.switch_to(edit tx, proposal.next))
  Log.line("operator {request.operator.name} reloaded the roster")
  proposal.changes
}

fn propose(file: Path, limits: Limits, redeal: Bool) -> Proposal {
  (old_roster, old_plan) = shared_state.read(Live, live => (live.roster, live.plan))
  callers = roster.load(file, limits.handful_size) catch e {
    fail Refused { refusal: :bad_roster, reason: "{e}" }
  }

  if callers.reason_to_restart(old_roster) is some(reason) {
    fail Refused { refusal: :needs_restart, reason }
  }

  cores.compute(() => {
    next = Lineup(callers, limits, old_plan.handfuls, redeal)
    Proposal { next, changes: Frozen.of(next.changes_since(old_roster, old_plan)) }
  }) else fail Refused { refusal: :full, reason: "the relay is stopping" }
}
