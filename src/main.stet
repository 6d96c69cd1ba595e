import cli
import net
import shared_state
import system
import tasks
import server/listener
import server/saved_state
import ./board { Board, Live, RunLength }
import ./lineup { Lineup }
import ./operators
import ./plan
import ./reload { Reloads }
import ./roster { Roster }
import ./saved { database }
import ./sign_in

// The board starts with the plan that was saved, and with the quarantines that were read back.
claim before Board.new(first, _, quarantines, _) {
  (last first_lineup returned made and identical(made, first))
    and (last saved.quarantines returned read and identical(read, quarantines))
}

// Only an operator's connection or a run of test answers can release a machine, and only a failure
// can quarantine one.
claim never uses Board.release except [operators.serve, Board.release_earned]
claim never uses Board.quarantine except [Board.fail_worker]

// Only an operator's connection can ask for a reload, and nothing else replaces the roster.
claim never uses reload.ask except [operators.serve]
claim never uses Board.switch_to except [reload.carry_out]

type HandfulSize = Size where it >= 2  // Quarantine takes two failed workers.
type Timeout = Duration where it >= 1s, "has to be at least 1s"

// Relays each machine's messages to its own handful of workers.
data Options is cli.Cli {
  listen: net.Address,        // where machines, workers and operators connect
  roster: cli.File,           // who may connect: a name, a role and a token on each line
  data: cli.File?,            // the folder for what outlasts a restart (data by default)
  redeal: Bool,               // choose new handfuls for the machines that have a warning
  handful: HandfulSize = 3,   // how many workers each machine gets
  overlap: Size = 1,          // how many workers two machines may share without a warning
  timeout: Timeout = 10s,     // how long a worker may take to answer before it counts as failed
  patience: Timeout = 30s,    // how long a message waits for a worker
  release_after: RunLength?,  // how many test answers in a row end a quarantine
} where overlap < handful, "--overlap has to be less than --handful"

fn Options.limits(self) -> plan.Limits {
  plan.Limits { handful_size: @handful, overlap_limit: @overlap }
}

// The exit code is 2 for a bad option or roster, 3 if the data is in use, 4 if it's damaged, and 1
// for any other failure.
fn main() {
  // Once the connections have ended, the messages that are left are logged, even if the save fails.
  claim after run_listener(_) returned _ { Board.log_unanswered called }

  system.private_file_modes()  // so that this machine's other users can't read what it saves
  options = cli.read<Options>("relay")
  callers = roster.load(options.roster.path(), options.handful)
  folder: Path = options.data?.path() else "data"
  with saved_state.Store = database.open_in(folder) {
    timeouts = board.Timeouts { answer: options.timeout, patience: options.patience }
    first = first_lineup(callers, options)
    first_board = Board(first, timeouts, saved.quarantines(), options.release_after)
    with Live = first_board.share(), Reloads = reload.no_requests() {
      database.upkeep().run(() => {
        run_listener(options)
        shared_state.change(Live, (live, tx) => live.log_unanswered(edit tx))
        saved.save_quarantines()
      })
    }
  }
}

fn run_listener(options: Options) {
  address = options.listen
  slot_count = sign_in.options.effective_max_connections()
  has_listened = listener.serve(
    address.host,
    address.port,
    sign_in.options,
    port => Console.line("listening on {address.line_with_port(port)}"),
    connection => sign_in.handle_connection(edit connection, slot_count),
    sign_in.send_goodbye,
    background: () => {
      _ = tasks.all(
        board.keep_time,
        board.watch_for_stop,
        saved.follow_quarantines,
        () => reload.answer_requests(options.roster.path(), options.limits()),
      )
    },
  )
  if not has_listened { tasks.quit(1) }
}

fn first_lineup(take callers: Roster, options: Options) -> Lineup {
  // The handfuls are for this roster, and of the size that was asked.
  claim if succeeds {
    identical(result.roster.value, callers)
      and result.plan.overlap_limit == options.overlap
      and every _, handful in result.plan.handfuls {
        handful.size == options.handful and handful.all_distinct(each => each)
      }
  }

  // Without --redeal, what was saved isn't reshuffled. What's saved next is what's used.
  claim if succeeds and not options.redeal {
    any saved.handfuls() returned earlier { result.keeps(earlier, options.handful) }
  }

  claim if succeeds {
    any saved.replace_handfuls(wanted) returned _ { wanted == result.plan.handfuls }
  }

  first = Lineup(callers, options.limits(), saved.handfuls(), options.redeal)
  saved.replace_handfuls(first.plan.handfuls)
  first.log_warnings()
  first
}
