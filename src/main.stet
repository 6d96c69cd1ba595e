import cli
import net
import system
import tasks
import server/listener
import server/saved_state
import ./board { Board, Live }
import ./operators
import ./plan { Plan }
import ./roster { Name, Roster }
import ./saved { database }
import ./talk

// The board starts with the plan that was saved, and with the quarantines that were read back.
claim before Board.new(first_plan, _, _, quarantines) {
  (last make_plan returned made and identical(made, first_plan))
    and (last saved.quarantines returned read and identical(read, quarantines))
}

// Only an operator's connection can release a machine, and only a failure can quarantine one.
claim never uses Board.release except [operators.serve]
claim never uses Board.quarantine except [Board.fail_worker]

type HandfulSize = Size where it >= 2  // Quarantine takes two failed workers.
type Timeout = Duration where it >= 1s, "has to be at least 1s"

// Relays each machine's messages to its own handful of workers.
data Options is cli.Cli {
  listen: net.Address,       // where machines, workers and operators connect
  roster: cli.File,          // who may connect: a name, a role and a token on each line
  data: cli.File?,           // the folder for what outlasts a restart (data by default)
  redeal: Bool,              // choose new handfuls for the machines that have a warning
  handful: HandfulSize = 3,  // how many workers each machine gets
  overlap: Size = 1,         // how many workers two machines may share without a warning
  timeout: Timeout = 10s,    // how long a worker may take to answer before it counts as failed
  patience: Timeout = 30s,   // how long a message waits for a worker
} where overlap < handful, "--overlap has to be less than --handful"

// The exit code is 2 for a bad option or roster, 3 if the data is in use, 4 if it's damaged, and 1
// for any other failure.
fn main() {
  system.private_file_modes()  // so that this machine's other users can't read what it saves
  options = cli.read<Options>("relay")
  callers = roster.load(options.roster.path())
  folder: Path = options.data?.path() else "data"
  with saved_state.Store = database.open_in(folder) {
    timeouts = board.Timeouts { answer: options.timeout, patience: options.patience }
    first_board =
      Board(make_plan(callers, options), callers.test_worker, timeouts, saved.quarantines())
    with Live = first_board.share() {
      database.upkeep().run(() => {
        run_listener(options.listen, callers)
        saved.save_quarantines()
      })
    }
  }
}

fn run_listener(address: net.Address, callers: Roster) {
  seat_count = talk.seats_for_machines(talk.options.effective_max_connections(), callers)
  has_listened = listener.serve(
    address.host,
    address.port,
    talk.options,
    port => Console.line("listening on {address.line_with_port(port)}"),
    connection => talk.handle_connection(edit connection, callers, seat_count),
    talk.send_goodbye,
    background: () => { _ = tasks.all(board.keep_time, saved.follow_quarantines) },
  )
  if not has_listened { tasks.quit(1) }
}

fn make_plan(callers: Roster, options: Options) -> Plan {
  // Every machine in the roster has a handful of the roster's workers, of the size that was asked.
  claim if succeeds {
    every machine: Name {
      result.handfuls.has(machine) == callers.has_role(machine, :machine)
    }
      and result.overlap_limit == options.overlap
      and every _, handful in result.handfuls {
        handful.size == options.handful
          and handful.all_distinct(each => each)
          and every worker in handful { callers.has_role(worker, :worker) }
      }
  }

  // Without --redeal, what was saved isn't reshuffled. What's saved next is what's used.
  claim if succeeds and not options.redeal {
    any saved.handfuls() returned earlier {
      every machine, handful in result.handfuls {
        if earlier.get(machine) is some(before) and before.size <= options.handful {
          every worker in before {
            if callers.has_role(worker, :worker) { handful.has(worker) }
          }
        }
      }
    }
  }

  claim if succeeds {
    any saved.replace_handfuls(wanted) returned _ { wanted == result.handfuls }
  }

  workers = callers.names(:worker)
  if workers.size < options.handful {
    fail roster.invalid("there are {workers.size} workers, and a handful takes {options.handful}")
  }

  limits = plan.Limits { handful_size: options.handful, overlap_limit: options.overlap }
  machines = callers.names(:machine)
  var dealt = plan.deal(machines, workers, limits, saved.handfuls())
  if options.redeal {
    var uncrowded = copy dealt.handfuls
    uncrowded.retain((machine, _) => not dealt.warnings.has(machine))
    dealt = plan.deal(machines, workers, limits, uncrowded)
  }

  saved.replace_handfuls(dealt.handfuls)
  log_warnings(dealt)
  dealt
}

fn log_warnings(dealt: Plan) {
  if dealt.warnings.is_empty() { return }
  Log.line("warning: {dealt.warnings.size} handfuls overlap another beyond the limit")
  for machine, other in dealt.warnings {
    Log.line("warning: the handful of {machine} overlaps that of {other} beyond the limit")
  }
}
