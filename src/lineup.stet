// A roster, and the handfuls that go with it. The relay has one in effect at a time.
import ./plan { Limits, Plan }
import ./roster { Name, Roster }

pub type Lineup { pub readonly roster: Frozen<Roster>, pub readonly plan: Frozen<Plan> }
  // Every machine in the roster has a handful of the roster's workers, and nobody else has one.
  claim every machine: Name {
    @plan.handfuls.has(machine) == @roster.has_role(machine, :machine)
  }
  claim every _, handful in @plan.handfuls {
    every worker in handful { @roster.has_role(worker, :worker) }
  }

// Fills the gaps in the `earlier` handfuls. With `redeal`, it then chooses new ones for the
// machines that have a warning.
pub fn Lineup.new(
  take roster: Roster,
  limits: Limits,
  earlier: Map<Name, List<Name>>,
  redeal: Bool,
) -> Lineup {
  claim identical(result.roster.value, roster)
  claim result.plan.overlap_limit == limits.overlap_limit
  claim every _, handful in result.plan.handfuls {
    handful.size == limits.handful_size and handful.all_distinct(each => each)
  }

  claim redeal or result.keeps(earlier, limits.handful_size)

  machines = roster.names(:machine)
  workers = roster.names(:worker)
  var dealt = plan.deal(machines, workers, limits, earlier)
  if redeal {
    var uncrowded = copy dealt.handfuls
    uncrowded.retain((machine, _) => not dealt.warnings.has(machine))
    dealt = plan.deal(machines, workers, limits, uncrowded)
  }

  Lineup { roster: Frozen.of(roster), plan: Frozen.of(dealt) }
}

// Whether each machine has all of its earlier workers that are left, unless handfuls have shrunk.
pub spec fn Lineup.keeps(self, earlier: Map<Name, List<Name>>, handful_size: Int) -> Bool {
  every machine, handful in @plan.handfuls {
    if earlier.get(machine) is some(before) and before.size <= handful_size {
      every worker in before {
        if @roster.has_role(worker, :worker) { handful.has(worker) }
      }
    }
  }
}

// Returns a line for each name that has come or gone, or has another handful, in order.
pub fn Lineup.changes_since(self, old_roster: Roster, old_plan: Plan) -> List<Text> {
  before = old_roster.all_names()
  after = @roster.all_names()
  var lines = List<Text>()
  for name in before.union(after).keys().sorted() {
    if not after.has(name) {
      lines.push("{name} removed")
    } else if @plan.handfuls.get(name) is some(handful) {
      if old_plan.handfuls.get(name) == handful { continue }
      verb = if before.has(name) { "moved" } else { "added" }
      lines.push("{name} {verb} handful={handful.join(",")}")
    } else if not before.has(name) {
      lines.push("{name} added")
    }
  }

  lines
}

pub fn Lineup.log_warnings(self) {
  warnings = @plan.warnings
  if warnings.is_empty() { return }
  Log.line("warning: {warnings.size} handfuls overlap another beyond the limit")
  for machine, other in warnings {
    Log.line("warning: the handful of {machine} overlaps that of {other} beyond the limit")
  }
}
