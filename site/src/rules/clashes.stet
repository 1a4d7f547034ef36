// Catches operations that conflict over something, and run at the same time.
import ./conflicts { Resource, conflict_over, disputes }
import ./job { Job, has_same_marks }
import ./pairs { Pair }
import ./plan { Plan, Run }

pub fn clashes(plan: Plan) -> List<Pair> {
  claim every clash in result { has_clash(plan, clash) }
  claim every clash: Pair {
    if has_clash(plan, clash) { lists(result, clash) }
  }

  runs = plan.runs().sorted_by(run => run.span.start)
  found = clashes_among(runs)
  prove every clash: Pair {
    if has_clash(plan, clash) { lists(found, clash) }
  } by {
    either_comes_first(found, runs, clash)
  }

  found.sorted_by(clash => clash.over.rank())
}

proof fn either_comes_first(found: [Pair], runs: [Run], clash: Pair) {
  require every j in 0..runs.size { has_clashes_with(found, runs[..j], runs[j]) }
  require runs.has(clash.first) and runs.has(clash.second)
  require is_clash(clash.over, clash.first, clash.second)
  claim lists(found, clash)
}

// Whether the plan runs both operations, and they clash. Here either may be the first to start.
pub spec fn has_clash(plan: Plan, clash: Pair) -> Bool {
  opaque
  plan.has_run(clash.first)
    and plan.has_run(clash.second)
    and is_clash(clash.over, clash.first, clash.second)
}

// No two of the job's operations that conflict over this ever run at once, however long the
// operations take.
pub spec fn never_clashes(job: Job, over: Resource) -> Bool {
  opaque
  every retimed: Plan {
    every a: Run {
      every b: Run {
        if has_same_marks(job, retimed.job)
            and retimed.has_run(a)
            and retimed.has_run(b)
            and job.has_conflict_at(over, a.place, b.place) {
          min(a.span.end, b.span.end) <= max(a.span.start, b.span.start)
        }
      }
    }
  }
}

pub spec fn lists(found: [Pair], clash: Pair) -> Bool {
  found.has(clash) or found.has(Pair { ..clash, first: clash.second, second: clash.first })
}

spec fn is_clash(over: Resource, a: Run, b: Run) -> Bool {
  moment = max(a.span.start, b.span.start)
  a.place != b.place
    and moment < a.span.end
    and moment < b.span.end
    and conflict_over(over, a.operation, b.operation)
}

spec fn has_clashes_with(found: [Pair], others: [Run], second: Run) -> Bool {
  every first in others {
    every over: Resource {
      if is_clash(over, first, second) { found.has(Pair { over, first, second }) }
    }
  }
}

fn clashes_among(runs: [Run]) -> List<Pair> {
  claim every clash in result { is_clash(clash.over, clash.first, clash.second) }
  claim every clash in result { runs.has(clash.first) and runs.has(clash.second) }
  claim every j in 0..runs.size { has_clashes_with(result, runs[..j], runs[j]) }

  var found = List<Pair>()
  for index, second in runs {
    for at, first in runs[..index] {
      invariant has_clashes_with(found, runs[..at], second)

      if first.span.shared_with(second.span) <= 0 or first.place == second.place { continue }
      found += disputes(first.operation, second.operation).map(over => Pair { over, first, second })
    }
  }

  found
}
