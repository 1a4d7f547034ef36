// Catches operations that conflict over something, and run at the same time.
import ./conflicts { Resource, conflict_over, disputes }
import ./job { Job, has_same_marks }
import ./plan { Plan, Run, Span }

// `first` starts no later than `second`.
pub data Clash { over: Resource, first: Run, second: Run }

pub fn Clash.span(self) -> Span {
  claim result.end - result.start == overlap(self)

  (a, b) = (@first.span, @second.span)
  Span { start: max(a.start, b.start), end: min(a.end, b.end) }
}

// This identifies a clash, whichever of its operations starts first.
pub fn Clash.pair(self) -> (Resource, Int, Int) {
  claim result == (@over, @first.id, @second.id) or result == (@over, @second.id, @first.id)

  (@over, min(@first.id, @second.id), max(@first.id, @second.id))
}

// Whether this is the same clash as one in another plan, and lasts no longer.
pub fn Clash.is_no_worse_than(self, other: Clash) -> Bool {
  claim result == (@pair() == other.pair() and overlap(self) <= overlap(other))

  @pair() == other.pair() and @span().length() <= other.span().length()
}

pub fn clashes(plan: Plan) -> List<Clash> {
  claim every clash in result { has_clash(plan, clash) }
  claim every clash: Clash {
    if has_clash(plan, clash) { lists(result, clash) }
  }

  runs = plan.runs().sorted_by(run => run.span.start)
  found = clashes_among(runs)
  prove every clash: Clash {
    if has_clash(plan, clash) { lists(found, clash) }
  } by {
    either_comes_first(found, runs, clash)
  }

  found.sorted_by(clash => clash.over.rank())
}

proof fn either_comes_first(found: [Clash], runs: [Run], clash: Clash) {
  require every j in 0..runs.size { has_clashes_with(found, runs[..j], runs[j]) }
  require runs.has(clash.first) and runs.has(clash.second)
  require is_clash(clash.over, clash.first, clash.second)
  claim lists(found, clash)
}

// Whether the plan runs both operations, and they clash. Here either may be the first to start.
pub spec fn has_clash(plan: Plan, clash: Clash) -> Bool {
  opaque
  plan.has_run(clash.first)
    and plan.has_run(clash.second)
    and is_clash(clash.over, clash.first, clash.second)
}

// No two of the job's operations that conflict over this ever run at once, however long the
// operations take.
pub spec fn never_clashes(job: Job, over: Resource) -> Bool {
  opaque
  every retimed: Plan {
    every a: Run {
      every b: Run {
        if has_same_marks(job, retimed.job)
            and retimed.has_run(a)
            and retimed.has_run(b)
            and job.has_conflict_at(over, a.place, b.place) {
          min(a.span.end, b.span.end) <= max(a.span.start, b.span.start)
        }
      }
    }
  }
}

// How long both operations are running, whichever starts first.
pub spec fn overlap(clash: Clash) -> Int {
  (a, b) = (clash.first.span, clash.second.span)
  min(a.end, b.end) - max(a.start, b.start)
}

pub spec fn lists(found: [Clash], clash: Clash) -> Bool {
  found.has(clash) or found.has(Clash { ..clash, first: clash.second, second: clash.first })
}

spec fn is_clash(over: Resource, a: Run, b: Run) -> Bool {
  moment = max(a.span.start, b.span.start)
  a.place != b.place
    and moment < a.span.end
    and moment < b.span.end
    and conflict_over(over, a.operation, b.operation)
}

spec fn has_clashes_with(found: [Clash], others: [Run], second: Run) -> Bool {
  every first in others {
    every over: Resource {
      if is_clash(over, first, second) { found.has(Clash { over, first, second }) }
    }
  }
}

fn clashes_among(runs: [Run]) -> List<Clash> {
  claim every clash in result { is_clash(clash.over, clash.first, clash.second) }
  claim every clash in result { runs.has(clash.first) and runs.has(clash.second) }
  claim every j in 0..runs.size { has_clashes_with(result, runs[..j], runs[j]) }

  var found = List<Clash>()
  for index, second in runs {
    for at, first in runs[..index] {
      invariant has_clashes_with(found, runs[..at], second)

      shared = min(first.span.end, second.span.end) - max(first.span.start, second.span.start)
      if shared <= 0 or first.place == second.place { continue }
      found += disputes(first.operation, second.operation)
        .map(over => Clash { over, first, second })
    }
  }

  found
}
