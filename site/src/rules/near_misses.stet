// Catches operations that conflict over something, and only miss each other by luck.
import ./clashes { has_clash, never_clashes }
import ./conflicts { Resource, conflict_over, disputes }
import ./job { Place }
import ./operation { Operation }
import ./pairs { Pair }
import ./plan { Plan, Run, Span }
import ./precedence { Precedence, are_kept_apart }

// The plan runs both operations, they conflict over this, and they neither clash nor are kept
// apart. Here either may be the first to start.
pub spec fn has_near_miss(plan: Plan, miss: Pair) -> Bool {
  opaque
  Pair { over, first, second } = miss
  plan.has_run(first)
    and plan.has_run(second)
    and first.place != second.place
    and conflict_over(over, first.operation, second.operation)
    and not has_clash(plan, Pair { over, first, second })
    and not are_kept_apart(plan.job, first.place, second.place)
}

// The closest come first, and of those the earliest.
pub fn near_misses(plan: Plan) -> List<Pair> {
  claim every miss in result { has_near_miss(plan, miss) }
  claim every miss: Pair {
    if has_near_miss(plan, miss) { mentions(result, miss.over) }
  }

  precedence = Precedence(plan.job)
  runs = plan.runs().sorted_by(run => (run.span.start, run.span.end))
  var found = List<Pair>()
  for index, second in runs {
    invariant every j in 0..index { has_misses_with(found, plan, runs[..j], runs[j]) }

    for first in runs[..index] {
      invariant every j in 0..index { has_misses_with(found, plan, runs[..j], runs[j]) }

      found += misses_between(plan, precedence, first, second)
    }
  }

  found.sorted_by(miss => (miss.gap().length(), miss.gap().start))
}

fn misses_between(plan: Plan, precedence: Precedence, first: Run, second: Run) -> List<Pair> {
  proved require identical(precedence.job, plan.job)
    and plan.has_run(first)
    and plan.has_run(second)
  claim every miss in result { has_near_miss(plan, miss) }
  claim every over: Resource {
    if has_near_miss(plan, Pair { over, first, second }) { mentions(result, over) }
  }

  if first.span.shared_with(second.span) > 0 or first.place == second.place { return [] }
  if precedence.keeps_apart(first.place, second.place) { return [] }
  counted_disputes(first.operation, second.operation).map(over => Pair { over, first, second })
}

// A pair that differs over both spindles counts once, under the main one.
fn counted_disputes(a: Operation, b: Operation) -> List<Resource> {
  claim every over in result { conflict_over(over, a, b) }
  claim every over: Resource {
    if conflict_over(over, a, b) {
      any counted in result { counted.is_judged_with(over) }
    }
  }

  disputes(a, b).filter(over => over != :spindle(:sub) or not a.differs_on(:main, b))
}

pub spec fn mentions(found: [Pair], over: Resource) -> Bool {
  any miss in found { miss.over.is_judged_with(over) }
}

spec fn has_misses_with(found: [Pair], plan: Plan, others: [Run], second: Run) -> Bool {
  every first in others {
    every over: Resource {
      if has_near_miss(plan, Pair { over, first, second }) { mentions(found, over) }
    }
  }
}

pub proof fn conflicts_are_safe(plan: Plan, over: Resource) {
  require plan.cycle() is not none
  require every clash: Pair { clash.over != over or not has_clash(plan, clash) }
  require every miss: Pair { miss.over != over or not has_near_miss(plan, miss) }
  claim never_clashes(plan.job, over)

  prove every one: Place {
    every other: Place {
      if plan.job.has_conflict_at(over, one, other) { are_kept_apart(plan.job, one, other) }
    }
  } by {
    if plan.job.has_conflict_at(over, one, other) {
      (first, second) = (run_at(plan, one), run_at(plan, other))
      prove not has_clash(plan, Pair { over, first, second })
      prove not has_near_miss(plan, Pair { over, first, second })
    }
  }
}

spec fn run_at(plan: Plan, place: Place) -> Run {
  require plan.cycle() is not none and plan.job.has_operation_at(place)
  require not plan.job.step(place).is_off()
  claim plan.has_run(result) and result.place == place

  step = plan.job.step(place)
  times = plan.timeline.times[place.program]
  span = Span { start: times[place.index], end: times[place.index + 1] }
  Run { id: step.id, place, operation: step.operation() else Operation {}, span }
}
