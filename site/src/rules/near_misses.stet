// Catches tools that demand different speeds from one spindle, and only miss each other by luck.
import ./clashes { Clash, differs_only_in_times, has_clash, never_clashes }
import ./job { Place }
import ./operation { Operation, Spindle }
import ./plan { Plan, Run, Span }
import ./precedence { Precedence, are_kept_apart }

// `first` starts no later than `second`.
pub data NearMiss { spindle: Spindle, first: Run, second: Run }

// One that takes no time can fall inside the other, and then there's no time between them.
pub fn NearMiss.gap(self) -> Span {
  Span { start: min(@first.span.end, @second.span.start), end: @second.span.start }
}

// These two say which operations and which programs it's between, whichever goes first.
pub fn NearMiss.pair(self) -> (Int, Int) {
  (min(@first.id, @second.id), max(@first.id, @second.id))
}

pub fn NearMiss.programs(self) -> (Int, Int) {
  (one, other) = (@first.place.program, @second.place.program)
  (min(one, other), max(one, other))
}

// The plan runs both operations, they need different speeds, and they neither clash nor are kept
// apart. Here either may be the first to start.
pub spec fn has_near_miss(plan: Plan, miss: NearMiss) -> Bool {
  NearMiss { spindle, first, second } = miss
  plan.has_run(first)
    and plan.has_run(second)
    and first.operation.demand(spindle) is some(speed)
    and second.operation.demand(spindle) is some(wanted)
    and speed != wanted
    and not has_clash(plan, Clash { over: :spindle(spindle), first, second })
    and not are_kept_apart(plan.job, first.place, second.place)
}

// The closest come first, and of those the earliest. A pair that differs over both spindles is only
// listed once.
pub fn near_misses(plan: Plan) -> List<NearMiss> {
  claim every miss in result { has_near_miss(plan, miss) }
  claim if result.is_empty() {
    every miss: NearMiss { not has_near_miss(plan, miss) }
  }

  precedence = Precedence(plan.job)
  runs = plan.runs().sorted_by(run => (run.span.start, run.span.end))
  var found = List<NearMiss>()
  for index, second in runs {
    invariant found.is_empty() == (every j in 0..index { has_none_with(plan, runs[..j], runs[j]) })

    for at, first in runs[..index] {
      invariant found.is_empty()
        == ((every j in 0..index { has_none_with(plan, runs[..j], runs[j]) })
          and has_none_with(plan, runs[..at], second))

      spindle = first.operation.disputed_spindle(second.operation) else continue
      shared = min(first.span.end, second.span.end) - max(first.span.start, second.span.start)
      if shared <= 0 and not precedence.keeps_apart(first.place, second.place) {
        found.push(NearMiss { spindle, first, second })
      }
    }
  }

  found.sorted_by(miss => (miss.gap().length(), miss.gap().start))
}

spec fn has_none_with(plan: Plan, others: [Run], second: Run) -> Bool {
  every first in others {
    not has_near_miss(plan, NearMiss { spindle: :main, first, second })
      and not has_near_miss(plan, NearMiss { spindle: :sub, first, second })
  }
}

pub proof fn speeds_are_safe(plan: Plan) {
  require plan.cycle() is not none
  require every clash: Clash { not has_clash(plan, clash) }
  require every miss: NearMiss { not has_near_miss(plan, miss) }
  claim never_clashes(plan.job)

  prove every other: Plan {
    every clash: Clash {
      if differs_only_in_times(plan.job, other.job) and clash.over is :spindle(_) {
        not has_clash(other, clash)
      }
    }
  } by {
    if has_clash(other, clash) and clash.over is :spindle(spindle) {
      (first, second) = (run_at(plan, clash.first.place), run_at(plan, clash.second.place))
      prove not has_near_miss(plan, NearMiss { spindle, first, second })
      prove are_kept_apart(plan.job, first.place, second.place)
    }
  }
}

spec fn run_at(plan: Plan, place: Place) -> Run {
  require plan.cycle() is not none and plan.job.has_operation_at(place)
  claim plan.has_run(result) and result.place == place

  step = plan.job.step(place)
  times = plan.timeline.times[place.program]
  span = Span { start: times[place.index], end: times[place.index + 1] }
  Run { id: step.id, place, operation: step.operation() else Operation {}, span }
}
