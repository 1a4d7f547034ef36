// A plan is a job together with the times at which everything in it happens.
import ./job { Job, Mark, Place, Step }
import ./operation { Hundredths, Operation }
import ./timeline { Beat, Meeting, Timeline, Track, is_partner }

pub type Plan { pub readonly job: Job, pub readonly timeline: Timeline }
  // Each track has its column's steps, in their typed order.
  claim @timeline.tracks.size == @job.programs.size
  claim every p, program in @job.programs {
    @timeline.tracks[p].size == program.steps.size
      and every i in 0..program.steps.size { @timeline.tracks[p][i] == beat_at(program.steps, i) }
  }

pub data Span { start: Hundredths, end: Hundredths }

// An operation that gets to run.
pub data Run { key id: Int, place: Place, operation: Operation, span: Span }

pub fn Span.length(self) -> Hundredths { @end - @start }

// How much time is in both, which is only above zero if they overlap. It's asked of every two
// operations, so it builds no Span.
pub fn Span.shared_with(self, other: Span) -> Hundredths {
  min(@end, other.end) - max(@start, other.start)
}

pub fn Plan.new(take job: Job) -> Plan {
  claim identical(result.job, old job)

  timeline = Timeline(job.programs.map(program => track_of(program.steps)))
  Plan { job, timeline }
}

fn track_of(steps: [Step]) -> Track { List.filled_by(steps.size, index => beat_at(steps, index)) }

fn beat_at(steps: [Step], index: Int) -> Beat {
  match steps[index].action {
    :run(operation) => :work(operation.duration())
    :wait(mark) => :wait(Meeting { mark, round: steps[..index].count(step => step.mark() == mark) })
  }
}

// No step is left before it's reached, so a mark can't start an operation while the one above it is
// still cutting, even if the mark's number is used more than once.
pub proof fn time_never_runs_backward(plan: Plan, p: Int, i: Int) {
  require 0 <= p < plan.job.programs.size and 0 <= i < plan.timeline.times[p].size - 1
  claim plan.timeline.times[p][i] <= plan.timeline.times[p][i + 1]

  steps = plan.job.programs[p].steps
  track = plan.timeline.tracks[p]
  if steps[i].action is :wait(mark) {
    prove every j in 0..i { track[j] != track[i] } by { rounds_differ(steps, j, i, mark) }
    prove track.find(track[i]) == i
  }
}

pub proof fn times_ascend(plan: Plan, p: Int, i: Int, j: Int) {
  require 0 <= p < plan.job.programs.size and 0 <= i <= j < plan.timeline.times[p].size
  claim plan.timeline.times[p][i] <= plan.timeline.times[p][j]
  decreases j - i

  if i < j {
    time_never_runs_backward(plan, p, j - 1)
    times_ascend(plan, p, i, j - 1)
  }
}

proof fn rounds_differ(steps: [Step], j: Int, i: Int, mark: Mark) {
  require 0 <= j < i < steps.size and steps[i].action == :wait(mark)
  claim beat_at(steps, j) != beat_at(steps, i)

  prove steps[..i] == steps[..j] + [steps[j]] + steps[j + 1..i]
}

// How many times a column has used a mark above a step.
spec fn uses_above(steps: [Step], index: Int, mark: Mark) -> Int {
  steps[..index].count(step => step.action == :wait(mark))
}

// The rule about marks, said of the columns as they're typed. When a program passes a mark, every
// column that has the same number has come to it, for the same time round.
pub proof fn no_mark_is_passed_early(plan: Plan, place: Place, mark: Mark, partner: Int) {
  require plan.job.has_place(place) and plan.job.step(place).action == :wait(mark)
  require 0 <= partner < plan.job.programs.size
  require any step in plan.job.programs[partner].steps { step.action == :wait(mark) }

  spec steps = plan.job.programs[partner].steps
  spec round = uses_above(plan.job.programs[place.program].steps, place.index, mark)
  claim if plan.timeline.times[place.program].get(place.index + 1) is some(passed) {
    any i in 0..steps.size {
      steps[i].action == :wait(mark)
        and uses_above(steps, i, mark) == round
        and plan.timeline.times[partner].get(i) is some(came)
        and came <= passed
    }
  }

  meeting = Meeting { mark, round }
  track = plan.timeline.tracks[partner]
  prove plan.timeline.tracks[place.program][place.index] == :wait(meeting)
  prove is_partner(track, meeting)
  if track.find(:wait(meeting)) is some(i) {
    prove steps[i].action == :wait(mark) and uses_above(steps, i, mark) == round
  }
}

// An operation is given just its duration, and one that's off holds its program up for no time.
pub proof fn operations_take_their_time(plan: Plan, place: Place, operation: Operation) {
  require plan.job.has_place(place) and plan.job.step(place).action == :run(operation)
  claim if plan.span(place) is some(span) { span.end - span.start == operation.duration() }
  claim if operation.is_off and plan.span(place) is some(span) { span.end == span.start }
}

// There's a time for a part just if every program gets past its last step, and it's when the last
// of them does.
pub fn Plan.cycle(self) -> Hundredths? {
  claim (result is not none)
    == every p, program in @job.programs { @timeline.times[p].size == program.steps.size + 1 }

  claim if result is some(cycle) {
    (every times in @timeline.times { times[times.size - 1] <= cycle })
      and (@job.programs.is_empty() or any times in @timeline.times { times.last() == cycle })
  }

  @timeline.cycle()
}

// From when a step is reached until it's left. It's none if the step is never left.
pub fn Plan.span(self, place: Place) -> Span? {
  times = @timeline.times[place.program]
  Span { start: try times.get(place.index), end: try times.get(place.index + 1) }
}

// Whether a step is reached and never left. Those below it are never reached.
pub fn Plan.is_stuck_at(self, place: Place) -> Bool {
  @timeline.times[place.program].get(place.index) is not none and @span(place) is none
}

// Whether the job has this operation in this place, and runs it at just these times.
pub spec fn Plan.has_run(self, run: Run) -> Bool {
  Place { program, index } = run.place
  @job.programs.get(program)?.steps.get(index) == Step { id: run.id, action: :run(run.operation) }
    and not run.operation.is_off
    and @timeline.times[program].get(index) == run.span.start
    and @timeline.times[program].get(index + 1) == run.span.end
}

pub fn Plan.runs(self) -> List<Run> {
  claim every run: Run { result.has(run) == @has_run(run) }

  var runs = List<Run>()
  for p, program in @job.programs {
    for index, step in program.steps {
      invariant every run: Run {
        runs.has(run)
          == (@has_run(run)
            and (run.place.program < p or (run.place.program == p and run.place.index < index)))
      }

      place = Place { program: p, index }
      span = @span(place) else break
      if step.is_off() { continue }
      runs.push(Run { id: step.id, place, operation: step.operation() else continue, span })
    }
  }

  runs
}
