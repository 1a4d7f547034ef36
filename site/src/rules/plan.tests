import ./helpers { Sketch, job_from, job_of, mark, work }

test "each operation starts when the step above it ends" {
  plan = Plan(job_of([[work(1, 3), mark(7), work(2, 4)], [work(3, 5), mark(7)]]))
  expect plan.runs().map(run => (run.id, run.span.start, run.span.end))
    == [(1, 0, 300), (2, 500, 900), (3, 0, 500)]
  expect plan.job.programs.map(program => program.busy_time()) == [700, 500]
}

test "a program is stuck at the mark that it never leaves, and not at those above or below" {
  plan = Plan(job_of([[mark(3), mark(1), mark(2)], [mark(3), mark(2), mark(1)]]))
  expect [0, 1, 2].map(index => plan.is_stuck_at(Place { program: 0, index }))
    == [false, true, false]
}

// A plain model of the control, which ticks once a second. A mark lets go at a moment when every
// program that has it is standing at it. It gives the times at which each step is reached.
fn tick_through(job: Job) -> List<List<Int>> {
  var times: List<List<Int>> = List.filled(job.programs.size, [0])
  for now in 0..=10_000 by 100 {
    loop {
      standing_at =
        List.filled_by(times.size, p => copy job.programs[p].steps.get(times[p].size - 1))
      var leaving = List<Int>()
      for p, step in standing_at {
        is_free = match (step else continue).action {
          :run(operation) => times[p][times[p].size - 1] + operation.duration() == now
          :wait(number) => job.partners(number).all(q => standing_at[q]?.mark() == number)
        }

        if is_free { leaving.push(p) }
      }

      if leaving.is_empty() { break }
      for p in leaving { times[p].push(now) }
    }
  }

  times
}

test "the times match those of a control that ticks" (sketch: Sketch) {
  job = job_from(sketch)
  expect Plan(job).timeline.times == tick_through(job)
}
