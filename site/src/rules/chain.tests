import ./editing
import ./helpers { Sketch, job_from, job_of, mark, work }
import ./job { Job }
import ./operation { Seconds }

test "the chain crosses at a mark to the program that came last" {
  plan = Plan(job_of([[work(1, 3), mark(7), work(2, 4)], [work(3, 5), mark(7), work(4, 1)]]))
  expect critical_chain(plan).map(place => plan.job.step(place).id) == [2, 3]
  expect slack(plan).values() == [200, 0, 0, 300]
}

test "of two chains that tie, one is given, and neither has slack" {
  plan = Plan(job_of([[work(1, 3)], [work(2, 3)]]))
  expect critical_chain(plan).size == 1
  expect slack(plan).values() == [0, 0]
}

test "a cycle's chain is in running order, and a job that gets stuck has none" {
  cuts = [work(1, 3), work(2, 4)]
  expect cycle_chain(Plan(job_of([cuts]))).map(place => place.index) == [0, 1]
  expect cycle_chain(Plan(job_of([cuts + [mark(7), mark(7)], [mark(7)]]))).is_empty()
}

test "the chain has no gap and no slack" (sketch: Sketch) {
  plan = Plan(job_from(sketch))
  var time = plan.cycle() else return
  for place in critical_chain(plan) {
    expect plan.span(place)?.end == time
    expect slack(plan).get(plan.job.step(place).id) == 0
    time = time_at(plan.timeline, place)
  }

  expect time == 0
}

fn cycle_if_slower(take job: Job, id: Int, delay: Hundredths) -> Hundredths? {
  editing.change_operation(edit job, id, it => it.extra = Seconds.units(it.duration() + delay))
  Plan(job).cycle()
}

test "an operation can grow by its slack for free, and by no more" (sketch: Sketch) {
  plan = Plan(job_from(sketch))
  cycle = plan.cycle() else return
  for id, room in slack(plan) {
    expect cycle_if_slower(plan.job, id, room) == cycle
    expect cycle_if_slower(plan.job, id, room + 1) == cycle + 1
  }
}
