import ./helpers { Sketch, job_from, job_of, mark, work }
import ./job { Step }
import ./plan { Plan }

fn holds_in(columns: List<List<Step>>) -> List<Hold> { holds(Plan(job_of(columns)).timeline) }

test "crossed marks make a circle" {
  expect circle(holds_in([[mark(1), mark(2)], [work(1, 1), mark(2), mark(1)]]))
    == [Hold { program: 0, mark: 1, missing: [1] }, Hold { program: 1, mark: 2, missing: [0] }]
}

test "a circle of three leaves out a program that's only stuck behind it" {
  stuck = holds_in([[mark(1), mark(3), mark(9)], [mark(2), mark(1)], [mark(3), mark(2)], [mark(9)]])
  expect stuck.map(hold => hold.mark) == [1, 2, 3, 9]
  expect circle(stuck).map(hold => hold.mark) == [1, 2, 3]
}

test "waiting for a program that has ended isn't a circle" {
  stuck = holds_in([[mark(1), mark(1)], [mark(1)]])
  expect stuck == [Hold { program: 0, mark: 1, missing: [1] }]
  expect circle(stuck).is_empty()
}

fn leads_to(stuck: [Hold], from: Hold, goal: Int, hops: Int) -> Bool {
  hops > 0
    and stuck.any(
      next => from.missing.has(next.program)
        and (next.program == goal or leads_to(stuck, next, goal, hops - 1))
    )
}

test "a program is in the circle just when its waiting leads back to itself" (sketch: Sketch) {
  stuck = holds(Plan(job_from(sketch)).timeline)
  expect circle(stuck) == stuck.filter(hold => leads_to(stuck, hold, hold.program, 4))
}
