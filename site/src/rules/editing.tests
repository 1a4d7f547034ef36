import ./helpers { job_of, mark, outline, work }

test "a step moves within its column, or to another" {
  var job = job_of([[work(1, 1), work(2, 1), mark(7)], [mark(7)]])
  move(edit job, Place { program: 0, index: 0 }, Place { program: 0, index: 2 })
  expect outline(job) == "B M7 A | M7"
  move(edit job, Place { program: 0, index: 0 }, Place { program: 1, index: 1 })
  expect outline(job) == "M7 A | M7 B"
}

test "a new operation doesn't become a prerequisite by taking a removed one's id" {
  var job = job_of([[work(1, 1), work(2, 1, after: [1, 3])], [work(3, 1)]])
  remove_steps(edit job, step => step.id == 3)
  expect insert(edit job, Place { program: 1, index: 0 }, :run(Operation {})) == 3
  expect job.programs[0].steps[1].operation()?.after == [1]
}

test "removing a program removes the prerequisites that were in it" {
  var job = job_of([[work(1, 1)], [work(2, 1, after: [1])]])
  remove_program(edit job, 0)
  expect job == job_of([[work(2, 1)]])
}

test "a new mark takes the lowest free number from 100" {
  expect unused_mark(job_of([[]])) == 100
  expect unused_mark(job_of([[mark(100), mark(103)], [mark(101)]])) == 102
}
