import json
import ./helpers { Few, Sketch, job_from, job_of, keeping, mark, outline, work }
import ./job_file { read_job }

test "a step moves within its column, or to another" {
  var job = job_of([[work(1, 1), work(2, 1), mark(7)], [mark(7)]])
  move(edit job, Place { program: 0, index: 0 }, Place { program: 0, index: 2 })
  expect outline(job) == "B M7 A | M7"
  move(edit job, Place { program: 0, index: 0 }, Place { program: 1, index: 1 })
  expect outline(job) == "M7 A | M7 B"
}

test "a new operation doesn't become a prerequisite by taking a removed one's id" {
  var job = job_of([[work(1, 1), work(2, 1, after: [1, 3])], [work(3, 1)]])
  remove_steps(edit job, step => step.id == 3)
  expect insert(edit job, Place { program: 1, index: 0 }, :run(Operation {})) == 3
  expect job.programs[0].steps[1].operation()?.after == [1]
}

test "removing a program removes the prerequisites that were in it" {
  var job = job_of([[work(1, 1)], [work(2, 1, after: [1])]])
  remove_program(edit job, 0)
  expect job == job_of([[work(2, 1)]])
}

test "a new mark takes the lowest free number from 100" {
  expect unused_mark(job_of([[]])) == 100
  expect unused_mark(job_of([[mark(100), mark(103)], [mark(101)]])) == 102
}

test "a job with the highest id that a file may have can be added to, and read back" {
  var job = job_of([[Step { id: 1 << 40, action: :wait(1) }]])
  expect read_job(json.encode(job)) == job
  insert(edit job, Place { program: 0, index: 0 }, :wait(2))
  expect read_job(json.encode(job)) == job
}

type Edit = add_operation | add_mark | delete | delete_program | move_to(Few) | renumber(Few)
type Edits = List<(Few, Few, Edit)> where it.size <= 8

fn ids_in(job: Job) -> List<List<Int>> { job.programs.map(it => it.steps.map(step => step.id)) }

// If the page saved a job that it refused to read, the setter would lose it at the next reload.
test "edits keep the typed order, and leave a job that reads back" (sketch: Sketch, edits: Edits) {
  var job = job_from(sketch)
  var model = ids_in(job)
  for (column, row, change) in edits {
    program = column % model.size
    index = row % (model[program].size + 1)
    place = Place { program, index }
    match (change, model[program].get(index)) {
      (:add_operation, _) =>
        model[program].insert(index, insert(edit job, place, :run(Operation {})))
      (:add_mark, _) => model[program].insert(index, insert(edit job, place, :wait(7)))
      (:delete, some(id)) => {
        remove_steps(edit job, step => step.id == id)
        _ = model[program].remove(index)
      }
      (:delete_program, _) if model.size > 1 => {
        remove_program(edit job, program)
        _ = model.remove(program)
      }
      (:move_to(other), some(id)) => {
        _ = model[program].remove(index)
        to = Place { program: other % model.size, index: model[other % model.size].size / 2 }
        model[to.program].insert(to.index, id)
        move(edit job, place, to)
      }
      (:renumber(number), some(id)) if job.step(place).mark() is not none => {
        renumber_mark(edit job, id, number + 1)
        expect job.step(place).mark() == number + 1
      }
      else => {}
    }

    expect ids_in(job) == model
    expect read_job(json.encode(job)) == job
  }
}

test "deleting steps changes nothing else but the links to them" (sketch: Sketch, id: Few) {
  var job = job_from(sketch)
  var expected = keeping(job, step => step.id != id)
  for edit program in expected.programs {
    for edit step in program.steps {
      if edit step.action is :run(operation) { operation.after.retain(other => other != id) }
    }
  }

  remove_steps(edit job, step => step.id == id)
  expect job == expected
}
