import json
import random
import ./helpers { Few, Sketch, job_from, job_of, keeping, mark, off, outline, thinned, work }
import ./job_file { read_job }

test "a step moves within its column, or to another" {
  var job = job_of([[work(1, 1), work(2, 1), mark(7)], [mark(7)]])
  move(edit job, Place { program: 0, index: 0 }, Place { program: 0, index: 2 })
  expect outline(job) == "B M7 A | M7"
  move(edit job, Place { program: 0, index: 0 }, Place { program: 1, index: 1 })
  expect outline(job) == "M7 A | M7 B"
}

test "a new operation doesn't become a prerequisite by taking a removed one's id" {
  var job = job_of([[work(1, 1), work(2, 1, after: [1, 3])], [work(3, 1)]])
  remove_steps(edit job, step => step.id == 3)
  expect insert(edit job, Place { program: 1, index: 0 }, :run(Operation {})) == 3
  expect job.programs[0].steps[1].operation()?.after == [1]
}

test "removing a program removes the prerequisites that were in it" {
  var job = job_of([[work(1, 1)], [work(2, 1, after: [1])]])
  remove_program(edit job, 0)
  expect job == job_of([[work(2, 1)]])
}

test "a new mark takes the lowest free number from 100" {
  expect unused_mark(job_of([[]])) == 100
  expect unused_mark(job_of([[mark(100), mark(103)], [mark(101)]])) == 102
}

test "a job with the highest id that a file may have can be added to, and read back" {
  var job = job_of([[Step { id: 1 << 40, action: :wait(1) }]])
  expect read_job(json.encode(job)) == job
  insert(edit job, Place { program: 0, index: 0 }, :wait(2))
  expect read_job(json.encode(job)) == job
}

type Edit = add_operation | add_mark | delete | delete_program | move_to(Few) | renumber(Few)
type Edits = List<(Few, Few, Edit)> where it.size <= 8

fn ids_in(job: Job) -> List<List<Int>> { job.programs.map(it => it.steps.map(step => step.id)) }

// If the page saved a job that it refused to read, the setter would lose it at the next reload.
test "edits keep the typed order, and leave a job that reads back" (sketch: Sketch, edits: Edits) {
  var job = job_from(sketch)
  var model = ids_in(job)
  for (column, row, change) in edits {
    program = column % model.size
    index = row % (model[program].size + 1)
    place = Place { program, index }
    match (change, model[program].get(index)) {
      (:add_operation, _) =>
        model[program].insert(index, insert(edit job, place, :run(Operation {})))
      (:add_mark, _) => model[program].insert(index, insert(edit job, place, :wait(7)))
      (:delete, some(id)) => {
        remove_steps(edit job, step => step.id == id)
        _ = model[program].remove(index)
      }
      (:delete_program, _) if model.size > 1 => {
        remove_program(edit job, program)
        _ = model.remove(program)
      }
      (:move_to(other), some(id)) => {
        _ = model[program].remove(index)
        to = Place { program: other % model.size, index: model[other % model.size].size / 2 }
        model[to.program].insert(to.index, id)
        move(edit job, place, to)
      }
      (:renumber(number), some(id)) if job.step(place).mark() is not none => {
        renumber_mark(edit job, id, number + 1)
        expect job.step(place).mark() == number + 1
      }
      else => {}
    }

    expect ids_in(job) == model
    expect read_job(json.encode(job)) == job
  }
}

// A plain model, which takes out one id at a time and puts its prerequisites in its place.
fn needs_without(job: Job, gone: [Int]) -> Map<Int, Set<Int>> {
  var needs = Map.of(job.steps(), step => (step.id, Set.of(step.operation()?.after else [])))
  for id in gone {
    passed_on = needs.swap_remove(id) else continue
    for other in needs.keys() {
      edit own = needs.get_or_insert(other, Set<Int>())
      if not own.has(id) { continue }
      for earlier in passed_on {
        if earlier != other { _ = own.add(earlier) }
      }

      _ = own.swap_remove(id)
    }
  }

  needs
}

fn unlinked(take job: Job) -> Job {
  for step in job.steps() { change_operation(edit job, step.id, it => it.after = []) }
  job
}

// Any of six operations may need any other, so some need each other.
fn tangled_job(seed: u32) -> Job {
  var rng = random.new(seed), columns = List.filled(3, List<Step>())
  for id in 1..=6 {
    var after = List<Int>()
    for other in 1..=6 {
      if other != id and rng.below(4) == 0 { after.push(other) }
    }

    columns[rng.below(3)].push(work(id, 1, after: after))
  }

  job_of(columns)
}

test "deleting passes prerequisites on, each once, and changes nothing else" (
  sketch: Sketch,
  seed: u32,
  picks: u8,
) {
  before = each(job_from(sketch), tangled_job(seed))
  var job = copy before, expected = copy before
  if each(true, false) {
    remove_steps(edit job, step => (picks >> (step.id % 8)) & 1 == 1)
    expected = keeping(before, step => (picks >> (step.id % 8)) & 1 == 0)
  } else {
    remove_program(edit job, picks % before.programs.size)
    _ = expected.programs.remove(picks % before.programs.size)
  }

  expect unlinked(job) == unlinked(expected)
  gone = before.steps().map(step => step.id).filter(id => job.place_of(id) is none)
  for id, needs in needs_without(before, gone) {
    expect (job.operation(id) else continue).after.sorted() == needs.keys().sorted()
  }
}

test "switching changes one operation, and switching it back gives the job that there was" (
  sketch: Sketch,
  seed: u32,
) {
  before = thinned(job_from(sketch), seed)
  for step in before.steps().filter(it => not it.is_off()) {
    var job = copy before
    switch(edit job, step.id, true)
    expect job.steps() == before.steps().map(it => if it == step { off(it) } else { it })
    switch(edit job, step.id, false)
    expect job == before
  }
}
