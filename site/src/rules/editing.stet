// The changes that can be made to a job's columns.
import ./job { Action, Job, Mark, Place, Step, has_same_headings }
import ./operation { Operation }
import ./prerequisites { Link, is_stated }

const first_mark = 100

// Returns the new step's id.
pub fn insert(edit job: Job, place: Place, take action: Action) -> ignorable Int {
  claim (old job).place_of(result) is none
  claim job.has_place(place) and job.step(place) == Step { id: result, action: old action }
  claim has_same_headings(job, old job)
  claim every p, program in (old job).programs { job.steps_but(place, p) == program.steps }

  id = unused_id(job)
  job.programs[place.program].steps.insert(place.index, Step { id, action })
  id
}

// This takes the lowest, since counting on from the highest could pass what a saved job may have.
fn unused_id(job: Job) -> Int {
  claim job.place_of(result) is none

  used = Set.of(job.programs.flat_map(program => program.steps.map(step => step.id)))
  var id = 1
  while used.has(id) { id += 1 }
  id
}

// `to` is where the step is afterward.
pub fn move(edit job: Job, from: Place, to: Place) {
  require job.has_place(from) and 0 <= to.program < job.programs.size
  spec moved = old job.step(from)
  claim job.programs.size == old job.programs.size and job.step(to) == moved

  // Every other step stays in its column, in its typed order.
  claim every p in 0..job.programs.size {
    job.programs[p].steps.filter(step => step.id != moved.id)
      == (old job).programs[p].steps.filter(step => step.id != moved.id)
  }

  // It isn't left behind as well.
  claim every p in 0..job.programs.size { job.steps_but(to, p) == (old job).steps_but(from, p) }

  spec source = job.programs[from.program].steps
  step = job.programs[from.program].steps.remove(from.index)
  proof others_stay(job.programs[from.program].steps, source, from.index, moved)
  spec target = job.programs[to.program].steps
  job.programs[to.program].steps.insert(to.index, step)
  proof others_stay(target, job.programs[to.program].steps, to.index, moved)
}

proof fn others_stay(shorter: [Step], longer: [Step], at: Int, moved: Step) {
  require 0 <= at <= shorter.size and longer == shorter[..at] + [moved] + shorter[at..]
  claim longer.filter(step => step.id != moved.id) == shorter.filter(step => step.id != moved.id)
}

pub fn change_operation(edit job: Job, id: Int, change: fn(edit Operation)) {
  place = job.place_of(id) else return
  if edit job.programs[place.program].steps[place.index].action is :run(operation) {
    change(edit operation)
  }
}

pub fn renumber_mark(edit job: Job, id: Int, mark: Mark) {
  place = job.place_of(id) else return
  job.programs[place.program].steps[place.index].action = :wait(mark)
}

pub fn remove_steps(edit job: Job, is_removed: fn(Step) -> Bool) {
  claim keeps_every_order(old job, job)

  for edit program in job.programs { program.steps.retain(step => not is_removed(step)) }
  forget_removed_prerequisites(edit job)
}

pub fn remove_program(edit job: Job, program: Int) {
  claim keeps_every_order(old job, job)

  _ = job.programs.remove(program)
  forget_removed_prerequisites(edit job)
}

// Two operations that remain keep any order that the prerequisites gave them, through however many
// others.
spec fn keeps_every_order(before: Job, after: Job) -> Bool {
  opaque
  every link: Link {
    if link.earlier != link.later
        and has_operation(after, link.earlier)
        and has_operation(after, link.later)
        and is_implied(before, link) {
      is_implied(after, link)
    }
  }
}

spec fn has_operation(job: Job, id: Int) -> Bool {
  any program in job.programs {
    any step in program.steps { step.id == id and step.action is :run(_) }
  }
}

spec fn is_implied(job: Job, link: Link) -> Bool {
  any path: List<Int> {
    is_path(job, path) and path.first() == link.earlier and path.last() == link.later
  }
}

// Each of these operations is a prerequisite of the next.
spec fn is_path(job: Job, path: [Int]) -> Bool {
  every i in 1..path.size {
    is_stated(job, Link { earlier: path[i - 1], later: path[i] })
  }
}

// An id can be used again, so nothing may go on naming an operation that has gone.
fn forget_removed_prerequisites(edit job: Job) {
  ids = job.steps().map(step => step.id)
  for id in ids {
    change_operation(edit job, id, operation => operation.after.retain(other => ids.has(other)))
  }
}

// The lowest number from 100 up that no program uses.
pub fn unused_mark(job: Job) -> Mark? {
  claim if result is some(mark) { not job.has_mark(mark) }

  used = job.marks()
  var mark: Mark = first_mark
  while used.has(mark) { mark = try Mark.of(mark + 1) }
  mark
}

// The mark that a setter most likely wants next in a program: one that's still without a partner in
// another column, or else a new one.
pub fn likely_mark(job: Job, program: Int) -> Mark? {
  lone = job.marks().first_where(mark => job.partners(mark) is [only] and only != program)
  Mark.of(lone else return unused_mark(job))
}
