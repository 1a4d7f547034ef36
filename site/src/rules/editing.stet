// The changes that can be made to a job's columns.
import ./handover { keeps_every_order, pass_on_prerequisites }
import ./job { Action, Job, Mark, Place, Step, has_same_headings }
import ./operation { Operation }

const first_mark = 100

// Returns the new step's id.
pub fn insert(edit job: Job, place: Place, take action: Action) -> ignorable Int {
  claim (old job).place_of(result) is none
  claim job.has_place(place) and job.step(place) == Step { id: result, action: old action }
  claim has_same_headings(job, old job)
  claim every p, program in (old job).programs { job.steps_but(place, p) == program.steps }

  id = unused_id(job)
  job.programs[place.program].steps.insert(place.index, Step { id, action })
  id
}

// This takes the lowest, since counting on from the highest could pass what a saved job may have.
fn unused_id(job: Job) -> Int {
  claim job.place_of(result) is none

  used = Set.of(job.programs.flat_map(program => program.steps.map(step => step.id)))
  var id = 1
  while used.has(id) { id += 1 }
  id
}

// `to` is where the step is afterward.
pub fn move(edit job: Job, from: Place, to: Place) {
  require job.has_place(from) and 0 <= to.program < job.programs.size
  spec moved = old job.step(from)
  claim job.programs.size == old job.programs.size and job.step(to) == moved

  // Every other step stays in its column, in its typed order.
  claim every p in 0..job.programs.size {
    job.programs[p].steps.filter(step => step.id != moved.id)
      == (old job).programs[p].steps.filter(step => step.id != moved.id)
  }

  // It isn't left behind as well.
  claim every p in 0..job.programs.size { job.steps_but(to, p) == (old job).steps_but(from, p) }

  spec source = job.programs[from.program].steps
  step = job.programs[from.program].steps.remove(from.index)
  proof others_stay(job.programs[from.program].steps, source, from.index, moved)
  spec target = job.programs[to.program].steps
  job.programs[to.program].steps.insert(to.index, step)
  proof others_stay(target, job.programs[to.program].steps, to.index, moved)
}

proof fn others_stay(shorter: [Step], longer: [Step], at: Int, moved: Step) {
  require 0 <= at <= shorter.size and longer == shorter[..at] + [moved] + shorter[at..]
  claim longer.filter(step => step.id != moved.id) == shorter.filter(step => step.id != moved.id)
}

pub fn change_operation(edit job: Job, id: Int, change: fn(edit Operation)) {
  place = job.place_of(id) else return
  if edit job.programs[place.program].steps[place.index].action is :run(operation) {
    change(edit operation)
  }
}

// A wait mark can't be switched off.
pub fn switch(edit job: Job, id: Int, is_off: Bool) {
  claim job.operation(id)?.is_off == (old job).operation(id).map(_ => is_off)

  change_operation(edit job, id, it => it.is_off = is_off)
}

pub proof fn off_and_on_again_changes_nothing(job: Job, id: Int) {
  claim if job.operation(id)?.is_off != true { switched(switched(job, id, true), id, false) == job }
}

spec fn switched(job: Job, id: Int, is_off: Bool) -> Job {
  var changed = job
  switch(edit changed, id, is_off)
  changed
}

pub fn renumber_mark(edit job: Job, id: Int, mark: Mark) {
  place = job.place_of(id) else return
  job.programs[place.program].steps[place.index].action = :wait(mark)
}

pub fn remove_steps(edit job: Job, is_removed: fn(Step) -> Bool) {
  claim keeps_every_order(old job, job)

  before = copy job
  for edit program in job.programs { program.steps.retain(step => not is_removed(step)) }
  pass_on_prerequisites(edit job, before)
}

pub fn remove_program(edit job: Job, program: Int) {
  claim keeps_every_order(old job, job)

  before = copy job
  _ = job.programs.remove(program)
  pass_on_prerequisites(edit job, before)
}

// The lowest number from 100 up that no program uses.
pub fn unused_mark(job: Job) -> Mark? {
  claim if result is some(mark) { not job.has_mark(mark) }

  used = job.marks()
  var mark: Mark = first_mark
  while used.has(mark) { mark = try Mark.of(mark + 1) }
  mark
}

// The mark that a setter most likely wants next in a program: one that's still without a partner in
// another column, or else a new one.
pub fn likely_mark(job: Job, program: Int) -> Mark? {
  lone = job.marks().first_where(mark => job.partners(mark) is [only] and only != program)
  Mark.of(lone else return unused_mark(job))
}
