// The rules on a job's axes, and the changes that can be made to them.
import unicode
import ./editing
import ./job { Axis, Job, Program, Step }
import ./operation { AxisUse, Operation }

pub const max_axes = 8

pub type Refusal = blank | taken | too_many

// There are up to eight, with ids and names of their own, and none is blank.
pub spec fn are_well_named(axes: [Axis]) -> Bool {
  axes.size <= 8 and every j, axis in axes {
    unicode.name_key(axis.name) != "" and every i in 0..j {
      axes[i].id != axis.id and unicode.name_key(axes[i].name) != unicode.name_key(axis.name)
    }
  }
}

pub spec fn is_used(job: Job, id: Int) -> Bool {
  any program in job.programs {
    any step in program.steps {
      step.action is :run(operation) and any usage in operation.uses { usage.axis == id }
    }
  }
}

// The axes are well named, and no operation uses one that the job doesn't have.
pub spec fn has_sound_axes(job: Job) -> Bool {
  are_well_named(job.axes) and every id: Int {
    if is_used(job, id) {
      any axis in job.axes { axis.id == id }
    }
  }
}

pub fn are_sound(job: Job) -> Bool {
  claim result == has_sound_axes(job)

  if job.axes.size > max_axes { return false }
  for index, axis in job.axes {
    above = job.axes[..index]
    if has_axis(above, axis.id) or refusal_of(axis.name, above) is not none { return false }
  }

  for program in job.programs {
    for step in program.steps {
      operation = step.operation() else continue
      if operation.uses.first_where(usage => not has_axis(job.axes, usage.axis)) is some(stray) {
        prove is_used(job, stray.axis)
        return false
      }
    }
  }

  true
}

fn has_axis(axes: [Axis], id: Int) -> Bool { axes.any(axis => axis.id == id) }

fn refusal_of(name: Str, others: [Axis]) -> Refusal? {
  key = unicode.name_key(name)
  if key == "" { return :blank }
  if others.any(other => unicode.name_key(other.name) == key) { :taken } else { none }
}

spec fn is_free(typed: Str, axes: [Axis]) -> Bool {
  key = unicode.name_key(unicode.trim(typed))
  key != "" and every axis in axes { unicode.name_key(axis.name) != key }
}

pub fn add(edit job: Job, typed: Str) {
  claim if has_sound_axes(old job) { has_sound_axes(job) }
  claim succeeds == ((old job).axes.size < 8 and is_free(typed, (old job).axes))
  claim job.programs == (old job).programs
  claim if has_sound_axes(old job) and succeeds {
    job.axes.last() is some(added) and not is_used(job, added.id)
  }

  name = unicode.trim(typed)
  if job.axes.size >= max_axes { fail Refusal.too_many }
  if refusal_of(name, job.axes) is some(refusal) { fail refusal }
  var id = 1
  while has_axis(job.axes, id) { id += 1 }
  prove if has_sound_axes(job) { not is_used(job, id) }
  job.axes.push(Axis { id, name })
}

pub fn rename(edit job: Job, id: Int, typed: Str) {
  claim if has_sound_axes(old job) { has_sound_axes(job) }

  // It keeps its uses.
  claim job.programs == (old job).programs
  claim job.axes.size == (old job).axes.size
    and every i, axis in job.axes { axis.id == (old job).axes[i].id }

  name = unicode.trim(typed)
  index = job.axes.find_where(axis => axis.id == id) else return
  if refusal_of(name, job.axes.filter(axis => axis.id != id)) is some(refusal) { fail refusal }
  job.axes[index].name = name
}

// An id can be used again, so no operation may go on using an axis that has gone.
pub fn remove(edit job: Job, id: Int) {
  claim if has_sound_axes(old job) { has_sound_axes(job) }
  claim not is_used(job, id)

  if job.axes.find_where(axis => axis.id == id) is some(index) { _ = job.axes.remove(index) }
  job.programs = job.programs.map(program => Program {
    ..program,
    steps: program.steps.map(step => leaving_alone(step, id)),
  })
}

fn leaving_alone(take step: Step, id: Int) -> Step {
  if edit step.action is :run(operation) { operation.set_use(id, none) }
  step
}

// Another tab may have just deleted the axis, and a job that used it then wouldn't read back.
pub fn set_use(edit job: Job, step_id: Int, axis_id: Int, use: AxisUse?) {
  if not has_axis(job.axes, axis_id) { return }
  editing.change_operation(edit job, step_id, it => it.set_use(axis_id, use))
}
