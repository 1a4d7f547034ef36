// Reads a job from a file or from the browser's storage, either of which may have been edited.
import json
import ./axes { has_sound_axes }
import ./job { Job, Step, max_programs }
import ./prerequisites { links }

// The page never gives out an id that's anywhere near this.
const max_id = 1 << 40

pub fn read_job(text: Str) -> Job? {
  // A step is known by its id, so no two may share one.
  claim if result is some(job) {
    1 <= job.programs.size <= max_programs and every j, step in job.steps() {
      every i in 0..j { job.steps()[i].id != step.id }
    }
  }

  claim if result is some(job) { has_sound_axes(job) }

  job = try json.try_decode<Job>(text)
  ids = job.steps().map(step => step.id)
  is_sound = 1 <= job.programs.size <= max_programs
    and Set.of(ids).size == ids.size
    and ids.all(id => 0 <= id <= max_id)
    and links(job).all(link => job.operation(link.earlier) is not none)
    and axes.are_sound(job)
    and not job.steps().any(uses_an_axis_twice)
  if is_sound { job } else { none }
}

fn uses_an_axis_twice(step: Step) -> Bool {
  uses = (step.operation() else return false).uses
  Set.of(uses.map(usage => usage.axis)).size < uses.size
}
