// The job that's open, which is kept in the browser, and its history.
import browser
import storage
import extra/undo
import ./rules/editing
import ./rules/examples
import ./rules/findings { findings }
import ./rules/job { Job }
import ./rules/job_file { read_job }
import ./rules/operation { Operation }
import ./rules/plan { Plan }

pub var history = undo.History<Job>.new(max_steps: 200)

// Undo mustn't erase what another tab has done.
live saved = storage.slot(
  "job",
  examples.valve_stem(),
  from_text: read_job,
  on.outside_change: @history.clear(),
)

pub live job: Job = @saved.value
pub live is_saved_job_unreadable = @saved.is_unreadable
pub live plan = Plan(@job)
pub live problems = findings(@plan)

// Another tab may have saved a job that this one hasn't heard of yet.
fn newest_job() -> Job {
  @saved.read_again()
  @job
}

// Makes a change as one step that can be undone. If it fails, the job is left alone.
pub fn change<E>(make_change: fn(edit Job) fails E) fails E {
  var changed = newest_job()
  @history.change(edit changed, make_change)
  @saved.set(changed)
}

pub fn change_operation(id: Int, make_change: fn(edit Operation)) {
  change(it => editing.change_operation(edit it, id, make_change))
}

// A field is saved when it's left, so this leaves the one that's being typed in.
pub fn save_typing() {
  if document.active_element?.as<HTMLInputElement>() is some(field) { field.blur() }
}

pub fn step_back() {
  var restored = newest_job()
  if @history.undo(edit restored) { @saved.set(restored) }
}

pub fn step_forward() {
  var restored = newest_job()
  if @history.redo(edit restored) { @saved.set(restored) }
}
