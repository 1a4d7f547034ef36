// Going to a step, and adding and deleting steps, for the rows, the columns and the chart alike.
import ./rules/editing
import ./rules/job { Place, Step }
import ./rules/operation { Drive, Operation }
import ./sheet

// Puts the cursor in a step's first field. That alone wouldn't scroll to a row that's partly in
// sight.
pub fn go_to(id: Int) {
  Window.focus("step-{id}")
  Window.scroll_into_view("row-{id}")
}

pub fn add_operation(place: Place) {
  drive: Drive = if sheet.job.programs[place.program].reach == :sub { :sub } else { :main }
  sheet.change(job => go_to(editing.insert(edit job, place, :run(Operation { drive }))))
}

pub fn add_mark(place: Place) {
  mark = editing.likely_mark(sheet.job, place.program) else return
  sheet.change(job => go_to(editing.insert(edit job, place, :wait(mark))))
}

pub fn delete_steps(is_deleted: fn(Step) -> Bool) {
  sheet.change(job => editing.remove_steps(edit job, is_deleted))
}
