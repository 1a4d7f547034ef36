// A move that's being tried out, by dragging or by asking for a preview. The job is left alone
// until the step is dropped or the move is applied.
import extra/sortable
import widgets/toasts
import ./rules/job { Place }
import ./rules/moves { plan_after_move }
import ./rules/plan { Plan }
import ./rules/proposal { Proposal }
import ./rules/suggestions { best_move }
import ./sheet
import ./words { channel }

// The plan as it would be, with the step `id` moved.
pub data Preview { id: Int, plan: Plan, new_marks: List<Int> = [], can_apply: Bool }

var asked: Proposal? = none

live columns = sheet.job.programs.map(program => program.steps)

pub live board =
  sortable.board(@columns, step => step.id, step => step.title(), on.move: drop(value))

pub live preview: Preview? = if @board.planned is some(move) {
  Preview { id: move.id, plan: plan_after(move), can_apply: false }
} else {
  @asked.map(it => Preview { id: it.id, plan: it.plan, new_marks: it.new_marks(), can_apply: true })
}

// A proposal is a whole job, so applying an old one would undo whatever was typed since.
task forget_outdated_proposal {
  restart on sheet.job

  if @asked?.original.job != sheet.job { @asked = none }
}

// A finger on a handle doesn't take the focus from a field, as a mouse does. This can't wait until
// the row is lifted, since a field that has gone to another column is never saved.
task save_typing_before_drag {
  run while @board.is_pressed or @board.holding is not none

  sheet.save_typing()
}

fn plan_after(move: sortable.Move<Int>) -> Plan {
  from = Place { program: move.from.list, index: move.from.index }
  plan_after_move(sheet.job, from, Place { program: move.to.list, index: move.to.index })
}

fn drop(move: sortable.Move<Int>) {
  (shown, moved) = (copy sheet.job, plan_after(move))
  sheet.change(job => if job == shown { job = moved.job })
}

pub fn show(proposal: Proposal) {
  @asked = proposal
  Window.focus("apply-move")
}

pub fn show_best(from: Place, program: Int) {
  if best_move(sheet.plan, from, program) is some(proposal) { return show(proposal) }
  @asked = none
  title = sheet.job.step(from).title()
  toasts.show(
    "No safe place for {title} was found in {channel(program)}. Drag it there to see why.",
    kind: :warning,
  )
}

pub fn dismiss() { @asked = none }

pub fn apply() {
  proposal = @asked.take() else return
  sheet.change(job => if job == proposal.original.job { job = proposal.plan.job })
}
