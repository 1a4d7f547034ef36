// The moves that would shorten the cycle.
import ../moving
import ../rules/proposal { Proposal }
import ../rules/suggestions { suggestions }
import ../sheet
import ../words { channel, marks, seconds }

pub view Savings() {
  live moves = suggestions(sheet.plan)

  <section aria-label="Suggested moves">
    <h2>"Suggested moves"</h2>
    if sheet.plan.cycle() is some(cycle) {
      for move in @moves key move.id {
        is_shown = moving.preview?.plan.job == move.plan.job
        <button
          class="plain suggestion"
          aria-pressed={is_shown}
          on.click={if is_shown { moving.dismiss() } else { moving.show(move) }}
        >
          <b>"{move.plan.job.step(move.to).title()} → {channel(move.to.program)}"</b>
          <b class="gain">"−{seconds(cycle - move.cycle)} s"</b>
          <small>{placement(move)}</small>
        </button>
      }
      <p>
        if @moves.is_empty() {
          "No safe move was found that shortens the cycle."
        } else {
          "Pick one to see it on the chart. Each respects every prerequisite that you've stated."
        }
      </p>
      <p>"To try your own, drag a step by its handle and watch the chart."</p>
    } else {
      <p>"Moves are suggested once every program can finish."</p>
    }
  </section>
}

fn placement(move: Proposal) -> Text {
  above = move.plan.job.programs[move.to.program].steps.get(move.to.index - 1)
  position = above.map(step => "After {step.title()}") else "At the top"
  added = move.new_marks()
  if added.is_empty() { position } else { "{position}, adding {marks(added)}" }
}
