// The moves that would shorten the cycle.
import ../moving
import ../rules/job { Job }
import ../rules/plan { Plan }
import ../rules/prerequisites { links }
import ../rules/proposal { Proposal }
import ../rules/suggestions { candidates, shortlist, suggestion }
import ../sheet
import ../words { channel, listed, marks, named, seconds, shared_tool }

// A job with more steps than this is searched a piece at a time, so that typing isn't held up.
const most_steps_at_once = 40

// This is none during a search.
var found: List<Proposal>? = none

task search {
  restart on sheet.job

  @found = none
  plan = copy sheet.plan
  is_large = plan.job.steps().size > most_steps_at_once
  var moves = List<Proposal>()
  for from in candidates(plan) {
    if is_large { await sleep(10ms) }
    if suggestion(plan, from) is some(move) { moves.push(move) }
  }

  @found = shortlist(moves)
}

pub view Savings() {
  live moves: List<Proposal> = @found else []
  live to_put_right = obstacles(sheet.plan)

  <section aria-label="Suggested moves">
    <h2>"Suggested moves"</h2>
    for index, obstacle in @to_put_right key index { <p class="obstacle">{obstacle}</p> }
    if @to_put_right.is_empty() and sheet.plan.cycle() is some(cycle) {
      for move in @moves key move.id {
        is_shown = moving.preview?.plan.job == move.plan.job
        <button
          class="plain suggestion"
          aria-pressed={is_shown}
          on.click={if is_shown { moving.dismiss() } else { moving.show(move) }}
        >
          <b>"{move.plan.job.step(move.to).title()} → {channel(move.to.program)}"</b>
          <b class="gain">"−{seconds(cycle - move.cycle)} s"</b>
          <small>{placement(move)}</small>
          if shared_tool(move.plan.job, move.id) is some(note) { <small>{note}</small> }
        </button>
      }
      <p>
        if @found is none {
          "Looking for moves…"
        } else if @moves.is_empty() {
          "No safe move was found that shortens the cycle."
        } else {
          "Pick one to see it on the chart. Each respects every prerequisite that you've stated."
        }
      </p>
      if has_link_to_one_off(sheet.job) {
        <p>
          "Moves still keep an operation that's off in order with its prerequisites, and with those that need it."
        </p>
      }
    }
    if sheet.plan.cycle() is not none {
      <p>"To try your own, drag a step by its handle and watch the chart."</p>
    }
  </section>
}

// What has to be put right before any move is suggested.
fn obstacles(plan: Plan) -> List<Text> {
  untimed = plan.job.untimed_cuts().map(id => named(plan.job, id))
  lone = plan.job.lone_marks().map(((mark, _)) => mark)
  var sentences = List<Text>()
  if plan.cycle() is none {
    sentences.push("Moves are suggested once every program can finish.")
  }

  if not untimed.is_empty() {
    sentences.push("A cut needs timing before moves are suggested: {listed(untimed)}.")
  }

  if not lone.is_empty() {
    sentences.push("A mark needs a partner before moves are suggested: {marks(lone)}.")
  }

  sentences
}

// The checks say nothing of such a prerequisite, though it can cost a move a mark or rule one out.
fn has_link_to_one_off(job: Job) -> Bool {
  off = job.off_ids()
  links(job).any(link => off.has(link.earlier) or off.has(link.later))
}

// Says where a move goes, by a step that the setter can already see in that column.
fn placement(move: Proposal) -> Text {
  added = move.new_marks()
  var position = "At the top"
  for step in move.plan.job.programs[move.to.program].steps[..move.to.index] {
    if not added.any(mark => step.mark() == mark) { position = "After {step.title()}" }
  }

  if added.is_empty() { position } else { "{position}, adding {marks(added)}" }
}
