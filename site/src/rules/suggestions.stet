// Searches for moves of one operation to another column.
import ./chain { critical_chain }
import ./editing
import ./job { Job, Place }
import ./operation { Hundredths }
import ./plan { Plan }
import ./prerequisites { enforce, links, standing }
import ./proposal { Proposal }
import ./timeline { Timeline }

// The operations that are worth trying. The cycle can't shrink while its chain is whole.
pub fn candidates(plan: Plan) -> List<Place> { critical_chain(plan.timeline) }

// The best move for one operation, if any saves time.
pub fn suggestion(plan: Plan, from: Place) -> Proposal? {
  claim if result is some(move) {
    plan.cycle() is some(now) and move.cycle < now and is_move_of(move, plan, from)
  }

  claim result is none or plan.job.step(from).operation()?.is_pinned == false

  // A saving is only offered if the times behind it can be trusted.
  claim result is none or (plan.job.are_cuts_timed() and plan.job.are_marks_paired())

  if plan.job.step(from).operation()?.is_pinned != false { return none }
  if not plan.job.untimed_cuts().is_empty() or not plan.job.lone_marks().is_empty() { return none }
  limit = (try plan.cycle()) - 1
  var best: Proposal? = none
  for program in 0..plan.job.programs.size {
    if best_move(plan, from, program, limit: limit) is some(move) and beats(move.plan, best) {
      best = move
    }
  }

  best
}

// The best safe place for an operation in another program, with a cycle of at most `limit`.
pub fn best_move(
  plan: Plan,
  from: Place,
  program: Int,
  limit: Hundredths = Int.max_value(),
) -> Proposal? {
  claim if result is some(move) { move.cycle <= limit and is_move_of(move, plan, from) }

  step = plan.job.step(from)
  drive = (try step.operation()).drive
  if program == from.program or not plan.job.programs[program].reach.allows(drive) { return none }

  mark_count = plan.job.marks().size
  var best: Proposal? = none
  for (cycle, to) in placements(plan, from, program) {
    invariant if best is some(move) { move.cycle <= limit and is_move_of(move, plan, from) }

    // Marks never shorten a cycle, so no later placement can win either.
    if cycle > limit or (best is some(move) and (cycle, mark_count) >= rank(move)) { break }
    moved = plan_after_move(copy plan.job, from, to)
    marked = with_links_enforced(moved, step.id, limit) else continue
    if marked.timeline.end() > limit or not beats(marked, best) { continue }
    best = Proposal.checked(plan, from, marked) else continue
  }

  best
}

spec fn is_move_of(move: Proposal, plan: Plan, from: Place) -> Bool {
  identical(move.original, plan) and move.from == from
}

// Of two moves in one job, the quicker is the better, and then the one that adds fewer marks.
pub fn rank(proposal: Proposal) -> (Hundredths, Int) { cost(proposal.plan) }

fn cost(plan: Plan) -> (Hundredths, Int) { (plan.timeline.end(), plan.job.marks().size) }

fn beats(moved: Plan, best: Proposal?) -> Bool {
  if best is some(other) { cost(moved) < rank(other) } else { true }
}

// Each place in the program, with the cycle if the operation went there, quickest first. That's the
// longer of the cycle without the operation, and the chain through its new place.
fn placements(plan: Plan, from: Place, program: Int) -> List<(Hundredths, Place)> {
  if plan.cycle() is none { return [] }
  duration = plan.job.step(from).operation()?.duration() else return []
  var tracks = copy plan.timeline.tracks
  tracks[from.program][from.index] = :work(0)
  without = Timeline(tracks)
  remaining = without.remaining()
  List
    .filled_by(without.times[program].size, index => {
      through = without.times[program][index] + duration + remaining[program][index]
      (max(without.end(), through), Place { program, index })
    })
    .sorted_by(((cycle, _)) => cycle)
}

pub fn plan_after_move(take job: Job, from: Place, to: Place) -> Plan {
  editing.move(edit job, from, to)
  Plan(job)
}

// This gives up once the marks have taken the cycle past `limit`.
fn with_links_enforced(take plan: Plan, moved_id: Int, limit: Hundredths) -> Plan? {
  claim before enforce(so_far, _) { so_far.timeline.end() <= max(limit, plan.timeline.end()) }

  stated = links(plan.job)
  var marked = plan

  // The moved operation's own links go first, since they're the likeliest to rule a place out.
  // Those that lead to it come before those that lead from it, so that new marks are numbered in
  // order.
  for link in stated.sorted_by(it => (it.later != moved_id, it.earlier != moved_id)) {
    if standing(marked, link) != :assured { marked = try enforce(marked, link) }
    if marked.timeline.end() > limit { return none }
  }

  marked
}
