// Searches for moves of one operation to another column.
import ./chain { critical_chain }
import ./job { Job, Place }
import ./mending { enforce }
import ./moves { plan_after_move }
import ./operation { Hundredths }
import ./plan { Plan }
import ./prerequisites { Link, links, standing }
import ./proposal { Proposal }
import ./stakes { Queue, Rival, Stakes }
import ./timeline { Timeline }

// In a long job with few marks, each mark that ends one clash shifts others into new ones, and
// following that from every place would hang the page. This is for one operation and one column.
const most_marks_tried_for_clashes = 16

// The operations that are worth trying. The cycle can't shrink while its chain is whole.
pub fn candidates(plan: Plan) -> List<Place> { critical_chain(plan) }

// The best move for one operation, if any saves time.
pub fn suggestion(plan: Plan, from: Place) -> Proposal? {
  claim if result is some(move) {
    plan.cycle() is some(now) and move.cycle < now and is_move_of(move, plan, from)
  }

  claim result is none or plan.job.step(from).operation()?.is_pinned == false

  // A saving is only offered if the times behind it can be trusted.
  claim result is none or (plan.job.are_cuts_timed() and plan.job.are_marks_paired())

  if plan.job.step(from).operation()?.is_pinned != false { return none }
  if not plan.job.untimed_cuts().is_empty() or not plan.job.lone_marks().is_empty() { return none }
  limit = (try plan.cycle()) - 1
  var best: Proposal? = none
  for program in 0..plan.job.programs.size {
    if best_move(plan, from, program, limit: limit) is some(move) and beats(move.plan, best) {
      best = move
    }
  }

  best
}

// The best safe place for an operation in another program, with a cycle of at most `limit`.
pub fn best_move(
  plan: Plan,
  from: Place,
  program: Int,
  limit: Hundredths = Int.max_value(),
) -> Proposal? {
  claim if result is some(move) { move.cycle <= limit and is_move_of(move, plan, from) }

  step = plan.job.step(from)
  if step.is_off() { return none }
  drive = (try step.operation()).drive
  if program == from.program or not plan.job.programs[program].reach.allows(drive) { return none }

  stakes = Stakes(plan, from)
  mark_count = plan.job.marks().size
  var best: Proposal? = none, clashing = List<(Int, Draft)>()
  for (cycle, to) in placements(plan, from, program, stakes.rivals) {
    // Marks never shorten a cycle, so no later placement can win either.
    goal = cost_to_beat(best, limit)
    if (cycle, mark_count) >= goal { break }
    moved = plan_after_move(copy plan.job, from, to)
    linked = with_links_enforced(moved, stakes.links, step.id, goal.0) else continue
    draft = with_rivals_apart(Draft { to, plan: linked }, stakes, goal) else continue
    count = stakes.new_clashes(draft.plan).size
    if count > 0 {
      clashing.push((count, draft))
    } else {
      best = finished(plan, from, draft, stakes) else continue
    }
  }

  // Then marks are tried in the places that made clashes, with the fewest clashes first.
  var tries_left: Size = most_marks_tried_for_clashes
  for (_, crowded) in clashing.sorted_by(((count, _)) => count) {
    invariant if best is some(move) { move.cycle <= limit and is_move_of(move, plan, from) }

    if tries_left == 0 { break }
    draft =
      with_clashes_ended(crowded, stakes, cost_to_beat(best, limit), edit tries_left) else continue
    best = finished(plan, from, draft, stakes) else continue
  }

  best
}

spec fn is_move_of(move: Proposal, plan: Plan, from: Place) -> Bool {
  identical(move.original, plan) and move.from == from
}

// Of two moves in one job, the quicker is the better, and then the one that adds fewer marks.
pub type Cost = (Hundredths, Int)

pub fn rank(proposal: Proposal) -> Cost { cost(proposal.plan) }

fn cost(plan: Plan) -> Cost { (plan.timeline.end(), plan.job.marks().size) }

fn cost_to_beat(best: Proposal?, limit: Hundredths) -> Cost {
  if best is some(move) { rank(move) } else { (limit, Int.max_value()) }
}

fn beats(moved: Plan, best: Proposal?) -> Bool {
  if best is some(other) { cost(moved) < rank(other) } else { true }
}

// Each place in the program, with the least cycle if the operation went there, quickest first. It's
// the longer of the cycle without the operation, and the chain through it among its rivals.
fn placements(plan: Plan, from: Place, program: Int, rivals: [Rival]) -> List<(Hundredths, Place)> {
  if plan.cycle() is none { return [] }
  duration = plan.job.step(from).operation()?.duration() else return []
  var tracks = copy plan.timeline.tracks
  tracks[from.program][from.index] = :work(0)
  without = Timeline(tracks)
  remaining = without.remaining()
  queue = Queue(rivals, without, remaining)
  List
    .filled_by(without.times[program].size, index => {
      (around, _) = queue.best_turn(without.times[program][index], remaining[program][index])
      (max(without.end(), around + duration), Place { program, index })
    })
    .filter(((_, to)) => not repeats_place_above(plan.job, to))
    .sorted_by(((cycle, _)) => cycle)
}

// Below an operation that's off and in no prerequisite is the same as above it, and trying both
// would use up the tries for clashes.
fn repeats_place_above(job: Job, to: Place) -> Bool {
  above = job.programs[to.program].steps.get(to.index - 1) else return false
  above.is_off() and not links(job).any(link => link.earlier == above.id or link.later == above.id)
}

// This gives up once the marks have taken the cycle past `limit`.
fn with_links_enforced(take plan: Plan, wanted: [Link], moved_id: Int, limit: Hundredths) -> Plan? {
  claim before enforce(so_far, _) { so_far.timeline.end() <= max(limit, plan.timeline.end()) }

  var marked = plan

  // The moved operation's own links go first, since they're the likeliest to rule a place out.
  // Those that lead to it come before those that lead from it, so that new marks are numbered in
  // order.
  for link in wanted.sorted_by(it => (it.later != moved_id, it.earlier != moved_id)) {
    if standing(marked, link) != :assured { marked = try enforce(marked, link) }
    if marked.timeline.end() > limit { return none }
  }

  marked
}

// A move that's being marked up. `links` are those that it's been given for conflicts, newest
// first.
data Draft { to: Place, plan: Plan, links: List<Link> = [] }

// It's none if the mark would come too late to beat the goal.
fn Draft.marked_for(take self, link: Link, goal: Cost) -> Draft? {
  claim before enforce(so_far, _) { so_far.timeline.end() <= goal.0 }

  (cycle, mark_count) = cost(@plan)
  if (cycle, mark_count + 1) >= goal { return none }
  Draft { to: @to, plan: try enforce(@plan, link), links: [link] + @links }
}

// This loop ends because each mark keeps one more pair apart.
fn with_rivals_apart(take draft: Draft, stakes: Stakes, goal: Cost) -> Draft? {
  claim if result is some(done) { done.plan.timeline.end() <= goal.0 }

  var marked = draft
  while cost(marked.plan) < goal {
    link = stakes.link_to_rival(marked.plan) else return marked
    marked = try marked.marked_for(link, goal)
  }

  none
}

fn with_clashes_ended(
  take draft: Draft,
  stakes: Stakes,
  goal: Cost,
  edit tries_left: Size,
) -> Draft? {
  claim Draft.marked_for.calls.size <= old tries_left
  claim if result is some(done) { done.plan.timeline.end() <= goal.0 }

  var marked = draft
  while cost(marked.plan) < goal {
    link = stakes.link_in_clash(marked.plan) else return marked
    tries_left = try Size.of(tries_left - 1)
    marked = try marked.marked_for(link, goal)
  }

  none
}

// A mark for a conflict can make an earlier one needless, so the move is also marked newest first.
fn finished(original: Plan, from: Place, draft: Draft, stakes: Stakes) -> Proposal? {
  claim if result is some(move) {
    move.cycle <= draft.plan.timeline.end() and is_move_of(move, original, from)
  }

  if not draft.links.is_empty() {
    moved = plan_after_move(copy original.job, from, draft.to)
    tidier = with_links_enforced(
      moved,
      draft.links + stakes.links,
      original.job.step(from).id,
      draft.plan.timeline.end(),
    )
    if tidier is some(plan)
        and cost(plan) < cost(draft.plan)
        and Proposal.checked(original, from, plan) is some(move) {
      return move
    }
  }

  Proposal.checked(original, from, draft.plan)
}
