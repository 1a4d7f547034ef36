// Searches for moves of one operation to another column. Nothing here is trusted to be safe, since
// a move is only offered once `Proposal.checked` has passed it.
import ./chain { critical_chain }
import ./job { Job, Place }
import ./mending { enforce }
import ./moves { plan_after_move }
import ./operation { Hundredths }
import ./plan { Plan }
import ./prerequisites { Link, links, standing }
import ./proposal { Proposal }
import ./stakes { Queue, Rival, Stakes }
import ./timeline { Timeline }

// In a long job with few marks, each mark that ends one clash shifts others into new ones, and
// following that from every place would hang the page. This is for one operation and one column.
const most_marks_tried_for_clashes = 16

const most_shown = 6

// The operations that are worth trying. The cycle can't shrink while its chain is whole.
pub fn candidates(plan: Plan) -> List<Place> { critical_chain(plan) }

// The best move for one operation, if any saves time.
pub fn suggestion(plan: Plan, from: Place) -> Proposal? {
  claim if result is some(move) {
    plan.cycle() is some(now) and move.cycle < now and is_move_of(move, plan, from)
  }

  claim result is none or plan.job.step(from).operation()?.is_pinned == false

  // A saving is only offered if the times behind it can be trusted.
  claim result is none or (plan.job.are_cuts_timed() and plan.job.are_marks_paired())

  if plan.job.step(from).operation()?.is_pinned != false { return none }
  if plan.job.has_untimed_cut() or not plan.job.lone_marks().is_empty() { return none }
  limit = (try plan.cycle()) - 1
  var best: Proposal? = none
  for program in 0..plan.job.programs.size {
    move = best_move(plan, from, program, limit: limit) else continue
    if best is some(other) and cost(other.plan) <= cost(move.plan) { continue }
    best = move
  }

  best
}

// The few suggestions that the setter is shown, with the best first.
pub fn shortlist(take moves: List<Proposal>) -> List<Proposal> {
  var shown = ranked(moves)
  shown.truncate(most_shown)
  shown
}

fn ranked(take moves: List<Proposal>) -> List<Proposal> {
  moves.sort_by(move => cost(move.plan))
  moves
}

// The best safe place for an operation in another program, with a cycle of at most `limit`.
pub fn best_move(
  plan: Plan,
  from: Place,
  program: Int,
  limit: Hundredths = Int.max_value(),
) -> Proposal? {
  claim if result is some(move) { move.cycle <= limit and is_move_of(move, plan, from) }

  step = plan.job.step(from)
  if step.is_off() { return none }
  drive = (try step.operation()).drive
  if program == from.program or not plan.job.programs[program].reach.allows(drive) { return none }

  goal = Cost { cycle: limit, marks: Int.max_value() }
  var search = Search { original: plan, from, stakes: Stakes(plan, from), goal }
  crowded = search.try_placements(placements(plan, from, program, search.stakes.rivals))
  search.try_ending_clashes(crowded)
  search.best
}

spec fn is_move_of(move: Proposal, plan: Plan, from: Place) -> Bool {
  identical(move.original, plan) and move.from == from
}

// Of two moves in one job, the quicker is the better, and then the one that adds fewer marks.
data Cost { cycle: Hundredths, marks: Int }
Cost is Ordered

fn cost(plan: Plan) -> Cost {
  Cost { cycle: plan.timeline.end(), marks: plan.job.marks().size }
}

// The search for one operation's place in one program. A move has to cost less than `goal`, which
// comes down with each one that's found.
type Search { original: read Plan, from: Place, stakes: Stakes, goal: Cost, best: Proposal? = none }
  claim if @best is some(move) {
    move.cycle <= @goal.cycle and is_move_of(move, @original, @from)
  }

// Offers each move that makes no new clash, and returns those that do.
fn Search.try_placements(edit self, quickest_first: [Placement]) -> List<Crowded> {
  claim @goal.cycle <= old @goal.cycle

  marks = @original.job.marks().size
  var crowded = List<Crowded>()
  for place in quickest_first {
    // Marks never shorten a cycle, so no later placement can win either.
    least = Cost { cycle: place.least_cycle, marks }
    if least >= @goal { break }
    draft = @draft_at(place.to) else continue
    clash_count = @stakes.new_clashes(draft.plan).size
    if clash_count == 0 { @offer(draft) } else { crowded.push(Crowded { draft, clash_count }) }
  }

  crowded
}

data Crowded { draft: Draft, clash_count: Int }

// The move to a place, with the marks that keep its prerequisites and keep its rivals apart.
fn Search.draft_at(self, to: Place) -> Draft? {
  moved = plan_after_move(copy @original.job, @from, to)
  linked = try with_links_enforced(moved, @stakes.links, @original.job.step(@from).id, @goal.cycle)
  draft = Draft { to, plan: linked }

  // Each mark keeps one more rival apart, so these tries never run out.
  var tries_left: Size = @stakes.rivals.size
  draft.marked_up(@goal, edit tries_left, plan => @stakes.link_to_rival(plan))
}

// The tries are shared, so the moves with the fewest clashes go first.
fn Search.try_ending_clashes(edit self, take crowded: List<Crowded>) {
  claim @goal.cycle <= old @goal.cycle

  var tries_left: Size = most_marks_tried_for_clashes
  crowded.sort_by(move => move.clash_count)
  for move in take crowded {
    if tries_left == 0 { break }
    draft = move.draft.marked_up(@goal, edit tries_left, plan => @stakes.link_in_clash(plan))
      else continue
    @offer(draft)
  }
}

// A draft that has beaten the goal becomes the best move, if it passes the check.
fn Search.offer(edit self, draft: Draft) {
  proved require draft.plan.timeline.end() <= @goal.cycle
  claim @goal.cycle <= old @goal.cycle

  move = finished(@original, @from, draft, @stakes) else return
  @goal = cost(move.plan)
  @best = move
}

// A place for the operation. Whatever marks it gets there, the cycle is at least `least_cycle`.
data Placement { to: Place, least_cycle: Hundredths }

// Each place in the program, quickest first. Its least cycle is the longer of the cycle without the
// operation, and the chain through it among its rivals.
fn placements(plan: Plan, from: Place, program: Int, rivals: [Rival]) -> List<Placement> {
  if plan.cycle() is none { return [] }
  duration = plan.job.step(from).operation()?.duration() else return []
  var tracks = copy plan.timeline.tracks
  tracks[from.program][from.index] = :work(0)
  without = Timeline(tracks)
  remaining = without.remaining()
  queue = Queue(rivals, without, remaining)
  List
    .filled_by(without.times[program].size, index => {
      (around, _) = queue.best_turn(without.times[program][index], remaining[program][index])
      Placement { to: Place { program, index }, least_cycle: max(without.end(), around + duration) }
    })
    .filter(place => not repeats_place_above(plan.job, place.to))
    .sorted_by(place => place.least_cycle)
}

// Below an operation that's off and in no prerequisite is the same as above it, and trying both
// would use up the tries for clashes.
fn repeats_place_above(job: Job, to: Place) -> Bool {
  above = job.programs[to.program].steps.get(to.index - 1) else return false
  above.is_off() and not links(job).any(link => link.earlier == above.id or link.later == above.id)
}

// This gives up once the marks have taken the cycle past `limit`.
fn with_links_enforced(take plan: Plan, wanted: [Link], moved_id: Int, limit: Hundredths) -> Plan? {
  claim before enforce(so_far, _) { so_far.timeline.end() <= max(limit, plan.timeline.end()) }

  var marked = plan

  // The moved operation's own links go first, since they're the likeliest to rule a place out.
  // Those that lead to it come before those that lead from it, so that new marks are numbered in
  // order.
  for link in wanted.sorted_by(it => (it.later != moved_id, it.earlier != moved_id)) {
    if standing(marked, link) != :assured { marked = try enforce(marked, link) }
    if marked.timeline.end() > limit { return none }
  }

  marked
}

// A move that's being marked up. `links` are those that it's been given for conflicts, newest
// first.
data Draft { to: Place, plan: Plan, links: List<Link> = [] }

// Adds a mark for each link that `next_link` asks for, until it asks for no more. It's none if the
// move stops beating the goal, or the tries run out first.
fn Draft.marked_up(
  take self,
  goal: Cost,
  edit tries_left: Size,
  next_link: fn(Plan) -> Link?,
) -> Draft? {
  claim Draft.marked_for.calls.size <= old tries_left
  claim if result is some(done) { done.plan.timeline.end() <= goal.cycle }

  var marked = self
  while cost(marked.plan) < goal {
    link = next_link(marked.plan) else return marked
    tries_left = try Size.of(tries_left - 1)
    marked = try marked.marked_for(link, goal)
  }

  none
}

// It's none if the mark would come too late to beat the goal.
fn Draft.marked_for(take self, link: Link, goal: Cost) -> Draft? {
  claim before enforce(so_far, _) { so_far.timeline.end() <= goal.cycle }

  var least = cost(@plan)
  least.marks += 1
  if least >= goal { return none }
  Draft { to: @to, plan: try enforce(@plan, link), links: [link] + @links }
}

// A mark for a conflict can make an earlier one needless, so the move is also marked newest first.
fn finished(original: Plan, from: Place, draft: Draft, stakes: Stakes) -> Proposal? {
  claim if result is some(move) {
    move.cycle <= draft.plan.timeline.end() and is_move_of(move, original, from)
  }

  if not draft.links.is_empty() {
    moved = plan_after_move(copy original.job, from, draft.to)
    tidier = with_links_enforced(
      moved,
      draft.links + stakes.links,
      original.job.step(from).id,
      draft.plan.timeline.end(),
    )
    if tidier is some(plan)
        and cost(plan) < cost(draft.plan)
        and Proposal.checked(original, from, plan) is some(move) {
      return move
    }
  }

  Proposal.checked(original, from, draft.plan)
}
