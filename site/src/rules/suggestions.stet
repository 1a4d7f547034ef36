// Searches for moves of one operation to another column.
import ./chain { critical_chain }
import ./clashes { Clash, clashes }
import ./editing
import ./job { Place }
import ./operation { Hundredths }
import ./plan { Plan }
import ./prerequisites { enforce, links, standing }
import ./proposal { Proposal }

// The best move for each operation that can save time, with the largest saving first. Only the
// chain is tried, since the cycle can't shrink while the chain is whole.
pub fn suggestions(plan: Plan) -> List<Proposal> {
  cycle = plan.cycle() else return []
  var found = List<Proposal>()
  for from in critical_chain(plan.timeline) {
    if plan.job.step(from).operation()?.is_pinned == true { continue }
    moves =
      List.filled_by(plan.job.programs.size, to => best_move(plan, from, to, limit: cycle - 1))
    if moves.filter_map(move => move).min_by(rank) is some(best) { found.push(best) }
  }

  found.sorted_by(rank)
}

// The best safe place for an operation in another program, with a cycle of at most `limit`.
pub fn best_move(
  plan: Plan,
  from: Place,
  program: Int,
  limit: Hundredths = Int.max_value(),
) -> Proposal? {
  step = plan.job.step(from)
  drive = (try step.operation()).drive
  if program == from.program or not plan.job.programs[program].reach.allows(drive) { return none }

  known_clashes = clashes(plan)
  var best: Proposal? = none
  for (cycle, moved) in placements(plan, from, program) {
    // Marks never shorten a cycle, so no later placement can win either.
    if cycle > (best?.cycle else limit) { break }
    marked = with_links_enforced(moved, step.id) else continue
    proposal = Proposal.checked(plan.job, step.id, marked) else continue
    if proposal.cycle > limit or has_new_clash(proposal.plan, known_clashes) { continue }
    if best.map(other => rank(proposal) < rank(other)) else true { best = proposal }
  }

  best
}

fn rank(proposal: Proposal) -> (Hundredths, Int) { (proposal.cycle, proposal.new_marks().size) }

// The plan for each place in the program, quickest first.
fn placements(plan: Plan, from: Place, program: Int) -> List<(Hundredths, Plan)> {
  var found = List<(Hundredths, Plan)>()
  for index in 0..=plan.job.programs[program].steps.size {
    var job = copy plan.job
    editing.move(edit job, from, Place { program, index })
    moved = Plan(job)
    found.push((moved.cycle() else continue, moved))
  }

  found.sort_by(((cycle, _)) => cycle)
  found
}

fn with_links_enforced(plan: Plan, moved_id: Int) -> Plan? {
  var marked = copy plan

  // The moved operation's own links go first, since they're the likeliest to rule a place out.
  // Those that lead to it come before those that lead from it, so that new marks are numbered in
  // order.
  for link in links(plan.job).sorted_by(it => (it.later != moved_id, it.earlier != moved_id)) {
    if standing(marked, link) != :assured { marked = try enforce(marked, link) }
  }

  marked
}

fn has_new_clash(plan: Plan, known: [Clash]) -> Bool {
  clashes(plan).any(clash => not known.any(other => other.pair() == clash.pair()))
}
