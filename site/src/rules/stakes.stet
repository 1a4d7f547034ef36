// What moving an operation puts at stake, and the links that the search enforces to keep it.
import ./clashes { clashes }
import ./job { Place }
import ./operation { Hundredths }
import ./order { Order }
import ./pairs { Pair }
import ./plan { Plan }
import ./precedence { Precedence }
import ./prerequisites { Link, is_assured_by, links }
import ./timeline { Timeline }

// A move leaves the marks where they are, so no order between two other operations is lost by it.
pub type Stakes {
  id: Int,
  // These are its own, and any that weren't enforced to begin with.
  pub readonly links: List<Link>,
  pub readonly rivals: List<Rival>,  // These are the ones that it was kept apart from.
  known: List<Pair>,
  starts: Map<Int, Hundredths>,  // This is when each operation started, by its id.
}

// An operation that conflicts with it, over a spindle, a tool or an axis.
pub data Rival { id: Int, place: Place, went_first: Bool }

pub fn Stakes.new(plan: Plan, from: Place) -> Stakes {
  (job, id) = (plan.job, plan.job.step(from).id)
  precedence = Precedence(job)
  Stakes {
    id,
    links: links(job).filter(
      link => link.earlier == id or link.later == id or not is_assured_by(precedence, link)
    ),
    rivals: job.operation_places().filter_map(place => {
      if not job.has_rivals_at(place, from) or not precedence.keeps_apart(place, from) {
        return none
      }

      some(Rival { id: job.step(place).id, place, went_first: precedence.holds(place, from) })
    }),
    known: clashes(plan),
    starts: Map.of(plan.runs(), run => (run.id, run.span.start)),
  }
}

// The next link that keeps the moved operation from its rivals, or none if they're all apart. The
// plan's prerequisites have to be enforced already, since an Order counts them as if they were.
pub fn Stakes.link_to_rival(self, plan: Plan) -> Link? {
  if @rivals.is_empty() { return none }
  order = Order(plan)
  own = try plan.job.place_of(@id)
  above_own = order.steps_needed(own)
  loose = @rivals.filter_map(rival => {
    place = try plan.job.place_of(rival.id)
    is_apart =
      above_own[place.program] > place.index or order.steps_needed(place)[own.program] > own.index
    if is_apart { none } else { some(Rival { ..rival, place }) }
  })

  nearest_link(plan, own, loose)
}

// The clashes that the move has made, or made longer.
pub fn Stakes.new_clashes(self, plan: Plan) -> List<Pair> {
  clashes(plan).filter(clash => not @known.any(other => clash.is_no_worse_than(other)))
}

// The next link that ends one of those. The earliest goes first, since its mark may shift the rest.
pub fn Stakes.link_in_clash(self, plan: Plan) -> Link? {
  Pair { first, second, .. } = try @new_clashes(plan).min_by(clash => clash.shared_time().start)
  went_first = (try @starts.get(first.id)) <= (try @starts.get(second.id))
  nearest_link(plan, second.place, [Rival { id: first.id, place: first.place, went_first }])
}

// Links an operation to the rival just before its best turn, or else to the one just after. One
// mark then does for all the others on that side in the same column.
fn nearest_link(plan: Plan, own: Place, rivals: [Rival]) -> Link? {
  if rivals.is_empty() { return none }
  id = plan.job.step(own).id
  remaining = plan.timeline.remaining()
  queue = Queue(rivals, plan.timeline, remaining)
  (_, turn) = queue.best_turn(
    plan.timeline.times[own.program][own.index],
    remaining[own.program][own.index + 1],
  )
  if turn > 0 {
    return Link { earlier: queue.entries[turn - 1].rival.id, later: id }
  }

  Link { earlier: id, later: (try queue.entries.min_by(entry => -entry.onward)).rival.id }
}

// Rivals in the order that they end, for an operation to take its turn among. `onward` is the least
// time from a rival's start to the end of the cycle.
pub type Queue { entries: List<Entry> }
data Entry { rival: Rival, end: Hundredths, onward: Hundredths }

pub fn Queue.new(rivals: [Rival], timeline: Timeline, remaining: [List<Hundredths>]) -> Queue {
  entries = rivals.map(rival => {
    Place { program, index } = rival.place
    Entry { rival, end: timeline.times[program][index + 1], onward: remaining[program][index] }
  })

  Queue { entries: entries.sorted_by(entry => entry.end) }
}

// Takes the least time before an operation and after it, and gives the least sum of the two once it
// has a turn, with how many rivals go first. On a tie, it stays nearest to the turn that it had.
pub fn Queue.best_turn(self, start: Hundredths, onward: Hundredths) -> (Hundredths, Int) {
  had = @entries.count(entry => entry.rival.went_first)
  var best = (Int.max_value(), 0, 0), after = onward
  for turn in reverse 0..=@entries.size {
    after = max(after, @entries.get(turn)?.onward else 0)
    before = max(start, @entries.get(turn - 1)?.end else 0)
    choice = (before + after, (turn - had).abs(), turn)
    if choice < best { best = choice }
  }

  (best.0, best.2)
}
