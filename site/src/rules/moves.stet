// What a move comes to, whether it's dragged or found by the search: the plan after it, the time
// that it saves, and the finding that its preview names.
import ./editing
import ./findings { Finding }
import ./job { Job, Place }
import ./operation { Hundredths }
import ./plan { Plan }

pub fn plan_after_move(take job: Job, from: Place, to: Place) -> Plan {
  editing.move(edit job, from, to)
  Plan(job)
}

// How much sooner the part is done after a move, which is below zero if it costs time.
pub fn saving(now: Plan, tried: Plan) -> Hundredths? {
  // There's a figure just if both cycles can be trusted.
  spec are_timed = now.job.are_cuts_timed() and tried.job.are_cuts_timed()
  claim if are_timed and now.cycle() is some(cycle) and tried.cycle() is some(other) {
    result is some(time) and other + time == cycle
  } else {
    result is none
  }

  if now.job.has_untimed_cut() or tried.job.has_untimed_cut() { return none }
  (try now.cycle()) - (try tried.cycle())
}

// The one finding that a preview has room for. What a move brings on comes before what was there.
pub fn most_telling(before: [Finding], after: [Finding]) -> Finding? {
  claim if result is some(shown) { after.has(shown) } else { after.is_empty() }
  claim every finding in after {
    if is_new(finding, before) { result is some(shown) and is_new(shown, before) }
  }

  after.first_where(finding => is_new(finding, before)) else after.first()
}

// A clash that only happens at another time isn't new, but one that lasts longer is. A warning of
// pairs that aren't kept apart is new if any of them is.
fn is_new(finding: Finding, before: [Finding]) -> Bool {
  match finding {
    :clash(clash) =>
      not before.any(other => other is :clash(known) and clash.is_no_worse_than(known))
    :near_miss(_, _) => {
      known = Set.of(before.flat_map(other => other.lucky_pairs()))
      finding.lucky_pairs().any(pair => not known.has(pair))
    }
    else => not before.has(finding)
  }
}
