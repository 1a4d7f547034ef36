import ./helpers { Sketch, followers, job_from, job_of, keeping, mark, outline, waits_for, work }
import ./job { Step }

const a_then_b = Link { earlier: 1, later: 2 }

fn standing_in(columns: List<List<Step>>) -> Standing { standing(Plan(job_of(columns)), a_then_b) }

fn enforced_in(columns: List<List<Step>>) -> Text? {
  enforce(Plan(job_of(columns)), a_then_b).map(plan => outline(plan.job))
}

test "a prerequisite is assured by its column, by a mark, or by way of a third program" {
  (a, b) = (work(1, 1), work(2, 1))
  expect standing_in([[a, b]]) == :assured
  expect standing_in([[a, mark(1)], [mark(1), b]]) == :assured
  expect standing_in([[a, mark(1)], [mark(2), b], [mark(1), mark(2)]]) == :assured
}

test "a prerequisite that no column or mark enforces is either broken or holds by luck" {
  (a, b) = (work(1, 2), work(2, 1))
  expect standing_in([[b, a]]) == :broken
  expect standing_in([[a], [work(3, 1), b]]) == :broken
  expect standing_in([[mark(1), a], [mark(1), work(3, 2), b]]) == :by_luck
}

test "the enforcing mark goes where it costs least" {
  // Right below A, the mark would hold C up until D had finished.
  expect enforced_in([[work(1, 3), work(3, 3)], [work(4, 6), work(2, 1)]]) == "A C M100 | D M100 B"
}

test "the enforcing mark doesn't go where it would rule out another prerequisite" {
  // It would cost least below C, but C has to wait for B.
  (a, b, c, d) = (work(1, 3), work(2, 1), work(3, 3, after: [2]), work(4, 6))
  expect enforced_in([[a, c], [d, b]]) == "A M100 C | D M100 B"
}

test "no mark is offered where the order is already the other way round" {
  expect enforced_in([[work(2, 1), work(1, 1)]]) is none
  expect enforced_in([[mark(1), work(1, 1)], [work(2, 1), mark(1)]]) is none
}

test "no mark is offered for prerequisites that can't both hold until a column is reordered" {
  expect enforced_in([[work(3, 1, after: [2]), work(1, 1)], [work(2, 1, after: [1])]]) is none
}

test "a link is assured just when it survives a very slow prerequisite" (sketch: Sketch) {
  plan = Plan(job_from(sketch))
  if plan.cycle() is none { return }
  for link in links(plan.job) {
    var slowed = copy plan.job
    editing.change_operation(edit slowed, link.earlier, it => it.extra = 3600)
    expect (standing(plan, link) == :assured) == (standing(Plan(slowed), link) != :broken)
    if enforce(plan, link) is some(marked) { expect standing(marked, link) == :assured }
  }
}

test "an unenforced link is mended by one new mark, unless the order is fixed" (sketch: Sketch) {
  job = job_from(sketch)
  if Plan(job).cycle() is none { return }
  for link in links(job).filter(it => not waits_for(job, it.later, it.earlier)) {
    var mended = copy job
    mend(edit mended, link)
    is_fixed = job.place_of(link.earlier)?.program == job.place_of(link.later)?.program
      or followers(job, link.later).has(link.earlier)
    expect mended.steps().size == job.steps().size + if is_fixed { 0 } else { 2 }
    expect keeping(mended, step => job.steps().has(step)) == job
    expect is_fixed or waits_for(mended, link.later, link.earlier)
  }
}
