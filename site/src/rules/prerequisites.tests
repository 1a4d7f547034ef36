import ./editing
import ./helpers { Sketch, job_from, job_of, mark, work }
import ./job { Step }
import ./mending { enforce }

const a_then_b = Link { earlier: 1, later: 2 }

fn standing_in(columns: List<List<Step>>) -> Standing { standing(Plan(job_of(columns)), a_then_b) }

test "a prerequisite is assured by its column, by a mark, or by way of a third program" {
  (a, b) = (work(1, 1), work(2, 1))
  expect standing_in([[a, b]]) == :assured
  expect standing_in([[a, mark(1)], [mark(1), b]]) == :assured
  expect standing_in([[a, mark(1)], [mark(2), b], [mark(1), mark(2)]]) == :assured
}

test "a prerequisite that no column or mark enforces is either broken or holds by luck" {
  (a, b) = (work(1, 2), work(2, 1))
  expect standing_in([[b, a]]) == :broken
  expect standing_in([[a], [work(3, 1), b]]) == :broken
  expect standing_in([[mark(1), a], [mark(1), work(3, 2), b]]) == :by_luck
}

test "a link is assured just when it survives a very slow prerequisite" (sketch: Sketch) {
  plan = Plan(job_from(sketch))
  if plan.cycle() is none { return }
  for link in links(plan.job) {
    var slowed = copy plan.job
    editing.change_operation(edit slowed, link.earlier, it => it.extra = 3600)
    expect (standing(plan, link) == :assured) == (standing(Plan(slowed), link) != :broken)
    if enforce(plan, link) is some(marked) { expect standing(marked, link) == :assured }
  }
}
