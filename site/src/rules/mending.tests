import ./helpers {
  Sketch, clashes_seen, crowded_job, each_job, equipped, followers, job_from, job_of, keeping, mark,
  outline, thinned, waits_for, work,
}
import ./prerequisites { links }

const a_then_b = Link { earlier: 1, later: 2 }

fn enforced_in(columns: List<List<Step>>) -> Text? {
  enforce(Plan(job_of(columns)), a_then_b).map(plan => outline(plan.job))
}

test "the enforcing mark goes where it costs least" {
  // Right below A, the mark would hold C up until D had finished.
  expect enforced_in([[work(1, 3), work(3, 3)], [work(4, 6), work(2, 1)]]) == "A C M100 | D M100 B"
}

test "the enforcing mark doesn't go where it would rule out another prerequisite" {
  // It would cost least below C, but C has to wait for B.
  (a, b, c, d) = (work(1, 3), work(2, 1), work(3, 3, after: [2]), work(4, 6))
  expect enforced_in([[a, c], [d, b]]) == "A M100 C | D M100 B"
}

test "no mark is offered where the order is already the other way round" {
  expect enforced_in([[work(2, 1), work(1, 1)]]) is none
  expect enforced_in([[mark(1), work(1, 1)], [work(2, 1), mark(1)]]) is none
}

test "no mark is offered for prerequisites that can't both hold until a column is reordered" {
  expect enforced_in([[work(3, 1, after: [2]), work(1, 1)], [work(2, 1, after: [1])]]) is none
}

test "an unenforced link is mended by one new mark, unless the order is fixed" (sketch: Sketch) {
  job = job_from(sketch)
  if Plan(job).cycle() is none { return }
  for link in links(job).filter(it => not waits_for(job, it.later, it.earlier)) {
    var mended = copy job
    mend(edit mended, link)
    is_fixed = job.place_of(link.earlier)?.program == job.place_of(link.later)?.program
      or followers(job, link.later).has(link.earlier)
    expect mended.steps().size == job.steps().size + if is_fixed { 0 } else { 2 }
    expect keeping(mended, step => job.steps().has(step)) == job
    expect is_fixed or waits_for(mended, link.later, link.earlier)
  }
}

test "a clash has no remedy if either order would rule out a prerequisite" {
  (a, b, c) = (work(1, 0, after: [3]), work(2, 1, rpm: 800), work(3, 1, after: [2], rpm: 900))
  plan = Plan(job_of([[a, b], [c]]))
  expect findings(plan).first() is some(:clash(_))
  expect findings(plan).all(finding => remedy(plan, finding) is none)
}

test "a clash that's mended is gone" (sketch: Sketch, seed: u32) {
  plan = Plan(each_job(sketch, seed))
  if plan.cycle() is none { return }
  for finding in findings(plan) {
    :clash(clash) = finding else continue
    var job = copy plan.job
    (first, second) = (clash.first.id, clash.second.id)
    is_knotted = followers(job, first).has(second) and followers(job, second).has(first)
    expect (remedy(plan, finding) is none) == is_knotted
    mend(edit job, remedy(plan, finding) else continue)
    expect Plan(job).cycle() is not none and not clashes_seen(Plan(job)).has(clash.id())
  }
}

// A plain model of a control that also holds an operation until its prerequisites are done. Marks
// can enforce all the prerequisites at once just if it gets to the end.
fn can_meet_prerequisites(job: Job) -> Bool {
  var left = job.programs.map(program => program.steps)
  for _ in job.steps() {
    ready = left.filter_map(steps => copy steps.first()).first_where(step => match step.action {
      :run(operation) => not left.any(steps => steps.any(other => operation.after.has(other.id)))
      :wait(number) => job.partners(number).all(p => left[p].first()?.mark() == number)
    })

    step = ready else break
    for edit steps in left {
      if steps.first() is some(top) and (top == step or top.mark() == (step.mark() else 0)) {
        _ = steps.remove(0)
      }
    }
  }

  left.all(steps => steps.is_empty())
}

test "mending in any order clears a job that can be cleared" (seed: u32, pick: u8) {
  var job = each(crowded_job(seed), equipped(crowded_job(seed), seed))
  if each(false, true) { job = thinned(job, seed) }
  expect can_meet_prerequisites(job)
  loop {
    open = findings(Plan(job))
      .filter(it => it is :clash(_) | :too_early(_) | :unenforced(_) | :near_miss(_, _))
    if open.is_empty() { break }
    before = copy job
    link = remedy(Plan(job), open[pick % open.size]) else panic("each of these has a remedy")
    mend(edit job, link)
    expect job != before and can_meet_prerequisites(job)
  }
}

test "a pair needs mending until it's cured, even when a warning only counts it" {
  (slow, fast) = (work(1, 2, rpm: 800), work(2, 2, rpm: 900))
  b_then_a = Link { earlier: 2, later: 1 }
  counted = Plan(job_of([[slow], [work(3, 3, rpm: 900, drive: :sub), work(4, 1, rpm: 700), fast]]))
  expect findings(counted) is [:near_miss(closest, _)] and closest.second.id == 4
  expect needs_mending(counted, a_then_b) and needs_mending(counted, b_then_a)
  expect not needs_mending(counted, Link { earlier: 1, later: 3 })
  expect not needs_mending(Plan(job_of([[slow, mark(1)], [mark(1), fast]])), a_then_b)
}

test "a pair that's been cured gets no mark" {
  (slow, fast) = (work(1, 2, rpm: 800), work(2, 2, rpm: 900))
  var clashing = job_of([[slow], [fast]]), cured = job_of([[slow], [work(2, 2, rpm: 800)]])
  mend(edit clashing, a_then_b)
  mend(edit cured, a_then_b)
  expect outline(clashing) == "A M100 | M100 B" and outline(cured) == "A | B"
}
