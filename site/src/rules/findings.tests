import ./helpers {
  Sketch, clashes_seen, crowded_job, followers, job_from, job_of, mark, waits_for, work,
}
import ./job { Job }
import ./prerequisites

test "a circle is one finding, and a program that's stuck behind it is another" {
  job = job_of([[mark(1), mark(2), mark(3)], [mark(2), mark(1)], [mark(3)]])
  expect findings(Plan(job)) == [
    :circular_wait([
      Hold { program: 0, mark: 1, missing: [1] },
      Hold { program: 1, mark: 2, missing: [0] },
    ]),
    :stuck(Hold { program: 2, mark: 3, missing: [0] }),
  ]
}

test "a clash is reported in a job that goes on to get stuck" {
  job = job_of([[work(1, 2, rpm: 800), mark(1), mark(1)], [work(2, 2, rpm: 900), mark(1)]])
  expect findings(Plan(job)) is [:stuck(_), :clash(_)]
}

test "faults come before warnings" {
  job = job_of([[work(1, 1), work(2, 1, after: [3])], [work(3, 1, after: [1]), mark(1)]])
  expect findings(Plan(job)) == [
    :lone_mark(1, 1),
    :too_early(Link { earlier: 1, later: 3 }),
    :unenforced(Link { earlier: 3, later: 2 }),
  ]
}

test "the findings agree with plain ways of judging a job" (sketch: Sketch) {
  plan = Plan(job_from(sketch))
  found = findings(plan)
  expect found.any(it => it is :circular_wait(_) | :stuck(_)) == (plan.cycle() is none)
  expect found.count(it => it is :clash(_)) == clashes_seen(plan).size
  if plan.cycle() is none { return }
  for step in plan.job.steps() {
    for earlier in (step.operation() else continue).after {
      link = Link { earlier, later: step.id }
      expect found.any(it => it == :too_early(link) or it == :unenforced(link))
        != waits_for(plan.job, step.id, earlier)
    }
  }
}

test "a clash has no remedy if either order would rule out a prerequisite" {
  (a, b, c) = (work(1, 0, after: [3]), work(2, 1, rpm: 800), work(3, 1, after: [2], rpm: 900))
  plan = Plan(job_of([[a, b], [c]]))
  expect findings(plan).first() is some(:clash(_))
  expect findings(plan).all(finding => finding.remedy(plan) is none)
}

test "a clash that's mended is gone" (sketch: Sketch) {
  plan = Plan(job_from(sketch))
  if plan.cycle() is none { return }
  for finding in findings(plan) {
    :clash(clash) = finding else continue
    var job = copy plan.job
    (first, second) = (clash.first.id, clash.second.id)
    is_knotted = followers(job, first).has(second) and followers(job, second).has(first)
    expect (finding.remedy(plan) is none) == is_knotted
    prerequisites.mend(edit job, finding.remedy(plan) else continue)
    expect Plan(job).cycle() is not none and not clashes_seen(Plan(job)).has(clash.pair())
  }
}

// A plain model of a control that also holds an operation until its prerequisites are done. Marks
// can enforce all the prerequisites at once just if it gets to the end.
fn can_meet_prerequisites(job: Job) -> Bool {
  var left = job.programs.map(program => program.steps)
  for _ in job.steps() {
    ready = left.filter_map(steps => copy steps.first()).first_where(step => match step.action {
      :run(operation) => not left.any(steps => steps.any(other => operation.after.has(other.id)))
      :wait(number) => job.partners(number).all(p => left[p].first()?.mark() == number)
    })

    step = ready else break
    for edit steps in left {
      if steps.first() is some(top) and (top == step or top.mark() == (step.mark() else 0)) {
        _ = steps.remove(0)
      }
    }
  }

  left.all(steps => steps.is_empty())
}

test "mending in any order clears a job that can be cleared" (seed: u32, pick: u8) {
  var job = crowded_job(seed)
  expect can_meet_prerequisites(job)
  loop {
    open = findings(Plan(job)).filter(it => it is :clash(_) | :too_early(_) | :unenforced(_))
    if open.is_empty() { break }
    before = copy job
    remedy = open[pick % open.size].remedy(Plan(job)) else panic("each of these has a remedy")
    prerequisites.mend(edit job, remedy)
    expect job != before and can_meet_prerequisites(job)
  }
}
