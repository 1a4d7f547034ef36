import ./helpers {
  Sketch, clashes_seen, conflicts_between, each_job, job_from, job_of, mark, rival_pairs, waits_for,
  work,
}
import ./job { Step }

test "a circle is one finding, and a program that's stuck behind it is another" {
  job = job_of([[mark(1), mark(2), mark(3)], [mark(2), mark(1)], [mark(3)]])
  expect findings(Plan(job)) == [
    :circular_wait([
      Hold { program: 0, mark: 1, missing: [1] },
      Hold { program: 1, mark: 2, missing: [0] },
    ]),
    :stuck(Hold { program: 2, mark: 3, missing: [0] }),
  ]
}

test "a clash is reported in a job that goes on to get stuck" {
  job = job_of([[work(1, 2, rpm: 800), mark(1), mark(1)], [work(2, 2, rpm: 900), mark(1)]])
  expect findings(Plan(job)) is [:stuck(_), :clash(_)]
}

test "faults come before warnings" {
  job = job_of([[work(1, 1), work(2, 1, after: [3])], [work(3, 1, after: [1]), mark(1)]])
  expect findings(Plan(job)) == [
    :lone_mark(1, 1),
    :too_early(Link { earlier: 1, later: 3 }),
    :unenforced(Link { earlier: 3, later: 2 }),
  ]
}

test "the findings agree with plain ways of judging a job" (sketch: Sketch) {
  plan = Plan(job_from(sketch))
  found = findings(plan)
  expect found.any(it => it is :circular_wait(_) | :stuck(_)) == (plan.cycle() is none)
  expect found.count(it => it is :clash(_)) == clashes_seen(plan).size
  if plan.cycle() is none { return }
  for step in plan.job.steps() {
    for earlier in (step.operation() else continue).after {
      link = Link { earlier, later: step.id }
      expect found.any(it => it == :too_early(link) or it == :unenforced(link))
        != waits_for(plan.job, step.id, earlier)
    }
  }
}

// Each warning's two ids, the hundredths between them, and how many more pairs there are.
fn near_misses_in(columns: List<List<Step>>) -> List<(Int, Int, Int, Int)> {
  findings(Plan(job_of(columns))).filter_map(finding => {
    :near_miss(miss, others) = finding else return none
    some((miss.first.id, miss.second.id, miss.gap().length(), others.size))
  })
}

const slow = work(1, 2, rpm: 800)
const fast = work(2, 2, rpm: 900)

test "speeds are kept apart by a column or by marks, and aren't judged while a program is stuck" {
  expect near_misses_in([[slow], [work(3, 3), fast]]) == [(1, 2, 100, 0)]
  expect near_misses_in([[slow, fast], []]).is_empty()
  expect near_misses_in([[slow, mark(1)], [mark(2), fast], [mark(1), mark(2)]]).is_empty()
  expect near_misses_in([[slow], [work(3, 3), fast, mark(1), mark(1)], [mark(1)]]).is_empty()
}

test "of pairs that are equally close, the earliest is shown" {
  again = work(5, 2, rpm: 800)
  expect near_misses_in([[slow, work(3, 2), again], [work(4, 2), fast]]) == [(1, 2, 0, 1)]
}

test "an operation that takes no time yet isn't kept apart from one that it falls inside" {
  expect near_misses_in([[slow], [work(3, 1), work(2, 0, rpm: 900)]]) == [(1, 2, 0, 0)]
}

test "a pair that differs over both spindles counts once" {
  (one, other) = (work(1, 2, rpm: 800, drive: :both), work(2, 2, rpm: 900, drive: :both))
  expect near_misses_in([[one], [work(3, 2), other]]) == [(1, 2, 0, 0)]
}

test "each tool gets its own warning, apart from the one for speeds" {
  (a, b) = (work(1, 2, rpm: 800, tool: "T1"), work(2, 2, tool: "T2"))
  (c, d) = (work(3, 1, rpm: 900, tool: "t1"), work(4, 1, rpm: 900, tool: "T2"))
  expect near_misses_in([[a, b], [work(5, 4), c, d]])
    == [(2, 4, 100, 0), (1, 3, 200, 1), (1, 3, 200, 0)]
  expect near_misses_in([[a, b], [work(5, 4), c, d, mark(1), mark(1)], [mark(1)]]).is_empty()
}

// A warning is about one resource, or else about speeds, and this is none.
fn subject(over: Resource) -> Resource? {
  if over is :spindle(_) { none } else { over }
}

test "each two columns get their closest lucky pair, and a count of the rest" (
  sketch: Sketch,
  seed: u32,
) {
  plan = Plan(each_job(sketch, seed))
  var lucky = Map<(Resource?, (Int, Int)), List<(Int, Int)>>()
  for (a, b) in rival_pairs(plan) {
    (start, end) = (max(a.span.start, b.span.start), min(a.span.end, b.span.end))
    if plan.cycle() is none or start < end { continue }
    if waits_for(plan.job, a.id, b.id) or waits_for(plan.job, b.id, a.id) { continue }
    for about in Set.of(conflicts_between(a.operation, b.operation).map(subject)) {
      lucky.get_or_insert((about, (a.place.program, b.place.program)), []).push((start - end, end))
    }
  }

  warnings = findings(plan).filter_map(finding => {
    :near_miss(miss, others) = finding else return none
    group = (subject(miss.over), miss.programs())
    some((group, some((miss.gap().length(), miss.gap().start)), others.size + 1))
  })

  expect warnings.size == lucky.size
  for group, gaps in lucky { expect warnings.has((group, gaps.min(), gaps.size)) }
}
