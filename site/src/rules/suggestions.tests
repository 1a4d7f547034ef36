import ./helpers { Sketch, job_from, job_of, mark, outline, work }

fn suggestions(plan: Plan) -> List<Proposal> {
  candidates(plan).filter_map(from => suggestion(plan, from)).sorted_by(rank)
}

fn suggested(job: Job) -> List<Text> {
  suggestions(Plan(job)).map(move => "{outline(move.plan.job)} = {move.cycle}")
}

test "work moves to an idle column, with the largest saving first" {
  job = job_of([[work(1, 2), work(2, 4), work(3, 5, is_pinned: true)], []])
  expect suggested(job) == ["A C | B = 700", "B C | A = 900"]
}

test "a move brings the marks that its prerequisites need" {
  job = job_of([
    [
      work(1, 2),
      work(2, 4, after: [1]),
      work(3, 5, after: [1], is_pinned: true),
      work(4, 1, after: [2, 3]),
    ],
    [],
  ])
  expect suggested(job) == ["A M100 C M101 D | M100 B M101 = 800"]
}

test "a move uses the marks that are there, where they'll do" {
  job = job_of([
    [work(1, 2), mark(1), work(2, 4, after: [1]), work(3, 5, after: [1], is_pinned: true)],
    [mark(1)],
  ])
  expect suggested(job) == ["A M1 C | M1 B = 700"]
}

test "nothing is suggested that would break a prerequisite, clash or be out of reach" {
  expect suggested(job_of([[work(1, 2), work(2, 4, after: [1])], []])).is_empty()
  expect suggested(job_of([[work(1, 2, rpm: 800), work(2, 4, rpm: 900)], []])).is_empty()
  var job = job_of([[work(1, 2), work(2, 4, drive: :sub)], []])
  job.programs[1].reach = :sub
  expect suggested(job) == ["A | B = 400"]
}

test "prerequisites that need each other rule out every move" {
  expect suggested(job_of([[work(1, 2, after: [2]), work(2, 4, after: [1]), work(3, 3)], []]))
    .is_empty()
}

test "a suggestion saves time, alters no operation, and enforces every link" (sketch: Sketch) {
  plan = Plan(job_from(sketch))
  cycle = plan.cycle() else 0
  for move in suggestions(plan) {
    expect move.cycle < cycle
    expect plan.job.steps().has(move.plan.job.step(move.to))
    expect links(plan.job).all(link => standing(move.plan, link) == :assured)
    expect clashes(move.plan).size <= clashes(plan).size
  }
}

test "no safe move that needs no new mark beats the first suggestion" (sketch: Sketch) {
  plan = Plan(job_from(sketch))
  cycle = plan.cycle() else return
  best = suggestions(plan).first()?.cycle else cycle
  for run in plan.runs() {
    for program in 0..plan.job.programs.size {
      if program == run.place.program { continue }
      for (time, to) in placements(plan, run.place, program) {
        moved = plan_after_move(plan.job, run.place, to)
        expect moved.cycle() == time
        if time >= best or not clashes(moved).is_empty() { continue }
        expect links(plan.job).any(link => standing(moved, link) != :assured)
      }
    }
  }
}
