import ./clashes { clashes }
import ./editing
import ./examples
import ./findings { findings }
import ./helpers {
  Few, Sketch, clashes_seen, crowded_job, each_job, equipped, job_from, job_of, keeping, long_job,
  mark, off, outline, rival_pairs, thinned, waits_for, with_off_deleted, work,
}
import ./job { Axis, Step }
import ./mending { remedy }
import ./operation { Rpm }

// These are all of them, so that the tests also judge those that don't make the shortlist.
fn suggestions(plan: Plan) -> List<Proposal> {
  ranked(candidates(plan).filter_map(from => suggestion(plan, from)))
}

fn suggested(job: Job) -> List<Text> {
  suggestions(Plan(job)).map(move => "{outline(move.plan.job)} = {move.cycle}")
}

test "work moves to an idle column, with the largest saving first" {
  job = job_of([[work(1, 2), work(2, 4), work(3, 5, is_pinned: true)], []])
  expect suggested(job) == ["A C | B = 700", "B C | A = 900"]
}

test "of two moves that save the same, the one with fewer marks is listed first" {
  (a, b) = (work(1, 2), work(2, 2, after: [4]))
  job = job_of([[work(4, 1, is_pinned: true), a, work(3, 5, is_pinned: true), b], []])
  expect suggested(job) == ["D C B | A = 800", "D M100 A C | M100 B = 800"]
}

test "a move brings the marks that its prerequisites need" {
  job = job_of([
    [
      work(1, 2),
      work(2, 4, after: [1]),
      work(3, 5, after: [1], is_pinned: true),
      work(4, 1, after: [2, 3]),
    ],
    [],
  ])
  expect suggested(job) == ["A M100 C M101 D | M100 B M101 = 800"]
}

test "a move uses the marks that are there, where they'll do" {
  job = job_of([
    [work(1, 2), mark(1), work(2, 4, after: [1]), work(3, 5, after: [1], is_pinned: true)],
    [mark(1)],
  ])
  expect suggested(job) == ["A M1 C | M1 B = 700"]
}

test "nothing is suggested that would break a prerequisite, clash or be out of reach" {
  expect suggested(job_of([[work(1, 2), work(2, 4, after: [1])], []])).is_empty()
  expect suggested(job_of([[work(1, 2, rpm: 800), work(2, 4, rpm: 900)], []])).is_empty()
  var job = job_of([[work(1, 2), work(2, 4, drive: :sub)], []])
  job.programs[1].reach = :sub
  expect suggested(job) == ["A | B = 400"]
}

test "prerequisites that need each other rule out every move" {
  expect suggested(job_of([[work(1, 2, after: [2]), work(2, 4, after: [1]), work(3, 3)], []]))
    .is_empty()
}

test "a move keeps a mark that does nothing, and one that all four programs share" {
  pinned = work(2, 4, is_pinned: true)
  expect suggested(job_of([[work(1, 2), pinned, mark(1)], [mark(1)]])) == ["B M1 | A M1 = 400"]
  expect suggested(job_of([[mark(1), work(1, 2), pinned], [mark(1)], [mark(1)], [mark(1)]]))
    == ["M1 B | M1 A | M1 | M1 = 400"]
}

test "a move may keep a clash, but not trade it for another" {
  // A clashes with C now. Below C it wouldn't, and the cycle would be shorter, but it would meet B.
  (a, b, c) = (work(1, 2, rpm: 800), work(2, 4, rpm: 900), work(3, 1, rpm: 900, is_pinned: true))
  expect suggested(job_of([[a, b], [c], []])).is_empty()
  expect suggested(job_of([[a, work(2, 4)], [c], []]))[0] == "A | C | B = 400"
}

test "a move may not save time by making a clash longer" {
  // B and C clash for a second. With A out of the way, they'd clash for all ten.
  (b, c) = (work(2, 10, rpm: 800, is_pinned: true), work(3, 10, rpm: 900, is_pinned: true))
  expect suggested(job_of([[work(1, 9), b], [c], []])).is_empty()
}

test "a move may not make a tool's clash longer, though it may leave one as it is" {
  (b, c) = (work(2, 10, is_pinned: true, tool: "T1"), work(3, 10, is_pinned: true, tool: "T1"))
  expect suggested(job_of([[work(1, 9), b], [c], []])).is_empty()
  expect suggested(job_of([[b, work(1, 9)], [c], []])) == ["B | C | A = 1000"]
}

// Only B may be moved, in the jobs that use this.
fn fixed(id: Int, seconds: Int, rpm: Rpm?) -> Step { work(id, seconds, rpm: rpm, is_pinned: true) }

test "a move gets one mark on each side, however many speeds it's kept apart from" {
  (a, c, d) = (fixed(1, 1, 800), fixed(3, 1, 700), fixed(4, 4, 900))
  job = job_of([[a, c, work(2, 4, rpm: 900), d, fixed(5, 1, 800), fixed(6, 1, 700)], []])
  expect suggested(job) == ["A C M100 D M101 E F | M100 B M101 = 800"]
}

test "a move keeps the order of two speeds, unless another is quicker" {
  (a, b, c, d) = (fixed(1, 5, 800), work(2, 4, rpm: 900), fixed(3, 4, 900), fixed(4, 4, 900))
  expect suggested(job_of([[d, a, b, c], []])) == ["D A M100 C | M100 B = 1300"]
  expect suggested(job_of([[d, a, b], []])) == ["D M100 A | B M100 = 900"]
}

test "a mark for speeds does for a prerequisite too" {
  (a, b) = (fixed(1, 5, 800), work(2, 4, after: [4], rpm: 900))
  job = job_of([[fixed(4, 1, 900), a, b, fixed(3, 4, 900)], []])
  expect suggested(job) == ["D A M100 C | M100 B = 1000"]
}

test "a move gets a mark where it would make two other operations clash" {
  // With B gone, A would start at once, while C is still cutting.
  job = job_of([[work(2, 5), fixed(1, 4, 800)], [fixed(3, 2, 900)], []])
  expect suggested(job) == ["M100 A | C M100 | B = 600"]
}

test "an operation that's off is never moved, and its speed, tool and cut hold up no other" {
  skipped = off(work(3, 9, length: 10, rpm: 800, tool: "T1"))
  job = job_of([[fixed(1, 5, none), work(2, 4, rpm: 900, tool: "T1"), skipped], []])
  expect suggested(job) == ["A C | B = 500"]
  expect suggestions(Plan(job))[0].plan.job.tool_users(2) == [1]
  expect best_move(Plan(job), Place { program: 0, index: 2 }, 1) is none
}

test "a move respects the prerequisites that go through an operation that's off" {
  (a, b, c) = (fixed(1, 5, none), off(work(2, 3, after: [1])), work(3, 4, after: [2]))
  expect suggested(job_of([[a, b, c], []])).is_empty()
  expect suggested(job_of([[a, b, c, fixed(4, 4, none)], []])) == ["A B M100 D | M100 C = 900"]
}

test "a move respects the prerequisites that begin or end at an operation that's off" {
  (a, c) = (fixed(1, 5, none), work(3, 4, after: [2]))
  expect suggested(job_of([[off(work(2, 3)), a, c], []])) == ["B M100 A | M100 C = 500"]
  expect suggested(job_of([[a, off(work(2, 3)), c], []])).is_empty()
  expect suggested(job_of([[a, work(2, 4), off(c)], []])) == ["A M100 C | B M100 = 500"]
}

test "a long run of operations that are off doesn't use up the tries for clashes" {
  column = [work(1, 3, rpm: 800), work(2, 3, rpm: 800), work(4, 2, rpm: 800)]
  skipped = List.filled_by(20, index => off(work(30 + index, 1)))
  expect savings(job_of([column, skipped + [work(3, 4, rpm: 900)]])) == [(4, 600), (2, 700)]
}

test "marking up a move stops once its marks have used up the saving" {
  // With both of its marks, this takes 6 s.
  plan = Plan(job_of([[work(1, 2)], [work(2, 2, after: [1])], [work(3, 2, after: [2])]]))
  expect with_links_enforced(plan, links(plan.job), 2, 600)?.cycle() == 600
  expect with_links_enforced(plan, links(plan.job), 2, 599) is none
}

test "marking up a move for conflicts stops when the saving or the tries are used up" {
  before = Plan(job_of([[fixed(1, 5, 800), work(2, 4, rpm: 900)], []]))
  (from, to) = (Place { program: 0, index: 1 }, Place { program: 1, index: 0 })
  stakes = Stakes(before, from)
  draft = Draft { to, plan: plan_after_move(before.job, from, to) }
  for (limit, cycle) in [(900, some(900)), (899, none)] {
    var for_rivals: Size = stakes.rivals.size, for_clashes: Size = 1
    goal = Cost { cycle: limit, marks: Int.max_value() }
    apart = draft.marked_up(goal, edit for_rivals, plan => stakes.link_to_rival(plan))
    ended = draft.marked_up(goal, edit for_clashes, plan => stakes.link_in_clash(plan))
    expect apart?.plan.cycle() == cycle and ended?.plan.cycle() == cycle
    expect draft.marked_up(goal, edit for_clashes, plan => stakes.link_in_clash(plan)) is none
  }
}

// Without a limit on its tries, the search would chase this job's clashes for over a minute.
test "a long job with mixed speeds and no marks still gets its suggestions" {
  var job = long_job(id => Rpm(1000 + id % 2 * 1000))
  for id in 1..=100 { editing.change_operation(edit job, id, it => it.after = []) }
  plan = Plan(job)
  moves = suggestions(plan)
  expect moves.first()?.cycle == 4900
  expect best_move(plan, Place { program: 0, index: 0 }, 1) is none
}

test "a long job with three axes and ten tools is checked and searched" {
  set_time_limit(120s)
  var job = long_job(_ => 3000)
  job.axes = [1, 2, 3].map(id => Axis { id, name: "Z{id}" })
  for id in 1..=100 {
    editing.change_operation(edit job, id, it => {
      it.after = []
      it.tool = "T{id % 10}"
      it.set_use(1 + id % 3, if id % 7 == 0 { :moves } else { :holds })
    })
  }

  plan = Plan(job)
  expect findings(plan).count(it => it is :clash(_)) == clashes_seen(plan).size
  best = suggestions(plan).first() else panic("the last operations of $1 can go elsewhere")
  expect best.cycle == 4900
  expect_harmless(plan, best)
}

test "a long job that has no marks yet has no suggestion" {
  speeds = each(1, 2, 3)
  plan = Plan(long_job(id => Rpm(3000 - id % speeds * 1000)))
  expect plan.cycle() == 5000 and suggestions(plan).is_empty()
}

fn leaves_no_conflict_to_luck(plan: Plan, moved: Job) -> Bool {
  rival_pairs(plan)
    .all(((a, b)) => are_apart(moved, a.id, b.id) or not are_apart(plan.job, a.id, b.id))
}

fn are_apart(job: Job, a: Int, b: Int) -> Bool { waits_for(job, a, b) or waits_for(job, b, a) }

// All that a setter relies on when applying a move.
fn expect_harmless(plan: Plan, move: Proposal) {
  (before, after) = (plan.job, move.plan.job)
  moved = after.step(move.to)
  expect before.steps().has(moved) and after.steps().count(step => step.id == moved.id) == 1
  expect before.place_of(moved.id)?.program != move.to.program
  expect (after.programs[move.to.program].reach, moved.operation()?.drive else :neither) is not ((
    :main,
    :sub | :sub_live,
  ) | (:sub, :main | :main_live))

  added = move.new_marks()
  expect added.all(number => before.partners(number).is_empty())
  expect keeping(after, step => step != moved and not added.any(number => step.mark() == number))
    == keeping(before, step => step != moved)

  expect links(before).all(link => waits_for(after, link.later, link.earlier))
  expect links(before).all(link => standing(move.plan, link) == :assured)
  expect leaves_no_conflict_to_luck(plan, after)
  known = clashes_seen(plan)
  for pair, seconds in clashes_seen(move.plan) { expect seconds <= (known.get(pair) else 0) }
}

test "a suggestion saves time, does no harm, and leaves a pinned operation" (
  sketch: Sketch,
  seed: u32,
) {
  plan = Plan(each(job_from(sketch), equipped(job_from(sketch), seed)))
  cycle = plan.cycle() else 0
  for move in suggestions(plan) {
    expect move.cycle < cycle and Plan(move.plan.job).cycle() == move.cycle
    expect plan.job.operation(move.id)?.is_pinned == false
    expect_harmless(plan, move)
  }
}

test "a suggestion does no harm in a job that already has faults" (seed: u32) {
  plan = Plan(each(crowded_job(seed), equipped(crowded_job(seed), seed)))
  for move in suggestions(plan) { expect_harmless(plan, move) }
}

test "a move that the setter asks for does no harm" (sketch: Sketch, seed: u32, column: Few) {
  plan = Plan(each_job(sketch, seed))
  for run in plan.runs() {
    move = best_move(plan, run.place, column % plan.job.programs.size) else continue
    expect move.id == run.id
    expect_harmless(plan, move)
  }
}

test "with operations off, a move does no harm, and its saving is that of the part without them" (
  sketch: Sketch,
  seed: u32,
) {
  plan = Plan(thinned(each_job(sketch, seed), seed))
  for move in suggestions(plan) {
    expect plan.job.operation(move.id)?.is_off == false
    expect Plan(with_off_deleted(move.plan.job)).cycle() == move.cycle
    expect findings(move.plan).all(it => it is not (:too_early(_) | :unenforced(_)))
    expect_harmless(plan, move)
  }
}

fn savings(job: Job) -> List<(Int, Hundredths)> {
  suggestions(Plan(job)).map(move => (move.id, move.cycle))
}

test "operations that are off, and in no prerequisite, cost no suggestion" (
  sketch: Sketch,
  seed: u32,
) {
  var job = thinned(each_job(sketch, seed), seed)
  skipped = job.off_ids()
  for step in job.steps() {
    editing.change_operation(
      edit job,
      step.id,
      it => it.after.retain(id => not step.is_off() and not skipped.has(id)),
    )
  }

  expect savings(job) == savings(with_off_deleted(job))
}

test "tools and axes that nothing conflicts over change no time, check or suggestion" (
  sketch: Sketch,
  seed: u32,
) {
  plain = each(job_from(sketch), crowded_job(seed))
  var job = Job { ..plain, axes: [Axis { id: 1, name: "Z" }] }
  for step in plain.steps() {
    editing.change_operation(edit job, step.id, it => {
      it.tool = "T{step.id}"
      it.set_use(1, :holds)
    })
  }

  expect Plan(job).timeline.times == Plan(plain).timeline.times
  expect checks_of(Plan(job)) == checks_of(Plan(plain)) and suggested(job) == suggested(plain)
}

fn checks_of(plan: Plan) -> List<(Bool, Link?)> {
  findings(plan).map(finding => (finding.is_fault(), remedy(plan, finding)))
}

test "the first example's suggestions do no harm" {
  plan = Plan(examples.valve_stem())
  expect not suggestions(plan).is_empty()
  for move in suggestions(plan) { expect_harmless(plan, move) }
}

test "no safe move that needs no new mark beats the first suggestion" (sketch: Sketch, seed: u32) {
  plan = Plan(each_job(sketch, seed))
  cycle = plan.cycle() else return
  if plan.job.marks().any(number => plan.job.partners(number).size == 1) {
    expect suggestions(plan).is_empty()
    return
  }

  best = suggestions(plan).first()?.cycle else cycle
  for run in plan.runs() {
    for program in 0..plan.job.programs.size {
      if program == run.place.program { continue }
      for place in placements(plan, run.place, program, []) {
        Placement { to, least_cycle } = place
        moved = plan_after_move(plan.job, run.place, to)
        expect moved.cycle() == least_cycle
        if least_cycle >= best or not clashes(moved).is_empty() or run.operation.is_pinned {
          continue
        }

        if not plan.job.programs[program].reach.allows(run.operation.drive) { continue }
        if not leaves_no_conflict_to_luck(plan, moved.job) { continue }
        expect links(plan.job).any(link => standing(moved, link) != :assured)
      }
    }
  }
}
