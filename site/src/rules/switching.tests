// A job with operations off is compared with the same job after deleting them.
import ./chain { critical_chain, slack }
import ./editing
import ./findings { Finding, findings }
import ./helpers {
  Sketch, each_job, job_of, mark, off, outline, thinned, with_off_deleted, work, z_id,
}
import ./job { Job }
import ./lanes { axis_bands, releases, spindle_bands }
import ./mending { mend, remedy }
import ./plan { Plan, Span }
import ./prerequisites { Link }

fn bars(plan: Plan) -> List<(Int, Span)> { plan.runs().map(run => (run.id, run.span)) }

fn chain_of(plan: Plan) -> List<Int> { critical_chain(plan).map(place => plan.job.step(place).id) }

test "an operation that's off has no bar and isn't on the chain, unlike one that takes no time" {
  plan = Plan(job_of([[work(1, 5), off(work(2, 3)), work(3, 0), mark(1)], [mark(1), work(4, 2)]]))
  expect plan.cycle() == 700 and plan.job.programs[0].busy_time() == 500
  expect plan.runs().map(run => run.id) == [1, 3, 4] and chain_of(plan) == [4, 3, 1]
}

test "the times and the chart are those of the part without what's off" (
  sketch: Sketch,
  seed: u32,
) {
  plan = Plan(thinned(each_job(sketch, seed), seed))
  part = Plan(with_off_deleted(plan.job))
  expect plan.cycle() == part.cycle() and releases(plan) == releases(part)
  expect plan.job.programs.map(it => it.busy_time()) == part.job.programs.map(it => it.busy_time())
  expect bars(plan) == bars(part) and slack(plan) == slack(part)
  expect chain_of(plan) == chain_of(part)
  expect spindle_bands(plan, :main) == spindle_bands(part, :main)
  expect spindle_bands(plan, :sub) == spindle_bands(part, :sub)
  expect axis_bands(plan, z_id) == axis_bands(part, z_id)
}

test "an operation that's off needs no feed, no reach and nothing that another has" {
  cut = work(1, 5, length: 10, rpm: 800, drive: :both, tool: "T1", z: :moves)
  var job = job_of([[cut, work(3, 1, drive: :sub)], [work(2, 4, rpm: 900, tool: "T1", z: :moves)]])
  job.programs[0].reach = :main
  expect findings(Plan(job))
    is [:clash(_), :clash(_), :clash(_), :untimed(1, :feed_or_speed), :out_of_reach(3)]
  for id in [1, 3] { editing.switch(edit job, id, true) }
  expect findings(Plan(job)).is_empty() and job.untimed_cuts().is_empty()
}

test "the checks pass prerequisites on, past any number of operations that are off" {
  (a, d) = (work(1, 5), work(4, 1, after: [3]))
  (b, c) = (off(work(2, 1, after: [1])), off(work(3, 1, after: [2])))
  a_then_d = Link { earlier: 1, later: 4 }
  expect findings(Plan(job_of([[a, b], [c, d]]))) == [:too_early(a_then_d)]
  expect findings(Plan(job_of([[a, b], [work(5, 6), c, d]]))) == [:unenforced(a_then_d)]
  expect findings(Plan(job_of([[c, a, d], [b]]))).is_empty()
  expect findings(Plan(job_of([[off(a), b], [c, d]]))).is_empty()
}

test "prerequisites that go round through one that's off don't make an operation need itself" {
  (b, c) = (off(work(2, 1, after: [1, 3])), off(work(3, 1, after: [2])))
  expect findings(Plan(job_of([[work(1, 1, after: [2]), b, c]]))).is_empty()
}

test "a mending mark leaves the prerequisites of an operation that's off possible" {
  // With B deleted, A would be the one to wait. But C needs B, which is below A.
  var job = job_of([[work(3, 4, after: [2], rpm: 900)], [work(1, 5, rpm: 800), off(work(2, 1))]])
  link = remedy(Plan(job), findings(Plan(job))[0]) else panic("C can wait")
  mend(edit job, link)
  expect outline(job) == "M100 C | A M100 B" and findings(Plan(job)).is_empty()
}

// A finding's runs have their places, which deleting shifts, so these leave those out.
fn checks_of(job: Job) -> List<Text> { findings(Plan(job)).map(finding => gist(finding)) }

fn gist(finding: Finding) -> Text {
  match finding {
    :circular_wait(ring) => "circle of {ring.map(hold => "{hold.program} {hold.mark}").join(" ")}"
    :stuck(hold) => "{hold.program} stuck at {hold.mark}"
    :clash(it) => "clash {it.over.rank()} {it.first.id} {it.second.id} {it.shared_time().length()}"
    :too_early(link) => "{link.later} before {link.earlier}"
    :untimed(id, missing) => "{id} untimed, for its {missing.name}"
    :unenforced(link) => "{link.later} by luck after {link.earlier}"
    :near_miss(it, others) => "miss {it.over.rank()} {it.first.id} {it.second.id} {others.size}"
    :out_of_reach(id) => "{id} out of reach"
    :lone_mark(number, program) => "{number} only in {program}"
  }
}

test "the checks are those of the part without what's off" (sketch: Sketch, seed: u32) {
  job = thinned(each_job(sketch, seed), seed)
  expect checks_of(job) == checks_of(with_off_deleted(job))
}
