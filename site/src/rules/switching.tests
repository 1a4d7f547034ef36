// A job with operations off is compared with the same job after deleting them.
import ./chain { critical_chain, slack }
import ./helpers { Sketch, each_job, job_of, mark, off, thinned, with_off_deleted, work, z_id }
import ./lanes { axis_bands, releases, spindle_bands }
import ./plan { Plan, Span }

fn bars(plan: Plan) -> List<(Int, Span)> { plan.runs().map(run => (run.id, run.span)) }

fn chain_of(plan: Plan) -> List<Int> { critical_chain(plan).map(place => plan.job.step(place).id) }

test "an operation that's off has no bar and isn't on the chain, unlike one that takes no time" {
  plan = Plan(job_of([[work(1, 5), off(work(2, 3)), work(3, 0), mark(1)], [mark(1), work(4, 2)]]))
  expect plan.cycle() == 700 and plan.job.programs[0].busy_time() == 500
  expect plan.runs().map(run => run.id) == [1, 3, 4] and chain_of(plan) == [4, 3, 1]
}

test "the times and the chart are those of the part without what's off" (
  sketch: Sketch,
  seed: u32,
) {
  plan = Plan(thinned(each_job(sketch, seed), seed))
  part = Plan(with_off_deleted(plan.job))
  expect plan.cycle() == part.cycle() and releases(plan) == releases(part)
  expect plan.job.programs.map(it => it.busy_time()) == part.job.programs.map(it => it.busy_time())
  expect bars(plan) == bars(part) and slack(plan) == slack(part)
  expect chain_of(plan) == chain_of(part)
  expect spindle_bands(plan, :main) == spindle_bands(part, :main)
  expect spindle_bands(plan, :sub) == spindle_bands(part, :sub)
  expect axis_bands(plan, z_id) == axis_bands(part, z_id)
}
