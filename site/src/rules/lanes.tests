import ./helpers { Sketch, conflicts_between, each_job, z_id }

test "an axis has a band just while it's used, which shows a clash just while there's one" (
  sketch: Sketch,
  seed: u32,
) {
  plan = Plan(each_job(sketch, seed))
  for now in 0..plan.timeline.end() by 100 {
    users = plan.runs().filter(
      run => run.span.start <= now < run.span.end and run.operation.use_of(z_id) is not none
    )
    is_clash = users.any(a => users.any(b => {
      a.id != b.id and conflicts_between(a.operation, b.operation).has(:axis(z_id))
    }))

    bands = axis_bands(plan, z_id).filter(band => band.span.start <= now < band.span.end)
    expect bands.size == min(users.size, 1)
    expect bands.any(band => band.demands.size > 1) == is_clash
  }
}
