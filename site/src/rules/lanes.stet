// Cuts a plan into the pieces that the chart draws.
import ./job { Place }
import ./operation { AxisDemand, Hundredths, Spindle }
import ./plan { Plan, Span }

// A stretch of time in which the same is demanded of a spindle or an axis. Demands that can share
// it are listed once, so more than one is a clash.
pub data Band<T> { span: Span, demands: List<T> }

pub fn spindle_bands(plan: Plan, spindle: Spindle) -> List<Band<Int>> {
  demands =
    plan.runs().filter_map(run => run.operation.demand(spindle).map(rpm => (run.span, Int(rpm))))
  bands_of(demands, speeds => distinct(speeds))
}

pub fn axis_bands(plan: Plan, axis: Int) -> List<Band<AxisDemand>> {
  demands = plan.runs().filter_map(run => some((run.span, try run.operation.axis_demand(axis))))
  bands_of(demands, at_once => {
    var apart = List<AxisDemand>()
    for demand in at_once {
      if not (demand.is_shareable() and apart.has(demand)) { apart.push(demand) }
    }

    apart
  })
}

fn bands_of<T: Equal + Copy + Owned>(
  timed: [(Span, T)],
  merged: fn([T]) -> List<T>,
) -> List<Band<T>> {
  edges = distinct(timed.map(it => it.0.start) + timed.map(it => it.0.end))
  var bands = List<Band<T>>()
  for index in 1..edges.size {
    span = Span { start: edges[index - 1], end: edges[index] }
    demands = merged(timed.filter(it => it.0.start <= span.start < it.0.end).map(it => it.1))
    if bands.last() is some(last) and last.span.end == span.start and last.demands == demands {
      bands[bands.size - 1].span.end = span.end
    } else if not demands.is_empty() {
      bands.push(Band { span, demands })
    }
  }

  bands
}

fn distinct(numbers: [Int]) -> List<Int> {
  var found = List<Int>()
  for number in numbers.sorted() {
    if found.last() != number { found.push(number) }
  }

  found
}

// The moment at which a mark lets its partners go.
pub data Release { mark: Int, time: Hundredths, partners: List<Int> }

pub fn releases(plan: Plan) -> List<Release> {
  var found = List<Release>()
  for p, program in plan.job.programs {
    for index, step in program.steps {
      mark = step.mark() else continue
      span = plan.span(Place { program: p, index }) else break
      partners = plan.job.partners(mark)
      if partners.first() == p { found.push(Release { mark, time: span.end, partners }) }
    }
  }

  found.sorted_by(release => release.time)
}

// Round times for the chart's ruler, of which there are at most eleven.
pub fn ticks(end: Hundredths) -> List<Hundredths> {
  var decade = 10
  loop {
    for factor in [1, 2, 5] {
      gap = factor * decade
      if end / gap <= 10 { return List.filled_by(end / gap + 1, index => index * gap) }
    }

    decade *= 10
  }
}

expect ticks(1150) == [0, 200, 400, 600, 800, 1000]
expect ticks(0) == [0]
