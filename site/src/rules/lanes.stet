// Cuts a plan into the pieces that the chart draws.
import ./job { Place }
import ./operation { Hundredths, Spindle }
import ./plan { Plan, Span }

// A stretch of time in which the same speeds are demanded of a spindle. More than one is a clash.
pub data Band { span: Span, speeds: List<Int> }

pub fn spindle_bands(plan: Plan, spindle: Spindle) -> List<Band> {
  demands =
    plan.runs().filter_map(run => run.operation.demand(spindle).map(rpm => (run.span, Int(rpm))))
  edges = distinct(demands.map(it => it.0.start) + demands.map(it => it.0.end))
  var bands = List<Band>()
  for index in 1..edges.size {
    span = Span { start: edges[index - 1], end: edges[index] }
    speeds = distinct(demands.filter(it => it.0.start <= span.start < it.0.end).map(it => it.1))
    if bands.last() is some(last) and last.span.end == span.start and last.speeds == speeds {
      bands[bands.size - 1].span.end = span.end
    } else if not speeds.is_empty() {
      bands.push(Band { span, speeds })
    }
  }

  bands
}

fn distinct(numbers: [Int]) -> List<Int> {
  var found = List<Int>()
  for number in numbers.sorted() {
    if found.last() != number { found.push(number) }
  }

  found
}

// The moment at which a mark lets its partners go.
pub data Release { mark: Int, time: Hundredths, partners: List<Int> }

pub fn releases(plan: Plan) -> List<Release> {
  var found = List<Release>()
  for p, program in plan.job.programs {
    for index, step in program.steps {
      mark = step.mark() else continue
      span = plan.span(Place { program: p, index }) else break
      partners = plan.job.partners(mark)
      if partners.first() == p { found.push(Release { mark, time: span.end, partners }) }
    }
  }

  found.sorted_by(release => release.time)
}

// Round times for an axis, of which there are at most eleven.
pub fn ticks(end: Hundredths) -> List<Hundredths> {
  var decade = 10
  loop {
    for factor in [1, 2, 5] {
      gap = factor * decade
      if end / gap <= 10 { return List.filled_by(end / gap + 1, index => index * gap) }
    }

    decade *= 10
  }
}

expect ticks(1150) == [0, 200, 400, 600, 800, 1000]
expect ticks(0) == [0]
