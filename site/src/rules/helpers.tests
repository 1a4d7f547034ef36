// Short ways to write a job in a test, and plain ways to judge one.
import random
import ./conflicts { Resource }
import ./editing
import ./job { Axis, Job, Mark, Program, Reach, Step, max_programs }
import ./operation { AxisUse, Distance, Drive, Operation, Rpm, Seconds, Spindle }
import ./plan { Plan, Run }

pub const z_id = 1

// An operation with a whole number of seconds of extra time, which is all that it takes unless it's
// given a length, a feed and an rpm. Its name is a letter, so id 1 is "A".
pub fn work(
  id: Int,
  seconds: Int,
  after: List<Int> = [],
  length: Distance? = none,
  feed: Distance? = none,
  rpm: Rpm? = none,
  drive: Drive = :main,
  is_pinned: Bool = false,
  tool: Str = "",
  z: AxisUse? = none,
) -> Step {
  name = if id <= 26 { "{Char(u8(64 + id))}" } else { "Op {id}" }
  extra = Seconds.units(seconds * 100)
  var operation = Operation { name, extra, after, length, feed, rpm, drive, is_pinned, tool }
  operation.set_use(z_id, z)
  Step { id, action: :run(operation) }
}

pub fn off(take step: Step) -> Step {
  if edit step.action is :run(operation) { operation.is_off = true }
  step
}

// `job_of` gives the mark its id.
pub fn mark(number: Mark) -> Step { Step { id: 0, action: :wait(number) } }

pub fn job_of(take columns: List<List<Step>>) -> Job {
  var next_id = 100
  for edit steps in columns {
    for edit step in steps {
      if step.id == 0 { step.id = next_id }
      next_id += 1
    }
  }

  Job { programs: columns.map(steps => Program { steps }) }
}

// A job with one axis.
pub fn job_with_z(take columns: List<List<Step>>) -> Job {
  Job { ..job_of(columns), axes: [Axis { id: z_id, name: "Z" }] }
}

// The columns as text, such as "A M1 | M1 B".
pub fn outline(job: Job) -> Text {
  job.programs.map(program => program.steps.map(step => step.title()).join(" ")).join(" | ")
}

// The job with all but some of its steps taken out.
pub fn keeping(take job: Job, is_kept: fn(Step) -> Bool) -> Job {
  for edit program in job.programs { program.steps.retain(is_kept) }
  job
}

// Whether `later` still starts after `earlier` ends, when both are on and that takes an hour.
pub fn waits_for(take job: Job, later: Int, earlier: Int) -> Bool {
  for id in [earlier, later] { editing.switch(edit job, id, false) }
  editing.change_operation(edit job, earlier, it => it.extra = 3600)
  runs = Plan(job).runs()
  runs.any(a => a.id == earlier and runs.any(b => b.id == later and a.span.end <= b.span.start))
}

// The operations that wait for this one, or need it from another column, however indirectly.
pub fn followers(job: Job, id: Int) -> List<Int> {
  var found: List<Int> = [id], next = 0
  while found.get(next) is some(earlier) {
    for step in job.steps().filter(it => not found.has(it.id)) {
      needs_it = (step.operation() else continue).after.has(earlier)
        and job.place_of(step.id)?.program != job.place_of(earlier)?.program
      if needs_it or waits_for(job, step.id, earlier) { found.push(step.id) }
    }

    next += 1
  }

  found
}

// A plain model of what two operations conflict over. Generated tools are all in ASCII.
pub fn conflicts_between(a: Operation, b: Operation) -> List<Resource> {
  if a.is_off or b.is_off { return [] }
  var found = List<Resource>()
  for (spindle, speed) in speeds_wanted(a) {
    if speeds_wanted(b).any(it => it.0 == spindle and it.1 != speed) {
      found.push(:spindle(spindle))
    }
  }

  if not a.tool.is_blank() and a.tool.trim().equals_no_case_ascii(b.tool.trim()) {
    found.push(:tool(a.tool.trim().lower_ascii()))
  }

  rates = [a, b].map(it => (it.feed?.units else 0) * (it.rpm else 0))
  for usage in a.uses {
    (id, use) = (usage.axis, usage.use)
    match (use, b.use_of(id) else continue) {
      (:holds, :holds) => {}
      (:feeds, :feeds) if rates[0] == rates[1] and rates[0] != 0 => {}
      else => found.push(:axis(id))
    }
  }

  found
}

fn speeds_wanted(operation: Operation) -> List<(Spindle, Int)> {
  match (operation.drive, operation.rpm) {
    (:main_live, _) => [(:main, 0)]
    (:sub_live, _) => [(:sub, 0)]
    (:main, some(rpm)) => [(:main, rpm)]
    (:sub, some(rpm)) => [(:sub, rpm)]
    (:both, some(rpm)) => [(:main, rpm), (:sub, rpm)]
    else => []
  }
}

// A plain model of the lathe, which looks at it once a second. It gives each resource and two ids,
// the lower first, that are ever seen in conflict over it, with the seconds for which they are.
pub fn clashes_seen(plan: Plan) -> Map<(Resource, Int, Int), Int> {
  var seen = Map<(Resource, Int, Int), Int>()
  for now in 0..plan.timeline.end() by 100 {
    var running = List<(Int, Operation)>()
    for p, times in plan.timeline.times {
      index = times.find_last_where(time => time <= now) else continue
      step = plan.job.programs[p].steps.get(index) else continue
      running.push((step.id, step.operation() else continue))
    }

    for (id, a) in running {
      for (other, b) in running.filter(it => it.0 > id) {
        for over in conflicts_between(a, b) { seen.get_or_insert((over, id, other), 0) += 1 }
      }
    }
  }

  seen
}

// Each two operations that conflict over anything, with the leftmost first.
pub fn rival_pairs(plan: Plan) -> List<(Run, Run)> {
  var pairs = List<(Run, Run)>()
  runs = plan.runs()
  for index, b in runs {
    for a in runs[..index] {
      if not conflicts_between(a.operation, b.operation).is_empty() { pairs.push((a, b)) }
    }
  }

  pairs
}

// A sketch is a small job in a form that's easy to generate. Most of its marks are put in several
// columns at once, so that many jobs run to the end, and the stray ones make the rest get stuck.
pub data Sketch { programs: Few, strokes: Strokes }
pub type Strokes = List<Stroke> where it.size <= 16
pub type Few = Int where 0 <= it <= 3

// These say how far back each prerequisite was typed, in any column.
pub type Needs = List<Few> where it.size <= 3

pub type Stroke =
  | cut(column: Few, seconds: Few, speed: Few?, drive: Drive, needs: Needs, is_pinned: Bool)
  | free_cut(column: Few, seconds: Few, needs: Needs)
  | need_ahead(column: Few, seconds: Few, ahead: Few)
  | pair(column: Few, other: Few, number: Few)
  | everywhere(number: Few)
  | stray(column: Few, number: Few)
  | reach(column: Few, reach: Reach)

pub fn job_from(sketch: Sketch) -> Job {
  count = max_programs - sketch.programs
  last_id = sketch.strokes.count(it => it is :cut(..) | :free_cut(..) | :need_ahead(..))
  var columns = List.filled(count, List<Step>()), reaches = List.filled(count, Reach.both), id = 0
  for stroke in sketch.strokes {
    match stroke {
      :cut(column, seconds, speed, drive, needs, is_pinned) => {
        id += 1
        rpm = Rpm.of((speed else -1) * 1000)
        after = earlier_ids(id, needs)
        columns[column % count].push(
          work(id, seconds, after: after, rpm: rpm, drive: drive, is_pinned: is_pinned)
        )
      }
      :free_cut(column, seconds, needs) => {
        id += 1
        columns[column % count].push(work(id, seconds, after: earlier_ids(id, needs)))
      }
      :need_ahead(column, seconds, ahead) => {
        id += 1
        after: List<Int> = if id + ahead < last_id { [id + ahead + 1] } else { [] }
        columns[column % count].push(work(id, seconds, after: after))
      }
      :pair(column, other, number) => {
        columns[column % count].push(mark(number + 1))
        columns[other % count].push(mark(number + 1))
      }
      // These numbers are the ones that the page would pick for a new mark.
      :everywhere(number) => for edit steps in columns { steps.push(mark(100 + number)) }
      :stray(column, number) => columns[column % count].push(mark(number + 1))
      :reach(column, reach) => reaches[column % count] = reach
    }
  }

  var job = job_of(columns)
  for p, reach in reaches { job.programs[p].reach = reach }
  job
}

// A sketch seldom has a clash and a broken prerequisite at once, and many of these jobs do. Each
// finishes, and marks could enforce all of its prerequisites.
pub fn crowded_job(seed: u32) -> Job {
  var rng = random.new(seed), strokes: Strokes = []
  for _ in 0..4 + rng.below(8) {
    (column, seconds, back) = (Few(rng.below(4)), Few(rng.below(4)), Few(rng.below(4)))
    speed = Few(rng.below(2))
    strokes.push(match rng.below(6) {
      0 => :everywhere(back)
      1 => :free_cut(column, seconds, [back])
      2 | 3 => :cut(column, seconds, speed, :main, [back], false)
      else => :cut(column, seconds, speed, :main, [], false)
    })
  }

  job_from(Sketch { programs: Few(rng.below(3)), strokes })
}

const tools: List<Text> = ["", " ", "T1", " t1 ", "T11", "T2"]
const feeds: List<Distance?> = [none, 0.05, 0.1, 0.1]
const uses: List<AxisUse?> = [none, none, :holds, :feeds, :feeds, :moves]

// The job with tools, feeds and uses of two axes dealt to its operations. Some seeds deal no tools,
// so that fewer pairs conflict. The lengths are 0, since an untimed cut would stop all suggestions.
pub fn equipped(take job: Job, seed: u32) -> Job {
  var rng = random.new(seed)
  job.axes = [Axis { id: z_id, name: "Z" }, Axis { id: 5, name: "X" }]
  for step in job.steps() {
    editing.change_operation(edit job, step.id, it => {
      if seed % 3 != 1 { it.tool = tools[rng.below(tools.size)] }
      it.length = 0
      it.feed = feeds[rng.below(feeds.size)]
      it.set_use(z_id, uses[rng.below(uses.size)])
      if rng.below(3) == 0 { it.set_use(5, AxisUse.all[rng.below(3)]) }
    })
  }

  job
}

// The job with about a third of its operations switched off.
pub fn thinned(take job: Job, seed: u32) -> Job {
  var rng = random.new(Int(seed) + 1)
  for step in job.steps() { editing.switch(edit job, step.id, rng.below(3) == 0) }
  job
}

// The job as it would be if the setter had deleted the operations that are off.
pub fn with_off_deleted(take job: Job) -> Job {
  editing.remove_steps(edit job, step => step.operation()?.is_off == true)
  job
}

// A generated job of each kind, as it comes and with tools and axes.
pub fn each_job(sketch: Sketch, seed: u32) -> Job {
  job = each(job_from(sketch), crowded_job(seed))
  if each(false, true) { equipped(job, seed) } else { job }
}

// A hundred one-second operations that each need the one before, with no marks yet. The odd ones
// are in $1, and the even ones are dealt to $3, $4 and $2.
pub fn long_job(speed_of: fn(Int) -> Rpm) -> Job {
  var columns = List.filled(4, List<Step>())
  for id in 1..=100 {
    after: List<Int> = if id == 1 { [] } else { [id - 1] }
    columns[if id % 2 == 1 { 0 } else { 1 + id / 2 % 3 }].push(
      work(id, 1, after: after, rpm: speed_of(id))
    )
  }

  job_of(columns)
}

fn earlier_ids(id: Int, needs: Needs) -> List<Int> {
  List
    .filled_by(id - 1, index => index + 1)
    .filter(other => needs.any(back => other == id - 1 - back))
}
