// Short ways to write a job in a test.
import ./job { Job, Mark, Program, Step }
import ./operation { Drive, Operation, Rpm, Seconds }

// An operation that takes a whole number of seconds. Its name is a letter, so id 1 is "A".
pub fn work(
  id: Int,
  seconds: Int,
  after: List<Int> = [],
  rpm: Rpm? = none,
  drive: Drive = :main,
  is_pinned: Bool = false,
) -> Step {
  name = "{Char(u8(64 + id))}"
  extra = Seconds.units(seconds * 100)
  Step { id, action: :run(Operation { name, extra, after, rpm, drive, is_pinned }) }
}

// `job_of` gives the mark its id.
pub fn mark(number: Mark) -> Step { Step { id: 0, action: :wait(number) } }

pub fn job_of(take columns: List<List<Step>>) -> Job {
  var next_id = 100
  for edit steps in columns {
    for edit step in steps {
      if step.id == 0 { step.id = next_id }
      next_id += 1
    }
  }

  Job { programs: columns.map(steps => Program { steps }) }
}

// The columns as text, such as "A M1 | M1 B".
pub fn outline(job: Job) -> Text {
  job.programs.map(program => program.steps.map(step => step.title()).join(" ")).join(" | ")
}

// A sketch is a small job in a form that's easy to generate. Most of its marks come in pairs, so
// that many jobs run to the end, and the stray ones make the rest get stuck.
pub type Sketch = List<Stroke> where it.size <= 16
pub type Few = Int where 0 <= it <= 3

pub type Stroke =
  | cut(column: Few, seconds: Few, speed: Few, drive: Drive)
  | follow(column: Few, seconds: Few, earlier: Few)
  | pair(column: Few, other: Few, number: Few)
  | stray(column: Few, number: Few)

pub fn job_from(sketch: Sketch) -> Job {
  var columns = List.filled(4, List<Step>()), id = 0
  for stroke in sketch {
    match stroke {
      :cut(column, seconds, speed, drive) => {
        id += 1
        columns[column].push(work(id, seconds, rpm: speed * 1000, drive: drive))
      }
      :follow(column, seconds, earlier) => {
        id += 1
        after: List<Int> = if earlier + 1 < id { [earlier + 1] } else { [] }
        columns[column].push(work(id, seconds, after: after))
      }
      :pair(column, other, number) => {
        columns[column].push(mark(number + 1))
        columns[other].push(mark(number + 1))
      }
      :stray(column, number) => columns[column].push(mark(number + 1))
    }
  }

  job_of(columns)
}
