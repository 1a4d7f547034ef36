// Short ways to write a job in a test.
import ./job { Job, Mark, Program, Step }
import ./operation { Drive, Operation, Rpm, Seconds }

// An operation that takes a whole number of seconds. Its name is a letter, so id 1 is "A".
pub fn work(
  id: Int,
  seconds: Int,
  after: List<Int> = [],
  rpm: Rpm? = none,
  drive: Drive = :main,
  is_pinned: Bool = false,
) -> Step {
  name = "{Char(u8(64 + id))}"
  extra = Seconds.units(seconds * 100)
  Step { id, action: :run(Operation { name, extra, after, rpm, drive, is_pinned }) }
}

// `job_of` gives the mark its id.
pub fn mark(number: Mark) -> Step { Step { id: 0, action: :wait(number) } }

pub fn job_of(take columns: List<List<Step>>) -> Job {
  var next_id = 100
  for edit steps in columns {
    for edit step in steps {
      if step.id == 0 { step.id = next_id }
      next_id += 1
    }
  }

  Job { programs: columns.map(steps => Program { steps }) }
}

// The columns as text, such as "A M1 | M1 B".
pub fn outline(job: Job) -> Text {
  job.programs.map(program => program.steps.map(step => step.title()).join(" ")).join(" | ")
}
