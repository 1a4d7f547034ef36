// A job is what the setter types: a column of operations and wait marks for each program.
import json { Json }
import ./conflicts { Resource, conflict_over, disputes, tool_key }
import ./operation { Drive, Hundredths, Operation }

// A Swiss lathe has two or three tool systems, and the largest have four.
pub const max_programs = 4

pub type Mark = Int where 1 <= it <= 9999, "A mark is a number from 1 to 9999."

pub type Action = run(Operation) | wait(Mark)
pub Action is Json

pub data Step is Json { key id: Int, action: Action }

// The spindles that a program's tool post can get to.
pub table Reach | label: Str {
  both          | "Both spindles"
  main          | "Main only"
  sub           | "Sub only"
}

pub Reach is Json

// There are 1,000 millimeters in a meter, and 12 inches in a foot.
pub table Unit | label: Str | surface_label: Str | per_surface_unit: F64 {
  millimeter   | "mm"       | "m/min"            | 1000.0
  inch         | "in"       | "SFM"              | 12.0
}

pub Unit is Json

pub data Program is Json { name: Text = "", reach: Reach = :both, steps: List<Step> = [] }

// An axis that the programs share, such as a sliding headstock's Z.
pub data Axis is Json { key id: Int, name: Text }

pub data Job is Json {
  name: Text = "",
  unit: Unit = :millimeter,
  axes: List<Axis> = [],
  programs: List<Program>,
}

pub data Place { program: Int, index: Int }

// A part that both spindles hold can be reached from either side.
pub fn Reach.allows(self, drive: Drive) -> Bool {
  claim result == ((self, drive) is not ((:main, :sub | :sub_live) | (:sub, :main | :main_live)))

  match self {
    :both => true
    :main => drive.uses_main or not drive.uses_sub
    :sub => drive.uses_sub or not drive.uses_main
  }
}

pub fn Step.operation(self) -> read Operation? {
  if @action is :run(operation) { operation } else { none }
}

pub fn Step.is_off(self) -> Bool { @action is :run(operation) and operation.is_off }

pub fn Step.mark(self) -> Mark? {
  if @action is :wait(mark) { mark } else { none }
}

pub fn Step.title(self) -> Text {
  match @action {
    :run(operation) => operation.title()
    :wait(mark) => "M{mark}"
  }
}

// How long a program would take if it never had to wait.
pub fn Program.busy_time(self) -> Hundredths {
  @steps.sum(step => step.operation()?.duration() else 0)
}

fn Program.uses(self, mark: Int) -> Bool { @steps.any(step => step.mark() == mark) }

pub fn Job.step(self, place: Place) -> read Step { @programs[place.program].steps[place.index] }

pub fn Job.place_of(self, id: Int) -> Place? {
  claim if result is some(place) { @has_place(place) and @step(place).id == id }
  claim if result is none {
    every program in @programs {
      every step in program.steps { step.id != id }
    }
  }

  // Of several with one id, this would find the first.
  claim if result is some(place) {
    every p, program in @programs {
      every i, step in program.steps {
        if step.id == id {
          place.program < p or (place.program == p and place.index <= i)
        }
      }
    }
  }

  for p, program in @programs {
    if program.steps.find_where(step => step.id == id) is some(index) {
      return Place { program: p, index }
    }
  }

  none
}

pub fn Job.operation(self, id: Int) -> read Operation? { @step(try @place_of(id)).operation() }

pub fn Job.has_place(self, place: Place) -> Bool {
  0 <= place.program < @programs.size and 0 <= place.index < @programs[place.program].steps.size
}

pub fn Job.has_operation_at(self, place: Place) -> Bool {
  @has_place(place) and @step(place).action is :run(_)
}

pub fn Job.operation_places(self) -> List<Place> {
  claim every place: Place { result.has(place) == @has_operation_at(place) }

  var places = List<Place>()
  for p, program in @programs {
    for index, step in program.steps {
      if step.action is :run(_) { places.push(Place { program: p, index }) }
    }
  }

  places
}

// Whether there's an operation in each of two places, and they conflict over anything.
pub fn Job.has_rivals_at(self, one: Place, other: Place) -> Bool {
  claim result == @are_rivals(one, other)

  one != other
    and @has_place(one)
    and @has_place(other)
    and @step(one).action is :run(a)
    and @step(other).action is :run(b)
    and not disputes(a, b).is_empty()
}

pub fn Job.steps(self) -> List<Step> { @programs.flat_map(program => program.steps) }

// The ids of the cuts that lack a length, a feed or a speed.
pub fn Job.untimed_cuts(self) -> List<Int> {
  claim result.is_empty() == @are_cuts_timed()

  @steps().filter(step => step.operation()?.is_untimed() == true).map(step => step.id)
}

// If so, the cycle may be longer than it seems.
pub fn Job.has_untimed_cut(self) -> Bool {
  claim result == not @are_cuts_timed()

  not @untimed_cuts().is_empty()
}

pub fn Job.off_ids(self) -> List<Int> {
  claim every id: Int { result.has(id) == @is_off(id) }

  @steps().filter(step => step.is_off()).map(step => step.id)
}

// The programs that have this mark.
pub fn Job.partners(self, mark: Int) -> List<Int> {
  List.filled_by(@programs.size, p => p).filter(p => @programs[p].uses(mark))
}

// The programs that use this operation's tool. There are none for a blank.
pub fn Job.tool_users(self, id: Int) -> List<Int> {
  key = tool_key(@operation(id) else return []) else return []
  List.filled_by(@programs.size, p => p).filter(p => {
    @programs[p].steps.any(
      step => step.action is :run(other) and not other.is_off and tool_key(other) == key
    )
  })
}

// Each mark that only one program has, with that program.
pub fn Job.lone_marks(self) -> List<(Int, Int)> {
  claim result.is_empty() == @are_marks_paired()

  lone = @marks().filter_map(mark => some((mark, try @sole_user(mark))))
  prove if lone.first() is some((mark, p)) { @sole_user(mark) == p and @programs[p].uses(mark) }
  lone
}

fn Job.sole_user(self, mark: Int) -> Int? {
  claim every p, program in @programs {
    (result == p)
      == (program.uses(mark) and every q, other in @programs { q == p or not other.uses(mark) })
  }

  claim if result is some(p) { 0 <= p < @programs.size }

  first = try @programs.find_where(program => program.uses(mark))
  if @programs.find_last_where(program => program.uses(mark)) == first { first } else { none }
}

// Each mark that's used, once, from the lowest up.
pub fn Job.marks(self) -> List<Int> {
  claim every mark: Mark { result.has(mark) == @has_mark(mark) }

  var marks = List<Int>()
  for p, program in @programs {
    invariant every q in 0..p {
      every step in @programs[q].steps {
        if step.action is :wait(mark) { marks.has(mark) }
      }
    }

    for step in program.steps {
      if step.mark() is some(mark) and not marks.has(mark) { marks.push(mark) }
    }
  }

  marks.sorted()
}

pub spec fn Job.has_mark(self, mark: Mark) -> Bool {
  any program in @programs {
    any step in program.steps { step.action == :wait(mark) }
  }
}

// There's an operation in each of two places, and they conflict over this.
pub spec fn Job.has_conflict_at(self, over: Resource, one: Place, other: Place) -> Bool {
  one != other
    and @has_place(one)
    and @has_place(other)
    and @step(one).action is :run(a)
    and @step(other).action is :run(b)
    and conflict_over(over, a, b)
}

pub spec fn Job.are_rivals(self, one: Place, other: Place) -> Bool {
  opaque
  any over: Resource { @has_conflict_at(over, one, other) }
}

pub spec fn Job.is_off(self, id: Int) -> Bool {
  any program in @programs {
    any step in program.steps { step.id == id and step.is_off() }
  }
}

pub spec fn Job.has_step_on(self, id: Int) -> Bool {
  any program in @programs {
    any step in program.steps { step.id == id and not step.is_off() }
  }
}

// Whatever is on has a length if it has a feed, and a feed and a speed if it has a length to cut.
pub spec fn Job.are_cuts_timed(self) -> Bool {
  every program in @programs {
    every step in program.steps {
      if step.action is :run(cut) and not cut.is_off {
        is_fed = cut.feed is some(feed) and feed > 0
        match cut.length {
          some(length) => length == 0 or (is_fed and cut.rpm is some(rpm) and rpm > 0)
          none => not is_fed
        }
      }
    }
  }
}

// Every mark has its number in another column too.
pub spec fn Job.are_marks_paired(self) -> Bool {
  every p, program in @programs {
    every step in program.steps {
      if step.action is :wait(mark) {
        any q, other in @programs {
          q != p and any partner in other.steps { partner.action == :wait(mark) }
        }
      }
    }
  }
}

// A program's steps, without the one at `place` if that's among them.
pub spec fn Job.steps_but(self, place: Place, program: Int) -> [Step] {
  steps = @programs.get(program)?.steps else return []
  if program == place.program and 0 <= place.index < steps.size {
    steps[..place.index] + steps[place.index + 1..]
  } else {
    steps
  }
}

// Leaves out the wait marks whose numbers this job doesn't use.
pub spec fn Job.without_new_marks(self, steps: [Step]) -> [Step] {
  steps.filter(step => if step.action is :wait(mark) { @has_mark(mark) } else { true })
}

// The jobs are the same in all but their steps.
pub spec fn has_same_headings(job: Job, other: Job) -> Bool {
  job.name == other.name
    and job.unit == other.unit
    and job.axes == other.axes
    and job.programs.size == other.programs.size
    and every p, program in job.programs {
      program.name == other.programs[p].name and program.reach == other.programs[p].reach
    }
}

// The same marks are in the same places, and between them may be any operations at all.
pub spec fn has_same_marks(job: Job, other: Job) -> Bool {
  job.programs.size == other.programs.size and every p, program in job.programs {
    other.programs[p].steps.size == program.steps.size
      and every i, step in program.steps { other.programs[p].steps[i].mark() == step.mark() }
  }
}
