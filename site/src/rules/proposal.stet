// The search for moves may try anything, since all that it offers has to become a Proposal here.
import ./job { Job, Place, Step }
import ./operation { Hundredths }
import ./plan { Plan }
import ./prerequisites { ends_before }

// The job as it would be with the operation `id` moved, and with any marks that the move needs.
pub type Proposal {
  pub readonly original: Job,
  pub readonly id: Int,
  pub readonly to: Place,
  pub readonly plan: Plan,
  pub readonly cycle: Hundredths,
}
  claim @plan.cycle() == @cycle
  claim respects_prerequisites(@plan)
  // Every other operation stays in its column, in its typed order.
  claim operations_but(@plan.job, @id) == operations_but(@original, @id)

// Every prerequisite of every operation has ended by the time that operation starts.
spec fn respects_prerequisites(plan: Plan) -> Bool {
  opaque
  every p, program in plan.job.programs {
    every i, step in program.steps {
      if step.action is :run(operation) {
        every earlier in operation.after {
          plan.job.place_of(earlier) is some(place)
            and plan.timeline.times[place.program][place.index + 1] <= plan.timeline.times[p][i]
        }
      }
    }
  }
}

pub fn Proposal.checked(original: Job, id: Int, take plan: Plan) -> Proposal? {
  claim if result is some(made) {
    made.original == original and respects_prerequisites(made.plan)
  }

  cycle = try plan.cycle()
  if operations_but(plan.job, id) != operations_but(original, id) { return none }
  for p, program in plan.job.programs {
    for index, step in program.steps {
      for earlier in (step.operation() else continue).after {
        if not ends_before(plan, try plan.job.place_of(earlier), Place { program: p, index }) {
          return none
        }
      }
    }
  }

  Proposal { original, id, to: try plan.job.place_of(id), plan, cycle }
}

fn operations_but(job: Job, id: Int) -> List<List<Step>> {
  job.programs.map(
    program => program.steps.filter(step => step.action is :run(_) and step.id != id)
  )
}

pub fn Proposal.new_marks(self) -> List<Int> {
  before = @original.marks()
  @plan.job.marks().filter(mark => not before.has(mark))
}
