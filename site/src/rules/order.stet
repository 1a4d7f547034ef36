// The order that a job's columns, marks and prerequisites ask for between them. A new mark that
// went against it would make a deadlock, or leave a prerequisite that no other mark could enforce.
import ./job { Place }
import ./plan { Plan }

// `ties[p][i]` are the steps in other programs that can't come after step i of program p.
pub type Order { ties: List<List<List<Place>>> }

pub fn Order.new(plan: Plan) -> Order {
  Order {
    ties: List.filled_by(plan.job.programs.size, program => {
      count = plan.job.programs[program].steps.size
      List.filled_by(count, index => ties_of(plan, Place { program, index }))
    }),
  }
}

// These are an operation's prerequisites, or the same mark in its partners.
fn ties_of(plan: Plan, place: Place) -> List<Place> {
  tracks = plan.timeline.tracks
  tied = match plan.job.step(place).action {
    :run(operation) => operation.after.filter_map(id => plan.job.place_of(id))
    :wait(_) => List.filled_by(tracks.size, program => program).filter_map(program => some(Place {
      program,
      index: try tracks[program].find(tracks[place.program][place.index]),
    }))
  }

  tied.filter(other => other.program != place.program)
}

// How many of each program's steps have to be done for all those above a gap to be.
pub fn Order.steps_needed(self, gap: Place) -> List<Int> {
  var needed = List.filled(@ties.size, 0), followed = List.filled(@ties.size, 0)
  needed[gap.program] = gap.index
  while needed != followed {
    for program in 0..@ties.size {
      while followed[program] < needed[program] {
        for tie in @ties[program][followed[program]] {
          needed[tie.program] = max(needed[tie.program], tie.index + 1)
        }

        followed[program] += 1
      }
    }
  }

  needed
}
