// Lines a wait mark up with its partners across the columns. That's the same problem as timing it,
// with the heights of the rows in place of their durations.
import ./plan { Plan }
import ./timeline { Timeline, Track }

// Returns each step's height by its id. A mark stretches down to end level with its partners.
pub fn row_heights(plan: Plan, operation_height: Int, mark_height: Int) -> Map<Int, Int> {
  // Each step becomes two beats: any stretch, and then the row itself.
  layout = Timeline(plan.timeline.tracks.map(track => {
    var rows: Track = []
    for beat in track {
      match beat {
        :work(_) => rows.extend([:work(0), :work(operation_height)])
        :wait(_) => rows.extend([beat, :work(mark_height)])
      }
    }

    rows
  }))

  var heights = Map<Int, Int>()
  for p, program in plan.job.programs {
    tops = layout.times[p]
    for index, step in program.steps {
      plain = if step.action is :run(_) { operation_height } else { mark_height }
      heights[step.id] = tops.get(2 * index + 2).map(bottom => bottom - tops[2 * index]) else plain
    }
  }

  heights
}
