// Finds the operations that determine the time for a part, and how much room the others have.
import ./job { Place }
import ./operation { Hundredths }
import ./plan { Plan }
import ./timeline { Meeting, Timeline }

// The chain that sets the time for a part, in the order that it runs. While a program is stuck
// there's no such time, and so no chain.
pub fn cycle_chain(plan: Plan) -> List<Place> {
  if plan.cycle() is none { [] } else { critical_chain(plan).reversed() }
}

// Returns operations that run back to back from the start of the cycle to its end, last first. It
// walks back from the end, and at each mark that held it, crosses to the partner that came last.
pub fn critical_chain(plan: Plan) -> List<Place> {
  claim result.sum(place => work_at(plan.timeline, place)) == plan.timeline.end()
  claim every place in result {
    plan.job.has_place(place) and not plan.job.step(place).is_off()
  }

  // Each is work that ends just as the next one starts, and the last ends with the cycle.
  claim every k in 0..result.size { leads_on(plan.timeline, result, k) }

  timeline = plan.timeline
  var chain = List<Place>()
  end = timeline.end()
  last = timeline.times.find_where(times => times[times.size - 1] == end) else return chain
  var at = Place { program: last, index: timeline.times[last].size - 1 }
  while at.index > 0 {
    invariant chain.sum(place => work_at(timeline, place)) + time_at(timeline, at) == end
    invariant start_of(timeline, chain.last()) == time_at(timeline, at)

    above = Place { ..at, index: at.index - 1 }
    match timeline.tracks[above.program][above.index] {
      :wait(meeting) if time_at(timeline, above) != time_at(timeline, at) => {
        at = arriving_at(timeline, meeting, time_at(timeline, at))
      }
      :wait(_) => at = above
      :work(_) => {
        if not plan.job.step(above).is_off() { chain.push(above) }
        at = above
      }
    }
  }

  chain
}

spec fn leads_on(timeline: Timeline, chain: [Place], k: Int) -> Bool {
  chain.get(k) is some(place)
    and timeline.tracks.get(place.program)?.get(place.index) is some(:work(_))
    and timeline.times[place.program].get(place.index + 1) is some(end)
    and start_of(timeline, chain.get(k - 1)) == end
}

// After the chain's last operation comes the end of the cycle.
spec fn start_of(timeline: Timeline, next: Place?) -> Hundredths? {
  place = next else return timeline.end()
  timeline.times.get(place.program)?.get(place.index)
}

spec fn work_at(timeline: Timeline, place: Place) -> Hundredths {
  if timeline.tracks.get(place.program)?.get(place.index) is some(:work(time)) { time } else { 0 }
}

spec fn is_reached(timeline: Timeline, place: Place) -> Bool {
  0 <= place.program < timeline.times.size and 0 <= place.index < timeline.times[place.program].size
}

fn time_at(timeline: Timeline, place: Place) -> Hundredths {
  timeline.times[place.program][place.index]
}

// Where the meeting is in a partner that gets to it at this time.
fn arriving_at(timeline: Timeline, meeting: Meeting, time: Hundredths) -> Place {
  claim is_reached(timeline, result) and time_at(timeline, result) == time

  for program, track in timeline.tracks {
    index = track.find(:wait(meeting)) else continue
    if timeline.times[program].get(index) == time { return Place { program, index } }
  }

  panic("a wait ends when one of its partners arrives")
}

// How much longer each operation could take without lengthening the cycle, by its id.
pub fn slack(plan: Plan) -> Map<Int, Hundredths> {
  cycle = plan.cycle() else return Map()
  remaining = plan.timeline.remaining()
  Map.of(plan.runs(), run => {
    (run.id, cycle - run.span.end - remaining[run.place.program][run.place.index + 1])
  })
}
