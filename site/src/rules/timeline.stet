// Runs several programs side by side. This knows nothing of lathes but durations and wait marks.
import ./operation { Hundredths }

// A mark may be used more than once. Its first use in one program meets its first use in each of
// the others, and so on, and `round` counts those from 0.
pub data Meeting { mark: Int, round: Int = 0 }

pub type Beat = work(Hundredths) | wait(Meeting)

// A track is what a program does, in its typed order.
pub type Track = List<Beat>

// `times[p][i]` is when program p reaches its beat i, which is also when it leaves the beat before.
// A program that finishes has one more time than it has beats, and one that's stuck has fewer.
pub type Timeline {
  pub readonly tracks: List<Track>,
  pub readonly times: List<List<Hundredths>>,
  pub readonly turns: ProofOnly<Turns>,
}
  claim @times.size == @tracks.size
  claim every p in 0..@times.size {
    1 <= @times[p].size <= @tracks[p].size + 1 and @times[p][0] == 0
  }
  // Every beat that's been left was left when the rules say.
  claim every p in 0..@times.size {
    every i in 0..@times[p].size - 1 {
      may_leave(@tracks, @times, @tracks[p][i], @times[p][i], @times[p][i + 1])
    }
  }
  // Times alone would let programs that wait for each other all leave at the same moment. So the
  // partners also arrive in an earlier turn than the one in which a mark is left.
  claim @turns.of.size == @times.size
  claim every p in 0..@times.size {
    @turns.of[p].size == @times[p].size
      and (every j in 0..@times[p].size { 0 <= @turns.of[p][j] <= @turns.last })
      and every j in 0..@times[p].size {
        every i in 0..j { @turns.of[p][i] < @turns.of[p][j] }
      }
  }
  claim every p in 0..@times.size {
    every i in 0..@times[p].size - 1 {
      if @tracks[p][i] is :wait(meeting) {
        have_arrived(@tracks, @turns.of, meeting, @turns.of[p][i + 1])
      }
    }
  }

// This numbers the entries of `times` in the order that they happen, even where times tie.
pub spec data Turns { of: List<List<Int>>, last: Int }

spec fn have_arrived(tracks: [Track], turns: [List<Int>], meeting: Meeting, turn: Int) -> Bool {
  every q in 0..tracks.size {
    if tracks[q].find(:wait(meeting)) is some(j) { j < turns[q].size and turns[q][j] < turn }
  }
}

spec fn Turns.taken_by(self, program: Int) -> Turns {
  Turns {
    of: range_list(0, @of.size).map(p => if p == program { @of[p] + [@last + 1] } else { @of[p] }),
    last: @last + 1,
  }
}

// Work ends after its duration. A wait ends once all its partners have arrived, and no later.
spec fn may_leave(tracks: [Track], times: [List<Int>], beat: Beat, start: Int, end: Int) -> Bool {
  match beat {
    :work(duration) => end == start + duration
    :wait(meeting) => {
      (every q in 0..tracks.size {
        if is_partner(tracks[q], meeting) {
          arrival(tracks[q], times[q], meeting) is some(time) and time <= end
        }
      }) and any q in 0..tracks.size { arrival(tracks[q], times[q], meeting) == end }
    }
  }
}

// A mark's partners are all the programs that have it anywhere.
pub fn is_partner(track: [Beat], meeting: Meeting) -> Bool {
  track.any(beat => beat is :wait(other) and other.mark == meeting.mark)
}

// When a program gets to a meeting, or none if it hasn't.
pub fn arrival(track: [Beat], times: [Hundredths], meeting: Meeting) -> Hundredths? {
  times.get(try track.find(:wait(meeting)))
}

pub fn Timeline.new(take tracks: List<Track>) -> Timeline {
  claim result.tracks == old tracks

  // A program only stops short at a mark that one of its partners never gets to.
  claim every p in 0..result.tracks.size { result.is_finished(p) or result.is_held(p) }

  times: List<List<Hundredths>> = List.filled(tracks.size, [0])
  var timeline = Timeline { tracks, times, turns: proof_only(Turns { of: times, last: 0 }) }
  while timeline.next_departure() is some((program, time)) {
    timeline.times[program].push(time)
    timeline.turns = proof_only(timeline.turns.taken_by(program))
  }

  timeline
}

pub fn Timeline.is_finished(self, program: Int) -> Bool {
  claim result == (@times[program].size == @tracks[program].size + 1)

  @times[program].size > @tracks[program].size
}

// The beat that a program has reached and not left.
pub fn Timeline.current_beat(self, program: Int) -> Beat? {
  @tracks[program].get(@times[program].size - 1)
}

pub fn Timeline.is_missing(self, program: Int, meeting: Meeting) -> Bool {
  is_partner(@tracks[program], meeting)
    and arrival(@tracks[program], @times[program], meeting) is none
}

// The time at which the last program finishes or gets stuck.
pub fn Timeline.end(self) -> Hundredths {
  claim every times in @times { times[times.size - 1] <= result }

  @times.map(times => times[times.size - 1]).max() else 0
}

// The time for one part. It's none if any program is stuck.
pub fn Timeline.cycle(self) -> Hundredths? {
  claim (result is not none) == every p in 0..@tracks.size { @is_finished(p) }
  claim result is none or result == @end()

  for program in 0..@tracks.size {
    if not @is_finished(program) { return none }
  }

  @end()
}

// Like `times`, but gives the least time from each point to the end of the cycle, which is found by
// running the programs backward. It only makes sense if there is a cycle.
pub fn Timeline.remaining(self) -> List<List<Hundredths>> {
  Timeline(@tracks.map(track => track.reversed())).times.map(times => times.reversed())
}

pub spec fn Timeline.is_held(self, program: Int) -> Bool {
  @current_beat(program) is some(:wait(meeting))
    and any q in 0..@tracks.size { @is_missing(q, meeting) }
}

// Finds a program that can leave its current beat, and the time at which it does.
fn Timeline.next_departure(self) -> (Int, Hundredths)? {
  claim match result {
    some((p, time)) => {
      i = @times[p].size - 1
      0 <= p < @tracks.size
        and i < @tracks[p].size
        and may_leave(@tracks, @times, @tracks[p][i], @times[p][i], time)
    }
    none => every p in 0..@tracks.size { @is_finished(p) or @is_held(p) }
  }

  for program, times in @times {
    match @current_beat(program) else continue {
      :work(duration) => return (program, times[times.size - 1] + duration)
      :wait(meeting) => if @last_arrival(meeting) is some(time) { return (program, time) }
    }
  }

  none
}

// It's none while any partner is missing.
fn Timeline.last_arrival(self, meeting: Meeting) -> Hundredths? {
  claim match result {
    some(time) => may_leave(@tracks, @times, :wait(meeting), 0, time)
    none => (any q in 0..@tracks.size { @is_missing(q, meeting) })
      or every track in @tracks { not is_partner(track, meeting) }
  }

  var latest: Hundredths? = none
  for program, track in @tracks {
    invariant every q in 0..program {
      if is_partner(@tracks[q], meeting) {
        arrival(@tracks[q], @times[q], meeting) is some(came)
          and latest is some(last)
          and came <= last
      }
    }

    invariant latest is none
      or any q in 0..program { arrival(@tracks[q], @times[q], meeting) == latest }

    if not is_partner(track, meeting) { continue }
    time = try arrival(track, @times[program], meeting)
    latest = max(time, latest else time)
  }

  latest
}
