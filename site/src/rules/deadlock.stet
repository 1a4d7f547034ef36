// Explains why a timeline didn't run to its end.
import ./job { Place }
import ./timeline { Timeline, Track, is_partner }

// A program that stands at a mark for ever, and the partners that never come.
pub data Hold { key program: Int, mark: Int, missing: List<Int> }

pub fn holds(timeline: Timeline) -> List<Hold> {
  spec count = timeline.tracks.size
  claim every p in 0..count {
    timeline.is_finished(p) or any hold in result { hold.program == p }
  }

  claim every hold in result { is_true_of(timeline, hold) }

  var found = List<Hold>()
  for program in 0..timeline.tracks.size {
    if not timeline.is_finished(program) { found.push(hold_of(timeline, program)) }
  }

  found
}

pub spec fn is_true_of(timeline: Timeline, hold: Hold) -> Bool {
  0 <= hold.program < timeline.tracks.size
    and timeline.current_beat(hold.program) is some(:wait(meeting))
    and meeting.mark == hold.mark
    and every q in 0..timeline.tracks.size {
      hold.missing.has(q) == timeline.is_missing(q, meeting)
    }
}

fn hold_of(timeline: Timeline, program: Int) -> Hold {
  claim result.program == program and is_true_of(timeline, result)

  some(:wait(meeting)) = timeline.current_beat(program) else panic("only a mark holds a program")
  var missing = List<Int>()
  for partner in 0..timeline.tracks.size {
    invariant every q in 0..timeline.tracks.size {
      missing.has(q) == (q < partner and timeline.is_missing(q, meeting))
    }

    if timeline.is_missing(partner, meeting) { missing.push(partner) }
  }

  Hold { program, mark: meeting.mark, missing }
}

// Whether this one both waits for one of the group, and keeps one of the group waiting.
pub fn is_linked(hold: Hold, group: [Hold]) -> Bool {
  group.any(other => hold.missing.has(other.program))
    and group.any(other => other.missing.has(hold.program))
}

// The holds that wait for each other in a circle, without those that are only stuck behind them.
// A hold between two separate circles would be kept too, but that takes five programs.
pub fn circle(holds: [Hold]) -> List<Hold> {
  claim every hold in result { holds.has(hold) and is_linked(hold, result) }
  decreases holds.size

  loose = holds.find_where(hold => not is_linked(hold, holds)) else return holds
  circle(holds[..loose] + holds[loose + 1..])
}

// No circle is missed: any holds that wait for each other are among those reported.
pub proof fn every_circle_is_reported(holds: [Hold], ring: [Hold]) {
  require every hold in ring { holds.has(hold) and is_linked(hold, ring) }
  claim every hold in ring { circle(holds).has(hold) }
  decreases holds.size

  if holds.find_where(hold => not is_linked(hold, holds)) is some(loose) {
    every_circle_is_reported(holds[..loose] + holds[loose + 1..], ring)
  }
}

// Whether `place` is a mark that `other`'s program has, but can't get to without passing `other`.
spec fn waits_behind(tracks: [Track], place: Place, other: Place) -> Bool {
  tracks.get(place.program)?.get(place.index) is some(:wait(meeting))
    and tracks.get(other.program) is some(track)
    and 0 <= other.index < track.size
    and is_partner(track, meeting)
    and not track[..other.index + 1].has(:wait(meeting))
}

// Marks that are typed so that each waits behind another are never passed. So their programs get
// stuck, and aren't given a cycle time.
pub proof fn crossed_marks_are_never_passed(timeline: Timeline, ring: [Place], place: Place) {
  require every one in ring {
    any other in ring { waits_behind(timeline.tracks, one, other) }
  }

  require ring.has(place)
  claim timeline.times[place.program].size <= place.index + 1
  decreases timeline.turns.of[place.program].get(place.index + 1) else 0

  if timeline.times[place.program].size > place.index + 1
      and ring.first_where(other => waits_behind(timeline.tracks, place, other)) is some(other) {
    crossed_marks_are_never_passed(timeline, ring, other)
  }
}
