// Two operations that conflict over something. They're a clash if they run at the same time, and a
// near miss if only luck keeps them from it.
import ./conflicts { Resource }
import ./plan { Run, Span }

// `first` starts no later than `second`.
pub data Pair { over: Resource, first: Run, second: Run }

// This is what's in dispute, and the ids of the two operations, with the lower first.
pub type PairId = (Resource, Int, Int)

// A pair has the same id in another plan, whichever of its operations starts first there.
pub fn Pair.id(self) -> PairId {
  claim result == (@over, @first.id, @second.id) or result == (@over, @second.id, @first.id)

  (@over, min(@first.id, @second.id), max(@first.id, @second.id))
}

// The two programs, with the leftmost first.
pub fn Pair.programs(self) -> (Int, Int) {
  (one, other) = (@first.place.program, @second.place.program)
  (min(one, other), max(one, other))
}

// When the two of a clash are both running.
pub fn Pair.shared_time(self) -> Span {
  claim result.end - result.start == overlap(self)

  start = max(@first.span.start, @second.span.start)
  Span { start, end: start + @first.span.shared_with(@second.span) }
}

// The time between the two of a near miss. One that takes no time can fall inside the other, and
// then there's none.
pub fn Pair.gap(self) -> Span {
  Span { start: min(@first.span.end, @second.span.start), end: @second.span.start }
}

// Whether this is the same clash as one in another plan, and lasts no longer.
pub fn Pair.is_no_worse_than(self, other: Pair) -> Bool {
  claim result == (@id() == other.id() and overlap(self) <= overlap(other))

  @id() == other.id() and @shared_time().length() <= other.shared_time().length()
}

// Whether one warning covers both near misses.
pub fn Pair.is_grouped_with(self, other: Pair) -> Bool {
  @over.is_judged_with(other.over) and @programs() == other.programs()
}

// How long both operations are running, whichever starts first.
pub spec fn overlap(pair: Pair) -> Int {
  (a, b) = (pair.first.span, pair.second.span)
  min(a.end, b.end) - max(a.start, b.start)
}
