fn mark(number: Int, round: Int = 0) -> Beat { :wait(Meeting { mark: number, round }) }

test "a mark holds its partners until the last arrives, and nobody else" {
  timeline = Timeline([[:work(3), mark(1), :work(4)], [:work(5), mark(1), :work(1)], [:work(2)]])
  expect timeline.times == [[0, 3, 5, 9], [0, 5, 5, 6], [0, 2]]
  expect timeline.cycle() == 9
}

test "a mark in three programs waits for all three" {
  timeline = Timeline([[mark(1)], [:work(2), mark(1)], [:work(7), mark(1)]])
  expect timeline.times == [[0, 7], [0, 2, 7], [0, 7, 7]]
}

test "a mark with no partner is passed at once" {
  expect Timeline([[:work(3), mark(1), :work(4)], [:work(5)]]).cycle() == 7
}

test "crossed marks stop both programs, while a third runs on" {
  timeline = Timeline([[:work(3), mark(1), mark(2)], [mark(2), mark(1)], [:work(8)]])
  expect timeline.times == [[0, 3], [0], [0, 8]]
  expect timeline.cycle() is none
}

test "a mark's second use waits for its partner's second use" {
  twice: Track = [mark(1), :work(1), mark(1, round: 1)]
  expect Timeline([twice, [:work(2), mark(1), :work(4), mark(1, round: 1)]]).times[0]
    == [0, 2, 3, 6]
  expect Timeline([twice, [mark(1)]]).cycle() is none
}

test "programs with nothing in them take no time" { expect Timeline([[], []]).cycle() == 0 }
