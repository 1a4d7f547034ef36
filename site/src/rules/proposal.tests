import ./helpers { job_of, off, work }
import ./job { Mark, Step }

fn wait(id: Int, number: Mark) -> Step { Step { id, action: :wait(number) } }

const a = work(1, 2)
const b = work(2, 4, after: [1], rpm: 900)
const c = work(3, 5, rpm: 900)
const slow = work(4, 3)

// These are the setter's marks, and a pair that a move adds.
const own = [wait(11, 7), wait(12, 7)]
const added = [wait(13, 100), wait(14, 100)]

const original = job_of([[a, b, c, own[0]], [slow, own[1]]])

// Whether these columns are accepted as a move of B.
fn accepts(columns: List<List<Step>>, before: Job = original) -> Bool {
  Proposal.checked(Plan(before), Place { program: 0, index: 1 }, Plan(job_of(columns))) is not none
}

const sound: List<List<Step>> = [[a, added[0], c, own[0]], [slow, added[1], b, own[1]]]

test "a sound move is accepted" { expect accepts(sound) }

test "a move is refused if it drops, reorders or reuses the setter's marks" {
  expect not accepts([[a, added[0], c], [slow, added[1], b]])
  expect not accepts([[a, added[0], own[0], c], [slow, added[1], b, own[1]]])
  expect not accepts([[a, wait(13, 7), c, own[0]], [slow, wait(14, 7), b, own[1]]])
}

test "a move is refused if it alters or copies the operation, or disturbs another" {
  expect not accepts([[a, c, own[0]], [slow, work(2, 4, rpm: 900), own[1]]])
  quicker = work(2, 1, after: [1], rpm: 900)
  expect not accepts([[a, added[0], c, own[0]], [slow, added[1], quicker, own[1]]])
  expect not accepts([[a, added[0], c, own[0]], [slow, added[1], b, b, own[1]]])
  expect not accepts([[c, a, added[0], own[0]], [slow, added[1], b, own[1]]])
}

test "a move is refused if a prerequisite is broken, or holds only by luck" {
  expect not accepts([[a, c, own[0]], [b, slow, own[1]]])
  expect not accepts([[a, c, own[0]], [slow, b, own[1]]])
}

test "a move is refused if it leaves two speeds to luck, but may change their order" {
  (first, last) = (work(1, 2, rpm: 800), work(2, 4, rpm: 900))
  before = job_of([[first, last], [slow]])
  expect not accepts([[first], [slow, last]], before: before)
  expect accepts([[first, added[0]], [slow, added[1], last]], before: before)
  expect accepts([[added[0], first], [last, added[1], slow]], before: before)
}

test "a move is refused if it makes a tool clash, or leaves the tool to luck" {
  (first, last) = (work(1, 2, tool: "T1"), work(2, 4, tool: "t1"))
  before = job_of([[first, last], [slow]])
  expect not accepts([[first], [last, slow]], before: before)
  expect not accepts([[first], [slow, last]], before: before)
  expect accepts([[first, added[0]], [slow, added[1], last]], before: before)
}

test "a move is refused if it gets stuck, stays in its column or changes a program's reach" {
  expect not accepts([[a, c, own[0], added[0]], [slow, added[1], b, own[1]]])
  expect not accepts([[a, c, b, own[0]], [slow, own[1]]])
  var narrowed = copy original
  narrowed.programs[1].reach = :sub
  expect not accepts(sound, before: narrowed)
}

test "a move is refused if its operation is off, or if it ignores a prerequisite that's off" {
  before = job_of([[a, off(b)], [slow]])
  expect not accepts([[a, added[0]], [slow, added[1], off(b)]], before: before)
  skipping_a = job_of([[off(a), b], [slow]])
  expect not accepts([[off(a)], [slow, b]], before: skipping_a)
  expect accepts([[off(a), added[0]], [slow, added[1], b]], before: skipping_a)
}
