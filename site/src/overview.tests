import test_tabs { css, open_tab }
import ./helpers { cycle_and_rate, open_with }
import ./rules/examples
import ./rules/helpers as jobs { job_of, job_with_z, mark, work }

with test_tabs

// By hand, the chain is 1.80 + 2.57 + 1.02 + 5.90 + 7.50 + 3.60 + 4.28 + 4.40 + 3.57 + 1.20
// + 3.75.
test "the first screen times the valve stem, and highlights its chain" {
  tab = open_tab("/")
  expect cycle_and_rate(tab) == ["39.59", "90 parts an hour"]
  expect tab.texts(css(".bar.critical span")).join(", ")
    == "Feed bar, Face, Finish turn, Groove, Thread, Mill flats, Cross drill, Part off, "
      + "Spot, Drill, Pick off"
  expect tab.texts(css("[data-spindle=main] .band"))
    == ["3,600 rpm", "4,800 rpm", "1,500 rpm", "0 rpm", "3,000 rpm"]
  expect tab.texts(css(".mark")) == ["M100", "M110", "M120", "M130", "M140"]
  expect tab.texts(css("[data-axis] .band"))
    == ["moved", "held", "fed", "fed", "held", "moved", "held"]
}

test "the chain is spelled out in order, so that its shortest bars have names too" {
  tab = open_tab("/")
  tab.resize(1280, 800)
  expect tab.texts(css(".chain li")).join(", ")
    == "$1 Feed bar, Face, $2 Spot, Drill, $1 Finish turn, Groove, Thread, Mill flats, "
      + "Cross drill, $3 Pick off, $1 Part off"
  (line, last) = (tab.bounding_box(css(".chain ol")), tab.bounding_box(css(".chain li:last-child")))
  expect last.x + last.width <= line.x + line.width
}

test "bars, marks and clashes are drawn at their times" {
  tab = open_with(job_of([
    [work(1, 2, rpm: 900), mark(7), work(2, 6)],
    [work(3, 4, rpm: 800), mark(7)],
  ]))
  style_of = tab.attribute(css(".bar[data-tip='B: 4.00 to 10.00 s']"), "style") else ""
  expect style_of.contains("left: 40%") and style_of.contains("width: 60%")
  expect (tab.attribute(css(".mark"), "style") else "").contains("left: 40%")
  expect tab.attribute(css(".band.clash"), "data-tip") == "800 ≠ 900 rpm: 0.00 to 2.00 s"
  expect tab.texts(css(".ruler .track span")).last() == "10 s"
}

test "an axis has a band under the spindles', for when it's held, fed or moved, or clashes" {
  tab = open_with(job_with_z([
    [work(1, 2, z: :holds), work(2, 2), work(3, 2, z: :feeds), work(4, 4, z: :moves)],
    [work(5, 3, z: :holds), work(6, 6), work(7, 1, z: :moves)],
  ]))
  expect tab.texts(css(".shared .name")) == ["Main spindle", "Sub spindle", "Z axis"]
  expect tab.texts(css("[data-axis] .band")) == ["held", "fed", "moved", "moved ≠ moved"]
  expect tab.attribute(css("[data-axis] .band:first-child"), "data-tip")
    == "Z held still: 0.00 to 3.00 s"
  expect tab.attribute(css(".band.clash"), "data-tip") == "Z moved and moved: 9.00 to 10.00 s"
}

test "a deadlock has no cycle time and no chain" {
  tab = open_with(examples.crossed_waits())
  expect tab.texts(css(".cycle, .stuck")) == ["Stuck", "Stuck at M100", "Stuck at M110"]
  expect tab.count(css(".bar.critical, .chain li")) == 0
}

test "idle time runs to the end of the cycle, and a mark touches only its partners" {
  tab = open_with(job_of([[work(1, 1)], [mark(7)], [work(2, 4), mark(7)]]))
  first_lane = ".program:nth-child(1)"
  expect tab.bounding_box(css("{first_lane} .idle")).width
    == tab.bounding_box(css("{first_lane} .track")).width
  expect tab.count(css(".mark i")) == 2
  for (dot, lane) in [(1, 2), (2, 3)] {
    box = tab.bounding_box(css(".program:nth-child({lane})"))
    expect box.y < tab.bounding_box(css(".mark i:nth-of-type({dot})")).y < box.y + box.height
  }
}
