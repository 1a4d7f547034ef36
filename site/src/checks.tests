// What the checks say. Tests that press a mending button are in mending.tests.
import test_tabs { css, open_tab }
import ./helpers {
  all_clear, choose, cycle_and_rate, cycle_time, enter, fast_mover, headlines, mistyped_job,
  open_with, readout, said, slow_mover,
}
import ./rules/examples
import ./rules/helpers as jobs { job_of, job_with_z, mark, work }
import ./rules/job { Job }
import ./rules/operation { AxisUse }

with test_tabs

test "a circular wait names its marks, and goes when they're put in order" {
  tab = open_with(examples.crossed_waits())
  expect tab.texts(css(".finding > *")) == [
    "Circular wait at M100 and M110",
    "$1 waits at M100 for $2, which is stuck at M110.",
    "$2 waits at M110 for $1, which is stuck at M100.",
  ]
  expect tab.count(css(".wait.faulty")) == 2 and not tab.is_visible(all_clear)
  enter(tab, "Number of M110 in $2", "5")
  enter(tab, "Number of M100 in $2", "110")
  enter(tab, "Number of M5 in $2", "100")
  expect tab.is_visible(all_clear)
  expect cycle_time(tab) == "11.87"  // That's 2.00 + 5.50 + 1.20 + 3.17.
}

test "a circular wait names a mark once, though two programs stand at it" {
  tab = open_with(job_of([[mark(1), mark(2)], [mark(1), mark(2)], [mark(2), mark(1)]]))
  expect headlines(tab) == ["Circular wait at M1 and M2"]
}

test "a mark that's used once too often, or in one column alone, is reported" {
  tab = open_with(job_of([[mark(1), mark(1)], [mark(1), mark(2)]]))
  expect tab.texts(css(".finding > *")) == [
    "$1 never passes M1",
    "$1 waits at M1 for $2, which ends without coming to it again.",
    "M2 has no partner",
    "Only $2 has it. The times here pass it, but a control may wait there for ever.",
  ]
}

test "a mistyped mark is a fault, so there's a time but no parts an hour" {
  tab = open_with(mistyped_job)
  expect cycle_and_rate(tab) == ["6.00", "but the checks fail"]
  expect tab.texts(css(".is-fault h3")) == ["M100 has no partner", "M101 has no partner"]
  expect tab.count(css(".wait.faulty")) == 2
  enter(tab, "Number of M101 in $2", "100")
  expect cycle_and_rate(tab) == ["9.00", "400 parts an hour"]
  expect tab.is_visible(all_clear) and tab.count(css(".wait.faulty")) == 0
}

test "a prerequisite that holds by luck gets a warning" {
  tab = open_with(job_of([[work(1, 1)], [work(2, 5), work(3, 1, after: [1])]]))
  expect tab.texts(css(".finding:not(.is-fault) p"))
    == ["C ($2) follows A ($1) only by luck of timing."]
}

test "a missing speed and a spindle out of reach are reported" {
  tab = open_tab("/")
  expect tab.is_visible(all_clear)
  tab.type("Spindle for Eject", "Main")
  enter(tab, "Speed of Tap", "")
  expect tab.texts(css(".finding p")) == [
    "Tap ($3) has a length, so it needs a feed and a speed above zero.",
    "Eject ($3) uses a spindle that its program can't get to.",
  ]
}

test "a forgotten length is reported, but a speed needs no length" {
  tab = open_tab("/")
  enter(tab, "Length of Finish turn", "")
  expect cycle_and_rate(tab) == ["32.59", "or more: a cut isn't timed"]
  expect said(tab) == [
    "Cut not timed",
    "Finish turn ($1) has a feed, so it needs a length, or 0 if it cuts nothing.",
  ]
  expect tab.texts(css("#step-4 ~ .time")) == ["?"] and tab.count(css(".suggestion")) == 0
  expect tab.texts(css(".obstacle"))
    == ["A cut needs timing before moves are suggested: Finish turn ($1)."]
  enter(tab, "Length of Finish turn", "28")
  expect cycle_and_rate(tab) == ["39.59", "90 parts an hour"]
  expect tab.is_visible(all_clear)
  expect tab.value("Speed of Pick off") == "3000" and tab.value("Length of Pick off") == ""
}

// B has a feed and a speed, but no length.
const lengthless_job = job_of([[work(1, 5), work(2, 0, feed: 0.1, rpm: 1000)], [work(3, 5)]])

test "a cut with no length is reported once, whatever its speed and extra time" {
  tab = open_with(lengthless_job)
  enter(tab, "Speed of B", each("1000", "", "0"))
  (extra, cycle) = each(("", "5.00"), ("2", "7.00"))
  enter(tab, "Extra time of B", extra)
  expect cycle_and_rate(tab) == [cycle, "or more: a cut isn't timed"]
  expect said(tab)
    == ["Cut not timed", "B ($1) has a feed, so it needs a length, or 0 if it cuts nothing."]
}

test "a cut with no length passes once it's off, or has no feed, or has a length, even of 0" {
  tab = open_with(lengthless_job)
  (entry, cycle, rate) = each(
    (none, "5.00", "720 parts an hour"),
    (some(("Feed of B", "")), "5.00", "720 parts an hour"),
    (some(("Feed of B", "0")), "5.00", "720 parts an hour"),
    (some(("Length of B", "0")), "5.00", "720 parts an hour"),
    (some(("Length of B", "10")), "11.00", "327 parts an hour"),
  )
  if entry is some((field, typed)) {
    enter(tab, field, typed)
  } else {
    choose(tab, "B", "Switch off")
  }

  if each(false, true) { tab.reload() }
  expect cycle_and_rate(tab) == [cycle, rate] and tab.is_visible(all_clear)
  if entry is some((field, typed)) { expect tab.value(field) == typed }
}

test "a live tool needs its spindle held still, which only another live tool can share" {
  tab = open_with(job_of([[work(1, 5, rpm: 3000, drive: :main_live)], [work(2, 4, rpm: 3000)]]))
  expect said(tab) == [
    "Main spindle clash",
    "A ($1) needs it held still while B ($2) needs it at 3,000 rpm, from 0.00 to 4.00 s.",
  ]
  tab.type("Spindle for B", "Main live")
  expect readout(tab) == ["5.00", "720 parts an hour"] and tab.is_visible(all_clear)
}

test "different tools can run from two columns at once, and so can blank ones" {
  (one, other) = each(("T1", "T11"), ("", ""))
  tab = open_with(job_of([[work(1, 5, tool: one)], [work(2, 4, tool: other)]]))
  expect tab.is_visible(all_clear) and cycle_time(tab) == "5.00"
}

// A takes 4 s and B takes 2 s, and each has this use of Z.
fn two_cuts(first: AxisUse?, second: AxisUse?) -> Job {
  job_with_z([
    [work(1, 0, length: 20, feed: 0.1, rpm: 3000, z: first)],
    [work(2, 0, length: 10, feed: 0.1, rpm: 3000, z: second)],
  ])
}

test "two cuts can feed an axis together, or hold it, or one can leave it alone" {
  tab = open_with(each(two_cuts(:feeds, :feeds), two_cuts(:holds, :holds), two_cuts(:moves, none)))
  expect tab.is_visible(all_clear) and cycle_time(tab) == "4.00"
}

test "two uses of an axis clash unless both hold it or both feed it" {
  (job, first, second) = each(
    (two_cuts(:feeds, :holds), "fed at 300 mm/min", "held still"),
    (two_cuts(:feeds, :moves), "fed at 300 mm/min", "moved"),
    (two_cuts(:moves, :moves), "moved", "moved"),
  )
  tab = open_with(job)
  expect cycle_and_rate(tab) == ["4.00", "but the checks fail"]
  expect said(tab)
    == ["Axis clash", "A ($1) needs Z {first} while B ($2) needs Z {second}, from 0.00 to 2.00 s."]
}

test "two feeds are judged by feed × rpm, apart from their spindle" {
  tab = open_with(two_cuts(:feeds, :feeds))
  enter(tab, "Feed of B", "0.05")
  expect said(tab) == [
    "Axis clash",
    "A ($1) needs Z fed at 300 mm/min while B ($2) needs Z fed at 150 mm/min, from 0.00 to 4.00 s.",
  ]
  enter(tab, "Speed of B", "6000")
  expect headlines(tab) == ["Main spindle clash"]
  tab.type("Spindle for B", "None")
  expect tab.is_visible(all_clear)
}

test "a cut with no length keeps its feed rate on an axis" {
  tab = open_with(job_with_z([
    [work(1, 0, length: 20, feed: 0.1, rpm: 3000, z: :feeds)],
    [work(2, 2, feed: 0.1, rpm: 3000, z: :feeds)],
  ]))
  untimed: List<Text> = [
    "Cut not timed",
    "B ($2) has a feed, so it needs a length, or 0 if it cuts nothing.",
  ]
  expect readout(tab) == ["4.00", "or more: a cut isn't timed"] and said(tab) == untimed
  enter(tab, "Feed of B", "0.05")
  expect said(tab)[..2] == [
    "Axis clash",
    "A ($1) needs Z fed at 300 mm/min while B ($2) needs Z fed at 150 mm/min, from 0.00 to 2.00 s.",
  ]
  expect said(tab)[2..] == untimed
}

test "two blank feeds clash" {
  expect said(open_with(job_with_z([[work(1, 5, z: :feeds)], [work(2, 4, z: :feeds)]]))) == [
    "Axis clash",
    "A ($1) needs Z fed at no set rate while B ($2) needs Z fed at no set rate, from 0.00 to 4.00 s.",
  ]
}

test "a speed, a tool and an axis that are left to luck each get a warning" {
  tab = open_with(job_with_z([[slow_mover], [work(4, 6), fast_mover]]))
  expect headlines(tab) == ["Speeds not kept apart", "T1 not kept apart", "Z not kept apart"]
  expect cycle_and_rate(tab) == ["10.00", "360 parts an hour"]
}
