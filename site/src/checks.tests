import test_tabs { BrowserTab, css, open_tab }
import ./helpers {
  all_clear, choose, columns, cycle_and_rate, cycle_time, enter, headlines, mistyped_job, open_with,
  said,
}
import ./rules/examples
import ./rules/helpers as jobs { job_of, job_with_z, mark, work }
import ./rules/job { Job, Step }
import ./rules/operation { AxisUse }

with test_tabs

test "a circular wait names its marks, and goes when they're put in order" {
  tab = open_with(examples.crossed_waits())
  expect tab.texts(css(".finding > *")) == [
    "Circular wait at M100 and M110",
    "$1 waits at M100 for $2, which is stuck at M110.",
    "$2 waits at M110 for $1, which is stuck at M100.",
  ]
  expect tab.count(css(".wait.faulty")) == 2 and not tab.is_visible(all_clear)
  enter(tab, "Number of M110 in $2", "5")
  enter(tab, "Number of M100 in $2", "110")
  enter(tab, "Number of M5 in $2", "100")
  expect tab.is_visible(all_clear)
  expect cycle_time(tab) == "11.87"  // That's 2.00 + 5.50 + 1.20 + 3.17.
}

test "a circular wait names a mark once, though two programs stand at it" {
  tab = open_with(job_of([[mark(1), mark(2)], [mark(1), mark(2)], [mark(2), mark(1)]]))
  expect headlines(tab) == ["Circular wait at M1 and M2"]
}

test "a clash and a broken prerequisite are each mended with a mark" {
  tab = open_with(examples.spindle_clash())
  expect tab.texts(css(".finding p")) == [
    "Turn ($1) needs it at 6,000 rpm while Ream ($2) needs it at 1,500 rpm, from 3.60 to 7.90 s.",
    "Drill ($2) starts before Face ($1) has finished.",
    "Main spindle: Face ($1) needs it at 6,000 rpm and Ream ($2) needs it at 1,500 rpm. "
      + "They're 2.20 s apart, only by luck of timing.",
  ]
  expect tab.texts(css(".faulty .time")) == ["6.50 s", "3.60 s", "4.60 s"]
  expect cycle_and_rate(tab) == ["11.70", "but the checks fail"]
  tab.click("Make Drill wait")
  tab.click("Make Ream wait")
  expect columns(tab) == "Face M101 Turn M102 M100 Part off | M101 Drill M102 Ream M100"
  expect tab.is_visible(all_clear) and cycle_time(tab) == "16.00"
}

test "a clash isn't mended by making a prerequisite wait for the operation that needs it" {
  tab = open_with(job_of([[work(1, 2, after: [2], rpm: 800)], [work(2, 2, rpm: 900)]]))
  expect headlines(tab) == ["Main spindle clash", "Prerequisite broken"]
  tab.click(css(".finding:first-of-type button"))
  expect columns(tab) == "M100 A | B M100" and tab.is_visible(all_clear)
}

test "mending keeps what was just typed, here or in another tab, and is undone in one step" {
  tab = open_with(examples.spindle_clash())
  enter(open_tab("/"), "Name of Face", "Skim")
  tab.type("Name of Turn", "Rough")
  tab.click("Make Drill wait")
  expect columns(tab) == "Skim M101 Rough M100 Part off | M101 Drill Ream M100"
  tab.click("Undo")
  expect columns(tab) == "Skim Rough M100 Part off | Drill Ream M100"
}

test "a mark that's used once too often, or in one column alone, is reported" {
  tab = open_with(job_of([[mark(1), mark(1)], [mark(1), mark(2)]]))
  expect tab.texts(css(".finding > *")) == [
    "$1 never passes M1",
    "$1 waits at M1 for $2, which ends without coming to it again.",
    "M2 has no partner",
    "Only $2 has it. The times here pass it, but a control may wait there for ever.",
  ]
}

test "a mistyped mark is a fault, so there's a time but no parts an hour" {
  tab = open_with(mistyped_job)
  expect cycle_and_rate(tab) == ["6.00", "but the checks fail"]
  expect tab.texts(css(".is-fault h3")) == ["M100 has no partner", "M101 has no partner"]
  expect tab.count(css(".wait.faulty")) == 2
  enter(tab, "Number of M101 in $2", "100")
  expect cycle_and_rate(tab) == ["9.00", "400 parts an hour"]
  expect tab.is_visible(all_clear) and tab.count(css(".wait.faulty")) == 0
}

test "a prerequisite that holds by luck gets a warning" {
  tab = open_with(job_of([[work(1, 1)], [work(2, 5), work(3, 1, after: [1])]]))
  expect tab.texts(css(".finding:not(.is-fault) p"))
    == ["C ($2) follows A ($1) only by luck of timing."]
}

const a = work(1, 5, rpm: 1000, is_pinned: true)
const b = work(2, 4, rpm: 2000)
const c = work(3, 4, rpm: 2000, is_pinned: true)

fn d(seconds: Int) -> Step { work(4, seconds, rpm: 3000, drive: :sub, is_pinned: true) }

test "two speeds that miss each other by luck get a warning, and a button" {
  tab = open_with(job_of([[a, c], [d(5), b]]))
  expect cycle_and_rate(tab) == ["9.00", "400 parts an hour"]
  expect tab.texts(css(".finding:not(.is-fault) > *")) == [
    "Speeds not kept apart",
    "Main spindle: A ($1) needs it at 1,000 rpm and B ($2) needs it at 2,000 rpm. "
      + "They're 0.00 s apart, only by luck of timing.",
    "Make B wait",
  ]
  tab.click("Make B wait")
  expect columns(tab) == "A M100 C | D M100 B"
  expect tab.is_visible(all_clear) and cycle_time(tab) == "9.00"
}

test "only the closest such pair in two columns is shown, with how many more there are" {
  tab = open_with(job_of([[a], [d(6), b, work(5, 1, rpm: 3000)]]))
  expect tab.texts(css(".cycle, .finding p")) == [
    "11.00",
    "Main spindle: A ($1) needs it at 1,000 rpm and B ($2) needs it at 2,000 rpm. "
      + "They're 1.00 s apart, only by luck of timing.",
    "$1 and $2 have 1 more pair like this.",
  ]
  tab.click("Make B wait")
  expect tab.is_visible(all_clear) and cycle_time(tab) == "11.00"
}

test "its button makes the earlier operation wait, if the prerequisites need that" {
  tab = open_with(job_of([[work(1, 5, after: [2], rpm: 1000)], [d(6), b]]))
  expect headlines(tab) == ["Prerequisite broken", "Speeds not kept apart"]
  tab.click(css(".finding:last-of-type button"))
  expect columns(tab) == "M100 A | D B M100" and tab.is_visible(all_clear)
}

test "a missing speed and a spindle out of reach are reported" {
  tab = open_tab("/")
  expect tab.is_visible(all_clear)
  tab.type("Spindle for Eject", "Main")
  enter(tab, "Speed of Tap", "")
  expect tab.texts(css(".finding p")) == [
    "Tap ($3) has a length, so it needs a feed and a speed above zero.",
    "Eject ($3) uses a spindle that its program can't get to.",
  ]
}

test "a forgotten length is reported, but a speed needs no length" {
  tab = open_tab("/")
  enter(tab, "Length of Finish turn", "")
  expect cycle_and_rate(tab) == ["32.59", "or more: a cut isn't timed"]
  expect said(tab) == [
    "Cut not timed",
    "Finish turn ($1) has a feed, so it needs a length, or 0 if it cuts nothing.",
  ]
  expect tab.texts(css("#step-4 ~ .time")) == ["?"] and tab.count(css(".suggestion")) == 0
  expect tab.texts(css(".obstacle"))
    == ["A cut needs timing before moves are suggested: Finish turn ($1)."]
  enter(tab, "Length of Finish turn", "28")
  expect cycle_and_rate(tab) == ["39.59", "90 parts an hour"]
  expect tab.is_visible(all_clear)
  expect tab.value("Speed of Pick off") == "3000" and tab.value("Length of Pick off") == ""
}

// B has a feed and a speed, but no length.
const lengthless_job = job_of([[work(1, 5), work(2, 0, feed: 0.1, rpm: 1000)], [work(3, 5)]])

test "a cut with no length is reported once, whatever its speed and extra time" {
  tab = open_with(lengthless_job)
  enter(tab, "Speed of B", each("1000", "", "0"))
  (extra, cycle) = each(("", "5.00"), ("2", "7.00"))
  enter(tab, "Extra time of B", extra)
  expect cycle_and_rate(tab) == [cycle, "or more: a cut isn't timed"]
  expect said(tab)
    == ["Cut not timed", "B ($1) has a feed, so it needs a length, or 0 if it cuts nothing."]
}

test "it passes once it's off, or has no feed, or has a length, even of 0" {
  tab = open_with(lengthless_job)
  (entry, cycle, rate) = each(
    (none, "5.00", "720 parts an hour"),
    (some(("Feed of B", "")), "5.00", "720 parts an hour"),
    (some(("Feed of B", "0")), "5.00", "720 parts an hour"),
    (some(("Length of B", "0")), "5.00", "720 parts an hour"),
    (some(("Length of B", "10")), "11.00", "327 parts an hour"),
  )
  if entry is some((field, typed)) {
    enter(tab, field, typed)
  } else {
    choose(tab, "B", "Switch off")
  }

  if each(false, true) { tab.reload() }
  expect cycle_and_rate(tab) == [cycle, rate] and tab.is_visible(all_clear)
  if entry is some((field, typed)) { expect tab.value(field) == typed }
}

test "one tool can't run from two columns at once" {
  tab = open_with(job_of([[work(1, 5, tool: "T1")], [work(2, 4, tool: "t1")]]))
  expect cycle_and_rate(tab) == ["5.00", "but the checks fail"]
  expect tab.texts(css(".finding > *"))
    == ["Tool clash", "A ($1) needs T1 while B ($2) needs t1, from 0.00 to 4.00 s.", "Make B wait"]
  tab.click("Make B wait")
  expect columns(tab) == "A M100 | M100 B" and tab.is_visible(all_clear)
  expect cycle_and_rate(tab) == ["9.00", "400 parts an hour"]
}

test "different tools can, and so can blank ones" {
  (one, other) = each(("T1", "T11"), ("", ""))
  tab = open_with(job_of([[work(1, 5, tool: one)], [work(2, 4, tool: other)]]))
  expect tab.is_visible(all_clear) and cycle_time(tab) == "5.00"
}

test "a tool that's only free by luck gets a warning, and a button" {
  tab = open_with(job_of([[work(1, 5, tool: "T1")], [work(4, 6), work(2, 4, tool: "T1")]]))
  expect cycle_and_rate(tab) == ["10.00", "360 parts an hour"]
  expect tab.texts(css(".finding:not(.is-fault) > *")) == [
    "T1 not kept apart",
    "A ($1) needs T1 and B ($2) needs T1. They're 1.00 s apart, only by luck of timing.",
    "Make B wait",
  ]
  tab.click("Make B wait")
  expect columns(tab) == "A M100 | D M100 B" and tab.is_visible(all_clear)
}

// A takes 4 s and B takes 2 s, and each has this use of Z.
fn two_cuts(first: AxisUse?, second: AxisUse?) -> Job {
  job_with_z([
    [work(1, 0, length: 20, feed: 0.1, rpm: 3000, z: first)],
    [work(2, 0, length: 10, feed: 0.1, rpm: 3000, z: second)],
  ])
}

test "two cuts can feed an axis together, or hold it, or one can leave it alone" {
  tab = open_with(each(two_cuts(:feeds, :feeds), two_cuts(:holds, :holds), two_cuts(:moves, none)))
  expect tab.is_visible(all_clear) and cycle_time(tab) == "4.00"
}

test "any other two uses of it clash" {
  (job, first, second) = each(
    (two_cuts(:feeds, :holds), "fed at 300 mm/min", "held still"),
    (two_cuts(:feeds, :moves), "fed at 300 mm/min", "moved"),
    (two_cuts(:moves, :moves), "moved", "moved"),
  )
  tab = open_with(job)
  expect cycle_and_rate(tab) == ["4.00", "but the checks fail"]
  expect said(tab)
    == ["Axis clash", "A ($1) needs Z {first} while B ($2) needs Z {second}, from 0.00 to 2.00 s."]
}

test "two feeds are judged by feed × rpm, apart from their spindle" {
  tab = open_with(two_cuts(:feeds, :feeds))
  enter(tab, "Feed of B", "0.05")
  expect said(tab) == [
    "Axis clash",
    "A ($1) needs Z fed at 300 mm/min while B ($2) needs Z fed at 150 mm/min, from 0.00 to 4.00 s.",
  ]
  enter(tab, "Speed of B", "6000")
  expect headlines(tab) == ["Main spindle clash"]
  tab.type("Spindle for B", "None")
  expect tab.is_visible(all_clear)
}

test "two blank feeds clash" {
  expect said(open_with(job_with_z([[work(1, 5, z: :feeds)], [work(2, 4, z: :feeds)]]))) == [
    "Axis clash",
    "A ($1) needs Z fed at no set rate while B ($2) needs Z fed at no set rate, from 0.00 to 4.00 s.",
  ]
}

test "an axis that's only free by luck gets one warning, and a button" {
  (held, held_again) = (work(2, 4, z: :holds), work(5, 1, z: :holds))
  tab = open_with(job_with_z([[work(1, 5, z: :moves)], [work(4, 6), held, held_again]]))
  expect cycle_and_rate(tab) == ["11.00", "327 parts an hour"]
  expect said(tab) == [
    "Z not kept apart",
    "A ($1) needs Z moved and B ($2) needs Z held still. They're 1.00 s apart, only by luck of timing.",
    "$1 and $2 have 1 more pair like this.",
  ]
  tab.click("Make B wait")
  expect columns(tab) == "A M100 | D M100 B E"
  expect tab.is_visible(all_clear) and cycle_time(tab) == "11.00"
}

const slow_mover = work(1, 5, rpm: 1000, tool: "T1", z: :moves)
const fast_mover = work(2, 4, rpm: 2000, tool: "T1", z: :moves)

test "a speed, a tool and an axis each get a fault, and any one button clears them all" {
  tab = open_with(job_with_z([[slow_mover], [fast_mover]]))
  expect tab.texts(css(".is-fault h3")) == ["Main spindle clash", "Tool clash", "Axis clash"]
  tab.click(css(".finding:nth-of-type({each(1, 2, 3)}) button"))
  expect tab.is_visible(all_clear) and cycle_time(tab) == "9.00"
}

test "and they each get a warning" {
  tab = open_with(job_with_z([[slow_mover], [work(4, 6), fast_mover]]))
  expect headlines(tab) == ["Speeds not kept apart", "T1 not kept apart", "Z not kept apart"]
  expect cycle_and_rate(tab) == ["10.00", "360 parts an hour"]
}
