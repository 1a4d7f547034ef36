// The faults and warnings that a wait mark can mend, and the buttons that add one.
import json
import random
import test_tabs { BrowserTab, css, open_tab }
import ./helpers {
  all_clear, columns, cycle_and_rate, cycle_time, enter, fast_mover, headlines, open_with, readout,
  said, saved_job, slow_mover,
}
import ./rules/editing
import ./rules/examples
import ./rules/findings { findings }
import ./rules/helpers as jobs {
  conflicts_between, crowded_job, equipped, job_of, job_with_z, mark, waits_for, work,
}
import ./rules/job { Job, Step }
import ./rules/mending { enforce, remedy }
import ./rules/operation { Rpm, Seconds }
import ./rules/plan { Plan }
import ./rules/prerequisites { Link }

with test_tabs

test "a clash and a broken prerequisite are each mended with a mark" {
  tab = open_with(examples.spindle_clash())
  expect tab.texts(css(".finding p")) == [
    "Turn ($1) needs it at 6,000 rpm while Ream ($2) needs it at 1,500 rpm, from 3.60 to 7.90 s.",
    "Drill ($2) starts before Face ($1) has finished.",
    "Main spindle: Face ($1) needs it at 6,000 rpm and Ream ($2) needs it at 1,500 rpm. "
      + "They're 2.20 s apart, only by luck of timing.",
  ]
  expect tab.texts(css(".faulty .time")) == ["6.50 s", "3.60 s", "4.60 s"]
  expect cycle_and_rate(tab) == ["11.70", "but the checks fail"]
  tab.click("Make Drill wait")
  tab.click("Make Ream wait")
  expect columns(tab) == "Face M101 Turn M102 M100 Part off | M101 Drill M102 Ream M100"
  expect tab.is_visible(all_clear) and cycle_time(tab) == "16.00"
}

test "two operations on both spindles clash over each, and one mark mends both" {
  tab = open_with(job_of([
    [work(1, 5, rpm: 1000, drive: :both)],
    [work(2, 4, rpm: 2000, drive: :both)],
  ]))
  sentence = "A ($1) needs it at 1,000 rpm while B ($2) needs it at 2,000 rpm, from 0.00 to 4.00 s."
  expect said(tab) == ["Main spindle clash", sentence, "Sub spindle clash", sentence]
  tab.click(css(".finding:last-of-type button"))
  expect columns(tab) == "A M100 | M100 B" and tab.is_visible(all_clear)
  expect readout(tab) == ["9.00", "400 parts an hour"]
}

test "a clash isn't mended by making a prerequisite wait for the operation that needs it" {
  tab = open_with(job_of([[work(1, 2, after: [2], rpm: 800)], [work(2, 2, rpm: 900)]]))
  expect headlines(tab) == ["Main spindle clash", "Prerequisite broken"]
  tab.click(css(".finding:first-of-type button"))
  expect columns(tab) == "M100 A | B M100" and tab.is_visible(all_clear)
}

// These are the operations of the tests on speeds that miss each other.
const a = work(1, 5, rpm: 1000, is_pinned: true)
const b = work(2, 4, rpm: 2000)
const c = work(3, 4, rpm: 2000, is_pinned: true)

fn d(seconds: Int) -> Step { work(4, seconds, rpm: 3000, drive: :sub, is_pinned: true) }

test "two speeds that miss each other by luck get a warning, and a button" {
  tab = open_with(job_of([[a, c], [d(5), b]]))
  expect cycle_and_rate(tab) == ["9.00", "400 parts an hour"]
  expect tab.texts(css(".finding:not(.is-fault) > *")) == [
    "Speeds not kept apart",
    "Main spindle: A ($1) needs it at 1,000 rpm and B ($2) needs it at 2,000 rpm. "
      + "They're 0.00 s apart, only by luck of timing.",
    "Make B wait",
  ]
  tab.click("Make B wait")
  expect columns(tab) == "A M100 C | D M100 B"
  expect tab.is_visible(all_clear) and cycle_time(tab) == "9.00"
}

test "two columns get one warning for their closest lucky pair, with a count of the rest" {
  tab = open_with(job_of([[a], [d(6), b, work(5, 1, rpm: 3000)]]))
  expect tab.texts(css(".cycle, .finding p")) == [
    "11.00",
    "Main spindle: A ($1) needs it at 1,000 rpm and B ($2) needs it at 2,000 rpm. "
      + "They're 1.00 s apart, only by luck of timing.",
    "$1 and $2 have 1 more pair like this.",
  ]
  tab.click("Make B wait")
  expect tab.is_visible(all_clear) and cycle_time(tab) == "11.00"
}

test "a warning's button makes the earlier operation wait, if the prerequisites need that" {
  tab = open_with(job_of([[work(1, 5, after: [2], rpm: 1000)], [d(6), b]]))
  expect headlines(tab) == ["Prerequisite broken", "Speeds not kept apart"]
  tab.click(css(".finding:last-of-type button"))
  expect columns(tab) == "M100 A | D B M100" and tab.is_visible(all_clear)
}

test "one tool can't run from two columns at once" {
  tab = open_with(job_of([[work(1, 5, tool: "T1")], [work(2, 4, tool: "t1")]]))
  expect cycle_and_rate(tab) == ["5.00", "but the checks fail"]
  expect tab.texts(css(".finding > *"))
    == ["Tool clash", "A ($1) needs T1 while B ($2) needs t1, from 0.00 to 4.00 s.", "Make B wait"]
  tab.click("Make B wait")
  expect columns(tab) == "A M100 | M100 B" and tab.is_visible(all_clear)
  expect cycle_and_rate(tab) == ["9.00", "400 parts an hour"]
}

test "a tool that's only free by luck gets a warning, and a button" {
  tab = open_with(job_of([[work(1, 5, tool: "T1")], [work(4, 6), work(2, 4, tool: "T1")]]))
  expect cycle_and_rate(tab) == ["10.00", "360 parts an hour"]
  expect tab.texts(css(".finding:not(.is-fault) > *")) == [
    "T1 not kept apart",
    "A ($1) needs T1 and B ($2) needs T1. They're 1.00 s apart, only by luck of timing.",
    "Make B wait",
  ]
  tab.click("Make B wait")
  expect columns(tab) == "A M100 | D M100 B" and tab.is_visible(all_clear)
}

test "a tool in three columns gets a warning for each two, closest first, and a mark mends one" {
  cuts = [1, 2, 3].map(id => work(id, 2, tool: "T1"))
  tab = open_with(job_of([[cuts[0]], [work(4, 3), cuts[1]], [work(5, 7), cuts[2]]]))
  warnings: List<Text> = [
    "T1 not kept apart",
    "A ($1) needs T1 and B ($2) needs T1. They're 1.00 s apart, only by luck of timing.",
    "T1 not kept apart",
    "B ($2) needs T1 and C ($3) needs T1. They're 2.00 s apart, only by luck of timing.",
    "T1 not kept apart",
    "A ($1) needs T1 and C ($3) needs T1. They're 5.00 s apart, only by luck of timing.",
  ]
  expect readout(tab) == ["9.00", "400 parts an hour"] and said(tab) == warnings
  tab.click("Make B wait")
  expect columns(tab) == "A M100 | D M100 B | E C"
  expect cycle_time(tab) == "9.00" and said(tab) == warnings[2..]
}

test "an axis that's only free by luck gets one warning, and a button" {
  (held, held_again) = (work(2, 4, z: :holds), work(5, 1, z: :holds))
  tab = open_with(job_with_z([[work(1, 5, z: :moves)], [work(4, 6), held, held_again]]))
  expect cycle_and_rate(tab) == ["11.00", "327 parts an hour"]
  expect said(tab) == [
    "Z not kept apart",
    "A ($1) needs Z moved and B ($2) needs Z held still. They're 1.00 s apart, only by luck of timing.",
    "$1 and $2 have 1 more pair like this.",
  ]
  tab.click("Make B wait")
  expect columns(tab) == "A M100 | D M100 B E"
  expect tab.is_visible(all_clear) and cycle_time(tab) == "11.00"
}

test "a speed, a tool and an axis each get a fault, and any one button clears them all" {
  tab = open_with(job_with_z([[slow_mover], [fast_mover]]))
  expect tab.texts(css(".is-fault h3")) == ["Main spindle clash", "Tool clash", "Axis clash"]
  tab.click(css(".finding:nth-of-type({each(1, 2, 3)}) button"))
  expect tab.is_visible(all_clear) and cycle_time(tab) == "9.00"
}

// Pressing a mending button saves what was being typed, which may change the checks under it.
test "mending keeps what was just typed, here or in another tab, and is undone in one step" {
  tab = open_with(examples.spindle_clash())
  enter(open_tab("/"), "Name of Face", "Skim")
  tab.type("Name of Turn", "Rough")
  tab.click("Make Drill wait")
  expect columns(tab) == "Skim M101 Rough M100 Part off | M101 Drill Ream M100"
  tab.click("Undo")
  expect columns(tab) == "Skim Rough M100 Part off | Drill Ream M100"
}

fn three_cuts(first_id: Int, rpm: Rpm) -> List<Step> {
  cuts = [0, 1, 2].map(n => work(first_id + n, 5, rpm: rpm))
  [cuts[0], mark(100), cuts[1], mark(101), cuts[2]]
}

// A, B and C clash with D, E and F, one pair at a time.
fn three_clashes() -> Job { job_of([three_cuts(1, 1000), three_cuts(4, 2000)]) }

fn press(tab: BrowserTab, button: Str, is_by_finger: Bool) {
  if is_by_finger { tab.tap(button) } else { tab.click(button) }
}

fn offered(tab: BrowserTab) -> List<Text> { tab.texts(css(".finding button")) }

test "a button mends the pair that it named, though an entry has put another in its place" {
  is_by_finger = each(false, true)
  tab = open_with(three_clashes(), has_touch_screen: is_by_finger)
  tab.type("Speed of D", "1000")
  press(tab, "Make E wait", is_by_finger)
  expect columns(tab) == "A M100 B M102 M101 C | D M100 M102 E M101 F"
  expect tab.value("Speed of D") == "1000" and cycle_time(tab) == "20.00"
  expect offered(tab) == ["Make F wait"]
  tab.click("Undo")
  expect tab.value("Speed of D") == "1000" and offered(tab) == ["Make E wait", "Make F wait"]
}

test "a mending button adds no mark if what was being typed has cured its pair" {
  is_by_finger = each(false, true)
  tab = open_with(three_clashes(), has_touch_screen: is_by_finger)
  tab.type("Speed of E", "1000")
  press(tab, "Make E wait", is_by_finger)
  expect columns(tab) == "A M100 B M101 C | D M100 E M101 F"
  expect cycle_time(tab) == "15.00" and offered(tab) == ["Make D wait", "Make F wait"]
}

// A plain model of whether a pair is still to be mended, in a job with nothing off.
fn needs_a_mark(job: Job, link: Link) -> Bool {
  (some(earlier), some(later)) =
    (job.operation(link.earlier), job.operation(link.later)) else panic("an entry deletes nothing")
  if waits_for(job, link.later, link.earlier) { return false }
  later.after.has(link.earlier)
    or not (conflicts_between(earlier, later).is_empty()
      or waits_for(job, link.earlier, link.later))
}

fn offers(job: Job) -> List<Link?> {
  plan = Plan(job)
  findings(plan).map(finding => remedy(plan, finding))
}

// The page has `job`, and typing in `field` makes it `entered`. The button is that of a finding.
data Press { job: Job, field: Text, typed: Text, entered: Job, index: Int, named: Link }

// It's none unless the entry leaves a button in that place that offers something else.
fn shifting_press(seed: u32) -> Press? {
  var rng = random.new(seed)
  job = if seed % 2 == 0 { crowded_job(seed) } else { equipped(crowded_job(seed), seed) }
  (before, runs) = (offers(job), Plan(job).runs())
  if before.is_empty() { return none }
  (index, run) = (rng.below(before.size), runs[rng.below(runs.size)])
  (is_speed, amount) = (rng.below(2) == 0, rng.below(4))
  var entered = copy job
  editing.change_operation(edit entered, run.id, it => {
    if is_speed { it.rpm = Rpm(amount * 1000) } else { it.extra = Seconds.units(amount * 300) }
  })

  named = try before[index]
  if (try try offers(entered).get(index)) == named { return none }
  field = "{if is_speed { "Speed" } else { "Extra time" }} of {run.operation.title()}"
  typed = "{amount * if is_speed { 1000 } else { 3 }}"
  Press { job, field, typed, entered, index, named }
}

test "however an entry changes the checks, a button mends the pair that it named, or nothing" {
  set_time_limit(4m)
  tab = open_with(three_clashes())
  var marked = 0, cured = 0
  for seed in 0..400 {
    Press { job, field, typed, entered, index, named } = shifting_press(u32(seed)) else continue
    tab.store(:local, "job", json.encode(job))
    tab.type(field, typed)
    button = css(".finding:nth-of-type({index + 1}) button")
    tab.hover(button)
    top = tab.bounding_box(button).y
    tab.pointer_down()
    has_moved = tab.bounding_box(button).y != top
    tab.pointer_up()

    var mended = copy entered
    if not needs_a_mark(entered, named) {
      cured += 1
    } else if enforce(Plan(entered), named) is some(plan) {
      mended = plan.job
    }

    expect saved_job(tab) == mended or (has_moved and saved_job(tab) == entered)
    if saved_job(tab) != entered { marked += 1 }
  }

  expect marked >= 5 and cured >= 5
}

test "a press that slides off the button is forgotten, and a key mends what it names now" {
  tab = open_with(three_clashes())
  tab.type("Speed of D", "1000")
  tab.hover("Make E wait")
  tab.pointer_down()
  tab.hover("Job name")
  tab.pointer_up()
  expect offered(tab) == ["Make E wait", "Make F wait"]
  tab.press_in("Make F wait", "enter")
  expect offered(tab) == ["Make E wait"]
}
