// Pressing a mending button saves what was being typed, which may change the checks under it.
import json
import random
import test_tabs { BrowserTab, css }
import ./helpers { columns, cycle_time, open_with, saved_job }
import ./rules/editing
import ./rules/findings { findings }
import ./rules/helpers as jobs {
  conflicts_between, crowded_job, equipped, job_of, mark, waits_for, work,
}
import ./rules/job { Job, Step }
import ./rules/operation { Rpm, Seconds }
import ./rules/plan { Plan }
import ./rules/prerequisites { Link, mend }

with test_tabs

fn three_cuts(first_id: Int, rpm: Rpm) -> List<Step> {
  cuts = [0, 1, 2].map(n => work(first_id + n, 5, rpm: rpm))
  [cuts[0], mark(100), cuts[1], mark(101), cuts[2]]
}

// A, B and C clash with D, E and F, one pair at a time.
fn three_clashes() -> Job { job_of([three_cuts(1, 1000), three_cuts(4, 2000)]) }

fn press(tab: BrowserTab, button: Str, is_by_finger: Bool) {
  if is_by_finger { tab.tap(button) } else { tab.click(button) }
}

fn offered(tab: BrowserTab) -> List<Text> { tab.texts(css(".finding button")) }

test "a button mends the pair that it named, though an entry has put another in its place" {
  is_by_finger = each(false, true)
  tab = open_with(three_clashes(), has_touch_screen: is_by_finger)
  tab.type("Speed of D", "1000")
  press(tab, "Make E wait", is_by_finger)
  expect columns(tab) == "A M100 B M102 M101 C | D M100 M102 E M101 F"
  expect tab.value("Speed of D") == "1000" and cycle_time(tab) == "20.00"
  expect offered(tab) == ["Make F wait"]
  tab.click("Undo")
  expect tab.value("Speed of D") == "1000" and offered(tab) == ["Make E wait", "Make F wait"]
}

test "it adds no mark if the entry has cured that pair" {
  is_by_finger = each(false, true)
  tab = open_with(three_clashes(), has_touch_screen: is_by_finger)
  tab.type("Speed of E", "1000")
  press(tab, "Make E wait", is_by_finger)
  expect columns(tab) == "A M100 B M101 C | D M100 E M101 F"
  expect cycle_time(tab) == "15.00" and offered(tab) == ["Make D wait", "Make F wait"]
}

// A plain model of whether a pair is still to be mended, in a job with nothing off.
fn needs_a_mark(job: Job, link: Link) -> Bool {
  (some(earlier), some(later)) =
    (job.operation(link.earlier), job.operation(link.later)) else panic("an entry deletes nothing")
  if waits_for(job, link.later, link.earlier) { return false }
  later.after.has(link.earlier)
    or not (conflicts_between(earlier, later).is_empty()
      or waits_for(job, link.earlier, link.later))
}

fn offers(job: Job) -> List<Link?> {
  plan = Plan(job)
  findings(plan).map(finding => finding.remedy(plan))
}

// The page has `job`, and typing in `field` makes it `entered`. The button is that of a finding.
data Press { job: Job, field: Text, typed: Text, entered: Job, index: Int, named: Link }

// It's none unless the entry leaves a button in that place that offers something else.
fn shifting_press(seed: u32) -> Press? {
  var rng = random.new(seed)
  job = if seed % 2 == 0 { crowded_job(seed) } else { equipped(crowded_job(seed), seed) }
  (before, runs) = (offers(job), Plan(job).runs())
  if before.is_empty() { return none }
  (index, run) = (rng.below(before.size), runs[rng.below(runs.size)])
  (is_speed, amount) = (rng.below(2) == 0, rng.below(4))
  var entered = copy job
  editing.change_operation(edit entered, run.id, it => {
    if is_speed { it.rpm = Rpm(amount * 1000) } else { it.extra = Seconds.units(amount * 300) }
  })

  named = try before[index]
  if (try try offers(entered).get(index)) == named { return none }
  field = "{if is_speed { "Speed" } else { "Extra time" }} of {run.operation.title()}"
  typed = "{amount * if is_speed { 1000 } else { 3 }}"
  Press { job, field, typed, entered, index, named }
}

test "however an entry changes the checks, a button mends the pair that it named, or nothing" {
  set_time_limit(4m)
  tab = open_with(three_clashes())
  var marked = 0, cured = 0
  for seed in 0..400 {
    Press { job, field, typed, entered, index, named } = shifting_press(u32(seed)) else continue
    tab.store(:local, "job", json.encode(job))
    tab.type(field, typed)
    button = css(".finding:nth-of-type({index + 1}) button")
    tab.hover(button)
    top = tab.bounding_box(button).y
    tab.pointer_down()
    has_moved = tab.bounding_box(button).y != top
    tab.pointer_up()

    var mended = copy entered
    if needs_a_mark(entered, named) { mend(edit mended, named) } else { cured += 1 }
    expect saved_job(tab) == mended or (has_moved and saved_job(tab) == entered)
    if saved_job(tab) != entered { marked += 1 }
  }

  expect marked >= 5 and cured >= 5
}

test "a press that slides off the button is forgotten, and a key mends what it names now" {
  tab = open_with(three_clashes())
  tab.type("Speed of D", "1000")
  tab.hover("Make E wait")
  tab.pointer_down()
  tab.hover("Job name")
  tab.pointer_up()
  expect offered(tab) == ["Make E wait", "Make F wait"]
  tab.press_in("Make F wait", "enter")
  expect offered(tab) == ["Make E wait"]
}
