import json
import test_tabs { BrowserTab, css, open_blank_tab }
import ./rules/helpers as jobs { job_of, mark, outline, work }
import ./rules/job { Job }

// Opens the page as someone who has this job saved.
pub fn open_with(job: Job, has_touch_screen: Bool = false) -> BrowserTab {
  tab = open_blank_tab()
  if has_touch_screen { tab.add_touch_screen() }
  tab.visit("/")
  tab.store(:local, "job", json.encode(job))
  tab.reload()
  tab
}

pub fn enter(tab: BrowserTab, field: Str, text: Str) {
  tab.type(field, text)
  tab.press("enter")
}

pub fn choose_file(tab: BrowserTab, name: Str, text: Str) {
  tab.add_file(name, "application/json", text.bytes)
  tab.type(css("input[type=file]"), name)
}

pub fn saved_job(tab: BrowserTab) -> Job {
  json.try_decode<Job>(tab.stored(:local, "job") else "") else panic("no job is saved")
}

// The saved job's columns, such as "A M1 | M1 B".
pub fn columns(tab: BrowserTab) -> Text { outline(saved_job(tab)) }

// Picks an item from a step's menu.
pub fn choose(tab: BrowserTab, name: Str, item: Str) {
  tab.click("More for {name}")
  tab.click(item)
}

pub fn handle(id: Int) -> Text { css("li:has(#step-{id}) > button") }

// Lifts a step and moves it by one arrow key. Enter would then drop it.
pub fn hold_by_keys(tab: BrowserTab, id: Int, arrow: Str) {
  tab.click(handle(id))
  tab.press(arrow)
}

// Every line beside the chart, which begins with the seconds per part.
pub fn readout(tab: BrowserTab) -> List<Text> { tab.texts(css(".readout p")) }

pub fn cycle_time(tab: BrowserTab) -> Text { tab.texts(css(".cycle")).join(" ") }

pub fn cycle_and_rate(tab: BrowserTab) -> List<Text> { tab.texts(css(".cycle, .rate")) }

pub const all_clear = "No deadlocks, clashes or broken prerequisites."

pub fn headlines(tab: BrowserTab) -> List<Text> { tab.texts(css(".finding h3")) }

// Each check's headline, followed by its sentences.
pub fn said(tab: BrowserTab) -> List<Text> { tab.texts(css(".finding :is(h3, p)")) }

// A and B use one tool, and only B may be moved.
pub const one_tool_twice = job_of([
  [
    work(1, 5, is_pinned: true, tool: "T1"),
    work(2, 4, tool: "T1"),
    work(3, 4, is_pinned: true, tool: "T2"),
  ],
  [],
])

// A has a length, but no feed to cut it at.
pub const half_typed_job = job_of([
  [
    work(1, 0, length: 20, rpm: 1000, is_pinned: true),
    work(2, 4, rpm: 2000),
    work(3, 4, rpm: 2000, is_pinned: true),
  ],
  [],
])

// The partner of M100 has been typed as M101.
pub const mistyped_job = job_of([[work(1, 5), mark(100), work(2, 1)], [mark(101), work(3, 4)]])

// C has a length, but no feed. Once it has one, moving B holds it up.
pub const false_saving_job =
  job_of([[work(1, 5, rpm: 1000), work(2, 4)], [work(4, 1, rpm: 2000), work(3, 0, length: 50)]])

// The readout while that job's B is tried in $2.
pub const untimed_preview: List<Text> = [
  "5.00",
  "or more: a cut isn't timed",
  "B → $2",
  "Main spindle clash",
]

// These two conflict over a speed, a tool and an axis at once.
pub const slow_mover = work(1, 5, rpm: 1000, tool: "T1", z: :moves)
pub const fast_mover = work(2, 4, rpm: 2000, tool: "T1", z: :moves)
