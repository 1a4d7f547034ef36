import test_tabs { BrowserTab, css, open_tab }
import ./helpers { open_with }
import ./rules/axes
import ./rules/examples
import ./rules/helpers as jobs { job_of, mark, work }
import ./rules/job { Program }

with test_tabs

test "random use never breaks the page" {
  set_time_limit(120s)
  open_tab("/").run_random_steps(120)
}

test "the page fits a phone" {
  tab = open_tab("/")
  tab.resize(390, 800)
  expect not tab.overflows_horizontally(css("html"))
}

// How much of a column's width is in sight.
fn width_in_sight(tab: BrowserTab, program: Str) -> F64 {
  board = tab.bounding_box(css(".board"))
  column = tab.bounding_box(css("[aria-label='Program {program}']"))
  min(column.x + column.width, board.x + board.width) - max(column.x, board.x)
}

test "a fourth column shows at the edge of a window 1,280 wide, and a button brings it in" {
  tab = open_tab("/")
  tab.resize(1280, 800)
  expect not tab.is_visible("Go to $4")
  tab.click("Add program")
  expect width_in_sight(tab, "$4") > 40.0
  for program in ["$4", "$1"] {
    tab.click("Go to {program}")
    expect width_in_sight(tab, program) > 285.0
  }

  tab.click("Add an operation to $4")
  tab.click("Go to $1")
  tab.focus(css(".bar[data-tip^='Unnamed']"))
  tab.press("enter")
  expect tab.is_focused("Name of Unnamed operation") and width_in_sight(tab, "$4") > 285.0
  tab.resize(1536, 800)
  expect not tab.is_visible("Go to $4") and width_in_sight(tab, "$4") > 285.0
}

test "a bar leads to its row, which the chart doesn't cover" {
  var job = examples.valve_stem()
  if each(false, true) {
    job.programs.push(Program {})
    while job.axes.size < axes.max_axes { axes.add(edit job, "X{job.axes.size}") }
  }

  tab = open_with(job)
  tab.resize(1280, 800)
  for name in ["Part off", "Finish turn", "Rough turn", "Face"] {
    tab.click(css(".bar[data-tip^='{name}']"))
    chart = tab.bounding_box(css(".overview"))
    expect tab.is_focused("Name of {name}")
    expect tab.bounding_box("Name of {name}").y >= chart.y + chart.height
  }
}

test "a preview leaves the columns where they are, and Escape dismisses it" {
  tab = open_tab("/")
  tab.resize(1280, 800)
  tab.click(css(".bar[data-tip^='Part off']"))
  before = tab.bounding_box("Name of Part off").y
  tab.click(css(".suggestion b", text: "Cross drill → $2"))
  expect tab.is_focused("Apply") and tab.bounding_box("Name of Part off").y == before
  tab.press("escape")
  expect not tab.is_visible("Apply")
}

test "the keyboard gets to everything that has a tooltip" {
  (a, b) = (work(1, 2, rpm: 900), work(2, 4, after: [1], rpm: 800, drive: :sub))
  tab = open_with(job_of([[a, mark(7), b], [work(3, 3, rpm: 700), mark(7)]]))
  var reached = 0
  tab.press_in("Job name", "tab")
  while not tab.is_focused("Job name") {
    reached += tab.count(css("[data-tip]:focus"))
    before = focused_tip(tab)
    if tab.count(css(".chart :focus, .chart:focus")) > 0 { tab.press("right") }
    if focused_tip(tab) == before { tab.press("tab") }
  }

  expect reached == tab.count(css("[data-tip]:not(:disabled)"))
}

fn focused_tip(tab: BrowserTab) -> Text? {
  if tab.count(css("[data-tip]:focus")) == 0 { return none }
  tab.attribute(css("[data-tip]:focus"), "data-tip")
}
