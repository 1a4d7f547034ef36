import test_tabs { css, open_tab }

with test_tabs

test "random use never breaks the page" {
  set_time_limit(120s)
  open_tab("/").run_random_steps(120)
}

test "the page fits a phone" {
  tab = open_tab("/")
  tab.resize(390, 800)
  expect not tab.overflows_horizontally(css("html"))
}

test "a bar leads to its row, which the chart doesn't cover" {
  tab = open_tab("/")
  tab.resize(1280, 800)
  for name in ["Part off", "Finish turn", "Rough turn", "Face"] {
    tab.click(css(".bar[data-tip^='{name}']"))
    chart = tab.bounding_box(css(".overview"))
    expect tab.is_focused("Name of {name}")
    expect tab.bounding_box("Name of {name}").y >= chart.y + chart.height
  }
}

test "a preview leaves the columns where they are, and Escape dismisses it" {
  tab = open_tab("/")
  tab.resize(1280, 800)
  tab.click(css(".bar[data-tip^='Part off']"))
  before = tab.bounding_box("Name of Part off").y
  tab.click(css(".suggestion b", text: "Groove → $2"))
  expect tab.is_focused("Apply") and tab.bounding_box("Name of Part off").y == before
  tab.press("escape")
  expect not tab.is_visible("Apply")
}
