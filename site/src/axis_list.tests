import json
import test_tabs { BrowserTab, css, open_tab }
import ./helpers { choose_file, enter, headlines, open_with }
import ./rules/helpers as jobs { job_of, job_with_z, mark, work }

with test_tabs

fn add_axis(tab: BrowserTab, name: Str) {
  tab.type("Name of a new axis", name)
  tab.click("Add axis")
}

const lucky =
  job_with_z([[work(1, 5, z: :moves)], [work(4, 6), work(2, 4, z: :holds), work(5, 1, z: :holds)]])

test "an axis is added, and each row says what its operation does with it" {
  tab = open_with(job_of([[work(1, 5)], [work(2, 4)]]))
  add_axis(tab, " Z ")
  expect tab.value("Name of axis Z") == "Z" and tab.value("Name of a new axis") == ""
  tab.type("Use of Z by A", "Moves Z")
  expect tab.value("Use of Z by B") == "" and headlines(tab).is_empty()
  tab.type("Use of Z by B", "Holds Z")
  tab.reload()
  expect tab.value("Use of Z by A") == "moves" and tab.value("Use of Z by B") == "holds"
  expect headlines(tab) == ["Axis clash"]
  tab.type("Use of Z by B", "No Z")
  expect headlines(tab).is_empty()
}

test "a renamed axis keeps its uses, also after a reload and in a file" {
  tab = open_with(lucky)
  enter(tab, "Name of axis Z", "Head Z")
  expect headlines(tab) == ["Head Z not kept apart"]
  tab.reload()
  expect headlines(tab) == ["Head Z not kept apart"]
  tab.click("Save")
  other = open_tab("/", browser: "other")
  choose_file(other, "job.json", tab.downloads()[0].text())
  expect headlines(other) == ["Head Z not kept apart"]
}

test "a blank or a repeated name is refused, in a new axis and in a renamed one" {
  (typed, reason) = each((" ", "An axis needs a name."), ("head z", "Another axis has that name."))
  tab = open_with(lucky)
  enter(tab, "Name of axis Z", "Head Z")
  add_axis(tab, "X")
  if each(true, false) { add_axis(tab, typed) } else { enter(tab, "Name of axis X", typed) }
  expect tab.is_visible(reason) and tab.count(css(".axis-chip")) == 2
  expect tab.value("Name of axis X") == "X"
}

test "deleting an axis removes its uses, and one Undo puts it all back" {
  tab = open_with(lucky)
  tab.click("Delete axis Z")
  expect headlines(tab).is_empty() and tab.count(css(".uses")) == 0
  if each(true, false) { tab.click("Undo") } else { tab.press("ctrl+z") }
  expect headlines(tab) == ["Z not kept apart"] and tab.value("Use of Z by E") == "holds"
  tab.click("Delete axis Z")
  add_axis(tab, "Z")
  expect headlines(tab).is_empty() and tab.count(css(".uses .unused")) == 4
}

test "a use of an axis that another tab has just deleted doesn't spoil the saved job" {
  tab = open_with(lucky)
  without = json.encode(job_of([[work(1, 5)]]))
  tab.store(:local, "job", without, is_heard: false)
  tab.type("Use of Z by A", "Holds Z")
  expect tab.stored(:local, "job") == without
}

test "eight axes fit in a row, the marks stay level, and there's no ninth" {
  prefix = each("Z", "Head Z", "Sliding headstock Z")
  tab = open_with(job_of([[work(1, 1), work(2, 1), mark(7)], [work(3, 1), mark(7)]]))
  for number in 1..=8 { add_axis(tab, "{prefix}{number}") }
  expect tab.is_disabled("Add axis")
  (last, next) = (tab.bounding_box("Use of {prefix}8 by A"), tab.bounding_box("Name of B"))
  expect last.y + last.height <= next.y
  expect tab.bounding_box("Number of M7 in $1").y == tab.bounding_box("Number of M7 in $2").y
}
