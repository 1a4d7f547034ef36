import test_tabs { css, open_tab, role }
import ./helpers { choose, enter, open_with, readout }
import ./rules/examples
import ./rules/helpers as jobs { job_of, work }

with test_tabs

test "stating a prerequisite withdraws the moves that would break it" {
  tab = open_with(job_of([[work(1, 2), work(2, 4)], []]))
  expect tab.count(css(".suggestion")) == 2
  tab.click("Prerequisites of B")
  tab.type("Must come after", "a")
  tab.click(role(:option, "A ($1)"))
  tab.click("Done")
  expect tab.is_visible("No safe move was found that shortens the cycle.")
  expect tab.attribute("Prerequisites of B", "data-tip") == "After A ($1)"
}

test "an operation can't be made to follow one that needs it" {
  tab = open_with(job_of([
    [work(1, 1), work(2, 1, after: [1]), work(3, 1, after: [2]), work(4, 1)],
  ]))
  tab.click("Prerequisites of A")
  tab.type("Must come after", "$1")
  expect tab.texts(css("[role=listbox] [role=option]")) == ["D ($1)"]
}

test "a pinned operation isn't suggested" {
  tab = open_with(job_of([[work(1, 2), work(2, 4)], []]))
  tab.click("Prerequisites of B")
  tab.click("Never suggest moving this")
  tab.click("Done")
  expect tab.texts(css(".suggestion b")) == ["A → $2", "−2.00 s"]
}

test "a cutting speed and a diameter give the rpm" {
  tab = open_tab("/")
  tab.click("Prerequisites of Face")
  expect tab.is_visible("2.17 s cutting + 0.40 s extra")
  tab.type("Cutting speed, m/min", "120")
  expect tab.is_disabled("Work out rpm")
  tab.type("Diameter, mm", "12")
  tab.click("Use 3,183 rpm")
  expect tab.is_visible("2.45 s cutting + 0.40 s extra")
  tab.click("Done")
  expect tab.value("Speed of Face") == "3183"
}

test "a cut in inches is timed from a cutting speed, saved, undone and redone" {
  tab = open_with(examples.blank(:inch))
  tab.click("Add an operation to $1")
  enter(tab, "Name of Unnamed operation", "A")
  enter(tab, "Length of A", "1.5")
  enter(tab, "Feed of A", "0.002004")
  tab.click("Prerequisites of A")
  tab.type("Cutting speed, SFM", "300")
  tab.type("Diameter, in", "0.5")
  tab.click("Use 2,292 rpm")
  tab.click("Done")
  expect tab.value("Feed of A") == "0.002" and readout(tab) == ["19.63", "183 parts an hour"]
  tab.click("Save")
  expect tab.downloads().map(file => file.name) == ["Job.json"]
  tab.press("ctrl+z")
  expect readout(tab) == ["0.00", "or more: a cut isn't timed"]
  tab.press("ctrl+shift+z")
  expect readout(tab) == ["19.63", "183 parts an hour"]
}

test "the dialog doesn't pass to a new operation that takes a deleted one's id" {
  tab = open_with(job_of([[work(1, 2), work(2, 4)]]))
  tab.click("Prerequisites of A")
  other = open_tab("/")
  choose(other, "A", "Delete")
  other.click("Add an operation to $1")
  expect other.count(css("#step-1")) == 1 and not tab.is_visible("Done")
}
