import json
import test_tabs { BrowserTab, css, open_tab }
import ./helpers as page_helpers {
  choose_file, columns, cycle_time, enter, hold_by_keys, open_with,
}
import ./rules/examples
import ./rules/helpers as jobs { job_of, work }
import ./rules/job { Unit }

with test_tabs

test "a change is undone and redone, by the buttons and by the keys" {
  tab = open_tab("/")
  expect tab.is_disabled("Undo")
  enter(tab, "Extra time of Feed bar", "2.8")
  tab.click("Undo")
  expect cycle_time(tab) == "39.59" and tab.value("Extra time of Feed bar") == "1.80"
  tab.click("Redo")
  expect cycle_time(tab) == "40.59"
  tab.press("ctrl+z")
  expect cycle_time(tab) == "39.59"
}

test "two tabs keep each other's work, and Undo can't erase it" {
  (one, other) = (open_tab("/"), open_tab("/"))
  field = "Extra time of Feed bar"
  enter(one, field, "2.8")
  one.type(field, "3.8")
  enter(other, "Extra time of Face", "10.4")
  expect one.is_disabled("Undo")
  one.press("enter")
  expect cycle_time(one) == "51.59" and cycle_time(other) == "51.59"
}

test "an edit keeps a save from another tab that this one hasn't heard of yet" {
  tab = open_with(job_of([[work(1, 2)], []]))
  tab.store(:local, "job", json.encode(job_of([[work(1, 2)], [work(2, 3)]])), is_heard: false)
  enter(tab, "Name of A", "Turn")
  expect columns(tab) == "Turn | B"
}

test "Undo, Redo and Apply keep a save from another tab that this one hasn't heard of yet" {
  command = each("Undo", "Redo", "Apply")
  tab = open_with(job_of([[work(1, 2), work(2, 4)], []]))
  for name in ["One", "Two"] { enter(tab, "Job name", name) }
  tab.click("Undo")
  tab.click(css(".suggestion b", text: "A → $2"))
  tab.store(:local, "job", json.encode(job_of([[work(3, 1)]])), is_heard: false)
  tab.click(command)
  expect columns(tab) == "C"
}

test "dropping a step keeps a save from another tab that this one hasn't heard of yet" {
  tab = open_with(job_of([[work(1, 2), work(2, 4)]]))
  hold_by_keys(tab, 1, "down")
  tab.store(:local, "job", json.encode(job_of([[work(3, 1)]])), is_heard: false)
  tab.press("enter")
  expect columns(tab) == "C"
}

test "while the browser's storage is full, edits stay on the page" {
  tab = open_with(job_of([[work(1, 2)]]))
  tab.set_storage_full(true)
  enter(tab, "Name of A", "Turn")
  enter(tab, "Tool for Turn", "T11")
  enter(tab, "Extra time of Turn", "30")
  tab.click("Undo")
  expect cycle_time(tab) == "2.00" and tab.value("Tool for Turn") == "T11"
  expect tab.is_visible("Your changes couldn't be saved on this device.")
}

test "a new job asks before it replaces work that isn't in a file" {
  tab = open_tab("/")
  tab.click("New")
  tab.click("Example: A deadlock")
  expect cycle_time(tab) == "Stuck"
  enter(tab, "Job name", "Mine")
  for answer in ["Cancel", "Replace"] {
    expect tab.value("Job name") == "Mine"
    tab.click("New")
    tab.click("Blank job in inches")
    tab.click(answer)
  }

  expect cycle_time(tab) == "0.00" and tab.has_text(css(".board"), "in/rev")
  tab.click("Add program")
  tab.click("Add program")
  expect tab.count(css(".column")) == 4 and tab.is_disabled("Add program")
}

test "a new job asks before it replaces one that's set up but has no steps yet" {
  (field, typed) = each(("Job name", "Pin"), ("Name of $1", "Gang"), ("Reach of $2", "Sub only"))
  tab = open_with(examples.blank(each(Unit.millimeter, Unit.inch)))
  tab.click("New")
  tab.click("Blank job in inches")
  expect not tab.is_visible("Replace")
  tab.type(field, typed)
  tab.click("New")
  tab.click("Blank job in inches")
  expect tab.is_visible("Replace")
}

test "a job is opened from a file and saved to one, and other files are refused" {
  tab = open_tab("/")
  choose_file(tab, "other.json", `{"programs":[]}`)
  expect tab.is_visible("That file isn't a job that was saved from this page.")
  expect cycle_time(tab) == "39.59"
  text = json.encode(examples.spindle_clash())
  choose_file(tab, "bushing.json", text)
  expect cycle_time(tab) == "11.70"
  tab.click("Save")
  expect tab.downloads().map(file => (file.name, file.text())) == [("Brass bushing.json", text)]
}

test "a saved job that can't be read is owned up to" {
  tab = open_tab("/")
  tab.store(:local, "job", "nonsense")
  tab.reload()
  expect tab.is_visible("The job kept in this browser couldn't be read, so this is an example.")
}
