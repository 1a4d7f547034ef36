import test_tabs { BrowserTab, css, open_tab, role, wait }
import ./helpers { choose, columns, cycle_and_rate, cycle_time, enter, hold_by_keys, open_with }
import ./rules/examples
import ./rules/helpers as jobs { job_of, mark, work }

with test_tabs

fn add_cut(tab: BrowserTab, program: Str, name: Str, length: Str) {
  tab.click("Add an operation to {program}")
  expect tab.is_focused("Name of Unnamed operation")
  enter(tab, "Name of Unnamed operation", name)
  tab.type("Length of {name}", length)
  tab.type("Feed of {name}", ".05")
  enter(tab, "Speed of {name}", "4000")
}

test "a job that's typed in is timed, and is still there after a reload" {
  tab = open_with(examples.blank(:millimeter))
  expect cycle_and_rate(tab) == ["0.00", "Add an operation below."]
  add_cut(tab, "$1", "Turn", "10")
  tab.click("Add a wait mark to $1")
  add_cut(tab, "$1", "Part", "5")
  add_cut(tab, "$2", "Drill", "30")
  tab.click("Add a wait mark to $2")
  enter(tab, "Extra time of Drill", "0.25")
  tab.reload()
  expect columns(tab) == "Turn M100 Part | Drill M100"
  expect tab.value("Feed of Turn") == "0.05" and tab.value("Length of Turn") == "10"
  expect tab.texts(css(".time")) == ["3.00 s", "1.50 s", "9.25 s"]
  expect tab.texts(css(".partners, .pause")) == ["with $2", "waits 6.25 s", "with $1", ""]
  expect tab.texts(css(".load")) == ["4.50 s busy · 6.25 s idle", "9.25 s busy · 1.50 s idle"]
  expect tab.texts(css(".cycle, .operation.critical .time")) == ["10.75", "1.50 s", "9.25 s"]
}

test "what's still being typed survives a reload, or closing the tab" {
  (field, typed) = each(
    ("Job name", "Pin"),
    ("Name of $1", "Gang"),
    ("Tool for Face", "T9"),
    ("Feed of Face", "0.07"),
    ("Speed of Face", "2500"),
    ("Extra time of Face", "1.25"),
  )
  var tab = open_tab("/")
  tab.type(field, typed)
  if each(true, false) {
    tab.reload()
  } else {
    tab.close()
    tab = open_tab("/")
  }

  expect tab.value(field) == typed
}

test "a number that makes no sense changes nothing" {
  tab = open_tab("/")
  for field in ["Length of Face", "Speed of Face", "Extra time of Face", "Number of M100 in $1"] {
    for typed in ["abc", "-1", "999999999"] { enter(tab, field, typed) }
  }

  expect cycle_time(tab) == "39.59"
}

test "a cut with its feed left out isn't passed off as timed" {
  tab = open_tab("/")
  enter(tab, "Feed of Face", "")
  expect tab.texts(css(".time"))[1] == "?"
  expect cycle_and_rate(tab) == ["37.42", "or more: a cut isn't timed"]
}

test "steps are inserted, moved and deleted" {
  tab = open_with(job_of([[work(1, 2), mark(7), work(2, 3)], [mark(7)]]))
  choose(tab, "A", "Insert a wait mark above")
  expect tab.is_focused("Number of M100 in $1")
  hold_by_keys(tab, 2, "right")
  tab.press("enter")
  expect columns(tab) == "M100 A M7 | M7 B"
  choose(tab, "M7 in $2", "Delete M7 everywhere")
  expect columns(tab) == "M100 A | B"
  tab.click("Delete $1")
  expect columns(tab) == "B" and tab.is_disabled("Delete $1")
}

fn needs(tab: BrowserTab, name: Str) -> Text? {
  tab.attribute("Prerequisites of {name}", "data-tip")
}

test "deleting an operation passes its prerequisites on, and one Undo puts them back" {
  (a, b, c) = (work(1, 5, is_pinned: true), work(2, 1, after: [1]), work(3, 4, after: [2]))
  tab = open_with(job_of([[a, b, c], []]))
  choose(tab, "B", "Delete")
  expect tab.texts(css(".suggestion b")).is_empty() and cycle_time(tab) == "9.00"
  expect needs(tab, "C") == "After A ($1)"
  tab.click("Undo")
  expect needs(tab, "B") == "After A ($1)" and needs(tab, "C") == "After B ($1)"
}

test "deleting a program passes its operations' prerequisites on, each once" {
  (b, c, d) = (work(2, 1, after: [1]), work(3, 4, after: [2]), work(4, 1, after: [2, 3]))
  tab = open_with(job_of([[work(1, 5), d], [b, c]]))
  tab.click("Delete $2")
  expect needs(tab, "D") == "After A ($1)"
  tab.click("Undo")
  expect needs(tab, "D") == "After B ($2) and C ($2)"
}

test "a mark is level with its partners" {
  tab = open_tab("/")
  tops = ["$1", "$2", "$3"].map(program => tab.bounding_box("Number of M120 in {program}").y)
  expect tops.all(top => top == tops[0])
}

test "an operation's time gives its slack" {
  tab = open_with(job_of([[work(1, 2), work(2, 1)], [work(3, 7)]]))
  expect tab.attribute(css("#step-1 ~ .time"), "data-tip") == "4.00 s of slack"
  expect tab.attribute(css("#step-3 ~ .time"), "data-tip") == "0.00 s of slack"
}

test "an operation's slack can be read from the keyboard" {
  tab = open_with(job_of([[work(1, 2)], [work(2, 7)]]))
  tab.press_in("Prerequisites of A", "tab")
  wait(1s)
  expect tab.texts(role(:tooltip)) == ["5.00 s of slack"]
}
