// The example in README.md, step by step. Change the two together.
import test_tabs { css, open_tab, role }
import ./helpers { all_clear, columns, enter, readout, said }

with test_tabs

test "the README's example runs as shown" {
  tab = open_tab("/")
  tab.click("New")
  tab.click("Blank job in millimeters")
  for (program, name, length, feed, speed, spindle) in [
    ("$1", "Turn", "20", "0.1", "2000", "Main"),
    ("$1", "Groove", "3", "0.02", "3000", "Main"),
    ("$1", "Back face", "10", "0.05", "2400", "Sub"),
    ("$2", "Drill", "10", "0.05", "3000", "Main"),
  ] {
    tab.click("Add an operation to {program}")
    enter(tab, "Name of Unnamed operation", name)
    enter(tab, "Length of {name}", length)
    enter(tab, "Feed of {name}", feed)
    enter(tab, "Speed of {name}", speed)
    tab.type("Spindle for {name}", spindle)
  }

  tab.click("Prerequisites of Groove")
  tab.type("Must come after", "Turn")
  tab.click(role(:option, "Turn ($1)"))
  tab.click("Done")
  expect tab.texts(css(".time")) == ["6.00 s", "3.00 s", "5.00 s", "4.00 s"]
  expect readout(tab) == ["14.00", "but the checks fail"]
  expect said(tab) == [
    "Main spindle clash",
    "Turn ($1) needs it at 2,000 rpm while Drill ($2) needs it at 3,000 rpm, from 0.00 to 4.00 s.",
  ]

  tab.click("Make Drill wait")
  expect columns(tab) == "Turn M100 Groove Back face | M100 Drill" and tab.is_visible(all_clear)
  expect readout(tab) == ["14.00", "257 parts an hour"]

  expect tab.texts(css(".suggestion b"))[..2] == ["Back face → $2", "−4.00 s"]
  tab.click(css(".suggestion b", text: "Back face → $2"))
  expect readout(tab) == ["10.00", "Back face → $2", "Saves 4.00 s a part"]
  tab.click("Apply")
  expect columns(tab) == "Turn M100 Groove | Back face M100 Drill" and tab.is_visible(all_clear)
  expect readout(tab) == ["10.00", "360 parts an hour"]
}
