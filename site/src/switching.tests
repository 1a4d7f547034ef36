import json
import test_tabs { BrowserTab, css, open_tab }
import ./helpers {
  all_clear, choose, choose_file, columns, enter, headlines, hold_by_keys, open_with, readout, said,
}
import ./rules/helpers as jobs { job_with_z, mark, off, work }
import ./rules/job { Job }

with test_tabs

fn two_columns() -> Job {
  job_with_z([[work(1, 5), work(2, 3), mark(1)], [work(3, 6), mark(1), work(4, 2)]])
}

test "an operation that's off takes no time, and switching it on puts all as it was" {
  tab = open_with(two_columns())
  (screen, saved) = (tab.screen(), tab.stored(:local, "job"))
  expect readout(tab) == ["10.00", "360 parts an hour"]
  choose(tab, "B", "Switch off")
  expect readout(tab) == ["8.00", "450 parts an hour", "1 operation is off"]
  expect tab.texts(css(".time")) == ["5.00 s", "Off", "6.00 s", "2.00 s"]
  expect tab.count(css(".off")) == 1 and tab.count(css(".off #step-2")) == 1
  expect tab.value("Extra time of B") == "3.00"
  expect tab.texts(css(".pause")) == ["waits 1.00 s", ""]
  expect tab.texts(css(".load"))[0] == "5.00 s busy · 3.00 s idle"
  expect tab.texts(css(".chain li")) == ["$2 C", "D"]
  expect tab.texts(css(".bar span")) == ["A", "C", "D"]
  choose(tab, "B", "Switch on")
  expect tab.screen() == screen.replace("[Undo, disabled]", "[Undo]")
  expect tab.stored(:local, "job") == saved
}

test "an operation that's off can be edited, reloaded and filed, and is switched in one step" {
  var tab = open_with(two_columns())
  choose(tab, "B", "Switch off")
  enter(tab, "Extra time of B", "7")
  with_b_off: List<Text> = ["8.00", "450 parts an hour", "1 operation is off"]
  expect readout(tab) == with_b_off
  tab.reload()
  expect readout(tab) == with_b_off
  tab.click("Save")
  text = tab.downloads()[0].text()
  tab = open_tab("/", browser: "another")
  choose_file(tab, "job.json", text)
  expect readout(tab) == with_b_off
  choose(tab, "B", "Switch on")
  expect readout(tab) == ["14.00", "257 parts an hour"]
  tab.click("Undo")
  expect readout(tab) == with_b_off and tab.texts(css(".time"))[1] == "Off"
}

test "an operation that's off clashes over no spindle, tool or axis" {
  a = work(1, 5, rpm: 1000, tool: "T1", z: :moves)
  tab = open_with(job_with_z([[a], [work(2, 4, rpm: 2000, tool: "T1", z: :moves)]]))
  expect tab.count(css(".finding.is-fault")) == 3
  choose(tab, "A", "Switch off")
  expect readout(tab) == ["4.00", "900 parts an hour", "1 operation is off"]
  expect tab.is_visible(all_clear)
  expect tab.texts(css("[data-spindle=main] .band")) == ["2,000 rpm"]
  expect tab.texts(css("[data-axis] .band")) == ["moved"]
}

test "switching an operation off can end a warning, or make two others clash" {
  tab = open_with(job_with_z([[work(1, 5, z: :moves)], [work(4, 6), work(2, 4, z: :holds)]]))
  expect readout(tab)[0] == "10.00" and headlines(tab) == ["Z not kept apart"]
  choose(tab, "B", "Switch off")
  expect readout(tab)[0] == "6.00" and tab.is_visible(all_clear)
  choose(tab, "B", "Switch on")
  choose(tab, "D", "Switch off")
  expect readout(tab) == ["5.00", "but the checks fail", "1 operation is off"]
  expect said(tab)
    == ["Axis clash", "A ($1) needs Z moved while B ($2) needs Z held still, from 0.00 to 4.00 s."]
}

test "an untimed cut that's off holds up no suggestion, and has no move of its own" {
  tab = open_with(job_with_z([
    [work(1, 5, is_pinned: true), work(2, 4), work(3, 0, length: 10)],
    [],
  ]))
  expect tab.is_visible("Cut not timed") and tab.count(css(".suggestion")) == 0
  choose(tab, "C", "Switch off")
  expect readout(tab) == ["9.00", "400 parts an hour", "1 operation is off"]
  expect tab.is_visible(all_clear) and tab.texts(css(".suggestion b")) == ["B → $2", "−4.00 s"]
  tab.click(css(".suggestion"))
  expect readout(tab) == ["5.00", "1 operation is off", "B → $2", "Saves 4.00 s a part"]
  tab.click("Apply")
  expect columns(tab) == "A C | B" and readout(tab)[0] == "5.00"
  expect tab.texts(css(".time")) == ["5.00 s", "Off", "4.00 s"]
  tab.click("More for C")
  expect tab.is_visible("Switch on") and not tab.is_visible("Preview a move to $2")
}

test "an operation that's off isn't out of reach, and with all off there are no parts an hour" {
  var job = job_with_z([[work(1, 5), work(2, 4, drive: :sub)], []])
  job.programs[0].reach = :main
  tab = open_with(job)
  expect tab.is_visible("Spindle out of reach")
  choose(tab, "B", "Switch off")
  expect tab.is_visible(all_clear) and readout(tab)[0] == "5.00"
  choose(tab, "A", "Switch off")
  expect readout(tab) == ["0.00", "2 operations are off"]
}

test "switching an operation leaves a circular wait as it is, and a mark can't be switched off" {
  tab = open_with(job_with_z([[work(1, 5), mark(1), mark(2)], [mark(2), mark(1)]]))
  for item in ["Switch off", "Switch on"] {
    choose(tab, "A", item)
    expect readout(tab)[0] == "Stuck"
    expect tab.is_visible("1 operation is off") == (item == "Switch off")
    expect headlines(tab) == ["Circular wait at M1 and M2"]
  }

  tab.click("More for M1 in $1")
  expect tab.is_visible("Delete M1 everywhere") and not tab.is_visible("Switch off")
}

test "an operation that's off can be dragged and deleted, and a new one in its place is on" {
  tab = open_with(job_with_z([[work(1, 5), off(work(2, 3))], []]))
  hold_by_keys(tab, 2, "right")
  expect readout(tab) == ["5.00", "1 operation is off", "B → $2", "No change"]
  tab.press("enter")
  expect columns(tab) == "A | B" and tab.texts(css(".time")) == ["5.00 s", "Off"]
  choose(tab, "B", "Delete")
  tab.click("Add an operation to $2")
  expect tab.texts(css(".time")) == ["5.00 s", "0.00 s"]
  expect readout(tab) == ["5.00", "720 parts an hour"]
}

test "the checks hold an operation to what its switched-off prerequisite needed" {
  tab = open_with(job_with_z([[work(1, 5), work(2, 3, after: [1])], [work(3, 4, after: [2])]]))
  choose(tab, "B", "Switch off")
  expect tab.texts(css(".finding p")) == ["C ($2) starts before A ($1) has finished."]
  tab.click("Make C wait")
  expect readout(tab)[0] == "9.00" and tab.is_visible(all_clear)
  expect tab.attribute("Prerequisites of C", "data-tip") == "After B ($1)"
}

test "Switch off doesn't switch on what another tab has just switched off" {
  tab = open_with(job_with_z([[work(1, 5), work(2, 3)]]))
  tab.click("More for B")
  both_off = job_with_z([[off(work(1, 5)), off(work(2, 3))]])
  tab.store(:local, "job", json.encode(both_off), is_heard: false)
  tab.click("Switch off")
  expect readout(tab) == ["0.00", "2 operations are off"]
}

test "the suggestions say that a prerequisite still counts while its operation is off" {
  note = "Moves still keep an operation that's off in order"
  tab = open_with(job_with_z([
    [
      work(1, 5, is_pinned: true),
      work(2, 3, is_pinned: true),
      work(3, 4, after: [2]),
      off(work(4, 1)),
    ],
    [],
  ]))
  expect not tab.has_text(css("aside"), note)
  choose(tab, "B", "Switch off")
  expect tab.is_visible(all_clear) and tab.count(css(".suggestion")) == 0
  expect tab.has_text(css("aside"), note)
}
