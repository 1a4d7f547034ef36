// A finger, unlike a mouse, doesn't take the focus from the field that was being typed in.
import json
import test_tabs { BrowserTab, css, wait }
import ./helpers { columns, enter, handle, open_with, readout }
import ./rules/helpers as jobs { job_of, job_with_z, mark, work }

with test_tabs

// A takes 6 s, and B and C take 5 s each.
const cutting_job =
  job_of([[work(1, 0, length: 10, feed: 0.1, rpm: 1000), work(2, 5)], [work(3, 5)]])

const second_column = css("[aria-label='Steps of $2']")

// Takes a step by its handle, and holds it over the top of $2.
fn hold_by_finger(tab: BrowserTab, id: Int) {
  tab.finger_down(handle(id), 12.0, 12.0)
  wait(1s)
  tab.finger_move(second_column, 12.0, 4.0)
}

test "a row that's dragged by finger keeps what was just typed in it, as a step of its own" {
  (field, before, typed) = each(("Feed of A", "0.1", "0.05"), ("Speed of A", "1000", "500"))
  tab = open_with(cutting_job, has_touch_screen: true)
  tab.type(field, typed)
  hold_by_finger(tab, 1)
  tab.finger_up()
  expect columns(tab) == "B | A C" and tab.value(field) == typed
  expect readout(tab) == ["17.00", "211 parts an hour"]
  tab.click("Undo")
  expect columns(tab) == "A B | C" and readout(tab)[0] == "17.00"
  tab.click("Undo")
  expect tab.value(field) == before and readout(tab)[0] == "11.00"
}

test "the preview of a finger's drag counts what was just typed in another row" {
  tab = open_with(cutting_job, has_touch_screen: true)
  tab.type("Feed of A", "0.05")
  hold_by_finger(tab, 2)
  expect readout(tab) == ["12.00", "B → $2", "Saves 5.00 s a part"]
  tab.finger_up()
  expect readout(tab) == ["12.00", "300 parts an hour"]
}

type Way = mouse | resting_finger | quick_finger | taps

// Lifts A, and brings it to the top of $2. After a tap, there's no bringing it without dropping it.
fn begin_drag(tab: BrowserTab, way: Way) {
  match way {
    :mouse => {
      tab.hover(handle(1))
      tab.pointer_down()
      tab.point_at(second_column, 12.0, 4.0)
    }
    :resting_finger => hold_by_finger(tab, 1)
    :quick_finger => {
      tab.finger_down(handle(1), 12.0, 12.0)
      tab.finger_move(second_column, 12.0, 4.0)
    }
    :taps => tab.tap(handle(1))
  }
}

fn end_drag(tab: BrowserTab, way: Way) {
  match way {
    :mouse => tab.pointer_up()
    :resting_finger | :quick_finger => tab.finger_up()
    :taps => tab.tap(handle(2))
  }
}

const entries: List<(Text, Text)> = [
  ("Job name", "Pin"),
  ("Name of axis Z", "Z1"),
  ("Name of $1", "Gang"),
  ("Name of $2", "Turret"),
  ("Name of A", "Turn"),
  ("Tool for A", "T1"),
  ("Length of A", "10"),
  ("Feed of A", "0.05"),
  ("Speed of A", "500"),
  ("Extra time of A", "7"),
  ("Number of M1 in $2", "2"),
]

fn saved_and_shown(tab: BrowserTab) -> (Text?, List<Text>) {
  (tab.stored(:local, "job"), readout(tab))
}

test "however a drag begins, an entry in any field counts as if Enter had been pressed" {
  set_time_limit(4m)
  job = job_with_z([[work(1, 5)], [work(2, 5), mark(1)]])
  way = each(Way.mouse, Way.resting_finger, Way.quick_finger, Way.taps)
  tab = open_with(job, has_touch_screen: way != :mouse)

  // These are all the fields but B's six, which are like A's, and the one that Add axis reads.
  expect tab.count(css("input:not([type=file])")) == entries.size + 6 + 1
  for (field, typed) in entries {
    outcomes = [true, false].map(is_entered => {
      tab.store(:local, "job", json.encode(job))
      if is_entered { enter(tab, field, typed) } else { tab.type(field, typed) }
      begin_drag(tab, way)
      held = saved_and_shown(tab)
      expect tab.is_visible("Preview")
      end_drag(tab, way)
      expect columns(tab).starts_with(" | ")
      (held, saved_and_shown(tab))
    })

    expect outcomes[0].0.0 != json.encode(job) and outcomes[1] == outcomes[0]
  }
}

test "a finger's drag drops an entry that makes no sense, and a touch in a field doesn't end one" {
  tab = open_with(cutting_job, has_touch_screen: true)
  tab.type("Feed of A", "0.0x")
  tab.tap("Feed of A")
  expect tab.is_focused("Feed of A") and tab.value("Feed of A") == "0.0x"
  hold_by_finger(tab, 1)
  tab.finger_up()
  expect columns(tab) == "B | A C" and tab.value("Feed of A") == "0.1"
}
