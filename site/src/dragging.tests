// Dragging a row, by keys, mouse or finger, and what its preview says.
import json
import test_tabs { BrowserTab, css, wait }
import ./helpers {
  choose, columns, enter, false_saving_job, half_typed_job, handle, headlines, hold_by_keys,
  mistyped_job, one_tool_twice, open_with, readout, saved_job, untimed_preview,
}
import ./rules/helpers as jobs { job_of, job_with_z, mark, work }
import ./rules/job { Job }

with test_tabs

test "a drag is free to make a tool clash, and names it" {
  tab = open_with(one_tool_twice)
  hold_by_keys(tab, 2, "right")
  expect readout(tab) == ["9.00", "B → $2", "Saves 4.00 s a part", "Tool clash"]
  tab.press("enter")
  expect columns(tab) == "A C | B"
}

test "a drag names an axis that it leaves to luck, and not speeds that already were" {
  (a, b) = (work(1, 1, rpm: 800, z: :moves), work(2, 1, z: :holds))
  tab = open_with(job_with_z([[a, b], [work(3, 3), work(4, 1, rpm: 900)]]))
  hold_by_keys(tab, 2, "right")
  expect readout(tab).last() == "Z not kept apart"
}

test "a drag shows what it breaks, and not a fault that was there before" {
  (c, d) = (work(3, 5, rpm: 800), work(4, 5, rpm: 900))
  tab = open_with(job_of([[work(1, 2), work(2, 2, after: [1])], [c], [d]]))
  hold_by_keys(tab, 1, "down")
  expect readout(tab) == ["5.00", "A → $1", "No change", "Prerequisite broken"]
}

test "a drag names a clash that it makes longer, and not one that it leaves as it was" {
  tab = open_with(job_of([
    [work(1, 3), work(2, 5, tool: "T1")],
    [work(3, 5, tool: "T1")],
    [work(4, 2, rpm: 1000)],
    [work(5, 2, rpm: 2000)],
  ]))
  expect headlines(tab) == ["Main spindle clash", "Tool clash"]
  hold_by_keys(tab, 1, "down")
  expect readout(tab) == ["8.00", "A → $1", "No change", "Tool clash"]
}

test "a drag shows speeds that it leaves to luck, and not those that it only shifts" {
  (a, b, c) = (work(1, 1, rpm: 800), work(2, 1, rpm: 900), work(3, 1, rpm: 900))
  tab = open_with(job_of([[a, c, mark(7)], [work(4, 3), work(5, 1), b]]))
  hold_by_keys(tab, 5, "down")
  expect readout(tab).last() == "M7 has no partner"
  tab.press("escape")
  hold_by_keys(tab, 3, "right")
  expect readout(tab).last() == "Speeds not kept apart"
}

test "a drag shows a deadlock before the step is dropped" {
  tab = open_with(job_of([[mark(1), mark(2)], [mark(1), mark(2)]]))
  hold_by_keys(tab, 100, "down")
  expect readout(tab) == ["Stuck", "M1 → $1", "Circular wait at M2 and M1"]
}

test "a move with no safe place is refused, and dragging it shows why" {
  tab = open_with(job_of([[work(1, 2), work(2, 4, after: [3]), work(3, 1)], []]))
  choose(tab, "A", "Preview a move to $2")
  expect tab.is_visible("No safe place for A was found in $2. Drag it there to see why.")
  hold_by_keys(tab, 1, "right")
  expect readout(tab) == ["5.00", "A → $2", "Saves 2.00 s a part", "Prerequisite broken"]
}

test "a preview counts the mark that two speeds need, and a drag shows their clash" {
  tab = open_with(job_of([[work(1, 2, rpm: 800), work(2, 4, rpm: 900)], []]))
  choose(tab, "A", "Preview a move to $2")
  expect readout(tab) == ["6.00", "A → $2", "No change", "Adds M100"]
  tab.click("Dismiss")
  hold_by_keys(tab, 1, "right")
  expect readout(tab) == ["4.00", "A → $2", "Saves 2.00 s a part", "Main spindle clash"]
  tab.press("escape")
  expect readout(tab)[0] == "6.00" and columns(tab) == "A B | "
}

test "a half-typed job can still be previewed and dragged" {
  previews: List<(Job, List<Text>)> = [
    (half_typed_job, ["4.00", "or more: a cut isn't timed", "B → $2"]),
    (mistyped_job, ["5.00", "B → $2"]),
  ]
  (job, previewed) = previews[each(0, 1)]
  tab = open_with(job)
  choose(tab, "B", "Preview a move to $2")
  expect readout(tab)[..previewed.size] == previewed
  tab.click("Dismiss")
  hold_by_keys(tab, 2, "right")
  expect readout(tab)[..previewed.size] == previewed
  tab.press("enter")
  expect columns(tab).split_text(" | ").list()[1].has('B')
}

test "a drag promises no saving while a cut isn't timed, and can still be dropped" {
  tab = open_with(false_saving_job)
  hold_by_keys(tab, 2, "right")
  expect readout(tab) == untimed_preview and tab.count(css(".saving")) == 0
  tab.press("enter")
  expect columns(tab) == "A | D B C"
}

test "a preview that's stuck has no seconds to add to" {
  var job = half_typed_job
  for edit program in job.programs { program.steps += [mark(1), mark(2)] }
  tab = open_with(job_of(job.programs.map(program => program.steps)))
  hold_by_keys(tab, saved_job(tab).programs[1].steps[0].id, "down")
  expect readout(tab) == ["Stuck", "M1 → $2", "Circular wait at M1 and M2"]
}

// A takes 6 s, and B and C take 5 s each.
const cutting_job =
  job_of([[work(1, 0, length: 10, feed: 0.1, rpm: 1000), work(2, 5)], [work(3, 5)]])

const second_column = css("[aria-label='Steps of $2']")

// Takes a step by its handle, and holds it over the top of $2.
fn hold_by_finger(tab: BrowserTab, id: Int) {
  tab.finger_down(handle(id), 12.0, 12.0)
  wait(1s)
  tab.finger_move(second_column, 12.0, 4.0)
}

// A finger, unlike a mouse, doesn't take the focus from the field that was being typed in.
test "a row that's dragged by finger keeps what was just typed in it, as a step of its own" {
  (field, before, typed) = each(("Feed of A", "0.1", "0.05"), ("Speed of A", "1000", "500"))
  tab = open_with(cutting_job, has_touch_screen: true)
  tab.type(field, typed)
  hold_by_finger(tab, 1)
  tab.finger_up()
  expect columns(tab) == "B | A C" and tab.value(field) == typed
  expect readout(tab) == ["17.00", "211 parts an hour"]
  tab.click("Undo")
  expect columns(tab) == "A B | C" and readout(tab)[0] == "17.00"
  tab.click("Undo")
  expect tab.value(field) == before and readout(tab)[0] == "11.00"
}

test "a finger on a handle saves what was just typed at once, before the row is lifted" {
  tab = open_with(cutting_job, has_touch_screen: true)
  tab.type("Feed of A", "0.05")
  expect readout(tab) == ["11.00", "327 parts an hour"]
  tab.finger_down(handle(1), 12.0, 12.0)
  expect readout(tab) == ["17.00", "211 parts an hour"]
}

test "the preview of a finger's drag counts what was just typed in another row" {
  tab = open_with(cutting_job, has_touch_screen: true)
  tab.type("Feed of A", "0.05")
  hold_by_finger(tab, 2)
  expect readout(tab) == ["12.00", "B → $2", "Saves 5.00 s a part"]
  tab.finger_up()
  expect readout(tab) == ["12.00", "300 parts an hour"]
}

type Way = mouse | resting_finger | quick_finger | taps

// Lifts A, and brings it to the top of $2. After a tap, there's no bringing it without dropping it.
fn begin_drag(tab: BrowserTab, way: Way) {
  match way {
    :mouse => {
      tab.hover(handle(1))
      tab.pointer_down()
      tab.point_at(second_column, 12.0, 4.0)
    }
    :resting_finger => hold_by_finger(tab, 1)
    :quick_finger => {
      tab.finger_down(handle(1), 12.0, 12.0)
      tab.finger_move(second_column, 12.0, 4.0)
    }
    :taps => tab.tap(handle(1))
  }
}

fn end_drag(tab: BrowserTab, way: Way) {
  match way {
    :mouse => tab.pointer_up()
    :resting_finger | :quick_finger => tab.finger_up()
    :taps => tab.tap(handle(2))
  }
}

const entries: List<(Text, Text)> = [
  ("Job name", "Pin"),
  ("Name of axis Z", "Z1"),
  ("Name of $1", "Gang"),
  ("Name of $2", "Turret"),
  ("Name of A", "Turn"),
  ("Tool for A", "T1"),
  ("Length of A", "10"),
  ("Feed of A", "0.05"),
  ("Speed of A", "500"),
  ("Extra time of A", "7"),
  ("Number of M1 in $2", "2"),
]

fn saved_and_shown(tab: BrowserTab) -> (Text?, List<Text>) {
  (tab.stored(:local, "job"), readout(tab))
}

test "however a drag begins, an entry in any field counts as if Enter had been pressed" {
  set_time_limit(4m)
  job = job_with_z([[work(1, 5)], [work(2, 5), mark(1)]])
  way = each(Way.mouse, Way.resting_finger, Way.quick_finger, Way.taps)
  tab = open_with(job, has_touch_screen: way != :mouse)

  // These are all the fields but B's six, which are like A's, and the one that Add axis reads.
  expect tab.count(css("input:not([type=file])")) == entries.size + 6 + 1
  for (field, typed) in entries {
    outcomes = [true, false].map(is_entered => {
      tab.store(:local, "job", json.encode(job))
      if is_entered { enter(tab, field, typed) } else { tab.type(field, typed) }
      begin_drag(tab, way)
      held = saved_and_shown(tab)
      expect tab.is_visible("Preview")
      end_drag(tab, way)
      expect columns(tab).starts_with(" | ")
      (held, saved_and_shown(tab))
    })

    expect outcomes[0].0.0 != json.encode(job) and outcomes[1] == outcomes[0]
  }
}

test "a finger's drag drops an entry that makes no sense, and a touch in a field doesn't end one" {
  tab = open_with(cutting_job, has_touch_screen: true)
  tab.type("Feed of A", "0.0x")
  tab.tap("Feed of A")
  expect tab.is_focused("Feed of A") and tab.value("Feed of A") == "0.0x"
  hold_by_finger(tab, 1)
  tab.finger_up()
  expect columns(tab) == "B | A C" and tab.value("Feed of A") == "0.1"
}
