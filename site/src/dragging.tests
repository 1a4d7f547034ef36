// A finger, unlike a mouse, doesn't take the focus from the field that was being typed in.
import test_tabs { BrowserTab, css, wait }
import ./helpers { columns, open_with }
import ./rules/editing
import ./rules/helpers as jobs { job_of, work }
import ./rules/job { Job }

with test_tabs

// A takes 6 s, and B and C take 5 s each.
fn cutting_job() -> Job {
  var job = job_of([[work(1, 0, rpm: 1000), work(2, 5)], [work(3, 5)]])
  editing.change_operation(edit job, 1, it => {
    it.length = 10
    it.feed = 0.1
  })

  job
}

const second_column = css("[aria-label='Steps of $2']")

fn handle(id: Int) -> Text { css("li:has(#step-{id}) > button") }

// Takes a step by its handle, and holds it over the top of $2.
fn hold_by_finger(tab: BrowserTab, id: Int) {
  tab.finger_down(handle(id), 12.0, 12.0)
  wait(1s)
  tab.finger_move(second_column, 12.0, 4.0)
}

fn figures(tab: BrowserTab) -> List<Text> { tab.texts(css(".readout p")) }

test "a row that's dragged by finger keeps what was just typed in it, as a step of its own" {
  (field, before, typed) = each(("Feed of A", "0.1", "0.05"), ("Speed of A", "1000", "500"))
  tab = open_with(cutting_job(), has_touch_screen: true)
  tab.type(field, typed)
  hold_by_finger(tab, 1)
  tab.finger_up()
  expect columns(tab) == "B | A C" and tab.value(field) == typed
  expect figures(tab) == ["17.00", "211 parts an hour"]
  tab.click("Undo")
  expect columns(tab) == "A B | C" and figures(tab)[0] == "17.00"
  tab.click("Undo")
  expect tab.value(field) == before and figures(tab)[0] == "11.00"
}

test "the preview of a finger's drag counts what was just typed in another row" {
  tab = open_with(cutting_job(), has_touch_screen: true)
  tab.type("Feed of A", "0.05")
  hold_by_finger(tab, 2)
  expect figures(tab) == ["12.00", "B → $2", "Saves 5.00 s a part"]
  tab.finger_up()
  expect figures(tab) == ["12.00", "300 parts an hour"]
}
