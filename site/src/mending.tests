// Pressing a mending button saves what was being typed, which may change the checks under it.
import test_tabs { BrowserTab, css }
import ./helpers { columns, open_with }
import ./rules/helpers as jobs { job_of, mark, work }
import ./rules/job { Job, Step }
import ./rules/operation { Rpm }

with test_tabs

fn three_cuts(first_id: Int, rpm: Rpm) -> List<Step> {
  cuts = [0, 1, 2].map(n => work(first_id + n, 5, rpm: rpm))
  [cuts[0], mark(100), cuts[1], mark(101), cuts[2]]
}

// A, B and C clash with D, E and F, one pair at a time.
fn three_clashes() -> Job { job_of([three_cuts(1, 1000), three_cuts(4, 2000)]) }

fn press(tab: BrowserTab, button: Str, is_by_finger: Bool) {
  if is_by_finger { tab.tap(button) } else { tab.click(button) }
}

fn offered(tab: BrowserTab) -> List<Text> { tab.texts(css(".finding button")) }

test "a button mends the pair that it named, though an entry has put another in its place" {
  is_by_finger = each(false, true)
  tab = open_with(three_clashes(), has_touch_screen: is_by_finger)
  tab.type("Speed of D", "1000")
  press(tab, "Make E wait", is_by_finger)
  expect columns(tab) == "A M100 B M102 M101 C | D M100 M102 E M101 F"
  expect tab.value("Speed of D") == "1000" and tab.texts(css(".cycle")) == ["20.00"]
  expect offered(tab) == ["Make F wait"]
  tab.click("Undo")
  expect tab.value("Speed of D") == "1000" and offered(tab) == ["Make E wait", "Make F wait"]
}

test "it adds no mark if the entry has cured that pair" {
  is_by_finger = each(false, true)
  tab = open_with(three_clashes(), has_touch_screen: is_by_finger)
  tab.type("Speed of E", "1000")
  press(tab, "Make E wait", is_by_finger)
  expect columns(tab) == "A M100 B M101 C | D M100 E M101 F"
  expect tab.texts(css(".cycle")) == ["15.00"] and offered(tab) == ["Make D wait", "Make F wait"]
}
