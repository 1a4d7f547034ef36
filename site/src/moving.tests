// Suggested moves, and previews from a row's menu. Drags are in dragging.tests.
import test_tabs { BrowserTab, css, open_tab, wait }
import ./helpers as page_helpers {
  choose, enter, false_saving_job, half_typed_job, mistyped_job, one_tool_twice, open_with, readout,
  untimed_preview,
}
import ./rules/helpers as jobs { job_of, job_with_z, mark, work }
import ./rules/job { Job, Step }
import ./rules/operation { AxisUse }

with test_tabs

test "a suggestion is previewed, dismissed and applied" {
  tab = open_tab("/")
  cross_drill = css(".suggestion b", text: "Cross drill → $2")
  expect tab.texts(css(".suggestion .gain"))[0] == "−3.57 s"
  tab.click(cross_drill)

  // It can hold Z with Mill flats, but not while Thread moves it, so the move needs a mark.
  expect readout(tab) == ["36.02", "Cross drill → $2", "Saves 3.57 s a part", "Adds M101"]
  expect tab.texts(css(".lane:nth-child(2) .moved span, .saving")) == ["Cross drill", "−3.57 s"]
  tab.click("Dismiss")
  expect readout(tab) == ["39.59", "90 parts an hour"]
  tab.click(cross_drill)
  tab.click("Apply")
  expect readout(tab) == ["36.02", "99 parts an hour"]
  expect page_helpers.columns(tab).split_text(" | ").list() == [
    "Feed bar Face M100 Rough turn M110 Finish turn Groove Thread M101 "
      + "Mill flats M120 M130 Part off M140",
    "M100 Spot Drill M110 M101 Cross drill M120",
    "Back face Back drill Bore seat Tap Eject M120 Pick off M130 M140",
  ]
  expect tab.count(css(".finding")) == 0
}

test "the first example no longer offers to cut its groove during the finish turn" {
  tab = open_tab("/")
  expect tab.texts(css(".suggestion b:first-child")) == ["Cross drill → $2", "Mill flats → $2"]
  choose(tab, "Groove", "Preview a move to $2")
  expect readout(tab)[..3] == ["39.59", "Groove → $2", "No change"]
}

test "only the six best moves are suggested, with the largest saving first" {
  tab = open_with(job_of([List.filled_by(8, index => work(index + 1, index + 1)), []]))
  expect readout(tab) == ["36.00", "100 parts an hour"]
  expect tab.texts(css(".suggestion b:first-child"))
    == ["H → $2", "G → $2", "F → $2", "E → $2", "D → $2", "C → $2"]
  expect tab.texts(css(".suggestion .gain"))
    == ["−8.00 s", "−7.00 s", "−6.00 s", "−5.00 s", "−4.00 s", "−3.00 s"]
}

test "a suggestion says which marks it adds, and adds them" {
  tab = open_with(job_of([
    [work(1, 2), work(2, 4, after: [1]), work(3, 5, after: [1], is_pinned: true)],
    [],
  ]))
  expect tab.texts(css(".suggestion > *")) == ["B → $2", "−4.00 s", "At the top, adding M100"]
  tab.click(css(".suggestion"))
  expect tab.is_visible("Adds M100")
  tab.click("Apply")
  expect page_helpers.columns(tab) == "A M100 C | M100 B"
}

fn two_speeds(beside: List<Step>) -> Job {
  (a, c) = (work(1, 5, rpm: 1000, is_pinned: true), work(3, 4, rpm: 2000, is_pinned: true))
  job_of([[a, work(2, 4, rpm: 2000), c], beside])
}

const on_sub = work(4, 5, rpm: 3000, drive: :sub, is_pinned: true)

test "a move adds the mark that keeps two speeds apart" {
  tab = open_with(two_speeds([on_sub]))
  expect readout(tab)[0] == "13.00"
  expect tab.texts(css(".suggestion > *")) == ["B → $2", "−4.00 s", "After D, adding M100"]
  if each(true, false) {
    tab.click(css(".suggestion"))
  } else {
    choose(tab, "B", "Preview a move to $2")
  }

  tab.click("Apply")
  expect page_helpers.columns(tab) == "A M100 C | D M100 B"
  expect readout(tab) == ["9.00", "400 parts an hour"] and tab.count(css(".finding")) == 0
}

test "a move that would make a clash gets a mark, and isn't dropped" {
  tab = open_with(two_speeds([]))
  expect tab.texts(css(".suggestion b")) == ["B → $2", "−4.00 s"]
  tab.click(css(".suggestion"))
  tab.click("Apply")
  expect page_helpers.columns(tab) == "A M100 C | M100 B"
}

test "a move keeps a tool's uses apart, and says which columns would then use it" {
  tab = open_with(one_tool_twice)
  note = "T1 would be used from $1 and $2"
  expect tab.texts(css(".suggestion > *")) == ["B → $2", "−4.00 s", "At the top, adding M100", note]
  if each(true, false) {
    tab.click(css(".suggestion"))
  } else {
    choose(tab, "B", "Preview a move to $2")
  }

  expect readout(tab) == ["9.00", "B → $2", "Saves 4.00 s a part", "Adds M100", note]
  tab.click("Apply")
  expect page_helpers.columns(tab) == "A M100 C | M100 B" and tab.count(css(".finding")) == 0
}

test "nothing is said of a tool that goes with its only operation" {
  tab = open_with(one_tool_twice)
  choose(tab, "C", "Preview a move to $2")
  expect readout(tab) == ["9.00", "C → $2", "Saves 4.00 s a part"]
}

// A moves Z, B holds it, and C has this use of it.
fn three_on_z(use: AxisUse) -> Job {
  (a, c) = (work(1, 5, is_pinned: true, z: :moves), work(3, 4, is_pinned: true, z: use))
  job_with_z([[a, work(2, 4, z: :holds), c], []])
}

test "a move may run beside another that holds the axis, but waits for one that moves it" {
  tab = open_with(three_on_z(:holds))
  expect readout(tab)[0] == "13.00"
  expect tab.texts(css(".suggestion > *")) == ["B → $2", "−4.00 s", "At the top, adding M100"]
  tab.click(css(".suggestion"))
  tab.click("Apply")
  expect page_helpers.columns(tab) == "A M100 C | M100 B" and tab.count(css(".finding")) == 0
}

test "a saving that an axis rules out isn't suggested, and its preview counts the marks" {
  tab = open_with(three_on_z(:moves))
  expect tab.is_visible("No safe move was found that shortens the cycle.")
  choose(tab, "B", "Preview a move to $2")
  expect readout(tab)[..3] == ["13.00", "B → $2", "No change"]
  tab.click("Apply")
  expect page_helpers.columns(tab) == "A M100 M101 C | M100 B M101"
  expect tab.count(css(".finding")) == 0
}

test "an edit ends a preview, whether it's made here or in another tab" {
  tab = open_tab("/")
  cross_drill = css(".suggestion b", text: "Cross drill → $2")
  tab.click(cross_drill)
  enter(tab, "Speed of Tap", "600")
  expect not tab.is_visible("Apply")
  tab.click(cross_drill)
  expect tab.is_visible("Apply")
  enter(open_tab("/"), "Speed of Tap", "700")
  expect not tab.is_visible("Apply") and tab.value("Speed of Tap") == "700"
}

test "any operation can be previewed in another column, even at a loss" {
  tab = open_with(job_of([[work(1, 2)], [work(2, 5)]]))
  choose(tab, "A", "Preview a move to $2")
  expect readout(tab) == ["7.00", "A → $2", "Costs 2.00 s a part"]
}

test "a pinned operation can be previewed on request, but not in a column out of reach" {
  var job = job_of([[work(1, 2, is_pinned: true), work(2, 5, is_pinned: true)], [], []])
  job.programs[2].reach = :sub
  tab = open_with(job)
  expect tab.count(css(".suggestion")) == 0
  choose(tab, "A", "Preview a move to $2")
  expect readout(tab) == ["5.00", "A → $2", "Saves 2.00 s a part"]
  choose(tab, "A", "Preview a move to $3")
  expect tab.is_visible("No safe place for A was found in $3. Drag it there to see why.")
  expect not tab.is_visible("Apply")
}

fn advice(tab: BrowserTab) -> List<Text> {
  tab.texts(css("[aria-label='Suggested moves'] :is(.suggestion b, .obstacle)"))
}

test "nothing is suggested until every cut is timed" {
  tab = open_with(half_typed_job)
  expect advice(tab) == ["A cut needs timing before moves are suggested: A ($1)."]
  enter(tab, "Feed of A", "0.2")
  expect readout(tab)[0] == "14.00" and advice(tab) == ["B → $2", "−4.00 s"]
}

test "nothing is suggested until every mark has a partner" {
  tab = open_with(mistyped_job)
  expect advice(tab) == ["A mark needs a partner before moves are suggested: M100 and M101."]
  expect not tab.is_visible("No safe move was found that shortens the cycle.")
  enter(tab, "Number of M101 in $2", "100")
  expect tab.count(css(".obstacle")) == 0
  expect tab.is_visible("No safe move was found that shortens the cycle.")
}

test "the list of suggestions names all that has to be put right first" {
  var job = half_typed_job
  job.programs += job_of([[mark(1), mark(2), mark(3)], [mark(2), mark(1)]]).programs
  expect advice(open_with(job)) == [
    "Moves are suggested once every program can finish.",
    "A cut needs timing before moves are suggested: A ($1).",
    "A mark needs a partner before moves are suggested: M3.",
  ]
}

test "a preview promises no saving while a cut isn't timed, and can still be applied" {
  tab = open_with(false_saving_job)
  choose(tab, "B", "Preview a move to $2")
  expect readout(tab) == untimed_preview and tab.count(css(".saving")) == 0
  tab.click("Apply")
  expect page_helpers.columns(tab) == "A | B D C"
}

test "a preview says what a move costs once every cut is timed" {
  tab = open_with(false_saving_job)
  enter(tab, "Feed of C", "0.1")
  enter(tab, "Speed of C", "2000")
  choose(tab, "B", "Preview a move to $2")
  expect readout(tab)[..3] == ["20.00", "B → $2", "Costs 4.00 s a part"]
}

const promises: List<Text> = ["an hour", "Saves", "Costs", "No change", "−"]

fn promises_made(tab: BrowserTab) -> List<Text> { promises.filter(it => tab.screen().contains(it)) }

test "whichever number is missing, nothing on the page promises a rate or a saving" {
  set_time_limit(120s)
  (moved, timed) = each(("Cross drill", "Saves"), ("Groove", "No change"), ("Back drill", "Costs"))
  tab = open_tab("/")
  expect promises_made(tab) == ["an hour", "−"]
  for field in ["", "Length of Tap", "Feed of Tap", "Speed of Tap"] {
    if field != "" { enter(tab, field, "") }
    expect promises_made(tab).is_empty() == (field != "")
    choose(tab, moved, "Preview a move to $2")
    if field == "" {
      expect promises_made(tab).has(timed)
    } else {
      expect promises_made(tab).is_empty() and readout(tab)[1] == "or more: a cut isn't timed"
      tab.click("Undo")
    }
  }
}

test "a large job is searched in the background, and an edit starts the search again" {
  first = [work(1, 2), work(2, 9, is_pinned: true)]
  tab = open_with(job_of([first + List.filled(25, mark(1)), List.filled(25, mark(1))]))
  expect tab.is_visible("Looking for moves…")
  enter(tab, "Extra time of A", "3")
  wait(1s)
  expect tab.texts(css(".suggestion b")) == ["A → $2", "−3.00 s"]
  enter(tab, "Extra time of A", "4")
  expect tab.count(css(".suggestion")) == 0
}
