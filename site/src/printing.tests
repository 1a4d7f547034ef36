// These have the print styles in a window as wide as the paper, less its default margins.
import test_tabs { BrowserTab, css }
import ./helpers { open_with }
import ./rules/examples
import ./rules/helpers as jobs { work }
import ./rules/job { Job, Program }

with test_tabs

table Paper        | width: Int | height: Int {
  a4_portrait      | 717        | 1045
  a4_landscape     | 1045       | 717
  letter_portrait  | 739        | 979
  letter_landscape | 979        | 739
}

fn print(job: Job, paper: Paper) -> BrowserTab {
  tab = open_with(job)
  tab.resize(paper.width, paper.height)
  tab.set_printing(true)
  tab
}

fn fits(tab: BrowserTab, target: Str, paper: Paper) -> Bool {
  tab.bounding_boxes(target).all(box => box.x >= 0.0 and box.x + box.width <= F64(paper.width))
}

test "the valve stem is printed whole, and so is a fourth program" {
  set_time_limit(120s)
  paper = Paper.all[each(0..4)]
  var job = examples.valve_stem()
  if each(false, true) { job.programs.push(Program { steps: [work(40, 2)] }) }
  tab = print(job, paper)
  expect fits(tab, css(".step :is(input, select, .time)"), paper)
  expect not tab.overflows_horizontally(css("html, .board, .scroller, .chain ol, .step input"))
  expect ["Tool for", "Length of", "Feed of", "Speed of", "Extra time of", "Spindle for"].map(
    field => tab.value("{field} Back drill")
  ) == ["T32", "16", "0.04", "2500", "0.80", "sub"]
  expect tab.texts(css("#step-13 ~ .time")) == ["10.40 s"]
  expect tab.texts(css(".mark")).last() == "M140" and fits(tab, css(".mark span"), paper)
  expect tab.texts(css(".chain li")).last() == "$1 Part off" and fits(tab, css(".chain li"), paper)
  tops = ["$1", "$2", "$3"].map(program => tab.bounding_box("Number of M120 in {program}").y)
  expect tops.all(top => (top - tops[0]).abs() < 0.5)
}
