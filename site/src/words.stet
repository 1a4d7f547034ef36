// How figures and names are written on the page.
import ./rules/job { Job, Unit }
import ./rules/operation { AxisDemand, FineDecimal, Hundredths }

pub fn seconds(time: Hundredths) -> Text {
  require time >= 0

  "{(time / 100).with_commas()}.{(time % 100).zero_pad(2)}"
}

// Controls call their programs $1, $2 and so on.
pub fn channel(program: Int) -> Text { "${program + 1}" }

pub fn channels(programs: [Int]) -> Text { listed(programs.map(channel)) }

// Names a step with its program, as in "Drill ($2)".
pub fn named(job: Job, id: Int) -> Text {
  place = job.place_of(id) else return "A deleted step"
  "{job.step(place).title()} ({channel(place.program)})"
}

pub fn axis_name(job: Job, id: Int) -> Text {
  job.axes.first_where(axis => axis.id == id)?.name else "A deleted axis"
}

// A tool sits on one post, so the setter has to know if a move would need it on another as well.
pub fn shared_tool(job: Job, id: Int) -> Text? {
  users = job.tool_users(id)
  if users.size < 2 { return none }
  "{(try job.operation(id)).tool.trim()} would be used from {channels(users)}"
}

pub fn marks(numbers: [Int]) -> Text {
  var names = List<Text>()
  for mark in numbers { names.push_unique("M{mark}") }
  listed(names)
}

pub fn listed(items: [Text]) -> Text {
  if items.size < 2 { return items.join("") }
  "{items[..items.size - 1].join(", ")} and {items[items.size - 1]}"
}

pub fn speed(rpm: Int) -> Text {
  if rpm == 0 { "held still" } else { "at {rpm.with_commas()} rpm" }
}

// A rate has all of its decimals, so that two which clash never look the same.
pub fn motion(demand: AxisDemand, unit: Unit) -> Text {
  match demand {
    :held => "held still"
    :fed(0) => "fed at no set rate"
    :fed(rate) => "fed at {without_last_zeros(FineDecimal.units(rate))} {unit.label}/min"
    :moved => "moved"
  }
}

fn without_last_zeros(number: FineDecimal) -> Text {
  var text = "{number}"
  while text.ends_with("0") { text.truncate(text.size - 1) }
  text.strip_suffix(".") else text
}

expect motion(:fed(30_000_000), :millimeter) == "fed at 300 mm/min"
expect motion(:fed(1_200_010), :inch) == "fed at 12.0001 in/min"
expect seconds(5) == "0.05" and seconds(123_450) == "1,234.50"
expect channels([1]) == "$2" and channels([0, 1, 3]) == "$1, $2 and $4"
