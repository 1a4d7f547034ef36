// Jobs to start from. The first is sound, and the others each show a mistake.
import ./job { Axis, Job, Mark, Program, Step, Unit }
import ./operation { AxisUse, Distance, Drive, Operation, Rpm, Seconds }

// These are a length, a feed and a speed.
type Cut = (Distance, Distance, Rpm)

pub fn blank(unit: Unit) -> Job { Job { unit, programs: [Program {}, Program {}] } }

const headstock = Axis { id: 1, name: "Z" }

// The headstock feeds the bar for turning and drilling alike, so those share a feed and a speed. It
// goes to and fro for a thread and to grip new bar, and is held for all that cuts across the bar.
pub fn valve_stem() -> Job {
  gang: List<Step> = [
    with_z(:moves, handle(1, "Feed bar", 1.8)),
    with_z(:holds, cut(2, "T11", "Face", (6.5, 0.05, 3600), 0.4, after: [1])),
    wait(21, 100),
    with_z(:feeds, cut(3, "T12", "Rough turn", (28, 0.08, 3600), 0.5, after: [2])),
    wait(22, 110),
    with_z(:feeds, cut(4, "T13", "Finish turn", (28, 0.05, 4800), 0.5, after: [3])),
    with_z(:holds, cut(5, "T14", "Groove", (2.4, 0.01, 4800), 0.6, after: [3])),
    with_z(:moves, cut(6, "T15", "Thread", (72, 1, 1500), 1.4, after: [4, 5])),
    with_z(:holds, cut(7, "T16", "Mill flats", (18, 0.06, 5000), 0.8, drive: :main_live, after: [
      4,
    ])),
    with_z(:holds, cut(11, "T17", "Cross drill", (8, 0.03, 6000), 0.9, drive: :main_live, after: [
      10,
    ])),
    wait(24, 120),
    wait(25, 130),
    with_z(:holds, cut(8, "T10", "Part off", (6.5, 0.04, 3000), 0.5, drive: :both, after: [18])),
    wait(26, 140),
  ]
  turret: List<Step> = [
    wait(27, 100),
    with_z(:feeds, cut(9, "T21", "Spot", (2, 0.08, 3600), 0.6, after: [2])),
    with_z(:feeds, cut(10, "T22", "Drill", (24, 0.08, 3600), 0.9, after: [9])),
    wait(28, 110),
    wait(30, 120),
  ]
  back: List<Step> = [
    cut(12, "T31", "Back face", (6, 0.04, 4000), 0.5, drive: :sub),
    cut(13, "T32", "Back drill", (16, 0.04, 2500), 0.8, drive: :sub, after: [12]),
    cut(14, "T33", "Bore seat", (12, 0.03, 3200), 0.6, drive: :sub, after: [13]),
    cut(15, "T34", "Tap", (24, 1, 500), 1.2, drive: :sub, after: [14]),
    handle(17, "Eject", 1.5, drive: :sub, after: [15]),
    wait(31, 120),
    with_z(:holds, handle(18, "Pick off", 1.2, drive: :both, rpm: 3000, after: [6, 7, 11, 17])),
    wait(32, 130),
    wait(33, 140),
  ]
  Job {
    name: "Valve stem, 303 stainless",
    axes: [headstock],
    programs: [
      Program { name: "Gang slide", reach: :main, steps: gang },
      Program { name: "Turret", steps: turret },
      Program { name: "Back post", reach: :sub, steps: back },
    ],
  }
}

pub fn spindle_clash() -> Job {
  gang: List<Step> = [
    cut(1, "T1", "Face", (0.2, 0.002, 6000), 0.4),
    cut(2, "T2", "Turn", (1.2, 0.002, 6000), 0.5, after: [1]),
    wait(11, 100),
    cut(3, "T3", "Part off", (0.2, 0.001, 4000), 0.5, after: [2, 5]),
  ]
  drills: List<Step> = [
    cut(4, "T21", "Drill", (0.6, 0.002, 6000), 0.6, after: [1]),
    cut(5, "T22", "Ream", (0.6, 0.006, 1500), 0.6, after: [4]),
    wait(12, 100),
  ]
  Job {
    name: "Brass bushing",
    unit: :inch,
    programs: [
      Program { name: "Gang slide", steps: gang },
      Program { name: "End post", steps: drills },
    ],
  }
}

pub fn crossed_waits() -> Job {
  gang: List<Step> = [
    cut(1, "T1", "Face", (4, 0.04, 4000), 0.5),
    cut(2, "T2", "Turn", (20, 0.06, 4000), 0.5, after: [1]),
    wait(11, 100),
    wait(12, 110),
    cut(3, "T3", "Part off", (4, 0.03, 3000), 0.5, drive: :both, after: [6]),
  ]
  back: List<Step> = [
    cut(4, "T31", "Back chamfer", (4, 0.03, 3000), 0.5, drive: :sub),
    handle(5, "Eject", 1.5, drive: :sub, after: [4]),
    wait(13, 110),
    handle(6, "Pick off", 1.2, drive: :both, rpm: 3000, after: [2, 5]),
    wait(14, 100),
  ]
  Job {
    name: "Dowel pin",
    programs: [
      Program { name: "Gang slide", reach: :main, steps: gang },
      Program { name: "Back post", reach: :sub, steps: back },
    ],
  }
}

fn cut(
  id: Int,
  tool: Str,
  name: Str,
  numbers: Cut,
  extra: Seconds,
  drive: Drive = :main,
  after: List<Int> = [],
) -> Step {
  (length, feed, rpm) = numbers
  Step { id, action: :run(Operation { name, tool, length, feed, rpm, extra, drive, after }) }
}

// Handling the part takes a fixed time, and can't be given to another program.
fn handle(
  id: Int,
  name: Str,
  extra: Seconds,
  drive: Drive = :main,
  rpm: Rpm? = none,
  after: List<Int> = [],
) -> Step {
  Step { id, action: :run(Operation { name, rpm, extra, drive, after, is_pinned: true }) }
}

fn with_z(use: AxisUse, take step: Step) -> Step {
  if edit step.action is :run(operation) { operation.set_use(headstock.id, use) }
  step
}

fn wait(id: Int, mark: Mark) -> Step { Step { id, action: :wait(mark) } }
