import ./helpers { Sketch, clashes_seen, each_job, job_of, work }
import ./job { Step }

fn found(columns: List<List<Step>>) -> List<Text> {
  clashes(Plan(job_of(columns))).map(clash => {
    span = clash.shared_time()
    "{name_of(clash.over)} {clash.first.id}+{clash.second.id} {span.start}-{span.end}"
  })
}

fn name_of(resource: Resource) -> Text {
  match resource {
    :spindle(spindle) => "{spindle.name}"
    :tool(key) => key
    :axis(id) => "axis {id}"
  }
}

test "different speeds clash for as long as they overlap" {
  expect found([[work(1, 2), work(2, 5, rpm: 900)], [work(3, 4, rpm: 800)]]) == ["main 3+2 200-400"]
}

test "tools may share a speed, use different spindles, or follow each other at once" {
  expect found([[work(1, 5, rpm: 900)], [work(2, 4, rpm: 900)]]).is_empty()
  expect found([[work(1, 5, rpm: 900)], [work(2, 4, rpm: 800, drive: :sub)]]).is_empty()
  expect found([[work(1, 5, rpm: 900)], [work(2, 5), work(3, 4, rpm: 800)]]).is_empty()
}

test "a live tool clashes with turning, even at its own speed, but not with another live tool" {
  milling = work(1, 5, rpm: 900, drive: :main_live)
  expect found([[milling], [work(2, 4, rpm: 900)]]) == ["main 1+2 0-400"]
  expect found([[milling], [work(2, 4, rpm: 800, drive: :main_live)]]).is_empty()
}

test "a part held by both spindles clashes with work on either" {
  parting = work(1, 5, rpm: 900, drive: :both)
  expect found([[parting], [work(2, 4, rpm: 800, drive: :sub)]]) == ["sub 1+2 0-400"]
}

test "tools match whatever their case and outer spaces, and a blank matches nothing" {
  for (a, b) in [("T1", "t1"), (" T1", "T1\u{a0}"), ("Fräser", "FRÄSER")] {
    expect found([[work(1, 5, tool: a)], [work(2, 4, tool: b)]]).size == 1
  }

  for (a, b) in [("T1", "T11"), ("T1", "T 1"), ("T1", ""), ("", ""), (" ", " ")] {
    expect found([[work(1, 5, tool: a)], [work(2, 4, tool: b)]]).is_empty()
  }
}

test "a tool doesn't clash with itself, or when it's handed on at once" {
  expect found([[work(1, 5, tool: "T1")], [work(2, 5), work(3, 4, tool: "T1")]]).is_empty()
}

test "the main spindle's clashes are listed first, then the sub's and then the tools'" {
  (a, b) = (work(1, 1, tool: "T1"), work(2, 1, tool: "T1"))
  (c, d) = (work(3, 1, rpm: 800, drive: :sub), work(4, 1, rpm: 900, drive: :sub))
  expect found([[a, c, work(5, 1, rpm: 800)], [b, d, work(6, 1, rpm: 900)]])
    == ["main 5+6 200-300", "sub 3+4 100-200", "t1 1+2 0-100"]
}

test "the clashes are those seen by watching the lathe, each listed once" (
  sketch: Sketch,
  seed: u32,
) {
  plan = Plan(each_job(sketch, seed))
  seen = clashes_seen(plan)
  expect clashes(plan).size == seen.size
  for clash in clashes(plan) {
    expect (seen.get(clash.id()) else 0) * 100 == clash.shared_time().length()
  }

  for pair, _ in seen { expect clashes(plan).any(clash => clash.id() == pair) }
}
