import ./helpers { Sketch, clashes_seen, job_from, job_of, work }
import ./job { Step }

fn found(columns: List<List<Step>>) -> List<Text> {
  clashes(Plan(job_of(columns)))
    .map(it => "{it.spindle.name} {it.first.id}+{it.second.id} {it.span().start}-{it.span().end}")
}

test "different speeds clash for as long as they overlap" {
  expect found([[work(1, 2), work(2, 5, rpm: 900)], [work(3, 4, rpm: 800)]]) == ["main 3+2 200-400"]
}

test "tools may share a speed, use different spindles, or follow each other at once" {
  expect found([[work(1, 5, rpm: 900)], [work(2, 4, rpm: 900)]]).is_empty()
  expect found([[work(1, 5, rpm: 900)], [work(2, 4, rpm: 800, drive: :sub)]]).is_empty()
  expect found([[work(1, 5, rpm: 900)], [work(2, 5), work(3, 4, rpm: 800)]]).is_empty()
}

test "a live tool clashes with turning, even at its own speed, but not with another live tool" {
  milling = work(1, 5, rpm: 900, drive: :main_live)
  expect found([[milling], [work(2, 4, rpm: 900)]]) == ["main 1+2 0-400"]
  expect found([[milling], [work(2, 4, rpm: 800, drive: :main_live)]]).is_empty()
}

test "a part held by both spindles clashes with work on either" {
  parting = work(1, 5, rpm: 900, drive: :both)
  expect found([[parting], [work(2, 4, rpm: 800, drive: :sub)]]) == ["sub 1+2 0-400"]
}

test "the clashes are those seen by watching the spindles, each listed once" (sketch: Sketch) {
  plan = Plan(job_from(sketch))
  seen = clashes_seen(plan)
  expect clashes(plan).size == seen.size
  for clash in clashes(plan) {
    expect (seen.get(clash.pair()) else 0) * 100 == clash.span().length()
  }

  for pair, _ in seen { expect clashes(plan).any(clash => clash.pair() == pair) }
}
