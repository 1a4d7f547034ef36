import ./operation { AxisUse, Distance, Rpm }

fn using(use: AxisUse?, feed: Distance? = 0.1, rpm: Rpm? = 3000) -> Operation {
  var operation = Operation { feed, rpm, drive: :neither }
  operation.set_use(1, use)
  operation
}

test "two uses of an axis conflict, unless both hold it or both feed it" {
  choices: List<AxisUse?> = [none, :holds, :feeds, :moves]
  expect choices.map(a => choices.map(b => disputes(using(a), using(b)).size))
    == [[0, 0, 0, 0], [0, 0, 1, 1], [0, 1, 0, 1], [0, 1, 1, 1]]
}

test "two feeds only go together at exactly the same feed × rpm, above zero" {
  expect disputes(using(:feeds), using(:feeds, 0.05, 6000)).is_empty()
  expect disputes(using(:feeds, 0.00001, 3000), using(:feeds, 0.00001, 3001)) == [:axis(1)]
  for stopped in [using(:feeds, none), using(:feeds, 0), using(:feeds, 0.1, none)] {
    expect disputes(stopped, stopped) == [:axis(1)]
  }
}

test "each axis is judged by itself" {
  var a = using(:holds), b = using(:holds)
  for id in [4, 3, 2] { a.set_use(id, :moves) }
  for id in [3, 4, 5] { b.set_use(id, :holds) }
  expect disputes(a, b) == [:axis(3), :axis(4)]
}
