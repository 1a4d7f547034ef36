test "a cut takes its length over its feed a minute, and then any extra time" {
  turn = Operation { length: 30, feed: 0.05, rpm: 4000, extra: 0.8 }
  expect turn.cutting_time() == 900
  expect turn.duration() == 980
}

test "a time is rounded to the nearest hundredth" {
  expect Operation { length: 1, feed: 0.03, rpm: 3000 }.duration() == 67
  expect Operation { length: 1, feed: 0.06, rpm: 3000 }.duration() == 33
}

test "the slowest cut that can be typed doesn't overflow" {
  expect Operation { length: 10_000, feed: 0.00001, rpm: 1 }.duration() == 6_000_000_000_000
}

test "a cut with no feed or no speed is untimed, but a dwell isn't" {
  expect Operation { length: 5, rpm: 3000 }.is_untimed()
  expect Operation { length: 5, feed: 0.1, rpm: 0 }.is_untimed()
  expect not Operation { extra: 2 }.is_untimed()
}

test "what each drive asks of the main and the sub spindle" {
  demands = Drive.all.map(drive => {
    operation = Operation { rpm: 900, drive }
    (operation.demand(:main) else -1, operation.demand(:sub) else -1)
  })

  expect demands == [(900, -1), (-1, 900), (900, 900), (0, -1), (-1, 0), (-1, -1)]
  expect Operation { extra: 2 }.demand(:main) is none
}
