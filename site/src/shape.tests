const bell = Shape {
  main: Hump { center: 50, spread: 100 },
  second: Hump { center: 10, spread: 20 },
}

test "a hump agrees with a table of the normal distribution" {
  weights = bell.weights()
  millionths = [50, 40, 70].map(score => (weights.at(score) + 500) / 1000)
  expect millionths == [39_894, 24_197, 5399]
}

test "the second hump holds its percentage of the group" {
  shape = Shape { ..bell, main: Hump { center: 80, spread: 50 }, second_percent: 30 }
  expect (shape.weights().below(40) - 300_000_000).abs() <= 1000
}

test "every shape adds up to the whole group, but for rounding" (shape: Shape) {
  expect shape.heights().sum().is_near(1.0, 1e-12)
}

test "pulling a peak twice as high halves its spread" {
  var shape = bell
  shape.pull(:main, 45, 2.0 * bell.peak(:main))
  expect shape == Shape { ..bell, main: Hump { center: 45, spread: 50 } }
}

test "a peak that's pulled too far stops at the limit" {
  var shape = bell
  shape.pull(:main, 50, 9.0)
  expect shape.main.spread == min_spread
  shape.pull(:main, 50, -1.0)
  expect shape.main.spread == max_spread
}

test "pulling a peak to where it is changes nothing" (before: Shape) {
  for part in before.parts() {
    var shape = copy before
    shape.pull(part, before.hump(part).center, before.peak(part))
    expect shape == before
  }
}
