test "the first level is the mean of the first readings" {
  var baseline = Baseline.new(3)
  for reading in [i32(10), 50, 30] {
    expect baseline.level() is none
    baseline.add(reading)
  }

  expect baseline.level() == 30
}

test "the level settles exactly on a new slope" (before: i32, after: i32) {
  var baseline = Baseline.new(4)
  for _ in 0..4 { baseline.add(before) }
  expect baseline.level() == before

  for _ in 0..100 { baseline.add(after) }
  expect baseline.level() == after
}

test "one stray reading has only its share of the weight" {
  var baseline = Baseline.new(100)
  for _ in 0..100 { baseline.add(-7) }
  baseline.add(993)
  expect baseline.level() == 3
}
