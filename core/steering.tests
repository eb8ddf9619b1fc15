const ninety = Steering { level: 0.9, patience: 10 }

// The opposite side has had the same outcomes.
fn side_after(misses: Int, hits: Int) -> Side {
  var side = Side.new()
  for _ in 0..hits { side.record(ninety, is_miss: false, opposite: side) }
  for _ in 0..misses { side.record(ninety, is_miss: true, opposite: side) }
  side
}

test can_support {
  0.5, 2    => false
  0.5, 3    => true
  0.9, 18   => false
  0.9, 19   => true
  0.97, 65  => false
  0.97, 66  => true
  0.99, 198 => false
  0.99, 199 => true
}

test "a new side uses the percentile of its level" {
  expect Side.new().rank(ninety, 18) == 0
  expect Side.new().rank(ninety, 19) == 1
  expect Side.new().rank(ninety, 999) == 50
}

test "misses move the rank outward, until there's no limit" {
  expect side_after(misses: 1, hits: 0).rank(ninety, 999) == 45
  expect side_after(misses: 10, hits: 0).rank(ninety, 999) == 2
  expect side_after(misses: 11, hits: 0).rank(ninety, 999) == 0
}

test "hits move it inward, until the sides meet" {
  expect side_after(misses: 0, hits: 20).rank(ninety, 999) == 55
  expect side_after(misses: 0, hits: 5000).rank(ninety, 999) == 500
}

test "a side passes the median if the opposite side leaves room" {
  var side = Side.new()
  for _ in 0..5000 { side.record(ninety, is_miss: false, opposite: Side.new()) }
  expect side.rank(ninety, 999) == 950
}

test rank_without_crossing {
  2, 3, 9 => 2
  7, 3, 9 => 7
  8, 3, 9 => 7
  3, 8, 9 => 3
  6, 8, 9 => 5
  8, 6, 9 => 5
  0, 9, 9 => 0
}

test "missing at the allowed rate leaves it where it was" {
  expect side_after(misses: 1, hits: 19).balance == 0
}

test "hits don't make up for too few errors" {
  expect side_after(misses: 0, hits: 1000).rank(ninety, 18) == 0
}

test "a miss is felt at once, however long the run of hits before it" {
  expect side_after(misses: 1, hits: 5000).rank(ninety, 999) == 495
}

test "the most extreme levels don't overflow" {
  steering = Steering { level: each(0.000001, 0.999999), patience: each(1, 1 << 40) }
  var side = Side.new()
  side.record(steering, is_miss: false, opposite: side)
  expect side.rank(steering, 1 << 40) > 0
}

test patience_at {
  0.9, 10, 1     => 10
  0.9, 10, 1000  => 110
  0.99, 10, 1000 => 20
}
