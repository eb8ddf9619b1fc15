fn lag_after(lag: Size, late_by: Size, largest: Size) -> Size {
  crowd = Crowd { start: 0, largest }
  var lateness = Lateness { lag, round_start: 1_000_000, peak: lag, crowd }
  _ = lateness.add(late_by, judged: 1_000_000)
  lateness.lag
}

test lag_after {
  0, 0, 9000        => 0
  0, 500_000, 9000  => 1
  1, 0, 9000        => 0
  1000, 0, 9000     => 990
  1000, 1000, 9000  => 1000
  1000, 1201, 9000  => 1003
  1000, 99000, 9000 => 1101
  1000, 99000, 1020 => 1020
}

test "a round of outcomes that are on time ends with the 201st, and gives its highest lag" {
  var lateness = Lateness.new(lag: 50, judged: 0)
  for judged in 0..200 { expect lateness.add(0, judged) is none }
  expect lateness.add(0, judged: 200) == 50

  for judged in 201..401 { expect lateness.add(0, judged) is none }
  expect lateness.add(0, judged: 401) == 0
}

test "a round doesn't end in the middle of a batch" {
  var lateness = Lateness.new(lag: 0, judged: 0)
  for judged in 0..5000 {
    peak = lateness.add(late_by: judged % 1000, judged)
    expect peak == if judged > 0 and judged % 1000 == 0 { 999 } else { none }
  }
}

// The largest crowd among outcomes that are this late, in turn.
fn largest_crowd(count: Int, late_by: fn(Int) -> Int) -> Size {
  var lateness = Lateness.new(lag: 0, judged: 0)
  for judged in 0..count { _ = lateness.add(late_by(judged), judged) }
  expect lateness.lag_limit() == lateness.largest_crowd()
  lateness.largest_crowd()
}

test "a crowd is as large as the number of predictions that were open together" {
  expect largest_crowd(5000, _ => 0) == 1
  expect largest_crowd(5000, judged => min(judged, 999)) == 1000
  expect largest_crowd(5000, judged => judged % 300) == 300

  // A backlog after outcomes that were on time.
  expect largest_crowd(5000, judged => max(judged - 4321, 0)) == 679

  // Each day's last hundred outcomes were predicted before its first.
  expect largest_crowd(50_000, judged => if judged % 5000 < 4900 { 0 } else { judged % 5000 })
    == 101
}
