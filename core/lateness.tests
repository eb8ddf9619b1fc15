fn lag_after(lag: Size, late_by: Size, most_open: Size) -> Size {
  var lateness = Lateness.new(lag, judged: 1_000_000)
  _ = lateness.add(late_by, judged: 1_000_000, most_open)
  lateness.lag
}

test lag_after {
  0, 0, 9000        => 0
  0, 500_000, 9000  => 1
  1, 0, 9000        => 0
  1000, 0, 9000     => 990
  1000, 1000, 9000  => 1000
  1000, 1201, 9000  => 1003
  1000, 99000, 9000 => 1101
  1000, 99000, 1020 => 1020
}

test "a round of outcomes that are on time ends with the 201st, and gives its highest lag" {
  var lateness = Lateness.new(lag: 50, judged: 0)
  for judged in 0..200 { expect lateness.add(0, judged, most_open: 50) is none }
  expect lateness.add(0, judged: 200, most_open: 50) == 50

  for judged in 201..401 { expect lateness.add(0, judged, most_open: 50) is none }
  expect lateness.add(0, judged: 401, most_open: 50) == 0
}

test "a round doesn't end in the middle of a batch" {
  var lateness = Lateness.new(lag: 0, judged: 0)
  for judged in 0..5000 {
    peak = lateness.add(late_by: judged % 1000, judged, most_open: 1000)
    expect peak == if judged > 0 and judged % 1000 == 0 { 999 } else { none }
  }
}
