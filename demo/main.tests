import system { FakeLog, FakeStdout }

test "the ranges follow the roadworks, and keep their coverage" {
  var stdout = FakeStdout.new()
  _ = with Console = edit stdout, Log = FakeLog.new() { main() }
  expect stdout.out.utf8_lossy().trim_end() == """
    The last trip of March
      3 stops, timetable 6 min: 50.0% 6.0 to 6.9 min, 90.0% 5.6 to 7.9 min
      12 stops, timetable 24 min: 50.0% 24.2 to 27.6 min, 90.0% 22.7 to 34.8 min
    The last trip of April, with roadworks
      3 stops, timetable 6 min: 50.0% 7.9 to 10.4 min, 90.0% 6.7 to 14.0 min
      12 stops, timetable 24 min: 50.0% 31.5 to 39.5 min, 90.0% 26.6 to 54.5 min
    The last trip of May
      3 stops, timetable 6 min: 50.0% 6.0 to 6.6 min, 90.0% 5.7 to 7.5 min
      12 stops, timetable 24 min: 50.0% 23.5 to 27.1 min, 90.0% 22.1 to 30.8 min
    Coverage achieved
      3 stops, aiming at 50.0%: 50.1%, with 3 unbounded
      3 stops, aiming at 90.0%: 90.2%, with 33 unbounded
      12 stops, aiming at 50.0%: 49.9%, with 3 unbounded
      12 stops, aiming at 90.0%: 90.0%, with 33 unbounded
    """
}
