import system { FakeLog, FakeStdout }

test "the ranges follow the roadworks, and keep their coverage" {
  var stdout = FakeStdout.new()
  _ = with Console = edit stdout, Log = FakeLog.new() { main() }
  expect stdout.out.utf8_lossy().trim_end() == """
    The last trip of March
      3 stops, timetable 6 min: 50.0% 6.0 to 6.9 min, 90.0% 5.6 to 7.8 min
      12 stops, timetable 24 min: 50.0% 24.3 to 27.4 min, 90.0% 22.7 to 34.5 min
    The last trip of April, with roadworks
      3 stops, timetable 6 min: 50.0% 7.8 to 10.3 min, 90.0% 6.7 to 13.9 min
      12 stops, timetable 24 min: 50.0% 31.6 to 40.7 min, 90.0% 26.6 to 52.6 min
    The last trip of May
      3 stops, timetable 6 min: 50.0% 6.0 to 6.6 min, 90.0% 5.7 to 7.5 min
      12 stops, timetable 24 min: 50.0% 23.5 to 27.1 min, 90.0% 22.3 to 30.8 min
    Coverage achieved
      3 stops, aiming at 50.0%: 50.1%, with 3 unbounded
      3 stops, aiming at 90.0%: 90.2%, with 31 unbounded
      12 stops, aiming at 50.0%: 50.0%, with 4 unbounded
      12 stops, aiming at 90.0%: 90.1%, with 31 unbounded
    """
}
