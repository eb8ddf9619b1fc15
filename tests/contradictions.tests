// Edits a saved tracker so that it contradicts itself, and checks that it's refused.
import conformal { Ticket, Tracker }
import json
import ./saves

// Replaces each of these texts in the save that has two levels. A refusal has to be for a broken
// rule, and not for a typo in a test.
fn loads_with(edits: [(Str, Str)]) -> Bool {
  var text: Text = saves.two_levels
  for (from, to) in edits {
    expect text.count(from) == 1
    text = text.replace(from, to)
  }

  _ = json.decode<Tracker>(text) catch e {
    expect "{e}".contains("breaks a rule")
    return false
  }

  true
}

test "the tracker loads as it was saved" {
  var tracker = json.decode<Tracker>(saves.two_levels)
  expect tracker.report(Ticket { horizon: 1, group: "", number: 7 }, 16.0) == [:above, :above]
}

fn loads_with_intervals(intervals: Str) -> Bool {
  issued = `{"level":0.500000,"lower":9,"upper":15},{"level":0.600000,"lower":9,"upper":15}`
  loads_with([(issued, intervals)])
}

test "an open prediction's higher level has to contain its lower one" {
  inner = `{"level":0.5,"lower":10,"upper":14}`
  expect loads_with_intervals(inner + `,{"level":0.6,"lower":10}`)

  outer = each(`"lower":12,"upper":12`, `"lower":11,"upper":14`, `"lower":10,"upper":13`)
  expect not loads_with_intervals(inner + `,{"level":0.6,` + outer + "}")
  expect not loads_with_intervals(`{"level":0.5},{"level":0.6,` + outer + "}")
}

test "an open prediction can't have an empty interval" {
  expect loads_with_intervals(`{"level":0.5,"lower":12,"upper":12},{"level":0.6}`)
  expect not loads_with_intervals(`{"level":0.5,"lower":15,"upper":12},{"level":0.6}`)
}

test "an open prediction has an interval at each level, and no other" {
  intervals = each(
    `{"level":0.5},{"level":0.99}`,
    `{"level":0.6},{"level":0.5}`,
    `{"level":0.5}`,
    `{"level":0.5},{"level":0.6},{"level":0.7}`,
  )

  expect not loads_with_intervals(intervals)
}

// Raises the higher level to 99%, which five errors can't support, with these counts and limits.
fn loads_at_99(counts: Str, limits: Str) -> Bool {
  sides = `"lower":{"balance":800000,"misses":1},"upper":{"balance":800000,"misses":1}`
  loads_with([
    (`0.600000]`, `0.99]`),
    (`0.600000,` + sides + `,"hits":5,"unbounded":4`, `0.99,` + counts),
    (`0.600000,"lower":9,"upper":15`, `0.99` + limits),
  ])
}

test "a level has no limits and no misses while the errors are too few for it" {
  no_misses = `"lower":{"balance":70000,"misses":0},"upper":{"balance":70000,"misses":0},"hits":7`
  expect loads_at_99(no_misses + `,"unbounded":7`, "")
  expect not loads_at_99(no_misses + `,"unbounded":7`, each(`,"lower":9`, `,"upper":15`))
  expect not loads_at_99(no_misses + `,"unbounded":6`, "")

  one_miss = `"lower":{"balance":70000,"misses":0},"upper":{"balance":-1930000,"misses":1},"hits":6`
  expect not loads_at_99(one_miss + `,"unbounded":7`, "")
}

fn loads_with_errors(count: Int) -> Bool {
  errors = List.filled_by(count, error => "[{error},{error}]").join(",")
  loads_with([(`[2,2],[1,1],[5,5],[-1,-1],[3,3]`, errors)])
}

test "a series holds an error for each outcome, as far as its window has room" {
  expect loads_with_errors(5)
  expect not loads_with_errors(each(0, 4, 6, 7, 25))

  // Seven outcomes would all have been kept in this window.
  expect not loads_with([
    (`"window":5,"patience":10}`, `"window":9,"patience":10}`),
    (`"window":5,"patience":10,`, `"window":9,"patience":10,`),
  ])
}

test "no more intervals were unbounded than were judged" {
  expect loads_with([(`"unbounded":4`, `"unbounded":7`)])
  expect not loads_with([(`"unbounded":4`, `"unbounded":` + each("8", "999"))])
}

test "no more predictions were open at once than were issued" {
  expect loads_with([(`"most_open":1`, `"most_open":8`)])
  expect not loads_with([(`"most_open":1`, `"most_open":` + each("0", "9", "1000000"))])
}

test "a balance is no lower than its misses could have made it" {
  balance = `"lower":{"balance":1500000`
  expect loads_with([(balance, `"lower":{"balance":-1500000`)])
  expect not loads_with([(balance, `"lower":{"balance":-1500001`)])
}

test "a higher level hasn't missed more than a lower one, or been unbounded less" {
  expect not loads_with([(`"unbounded":4`, `"unbounded":2`)])

  side = each(`"lower"`, `"upper"`)
  expect not loads_with([
    (side + `:{"balance":800000,"misses":1}`, side + `:{"balance":-1200000,"misses":2}`),
    (`"hits":5,"unbounded":4`, `"hits":4,"unbounded":4`),
  ])
}

test "a series has the window and the patience of the settings" {
  other = each(`"window":6,"patience":10}`, `"window":4,"patience":10}`, `"window":5,"patience":9}`)
  expect not loads_with([(`"window":5,"patience":10}`, other)])
}

test "a series has the levels that the settings give its horizon" {
  levels = `[0.500000,0.600000]`
  expect loads_with([(levels, `[0.6,0.5,0.6]`)])
  expect not loads_with([(levels, each(`[0.5]`, `[0.5,0.7]`, `[0.5,0.6,0.7]`))])

  expect loads_with([(`_horizon":[]`, `_horizon":[[2,[0.7]]]`)])
  expect loads_with([(`_horizon":[]`, `_horizon":[[1,[0.5,0.6]]]`), (levels, `[0.7]`)])
  expect not loads_with([(`_horizon":[]`, `_horizon":[[1,[0.7]]]`)])
}

// Adds a series for another horizon, with no outcomes.
fn loads_with_series(tracks: Str, withdrawn: Int) -> Bool {
  counts = "\"issued\":{withdrawn},\"withdrawn\":{withdrawn},\"most_open\":{withdrawn}"
  series = `{"window":5,"patience":10,"errors":[],"tracks":` + tracks + "," + counts + "}"
  loads_with([(`"series":[`, `"series":[[{"horizon":2,"group":""},` + series + "],")])
}

test "a series has levels, and has issued a prediction" {
  expect loads_with_series(`[{"level":0.5},{"level":0.6}]`, withdrawn: 1)
  expect not loads_with_series(`[]`, withdrawn: 1)
  expect not loads_with_series(`[{"level":0.5},{"level":0.6}]`, withdrawn: 0)
}

test "no outcome has been later, and no patience higher, than the counts allow" {
  lateness = `"most_open":1,"lateness":`
  expect loads_with([(`"most_open":1`, lateness + `{"lag":1,"round_start":7,"peak":1}`)])
  impossible = each(
    `{"lag":1,"round_start":8,"peak":1}`,
    `{"lag":1,"round_start":7,"peak":2}`,
    `{"lag":1,"round_start":7,"peak":0}`,
  )

  expect not loads_with([(`"most_open":1`, lateness + impossible)])

  expect loads_with([(`"forecast":10`, `"forecast":10,"judged_before":7`)])
  expect not loads_with([(`"forecast":10`, `"forecast":10,"judged_before":8`)])

  expect loads_with([(`"unbounded":4`, `"unbounded":4,"last_patience":11`)])
  expect not loads_with([(`"unbounded":4`, `"unbounded":4,"last_patience":12`)])
}

// Gives the series this crowd, and says that the open prediction was made after six outcomes.
fn loads_with_crowd(start: Int, size: Int, largest: Int) -> Bool {
  crowd = "\{\"start\":{start},\"size\":{size},\"largest\":{largest}}"
  lateness = `"most_open":2,"lateness":{"lag":0,"round_start":0,"peak":0,"crowd":` + crowd + "}"
  loads_with([(`"most_open":1`, lateness), (`"forecast":10`, `"forecast":10,"judged_before":6`)])
}

test "a crowd is no larger than the most that were open, with those that are still to join it" {
  expect loads_with_crowd(start: 5, size: 2, largest: 2)
  expect not loads_with_crowd(start: 5, size: 2, largest: each(1, 3))

  expect loads_with_crowd(start: 6, size: 1, largest: 2)
  expect not loads_with_crowd(start: 6, size: 2, largest: 2)
  expect not loads_with_crowd(start: 7, size: 1, largest: 2)
}

// Adds fields to the open prediction.
fn load_with_fields(fields: Str) -> Tracker {
  json.decode<Tracker>(saves.two_levels.replace(`"forecast":10`, `"forecast":10,` + fields))
}

test "an open prediction's scale is finite and above 0" {
  _ = load_with_fields(`"scale":` + each("5e-324", "1", "1e308"))

  bad = json.encode(each(0.0, -1.0, F64.infinity(), F64.nan()))
  expect load_with_fields(`"scale":` + bad) fails json.Error {
    path: "series[0][1].open[0][1].scale",
    ..,
  }
}

test "its floor and its ceiling are finite" {
  bad = json.encode(each(F64.infinity(), -F64.infinity(), F64.nan()))
  expect load_with_fields(`"floor":` + bad) fails json.Error {
    path: "series[0][1].open[0][1].floor",
    ..,
  }

  expect load_with_fields(`"ceiling":` + bad) fails json.Error {
    path: "series[0][1].open[0][1].ceiling",
    ..,
  }
}

// Gives the open prediction these fields, and these limits at its lower level alone.
fn loads_with_limits(fields: Str, limits: Str) -> Bool {
  loads_with([
    (`"forecast":10`, `"forecast":10,` + fields),
    (`0.500000,"lower":9,"upper":15`, "0.5" + limits),
    (`0.600000,"lower":9,"upper":15`, "0.6"),
  ])
}

test "its floor isn't above its ceiling" {
  expect loads_with_limits(`"floor":2,"ceiling":2`, "")
  expect not loads_with_limits(`"floor":3,"ceiling":2`, "")
}

test "none of its limits is outside its floor or its ceiling" {
  limit = each(`,"lower":9`, `,"upper":9`)
  expect loads_with_limits(`"floor":9,"ceiling":9`, limit)
  expect not loads_with_limits(each(`"floor":9.5`, `"ceiling":8.5`), limit)
}

// Gives the series a restart and this many errors, and makes any other edits.
fn loads_restarted(issued: Int, forgotten: Int, errors: Int, edits: [(Str, Str)] = []) -> Bool {
  restart = "\"most_open\":1,\"last_restart\":\{\"issued\":{issued},\"forgotten\":{forgotten}}"
  held = List.filled_by(errors, error => "[{error},{error}]").join(",")
  var all: List<(Str, Str)> = [
    (`"most_open":1`, restart),
    (`[2,2],[1,1],[5,5],[-1,-1],[3,3]`, held),
  ]
  all.extend(edits)
  loads_with(all)
}

// These edits leave no hits saved up.
const no_balances: [(Str, Str); 4] = [
  (`"lower":{"balance":1500000`, `"lower":{"balance":0`),
  (`"upper":{"balance":1500000`, `"upper":{"balance":0`),
  (`"lower":{"balance":800000`, `"lower":{"balance":0`),
  (`"upper":{"balance":800000`, `"upper":{"balance":0`),
]

test "a series holds no error from before its restart" {
  expect loads_restarted(issued: 3, forgotten: 3, errors: 4)
  expect not loads_restarted(issued: 3, forgotten: 3, errors: each(3, 5))
}

test "the predictions before a restart add up, and so do those after it" {
  expect not loads_restarted(issued: each(2, 4, 8, 9), forgotten: 3, errors: 4)

  expect loads_restarted(issued: 8, forgotten: 7, errors: 0, edits: no_balances)
  expect not loads_restarted(issued: 9, forgotten: each(7, 8), errors: 0, edits: no_balances)
}

test "no hits are still saved up from before a restart" {
  expect loads_restarted(issued: 8, forgotten: 7, errors: 0, edits: no_balances)
  expect not loads_restarted(8, 7, errors: 0, edits: each(no_balances[1..], no_balances[..3]))
}

// The higher level needs four errors.
const no_higher_limits = (`0.600000,"lower":9,"upper":15`, `0.6`)

test "a prediction since a restart has no limits while the new errors are too few" {
  expect loads_restarted(issued: 4, forgotten: 4, errors: 3, edits: [no_higher_limits])
  expect not loads_restarted(issued: 4, forgotten: 4, errors: 3)
  expect not loads_restarted(issued: 7, forgotten: 7, errors: 0, edits: no_balances)
}

test "the outcomes on either side of a restart were unbounded if they're too few" {
  before = each(3, 4)
  for (count, is_possible) in [(`"unbounded":3}`, true), (`"unbounded":2}`, false)] {
    edits = [no_higher_limits, (`"unbounded":3}`, count), (`"unbounded":4}`, count)]
    expect loads_restarted(before, before, 7 - before, edits) == is_possible
  }
}

fn loads(text: Str) -> Bool { json.try_decode<Tracker>(text) is not none }

test "a saved tracker that contradicts itself is refused" {
  saved = saves.first_version
  expect not loads(saved.replace(`"issued":2`, `"issued":1`))
  expect not loads(saved.replace(`"hits":1`, `"hits":2`))
  expect not loads(saved.replace(`"balance":100000`, `"balance":900000`))
  expect not loads(saved.replace(`[[2,2]]`, `[[2,1]]`))
  expect not loads(saved.replace(`[[2,2]]`, `[[-1000,1000]]`))
}

test "a saved tracker that has a series or a prediction twice is refused" {
  saved = saves.first_version
  prediction = `[1,{"forecast":10,"intervals":[{"level":0.900000}]}]`
  expect not loads(saved.replace(prediction, prediction + "," + prediction))

  (start, rest) = saved.trim().cut_text(`"series":[`)
  series = (rest else panic("it has a series")).trim_suffix("]}")
  expect loads(start + `"series":[` + series + "]}")
  expect not loads(start + `"series":[` + series + "," + series + "]}")
}
