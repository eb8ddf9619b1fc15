// Edits a saved tracker so that it contradicts itself, and checks that it's refused.
import conformal { Ticket, Tracker }
import json

// Its levels are 50% and 60%, and its window is 5. Seven outcomes have been judged, and one
// prediction is open, with 9 to 15 at both levels.
const saved: Str = embed "saved_two_levels.json"

// Replaces each of these texts. A refusal has to be for a broken rule, and not for a typo in a
// test.
fn loads_with(edits: [(Str, Str)]) -> Bool {
  var text: Text = saved
  for (from, to) in edits {
    expect text.count(from) == 1
    text = text.replace(from, to)
  }

  _ = json.decode<Tracker>(text) catch e {
    expect "{e}".contains("breaks a rule")
    return false
  }

  true
}

test "the tracker loads as it was saved" {
  var tracker = json.decode<Tracker>(saved)
  expect tracker.report(Ticket { horizon: 1, group: "", number: 7 }, 16.0) == [:above, :above]
}

fn loads_with_intervals(intervals: Str) -> Bool {
  issued = `{"level":0.500000,"lower":9,"upper":15},{"level":0.600000,"lower":9,"upper":15}`
  loads_with([(issued, intervals)])
}

test "an open prediction's higher level has to contain its lower one" {
  inner = `{"level":0.5,"lower":10,"upper":14}`
  expect loads_with_intervals(inner + `,{"level":0.6,"lower":10}`)

  outer = each(`"lower":12,"upper":12`, `"lower":11,"upper":14`, `"lower":10,"upper":13`)
  expect not loads_with_intervals(inner + `,{"level":0.6,` + outer + "}")
  expect not loads_with_intervals(`{"level":0.5},{"level":0.6,` + outer + "}")
}

test "an open prediction can't have an empty interval" {
  expect loads_with_intervals(`{"level":0.5,"lower":12,"upper":12},{"level":0.6}`)
  expect not loads_with_intervals(`{"level":0.5,"lower":15,"upper":12},{"level":0.6}`)
}

test "an open prediction has an interval at each level, and no other" {
  intervals = each(
    `{"level":0.5},{"level":0.99}`,
    `{"level":0.6},{"level":0.5}`,
    `{"level":0.5}`,
    `{"level":0.5},{"level":0.6},{"level":0.7}`,
  )

  expect not loads_with_intervals(intervals)
}

test "an open prediction can't have a limit while the errors are too few for its level" {
  // 99% needs 199 errors.
  expect not loads_with([
    (`0.600000]`, `0.99]`),
    (`{"level":0.600000,"lower":9`, `{"level":0.99,"lower":9`),
    (
      `0.600000,"lower":{"balance":800000,"misses":1},"upper":{"balance":800000,"misses":1},"hits":5,"unbounded":4`,
      `0.99,"lower":{"balance":70000,"misses":0},"upper":{"balance":70000,"misses":0},"hits":7,"unbounded":7`,
    ),
  ])
}
