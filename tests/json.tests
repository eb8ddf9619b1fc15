// The exact JSON that this version writes. Users store it and read it, so it mustn't change.
import conformal { Prediction, Settings, Ticket, Tracker }
import json
import ./helpers { observe_each }

const ticket_json = `{"horizon":5,"group":"bus","number":3,"terms":{"forecast":20,`
  + `"intervals":[{"level":0.500000,"lower":18,"upper":25}],"scale":2,"floor":0,"ceiling":25}}`

const prediction_json = `{"ticket":`
  + ticket_json
  + `,"forecast":20,"scale":2,"floor":0,"ceiling":25,`
  + `"intervals":[{"level":0.500000,"lower":18,"upper":25}]}`

const record_json = `{"horizon":5,"group":"bus","issued":4,"withdrawn":0,"open":1,"most_open":1,`
  + `"coverage":[{"level":0.500000,"inside":3,"below":0,"above":0,"unbounded":3}]}`

const tracker_json = `{"settings":{"levels":[0.500000],"levels_by_horizon":[],"window":500,`
  + `"patience":10},"series":[[{"horizon":5,"group":"bus"},{"window":500,"patience":10,`
  + `"errors":[[-1,-1],[4,4],[2,2]],"tracks":[{"level":0.500000,`
  + `"lower":{"balance":0,"misses":0},"upper":{"balance":0,"misses":0},`
  + `"hits":3,"unbounded":3,"last_patience":10}],"issued":4,"withdrawn":0,`
  + `"open":[[3,{"forecast":20,"intervals":[{"level":0.500000,"lower":18,"upper":25}],`
  + `"judged_before":3,"scale":2,"floor":0,"ceiling":25}]],"most_open":1,`
  + `"lateness":{"lag":0,"round_start":0,"peak":0,"crowd":{"start":2,"size":1,"largest":1}}}]]}`

// A tracker with three outcomes, and its one open prediction.
fn example() -> (Tracker, Prediction) {
  var tracker = Tracker.new(Settings { levels: [0.5] })
  observe_each(edit tracker, [-1.0, 4.0, 2.0], 5, "bus")
  prediction = tracker.predict(20.0, 5, "bus", scale: 2.0, floor: 0.0, ceiling: 25.0)
  (tracker, prediction)
}

test "a ticket, a prediction and a record are printed with json.encode" {
  (tracker, prediction) = example()
  expect json.encode(prediction.ticket) == ticket_json
  expect json.encode(prediction) == prediction_json
  expect json.encode(tracker.records()[0]) == record_json
}

test "a tracker is saved as just this, and holds its prediction to its ceiling once it's loaded" {
  expect json.encode(example().0) == tracker_json

  var loaded = json.decode<Tracker>(tracker_json)
  ticket = json.decode<Ticket>(ticket_json)
  expect loaded.report(ticket, 26.0) fails :impossible_outcome
  expect loaded.report(ticket, 25.0) == [:inside]
}
