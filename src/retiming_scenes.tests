// Helpers for the tests of retiming. Their train leaves A at 10:00, stops at B from 10:20 to 10:25
// and at C from 10:45 to 10:50, and reaches D at 11:10.
import json
import time
import server/scenarios { Reply }
import server/test_db
import ./scenes { admin, hire, legs_of, post_duty, released_by, today_at, with_roads }

pub const on_time = "10:00 10:20 10:25 10:45 10:50 11:10"

// Returns the times of a train that stops at each of `stations`. `clocks` has each departure and
// arrival in turn, and "24:05" is on the next day.
pub fn times_of(stations: Str, clocks: Str) -> Text {
  midnight = time.parse(today_at("00:00")) else panic("it's a time")
  moments = clocks.words().map(clock => midnight + 1m * minute_of(clock))
  var calls = List<Text>()
  for at in 1..stations.size {
    (from, to) = (stations[at - 1..at], stations[at..at + 1])
    var call = json.object().put("via", if from < to { from + to } else { to + from })
    call = call.put("station", to).put("arrives_at", moments[2 * at - 1])
    if moments.get(2 * at) is some(departs) { call = call.put("departs_at", departs) }
    calls.push(call.finish())
  }

  json.object().put("departs_at", moments[0]).raw("calls", "[{calls.join(",")}]").finish()
}

fn minute_of(clock: Str) -> Int {
  60 * (clock[..2].to_int() else panic("it's an hour"))
    + (clock[3..].to_int() else panic("and a minute"))
}

pub fn clock_at(minute: Int) -> Text { "{(minute / 60).zero_pad(2)}:{(minute % 60).zero_pad(2)}" }

// Returns `clocks` with `minutes` added to the time `from`, and to every later one.
pub fn put_off(from: Str, minutes: Int, clocks: Str = on_time) -> Text {
  clocks.words()
    .map(clock => clock_at(minute_of(clock) + if clock < from { 0 } else { minutes }))
    .join(" ")
}

pub fn submit(train: Str, stations: Str, clocks: Str) -> Reply {
  head = json.object().put("train", train).put("train_type", "TGV").put("origin", stations[..1])
  admin().post("/diversions", "{head.finish().trim_suffix("}")},{times_of(stations, clocks)[1..]}")
}

// Gives diversion 1 new times.
pub fn retime(clocks: Str, stations: Str = "ABCD") -> Reply {
  admin().put("/diversions/1/times", times_of(stations, clocks))
}

pub fn lists_in(change: Reply) -> Text {
  "uncovered {released_by(change)}, overrun {change.json_at("overrun_duties")}"
}

// Returns all that's stored of the plans, to show that nothing has changed.
pub fn stored_plans() -> List<List<Text?>> {
  test_db.rows("""
    select diversion::text from diversion union all select run::text from run
    union all select trip::text from trip union all select duty::text from duty order by 1
    """)
}

// Ann is booked from A to C, on duty 1, and Cy from C to D, on duty 2.
pub fn with_ann_and_cy(anns_minutes: Int, cys_station: Str, scene: fn()) {
  with_roads(() => {
    hire("ANN", ["AB", "BC"])
    hire("CY", ["CD"])
    _ = post_duty("ANN", "A", "08:00", "20:00", anns_minutes)
    _ = post_duty("CY", cys_station, "08:00", "20:00", 400)
    expect legs_of(submit("T1", "ABCD", on_time)) == ["ANN A-C", "CY C-D"]
    scene()
  })
}
