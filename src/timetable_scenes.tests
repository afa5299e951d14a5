// The one way that tests write a train's timetable, and send it to the server.
import json { Json }
import server/scenarios { Reply }
import ./scenes { admin, clock_at, first_day, minute_of, moment_of }

// ## Times
//
// These are clock times: when the train leaves, and then when it reaches and leaves each station in
// turn. A shorter route just ignores those that it doesn't need.

pub const on_time = "10:00 10:20 10:25 10:45 10:50 11:10"
pub const long_stops = "10:00 10:20 10:40 11:00 11:05 11:20"

// It leaves on the hour, reaches a station every half hour, and stops there for 2 minutes.
pub fn half_hourly(hour: Int) -> Text {
  [0, 30, 32, 60, 62, 90, 92, 120, 122, 150].map(minute => clock_at(60 * hour + minute)).join(" ")
}

// Returns `clocks` with `minutes` added to the time `from`, and to every later one.
pub fn put_off(from: Str, minutes: Int, clocks: Str = on_time) -> Text {
  clocks.words()
    .map(clock => clock_at(minute_of(clock) + if clock < from { 0 } else { minutes }))
    .join(" ")
}

// ## Timetables

pub data Call is Json { via: Text, station: Text, arrives_at: Moment, departs_at: Moment? }
pub data Timetable { origin: Text, departs_at: Moment, calls: List<Call> }

// The train goes through a station for each letter, and stops at the capitals.
pub fn Timetable.new(letters: Str, clocks: Str, day: Str = first_day) -> Timetable {
  (stations, moments) = (letters.upper_ascii(), clocks.words().map(clock => moment_of(clock, day)))
  var calls = List<Call>()
  for at in 1..letters.size {
    (from, to) = (stations[at - 1..at], stations[at..at + 1])
    goes_on_from_stop = letters[at] == stations[at] and at < letters.size - 1
    calls.push(Call {
      via: if from < to { from + to } else { to + from },
      station: to,
      arrives_at: moments[2 * at - 1],
      departs_at: if goes_on_from_stop { moments[2 * at] } else { none },
    })
  }

  Timetable { origin: stations[..1], departs_at: moments[0], calls }
}

// Returns a copy with something changed that letters and clock times can't say.
pub fn Timetable.but(self, change: fn(edit Timetable)) -> Timetable {
  var changed = copy self
  change(edit changed)
  changed
}

// Returns the body that submits it as a new diversion.
pub fn Timetable.as_new(self, train: Str, train_type: Str = "TGV") -> Text {
  head = json.object().put("train", train).put("train_type", train_type).put("origin", @origin)
  head.put("departs_at", @departs_at).put("calls", @calls).finish()
}

// Returns the body that gives a diversion these times.
pub fn Timetable.as_new_times(self) -> Text {
  json.object().put("departs_at", @departs_at).put("calls", @calls).finish()
}

// ## Requests

pub fn submit(train: Str, letters: Str, clocks: Str, day: Str = first_day) -> Reply {
  admin().post("/diversions", Timetable(letters, clocks, day).as_new(train))
}

pub fn divert(train: Str, letters: Str, hour: Int) -> Reply {
  submit(train, letters, half_hourly(hour))
}

// Gives diversion 1 new times.
pub fn retime(clocks: Str, letters: Str = "ABCD", day: Str = first_day) -> Reply {
  admin().put("/diversions/1/times", Timetable(letters, clocks, day).as_new_times())
}
