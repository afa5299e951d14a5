// Routes and drivers for the planner's tests.
import ../knowledge { Knowledge }
import ./request { Request }
import ./route { Minute, Minutes, Route, Run }
import ./standby { Standby }

// Returns a route with a station for each letter, where the train stops at the capitals. So "AbC"
// has the sections AB and BC, and passes through B. It leaves at minute 600 of day 1000, and each
// section takes 10 minutes.
pub fn route_through(letters: Str) -> Route {
  stations = letters.upper_ascii()
  runs = List.filled_by(letters.size - 1, at => Run {
    section: stations[at..at + 2],
    from: stations[at..at + 1],
    to: stations[at + 1..at + 2],
    departs: Minute(600 + 10 * at),
    arrives: Minute(610 + 10 * at),
    day: 1000,
    starts_at_stop: letters[at] == stations[at],
    ends_at_stop: letters[at + 1] == stations[at + 1],
  })

  Route { train_type: "TGV", runs }
}

// Returns a driver who is free all day, knows the TGV and the line through the stations in `line`,
// and is 20 minutes from any other station on it.
pub fn waiting_at(station: Str, line: Str) -> Standby {
  var knowledge = Knowledge {}, travel = Map<Text, Minutes>()
  knowledge.record(:train_type, "TGV", 1000)
  for at in 1..line.size { knowledge.record(:section(180), line[at - 1..at + 1], 1000) }
  for at in 0..line.size { travel[line[at..at + 1]] = 20 }

  Standby {
    driver: "",
    duty_id: 1,
    station,
    starts: 0,
    ends: 1440,
    minutes: 480,
    booked: [],
    knowledge,
    travel,
  }
}

// Each standby that hasn't been given a name is a different driver.
pub fn request_through(letters: Str, take standbys: List<Standby>) -> Request {
  for at, edit standby in standbys {
    if standby.driver.is_empty() { standby.driver = "{at}" }
  }

  Request { route: route_through(letters), standbys, now: 0 }
}
