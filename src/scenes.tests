// Helpers for the tests that run the real server beside an empty database. Its clock is simulated,
// and starts on 2027-03-01 just after 09:00 UTC.
import json
import keys { FakeKeys }
import time
import server/db { Schema }
import server/scenarios { Reply, TestClient, as_user, move_clock }
import server/test_db
import ./database
import ./main as server

// ## The server and its callers

const admin_token: Str = "the admin's token for tests"

// The test database accepts any client, so its password is empty.
pub fn test_keys() -> FakeKeys {
  FakeKeys.with_keys([("DATABASE_URL", "".bytes), ("ADMIN_TOKEN", admin_token.bytes)])
}

pub fn with_server(scene: fn()) { test_db.run(server.main, database.Migrations.steps, scene) }

pub fn with_token(name: Str, token: Str) -> TestClient {
  as_user(name).with_header("authorization", "Bearer {token}")
}

pub fn admin() -> TestClient { with_token("admin", admin_token) }

pub fn new_account(role: Str) -> TestClient {
  id = admin()
    .post("/accounts", json.object().put("name", role).put("role", role).finish())
    .int_at("id")
  with_token("{role} {id}", admin().post("/accounts/{id}/token", "").text_at("token"))
}

// ## The clock

pub const first_day = "2027-03-01"

// Returns a time such as "10:30" on the day that a scene begins, as a reply gives it.
pub fn today_at(clock: Str) -> Text { "{first_day}T{clock}:00Z" }

// A clock time such as "24:05" is on the day after.
pub fn moment_of(clock: Str, day: Str = first_day) -> Moment {
  (time.parse("{day}T00:00:00Z") else panic("it's a day")) + 1m * minute_of(clock)
}

pub fn minute_of(clock: Str) -> Int {
  60 * (clock[..2].to_int() else panic("it's an hour"))
    + (clock[3..].to_int() else panic("and a minute"))
}

pub fn clock_at(minute: Int) -> Text { "{(minute / 60).zero_pad(2)}:{(minute % 60).zero_pad(2)}" }

// Sets the clock to just after a time such as "10:30".
pub fn move_clock_to(clock: Str, day: Str = first_day) {
  move_clock(moment_of(clock, day) - Clock.now().round_down(1m))
}

// ## The railway

// Starts the server on a railway with one line, A-B-C-D, and one type of train, TGV.
pub fn with_railway(scene: fn()) {
  with_server(() => {
    for code in ["A", "B", "C", "D"] {
      expect admin().put("/stations/{code}", `{"name":"A station"}`).status() == 204
    }

    for (from, to) in [("A", "B"), ("B", "C"), ("C", "D")] {
      expect lay_section("{from}{to}", from, to).status() == 204
    }

    expect admin().put("/train-types/TGV", `{"name":"TGV Duplex"}`).status() == 204
    scene()
  })
}

pub fn lay_section(code: Str, from: Str, to: Str) -> Reply {
  ends = json.object().put("from_station", from).put("to_station", to).finish()
  admin().put("/sections/{code}", ends)
}

pub fn set_travel(from: Str, to: Str, minutes: Int) -> Reply {
  admin().put("/travel-times/{from}/{to}", json.object().put("minutes", minutes).finish())
}

// Like `with_railway`, with 20 minutes of travel between any two stations.
pub fn with_roads(scene: fn()) {
  with_railway(() => {
    lay_roads(20)
    scene()
  })
}

pub fn lay_roads(minutes: Int) {
  for pair in ["AB", "AC", "AD", "BC", "BD", "CD"] {
    expect set_travel(pair[..1], pair[1..], minutes).status() == 200
  }
}

pub fn set_period(section: Str, days: Int) -> Reply {
  admin().put("/sections/{section}/lapse", json.object().put("days", days).finish())
}

// ## Drivers

// `what` is a subject and a code, as in "section/AB".
pub fn teach(driver: Str, what: Str, date: Str) -> Reply {
  admin().put("/drivers/{driver}/knowledge/{what}", json.object().put("assessed_on", date).finish())
}

// Adds a driver who was assessed on the TGV and on `sections` a month ago, or on nothing if
// there are none.
pub fn hire(driver: Str, sections: [Str]) {
  expect admin().put("/drivers/{driver}", `{"name":"A driver"}`).status() == 204
  if sections.is_empty() { return }
  expect teach(driver, "train_type/TGV", "2027-02-01").status() == 204
  for section in sections {
    expect teach(driver, "section/{section}", "2027-02-01").status() == 204
  }
}

pub fn post_duty(
  driver: Str,
  station: Str,
  from: Str,
  to: Str,
  minutes: Int,
  day: Str = first_day,
) -> Reply {
  duty = json.object().put("driver", driver).put("station", station).put("minutes", minutes)
  hours = duty.put("starts_at", moment_of(from, day)).put("ends_at", moment_of(to, day))
  admin().post("/duties", hours.finish())
}

// Adds a driver who knows `sections`, and waits at `station` from 08:00.
pub fn stand_by(
  driver: Str,
  station: Str,
  sections: [Str],
  minutes: Int = 480,
  ends: Str = "20:00",
) {
  hire(driver, sections)
  expect post_duty(driver, station, "08:00", ends, minutes).status() == 201
}

pub fn last_used(driver: Str, code: Str) -> Text? {
  rows =
    test_db.rows("select last_used_on from knowledge where driver = {driver} and code = {code}")
  (try rows.first())[0]
}

pub fn minutes_left(driver: Str) -> Int {
  admin().get("/duties?driver={driver}").int_at("items.0.minutes_left")
}

// ## Diversions

// `action` is cover, cancel or complete.
pub fn act_on(diversion_id: Int, action: Str) -> Reply {
  admin().post("/diversions/{diversion_id}/{action}", "")
}

// Returns each leg of a diversion, as in "ANN A-C".
pub fn legs_of(diversion: Reply) -> List<Text> {
  List.filled_by(Size(diversion.int_at("legs.size")), at => {
    from = diversion.text_at("legs.{at}.from_station")
    "{diversion.text_at("legs.{at}.driver")} {from}-{diversion.text_at("legs.{at}.to_station")}"
  })
}

// Returns each section that a diversion names, as in "BC route_not_known".
pub fn gaps_of(diversion: Reply) -> List<Text> {
  List.filled_by(Size(diversion.int_at("uncovered.size")), at => {
    "{diversion.text_at("uncovered.{at}.section")} {diversion.text_at("uncovered.{at}.reason")}"
  })
}

// Returns the trip for one of a diversion's legs, as in "09:55 to 10:50, 55 minutes".
pub fn trip_of(diversion: Reply, leg: Int) -> Text {
  from = diversion.text_at("legs.{leg}.sets_off_at")
  to = diversion.text_at("legs.{leg}.back_at")
  "{from[11..16]} to {to[11..16]}, {diversion.int_at("legs.{leg}.duty_minutes")} minutes"
}

pub fn shown(id: Int) -> Reply { admin().get("/diversions/{id}") }

pub fn released_by(change: Reply) -> Text { change.json_at("uncovered_diversions") }

// Returns both lists in the reply to a retime or a travel time.
pub fn lists_in(change: Reply) -> Text {
  "uncovered {released_by(change)}, overrun {change.json_at("overrun_duties")}"
}

pub const no_harm = "uncovered [], overrun []"

// Returns all that's stored of the plans, to show that nothing has changed.
pub fn stored_plans() -> List<List<Text?>> {
  test_db.rows("""
    select diversion::text from diversion union all select run::text from run
    union all select trip::text from trip union all select duty::text from duty order by 1
    """)
}
