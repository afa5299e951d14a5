import keys
import tasks
import server/scenarios
import server/test_db
import ./scenes {
  admin, gaps_of, hire, legs_of, new_account, post_duty, set_travel, stand_by, teach, test_keys,
  with_railway, with_roads,
}
import ./timetable_scenes { Timetable, divert, half_hourly }

with scenarios, Keys, keys.KeyChecks = test_keys()

test "one driver who knows the whole route takes the train" {
  with_roads(() => {
    stand_by("ANN", "B", ["AB", "BC", "CD"])
    planned = divert("T1", "ABCD", 10)
    expect planned.text_at("status") == "covered" and gaps_of(planned) == []
    expect planned.json_at("legs")
      == `[{"driver":"ANN","duty_id":1,"sets_off_at":"2027-03-01T09:35:00Z","from_station":"A",`
        + `"departs_at":"2027-03-01T10:00:00Z","to_station":"D","arrives_at":"2027-03-01T11:30:00Z",`
        + `"back_at":"2027-03-01T11:50:00Z","duty_minutes":135,"sections":["AB","BC","CD"]}]`
    expect admin().get("/duties").int_at("items.0.minutes_left") == 480 - 135
  })
}

test "two drivers hand over at a stop, and never where the train passes" {
  with_roads(() => {
    stand_by("ANN", "A", ["AB"])
    stand_by("BO", "B", ["BC", "CD"])
    expect gaps_of(divert("T1", "AbCD", 10))
      == ["AB no_stop_for_handover", "BC no_stop_for_handover"]
    expect legs_of(divert("T2", "ABcD", 10)) == ["ANN A-B", "BO B-D"]
    expect legs_of(divert("T3", "DCBA", 13)) == ["BO D-B", "ANN B-A"]
  })
}

test "a driver has one leg in a relay, even if they begin another duty along the way" {
  with_roads(() => {
    hire("ANN", ["AB", "CD"])
    _ = (post_duty("ANN", "A", "08:00", "10:50", 480), post_duty("ANN", "C", "10:50", "20:00", 480))
    stand_by("BO", "B", ["BC"])
    expect gaps_of(divert("T1", "ABCD", 10)) == ["CD no_relay"]

    stand_by("CY", "A", ["CD"])
    expect legs_of(divert("T2", "ABCD", 10)) == ["ANN A-B", "BO B-C", "CY C-D"]
  })
}

test "a section that nobody knows is named, and nobody is booked" {
  with_roads(() => {
    stand_by("ANN", "A", ["AB", "CD"])
    hire("OFF-DUTY", ["BC"])
    planned = divert("T1", "ABCD", 10)
    expect planned.status() == 201 and planned.text_at("status") == "uncovered"
    expect gaps_of(planned) == ["BC route_not_known"] and legs_of(planned) == []
    expect admin().get("/duties").int_at("items.0.minutes_left") == 480
  })
}

test "a driver has to be able to set off from now on" {
  with_railway(() => {
    stand_by("ANN", "D", ["AB"])
    _ = set_travel("D", "B", 10)
    expect gaps_of(divert("T1", "AB", 10)) == ["AB no_travel_time"]
    _ = set_travel("D", "A", 55)  // It's already just after 09:00.
    expect gaps_of(divert("T2", "AB", 10)) == ["AB cannot_reach_in_time"]
    _ = set_travel("D", "A", 54)
    expect legs_of(divert("T3", "AB", 10)) == ["ANN A-B"]
  })
}

test "each booking takes from the driver's time and minutes" {
  with_roads(() => {
    hire("ANN", ["AB"])
    _ = post_duty("ANN", "A", "08:00", "20:00", 110)
    expect legs_of(divert("T1", "AB", 14)) == ["ANN A-B"]
    expect gaps_of(divert("T2", "AB", 14)) == ["AB already_booked"]
    expect legs_of(divert("T3", "AB", 10)) == ["ANN A-B"]
    expect gaps_of(divert("T4", "AB", 12)) == ["AB not_enough_duty"]
  })
}

test "knowledge has to last past the railway's midnight" {
  with_roads(() => {
    hire("ANN", ["AB"])
    _ = teach("ANN", "section/BC", "2026-09-02")  // Its last day is March 1.
    _ = post_duty("ANN", "A", "08:00", "23:59", 480)

    // In Paris, it leaves at 23:00 and reaches C at midnight.
    scenarios.start(["TIME_ZONE=Europe/Paris"])
    expect gaps_of(divert("T1", "ABC", 22)) == ["BC route_not_known"]
    expect legs_of(divert("T2", "CBA", 22)) == ["ANN C-A"]
    expect test_db.rows("select arrives_on from run where diversion_id = 2 order by position")
      == [["2027-03-01"], ["2027-03-02"]]
  })
}

fn statuses_at_once(trains: [(Str, Int)]) -> List<Text> {
  controllers = [new_account("controller"), new_account("controller"), new_account("controller")]
  replies = tasks.map_index(trains.size, at => {
    (train, hour) = trains[at]
    controllers[at].post("/diversions", Timetable("AB", half_hourly(hour)).as_new(train))
  })

  replies
    .map(reply => if reply.status() == 201 { reply.text_at("status") } else { "{reply.status()}" })
    .sorted()
}

test "controllers who act at once never share a driver, and use every one who is free" {
  with_roads(() => {
    for driver in ["ANN", "BO"] { stand_by(driver, "A", ["AB"]) }
    expect statuses_at_once([("T1", 10), ("T2", 10), ("T3", 10)])
      == ["covered", "covered", "uncovered"]
    expect test_db.rows("select duty_id from trip order by 1") == [["1"], ["2"]]
  })
}

test "controllers who act at once never spend the same minutes" {
  with_roads(() => {
    hire("ANN", ["AB"])
    _ = post_duty("ANN", "A", "08:00", "20:00", 164)  // Each trip takes 55.
    expect statuses_at_once([("T1", 10), ("T2", 12), ("T3", 14)])
      == ["covered", "covered", "uncovered"]
  })
}

test "a train that two controllers submit at once gets one driver" {
  with_roads(() => {
    for driver in ["ANN", "BO"] { stand_by(driver, "A", ["AB"]) }
    expect statuses_at_once([("T1", 10), ("T1", 10)]) == ["409", "covered"]
    expect test_db.rows("select count(*) from trip") == [["1"]]
  })
}

test "whatever fails, a retry books the whole relay once" {
  set_time_limit(10m)
  with_roads(() => {
    stand_by("ANN", "A", ["AB"])
    stand_by("BO", "B", ["BC"])
    controller = admin().with_header("idempotency-key", "k")
    body = Timetable("ABC", half_hourly(18)).as_new("T1")
    _ = simulate(() => controller.post("/diversions", body))
    expect legs_of(controller.post("/diversions", body)) == ["ANN A-B", "BO B-C"]
    expect test_db.rows("select count(*) from trip") == [["2"]]
  })
}
