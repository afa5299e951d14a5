import keys
import tasks
import server/scenarios { move_clock }
import ./scenes {
  act_on, admin, gaps_of, hire, last_used, lay_roads, lay_section, legs_of, minutes_left,
  move_clock_to, post_duty, released_by, set_travel, shown, stand_by, teach, test_keys, today_at,
  trip_of, with_railway, with_roads,
}
import ./timetable_scenes { divert, long_stops, submit }

with scenarios, Keys, keys.KeyChecks = test_keys()

// Ann takes diversion 1 from A to B, where Bo takes it on to D.
fn with_relay(scene: fn()) {
  with_roads(() => {
    stand_by("ANN", "A", ["AB"])
    stand_by("BO", "B", ["BC", "CD"])
    expect legs_of(divert("T1", "ABCD", 10)) == ["ANN A-B", "BO B-D"]
    scene()
  })
}

test "withdrawn knowledge takes its driver off the train, and another can fill the gap" {
  with_relay(() => {
    what = each("section/CD", "train_type/TGV")
    expect released_by(admin().delete("/drivers/BO/knowledge/{what}")) == "[1]"
    expect shown(1).text_at("status") == "uncovered" and legs_of(shown(1)) == ["ANN A-B"]
    expect gaps_of(shown(1)) == ["BC driver_released", "CD driver_released"]
    expect minutes_left("BO") == 480

    move_clock(1h + 10m)  // Ann is driving by now.
    stand_by("CY", "B", ["BC", "CD"])
    expect legs_of(act_on(1, "cover")) == ["ANN A-B", "CY B-D"]
    expect shown(1).text_at("status") == "covered"
  })
}

test "withdrawing what a leg doesn't need, or no longer needs, leaves it booked" {
  with_relay(() => {
    _ = teach("ANN", "section/CD", "2027-03-01")
    expect released_by(admin().delete("/drivers/ANN/knowledge/section/CD")) == "[]"
    move_clock(2h + 10m)  // Bo is between C and D.
    expect released_by(admin().delete("/drivers/BO/knowledge/section/BC")) == "[]"
    expect shown(1).text_at("status") == "covered"
  })
}

test "a driver isn't left on a train that was submitted as their knowledge was withdrawn" {
  with_roads(() => {
    stand_by("ANN", "A", ["AB"])
    simulate(only: [], () => {
      _ = tasks.map_index(2, at => {
        if at == 0 {
          divert("T1", "AB", 10)
        } else {
          admin().delete("/drivers/ANN/knowledge/section/AB")
        }
      })
    })

    diversion = shown(admin().get("/diversions").int_at("items.0.id"))
    expect diversion.text_at("status") == "uncovered" and legs_of(diversion) == []
  })
}

test "a driver who is stood down is taken off the train, and can be put on duty elsewhere" {
  with_relay(() => {
    expect released_by(admin().post("/duties/2/end", "")) == "[1]"
    expect released_by(admin().post("/duties/2/end", "")) == "[]"
    expect gaps_of(act_on(1, "cover")) == ["BC route_not_known", "CD route_not_known"]
    expect post_duty("BO", "D", "09:01", "20:00", 200).status() == 201
    expect legs_of(act_on(1, "cover")) == ["ANN A-B", "BO B-D"]
  })
}

test "standing drivers down on the way keeps the legs that they have driven" {
  with_relay(() => {
    move_clock(1h + 40m)  // Ann is on her way back, and Bo is driving.
    expect released_by(admin().post("/duties/1/end", "")) == "[]"
    expect released_by(admin().post("/duties/2/end", "")) == "[1]"
    expect legs_of(shown(1)) == ["ANN A-B"] and shown(1).text_at("status") == "uncovered"
  })
}

test "a duty that's ended before it begins is gone" {
  with_roads(() => {
    hire("ANN", ["AB"])
    _ = (post_duty("ANN", "A", "12:00", "20:00", 480), divert("T1", "AB", 13))
    expect released_by(admin().post("/duties/1/end", "")) == "[1]"
    expect admin().post("/duties/1/end", "").status() == 404
    expect gaps_of(shown(1)) == ["AB driver_released"]
  })
}

test "a longer way there or back releases a leg, and a shorter one doesn't" {
  with_roads(() => {
    stand_by("ANN", "D", ["AB"])
    _ = divert("T1", "AB", 10)
    station = each("A", "B")
    expect released_by(set_travel(station, "D", 10)) == "[]"
    expect released_by(set_travel(station, "D", 20)) == "[]"
    expect released_by(set_travel("A", "B", 99)) == "[]"
    expect released_by(set_travel(station, "D", 21)) == "[1]"
    expect act_on(1, "cover").int_at("legs.0.duty_minutes") == 76

    expect released_by(admin().delete("/travel-times/D/{station}")) == "[1]"
    expect gaps_of(act_on(1, "cover")) == ["AB no_travel_time"]
  })
}

test "a longer way back leaves a driver who has set off their leg" {
  with_relay(() => {
    move_clock(56m)
    expect released_by(set_travel("A", "B", 99)) == "[]"
  })
}

test "a handover is moved if nothing else covers the train, and only then" {
  with_relay(() => {
    _ = teach("ANN", "section/BC", "2027-03-01")
    _ = admin().post("/duties/2/end", "")
    unchanged = act_on(1, "cover")
    expect legs_of(unchanged) == ["ANN A-B"] and minutes_left("ANN") == 425
    expect gaps_of(unchanged) == ["CD route_not_known"]  // Ann's leg could be moved to take in BC.

    if each(true, false) {
      stand_by("CY", "C", ["CD"])
      expect legs_of(act_on(1, "cover")) == ["ANN A-C", "CY C-D"] and minutes_left("ANN") == 395
    } else {
      stand_by("DI", "C", ["AB", "BC", "CD"])
      expect legs_of(act_on(1, "cover")) == ["ANN A-B", "DI B-D"]
    }
  })
}

// Ann is booked for all of diversion 1, from 09:55 to 11:30. Bo waits at B, and knows all that she
// does.
fn with_ann_booked_and_bo_spare(letters: Str, scene: fn()) {
  with_railway(() => {
    lay_roads(10)
    for driver in ["ANN", "BO"] { hire(driver, ["AB", "BC", "CD"]) }
    _ = post_duty("ANN", "A", "08:00", "16:00", 400)
    expect trip_of(submit("T1", letters, long_stops), 0) == "09:55 to 11:30, 95 minutes"
    _ = post_duty("BO", "B", "08:00", "16:00", 400)
    scene()
  })
}

fn end_anns_duty() -> Text { released_by(admin().post("/duties/1/end", "")) }

fn withdraw_from_ann(what: Str) -> Text {
  released_by(admin().delete("/drivers/ANN/knowledge/{what}"))
}

fn expect_covered_by(legs: [Text]) {
  covered = act_on(1, "cover")
  expect covered.text_at("status") == "covered" and gaps_of(covered) == []
  expect legs_of(covered) == legs
}

fn renewed_for(driver: Str) -> List<Str> {
  ["TGV", "AB", "BC", "CD"].filter(code => last_used(driver, code) == "2027-03-01")
}

test "a driver who is stood down at a stop keeps the way there, and completing renews it" {
  with_ann_booked_and_bo_spare("ABCD", () => {
    move_clock_to("10:25")
    expect end_anns_duty() == "[1]"
    expect shown(1).text_at("status") == "uncovered" and legs_of(shown(1)) == ["ANN A-B"]
    expect shown(1).text_at("legs.0.arrives_at") == today_at("10:20")
    expect trip_of(shown(1), 0) == "09:55 to 10:26, 31 minutes"
    expect gaps_of(shown(1)) == ["BC driver_released", "CD driver_released"]

    expect_covered_by(["ANN A-B", "BO B-D"])
    expect trip_of(shown(1), 1) == "10:35 to 11:30, 55 minutes"

    move_clock_to("11:30")
    expect act_on(1, "complete").text_at("status") == "completed"
    expect renewed_for("ANN") == ["TGV", "AB"] and renewed_for("BO") == ["TGV", "BC", "CD"]
  })
}

test "a driver on the way keeps their leg up to the section that's withdrawn" {
  with_ann_booked_and_bo_spare("ABCD", () => {
    move_clock_to(each("09:58", "10:10"))  // She has set off, whether or not the train has left.
    expect withdraw_from_ann("section/CD") == "[1]"
    expect legs_of(shown(1)) == ["ANN A-C"] and gaps_of(shown(1)) == ["CD driver_released"]
    expect shown(1).text_at("legs.0.arrives_at") == today_at("11:00")
    expect trip_of(shown(1), 0) == "09:55 to 11:30, 95 minutes" and minutes_left("ANN") == 305

    expect_covered_by(["ANN A-C", "BO C-D"])
    expect trip_of(shown(1), 1) == "10:50 to 11:30, 40 minutes"
  })
}

test "what a driver keeps ends at a stop, and not where the train passes" {
  with_ann_booked_and_bo_spare("ABcD", () => {
    move_clock_to("10:10")
    expect withdraw_from_ann("section/CD") == "[1]" and legs_of(shown(1)) == ["ANN A-B"]
    expect_covered_by(["ANN A-B", "BO B-D"])
  })
}

test "a driver whose knowledge is withdrawn at a stop keeps the way there" {
  with_ann_booked_and_bo_spare("ABCD", () => {
    move_clock_to("10:25")
    expect withdraw_from_ann(each("train_type/TGV", "section/BC")) == "[1]"
    expect legs_of(shown(1)) == ["ANN A-B"]
    expect_covered_by(["ANN A-B", "BO B-D"])
  })
}

test "nobody takes over between stops, but the rest can be submitted again" {
  with_ann_booked_and_bo_spare("ABCD", () => {
    move_clock_to("10:45")
    expect end_anns_duty() == "[1]" and legs_of(shown(1)) == ["ANN A-B"]
    uncovered = act_on(1, "cover")
    expect uncovered.text_at("status") == "uncovered" and legs_of(uncovered) == ["ANN A-B"]
    expect gaps_of(uncovered) == ["BC cannot_reach_in_time"] and minutes_left("BO") == 400

    expect legs_of(act_on(1, "cancel")) == ["ANN A-B"]
    expect legs_of(submit("T1", "CD", "11:05 11:20")) == ["BO C-D"]
  })
}

test "a driver who hasn't set off loses the whole leg" {
  with_ann_booked_and_bo_spare("ABCD", () => {
    move_clock_to("09:50")
    expect withdraw_from_ann("section/CD") == "[1]"
    expect legs_of(shown(1)) == [] and minutes_left("ANN") == 400
    expect gaps_of(shown(1)) == ["AB driver_released", "BC driver_released", "CD driver_released"]
  })
}

test "a leg that's cut short twice at once, as it's being covered, ends at the earlier stop" {
  with_ann_booked_and_bo_spare("ABCD", () => {
    move_clock_to("10:25")
    statuses = simulate(only: [], () => {
      tasks.map_index(3, at => match at {
        0 => admin().delete("/drivers/ANN/knowledge/section/CD").status()
        1 => admin().post("/duties/1/end", "").status()
        else => act_on(1, "cover").status()
      })
    })

    expect statuses == [200, 200, 200]
    expect_covered_by(["ANN A-B", "BO B-D"])
    expect minutes_left("BO") == 345
  })
}

test "covering again can shorten what a driver has kept, if the train hasn't reached it" {
  with_ann_booked_and_bo_spare("ABCD", () => {
    move_clock_to("10:10")
    _ = (withdraw_from_ann("section/CD"), set_travel("B", "C", 60))  // Bo can only board at B.
    expect_covered_by(["ANN A-B", "BO B-D"])
    expect trip_of(shown(1), 0) == "09:55 to 11:30, 95 minutes"
  })
}

test "a new travel time releases a driver until the minute when they set off" {
  with_relay(() => {
    (clock, released) = each(("09:54", "[1]"), ("09:55", "[]"))
    move_clock_to(clock)
    expect released_by(set_travel("A", "B", 99)) == released
  })
}

test "a leg that's moved away gives its minutes back only until its driver sets off" {
  with_roads(() => {
    stand_by("ANN", "D", ["AB"])  // She sets off at 09:35.
    stand_by("BO", "B", ["BC"])
    _ = (divert("T1", "ABC", 10), admin().post("/duties/2/end", ""))
    stand_by("CY", "A", ["AB", "BC"])
    _ = admin().delete("/travel-times/A/B")  // So Cy can only board at A.

    (clock, left) = each(("09:34", 480), ("09:35", 405))
    move_clock_to(clock)
    expect legs_of(act_on(1, "cover")) == ["CY A-C"] and minutes_left("ANN") == left
  })
}

test "an earlier gap doesn't take the only driver who could fill a later one" {
  with_roads(() => {
    _ = set_travel("D", "B", 80)
    stand_by("ANN", "A", ["AB"])
    stand_by("BO", "D", ["BC"])
    stand_by("CY", "C", ["CD"])
    expect legs_of(divert("T1", "ABCD", 10)) == ["ANN A-B", "BO B-C", "CY C-D"]

    move_clock_to("09:10")  // Only Bo has set off.
    for duty in [1, 3] { _ = admin().post("/duties/{duty}/end", "") }

    // Di is the nearer to A, and has the minutes for either gap but not for both.
    hire("DI", ["AB", "CD"])
    _ = post_duty("DI", "A", "08:00", "20:00", 100)
    stand_by("ED", "C", ["AB"])
    expect_covered_by(["ED A-B", "BO B-C", "DI C-D"])
  })
}

test "two gaps are covered even if each one's best relay takes a driver that the other needs" {
  with_roads(() => {
    _ = (admin().put("/stations/E", `{"name":"A station"}`), lay_section("DE", "D", "E"))
    for station in ["A", "B", "C", "D"] { _ = set_travel(station, "E", 20) }
    _ = set_travel("D", "B", 80)
    stand_by("ANN", "A", ["AB"])
    stand_by("BO", "D", ["BC"])
    stand_by("CY", "C", ["CD", "DE"])
    expect legs_of(divert("T1", "ABCDE", 10)) == ["ANN A-B", "BO B-C", "CY C-E"]

    move_clock_to("09:10")  // Only Bo has set off.
    for duty in [1, 3] { _ = admin().post("/duties/{duty}/end", "") }

    // Each has the minutes for one section. Di is the nearest to AB, and Ed to DE.
    for (driver, station, sections) in [
      ("DI", "A", "AB CD"),
      ("ED", "E", "AB DE"),
      ("FAY", "A", "DE"),
    ] {
      hire(driver, sections.words().list())
      _ = post_duty(driver, station, "08:00", "20:00", 100)
    }

    expect_covered_by(["ED A-B", "BO B-C", "DI C-D", "FAY D-E"])
  })
}

test "a gap is still named if moving a leg into it would only leave another" {
  with_roads(() => {
    stand_by("ANN", "A", ["AB"])
    stand_by("BO", "B", ["BC"])
    hire("CY", ["CD"])
    _ = post_duty("CY", "C", "08:00", "20:00", 100)  // enough for AB or CD, but not for both
    _ = (divert("T1", "ABCD", 10), admin().post("/duties/1/end", ""))
    _ = teach("CY", "section/AB", "2027-03-01")

    uncovered = act_on(1, "cover")
    expect uncovered.text_at("status") == "uncovered"
    expect legs_of(uncovered) == ["BO B-C", "CY C-D"]
      and gaps_of(uncovered) == ["AB not_enough_duty"]
  })
}

test "a driver who knows both gaps isn't given one leg through that of a driver who has set off" {
  with_roads(() => {
    _ = set_travel("D", "B", 80)
    stand_by("ANN", "A", ["AB"])
    stand_by("BO", "D", ["BC"])
    stand_by("CY", "C", ["CD"])
    _ = divert("T1", "ABCD", 10)

    move_clock_to("09:10")  // Only Bo has set off.
    for duty in [1, 3] { _ = admin().post("/duties/{duty}/end", "") }

    stand_by("DI", "A", ["AB", "CD"])
    uncovered = act_on(1, "cover")
    expect legs_of(uncovered) == ["DI A-B", "BO B-C"] and gaps_of(uncovered) == ["CD no_relay"]

    _ = teach("DI", "section/BC", "2027-03-01")  // Now she can take Bo's leg too.
    expect_covered_by(["DI A-D"])
  })
}
