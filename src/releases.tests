import keys
import tasks
import server/scenarios { Reply, move_clock }
import ./scenes {
  act_on, admin, divert, gaps_of, legs_of, minutes_left, hire, post_duty, set_travel, stand_by,
  teach, test_keys, with_roads,
}

with scenarios, Keys, keys.KeyChecks = test_keys()

fn shown(id: Int) -> Reply { admin().get("/diversions/{id}") }

fn released_by(change: Reply) -> Text { change.json_at("uncovered_diversions") }

// Ann takes diversion 1 from A to B, where Bo takes it on to D.
fn with_relay(scene: fn()) {
  with_roads(() => {
    stand_by("ANN", "A", ["AB"])
    stand_by("BO", "B", ["BC", "CD"])
    expect legs_of(divert("T1", "ABCD", 10)) == ["ANN A-B", "BO B-D"]
    scene()
  })
}

test "withdrawn knowledge takes its driver off the train, and another can fill the gap" {
  with_relay(() => {
    what = each("section/CD", "train_type/TGV")
    expect released_by(admin().delete("/drivers/BO/knowledge/{what}")) == "[1]"
    expect shown(1).text_at("status") == "uncovered" and legs_of(shown(1)) == ["ANN A-B"]
    expect gaps_of(shown(1)) == ["BC driver_released", "CD driver_released"]
    expect minutes_left("BO") == 480

    move_clock(1h + 10m)  // Ann is driving by now.
    stand_by("CY", "B", ["BC", "CD"])
    expect legs_of(act_on(1, "cover")) == ["ANN A-B", "CY B-D"]
    expect shown(1).text_at("status") == "covered"
  })
}

test "withdrawing what a leg doesn't need, or no longer needs, leaves it booked" {
  with_relay(() => {
    _ = teach("ANN", "section/CD", "2027-03-01")
    expect released_by(admin().delete("/drivers/ANN/knowledge/section/CD")) == "[]"
    move_clock(2h + 10m)  // Bo is between C and D.
    expect released_by(admin().delete("/drivers/BO/knowledge/section/BC")) == "[]"
    expect shown(1).text_at("status") == "covered"
  })
}

test "a driver isn't left on a train that was submitted as their knowledge was withdrawn" {
  with_roads(() => {
    stand_by("ANN", "A", ["AB"])
    simulate(only: [], () => {
      _ = tasks.map_index(2, at => {
        if at == 0 {
          divert("T1", "AB", 10)
        } else {
          admin().delete("/drivers/ANN/knowledge/section/AB")
        }
      })
    })

    diversion = shown(admin().get("/diversions").int_at("items.0.id"))
    expect diversion.text_at("status") == "uncovered" and legs_of(diversion) == []
  })
}

test "a driver who is stood down is taken off the train, and can be put on duty elsewhere" {
  with_relay(() => {
    expect released_by(admin().post("/duties/2/end", "")) == "[1]"
    expect released_by(admin().post("/duties/2/end", "")) == "[]"
    expect gaps_of(act_on(1, "cover")) == ["BC route_not_known", "CD route_not_known"]
    expect post_duty("BO", "D", "09:01", "20:00", 200).status() == 201
    expect legs_of(act_on(1, "cover")) == ["ANN A-B", "BO B-D"]
  })
}

test "standing drivers down on the way keeps the legs that they have driven" {
  with_relay(() => {
    move_clock(1h + 40m)  // Ann is on her way back, and Bo is driving.
    expect released_by(admin().post("/duties/1/end", "")) == "[]"
    expect released_by(admin().post("/duties/2/end", "")) == "[1]"
    expect legs_of(shown(1)) == ["ANN A-B"] and shown(1).text_at("status") == "uncovered"
  })
}

test "a duty that's ended before it begins is gone" {
  with_roads(() => {
    hire("ANN", ["AB"])
    _ = (post_duty("ANN", "A", "12:00", "20:00", 480), divert("T1", "AB", 13))
    expect released_by(admin().post("/duties/1/end", "")) == "[1]"
    expect admin().post("/duties/1/end", "").status() == 404
    expect gaps_of(shown(1)) == ["AB driver_released"]
  })
}

test "a longer way there or back releases a leg, and a shorter one doesn't" {
  with_roads(() => {
    stand_by("ANN", "D", ["AB"])
    _ = divert("T1", "AB", 10)
    station = each("A", "B")
    expect released_by(set_travel(station, "D", 10)) == "[]"
    expect released_by(set_travel(station, "D", 20)) == "[]"
    expect released_by(set_travel("A", "B", 99)) == "[]"
    expect released_by(set_travel(station, "D", 21)) == "[1]"
    expect act_on(1, "cover").int_at("legs.0.duty_minutes") == 76

    expect released_by(admin().delete("/travel-times/D/{station}")) == "[1]"
    expect gaps_of(act_on(1, "cover")) == ["AB no_travel_time"]
  })
}

test "a new travel time leaves alone a driver who has set off" {
  with_relay(() => {
    move_clock(56m)
    expect released_by(set_travel("A", "B", 99)) == "[]"
  })
}

test "a handover is moved if nothing else covers the train, and only then" {
  with_relay(() => {
    _ = teach("ANN", "section/BC", "2027-03-01")
    _ = admin().post("/duties/2/end", "")
    unchanged = act_on(1, "cover")
    expect legs_of(unchanged) == ["ANN A-B"] and minutes_left("ANN") == 425
    expect gaps_of(unchanged) == ["BC already_booked", "CD route_not_known"]

    if each(true, false) {
      stand_by("CY", "C", ["CD"])
      expect legs_of(act_on(1, "cover")) == ["ANN A-C", "CY C-D"] and minutes_left("ANN") == 395
    } else {
      stand_by("DI", "C", ["AB", "BC", "CD"])
      expect legs_of(act_on(1, "cover")) == ["ANN A-B", "DI B-D"]
    }
  })
}
