import keys
import server/scenarios { move_clock }
import ./scenes {
  act_on, admin, gaps_of, last_used, legs_of, minutes_left, new_account, stand_by, test_keys,
  with_railway, with_roads,
}
import ./timetable_scenes { Timetable, divert, half_hourly }

with scenarios, Keys, keys.KeyChecks = test_keys()

test "a diversion is stored as a run over each section" {
  with_railway(() => {
    added = divert("T1", "DcB", 10)
    expect added.status() == 201 and added.text_at("arrives_at") == "2027-03-01T11:00:00Z"
    expect added.json_at("route.1")
      == json.object()
        .put("section", "BC")
        .put("from_station", "C")
        .put("to_station", "B")
        .put("departs_at", "2027-03-01T10:30:00Z")
        .put("arrives_at", "2027-03-01T11:00:00Z")
        .put("starts_at_stop", false)
        .put("ends_at_stop", true)
        .finish()

    expect admin().get("/diversions/1").body == added.body
    expect admin().get("/diversions/2").status() == 404
    expect admin().get("/diversions?status=uncovered").int_at("items.size") == 1
    expect admin().get("/diversions?status=covered").int_at("items.size") == 0
  })
}

test "a timetable that can't be run is refused, with the field at fault" {
  with_railway(() => {
    good = Timetable("ABC", half_hourly(10))
    for (bad, train_type, field) in [
      (copy good, "ICE", "train_type"),
      (good.but(times => times.origin = "C"), "TGV", "calls[0].via"),
      (good.but(times => times.calls[1].via = "XY"), "TGV", "calls[1].via"),
      (good.but(times => times.calls[1].via = "CD"), "TGV", "calls[1].via"),
      (good.but(times => times.departs_at += 30s), "TGV", "departs_at"),
      (Timetable("ABC", "08:59 10:30 10:32 11:00"), "TGV", "departs_at"),
      (Timetable("ABC", "10:00 09:59 10:32 11:00"), "TGV", "calls[0].arrives_at"),
      (Timetable("ABC", "10:00 10:30 10:30 11:00"), "TGV", "calls[0].departs_at"),
      (Timetable("ABC", "10:00 10:30 10:32 10:31"), "TGV", "calls[1].arrives_at"),
    ] {
      refused = admin().post("/diversions", bad.as_new("T1", train_type))
      expect refused.status() == 400 and refused.text_at("field") == field
    }

    expect divert("T1", "A", 10).text_at("field") == "calls"
    expect new_account("trainer").post("/diversions", good.as_new("T1")).status() == 403
    expect admin().get("/diversions").int_at("items.size") == 0
  })
}

test "a train has one diversion at a time" {
  with_railway(() => {
    expect divert("T1", "ABCD", 10).status() == 201
    expect divert("T1", "CD", 11).status() == 409
    expect divert("T1", "DC", 12).status() == 201
    expect divert("T2", "ABCD", 10).status() == 201
  })
}

test "an uncovered train is covered once a driver comes on duty" {
  with_roads(() => {
    _ = divert("T1", "ABC", 10)
    stand_by("ANN", "A", ["AB"])
    expect gaps_of(act_on(1, "cover")) == ["BC route_not_known"]
    stand_by("BO", "B", ["BC"])
    for _ in 0..2 {
      covered = act_on(1, "cover")
      expect covered.text_at("status") == "covered" and gaps_of(covered) == []
      expect legs_of(covered) == ["ANN A-B", "BO B-C"] and minutes_left("ANN") == 425
    }
  })
}

test "canceling frees the drivers, and the train" {
  with_roads(() => {
    stand_by("ANN", "A", ["AB"])
    _ = (divert("T1", "AB", 10), divert("T2", "AB", 10))
    expect new_account("trainer").post("/diversions/1/cancel", "").status() == 403
    for id in [1, 1, 2] {
      canceled = act_on(id, "cancel")
      expect canceled.text_at("status") == "canceled"
      expect legs_of(canceled) == [] and gaps_of(canceled) == [] and minutes_left("ANN") == 480
    }

    expect act_on(1, each("cover", "complete")).text_at("code") == "wrong_status"
    expect legs_of(divert("T1", "AB", 10)) == ["ANN A-B"]
  })
}

test "canceling gives nothing back to a driver who has set off" {
  with_roads(() => {
    stand_by("ANN", "A", ["AB"])
    stand_by("BO", "B", ["BC"])
    stand_by("CY", "C", ["CD"])
    _ = divert("T1", "ABCD", 10)

    move_clock(1h + 40m)  // Ann has driven her leg, and Bo is driving his.
    expect legs_of(act_on(1, "cancel")) == ["ANN A-B"]
    expect ["ANN", "BO", "CY"].map(driver => minutes_left(driver)) == [425, 427, 480]
    expect gaps_of(divert("T2", "BC", 11)) == ["BC already_booked"]
  })
}

test "completing a diversion renews what each driver drove, as of the day that they drove it" {
  with_roads(() => {
    stand_by("ANN", "A", ["AB", "CD"])
    stand_by("BO", "B", ["BC"])
    _ = (divert("T1", "ABC", 10), divert("T2", "ABC", 10))
    move_clock(1h + 59m)
    expect act_on(1, "complete").text_at("code") == "not_arrived"
    expect last_used("ANN", "AB") == "2027-02-01"

    move_clock(48h)
    expect act_on(2, "complete").text_at("code") == "wrong_status"
    expect admin().delete("/drivers/BO/knowledge/train_type/TGV").status() == 200
    for _ in 0..2 {
      expect act_on(1, "complete").text_at("status") == "completed"
    }

    for (driver, code) in [("ANN", "AB"), ("ANN", "TGV"), ("BO", "BC")] {
      expect last_used(driver, code) == "2027-03-01"
    }

    expect last_used("ANN", "CD") == "2027-02-01" and last_used("BO", "TGV") is none
    expect act_on(1, "cancel").text_at("code") == "wrong_status"
  })
}
