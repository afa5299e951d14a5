import keys
import server/scenarios
import ./scenes { admin, divert, diversion_body, new_account, test_keys, with_railway }

with scenarios, Keys, keys.KeyChecks = test_keys()

test "a diversion is stored as a run over each section" {
  with_railway(() => {
    added = divert("T1", "DcB", 10)
    expect added.status() == 201 and added.text_at("arrives_at") == "2027-03-01T11:00:00Z"
    expect added.json_at("route.1")
      == json.object()
        .put("section", "BC")
        .put("from_station", "C")
        .put("to_station", "B")
        .put("departs_at", "2027-03-01T10:30:00Z")
        .put("arrives_at", "2027-03-01T11:00:00Z")
        .put("starts_at_stop", false)
        .put("ends_at_stop", true)
        .finish()

    expect admin().get("/diversions/1").body == added.body
    expect admin().get("/diversions/2").status() == 404
    expect admin().get("/diversions?status=uncovered").int_at("items.size") == 1
    expect admin().get("/diversions?status=covered").int_at("items.size") == 0
  })
}

test "a timetable that can't be run is refused, with the field at fault" {
  with_railway(() => {
    for (good, bad, field) in [
      (`"TGV"`, `"ICE"`, "train_type"),
      (`"origin":"A"`, `"origin":"C"`, "calls[0].via"),
      (`"BC"`, `"XY"`, "calls[1].via"),
      (`"BC"`, `"CD"`, "calls[1].via"),
      ("T10:00", "T08:59", "departs_at"),
      ("T10:00:00", "T10:00:30", "departs_at"),
      ("T10:30", "T09:59", "calls[0].arrives_at"),
      ("T10:32", "T10:30", "calls[0].departs_at"),
      ("T11:00", "T10:31", "calls[1].arrives_at"),
    ] {
      refused = admin().post("/diversions", diversion_body("T1", "ABC", 10).replace(good, bad))
      expect refused.status() == 400 and refused.text_at("field") == field
    }

    expect divert("T1", "A", 10).text_at("field") == "calls"
    expect new_account("trainer").post("/diversions", diversion_body("T1", "AB", 10)).status()
      == 403
    expect admin().get("/diversions").int_at("items.size") == 0
  })
}

test "a train has one diversion at a time" {
  with_railway(() => {
    expect divert("T1", "ABCD", 10).status() == 201
    expect divert("T1", "CD", 11).status() == 409
    expect divert("T1", "DC", 12).status() == 201
    expect divert("T2", "ABCD", 10).status() == 201
  })
}
