import keys
import tasks
import server/scenarios { move_clock }
import ./scenes {
  admin, hire, legs_of, new_account, post_duty, test_keys, with_railway, with_roads,
}
import ./timetable_scenes { divert }

with scenarios, Keys, keys.KeyChecks = test_keys()

test "a duty is listed until it ends" {
  with_railway(() => {
    for driver in ["ANN", "BO"] {
      hire(driver, [])
      expect post_duty(driver, "A", "08:00", "16:00", 300).status() == 201
    }

    listed = admin().get("/duties?driver=BO")
    expect listed.int_at("items.size") == 1 and listed.int_at("items.0.minutes") == 300
    expect listed.text_at("items.0.ends_at") == "2027-03-01T16:00:00Z"

    move_clock(7h)
    expect admin().get("/duties").int_at("items.size") == 0
  })
}

test "a duty that makes no sense is refused, and so is a trainer" {
  with_railway(() => {
    hire("ANN", [])
    expect post_duty("BO", "A", "08:00", "16:00", 300).text_at("code") == "unknown_driver"
    expect post_duty("ANN", "Z", "08:00", "16:00", 300).text_at("code") == "unknown_station"
    expect post_duty("ANN", "A", "08:00", "08:00", 300).text_at("code") == "out_of_order"
    expect post_duty("ANN", "A", "08:00", "16:00", -1).status() == 400
    expect new_account("trainer").post("/duties", `{}`).status() == 403
  })
}

test "a driver has one duty at a time, even if two are added at once" {
  with_railway(() => {
    hire("ANN", [])
    statuses =
      tasks.map(["A", "B"], station => post_duty("ANN", station, "08:00", "16:00", 300).status())
    expect statuses.sorted() == [201, 409]
    expect post_duty("ANN", "B", "15:59", "20:00", 60).status() == 409
    expect post_duty("ANN", "B", "16:00", "20:00", 60).status() == 201
  })
}

test "a duty's station is taken on trust" {
  with_roads(() => {
    hire("ANN", ["CD"])
    _ = post_duty("ANN", "A", "08:00", "10:55", 300)
    expect post_duty("ANN", "C", "10:55", "20:00", 300).status() == 201
    expect legs_of(divert("T1", "CD", 11)) == ["ANN C-D"]
  })
}
