import json
import keys
import server/access_test { Customer }
import server/request_search
import server/scenarios { move_clock }
import ./scenes { admin, new_account, test_keys, today_at, with_roads }
import ./timetable_scenes { Call, Timetable, half_hourly }

with scenarios, Keys, keys.KeyChecks = test_keys()

// Sends each route a request that works. All staff share one railway, so a "customer" is a team.
fn set_up_team(name: Str) -> Customer {
  (controller, trainer) = (new_account("controller"), new_account("trainer"))
  driver = name.upper_ascii()
  _ = trainer.put("/drivers/{driver}", json.object().put("name", name).finish())
  for what in ["train_type/TGV", "section/AB", "section/BC", "section/CD"] {
    _ = trainer.put("/drivers/{driver}/knowledge/{what}", `{"assessed_on":"2027-02-01"}`)
  }

  _ = trainer.delete("/drivers/{driver}/knowledge/section/CD")
  _ = trainer.put("/sections/BC/lapse", `{"days":90}`)
  _ = trainer.post(
    "/drivers/{driver}/uses",
    `{"day":"2027-02-02","train_type":"TGV","sections":["AB"]}`,
  )

  duty = json.object().put("driver", driver).put("station", "A").put("minutes", 196)
  _ = controller.post(
    "/duties",
    duty.put("starts_at", today_at("08:00")).put("ends_at", today_at("20:00")).finish(),
  )

  // A duty that's ended before it begins leaves room for the search to add it again.
  evening = json.object().put("driver", driver).put("station", "B").put("minutes", 60)
  ended = controller.post(
    "/duties",
    evening.put("starts_at", today_at("20:00")).put("ends_at", today_at("23:00")).finish(),
  ).int_at("id")
  _ = controller.post("/duties/{ended}/end", "")

  _ = controller.delete("/travel-times/A/C")
  _ = controller.put("/travel-times/A/C", `{"minutes":20}`)

  // A train that's over in a few minutes, so that it can be completed.
  departs = Clock.now().round_up(1m) + 6m
  call = Call { via: "AB", station: "B", arrives_at: departs + 1m, departs_at: none }
  short = Timetable { origin: "A", departs_at: departs, calls: [call] }
  arrived = controller.post("/diversions", short.as_new(driver)).int_at("id")
  move_clock(9m)
  expect controller.post("/diversions/{arrived}/complete", "").status() == 200

  (planned, late) = (Timetable("ABC", half_hourly(16)), Timetable("ABC", "16:10 16:40 16:42 17:10"))
  canceled = controller.post("/diversions", planned.as_new(driver)).int_at("id")
  _ = controller.put("/diversions/{canceled}/times", late.as_new_times())
  _ = controller.post("/diversions/{canceled}/cancel", "")
  for (letters, hour) in [("ABC", 10), ("ABCD", 13)] {
    _ = controller.post("/diversions", Timetable(letters, half_hourly(hour)).as_new(driver))
  }

  Customer {
    people: [controller, trainer],
    staff: [admin()],
    staff_only: ["/accounts/*"],
    refused: [
      (controller, "POST PUT DELETE /drivers/* /stations/* /sections/* /train-types/*"),
      (trainer, "POST PUT DELETE /* except /drivers/* /sections/:code/lapse"),
    ],
  }
}

test "each route refuses the wrong role" {
  set_time_limit(10m)
  access_test.run(with_roads, set_up_team, [:shared("/*")])
}

// A search takes about a minute, so this tries 16 of the library's 128 seeds.
type Seed = u8 where it < 16

test "no sequence of requests breaks a rule of the database, or gets a 500" (seed: Seed) {
  set_time_limit(10m)
  request_search.run(with_roads, seed, set_up_team, requests: 150)
}
