// An evening with a little of everything but retimes and periods.
import keys
import server/scenarios
import ./evening { codes, drivers, stations, ways, with_evening }
import ./events { Event, expect_every_event }
import ../scenes { hire, test_keys }

with scenarios, Keys, keys.KeyChecks = test_keys()

fn run_ordinary_evening(seed: u64) -> Set<Event> {
  with_evening(seed, evening => {
    for way in ways { evening.change_travel(way) }
    for driver in drivers {
      hire(driver, [])
      evening.add_duty(driver, evening.one_of(stations))
      for code in codes {
        if code == "TGV" or evening.rng.below(5) < 3 { evening.assess(driver, code) }
      }
    }

    for _ in 0..55 { evening.check(same => same.take_step()) }
  })
}

test "the server agrees with the model on 40 evenings, which show every kind of event" {
  set_time_limit(10m)
  expect_every_event(:ordinary, 40, run_ordinary_evening)
}

test "the server agrees with the model on any evening" (seed: u64) {
  set_time_limit(2m)
  _ = run_ordinary_evening(seed)
}
