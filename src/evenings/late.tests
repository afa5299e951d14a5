// An evening of late and early trains.
import keys
import server/scenarios
import ./evening { codes, drivers, stations, ways, with_evening }
import ./events { Event, expect_every_event }
import ../scenes { hire, test_keys }

with scenarios, Keys, keys.KeyChecks = test_keys()

fn run_late_evening(seed: u64) -> Set<Event> {
  with_evening(seed, evening => {
    for way in ways { evening.set_travel(way, evening.some_minutes(5, 30)) }
    for driver in drivers {
      hire(driver, [])
      evening.add_duty(driver, evening.one_of(stations), least: 80)
      for code in codes {
        if code == "TGV" or evening.rng.below(5) < 4 { evening.assess(driver, code) }
      }
    }

    for _ in 0..2 { evening.submit(evening.draw_route()) }
    for _ in 0..50 {
      evening.check(same => match same.rng.below(10) {
        0..=3 => {
          trip = same.pick(same.railway.trips.filter(trip => trip.back_at + 30 > same.railway.now))
          same.retime(trip?.train else same.rng.below(same.railway.trains.size))
        }
        4 | 5 => same.wait()
        else => same.take_step()
      })
    }
  })
}

test "the server agrees with the model on 60 late evenings, whose retimes do all that they can" {
  set_time_limit(10m)
  expect_every_event(:late, 60, run_late_evening)
}

test "the server agrees with the model on any late evening" (seed: u64) {
  set_time_limit(2m)
  _ = run_late_evening(seed)
}
