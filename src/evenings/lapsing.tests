// An evening on which sections' periods change.
import json { Json }
import keys
import server/scenarios
import ./checks { date_on }
import ./evening { Evening, codes, drivers, path_of, stations, ways, with_evening }
import ./events { Event, expect_every_event }
import ./model { Railway, day_of }
import ../scenes { admin, hire, set_period, teach, test_keys }

with scenarios, Keys, keys.KeyChecks = test_keys()

data Standing { code: Text, current_until: Text, is_current: Bool }
data Standings is Json { items: List<Standing> }

// The model books by these same days.
fn expect_same_last_days(railway: Railway) {
  for driver in drivers {
    for shown in json.decode<Standings>(admin().get("/drivers/{driver}/knowledge").body).items {
      expect railway.current_until(driver, shown.code).map(date_on) == shown.current_until
      expect railway.knows(driver, shown.code, day_of(railway.now)) == shown.is_current
    }
  }
}

// Most knowledge is 30 to 32 days old, so it often lapses at once, or at midnight.
fn change_period(edit evening: Evening) {
  (section, days, before) =
    (evening.one_of(codes[..3]), [30, 31, 32, 33, 730][evening.rng.below(5)], copy evening.railway)
  trains = evening.railway.set_period(section, days)
  evening.expect_released(set_period(section, days), trains, :released_by_period)

  today = day_of(before.now)
  for (driver, code), used in before.last_used {
    if before.knows(driver, code, today) { continue }
    expect not evening.railway.knows(driver, code, today)
    if code == section and today <= used + days { evening.seen.add(:stayed_lapsed) }
  }

  if trains.size > 1 { evening.seen.add(:several_released_by_period) }
  for trip in before.trips.filter(trip => not evening.railway.trips.has(trip)) {
    evening.seen.add(
      if trip.sets_off > before.now { :leg_lost_by_period } else { :leg_cut_short_by_period }
    )
    if evening.railway.knows(before.duty_of(trip).driver, section, today) {
      evening.seen.add(:lost_after_midnight)
    }
  }
}

fn run_lapsing_evening(seed: u64) -> Set<Event> {
  with_evening(seed, evening => {
    for way in ways { evening.set_travel(way, evening.some_minutes(5, 20)) }
    for driver in drivers {
      hire(driver, [])
      evening.add_duty(driver, evening.one_of(stations), least: 120)
      for code in codes {
        day = -30 - evening.rng.below(3)
        expect teach(driver, path_of(code), date_on(day)).status() == 204
        evening.railway.assess(driver, code, day)
      }
    }

    for _ in 0..3 { evening.submit(evening.draw_route()) }
    for _ in 0..40 {
      evening.check(same => match same.rng.below(10) {
        0..=2 => change_period(edit same)
        3 => same.retime(same.rng.below(same.railway.trains.size))
        4 | 5 => same.wait()
        else => same.take_step()
      })

      expect_same_last_days(evening.railway)
    }
  })
}

test "the server agrees with the model on 30 evenings whose new periods do all that they can" {
  set_time_limit(10m)
  expect_every_event(:lapsing, 30, run_lapsing_evening)
}

test "the server agrees with the model on any evening of new periods" (seed: u64) {
  set_time_limit(2m)
  _ = run_lapsing_evening(seed)
}
