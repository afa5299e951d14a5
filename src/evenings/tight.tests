// An evening of short duties, with no time to spare.
import keys
import server/scenarios
import ./evening { Evening, codes, drivers, stations, ways, with_evening }
import ./events { Event, expect_every_event }
import ./model { Railway }
import ../scenes { hire, test_keys }

with scenarios, Keys, keys.KeyChecks = test_keys()

// Puts a train that's under way off by hours, at once puts it back, and covers it again.
fn mistype_times(edit evening: Evening) {
  out = evening.railway.trips.filter(trip => evening.railway.is_out(trip))
  trip = evening.pick(out) else return evening.wait()
  for minutes in [600, -600] {
    evening.retime_to(trip.train, evening.put_off(trip.train, minutes))
  }

  before = copy evening.railway
  evening.cover(trip.train)
  for at, run in before.trains[trip.train].runs {
    if run.departs <= before.now
        and evening.railway.has_driver(trip.train, at) != before.has_driver(trip.train, at) {
      evening.seen.add(:given_back_between_stops)
    }
  }
}

fn run_tight_evening(seed: u64) -> Set<Event> {
  with_evening(seed, evening => {
    for way in ways { evening.set_travel(way, evening.some_minutes(5, 20)) }
    for driver in drivers { hire(driver, []) }
    for driver in drivers[..3] {
      for code in codes { evening.assess(driver, code) }
      for length in [evening.some_minutes(70, 100), evening.some_minutes(50, 90), 300] {
        evening.add_next_duty(driver, evening.one_of(stations), length, 200)
      }
    }

    for later in [30, 35, 110, 130, 190] {
      line = evening.one_of(["AB", "DC", "CBA", "BCD"])
      evening.submit(evening.draw_runs(line, evening.railway.now + later))
    }

    for _ in 0..40 {
      before = copy evening.railway
      evening.check(same => match same.rng.below(11) {
        0..=1 => {
          trip = same.pick(same.railway.trips.filter(trip => same.railway.is_out(trip)))
          same.retime(trip?.train else same.rng.below(same.railway.trains.size))
        }
        2..=3 => same.change_way_back()
        4 => same.wait()
        5 | 6 => same.change_way_there()
        7 => mistype_times(edit same)
        else => same.take_step()
      })

      note_mishaps(edit evening, before)
    }
  })
}

fn note_mishaps(edit evening: Evening, before: Railway) {
  after = copy evening.railway
  for was in before.trips.filter(trip => trip.sets_off <= after.now) {
    trip = after.trips.first_where(
      trip => (trip.duty_id, trip.sets_off) == (was.duty_id, was.sets_off)
    ) else continue
    if trip.allowed_there > was.allowed_there {
      evening.seen.add(
        if trip.furthest > trip.first {
          :still_in_time
        } else if was.furthest > was.first {
          :turned_back_by_longer_way
        } else {
          :turned_back_later_still
        }
      )
    }
  }

  for duty in after.duties.filter(duty => evening.overrun.has(duty.id)) {
    if duty.ends <= after.now { evening.seen.add(:out_after_duty_hours) }
    if before.trips.any(trip => {
      later = before.duty_of(trip)
      later.driver == duty.driver and later.starts >= duty.ends and not after.trips.has(trip)
    }) {
      evening.seen.add(:later_duty_lost_a_leg)
    }
  }
}

test "the server agrees with the model on 40 tight evenings, which show every kind of mishap" {
  set_time_limit(10m)
  expect_every_event(:tight, 40, run_tight_evening)
}

test "the server agrees with the model on any tight evening" (seed: u64) {
  set_time_limit(2m)
  _ = run_tight_evening(seed)
}
