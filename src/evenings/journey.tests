// One long journey, whose drivers set off early and keep losing their legs.
import keys
import server/scenarios
import ./evening { Evening, codes, drivers, stations, ways, with_evening }
import ./events { Event, expect_every_event }
import ./model { way_between }
import ../scenes { hire, test_keys }

with scenarios, Keys, keys.KeyChecks = test_keys()

// Takes part of a leg from one of the first train's drivers, who may be given it back.
fn upset_first_train(edit evening: Evening) {
  trips = evening.railway.trips.filter(trip => trip.train == 0 and trip.first < trip.end)
  trip = evening.pick(
    trips.filter(trip => evening.railway.last_run_of(trip).arrives > evening.railway.now)
  ) else return
  (duty, runs) = (evening.railway.duty_of(trip), evening.railway.runs_of(trip))
  if evening.rng.below(3) == 0 { return evening.stand_down(duty.id) }

  code = runs[evening.rng.below(runs.size)].section
  if not evening.railway.last_used.has((duty.driver, code)) { return }
  evening.withdraw_from(duty.driver, code)
  if evening.rng.below(2) == 0 { evening.assess(duty.driver, code) }
}

// Puts a new driver on duty at a stop before the first train's gap, who knows all the way but can't
// get to the gap's own station.
fn call_out_earlier(edit evening: Evening) {
  runs = copy evening.railway.trains[0].runs
  (gap, _) = evening.railway.gaps_in(0).first() else return
  boards = evening.pick(
    runs[..gap].filter(run => run.starts_at_stop and run.departs > evening.railway.now + 5)
  ) else return
  way = way_between(boards.from, runs[gap].from)
  if not evening.railway.travel.has(way) or boards.from == runs[gap].from { return }

  // That would turn back anyone who is on the way, and leave fewer legs to move.
  if evening.railway.trips.any(trip => {
    stop = evening.railway.trains[trip.train].runs[trip.first].from
    trip.sets_off <= evening.railway.now
      and evening.railway.is_on_the_way(trip)
      and way_between(evening.railway.duty_of(trip).station, stop) == way
  }) {
    return
  }

  evening.set_travel(way, none)
  driver = evening.call_out(boards, least: 150)
  for code in codes { evening.assess(driver, code) }
}

fn press_on(edit evening: Evening, tries: Int) {
  for _ in 0..tries {
    if evening.railway.trains[0].status == "uncovered" { evening.check(same => same.cover(0)) }
  }
}

fn run_journey(seed: u64) -> Set<Event> {
  with_evening(seed, evening => {
    for way in ways { evening.set_travel(way, evening.some_minutes(20, 60)) }
    for at, driver in drivers[..4] {
      hire(driver, [])
      evening.add_duty(driver, evening.one_of(stations), least: 200)
      for code in codes {
        if code != codes[at % 3] { evening.assess(driver, code) }
      }
    }

    leaves_at = evening.railway.now + 70
    evening.submit(evening.draw_runs(evening.one_of(["ABCD", "ABCDC", "DCBABC"]), leaves_at))
    press_on(edit evening, 3)
    for round in 0..7 {
      evening.check(same => same.wait_until(leaves_at - 15 + 8 * round))
      evening.check(same => upset_first_train(edit same))
      evening.check(same => match same.rng.below(8) {
        0..=3 => call_out_earlier(edit same)
        4 | 5 => if same.railway.trips.any(trip => same.railway.is_out(trip)) {
          same.change_way_back()
        }
        6 => same.submit(same.draw_route())
        else => upset_first_train(edit same)
      })

      press_on(edit evening, 3)
    }
  })
}

test "the server agrees with the model on 80 journeys, whose legs' ends move in every way" {
  set_time_limit(10m)
  expect_every_event(:journey, 80, run_journey)
}

test "the server agrees with the model on any journey" (seed: u64) {
  set_time_limit(2m)
  _ = run_journey(seed)
}
