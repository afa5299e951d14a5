import ./planning/route { Minutes }
import ./planning/samples { route_through, waiting_at }
import ./planning/standby { Trip }

// Ann waits at A, and set off at 595. The train leaves at 600, and takes 10 minutes over each
// section. She's 20 minutes from any other station.
fn ride_through(letters: Str, minutes: Minutes, now: Minute) -> Ride {
  Ride {
    driver: Standby { ..waiting_at("A", "ABCD"), minutes },
    route: route_through(letters),
    sets_off: 595,
    on_platform: 595,
    now,
    this_minute: Minute(now - 1),
  }
}

test "a driver gets off at the last stop that they can be back from" {
  for (minutes, stop) in [(55, 3), (54, 2), (45, 2), (44, 1), (35, 1)] {
    expect ride_through("ABCD", Minutes(minutes), 597).last_stop() == stop
  }

  expect ride_through("ABcD", 54, 597).last_stop() == 1
}

test "the duty's end, its earlier trips and a missing way back count, and its later trips don't" {
  var ride = ride_through("ABCD", 55, 597)
  ride.driver.booked = [Trip { sets_off: 595, back_at: 620 }, Trip { sets_off: 620, back_at: 650 }]
  expect ride.last_stop() == 3

  match each(0..3) {
    0 => ride.driver.ends = 649
    1 => ride.driver.booked.push(Trip { sets_off: 500, back_at: 501 })
    else => _ = ride.driver.travel.swap_remove("D")
  }

  expect ride.last_stop() == 2
}

test "if no stop will do, they get off at the next, which may be their first" {
  for (now, stop) in [(600, 0), (601, 1), (610, 1), (611, 2), (621, 3)] {
    expect ride_through("ABCD", 34, Minute(now)).last_stop() == stop
  }

  expect ride_through("AbCD", 34, 601).last_stop() == 2
}

test "a driver who can't be on the platform in time turns back when they get there" {
  ride = Ride { ..ride_through("ABCD", 400, 597), on_platform: 598 }
  expect ride.last_stop() == 0 and ride.starts_back_from(0) == 598
  expect Ride { ..ride, this_minute: 599 }.starts_back_from(0) == 599
  expect ride_through("ABCD", 400, 596).starts_back_from(0) == 596
}

test "a leg is kept up to a stop that's reached within the duty, over sections that they know" {
  expect ride_through("ABCD", 25, 597).runs_kept(3) == 2
  expect ride_through("ABCD", 24, 597).runs_kept(3) == 1
  expect ride_through("AbCD", 24, 597).runs_kept(3) == 0

  var ride = ride_through("ABCD", 400, 620)
  ride.route.runs[1].day = 1181
  expect ride.runs_kept(3) == 1 and Ride { ..ride, now: 621 }.runs_kept(3) == 3
}
