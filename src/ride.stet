// What comes of a train's new times, for a driver who has set off.
import ./planning/promises { is_current_on, travel_minutes }
import ./planning/route { Minute, Route, Run }
import ./planning/standby { Standby, handover_minutes, minutes_left_at }

// A place on the ride is the number of runs before it, so 0 is the driver's first stop.
pub data Ride {
  driver: Standby,
  route: Route,  // from their first stop to their furthest, at the new times
  sets_off: Minute,
  on_platform: Int,     // when they reach their first stop
  now: Minute,          // the first minute that isn't in the past
  this_minute: Minute,  // the one that the clock shows
}

// Returns until when the driver can stay out, if their later trips give way.
fn Ride.limit(self) -> Int {
  min(@driver.ends, @sets_off + minutes_left_at(@sets_off, @driver.minutes, @driver.booked))
}

pub fn Ride.is_in_time(self) -> Bool {
  require not @route.runs.is_empty()

  @on_platform + handover_minutes <= @route.runs[0].departs
}

pub fn Ride.station_at(self, place: Size) -> Str {
  if place == 0 { @route.runs[0].from } else { @route.runs[place - 1].to }
}

// Returns when a driver who leaves the train at `place` starts back. A trip takes at least a
// minute.
pub fn Ride.starts_back_from(self, place: Size) -> Int {
  reached = if place == 0 {
    max(@on_platform, @sets_off + 1)
  } else {
    @route.runs[place - 1].arrives
  }

  max(reached, @this_minute)
}

fn Ride.can_get_off_at(self, place: Size) -> Bool {
  run = @route.runs.get(place) else return true
  run.starts_at_stop and run.departs >= @now
}

// Returns where the driver gets off, or 0 if they turn back without boarding.
pub fn Ride.last_stop(self) -> Size {
  require not @route.runs.is_empty()
  spec size = @route.runs.size
  claim result <= size

  // Nobody boards a train that they can't be on the platform for, 5 minutes before it leaves.
  spec is_late = @on_platform + 5 > @route.runs[0].departs
  claim if is_late { result == 0 }

  // Nobody is put off between stops, or at one that the train has left.
  claim is_late or is_stop_ahead(self, result)

  // They go on to the last stop that they can be back from.
  claim every place in 1..=size {
    if not is_late and is_stop_ahead(self, place) and gets_back_from(self, place) {
      place <= result and gets_back_from(self, result)
    }
  }

  // If none will do, they get off at the next.
  claim (result > 0 and gets_back_from(self, result))
    or every place in 0..result { not is_stop_ahead(self, place) }

  if not @is_in_time() { return 0 }

  for last in reverse 0..@route.runs.size {
    place: Size = last + 1
    way_back = @driver.travel_to(@station_at(place)) else continue
    if @can_get_off_at(place) and @starts_back_from(place) + way_back <= @limit() { return place }
  }

  var next: Size = 0
  while not @can_get_off_at(next) { next += 1 }
  next
}

// Returns how many of the ride's first `count` runs the driver keeps.
pub fn Ride.runs_kept(self, count: Size) -> Size {
  require count <= @route.runs.size
  spec runs = @route.runs

  // Drivers only change at stops.
  claim result <= count and (result == 0 or runs[result - 1].ends_at_stop)

  // Nobody keeps an unfinished section that they don't know that day, or haven't the duty for.
  claim every run in runs[..result] { may_keep(self, run) }

  // They lose no more than that takes.
  claim every stop in result..count {
    if runs[stop].ends_at_stop {
      any at in result..=stop { not may_keep(self, runs[at]) }
    }
  }

  var kept: Size = 0
  for at, run in @route.runs[..count] {
    can_drive = @driver.is_qualified(@route.train_type, run) and run.arrives <= @limit()
    if run.arrives >= @now and not can_drive { break }
    if run.ends_at_stop { kept = at + 1 }
  }

  kept
}

// Whether that's their furthest stop, or an earlier one that the train isn't yet due to have left.
spec fn is_stop_ahead(ride: Ride, place: Int) -> Bool {
  runs = ride.route.runs
  place == runs.size
    or (0 <= place < runs.size and runs[place].starts_at_stop and runs[place].departs >= ride.now)
}

// Whether the driver could stay out until `time`, if they had no later trips.
spec fn has_duty_until(ride: Ride, time: Int) -> Bool {
  spent = ride.driver.booked.sum(trip => if trip.sets_off < ride.sets_off {
    trip.back_at - trip.sets_off
  } else {
    0
  })

  time <= ride.driver.ends and spent + time - ride.sets_off <= ride.driver.minutes
}

spec fn gets_back_from(ride: Ride, place: Int) -> Bool {
  ride.route.runs.get(place - 1) is some(run)
    and travel_minutes(ride.driver, run.to) is some(minutes)
    and has_duty_until(ride, max(run.arrives, ride.this_minute) + minutes)
}

spec fn may_keep(ride: Ride, run: Run) -> Bool {
  run.arrives < ride.now
    or (is_current_on(ride.driver, ride.route.train_type, run)
      and has_duty_until(ride, run.arrives))
}
