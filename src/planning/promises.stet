// What SPEC.md and NOTES.md promise of a plan, for the planner's claims. These call none of the
// planner's code and use none of its constants, so that one slip can't change both.
import ./request { Leg, Request }
import ./route { Run }
import ./standby { Standby, Trip, UnderWay }

pub spec fn is_current_on(driver: Standby, train_type: Text, run: Run) -> Bool {
  driver.knowledge.sections.get(run.section) is some(section)
    and run.day - section.last_used <= section.lapse_days
    and driver.knowledge.train_types.get(train_type) is some(train_used)
    and run.day - train_used <= 365
}

pub spec fn travel_minutes(driver: Standby, station: Text) -> Int? {
  if station == driver.station { return 0 }
  if driver.travel.get(station) is some(minutes) { minutes } else { none }
}

// The train stops there, and the driver can be on the platform 5 minutes before it leaves without
// setting off in the past, before their duty, or while they're still out on an earlier one.
spec fn boards_in_time(driver: Standby, trip: Trip, run: Run, now: Int) -> Bool {
  run.starts_at_stop
    and trip.sets_off >= now
    and trip.sets_off >= driver.starts
    and (driver.out_until is not some(back) or trip.sets_off >= back)
    and travel_minutes(driver, run.from) is some(minutes)
    and trip.sets_off + minutes + 5 <= run.departs
}

// The train stops there, and the driver can get back before their duty ends.
spec fn gets_back_in_time(driver: Standby, trip: Trip, run: Run) -> Bool {
  run.ends_at_stop
    and travel_minutes(driver, run.to) is some(minutes)
    and run.arrives + minutes <= trip.back_at <= driver.ends
}

spec fn has_minutes_for(driver: Standby, trip: Trip) -> Bool {
  spent = driver.booked.sum(other => other.back_at - other.sets_off)
  spent + trip.back_at - trip.sets_off <= driver.minutes
}

spec fn is_free_for(driver: Standby, trip: Trip) -> Bool {
  every other in driver.booked {
    other.back_at <= trip.sets_off or trip.back_at <= other.sets_off
  }
}

// Whether the driver can make this trip to drive from the start of `first` to the end of `last`.
pub spec fn can_make(driver: Standby, trip: Trip, first: Run, last: Run, now: Int) -> Bool {
  boards_in_time(driver, trip, first, now)
    and gets_back_in_time(driver, trip, last)
    and has_minutes_for(driver, trip)
    and is_free_for(driver, trip)
}

// Whether a driver who has set off can drive from the start of `first` to the end of `last`, with
// `added` on the end of their trip. Up to their furthest stop, the trip stays as it is if it lasts
// until the train is there.
spec fn can_go_on(
  driver: Standby,
  under_way: UnderWay,
  added: Trip,
  first: Run,
  last: Run,
  now: Int,
) -> Bool {
  first.starts_at_stop
    and first.departs >= now
    and last.ends_at_stop
    and added.sets_off == under_way.back_at
    and has_minutes_for(driver, added)
    and is_free_for(driver, added)
    and last.arrives <= added.back_at
    and if last.arrives <= under_way.furthest and last.arrives <= under_way.back_at {
      added.back_at == under_way.back_at and added.back_at <= driver.ends
    } else {
      gets_back_in_time(driver, added, last)
    }
}

pub spec fn is_safe(request: Request, leg: Leg) -> Bool {
  runs = request.route.runs
  if leg.standby >= request.standbys.size or not leg.first < leg.end <= runs.size { return false }

  driver = request.standbys[leg.standby]
  (first, last) = (runs[leg.first], runs[leg.end - 1])
  is_in_reach = if driver.under_way is some(under_way) {
    leg.first == under_way.first
      and can_go_on(driver, under_way, leg.trip, first, last, request.now)
  } else {
    can_make(driver, leg.trip, first, last, request.now)
  }

  is_in_reach
    and (every at in leg.first + 1..leg.end { not runs[at].follows_booked_leg })
    and every at in leg.first..leg.end { is_current_on(driver, request.route.train_type, runs[at]) }
}

pub spec fn driver_of(request: Request, leg: Leg) -> Text? {
  request.standbys.get(leg.standby)?.driver
}

pub spec fn minutes_of(leg: Leg) -> Int { leg.trip.back_at - leg.trip.sets_off }

pub spec fn is_called_out(request: Request, leg: Leg) -> Bool {
  request.standbys.get(leg.standby) is some(driver) and driver.under_way is none
}

pub spec fn count_called_out(request: Request, legs: [Leg]) -> Int {
  legs.count(leg => is_called_out(request, leg))
}

// Whether the two legs would call out one driver twice.
pub spec fn clash(request: Request, one: Leg, other: Leg) -> Bool {
  is_called_out(request, one)
    and is_called_out(request, other)
    and driver_of(request, one) == driver_of(request, other)
}

pub spec fn have_different_drivers(request: Request, legs: [Leg]) -> Bool {
  every i in 0..legs.size {
    every j in 0..i { not clash(request, legs[i], legs[j]) }
  }
}

// How many sections these legs get the train through.
pub spec fn end_of(legs: [Leg]) -> Int {
  if legs.size == 0 { 0 } else { legs[legs.size - 1].end }
}

pub spec fn total_minutes(legs: [Leg]) -> Int { legs.sum(leg => minutes_of(leg)) }

// Whether `legs` call out fewer drivers than `rival`, or as many and add no more minutes.
pub spec fn is_as_cheap(request: Request, legs: [Leg], rival: [Leg]) -> Bool {
  (drivers, rivals) = (count_called_out(request, legs), count_called_out(request, rival))
  drivers < rivals or (drivers == rivals and total_minutes(legs) <= total_minutes(rival))
}

// Drivers who are under way, and up to four others, take the train from its origin, each from where
// the last left it.
pub spec fn is_short_relay(request: Request, legs: [Leg]) -> Bool {
  count_called_out(request, legs) <= 4
    and have_different_drivers(request, legs)
    and every at, leg in legs {
      is_safe(request, leg) and leg.first == if at == 0 { 0 } else { legs[at - 1].end }
    }
}

// Each of the first `end` sections has exactly one driver, no other has any, and every leg is safe.
// No duty has two legs, so the minutes that were checked for a leg are all that the relay takes.
pub spec fn is_relay_to(request: Request, legs: [Leg], end: Int) -> Bool {
  (every leg in legs { is_safe(request, leg) and leg.end <= end })
    and (every at in 0..end { legs.count(leg => leg.first <= at < leg.end) == 1 })
    and have_different_drivers(request, legs)
    and every i in 0..legs.size {
      every j in 0..i { legs[i].standby != legs[j].standby }
    }
}

// No driver could safely drive the section, as part of any leg.
pub spec fn is_undrivable(request: Request, position: Int) -> Bool {
  every leg: Leg {
    if is_safe(request, leg) { not leg.first <= position < leg.end }
  }
}
