// A driver who is waiting on duty, and the rules for what they can be asked to do.
import ../knowledge { Knowledge }
import ./route { Minute, Minutes, Run }

// A relieving driver has to be on the platform this long before the train departs.
pub const handover_minutes = 5

// From leaving the station where the driver waits until they're back there. Since every trip ends
// where it began, booking or canceling one never leaves the driver in the wrong place for another.
pub data Trip { sets_off: Int, back_at: Int }

pub fn Trip.minutes(self) -> Int { @back_at - @sets_off }

fn Trip.overlaps(self, other: Trip) -> Bool {
  @sets_off < other.back_at and other.sets_off < @back_at
}

// Returns what the trips that set off before `time` leave of a duty's `minutes`.
pub fn minutes_left_at(time: Int, minutes: Int, booked: [Trip]) -> Int {
  minutes - booked.sum(trip => if trip.sets_off < time { trip.minutes() } else { 0 })
}

// A trip for this train that its driver has set off on. They're still to join the train, or with
// it.
pub data UnderWay {
  trip_id: Int,
  first: Size,       // Their leg goes on with this run of the route, or else ends before it.
  end: Size,         // where it ends for now
  furthest: Minute,  // when they start back from their furthest stop
  back_at: Minute,
}

// A driver who has several duties is a Standby for each.
pub data Standby {
  driver: Text,
  duty_id: Int,
  station: Text,
  starts: Minute,
  ends: Minute,
  minutes: Minutes,  // for all of the duty's trips together
  booked: List<Trip>,
  knowledge: Knowledge,
  travel: Map<Text, Minutes>,  // between `station` and each other one, either way
  // It's among those `booked`, and is the only leg that they can have.
  under_way: UnderWay? = none,
  out_until: Int? = none,  // when they can be back from an earlier duty that's overrun
}

pub fn Standby.knows_section(self, run: Run) -> Bool {
  @knowledge.knows(:section, run.section, run.day)
}

pub fn Standby.is_qualified(self, train_type: Str, run: Run) -> Bool {
  @knows_section(run) and @knowledge.knows(:train_type, train_type, run.day)
}

pub fn Standby.travel_to(self, station: Str) -> Minutes? {
  if station == @station { 0 } else { @travel.get(station) }
}

// Returns the trip to drive from the start of one run to the end of another, or none if nobody has
// said how long the way there or back takes.
pub fn Standby.trip_for(self, first: Run, last: Run) -> Trip? {
  (out, back) = (try @travel_to(first.from), try @travel_to(last.to))
  Trip { sets_off: first.departs - handover_minutes - out, back_at: last.arrives + back }
}

// Returns what's added to a trip that's under way if its leg ends with `last`, which is from when
// the driver was due back until they would be. That's under 0 minutes if they would be back sooner.
pub fn Standby.extension_for(self, under_way: UnderWay, last: Run) -> Trip? {
  // A late train can reach their furthest stop after all that an overrun trip counts.
  back_at = if last.arrives <= min(under_way.furthest, under_way.back_at) {
    under_way.back_at
  } else {
    last.arrives + try @travel_to(last.to)
  }

  Trip { sets_off: under_way.back_at, back_at }
}

pub type Obstacle = cannot_reach_in_time | already_booked | not_enough_duty

pub fn Standby.obstacle_to(self, trip: Trip, now: Minute) -> Obstacle? {
  if trip.sets_off < max(now, @starts) { return :cannot_reach_in_time }
  if @out_until is some(back) and trip.sets_off < back { return :already_booked }
  @obstacle_to_adding(trip)
}

pub fn Standby.obstacle_to_adding(self, trip: Trip) -> Obstacle? {
  if @booked.any(other => other.overlaps(trip)) { return :already_booked }

  minutes_left = @minutes - @booked.sum(other => other.minutes())
  if trip.back_at > @ends or trip.minutes() > minutes_left { return :not_enough_duty }
  none
}
