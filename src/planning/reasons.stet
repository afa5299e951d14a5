// Explains why nobody can drive a section.
import json { Json }
import sql { Row }
import ./request { Request }
import ./route { Minute, Run }
import ./standby { Obstacle, Standby }

// The order matters. From `route_not_known` to `not_enough_duty`, each is a hurdle that a driver
// only meets once they've cleared those above it, and the last that any driver gets to is the one
// given.
pub type Reason =
  | route_not_known       // Nobody on duty knows the section that day.
  | train_not_known       // Those who do don't know the train.
  | no_stop_for_handover  // Those who know both don't know all the way between the nearest stops.
  | no_travel_time        // Nobody has said how long they take to get there, or back.
  | cannot_reach_in_time
  | already_booked
  | not_enough_duty
  | no_relay         // Someone could drive it, but no short relay gets the train that far.
  | driver_released  // Its driver was taken off it. The planner never says this.

pub Reason is Json
pub Reason is Row

fn Reason.comes_nearer_than(self, other: Reason) -> Bool { Int(self) > Int(other) }

// Returns what stops the driver who comes nearest to being able to drive `runs[at]`. It's only for
// a section that no leg is offered for.
pub fn why_undrivable(request: Request, at: Size) -> Reason {
  claim result != :no_relay

  (runs, train_type) = (request.route.runs[..], request.route.train_type[..])
  if not request.standbys.any(driver => driver.knows_section(runs[at])) { return :route_not_known }
  if not request.standbys.any(driver => driver.is_qualified(train_type, runs[at])) {
    return :train_not_known
  }

  first = runs[..=at].find_last_where(run => run.starts_at_stop) else return :no_stop_for_handover
  last = at + (runs[at..].find_where(run => run.ends_at_stop) else return :no_stop_for_handover)

  var nearest = Reason.no_stop_for_handover
  for driver in request.standbys {
    if not runs[first..=last].all(run => driver.is_qualified(train_type, run)) { continue }

    reason = reason_for(driver, runs[first], runs[last], request.now)
    if reason.comes_nearer_than(nearest) { nearest = reason }

    further = reason_of(obstacle_to_going_on(request, driver, last) else continue)
    if further.comes_nearer_than(nearest) { nearest = further }
  }

  nearest
}

fn reason_for(driver: Standby, first: Run, last: Run, now: Minute) -> Reason {
  trip = driver.trip_for(first, last) else return :no_travel_time
  if driver.obstacle_to(trip, now) is some(obstacle) { return reason_of(obstacle) }
  if driver.under_way is none { panic("a driver with no obstacle is offered") }
  :already_booked
}

// Returns what stops a driver who is under way, and knows the way there and back, from staying on
// to drive `runs[last]`.
fn obstacle_to_going_on(request: Request, driver: Standby, last: Size) -> Obstacle? {
  (under_way, route) = (try driver.under_way, request.route)
  if under_way.first > last { return none }
  if not route.runs[under_way.first..=last].all(run => driver.is_qualified(route.train_type, run)) {
    return none
  }

  driver.obstacle_to_adding(try driver.extension_for(under_way, route.runs[last]))
}

table reason_of(obstacle: Obstacle) -> Reason {
  :cannot_reach_in_time => :cannot_reach_in_time
  :already_booked       => :already_booked
  :not_enough_duty      => :not_enough_duty
}
