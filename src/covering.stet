// Finds the drivers that a diversion lacks.
import sql { Row }
import server/db { Tx }
import ./bookings { runs_of }
import ./planning/planner
import ./planning/reasons { Reason }
import ./roster { BegunLeg }
import ./times { Time }
import ./timetable { StoredRun }
import ./trips

// A section that's named as uncovered, by its position in the diversion's whole route.
data Trouble { position: Int, reason: Reason }

type StillUncovered { troubles: List<Trouble> }

// Books the drivers that a diversion lacks, or notes why there are none. Those who are booked have
// been told, so the steps that disturb them come last, and it stops once the train is covered.
//
// 1. Give the stretch that the train is on back to the driver that it left with. Nobody else could
//    have it, and no search can get past it until it has a driver.
// 2. Fill the gaps, which changes nobody's leg. Any that can be filled stay so.
// 3. Free the drivers who haven't set off, and plan their legs afresh along with the gaps.
// 4. Move the ends of the legs of drivers who have set off, too.
//
// The last two are undone unless they cover the whole train, but can still narrow down which
// sections are named. A new diversion has no legs, so it only takes step 2.
pub fn cover(edit tx: Tx, diversion_id: Int, train_type: Str) {
  tx.execute("update run set reason = null where diversion_id = {diversion_id}")
  give_back(edit tx, diversion_id, train_type)
  var troubles =
    book_where_possible(edit tx, diversion_id, train_type, find_gaps(edit tx, diversion_id))
  if not troubles.is_empty() {
    troubles = replan_waiting_legs(edit tx, diversion_id, train_type, troubles)
  }

  if not troubles.is_empty() {
    troubles = move_ends(edit tx, diversion_id, train_type, troubles)
  }

  if troubles.is_empty() {
    tx.must_change("update diversion set status = 'covered' where id = {diversion_id}")
  }

  for trouble in troubles {
    tx.must_change("""
      update run set reason = {trouble.reason}
      where diversion_id = {diversion_id} and position = {trouble.position}
      """)
  }
}

data LeftWith is Row { position: Size, left_with: Int }

// Gives the stretch that the train is on back to the driver that it left with, if they're still
// with it, know it and have the duty for it. Their trip stays as it is.
fn give_back(edit tx: Tx, diversion_id: Int, train_type: Str) {
  stop = tx.one<LeftWith>("""
    select position, left_with from run
    where diversion_id = {diversion_id} and trip_id is null and left_with is not null
    order by position desc limit 1
    """)
    else return

  (now, runs) = (times.now(), runs_of(edit tx, diversion_id))
  legs = roster.begun_legs(edit tx, diversion_id, now)
  leg = legs.first_where(leg => leg.trip_id == stop.left_with) else return
  rest = runs[stop.position..]
  last = rest.find_where(stored => stored.run.ends_at_stop) else panic("a route ends at a stop")
  if not now.minute <= rest[last].run.arrives_at.minute <= leg.back_at.minute { return }

  request = roster.request_for_duty(edit tx, leg.duty_id, train_type, rest[..=last], now.minute)
  if not request.route.runs.all(run => request.standbys[0].is_qualified(train_type, run)) { return }

  trips.end_leg_with(edit tx, leg.trip_id, rest[last].run)
  bookings.give_runs(edit tx, diversion_id, rest[..=last], leg.trip_id)
}

// Plans afresh the legs of drivers who haven't set off, if that covers the train. Otherwise it
// changes nothing, and returns what's still the trouble.
fn replan_waiting_legs(
  edit tx: Tx,
  diversion_id: Int,
  train_type: Str,
  take troubles: List<Trouble>,
) -> List<Trouble> {
  now = times.now()
  movable = waiting_trips(edit tx, diversion_id, now)
  if movable.is_empty() { return troubles }

  tx.savepoint(attempt => {
    bookings.unbook(edit attempt, movable, now)
    book_gaps_in_any_order(edit attempt, diversion_id, train_type)
  }) catch StillUncovered(moved) {
    return still_the_trouble(edit tx, diversion_id, troubles, moved.troubles)
  }

  []
}

// Like `replan_waiting_legs`, but it also moves the ends of the legs whose drivers have set off.
fn move_ends(
  edit tx: Tx,
  diversion_id: Int,
  train_type: Str,
  take troubles: List<Trouble>,
) -> List<Trouble> {
  (now, runs) = (times.now(), runs_of(edit tx, diversion_id))

  // Who drives is settled up to the first stop that the train isn't yet due to have left.
  next_stop = runs.find_where(
    stored => stored.run.starts_at_stop and stored.run.departs_at.minute >= now.minute
  ) else return troubles
  moving = roster.begun_legs(edit tx, diversion_id, now).filter(leg => leg.end >= next_stop)
  if moving.is_empty() { return troubles }

  tx.savepoint(attempt => {
    bookings.unbook(edit attempt, waiting_trips(edit attempt, diversion_id, now), now)
    for leg in moving {
      attempt.execute(
        "update run set trip_id = null where trip_id = {leg.trip_id} and position >= {next_stop}"
      )
      if leg.first < next_stop {
        trips.end_leg_with(edit attempt, leg.trip_id, runs[next_stop - 1].run)
      }
    }

    rest = find_gaps(edit attempt, diversion_id).flat_map(gap => gap)
    book_all_or_none(edit attempt, diversion_id, train_type, [rest], moving)
  }) catch StillUncovered(moved) {
    found = moved.troubles.filter(trouble => not is_false_alarm(trouble, troubles))
    return still_the_trouble(edit tx, diversion_id, troubles, found)
  }

  []
}

// In `move_ends`, a driver who has set off can only go on with their leg, while the `earlier` steps
// could also call them out for a second trip. So if it alone says that nobody could drive a
// section, it may just have left out that driver. `no_relay` doesn't say that, so it stands.
fn is_false_alarm(trouble: Trouble, earlier: [Trouble]) -> Bool {
  trouble.reason != :no_relay and not earlier.any(other => other.position == trouble.position)
}

// A section isn't the trouble if moving a leg would have covered it. But one that has a driver
// can't be named, so if the search with the legs `moved` got past every gap, the answer from
// `before` stands.
fn still_the_trouble(
  edit tx: Tx,
  diversion_id: Int,
  before: [Trouble],
  moved: [Trouble],
) -> List<Trouble> {
  open = find_gaps(edit tx, diversion_id).flat_map(gap => gap.map(run => run.position))
  remaining = moved.filter(trouble => open.has(trouble.position))
  if remaining.is_empty() { copy before } else { remaining }
}

// Returns the diversion's trips whose drivers haven't set off.
fn waiting_trips(edit tx: Tx, diversion_id: Int, now: Time) -> List<Int> {
  tx.all<Int>("""
    select distinct trip.id from run join trip on trip.id = run.trip_id
    where run.diversion_id = {diversion_id} and trip.sets_off_at >= {now}
    """)
}

// The runs that one search plans.
type Stretch = List<StoredRun>

// Returns each stretch of the route that has no driver.
fn find_gaps(edit tx: Tx, diversion_id: Int) -> List<Stretch> {
  runs = runs_of(edit tx, diversion_id)
  var gaps = List<Stretch>()
  for stretch in runs.chunks_by(run => run.trip_id) {
    if stretch[0].trip_id is none { gaps.push(copy stretch) }
  }

  gaps
}

// Fills every gap, or fails and books nobody. Gaps that are planned in turn can each have a relay
// of their own, but one may take a driver that another can't do without. So it tries them forward
// and backward, and then as one, which finds any short relay that fills them all.
fn book_gaps_in_any_order(edit tx: Tx, diversion_id: Int, train_type: Str) {
  gaps = find_gaps(edit tx, diversion_id)
  if gaps.size > 1 {
    for in_turn in [copy gaps, gaps.reversed()] {
      book_all_or_none(edit tx, diversion_id, train_type, in_turn) catch StillUncovered(_) {
        continue
      }

      return
    }
  }

  book_all_or_none(edit tx, diversion_id, train_type, [gaps.flat_map(gap => gap)])
}

// Plans each stretch in turn. Unless they're all covered, it fails and books nobody.
fn book_all_or_none(
  edit tx: Tx,
  diversion_id: Int,
  train_type: Str,
  stretches: [Stretch],
  moving: [BegunLeg] = [],
) {
  tx.savepoint(attempt => {
    troubles = book_where_possible(edit attempt, diversion_id, train_type, stretches, moving)
    if not troubles.is_empty() { fail StillUncovered { troubles } }
  })
}

// Plans each stretch in turn, and books those that can be covered. Returns the others' troubles.
fn book_where_possible(
  edit tx: Tx,
  diversion_id: Int,
  train_type: Str,
  stretches: [Stretch],
  moving: [BegunLeg] = [],
) -> List<Trouble> {
  var troubles = List<Trouble>()
  for stretch in stretches {
    request = roster.request_for(edit tx, train_type, stretch, moving, times.now().minute)
    match planner.plan(request) {
      :covered(legs) => for leg in legs {
        bookings.book(edit tx, diversion_id, stretch, request, leg)
      }
      :uncovered(gaps) => for gap in gaps {
        troubles.push(Trouble { position: stretch[gap.position].position, reason: gap.reason })
      }
    }
  }

  troubles
}
