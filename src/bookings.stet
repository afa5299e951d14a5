// Books drivers for a diversion. Each leg is a row of `trip`, and each run names the trip that
// drives it, so no section can have two drivers.
import sql { Row }
import server/db { Tx }
import ./calendar
import ./planning/planner
import ./planning/promises { is_safe }
import ./planning/reasons { Reason }
import ./planning/request { Leg, Request }
import ./planning/route { Minute }
import ./roster { BegunLeg }
import ./times { Time }
import ./timetable { StoredRun }
import ./trips

// A section that's named as uncovered, by its position in the diversion's whole route.
data Trouble { position: Int, reason: Reason }

type StillUncovered { troubles: List<Trouble> }

// Books the drivers that a diversion lacks, or notes why there are none. Those who are booked have
// been told, so their legs only change if that's what it takes to cover the train.
pub fn cover(edit tx: Tx, diversion_id: Int, train_type: Str) {
  tx.execute("update run set reason = null where diversion_id = {diversion_id}")
  give_back(edit tx, diversion_id, train_type)
  var troubles = fill(edit tx, diversion_id, train_type, find_gaps(edit tx, diversion_id))
  if not troubles.is_empty() {
    troubles = move_legs(edit tx, diversion_id, train_type, troubles)
  }

  if not troubles.is_empty() {
    troubles = move_ends(edit tx, diversion_id, train_type, troubles)
  }

  if troubles.is_empty() {
    tx.must_change("update diversion set status = 'covered' where id = {diversion_id}")
  }

  for trouble in troubles {
    tx.must_change("""
      update run set reason = {trouble.reason}
      where diversion_id = {diversion_id} and position = {trouble.position}
      """)
  }
}

data LeftWith is Row { position: Size, left_with: Int }

// Gives the stretch that the train is on back to the driver that it left with, if they're still
// with it, know it and have the duty for it. Their trip stays as it is.
fn give_back(edit tx: Tx, diversion_id: Int, train_type: Str) {
  stop = tx.one<LeftWith>("""
    select position, left_with from run
    where diversion_id = {diversion_id} and trip_id is null and left_with is not null
    order by position desc limit 1
    """)
    else return

  (now, runs) = (times.now(), runs_of(edit tx, diversion_id))
  legs = roster.begun_legs(edit tx, diversion_id, now)
  leg = legs.first_where(leg => leg.trip_id == stop.left_with) else return
  rest = runs[stop.position..]
  last = rest.find_where(stored => stored.run.ends_at_stop) else panic("a route ends at a stop")
  if not now.minute <= rest[last].run.arrives_at.minute <= leg.back_at.minute { return }

  request = roster.request_for_duty(edit tx, leg.duty_id, train_type, rest[..=last], now.minute)
  if not request.route.runs.all(run => request.standbys[0].is_qualified(train_type, run)) { return }

  trips.end_leg_with(edit tx, leg.trip_id, rest[last].run)
  give_runs(edit tx, diversion_id, rest[..=last], leg.trip_id)
}

// Plans afresh the legs of drivers who haven't set off, if that covers the train. Otherwise it
// changes nothing, and returns what's still the trouble.
fn move_legs(
  edit tx: Tx,
  diversion_id: Int,
  train_type: Str,
  take troubles: List<Trouble>,
) -> List<Trouble> {
  now = times.now()
  movable = waiting_trips(edit tx, diversion_id, now)
  if movable.is_empty() { return troubles }

  tx.savepoint(attempt => {
    unbook(edit attempt, movable, now)
    fill_all_gaps(edit attempt, diversion_id, train_type)
  }) catch StillUncovered(moved) {
    return still_the_trouble(edit tx, diversion_id, troubles, moved.troubles)
  }

  []
}

// Like `move_legs`, but it also moves the ends of the legs whose drivers have set off.
fn move_ends(
  edit tx: Tx,
  diversion_id: Int,
  train_type: Str,
  take troubles: List<Trouble>,
) -> List<Trouble> {
  (now, runs) = (times.now(), runs_of(edit tx, diversion_id))

  // Who drives is settled up to the first stop that the train isn't yet due to have left.
  next_stop = runs.find_where(
    stored => stored.run.starts_at_stop and stored.run.departs_at.minute >= now.minute
  ) else return troubles
  moving = roster.begun_legs(edit tx, diversion_id, now).filter(leg => leg.end >= next_stop)
  if moving.is_empty() { return troubles }

  tx.savepoint(attempt => {
    unbook(edit attempt, waiting_trips(edit attempt, diversion_id, now), now)
    for leg in moving {
      attempt.execute(
        "update run set trip_id = null where trip_id = {leg.trip_id} and position >= {next_stop}"
      )
      if leg.first < next_stop {
        trips.end_leg_with(edit attempt, leg.trip_id, runs[next_stop - 1].run)
      }
    }

    rest = find_gaps(edit attempt, diversion_id).flat_map(gap => gap)
    fill_all(edit attempt, diversion_id, train_type, [rest], moving)
  }) catch StillUncovered(moved) {
    // That search gave those drivers no second trip, so it may lack a driver where the others
    // didn't.
    found = moved.troubles.filter(
      trouble => trouble.reason == :no_relay
        or troubles.any(other => other.position == trouble.position)
    )
    return still_the_trouble(edit tx, diversion_id, troubles, found)
  }

  []
}

// A section isn't the trouble if moving a leg would have covered it. But one that has a driver
// can't be named, so if the search with the legs `moved` got past every gap, the answer from
// `before` stands.
fn still_the_trouble(
  edit tx: Tx,
  diversion_id: Int,
  before: [Trouble],
  moved: [Trouble],
) -> List<Trouble> {
  open = find_gaps(edit tx, diversion_id).flat_map(gap => gap.map(run => run.position))
  remaining = moved.filter(trouble => open.has(trouble.position))
  if remaining.is_empty() { copy before } else { remaining }
}

// Returns the diversion's trips whose drivers haven't set off.
fn waiting_trips(edit tx: Tx, diversion_id: Int, now: Time) -> List<Int> {
  tx.all<Int>("""
    select distinct trip.id from run join trip on trip.id = run.trip_id
    where run.diversion_id = {diversion_id} and trip.sets_off_at >= {now}
    """)
}

pub fn unbook(edit tx: Tx, trip_ids: [Int], now: Time) {
  tx.execute("update run set trip_id = null where trip_id = any({trip_ids})")
  trips.refund(edit tx, trip_ids, now)
}

pub fn runs_of(edit tx: Tx, diversion_id: Int) -> List<StoredRun> {
  tx.all<StoredRun>("select * from run where diversion_id = {diversion_id} order by position")
}

// The runs that one search plans.
type Stretch = List<StoredRun>

// Returns each stretch of the route that has no driver.
fn find_gaps(edit tx: Tx, diversion_id: Int) -> List<Stretch> {
  runs = runs_of(edit tx, diversion_id)
  var gaps = List<Stretch>()
  for stretch in runs.chunks_by(run => run.trip_id) {
    if stretch[0].trip_id is none { gaps.push(copy stretch) }
  }

  gaps
}

// Gaps that are planned in turn can each have a relay of their own, but one may take a driver that
// another can't do without. Planning them as one finds any short relay that fills them all.
fn fill_all_gaps(edit tx: Tx, diversion_id: Int, train_type: Str) {
  gaps = find_gaps(edit tx, diversion_id)
  if gaps.size > 1 {
    for in_turn in [copy gaps, gaps.reversed()] {
      fill_all(edit tx, diversion_id, train_type, in_turn) catch StillUncovered(_) { continue }
      return
    }
  }

  fill_all(edit tx, diversion_id, train_type, [gaps.flat_map(gap => gap)])
}

// Like `fill`, but fails and books nobody unless every stretch is covered.
fn fill_all(
  edit tx: Tx,
  diversion_id: Int,
  train_type: Str,
  stretches: [Stretch],
  moving: [BegunLeg] = [],
) {
  tx.savepoint(attempt => {
    troubles = fill(edit attempt, diversion_id, train_type, stretches, moving)
    if not troubles.is_empty() { fail StillUncovered { troubles } }
  })
}

// Plans each stretch in turn, and books those that can be covered. Returns the others' troubles.
fn fill(
  edit tx: Tx,
  diversion_id: Int,
  train_type: Str,
  stretches: [Stretch],
  moving: [BegunLeg] = [],
) -> List<Trouble> {
  var troubles = List<Trouble>()
  for stretch in stretches {
    request = roster.request_for(edit tx, train_type, stretch, moving, times.now().minute)
    match planner.plan(request) {
      :covered(legs) => for leg in legs { book(edit tx, diversion_id, stretch, request, leg) }
      :uncovered(gaps) => for gap in gaps {
        troubles.push(Trouble { position: stretch[gap.position].position, reason: gap.reason })
      }
    }
  }

  troubles
}

// Books the driver on this duty for all of `stretch`, and returns false if they can't drive it.
pub fn book_duty(
  edit tx: Tx,
  diversion_id: Int,
  train_type: Str,
  stretch: [StoredRun],
  duty_id: Int,
  now: Time,
) -> Bool {
  request = roster.request_for_duty(edit tx, duty_id, train_type, stretch, now.minute)
  :covered(legs) = planner.plan(request) else return false
  for leg in legs { book(edit tx, diversion_id, stretch, request, leg) }
  true
}

fn book(edit tx: Tx, diversion_id: Int, stretch: [StoredRun], request: Request, leg: Leg) {
  proved require is_safe(request, leg)

  (first, last) = (stretch[leg.first], stretch[leg.end - 1])
  driver = request.standbys[leg.standby]
  trip_id = if driver.under_way is some(under_way) {
    trips.count_until(edit tx, under_way.trip_id, Time { minute: Minute(leg.trip.back_at) })
    trips.end_leg_with(edit tx, under_way.trip_id, last.run)
    under_way.trip_id
  } else {
    trips.add(edit tx, diversion_id, driver.duty_id, leg.trip, first.run, last.run)
  }

  give_runs(edit tx, diversion_id, stretch[leg.first..leg.end], trip_id)
}

fn give_runs(edit tx: Tx, diversion_id: Int, runs: [StoredRun], trip_id: Int) {
  (first, last) = (runs[0], runs[runs.size - 1])

  // The database checks the driver's knowledge against these.
  days = runs.map(stored => calendar.date_of(stored.run.arrives_at.moment()))
  tx.must_change("""
    update run
    set trip_id = {trip_id}, arrives_on = ({days}::date[])[position - {first.position}::int + 1]
    where diversion_id = {diversion_id} and position between {first.position} and {last.position}
    """)
}

// Frees the drivers whose legs aren't over.
pub fn cancel(edit tx: Tx, diversion_id: Int) {
  now = times.now()
  trip_ids = tx.all<Int>("""
    select distinct trip.id from run join trip on trip.id = run.trip_id
    where run.diversion_id = {diversion_id} and trip.arrives_at >= {now}
    """)

  tx.execute("""
    update run set trip_id = null, reason = null
    where diversion_id = {diversion_id} and (trip_id is null or trip_id = any({trip_ids}))
    """)
  trips.refund(edit tx, trip_ids, now)
}
