// Gives a diversion's runs to drivers. Each run names the trip that drives it, so no section can
// have two drivers.
import server/db { Tx }
import ./calendar
import ./planning/planner
import ./planning/promises { is_safe }
import ./planning/request { Leg, Request }
import ./planning/route { Minute }
import ./roster
import ./times { Time }
import ./timetable { StoredRun }
import ./trips

pub fn runs_of(edit tx: Tx, diversion_id: Int) -> List<StoredRun> {
  tx.all<StoredRun>("select * from run where diversion_id = {diversion_id} order by position")
}

// Books the driver on this duty for all of `stretch`, and returns false if they can't drive it.
pub fn book_duty(
  edit tx: Tx,
  diversion_id: Int,
  train_type: Str,
  stretch: [StoredRun],
  duty_id: Int,
  now: Time,
) -> Bool {
  request = roster.request_for_duty(edit tx, duty_id, train_type, stretch, now.minute)
  :covered(legs) = planner.plan(request) else return false
  for leg in legs { book(edit tx, diversion_id, stretch, request, leg) }
  true
}

// Saves a leg that was planned for `stretch`, as a new trip or as a new end for one that's under
// way.
pub fn book(edit tx: Tx, diversion_id: Int, stretch: [StoredRun], request: Request, leg: Leg) {
  proved require is_safe(request, leg)

  (first, last) = (stretch[leg.first], stretch[leg.end - 1])
  driver = request.standbys[leg.standby]
  trip_id = if driver.under_way is some(under_way) {
    trips.count_until(edit tx, under_way.trip_id, Time { minute: Minute(leg.trip.back_at) })
    trips.end_leg_with(edit tx, under_way.trip_id, last.run)
    under_way.trip_id
  } else {
    trips.add(edit tx, diversion_id, driver.duty_id, leg.trip, first.run, last.run)
  }

  give_runs(edit tx, diversion_id, stretch[leg.first..leg.end], trip_id)
}

pub fn give_runs(edit tx: Tx, diversion_id: Int, runs: [StoredRun], trip_id: Int) {
  (first, last) = (runs[0], runs[runs.size - 1])

  // The database checks the driver's knowledge against these.
  days = runs.map(stored => calendar.date_of(stored.run.arrives_at.moment()))
  tx.must_change("""
    update run
    set trip_id = {trip_id}, arrives_on = ({days}::date[])[position - {first.position}::int + 1]
    where diversion_id = {diversion_id} and position between {first.position} and {last.position}
    """)
}

pub fn unbook(edit tx: Tx, trip_ids: [Int], now: Time) {
  tx.execute("update run set trip_id = null where trip_id = any({trip_ids})")
  trips.refund(edit tx, trip_ids, now)
}

// Frees the drivers whose legs aren't over.
pub fn cancel(edit tx: Tx, diversion_id: Int) {
  now = times.now()
  trip_ids = tx.all<Int>("""
    select distinct trip.id from run join trip on trip.id = run.trip_id
    where run.diversion_id = {diversion_id} and trip.arrives_at >= {now}
    """)

  tx.execute("""
    update run set trip_id = null, reason = null
    where diversion_id = {diversion_id} and (trip_id is null or trip_id = any({trip_ids}))
    """)
  trips.refund(edit tx, trip_ids, now)
}
