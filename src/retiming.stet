// Gives a diversion new times, and judges each of its legs by them.
import error
import sql { Row }
import server/db { Tx }
import ./bookings
import ./calendar
import ./planning/reasons { Reason }
import ./releases { Retimed }
import ./times { Time }
import ./timetable { StoredRun, TimedRun }

// `after` has the new times for each of the runs `before`.
pub fn apply(
  edit tx: Tx,
  diversion_id: Int,
  train_type: Str,
  before: [StoredRun],
  after: [TimedRun],
  now: Time,
) -> Retimed {
  changed = before.filter(stored => stored.run != after[stored.position])
  waiting = tx.all<Waiting>("""
    select id, duty_id from trip
    where id = any({changed.filter_map(stored => stored.trip_id)}) and sets_off_at >= {now}
    order by departs_at
    """)

  if changed.any(stored => stored.trip_id is some(id) and not waiting.any(trip => trip.id == id)) {
    fail error.conflict("A leg whose driver has set off can't be retimed yet.")
  }

  save_times(edit tx, diversion_id, before, after)
  runs = bookings.runs_of(edit tx, diversion_id)

  // These all go first, so that no leg is judged against another's old times.
  bookings.unbook(edit tx, waiting.map(trip => trip.id), now)

  var uncovered_diversions = List<Int>()
  for trip in waiting {
    leg = runs.filter(stored => stored.trip_id == trip.id)
    if not bookings.book_duty(edit tx, diversion_id, train_type, leg, trip.duty_id, now) {
      release_runs(edit tx, diversion_id, leg)
      uncovered_diversions.push_unique(diversion_id)
    }
  }

  Retimed { uncovered_diversions, overrun_duties: [] }
}

// A trip whose driver hasn't set off.
data Waiting is Row { id: Int, duty_id: Int }

fn release_runs(edit tx: Tx, diversion_id: Int, lost: [StoredRun]) {
  tx.must_change("update diversion set status = 'uncovered' where id = {diversion_id}")
  tx.must_change("""
    update run set trip_id = null, reason = {Reason.driver_released}
    where diversion_id = {diversion_id} and position = any({lost.map(stored => stored.position)})
    """)
}

// The database refuses times that overlap another diversion of the same train.
fn save_times(edit tx: Tx, diversion_id: Int, before: [StoredRun], after: [TimedRun]) {
  tx.must_change("""
    update diversion
    set departs_at = {after[0].departs_at}, arrives_at = {after[after.size - 1].arrives_at}
    where id = {diversion_id}
    """)

  for position, run in after {
    if run == before[position].run { continue }
    tx.must_change("""
      update run set departs_at = {run.departs_at}, arrives_at = {run.arrives_at},
        arrives_on = {calendar.date_of(run.arrives_at.moment())}
      where diversion_id = {diversion_id} and position = {position}
      """)
  }
}
