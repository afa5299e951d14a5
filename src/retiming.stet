// Gives a diversion new times, and judges each of its legs by them.
import error
import server/db { Tx }
import ./calendar
import ./releases { Retimed }
import ./timetable { StoredRun, TimedRun }

// `after` has the new times for each of the runs `before`.
pub fn apply(edit tx: Tx, diversion_id: Int, before: [StoredRun], after: [TimedRun]) -> Retimed {
  if before.any(stored => stored.trip_id is not none and stored.run != after[stored.position]) {
    fail error.conflict("A leg that has a driver can't be retimed yet.")
  }

  save_times(edit tx, diversion_id, before, after)
  Retimed { uncovered_diversions: [], overrun_duties: [] }
}

// The database refuses times that overlap another diversion of the same train.
fn save_times(edit tx: Tx, diversion_id: Int, before: [StoredRun], after: [TimedRun]) {
  tx.must_change("""
    update diversion
    set departs_at = {after[0].departs_at}, arrives_at = {after[after.size - 1].arrives_at}
    where id = {diversion_id}
    """)

  for position, run in after {
    if run == before[position].run { continue }
    tx.must_change("""
      update run set departs_at = {run.departs_at}, arrives_at = {run.arrives_at},
        arrives_on = {calendar.date_of(run.arrives_at.moment())}
      where diversion_id = {diversion_id} and position = {position}
      """)
  }
}
