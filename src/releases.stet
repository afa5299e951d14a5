// Takes drivers off their legs when the facts that a plan rested on change. The change itself is
// never refused, and the other drivers of the relay stay booked.
import json { Json }
import sql
import server/db { Tx }
import ./bookings
import ./knowledge { Subject }
import ./planning/reasons { Reason }
import ./times { Time }

// The diversions that have lost a driver, which a controller has to cover again.
pub data Released is Json { uncovered_diversions: List<Int> }

fn release(edit tx: Tx, trip_ids: [Int], now: Time) -> Released {
  ids = tx.all<Int>(
    "select distinct diversion_id from run where trip_id = any({trip_ids}) order by diversion_id"
  )

  tx.execute(
    "update diversion set status = 'uncovered' where id = any({ids}) and status = 'covered'"
  )
  tx.execute(
    "update run set trip_id = null, reason = {Reason.driver_released} where trip_id = any({trip_ids})"
  )

  bookings.refund(edit tx, trip_ids, now)
  Released { uncovered_diversions: ids }
}

// Releases each of the driver's legs that still needs the knowledge.
pub fn for_withdrawn_knowledge(edit tx: Tx, driver: Str, subject: Subject, code: Str) -> Released {
  now = times.now()
  needs_it: sql.Fragment<Released> = match subject {
    :section => "run.section = {code}"
    :train_type => "diversion.train_type = {code}"
  }

  trip_ids = tx.all<Int>("""
    select distinct trip.id
    from duty
      join trip on trip.duty_id = duty.id
      join run on run.trip_id = trip.id
      join diversion on diversion.id = run.diversion_id
    where duty.driver = {driver} and duty.ends_at >= {now} and run.arrives_at >= {now} and {needs_it}
    """)
  release(edit tx, trip_ids, now)
}
