// Takes drivers off their legs when the facts that a plan rested on change. The change itself is
// never refused, and the other drivers of the relay stay booked.
import json { Json }
import sql
import server/db { Tx }
import ./bookings
import ./knowledge { Subject }
import ./losses { Loss }
import ./planning/reasons { Reason }
import ./planning/standby { handover_minutes }
import ./times { Time }
import ./timetable { StoredRun }

// The diversions that have lost a driver, which a controller has to cover again.
pub data Released is Json { uncovered_diversions: List<Int> }

// A driver who hasn't set off loses the whole leg, and one who has loses only its end.
fn release(edit tx: Tx, trip_ids: [Int], loss: Loss, now: Time) -> Released {
  ids = tx.all<Int>(
    "select distinct diversion_id from run where trip_id = any({trip_ids}) order by diversion_id"
  )

  tx.execute(
    "update diversion set status = 'uncovered' where id = any({ids}) and status = 'covered'"
  )

  begun = tx.all<Int>("select id from trip where id = any({trip_ids}) and sets_off_at < {now}")
  for trip_id in begun { cut_short(edit tx, trip_id, loss, now) }

  tx.execute("""
    update run set trip_id = null, reason = {Reason.driver_released}
    where trip_id = any({trip_ids}) and trip_id <> all({begun})
    """)

  bookings.refund(edit tx, trip_ids, now)
  Released { uncovered_diversions: ids }
}

// Ends the leg at an earlier stop. The trip takes as long as before, since the driver can ride on
// and go back as planned.
fn cut_short(edit tx: Tx, trip_id: Int, loss: Loss, now: Time) {
  leg = tx.all<StoredRun>("select * from run where trip_id = {trip_id} order by position")
  kept = losses.runs_kept(leg.map(stored => stored.run), loss, now)
  tx.execute("""
    update run set trip_id = null, reason = {Reason.driver_released}
    where trip_id = {trip_id} and position = any({leg[kept..].map(stored => stored.position)})
    """)

  if leg[..kept].last() is some(last) {
    tx.must_change("""
      update trip set to_station = {last.run.to_station}, arrives_at = {last.run.arrives_at}
      where id = {trip_id}
      """)
  }
}

// Releases each of the driver's legs that still needs the knowledge.
pub fn for_withdrawn_knowledge(edit tx: Tx, driver: Str, subject: Subject, code: Str) -> Released {
  now = times.now()
  needs_it: sql.Fragment<Released> = match subject {
    :section => "run.section = {code}"
    :train_type => "diversion.train_type = {code}"
  }

  trip_ids = tx.all<Int>("""
    select distinct trip.id
    from duty
      join trip on trip.duty_id = duty.id
      join run on run.trip_id = trip.id
      join diversion on diversion.id = run.diversion_id
    where duty.driver = {driver} and duty.ends_at >= {now} and run.arrives_at >= {now} and {needs_it}
    """)
  release(edit tx, trip_ids, if subject is :section { :section(code) } else { :every_section }, now)
}

// Releases each leg of the duty that isn't over.
pub fn for_ended_duty(edit tx: Tx, duty_id: Int, now: Time) -> Released {
  trip_ids = tx.all<Int>("select id from trip where duty_id = {duty_id} and arrives_at >= {now}")
  release(edit tx, trip_ids, :every_section, now)
}

// Releases each trip that hasn't begun and allows less than `minutes` between these stations. With
// none, there's no longer a way between them.
pub fn for_travel_time(edit tx: Tx, one: Str, other: Str, minutes: Int?) -> Released {
  now = times.now()
  travel = minutes.map(count => 1m * count)
  trip_ids = tx.all<Int>("""
    select trip.id
    from trip join duty on duty.id = trip.duty_id,
      lateral (values
        (trip.from_station, trip.departs_at - trip.sets_off_at - {1m * handover_minutes}::interval),
        (trip.to_station, trip.back_at - trip.arrives_at)
      ) as way (station, allowed)
    where trip.sets_off_at >= {now}
      and (duty.station, way.station) in (({one}, {other}), ({other}, {one}))
      and ({travel}::interval is null or way.allowed < {travel}::interval)
    """)
  release(edit tx, trip_ids, :every_section, now)
}
