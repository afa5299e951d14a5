// Takes drivers off their legs when the facts that a plan rested on change. The change itself is
// never refused, and the other drivers of the relay stay booked.
import json { Json }
import sql { Row }
import server/db { Tx }
import ./calendar
import ./entries { Entry }
import ./knowledge { Subject }
import ./losses { Loss }
import ./planning/reasons { Reason }
import ./times { Time }
import ./timetable { StoredRun }
import ./trips

// The diversions that have lost a driver, which a controller has to cover again.
pub data Released is Json { uncovered_diversions: List<Int> }

// A driver who hasn't set off loses the whole leg. One who has loses only its end, and their trip
// takes as long as before, since they can ride on and go back as planned.
pub fn release(edit tx: Tx, trip_ids: [Int], loss_for: fn(Int) -> Loss, now: Time) -> Released {
  runs = tx.all<StoredRun>(
    "select * from run where trip_id = any({trip_ids}) order by trip_id, position"
  )
  begun =
    Set.of(tx.all<Int>("select id from trip where id = any({trip_ids}) and sets_off_at < {now}"))

  var lost = List<StoredRun>()
  for leg in runs.chunks_by(stored => stored.trip_id) {
    trip_id = leg[0].trip_id else panic("it's one of the trips")
    kept = if begun.has(trip_id) {
      losses.runs_kept(leg.map(stored => stored.run), loss_for(trip_id), now)
    } else {
      0
    }

    if leg[..kept].last() is some(last) { trips.end_leg_with(edit tx, trip_id, last.run) }
    lost.extend(leg[kept..])
  }

  released = release_runs(edit tx, lost, now)
  trips.refund(edit tx, trip_ids, now)
  released
}

// Leaves these runs without a driver, and their trips as they are. If the train has left a stop
// with that driver, that's noted, so that they can be given the stretch back.
pub fn release_runs(edit tx: Tx, runs: [StoredRun], now: Time) -> Released {
  if runs.is_empty() { return Released { uncovered_diversions: [] } }

  (ids, positions) = (runs.map(stored => stored.diversion_id), runs.map(stored => stored.position))
  tx.must_change("""
    update run set trip_id = null, reason = {Reason.driver_released},
      left_with = case when starts_at_stop and departs_at < {now} then trip_id end
    where (diversion_id, position) in (select * from unnest({ids}::int8[], {positions}::int8[]))
    """)

  uncovered_diversions = Set.of(ids).keys().sorted()
  tx.execute("""
    update diversion set status = 'uncovered'
    where id = any({uncovered_diversions}) and status = 'covered'
    """)

  Released { uncovered_diversions }
}

// Releases each of the driver's legs that still needs the knowledge.
pub fn for_withdrawn_knowledge(edit tx: Tx, driver: Str, subject: Subject, code: Str) -> Released {
  now = times.now()
  needs_it: sql.Fragment<Released> = match subject {
    :section => "run.section = {code}"
    :train_type => "diversion.train_type = {code}"
  }

  trip_ids = tx.all<Int>("""
    select distinct trip.id
    from duty
      join trip on trip.duty_id = duty.id
      join run on run.trip_id = trip.id
      join diversion on diversion.id = run.diversion_id
    where duty.driver = {driver} and duty.ends_at >= {now} and run.arrives_at >= {now} and {needs_it}
    """)
  loss: Loss = if subject is :section { :section(code) } else { :every_section }
  release(edit tx, trip_ids, _ => loss, now)
}

data BookedRun is Row { trip_id: Int, arrives_at: Time, entry: Entry }

// Releases each leg that's still to finish the section, on a day when its driver's knowledge of it
// has now lapsed.
pub fn for_shorter_period(edit tx: Tx, section: Str) -> Released {
  now = times.now()
  runs = tx.all<BookedRun>("""
    select run.trip_id, run.arrives_at, entry.*
    from duty
      join trip on trip.duty_id = duty.id
      join run on run.trip_id = trip.id
      join {entries.all()} entry
        on entry.driver = duty.driver and entry.subject = 'section' and entry.code = run.section
    where duty.ends_at >= {now} and run.arrives_at >= {now} and run.section = {section}
    order by run.arrives_at
    """)

  var lost = Map<Int, Loss>()
  for run in runs {
    if not run.entry.is_current(calendar.day_of(run.arrives_at.moment()))
        and not lost.has(run.trip_id) {
      lost[run.trip_id] = :section_from(section, run.arrives_at)
    }
  }

  release(edit tx, lost.keys(), id => lost.get(id) else panic("it's one of the keys"), now)
}

// Releases each leg of the duty that isn't over.
pub fn for_ended_duty(edit tx: Tx, duty_id: Int, now: Time) -> Released {
  trip_ids = tx.all<Int>("select id from trip where duty_id = {duty_id} and arrives_at >= {now}")
  release(edit tx, trip_ids, _ => :every_section, now)
}
