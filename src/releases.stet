// Takes drivers off their legs when the facts that a plan rested on change. The change itself is
// never refused, and the other drivers of the relay stay booked.
import json { Json }
import sql { Row }
import server/db { Tx }
import ./calendar
import ./entries { Entry }
import ./knowledge { Subject }
import ./losses { Loss }
import ./overruns
import ./planning/reasons { Reason }
import ./planning/route { Minute }
import ./planning/standby { Trip, handover_minutes }
import ./times { Time }
import ./timetable { StoredRun }
import ./trips { SavedTrip }
import ./way_back { Delay }

// The diversions that have lost a driver, which a controller has to cover again.
pub data Released is Json { uncovered_diversions: List<Int> }

// A driver who hasn't set off loses the whole leg. One who has loses only its end, and their trip
// takes as long as before, since they can ride on and go back as planned.
pub fn release(edit tx: Tx, trip_ids: [Int], loss_for: fn(Int) -> Loss, now: Time) -> Released {
  runs = tx.all<StoredRun>(
    "select * from run where trip_id = any({trip_ids}) order by trip_id, position"
  )
  begun =
    Set.of(tx.all<Int>("select id from trip where id = any({trip_ids}) and sets_off_at < {now}"))

  var lost = List<StoredRun>()
  for leg in runs.chunks_by(stored => stored.trip_id) {
    trip_id = leg[0].trip_id else panic("it's one of the trips")
    kept = if begun.has(trip_id) {
      losses.runs_kept(leg.map(stored => stored.run), loss_for(trip_id), now)
    } else {
      0
    }

    if leg[..kept].last() is some(last) { trips.end_leg_with(edit tx, trip_id, last.run) }
    lost.extend(leg[kept..])
  }

  released = release_runs(edit tx, lost, now)
  trips.refund(edit tx, trip_ids, now)
  released
}

// Leaves these runs without a driver, and their trips as they are. If the train has left a stop
// with that driver, that's noted, so that they can be given the stretch back.
pub fn release_runs(edit tx: Tx, runs: [StoredRun], now: Time) -> Released {
  if runs.is_empty() { return Released { uncovered_diversions: [] } }

  (ids, positions) = (runs.map(stored => stored.diversion_id), runs.map(stored => stored.position))
  tx.must_change("""
    update run set trip_id = null, reason = {Reason.driver_released},
      left_with = case when starts_at_stop and departs_at < {now} then trip_id end
    where (diversion_id, position) in (select * from unnest({ids}::int8[], {positions}::int8[]))
    """)

  uncovered_diversions = Set.of(ids).keys().sorted()
  tx.execute("""
    update diversion set status = 'uncovered'
    where id = any({uncovered_diversions}) and status = 'covered'
    """)

  Released { uncovered_diversions }
}

// Releases each of the driver's legs that still needs the knowledge.
pub fn for_withdrawn_knowledge(edit tx: Tx, driver: Str, subject: Subject, code: Str) -> Released {
  now = times.now()
  needs_it: sql.Fragment<Released> = match subject {
    :section => "run.section = {code}"
    :train_type => "diversion.train_type = {code}"
  }

  trip_ids = tx.all<Int>("""
    select distinct trip.id
    from duty
      join trip on trip.duty_id = duty.id
      join run on run.trip_id = trip.id
      join diversion on diversion.id = run.diversion_id
    where duty.driver = {driver} and duty.ends_at >= {now} and run.arrives_at >= {now} and {needs_it}
    """)
  loss: Loss = if subject is :section { :section(code) } else { :every_section }
  release(edit tx, trip_ids, _ => loss, now)
}

data BookedRun is Row { trip_id: Int, arrives_at: Time, entry: Entry }

// Releases each leg that's still to finish the section, on a day when its driver's knowledge of it
// has now lapsed.
pub fn for_shorter_period(edit tx: Tx, section: Str) -> Released {
  now = times.now()
  runs = tx.all<BookedRun>("""
    select run.trip_id, run.arrives_at, entry.*
    from duty
      join trip on trip.duty_id = duty.id
      join run on run.trip_id = trip.id
      join {entries.all()} entry
        on entry.driver = duty.driver and entry.subject = 'section' and entry.code = run.section
    where duty.ends_at >= {now} and run.arrives_at >= {now} and run.section = {section}
    order by run.arrives_at
    """)

  var lost = Map<Int, Loss>()
  for run in runs {
    if not run.entry.is_current(calendar.day_of(run.arrives_at.moment()))
        and not lost.has(run.trip_id) {
      lost[run.trip_id] = :section_from(section, run.arrives_at)
    }
  }

  release(edit tx, lost.keys(), id => lost.get(id) else panic("it's one of the keys"), now)
}

// Releases each leg of the duty that isn't over.
pub fn for_ended_duty(edit tx: Tx, duty_id: Int, now: Time) -> Released {
  trip_ids = tx.all<Int>("select id from trip where duty_id = {duty_id} and arrives_at >= {now}")
  release(edit tx, trip_ids, _ => :every_section, now)
}

// The reply to a new travel time, or a train's new times. It also lists the duties whose driver
// can't get back within them.
pub data Retimed is Json { uncovered_diversions: List<Int>, overrun_duties: List<Int> }

// Gives effect to a time of `minutes` between these stations. With none, there's no longer a way
// between them.
pub fn for_travel_time(edit tx: Tx, one: Str, other: Str, minutes: Int?) -> Retimed {
  (now, travel) = (times.now(), minutes.map(count => 1m * count))

  // Trips that haven't begun are released if they allow less than that.
  var lost = tx.all<Int>("""
    select trip.id
    from trip join duty on duty.id = trip.duty_id,
      lateral (values
        (trip.from_station, trip.departs_at - trip.sets_off_at - {1m * handover_minutes}::interval),
        (trip.to_station, trip.back_at - trip.arrives_at)
      ) as way (station, allowed)
    where trip.sets_off_at >= {now}
      and (duty.station, way.station) in (({one}, {other}), ({other}, {one}))
      and ({travel}::interval is null or way.allowed < {travel}::interval)
    """)

  // Those that have begun are turned back if it's their way there, and it's now too long.
  out = still_out(edit tx, now)
  turned_back = count_ways_there(edit tx, out, one, other, minutes, now)
  lost += turned_back

  // They're lengthened if it's their way back.
  delayed = tx.all<Returning>("""
    select trip.id, trip.duty_id, trip.sets_off_at, trip.starts_back_at, trip.duty_ends_at as ends_at,
      trip.duty_minutes - (
        select coalesce(sum(extract(epoch from earlier.back_at - earlier.sets_off_at)) / 60, 0)::bigint
        from trip earlier where earlier.duty_id = trip.duty_id and earlier.sets_off_at < trip.sets_off_at
      ) as minutes
    from {trips.all()} trip
    where trip.id = any({out})
      and (trip.duty_station, trip.furthest_station) in (({one}, {other}), ({other}, {one}))
      and ({travel}::interval is null or trip.back_at - trip.starts_back_at < {travel}::interval
        or trip.id = any({turned_back}))
    order by trip.duty_id
    """)

  var overrun_duties = List<Int>()
  for trip in delayed {
    if count_way_back(edit tx, trip, minutes, edit lost).is_overrun {
      overrun_duties.push(trip.duty_id)
    }
  }

  lost += overruns.missed_trips(edit tx, overrun_duties, now)
  released = release(edit tx, lost, _ => :every_section, now)
  Retimed { uncovered_diversions: released.uncovered_diversions, overrun_duties }
}

// Returns the trips whose drivers have set off, and are neither back nor stood down.
fn still_out(edit tx: Tx, now: Time) -> List<Int> {
  tx.all<Int>("""
    select trip.id from trip join duty on duty.id = trip.duty_id
    where trip.sets_off_at < {now} and trip.back_at >= {now}
      and duty.ends_at >= {now} and not duty.was_ended
    union all
    select trip.id from trip join duty on duty.id = trip.duty_id
    where trip.out_until >= {now} and not duty.was_ended
    """)
}

// Counts a way of `minutes` for those of the trips `out` that are on it to their trains. Returns
// those that it turns back, whose legs are still to be released and whose ways back are still to be
// counted.
fn count_ways_there(
  edit tx: Tx,
  out: [Int],
  one: Str,
  other: Str,
  minutes: Int?,
  now: Time,
) -> List<Int> {
  outbound = tx.all<SavedTrip>("""
    select * from {trips.all()} trip
    where id = any({out}) and (duty_station, from_station) in (({one}, {other}), ({other}, {one}))
    """)

  var turned_back = List<Int>()
  for trip in outbound {
    there = trip.way_there(minutes, trip.departs_at, now)
    if not there.is_under_way() { continue }

    reaches = Time { minute: Minute(there.on_platform()) }
    if trip.has_turned_back {
      trips.turn_back_later(edit tx, trip.id, there, if minutes is none { none } else { reaches })
    } else if reaches.minute + handover_minutes <= there.departs {
      trips.allow_for_way_there(edit tx, trip.id, there)
    } else {
      starts_back_at = Time { minute: max(reaches.minute, times.this_minute().minute) }
      trips.turn_back(edit tx, trip.id, there, starts_back_at)
      turned_back.push(trip.id)
    }
  }

  turned_back
}

// A trip whose driver has set off, and isn't back.
pub data Returning is Row {
  id: Int,
  duty_id: Int,
  sets_off_at: Time,
  starts_back_at: Time,
  ends_at: Time,
  minutes: Int,  // what the duty's earlier trips have left
}

data LaterTrip is Row { id: Int, sets_off_at: Time, back_at: Time }

// Counts a way back of `minutes`, and adds to `lost` the duty's later trips that no longer fit.
pub fn count_way_back(edit tx: Tx, trip: Returning, minutes: Int?, edit lost: List<Int>) -> Delay {
  later = tx.all<LaterTrip>("""
    select * from trip
    where duty_id = {trip.duty_id} and sets_off_at > {trip.sets_off_at} and id <> all({lost})
    order by sets_off_at
    """)

  delay = way_back.delay(
    trip.sets_off_at.minute,
    minutes.map(count => trip.starts_back_at.minute + count),
    later.map(next => Trip { sets_off: next.sets_off_at.minute, back_at: next.back_at.minute }),
    trip.minutes,
    trip.ends_at.minute,
  )

  trips.count_until(edit tx, trip.id, Time { minute: Minute(delay.back_at) })
  if delay.is_overrun { trips.note_overrun(edit tx, trip.id, minutes) }
  for at, next in later {
    if not delay.first <= at < delay.end { lost.push(next.id) }
  }

  delay
}
