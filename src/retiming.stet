// Gives a diversion new times, and judges each of its legs by them.
import error
import sql { Row }
import server/db { Tx }
import ./bookings
import ./calendar
import ./delays { Disruption, Returning }
import ./planning/route { Minute }
import ./releases
import ./ride { Ride }
import ./roster
import ./times { Time }
import ./timetable { StoredRun, TimedRun }
import ./trips { SavedTrip }
import ./way_there { WayThere }

// The train, at its new times. Each run still names the trip that had it before.
data Train { train_type: Text, runs: List<StoredRun> }

// `after` has the new times for each of the runs `before`.
pub fn apply(
  edit tx: Tx,
  diversion_id: Int,
  train_type: Str,
  before: [StoredRun],
  after: [TimedRun],
  now: Time,
) -> Disruption {
  changed = before.filter(stored => stored.run != after[stored.position])
  to_judge = trips_to_judge(edit tx, diversion_id, before, changed, now)
  save_times(edit tx, diversion_id, before, after)
  train = Train { train_type, runs: bookings.runs_of(edit tx, diversion_id) }

  // These all go first, so that no leg is judged against another's old times. A driver sets off for
  // their legs in order, so the legs of each duty are still judged from first to last.
  waiting = to_judge.filter(trip => trip.saved.sets_off_at.minute >= now.minute)
  bookings.unbook(edit tx, waiting.map(trip => trip.saved.id), now)

  var uncovered = Set<Int>(), overrun = List<Int>()
  for trip in to_judge.filter(trip => trip.saved.sets_off_at.minute < now.minute) {
    has_new_arrival =
      after[trip.furthest - 1].arrives_at != before[trip.furthest - 1].run.arrives_at
    verdict = judge_begun(edit tx, train, trip, has_new_arrival, now)
    save_verdict(edit tx, diversion_id, trip.saved.id, verdict)
    uncovered.extend(releases.release_runs(edit tx, verdict.lost, now).uncovered_diversions)

    if verdict.returning is some(driver) {
      disruption = delays.count_ways_back(edit tx, [driver], [], now)
      uncovered.extend(disruption.uncovered_diversions)
      overrun += disruption.overrun_duties
    }
  }

  for trip in waiting {
    leg = train.runs[trip.first..trip.end]
    if not bookings.book_duty(edit tx, diversion_id, train_type, leg, trip.saved.duty_id, now) {
      uncovered.extend(releases.release_runs(edit tx, leg, now).uncovered_diversions)
    }
  }

  Disruption { uncovered_diversions: uncovered.keys().sorted(), overrun_duties: overrun.sorted() }
}

// The driver has `runs[first..end]`, and stays with the train for `runs[first..furthest]`.
data PlacedTrip { saved: SavedTrip, first: Size, end: Size, furthest: Size }

// A driver has moved on if their duty is over, or they've set off on a later trip.
data FoundTrip is Row { saved: SavedTrip, has_moved_on: Bool }

// Returns the trips that any of the `changed` runs are part of, from first to last. Fails with 409
// if one's driver would be put back on the train, and can't be.
fn trips_to_judge(
  edit tx: Tx,
  diversion_id: Int,
  runs: [StoredRun],
  changed: [StoredRun],
  now: Time,
) -> List<PlacedTrip> {
  // An older build's trip may not name its diversion.
  all_found = tx.all<FoundTrip>("""
    select trip.*,
      trip.duty_ends_at < {now} or exists (
        select 1 from trip later
        where later.duty_id = trip.duty_id and later.sets_off_at > trip.sets_off_at and later.sets_off_at < {now}
      ) as has_moved_on
    from {trips.all} trip
    where trip.diversion_id = {diversion_id} or trip.id = any({runs.filter_map(stored => stored.trip_id)})
    order by trip.departs_at, trip.id
    """)

  var placed = List<PlacedTrip>()
  for found in all_found {
    saved = found.saved

    // An ended duty's trip stays as it is, and has only what the train had finished.
    if saved.duty_was_ended {
      if changed.any(stored => stored.trip_id == saved.id) { fail cannot_be_put_back(saved) }
      continue
    }

    trip = place(saved, runs)
    if not changed.any(stored => trip.first <= stored.position < trip.furthest) { continue }
    if found.has_moved_on and saved.starts_back_at.minute < now.minute {
      fail cannot_be_put_back(saved)
    }

    placed.push(trip)
  }

  placed
}

fn cannot_be_put_back(trip: SavedTrip) -> error.Error {
  error.conflict(
    "That would put the driver on duty {trip.duty_id} back on the train, but that duty is over or they've set off again.",
    code: "driver_has_left",
  )
}

// A stop lasts at least a minute, so its time tells it from the others. The driver starts back
// after the arrival if they got off while the train stood there.
fn place(saved: SavedTrip, runs: [StoredRun]) -> PlacedTrip {
  first = runs.find_where(
    stored => stored.run.starts_at_stop and stored.run.departs_at == saved.departs_at
  ) else panic("a trip begins at one of its train's stops")
  last = runs.find_last_where(
    stored => stored.run.ends_at_stop
      and stored.run.arrives_at.minute <= saved.starts_back_at.minute
  ) else panic("a trip ends at one of its train's stops")
  PlacedTrip {
    saved,
    first,
    end: first + runs.count(stored => stored.trip_id == saved.id),
    furthest: last + 1,
  }
}

// What the new times mean for a driver who has set off.
data Verdict {
  there: WayThere,
  turns_back: Bool,
  returning: Returning?,  // It's none if they start back where and when they were to.
  last_kept: TimedRun?,
  lost: List<StoredRun>,
}

fn judge_begun(
  edit tx: Tx,
  train: Train,
  trip: PlacedTrip,
  has_new_arrival: Bool,
  now: Time,
) -> Verdict {
  (saved, runs) = (trip.saved, train.runs[trip.first..trip.furthest])
  request = roster.request_for_duty(edit tx, saved.duty_id, train.train_type, runs, now.minute)
  driver = request.standbys[0]
  there = saved.way_there(driver.travel_to(saved.from_station), runs[0].run.departs_at, now)
  ride = Ride {
    driver,
    route: request.route,
    sets_off: saved.sets_off_at.minute,
    on_platform: there.on_platform(),
    now: now.minute,
    this_minute: min(now.minute, times.this_minute().minute),
  }

  is_afresh = has_new_arrival or not ride.is_in_time()
  stop = if is_afresh { ride.last_stop() } else { runs.size }
  leg = runs[..trip.end - trip.first]
  kept = ride.runs_kept(min(leg.size, stop))
  Verdict {
    there,
    turns_back: stop == 0,
    returning: if is_afresh { returning_from(ride, stop, saved) } else { none },
    last_kept: leg[..kept].last()?.run,
    lost: copy leg[kept..],
  }
}

fn returning_from(ride: Ride, stop: Size, saved: SavedTrip) -> Returning {
  station = ride.station_at(stop)
  starts_back_at = Time { minute: Minute(ride.starts_back_from(stop)) }
  Returning {
    trip: SavedTrip { ..saved, furthest_station: station, starts_back_at },
    minutes: ride.driver.travel_to(station),
  }
}

fn save_verdict(edit tx: Tx, diversion_id: Int, trip_id: Int, verdict: Verdict) {
  if verdict.returning?.trip is some(trip) {
    if verdict.turns_back {
      return trips.turn_back(edit tx, trip_id, verdict.there, trip.starts_back_at)
    }

    trips.start_back_from(edit tx, trip_id, trip.furthest_station, trip.starts_back_at)
  }

  trips.retime_leg(edit tx, trip_id, diversion_id, verdict.there, verdict.last_kept)
}

// The database refuses times that overlap another diversion of the same train.
fn save_times(edit tx: Tx, diversion_id: Int, before: [StoredRun], after: [TimedRun]) {
  tx.must_change("""
    update diversion
    set departs_at = {after[0].departs_at}, arrives_at = {after[after.size - 1].arrives_at}
    where id = {diversion_id}
    """)

  for position, run in after {
    if run == before[position].run { continue }
    tx.must_change("""
      update run set departs_at = {run.departs_at}, arrives_at = {run.arrives_at},
        arrives_on = {calendar.date_of(run.arrives_at.moment())},
        left_with = case when departs_at = {run.departs_at} then left_with end
      where diversion_id = {diversion_id} and position = {position}
      """)
  }
}
