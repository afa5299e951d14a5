// Gathers what the planner has to know about the drivers who are on duty.
import sql { Row }
import server/db { Tx }
import server/row
import ./calendar
import ./entries { Entry }
import ./knowledge { Knowledge }
import ./overruns
import ./planning/request { Request }
import ./planning/route { Minute, Minutes, Route, Run }
import ./planning/standby { Standby, Trip, UnderWay }
import ./times { Time }
import ./timetable { StoredRun, TimedRun }
import ./trips

data DutyRow is Row {
  id: Int,
  driver: Text,
  station: Text,
  starts_at: Time,
  ends_at: Time,
  minutes: Minutes,
}

// The leg of a driver who has set off, which has the diversion's positions `first..end`.
pub data BegunLeg is Row {
  duty_id: Int,
  trip_id: Int,
  first: Int,
  end: Int,
  starts_back_at: Time,
  back_at: Time,
}

// Returns the legs whose drivers have set off, and are still to join the train or are with it.
pub fn begun_legs(edit tx: Tx, diversion_id: Int, now: Time) -> List<BegunLeg> {
  // A stop lasts at least a minute, so its time tells it from the others.
  tx.all<BegunLeg>("""
    select trip.duty_id, trip.id as trip_id, boards.position as first,
      boards.position + (select count(*) from run where run.trip_id = trip.id) as "end",
      trip.starts_back_at, trip.back_at
    from {trips.all} trip
      join run boards on boards.diversion_id = trip.diversion_id
        and boards.starts_at_stop and boards.departs_at = trip.departs_at
    where trip.diversion_id = {diversion_id} and not trip.duty_was_ended
      and trip.sets_off_at < {now} and trip.starts_back_at >= {now}
    """)
}

// `runs` leaves out what the driver is sure to keep, so the leg goes on with the next of them.
fn BegunLeg.within(self, runs: [StoredRun]) -> UnderWay {
  UnderWay {
    trip_id: @trip_id,
    first: runs.count(stored => stored.position < @first),
    end: runs.count(stored => stored.position < @end),
    furthest: @starts_back_at.minute,
    back_at: @back_at.minute,
  }
}

// Returns the request to cover `runs`, with everyone whose duty overlaps them. They may be from
// several gaps, in order. A driver whose leg is among those `moving` can have no other.
pub fn request_for(
  edit tx: Tx,
  train_type: Str,
  runs: [StoredRun],
  moving: [BegunLeg],
  now: Minute,
) -> Request {
  require not runs.is_empty()

  under_way = moving.map(leg => leg.duty_id)
  duties = tx.all<DutyRow>("""
    select * from duty
    where ends_at >= {runs[0].run.departs_at} and starts_at < {runs[runs.size - 1].run.arrives_at}
      and (id = any({under_way})
        or driver not in (select driver from duty where id = any({under_way})))
    order by id
    """)
  request_among(edit tx, duties, train_type, runs, moving, now)
}

// Like `request_for`, with only the driver on this duty.
pub fn request_for_duty(
  edit tx: Tx,
  duty_id: Int,
  train_type: Str,
  runs: [StoredRun],
  now: Minute,
) -> Request {
  duty = row.required(tx.one<DutyRow>("select * from duty where id = {duty_id}"))
  request_among(edit tx, [duty], train_type, runs, [], now)
}

fn request_among(
  edit tx: Tx,
  duties: [DutyRow],
  train_type: Str,
  runs: [StoredRun],
  moving: [BegunLeg],
  now: Minute,
) -> Request {
  route = Route {
    train_type,
    runs: List.filled_by(runs.size, at => Run {
      ..for_planner(runs[at].run),
      follows_booked_leg: at > 0 and runs[at].position != runs[at - 1].position + 1,
    }),
  }

  booked = booked_trips(edit tx, duties)
  known = knowledge_of(edit tx, duties, route)
  travel = travel_times(edit tx, duties, route)
  out_until = overruns.out_until(edit tx, duties.map(duty => duty.id), Time { minute: now })
  standbys = duties.map(duty => Standby {
    driver: duty.driver,
    duty_id: duty.id,
    station: duty.station,
    starts: duty.starts_at.minute,
    ends: duty.ends_at.minute,
    minutes: duty.minutes,
    booked: booked.get(duty.id) else [],
    knowledge: known.get(duty.driver) else Knowledge {},
    travel: travel.get(duty.station) else Map(),
    under_way: moving.first_where(leg => leg.duty_id == duty.id).map(leg => leg.within(runs)),
    out_until: out_until.get(duty.id),
  })

  Request { route, standbys, now }
}

fn for_planner(run: TimedRun) -> Run {
  Run {
    section: run.section,
    from: run.from_station,
    to: run.to_station,
    departs: run.departs_at.minute,
    arrives: run.arrives_at.minute,
    day: calendar.day_of(run.arrives_at.moment()),
    starts_at_stop: run.starts_at_stop,
    ends_at_stop: run.ends_at_stop,
  }
}

data TripRow is Row { duty_id: Int, sets_off_at: Time, back_at: Time }

fn booked_trips(edit tx: Tx, duties: [DutyRow]) -> Map<Int, List<Trip>> {
  var by_duty = Map<Int, List<Trip>>()
  for trip in tx.all<TripRow>(
    "select * from trip where duty_id = any({duties.map(duty => duty.id)})"
  ) {
    by_duty.get_or_insert(trip.duty_id, [])
      .push(Trip { sets_off: trip.sets_off_at.minute, back_at: trip.back_at.minute })
  }

  by_duty
}

// Returns what each driver knows of this route and its train.
fn knowledge_of(edit tx: Tx, duties: [DutyRow], route: Route) -> Map<Text, Knowledge> {
  (drivers, sections) = (duties.map(duty => duty.driver), route.runs.map(run => run.section))
  rows = tx.all<Entry>("""
    select * from {entries.all()} entry
    where driver = any({drivers}) and (code = any({sections}) or code = {route.train_type})
    """)

  var by_driver = Map<Text, Knowledge>()
  for known in rows {
    by_driver.get_or_insert(known.driver, Knowledge {})
      .record(known.period(), known.code, known.last_used_on.day_number())
  }

  by_driver
}

data TravelRow is Row { from_station: Text, to_station: Text, minutes: Minutes }

// Returns the times from each station where a driver waits to those on the route.
fn travel_times(edit tx: Tx, duties: [DutyRow], route: Route) -> Map<Text, Map<Text, Minutes>> {
  on_route = route.runs.map(run => run.from) + route.runs.map(run => run.to)
  rows = tx.all<TravelRow>("""
    select * from travel_time
    where from_station = any({duties.map(duty => duty.station)}) and to_station = any({on_route})
    """)

  var by_station = Map<Text, Map<Text, Minutes>>()
  for travel in rows {
    by_station.get_or_insert(travel.from_station, Map())[travel.to_station] = travel.minutes
  }

  by_station
}
