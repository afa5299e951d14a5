// How a trip is saved. A trip takes a driver from their duty's station to a train, along with it,
// and back. Their leg is the part that they drive, which is the runs that name the trip.
//
// The columns of `trip` are:
// - `duty_id`, `sets_off_at` and `from_station`, which never change.
// - `departs_at`, when the train leaves `from_station`. Once the driver has turned back, it's when
//   the train was then due to.
// - `minutes_there`, how long the trip allows for the way there, which never shrinks. It's null
//   until a retime or a travel time is applied to a driver who has set off. Until then, it's all
//   the time that the trip has before the handover.
// - `to_station` and `arrives_at`, where and when the leg ends. They mean nothing if it's all lost.
// - `furthest_station`, where the driver starts back from. That's the furthest stop that they've
//   been booked to, or the one where they were made to get off or turn back.
// - `furthest_at`, when they start back. That's when the train is due there, or later if they got
//   off while it stood there. If they've turned back, it's no sooner than they reach the stop. Both
//   of these are null until the trip is first changed, and the leg's end stands for them.
// - `back_at`, until when the trip counts against the duty.
// - `out_until`, which is null unless the trip overruns its duty. It's then the latest that the
//   recorded times have had the driver back, since the trip was last worked out afresh.
// - `diversion_id`, the train that the driver is to join or is with. It's null if they've turned
//   back, and then the furthest stop is their first. It can also be null if an older build saved
//   the trip, and then only its runs say whose it is.
//
// The rules in database.stet depend on those nulls, and so do older builds. Other code should read
// `all`, which fills them in, and only this file writes a trip.
import sql { Row, Sql }
import server/db { Tx }
import server/row
import ./planning/route { Minute }
import ./planning/standby { Trip, handover_minutes }
import ./times { Time }
import ./timetable { TimedRun }
import ./way_there { WayThere }

// A trip, and the duty that it's on.
pub data SavedTrip is Row {
  id: Int,
  duty_id: Int,
  diversion_id: Int?,
  sets_off_at: Time,
  minutes_there: Int,
  from_station: Text,
  departs_at: Time,
  furthest_station: Text,
  starts_back_at: Time,
  back_at: Time,
  out_until: Moment?,  // It can be later than the last Time.
  has_turned_back: Bool,
  driver: Text,
  duty_station: Text,
  duty_ends_at: Time,
  duty_minutes: Int,
  duty_was_ended: Bool,
}

const furthest_station: Sql = "coalesce(trip.furthest_station, trip.to_station)"
const starts_back_at: Sql = "coalesce(trip.furthest_at, trip.arrives_at)"

// A subquery with a SavedTrip's columns. Every plan reads it, and a `sql.Rows` would take more work
// to build each time.
pub const all: Sql = """
  (select trip.id, trip.duty_id, trip.diversion_id, trip.sets_off_at,
    coalesce(trip.minutes_there,
      extract(epoch from trip.departs_at - trip.sets_off_at) / 60 - {handover_minutes})::bigint
      as minutes_there,
    trip.from_station, trip.departs_at,
    {furthest_station} as furthest_station, {starts_back_at} as starts_back_at,
    trip.back_at, trip.out_until,
    (trip.diversion_id is null and trip.furthest_station = trip.from_station) is true
      as has_turned_back,
    duty.driver, duty.station as duty_station, duty.ends_at as duty_ends_at,
    duty.minutes as duty_minutes, duty.was_ended as duty_was_ended
  from trip join duty on duty.id = trip.duty_id)
  """

// `recorded` is how long the way now takes, and `departs_at` is when the train now leaves.
pub fn SavedTrip.way_there(self, recorded: Int?, departs_at: Time, now: Time) -> WayThere {
  WayThere {
    sets_off: @sets_off_at.minute,
    allowed: @minutes_there,
    recorded,
    departs: departs_at.minute,
    now: now.minute,
  }
}

// ## Booking

// Saves a trip to drive from the start of one run to the end of another, and returns its id.
pub fn add(
  edit tx: Tx,
  diversion_id: Int,
  duty_id: Int,
  trip: Trip,
  first: TimedRun,
  last: TimedRun,
) -> Int {
  row.required(tx.execute_one<Int>("""
    insert into trip
      (diversion_id, duty_id, sets_off_at, from_station, departs_at, to_station, arrives_at, back_at)
    values (
      {diversion_id}, {duty_id}, {Time { minute: Minute(trip.sets_off) }},
      {first.from_station}, {first.departs_at}, {last.to_station}, {last.arrives_at},
      {Time { minute: Minute(trip.back_at) }})
    returning id
    """))
}

// A driver who has set off isn't waiting any more, so their trip keeps its time and its minutes.
pub fn refund(edit tx: Tx, trip_ids: [Int], now: Time) {
  tx.execute("delete from trip where id = any({trip_ids}) and sets_off_at >= {now}")
}

// ## The way there

pub fn allow_for_way_there(edit tx: Tx, trip_id: Int, there: WayThere) {
  tx.must_change("update trip set minutes_there = {there.allows()} where id = {trip_id}")
}

// The driver won't board, and starts back from their first stop at `time`. It's no longer this
// train's trip, so its leg never grows back.
pub fn turn_back(edit tx: Tx, trip_id: Int, there: WayThere, time: Time) {
  // The database would take a later `arrives_at` for a longer leg.
  tx.must_change("""
    update trip set diversion_id = null, out_until = null,
      minutes_there = {there.allows()}, departs_at = {Time { minute: Minute(there.departs) }},
      furthest_station = from_station, furthest_at = {time},
      to_station = from_station, arrives_at = least(arrives_at, {time})
    where id = {trip_id}
    """)
}

// For a driver who is to turn back, and is still on their way to the stop. They start back no
// sooner than `time`, if there is one.
pub fn turn_back_later(edit tx: Tx, trip_id: Int, there: WayThere, time: Time?) {
  tx.must_change("""
    update trip set minutes_there = {there.allows()}, furthest_at = greatest(furthest_at, {time})
    where id = {trip_id}
    """)
}

// ## With the train

// Moves the end of a leg whose driver has set off. They go back from the furthest stop that
// they've been booked to, and a new one is always within their duty.
pub fn end_leg_with(edit tx: Tx, trip_id: Int, last: TimedRun) {
  tx.must_change("""
    update trip set to_station = {last.to_station}, arrives_at = {last.arrives_at},
      furthest_at = greatest(furthest_at, arrives_at, {last.arrives_at}),
      furthest_station = case when {last.arrives_at} > {starts_back_at}
        then {last.to_station} else {furthest_station} end,
      out_until = case when {last.arrives_at} <= {starts_back_at} then out_until end
    where id = {trip_id}
    """)
}

// The driver gets off a retimed train here, and their way back has to be counted afresh. Call this
// before `retime_leg`, or the database would take a later arrival for a longer leg.
pub fn start_back_from(edit tx: Tx, trip_id: Int, station: Str, time: Time) {
  tx.must_change("""
    update trip set furthest_station = {station}, furthest_at = {time}, out_until = null
    where id = {trip_id}
    """)
}

// Gives a retimed train's times to a driver who stays with it. `last` is the last run that they
// keep, if there is one. This also names the diversion, in case an older build didn't.
pub fn retime_leg(edit tx: Tx, trip_id: Int, diversion_id: Int, there: WayThere, last: TimedRun?) {
  tx.must_change("""
    update trip set diversion_id = {diversion_id},
      minutes_there = {there.allows()}, departs_at = {Time { minute: Minute(there.departs) }},
      furthest_station = {furthest_station}, furthest_at = {starts_back_at},
      to_station = coalesce({last?.to_station}, {furthest_station}),
      arrives_at = coalesce({last?.arrives_at}, {starts_back_at})
    where id = {trip_id}
    """)
}

// ## The way back

pub fn count_until(edit tx: Tx, trip_id: Int, back_at: Time) {
  tx.must_change("update trip set back_at = {back_at} where id = {trip_id}")
}

// Notes that the trip overruns its duty, with a way back of `minutes`. With no way on record, the
// driver only counts as out until they start back.
pub fn note_overrun(edit tx: Tx, trip_id: Int, minutes: Int?) {
  tx.must_change("""
    update trip set out_until = greatest(out_until, {starts_back_at} + {1m * (minutes else 0)}::interval)
    where id = {trip_id}
    """)
}

// Ends the trip that's under way on a duty that's being ended.
pub fn stand_down(edit tx: Tx, duty_id: Int, now: Time) {
  tx.execute("update trip set back_at = {now} where duty_id = {duty_id} and back_at > {now}")
}
