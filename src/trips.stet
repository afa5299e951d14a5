// How a trip is saved. A trip takes a driver from their duty's station to a train, along with it,
// and back. Their leg is the part that they drive, which is the runs that name the trip.
//
// The columns of `trip` are:
// - `duty_id`, `sets_off_at` and `from_station`, which never change.
// - `departs_at`, when the train leaves `from_station`. Once the driver has turned back, it's when
//   the train was then due to.
// - `minutes_there`, how long the trip allows for the way there, which never shrinks. It's null
//   until a retime or a travel time is applied to a driver who has set off. Until then, it's all
//   the time that the trip has before the handover.
// - `to_station` and `arrives_at`, where and when the leg ends. They mean nothing if it's all lost.
// - `furthest_station`, where the driver starts back from. That's the furthest stop that they've
//   been booked to, or the one where they were made to get off or turn back.
// - `furthest_at`, when they start back. That's when the train is due there, or later if they got
//   off while it stood there. If they've turned back, it's no sooner than they reach the stop. Both
//   of these are null until the trip is first changed, and the leg's end stands for them.
// - `back_at`, until when the trip counts against the duty.
// - `out_until`, which is null unless the trip overruns its duty. It's then the latest that the
//   recorded times have had the driver back, since the trip was last worked out afresh.
// - `diversion_id`, the train that the driver is to join or is with. It's null if they've turned
//   back, and then the furthest stop is their first. It can also be null if an older build saved
//   the trip, and then only its runs say whose it is.
//
// The rules in database.stet depend on those nulls, and so do older builds. Other code should read
// `all`, which fills them in.
import sql { Row }
import ./planning/standby { handover_minutes }
import ./times { Time }
import ./way_there { WayThere }

// A trip, and the duty that it's on.
pub data SavedTrip is Row {
  id: Int,
  duty_id: Int,
  diversion_id: Int?,
  sets_off_at: Time,
  minutes_there: Int,
  from_station: Text,
  departs_at: Time,
  furthest_station: Text,
  starts_back_at: Time,
  back_at: Time,
  out_until: Moment?,  // It can be later than the last Time.
  has_turned_back: Bool,
  driver: Text,
  duty_station: Text,
  duty_ends_at: Time,
  duty_minutes: Int,
  duty_was_ended: Bool,
}

pub fn all() -> sql.Rows<SavedTrip> {
  """
    select trip.id, trip.duty_id, trip.diversion_id, trip.sets_off_at,
      coalesce(trip.minutes_there,
        extract(epoch from trip.departs_at - trip.sets_off_at) / 60 - {handover_minutes})::bigint
        as minutes_there,
      trip.from_station, trip.departs_at,
      coalesce(trip.furthest_station, trip.to_station) as furthest_station,
      coalesce(trip.furthest_at, trip.arrives_at) as starts_back_at,
      trip.back_at, trip.out_until,
      (trip.diversion_id is null and trip.furthest_station = trip.from_station) is true
        as has_turned_back,
      duty.driver, duty.station as duty_station, duty.ends_at as duty_ends_at,
      duty.minutes as duty_minutes, duty.was_ended as duty_was_ended
    from trip join duty on duty.id = trip.duty_id
    """
}

// `recorded` is how long the way now takes, and `departs_at` is when the train now leaves.
pub fn SavedTrip.way_there(self, recorded: Int?, departs_at: Time, now: Time) -> WayThere {
  WayThere {
    sets_off: @sets_off_at.minute,
    allowed: @minutes_there,
    recorded,
    departs: departs_at.minute,
    now: now.minute,
  }
}
