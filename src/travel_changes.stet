// Applies a new or removed travel time to the trips that go that way.
import server/db { Tx }
import ./delays { Disruption, Returning }
import ./planning/route { Minute }
import ./planning/standby { handover_minutes }
import ./times { Time }
import ./trips { SavedTrip }

// The way between two stations now takes `minutes` in either direction. With none, it's gone.
pub data Way { one: Text, other: Text, minutes: Int? }

fn Way.duration(self) -> Duration? { @minutes.map(count => 1m * count) }

// A trip that hasn't begun is released if it allows too little for the way. A driver who has set
// off is turned back if it makes them late for their train, and is out for longer if it's their way
// back. That comes last, since turning back makes it their way back too.
pub fn apply(edit tx: Tx, way: Way) -> Disruption {
  now = times.now()
  too_short = waiting_trips_without_time(edit tx, way, now)
  out = still_out(edit tx, now)
  turned_back = count_ways_there(edit tx, way, out, now)
  delayed = delayed_on_way_back(edit tx, way, out, turned_back)
  delays.count_ways_back(edit tx, delayed, too_short + turned_back, now)
}

fn waiting_trips_without_time(edit tx: Tx, way: Way, now: Time) -> List<Int> {
  tx.all<Int>("""
    select trip.id
    from trip join duty on duty.id = trip.duty_id,
      lateral (values
        (trip.from_station, trip.departs_at - trip.sets_off_at - {1m * handover_minutes}::interval),
        (trip.to_station, trip.back_at - trip.arrives_at)
      ) as way (station, allowed)
    where trip.sets_off_at >= {now}
      and (duty.station, way.station) in (({way.one}, {way.other}), ({way.other}, {way.one}))
      and ({way.duration()}::interval is null or way.allowed < {way.duration()}::interval)
    """)
}

// Returns the trips whose drivers have set off, and are neither back nor stood down.
fn still_out(edit tx: Tx, now: Time) -> List<Int> {
  tx.all<Int>("""
    select id from {trips.all} trip
    where sets_off_at < {now} and back_at >= {now} and duty_ends_at >= {now} and not duty_was_ended
    union all
    select id from {trips.all} trip where out_until >= {now} and not duty_was_ended
    """)
}

// Counts the way for those of the trips `out` that are on it to their trains, and returns those
// that it turns back.
fn count_ways_there(edit tx: Tx, way: Way, out: [Int], now: Time) -> List<Int> {
  outbound = tx.all<SavedTrip>("""
    select * from {trips.all} trip
    where id = any({out})
      and (duty_station, from_station) in (({way.one}, {way.other}), ({way.other}, {way.one}))
    """)

  var turned_back = List<Int>()
  for trip in outbound {
    there = trip.way_there(way.minutes, trip.departs_at, now)
    if not there.is_under_way() { continue }

    reaches = Time { minute: Minute(there.on_platform()) }
    if trip.has_turned_back {
      trips.turn_back_later(edit tx, trip.id, there, way.minutes.map(_ => reaches))
    } else if reaches.minute + handover_minutes <= there.departs {
      trips.allow_for_way_there(edit tx, trip.id, there)
    } else {
      starts_back_at = Time { minute: max(reaches.minute, times.this_minute().minute) }
      trips.turn_back(edit tx, trip.id, there, starts_back_at)
      turned_back.push(trip.id)
    }
  }

  turned_back
}

// Returns those of the trips `out` that come back this way, and either allow too little for it or
// have just been turned back.
fn delayed_on_way_back(edit tx: Tx, way: Way, out: [Int], turned_back: [Int]) -> List<Returning> {
  delayed = tx.all<SavedTrip>("""
    select * from {trips.all} trip
    where id = any({out})
      and (duty_station, furthest_station) in (({way.one}, {way.other}), ({way.other}, {way.one}))
      and ({way.duration()}::interval is null or back_at - starts_back_at < {way.duration()}::interval
        or id = any({turned_back}))
    order by duty_id
    """)
  delayed.map(trip => Returning { trip, minutes: way.minutes })
}
