// Drivers who are still out on a duty that's overrun, and so late for their later ones. A trip is
// only counted as far as its duty allows, so its `back_at` doesn't show that.
import sql { Row }
import server/db { Tx }
import ./times { Time }
import ./trips

// The driver of `duty_id` is out on the earlier `overrun_id` until the minute `until`.
data LateStart is Row { duty_id: Int, overrun_id: Int, until: Int }

// The way back takes as long as was noted, or the recorded time if that's now less.
fn late_starts(now: Time) -> sql.Fragment<LateStart> {
  """
    (select later.id as duty_id, trip.duty_id as overrun_id,
      (extract(epoch from least(
        trip.out_until, trip.starts_back_at + interval '1 minute' * coalesce(back.minutes, 0)
      )) / 60)::bigint as until
    from {trips.all} trip
      join duty later on later.driver = trip.driver and later.ends_at > trip.duty_ends_at
      left join travel_time back
        on back.from_station = trip.duty_station and back.to_station = trip.furthest_station
    where trip.out_until > {now} and not trip.duty_was_ended)
    """
}

// Returns the minute until which the driver is out, for those of these duties where they are.
pub fn out_until(edit tx: Tx, duty_ids: [Int], now: Time) -> Map<Int, Int> {
  starts = tx.all<LateStart>("""
    select distinct on (duty_id) * from {late_starts(now)} late
    where duty_id = any({duty_ids}) order by duty_id, until desc
    """)
  Map.of(starts, late => (late.duty_id, late.until))
}

// Returns the trips on later duties that the drivers of these overrun ones can't be back for.
pub fn missed_trips(edit tx: Tx, overrun_ids: [Int], now: Time) -> List<Int> {
  if overrun_ids.is_empty() { return [] }
  tx.all<Int>("""
    select trip.id from {late_starts(now)} late join trip on trip.duty_id = late.duty_id
    where late.overrun_id = any({overrun_ids})
      and trip.sets_off_at >= {now} and trip.sets_off_at < to_timestamp(60 * late.until)
    """)
}
