// Counts the way back of drivers who have set off, after a retime or a new travel time, and takes
// them off the later legs that it costs them.
import json { Json }
import sql { Row }
import server/db { Tx }
import ./overruns
import ./planning/route { Minute }
import ./planning/standby { Trip, minutes_left_at }
import ./releases
import ./times { Time }
import ./trips { SavedTrip }
import ./way_back

// What a controller has to see to: the diversions that have lost a driver, and the duties whose
// driver can't get back within them.
pub data Disruption is Json { uncovered_diversions: List<Int>, overrun_duties: List<Int> }

// A driver who starts back as their `trip` says, by a way that takes `minutes` or isn't on record.
pub data Returning { trip: SavedTrip, minutes: Int? }

// The trips `already_lost` are released with the rest, and take none of anyone's time or minutes.
pub fn count_ways_back(
  edit tx: Tx,
  drivers: [Returning],
  already_lost: [Int],
  now: Time,
) -> Disruption {
  var lost = Set.of(already_lost), overrun_duties = List<Int>()
  for driver in drivers {
    cost = count_way_back(edit tx, driver, lost)
    lost.extend(cost.lost_trips)
    if cost.is_overrun { overrun_duties.push(driver.trip.duty_id) }
  }

  lost.extend(overruns.missed_trips(edit tx, overrun_duties, now))
  released = releases.release(edit tx, lost.keys(), _ => :every_section, now)
  Disruption { uncovered_diversions: released.uncovered_diversions, overrun_duties }
}

data BookedTrip is Row { id: Int, sets_off_at: Time, back_at: Time }

fn BookedTrip.times(self) -> Trip {
  Trip { sets_off: @sets_off_at.minute, back_at: @back_at.minute }
}

// What a way back costs on the driver's own duty.
data Cost { lost_trips: List<Int>, is_overrun: Bool }

fn count_way_back(edit tx: Tx, driver: Returning, already_lost: Set<Int>) -> Cost {
  (trip, sets_off) = (driver.trip, driver.trip.sets_off_at.minute)
  booked =
    tx.all<BookedTrip>("select * from trip where duty_id = {trip.duty_id} order by sets_off_at")
  later =
    booked.filter(other => other.sets_off_at.minute > sets_off and not already_lost.has(other.id))

  delay = way_back.delay(
    sets_off,
    driver.minutes.map(minutes => trip.starts_back_at.minute + minutes),
    later.map(other => other.times()),
    minutes_left_at(sets_off, trip.duty_minutes, booked.map(other => other.times())),
    trip.duty_ends_at.minute,
  )

  trips.count_until(edit tx, trip.id, Time { minute: Minute(delay.back_at) })
  if delay.is_overrun { trips.note_overrun(edit tx, trip.id, driver.minutes) }

  ids = later.map(other => other.id)
  Cost { lost_trips: ids[..delay.first] + ids[delay.end..], is_overrun: delay.is_overrun }
}
