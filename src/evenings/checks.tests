// Compares the server with the model, and checks that the model has done no harm.
import json { Json }
import time
import server/test_db
import ./model { Railway, Train }
import ../scenes { admin, moment_of }

pub fn moment_at(minute: Int) -> Moment { moment_of("00:00") + 1m * minute }

pub fn date_on(day: Int) -> Text { time.format(moment_at(1440 * day))[..10] }

data Leg {
  driver: Text,
  duty_id: Int,
  sets_off_at: Moment,
  departs_at: Moment,
  arrives_at: Moment,
  back_at: Moment,
  duty_minutes: Int,
  sections: List<Text>,
}

data Gap { from_station: Text, to_station: Text }
pub data Diversion is Json { status: Text, legs: List<Leg>, uncovered: List<Gap> }
data ListedDuty { id: Int, ends_at: Moment, minutes_left: Int }
data Duties is Json { items: List<ListedDuty> }

pub fn diversion_in(railway: Railway, train: Int) -> Diversion {
  trips = railway.trips.filter(trip => trip.train == train and trip.first < trip.end)
  Train { runs, status } = railway.trains[train]
  Diversion {
    status,
    legs: trips.sorted_by(trip => trip.first).map(trip => Leg {
      driver: railway.duty_of(trip).driver,
      duty_id: trip.duty_id,
      sets_off_at: moment_at(trip.sets_off),
      departs_at: moment_at(runs[trip.first].departs),
      arrives_at: moment_at(runs[trip.end - 1].arrives),
      back_at: moment_at(trip.back_at),
      duty_minutes: trip.minutes(),
      sections: railway.runs_of(trip).map(run => run.section),
    }),
    uncovered: runs
      .filter(run => run.is_named)
      .map(run => Gap { from_station: run.from, to_station: run.to }),
  }
}

pub fn expect_agreement(railway: Railway) {
  for train in 0..railway.trains.size {
    shown = json.decode<Diversion>(admin().get("/diversions/{train + 1}").body)
    expect shown == diversion_in(railway, train)
  }

  expect json.decode<Duties>(admin().get("/duties").body).items
    == railway.duties.filter(duty => duty.ends > railway.now + 1).map(duty => ListedDuty {
      id: duty.id,
      ends_at: moment_at(duty.ends),
      minutes_left: railway.minutes_left(duty),
    })

  known = test_db.rows("select driver || ' ' || code || ' ' || last_used_on from knowledge")
  expect known.filter_map(row => row[0]).sorted()
    == railway.last_used.map((key, day) => "{key.0} {key.1} {date_on(day)}").sorted()
}

// What must never happen, whatever the rules for each step say.
pub fn expect_no_harm(before: Railway, railway: Railway) {
  expect railway.duties.all(duty => railway.minutes_left(duty) >= 0)
  for at, trip in railway.trips {
    (duty, runs) = (railway.duty_of(trip), railway.runs_of(trip))
    expect runs.is_empty() or (runs[0].starts_at_stop and runs[runs.size - 1].ends_at_stop)
    expect trip.sets_off <= railway.now or railway.has_time_to_travel(trip)
    for run in runs.filter(run => run.arrives > railway.now) {
      expect railway.can_drive(duty.driver, run) and run.arrives <= min(duty.ends, trip.back_at)
      expect trip.sets_off + trip.minutes_there + 5 <= runs[0].departs
    }

    // A driver who is on their way keeps no leg that the recorded times don't let them reach.
    if runs.first() is some(boards)
        and railway.now < min(trip.sets_off + trip.allowed_there, boards.departs) {
      expect railway.travel_between(duty.station, boards.from) is some(minutes)
        and trip.sets_off + minutes + 5 <= boards.departs
    }

    // Nobody is booked before they can be back, and nobody's way back goes uncounted while they
    // have time and minutes left.
    if railway.is_out(trip) {
      due = railway.can_be_back_at(trip)
      expect railway.trips.all(
        other => other.duty_id != duty.id or not trip.sets_off < other.sets_off < due
      )
      expect due <= trip.back_at or trip.back_at == duty.ends or railway.minutes_left(duty) == 0
    }

    for other in railway.trips[..at] {
      expect other.train != trip.train or max(other.first, trip.first) >= min(other.end, trip.end)
      expect railway.duty_of(other).driver != duty.driver
        or max(other.sets_off, trip.sets_off) >= min(other.back_at, trip.back_at)
    }
  }

  for number, train in railway.trains[..before.trains.size] {
    if train.status == "canceled" { continue }
    expect (train.status == "uncovered") != railway.gaps_in(number).is_empty()

    // Once the train has left a stop, only the driver that it left with is given what follows.
    for at, run in train.runs {
      left_at = train.runs[..=at].last_where(earlier => earlier.starts_at_stop)?.departs else 0
      if left_at <= before.now and railway.duty_on(number, at) is some(duty_id) {
        expect before.duty_on(number, at) == duty_id
          or before.left_with.get((number, left_at))?.0 == duty_id
      }
    }

    last_stop = train.runs.find_last_where(run => run.ends_at_stop and run.arrives <= railway.now)
    for at in 0..=(last_stop else continue) {
      expect railway.has_driver(number, at) == before.has_driver(number, at)
    }
  }
}
