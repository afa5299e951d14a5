// What can happen on a drawn evening. Agreeing with the model says nothing about an event that
// never came up, so each kind of evening is also run on fixed seeds, which have to show all of its
// events.
import ./model { Railway, Trip }

pub type Kind = ordinary | journey | late | lapsing | tight

pub table Event              | kind: Kind {
  relay                      | :ordinary
  leg_moved                  | :ordinary
  covered_on_the_way         | :ordinary
  released_by_withdrawal     | :ordinary
  released_by_ended_duty     | :ordinary
  released_by_travel_time    | :ordinary
  several_trains_released    | :ordinary
  longer_way_back            | :ordinary
  overrun_by_travel_time     | :ordinary
  completed                  | :ordinary
  completed_overnight        | :ordinary

  // These are named as the reasons that a reply gives for a section.
  already_booked             | :ordinary
  not_enough_duty            | :ordinary
  cannot_reach_in_time       | :ordinary
  no_travel_time             | :ordinary

  // How covering again changes the leg of a driver who has set off.
  grew_beyond_furthest_stop  | :journey
  grew_back                  | :journey
  grew_from_nothing          | :journey
  shrank                     | :journey
  shrank_to_nothing          | :journey
  back_sooner_by_new_end     | :journey
  several_ends_moved         | :journey

  // What a retime does.
  booked_afresh              | :late
  not_booked_afresh          | :late
  too_late_to_board          | :late
  turned_back_by_retime      | :late
  got_off_at_once            | :late
  got_off_early              | :late
  rode_on                    | :late
  put_back_on_train          | :late
  back_sooner_by_retime      | :late
  stayed_on                  | :late
  released_by_retime         | :late
  another_train_gave_way     | :late
  overrun_by_retime          | :late

  // These are named as the codes with which a retime is refused.
  in_the_past                | :late
  out_of_order               | :late
  wrong_status               | :late
  driver_has_left            | :late

  // What a new period does.
  released_by_period         | :lapsing
  several_released_by_period | :lapsing
  leg_lost_by_period         | :lapsing
  leg_cut_short_by_period    | :lapsing
  lost_after_midnight        | :lapsing
  stayed_lapsed              | :lapsing

  // What comes of drivers who can't be there.
  still_in_time              | :tight
  turned_back_by_longer_way  | :tight
  turned_back_later_still    | :tight
  out_after_duty_hours       | :tight
  later_duty_lost_a_leg      | :tight
  given_back_between_stops   | :tight
}

// An event that's seen on only one or two evenings is there by luck. It's been tried in too few
// settings, and the next change to the draws would likely lose it.
const fewest_evenings = 3

// Runs the evenings with the first `count` seeds. A failure names each event that was too rare.
pub fn expect_every_event(kind: Kind, count: Int, run_evening: fn(u64) -> Set<Event>) {
  var evenings_with = Map<Event, Int>()
  for seed in 0..count {
    for event in run_evening(u64(seed)) { evenings_with.increment(event) }
  }

  too_rare = Event.all
    .filter(event => event.kind == kind)
    .map(event => (event.name, evenings_with.get(event) else 0))
    .filter(((_, evenings)) => evenings < fewest_evenings)
  expect too_rare == []
}

// Returns how covering again changed the legs of drivers who had set off.
pub fn moves_of_ends(before: Railway, after: Railway) -> List<Event> {
  var events = List<Event>(), moved = 0
  for was in before.trips.filter(
    trip => trip.sets_off <= before.now and not after.trips.has(trip)
  ) {
    trip = after.trips.first_where(
      trip => (trip.duty_id, trip.sets_off) == (was.duty_id, was.sets_off)
    ) else panic("a driver who has set off keeps their trip")
    events.push(
      if trip.end > was.furthest {
        :grew_beyond_furthest_stop
      } else if trip.end > was.end {
        :grew_back
      } else {
        :shrank
      }
    )
    if trip.end == trip.first { events.push(:shrank_to_nothing) }
    if was.end == was.first { events.push(:grew_from_nothing) }
    if trip.back_at < was.back_at { events.push(:back_sooner_by_new_end) }
    moved += 1
  }

  if moved > 1 { events.push(:several_ends_moved) }
  events
}

// Returns what a retime did to a trip.
pub fn outcome_of(was: Trip, before: Railway, after: Railway) -> Event {
  same = after.trips.filter(
    trip => (trip.duty_id, trip.train, trip.first) == (was.duty_id, was.train, was.first)
  )
  if was.sets_off > before.now {
    return if same.any(trip => trip.sets_off > before.now) {
      :booked_afresh
    } else {
      :not_booked_afresh
    }
  }

  trip = same.first_where(trip => trip.sets_off == was.sets_off) else panic("they keep their trip")
  if trip.furthest == trip.first {
    departs = after.trains[trip.train].runs[trip.first].departs
    if trip.sets_off + trip.minutes_there + 5 > departs {
      :too_late_to_board
    } else {
      :turned_back_by_retime
    }
  } else if trip.furthest < was.furthest {
    if after.last_run_of(trip).arrives < after.now { :got_off_at_once } else { :got_off_early }
  } else if trip.end < was.end {
    :rode_on
  } else if before.last_run_of(was).arrives <= before.now {
    :put_back_on_train
  } else if trip.back_at < was.back_at {
    :back_sooner_by_retime
  } else {
    :stayed_on
  }
}
