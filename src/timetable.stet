// Turns the station times that a controller submits into a run over each section.
import json { Json }
import sql { Row }
import ./names { Code }
import ./network { Section }
import ./refusals { invalid }
import ./times { Time }

// The train reaches `station` by the section `via`. It stops there if it has a time to depart, or
// if this is its last call. Otherwise it passes through.
pub data Call { via: Code, station: Code, arrives_at: Time, departs_at: Time? = none }
pub Call is Json

pub type Calls = List<Call> where 1 <= it.size <= 100, "must have 1 to 100 calls"

pub data TimedRun {
  section: Text,
  from_station: Text,
  to_station: Text,
  departs_at: Time,
  arrives_at: Time,
  starts_at_stop: Bool,
  ends_at_stop: Bool,
}

pub TimedRun is Json, Row

pub data StoredRun is Row { diversion_id: Int, position: Int, trip_id: Int?, run: TimedRun }

// Whether the section with this code lies between the two stations, either way round.
spec fn lies_between(sections: Map<Text, Section>, code: Str, one: Str, other: Str) -> Bool {
  sections.get(code) is some(section)
    and ((section.from_station, section.to_station) == (one, other)
      or (section.from_station, section.to_station) == (other, one))
}

// Whether a train that leaves `station` at `leaves` can make this call next.
spec fn can_follow(call: Call, station: Str, leaves: Time, sections: Map<Text, Section>) -> Bool {
  lies_between(sections, call.via, station, call.station)
    and leaves.minute <= call.arrives_at.minute
    and if call.departs_at is some(departs) { call.arrives_at.minute < departs.minute }
}

// Fails with 400 unless the calls follow the track, and time never goes backward.
pub fn runs(
  origin: Str,
  departs_at: Time,
  calls: [Call],
  sections: Map<Text, Section>,
) -> List<TimedRun> {
  // Every timetable that a train could run is accepted, and no other.
  claim succeeds == every at, call in calls {
    if at == 0 {
      can_follow(call, origin, departs_at, sections)
    } else {
      before = calls[at - 1]
      can_follow(call, before.station, before.departs_at else before.arrives_at, sections)
    }
  }

  // The route has no break in it, and time never goes backward along it.
  claim if succeeds {
    every at, run in result {
      lies_between(sections, run.section, run.from_station, run.to_station)
        and if at > 0 {
          run.from_station == result[at - 1].to_station
            and run.starts_at_stop == result[at - 1].ends_at_stop
            and run.departs_at.minute >= result[at - 1].arrives_at.minute
        }
    }
  }

  // It has the sections, stops and times that were submitted.
  claim if succeeds {
    result.size == calls.size and every at, run in result {
      run.section == calls[at].via
        and run.to_station == calls[at].station
        and run.arrives_at == calls[at].arrives_at
        and run.departs_at.minute <= run.arrives_at.minute
        and run.ends_at_stop == (calls[at].departs_at is not none or at == calls.size - 1)
        and if at == 0 {
          run.from_station == origin and run.departs_at == departs_at and run.starts_at_stop
        } else {
          before = calls[at - 1]
          run.from_station == before.station
            and run.departs_at == (before.departs_at else before.arrives_at)
            and run.starts_at_stop == (before.departs_at is not none)
        }
    }
  }

  var found = List<TimedRun>()
  for at, call in calls {
    previous = calls.get(at - 1)
    run = TimedRun {
      section: call.via,
      from_station: if previous is some(before) { before.station } else { origin },
      to_station: call.station,
      departs_at: if previous is some(before) {
        before.departs_at else before.arrives_at
      } else {
        departs_at
      },
      arrives_at: call.arrives_at,
      starts_at_stop: if previous is some(before) { before.departs_at is not none } else { true },
      ends_at_stop: call.departs_at is not none or at == calls.size - 1,
    }

    section = sections.get(call.via)
      else fail invalid("calls[{at}].via", "isn't a section", "unknown_section")
    if not section.joins(run.from_station, run.to_station) {
      fail invalid("calls[{at}].via", "doesn't lead here from the station before", "not_joined")
    }

    if run.arrives_at.minute < run.departs_at.minute {
      fail invalid(
        "calls[{at}].arrives_at",
        "is before it leaves the station before",
        "out_of_order",
      )
    }

    // Equal times are how some timetables show a train passing, so they mustn't be taken for a
    // stop.
    if call.departs_at is some(leaves) and leaves.minute <= call.arrives_at.minute {
      fail invalid(
        "calls[{at}].departs_at",
        "must be after arrives_at, or left out",
        "out_of_order",
      )
    }

    found.push(run)
  }

  found
}

spec fn goes_the_same_way(one: TimedRun, other: TimedRun) -> Bool {
  one.section == other.section
    and one.to_station == other.to_station
    and one.ends_at_stop == other.ends_at_stop
}

// Fails with 400 unless `after` is the same route, with no time changed to one in the past.
pub fn check_new_times(before: [TimedRun], after: [TimedRun], now: Time) {
  claim succeeds
    == (after.size == before.size and every at, run in after {
      goes_the_same_way(run, before[at])
        and (run.departs_at == before[at].departs_at or run.departs_at.minute >= now.minute)
        and (run.arrives_at == before[at].arrives_at or run.arrives_at.minute >= now.minute)
    })

  if after.size != before.size {
    fail invalid("calls", "must be as many as before", "route_differs")
  }

  for at, run in after {
    was = before[at]
    if run.section != was.section
        or run.to_station != was.to_station
        or run.ends_at_stop != was.ends_at_stop {
      fail invalid("calls[{at}]", "must keep its section, station and stop", "route_differs")
    }

    if run.departs_at != was.departs_at and run.departs_at.minute < now.minute {
      field = if at == 0 { "departs_at" } else { "calls[{at - 1}].departs_at" }
      fail invalid(field, "is in the past", "in_the_past")
    }

    if run.arrives_at != was.arrives_at and run.arrives_at.minute < now.minute {
      fail invalid("calls[{at}].arrives_at", "is in the past", "in_the_past")
    }
  }
}
