// Takes drivers off a train at any point of its journey, and covers it again. After each step, the
// diversion that's shown has to keep the rules in NOTES.md. This calls none of the server's code.
import json { Json }
import keys
import time
import server/scenarios { Reply }
import ./scenes {
  act_on, admin, lay_roads, move_clock_to, stand_by, teach, test_keys, today_at, with_railway,
}
import ./timetable_scenes { long_stops, submit }

with scenarios, Keys, keys.KeyChecks = test_keys()

// Times are all in UTC, so they compare as text.
data Run {
  section: Text,
  from_station: Text,
  to_station: Text,
  departs_at: Text,
  arrives_at: Text,
  ends_at_stop: Bool,
}

data Leg {
  driver: Text,
  duty_id: Int,
  sets_off_at: Text,
  departs_at: Text,
  to_station: Text,
  arrives_at: Text,
  sections: List<Text>,
}

data Gap { from_station: Text, to_station: Text, reason: Text }
data Diversion is Json { status: Text, route: List<Run>, legs: List<Leg>, uncovered: List<Gap> }

fn Leg.has(self, run: Run) -> Bool {
  @departs_at <= run.departs_at and run.arrives_at <= @arrives_at
}

fn Diversion.leg_for(self, run: Run) -> Leg? { @legs.first_where(leg => leg.has(run)) }

fn Diversion.driver_of(self, run: Run) -> Text? { @leg_for(run)?.driver }

fn Diversion.reason_for(self, run: Run) -> Text? {
  @uncovered.first_where(
    gap => gap.from_station == run.from_station and gap.to_station == run.to_station
  )?.reason
}

// Returns the run that ends at the first stop from this one on.
fn Diversion.next_stop(self, run: Run) -> Run {
  @route.first_where(later => later.ends_at_stop and later.arrives_at >= run.arrives_at)
    else panic("a route ends at a stop")
}

// Reads a diversion, whose legs have to end at stops, and agree with its route and its status.
fn read(reply: Reply) -> Diversion {
  diversion = json.decode<Diversion>(reply.body)
  for leg in diversion.legs {
    runs = diversion.route.filter(run => leg.has(run))
    last = runs[runs.size - 1]
    expect leg.sections == runs.map(run => run.section)
    expect last.ends_at_stop
      and leg.to_station == last.to_station
      and leg.arrives_at == last.arrives_at
  }

  expect (diversion.status == "covered")
    == diversion.route.all(run => diversion.leg_for(run) is not none)
  diversion
}

// What the train has finished up to its last stop still has its driver, and isn't named.
fn expect_past_unchanged(before: Diversion, after: Diversion, now: Str) {
  for run in before.route {
    if before.next_stop(run).arrives_at <= now and before.driver_of(run) is not none {
      expect after.driver_of(run) == before.driver_of(run) and after.reason_for(run) is none
    }
  }
}

type Change = end_duty | withdraw_train | withdraw_ab | withdraw_bc | withdraw_cd

table withdrawn_by(change: Change) -> Str? {
  :end_duty       => none
  :withdraw_train => "train_type/TGV"
  :withdraw_ab    => "section/AB"
  :withdraw_bc    => "section/BC"
  :withdraw_cd    => "section/CD"
}

// Makes the change to the driver of `leg`, and checks who drives each section afterwards.
fn release(before: Diversion, leg: Leg, change: Change, now: Str) -> Diversion {
  withdrawn = withdrawn_by(change)
  reply = if withdrawn is some(what) {
    _ = teach(leg.driver, what, "2027-02-01")  // in case they don't have it to withdraw
    admin().delete("/drivers/{leg.driver}/knowledge/{what}")
  } else {
    admin().post("/duties/{leg.duty_id}/end", "")
  }

  after = read(admin().get("/diversions/1"))
  forbidden = before.route.filter(run => {
    is_spared =
      withdrawn is some(what) and what != "train_type/TGV" and what != "section/{run.section}"
    leg.has(run) and run.arrives_at > now and not is_spared
  })

  for run in before.route {
    is_lost = leg.has(run) and forbidden.any(other => {
      leg.sets_off_at > now or other.arrives_at <= before.next_stop(run).arrives_at
    })

    if is_lost {
      expect after.driver_of(run) is none and after.reason_for(run) == "driver_released"
    } else {
      expect after.driver_of(run) == before.driver_of(run)
      expect after.reason_for(run) == before.reason_for(run)
    }
  }

  expect forbidden.all(run => after.driver_of(run) is none)
  expect reply.json_at("uncovered_diversions") == if forbidden.is_empty() { "[]" } else { "[1]" }
  after
}

// Puts a new driver on duty at the start of each section that has none. That covers the train,
// unless it is too late for a handover.
fn cover(before: Diversion, now: Str, step: Int) -> Diversion {
  gaps = before.route.filter(run => before.leg_for(run) is none)
  for gap in gaps {
    stand_by("{gap.from_station}{step}", gap.from_station, ["AB", "BC", "CD"])
  }

  after = read(act_on(1, "cover"))
  expect (after.status == "covered")
    == gaps.all(gap => moment_of(gap.departs_at) - moment_of(now) > 5m)
  after
}

fn moment_of(text: Str) -> Moment { time.parse(text) else panic("it's a time") }

// Ann waits at A, and Bo takes over where she doesn't know the way.
table Journey   | letters: Str | ann_knows: Int {
  stopping      | "ABCD"       | 3
  passing_b     | "AbCD"       | 3
  passing_c     | "ABcD"       | 3
  turning_back  | "ABCB"       | 3
  handover_at_b | "ABCD"       | 1
  handover_at_c | "AbCD"       | 2
}

// These lie on each side of the times when a driver sets off, or the train leaves or arrives.
table Instant | clock: Str {
  at_0954     | "09:54"
  at_0955     | "09:55"
  at_1000     | "10:00"
  at_1019     | "10:19"
  at_1020     | "10:20"
  at_1034     | "10:34"
  at_1035     | "10:35"
  at_1040     | "10:40"
  at_1059     | "10:59"
  at_1100     | "11:00"
  at_1119     | "11:19"
  at_1120     | "11:20"
}

data Step { at: Instant, change: Change, is_for_last_leg: Bool, then_covers: Bool }

test "a driver loses only what they have to, and the rest can be covered again" (
  journey: Journey,
  steps: [Step; 3],
) {
  with_railway(() => {
    lay_roads(10)
    stand_by("ANN", "A", ["AB", "BC", "CD"][..journey.ann_knows])
    stand_by("BO", "B", ["BC", "CD"])
    var diversion = read(submit("T1", journey.letters, long_stops))
    expect diversion.status == "covered"

    for number, step in steps.sorted_by(step => step.at.clock) {
      move_clock_to(step.at.clock)
      (before, now) = (diversion, today_at(step.at.clock))
      leg = (if step.is_for_last_leg { before.legs.last() } else { before.legs.first() }) else break
      diversion = release(before, leg, step.change, now)
      if step.then_covers { diversion = cover(diversion, now, number) }
      expect_past_unchanged(before, diversion, now)
    }
  })
}
