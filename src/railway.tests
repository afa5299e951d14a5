// Draws an evening on which several trains compete for a few drivers, while the clock runs past
// midnight and the facts change. After each step the server has to agree with railway_model.tests.
import json { Json }
import keys
import random { Rng }
import time
import server/scenarios { Reply, move_clock }
import server/test_db
import ./events { Event, expect_every_event }
import ./railway_model { Duty, Railway, Refused, Run, Train, Trip, day_of, way_between }
import ./scenes {
  act_on, admin, hire, moment_of, set_period, set_travel, stored_plans, teach, test_keys,
  with_railway,
}
import ./timetable_scenes { Call, Timetable }

with scenarios, Keys, keys.KeyChecks = test_keys()

const drivers: List<Text> = ["ANN", "BO", "CY", "DI", "ED"]
const codes: List<Text> = ["AB", "BC", "CD", "TGV"]
const stations: List<Text> = ["A", "B", "C", "D"]
const ways: List<Text> = ["AB", "AC", "AD", "BC", "BD", "CD"]

fn moment_at(minute: Int) -> Moment { moment_of("00:00") + 1m * minute }

fn date_on(day: Int) -> Text { time.format(moment_at(1440 * day))[..10] }

fn path_of(code: Str) -> Text {
  if code == "TGV" { "train_type/TGV" } else { "section/{code}" }
}

// ## What's compared

data Leg {
  driver: Text,
  duty_id: Int,
  sets_off_at: Moment,
  departs_at: Moment,
  arrives_at: Moment,
  back_at: Moment,
  duty_minutes: Int,
  sections: List<Text>,
}

data Gap { from_station: Text, to_station: Text }
data Diversion is Json { status: Text, legs: List<Leg>, uncovered: List<Gap> }
data ListedDuty { id: Int, ends_at: Moment, minutes_left: Int }
data Duties is Json { items: List<ListedDuty> }

fn diversion_in(railway: Railway, train: Int) -> Diversion {
  trips = railway.trips.filter(trip => trip.train == train and trip.first < trip.end)
  Train { runs, status } = railway.trains[train]
  Diversion {
    status,
    legs: trips.sorted_by(trip => trip.first).map(trip => Leg {
      driver: railway.duty_of(trip).driver,
      duty_id: trip.duty_id,
      sets_off_at: moment_at(trip.sets_off),
      departs_at: moment_at(runs[trip.first].departs),
      arrives_at: moment_at(runs[trip.end - 1].arrives),
      back_at: moment_at(trip.back_at),
      duty_minutes: trip.minutes(),
      sections: railway.runs_of(trip).map(run => run.section),
    }),
    uncovered: runs
      .filter(run => run.is_named)
      .map(run => Gap { from_station: run.from, to_station: run.to }),
  }
}

fn expect_agreement(railway: Railway) {
  for train in 0..railway.trains.size {
    shown = json.decode<Diversion>(admin().get("/diversions/{train + 1}").body)
    expect shown == diversion_in(railway, train)
  }

  expect json.decode<Duties>(admin().get("/duties").body).items
    == railway.duties.filter(duty => duty.ends > railway.now + 1).map(duty => ListedDuty {
      id: duty.id,
      ends_at: moment_at(duty.ends),
      minutes_left: railway.minutes_left(duty),
    })

  known = test_db.rows("select driver || ' ' || code || ' ' || last_used_on from knowledge")
  expect known.filter_map(row => row[0]).sorted()
    == railway.last_used.map((key, day) => "{key.0} {key.1} {date_on(day)}").sorted()
}

// What must never happen, whatever the rules for each step say.
fn expect_no_harm(before: Railway, railway: Railway) {
  expect railway.duties.all(duty => railway.minutes_left(duty) >= 0)
  for at, trip in railway.trips {
    (duty, runs) = (railway.duty_of(trip), railway.runs_of(trip))
    expect runs.is_empty() or (runs[0].starts_at_stop and runs[runs.size - 1].ends_at_stop)
    expect trip.sets_off <= railway.now or railway.has_time_to_travel(trip)
    for run in runs.filter(run => run.arrives > railway.now) {
      expect railway.can_drive(duty.driver, run) and run.arrives <= min(duty.ends, trip.back_at)
      expect trip.sets_off + trip.minutes_there + 5 <= runs[0].departs
    }

    // A driver who is on their way keeps no leg that the recorded times don't let them reach.
    if runs.first() is some(boards)
        and railway.now < min(trip.sets_off + trip.allowed_there, boards.departs) {
      expect railway.travel_between(duty.station, boards.from) is some(minutes)
        and trip.sets_off + minutes + 5 <= boards.departs
    }

    // Nobody is booked before they can be back, and nobody's way back goes uncounted while they
    // have time and minutes left.
    if railway.is_out(trip) {
      due = railway.can_be_back_at(trip)
      expect railway.trips.all(
        other => other.duty_id != duty.id or not trip.sets_off < other.sets_off < due
      )
      expect due <= trip.back_at or trip.back_at == duty.ends or railway.minutes_left(duty) == 0
    }

    for other in railway.trips[..at] {
      expect other.train != trip.train or max(other.first, trip.first) >= min(other.end, trip.end)
      expect railway.duty_of(other).driver != duty.driver
        or max(other.sets_off, trip.sets_off) >= min(other.back_at, trip.back_at)
    }
  }

  for number, train in railway.trains[..before.trains.size] {
    if train.status == "canceled" { continue }
    expect (train.status == "uncovered") != railway.gaps_in(number).is_empty()

    // Once the train has left a stop, only the driver that it left with is given what follows.
    for at, run in train.runs {
      left_at = train.runs[..=at].last_where(earlier => earlier.starts_at_stop)?.departs else 0
      if left_at <= before.now and railway.duty_on(number, at) is some(duty_id) {
        expect before.duty_on(number, at) == duty_id
          or before.left_with.get((number, left_at))?.0 == duty_id
      }
    }

    last_stop = train.runs.find_last_where(run => run.ends_at_stop and run.arrives <= railway.now)
    for at in 0..=(last_stop else continue) {
      expect railway.has_driver(number, at) == before.has_driver(number, at)
    }
  }
}

// ## The steps

// Each step is taken on the server and in the model, and adds what came of it to `seen`.
type Evening {
  railway: Railway,
  rng: Rng,
  seen: Set<Event> = Set(),
  hired: Int = 0,
  released: List<Int> = [],
  overrun: List<Int> = [],  // the duties that a reply has listed, while their drivers are out
}

fn Evening.pick<T: Copy>(edit self, items: [T]) -> T? { @rng.choice(items) }

fn Evening.one_of(edit self, names: [Text]) -> Text { names[@rng.below(names.size)] }

// Most times are a multiple of 5 minutes or one off, so that they often meet a limit exactly.
fn Evening.some_minutes(edit self, least: Int, most: Int) -> Int {
  5 * @rng.between(least / 5, most / 5) + Int(@rng.below(4) == 0)
}

fn Evening.expect_released(edit self, reply: Reply, trains: List<Int>, cause: Event) {
  expect reply.json_at("uncovered_diversions") == json.encode(trains.map(train => train + 1))
  if trains.size > 0 { @seen.add(cause) }
  if trains.size > 1 { @seen.add(:several_trains_released) }
  @released = trains
}

// Goes on to the minute before something is due, or to that minute.
fn Evening.wait(edit self) {
  due = @railway.trips.flat_map(
    trip => @railway.runs_of(trip).map(run => run.arrives) + [trip.sets_off, trip.back_at]
  )

  (now, skipped) = (@railway.now, @rng.below(3))
  next = due.filter(minute => minute > now).sorted().get(skipped) else now + 10
  @wait_until(max(now + 1, next - @rng.below(2)))
}

fn Evening.wait_until(edit self, minute: Int) {
  @railway.wait_until(minute)
  move_clock(moment_at(@railway.now) + 1s - Clock.now())
}

fn Evening.assess(edit self, driver: Text, code: Text) {
  // Some of it is on its last day, and lapses at midnight.
  day = if @rng.below(8) == 0 { -@railway.lapse_days(code) } else { -30 }
  expect teach(driver, path_of(code), date_on(day)).status() == 204
  @railway.assess(driver, code, day)
}

// Picks one of the latest trips, which are likely to be under way or still to come.
fn Evening.pick_trip(edit self) -> Trip? { @pick(copy @railway.trips.last_items(3)) }

fn Evening.withdraw(edit self) {
  trip = @pick_trip() else return
  (driver, code) = (@railway.duty_of(trip).driver, @one_of(codes))
  if not @railway.last_used.has((driver, code)) { return }

  reply = admin().delete("/drivers/{driver}/knowledge/{path_of(code)}")
  @expect_released(reply, @railway.withdraw(driver, code), :released_by_withdrawal)
}

fn Evening.report_drive(edit self) {
  (driver, section, day) = (@one_of(drivers), @one_of(codes[..3]), day_of(@railway.now))
  drive = json.object().put("day", date_on(day)).put("train_type", "TGV").put("sections", [section])
  is_current = @railway.knows(driver, section, day) and @railway.knows(driver, "TGV", day)
  expect admin().post("/drivers/{driver}/uses", drive.finish()).status()
    == if is_current { 204 } else { 409 }

  if is_current {
    for code in [section, "TGV"] { @railway.assess(driver, code, day) }
  }
}

fn Evening.add_duty(edit self, driver: Text, station: Text, least: Int = 50) {
  (length, minutes) = (@some_minutes(least + 40, 360), @some_minutes(least, 250))
  @add_next_duty(driver, station, length, minutes)
}

fn Evening.add_next_duty(edit self, driver: Text, station: Text, length: Int, minutes: Int) {
  last_end = @railway.duties.filter(duty => duty.driver == driver).map(duty => duty.ends).max()
  starts = max(last_end else 0, @railway.now)
  ends = starts + length

  body = json.object().put("driver", driver).put("station", station).put("minutes", minutes)
  id = admin()
    .post(
      "/duties",
      body.put("starts_at", moment_at(starts)).put("ends_at", moment_at(ends)).finish(),
    )
    .int_at("id")
  @railway.duties.push(Duty { id, driver, station, starts, ends, minutes })
}

fn Evening.end_duty(edit self) {
  duty = @railway.duty_of(@pick_trip() else return)
  reply = admin().post("/duties/{duty.id}/end", "")
  @expect_released(reply, @railway.end_duty(duty.id), :released_by_ended_duty)
  @add_duty(duty.driver, @one_of(stations))
}

fn Evening.change_travel(edit self, way: Text, longest: Int = 20) {
  minutes = @some_minutes(0, longest)
  @set_travel(way, if @railway.travel.has(way) and @rng.below(5) == 0 { none } else { minutes })
}

fn Evening.set_travel(edit self, way: Text, minutes: Int?) {
  (from, to) = if @rng.below(2) == 0 { (way[..1], way[1..]) } else { (way[1..], way[..1]) }
  reply = if minutes is some(count) {
    set_travel(from, to, count)
  } else {
    admin().delete("/travel-times/{from}/{to}")
  }

  before = copy @railway
  (trains, overrun) = @railway.set_travel(way, minutes)
  @expect_released(reply, trains, :released_by_travel_time)
  expect reply.json_at("overrun_duties") == json.encode(overrun)
  @overrun += overrun

  if not overrun.is_empty() { @seen.add(:overrun_by_travel_time) }
  if before.trips.any(trip => before.is_out(trip) and not @railway.trips.has(trip)) {
    @seen.add(:longer_way_back)
  }
}

// Changes the way back of a driver who has set off, and may then change it again.
fn Evening.change_way_back(edit self) {
  trip = @pick(@railway.trips.filter(trip => @railway.is_out(trip))) else return @wait()
  (home, furthest) = (@railway.duty_of(trip).station, @railway.furthest_station(trip))
  if home == furthest { return }
  @change_travel(way_between(home, furthest), longest: 90)
  if @rng.below(2) == 0 { @change_travel(way_between(home, furthest)) }
}

// Changes the way there of a driver who is on it or is next to be, and may then change it again.
// Their train may first be put off, so that they have time to spare.
fn Evening.change_way_there(edit self) {
  is_any = @rng.below(4) == 0  // even one who has turned back
  ahead = @railway.trips.filter(
    trip => (trip.furthest > trip.first or is_any)
      and max(trip.sets_off, @railway.now) < trip.sets_off + trip.allowed_there
  )
  trip = copy ahead.min_by(trip => trip.sets_off) else return @wait()
  if trip.sets_off > @railway.now { @wait_until(trip.sets_off) }
  if @rng.below(4) > 0 { @retime_to(trip.train, @put_off(trip.train, 10)) }

  (home, stop) = (@railway.duty_of(trip).station, @railway.trains[trip.train].runs[trip.first].from)
  @set_travel(way_between(home, stop), min(trip.allowed_there, 90) + 1 + @some_minutes(0, 10))
  if @rng.below(2) == 0 { @change_travel(way_between(home, stop), longest: 90) }
}

fn Evening.draw_route(edit self) -> List<Run> {
  line = @one_of(["AB", "CBA", "BCD", "ABCD", "DCBA", "ABCDC", "BCDCBA"])
  @draw_runs(line, @railway.now + 1 + @some_minutes(15, 50))
}

fn Evening.draw_runs(edit self, line: Str, leaves_at: Int) -> List<Run> {
  var runs = List<Run>(), departs = leaves_at, has_stopped = true
  for at in 1..line.size {
    (from, to) = (line[at - 1..at], line[at..at + 1])
    (arrives, stops) = (departs + @some_minutes(5, 15), at == line.size - 1 or @rng.below(5) > 0)
    runs.push(Run {
      section: way_between(from, to),
      from,
      to,
      departs,
      arrives,
      starts_at_stop: has_stopped,
      ends_at_stop: stops,
    })

    departs = arrives + if stops { @some_minutes(5, 10) } else { 0 }
    has_stopped = stops
  }

  runs
}

fn timetable_of(runs: [Run]) -> Timetable {
  calls = List.filled_by(runs.size, at => Call {
    via: runs[at].section,
    station: runs[at].to,
    arrives_at: moment_at(runs[at].arrives),
    departs_at: if runs[at].ends_at_stop {
      runs.get(at + 1).map(next => moment_at(next.departs))
    } else {
      none
    },
  })

  Timetable { origin: runs[0].from, departs_at: moment_at(runs[0].departs), calls }
}

fn Evening.submit(edit self, runs: List<Run>) {
  train = @railway.trains.size
  reply = admin().post("/diversions", timetable_of(runs).as_new("T{train}"))

  @railway.trains.push(Train { runs })
  @expect_planned(reply, train)
}

// The plan has to be one of those that the model allows, and the model goes on from that one.
fn Evening.expect_planned(edit self, reply: Reply, train: Int) {
  (shown, outcomes) = (json.decode<Diversion>(reply.body), @railway.after_covering(train))
  allowed = outcomes.map(railway => diversion_in(railway, train))
  expect allowed.has(shown)

  before = replace(edit @railway, outcomes[allowed.find(shown) else 0])
  if before.trips.any(trip => trip.sets_off > before.now and not @railway.trips.has(trip)) {
    @seen.add(:leg_moved)
  }

  @note_moved_ends(before)
  if shown.legs.size > 1 { @seen.add(:relay) }
  for reason in [Event.already_booked, :not_enough_duty, :cannot_reach_in_time, :no_travel_time] {
    if reply.contains(reason.name) { @seen.add(reason) }
  }
}

fn Evening.note_moved_ends(edit self, before: Railway) {
  var moved = 0
  for was in before.trips.filter(
    trip => trip.sets_off <= before.now and not @railway.trips.has(trip)
  ) {
    trip = @railway.trips.first_where(
      trip => (trip.duty_id, trip.sets_off) == (was.duty_id, was.sets_off)
    ) else panic("a driver who has set off keeps their trip")
    @seen.add(
      if trip.end > was.furthest {
        :grew_beyond_furthest_stop
      } else if trip.end > was.end {
        :grew_back
      } else {
        :shrank
      }
    )
    if trip.end == trip.first { @seen.add(:shrank_to_nothing) }
    if was.end == was.first { @seen.add(:grew_from_nothing) }
    if trip.back_at < was.back_at { @seen.add(:back_sooner_by_new_end) }
    moved += 1
  }

  if moved > 1 { @seen.add(:several_ends_moved) }
}

fn Evening.pick_train(edit self, statuses: [Str]) -> Int? {
  numbers = List.filled_by(@railway.trains.size, train => train)
  @pick(numbers.filter(train => statuses.has(@railway.trains[train].status)).last_items(2))
}

// Puts a new driver on duty where the run begins, who knows its section and perhaps others.
fn Evening.call_out(edit self, run: Run, least: Int = 50) -> Text {
  driver = "RELIEF-{@hired}"
  @hired += 1
  hire(driver, [])
  for code in codes {
    if code == "TGV" or code == run.section or @rng.below(3) == 0 { @assess(driver, code) }
  }

  @add_duty(driver, run.from, least)
  driver
}

// A driver who still has a leg may first learn more of the way, so that a handover can move.
fn Evening.cover(edit self, train: Int) {
  if @railway.trains[train].status != "uncovered" { return }
  trips = @railway.trips.filter(trip => trip.train == train)
  if @pick(trips) is some(trip) and @rng.below(2) == 0 {
    for code in codes { @assess(@railway.duty_of(trip).driver, code) }
  }

  named = @railway.trains[train].runs.filter(run => run.is_named)
  if @pick(named) is some(run) and @rng.below(2) == 0 { _ = @call_out(run) }

  @expect_planned(act_on(train + 1, "cover"), train)
  is_under_way = trips.any(trip => trip.sets_off <= @railway.now)
  if is_under_way and @railway.trains[train].status == "covered" { @seen.add(:covered_on_the_way) }
}

fn Evening.cancel(edit self) {
  train = @pick_train(["uncovered", "covered"]) else return
  expect act_on(train + 1, "cancel").status() == 200
  @railway.cancel(train)
}

fn Evening.complete(edit self, train: Int) {
  Train { runs, status } = @railway.trains[train]
  (has_arrived, day) = (runs.all(run => run.arrives <= @railway.now), day_of(runs[0].arrives))
  is_allowed = status == "completed" or (status == "covered" and has_arrived)
  expect act_on(train + 1, "complete").status() == if is_allowed { 200 } else { 409 }

  if status == "covered" and has_arrived {
    @seen.add(
      if runs.any(run => day_of(run.arrives) > day) { :completed_overnight } else { :completed }
    )
    @railway.complete(train)
  }
}

fn Evening.take_step(edit self) {
  // A controller usually acts at once on a train that has lost a driver.
  if @released.pop() is some(train) and @rng.below(4) > 0 { return @cover(train) }

  match @rng.below(26) {
    0..=4 => @wait()
    5..=8 => if @railway.trains.size < 8 { @submit(@draw_route()) } else { @wait() }
    9..=12 => @cover(@pick_train(["uncovered"]) else return)
    13 | 14 => @withdraw()
    15 => @end_duty()
    16 => @add_duty(@one_of(drivers), @one_of(stations))
    17 | 18 => @change_travel(@one_of(ways))
    19 | 20 => @assess(@one_of(drivers), @one_of(codes))
    21 => @report_drive()
    22 => @cancel()
    23 | 24 => @change_way_back()
    else => @complete(@pick_train(["covered", "completed"]) else return)
  }
}

fn Evening.check(edit self, step: fn(edit Evening)) {
  before = copy @railway
  step(edit self)
  expect_agreement(@railway)
  expect_no_harm(before, @railway)
  @expect_nobody_needed_while_out()
}

// Nobody has to set off, on any duty, before the recorded times let them be back from an overrun
// one, unless it was ended.
fn Evening.expect_nobody_needed_while_out(edit self) {
  railway = copy @railway
  for duty in railway.duties.filter(duty => @overrun.has(duty.id)) {
    last = railway.trips
        .filter(trip => trip.duty_id == duty.id and trip.sets_off <= railway.now)
        .max_by(trip => trip.sets_off)
      else panic("only a trip that has begun overruns")
    back = railway.starts_back(last) + (railway.way_back(last) else 0)
    if duty.was_ended or back <= max(railway.now, last.back_at) {
      @overrun.retain(id => id != duty.id)
      continue
    }

    expect railway.trips.all(
      trip => railway.duty_of(trip).driver != duty.driver or not railway.now < trip.sets_off < back
    )
  }
}

// Returns what happened.
fn with_evening(seed: u64, scene: fn(edit Evening)) -> Set<Event> {
  var evening = Evening { railway: Railway { now: 9 * 60 + 30 }, rng: random.new(seed) }
  with_railway(() => {
    scenarios.start(["TIME_ZONE=Pacific/Auckland"])
    evening.wait()
    scene(edit evening)

    // By the next morning every train has arrived.
    move_clock(12h)
    evening.railway.now += 12 * 60
    for train in 0..evening.railway.trains.size { evening.complete(train) }
    expect_agreement(evening.railway)
  })

  evening.seen
}

fn run_evening(seed: u64) -> Set<Event> {
  with_evening(seed, evening => {
    for way in ways { evening.change_travel(way) }
    for driver in drivers {
      hire(driver, [])
      evening.add_duty(driver, evening.one_of(stations))
      for code in codes {
        if code == "TGV" or evening.rng.below(5) < 3 { evening.assess(driver, code) }
      }
    }

    for _ in 0..55 { evening.check(same => same.take_step()) }
  })
}

test "the server agrees with the model on 40 evenings, which show every kind of event" {
  set_time_limit(10m)
  expect_every_event(:ordinary, 40, run_evening)
}

test "the server agrees with the model on any evening" (seed: u64) {
  set_time_limit(2m)
  _ = run_evening(seed)
}

// ## One long journey, whose drivers set off early

// Takes part of a leg from one of the first train's drivers, who may be given it back.
fn Evening.upset_first_train(edit self) {
  trips = @railway.trips.filter(trip => trip.train == 0 and trip.first < trip.end)
  trip = @pick(trips.filter(trip => @railway.last_run_of(trip).arrives > @railway.now)) else return
  (duty, runs) = (@railway.duty_of(trip), @railway.runs_of(trip))
  if @rng.below(3) == 0 {
    reply = admin().post("/duties/{duty.id}/end", "")
    return @expect_released(reply, @railway.end_duty(duty.id), :released_by_ended_duty)
  }

  code = runs[@rng.below(runs.size)].section
  if not @railway.last_used.has((duty.driver, code)) { return }
  reply = admin().delete("/drivers/{duty.driver}/knowledge/{path_of(code)}")
  @expect_released(reply, @railway.withdraw(duty.driver, code), :released_by_withdrawal)
  if @rng.below(2) == 0 { @assess(duty.driver, code) }
}

// Puts a new driver on duty at a stop before the first train's gap, who knows all the way but can't
// get to the gap's own station.
fn Evening.call_out_earlier(edit self) {
  runs = copy @railway.trains[0].runs
  (gap, _) = @railway.gaps_in(0).first() else return
  boards = @pick(runs[..gap].filter(run => run.starts_at_stop and run.departs > @railway.now + 5))
    else return
  way = way_between(boards.from, runs[gap].from)
  if not @railway.travel.has(way) or boards.from == runs[gap].from { return }

  // That would turn back anyone who is on the way, and leave fewer legs to move.
  if @railway.trips.any(trip => {
    stop = @railway.trains[trip.train].runs[trip.first].from
    trip.sets_off <= @railway.now
      and @railway.is_on_the_way(trip)
      and way_between(@railway.duty_of(trip).station, stop) == way
  }) {
    return
  }

  @set_travel(way, none)
  driver = @call_out(boards, least: 150)
  for code in codes { @assess(driver, code) }
}

fn Evening.press_on(edit self, tries: Int) {
  for _ in 0..tries {
    if @railway.trains[0].status == "uncovered" { @check(same => same.cover(0)) }
  }
}

fn run_journey(seed: u64) -> Set<Event> {
  with_evening(seed, evening => {
    for way in ways { evening.set_travel(way, evening.some_minutes(20, 60)) }
    for at, driver in drivers[..4] {
      hire(driver, [])
      evening.add_duty(driver, evening.one_of(stations), least: 200)
      for code in codes {
        if code != codes[at % 3] { evening.assess(driver, code) }
      }
    }

    leaves_at = evening.railway.now + 70
    evening.submit(evening.draw_runs(evening.one_of(["ABCD", "ABCDC", "DCBABC"]), leaves_at))
    evening.press_on(3)
    for round in 0..7 {
      evening.check(same => same.wait_until(leaves_at - 15 + 8 * round))
      evening.check(same => same.upset_first_train())
      evening.check(same => match same.rng.below(8) {
        0..=3 => same.call_out_earlier()
        4 | 5 => if same.railway.trips.any(trip => same.railway.is_out(trip)) {
          same.change_way_back()
        }
        6 => same.submit(same.draw_route())
        else => same.upset_first_train()
      })

      evening.press_on(3)
    }
  })
}

test "the server agrees with the model on 80 journeys, whose legs' ends move in every way" {
  set_time_limit(10m)
  expect_every_event(:journey, 80, run_journey)
}

test "the server agrees with the model on any journey" (seed: u64) {
  set_time_limit(2m)
  _ = run_journey(seed)
}

// ## An evening of late trains

// Moves the train's times from one of them on, and sometimes only a few. They may then be out of
// order, or in the past.
fn Evening.draw_times(edit self, train: Int) -> List<Run> {
  var runs = copy @railway.trains[train].runs
  next = runs.find_where(run => run.arrives > @railway.now) else runs.size
  from = if @rng.below(4) == 0 {
    @rng.below(2 * runs.size)
  } else {
    max(0, 2 * next - 1 + @rng.below(3))
  }

  until = if @rng.below(4) == 0 { from + 1 + @rng.below(3) } else { 2 * runs.size }
  minutes = if @rng.below(3) == 0 {
    -@some_minutes(0, 10)
  } else {
    @some_minutes(0, 15 + 45 * @rng.below(2))
  }

  for at in 0..runs.size {
    if from <= 2 * at < until { runs[at].departs += minutes }
    if from <= 2 * at + 1 < until { runs[at].arrives += minutes }
    if not runs[at].starts_at_stop { runs[at].departs = runs[at - 1].arrives }
  }

  runs
}

fn Evening.retime(edit self, train: Int) { @retime_to(train, @draw_times(train)) }

// Returns the train's runs, with `minutes` added to each time that's still to come.
fn Evening.put_off(self, train: Int, minutes: Int) -> List<Run> {
  now = @railway.now
  @railway.trains[train].runs.map(run => Run {
    ..run,
    departs: run.departs + if run.departs > now { minutes } else { 0 },
    arrives: run.arrives + if run.arrives > now { minutes } else { 0 },
  })
}

fn Evening.retime_to(edit self, train: Int, runs: List<Run>) {
  (before, stored) = (copy @railway, stored_plans())
  reply = admin().put("/diversions/{train + 1}/times", timetable_of(runs).as_new_times())
  (trains, overrun) = @railway.retime(train, runs) catch Refused { status } {
    expect reply.status() == status and stored_plans() == stored
    @seen.add(Event.from_name(reply.text_at("code")) else panic("no other refusal is drawn"))
    return
  }

  @expect_released(reply, trains, :released_by_retime)
  expect reply.json_at("overrun_duties") == json.encode(overrun)
  @overrun += overrun
  expect json.decode<Diversion>(reply.body) == diversion_in(@railway, train)
  if runs == before.trains[train].runs { expect stored_plans() == stored }

  if not overrun.is_empty() { @seen.add(:overrun_by_retime) }
  if trains.any(other => other != train) { @seen.add(:another_train_gave_way) }
  for was in before.trips.filter(trip => trip.train == train and not @railway.trips.has(trip)) {
    @seen.add(outcome_of(was, before, @railway))
  }
}

fn outcome_of(was: Trip, before: Railway, after: Railway) -> Event {
  same = after.trips.filter(
    trip => (trip.duty_id, trip.train, trip.first) == (was.duty_id, was.train, was.first)
  )
  if was.sets_off > before.now {
    return if same.any(trip => trip.sets_off > before.now) {
      :booked_afresh
    } else {
      :not_booked_afresh
    }
  }

  trip = same.first_where(trip => trip.sets_off == was.sets_off) else panic("they keep their trip")
  if trip.furthest == trip.first {
    departs = after.trains[trip.train].runs[trip.first].departs
    if trip.sets_off + trip.minutes_there + 5 > departs {
      :too_late_to_board
    } else {
      :turned_back_by_retime
    }
  } else if trip.furthest < was.furthest {
    if after.last_run_of(trip).arrives < after.now { :got_off_at_once } else { :got_off_early }
  } else if trip.end < was.end {
    :rode_on
  } else if before.last_run_of(was).arrives <= before.now {
    :put_back_on_train
  } else if trip.back_at < was.back_at {
    :back_sooner_by_retime
  } else {
    :stayed_on
  }
}

fn run_late_evening(seed: u64) -> Set<Event> {
  with_evening(seed, evening => {
    for way in ways { evening.set_travel(way, evening.some_minutes(5, 30)) }
    for driver in drivers {
      hire(driver, [])
      evening.add_duty(driver, evening.one_of(stations), least: 80)
      for code in codes {
        if code == "TGV" or evening.rng.below(5) < 4 { evening.assess(driver, code) }
      }
    }

    for _ in 0..2 { evening.submit(evening.draw_route()) }
    for _ in 0..50 {
      evening.check(same => match same.rng.below(10) {
        0..=3 => {
          trip = same.pick(same.railway.trips.filter(trip => trip.back_at + 30 > same.railway.now))
          same.retime(trip?.train else same.rng.below(same.railway.trains.size))
        }
        4 | 5 => same.wait()
        else => same.take_step()
      })
    }
  })
}

test "the server agrees with the model on 60 late evenings, whose retimes do all that they can" {
  set_time_limit(10m)
  expect_every_event(:late, 60, run_late_evening)
}

test "the server agrees with the model on any late evening" (seed: u64) {
  set_time_limit(2m)
  _ = run_late_evening(seed)
}

// ## An evening on which sections' periods change

data Standing { code: Text, current_until: Text, is_current: Bool }
data Standings is Json { items: List<Standing> }

// The model books by these same days.
fn expect_same_last_days(railway: Railway) {
  for driver in drivers {
    for shown in json.decode<Standings>(admin().get("/drivers/{driver}/knowledge").body).items {
      expect railway.current_until(driver, shown.code).map(date_on) == shown.current_until
      expect railway.knows(driver, shown.code, day_of(railway.now)) == shown.is_current
    }
  }
}

// Most knowledge is 30 to 32 days old, so it often lapses at once, or at midnight.
fn Evening.change_period(edit self) {
  (section, days, before) =
    (@one_of(codes[..3]), [30, 31, 32, 33, 730][@rng.below(5)], copy @railway)
  trains = @railway.set_period(section, days)
  @expect_released(set_period(section, days), trains, :released_by_period)

  today = day_of(before.now)
  for (driver, code), used in before.last_used {
    if before.knows(driver, code, today) { continue }
    expect not @railway.knows(driver, code, today)
    if code == section and today <= used + days { @seen.add(:stayed_lapsed) }
  }

  if trains.size > 1 { @seen.add(:several_released_by_period) }
  for trip in before.trips.filter(trip => not @railway.trips.has(trip)) {
    @seen.add(
      if trip.sets_off > before.now { :leg_lost_by_period } else { :leg_cut_short_by_period }
    )
    if @railway.knows(before.duty_of(trip).driver, section, today) {
      @seen.add(:lost_after_midnight)
    }
  }
}

fn run_lapsing_evening(seed: u64) -> Set<Event> {
  with_evening(seed, evening => {
    for way in ways { evening.set_travel(way, evening.some_minutes(5, 20)) }
    for driver in drivers {
      hire(driver, [])
      evening.add_duty(driver, evening.one_of(stations), least: 120)
      for code in codes {
        day = -30 - evening.rng.below(3)
        expect teach(driver, path_of(code), date_on(day)).status() == 204
        evening.railway.assess(driver, code, day)
      }
    }

    for _ in 0..3 { evening.submit(evening.draw_route()) }
    for _ in 0..40 {
      evening.check(same => match same.rng.below(10) {
        0..=2 => same.change_period()
        3 => same.retime(same.rng.below(same.railway.trains.size))
        4 | 5 => same.wait()
        else => same.take_step()
      })

      expect_same_last_days(evening.railway)
    }
  })
}

test "the server agrees with the model on 30 evenings whose new periods do all that they can" {
  set_time_limit(10m)
  expect_every_event(:lapsing, 30, run_lapsing_evening)
}

test "the server agrees with the model on any evening of new periods" (seed: u64) {
  set_time_limit(2m)
  _ = run_lapsing_evening(seed)
}

// ## An evening with no time to spare

// Puts a train that's under way off by hours, at once puts it back, and covers it again.
fn Evening.mistype_times(edit self) {
  trip = @pick(@railway.trips.filter(trip => @railway.is_out(trip))) else return @wait()
  for minutes in [600, -600] { @retime_to(trip.train, @put_off(trip.train, minutes)) }

  before = copy @railway
  @cover(trip.train)
  for at, run in before.trains[trip.train].runs {
    if run.departs <= before.now
        and @railway.has_driver(trip.train, at) != before.has_driver(trip.train, at) {
      @seen.add(:given_back_between_stops)
    }
  }
}

fn run_tight_evening(seed: u64) -> Set<Event> {
  with_evening(seed, evening => {
    for way in ways { evening.set_travel(way, evening.some_minutes(5, 20)) }
    for driver in drivers { hire(driver, []) }
    for driver in drivers[..3] {
      for code in codes { evening.assess(driver, code) }
      for length in [evening.some_minutes(70, 100), evening.some_minutes(50, 90), 300] {
        evening.add_next_duty(driver, evening.one_of(stations), length, 200)
      }
    }

    for later in [30, 35, 110, 130, 190] {
      line = evening.one_of(["AB", "DC", "CBA", "BCD"])
      evening.submit(evening.draw_runs(line, evening.railway.now + later))
    }

    for _ in 0..40 {
      before = copy evening.railway
      evening.check(same => match same.rng.below(11) {
        0..=1 => {
          trip = same.pick(same.railway.trips.filter(trip => same.railway.is_out(trip)))
          same.retime(trip?.train else same.rng.below(same.railway.trains.size))
        }
        2..=3 => same.change_way_back()
        4 => same.wait()
        5 | 6 => same.change_way_there()
        7 => same.mistype_times()
        else => same.take_step()
      })

      evening.note_mishaps(before)
    }
  })
}

fn Evening.note_mishaps(edit self, before: Railway) {
  after = copy @railway
  for was in before.trips.filter(trip => trip.sets_off <= after.now) {
    trip = after.trips.first_where(
      trip => (trip.duty_id, trip.sets_off) == (was.duty_id, was.sets_off)
    ) else continue
    if trip.allowed_there > was.allowed_there {
      @seen.add(
        if trip.furthest > trip.first {
          :still_in_time
        } else if was.furthest > was.first {
          :turned_back_by_longer_way
        } else {
          :turned_back_later_still
        }
      )
    }
  }

  for duty in after.duties.filter(duty => @overrun.has(duty.id)) {
    if duty.ends <= after.now { @seen.add(:out_after_duty_hours) }
    if before.trips.any(trip => {
      later = before.duty_of(trip)
      later.driver == duty.driver and later.starts >= duty.ends and not after.trips.has(trip)
    }) {
      @seen.add(:later_duty_lost_a_leg)
    }
  }
}

test "the server agrees with the model on 40 tight evenings, which show every kind of mishap" {
  set_time_limit(10m)
  expect_every_event(:tight, 40, run_tight_evening)
}

test "the server agrees with the model on any tight evening" (seed: u64) {
  set_time_limit(2m)
  _ = run_tight_evening(seed)
}
