// An evening on which several trains compete for a few drivers, while the clock runs past midnight
// and the facts change. After each step the server has to agree with model.tests. These are the
// steps that evenings share. Each `Kind` has a file that says how it begins, and which steps it
// favors.
import json
import random { Rng }
import server/scenarios { Reply, move_clock }
import ./checks { Diversion, date_on, diversion_in, expect_agreement, expect_no_harm, moment_at }
import ./events { Event, moves_of_ends, outcome_of }
import ./model { Duty, Railway, Refused, Run, Train, Trip, day_of, way_between }
import ../scenes { act_on, admin, hire, set_travel, stored_plans, teach, with_railway }
import ../timetable_scenes { Call, Timetable }

pub const drivers: List<Text> = ["ANN", "BO", "CY", "DI", "ED"]
pub const codes: List<Text> = ["AB", "BC", "CD", "TGV"]
pub const stations: List<Text> = ["A", "B", "C", "D"]
pub const ways: List<Text> = ["AB", "AC", "AD", "BC", "BD", "CD"]

pub fn path_of(code: Str) -> Text {
  if code == "TGV" { "train_type/TGV" } else { "section/{code}" }
}

// Each step is taken on the server and in the model, and adds what came of it to `seen`.
pub data Evening {
  railway: Railway,
  rng: Rng,
  seen: Set<Event> = Set(),
  hired: Int = 0,
  released: List<Int> = [],
  overrun: List<Int> = [],  // the duties that a reply has listed, while their drivers are out
}

pub fn Evening.pick<T: Copy>(edit self, items: [T]) -> T? { @rng.choice(items) }

pub fn Evening.one_of(edit self, names: [Text]) -> Text { names[@rng.below(names.size)] }

// Most times are a multiple of 5 minutes or one off, so that they often meet a limit exactly.
pub fn Evening.some_minutes(edit self, least: Int, most: Int) -> Int {
  5 * @rng.between(least / 5, most / 5) + Int(@rng.below(4) == 0)
}

pub fn Evening.expect_released(edit self, reply: Reply, trains: List<Int>, cause: Event) {
  expect reply.json_at("uncovered_diversions") == json.encode(trains.map(train => train + 1))
  if trains.size > 0 { @seen.add(cause) }
  if trains.size > 1 { @seen.add(:several_trains_released) }
  @released = trains
}

// Goes on to the minute before something is due, or to that minute.
pub fn Evening.wait(edit self) {
  due = @railway.trips.flat_map(
    trip => @railway.runs_of(trip).map(run => run.arrives) + [trip.sets_off, trip.back_at]
  )

  (now, skipped) = (@railway.now, @rng.below(3))
  next = due.filter(minute => minute > now).sorted().get(skipped) else now + 10
  @wait_until(max(now + 1, next - @rng.below(2)))
}

pub fn Evening.wait_until(edit self, minute: Int) {
  @railway.wait_until(minute)
  move_clock(moment_at(@railway.now) + 1s - Clock.now())
}

// ## Drivers

pub fn Evening.assess(edit self, driver: Text, code: Text) {
  // Some of it is on its last day, and lapses at midnight.
  day = if @rng.below(8) == 0 { -@railway.lapse_days(code) } else { -30 }
  expect teach(driver, path_of(code), date_on(day)).status() == 204
  @railway.assess(driver, code, day)
}

// Picks one of the latest trips, which are likely to be under way or still to come.
fn Evening.pick_trip(edit self) -> Trip? { @pick(copy @railway.trips.last_items(3)) }

fn Evening.withdraw(edit self) {
  trip = @pick_trip() else return
  (driver, code) = (@railway.duty_of(trip).driver, @one_of(codes))
  if @railway.last_used.has((driver, code)) { @withdraw_from(driver, code) }
}

pub fn Evening.withdraw_from(edit self, driver: Text, code: Text) {
  reply = admin().delete("/drivers/{driver}/knowledge/{path_of(code)}")
  @expect_released(reply, @railway.withdraw(driver, code), :released_by_withdrawal)
}

fn Evening.report_drive(edit self) {
  (driver, section, day) = (@one_of(drivers), @one_of(codes[..3]), day_of(@railway.now))
  drive = json.object().put("day", date_on(day)).put("train_type", "TGV").put("sections", [section])
  is_current = @railway.knows(driver, section, day) and @railway.knows(driver, "TGV", day)
  expect admin().post("/drivers/{driver}/uses", drive.finish()).status()
    == if is_current { 204 } else { 409 }

  if is_current {
    for code in [section, "TGV"] { @railway.assess(driver, code, day) }
  }
}

pub fn Evening.add_duty(edit self, driver: Text, station: Text, least: Int = 50) {
  (length, minutes) = (@some_minutes(least + 40, 360), @some_minutes(least, 250))
  @add_next_duty(driver, station, length, minutes)
}

pub fn Evening.add_next_duty(edit self, driver: Text, station: Text, length: Int, minutes: Int) {
  last_end = @railway.duties.filter(duty => duty.driver == driver).map(duty => duty.ends).max()
  starts = max(last_end else 0, @railway.now)
  ends = starts + length

  body = json.object().put("driver", driver).put("station", station).put("minutes", minutes)
  id = admin()
    .post(
      "/duties",
      body.put("starts_at", moment_at(starts)).put("ends_at", moment_at(ends)).finish(),
    )
    .int_at("id")
  @railway.duties.push(Duty { id, driver, station, starts, ends, minutes })
}

fn Evening.end_duty(edit self) {
  duty = @railway.duty_of(@pick_trip() else return)
  @stand_down(duty.id)
  @add_duty(duty.driver, @one_of(stations))
}

pub fn Evening.stand_down(edit self, duty_id: Int) {
  reply = admin().post("/duties/{duty_id}/end", "")
  @expect_released(reply, @railway.end_duty(duty_id), :released_by_ended_duty)
}

// ## Travel times

pub fn Evening.change_travel(edit self, way: Text, longest: Int = 20) {
  minutes = @some_minutes(0, longest)
  @set_travel(way, if @railway.travel.has(way) and @rng.below(5) == 0 { none } else { minutes })
}

pub fn Evening.set_travel(edit self, way: Text, minutes: Int?) {
  (from, to) = if @rng.below(2) == 0 { (way[..1], way[1..]) } else { (way[1..], way[..1]) }
  reply = if minutes is some(count) {
    set_travel(from, to, count)
  } else {
    admin().delete("/travel-times/{from}/{to}")
  }

  before = copy @railway
  (trains, overrun) = @railway.set_travel(way, minutes)
  @expect_released(reply, trains, :released_by_travel_time)
  expect reply.json_at("overrun_duties") == json.encode(overrun)
  @overrun += overrun

  if not overrun.is_empty() { @seen.add(:overrun_by_travel_time) }
  if before.trips.any(trip => before.is_out(trip) and not @railway.trips.has(trip)) {
    @seen.add(:longer_way_back)
  }
}

// Changes the way back of a driver who has set off, and may then change it again.
pub fn Evening.change_way_back(edit self) {
  trip = @pick(@railway.trips.filter(trip => @railway.is_out(trip))) else return @wait()
  (home, furthest) = (@railway.duty_of(trip).station, @railway.furthest_station(trip))
  if home == furthest { return }
  @change_travel(way_between(home, furthest), longest: 90)
  if @rng.below(2) == 0 { @change_travel(way_between(home, furthest)) }
}

// Changes the way there of a driver who is on it or is next to be, and may then change it again.
// Their train may first be put off, so that they have time to spare.
pub fn Evening.change_way_there(edit self) {
  is_any = @rng.below(4) == 0  // even one who has turned back
  ahead = @railway.trips.filter(
    trip => (trip.furthest > trip.first or is_any)
      and max(trip.sets_off, @railway.now) < trip.sets_off + trip.allowed_there
  )
  trip = copy ahead.min_by(trip => trip.sets_off) else return @wait()
  if trip.sets_off > @railway.now { @wait_until(trip.sets_off) }
  if @rng.below(4) > 0 { @retime_to(trip.train, @put_off(trip.train, 10)) }

  (home, stop) = (@railway.duty_of(trip).station, @railway.trains[trip.train].runs[trip.first].from)
  @set_travel(way_between(home, stop), min(trip.allowed_there, 90) + 1 + @some_minutes(0, 10))
  if @rng.below(2) == 0 { @change_travel(way_between(home, stop), longest: 90) }
}

// ## Trains

pub fn Evening.draw_route(edit self) -> List<Run> {
  line = @one_of(["AB", "CBA", "BCD", "ABCD", "DCBA", "ABCDC", "BCDCBA"])
  @draw_runs(line, @railway.now + 1 + @some_minutes(15, 50))
}

pub fn Evening.draw_runs(edit self, line: Str, leaves_at: Int) -> List<Run> {
  var runs = List<Run>(), departs = leaves_at, has_stopped = true
  for at in 1..line.size {
    (from, to) = (line[at - 1..at], line[at..at + 1])
    (arrives, stops) = (departs + @some_minutes(5, 15), at == line.size - 1 or @rng.below(5) > 0)
    runs.push(Run {
      section: way_between(from, to),
      from,
      to,
      departs,
      arrives,
      starts_at_stop: has_stopped,
      ends_at_stop: stops,
    })

    departs = arrives + if stops { @some_minutes(5, 10) } else { 0 }
    has_stopped = stops
  }

  runs
}

fn timetable_of(runs: [Run]) -> Timetable {
  calls = List.filled_by(runs.size, at => Call {
    via: runs[at].section,
    station: runs[at].to,
    arrives_at: moment_at(runs[at].arrives),
    departs_at: if runs[at].ends_at_stop {
      runs.get(at + 1).map(next => moment_at(next.departs))
    } else {
      none
    },
  })

  Timetable { origin: runs[0].from, departs_at: moment_at(runs[0].departs), calls }
}

pub fn Evening.submit(edit self, runs: List<Run>) {
  train = @railway.trains.size
  reply = admin().post("/diversions", timetable_of(runs).as_new("T{train}"))

  @railway.trains.push(Train { runs })
  @expect_planned(reply, train)
}

// The plan has to be one of those that the model allows, and the model goes on from that one.
fn Evening.expect_planned(edit self, reply: Reply, train: Int) {
  (shown, outcomes) = (json.decode<Diversion>(reply.body), @railway.after_covering(train))
  allowed = outcomes.map(railway => diversion_in(railway, train))
  expect allowed.has(shown)

  before = replace(edit @railway, outcomes[allowed.find(shown) else 0])
  if before.trips.any(trip => trip.sets_off > before.now and not @railway.trips.has(trip)) {
    @seen.add(:leg_moved)
  }

  @seen.extend(moves_of_ends(before, @railway))
  if shown.legs.size > 1 { @seen.add(:relay) }
  for reason in [Event.already_booked, :not_enough_duty, :cannot_reach_in_time, :no_travel_time] {
    if reply.contains(reason.name) { @seen.add(reason) }
  }
}

fn Evening.pick_train(edit self, statuses: [Str]) -> Int? {
  numbers = List.filled_by(@railway.trains.size, train => train)
  @pick(numbers.filter(train => statuses.has(@railway.trains[train].status)).last_items(2))
}

// Puts a new driver on duty where the run begins, who knows its section and perhaps others.
pub fn Evening.call_out(edit self, run: Run, least: Int = 50) -> Text {
  driver = "RELIEF-{@hired}"
  @hired += 1
  hire(driver, [])
  for code in codes {
    if code == "TGV" or code == run.section or @rng.below(3) == 0 { @assess(driver, code) }
  }

  @add_duty(driver, run.from, least)
  driver
}

// A driver who still has a leg may first learn more of the way, so that a handover can move.
pub fn Evening.cover(edit self, train: Int) {
  if @railway.trains[train].status != "uncovered" { return }
  trips = @railway.trips.filter(trip => trip.train == train)
  if @pick(trips) is some(trip) and @rng.below(2) == 0 {
    for code in codes { @assess(@railway.duty_of(trip).driver, code) }
  }

  named = @railway.trains[train].runs.filter(run => run.is_named)
  if @pick(named) is some(run) and @rng.below(2) == 0 { _ = @call_out(run) }

  @expect_planned(act_on(train + 1, "cover"), train)
  is_under_way = trips.any(trip => trip.sets_off <= @railway.now)
  if is_under_way and @railway.trains[train].status == "covered" { @seen.add(:covered_on_the_way) }
}

fn Evening.cancel(edit self) {
  train = @pick_train(["uncovered", "covered"]) else return
  expect act_on(train + 1, "cancel").status() == 200
  @railway.cancel(train)
}

fn Evening.complete(edit self, train: Int) {
  Train { runs, status } = @railway.trains[train]
  (has_arrived, day) = (runs.all(run => run.arrives <= @railway.now), day_of(runs[0].arrives))
  is_allowed = status == "completed" or (status == "covered" and has_arrived)
  expect act_on(train + 1, "complete").status() == if is_allowed { 200 } else { 409 }

  if status == "covered" and has_arrived {
    @seen.add(
      if runs.any(run => day_of(run.arrives) > day) { :completed_overnight } else { :completed }
    )
    @railway.complete(train)
  }
}

// ## Retiming

// Moves the train's times from one of them on, and sometimes only a few. They may then be out of
// order, or in the past.
fn Evening.draw_times(edit self, train: Int) -> List<Run> {
  var runs = copy @railway.trains[train].runs
  next = runs.find_where(run => run.arrives > @railway.now) else runs.size
  from = if @rng.below(4) == 0 {
    @rng.below(2 * runs.size)
  } else {
    max(0, 2 * next - 1 + @rng.below(3))
  }

  until = if @rng.below(4) == 0 { from + 1 + @rng.below(3) } else { 2 * runs.size }
  minutes = if @rng.below(3) == 0 {
    -@some_minutes(0, 10)
  } else {
    @some_minutes(0, 15 + 45 * @rng.below(2))
  }

  for at in 0..runs.size {
    if from <= 2 * at < until { runs[at].departs += minutes }
    if from <= 2 * at + 1 < until { runs[at].arrives += minutes }
    if not runs[at].starts_at_stop { runs[at].departs = runs[at - 1].arrives }
  }

  runs
}

pub fn Evening.retime(edit self, train: Int) { @retime_to(train, @draw_times(train)) }

// Returns the train's runs, with `minutes` added to each time that's still to come.
pub fn Evening.put_off(self, train: Int, minutes: Int) -> List<Run> {
  now = @railway.now
  @railway.trains[train].runs.map(run => Run {
    ..run,
    departs: run.departs + if run.departs > now { minutes } else { 0 },
    arrives: run.arrives + if run.arrives > now { minutes } else { 0 },
  })
}

pub fn Evening.retime_to(edit self, train: Int, runs: List<Run>) {
  (before, stored) = (copy @railway, stored_plans())
  reply = admin().put("/diversions/{train + 1}/times", timetable_of(runs).as_new_times())
  (trains, overrun) = @railway.retime(train, runs) catch Refused { status } {
    expect reply.status() == status and stored_plans() == stored
    @seen.add(Event.from_name(reply.text_at("code")) else panic("no other refusal is drawn"))
    return
  }

  @expect_released(reply, trains, :released_by_retime)
  expect reply.json_at("overrun_duties") == json.encode(overrun)
  @overrun += overrun
  expect json.decode<Diversion>(reply.body) == diversion_in(@railway, train)
  if runs == before.trains[train].runs { expect stored_plans() == stored }

  if not overrun.is_empty() { @seen.add(:overrun_by_retime) }
  if trains.any(other => other != train) { @seen.add(:another_train_gave_way) }
  for was in before.trips.filter(trip => trip.train == train and not @railway.trips.has(trip)) {
    @seen.add(outcome_of(was, before, @railway))
  }
}

// ## A whole evening

pub fn Evening.take_step(edit self) {
  // A controller usually acts at once on a train that has lost a driver.
  if @released.pop() is some(train) and @rng.below(4) > 0 { return @cover(train) }

  match @rng.below(26) {
    0..=4 => @wait()
    5..=8 => if @railway.trains.size < 8 { @submit(@draw_route()) } else { @wait() }
    9..=12 => @cover(@pick_train(["uncovered"]) else return)
    13 | 14 => @withdraw()
    15 => @end_duty()
    16 => @add_duty(@one_of(drivers), @one_of(stations))
    17 | 18 => @change_travel(@one_of(ways))
    19 | 20 => @assess(@one_of(drivers), @one_of(codes))
    21 => @report_drive()
    22 => @cancel()
    23 | 24 => @change_way_back()
    else => @complete(@pick_train(["covered", "completed"]) else return)
  }
}

pub fn Evening.check(edit self, step: fn(edit Evening)) {
  before = copy @railway
  step(edit self)
  expect_agreement(@railway)
  expect_no_harm(before, @railway)
  @expect_nobody_needed_while_out()
}

// Nobody has to set off, on any duty, before the recorded times let them be back from an overrun
// one, unless it was ended.
fn Evening.expect_nobody_needed_while_out(edit self) {
  railway = copy @railway
  for duty in railway.duties.filter(duty => @overrun.has(duty.id)) {
    last = railway.trips
        .filter(trip => trip.duty_id == duty.id and trip.sets_off <= railway.now)
        .max_by(trip => trip.sets_off)
      else panic("only a trip that has begun overruns")
    back = railway.starts_back(last) + (railway.way_back(last) else 0)
    if duty.was_ended or back <= max(railway.now, last.back_at) {
      @overrun.retain(id => id != duty.id)
      continue
    }

    expect railway.trips.all(
      trip => railway.duty_of(trip).driver != duty.driver or not railway.now < trip.sets_off < back
    )
  }
}

// Returns what happened.
pub fn with_evening(seed: u64, scene: fn(edit Evening)) -> Set<Event> {
  var evening = Evening { railway: Railway { now: 9 * 60 + 30 }, rng: random.new(seed) }
  with_railway(() => {
    scenarios.start(["TIME_ZONE=Pacific/Auckland"])
    evening.wait()
    scene(edit evening)

    // By the next morning every train has arrived.
    move_clock(12h)
    evening.railway.now += 12 * 60
    for train in 0..evening.railway.trains.size { evening.complete(train) }
    expect_agreement(evening.railway)
  })

  evening.seen
}
