// A plain model of the whole service, for the drawn evenings. It's written from SPEC.md, NOTES.md
// and README.md, tries every relay, and calls none of the server's code.
//
// A time is a count of minutes from the start of 2027-03-01 in UTC. The clock is just after `now`.

pub data Run {
  section: Text,
  from: Text,
  to: Text,
  departs: Int,
  arrives: Int,
  starts_at_stop: Bool,
  ends_at_stop: Bool,
  is_named: Bool = false,  // in the diversion's `uncovered`
}

pub data Train { runs: List<Run>, status: Text = "uncovered" }

pub data Duty {
  id: Int,
  driver: Text,
  station: Text,
  starts: Int,
  ends: Int,
  minutes: Int,
  was_ended: Bool = false,
}

// The driver has `runs[first..end]` of the train, which may have been cut down to nothing. They
// stay with it for `runs[first..furthest]`, which is nothing if they've turned back.
pub data Trip {
  duty_id: Int,
  train: Int,
  first: Int,
  end: Int,
  furthest: Int,
  sets_off: Int,
  back_at: Int,
  allowed_there: Int,
  minutes_there: Int,        // as of when the way was last looked at
  not_back_before: Int = 0,  // They don't start back before this.
  train_left_at: Int = 0,    // If they've turned back, when the train was then due to leave.
  out_until: Int = 0,        // If it's overrun, the latest that they've been expected back.
}

pub data Railway {
  now: Int,
  last_used: Map<(Text, Text), Int> = Map(),  // the day, by driver and code
  periods: Map<Text, Int> = Map(),            // of the sections that have been given one
  // the last day of what had lapsed when that was done
  lapsed_after: Map<(Text, Text), Int> = Map(),
  travel: Map<Text, Int> = Map(),  // by `way_between`
  duties: List<Duty> = [],
  trains: List<Train> = [],
  trips: List<Trip> = [],
  // the duty and start of the trip that a train had, by the train and the time when it left a stop
  left_with: Map<(Int, Int), (Int, Int)> = Map(),
}

pub fn Railway.wait_until(edit self, minute: Int) {
  for trip in copy @trips {
    for run in @runs_of(trip).filter(run => run.starts_at_stop and @now < run.departs <= minute) {
      @left_with[(trip.train, run.departs)] = (trip.duty_id, trip.sets_off)
    }
  }

  @now = minute
}

// Day 0 is March 1. The railway is in Auckland, where that ends at 11:00 in UTC.
pub fn day_of(minute: Int) -> Int { (minute + 13 * 60) / 1440 }

pub fn Railway.lapse_days(self, code: Str) -> Int {
  if code == "TGV" { 365 } else { @periods.get(code) else 180 }
}

pub fn way_between(one: Str, other: Str) -> Text {
  if one < other { one + other } else { other + one }
}

pub fn Trip.minutes(self) -> Int { @back_at - @sets_off }

pub fn Railway.duty_of(self, trip: Trip) -> Duty {
  @duties.first_where(duty => duty.id == trip.duty_id) else panic("a trip has a duty")
}

pub fn Railway.runs_of(self, trip: Trip) -> List<Run> {
  copy @trains[trip.train].runs[trip.first..trip.end]
}

pub fn Railway.duty_on(self, train: Int, at: Int) -> Int? {
  @trips.first_where(trip => trip.train == train and trip.first <= at < trip.end)?.duty_id
}

pub fn Railway.has_driver(self, train: Int, at: Int) -> Bool { @duty_on(train, at) is not none }

pub fn Railway.minutes_left(self, duty: Duty) -> Int {
  duty.minutes - @trips.filter(trip => trip.duty_id == duty.id).sum(trip => trip.minutes())
}

pub fn Railway.current_until(self, driver: Text, code: Text) -> Int? {
  last_day = (try @last_used.get((driver, code))) + @lapse_days(code)
  min(last_day, @lapsed_after.get((driver, code)) else last_day)
}

pub fn Railway.knows(self, driver: Text, code: Text, day: Int) -> Bool {
  @current_until(driver, code) is some(last_day) and day <= last_day
}

pub fn Railway.can_drive(self, driver: Text, run: Run) -> Bool {
  day = day_of(run.arrives)
  @knows(driver, run.section, day) and @knows(driver, "TGV", day)
}

pub fn Railway.travel_between(self, one: Str, other: Str) -> Int? {
  if one == other { 0 } else { @travel.get(way_between(one, other)) }
}

pub fn Railway.last_run_of(self, trip: Trip) -> Run { @trains[trip.train].runs[trip.furthest - 1] }

pub fn Railway.furthest_station(self, trip: Trip) -> Text {
  if trip.furthest == trip.first {
    @trains[trip.train].runs[trip.first].from
  } else {
    @last_run_of(trip).to
  }
}

// Whether the driver has set off, and is neither back nor stood down.
pub fn Railway.is_out(self, trip: Trip) -> Bool {
  trip.sets_off <= @now < max(trip.back_at, trip.out_until) and not @duty_of(trip).was_ended
}

pub fn Railway.starts_back(self, trip: Trip) -> Int {
  arrives = if trip.furthest == trip.first { 0 } else { @last_run_of(trip).arrives }
  max(arrives, trip.not_back_before)
}

pub fn Railway.way_back(self, trip: Trip) -> Int? {
  @travel_between(@duty_of(trip).station, @furthest_station(trip))
}

// Returns when the recorded times would have the driver back, which may be never.
pub fn Railway.can_be_back_at(self, trip: Trip) -> Int {
  @starts_back(trip) + (@way_back(trip) else 1_000_000)
}

// Returns when the driver can be back from the duties before this one that are overrun.
fn Railway.free_from(self, duty: Duty) -> Int {
  @trips
      .filter(trip => {
        earlier = @duty_of(trip)
        earlier.driver == duty.driver and earlier.ends <= duty.starts and not earlier.was_ended
      })
      .map(trip => min(trip.out_until, @starts_back(trip) + (@way_back(trip) else 0)))
      .max()
    else 0
}

// ## Booking

fn Railway.trip_for(self, duty: Duty, train: Int, first: Int, end: Int) -> Trip? {
  runs = @trains[train].runs[first..end]
  (boards, leaves) = (runs[0], runs[runs.size - 1])
  if not boards.starts_at_stop or not leaves.ends_at_stop { return none }
  if not runs.all(run => @can_drive(duty.driver, run)) { return none }

  minutes_there = try @travel_between(duty.station, boards.from)
  sets_off = boards.departs - 5 - minutes_there
  back_at = leaves.arrives + (try @travel_between(duty.station, leaves.to))
  is_busy = @trips.any(
    trip => trip.duty_id == duty.id and max(sets_off, trip.sets_off) < min(back_at, trip.back_at)
  )

  if sets_off <= @now or sets_off < duty.starts or back_at > duty.ends or is_busy { return none }
  if back_at - sets_off > @minutes_left(duty) or sets_off < @free_from(duty) { return none }
  Trip {
    duty_id: duty.id,
    train,
    first,
    end,
    furthest: end,
    sets_off,
    back_at,
    allowed_there: minutes_there,
    minutes_there,
  }
}

// Returns each trip that a driver could make within one of the gaps.
fn Railway.possible_trips(self, train: Int, gaps: [(Int, Int)]) -> List<Trip> {
  var possible = List<Trip>()
  for duty in @duties {
    for (from, to) in gaps {
      for first in from..to {
        for end in first + 1..=to {
          possible.push(@trip_for(duty, train, first, end) else continue)
        }
      }
    }
  }

  possible
}

// Returns each relay of up to four drivers that begins with the first of the `open` runs.
fn Railway.relays_from(self, possible: [Trip], open: [Int]) -> List<List<Trip>> {
  var relays: List<List<Trip>> = [[]], next = 0
  while next < relays.size {
    relay = relays[next]
    next += 1
    left_at = open.first_where(at => at >= end_of(relay)) else continue
    for trip in possible {
      is_new = relay.all(other => @duty_of(other).driver != @duty_of(trip).driver)
      if is_new and relay.size < 4 and trip.first == left_at { relays.push(relay + [trip]) }
    }
  }

  relays
}

// Returns the railway with one relay for all of `gaps`, once for each that's as good as any.
fn Railway.with_one_relay(self, train: Int, gaps: [(Int, Int)]) -> List<Railway> {
  (possible, open) = (@possible_trips(train, gaps), positions_in(gaps))
  relays = @relays_from(possible, open)
  whole = relays.filter(relay => open.all(at => at < end_of(relay)))
  if whole.map(cost_of).min() is some(best) {
    return whole
      .filter(relay => cost_of(relay) == best)
      .map(relay => Railway { ..self, trips: @trips + relay })
  }

  undrivable = open.filter(at => not possible.any(trip => trip.first <= at < trip.end))
  unreached = open.filter(at => relays.all(relay => end_of(relay) <= at))
  var railway = copy self
  for at in if undrivable.is_empty() { unreached } else { undrivable } {
    railway.trains[train].runs[at].is_named = true
  }

  [railway]
}

fn positions_in(gaps: [(Int, Int)]) -> List<Int> {
  gaps.flat_map(((from, to)) => List.filled_by(to - from, at => from + at))
}

fn end_of(relay: List<Trip>) -> Int { relay.last()?.end else 0 }

fn cost_of(relay: List<Trip>) -> (Int, Int) { (relay.size, relay.sum(trip => trip.minutes())) }

// Returns each stretch that has no driver, as its first run and its end.
pub fn Railway.gaps_in(self, train: Int) -> List<(Int, Int)> {
  var gaps = List<(Int, Int)>()
  for at in 0..@trains[train].runs.size {
    if @has_driver(train, at) { continue }
    if at == 0 or @has_driver(train, at - 1) { gaps.push((at, at)) }
    gaps[gaps.size - 1].1 = at + 1
  }

  gaps
}

// Each of `searches` lists the gaps that one relay is to fill.
fn Railway.with_gaps_planned(self, train: Int, searches: [List<(Int, Int)>]) -> List<Railway> {
  var outcomes: List<Railway> = [self]
  for edit run in outcomes[0].trains[train].runs { run.is_named = false }
  for gaps in searches {
    outcomes = outcomes.flat_map(railway => railway.with_one_relay(train, gaps))
  }

  for edit railway in outcomes {
    if railway.gaps_in(train).is_empty() { railway.trains[train].status = "covered" }
  }

  outcomes
}

fn one_by_one(gaps: [(Int, Int)]) -> List<List<(Int, Int)>> { gaps.map(gap => List.filled(1, gap)) }

// Gives the stretch that the train is on to the driver that it left with, if they can have it.
fn Railway.with_driver_back(self, train: Int) -> Railway {
  runs = @trains[train].runs
  var railway = copy self
  first =
    runs.find_last_where(run => run.starts_at_stop and run.departs <= @now) else return railway
  end = @next_stop(train) else runs.size
  for edit trip in railway.trips {
    duty = @duty_of(trip)
    earlier = @trips.filter(other => other.duty_id == duty.id and other.sets_off < trip.sets_off)
    limit = min(duty.ends, trip.sets_off + duty.minutes - earlier.sum(other => other.minutes()))
    if @left_with.get((train, runs[first].departs)) == (duty.id, trip.sets_off)
        and not @has_driver(train, first)
        and not duty.was_ended
        and end <= trip.furthest
        and @now < runs[end - 1].arrives <= limit
        and runs[first..end].all(run => @can_drive(duty.driver, run)) {
      trip.end = end
    }
  }

  railway
}

// Returns all that covering the train may lead to, since two relays can be equally good.
pub fn Railway.after_covering(self, train: Int) -> List<Railway> {
  @with_driver_back(train).after_searching(train)
}

fn Railway.after_searching(self, train: Int) -> List<Railway> {
  @with_gaps_planned(train, one_by_one(@gaps_in(train))).flat_map(filled => {
    if filled.trains[train].status == "covered" { return List.filled(1, filled) }

    var freed = copy filled
    freed.trips.retain(trip => trip.train != train or trip.sets_off <= @now)
    gaps = freed.gaps_in(train)
    var outcomes = List<Railway>(), planned = List<Railway>()
    for searches in [one_by_one(gaps), one_by_one(gaps.reversed()), List.filled(1, gaps)] {
      planned = freed.with_gaps_planned(train, searches)
      covered = planned.filter(moved => moved.trains[train].status == "covered")
      outcomes.extend(covered)
      if covered.size == planned.size { return outcomes }
    }

    outcomes + filled.named_as_in(planned[0], train).with_ends_moved(train)
  })
}

// Names just those of the sections without a driver that `other` names, if there are any.
fn Railway.named_as_in(self, other: Railway, train: Int) -> Railway {
  named = positions_in(@gaps_in(train)).filter(at => other.trains[train].runs[at].is_named)
  var railway = copy self
  if named.is_empty() { return railway }
  for at, edit run in railway.trains[train].runs { run.is_named = named.has(at) }
  railway
}

// ## Moving the ends of legs that are under way

// Returns the run that begins at the first stop that the train isn't yet due to have left.
fn Railway.next_stop(self, train: Int) -> Int? {
  @trains[train].runs.find_where(run => run.starts_at_stop and run.departs > @now)
}

fn Railway.can_move(self, trip: Trip) -> Bool {
  trip.sets_off <= @now
    and not @duty_of(trip).was_ended
    and trip.furthest > trip.first
    and @last_run_of(trip).arrives > @now
    and @next_stop(trip.train) is some(stop)
    and stop <= trip.end
}

fn Railway.ending_at(self, trip: Trip, end: Int) -> Trip? {
  (duty, runs) = (@duty_of(trip), @trains[trip.train].runs)
  if end < (try @next_stop(trip.train)) { return none }
  if end > trip.first and not runs[end - 1].ends_at_stop { return none }
  if end > trip.end and not runs[trip.end..end].all(run => @can_drive(duty.driver, run)) {
    return none
  }

  if trip.end < end <= trip.furthest and runs[end - 1].arrives > trip.back_at { return none }
  if end <= trip.furthest { return Trip { ..trip, end } }

  back_at = runs[end - 1].arrives + (try @travel_between(duty.station, runs[end - 1].to))
  is_busy =
    @trips.any(other => other.duty_id == duty.id and trip.sets_off < other.sets_off < back_at)
  if is_busy or back_at > duty.ends or back_at - trip.back_at > @minutes_left(duty) { return none }
  Trip { ..trip, end, furthest: end, back_at, out_until: 0 }
}

// Returns the railway once for each way to end the train's legs that gives no run two drivers.
fn Railway.with_any_ends(self, train: Int) -> List<Railway> {
  var railways: List<Railway> = [self]
  for at, trip in @trips {
    if trip.train != train or not @can_move(trip) { continue }
    ends = positions_in([(trip.first, @trains[train].runs.size + 1)])
    railways = railways.flat_map(railway => ends.filter_map(end => {
      var moved = copy railway
      moved.trips[at] = try @ending_at(trip, end)
      moved
    }))
  }

  railways.filter(railway => {
    driven = positions_in(
      railway.trips.filter(trip => trip.train == train).map(trip => (trip.first, trip.end))
    )
    Set.of(driven).size == driven.size
  })
}

// Tries every end for each leg that's under way, with every relay of other drivers for the rest.
fn Railway.with_ends_moved(self, train: Int) -> List<Railway> {
  var freed = copy self
  freed.trips.retain(trip => trip.train != train or trip.sets_off <= @now)
  moving = @trips
    .filter(trip => trip.train == train and @can_move(trip))
    .map(trip => @duty_of(trip).driver)
  if moving.is_empty() { return [self] }

  var covered = List<((Int, Int), Railway)>()
  var undrivable = positions_in(@gaps_in(train))
  var unreached = copy undrivable
  for moved in freed.with_any_ends(train) {
    open = positions_in(moved.gaps_in(train))
    possible = moved.possible_trips(train, moved.gaps_in(train))
      .filter(trip => not moving.has(@duty_of(trip).driver))
    undrivable.retain(at => open.has(at) and not possible.any(trip => trip.first <= at < trip.end))
    for relay in moved.relays_from(possible, open) {
      if open.first_where(at => at >= end_of(relay)) is some(stuck) {
        unreached.retain(at => at >= stuck)
      } else {
        railway = Railway { ..copy moved, trips: moved.trips + relay }
        covered.push(((relay.size, railway.trips.sum(trip => trip.minutes())), railway))
      }
    }
  }

  if covered.map(pair => pair.0).min() is some(best) {
    return covered
      .filter(pair => pair.0 == best)
      .flat_map(pair => pair.1.with_gaps_planned(train, []))
  }

  var named = copy self
  for at, edit run in named.trains[train].runs {
    run.is_named = if undrivable.is_empty() {
      unreached.has(at)
    } else {
      undrivable.has(at) and run.is_named
    }
  }

  [@named_as_in(named, train)]
}

// ## Other changes

// Takes drivers off the runs that they can't drive any more. Returns the trains that lose one.
fn Railway.release(edit self, is_lost: fn(Duty, Trip, Run) -> Bool) -> List<Int> {
  var trains = List<Int>()
  for at, trip in copy @trips {
    (duty, runs) = (@duty_of(trip), @runs_of(trip))
    lost = runs.find_where(run => run.arrives > @now and is_lost(duty, trip, run)) else continue
    last_stop = runs[..lost].find_last_where(run => run.ends_at_stop and trip.sets_off <= @now)
    @trips[at].end = trip.first + (last_stop else -1) + 1
    for run in @trips[at].end..trip.end { @trains[trip.train].runs[run].is_named = true }
    @trains[trip.train].status = "uncovered"
    trains.push_unique(trip.train)
  }

  @refund()
  trains.sorted()
}

fn Railway.refund(edit self) {
  now = @now
  @trips.retain(trip => trip.first < trip.end or trip.sets_off <= now)
}

pub fn Railway.withdraw(edit self, driver: Text, code: Text) -> List<Int> {
  _ = @last_used.swap_remove((driver, code))
  @release((duty, _, run) => duty.driver == driver and (code == "TGV" or code == run.section))
}

pub fn Railway.end_duty(edit self, id: Int) -> List<Int> {
  (trains, ends) = (@release((duty, _, _) => duty.id == id), @now + 1)
  @duties.retain(duty => duty.id != id or duty.starts < ends)
  for edit duty in @duties {
    if duty.id == id {
      duty = Duty { ..duty, ends: min(duty.ends, ends), was_ended: true }
    }
  }

  for edit trip in @trips {
    if trip.duty_id == id { trip.back_at = min(trip.back_at, ends) }
  }

  trains
}

pub fn Railway.has_time_to_travel(self, trip: Trip) -> Bool {
  (station, runs) = (@duty_of(trip).station, @runs_of(trip))
  (boards, leaves) = (runs[0], runs[runs.size - 1])
  @travel_between(station, boards.from) is some(there)
    and trip.sets_off + there + 5 <= boards.departs
    and @travel_between(station, leaves.to) is some(back)
    and leaves.arrives + back <= trip.back_at
}

// Returns the trains that lose a driver, and the duties that are overrun.
pub fn Railway.set_travel(edit self, way: Text, minutes: Int?) -> (List<Int>, List<Int>) {
  if minutes is some(count) { @travel[way] = count } else { _ = @travel.swap_remove(way) }
  late = @trips.filter(trip => trip.sets_off > @now and not @has_time_to_travel(trip))
  var trains = @release((_, trip, _) => late.has(trip)), overrun = List<Int>()

  for was in @trips.filter(trip => @is_out(trip)) {
    trip = @with_way_there(was, way, edit trains)
    (duty, due) = (@duty_of(trip), @can_be_back_at(trip))
    is_counted = due <= trip.back_at and trip.furthest == was.furthest
    if way_between(duty.station, @furthest_station(trip)) != way or is_counted { continue }
    if not @count_way_back(trip, edit trains) { overrun.push(duty.id) }
  }

  (Set.of(trains).keys().sorted(), overrun.sorted())
}

pub fn Railway.is_on_the_way(self, trip: Trip) -> Bool {
  departs = if trip.furthest == trip.first {
    trip.train_left_at
  } else {
    @trains[trip.train].runs[trip.first].departs
  }

  @now < min(trip.sets_off + trip.allowed_there, departs)
}

// Counts the recorded time in full, if the driver is on this way to their train, and returns the
// trip as it then is.
fn Railway.with_way_there(edit self, was: Trip, way: Text, edit trains: List<Int>) -> Trip {
  (home, boards) = (@duty_of(was).station, @trains[was.train].runs[was.first])
  if way_between(home, boards.from) != way or not @is_on_the_way(was) { return was }

  recorded = @travel_between(home, boards.from)
  var trip = Trip { ..was, allowed_there: max(was.allowed_there, recorded else 1_000_000) }
  if was.furthest == was.first {
    trip.not_back_before = max(was.not_back_before, was.sets_off + (recorded else 0))
  } else {
    trip.minutes_there = recorded else max(was.allowed_there, boards.departs - was.sets_off)
    reaches = trip.sets_off + trip.minutes_there
    if reaches + 5 > boards.departs {
      trains += @release((_, other, _) => other == was)
      trip = Trip {
        ..trip,
        end: was.first,
        furthest: was.first,
        not_back_before: max(@now, reaches),
        train_left_at: boards.departs,
        out_until: 0,
      }
    }
  }

  at = @trips.find_where(other => (other.duty_id, other.sets_off) == (was.duty_id, was.sets_off))
    else panic("it's kept")
  @trips[at] = trip
  trip
}

// Adds the trains that lose the driver for it, and returns false if the duty is overrun.
fn Railway.count_way_back(edit self, trip: Trip, edit trains: List<Int>) -> Bool {
  (duty, due) = (@duty_of(trip), @can_be_back_at(trip))
  later = @trips.filter(other => other.duty_id == duty.id and other.sets_off > trip.sets_off)
  trains += @release((_, other, _) => later.has(other) and other.sets_off < due)
  for latest in later.sorted_by(other => -other.sets_off) {
    if @minutes_left(duty) >= due - trip.back_at { break }
    trains += @release((_, other, _) => other == latest)
  }

  back_at = min(due, min(duty.ends, trip.back_at + @minutes_left(duty)))
  at = @trips.find(trip) else panic("it's kept")
  @trips[at].back_at = back_at
  if back_at == due { return true }

  @trips[at].out_until = max(trip.out_until, @starts_back(trip) + (@way_back(trip) else 0))
  missed = @trips.filter(other => @now < other.sets_off < @free_from(@duty_of(other)))
  trains += @release((_, other, _) => missed.has(other))
  false
}

pub fn Railway.cancel(edit self, train: Int) {
  for at, trip in copy @trips {
    if trip.train == train and @runs_of(trip).any(run => run.arrives > @now) {
      @trips[at].end = trip.first
    }
  }

  @refund()
  for edit run in @trains[train].runs { run.is_named = false }
  @trains[train].status = "canceled"
}

pub fn Railway.assess(edit self, driver: Text, code: Text, day: Int) {
  if @last_used.get((driver, code)) is some(used) and day <= used { return }
  @last_used[(driver, code)] = day
  _ = @lapsed_after.swap_remove((driver, code))
}

// Returns the trains that lose a driver.
pub fn Railway.set_period(edit self, section: Text, days: Int) -> List<Int> {
  for (driver, code) in @last_used.keys() {
    if code == section
        and @current_until(driver, code) is some(last_day)
        and last_day < day_of(@now) {
      @lapsed_after[(driver, code)] = last_day
    }
  }

  @periods[section] = days
  after = copy self
  @release((duty, _, run) => not after.can_drive(duty.driver, run))
}

pub fn Railway.complete(edit self, train: Int) {
  for trip in @trips.filter(trip => trip.train == train) {
    driver = @duty_of(trip).driver
    for run in @runs_of(trip) {
      for code in [run.section, "TGV"] {
        day = day_of(run.arrives)
        if @knows(driver, code, day) { @assess(driver, code, day) }
      }
    }
  }

  @trains[train].status = "completed"
}

// ## Retiming

pub data Refused { status: Int }

fn times_in(runs: [Run]) -> List<Int> { runs.flat_map(run => [run.departs, run.arrives]) }

fn Railway.check_retime(self, train: Int, after: [Run]) {
  Train { runs, status } = @trains[train]
  if status == "completed" or status == "canceled" { fail Refused { status: 409 } }

  was = times_in(runs)
  for at, time in times_in(after) {
    if time != was[at] and time <= @now { fail Refused { status: 400 } }
  }

  for at, run in after {
    is_early =
      run.starts_at_stop and after.get(at - 1) is some(last) and run.departs <= last.arrives
    if is_early or run.arrives < run.departs { fail Refused { status: 400 } }
  }

  for trip in @trips.filter(trip => trip.train == train) {
    duty = @duty_of(trip)
    rides_to = if duty.was_ended { trip.end } else { trip.furthest }
    is_put_back =
      rides_to > trip.first and runs[rides_to - 1].arrives <= @now < after[rides_to - 1].arrives
    has_set_off_again = @trips.any(
      other => @duty_of(other).driver == duty.driver and trip.sets_off < other.sets_off <= @now
    )
    if is_put_back and (duty.was_ended or duty.ends <= @now or has_set_off_again) {
      fail Refused { status: 409 }
    }
  }
}

// Returns the trains that lose a driver, and the duties that are overrun.
pub fn Railway.retime(edit self, train: Int, after: List<Run>) -> (List<Int>, List<Int>) {
  @check_retime(train, after)
  before = replace(edit @trains[train].runs, after)
  changed = @trips.filter(trip => {
    trip.train == train
      and not @duty_of(trip).was_ended
      and before[trip.first..trip.furthest] != after[trip.first..trip.furthest]
  })

  now = @now
  @trips.retain(trip => trip.sets_off <= now or not changed.has(trip))
  var trains = List<Int>(), overrun = List<Int>()
  for was in changed.sorted_by(trip => trip.first) {
    var kept = was.first
    if was.sets_off <= @now {
      has_new_arrival = before[was.furthest - 1].arrives != after[was.furthest - 1].arrives
      (trip, is_afresh) = @retimed_trip(was, has_new_arrival)
      @trips[@trips.find(was) else panic("it's kept")] = trip
      if is_afresh and not @count_way_back(trip, edit trains) { overrun.push(was.duty_id) }
      kept = trip.end
    } else if @trip_for(@duty_of(was), train, was.first, was.end) is some(trip) {
      @trips.push(trip)
      kept = trip.end
    }

    for at in kept..was.end {
      @trains[train].runs[at].is_named = true
      @trains[train].status = "uncovered"
      trains.push(train)
    }
  }

  (Set.of(trains).keys().sorted(), overrun.sorted())
}

// Returns the trip of a driver who has set off, and whether its way back is to be counted afresh.
fn Railway.retimed_trip(self, was: Trip, has_new_arrival: Bool) -> (Trip, Bool) {
  (duty, runs) = (@duty_of(was), @trains[was.train].runs)
  earlier = @trips.filter(other => other.duty_id == duty.id and other.sets_off < was.sets_off)
  limit = min(duty.ends, was.sets_off + duty.minutes - earlier.sum(other => other.minutes()))

  var trip = was
  if runs[was.first].departs > @now {
    recorded = @travel_between(duty.station, runs[was.first].from)
    trip.minutes_there = min(recorded else was.allowed_there, was.allowed_there)
    if @is_on_the_way(was) {
      trip.minutes_there =
        recorded else max(was.allowed_there, runs[was.first].departs - was.sets_off)
      trip.allowed_there = max(was.allowed_there, recorded else 1_000_000)
    }
  }

  is_late = trip.sets_off + trip.minutes_there + 5 > runs[trip.first].departs
  if is_late {
    trip.furthest = trip.first
  } else if has_new_arrival and @can_be_back_at(trip) > limit {
    not_left = positions_in([(trip.first, trip.furthest)])
      .filter(at => runs[at].starts_at_stop and runs[at].departs > @now)
    trip.not_back_before = @now
    trip.furthest = not_left.last_where(
      at => at > trip.first and @can_be_back_at(Trip { ..trip, furthest: at }) <= limit
    ) else (not_left.first() else trip.furthest)
  }

  if trip.furthest == trip.first {
    trip.not_back_before = max(@now, trip.sets_off + max(trip.minutes_there, 1))
    trip.train_left_at = runs[trip.first].departs
  }

  trip.end = min(trip.end, trip.furthest)
  while trip.end > trip.first
      and not (runs[trip.end - 1].ends_at_stop
        and @runs_of(trip).all(
          run => run.arrives <= @now or (@can_drive(duty.driver, run) and run.arrives <= limit)
        )) {
    trip.end -= 1
  }

  if is_late or has_new_arrival { trip.out_until = 0 }
  (trip, is_late or has_new_arrival)
}
