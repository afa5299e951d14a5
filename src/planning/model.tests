// Compares the planner with a slow model that tries every driver on every stretch. The model is
// written from SPEC.md and NOTES.md, and calls none of the planner's code.
import random { Rng }
import ../knowledge { LapseDays }
import ./planner
import ./request { Request }
import ./route { Minute, Minutes, Run }
import ./samples { route_through, waiting_at }
import ./standby { Standby, Trip, UnderWay }

// Returns the duty minutes that `driver` would spend on `runs[first..end]`, if they may drive it.
fn cost(request: Request, driver: Standby, first: Int, end: Int) -> Int? {
  runs = request.route.runs[first..end]
  (boards, leaves) = (runs[0], runs[runs.size - 1])
  if not boards.starts_at_stop or not leaves.ends_at_stop { return none }
  if runs[1..].any(run => run.follows_booked_leg) { return none }

  for run in runs {
    section = try driver.knowledge.sections.get(run.section)
    if run.day > section.last_used + section.lapse_days { return none }
    if run.day > (try driver.knowledge.train_types.get("TGV")) + 365 { return none }
  }

  if driver.under_way is some(under_way) {
    if first != under_way.first or boards.departs < request.now { return none }
    return extra_cost(driver, under_way, leaves)
  }

  out = if boards.from == driver.station { 0 } else { try driver.travel.get(boards.from) }
  back = if leaves.to == driver.station { 0 } else { try driver.travel.get(leaves.to) }
  (from, to) = (boards.departs - 5 - out, leaves.arrives + back)
  if from < request.now or from < driver.starts or to > driver.ends { return none }
  if from < (driver.out_until else 0) { return none }

  var spent = to - from
  for trip in driver.booked {
    if max(from, trip.sets_off) < min(to, trip.back_at) { return none }
    spent += trip.back_at - trip.sets_off
  }

  if spent <= driver.minutes { to - from } else { none }
}

// Returns how many more minutes the driver's first trip would take if its leg ended with `last`.
fn extra_cost(driver: Standby, under_way: UnderWay, last: Run) -> Int? {
  if last.arrives <= under_way.furthest and last.arrives <= under_way.back_at { return 0 }

  back = if last.to == driver.station { 0 } else { try driver.travel.get(last.to) }
  (own, later, to) = (driver.booked[0], driver.booked[1..], last.arrives + back)
  spent = to - own.sets_off + later.sum(trip => trip.back_at - trip.sets_off)
  if to > driver.ends or spent > driver.minutes or later.any(trip => trip.sets_off < to) {
    return none
  }

  to - own.back_at
}

// `drivers` leaves out those who are under way.
data Partial { drivers: List<Text>, end: Int, minutes: Int }

// Returns every relay of up to four drivers that begins at the origin, however far it gets.
fn all_relays(request: Request) -> List<Partial> {
  var relays: List<Partial> = [Partial { drivers: [], end: 0, minutes: 0 }], next = 0
  while next < relays.size {
    so_far = relays[next]
    next += 1
    for standby in request.standbys {
      var drivers = copy so_far.drivers
      if standby.under_way is none { drivers.push(standby.driver) }
      if drivers.size > 4 or Set.of(drivers).size < drivers.size { continue }
      for end in so_far.end + 1..=request.route.runs.size {
        minutes = so_far.minutes + (cost(request, standby, so_far.end, end) else continue)
        relays.push(Partial { drivers, end, minutes })
      }
    }
  }

  relays
}

fn can_anyone_drive(request: Request, position: Int) -> Bool {
  for driver in request.standbys {
    for first in 0..=position {
      for end in position + 1..=request.route.runs.size {
        if cost(request, driver, first, end) is not none { return true }
      }
    }
  }

  false
}

// Returns a word for the kind of answer, once it's known to be the model's.
fn compare(request: Request) -> Text {
  (size, relays) = (request.route.runs.size, all_relays(request))
  best = relays
    .filter(relay => relay.end == size)
    .map(relay => (relay.drivers.size, relay.minutes))
    .min()

  match planner.plan(request) {
    :covered(legs) => {
      for leg in legs {
        driver = request.standbys[leg.standby]
        expect cost(request, driver, leg.first, leg.end) == leg.trip.back_at - leg.trip.sets_off
      }

      called_out = legs.count(leg => request.standbys[leg.standby].under_way is none)
      expect best == (called_out, legs.sum(leg => leg.trip.back_at - leg.trip.sets_off))
      if called_out == legs.size {
        "relay of {legs.size}"
      } else {
        "under way, with {called_out} more"
      }
    }
    :uncovered(gaps) => {
      expect best is none
      positions = List.filled_by(size, at => Int(at))
      undrivable = positions.filter(at => not can_anyone_drive(request, at))
      unreached = positions.filter(at => relays.all(relay => relay.end <= at))
      named = gaps.map(gap => Int(gap.position))
      expect named == if undrivable.is_empty() { unreached } else { undrivable }
      expect gaps.all(gap => (gap.reason == :no_relay) == undrivable.is_empty())
      gaps[0].reason.name
    }
  }
}

// Most of what's drawn is near a limit, so that a slip by one minute or one day shows.
fn random_driver(edit rng: Rng, line: Str) -> Standby {
  first = rng.below(line.size - 1)
  var driver = waiting_at(line[first..first + 1], line[first..].first_bytes(2 + rng.below(3)))
  if rng.below(4) == 0 { driver = waiting_at("Z", line) }

  for section in driver.knowledge.sections.keys() {
    if rng.below(4) == 0 {
      days = LapseDays(rng.between(30, 730))
      driver.knowledge.record(:section(days), section, 999 - days + rng.below(3))
    }
  }

  if rng.below(8) == 0 { driver.knowledge.train_types["TGV"] = 634 + rng.below(3) }
  for station in driver.travel.keys() {
    driver.travel[station] = Minutes(5 * rng.below(5) + rng.below(2))
    if rng.below(8) == 0 { _ = driver.travel.swap_remove(station) }
  }

  if rng.below(4) == 0 { driver.starts = Minute(580 + 5 * rng.below(12)) }
  if rng.below(8) == 0 { driver.out_until = 580 + 5 * rng.below(12) }
  if rng.below(4) == 0 { driver.ends = Minute(620 + 5 * rng.below(12)) }
  if rng.below(3) == 0 { driver.minutes = Minutes(20 + 5 * rng.below(12)) }
  if rng.below(4) == 0 {
    sets_off = 560 + 5 * rng.below(24)
    driver.booked.push(Trip { sets_off, back_at: sets_off + 20 })
  }

  driver
}

fn random_request(edit rng: Rng) -> Request {
  line = "ABCDEFGH".first_bytes(2 + rng.below(7))
  var letters = ""
  for at, letter in line.bytes {
    passes = 0 < at < line.size - 1 and rng.below(5) == 0
    letters.push_char(Char(if passes { letter.lower_ascii() } else { letter }))
  }

  // The train runs into the next day at some point.
  var route = route_through(letters)
  for at in rng.below(line.size)..route.runs.size { route.runs[at].day = 1001 }

  // Some routes are two gaps of one train.
  if rng.below(4) == 0 {
    edit run = route.runs[rng.below(route.runs.size)]
    run.follows_booked_leg = run.starts_at_stop
  }

  var standbys = List<Standby>()
  for at in 0..rng.below(13) {
    // Some are another duty of an earlier driver's.
    driver = if at > 0 and rng.below(4) == 0 { standbys[rng.below(at)].driver } else { "{at}" }
    standbys.push(Standby { ..random_driver(edit rng, line), driver })
  }

  Request { route, standbys, now: Minute(570 + 5 * rng.below(7)) }
}

// Adds drivers who have set off, some of whose legs have been cut short.
fn with_some_under_way(edit rng: Rng, take request: Request) -> Request {
  runs = copy request.route.runs
  line = "ABCDEFGH".first_bytes(runs.size + 1)
  for at in 0..rng.between(1, 4) {
    first = rng.below(runs.size)
    furthest = min(first + rng.below(2), runs.size - 1)
    own = Trip { sets_off: 560, back_at: runs[furthest].arrives + 10 * rng.below(4) }
    var driver = Standby {
      ..waiting_at("Z", line[first..].first_bytes(2 + rng.below(3))),
      driver: "out {at}",
      ends: Minute(own.back_at + 5 * rng.below(12)),
      minutes: Minutes(own.back_at - own.sets_off + 5 + 5 * rng.below(12)),
      booked: [own],
      under_way: UnderWay {
        trip_id: at,
        first: Size(first),
        end: Size(rng.between(first, furthest + 1)),
        furthest: runs[furthest].arrives,
        back_at: Minute(own.back_at),
      },
    }

    for station in driver.travel.keys() {
      driver.travel[station] = Minutes(5 * rng.below(5) + rng.below(2))
      if rng.below(8) == 0 { _ = driver.travel.swap_remove(station) }
    }

    if rng.below(3) == 0 {
      sets_off = own.back_at + 5 * rng.below(6)
      driver.booked.push(Trip { sets_off, back_at: sets_off + 5 })
    }

    // A late train has overrun some of their duties.
    if rng.below(8) == 0 and edit driver.under_way is some(under_way) {
      under_way.back_at = Minute(under_way.furthest - rng.below(2))
      driver.booked = [Trip { ..own, back_at: under_way.back_at }]
      driver.ends = under_way.back_at
    }

    request.standbys.push(driver)
  }

  request
}

test "the planner agrees with the model on 5,000 railways, which show every kind of answer" {
  set_time_limit(120s)
  var rng = random.new(1), kinds = Map<Text, Int>()
  for _ in 0..5_000 { kinds.increment(compare(random_request(edit rng))) }

  expect kinds.size == 4 + 8 and kinds.all((_, count) => count >= 5)
}

test "the planner agrees with the model on any railway" (seed: u64) {
  var rng = random.new(seed)
  request = random_request(edit rng)
  _ = (compare(request), compare(with_some_under_way(edit rng, request)))
}

test "it agrees on 20,000 railways with legs under way, which need from 0 to 4 more drivers" {
  set_time_limit(120s)
  var rng = random.new(1), kinds = Map<Text, Int>()
  for _ in 0..20_000 {
    request = random_request(edit rng)
    kinds.increment(compare(with_some_under_way(edit rng, request)))
  }

  for more in 0..=4 {
    expect kinds.get("under way, with {more} more") is some(count) and count >= 5
  }
}
