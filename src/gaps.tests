// Draws trains that lose some of their drivers, and covers them again. The answer is judged by who
// could drive what, and not by the steps in which the server plans.
import keys
import random { Rng }
import server/scenarios
import ./scenes {
  act_on, admin, gaps_of, hire, lay_section, legs_of, move_clock_to, post_duty, set_travel,
  stand_by, teach, test_keys, with_railway,
}
import ./timetable_scenes { divert }

with scenarios, Keys, keys.KeyChecks = test_keys()

const line: Str = "ABCDEF"
const sections: List<Str> = ["AB", "BC", "CD", "DE", "EF"]

// Adds E and F to the line, and a depot that's 10 minutes from each of its stations.
fn with_long_line(scene: fn()) {
  with_railway(() => {
    for code in ["E", "F", "DEPOT"] { _ = admin().put("/stations/{code}", `{"name":"A station"}`) }
    _ = (lay_section("DE", "D", "E"), lay_section("EF", "E", "F"))
    for at in 0..line.size { _ = set_travel("DEPOT", line[at..at + 1], 10) }
    scene()
  })
}

// ## Gaps on both sides of a driver who has set off

// A driver who has the minutes for one leg of up to `most` sections, and not for a second leg.
data Relief { knows: List<Str>, most: Int }

fn Relief.can_drive(self, positions: [Int]) -> Bool {
  positions.size <= @most
    and positions.all(at => @knows.has(sections[at]) and at - positions[0] < positions.size)
}

// Tries each way of giving every open section to one of the drivers.
fn can_share_out(open: [Int], reliefs: [Relief]) -> Bool {
  var ways: List<List<List<Int>>> = [List.filled(reliefs.size, List<Int>())]
  for position in open {
    ways = ways.flat_map(way => List.filled_by(reliefs.size, driver => {
      var longer = copy way
      longer[driver].push(position)
      longer
    }))
  }

  ways.any(way => List.filled_by(way.size, at => reliefs[at].can_drive(way[at])).all(can => can))
}

// Books Ann, Bo and Cy, with Bo on `sections[middle]`. Once he has set off, the others fall ill.
fn leave_only_bo(middle: Int) {
  _ = admin().put("/stations/FAR", `{"name":"A station"}`)
  for at in [middle, middle + 1] { _ = set_travel("FAR", line[at..at + 1], 50 + 30 * middle) }

  stand_by("ANN", "DEPOT", sections[..middle])
  stand_by("BO", "FAR", [sections[middle]])
  stand_by("CY", "DEPOT", sections[middle + 1..])
  expect legs_of(divert("T1", line, 10)).size == 3

  move_clock_to("09:10")
  for duty in [1, 3] { _ = admin().post("/duties/{duty}/end", "") }
}

// Returns whether the train was covered.
fn cover_both_gaps(edit rng: Rng) -> Bool {
  middle = rng.between(1, 3)
  open = [0, 1, 2, 3, 4].filter(at => at != middle)
  var reliefs = List<Relief>()
  for _ in 0..4 {
    var knows = List<Str>()
    for at in open {
      if rng.below(5) < 3 { knows.push(sections[at]) }
    }

    reliefs.push(Relief { knows, most: if rng.below(8) == 0 { 2 } else { 1 } })
  }

  is_possible = can_share_out(open, reliefs)
  with_long_line(() => {
    leave_only_bo(middle)
    for at, relief in reliefs {
      hire("RELIEF-{at}", relief.knows)
      _ = post_duty("RELIEF-{at}", "DEPOT", "08:00", "20:00", 25 + 30 * relief.most)
    }

    expect act_on(1, "cover").text_at("status") == if is_possible { "covered" } else { "uncovered" }
  })

  is_possible
}

test "60 trains with two gaps are covered exactly when their drivers could share them out" {
  set_time_limit(10m)
  var rng = random.new(1), covered = 0
  for _ in 0..60 { covered += Int(cover_both_gaps(edit rng)) }

  expect 10 <= covered <= 50
}

test "any train with two gaps is covered exactly when its drivers could share it out" (seed: u64) {
  set_time_limit(2m)
  var rng = random.new(seed)
  _ = cover_both_gaps(edit rng)
}

// ## Which sections are named

// Ann, Bo and Cy share the train. Before it leaves one falls ill, and the others learn more of the
// way, but not all of what that one had.
fn name_what_nobody_knows(edit rng: Rng) {
  (drivers, first) = (["ANN", "BO", "CY"], rng.between(1, 3))
  (bounds, ill) = ([0, first, rng.between(first + 1, 4), 5], rng.below(3))
  never_learned = sections[rng.between(bounds[ill], bounds[ill + 1] - 1)]
  var unknown = copy sections[bounds[ill]..bounds[ill + 1]]

  with_long_line(() => {
    for at, driver in drivers {
      stand_by(driver, "DEPOT", sections[bounds[at]..bounds[at + 1]])
    }

    legs = legs_of(divert("T1", line, 10))
    _ = admin().post("/duties/{ill + 1}/end", "")

    for driver in drivers.filter(driver => driver != drivers[ill]) {
      for section in sections {
        if section == never_learned or rng.below(2) == 0 { continue }
        _ = teach(driver, "section/{section}", "2027-03-01")
        unknown.retain(other => other != section)
      }
    }

    uncovered = act_on(1, "cover")
    expect gaps_of(uncovered) == unknown.map(section => "{section} route_not_known")
    expect legs_of(uncovered) == legs.filter(leg => not leg.starts_with(drivers[ill]))
  })
}

test "on 30 trains, covering again names just the sections that nobody could drive" {
  set_time_limit(10m)
  var rng = random.new(1)
  for _ in 0..30 { name_what_nobody_knows(edit rng) }
}

test "on any train, covering again names just the sections that nobody could drive" (seed: u64) {
  set_time_limit(2m)
  var rng = random.new(seed)
  name_what_nobody_knows(edit rng)
}
