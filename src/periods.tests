// How long knowledge of a section lasts. Each scene begins at 08:00 on 1 June 2027.
import json
import keys
import tasks
import time
import server/scenarios { Reply, kill, move_clock, start }
import ./scenes {
  act_on, admin, gaps_of, hire, last_used, lay_section, legs_of, minutes_left, move_clock_to,
  new_account, post_duty, released_by, set_period, shown, stored_plans, teach, test_keys, trip_of,
  with_roads,
}
import ./timetable_scenes { on_time, retime, submit }

with scenarios, Keys, keys.KeyChecks = test_keys()

// Ann was assessed on 1 April for the TGV, AB and BC.
fn with_ann(scene: fn()) {
  with_roads(() => {
    move_clock_to("08:00", "2027-06-01")
    hire("ANN", [])
    for what in ["train_type/TGV", "section/AB", "section/BC"] {
      expect teach("ANN", what, "2027-04-01").status() == 204
    }

    scene()
  })
}

// Adds a driver who was assessed for the TGV on 1 April, and for BC on `date`.
fn hire_for_bc(driver: Str, date: Str) {
  hire(driver, [])
  expect teach(driver, "train_type/TGV", "2027-04-01").status() == 204
  expect teach(driver, "section/BC", date).status() == 204
}

// The driver waits at A for 20 hours from 08:00 that day.
fn add_long_duty(driver: Str, day: Str) {
  expect post_duty(driver, "A", "08:00", "28:00", 400, day).status() == 201
}

fn report_bc(driver: Str, date: Str) -> Reply {
  drive = json.object().put("day", date).put("train_type", "TGV").put("sections", ["BC"])
  admin().post("/drivers/{driver}/uses", drive.finish())
}

// Returns those of AB, BC and CD.
fn periods() -> List<Int> {
  sections = admin().get("/sections")
  List.filled_by(3, at => sections.int_at("items.{at}.lapse_days"))
}

// Returns what a trainer is shown, as in "current until 2027-06-30" or "lapsed after 2027-05-31".
fn standing(driver: Str, code: Str) -> Text {
  known = admin().get("/drivers/{driver}/knowledge")
  for at in 0..known.int_at("items.size") {
    if known.text_at("items.{at}.code") != code { continue }
    state = if known.json_at("items.{at}.is_current") == "true" {
      "current until"
    } else {
      "lapsed after"
    }

    return "{state} {known.text_at("items.{at}.current_until")}"
  }

  "not known"
}

// ## Setting a period, and what goes by it

test "a period is 180 until it's set, and outlasts putting the section again and a restart" {
  with_ann(() => {
    expect periods() == [180, 180, 180]
    reply = new_account("trainer").put("/sections/BC/lapse", `{"days":90}`)
    expect reply.status() == 200
    expect reply.text_at("code") == "BC" and reply.int_at("lapse_days") == 90
    expect periods() == [180, 90, 180]

    expect lay_section("BC", "B", "C").status() == 204 and periods() == [180, 90, 180]
    kill()
    start([])
    expect periods() == [180, 90, 180]
  })
}

test "a shorter period brings forward the last day for that section alone" {
  with_ann(() => {
    for code in ["AB", "BC"] { expect standing("ANN", code) == "current until 2027-09-28" }
    _ = set_period("BC", 90)
    expect standing("ANN", "BC") == "current until 2027-06-30"
    expect standing("ANN", "AB") == "current until 2027-09-28"
    expect standing("ANN", "TGV") == "current until 2028-03-31"
    for code in ["AB", "BC", "TGV"] { expect last_used("ANN", code) == "2027-04-01" }

    for day in ["2027-06-30", "2027-07-01"] { add_long_duty("ANN", day) }
    expect legs_of(submit("T1", "ABC", on_time, "2027-06-30")) == ["ANN A-C"]
    too_late = submit("T1", "ABC", on_time, "2027-07-01")
    expect too_late.text_at("status") == "uncovered" and gaps_of(too_late) == ["BC route_not_known"]
  })
}

test "a longer period lets a driver be booked beyond 180 days, on that section alone" {
  with_ann(() => {
    _ = set_period("BC", 365)
    expect standing("ANN", "BC") == "current until 2028-03-31"

    add_long_duty("ANN", "2027-10-15")
    whole = submit("T1", "ABC", on_time, "2027-10-15")
    expect whole.text_at("status") == "uncovered" and gaps_of(whole) == ["AB route_not_known"]
    expect legs_of(submit("T2", "BC", "10:25 10:45", "2027-10-15")) == ["ANN B-C"]
  })
}

test "a period applies to those who are assessed later, and decides whether a drive counts" {
  with_ann(() => {
    _ = set_period("BC", 90)
    hire_for_bc("BO", "2027-03-03")
    hire_for_bc("CY", "2027-03-02")
    expect standing("BO", "BC") == "current until 2027-06-01"
    expect standing("CY", "BC") == "lapsed after 2027-05-31"

    expect report_bc("BO", "2027-06-01").status() == 204
    expect standing("BO", "BC") == "current until 2027-08-30"
    refused = report_bc("CY", "2027-06-01")
    expect refused.status() == 409 and refused.text_at("code") == "not_current"
  })
}

test "completing a diversion renews each section for its own period" {
  with_ann(() => {
    _ = set_period("BC", 90)
    add_long_duty("ANN", "2027-06-01")
    _ = submit("T1", "ABC", on_time, "2027-06-01")
    move_clock_to("10:46", "2027-06-01")
    expect act_on(1, "complete").status() == 200
    expect standing("ANN", "AB") == "current until 2027-11-28"
    expect standing("ANN", "BC") == "current until 2027-08-30"
  })
}

test "a train that's put off until after the period's last day loses its driver" {
  with_ann(() => {
    _ = set_period("BC", 90)
    add_long_duty("ANN", "2027-06-30")
    expect legs_of(submit("T1", "ABC", "23:00 23:20 23:25 23:45", "2027-06-30")) == ["ANN A-C"]
    reply = retime("23:20 23:40 23:45 24:05", "ABC", "2027-06-30")
    expect legs_of(reply) == [] and released_by(reply) == "[1]"
  })
}

test "a trainer or an admin can set 30 to 730 days, on a section that's on record" {
  with_ann(() => {
    trainer = new_account("trainer")
    for caller in [trainer, admin()] {
      expect caller.put("/sections/CD/lapse", `{"days":30}`).int_at("lapse_days") == 30
      expect caller.put("/sections/CD/lapse", `{"days":730}`).int_at("lapse_days") == 730
    }

    for body in [
      `{"days":29}`,
      `{"days":731}`,
      `{"days":90.5}`,
      `{"days":"90"}`,
      `{"days":null}`,
      `{}`,
    ] {
      expect trainer.put("/sections/CD/lapse", body).status() == 400
    }

    expect new_account("controller").put("/sections/CD/lapse", `{"days":90}`).status() == 403
    expect trainer.put("/sections/XY/lapse", `{"days":90}`).status() == 404
    expect periods() == [180, 180, 730]
  })
}

// ## A longer period, and knowledge that has lapsed

test "a longer period reaches knowledge on its last day, and doesn't bring back what has lapsed" {
  with_ann(() => {
    hire_for_bc("BO", "2026-12-03")
    hire_for_bc("CY", "2026-12-02")
    _ = set_period("BC", 365)
    expect standing("BO", "BC") == "current until 2027-12-03"
    expect standing("CY", "BC") == "lapsed after 2027-05-31"
      and last_used("CY", "BC") == "2026-12-02"

    add_long_duty("CY", "2027-06-01")
    expect gaps_of(submit("T2", "BC", "10:25 10:45", "2027-06-01")) == ["BC route_not_known"]
    expect report_bc("CY", "2027-06-01").text_at("code") == "not_current"

    // Sending the old assessment again isn't a new one.
    expect teach("CY", "section/BC", each("2026-12-01", "2026-12-02")).status() == 204
    expect standing("CY", "BC") == "lapsed after 2027-05-31"

    _ = teach("CY", "section/BC", "2027-06-01")
    expect standing("CY", "BC") == "current until 2028-05-31"
    expect legs_of(act_on(1, "cover")) == ["CY B-C"]
  })
}

test "what has lapsed keeps the shortest period that it has had since" {
  with_ann(() => {
    for (days, last_day) in [
      (60, "2027-05-31"),
      (180, "2027-05-31"),
      (730, "2027-05-31"),
      (30, "2027-05-01"),
      (45, "2027-05-01"),
      (180, "2027-05-01"),
    ] {
      expect set_period("BC", days).status() == 200
      expect standing("ANN", "BC") == "lapsed after {last_day}"
    }
  })
}

test "whether knowledge has lapsed by then goes by the railway's day" {
  with_ann(() => {
    _ = set_period("BC", 61)
    (zone, day, clock, expected) = each(
      ("Europe/Paris", "2027-06-01", "22:00", "lapsed after 2027-06-01"),
      ("America/New_York", "2027-06-02", "03:58", "current until 2027-06-30"),
    )

    start(["TIME_ZONE={zone}"])
    move_clock_to(clock, day)
    expect set_period("BC", 90).status() == 200 and standing("ANN", "BC") == expected
  })
}

test "a drive comes to the same whether it's reported before the period is made longer, or after" {
  with_ann(() => {
    (driven_on, expected) = each(
      ("2027-03-01", "lapsed after 2027-05-11"),
      ("2027-04-21", "lapsed after 2027-05-31"),
      ("2027-04-22", "current until 2028-04-21"),
      ("2027-05-11", "current until 2028-05-10"),
      ("2027-05-12", "lapsed after 2027-05-11"),
    )

    is_late = each(false, true)
    _ = set_period("BC", 40)
    if not is_late { _ = report_bc("ANN", driven_on) }
    _ = set_period("BC", 365)
    move_clock_to("08:00", "2027-08-01")
    if is_late { _ = report_bc("ANN", driven_on) }
    expect standing("ANN", "BC") == expected
  })
}

test "a late report renews knowledge through each longer period that it would have reached" {
  with_ann(() => {
    (driven_on, reported_on, expected) = each(
      ("2027-06-25", "2027-08-01", "current until 2028-06-24"),
      ("2027-06-09", "2027-08-01", "lapsed after 2027-07-09"),
      ("2027-06-25", "2027-08-25", "lapsed after 2027-08-24"),
    )

    _ = set_period("BC", 30)
    for what in ["train_type/TGV", "section/BC"] { _ = teach("ANN", what, "2027-06-01") }
    move_clock_to("08:00", "2027-07-10")
    _ = set_period("BC", 60)
    move_clock_to("08:00", reported_on)
    _ = set_period("BC", 365)
    expect report_bc("ANN", driven_on).status() == 204 and standing("ANN", "BC") == expected

    add_long_duty("ANN", reported_on)
    is_booked = legs_of(submit("T2", "BC", "10:25 10:45", reported_on)) == ["ANN B-C"]
    expect is_booked == expected.starts_with("current")
  })
}

test "a new assessment, or recording it again, leaves nothing of the periods that it lapsed under" {
  with_ann(() => {
    _ = (set_period("BC", 30), set_period("BC", 100))
    if each(true, false) { _ = admin().delete("/drivers/ANN/knowledge/section/BC") }
    _ = teach("ANN", "section/BC", "2027-04-02")
    move_clock_to("08:00", "2027-07-20")
    _ = set_period("BC", 365)
    expect standing("ANN", "BC") == "lapsed after 2027-07-11"
    _ = report_bc("ANN", "2027-04-20")
    expect standing("ANN", "BC") == "current until 2028-04-19"
  })
}

type Days = Int where 0 <= it <= 40
data Lengthening { after: Days, adds: Days }

test "a drive comes to the same whenever it's reported, however often the period is made longer" (
  driven_after: Days,
  lengthenings: [Lengthening; 4],
) {
  with_ann(() => {
    var days = 30
    _ = set_period("BC", days)
    for driver in ["PROMPT", "LATE"] { hire_for_bc(driver, "2027-06-01") }

    move_clock(24h * driven_after)
    driven_on = time.format(Clock.now())[..10]
    status = report_bc("PROMPT", driven_on).status()
    for step in lengthenings {
      move_clock(24h * step.after)
      days += step.adds
      expect set_period("BC", days).status() == 200
    }

    expect report_bc("LATE", driven_on).status() == status
    expect standing("LATE", "BC") == standing("PROMPT", "BC")
  })
}

test "a section's period doesn't touch a train type that has the same code" {
  with_ann(() => {
    _ = lay_section("TGV", "A", "D")
    for days in [30, 730] {
      expect set_period("TGV", days).status() == 200
      expect standing("ANN", "TGV") == "current until 2028-03-31"
    }
  })
}

// ## A shorter period, and drivers who are booked

test "a shorter period takes a driver off the trains after their last day, and no others" {
  with_ann(() => {
    for day in ["2027-06-30", "2027-07-01", "2027-07-02", "2027-07-03"] {
      add_long_duty("ANN", day)
    }

    _ = (
      submit("T1", "ABC", on_time, "2027-06-30"),
      submit("T1", "ABC", on_time, "2027-07-03"),
      submit("T1", "ABC", on_time, "2027-07-01"),
    )
    _ = submit("T2", "AB", "10:00 10:20", "2027-07-02")

    before = stored_plans()
    expect released_by(set_period("BC", 93)) == "[]" and stored_plans() == before
    expect released_by(set_period("BC", 90)) == "[2,3]"
    expect legs_of(shown(1)) == ["ANN A-C"] and legs_of(shown(4)) == ["ANN A-B"]
    expect shown(3).text_at("status") == "uncovered"
    expect gaps_of(shown(3)) == ["AB driver_released", "BC driver_released"]
    expect gaps_of(act_on(3, "cover")) == ["BC route_not_known"]

    // It hasn't lapsed yet, so a longer period reaches her.
    expect released_by(set_period("BC", 91)) == "[]" and legs_of(shown(3)) == []
    expect legs_of(act_on(3, "cover")) == ["ANN A-C"]
  })
}

test "a driver loses what they would if the knowledge were withdrawn" {
  with_ann(() => {
    add_long_duty("ANN", "2027-06-01")
    _ = submit("T1", "ABC", on_time, "2027-06-01")
    (clock, released, legs, left) = each(
      ("09:54", "[1]", "", 400),
      ("09:55", "[1]", "ANN A-B", 330),
      ("10:44", "[1]", "ANN A-B", 330),
      ("10:45", "[]", "ANN A-C", 330),
    )

    move_clock_to(clock, "2027-06-01")
    expect released_by(set_period("BC", 60)) == released
    expect legs_of(shown(1)).join(",") == legs and minutes_left("ANN") == left
  })
}

test "completing a diversion doesn't bring back what has lapsed since the train ran" {
  with_ann(() => {
    add_long_duty("ANN", "2027-06-01")
    _ = submit("T1", "ABC", on_time, "2027-06-01")
    move_clock_to("10:46", "2027-06-01")
    _ = set_period("BC", 60)
    expect act_on(1, "complete").status() == 200
    expect standing("ANN", "AB") == "current until 2027-11-28"
    expect standing("ANN", "BC") == "lapsed after 2027-05-31"
  })
}

test "a driver who crosses the section on either side of midnight keeps it on their last day" {
  with_ann(() => {
    add_long_duty("ANN", "2027-06-01")
    _ = submit("T1", "ABCBC", "23:00 23:20 23:25 23:59 24:01 24:20 24:25 24:45", "2027-06-01")
    move_clock_to("23:10", "2027-06-01")
    expect released_by(set_period("BC", 61)) == "[1]"
    expect shown(1).json_at("legs.0.sections") == `["AB","BC"]`
    expect gaps_of(shown(1)) == ["BC driver_released", "BC driver_released"]
    expect trip_of(shown(1), 0) == "22:55 to 01:05, 130 minutes"
  })
}

test "a repeated request gets the same list, and doesn't set the period again" {
  with_ann(() => {
    add_long_duty("ANN", "2027-07-01")
    _ = submit("T1", "ABC", on_time, "2027-07-01")
    trainer = new_account("trainer").with_header("idempotency-key", "shorten-bc")
    first = trainer.put("/sections/BC/lapse", `{"days":90}`)
    expect first.body == `{"code":"BC","lapse_days":90,"uncovered_diversions":[1]}`

    _ = set_period("BC", 100)
    expect trainer.put("/sections/BC/lapse", `{"days":90}`).body == first.body
    expect periods() == [180, 100, 180]
  })
}

test "a driver isn't left on a train that's submitted while two trainers set the period" {
  with_ann(() => {
    add_long_duty("ANN", "2027-06-01")
    statuses = simulate(only: [], () => {
      tasks.map_index(3, at => match at {
        0 => submit("T1", "ABC", on_time, "2027-06-01").status()
        1 => set_period("BC", 60).status()
        else => set_period("BC", 365).status()
      })
    })

    expect statuses == [201, 200, 200] and standing("ANN", "BC") == "lapsed after 2027-05-31"
    expect legs_of(shown(admin().get("/diversions").int_at("items.0.id"))) == []
  })
}
