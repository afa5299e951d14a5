import keys
import sql
import server/scenarios
import server/test_db
import ./main as server
import ./scenes {
  act_on, admin, gaps_of, hire, lay_section, move_clock_to, post_duty, set_period, set_travel,
  shown, stand_by, teach, test_keys, trip_of, with_roads,
}
import ./timetable_scenes { divert, long_stops, retime, submit }

with scenarios, Keys, keys.KeyChecks = test_keys()

// Sends the statements in one transaction, and returns why it was refused.
fn refusal(statements: [Sql]) -> Text? {
  with db.Pool = db.new_pool(), db.Db = test_db.of_scene() {
    db.transaction(tx => {
      for statement in statements { tx.execute(db.unchecked(statement)) }
    }) catch e {
      return "{e}"
    }
  }

  none
}

fn is_refused(statement: Sql) -> Bool { refusal([statement]) is not none }

fn expect_broken(rule: Str, statements: [Sql]) {
  expect (refusal(statements) else "it was committed").contains(rule)
}

test "the database refuses a write that would break a plan, whoever sends it" {
  with_roads(() => {
    stand_by("ANN", "A", ["AB"])
    _ = (divert("T1", "AB", 10), divert("T2", "AB", 11))  // from 09:55 to 10:50, and an hour later

    expect is_refused("update duty set minutes = 109")
    expect is_refused("update duty set starts_at = '2027-03-01 09:56Z'")
    expect is_refused("update duty set ends_at = '2027-03-01 11:49Z'")
    expect is_refused("update trip set back_at = '2027-03-01 10:56Z' where id = 1")
    expect is_refused("update run set trip_id = null where diversion_id = 1")

    expect not is_refused("update trip set back_at = '2027-03-01 10:55Z' where id = 1")
    expect not is_refused(
      "update duty set minutes = 115, starts_at = '2027-03-01 09:55Z', ends_at = '2027-03-01 11:50Z'"
    )
  })
}

// Ann waits at B, and drives all of a train that passes through B and stops at C. Her trip is from
// 09:35 to 11:50. Bo waits at D, and nobody is booked for diversion 2, from B to C at 10:00.
fn with_one_of_two_trains_covered(scene: fn()) {
  with_roads(() => {
    stand_by("ANN", "B", ["AB", "BC", "CD"])
    _ = (divert("T1", "AbCD", 10), divert("T2", "BC", 10))
    stand_by("BO", "D", ["BC"])
    scene()
  })
}

const uncover: Sql = "update diversion set status = 'uncovered'"

test "a leg can only begin and end at a stop, where its trip says" {
  with_one_of_two_trains_covered(() => {
    rule = "legs_go_from_stop_to_stop"
    expect_broken(rule, [uncover, "update run set trip_id = null where position = 0"])
    expect_broken(rule, [uncover, "update run set trip_id = null where position = 1"])
    expect_broken(rule, [uncover, "update run set trip_id = null where position = 2"])
    expect_broken(rule, ["update run set starts_at_stop = false"])
    expect_broken(rule, ["update run set trip_id = 1, reason = null"])
    expect_broken(rule, ["update trip set back_at = '2027-03-01 11:29Z'"])
    expect_broken(rule, [
      uncover,
      "update run set trip_id = null where position >= 1",
      "update trip set to_station = 'B', arrives_at = '2027-03-01 10:30Z'",
    ])

    expect refusal([
      uncover,
      "update run set trip_id = null where position = 2",
      "update trip set to_station = 'C', arrives_at = '2027-03-01 11:00Z'",
    ]) is none
  })
}

// Bo's trip for diversion 2, with not a minute to spare.
const add_trip: Sql = """
  insert into trip values
    (9, 2, '2027-03-01 09:35Z', 'B', '2027-03-01 10:00Z', 'C', '2027-03-01 10:30Z', '2027-03-01 10:50Z')
  """

test "a trip can only be booked if its driver can get there and back" {
  with_one_of_two_trains_covered(() => {
    rule = "driver_can_get_there_and_back"
    match each(0..6) {
      0 => _ = set_travel("D", "B", 21)
      1 => _ = set_travel("D", "C", 21)
      2 => _ = admin().delete("/travel-times/D/B")
      3 => _ = admin().delete("/travel-times/D/C")
      4 => move_clock_to("09:36")
      else => {
        move_clock_to("09:34")
        expect refusal([add_trip]) is none
        return
      }
    }

    expect_broken(rule, [add_trip])
  })
}

test "a way can't grow or go while a driver who hasn't set off depends on it" {
  with_one_of_two_trains_covered(() => {
    longer = "longer_way_releases_legs"
    expect_broken(longer, ["update travel_time set minutes = 21 where to_station = 'A'"])
    expect_broken(longer, ["update travel_time set minutes = 21 where to_station = 'D'"])
    expect_broken("removed_way_releases_legs", ["delete from travel_time where to_station = 'A'"])
    expect_broken("removed_way_releases_legs", ["delete from travel_time where to_station = 'D'"])
    expect not is_refused("update travel_time set minutes = 20")
    expect not is_refused("delete from travel_time where to_station = 'C'")

    move_clock_to("09:55")
    expect not is_refused("delete from travel_time where to_station <> 'D'")
  })
}

test "a way can't grow or go while a driver who is on it keeps a leg that it's too long for" {
  with_one_of_two_trains_covered(() => {
    move_clock_to(each("09:35", "09:53"))
    longer: Sql = "update travel_time set minutes = 21 where to_station = 'A'"
    expect_broken("longer_way_there_counts", [longer])
    expect_broken("removed_way_there_counts", ["delete from travel_time where to_station = 'A'"])
    expect refusal([longer, uncover, "update run set trip_id = null"]) is none
  })
}

test "a way back can't grow or go unless it's counted, as far as the duty allows" {
  with_one_of_two_trains_covered(() => {
    move_clock_to("10:10")
    if each(true, false) { _ = admin().delete("/drivers/ANN/knowledge/section/CD") }

    longer: Sql = "update travel_time set minutes = 21 where to_station = 'D'"
    removed: Sql = "delete from travel_time where to_station = 'D'"
    expect_broken("longer_way_back_counts", [longer])
    expect_broken("removed_way_back_counts", [removed])
    expect not is_refused("delete from travel_time where to_station <> 'D'")

    match each(0..4) {
      0 => expect refusal([longer, "update trip set back_at = '2027-03-01 11:51Z'"]) is none
      1 => expect refusal([removed, "update duty set minutes = 135"]) is none
      2 => expect refusal([removed, "update duty set ends_at = '2027-03-01 11:50Z'"]) is none
      else => {
        move_clock_to("11:50")
        expect not is_refused(removed)
      }
    }
  })
}

test "a booked trip can't be given less time, another driver or another place to wait" {
  with_one_of_two_trains_covered(() => {
    expect_broken("trip_keeps_its_way_there", ["update trip set sets_off_at = '2027-03-01 09:36Z'"])
    expect_broken("trip_keeps_its_way_there", ["update trip set duty_id = 2"])
    expect_broken("duty_keeps_its_place", ["update duty set station = 'C' where id = 1"])

    hire("CY", [])
    expect_broken("duty_keeps_its_place", ["update duty set driver = 'CY' where id = 1"])
    _ = post_duty("ANN", "A", "20:00", "22:00", 60)
    expect_broken("duty_keeps_its_place", [
      "update duty set ends_at = '2027-03-01 20:01Z' where id = 1",
    ])
  })
}

// Books Bo for diversion 2, as if it ran on that day of the railway's.
fn booking_bo_on(day: Sql) -> Text? {
  refusal([add_trip, day, "update run set trip_id = 9, reason = null where diversion_id = 2"])
}

test "a run can only be given to a driver who knows it and its train on its day" {
  with_one_of_two_trains_covered(() => {
    (what, days, oldest, lapsed) = each(
      ("section/BC", 180, "2026-09-02", "2026-09-01"),
      ("section/BC", 30, "2027-01-30", "2027-01-29"),
      ("section/BC", 730, "2025-03-01", "2025-02-28"),
      ("train_type/TGV", 180, "2026-03-01", "2026-02-28"),
    )

    _ = set_period("BC", days)
    on_march_1: Sql = "update run set arrives_on = '2027-03-01'"
    on_march_2: Sql = "update run set arrives_on = '2027-03-02'"
    rule = "driver_knows_section_and_train"

    _ = admin().delete("/drivers/BO/knowledge/{what}")
    expect (booking_bo_on(on_march_1) else "").contains(rule)
    _ = teach("BO", what, lapsed)
    expect (booking_bo_on(on_march_1) else "").contains(rule)
    _ = teach("BO", what, oldest)
    expect (booking_bo_on(on_march_2) else "").contains(rule)
    expect booking_bo_on(on_march_1) is none
  })
}

test "an older build, which saves no day, can only book what might be current" {
  with_one_of_two_trains_covered(() => {
    no_day: Sql = "update run set arrives_on = null"
    _ = (
      admin().delete("/drivers/BO/knowledge/section/BC"),
      teach("BO", "section/BC", "2026-08-31"),
    )
    expect (booking_bo_on(no_day) else "").contains("driver_knows_section_and_train")
    _ = teach("BO", "section/BC", "2026-09-01")
    expect booking_bo_on(no_day) is none
  })
}

test "what a driver was booked for can't be changed under them" {
  with_one_of_two_trains_covered(() => {
    _ = (lay_section("AB2", "A", "B"), admin().put("/train-types/ICE", `{"name":"ICE"}`))
    expect_broken("driver_knows_section_and_train", [
      "update run set section = 'AB2' where section = 'AB'",
    ])
    expect_broken("train_type_is_final", ["update diversion set train_type = 'ICE'"])
    expect_broken("last_use_never_goes_back", ["update knowledge set last_used_on = '2027-01-31'"])
    expect_broken("last_use_never_goes_back", [
      "update knowledge set code = 'AB2' where code = 'AB'",
    ])
    expect_broken("run_begins_with_no_driver", [
      add_trip,
      "insert into run values (2, 1, 'BC', 'B', 'C', '2027-03-01 10:00Z', '2027-03-01 10:30Z', true, true, 9)",
    ])
  })
}

test "knowledge can't go while its driver keeps an unfinished section that needs it" {
  with_one_of_two_trains_covered(() => {
    rule = "withdrawal_releases_unfinished_runs"
    move_clock_to("10:28")
    expect_broken(rule, ["delete from knowledge where code = 'AB'"])
    expect not is_refused("delete from knowledge where driver = 'BO'")

    move_clock_to("10:30")
    expect not is_refused("delete from knowledge where code = 'AB'")
    expect_broken(rule, ["delete from knowledge where code = 'CD'"])
    expect_broken(rule, ["delete from knowledge where code = 'TGV'"])
  })
}

test "a period can't be made so short that a driver keeps an unfinished section that has lapsed" {
  with_one_of_two_trains_covered(() => {
    _ = (
      admin().delete("/drivers/BO/knowledge/section/BC"),
      teach("BO", "section/BC", "2027-01-01"),
    )
    expect act_on(2, "cover").text_at("legs.0.driver") == "BO"

    // That's 59 days ago, and the database allows one for the time zone.
    expect not is_refused("update section set lapse_days = 58")
    expect_broken("shorter_period_releases_unfinished_runs", ["update section set lapse_days = 57"])
    expect not is_refused("update section set lapse_days = 30 where code <> 'BC'")

    move_clock_to("10:30")
    expect not is_refused("update section set lapse_days = 30")
    expect is_refused("update section set lapse_days = 29")
  })
}

test "a period can only be made longer if what has lapsed stays lapsed, and that can't be booked" {
  with_one_of_two_trains_covered(() => {
    _ = (
      admin().delete("/drivers/BO/knowledge/section/BC"),
      teach("BO", "section/BC", "2026-08-31"),
    )
    expect_broken("longer_period_revives_nothing", ["update section set lapse_days = 181"])
    expect not is_refused("update section set lapse_days = 181 where code <> 'BC'")

    expect set_period("BC", 365).status() == 200
    refused = booking_bo_on("update run set arrives_on = '2027-03-01'")
    expect (refused else "").contains("driver_knows_section_and_train")
  })
}

test "what a train has finished, up to its last stop, keeps its driver" {
  with_one_of_two_trains_covered(() => {
    release: Sql = "update run set trip_id = null"
    if each(true, false) {
      move_clock_to("10:59")  // It has passed B, and has yet to stop at C.
      expect refusal([uncover, release]) is none
    } else {
      move_clock_to("11:01")
      expect_broken("finished_run_keeps_its_driver", [uncover, release])
      expect refusal(["update diversion set status = 'canceled'", release]) is none
    }
  })
}

test "a run can't be given a driver once the train has left the stop before it" {
  with_one_of_two_trains_covered(() => {
    move_clock_to("10:10")
    _ = admin().delete("/drivers/ANN/knowledge/section/CD")
    _ = teach("ANN", "section/CD", "2027-03-01")
    grow_back: List<Sql> = [
      "update run set trip_id = 1, reason = null where diversion_id = 1",
      "update trip set to_station = 'D', arrives_at = '2027-03-01 11:30Z'",
    ]

    if each(true, false) {
      move_clock_to("11:01")
      expect refusal(grow_back) is none
    } else {
      move_clock_to("11:03")
      expect_broken("only_its_driver_between_stops", grow_back)
    }
  })
}

test "between stops, a run can only be given back to the driver that the train left with" {
  with_one_of_two_trains_covered(() => {
    withdrawn_at = each("09:59", "10:00")
    move_clock_to(withdrawn_at)
    _ = (
      admin().delete("/drivers/ANN/knowledge/section/AB"),
      teach("ANN", "section/AB", "2027-03-01"),
    )
    give_back: List<Sql> = [
      "update run set trip_id = 1, reason = null where diversion_id = 1 and position < 2",
      "update trip set to_station = 'C', arrives_at = '2027-03-01 11:00Z'",
    ]

    clock = each("10:59", "11:01")
    move_clock_to(clock)
    if withdrawn_at == "09:59" {
      expect_broken("train_left_with_its_driver", [
        "update run set left_with = 1 where position = 0",
      ])
    } else {
      expect_broken("train_left_with_its_driver", [
        "update run set departs_at = '2027-03-01 10:01Z' where section = 'AB'",
      ])
    }

    if withdrawn_at == "10:00" and clock == "10:59" {
      expect refusal(give_back) is none
    } else {
      expect_broken("only_its_driver_between_stops", give_back)
    }
  })
}

test "a leg can only go beyond its furthest stop if its driver is with the train, and can get back" {
  with_roads(() => {
    stand_by("ANN", "A", ["AB"])
    stand_by("BO", "B", ["BC"])
    _ = (submit("T1", "ABC", long_stops), teach("ANN", "section/BC", "2027-03-01"))
    _ = admin().post("/duties/2/end", "")
    move_clock_to("10:10")

    grow: List<Sql> = [
      "update run set trip_id = 1, reason = null",
      "update trip set to_station = 'C', arrives_at = '2027-03-01 11:00Z', back_at = '2027-03-01 11:20Z'",
    ]

    match each(0..6) {
      0 => _ = set_travel("A", "C", 21)
      1 => _ = admin().delete("/travel-times/A/C")
      2 => move_clock_to("10:21")
      3 => expect not is_refused("update duty set was_ended = true")
      4 => expect not is_refused("update trip set furthest_station = 'B', furthest_at = arrives_at")
      else => {
        expect refusal(grow) is none
        return
      }
    }

    expect_broken("longer_leg_has_a_way_back", grow)
  })
}

test "a run can only be retimed to a day on which its driver knows it" {
  with_one_of_two_trains_covered(() => {
    later: Sql = "update run set arrives_at = '2027-03-01 10:29Z' where section = 'AB'"
    expect_broken("retimed_run_is_known_by_period", [
      later,
      "update run set arrives_on = '2027-08-01'",
    ])
    expect refusal([later, "update run set arrives_on = '2027-07-31'"]) is none

    _ = set_period("AB", 179)
    expect_broken("retimed_run_is_known_by_period", [
      "update run set arrives_at = '2027-03-01 10:28Z' where section = 'AB'",
    ])
  })
}

test "a train that leaves earlier can take a driver's wait, but not their way there" {
  with_one_of_two_trains_covered(() => {
    rule = "trip_keeps_its_way_there_in_full"
    earlier: List<Sql> = [
      "update run set departs_at = '2027-03-01 09:59Z' where section = 'AB'",
      "update trip set departs_at = '2027-03-01 09:59Z', minutes_there = 20",
    ]

    expect_broken(rule, earlier)
    expect_broken(rule, ["update trip set minutes_there = 21"])
    _ = set_travel("A", "B", 19)
    expect_broken(rule, ["update trip set minutes_there = 19"])
    expect refusal(earlier) is none
  })
}

test "a furthest stop can't be put off unless the way back is counted, as far as the duty allows" {
  with_one_of_two_trains_covered(() => {
    later: Sql = "update trip set furthest_station = 'D', furthest_at = '2027-03-01 11:31Z'"
    expect_broken("new_furthest_stop_has_a_way_back", [later])
    match each(0..3) {
      0 => expect refusal([later, "update trip set back_at = '2027-03-01 11:51Z'"]) is none
      1 => expect refusal([later, "update duty set minutes = 135"]) is none
      else => expect refusal([later, "update duty set ends_at = '2027-03-01 11:50Z'"]) is none
    }
  })
}

test "a driver who is still out on an overrun duty can't have a trip on a later one" {
  with_roads(() => {
    hire("ANN", ["BC"])
    _ = (post_duty("ANN", "B", "08:00", "11:00", 400), post_duty("ANN", "B", "11:00", "20:00", 400))
    _ = (divert("T1", "BC", 10), divert("T2", "BC", 15))
    move_clock_to("10:10")
    later: Sql = "update trip set out_until = '2027-03-01 14:56Z' where id = 1"
    expect_broken("overrun_releases_later_duties_legs", [later])

    at_noon: Sql = """
      insert into trip values
        (9, 2, '2027-03-01 12:00Z', 'B', '2027-03-01 12:05Z', 'B', '2027-03-01 12:30Z', '2027-03-01 12:30Z')
      """
    _ = set_travel("B", "C", 91)
    expect_broken("driver_is_back_from_overrun_duty", [at_noon])
    _ = if each(true, false) { set_travel("B", "C", 90) } else { admin().post("/duties/1/end", "") }
    expect not is_refused(at_noon)
  })
}

// Ann set off at 08:55 for A to B, and knows the rest of the way, which has no driver.
const older_builds_rows: Sql = """
  insert into station values ('A', 'A'), ('B', 'B'), ('C', 'C');
  insert into section values ('AB', 'A', 'B'), ('BC', 'B', 'C');
  insert into train_type values ('TGV', 'TGV');
  insert into travel_time values ('A', 'B', 20), ('B', 'A', 20), ('A', 'C', 20), ('C', 'A', 20);
  insert into driver values ('ANN', 'Ann');
  insert into knowledge values ('ANN', 'train_type', 'TGV', '2027-02-01'),
    ('ANN', 'section', 'AB', '2027-02-01'), ('ANN', 'section', 'BC', '2027-02-01');
  insert into duty values (1, 'ANN', 'A', '2027-03-01 08:00Z', '2027-03-01 20:00Z', 400);
  insert into diversion values (1, 'T1', 'TGV', 'uncovered', '2027-03-01 09:00Z', '2027-03-01 10:00Z');
  insert into run values
    (1, 0, 'AB', 'A', 'B', '2027-03-01 09:00Z', '2027-03-01 09:20Z', true, true),
    (1, 1, 'BC', 'B', 'C', '2027-03-01 09:30Z', '2027-03-01 10:00Z', true, true);
  insert into trip values
    (1, 1, '2027-03-01 08:55Z', 'A', '2027-03-01 09:00Z', 'B', '2027-03-01 09:20Z', '2027-03-01 09:40Z');
  update run set trip_id = 1 where position = 0
  """

test "a trip that was saved before its furthest stop was recorded goes by its leg" {
  older = Migrations.steps[..30]  // those before add_trip_furthest_stop
  test_db.run(server.main, older, inserts: [older_builds_rows], () => {
    _ = set_travel("A", "B", 30)
    expect trip_of(shown(1), 0) == "08:55 to 09:50, 55 minutes"
    expect trip_of(act_on(1, "cover"), 0) == "08:55 to 10:20, 85 minutes"
  })
}

test "a trip that an older build saved is retimed, even if it doesn't name its diversion" {
  test_db.run(server.main, Migrations.steps[..30], inserts: [older_builds_rows], () => {
    expect not is_refused("update trip set diversion_id = null")
    expect trip_of(retime("09:05 09:30 09:40 10:10", "ABC"), 0) == "08:55 to 09:50, 55 minutes"
    expect trip_of(act_on(1, "cover"), 0) == "08:55 to 10:30, 95 minutes"
  })
}

test "a section that an older build saved has a period of 180 days" {
  test_db.run(server.main, Migrations.steps[..30], inserts: [older_builds_rows], () => {
    expect admin().get("/sections").int_at("items.0.lapse_days") == 180
    expect admin().get("/drivers/ANN/knowledge").text_at("items.0.current_until") == "2027-07-31"
  })
}

test "a driver whose duty an older build left overrun can't be booked until they're back" {
  overrun: Sql = """
    select nextval('duty_id_seq'), nextval('diversion_id_seq'), nextval('trip_id_seq');
    update duty set ends_at = '2027-03-01 09:40Z';
    with late as (update run set arrives_at = '2027-03-01 09:25Z' where position = 0)
    update trip set arrives_at = '2027-03-01 09:25Z'
    """
  test_db.run(server.main, Migrations.steps[..30], inserts: [older_builds_rows, overrun], () => {
    _ = post_duty("ANN", "A", "09:40", "20:00", 400)
    expect gaps_of(submit("T2", "AB", "09:49 10:09")) == ["AB already_booked"]
    expect trip_of(submit("T3", "AB", "09:50 10:10"), 0) == "09:45 to 10:30, 45 minutes"
  })
}

test "knowledge that an older build left lapsed stays so, unless a late report reaches that day" {
  rows: Sql = """
    insert into station values ('B', 'B'), ('C', 'C');
    insert into section values ('BC', 'B', 'C', 60);
    insert into driver values ('ANN', 'Ann');
    insert into knowledge values ('ANN', 'train_type', 'TGV', '2026-12-01', null, null),
      ('ANN', 'section', 'BC', '2026-12-01', 30, '2027-01-20')
    """
  older = Migrations.steps[..62]  // those before create_kept_period
  test_db.run(server.main, older, inserts: [rows], () => {
    _ = set_period("BC", 365)
    (day, until) =
      each(("2026-12-20", "2027-01-19"), ("2026-12-21", "2027-02-19"), ("2026-12-31", "2027-12-31"))
    drive = `{"day":"DAY","train_type":"TGV","sections":["BC"]}`.replace("DAY", day)
    expect admin().post("/drivers/ANN/uses", drive).status() == 204
    expect admin().get("/drivers/ANN/knowledge").text_at("items.0.current_until") == until
  })
}
