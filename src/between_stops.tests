// A train that loses its driver between stops. It leaves A at 10:00, stops at B from 10:20 to
// 10:25, and reaches C at 10:45.
import keys
import tasks
import server/scenarios
import ./scenes {
  act_on, admin, clock_at, gaps_of, last_used, legs_of, lists_in, minutes_left, move_clock_to,
  no_harm, post_duty, shown, stand_by, teach, test_keys, trip_of, with_roads,
}
import ./timetable_scenes { on_time, put_off, retime, submit }

with scenarios, Keys, keys.KeyChecks = test_keys()

// Ann waits at A, and is booked for all of it.
fn with_ann_from_a_to_c(scene: fn()) {
  with_roads(() => {
    stand_by("ANN", "A", ["AB", "BC"], 400)
    expect legs_of(submit("T1", "ABC", on_time)) == ["ANN A-C"]
    scene()
  })
}

fn withdraw_at(clock: Str, section: Str) {
  move_clock_to(clock)
  expect admin().delete("/drivers/ANN/knowledge/section/{section}").status() == 200
}

fn record_again_at(clock: Str, section: Str) {
  move_clock_to(clock)
  expect teach("ANN", "section/{section}", "2027-02-01").status() == 204
}

test "a driver gets their train back once a mistyped retime is corrected" {
  with_ann_from_a_to_c(() => {
    move_clock_to("10:10")
    expect legs_of(retime(put_off("10:20", 600), "ABC")) == []
    expect act_on(1, "cover").text_at("status") == "uncovered"

    expect lists_in(retime(on_time, "ABC")) == no_harm
    covered = act_on(1, "cover")
    expect covered.text_at("status") == "covered" and legs_of(covered) == ["ANN A-C"]
    expect trip_of(covered, 0) == "09:55 to 11:05, 70 minutes" and minutes_left("ANN") == 330

    move_clock_to("10:46")
    expect act_on(1, "complete").status() == 200
    for section in ["AB", "BC"] { expect last_used("ANN", section) == "2027-03-01" }
  })
}

test "a train that left without its driver stays uncovered" {
  with_ann_from_a_to_c(() => {
    withdraw_at(each("09:58", "09:59"), "AB")
    record_again_at("10:10", "AB")
    uncovered = act_on(1, "cover")
    expect uncovered.text_at("status") == "uncovered" and legs_of(uncovered) == []
    expect gaps_of(uncovered).has("AB cannot_reach_in_time")
  })
}

test "a driver gets the stretch back even if nobody can go on, and another can then take over" {
  with_ann_from_a_to_c(() => {
    withdraw_at("10:05", "AB")
    withdraw_at("10:05", "BC")
    expect legs_of(act_on(1, "cover")) == []

    record_again_at("10:10", "AB")
    uncovered = act_on(1, "cover")
    expect legs_of(uncovered) == ["ANN A-B"] and gaps_of(uncovered) == ["BC route_not_known"]
    expect trip_of(uncovered, 0) == "09:55 to 11:05, 70 minutes"

    stand_by("BO", "B", ["AB", "BC"], 400)
    expect legs_of(act_on(1, "cover")) == ["ANN A-B", "BO B-C"]
  })
}

test "a driver only gets the stretch back if the train finishes it within their duty" {
  with_ann_from_a_to_c(() => {
    move_clock_to("10:10")
    _ = retime(put_off("10:20", 600), "ABC")
    (arrives, legs) = each(("16:35", "ANN A-B"), ("16:36", ""))
    expect lists_in(retime("10:00 {arrives} 17:00 17:20", "ABC")) == "uncovered [], overrun [1]"
    expect legs_of(act_on(1, "cover")).join(",") == legs

    // Standing her down is final.
    _ = (retime(on_time, "ABC"), admin().post("/duties/1/end", ""))
    _ = post_duty("ANN", "A", "10:11", "20:00", 400)
    expect legs_of(act_on(1, "cover")) == []
  })
}

test "a train that turns out not to have left, and then leaves with nobody, stays uncovered" {
  with_ann_from_a_to_c(() => {
    withdraw_at("10:02", "AB")
    _ = retime("10:05 10:20 10:25 10:45", "ABC")
    record_again_at("10:10", "AB")
    expect legs_of(act_on(1, "cover")) == []
  })
}

test "a driver who is aboard isn't given a stretch that the train left with someone else" {
  with_ann_from_a_to_c(() => {
    stand_by("BO", "B", ["BC"], 400)
    withdraw_at("10:10", "BC")
    expect legs_of(act_on(1, "cover")) == ["ANN A-B", "BO B-C"]

    record_again_at("10:30", "BC")
    _ = admin().delete("/drivers/BO/knowledge/section/BC")
    expect legs_of(act_on(1, "cover")) == ["ANN A-B"]
    _ = teach("BO", "section/BC", "2027-02-01")
    expect legs_of(act_on(1, "cover")) == ["ANN A-B", "BO B-C"]
  })
}

test "a driver isn't given the stretch back as her knowledge of it is withdrawn" {
  with_ann_from_a_to_c(() => {
    move_clock_to("10:10")
    _ = (retime(put_off("10:20", 600), "ABC"), retime(on_time, "ABC"))
    statuses = tasks.map_index(3, at => if at == 1 {
      admin().delete("/drivers/ANN/knowledge/section/AB").status()
    } else {
      act_on(1, "cover").status()
    })

    expect statuses == [200, 200, 200] and legs_of(shown(1)) == []
  })
}

type Mistake = late_times | lost_train_type
type Offset = Int where 0 <= it <= 40

test "a mistake that's put right gives the train back, unless it left or arrived in between" (
  mistake: Mistake,
  made: Offset,
  noticed: Offset,
) {
  (from, until) = (600 + made, 600 + made + noticed / 4)
  is_between_stops = not 620 <= from < 625
  is_in_time = not [620, 625, 645].any(minute => from < minute <= until)
  with_ann_from_a_to_c(() => {
    move_clock_to(clock_at(from))
    _ = match mistake {
      :late_times => retime(put_off(clock_at(from + 1), 600), "ABC")
      :lost_train_type => admin().delete("/drivers/ANN/knowledge/train_type/TGV")
    }

    expect act_on(1, "cover").text_at("status") == "uncovered"
    move_clock_to(clock_at(until))
    _ = (retime(on_time, "ABC"), teach("ANN", "train_type/TGV", "2027-02-01"))

    // If a train is put off for that long at a stop, its driver goes home from there.
    is_hers = is_in_time and (is_between_stops or mistake != :late_times)
    expect (legs_of(act_on(1, "cover")) == ["ANN A-C"]) == is_hers
  })
}
