// A train that loses its driver between stops. It leaves A at 10:00, stops at B from 10:20 to
// 10:25, and reaches C at 10:45.
import keys
import server/scenarios
import ./retiming_scenes { lists_in, put_off, retime, submit }
import ./scenes {
  act_on, admin, gaps_of, hire, last_used, legs_of, minutes_left, move_clock_to, post_duty, teach,
  test_keys, trip_of, with_roads,
}

with scenarios, Keys, keys.KeyChecks = test_keys()

const on_time = "10:00 10:20 10:25 10:45"

// Ann waits at A, and is booked for all of it.
fn with_ann_booked(scene: fn()) {
  with_roads(() => {
    hire("ANN", ["AB", "BC"])
    _ = post_duty("ANN", "A", "08:00", "20:00", 400)
    expect legs_of(submit("T1", "ABC", on_time)) == ["ANN A-C"]
    scene()
  })
}

fn withdraw_at(clock: Str, section: Str) {
  move_clock_to(clock)
  expect admin().delete("/drivers/ANN/knowledge/section/{section}").status() == 200
}

fn record_again_at(clock: Str, section: Str) {
  move_clock_to(clock)
  expect teach("ANN", "section/{section}", "2027-02-01").status() == 204
}

test "a driver gets their train back once a mistyped retime is corrected" {
  with_ann_booked(() => {
    move_clock_to("10:10")
    expect legs_of(retime(put_off("10:20", 600, on_time), "ABC")) == []
    expect act_on(1, "cover").text_at("status") == "uncovered"

    expect lists_in(retime(on_time, "ABC")) == "uncovered [], overrun []"
    covered = act_on(1, "cover")
    expect covered.text_at("status") == "covered" and legs_of(covered) == ["ANN A-C"]
    expect trip_of(covered, 0) == "09:55 to 11:05, 70 minutes" and minutes_left("ANN") == 330

    move_clock_to("10:46")
    expect act_on(1, "complete").status() == 200
    for section in ["AB", "BC"] { expect last_used("ANN", section) == "2027-03-01" }
  })
}

test "a train that left without its driver stays uncovered" {
  with_ann_booked(() => {
    withdraw_at(each("09:58", "09:59"), "AB")
    record_again_at("10:10", "AB")
    uncovered = act_on(1, "cover")
    expect uncovered.text_at("status") == "uncovered" and legs_of(uncovered) == []
    expect gaps_of(uncovered).has("AB cannot_reach_in_time")
  })
}
