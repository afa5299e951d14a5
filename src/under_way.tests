// Covering again moves the ends of legs whose drivers have set off. The train leaves A at 10:00,
// stops at B from 10:20 to 10:40 and at C from 11:00 to 11:05, and reaches D at 11:20.
import keys
import tasks
import server/scenarios
import ./scenes {
  act_on, admin, gaps_of, last_used, legs_of, minutes_left, move_clock_to, set_travel, shown,
  stand_by, teach, test_keys, trip_of, with_roads,
}
import ./timetable_scenes { divert, long_stops, submit }

with scenarios, Keys, keys.KeyChecks = test_keys()

fn end_duty_at(clock: Str, id: Int) {
  move_clock_to(clock)
  expect admin().post("/duties/{id}/end", "").status() == 200
}

// Ann is booked from A to B, and has since learned BC. Bo, on duty 2, is booked from B to D.
fn with_ann_then_bo(minutes: Int, ends: Str, scene: fn()) {
  with_roads(() => {
    stand_by("ANN", "A", ["AB"], minutes, ends)
    stand_by("BO", "B", ["BC", "CD"], 400)
    expect legs_of(submit("T1", "ABCD", long_stops)) == ["ANN A-B", "BO B-D"]
    _ = teach("ANN", "section/BC", "2027-03-01")
    scene()
  })
}

fn expect_ann_unchanged(gaps: [Text]) {
  uncovered = act_on(1, "cover")
  expect uncovered.text_at("status") == "uncovered" and gaps_of(uncovered) == gaps
  expect legs_of(uncovered) == ["ANN A-B"] and trip_of(uncovered, 0) == "09:55 to 10:40, 45 minutes"
}

test "a driver who is with the train takes it further, and completing renews that" {
  with_ann_then_bo(each(400, 85), each("20:00", "11:20"), () => {
    stand_by("CY", "C", ["CD"], 400)
    end_duty_at(each("10:10", "10:19"), 2)
    covered = act_on(1, "cover")
    expect covered.text_at("status") == "covered" and legs_of(covered) == ["ANN A-C", "CY C-D"]
    expect trip_of(covered, 0) == "09:55 to 11:20, 85 minutes"

    // Cy waits at C, which it leaves at 11:05.
    expect trip_of(covered, 1) == "11:00 to 11:40, 40 minutes"

    move_clock_to("11:20")
    expect act_on(1, "complete").status() == 200 and last_used("ANN", "AB") == "2027-03-01"
  })
}

test "a driver who has left the train doesn't take it further" {
  with_ann_then_bo(400, "20:00", () => {
    stand_by("CY", "C", ["CD"], 400)
    end_duty_at(each("10:20", "10:25"), 2)
    expect_ann_unchanged(["BC cannot_reach_in_time"])
  })
}

test "if the train still isn't covered, no end moves, and only what's still the trouble is named" {
  with_ann_then_bo(400, "20:00", () => {
    end_duty_at("10:10", 2)
    expect_ann_unchanged(["CD route_not_known"])
  })
}

test "a leg only grows within its duty's minutes and times" {
  (minutes, ends) = each((84, "20:00"), (400, "11:19"))
  with_ann_then_bo(minutes, ends, () => {
    stand_by("CY", "C", ["CD"], 400)
    end_duty_at("10:10", 2)
    expect_ann_unchanged(["BC not_enough_duty"])
  })
}

test "a leg only grows if there's a way back, and no other train loses its driver" {
  with_ann_then_bo(400, "20:00", () => {
    stand_by("CY", "C", ["CD"], 400)
    end_duty_at("10:10", 2)
    if each(true, false) {
      _ = admin().delete("/travel-times/A/C")
      expect_ann_unchanged(["BC no_travel_time"])
    } else {
      expect legs_of(divert("T2", "AB", 11)) == ["ANN A-B"]
      expect_ann_unchanged(["BC already_booked"])
    }
  })
}

test "a leg that grows is counted afresh, and its way back is from its new end" {
  with_ann_then_bo(400, "20:00", () => {
    stand_by("CY", "C", ["CD"], 400)
    end_duty_at("10:10", 2)
    _ = set_travel("A", "B", 90)
    expect trip_of(shown(1), 0) == "09:55 to 11:50, 115 minutes"
    expect trip_of(act_on(1, "cover"), 0) == "09:55 to 11:20, 85 minutes"

    _ = (set_travel("A", "B", 200), set_travel("A", "C", 30))
    expect trip_of(shown(1), 0) == "09:55 to 11:30, 95 minutes"
  })
}

test "a section isn't named if a driver who has set off could make another trip for it" {
  with_roads(() => {
    _ = (set_travel("A", "B", 5), set_travel("A", "C", 5))
    stand_by("ANN", "A", ["AB"], 400)
    stand_by("BO", "B", ["BC", "CD"], 400)
    _ = (submit("T1", "ABCD", long_stops), teach("ANN", "section/CD", "2027-03-01"))
    end_duty_at("10:10", 2)
    expect gaps_of(act_on(1, "cover")) == ["BC route_not_known"]
  })
}

test "a leg shrinks for a driver who can only board earlier, and its trip stays" {
  with_roads(() => {
    _ = set_travel("B", "C", 90)
    stand_by("ANN", "A", ["AB", "BC"], 400)
    stand_by("CY", "C", ["CD"], 400)
    expect legs_of(submit("T1", "ABCD", long_stops)) == ["ANN A-C", "CY C-D"]
    stand_by("BO", "B", ["BC", "CD"], 400)

    end_duty_at("10:10", 2)
    covered = act_on(1, "cover")
    expect legs_of(covered) == ["ANN A-B", "BO B-D"]
    expect trip_of(covered, 0) == "09:55 to 11:20, 85 minutes"
    expect trip_of(covered, 1) == "10:35 to 11:40, 65 minutes"

    move_clock_to("10:50")
    _ = set_travel("A", "B", 90)
    expect trip_of(shown(1), 0) == "09:55 to 11:20, 85 minutes"
    _ = set_travel("A", "C", 60)
    expect trip_of(shown(1), 0) == "09:55 to 12:00, 125 minutes"
  })
}

// Ann is booked for the whole train. At `clock`, a trainer withdraws a section and records it
// again.
fn with_date_corrected(clock: Str, section: Str, scene: fn()) {
  with_roads(() => {
    stand_by("ANN", "A", ["AB", "BC", "CD"], 400)
    expect trip_of(submit("T1", "ABCD", long_stops), 0) == "09:55 to 11:40, 105 minutes"
    move_clock_to(clock)
    _ = admin().delete("/drivers/ANN/knowledge/section/{section}")
    _ = teach("ANN", "section/{section}", "2027-02-02")
    scene()
  })
}

test "a leg grows back, even from nothing, with the same times" {
  (clock, section) = each(("09:57", "AB"), ("11:02", "CD"), ("11:04", "CD"), ("11:05", "CD"))
  with_date_corrected(clock, section, () => {
    covered = act_on(1, "cover")
    expect covered.text_at("status") == "covered" and legs_of(covered) == ["ANN A-D"]
    expect trip_of(covered, 0) == "09:55 to 11:40, 105 minutes" and minutes_left("ANN") == 295
  })
}

test "a leg doesn't grow back once the train has left the stop without its driver" {
  with_date_corrected("11:04", "CD", () => {
    move_clock_to(each("11:05", "11:06"))
    uncovered = act_on(1, "cover")
    expect uncovered.text_at("status") == "uncovered" and legs_of(uncovered) == ["ANN A-C"]
  })
}

test "a leg doesn't grow back once its duty is ended" {
  with_date_corrected("11:02", "CD", () => {
    end_duty_at("11:02", 1)
    expect gaps_of(act_on(1, "cover")) == ["CD route_not_known"]
  })
}

test "a leg that grows doesn't take the minutes or the time of a train that's submitted meanwhile" {
  with_ann_then_bo(400, "20:00", () => {
    stand_by("CY", "C", ["CD"], 400)
    end_duty_at("10:10", 2)
    replies =
      tasks.map_index(3, at => if at == 1 { divert("T2", "AB", 11) } else { act_on(1, "cover") })

    is_grown = legs_of(shown(1)) == ["ANN A-C", "CY C-D"]
    expect is_grown != (legs_of(replies[1]) == ["ANN A-B"])
    expect minutes_left("ANN") == 400 - if is_grown { 85 } else { 45 + 55 }
  })
}
