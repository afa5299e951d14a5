import keys
import tasks
import server/scenarios { Reply }
import ./scenes {
  act_on, admin, gaps_of, hire, legs_of, lists_in, minutes_left, move_clock_to, no_harm, post_duty,
  released_by, set_travel, shown, test_keys, trip_of, with_roads,
}
import ./timetable_scenes { divert }

with scenarios, Keys, keys.KeyChecks = test_keys()

// Ann waits at B. It's 10:10, and she's driving diversion 1 to C on a trip from 09:55 to 10:50. Her
// other trains leave B for A at `hours`, and take 55 of her minutes each.
fn with_ann_on_the_way(minutes: Int, hours: [Int], ends: Str, scene: fn()) {
  with_roads(() => {
    hire("ANN", ["AB", "BC"])
    _ = (post_duty("ANN", "B", "08:00", ends, minutes), divert("T", "BC", 10))
    for hour in hours { expect legs_of(divert("T{hour}", "BA", hour)) == ["ANN B-A"] }
    move_clock_to("10:10")
    scene()
  })
}

fn remove_way_back() -> Reply { admin().delete("/travel-times/C/B") }

test "a longer way back counts, and releases the legs that it overlaps" {
  with_ann_on_the_way(400, [11, 13], "20:00", () => {
    reply = set_travel("B", "C", 90)
    expect released_by(reply) == "[2]" and reply.json_at("overrun_duties") == "[]"
    expect trip_of(shown(1), 0) == "09:55 to 12:00, 125 minutes" and minutes_left("ANN") == 220
    expect gaps_of(act_on(2, "cover")) == ["AB already_booked"]

    for minutes in [20, 60] {
      expect lists_in(set_travel("B", "C", minutes)) == no_harm
      expect trip_of(shown(1), 0) == "09:55 to 12:00, 125 minutes"
    }
  })
}

test "the latest legs are released until the minutes fit" {
  with_ann_on_the_way(200, [13, 15], "20:00", () => {
    expect lists_in(set_travel("B", "C", 90)) == "uncovered [3], overrun []"
    expect minutes_left("ANN") == 20
  })
}

test "a leg that the new time releases anyway frees its minutes first" {
  with_ann_on_the_way(200, [15], "20:00", () => {
    expect legs_of(divert("T13", "BC", 13)) == ["ANN B-C"]
    expect lists_in(set_travel("B", "C", 90)) == "uncovered [3], overrun []"
    expect legs_of(shown(2)) == ["ANN B-A"] and minutes_left("ANN") == 20
  })
}

test "a trip is counted up to the duty's minutes or its end, and the duty is listed" {
  (minutes, ends, is_removed, trip, left) = each(
    (100, "20:00", false, "09:55 to 11:35, 100 minutes", 0),
    (400, "11:30", false, "09:55 to 11:30, 95 minutes", 305),
    (400, "20:00", true, "09:55 to 16:35, 400 minutes", 0),
  )

  with_ann_on_the_way(minutes, [], ends, () => {
    reply = if is_removed { remove_way_back() } else { set_travel("B", "C", 90) }
    expect lists_in(reply) == "uncovered [], overrun [1]"
    expect shown(1).text_at("status") == "covered"
    expect trip_of(shown(1), 0) == trip and minutes_left("ANN") == left
    expect lists_in(set_travel("B", "C", 400)) == "uncovered [], overrun [1]"
  })
}

test "a trip that takes the last minute of a duty doesn't overrun it" {
  with_ann_on_the_way(125, [], "12:00", () => {
    expect lists_in(set_travel("B", "C", 90)) == no_harm
  })
}

test "every duty that's overrun is listed, in order" {
  with_ann_on_the_way(400, [18], "20:00", () => {
    for driver in ["BO", "CY"] {
      hire(driver, ["BC"])
      _ = post_duty(driver, if driver == "BO" { "C" } else { "B" }, "08:00", "20:00", 400)
    }

    expect legs_of(divert("CY", "BC", 11)) == ["CY B-C"]
    expect legs_of(divert("BO", "CB", 11)) == ["BO C-B"]
    move_clock_to("10:56")  // Ann is back.
    expect lists_in(remove_way_back()) == "uncovered [], overrun [2,3]"
  })
}

test "the way back counts until the driver is back, or their duty is ended" {
  with_ann_on_the_way(400, [], "20:00", () => {
    (clock, is_ended, overrun) =
      each(("10:49", false, "[1]"), ("10:50", false, "[]"), ("10:40", true, "[]"))
    move_clock_to(clock)
    if is_ended { _ = admin().post("/duties/1/end", "") }
    expect remove_way_back().json_at("overrun_duties") == overrun
  })
}

test "the way back is from the furthest stop, even if the leg is cut short or canceled" {
  with_roads(() => {
    hire("ANN", ["AB", "BC"])
    _ = (post_duty("ANN", "A", "08:00", "20:00", 400), divert("T1", "ABC", 10))
    move_clock_to("10:10")
    for change in each("BC", "AB", "BC AB", "cancel", "BC cancel").words() {
      _ = if change == "cancel" {
        act_on(1, "cancel")
      } else {
        admin().delete("/drivers/ANN/knowledge/section/{change}")
      }
    }

    _ = set_travel("A", "B", 90)
    expect minutes_left("ANN") == 400 - 85
    _ = set_travel("A", "C", 60)
    expect minutes_left("ANN") == 400 - 125
  })
}

test "a driver isn't left on a train that was submitted as their way back grew" {
  with_ann_on_the_way(400, [], "20:00", () => {
    _ = tasks.map_index(3, at => match at {
      0 => divert("T11", "BA", 11)
      1 => set_travel("B", "C", 90)
      else => set_travel("C", "B", 60)
    })

    submitted = shown(admin().get("/diversions").int_at("items.0.id"))
    expect legs_of(submitted) == [] and trip_of(shown(1), 0) == "09:55 to 12:00, 125 minutes"
  })
}
