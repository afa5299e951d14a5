// Retiming a train whose drivers have set off. retiming_scenes.tests has its times.
import keys
import tasks
import server/scenarios
import server/test_db
import ./retiming_scenes { with_ann_and_cy }
import ./scenes {
  act_on, admin, gaps_of, hire, legs_of, lists_in, minutes_left, moment_of, move_clock_to, no_harm,
  post_duty, set_travel, shown, stand_by, stored_plans, teach, test_keys, today_at, trip_of,
  with_roads,
}
import ./timetable_scenes { Timetable, on_time, put_off, retime, submit }

with scenarios, Keys, keys.KeyChecks = test_keys()

test "waiting counts, and time that's made up is given back" {
  with_ann_and_cy(400, "C", () => {
    move_clock_to(each("09:57", "10:03"))
    late = retime(put_off("10:00", 20))
    expect late.text_at("status") == "covered" and lists_in(late) == no_harm
    expect trip_of(late, 0) == "09:55 to 11:25, 90 minutes"

    sooner = retime("10:20 10:40 10:41 10:55 11:00 11:20")
    expect trip_of(sooner, 0) == "09:55 to 11:15, 80 minutes"
    expect trip_of(sooner, 1) == "10:55 to 11:40, 45 minutes"

    move_clock_to("11:15")
    expect act_on(1, "complete").status() == 409
    move_clock_to("11:21")
    expect act_on(1, "complete").status() == 200
  })
}

test "another train gives way to a driver who has set off, and not to one who hasn't" {
  with_ann_and_cy(400, "C", () => {
    _ = (submit("T2", "AB", "11:15 11:35"), submit("T3", "CD", "11:40 12:00"))
    move_clock_to("09:57")
    reply = retime(put_off("10:00", 20))
    expect lists_in(reply) == "uncovered [1,2], overrun []" and legs_of(reply) == ["ANN A-C"]
    expect gaps_of(shown(2)) == ["AB driver_released"] and legs_of(shown(3)) == ["CY C-D"]
    expect minutes_left("ANN") == 310 and minutes_left("CY") == 355
  })
}

test "a driver gets off at the last stop that they can be back from" {
  with_ann_and_cy(75, "C", () => {
    move_clock_to("10:10")
    reply = retime(put_off("10:20", 20))
    expect lists_in(reply) == "uncovered [1], overrun []"
      and legs_of(reply) == ["ANN A-B", "CY C-D"]
    expect trip_of(reply, 0) == "09:55 to 11:00, 65 minutes" and minutes_left("ANN") == 10
    expect trip_of(reply, 1) == "11:05 to 11:50, 45 minutes"
    expect gaps_of(reply) == ["BC driver_released"]
    expect gaps_of(act_on(1, "cover")) == ["BC not_enough_duty"]

    stand_by("BO", "B", ["BC"], 400)
    covered = act_on(1, "cover")
    expect legs_of(covered) == ["ANN A-B", "BO B-C", "CY C-D"]
    expect trip_of(covered, 1) == "10:40 to 11:25, 45 minutes"
  })
}

test "a driver who gets off where the train stands starts back now, and their way counts from then" {
  with_ann_and_cy(75, "C", () => {
    move_clock_to("10:22")
    reply = retime(put_off("10:25", 30))
    expect legs_of(reply) == ["ANN A-B", "CY C-D"] and minutes_left("ANN") == 28
    expect trip_of(reply, 0) == "09:55 to 10:42, 47 minutes"

    move_clock_to("10:30")
    expect trip_of(retime(put_off("10:25", 10)), 0) == "09:55 to 10:42, 47 minutes"
    _ = set_travel("A", "B", 30)
    expect trip_of(shown(1), 0) == "09:55 to 10:52, 57 minutes"
  })
}

test "if no stop will do they get off at the next, and keep only what's within their minutes" {
  with_ann_and_cy(75, "C", () => {
    minutes = each(40, 50, 51, 55)
    move_clock_to("10:10")
    reply = retime(put_off("10:20", minutes))
    expect lists_in(reply) == "uncovered [1], overrun [1]" and minutes_left("ANN") == 0
    if minutes > 50 {
      expect legs_of(reply) == ["CY C-D"]
    } else {
      expect legs_of(reply) == ["ANN A-B", "CY C-D"]
      expect trip_of(reply, 0) == "09:55 to 11:10, 75 minutes"
    }
  })
}

test "a driver turns back if the next stop is their first, and can be booked afresh" {
  with_ann_and_cy(75, "C", () => {
    move_clock_to("09:57")
    reply = retime(put_off("10:00", 55))
    expect lists_in(reply) == "uncovered [1], overrun []" and legs_of(reply) == ["CY C-D"]
    expect minutes_left("ANN") == 73

    covered = act_on(1, "cover")
    expect legs_of(covered) == ["ANN A-C", "CY C-D"] and minutes_left("ANN") == 3
    expect trip_of(covered, 0) == "10:50 to 12:00, 70 minutes"
  })
}

test "a driver who is too far away for an earlier train loses it, or turns back once they've set off" {
  with_ann_and_cy(400, "D", () => {
    (clock, left) = each(("10:10", 355), ("10:22", 400), ("10:30", 360))
    move_clock_to(clock)
    reply = retime(put_off("10:45", -5))
    expect trip_of(reply, 0) == "09:55 to 11:00, 65 minutes" and minutes_left("CY") == left
    if clock == "10:10" {
      expect trip_of(reply, 1) == "10:20 to 11:05, 45 minutes" and lists_in(reply) == no_harm
    } else {
      expect legs_of(reply) == ["ANN A-C"] and lists_in(reply) == "uncovered [1], overrun []"
      expect act_on(1, "cover").text_at("status") == "uncovered"
    }
  })
}

test "a leg that's turned back never grows back, even if the train is on time again" {
  with_ann_and_cy(400, "D", () => {
    move_clock_to("10:30")
    _ = (retime(put_off("10:45", -5)), retime(on_time))
    expect legs_of(act_on(1, "cover")) == ["ANN A-C"] and minutes_left("CY") == 360
  })
}

test "a train that makes up time keeps a driver who is there by then, by the shorter of their ways" {
  with_ann_and_cy(400, "D", () => {
    (way, sooner) = each((20, 0), (15, 5))
    move_clock_to("10:30")
    _ = (retime(put_off("10:45", 30)), set_travel("C", "D", way))
    expect lists_in(retime(put_off("10:45", -sooner))) == no_harm
    expect lists_in(retime(put_off("10:45", -sooner - 1))) == "uncovered [1], overrun []"
  })
}

test "a train that makes up time keeps a driver who was there before their way grew" {
  with_ann_and_cy(400, "D", () => {
    move_clock_to("10:45")
    _ = (retime(put_off("10:45", 30)), set_travel("C", "D", 90))
    expect lists_in(retime("10:00 10:20 10:25 10:46 10:50 11:10")) == no_harm
    expect lists_in(retime("10:00 10:20 10:25 10:46 10:49 11:10")) == "uncovered [1], overrun []"
  })
}

test "a section that's put off until its knowledge has lapsed is lost, and the driver rides on" {
  with_roads(() => {
    (what, assessed_on) = each(("section/BC", "2026-09-02"), ("train_type/TGV", "2026-03-01"))
    hire("ANN", ["AB", "BC"])
    _ = (admin().delete("/drivers/ANN/knowledge/{what}"), teach("ANN", what, assessed_on))
    hire("CY", ["CD"])
    for (driver, station) in [("ANN", "A"), ("CY", "C")] {
      _ = post_duty(driver, station, "21:00", "33:00", 400)
    }

    at_night = put_off("10:00", 13 * 60)
    expect legs_of(submit("T1", "ABCD", at_night)) == ["ANN A-C", "CY C-D"]
    move_clock_to("23:10")
    reply = retime(put_off("23:20", 20, at_night))
    expect legs_of(reply) == ["ANN A-B", "CY C-D"] and gaps_of(reply) == ["BC driver_released"]
    expect trip_of(reply, 0) == "22:55 to 00:25, 90 minutes"
  })
}

test "a finished section that's put off is lost if its knowledge has since been withdrawn" {
  with_ann_and_cy(400, "C", () => {
    move_clock_to("10:22")
    _ = admin().delete("/drivers/ANN/knowledge/section/AB")
    expect lists_in(retime(put_off("10:25", 5))) == no_harm
    expect legs_of(retime(put_off("10:20", 5))) == ["CY C-D"] and minutes_left("ANN") == 325
  })
}

test "a train that's put off after it was due to leave can be covered, and an ended trip stays" {
  with_ann_and_cy(400, "C", () => {
    stand_by("DI", "D", ["CD"], 400)
    move_clock_to("10:48")
    _ = admin().post("/duties/2/end", "")
    move_clock_to("10:52")
    expect act_on(1, "cover").text_at("status") == "uncovered"

    trips = test_db.rows("select trip::text from trip order by id")
    expect lists_in(retime(put_off("10:50", 30))) == no_harm
    expect test_db.rows("select trip::text from trip order by id") == trips
    covered = act_on(1, "cover")
    expect legs_of(covered) == ["ANN A-C", "DI C-D"]
    expect trip_of(covered, 1) == "10:55 to 11:40, 45 minutes"
  })
}

fn expect_refused(clocks: Str, duty_id: Int = 1) {
  (before, refused) = (stored_plans(), retime(clocks))
  expect refused.status() == 409 and refused.text_at("code") == "driver_has_left"
  expect refused.contains("on duty {duty_id} ") and stored_plans() == before
}

test "a driver whose duty was ended isn't put back on the train" {
  with_ann_and_cy(400, "C", () => {
    move_clock_to("10:22")
    _ = admin().post("/duties/1/end", "")
    expect_refused("10:00 10:24 10:25 10:45 10:50 11:10")
    expect trip_of(retime(put_off("10:25", 30)), 0) == "09:55 to 10:23, 28 minutes"
  })
}

test "a driver whose duty has run out isn't put back on the train" {
  with_ann_and_cy(400, "C", () => {
    move_clock_to("20:00")
    expect_refused(put_off("11:10", 600), duty_id: 2)
  })
}

test "a driver is put back on the train, unless they've since set off for another" {
  with_ann_and_cy(400, "C", () => {
    _ = submit("T2", "AB", "11:15 11:35")
    if each(true, false) {
      move_clock_to(each("11:10", "11:12"))
      expect_refused(put_off("10:45", 30))
    } else {
      move_clock_to("11:09")
      reply = retime(put_off("10:45", 30))
      expect lists_in(reply) == "uncovered [2], overrun []"
      expect trip_of(reply, 0) == "09:55 to 11:35, 100 minutes"
    }
  })
}

test "covering again doesn't give a leg back to a stop that's beyond the driver's minutes" {
  with_ann_and_cy(75, "C", () => {
    move_clock_to("10:26")
    expect lists_in(retime(put_off("10:45", 30))) == "uncovered [1], overrun [1]"

    // It turns out that the train is still at B.
    expect lists_in(retime("10:00 10:20 10:55 11:15 11:20 11:40")) == no_harm
    uncovered = act_on(1, "cover")
    expect legs_of(uncovered) == ["ANN A-B", "CY C-D"]
    expect gaps_of(uncovered) == ["BC not_enough_duty"]

    // Once it makes up the time, she's still aboard and can take it on.
    expect lists_in(retime("10:00 10:20 10:30 10:50 10:55 11:15")) == no_harm
    expect legs_of(act_on(1, "cover")) == ["ANN A-C", "CY C-D"]
  })
}

test "a driver isn't left on a train that's submitted while two controllers retime theirs" {
  with_ann_and_cy(400, "C", () => {
    move_clock_to("09:57")
    replies = tasks.map_index(3, at => match at {
      0 => submit("T2", "AB", "11:15 11:35")
      1 => retime(put_off("10:00", 20))
      else => retime(put_off("10:00", 30))
    })

    expect replies.map(reply => reply.status()) == [201, 200, 200]
    expect legs_of(shown(replies[0].int_at("id"))) == []
    is_later = shown(1).text_at("departs_at") == today_at("10:30")
    expect minutes_left("ANN") == if is_later { 300 } else { 310 }
  })
}

test "a train can be put off to the last minute that there is" {
  with_ann_and_cy(400, "C", () => {
    scenarios.start(["TIME_ZONE=Pacific/Auckland"])
    move_clock_to(each("09:00", "10:46"))
    last_minute = moment_of("23:59", "9999-12-31")
    endless = Timetable("ABCD", on_time).but(times => times.calls[2].arrives_at = last_minute)
    reply = admin().put("/diversions/1/times", endless.as_new_times())
    expect legs_of(reply) == ["ANN A-C"] and lists_in(reply) == "uncovered [1], overrun []"
  })
}
