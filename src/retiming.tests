import keys
import server/scenarios
import ./retiming_scenes { with_ann_and_cy }
import ./scenes {
  act_on, admin, gaps_of, lay_section, legs_of, lists_in, minutes_left, move_clock_to, new_account,
  no_harm, set_travel, shown, stand_by, stored_plans, teach, test_keys, today_at, trip_of,
  with_roads,
}
import ./timetable_scenes { Timetable, on_time, put_off, retime, submit }

with scenarios, Keys, keys.KeyChecks = test_keys()

// ## The request

test "a train is given new times, and the reply is the diversion with both lists" {
  with_roads(() => {
    _ = submit("T1", "ABCD", on_time)
    move_clock_to(each("09:00", "10:03", "10:19"))
    reply = retime(put_off("10:00", 20))
    expect reply.status() == 200 and reply.text_at("departs_at") == today_at("10:20")
    expect reply.text_at("arrives_at") == today_at("11:30")
    expect reply.text_at("route.1.departs_at") == today_at("10:45")
    expect reply.body
      == shown(1).body.trim_suffix("}") + `,"uncovered_diversions":[],"overrun_duties":[]}`
  })
}

test "other sections, stations or stops are refused, as are times out of order or in the past" {
  with_ann_and_cy(400, "C", () => {
    _ = lay_section("AB2", "A", "B")
    move_clock_to("10:22")
    (clocks, before) = (put_off("10:25", 20), stored_plans())
    late = Timetable("ABCD", clocks)
    for (bad, field) in [
      (Timetable("ABC", on_time), "calls"),
      (Timetable("ABCDC", "{on_time} 11:15 11:35"), "calls"),
      (Timetable("ABCB", on_time), "calls[2]"),
      (Timetable("AbCD", clocks), "calls[0]"),
      (late.but(times => times.calls[0].via = "AB2"), "calls[0]"),
      (late.but(times => times.calls[0].via = "XY"), "calls[0].via"),
      (Timetable("ABCD", "10:00 10:20 10:45 10:44 11:10 11:30"), "calls[1].arrives_at"),
      (Timetable("ABCD", "10:00 10:20 10:45 11:05 11:05 11:30"), "calls[1].departs_at"),
      (Timetable("ABCD", put_off("10:00", 5)), "departs_at"),
      (Timetable("ABCD", put_off("10:20", 2)), "calls[0].arrives_at"),
      (Timetable("ABCD", put_off("10:25", -3)), "calls[0].departs_at"),
    ] {
      refused = admin().put("/diversions/1/times", bad.as_new_times())
      expect refused.status() == 400 and refused.text_at("field") == field
    }

    expect new_account("trainer").put("/diversions/1/times", late.as_new_times()).status() == 403
    expect admin().put("/diversions/2/times", late.as_new_times()).status() == 404
    expect stored_plans() == before
  })
}

test "a diversion that's canceled or completed can't be retimed" {
  with_ann_and_cy(400, "C", () => {
    move_clock_to("11:11")
    expect act_on(1, each("cancel", "complete")).status() == 200
    before = stored_plans()
    for clocks in [put_off("11:10", 20), put_off("10:00", 20), put_off("10:00", 0)] {
      refused = retime(clocks)
      expect refused.status() == 409 and refused.text_at("code") == "wrong_status"
    }

    expect stored_plans() == before
  })
}

test "a train can't be retimed into another of its diversions, unless that's canceled" {
  with_roads(() => {
    _ = (submit("T1", "ABCD", on_time), submit("T2", "DC", "11:20 11:40"))
    _ = (submit("T1", "DC", "11:30 11:50"), submit("T1", "BA", "09:30 09:50"))
    before = stored_plans()
    for minutes in [20, -10] { expect retime(put_off("10:00", minutes)).status() == 409 }
    expect stored_plans() == before

    for minutes in [19, -9] { expect retime(put_off("10:00", minutes)).status() == 200 }
    _ = act_on(3, "cancel")
    expect retime(put_off("10:00", 20)).status() == 200
  })
}

test "a retime that changes no time changes nothing" {
  with_ann_and_cy(400, "C", () => {
    move_clock_to(each("09:00", "10:22", "12:00"))
    before = stored_plans()
    expect lists_in(retime(on_time)) == no_harm and stored_plans() == before
  })
}

// ## Drivers who haven't set off

test "their trips are worked out afresh" {
  with_ann_and_cy(400, "C", () => {
    reply = retime(put_off("10:00", 20))
    expect reply.text_at("status") == "covered" and lists_in(reply) == no_harm
    expect trip_of(reply, 0) == "10:15 to 11:25, 70 minutes"
    expect trip_of(reply, 1) == "11:05 to 11:50, 45 minutes"
  })
}

test "only a leg whose times change goes by a way that has got shorter" {
  with_ann_and_cy(400, "C", () => {
    _ = (set_travel("A", "C", 10), set_travel("C", "D", 10))
    reply = retime("10:00 10:21 10:25 10:45 10:50 11:10")
    expect trip_of(reply, 0) == "09:55 to 10:55, 60 minutes"
    expect trip_of(reply, 1) == "10:45 to 11:30, 45 minutes"
  })
}

test "a driver sets off sooner for a train that's brought forward, unless it's too late to" {
  with_ann_and_cy(400, "D", () => {
    (clock, left) = each(("10:20", 400 - 49), ("10:21", 400))
    move_clock_to(clock)
    reply = retime("10:00 10:20 10:25 10:45 10:46 11:10")
    expect minutes_left("CY") == left
    expect gaps_of(reply).is_empty() == (left < 400)
  })
}

test "a driver loses all of a leg that they lack the minutes for, and nobody else is booked" {
  with_ann_and_cy(75, "C", () => {
    stand_by("BO", "B", ["AB", "BC"], 400)
    expect trip_of(retime(put_off("10:45", 5)), 0) == "09:55 to 11:10, 75 minutes"

    reply = retime(put_off("10:45", 6))
    expect reply.text_at("status") == "uncovered" and lists_in(reply) == "uncovered [1], overrun []"
    expect gaps_of(reply) == ["AB driver_released", "BC driver_released"]
    expect legs_of(reply) == ["CY C-D"] and minutes_left("ANN") == 75
    expect legs_of(retime(on_time)) == ["CY C-D"]
    expect legs_of(act_on(1, "cover")) == ["ANN A-C", "CY C-D"]
  })
}

test "no other train loses a driver who hasn't set off" {
  with_ann_and_cy(400, "C", () => {
    _ = submit("T2", "CD", "11:40 12:00")
    expect lists_in(retime(put_off("10:00", 5))) == no_harm
    expect lists_in(retime(put_off("10:00", 6))) == "uncovered [1], overrun []"
    expect legs_of(shown(1)) == ["ANN A-C"] and legs_of(shown(2)) == ["CY C-D"]
  })
}

test "a driver's two legs of one train are judged in order, and not against their old times" {
  with_roads(() => {
    clocks = "10:00 10:20 10:25 10:45 11:30 11:50"
    for (driver, station, section) in [("ANN", "A", "AB"), ("BO", "B", "BC"), ("CY", "C", "CD")] {
      stand_by(driver, station, [section], 400)
    }

    _ = (submit("T1", "ABCD", clocks), teach("ANN", "section/CD", "2027-03-01"))
    _ = admin().post("/duties/3/end", "")
    expect legs_of(act_on(1, "cover")) == ["ANN A-B", "BO B-C", "ANN C-D"]

    expect lists_in(retime(put_off("10:00", 60, clocks))) == no_harm
    expect legs_of(retime("11:00 11:20 11:25 11:45 11:50 12:10")) == ["ANN A-B", "BO B-C"]
  })
}

test "a repeat is told what the retime did, and is shown the diversion as it is now" {
  with_ann_and_cy(75, "C", () => {
    controller = admin().with_header("idempotency-key", "k")
    body = Timetable("ABCD", put_off("10:45", 6)).as_new_times()
    _ = (controller.put("/diversions/1/times", body), retime(on_time))
    repeat = controller.put("/diversions/1/times", body)
    expect lists_in(repeat) == "uncovered [1], overrun []"
    expect repeat.text_at("arrives_at") == today_at("11:10")
  })
}

test "whatever fails, a retry retimes the whole train and says who it lost" {
  set_time_limit(10m)
  with_roads(() => {
    stand_by("ANN", "A", ["AB"])
    _ = submit("T1", "AB", "18:00 18:20")
    controller = admin().with_header("idempotency-key", "k")
    body = Timetable("AB", "19:30 19:50").as_new_times()
    _ = simulate(() => controller.put("/diversions/1/times", body))
    reply = controller.put("/diversions/1/times", body)
    expect lists_in(reply) == "uncovered [1], overrun []" and minutes_left("ANN") == 480
    expect reply.text_at("route.0.departs_at") == today_at("19:30")
  })
}
