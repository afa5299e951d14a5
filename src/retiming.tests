import keys
import server/scenarios
import ./retiming_scenes {
  lists_in, on_time, put_off, retime, stored_plans, submit, times_of, with_ann_and_cy,
}
import ./scenes {
  act_on, admin, lay_section, move_clock_to, new_account, shown, test_keys, today_at, with_roads,
}

with scenarios, Keys, keys.KeyChecks = test_keys()

// ## The request

test "a train is given new times, and the reply is the diversion with both lists" {
  with_roads(() => {
    _ = submit("T1", "ABCD", on_time)
    move_clock_to(each("09:00", "10:03", "10:19"))
    reply = retime(put_off("10:00", 20))
    expect reply.status() == 200 and reply.text_at("departs_at") == today_at("10:20")
    expect reply.text_at("arrives_at") == today_at("11:30")
    expect reply.text_at("route.1.departs_at") == today_at("10:45")
    expect reply.body
      == shown(1).body.trim_suffix("}") + `,"uncovered_diversions":[],"overrun_duties":[]}`
  })
}

test "other sections, stations or stops are refused, as are times out of order or in the past" {
  with_ann_and_cy(400, "C", () => {
    _ = lay_section("AB2", "A", "B")
    move_clock_to("10:22")
    (late, before) = (times_of("ABCD", put_off("10:25", 20)), stored_plans())
    for (body, field) in [
      (times_of("ABC", "10:00 10:20 10:25 10:45"), "calls"),
      (times_of("ABCDC", "{on_time} 11:15 11:35"), "calls"),
      (times_of("ABCB", on_time), "calls[2]"),
      (late.replace(`,"departs_at":"2027-03-01T10:45:00.000Z"`, ""), "calls[0]"),
      (late.replace(`"AB"`, `"AB2"`), "calls[0]"),
      (late.replace(`"AB"`, `"XY"`), "calls[0].via"),
      (late.replace("T11:05", "T10:44"), "calls[1].arrives_at"),
      (late.replace("T11:10", "T11:05"), "calls[1].departs_at"),
      (times_of("ABCD", put_off("10:00", 5)), "departs_at"),
      (times_of("ABCD", put_off("10:20", 2)), "calls[0].arrives_at"),
      (times_of("ABCD", put_off("10:25", -3)), "calls[0].departs_at"),
    ] {
      refused = admin().put("/diversions/1/times", body)
      expect refused.status() == 400 and refused.text_at("field") == field
    }

    expect new_account("trainer").put("/diversions/1/times", late).status() == 403
    expect admin().put("/diversions/2/times", late).status() == 404
    expect stored_plans() == before
  })
}

test "a diversion that's canceled or completed can't be retimed" {
  with_ann_and_cy(400, "C", () => {
    move_clock_to("11:11")
    expect act_on(1, each("cancel", "complete")).status() == 200
    before = stored_plans()
    for clocks in [put_off("11:10", 20), put_off("10:00", 20), put_off("10:00", 0)] {
      refused = retime(clocks)
      expect refused.status() == 409 and refused.text_at("code") == "wrong_status"
    }

    expect stored_plans() == before
  })
}

test "a train can't be retimed into another of its diversions, unless that's canceled" {
  with_roads(() => {
    _ = (submit("T1", "ABCD", on_time), submit("T2", "DC", "11:20 11:40"))
    _ = (submit("T1", "DC", "11:30 11:50"), submit("T1", "BA", "09:30 09:50"))
    before = stored_plans()
    for minutes in [20, -10] { expect retime(put_off("10:00", minutes)).status() == 409 }
    expect stored_plans() == before

    for minutes in [19, -9] { expect retime(put_off("10:00", minutes)).status() == 200 }
    _ = act_on(3, "cancel")
    expect retime(put_off("10:00", 20)).status() == 200
  })
}

test "a retime that changes no time changes nothing" {
  with_ann_and_cy(400, "C", () => {
    move_clock_to(each("09:00", "10:22", "12:00"))
    before = stored_plans()
    expect lists_in(retime(on_time)) == "uncovered [], overrun []" and stored_plans() == before
  })
}
