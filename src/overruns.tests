// A driver whose duty is overrun, and the legs of their later duties.
import keys
import tasks
import server/scenarios
import ./scenes {
  act_on, admin, gaps_of, hire, legs_of, lists_in, moment_of, move_clock_to, no_harm, post_duty,
  set_travel, shown, test_keys, trip_of, with_roads,
}
import ./timetable_scenes { Timetable, on_time, retime, submit }

with scenarios, Keys, keys.KeyChecks = test_keys()

// Ann waits at B, on one duty until 11:00 and on another from then. It's 10:10, and she's driving
// diversion 1 to C. Diversions 2 and 3 are hers too, and leave B at 11:05 and 13:05.
fn with_two_duties(scene: fn()) {
  with_roads(() => {
    hire("ANN", ["AB", "BC"])
    _ = (post_duty("ANN", "B", "08:00", "11:00", 400), post_duty("ANN", "B", "11:00", "20:00", 400))
    expect legs_of(submit("T1", "BC", "10:00 10:20")) == ["ANN B-C"]
    expect legs_of(submit("T2", "BA", "11:05 11:25")) == ["ANN B-A"]
    expect legs_of(submit("T3", "BA", "13:05 13:25")) == ["ANN B-A"]
    move_clock_to("10:10")
    scene()
  })
}

fn statuses() -> List<Text> { List.filled_by(3, at => shown(at + 1).text_at("status")) }

test "a late driver loses what they can't be back for on their next duty, and can't be booked for it" {
  with_two_duties(() => {
    reply = retime("10:00 10:58", "BC")
    expect lists_in(reply) == "uncovered [2], overrun [1]"
    expect trip_of(reply, 0) == "09:55 to 11:00, 65 minutes"
    expect statuses() == ["covered", "uncovered", "covered"]

    expect gaps_of(act_on(2, "cover")) == ["AB already_booked"]
    expect gaps_of(submit("T4", "BA", "11:22 11:42")) == ["AB already_booked"]
    expect legs_of(submit("T5", "BA", "11:23 11:43")) == ["ANN B-A"]
  })
}

test "a longer way back counts after the duty's hours, and ending the duty frees its driver" {
  with_two_duties(() => {
    _ = retime("10:00 10:58", "BC")
    move_clock_to("11:05")
    expect lists_in(set_travel("B", "C", 40)) == "uncovered [], overrun [1]"
    expect gaps_of(submit("T4", "BA", "11:42 12:02")) == ["AB already_booked"]

    expect admin().post("/duties/1/end", "").status() == 200
    expect legs_of(act_on(4, "cover")) == ["ANN B-A"] and shown(1).text_at("status") == "covered"
  })
}

test "a longer way back takes the legs of the next duty that it reaches, and a removed one doesn't" {
  with_two_duties(() => {
    match each(0..3) {
      0 => expect lists_in(set_travel("B", "C", 90)) == "uncovered [2], overrun [1]"
      1 => expect lists_in(set_travel("B", "C", 40)) == no_harm
      else => {
        expect lists_in(admin().delete("/travel-times/B/C")) == "uncovered [], overrun [1]"
        expect statuses() == ["covered", "covered", "covered"]
      }
    }
  })
}

test "a longer way back counts until the driver can really be back" {
  with_two_duties(() => {
    _ = retime("10:00 10:58", "BC")
    (clock, lists) = each(("11:17", "uncovered [3], overrun [1]"), ("11:18", no_harm))
    move_clock_to(clock)
    expect lists_in(set_travel("B", "C", 200)) == lists
    expect legs_of(submit("T4", "BA", "12:00 12:20")).is_empty() == (clock == "11:17")
  })
}

test "a driver is out for as long as the way that's now on record takes" {
  with_two_duties(() => {
    _ = retime("10:00 10:58", "BC")
    move_clock_to("11:05")
    _ = if each(true, false) {
      set_travel("B", "C", 2)
    } else {
      admin().delete("/travel-times/B/C")
    }

    expect legs_of(submit("T4", "BA", "11:15 11:35")) == ["ANN B-A"]

    move_clock_to("11:06")
    expect lists_in(set_travel("B", "C", 20)) == "uncovered [4], overrun [1]"
  })
}

test "with no way back on record, a driver is out until they get off the train" {
  with_two_duties(() => {
    _ = admin().delete("/travel-times/B/C")
    expect lists_in(retime("10:00 11:30", "BC")) == "uncovered [1,2], overrun [1]"
    expect gaps_of(submit("T4", "BA", "11:34 11:54")) == ["AB already_booked"]
    expect legs_of(submit("T5", "BA", "11:35 11:55")) == ["ANN B-A"]
  })
}

test "a train that makes up the time frees its driver, and a later leg can't be retimed to before then" {
  with_two_duties(() => {
    _ = retime("10:00 10:58", "BC")
    earlier = admin().put("/diversions/3/times", Timetable("BA", "11:22 11:42").as_new_times())
    expect lists_in(earlier) == "uncovered [3], overrun []"

    expect lists_in(retime("10:00 10:40", "BC")) == no_harm
    expect legs_of(act_on(2, "cover")) == ["ANN B-A"]
    move_clock_to("11:01")
    expect lists_in(set_travel("B", "C", 200)) == no_harm
  })
}

test "a driver whose train is put off to the last minute that there is loses every later leg" {
  with_two_duties(() => {
    last_minute = moment_of("23:59", "9999-12-31")
    body =
      Timetable("BC", on_time).but(times => times.calls[0].arrives_at = last_minute).as_new_times()
    expect lists_in(admin().put("/diversions/1/times", body)) == "uncovered [1,2,3], overrun [1]"
    expect gaps_of(act_on(3, "cover")) == ["AB already_booked"]

    // She's out until after the year 9999, and her trip can still be read.
    expect lists_in(set_travel("B", "C", 30)) == "uncovered [], overrun [1]"
  })
}

test "a driver isn't left on a train that's submitted as their earlier duty is overrun" {
  with_two_duties(() => {
    replies = simulate(only: [], () => {
      tasks.map_index(3, at => match at {
        0 => submit("T4", "BA", "11:50 12:10")
        1 => retime("10:00 10:58", "BC")
        else => set_travel("B", "C", 60)
      })
    })

    expect replies.map(reply => reply.status()) == [201, 200, 200]
    expect legs_of(shown(replies[0].int_at("id"))) == []
  })
}
