// A driver who is on their way to the train, when that way or the train's times change.
import keys
import tasks
import server/scenarios
import ./scenes {
  act_on, admin, clock_at, gaps_of, hire, legs_of, lists_in, minutes_left, move_clock_to, no_harm,
  post_duty, set_travel, shown, stand_by, test_keys, trip_of, with_roads,
}
import ./timetable_scenes { retime, submit }

with scenarios, Keys, keys.KeyChecks = test_keys()

const leg_lost = "uncovered [1], overrun []"

// Cy waits at C, which is 60 minutes from B. It's 10:00, and he's on his way to diversion 1.
fn with_cy_on_his_way(scene: fn()) {
  with_roads(() => {
    hire("CY", ["BC"])
    _ = (set_travel("B", "C", 60), post_duty("CY", "C", "08:00", "20:00", 400))
    expect trip_of(submit("T1", "BC", "11:00 11:20"), 0) == "09:55 to 11:20, 85 minutes"
    move_clock_to("10:00")
    scene()
  })
}

test "a way that was too short during one retime doesn't get a driver to an earlier train" {
  with_cy_on_his_way(() => {
    _ = (set_travel("B", "C", 6), retime("11:00 11:21", "BC"), set_travel("B", "C", 60))
    reply = retime("10:30 10:50", "BC")
    expect lists_in(reply) == leg_lost and legs_of(reply) == []
  })
}

test "a driver who caught their train by a shorter way isn't turned back once it has left" {
  with_cy_on_his_way(() => {
    _ = set_travel("B", "C", 6)
    expect lists_in(retime("10:30 10:50", "BC")) == no_harm
    move_clock_to("10:30")
    expect lists_in(set_travel("B", "C", 60)) == no_harm
    reply = retime("10:30 10:55", "BC")
    expect lists_in(reply) == no_harm and trip_of(reply, 0) == "09:55 to 10:55, 60 minutes"
  })
}

// ## A longer way

// Ann waits at A, and sets off at 09:35 for diversion 1, which leaves B at 10:00.
fn with_ann_due_at_b(scene: fn()) {
  with_roads(() => {
    stand_by("ANN", "A", ["AB", "BC"], 400)
    expect trip_of(submit("T1", "BC", "10:00 10:20"), 0) == "09:35 to 10:40, 65 minutes"
    scene()
  })
}

test "a driver whose way there grows too long loses the leg, and turns back at the stop" {
  with_ann_due_at_b(() => {
    move_clock_to(each("09:37", "09:54"))
    expect lists_in(set_travel("A", "B", 120)) == leg_lost
    expect gaps_of(shown(1)) == ["BC driver_released"] and minutes_left("ANN") == 160
  })
}

test "a driver whose way there is removed loses the leg, and their duty is overrun" {
  with_ann_due_at_b(() => {
    move_clock_to("09:37")
    expect lists_in(admin().delete("/travel-times/A/B")) == "uncovered [1], overrun [1]"
    expect minutes_left("ANN") == 0
  })
}

test "a longer way doesn't count once the time that the trip allows for it is up" {
  with_ann_due_at_b(() => {
    move_clock_to(each("09:55", "09:56"))
    expect lists_in(set_travel("A", "B", 120)) == no_harm and legs_of(shown(1)) == ["ANN B-C"]
    expect lists_in(retime("10:00 10:21", "BC")) == no_harm
  })
}

test "a driver who is still in time keeps the leg, and their trip then allows the longer way" {
  with_ann_due_at_b(() => {
    move_clock_to("09:36")
    _ = retime("10:30 10:50", "BC")
    move_clock_to("09:37")
    if each(true, false) {
      expect lists_in(set_travel("A", "B", 51)) == leg_lost
    } else {
      expect lists_in(set_travel("A", "B", 50)) == no_harm
      expect trip_of(shown(1), 0) == "09:35 to 11:10, 95 minutes"
      expect lists_in(retime("10:29 10:49", "BC")) == leg_lost
    }
  })
}

test "a way that's put back to what the trip allows takes the leg that only a shorter one reached" {
  with_cy_on_his_way(() => {
    _ = (set_travel("B", "C", 6), retime("11:00 11:21", "BC"))
    expect legs_of(retime("10:30 10:50", "BC")) == ["CY B-C"]
    move_clock_to(each("10:00", "10:29"))
    expect lists_in(set_travel("B", "C", 60)) == leg_lost and minutes_left("CY") == 280
  })
}

test "a way that grows again counts until the longer time is up, or the train has left" {
  with_ann_due_at_b(() => {
    move_clock_to("09:37")
    _ = set_travel("A", "B", 120)
    (clock, left) = each(("09:59", 400 - 2 * 130), ("10:00", 400 - 120 - 130))
    move_clock_to(clock)
    expect lists_in(set_travel("A", "B", 130)) == no_harm and minutes_left("ANN") == left
  })
}

test "a driver who has turned back gets nothing back from a shorter way" {
  with_ann_due_at_b(() => {
    move_clock_to("09:37")
    is_removed = each(false, true)
    _ = if is_removed { admin().delete("/travel-times/A/B") } else { set_travel("A", "B", 120) }
    expect lists_in(set_travel("A", "B", 20)) == no_harm
    expect legs_of(act_on(1, "cover")) == []
    expect minutes_left("ANN") == if is_removed { 0 } else { 160 }
  })
}

test "a driver whose leg is already lost or canceled turns back too, and no train is listed" {
  with_ann_due_at_b(() => {
    move_clock_to("09:37")
    is_canceled = each(false, true)
    _ = if is_canceled {
      act_on(1, "cancel")
    } else {
      admin().delete("/drivers/ANN/knowledge/section/BC")
    }

    expect lists_in(set_travel("A", "B", 21)) == no_harm and minutes_left("ANN") == 400 - 42
    expect shown(1).text_at("status") == if is_canceled { "canceled" } else { "uncovered" }
  })
}

test "a driver who turns back loses the legs that they can't be back for, on any duty" {
  with_ann_due_at_b(() => {
    _ = post_duty("ANN", "B", "20:00", "23:00", 400)
    for (train, clocks) in [("T2", "13:00 13:20"), ("T3", "21:19 21:39"), ("T4", "22:10 22:30")] {
      expect legs_of(submit(train, "CB", clocks)) == ["ANN C-B"]
    }

    move_clock_to("09:37")
    expect lists_in(set_travel("A", "B", 340)) == "uncovered [1,2,3], overrun [1]"
  })
}

test "a driver isn't left on a train that's brought forward as their way there grows" {
  with_ann_due_at_b(() => {
    move_clock_to("09:36")
    _ = retime("10:30 10:50", "BC")
    replies = simulate(only: [], () => {
      tasks.map_index(2, at => if at == 0 {
        retime("10:10 10:30", "BC")
      } else {
        set_travel("A", "B", 40)
      })
    })

    expect replies.map(lists_in).sorted() == [leg_lost, no_harm] and legs_of(shown(1)) == []
  })
}

// ## Any run of changes

type Way = Int where 0 <= it <= 90
type Delay = Int where 0 <= it <= 70
type Change = way(Way) | departure(Delay) | arrival(Delay)

// Cy set off at minute 595. Each change is made 7 minutes after the last, while he's on his way.
test "a driver who is on their way keeps their leg exactly while the recorded time gets them there" (
  changes: [Change; 6],
) {
  with_cy_on_his_way(() => {
    var way = 60, departs = 660, length = 20
    for at, change in changes {
      now = 600 + 7 * at
      move_clock_to(clock_at(now))
      if departs <= now { break }
      match change {
        :way(minutes) => way = minutes
        :departure(minutes) => departs = now + 1 + minutes
        :arrival(minutes) => length = minutes
      }

      reply = if change is :way(_) {
        set_travel("B", "C", way)
      } else {
        retime("{clock_at(departs)} {clock_at(departs + length)}", "BC")
      }

      is_in_time = 595 + way + 5 <= departs
      expect legs_of(shown(1)).is_empty() != is_in_time
      expect lists_in(reply) == if is_in_time { no_harm } else { leg_lost }
      if not is_in_time { break }
    }
  })
}
