// A driver who is on their way to the train, when that way or the train's times change.
import keys
import server/scenarios
import ./retiming_scenes { lists_in, retime, submit }
import ./scenes {
  hire, legs_of, move_clock_to, post_duty, set_travel, shown, test_keys, trip_of, with_roads,
}

with scenarios, Keys, keys.KeyChecks = test_keys()

const no_harm = "uncovered [], overrun []"
const leg_lost = "uncovered [1], overrun []"

// Cy waits at C, which is 60 minutes from B. It's 10:00, and he's on his way to diversion 1.
fn with_cy_on_his_way(scene: fn()) {
  with_roads(() => {
    hire("CY", ["BC"])
    _ = (set_travel("B", "C", 60), post_duty("CY", "C", "08:00", "20:00", 400))
    expect trip_of(submit("T1", "BC", "11:00 11:20"), 0) == "09:55 to 11:20, 85 minutes"
    move_clock_to("10:00")
    scene()
  })
}

test "a way that was too short during one retime doesn't get a driver to an earlier train" {
  with_cy_on_his_way(() => {
    _ = (set_travel("B", "C", 6), retime("11:00 11:21", "BC"), set_travel("B", "C", 60))
    reply = retime("10:30 10:50", "BC")
    expect lists_in(reply) == leg_lost and legs_of(reply) == []
  })
}
