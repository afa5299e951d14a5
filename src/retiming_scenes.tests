// Helpers for the tests of retiming. Their train leaves A at 10:00, stops at B from 10:20 to 10:25
// and at C from 10:45 to 10:50, and reaches D at 11:10.
import server/scenarios { Reply }
import server/test_db
import ./scenes { hire, legs_of, post_duty, released_by, with_roads }
import ./timetable_scenes { on_time, submit }

pub fn lists_in(change: Reply) -> Text {
  "uncovered {released_by(change)}, overrun {change.json_at("overrun_duties")}"
}

// Returns all that's stored of the plans, to show that nothing has changed.
pub fn stored_plans() -> List<List<Text?>> {
  test_db.rows("""
    select diversion::text from diversion union all select run::text from run
    union all select trip::text from trip union all select duty::text from duty order by 1
    """)
}

// Ann is booked from A to C, on duty 1, and Cy from C to D, on duty 2.
pub fn with_ann_and_cy(anns_minutes: Int, cys_station: Str, scene: fn()) {
  with_roads(() => {
    hire("ANN", ["AB", "BC"])
    hire("CY", ["CD"])
    _ = post_duty("ANN", "A", "08:00", "20:00", anns_minutes)
    _ = post_duty("CY", cys_station, "08:00", "20:00", 400)
    expect legs_of(submit("T1", "ABCD", on_time)) == ["ANN A-C", "CY C-D"]
    scene()
  })
}
