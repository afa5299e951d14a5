// The scene that retiming.tests and running_late.tests share. Its train leaves A at 10:00, stops at
// B from 10:20 to 10:25 and at C from 10:45 to 10:50, and reaches D at 11:10.
import ./scenes { legs_of, stand_by, with_roads }
import ./timetable_scenes { on_time, submit }

// Ann is booked from A to C, on duty 1, and Cy from C to D, on duty 2.
pub fn with_ann_and_cy(anns_minutes: Int, cys_station: Str, scene: fn()) {
  with_roads(() => {
    stand_by("ANN", "A", ["AB", "BC"], anns_minutes)
    stand_by("CY", cys_station, ["CD"], 400)
    expect legs_of(submit("T1", "ABCD", on_time)) == ["ANN A-C", "CY C-D"]
    scene()
  })
}
