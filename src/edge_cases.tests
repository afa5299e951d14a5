// Unusual requests that the service accepts. Travel takes 20 minutes between any two stations.
import json
import keys
import server/scenarios { Reply }
import ./scenes {
  act_on, admin, gaps_of, last_used, lay_section, legs_of, minutes_left, moment_of, post_duty,
  released_by, set_travel, shown, stand_by, teach, test_keys, today_at, trip_of, with_roads,
}
import ./timetable_scenes { Timetable, submit }

with scenarios, Keys, keys.KeyChecks = test_keys()

// Ann is the only driver. She knows AB, and waits at A with 400 minutes.
fn with_only_ann(scene: fn()) {
  with_roads(() => {
    stand_by("ANN", "A", ["AB"], 400)
    scene()
  })
}

test "two sections between the same stations are known apart" {
  with_only_ann(() => {
    expect lay_section("AB-FAST", "A", "B").status() == 204
    fast = Timetable("AB", "10:00 10:20").but(times => times.calls[0].via = "AB-FAST")
    uncovered = admin().post("/diversions", fast.as_new("T1"))
    expect uncovered.text_at("status") == "uncovered"
    expect gaps_of(uncovered) == ["AB-FAST route_not_known"]

    _ = teach("ANN", "section/AB-FAST", "2027-03-01")
    expect legs_of(act_on(1, "cover")) == ["ANN A-B"]
    expect released_by(admin().delete("/drivers/ANN/knowledge/section/AB")) == "[]"
  })
}

test "a leg that ends where it began needs no travel time" {
  with_only_ann(() => {
    expect admin().delete("/travel-times/A/B").status() == 200
    covered = submit("T1", "ABA", "10:00 10:20 10:25 10:45")
    expect legs_of(covered) == ["ANN A-A"] and covered.json_at("legs.0.sections") == `["AB","AB"]`
    expect trip_of(covered, 0) == "09:55 to 10:45, 50 minutes" and minutes_left("ANN") == 350
  })
}

test "a section can take no time, and a departure from the last call is ignored" {
  with_only_ann(() => {
    timetable =
      Timetable("AB", "10:00 10:00").but(times => times.calls[0].departs_at = moment_of("10:30"))
    covered = admin().post("/diversions", timetable.as_new("T1"))
    expect covered.status() == 201 and covered.text_at("arrives_at") == today_at("10:00")
    expect trip_of(covered, 0) == "09:55 to 10:20, 25 minutes" and minutes_left("ANN") == 375
  })
}

test "times on either side of the change to summer time are shown and counted in UTC" {
  with_only_ann(() => {
    expect post_duty("ANN", "A", "00:00", "20:00", 400, "2027-03-28").status() == 201
    covered = admin().post(
      "/diversions",
      """
        \{"train": "T1", "train_type": "TGV", "origin": "A", "departs_at": "2027-03-28T01:50:00+01:00",
          "calls": [\{"via": "AB", "station": "B", "arrives_at": "2027-03-28T03:10:00+02:00"}]}
        """,
    )
    expect covered.text_at("departs_at") == "2027-03-28T00:50:00Z"
    expect covered.text_at("arrives_at") == "2027-03-28T01:10:00Z"
    expect trip_of(covered, 0) == "00:45 to 01:30, 45 minutes"
  })
}

fn drive_ab(times: Size) -> Reply {
  drive = json.object().put("day", "2027-03-01").put("train_type", "TGV")
  admin().post("/drivers/ANN/uses", drive.put("sections", List.filled(times, "AB")).finish())
}

fn renewed() -> List<Str> {
  ["TGV", "AB"].filter(code => last_used("ANN", code) == "2027-03-01")
}

test "a drive lists from none to 500 sections" {
  with_only_ann(() => {
    refused = drive_ab(501)
    expect refused.status() == 400 and refused.text_at("field") == "sections" and renewed() == []
    expect drive_ab(0).status() == 204 and renewed() == ["TGV"]
    expect drive_ab(500).status() == 204 and renewed() == ["TGV", "AB"]
  })
}

test "a repeated travel time gets its first reply, and isn't set again" {
  with_only_ann(() => {
    expect legs_of(submit("T1", "AB", "10:00 10:20")) == ["ANN A-B"]
    controller = admin().with_header("idempotency-key", "k")
    first = controller.put("/travel-times/A/B", `{"minutes":30}`)
    expect released_by(first) == "[1]"

    _ = set_travel("A", "B", 20)
    expect legs_of(act_on(1, "cover")) == ["ANN A-B"]
    expect controller.put("/travel-times/A/B", `{"minutes":30}`).body == first.body
    expect admin().get("/travel-times/A").json_at("items.0") == `{"to_station":"B","minutes":20}`
    expect shown(1).text_at("status") == "covered"
  })
}

fn ids_in(page: Reply) -> List<Int> {
  List.filled_by(Size(page.int_at("items.size")), at => page.int_at("items.{at}.id"))
}

test "the uncovered trains are listed a page at a time, latest first" {
  with_only_ann(() => {
    for train in 1..=4 { _ = submit("T{train}", "AB", "10:00 10:20") }
    expect legs_of(shown(1)) == ["ANN A-B"]

    path = "/diversions?status=uncovered&limit=2"
    first = admin().get(path)
    expect ids_in(first) == [4, 3]
    expect ids_in(admin().get("{path}&after={first.text_at("next")}")) == [2]
  })
}
