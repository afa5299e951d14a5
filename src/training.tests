import keys
import server/scenarios { day, move_clock, start }
import ./scenes { admin, hire, last_used, new_account, teach, test_keys, with_railway }

with scenarios, Keys, keys.KeyChecks = test_keys()

test "knowledge lapses unless it's used, and an assessment brings it back" {
  with_railway(() => {
    hire("ANN", [])
    expect teach("ANN", "section/AB", "2026-09-02").status() == 204
    known = admin().get("/drivers/ANN/knowledge")
    expect known.text_at("items.0.current_until") == "2027-03-01"
    expect known.json_at("items.0.is_current") == "true"

    move_clock(day)
    expect admin().get("/drivers/ANN/knowledge").json_at("items.0.is_current") == "false"
    expect teach("ANN", "section/AB", "2027-03-02").status() == 204
    expect teach("ANN", "section/AB", "2020-01-01").status() == 204
    expect admin().get("/drivers/ANN/knowledge").text_at("items.0.last_used_on") == "2027-03-02"
  })
}

test "an assessment is of a real driver on something real, and isn't in the future" {
  with_railway(() => {
    hire("ANN", [])
    expect teach("BO", "section/AB", "2027-03-01").status() == 404
    expect teach("ANN", "section/TGV", "2027-03-01").status() == 404
    expect teach("ANN", "train_type/AB", "2027-03-01").status() == 404
    expect teach("ANN", "section/AB", "2027-03-02").text_at("code") == "future_date"
    expect teach("ANN", "section/AB", "0000-01-01").status() == 400
    expect admin().get("/drivers/BO/knowledge").status() == 404
  })
}

test "today is the railway's, in its time zone" {
  with_railway(() => {
    hire("ANN", [])
    move_clock(14h + 30m)  // It's 23:30 in UTC, and already March 2 in Paris.
    expect teach("ANN", "section/AB", "2027-03-02").status() == 400
    start(["TIME_ZONE=Europe/Paris"])
    expect teach("ANN", "section/AB", "2027-03-02").status() == 204
  })
}

test "a trainer records and withdraws knowledge, and a controller can't" {
  with_railway(() => {
    (trainer, controller) = (new_account("trainer"), new_account("controller"))
    (path, assessment) = ("/drivers/ANN/knowledge/section/AB", `{"assessed_on":"2027-03-01"}`)
    expect controller.put("/drivers/ANN", `{"name":"Ann"}`).status() == 403
    expect trainer.put("/drivers/ANN", `{"name":"Ann"}`).status() == 204
    expect controller.get("/drivers").text_at("items.0.name") == "Ann"
    expect controller.put(path, assessment).status() == 403
    expect trainer.put(path, assessment).status() == 204
    expect controller.delete(path).status() == 403
    expect trainer.delete(path).status() == 200
    expect trainer.delete(path).status() == 404
    expect controller.get("/drivers/ANN/knowledge").int_at("items.size") == 0
  })
}

fn drive(date: Str, sections: [Str]) -> scenarios.Reply {
  body = json.object().put("day", date).put("train_type", "TGV").put("sections", sections)
  admin().post("/drivers/ANN/uses", body.finish())
}

test "driving renews what was driven, and nothing else" {
  with_railway(() => {
    hire("ANN", ["AB", "BC"])
    expect drive("2027-02-20", ["AB"]).status() == 204
    expect drive("2027-02-10", ["AB"]).status() == 204
    expect drive("2027-03-02", ["AB"]).text_at("code") == "future_date"
    expect last_used("ANN", "AB") == "2027-02-20" and last_used("ANN", "TGV") == "2027-02-20"
    expect last_used("ANN", "BC") == "2027-02-01"
  })
}

test "driving doesn't bring back lapsed knowledge, or teach new" {
  with_railway(() => {
    hire("ANN", ["AB"])
    _ = teach("ANN", "section/BC", "2026-09-01")
    refused = drive("2027-03-01", ["AB", each("BC", "CD")])
    expect refused.status() == 409 and refused.text_at("field") == "sections[1]"
    expect last_used("ANN", "AB") == "2027-02-01" and last_used("ANN", "BC") == "2026-09-01"
    expect last_used("ANN", "CD") is none
  })
}

test "a drive from before an assessment is accepted" {
  with_railway(() => {
    hire("ANN", ["AB"])
    expect drive("2027-01-15", ["AB"]).status() == 204 and last_used("ANN", "AB") == "2027-02-01"
  })
}
