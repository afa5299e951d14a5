import keys
import server/scenarios { anonymous }
import server/test_db
import ./scenes { admin, lay_section, new_account, test_keys, with_railway, with_server }

with scenarios, Keys, keys.KeyChecks = test_keys()

test "the admin records a station, and can rename it" {
  with_server(() => {
    expect anonymous().put("/stations/LIL", `{"name":"Lille"}`).status() == 401
    expect admin().put("/stations/lil", `{"name":"Lille"}`).status() == 404
    expect admin().put("/stations/LIL", `{"name":"Lille"}`).status() == 204
    expect admin().put("/stations/LIL", `{"name":"Lille Europe"}`).status() == 204
    expect test_db.rows("select code, name from station") == [["LIL", "Lille Europe"]]
  })
}

test "a section joins two stations, and can't be moved" {
  with_railway(() => {
    expect lay_section("AB", "B", "A").status() == 204
    expect lay_section("AB", "A", "C").text_at("code") == "section_differs"
    expect lay_section("AA", "A", "A").text_at("code") == "same_station"
    expect lay_section("AZ", "A", "Z").text_at("field") == "to_station"
    expect lay_section("AB-FAST", "A", "B").status() == 204
    expect admin().get("/sections").int_at("items.size") == 4
  })
}

test "all staff can read the network, a page at a time" {
  with_railway(() => {
    controller = new_account("controller")
    next = controller.get("/stations?limit=3").text_at("next")
    expect controller.get("/stations?after={next}").text_at("items.0.code") == "D"
    expect controller.get("/train-types").text_at("items.0.name") == "TGV Duplex"
    expect controller.put("/train-types/ICE", `{"name":"ICE 3"}`).status() == 403
  })
}
