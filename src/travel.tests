import keys
import server/scenarios
import ./scenes { admin, new_account, set_travel, test_keys, with_railway }

with scenarios, Keys, keys.KeyChecks = test_keys()

test "a travel time holds both ways, until it's changed or removed" {
  with_railway(() => {
    expect set_travel("A", "B", 30).status() == 200
    expect admin().get("/travel-times/B").json_at("items") == `[{"to_station":"A","minutes":30}]`
    _ = set_travel("B", "A", 40)
    expect admin().get("/travel-times/A").json_at("items") == `[{"to_station":"B","minutes":40}]`
    _ = admin().delete("/travel-times/B/A")
    expect admin().get("/travel-times/{each("A", "B")}").int_at("items.size") == 0
  })
}

test "a travel time is between two real stations, and isn't a trainer's to set" {
  with_railway(() => {
    expect set_travel("A", "Z", 30).status() == 404
    expect set_travel("A", "A", 30).text_at("code") == "same_station"
    expect set_travel("A", "B", -1).status() == 400
    expect admin().delete("/travel-times/A/B").status() == 404
    expect new_account("trainer").put("/travel-times/A/B", `{"minutes":1}`).status() == 403
  })
}
