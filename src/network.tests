import keys
import server/scenarios { anonymous }
import server/test_db
import ./scenes { admin, test_keys, with_server }

with scenarios, Keys, keys.KeyChecks = test_keys()

test "the admin records a station, and can rename it" {
  with_server(() => {
    expect anonymous().put("/stations/LIL", `{"name":"Lille"}`).status() == 401
    expect admin().put("/stations/lil", `{"name":"Lille"}`).status() == 404
    expect admin().put("/stations/LIL", `{"name":"Lille"}`).status() == 204
    expect admin().put("/stations/LIL", `{"name":"Lille Europe"}`).status() == 204
    expect test_db.rows("select code, name from station") == [["LIL", "Lille Europe"]]
  })
}
