import keys
import sql
import server/scenarios
import server/test_db
import ./scenes { divert, stand_by, test_keys, with_roads }

with scenarios, Keys, keys.KeyChecks = test_keys()

fn is_refused(statement: Sql) -> Bool {
  with db.Pool = db.new_pool(), db.Db = test_db.of_scene() {
    db.transaction(tx => tx.execute(db.unchecked(statement))) catch _ { return true }
  }

  false
}

test "the database refuses a write that would break a plan, whoever sends it" {
  with_roads(() => {
    stand_by("ANN", "A", ["AB"])
    _ = (divert("T1", "AB", 10), divert("T2", "AB", 11))  // from 09:55 to 10:50, and an hour later

    expect is_refused("update duty set minutes = 109")
    expect is_refused("update duty set starts_at = '2027-03-01 09:56Z'")
    expect is_refused("update duty set ends_at = '2027-03-01 11:49Z'")
    expect is_refused("update trip set back_at = '2027-03-01 10:56Z' where id = 1")
    expect is_refused("update run set trip_id = null where diversion_id = 1")

    expect not is_refused("update trip set back_at = '2027-03-01 10:55Z' where id = 1")
    expect not is_refused(
      "update duty set minutes = 115, starts_at = '2027-03-01 09:55Z', ends_at = '2027-03-01 11:50Z'"
    )
  })
}
