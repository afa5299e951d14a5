import keys
import server/scenarios { TestClient }
import server/test_db
import ./scenes { admin, new_account, test_keys, with_server, with_token }

with scenarios, Keys, keys.KeyChecks = test_keys()

test "only an admin hands out tokens, and a new token ends the last one" {
  with_server(() => {
    trainer = new_account("trainer")
    expect admin().get("/accounts").text_at("items.1.role") == "trainer"
    expect trainer.post("/accounts/2/token", "").status() == 403
    expect admin().post("/accounts/2/token", "").status() == 201
    expect trainer.get("/accounts").status() == 401
    expect admin().post("/accounts/3/token", "").status() == 404
  })
}

test "a revoked token signs nobody in, and nor does a made-up one" {
  with_server(() => {
    deputy = new_account("admin")
    expect deputy.get("/accounts").status() == 200
    expect admin().delete("/accounts/2/token").status() == 204
    expect deputy.get("/accounts").status() == 401
    expect with_token("stranger", "a token that nobody was given").get("/accounts").status() == 401
  })
}

test "the first admin's token can't be deleted or replaced, since it's a setting" {
  with_server(() => {
    for refused in [admin().delete("/accounts/1/token"), admin().post("/accounts/1/token", "")] {
      expect refused.status() == 409 and refused.contains("ADMIN_TOKEN")
    }

    expect admin().get("/accounts").status() == 200
    expect new_account("trainer").delete("/accounts/1/token").status() == 403
  })
}

test "a token that an older build issued for the first admin signs nobody in" {
  with_server(() => {
    deputy = new_account("admin")
    with db.Pool = db.new_pool(), db.Db = test_db.of_scene() {
      db.transaction(tx => {
        tx.execute("delete from account where id = 1")
        tx.execute("update account set id = 1 where id = 2")
      })
    }

    expect deputy.get("/accounts").status() == 401 and admin().get("/accounts").status() == 200
  })
}

type AccountId = Int where 1 <= it <= 3
data Change { account: AccountId, is_deletion: Bool }

test "a token signs in until a change to it is said to have worked, and never after" (
  changes: [Change; 4],
) {
  with_server(() => {
    var held: List<(Int, TestClient, Bool)> = [
      (1, admin(), true),
      (2, new_account("admin"), true),
      (3, new_account("trainer"), true),
    ]

    for number, change in changes {
      path = "/accounts/{change.account}/token"
      reply = if change.is_deletion { admin().delete(path) } else { admin().post(path, "") }
      for edit token in held {
        if token.0 == change.account and reply.status() < 300 { token.2 = false }
      }

      if reply.status() == 201 {
        held.push((change.account, with_token("holder {number}", reply.text_at("token")), true))
      }

      for (_, holder, is_valid) in held {
        expect holder.get("/stations").status() == if is_valid { 200 } else { 401 }
      }
    }
  })
}
