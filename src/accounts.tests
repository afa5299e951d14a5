import keys
import server/scenarios
import ./scenes { admin, new_account, test_keys, with_server, with_token }

with scenarios, Keys, keys.KeyChecks = test_keys()

test "only an admin hands out tokens, and a new token ends the last one" {
  with_server(() => {
    trainer = new_account("trainer")
    expect admin().get("/accounts").text_at("items.1.role") == "trainer"
    expect trainer.post("/accounts/2/token", "").status() == 403
    expect admin().post("/accounts/2/token", "").status() == 201
    expect trainer.get("/accounts").status() == 401
    expect admin().post("/accounts/3/token", "").status() == 404
  })
}

test "a revoked token signs nobody in, and nor does a made-up one" {
  with_server(() => {
    deputy = new_account("admin")
    expect deputy.get("/accounts").status() == 200
    expect admin().delete("/accounts/2/token").status() == 204
    expect deputy.get("/accounts").status() == 401
    expect with_token("stranger", "a token that nobody was given").get("/accounts").status() == 401
  })
}
