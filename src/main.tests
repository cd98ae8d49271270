import server/scenarios { anonymous }
import ./scenes { admin, hire, with_server }

with scenarios
with Keys, KeyChecks = scenes.test_keys()

test "only an admin hands out tokens, and a new token ends the last one" {
  with_server(() => {
    tam = hire("tam", "taxonomist")
    expect anonymous().post("/regions", `{"name":"North"}`).status() == 401
    expect tam.post("/accounts/2/token", "").status() == 403
    expect admin().post("/accounts/2/token", "").status() == 201
    expect tam.post("/regions", `{"name":"North"}`).status() == 401
  })
}
