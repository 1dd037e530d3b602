import keys
import server/scenarios { anonymous }
import ./scenes { admin, with_server, with_token }

with scenarios
with Keys, keys.KeyChecks = scenes.test_keys()

test "only the admin adds accounts, and each has its own name" {
  with_server(() => {
    body = `{"name":"ann","roles":["engineer","reviewer"]}`
    expect anonymous().post("/accounts", body).status() == 401
    expect with_token("eve", "a guess at the admin's token").post("/accounts", body).status() == 401
    expect admin().post("/accounts", body).json_at("roles") == `["engineer","reviewer"]`
    expect admin().post("/accounts", body).text_at("code") == "name_taken"
    expect admin().post("/accounts", `{"name":"bo","roles":["mayor"]}`).status() == 400
  })
}
