import keys
import tasks
import server/scenarios { anonymous, wait }
import ./scenes {
  add_person, admin, approve, draft_and_submit, statuses, with_junction, with_server, with_token,
}

with scenarios
with Keys, keys.KeyChecks = scenes.test_keys()

test "only the admin adds accounts, and each has its own name" {
  with_server(() => {
    body = `{"name":"ann","roles":["engineer","reviewer"]}`
    expect anonymous().post("/accounts", body).status() == 401
    expect with_token("eve", "a guess at the admin's token").post("/accounts", body).status() == 401
    expect admin().post("/accounts", body).json_at("roles") == `["engineer","reviewer"]`
    expect admin().post("/accounts", body).text_at("code") == "name_taken"
    expect admin().post("/accounts", `{"name":"bo","roles":["mayor"]}`).status() == 400
  })
}

test "a token signs someone in until it's replaced or revoked" {
  with_server(() => {
    ann = add_person("ann", [:engineer])
    expect ann.post("/accounts/1/token", "").status() == 403

    again = with_token("ann", admin().post("/accounts/1/token", "").text_at("token"))
    expect ann.get("/accounts").status() == 401 and again.get("/accounts").status() == 403

    expect admin().delete("/accounts/1/token").status() == 204
    expect again.get("/accounts").status() == 401
    expect admin().post("/accounts/2/token", "").status() == 404
  })
}

test "a token that's revoked while its approval is on the way approves nothing" {
  with_junction(ann => {
    (rae, id) = (add_person("rae", [:reviewer]), draft_and_submit(ann))
    replies = tasks.map_index(2, i => if i == 0 {
      approve(rae.with_slow_body(2s), id).status()
    } else {
      wait(500ms)
      admin().delete("/accounts/2/token").status()
    })

    expect replies == [401, 204] and statuses() == ["submitted"]
  })
}

test "a retry is done once even if the token was replaced in between" {
  with_server(() => {
    (ann, body) = (add_person("ann", [:engineer]), `{"name":"Main Street","cycle":60}`)
    first = ann.with_header("idempotency-key", "k").post("/corridors", body)
    again = with_token("ann", admin().post("/accounts/1/token", "").text_at("token"))
    repeat = again.with_header("idempotency-key", "k").post("/corridors", body)
    expect repeat.status() == 201 and repeat.body == first.body
  })
}

test "only the admin changes roles" {
  with_server(() => {
    ann = add_person("ann", [:engineer])
    expect ann.put("/accounts/1/roles", `{"roles":["reviewer"]}`).status() == 403
    expect admin().put("/accounts/1/roles", `{"roles":["technician"]}`).status() == 200
    expect admin().get("/accounts").json_at("items")
      == `[{"id":1,"name":"ann","roles":["technician"]}]`
  })
}

test "anyone with a role can look up names" {
  with_server(() => {
    expect add_person("tom", [:technician]).get("/people").json_at("items")
      == `[{"id":1,"name":"tom"}]`
  })
}
