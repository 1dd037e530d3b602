import json
import keys
import server/scenarios { Reply, TestClient }
import ./scenes { admin, with_junction }

with scenarios
with keys.Keys, KeyChecks = scenes.test_keys()

// Gives the name to an account, a corridor, an intersection and a movement.
fn add_one_of_each(ann: TestClient, name: Str) -> List<Reply> {
  named = json.object().put("name", name).finish()
  [
    admin().post("/accounts", json.object().put("name", name).put("roles", ["engineer"]).finish()),
    ann.post("/corridors", json.object().put("name", name).put("cycle", 60).finish()),
    ann.post("/corridors/1/intersections", named),
    ann.post("/intersections/1/movements", named),
  ]
}

test "a name that's only white space is refused, as an empty one is" {
  with_junction(ann => {
    for name in ["", " ", "\t\n", "\u{a0}\u{3000}", "\u{200b}"] {
      expect add_one_of_each(ann, name).map(reply => reply.status()) == [400, 400, 400, 400]
    }
  })
}

test "the white space around a name is kept" {
  with_junction(ann => {
    for reply in add_one_of_each(ann, "Elm ") {
      expect reply.status() == 201 and reply.text_at("name") == "Elm "
    }
  })
}
