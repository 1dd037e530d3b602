// Every route that saves, for the tests that try them all or leave some out.
import keys
import server/scenarios { Reply, TestClient, served_routes }
import ./scenes { Plan, oak, with_server }

// A route, with the ids for its path and a body. Sam can send any but the admin's in
// lost_access.tests, and succeed.
pub data Write { route: Text, ids: List<Int> = [], body: Text = "" }

pub const all: List<Write> = [
  Write { route: "POST /accounts" },
  Write { route: "PUT /accounts/:id/roles" },
  Write { route: "POST /accounts/:id/token" },
  Write { route: "DELETE /accounts/:id/token" },
  Write { route: "POST /corridors", body: `{"name":"High Street","cycle":60}` },
  Write { route: "PUT /corridors/:id/cycle", ids: [1], body: `{"cycle":100}` },
  Write { route: "POST /corridors/:id/intersections", ids: [1], body: `{"name":"Ash"}` },
  Write { route: "POST /intersections/:id/movements", ids: [oak], body: `{"name":"bus"}` },
  Write {
    route: "PUT /movements/:id/crossing",
    ids: [1],
    body: `{"length":2,"walking_speed":1.2}`,
  },
  Write { route: "DELETE /movements/:id/crossing", ids: [1] },
  Write { route: "PUT /intersections/:id/conflicts/:one/:other", ids: [oak, 1, 2] },
  Write { route: "DELETE /intersections/:id/conflicts/:one/:other", ids: [oak, 1, 3] },
  Write { route: "POST /intersections/:id/versions", ids: [oak], body: Plan.p2.at(oak) },
  Write {
    route: "POST /retimings/:id/intersections/:intersection/versions",
    ids: [1, oak],
    body: Plan.q2.at(oak),
  },
  Write { route: "POST /versions/:id/submit", ids: [6] },
  Write { route: "POST /versions/:id/review", ids: [5], body: `{"decision":"approve"}` },
  Write { route: "POST /corridors/:id/retimings", ids: [2], body: `{"cycle":90}` },
  Write { route: "POST /retimings/:id/activate", ids: [1] },
  Write { route: "POST /retimings/:id/cancel", ids: [1] },
]

fn Write.is_admins(self) -> Bool { @route.contains(" /accounts") }

pub const by_members: List<Write> = all.filter(write => not write.is_admins())
pub const routes: List<Text> = all.map(write => write.route)

pub const admin_routes: List<Text> =
  all.filter(write => write.is_admins()).map(write => write.route)

pub fn Write.send(self, client: TestClient) -> Reply {
  [method, pattern] = @route.words().list() else panic("a route is a method and a pattern")
  var ids = @ids.reversed()
  parts = pattern.split('/').map(part => {
    if part.starts_with(":") {
      "{ids.pop() else panic("each parameter has an id")}"
    } else {
      "{part}"
    }
  })

  client.call(method, parts.join("/"), @body)
}

test "the list has just the routes that save"
    with scenarios, keys.Keys, KeyChecks = scenes.test_keys() {
  with_server(() => {
    saving = served_routes()
      .filter(((method, pattern)) => method != "GET" and not pattern.ends_with("/check"))
    expect saving.map(((method, pattern)) => "{method} {pattern}").sorted() == routes.sorted()
  })
}
