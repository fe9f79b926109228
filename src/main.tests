// These tests run the real server on a simulated network, disk and clock.
import json
import server/scenarios { Reply, kill, start, TestClient, anonymous, as_user }

with scenarios

const admin_token = "a-long-token-for-the-tests"

fn with_server(scene: fn()) {
  scenarios.run(main, settings: ["ADMIN_TOKENS=root:{admin_token}"], scene)
}

fn root() -> TestClient {
  as_user("root").with_header("authorization", "Bearer {admin_token}")
}

fn add_customer(name: Str) -> Text {
  root().post("/customers", `{"name":"` + name + `"}`).text_at("id")
}

fn add_key(customer: Str, name: Str, role: Str) -> Reply {
  body = json.object().put("name", name).put("role", role).finish()
  root().post("/customers/{customer}/keys", body)
}

fn holder_of(key: Reply) -> TestClient { as_user(key.text_at("name")).with_login(key) }

test "only the administrator adds a customer" {
  with_server(() => {
    expect anonymous().post("/customers", `{"name":"Acme"}`).status() == 401
    expect root().post("/customers", `{"name":""}`).status() == 400
    expect root().post("/customers", `{"name":"永豐"}`).text_at("name") == "永豐"
  })
}

test "a key signs in until it's revoked, and is never the administrator" {
  with_server(() => {
    (acme, other) = (add_customer("acme"), add_customer("other"))
    key = add_key(acme, "ann", "operator")
    expect add_key(acme, "bo", "admin").status() == 400
    expect add_key("nobody", "bo", "operator").status() == 404

    kill()
    start([])
    expect root().get("/customers").int_at("customers.size") == 2
    expect root().get("/customers/{other}/keys").int_at("keys.size") == 0
    listed = root().get("/customers/{acme}/keys")
    expect listed.text_at("keys.0.role") == "operator" and not listed.contains(key.text_at("token"))
    expect holder_of(key).get("/customers").status() == 403

    expect root().delete("/customers/{other}/keys/{key.text_at("id")}").status() == 404
    expect root().delete("/customers/{acme}/keys/{key.text_at("id")}").status() == 204
    expect holder_of(key).get("/customers").status() == 401
  })
}
