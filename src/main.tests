// These tests run the real server on a simulated network, disk and clock.
import server/scenarios { TestClient, anonymous, as_user }

with scenarios

const admin_token = "a-long-token-for-the-tests"

fn with_server(scene: fn()) {
  scenarios.run(main, settings: ["ADMIN_TOKENS=root:{admin_token}"], scene)
}

fn root() -> TestClient {
  as_user("root").with_header("authorization", "Bearer {admin_token}")
}

test "only the administrator adds a customer" {
  with_server(() => {
    expect anonymous().post("/customers", `{"name":"Acme"}`).status() == 401
    expect root().post("/customers", `{"name":""}`).status() == 400
    expect root().post("/customers", `{"name":"永豐"}`).text_at("name") == "永豐"
  })
}
