// The administrator's routes for customers, keys and links.
import tasks
import server/scenarios { anonymous, kill, power_loss, set_disk_fault, start, wait }
import ../main { with_server }
import ./helpers {
  Site, add_customer, add_key, add_site, add_site_with_links, at, between, holder_of, is_refused,
  key_path, keyed, post, root,
}

with scenarios

test "only the administrator adds a customer" {
  with_server(() => {
    expect anonymous().post("/customers", `{"name":"Acme"}`).status() == 401
    expect root().post("/customers", `{"name":""}`).status() == 400
    expect root().post("/customers", `{"name":"永豐"}`).text_at("name") == "永豐"
  })
}

test "the administrator's retries add one customer and one key, and show a token only once" {
  with_server(() => {
    first = keyed(root(), "first")
    replies = List.filled_by(2, _ => first.post("/customers", `{"name":"Acme"}`))
    id = replies[0].text_at("id")
    expect replies.all(reply => reply.status() == 201 and reply.text_at("id") == id)
    expect is_refused(first.post("/customers", `{"name":"Other"}`), 409, "key_reused")
    expect root().get("/customers").int_at("customers.size") == 1

    (second, body) = (keyed(root(), "second"), `{"name":"Ann","role":"operator"}`)
    key = second.post("/customers/{id}/keys", body)
    retry = second.post("/customers/{id}/keys", body)
    expect key.status() == 201 and is_refused(retry, 409, "already_done")
    expect not retry.contains(key.text_at("token")) and not retry.body.contains(`"token":`)
    expect root().get("/customers/{id}/keys").int_at("keys.size") == 1
  })
}

test "a key signs in until it's revoked, and is never the administrator" {
  with_server(() => {
    (acme, other) = (add_customer("acme"), add_customer("other"))
    key = add_key(acme, "ann", "operator")
    expect add_key(acme, "bo", "admin").status() == 400
    expect add_key("nobody", "bo", "operator").status() == 404

    kill()
    start([])
    expect root().get("/customers").int_at("customers.size") == 2
    expect root().get("/customers/{other}/keys").int_at("keys.size") == 0
    listed = root().get("/customers/{acme}/keys")
    expect listed.text_at("keys.0.role") == "operator" and not listed.contains(key.text_at("token"))
    expect holder_of(key).get("/customers").status() == 403

    expect root().delete(key_path(other, key)).status() == 404
    expect root().delete(key_path(acme, key)).status() == 204
    expect holder_of(key).get("/customers").status() == 401
  })
}

test "revoking a key keeps what it posted, and refuses its retry" {
  with_server(() => {
    site = add_site("acme")
    key = add_key(site.id, "old-box", "appliance")
    expect post(keyed(holder_of(key)), at("06:00"), [("192.0.2.1", 8)]).status() == 200
    expect root().delete(key_path(site.id, key)).status() == 204
    expect root().delete(key_path(site.id, key)).status() == 404

    expect post(keyed(holder_of(key)), at("06:00"), [("192.0.2.1", 8)]).status() == 401
    expect site.bytes("192.0.2.1", between("06:00", "06:01")) == (8, 8)
  })
}

test "a post that's still arriving when its key is revoked saves nothing" {
  with_server(() => {
    site = add_site("acme")
    key = add_key(site.id, "stolen", "appliance")
    statuses = tasks.map_index(2, i => {
      if i == 0 {
        return post(holder_of(key).with_slow_body(10s), at("09:00"), [("192.0.2.1", 1)]).status()
      }

      wait(2s)
      root().delete(key_path(site.id, key)).status()
    })

    expect statuses == [401, 204]
    expect site.bytes("0.0.0.0/0", between("09:00", "10:00")) == (0, 0)
  })
}

test "a post that comes while its key's revocation is being saved saves nothing" {
  with_server(() => {
    site = add_site("acme")
    key = add_key(site.id, "stolen", "appliance")
    set_disk_fault(:slow(2s))
    statuses = tasks.map_index(2, i => {
      if i == 0 { return root().delete(key_path(site.id, key)).status() }

      wait(1s)
      post(holder_of(key), at("09:00"), [("192.0.2.1", 1)]).status()
    })

    expect statuses == [204, 401]
    expect site.bytes("0.0.0.0/0", between("09:00", "10:00")) == (0, 0)
  })
}

test "the administrator's lists have 200 items a page" {
  with_server(() => {
    ids = List.filled_by(201, i => add_customer("customer-{i}"))
    for i in 0..201 { _ = add_key(ids[0], "key-{i}", "operator") }
    for (path, list) in [("/customers", "customers"), ("/customers/{ids[0]}/keys", "keys")] {
      first = root().get(path)
      last = root().get("{path}?cursor={first.text_at("next")}")
      expect first.int_at("{list}.size") == 200 and last.int_at("{list}.size") == 1
      expect not first.contains(last.text_at("{list}.0.id")) and not last.body.contains("next")
    }
  })
}

test "the administrator makes links and sets their speeds, and every customer has default" {
  with_server(() => {
    (site, other) = (add_site_with_links("acme"), add_site("other"))
    expect site.set_speed("head", 9).body.trim() == `{"name":"head","bits_per_second":9}`

    power_loss()
    start([])
    expect root().get("/customers/{site.id}/links").json_at("links")
      == `[{"name":"branch","bits_per_second":8000},{"name":"default"},`
        + `{"name":"head","bits_per_second":9}]`
    expect root().get("/customers/{other.id}/links").json_at("links") == `[{"name":"default"}]`

    expect other.set_speed("default", 1).status() == 200
    expect root().get("/customers/{other.id}/links").json_at("links")
      == `[{"name":"default","bits_per_second":1}]`

    expect root().get("/customers/nobody/links").status() == 404
    expect Site { ..site, id: "nobody" }.set_speed("head", 1).status() == 404
    expect site.operator.get("/customers/{site.id}/links").status() == 403
    for client in [site.operator, site.appliance] {
      expect client.put("/customers/{site.id}/links/head", `{"bits_per_second":1}`).status() == 403
    }
  })
}

test "a link's name and speed have to make sense" {
  with_server(() => {
    site = add_site("acme")
    for name in ["Branch", "a_b", "a%20b", "a.b", "a%2Fb", "%C3%A9", "a".repeat(41)] {
      expect site.set_speed(name, 1).status() == 400
    }

    for speed in ["0", "-1", "1.5", "100000000000001", `"8000"`, "null"] {
      body = `{"bits_per_second":` + speed + "}"
      expect root().put("/customers/{site.id}/links/branch", body).status() == 400
    }

    expect root().get("/customers/{site.id}/links").int_at("links.size") == 1
    expect site.set_speed("-", 1).status() == 200
    expect site.set_speed("az-09".repeat(8), 100_000_000_000_000).status() == 200
  })
}

test "a link is made only by a PUT to its own path, and can't be deleted" {
  with_server(() => {
    links = "/customers/{add_customer("acme")}/links"
    made = root().put("{links}/branch", `{"bits_per_second": 8000.0}`)
    expect made.status() == 200 and made.json_at("bits_per_second") == "8000"
    for path in ["{links}/", "{links}/a/b"] {
      expect root().put(path, `{"bits_per_second":1}`).status() == 404
    }

    expect root().delete("{links}/branch").status() == 405
    expect root().get(links).json_at("links")
      == `[{"name":"branch","bits_per_second":8000},{"name":"default"}]`
  })
}

test "a customer has 20 links at most, even if more are asked for at once" {
  has_default_speed = each(false, true)
  with_server(() => {
    (site, other) = (add_site_with_links("acme"), add_site("other"))
    if has_default_speed { _ = site.set_speed("default", 1) }
    replies = tasks.map_index(18, i => site.set_speed("link-{i}", 1))
    expect replies.count(reply => reply.status() == 200) == 17
    expect replies.count(reply => is_refused(reply, 422, "too_many_links")) == 1

    for name in ["branch", "default"] { expect site.set_speed(name, 2).status() == 200 }
    expect root().get("/customers/{site.id}/links").int_at("links.size") == 20
    expect other.set_speed("depot", 1).status() == 200
  })
}
