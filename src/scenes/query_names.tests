// A name in a query that its route doesn't take is refused.
import server/scenarios { Reply, TestClient, anonymous }
import ../main { with_server }
import ./helpers {
  Count, Site, add_key, add_site, add_site_with_links, between, bounds_at, growth_path, heavy_path,
  holder_of, is_refused, key_path, keyed, links_path, post, post_body, root, seen, traffic_path,
}

with scenarios

const hour_before = between("05:00", "06:00")
const hour = between("06:00", "07:00")

fn is_unknown_name(reply: Reply, name: Str) -> Bool {
  is_refused(reply, 400, "unknown_name") and reply.text_at("field") == name
}

test "a post that names its link in the query is refused, and may be corrected under the same key" {
  with_server(() => {
    site = add_site_with_links("acme")
    counts: List<Count> = [("192.0.2.1", 900)]
    in_query = keyed(site.appliance).post("/traffic?link=branch", post_body(hour.from, counts))
    expect is_unknown_name(in_query, "link")
    expect bounds_at(site.links(hour), "links.0.bytes") == (0, 0)
    expect bounds_at(site.links(hour), "links.1.bytes") == (0, 0)

    expect post(keyed(site.appliance), hour.from, counts, link: "branch").status() == 200
    expect bounds_at(site.links(hour), "links.0.bytes") == (900, 900)
    expect bounds_at(site.links(hour), "links.1.bytes") == (0, 0)
  })
}

test "a query name that's misspelled, or is another route's, is refused after the caller's check" {
  with_server(() => {
    site = add_site_with_links("acme")
    for pair in ["exlude=192.0.2.1", "precent=5", "Link=branch", "links=", "block=192.0.2.1"] {
      expect is_unknown_name(site.heavy(hour, pair), pair.cut('=').0)
    }

    for (path, name) in [
      (growth_path(hour_before, hour, "from={hour.from}"), "from"),
      (heavy_path(hour).replace("/heavy", "/growth"), "from"),
      (traffic_path("::/0", hour, "percent=5"), "percent"),
      (links_path(hour, "link=branch"), "link"),
    ] {
      expect is_unknown_name(site.operator.get(path), name)
    }

    key = add_key(site.id, "bo", "operator")
    expect is_unknown_name(root().delete("{key_path(site.id, key)}?dry_run=1"), "dry_run")
    expect holder_of(key).get(heavy_path(hour)).status() == 200

    for exclude in ["192.0.2.1", "", "backup", "%FF", "::1&exclude=::2"] {
      expect seen(site.links(hour, "exclude={exclude}")) == seen(site.links(hour))
    }

    expect root().get("/customers?cursor=").status() == 200
    expect anonymous().get("/healthz?x=1").status() == 200
    expect anonymous().get(heavy_path(hour, "precent=5")).status() == 401
    expect site.appliance.get(heavy_path(hour, "precent=5")).status() == 403
  })
}

// A request that succeeds as it is. `names` are those that README.md gives its route.
data Routed {
  client: TestClient,
  method: Text,
  path: Text,
  names: List<Text> = [],
  body: Text = "",
}

fn Routed.send(self, client: TestClient, pair: Str) -> Reply {
  client.call(@method, "{@path}{if @path.has('?') { "&" } else { "?" }}{pair}", @body)
}

// Has one for each route but /healthz.
fn Site.every_route(self, spare_key: Reply) -> List<Routed> {
  own = "/customers/{@id}"
  var routes = List<Routed>()
  for (path, names) in [
    (traffic_path("::/0", hour), "from to block link exclude"),
    (heavy_path(hour), "from to percent link exclude"),
    (
      growth_path(hour_before, hour),
      "before_from before_to after_from after_to percent link exclude",
    ),
    (links_path(hour), "from to exclude"),
  ] {
    taken = names.words().map(it => "{it}")
    routes.push(Routed { client: @operator, method: "GET", path, names: taken })
  }

  routes + [
    Routed {
      client: @appliance,
      method: "POST",
      path: "/traffic",
      body: post_body(hour.from, [("::1", 1)]),
    },
    Routed { client: root(), method: "GET", path: "/customers", names: ["cursor"] },
    Routed { client: root(), method: "GET", path: "{own}/keys", names: ["cursor"] },
    Routed { client: root(), method: "GET", path: "{own}/links" },
    Routed { client: root(), method: "POST", path: "/customers", body: `{"name":"a"}` },
    Routed {
      client: root(),
      method: "POST",
      path: "{own}/keys",
      body: `{"name":"a","role":"operator"}`,
    },
    Routed { client: root(), method: "PUT", path: "{own}/links/a", body: `{"bits_per_second":1}` },
    Routed { client: root(), method: "DELETE", path: key_path(@id, spare_key) },
  ]
}

test "on every route, each name in a query is either read or refused, and a refusal changes nothing" {
  set_time_limit(120s)
  with_server(() => {
    site = add_site("acme")
    routes = site.every_route(add_key(site.id, "spare", "operator"))
    reads = routes.filter(route => route.method == "GET")
    before = reads.map(route => seen(route.send(route.client, "")))

    odd: List<Text> = [
      "LINK", "link[]", "link.a", "links", "name", "time", "customer", "a;link", "?",
    ]
    names = Set.of(routes.flat_map(route => route.names) + odd).keys()
    for route in routes {
      for name in names.filter(it => not route.names.has(it)) {
        for pair in ["{name}=1", "{name}=", name] {
          expect is_unknown_name(route.send(route.client, pair), name)
        }
      }

      expect is_refused(route.send(route.client, "=1"), 400, "unknown_name")
      expect is_refused(route.send(route.client, "%FF%=%"), 400, "unknown_name")
      expect Routed { ..route, body: "" }.send(route.client, "&%78=1&y=1").text_at("field") == "x"

      // A name that's taken is read, however it's spelled, so a second value for it is refused.
      for name in route.names {
        if name == "exclude" and route.path.starts_with("/links") { continue }
        escaped = "%{Int(name[0]).hex(2)}{name[1..]}"
        twice = route.send(route.client, "{escaped}=1&{escaped}=2")
        expect is_refused(twice, 400, "more than once") and twice.text_at("field") == name
      }

      expect route.send(anonymous(), "x=1").status() == 401
      for client in [root(), site.operator, site.appliance] {
        if client.name != route.client.name { expect route.send(client, "x=1").status() == 403 }
      }
    }

    expect reads.map(route => seen(route.send(route.client, ""))) == before
    for route in routes { expect route.send(route.client, "").status() < 300 }
  })
}
