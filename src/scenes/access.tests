// Customers are kept apart, on every route.
import server/access_test { Customer }
import server/request_search
import server/scenarios { anonymous }
import ../main { with_server }
import ./helpers {
  add_key, add_site, at, between, holder_of, key_path, largest_counts, merged_day, post,
  report_paths, root, seen, tree_report_paths,
}

with scenarios

fn set_up_customer(name: Str) -> Customer {
  (site, hour) = (add_site(name), between("09:00", "10:00"))
  _ = site.set_speed("{name}-line", 8_000)
  spare = add_key(site.id, "{name}-spare", "operator")

  // Each customer's count is different, so that the test can tell whose it's shown.
  site.save(hour.from, [("192.0.2.1", name.bytes.sum(b => Int(b) * 1_009))])

  // The test copies these requests, since it can't make up ones that work.
  for path in tree_report_paths(hour) {
    _ = site.operator.get(path)
    _ = site.operator.get("{path}&exclude=::1")
  }

  _ = site.heavy(hour, "link={name}-line")
  _ = site.links(hour)

  revoke = root().new_request("DELETE", key_path(site.id, spare), "")
  Customer {
    people: [site.operator, site.appliance],
    staff: [root()],
    staff_only: ["/customers/*"],
    refused: [(site.operator, "POST /*"), (site.appliance, "GET /* except /healthz")],
    leavers: [(holder_of(spare), revoke)],
  }
}

test "each route keeps customers apart" {
  set_time_limit(5m)
  access_test.run(with_server, set_up_customer)
}

test "no sequence of requests breaks a rule" (seed: request_search.Seed) {
  request_search.run(with_server, seed, set_up_customer)
}

// `two_worlds` would try every word of the scene in each of a report's inputs, which is more
// requests than a test may make. So this compares the replies before and after the secret.
test "no reply to anyone else depends on what a customer has posted, to a minute or to an hour" {
  with_server(() => {
    // The outsider's rows come between those of the two others.
    (first, outsider, last) = (add_site("acme"), add_site("beta"), add_site("core"))
    times = [at("09:00"), at("09:00", merged_day), at("09:01")]
    for time in times[..2] { outsider.save(time, [("192.0.2.1", 7)]) }

    clients = [outsider.operator, outsider.appliance, root(), anonymous()]
    paths = report_paths() + ["/customers", "/customers/{first.id}/keys"]
    before = clients.flat_map(client => paths.map(path => seen(client.get(path))))

    for site in [first, last] {
      for time in times { site.save(time, largest_counts(100)) }
    }

    expect clients.flat_map(client => paths.map(path => seen(client.get(path)))) == before

    // The others' minutes are full, so a limit that customers shared would show here.
    expect post(outsider.appliance, times[0], [("192.0.2.1", 7)]).int_at("bytes") == 7
  })
}
