// Starts the built server and calls it, for test/largest.stet and slow/long_reports.stet.
import exec
import json { Json }
import settings
import web

data Created is Json { id: Text, token: Text = "" }
pub data Count is Json { address: Text, bytes: Int }
pub data Post is Json { time: Moment, counts: List<Count>, link: Text? = none }
pub data Receipt is Json { bytes: Int }
pub data Bounds is Json { at_least: Int, at_most: Int }

pub fn exactly(bytes: Int) -> Bounds { Bounds { at_least: bytes, at_most: bytes } }

pub fn days_ago(days: Int) -> Moment { Clock.now().round_down(1h) - days * 24h }

const admin_token: Literal = "a-long-token-for-the-script"

// Starts the server, and waits until it says that it's ready.
pub fn start(max_late_days: Literal = "30") -> exec.Child {
  program = settings.program("PROGRAM") else panic("PROGRAM isn't set")
  options = exec.Start {
    output: :pipe,
    error: :inherit,
    settings: [
      exec.EnvVar { name: "ADMIN_TOKENS", value: "root:{admin_token}" },
      exec.EnvVar { name: "MAX_LATE_DAYS", value: "{max_late_days}" },
    ],
    overrides: exec.any_environment(),
  }

  :started(server) = exec.start(program, options) else panic("the server didn't start")
  if Exec.stream(server, :output)?.next() is none { panic("the server didn't start") }
  server
}

fn client_with(token: Str) -> web.Client {
  url = settings.url("URL") else panic("URL isn't set")
  web.Client { site: web.site(url), auth: web.bearer_from_secret(token, url) }
}

fn client_for(customer: Str, role: Str) -> web.Client {
  body = json.object().put("name", role).put("role", role).finish()
  client_with(client_with(admin_token).post_json<Created>("/customers/{customer}/keys", body).token)
}

// Returns the new customer's appliance and operator. Its links are as fast as a link may be.
pub fn add_customer(links: [Text] = []) -> (web.Client, web.Client) {
  admin = client_with(admin_token)
  customer = admin.post_json<Created>("/customers", `{"name":"Acme"}`).id
  for link in links {
    _ = admin.request("/customers/{customer}/links/{link}", web.Request {
      method: "PUT",
      body: :bytes("application/json", `{"bits_per_second":100000000000000}`),
    })
  }

  (client_for(customer, "appliance"), client_for(customer, "operator"))
}

pub fn send(appliance: web.Client, post: Post) {
  _ = appliance.post_json<Receipt>("/traffic", json.encode(post))
}
