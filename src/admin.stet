// The routes with which the builder's administrator sets customers up.
import codec
import error
import json { Json }
import server/auth
import server/http { Created, Reply, Request, Response, Staff }
import server/verbs { Verbs }
import ./links { Link, LinkName, Speed }
import ./query_names { NoQuery, OnlyNamesOf }
import ./state { database, Customer, Key, Name, Role }

pub fn add_routes(edit router: http.Router<Text>) {
  router.write("POST /customers", add_customer)
  router.read("GET /customers", list_customers)
  router.write("POST /customers/:customer/keys", add_key)
  router.read("GET /customers/:customer/keys", list_keys)
  router.write("DELETE /customers/:customer/keys/:id", revoke_key)
  router.write("PUT /customers/:customer/links/:name*", set_link)
  router.read("GET /customers/:customer/links", list_links)
}

const page_size = 200

data Paging is http.Query { cursor: Text = "" }

data NewCustomer is Json { name: Name }
data CustomerReply is Json { id: Text, name: Text }
data CustomerPage is Json { customers: List<CustomerReply>, next: Text? }

fn add_customer(admin: Staff<Text>, _: NoQuery, request: Request, new: NewCustomer) -> Response {
  database.write(request, admin, (state, tx) => {
    id = tx.new_id()
    state.customers.insert(id, Customer { name: new.name })
    Created(CustomerReply { id, name: new.name }).respond()
  })
}

fn list_customers(
  _: Staff<Text>,
  _: OnlyNamesOf<Paging>,
  request: Request,
  paging: Paging,
) -> CustomerPage {
  database.read(request, state => {
    page = state.customers.all().page(paging.cursor, page_size, (id, customer) => {
      CustomerReply { id, name: customer.name }
    })

    CustomerPage { customers: page.items, next: page.next }
  })
}

data NewKey is Json { name: Name, role: Role }
data KeyReply is Json { id: Text, name: Text, role: Role }
data KeyPage is Json { keys: List<KeyReply>, next: Text? }

// The reply is the only place where the key's token is ever shown.
fn add_key(
  admin: Staff<Text>,
  _: NoQuery,
  request: Request,
  customer: Str,
  new: NewKey,
) -> Response {
  database.write(request, admin, (state, tx) => {
    if not state.customers.has(customer) { fail error.not_found() }
    (id, token) = (tx.new_id(), auth.new_token())
    hash = codec.hex(token.hash)
    state.keys.insert(id, Key { customer, role: new.role, name: new.name, hash })
    http.json_of(201, KeyReply { id, name: new.name, role: new.role }).with_token("token", token)
  })
}

fn list_keys(
  _: Staff<Text>,
  _: OnlyNamesOf<Paging>,
  request: Request,
  customer: Str,
  paging: Paging,
) -> KeyPage {
  database.read(request, state => {
    if not state.customers.has(customer) { fail error.not_found() }
    keys = state.keys.all_with_key(it => it.customer, customer)
    page = keys.page(paging.cursor, page_size, (id, key) => {
      KeyReply { id, name: key.name, role: key.role }
    })

    KeyPage { keys: page.items, next: page.next }
  })
}

fn revoke_key(
  admin: Staff<Text>,
  _: NoQuery,
  request: Request,
  customer: Str,
  id: Str,
) -> Response {
  database.write(request, admin, (state, _) => {
    if error.found(state.keys.get(id)).customer != customer { fail error.not_found() }
    state.keys.remove(id)
    http.empty(204)
  })
}

data LinkSpeed is Json { bits_per_second: Speed }
data LinkList is Json { links: List<Link> }

// The name is checked here and not by its type, since a path that doesn't fit gets 404.
fn set_link(
  admin: Staff<Text>,
  _: NoQuery,
  request: Request,
  customer: Str,
  name: http.WithSlashes,
  speed: LinkSpeed,
) -> Response {
  link_name = error.check_field(
    "name",
    LinkName.of(name.text),
    "must be 1 to 40 lowercase ASCII letters, digits or hyphens",
  )

  database.write(request, admin, (state, _) => {
    if not state.customers.has(customer) { fail error.not_found() }
    state.links.set_speed(customer, link_name, speed.bits_per_second)
    http.json_of(200, Link { name: link_name, bits_per_second: speed.bits_per_second })
  })
}

fn list_links(_: Staff<Text>, _: NoQuery, request: Request, customer: Str) -> LinkList {
  database.read(request, state => {
    if not state.customers.has(customer) { fail error.not_found() }
    LinkList { links: state.links.of(customer) }
  })
}
