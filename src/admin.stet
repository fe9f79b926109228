// The routes with which the builder's administrator sets customers up.
import json { Json }
import server/http { Created, Reply, Request, Response, Staff }
import server/verbs { Verbs }
import ./state { database, Customer, Name }

pub fn add_routes(edit router: http.Router<Text>) { router.write("POST /customers", add_customer) }

data NewCustomer is Json { name: Name }
data CustomerReply is Json { id: Text, name: Text }

fn add_customer(admin: Staff<Text>, request: Request, new: NewCustomer) -> Response {
  database.write(request, admin, (state, tx) => {
    id = tx.new_id()
    state.customers.insert(id, Customer { name: new.name })
    Created(CustomerReply { id, name: new.name }).respond()
  })
}
