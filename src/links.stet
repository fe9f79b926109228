// The links that each customer has, and their speeds.
import error
import json { Json }
import server/store

// Every customer has this link, whether or not it has a row.
pub const default_name = "default"

const max_links = 20

pub type LinkName = Text where 1 <= it.size <= 40 and it.bytes.all(is_name_byte)

fn is_name_byte(byte: u8) -> Bool { byte is 'a'..='z' | '0'..='9' | '-' }

// In bits a second.
pub type Speed = Int where 1 <= it <= 100_000_000_000_000

pub data Link is Json { name: Text, bits_per_second: Speed? }

// One link of one customer. Stored keys have these fields in this order.
pub data LinkId is Ordered { customer: Text, name: Text }

// What a report covers: one of a customer's links, or with no `link`, all of them together.
pub data Source { customer: Text, link: Text? }

pub spec fn Source.has(self, link: LinkId) -> Bool {
  link.customer == @customer and (@link is none or @link == link.name)
}

// A row's key is a customer and a link's name.
pub type Links { speeds: store.Table<(Text, Text), Speed> = store.Table() }

pub Links is store.Tables

pub fn Links.empty() -> Links { Links {} }

pub fn Links.has(self, customer: Str, name: Str) -> Bool {
  name == default_name or @speeds.has((customer, name))
}

// Refuses a report on a link that isn't its customer's.
pub fn Links.check_asked(self, customer: Str, link: Text?) {
  if link is some(name) and not @has(customer, name) { fail unknown_link(404) }
}

pub fn unknown_link(status: u16) -> error.Error {
  error.new(status, "The customer has no link with that name.", code: "unknown_link")
}

// Returns the customer's links, sorted by name.
pub fn Links.of(self, customer: Str) -> List<Link> {
  var links = @speeds.all()
    .under(customer)
    .map(row => { Link { name: row.key().1, bits_per_second: row.value() } })

  if not @speeds.has((customer, default_name)) {
    links.push(Link { name: default_name, bits_per_second: none })
  }

  links.sorted_by(link => link.name)
}

fn Links.count(self, customer: Str) -> Int {
  @speeds.count_under(customer) + if @speeds.has((customer, default_name)) { 0 } else { 1 }
}

// Makes the link, if the customer doesn't have it yet.
pub fn Links.set_speed(edit self, customer: Str, name: LinkName, speed: Speed) {
  if not @has(customer, name) and @count(customer) >= max_links {
    fail error.new(422, "A customer may have 20 links at most.", code: "too_many_links")
  }

  @speeds.put((customer, name), speed)
}

// These are for `State.rules`, and look only at the rows that changed.

pub fn Links.is_unchanged_since(self, before: Links) -> Bool {
  @speeds.all_changes(before.speeds, (_, _, _) => false)
}

pub fn Links.lost_none_since(self, before: Links) -> Bool {
  @speeds.all_changes(before.speeds, (_, _, speed) => speed is not none)
}

pub fn Links.stayed_few_since(self, before: Links) -> Bool {
  @speeds.all_changes(before.speeds, ((customer, _), _, _) => @count(customer) <= 20)
}
