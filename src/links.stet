// The links that each customer has, and their speeds.
import error
import json { Json }
import server/store

// Every customer has this link, whether or not it has a row.
pub const default_name = "default"

const max_links = 20

pub type LinkName = Text where 1 <= it.size <= 40 and it.bytes.all(is_name_byte)

fn is_name_byte(byte: u8) -> Bool { byte is 'a'..='z' | '0'..='9' | '-' }

// In bits a second.
pub type Speed = Int where 1 <= it <= 100_000_000_000_000

pub data Link is Json { name: Text, bits_per_second: Speed? }

// Names one link of one customer in the tables of traffic. It's a single text because a proof knows
// the order of a table's keys only if they have two parts, and the other part is the time.
pub type LinkId = Text

// The default link has its customer's own ID, which is what all traffic was stored under before
// there were links. A customer's ID has no slash.
pub fn link_id(customer: Str, name: Str) -> LinkId {
  if name == default_name { customer } else { "{customer}/{name}" }
}

// The IDs of a customer's other links are from the first of these until just before the second,
// since 0 is the character after the slash.
pub fn other_link_ids(customer: Str) -> (LinkId, LinkId) { ("{customer}/", "{customer}0") }

// What a report covers: one of a customer's links, or with no `link`, all of them together.
pub data Source { customer: Text, link: Text? }

pub spec fn Source.has(self, link: LinkId) -> Bool {
  if @link is some(name) { return link == link_id(@customer, name) }
  (first, end) = other_link_ids(@customer)
  link == @customer or first <= link < end
}

// A row's key is a customer and a link's name.
pub type Links { speeds: store.Table<(Text, Text), Speed> = store.Table() }

pub Links is store.Tables

pub fn Links.empty() -> Links { Links {} }

pub fn Links.has(self, customer: Str, name: Str) -> Bool {
  name == default_name or @speeds.has((customer, name))
}

// Refuses a report on a link that isn't its customer's.
pub fn Links.check_asked(self, customer: Str, link: Text?) {
  if link is some(name) and not @has(customer, name) { fail unknown_link(404) }
}

pub fn unknown_link(status: u16) -> error.Error {
  error.new(status, "The customer has no link with that name.", code: "unknown_link")
}

// Returns the customer's links, sorted by name.
pub fn Links.of(self, customer: Str) -> List<Link> {
  var links = @speeds.all()
    .under(customer)
    .map(row => { Link { name: row.key().1, bits_per_second: row.value() } })

  if not @speeds.has((customer, default_name)) {
    links.push(Link { name: default_name, bits_per_second: none })
  }

  links.sorted_by(link => link.name)
}

fn Links.count(self, customer: Str) -> Int {
  @speeds.count_under(customer) + if @speeds.has((customer, default_name)) { 0 } else { 1 }
}

// Makes the link, if the customer doesn't have it yet.
pub fn Links.set_speed(edit self, customer: Str, name: LinkName, speed: Speed) {
  if not @has(customer, name) and @count(customer) >= max_links {
    fail error.new(422, "A customer may have 20 links at most.", code: "too_many_links")
  }

  @speeds.put((customer, name), speed)
}

// These are for `State.rules`, and look only at the rows that changed.

pub fn Links.has_id(self, customer: Str, link: LinkId) -> Bool {
  name = link.cut('/').1 else default_name
  link == link_id(customer, name) and @has(customer, name)
}

pub fn Links.is_unchanged_since(self, before: Links) -> Bool {
  @speeds.all_changes(before.speeds, (_, _, _) => false)
}

pub fn Links.lost_none_since(self, before: Links) -> Bool {
  @speeds.all_changes(before.speeds, (_, _, speed) => speed is not none)
}

pub fn Links.stayed_few_since(self, before: Links) -> Bool {
  @speeds.all_changes(before.speeds, ((customer, _), _, _) => @count(customer) <= 20)
}
