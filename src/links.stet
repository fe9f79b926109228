// The links that each customer has, and their speeds.
import error
import json { Json }
import server/store
import ./access { Operator }
import ./promised

// Every customer has this link, whether or not it has a row.
pub const default_name = "default"

const max_links = 20

pub type LinkName = Text where 1 <= it.size <= 40 and it.bytes.all(is_name_byte)

fn is_name_byte(byte: u8) -> Bool { byte is 'a'..='z' | '0'..='9' | '-' }

// In bits a second.
pub type Speed = Int where 1 <= it <= 100_000_000_000_000

pub data Link is Json { name: Text, bits_per_second: Speed? }

// Names one link of one customer in the tables of traffic. It's a single text because a proof knows
// the order of a table's keys only if they have two parts, and the other part is the time.
pub type LinkId = Text

// The default link has its customer's own ID, which is what all traffic was stored under before
// there were links. A customer's ID has no slash.
pub fn link_id(customer: Str, name: Str) -> LinkId {
  if name == default_name { customer } else { "{customer}/{name}" }
}

// What a report covers: `link`, and any links whose IDs are between the two in `others`.
pub type Source { pub readonly link: LinkId, pub readonly others: (LinkId, LinkId)? }
  claim if @others is some((after, _)) { @link < after }

// Returns one of the operator's customer's links, or with no name, all of them together. This is
// the only way to make a Source, so a report can't reach another customer.
pub fn Source.new(operator: Operator, link_name: Text?) -> Source {
  customer = operator.customer
  if link_name is some(name) {
    return Source { link: link_id(customer, name), others: none }
  }

  // The character after the slash is 0.
  (after, end) = ("{customer}/", "{customer}0")
  Source { link: link_id(customer, default_name), others: (after, end) }
}

pub spec fn Source.has(self, link: LinkId) -> Bool {
  link == @link or (@others is some((after, end)) and after < link < end)
}

// A source has just the links that it's meant to, so no two links share their rows.
pub proof fn links_are_told_apart(asker: Operator, asked: Text?, customer: Text, name: Text) {
  require not asker.customer.has('/'), not customer.has('/'), not name.is_empty()
  claim Source(asker, asked).has(link_id(customer, name))
    == (customer == asker.customer and (asked is none or asked == name))

  if Source(asker, asked).others is some((after, end)) {
    between_means_prefix(
      asker.customer.bytes,
      after.bytes,
      link_id(customer, name).bytes,
      end.bytes,
    )
  }
}

proof fn between_means_prefix(customer: [u8], after: [u8], link: [u8], end: [u8]) {
  require after == customer + ['/'], end == customer + ['0']
  claim (after.less(link) and link.less(end))
    == (link.size > after.size and link[..after.size] == after)

  spec size = min(customer.size, link.size)
  if link[..size] == customer[..size] {
    less_past(link, end, size)
  } else {
    less_before(after, link, size)
    less_before(link, end, size)
    prove after[..size] == end[..size]
  }
}

// A row's key is a customer and a link's name.
pub type Links { speeds: store.Table<(Text, Text), Speed> = store.Table() }

pub Links is store.Tables

pub fn Links.empty() -> Links { Links {} }

pub fn Links.has(self, customer: Str, name: Str) -> Bool {
  name == default_name or @speeds.has((customer, name))
}

// Returns what a report is to cover, unless it names a link that isn't the customer's.
pub fn Links.source(self, operator: Operator, link_name: Text?) -> Source {
  if link_name is some(name) and not @has(operator.customer, name) { fail unknown_link(404) }
  Source(operator, link_name)
}

pub fn unknown_link(status: u16) -> error.Error {
  error.new(status, "The customer has no link with that name.", code: "unknown_link")
}

// Returns the customer's links, sorted by name.
pub fn Links.of(self, customer: Str) -> List<Link> {
  var links = @speeds.all()
    .under(customer)
    .map(row => { Link { name: row.key().1, bits_per_second: row.value() } })

  if not @speeds.has((customer, default_name)) {
    links.push(Link { name: default_name, bits_per_second: none })
  }

  links.sorted_by(link => link.name)
}

fn Links.count(self, customer: Str) -> Int {
  @speeds.count_under(customer) + if @speeds.has((customer, default_name)) { 0 } else { 1 }
}

// Makes the link, if the customer doesn't have it yet.
pub fn Links.set_speed(edit self, customer: Str, name: LinkName, speed: Speed) {
  if not @has(customer, name) and @count(customer) >= max_links {
    fail error.new(422, "A customer may have {max_links} links at most.", code: "too_many_links")
  }

  @speeds.put((customer, name), speed)
}

// These are for `State.rules`, and look only at the rows that changed.

pub fn Links.has_id(self, customer: Str, link: LinkId) -> Bool {
  name = link.cut('/').1 else default_name
  link == link_id(customer, name) and @has(customer, name)
}

pub fn Links.is_unchanged_since(self, before: Links) -> Bool {
  @speeds.all_changes(before.speeds, (_, _, _) => false)
}

pub fn Links.lost_none_since(self, before: Links) -> Bool {
  @speeds.all_changes(before.speeds, (_, _, speed) => speed is not none)
}

pub fn Links.stayed_few_since(self, before: Links) -> Bool {
  @speeds.all_changes(
    before.speeds,
    ((customer, _), _, _) => @count(customer) <= promised.max_links,
  )
}
