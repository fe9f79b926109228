// The stored data, and the rules that every change to it follows.
import error
import json { Json }
import server/saved_state { Tx }
import server/store
import ./history { History }
import ./links { Links }

pub type Name = Text where 1 <= it.char_count() <= 100

pub data Customer { name: Name }

// An appliance posts its customer's traffic, and an operator reads it.
pub type Role is Json = appliance | operator

// How one appliance or operator signs in. `hash` is its token's SHA-256, in hex.
pub data Key { customer: Text, role: Role, name: Name, hash: Text }

pub data KeyIndexes { hash: store.Index<Text>, customer: store.Index<Text> }

KeyIndexes is store.Indexes<Text, Key> {
  fn add_keys(edit self, _id: Text, key: Key) {
    @hash.add_unique(key.hash)
    @customer.add(key.customer)
  }
}

pub type State {
  pub customers: store.Table<Text, Customer> = store.Table(),
  pub keys: store.Table<Text, Key, store.InMemory, KeyIndexes> = store.Table(),
  pub links: Links = Links.empty(),
  pub history: History = History.empty(),
}

pub State is store.Tables

pub const database = saved_state.Database<State>.new()

// The role of the builder's administrator, who signs in with a token from ADMIN_TOKENS. Everyone
// else signs in with a key, as that key's id, and has role 0.
pub const admin_role = 1

pub State is saved_state.Stored {
  // A key may be revoked while a request that used it is still on its way.
  fn check_caller(self, user: saved_state.AppUser, _now: Moment) {
    if user.key_hash is not none and not @keys.has(user.id) {
      fail error.new(401, code: "key_revoked")
    }
  }

  fn rules(before: State, after: State, edit tx: Tx) {
    // A new table won't compile until it's listed here.
    State { customers, keys, links, history } = after

    is_admin = tx.role == admin_role
    only_admin = customers.all_changes(before.customers, (_, _, _) => is_admin)
      and keys.all_changes(before.keys, (_, _, _) => is_admin)
      and (is_admin or links.is_unchanged_since(before.links))
    tx.guard_rule("only the administrator changes customers, keys and links", only_admin)
    tx.guard_rule("no link is removed", links.lost_none_since(before.links))
    tx.guard_rule("a customer has few links", links.stayed_few_since(before.links))

    gains = history.gains_since(before.history)
    tx.guard_rule("bytes leave a row only from a minute to its hour", gains.all(gain => gain >= 0))

    is_own_traffic = match before.keys.get(tx.user_id) {
      some(key) if key.role is :appliance =>
        history.changed_only_for(before.history, link => links.has_id(key.customer, link))
      else => gains.all(gain => gain == 0)
    }

    tx.guard_rule("only a customer's appliances add to its links' traffic", is_own_traffic)
    kept_small = tx.keeps_rule("a stored tree is small", history.stayed_small_since(before.history))
    proved require kept_small
    tx.guard_rule("a stored tree is tight", history.stayed_tight_since(before.history))

    // So no route or job, even one that's added later, can make a true bound false, except by
    // making up a post.
    if not tx.skips_proof {
      proved require history.is_step_from(before.history)
    }
  }
}
