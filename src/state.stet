// The stored data, and the rules that every change to it follows.
import server/saved_state { Tx }
import server/store

pub type Name = Text where 1 <= it.char_count() <= 100

pub data Customer { name: Name }

pub type State { pub customers: store.Table<Text, Customer> = store.Table() }
pub State is store.Tables

pub const database = saved_state.Database<State>.new()

// The role of the builder's administrator, who signs in with a token from ADMIN_TOKENS.
pub const admin_role = 1

pub State is saved_state.Stored {
  fn rules(before: State, after: State, edit tx: Tx) {
    // A new table won't compile until it's listed here.
    State { customers } = after

    is_admin = tx.role == admin_role
    only_admin = customers.all_changes(before.customers, (_, _, _) => is_admin)
    tx.guard_rule("only the administrator changes customers", only_admin)
  }
}
