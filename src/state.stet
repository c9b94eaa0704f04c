// The stored data, and the rules that every change to it has to pass.
import server/saved_state { Tx }
import server/store
import ./schema { Schema, Table }

pub const steward_role = 1

pub type State { pub tables: store.Table<Text, Table> = store.Table() }
pub State is store.Tables

pub const database = saved_state.Database<State>.new()

pub fn State.schema(self) -> Schema { @tables.all().to_map() }

pub State is saved_state.Stored {
  fn rules(before: State, after: State, edit tx: Tx) {
    // A new table won't compile until it's listed here.
    State { tables } = after

    by_steward = tx.role >= steward_role or tables.all_changes(before.tables, (_, _, _) => false)
    tx.guard_rule("only a steward changes the records", by_steward)
  }
}
