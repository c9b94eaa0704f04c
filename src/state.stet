// The stored data, and the rules that every change to it has to pass.
import server/saved_state { Tx }
import server/store
import ./grants { Grants }
import ./records { Records }

pub const volunteer_role = 0
pub const steward_role = 1

pub type State { pub records: Records = Records {}, pub grants: Grants = Grants {} }
pub State is store.Tables

pub const database = saved_state.Database<State>.new()

pub State is saved_state.Stored {
  fn rules(before: State, after: State, edit tx: Tx) {
    // A new table won't compile until it's listed here.
    State { records: _, grants: _ } = after
    record_rules(before.records, after.records, edit tx)
  }

  // A grant may end after a request has signed in with it.
  fn check_caller(self, user: saved_state.AppUser, now: Moment) {
    if user.role < steward_role and not @grants.is_live(user.id, now) { fail grants.grant_ended() }
  }
}

fn record_rules(before: Records, after: Records, edit tx: Tx) {
  Records { tables, rows, opted_out: _ } = after

  is_untouched = tables.all_changes(before.tables, (_, _, _) => false)
    and rows.all_changes(before.rows, (_, _, _) => false)
  tx.guard_rule("only a steward changes the records", tx.role >= steward_role or is_untouched)

  links_hold = rows.all_changes(before.rows, (_, _, new) => {
    new is some(row) and row.links.all(link => after.has(link.to))
  })

  tx.guard_rule("a row is never removed, and refers only to rows that are loaded", links_hold)
}
