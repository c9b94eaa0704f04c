// The stored data, and the rules that every change to it has to pass.
import server/saved_state { Tx }
import server/store
import ./grants { Grants }
import ./recalls { Recall }
import ./records { Records }

pub const volunteer_role = 0
pub const steward_role = 1

pub type State {
  pub records: Records = Records {},
  pub grants: Grants = Grants {},
  pub recalls: store.Table<Text, Recall> = store.Table(),
}

pub State is store.Tables

pub const database = saved_state.Database<State>.new()

pub State is saved_state.Stored {
  fn rules(before: State, after: State, edit tx: Tx) {
    // A new table won't compile until it's listed here.
    State { records: _, grants: _, recalls } = after
    record_rules(before.records, after.records, edit tx)
    grant_rules(before.grants, after.grants, edit tx)

    tx.guard_rule("a recall is never edited", recalls.all_old_rows(before.recalls, _ => false))

    respects_opt_outs = after.grants.editions.all_changes(before.grants.editions, (_, _, new) => {
      edition = new else return true
      not edition.concerns.any(id => after.records.has_opted_out(id))
    })

    tx.guard_rule("no new edition concerns a row that has opted out", respects_opt_outs)
  }

  // A grant may end after a request has signed in with it.
  fn check_caller(self, user: saved_state.AppUser, now: Moment) {
    if user.role < steward_role and not @grants.is_live(user.id, now) { fail grants.grant_ended() }
  }
}

fn record_rules(before: Records, after: Records, edit tx: Tx) {
  Records { tables, rows, opted_out } = after

  is_untouched = tables.all_changes(before.tables, (_, _, _) => false)
    and rows.all_changes(before.rows, (_, _, _) => false)
  tx.guard_rule("only a steward changes the records", tx.role >= steward_role or is_untouched)

  links_hold = rows.all_changes(before.rows, (_, _, new) => {
    new is some(row) and row.links.all(link => after.has(link.to))
  })

  tx.guard_rule("a row is never removed, and refers only to rows that are loaded", links_hold)
  tx.guard_rule("an opt-out is final", opted_out.all_old_rows(before.opted_out, _ => false))
}

fn grant_rules(before: Grants, after: Grants, edit tx: Tx) {
  Grants { grants: granted, disguises, editions, fetches } = after

  is_own_live_grant = fetches.all_changes(before.fetches, ((id, _, _), _, _) => {
    id == tx.user_id and before.is_live(id, tx.now)
  })

  tx.guard_rule(
    "a volunteer fetches only under their own grant, while it's live",
    is_own_live_grant,
  )

  is_not_prolonged = granted.all_changes(before.grants, (_, old_grant, new_grant) => {
    earlier = old_grant else return true
    later = new_grant else return false
    later.expires_at == earlier.expires_at
      and (earlier.ended_at is none or later.ended_at is not none)
  })

  tx.guard_rule("a grant is never removed, prolonged or revived", is_not_prolonged)

  log_is_kept = fetches.all_old_rows(before.fetches, _ => false)
    and editions.all_old_rows(before.editions, _ => false)
  tx.guard_rule("the log of what was fetched is never edited", log_is_kept)

  disguise_is_kept = disguises.all_changes(before.disguises, (id, old_disguise, new_disguise) => {
    earlier = old_disguise else return true
    if new_disguise is some(later) { later.extends(earlier) } else { not after.is_live(id, tx.now) }
  })

  tx.guard_rule("a live grant keeps its stand-ins and its shift", disguise_is_kept)
}
