// The stored data, and the rules that every change to it has to pass.
import server/saved_state { Tx }
import server/store
import ./grants { Grant, Grants }
import ./opt_outs
import ./recalls { Recall }
import ./records { Records, RowId }

pub const volunteer_role = 0
pub const steward_role = 1

pub type State {
  pub records: Records = Records {},
  pub grants: Grants = Grants {},
  pub recalls: store.Table<Text, Recall> = store.Table(),
}

pub State is store.Tables

pub const database = saved_state.Database<State>.new()

pub State is saved_state.Stored {
  // Each rule is tested at every change. Those with a `proved require` are proved for every route
  // and job too, which needs them to be stated here and not in a helper.
  fn rules(before: State, after: State, edit tx: Tx) {
    // A new table won't compile until it's listed here, or in one of the helpers.
    State { records: _, grants: _, recalls } = after
    Grants { editions, fetches, .. } = after.grants
    guard_records(before.records, after.records, edit tx)

    none_undone = after.records.opted_out.all_old_rows(before.records.opted_out, _ => false)
    kept_opt_outs = tx.keeps_rule("an opt-out is final", none_undone)
    proved require kept_opt_outs

    is_own_live_grant = fetches.all_changes(before.grants.fetches, ((id, _, _), _, _) => {
      id == tx.user_id and before.grants.is_live(id, tx.now)
    })

    kept_access = tx.keeps_rule(
      "a volunteer fetches only under their own grant, while it's live",
      is_own_live_grant,
    )
    proved require kept_access

    is_not_prolonged = after.grants.grants.all_changes(
      before.grants.grants,
      (_, earlier, later) => { lasts_no_longer(earlier, later) },
    )

    kept_endings = tx.keeps_rule("a grant is never removed, prolonged or revived", is_not_prolonged)
    proved require kept_endings

    has_same_list = after.grants.grants.all_changes(before.grants.grants, (_, earlier, later) => {
      earlier is none or later?.task.left_out == earlier?.task.left_out
    })

    kept_columns_out = tx.keeps_rule("what a grant leaves out never changes", has_same_list)
    proved require kept_columns_out

    only_added = fetches.all_old_rows(before.grants.fetches, _ => false)
      and editions.all_old_rows(before.grants.editions, _ => false)
    kept_log = tx.keeps_rule("the log of what was fetched is never edited", only_added)
    proved require kept_log

    tx.guard_rule("a recall is never edited", recalls.all_old_rows(before.recalls, _ => false))
    guard_slices(before, after, edit tx)

    if not tx.skips_proof {
      proved require opt_outs.frees_no_row(before.records, after.records)
      proved require recalls_what_it_bars(before, after)

      // A change may write only so much, and a recall has to fit however large the slices are.
      proved require identical(recalls, before.recalls)
        or has_same_slices(before.grants, after.grants)

      // The proof that a slice has no loose reference starts from this.
      proved require if before.records.is_valid() { after.records.is_valid() }
    }
  }

  // A grant may end after a request has signed in with it.
  fn check_caller(self, user: saved_state.AppUser, now: Moment) {
    if user.role < steward_role and not @grants.is_live(user.id, now) { fail grants.grant_ended() }
  }
}

// However a change comes to keep a row out, it saves a recall that lists whoever fetched the row.
spec fn recalls_what_it_bars(before: State, after: State) -> Bool {
  every id: RowId {
    if opt_outs.bars(before.records, after.records, id) {
      any key: Text {
        before.recalls.row(key) is none
          and after.recalls.row(key) is some(made)
          and made.covers_row(before.grants, id)
      }
    }
  }
}

spec fn has_same_slices(before: Grants, after: Grants) -> Bool {
  identical(after.grants, before.grants)
    and identical(after.disguises, before.disguises)
    and identical(after.editions, before.editions)
}

fn lasts_no_longer(old_grant: Grant?, new_grant: Grant?) -> Bool {
  earlier = old_grant else return true
  later = new_grant else return false
  later.expires_at == earlier.expires_at
    and (earlier.ended_at is none or later.ended_at is not none)
}

fn guard_records(before: Records, after: Records, edit tx: Tx) {
  Records { tables, rows, opted_out } = after

  is_untouched = tables.all_changes(before.tables, (_, _, _) => false)
    and rows.all_changes(before.rows, (_, _, _) => false)
    and opted_out.all_changes(before.opted_out, (_, _, _) => false)
  tx.guard_rule("only a steward changes the records", tx.role >= steward_role or is_untouched)

  start_unclassified = tables.all_changes(before.tables, (_, earlier, later) => {
    table = later else return true
    table.columns[(earlier?.columns.size else 0)..].all(column => column.mark is :unclassified)
  })

  tx.guard_rule("a new column is unclassified", start_unclassified)

  links_hold = rows.all_changes(before.rows, (_, _, new) => {
    new is some(row) and row.links.all(link => after.has(link.to))
  })

  tx.guard_rule("a row is never removed, and refers only to rows that are loaded", links_hold)
}

fn guard_slices(before: State, after: State, edit tx: Tx) {
  Grants { grants: _, disguises, editions, fetches: _, stale: _ } = after.grants

  respects_opt_outs = editions.all_changes(before.grants.editions, (_, _, new) => {
    edition = new else return true
    not edition.concerns.any(id => after.records.has_opted_out(id))
  })

  tx.guard_rule("no new edition concerns a row that has opted out", respects_opt_outs)

  disguise_is_kept = disguises.all_changes(
    before.grants.disguises,
    (id, old_disguise, new_disguise) => {
      earlier = old_disguise else return true
      if new_disguise is some(later) {
        later.extends(earlier)
      } else {
        not after.grants.is_live(id, tx.now)
      }
    },
  )

  tx.guard_rule("a live grant keeps its stand-ins and its shift", disguise_is_kept)
}
