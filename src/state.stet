// The stored data, and the rules that every change to it has to pass.
import server/saved_state { Tx }
import server/store
import ./terms { Terms }

// The role of the maintenance division's accounts. Everyone else is a contractor.
pub const division_role = 1

pub type Title = Text where 1 <= it.char_count() <= 200

pub data Tender { title: Title, closes_at: Moment }

pub data Contractor { name: Text }

pub type State {
  // Those whom the division has approved, by their account's id.
  pub contractors: store.Table<Text, Contractor> = store.Table(),
  pub tenders: store.Table<Text, Tender> = store.Table(),
  // Terms are large, and a change writes the whole of a row, so they're kept apart from the tender.
  pub terms: store.Table<Text, Terms> = store.Table(),
}

pub State is store.Tables

pub const database = saved_state.Database<State>.new()

pub State is saved_state.Stored {
  keeps_members = true

  fn rules(before: State, after: State, edit tx: Tx) {
    // A new table won't compile until it's listed here.
    State { contractors, tenders, terms } = after
    is_division = tx.role >= division_role

    approved_by_division = contractors.all_changes(before.contractors, (_, _, _) => is_division)
    tx.guard_rule("only the division approves a contractor", approved_by_division)

    by_division =
      tenders.all_changes(before.tenders, (_, was, _) => { was is not none or is_division })

    tx.guard_rule("only the division publishes a tender", by_division)

    is_frozen =
      tx.keeps_rule("published terms never change", terms.all_old_rows(before.terms, _ => false))
    proved require is_frozen
  }
}
