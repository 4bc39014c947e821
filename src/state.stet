// The stored data, and the rules that every change to it has to follow.
import server/saved_state { Tx }
import server/store
import ./lifecycle { Draft }

// The role that a director's account has.
pub const director_role = 1

// The whole record is public, so no row is `Private`.
pub type State { pub drafts: store.Table<Text, Draft> = store.Table() }
pub State is store.Tables

pub const database = saved_state.Database<State>.new()

pub State is saved_state.Stored {
  keeps_members = true

  fn rules(before: State, after: State, edit tx: Tx) {
    // A new table won't compile until it's listed here.
    State { drafts } = after
    is_director = tx.role >= director_role

    chartered = drafts.all_changes(before.drafts, (_, was, now) => {
      now is not none and (was is not none or is_director)
    })

    kept_chartered =
      tx.keeps_rule("only a director starts a draft, and nobody removes one", chartered)
    proved require kept_chartered
  }
}
