// The stored data, and the rules that every change to it has to follow.
import json { Json }
import server/saved_state { Tx }
import server/store
import ./lifecycle { Draft }
import ./words { Person }

// The role that a director's account has.
pub const director_role = 1

pub type Role = chair | editor | implementer
pub Role is Json

pub data Seat is Json { person: Person, role: Role }

// The whole record is public, so no row is `Private`. Every key begins with a draft's id.
pub type State {
  pub drafts: store.Table<Text, Draft> = store.Table(),
  pub seats: store.Table<(Text, Text, Text), Seat> = store.Table(),  // then an account and a role
}

pub State is store.Tables

pub fn State.holds(self, draft: Str, account: Str, role: Role) -> Bool {
  @seats.has((draft, account, role.name))
}

pub const database = saved_state.Database<State>.new()

pub State is saved_state.Stored {
  keeps_members = true

  fn rules(before: State, after: State, edit tx: Tx) {
    // A new table won't compile until it's listed here.
    State { drafts, seats } = after
    is_director = tx.role >= director_role

    chartered = drafts.all_changes(before.drafts, (_, was, now) => {
      now is not none and (was is not none or is_director)
    })

    kept_chartered =
      tx.keeps_rule("only a director starts a draft, and nobody removes one", chartered)
    proved require kept_chartered

    appointed = seats.all_changes(before.seats, ((draft, _, _), _, _) => {
      is_director or before.holds(draft, tx.user_id, :chair)
    })

    kept_appointed = tx.keeps_rule("only a director or a chair changes a group", appointed)
    proved require kept_appointed
  }
}
