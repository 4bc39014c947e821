// Who may do what. Anyone may read everything, so this is only about changes.
import error
import server/saved_state { Tx }
import ./state { director_role }
import ./words { Person }

// The person whom a change is made for.
pub fn author(tx: Tx) -> Person {
  claim result.id == tx.user_id

  member = tx.members.get(tx.user_id) else panic("a signed-in caller has an account")
  Person { id: tx.user_id, name: member.name }
}

pub fn permit_charter(tx: Tx) {
  if tx.role < director_role { fail error.forbidden(code: "not_allowed") }
}
