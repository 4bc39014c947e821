// Who may do what. Anyone may read everything, so this is only about changes.
import error
import server/members
import server/saved_state { Tx }
import ./lifecycle { Draft }
import ./state { director_role, is_director, State }
import ./words { Person, Prose, Statement }

// The person whom a change is made for.
pub fn author(tx: Tx) -> Person {
  claim result.id == tx.user_id

  member = tx.members.get(tx.user_id) else panic("a signed-in caller has an account")
  Person { id: tx.user_id, name: member.name }
}

pub fn sign(tx: Tx, text: Prose) -> Statement {
  Statement { text, author: author(tx), made_at: tx.now }
}

fn not_allowed() -> error.Error {
  error.forbidden("Your role doesn't allow that.", code: "not_allowed")
}

pub fn permit_charter(tx: Tx) {
  if not is_director(tx) { fail not_allowed() }
}

pub type Action =
  | appoint
  | map_features
  | drop_features
  | register_product
  | vouch(owner: Text)  // Make a product count for more, by results or a confirmation.
  | disclose(owner: Text)
  | withdraw_results(owner: Text)
  | remove_product(owner: Text)
  | object
  | preside
  | rule

fn may(state: State, tx: Tx, draft: Str, action: Action) -> Bool {
  is_chair = state.holds(draft, tx.user_id, :chair)
  is_editor = state.holds(draft, tx.user_id, :editor)
  is_implementer = state.holds(draft, tx.user_id, :implementer)
  match action {
    :appoint => is_director(tx) or is_chair
    :map_features => is_editor
    :drop_features => is_editor or is_chair
    :register_product => is_implementer
    :vouch(owner) => is_implementer and owner == tx.user_id
    :disclose(owner) => is_chair or (is_implementer and owner == tx.user_id)
    // A dismissal mustn't prevent these.
    :withdraw_results(owner) | :remove_product(owner) => is_chair or owner == tx.user_id
    :object => not is_director(tx)  // They would rule on their own objection.
    :preside => is_chair
    :rule => is_director(tx)
  }
}

// Every change to an existing draft starts here.
pub fn permit(state: State, tx: Tx, id: Str, action: Action) -> Draft {
  draft = error.found(state.drafts.get(id))
  if not may(state, tx, id, action) { fail not_allowed() }
  if draft.stage is :advanced(_) {
    fail error.conflict("The draft has advanced, and its record is closed.", code: "advanced")
  }

  draft
}

// A director who sat in a group would rule on their own work.
pub fn may_be_seated(member: members.Member) -> Bool { member.role < director_role }

// Whoever starts the server may take back a director's account, and nobody else's.
pub fn may_be_reset(member: members.Member) -> Bool { member.role >= director_role }
