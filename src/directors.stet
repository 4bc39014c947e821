// What a start does to the director's account that its settings name.
import logging
import settings
import server/members
import server/rules
import ./access
import ./state { database, director_role }

// A director is never removed, so a reset with a mistyped name mustn't add one. But a new server
// has nobody to reset, and needs its first.
pub fn set_up() {
  is_reset = settings.text("DIRECTOR_RESET") is some(word) and word == "yes"
  if is_reset and not database.members().list(limit: 1).items.is_empty() {
    reset_password()
  } else {
    members.add_admin_from_env("DIRECTOR_NAME", "DIRECTOR_PASSWORD", database, director_role)
  }
}

fn reset_password() {
  name = settings.text("DIRECTOR_NAME") else return refuse("DIRECTOR_NAME isn't set")
  member = database.members().any_by_name(name) else return refuse("no account is named {name}")
  if not access.may_be_reset(member) { return refuse("the account {name} isn't a director's") }
  password = settings.secret("DIRECTOR_PASSWORD") else return refuse("DIRECTOR_PASSWORD isn't set")
  hash = members.hash_password(password.expose(), database) catch e {
    if e.status != 400 { fail e }
    return refuse("DIRECTOR_PASSWORD is unfit: {e}")
  }

  database.change(rules.no_caller(), (_, tx) => {
    tx.allow_when_full()  // Otherwise a thief could keep the account by filling the store.
    members.set_password(edit tx, member.id, hash, members.allowed_by_app(), database)
  })

  logging.info("DIRECTOR_RESET replaced the password of {name}, and ended their tokens")
}

fn refuse(reason: LogLine) { logging.warn("DIRECTOR_RESET changed nothing: {reason}") }
