// Who starts a draft, changes its stage and seats its group.
part of state

fn check_draft_rules(before: State, after: State, edit tx: Tx) {
  kept_charter = tx.keeps_rule(
    "only a director starts a draft, and nobody removes one",
    drafts_are_chartered(before, after, tx),
  )
  proved require kept_charter

  kept_review = tx.keeps_rule(
    "a draft starts in review, which only a chair ends",
    chairs_end_reviews(before, after, tx),
  )
  proved require kept_review

  kept_stage = tx.keeps_rule(
    "only a chair reopens a draft, and an editor changes its stage only as a drop does",
    stages_change_by_right(before, after, tx),
  )
  proved require kept_stage

  kept_appointment = tx.keeps_rule(
    "only a director or a chair changes a group",
    seats_are_appointed(before, after, tx),
  )
  proved require kept_appointment

  kept_seat_key = tx.keeps_rule(
    "a seat grants the role that it shows, to the person that it names",
    seats_match_their_keys(before, after),
  )
  proved require kept_seat_key
}

fn drafts_are_chartered(before: State, after: State, tx: Tx) -> Bool {
  after.drafts.all_changes(before.drafts, (_, was, now) => {
    now is not none and (was is not none or is_director(tx))
  })
}

fn chairs_end_reviews(before: State, after: State, tx: Tx) -> Bool {
  after.drafts.all_changes(before.drafts, (draft, was, now) => match (was?.stage, now?.stage) {
    (_, some(:review(_))) => true
    (none, _) => false
    (some(:review(_)), stage) =>
      stage is some(:candidate) and before.holds(draft, tx.user_id, :chair)
    else => true
  })
}

fn stages_change_by_right(before: State, after: State, tx: Tx) -> Bool {
  after.drafts.all_changes(before.drafts, (draft, was, now) => {
    if was?.stage == now?.stage or before.holds(draft, tx.user_id, :chair) { return true }
    match now?.stage {
      some(:review(:reopened)) => false
      some(:candidate | :review(:unmarked_feature_dropped)) =>
        is_director(tx) or before.holds(draft, tx.user_id, :editor)
      else => is_director(tx)
    }
  })
}

fn seats_are_appointed(before: State, after: State, tx: Tx) -> Bool {
  after.seats.all_changes(before.seats, ((draft, _, _), _, _) => {
    is_director(tx) or before.holds(draft, tx.user_id, :chair)
  })
}

// Roles are looked up by a seat's key, while the public list shows its row.
fn seats_match_their_keys(before: State, after: State) -> Bool {
  after.seats.all_changes(before.seats, ((_, account, role), _, now) => {
    seat = now else return true
    seat.person.id == account and seat.role.name == role
  })
}
