// Who files, answers and rules on an objection, and what sustaining one does.
part of state

fn check_objection_rules(before: State, after: State, edit tx: Tx) {
  kept_objections = tx.keeps_rule(
    "an objection only gains a chair's answer and a director's ruling",
    objections_stand(before, after, tx),
  )
  proved require kept_objections

  kept_sustaining = tx.keeps_rule(
    "a sustained objection sends the draft back for review",
    sustaining_reopens(before, after),
  )
  proved require kept_sustaining
}

fn objections_stand(before: State, after: State, tx: Tx) -> Bool {
  after.objections.all_changes(before.objections, ((draft, _), was, now) => {
    later = now else return false
    earlier = was else return later.answer is none and later.ruling is none and not is_director(tx)
    may_answer = earlier.answer is none and before.holds(draft, tx.user_id, :chair)
    may_rule = earlier.answer is not none and earlier.ruling is none and is_director(tx)
    later.complaint == earlier.complaint
      and (later.answer == earlier.answer or may_answer)
      and (later.ruling == earlier.ruling or may_rule)
  })
}

fn sustaining_reopens(before: State, after: State) -> Bool {
  after.objections.all_changes(before.objections, ((draft, _), was, now) => {
    not is_sustained(now) or is_sustained(was) or after.is_in_review(draft)
  })
}

fn is_sustained(objection: Objection?) -> Bool { objection?.ruling?.verdict is some(:sustained) }
