test "only a director starts a draft, and nobody removes one" {
  rule = "only a director starts a draft, and nobody removes one"
  draft = Draft { title: "Layout", chartered_by: person("director"), stage: :review(:new_draft) }
  expect broken_by("director", State {}, state => state.drafts.put("css", draft)) == ""
  expect broken_by("chair", State {}, state => state.drafts.put("css", draft)) == rule
  expect broken_by("director", sample(:candidate), state => state.drafts.remove("css")) == rule
}

const review_rule = "a draft starts in review, which only a chair ends"

test "a new draft can't skip its review" {
  draft = Draft { title: "Layout", chartered_by: person("director"), stage: :candidate }
  expect broken_by("director", State {}, state => state.drafts.put("css", draft)) == review_rule
}

test "only a chair ends a review, and only by calling for implementations" {
  user = each("director", "chair", "editor", "implementer", "")
  stage: lifecycle.Stage = each(:candidate, :requested("1"), :advanced("1"))
  broken = broken_by(user, sample(:review(:reopened)), state => {
    set_stage(edit state, stage)
    state.commit_to_features("css")
  })

  expect broken == if user == "chair" and stage is :candidate { "" } else { review_rule }
}

test "only a chair reopens a draft, and an editor changes its stage only as a drop does" {
  user = each("director", "chair", "editor", "implementer", "")
  (stage, allowed): (lifecycle.Stage, List<Text>) = each(
    (:review(:reopened), ["chair"]),
    (:review(:objection_sustained), ["chair", "director"]),
    (:review(:unmarked_feature_dropped), ["chair", "director", "editor"]),
    (:candidate, ["chair", "director", "editor"]),
  )
  broken = broken_by(user, sample(:requested("1")), state => set_stage(edit state, stage))
  expect (broken == "") == allowed.has(user)
}

test "only a director or a chair changes a group" {
  user = each("director", "chair", "editor", "implementer", "")
  broken =
    broken_by(user, sample(:candidate), state => state.seats.remove(("css", "chair", "chair")))
  expect (broken == "") == (user is "director" | "chair")
}

test "a seat grants the role that it shows, to the person that it names" {
  (account, role) = (each("ann", "bo"), each(Role.all))
  seat = Seat { person: person(account), role }
  broken =
    broken_by("chair", sample(:candidate), state => state.seats.put(("css", "ann", "chair"), seat))
  expect (broken == "") == (account == "ann" and role is :chair)
}
