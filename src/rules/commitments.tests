test "out of review, a draft is committed to its features" {
  rule = "out of review, a draft is committed to its features"
  (id, has_tests, must_stay) =
    (each("grid", "masonry", "gaps"), each(false, true), each(false, true))
  var before = sample_with_reliance()
  set_stage(edit before, :review(:new_draft))
  broken = broken_by("chair", before, state => {
    set_stage(edit state, :candidate)
    state.commit_to_features("css")
    _ = state.commitments.update(("css", id), commitment => {
      if not has_tests { commitment.tests.clear() }
      commitment.must_stay = must_stay
    })
  })

  expect broken == if has_tests and (must_stay or id != "grid") { "" } else { rule }
  expect broken_by("chair", before, state => set_stage(edit state, :candidate)) == rule
  expect broken_by("editor", sample(:candidate), state => {
    state.features.put(("css", "grid"), feature(["a", "b"]))
    if has_tests { owe(edit state, ["a", "b"]) } else { owe(edit state, ["a"]) }
  }) == if has_tests { "" } else { rule }
}

test "only a granted waiver ends a commitment" {
  rule = "only a granted waiver ends a commitment"
  verdict: waiving.Verdict? = each(none, some(:granted), some(:refused))
  var before = sample_with_waiver()
  expect broken_by("director", before, state => {
    if verdict is some(given) { rule_on_waiver(edit state, given) }
    owe(edit state, ["a"])
  }) == if verdict is some(:granted) { "" } else { rule }

  expect broken_by("director", before, state => owe(edit state, ["a", "b"], false)) == rule
  expect broken_by("director", before, state => state.commitments.remove(("css", "grid"))) == rule

  before.waivers.put(("css", "1"), waiver_of(["b"], "flex"))
  expect broken_by("director", before, state => {
    rule_on_waiver(edit state, :granted)
    owe(edit state, ["a"])
  }) == rule
}

test "a chair's waiver only gains a director's ruling" {
  rule = "a chair's waiver only gains a director's ruling"
  user = each("director", "chair", "editor", "")
  var before = sample_with_waiver()
  waiver = waiver_of(["b"])
  own = Waiver { ..waiver, request: statement("Too hard.", user) }
  expect broken_by(user, before, state => state.waivers.put(("css", "2"), own))
    == if user == "chair" { "" } else { rule }
  expect broken_by(user, before, state => rule_on_waiver(edit state, :refused, user))
    == if user == "director" { "" } else { rule }
  expect broken_by(user, before, state => state.waivers.remove(("css", "1"))) == rule
  for reworded in [waiver_of(["a"]), Waiver { ..waiver, request: statement("Too easy.", user) }] {
    expect broken_by(user, before, state => state.waivers.put(("css", "1"), reworded)) == rule
  }

  rule_on_waiver(edit before, :refused)
  expect broken_by(user, before, state => rule_on_waiver(edit state, :granted, user)) == rule
  expect broken_by(user, before, state => state.waivers.put(("css", "1"), waiver)) == rule
}

test "a waiver is asked for and granted on a current shortfall, and ends just that" {
  rule = "a waiver is asked for and granted on a current shortfall, and ends just that"
  (was, now, must_stay, is_exact): (List<TestName>, List<TestName>, Bool, Bool) = each(
    (["a", "b"], ["a"], true, true),
    (["a", "b"], ["a"], false, false),
    (["a", "b"], [], true, false),
    (["a", "b"], ["a", "b"], true, false),
    (["a", "b", "c"], ["a", "c"], true, false),
    (["a"], ["a"], true, false),
  )
  var before = sample_with_waiver()
  owe(edit before, was)
  expect broken_by("director", before, state => {
    rule_on_waiver(edit state, :granted)
    owe(edit state, now, must_stay)
  }) == if is_exact { "" } else { rule }

  expect broken_by("chair", before, state => state.waivers.put(("css", "2"), waiver_of(["a"])))
    == rule
}

test "a draft with a shortfall is neither put to a director nor advanced" {
  rule = "a draft with a shortfall is neither put to a director nor advanced"
  var before = with_two_passes(sample(:candidate))
  if each(false, true) {
    owe(edit before, ["a", "b"])
  } else {
    before.commitments.put(("css", "flex"), Commitment { must_stay: true })
  }

  var requested = copy before
  requested.reports.put(("css", "1"), report_on(before))
  set_stage(edit requested, :requested("1"))
  expect broken_by("chair", before, state => { state = copy requested }) == rule
  expect broken_by("director", requested, state => advance(edit state)) == rule
}
