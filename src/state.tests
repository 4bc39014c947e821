// Samples and edits for the tests in rules/, which break each rule in `State.rules` on purpose. The
// routes never do, so nothing else would notice if a rule were weakened or removed.
import ./words { Person }

fn person(id: Str) -> Person { Person { id, name: id } }

fn feature(tests: [outline.TestName], at_risk: Bool = false) -> Feature {
  Feature { title: "Feature", tests: Set.of(tests), relies_on: Set(), at_risk }
}

fn statement(text: words.Prose, author: Str = "chair") -> Statement {
  Statement { text, author: person(author), made_at: Moment.epoch() }
}

// A state with one draft, "css", in which each role is held by an account of that name.
fn sample(stage: lifecycle.Stage) -> State {
  var state = State {}
  state.drafts.put("css", Draft { title: "Layout", chartered_by: person("director"), stage })
  for role in Role.all {
    state.seats.put(("css", role.name, role.name), Seat { person: person(role.name), role })
  }

  state.features.put(("css", "grid"), feature(["a"]))
  state
}

// The name of the rule that this edit breaks, or "" if it's allowed.
fn broken_by(user: Str, before: State, make_edit: fn(edit State)) -> Text {
  role = if user == "director" { director_role } else { 0 }
  var after = copy before, tx = saved_state.fake_tx(user, Moment.epoch(), role: role)
  make_edit(edit after)
  saved_state.run_rules(before, after, edit tx)
  if tx.broken_rule is some(rule) { "{rule.text()}" } else { "" }
}

// The record is a true one, for a drop by the chair.
fn drop_from(edit state: State, id: Str, along_with: Text? = none) {
  record = Dropped {
    id,
    title: "Feature",
    was_at_risk: state.features.get(("css", id))?.at_risk == true,
    along_with,
    dropped_by: person("chair"),
    dropped_at: Moment.epoch(),
  }

  state.features.remove(("css", id))
  state.dropped.put(("css", id), record)
}

fn set_stage(edit state: State, stage: lifecycle.Stage) {
  _ = state.drafts.update("css", draft => { draft.stage = stage })
}

// Only masonry is at risk. Gaps relies on it through lanes, while left and right rely on each
// other.
fn sample_with_reliance() -> State {
  var state = sample(:candidate)
  state.features.put(("css", "masonry"), feature(["m"], at_risk: true))
  for (id, base) in [
    ("lanes", "masonry"),
    ("gaps", "lanes"),
    ("left", "right"),
    ("right", "left"),
  ] {
    var dependent = feature(["a"])
    dependent.relies_on.add(words.Slug(base))
    state.features.put(("css", id), dependent)
  }

  state
}

// A candidate with a second implementer.
fn sample_with_rival() -> State {
  var state = sample(:candidate)
  seat = Seat { person: person("rival"), role: :implementer }
  state.seats.put(("css", "rival", "implementer"), seat)
  state
}

fn put_product(edit state: State, shared_code: [(Text, sharing.Scope)]) {
  product = Product {
    title: "Lynx",
    implementer: person("implementer"),
    shared_code: Map.of_pairs(shared_code),
  }

  state.products.put(("css", "lynx"), product)
}

// Lynx discloses lib for `count` features, from f0 on.
fn put_listing(edit state: State, count: Size, author: Str = "implementer") {
  features = Set.of(List.filled_by(count, number => Text("f{number}")))
  put_product(edit state, [
    ("lib", sharing.Scope { all_features: false, features, disclosed_by: [person(author)] }),
  ])
}

// Adds two products that pass every test that the samples map.
fn with_two_passes(take state: State) -> State {
  filed = Map.of(["a", "m"], name => (outline.TestName(name), testing.Outcome.passed))
  run = Frozen.of(Run.new("1", Moment.epoch(), state.outline_of("css"), filed))
  for id in ["lynx", "otter"] {
    state.products.put(("css", id), Product {
      title: "P",
      implementer: person(id),
      shared_code: Map(),
    })

    state.runs.put(("css", id), run)
  }

  state
}

fn report_on(state: State, text: words.Prose = "Ready.") -> Report {
  Report {
    request: statement(text),
    evidence: Frozen.of(state.evidence_for("css")),
    objections: state.tally_objections("css"),
  }
}

// Two products pass the only feature, and report "1" says so.
fn sample_with_report() -> State {
  var state = with_two_passes(sample(:requested("1")))
  state.reports.put(("css", "1"), report_on(state))
  state
}

fn decide(edit state: State, verdict: reporting.Verdict, author: Str = "director") {
  tally = state.tally_objections("css")
  _ = state.reports.update(("css", "1"), report => {
    report.ruling = reporting.Decision { verdict, reason: statement("So.", author) }
    report.objections_at_ruling = tally
  })
}

fn advance(edit state: State) {
  decide(edit state, :approved)
  set_stage(edit state, :advanced("1"))
}

fn owe(edit state: State, tests: [TestName], must_stay: Bool = true) {
  state.commitments.put(("css", "grid"), Commitment { tests: Set.of(tests), must_stay })
}

fn waiver_of(missing_tests: List<TestName>, id: Str = "grid") -> Waiver {
  shortfall = Shortfall { feature: id, dropped: false, missing_tests }
  Waiver { shortfall: Frozen.of(shortfall), request: statement("Too hard.") }
}

// Grid lacks b, and waiver "1" asks for that.
fn sample_with_waiver() -> State {
  var state = sample(:candidate)
  owe(edit state, ["a", "b"])
  state.waivers.put(("css", "1"), waiver_of(["b"]))
  state
}

fn rule_on_waiver(edit state: State, verdict: waiving.Verdict, author: Str = "director") {
  _ = state.waivers.update(("css", "1"), waiver => {
    waiver.ruling = waiving.Ruling { verdict, reason: statement("So.", author) }
  })
}
