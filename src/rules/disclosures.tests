fn edit_product(edit state: State, change: fn(edit Product)) {
  _ = state.products.update(("css", "lynx"), change)
}

// The record is a true one, for a strike by the director.
fn strike_from(edit state: State, codebase: Str) {
  edit_product(edit state, product => {
    _ = product.shared_code.swap_remove(codebase)
    product.struck.push(Strike {
      codebase,
      struck_by: person("director"),
      struck_at: Moment.epoch(),
    })
  })
}

test "only a director takes back a disclosure" {
  rule = "only a director takes back a disclosure"
  var before = sample(:candidate)
  put_product(edit before, [("lib", sharing.Scope { all_features: true, features: Set() })])
  narrower = sharing.Scope { all_features: false, features: Set.of(["grid"]) }
  expect broken_by("implementer", before, state => put_product(edit state, [("lib", narrower)]))
    == rule
  expect broken_by("chair", before, state => put_product(edit state, [])) == rule
  expect broken_by("chair", before, state => state.products.remove(("css", "lynx"))) == rule
  expect broken_by("director", before, state => strike_from(edit state, "lib")) == ""
}

type Tampering = erase | rename | reassign | redate | invent | narrow | reorder

test "a disclosure only leaves with a true and lasting record of its strike" {
  rule = "a disclosure only leaves with a true and lasting record of its strike"
  (tampering, is_later) = (each(Tampering.all), each(false, true))
  whole = sharing.Scope { all_features: true, features: Set() }
  var before = sample(:candidate)
  put_product(edit before, [("first", whole), ("second", whole), ("kept", whole)])
  strike_from(edit before, "first")
  if is_later { strike_from(edit before, "second") }
  broken = broken_by("director", before, state => {
    if not is_later { strike_from(edit state, "second") }
    edit_product(edit state, product => match tampering {
      :erase => _ = product.struck.pop()
      :rename => product.struck[1].codebase = "other"
      :reassign => product.struck[1].struck_by = person("chair")
      :redate => product.struck[1].struck_at = Moment.epoch() + 1s
      :invent => product.struck.push(Strike { ..product.struck[1], codebase: "kept" })
      :narrow => product.shared_code["kept"].all_features = false
      :reorder => product.struck.reverse()
    })
  })

  expect broken == rule
  expect broken_by("implementer", sample(:candidate), state => {
    put_product(edit state, [])
    strike_from(edit state, "lib")
  }) == rule
}

test "a product's strikes don't leave with it" {
  var before = sample(:candidate)
  put_listing(edit before, 1)
  strike_from(edit before, "lib")
  expect broken_by("chair", before, state => state.products.remove(("css", "lynx")))
    == "a disclosure only leaves with a true and lasting record of its strike"
}

test "a codebase's entry names just those who made or changed it" {
  // The entry for lib lists f0, and names the implementer.
  (user, codebase, all_features, features, due): (Text, Text, Bool, List<Text>, List<Text>) = each(
    ("chair", "new", true, [], ["chair"]),
    ("chair", "lib", false, ["f0"], ["implementer"]),
    ("chair", "lib", true, ["f0"], ["implementer", "chair"]),
    ("chair", "lib", false, ["f0", "grid"], ["implementer", "chair"]),
    ("implementer", "lib", true, ["f0"], ["implementer"]),
  )
  names: List<Text> = each(
    [],
    ["chair"],
    ["implementer"],
    ["implementer", "chair"],
    ["chair", "implementer"],
    ["implementer", "editor"],
    ["implementer", "implementer"],
    ["implementer", "editor", "chair"],
  )
  var before = sample(:candidate)
  put_listing(edit before, 1)
  entry = sharing.Scope {
    all_features,
    features: Set.of(features),
    disclosed_by: names.map(id => person(id)),
  }

  broken = broken_by(user, before, state => {
    edit_product(edit state, product => { product.shared_code[codebase] = entry })
  })

  expect broken
    == if names == due { "" } else { "a codebase's entry names just those who made or changed it" }
}

const covered_rule =
  "a feature that's added or given a test in review doesn't escape a product's disclosures"

const confirmed_rule =
  "only such a change makes a feature unconfirmed, and only the product's implementer confirms it"

test "a feature becomes unconfirmed when it's added or given a test in review" {
  (stage, id, tests, is_due): (lifecycle.Stage, Text, List<outline.TestName>, Bool) = each(
    (:review(:reopened), "flex", [], true),
    (:review(:reopened), "grid", ["a", "b"], true),
    (:review(:reopened), "grid", ["b"], true),
    (:review(:reopened), "grid", [], false),
    (:candidate, "grid", ["a", "b"], false),
  )
  is_marked = each(false, true)
  var before = sample(stage)
  put_listing(edit before, 1)
  broken = broken_by("editor", before, state => {
    state.features.put(("css", id), feature(tests))
    if stage is :candidate { state.commit_to_features("css") }
    if is_marked { state.unconfirmed.put(("css", "lynx", id), ()) }
  })

  expect broken
    == if is_marked == is_due { "" } else if is_due { covered_rule } else { confirmed_rule }
}

test "only a product's seated implementer confirms a feature" {
  (user, is_seated) =
    (each("director", "chair", "editor", "implementer", "rival"), each(false, true))
  var before = sample_with_rival()
  put_listing(edit before, 1)
  before.unconfirmed.put(("css", "lynx", "grid"), ())
  if not is_seated { before.seats.remove(("css", "implementer", "implementer")) }
  expect broken_by(user, before, state => state.unconfirmed.remove(("css", "lynx", "grid")))
    == if user == "implementer" and is_seated { "" } else { confirmed_rule }

  set_stage(edit before, :advanced("1"))
  expect broken_by(user, before, state => state.unconfirmed.remove(("css", "lynx", "grid"))) != ""
}

test "a product stays small enough to report" {
  (was, now, is_allowed) =
    each((0, 10_000, true), (0, 10_001, false), (10_002, 10_001, true), (10_001, 10_002, false))
  var before = sample(:candidate)
  put_listing(edit before, min(was, now))
  broken = if now < was {
    one: Set<Text> = Set.of(["grid"])
    edit_product(edit before, product => product.disclose("other", one, person("implementer")))
    broken_by("director", before, state => strike_from(edit state, "other"))
  } else {
    broken_by("implementer", before, state => put_listing(edit state, now))
  }

  expect broken == if is_allowed { "" } else { "a product stays small enough to report" }
}
