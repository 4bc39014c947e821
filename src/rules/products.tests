test "an implementer registers their own product, and it stays theirs" {
  rule = "an implementer registers their own product, and it stays theirs"
  (user, owner) = (each("chair", "implementer"), each("chair", "implementer"))
  product = Product { title: "Lynx", implementer: person(owner), shared_code: Map() }
  var before = sample(:candidate)
  expect broken_by(user, before, state => state.products.put(("css", "lynx"), product))
    == if user == owner and user == "implementer" { "" } else { rule }

  put_product(edit before, [])
  expect broken_by(user, before, state => state.products.put(("css", "lynx"), product))
    == if owner == "implementer" { "" } else { rule }
}

test "only its implementer, a chair or a director edits a product" {
  (user, is_seated) =
    (each("director", "chair", "editor", "implementer", "rival"), each(false, true))
  var before = sample_with_rival()
  put_product(edit before, [])
  if not is_seated { before.seats.remove(("css", "implementer", "implementer")) }
  expect (broken_by(user, before, state => put_listing(edit state, 1, user)) == "")
    == (user is "director" | "chair" or (user == "implementer" and is_seated))
}

test "only a product's implementer files its results" {
  user = each("director", "chair", "editor", "implementer", "")
  var before = sample(:candidate)
  put_product(edit before, [])
  run = Frozen.of(Run.new("1", Moment.epoch(), Map(), Map()))
  broken = broken_by(user, before, state => state.runs.put(("css", "lynx"), run))
  expect (broken == "") == (user == "implementer")

  var dismissed = copy before
  dismissed.seats.remove(("css", "implementer", "implementer"))
  expect broken_by(user, dismissed, state => state.runs.put(("css", "lynx"), run)) != ""

  var filed = each(before, dismissed)
  filed.runs.put(("css", "lynx"), run)
  expect (broken_by(user, filed, state => state.runs.remove(("css", "lynx"))) == "")
    == (user is "implementer" | "chair")
}

test "only its implementer or a chair removes a product" {
  rule = "only its implementer or a chair removes a product"
  (user, is_seated) =
    (each("director", "chair", "editor", "implementer", "rival", ""), each(false, true))
  var before = sample_with_rival()
  put_product(edit before, [])
  if not is_seated { before.seats.remove(("css", "implementer", "implementer")) }
  expect broken_by(user, before, state => state.products.remove(("css", "lynx")))
    == if user is "implementer" | "chair" { "" } else { rule }

  set_stage(edit before, :advanced("1"))
  expect broken_by(user, before, state => state.products.remove(("css", "lynx"))) != ""
}

test "a product never leaves while another names it" {
  (codebase, all_features) = (each("otter", "lib"), each(false, true))
  var before = with_two_passes(sample(:candidate))
  put_product(edit before, [(codebase, sharing.Scope { all_features, features: Set.of(["gone"]) })])
  broken = broken_by("chair", before, state => {
    state.products.remove(("css", "otter"))
    state.runs.remove(("css", "otter"))
  })

  expect broken
    == if codebase == "otter" { "a product never leaves while another names it" } else { "" }
}

test "a product's results leave with it, and can't be put back under its id" {
  is_cleared = each(false, true)
  var before = with_two_passes(sample(:candidate))
  broken = broken_by("chair", before, state => {
    state.products.remove(("css", "lynx"))
    if is_cleared { state.runs.remove(("css", "lynx")) }
  })

  expect broken == if is_cleared { "" } else { "a product's results leave with it" }

  run = before.runs.get(("css", "lynx")) else panic("lynx has passed")
  expect broken_by("implementer", sample(:candidate), state => {
    if is_cleared { put_product(edit state, []) }
    state.runs.put(("css", "lynx"), run)
  }) == "only a product's implementer files its results, though a chair may withdraw them"
}
