fn edit_record(edit state: State, id: Str, change: fn(edit Dropped)) {
  _ = state.dropped.update(("css", id), change)
}

test "only an editor writes a feature" {
  user = each("director", "chair", "editor", "implementer", "")
  broken = broken_by(user, sample(:review(:new_draft)), state => {
    state.features.put(("css", "grid"), feature([]))
  })

  expect (broken == "") == (user == "editor")
}

test "only an editor or a chair drops a feature" {
  user = each("director", "chair", "editor", "implementer", "")
  broken = broken_by(user, sample(:review(:new_draft)), state => {
    drop_from(edit state, "grid")
    edit_record(edit state, "grid", record => { record.dropped_by = person(user) })
  })

  expect (broken == "") == (user is "chair" | "editor")
}

test "outside review, a feature only gains tests" {
  (id, edited) = each(
    ("grid", feature(["b"])),
    ("grid", feature(["a"], at_risk: true)),
    ("flex", feature(["a"])),
  )
  expect broken_by("editor", sample(:candidate), state => state.features.put(("css", id), edited))
    == "outside review, a feature only gains tests"
}

test "a drop is recorded, and is reviewed unless it was marked at risk" {
  (is_recorded, is_reviewed) = (each(false, true), each(false, true))
  broken = broken_by("chair", sample(:candidate), state => {
    if is_recorded { drop_from(edit state, "grid") } else { state.features.remove(("css", "grid")) }
    if is_reviewed { set_stage(edit state, :review(:unmarked_feature_dropped)) }
  })

  expect (broken == "") == (is_recorded and is_reviewed)
}

test "a record can't excuse a drop by saying that the feature was at risk" {
  broken = broken_by("chair", sample(:candidate), state => {
    drop_from(edit state, "grid")
    edit_record(edit state, "grid", record => { record.was_at_risk = true })
  })

  expect broken == "a drop is recorded, and is reviewed unless it was marked at risk"
}

test "a feature only falls with one that it relies on, and that leaves too" {
  rule = "a feature only falls with one that it relies on, and that leaves too"
  before = sample_with_reliance()
  bystanders: List<Text> = each([], ["grid"], ["left", "right"])
  broken = broken_by("chair", before, state => {
    drop_from(edit state, "masonry")
    for id in bystanders + ["lanes", "gaps"] { drop_from(edit state, id, "masonry") }
  })

  expect broken == if bystanders.is_empty() { "" } else { rule }
  expect broken_by("chair", before, state => drop_from(edit state, "gaps", "masonry")) == rule
  expect broken_by("chair", before, state => {
    // Here no feature is dropped by name, since even masonry is said to fall with itself.
    for id in bystanders + ["masonry", "lanes", "gaps"] { drop_from(edit state, id, "masonry") }
  }) == rule
}

const record_rule = "a drop's record is true, and stays just until the feature is restored"

type Lie = id | title | mark | author | time

fn falsify(edit record: Dropped, lie: Lie) {
  match lie {
    :id => record.id = "flex"
    :title => record.title = "Other"
    :mark => record.was_at_risk = true
    :author => record.dropped_by = person("editor")
    :time => record.dropped_at = Moment.epoch() + 1s
  }
}

test "a drop's record is true when it's written, and is never rewritten" {
  lie = each(Lie.all)
  var before = sample(:review(:new_draft))
  expect broken_by("chair", before, state => {
    drop_from(edit state, "grid")
    edit_record(edit state, "grid", record => falsify(edit record, lie))
  }) == record_rule

  drop_from(edit before, "grid")
  expect broken_by("chair", before, state => {
    edit_record(edit state, "grid", record => falsify(edit record, lie))
  }) == record_rule
}

test "a drop's record is erased just when its feature is restored" {
  (is_erased, is_restored) = (each(false, true), each(false, true))
  var before = sample(:review(:new_draft))
  drop_from(edit before, "grid")
  broken = broken_by("editor", before, state => {
    if is_erased { state.dropped.remove(("css", "grid")) }
    if is_restored { state.features.put(("css", "grid"), feature([])) }
  })

  expect broken == if is_erased == is_restored { "" } else { record_rule }
  expect broken_by("chair", before, state => drop_from(edit state, "never-there")) == record_rule
}

test "no feature relies on one that's gone" {
  rule = "no feature relies on one that's gone"
  var before = sample(:review(:new_draft)), subgrid = feature([])
  subgrid.relies_on.add("grid")
  before.features.put(("css", "subgrid"), subgrid)
  expect broken_by("chair", before, state => drop_from(edit state, "grid")) == rule

  subgrid.relies_on.add("flex")
  expect broken_by("editor", before, state => state.features.put(("css", "subgrid"), subgrid))
    == rule
}
