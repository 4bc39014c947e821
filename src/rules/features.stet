// Who writes and drops a feature, and what a drop takes with it.
part of state

fn check_feature_rules(before: State, after: State, edit tx: Tx) {
  kept_editor = tx.keeps_rule(
    "only an editor writes a feature, though a chair may drop one",
    editors_write_features(before, after, tx),
  )
  proved require kept_editor

  kept_fixed =
    tx.keeps_rule("outside review, a feature only gains tests", features_stay_fixed(before, after))
  proved require kept_fixed

  kept_drop_review = tx.keeps_rule(
    "a drop is recorded, and is reviewed unless it was marked at risk",
    drops_are_reviewed(before, after),
  )
  proved require kept_drop_review

  kept_dependents = tx.keeps_rule(
    "a feature only falls with one that it relies on, and that leaves too",
    only_dependents_fall(before, after),
  )
  proved require kept_dependents

  // A feature only leaves without review if it, or one that it relies on, was at risk and left too.
  // This is proved, and never runs.
  if not tx.skips_proof {
    proved require every draft: Text {
      every id: Text {
        if has_left(before, after, draft, id) { leaves_fairly(before, after, draft, id) }
      }
    }
  }

  kept_drop_record = tx.keeps_rule(
    "a drop's record is true, and stays just until the feature is restored",
    drop_records_stand(before, after, tx),
  )
  proved require kept_drop_record

  kept_reliance =
    tx.keeps_rule("no feature relies on one that's gone", reliance_is_whole(before, after))
  proved require kept_reliance
}

fn editors_write_features(before: State, after: State, tx: Tx) -> Bool {
  after.features.all_changes(before.features, ((draft, _), _, now) => {
    before.holds(draft, tx.user_id, :editor)
      or (now is none and before.holds(draft, tx.user_id, :chair))
  })
}

fn features_stay_fixed(before: State, after: State) -> Bool {
  after.features.all_changes(before.features, ((draft, _), was, now) => match (was, now) {
    (_, none) => true
    (some(earlier), some(later)) if outline.only_adds_tests(earlier, later) => true
    else => before.is_in_review(draft)
  })
}

fn drops_are_reviewed(before: State, after: State) -> Bool {
  after.features.all_changes(before.features, ((draft, id), _, now) => {
    if now is not none { return true }
    record = after.dropped.get((draft, id)) else return false
    named = before.features.get((draft, record.along_with else id))
    named?.at_risk == true or after.is_in_review(draft)
  })
}

// Working out what relies on a feature reads the whole outline. So that's done once, for the one
// that was dropped by name, and not for each of those that fell with it.
fn only_dependents_fall(before: State, after: State) -> Bool {
  after.features.all_changes(before.features, ((draft, id), _, now) => {
    if now is not none { return true }
    named = after.fell_with(draft, id) else return takes_only_dependents(before, after, draft, id)
    has_left(before, after, draft, named) and after.fell_with(draft, named) is none
  })
}

fn has_left(before: State, after: State, draft: Str, id: Str) -> Bool {
  before.features.has((draft, id)) and not after.features.has((draft, id))
}

fn State.fell_with(self, draft: Str, id: Str) -> Text? { @dropped.get((draft, id))?.along_with }

// Each feature that has left "along with" `named` relied on it.
fn takes_only_dependents(before: State, after: State, draft: Str, named: Text) -> Bool {
  claim result == every id: Text {
    if has_left(before, after, draft, id) and after.fell_with(draft, id) == named {
      before.rests_on(draft, id, named)
    }
  }

  keys = before.features.all().under(draft).keys()
  fallen =
    keys.filter(key => not after.features.has(key) and after.fell_with(draft, key.1) == named)

  // The proof is slow without this step.
  prove every id: Text {
    if has_left(before, after, draft, id) and after.fell_with(draft, id) == named {
      keys.has((draft, id)) and fallen.has((draft, id))
    }
  }

  if fallen.is_empty() { return true }
  dependents = before.falling_with(draft, named)
  fallen.all(key => dependents.has(key.1))
}

// This doesn't read the records of the drops, so it holds whatever they say.
spec fn leaves_fairly(before: State, after: State, draft: Text, id: Text) -> Bool {
  after.is_in_review(draft) or any base: Text {
    before.features.row((draft, base))?.at_risk == true
      and after.features.row((draft, base)) is none
      and before.rests_on(draft, id, base)
  }
}

fn drop_records_stand(before: State, after: State, tx: Tx) -> Bool {
  after.dropped.all_changes(before.dropped, (key, _, now) => {
    record = now else return after.features.has(key)
    feature = before.features.get(key) else return false
    not after.features.has(key) and is_true_record(record, key.1, feature, tx)
  })
    and after.features.all_changes(before.features, (key, _, now) => {
      now is none or not after.dropped.has(key)
    })
}

pub fn is_true_record(record: Dropped, id: Str, feature: Feature, tx: Tx) -> Bool {
  record.id == id
    and record.title == feature.title
    and record.was_at_risk == feature.at_risk
    and record.dropped_by.id == tx.user_id
    and record.dropped_at == tx.now
}

fn reliance_is_whole(before: State, after: State) -> Bool {
  after.features.all_changes(before.features, ((draft, id), _, now) => match now {
    some(feature) => feature.relies_on.all(base => after.features.has((draft, base)))
    none => not after.is_relied_on(draft, id)
  })
}

fn State.is_relied_on(self, draft: Str, id: Str) -> Bool {
  claim result == any other: Text {
    @features.row((draft, other)) is some(feature) and feature.relies_on.has(id)
  }

  for row in @features.all().under(draft) {
    if row.read(feature => feature.relies_on.has(id)) {
      prove @features.row((draft, row.key().1)) is some(feature) and feature.relies_on.has(id)
      return true
    }
  }

  false
}
