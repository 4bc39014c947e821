// How a draft's commitments are made, and compared with its features.
part of state

spec fn State.owes_test(self, key: (Text, Text), name: TestName) -> Bool {
  @commitments.row(key) is some(commitment) and commitment.tests.has(name)
}

spec fn State.must_keep(self, key: (Text, Text)) -> Bool {
  @commitments.row(key) is some(commitment) and commitment.must_stay
}

// The feature is at risk, or relies on one that is, however indirectly.
spec fn State.may_leave(self, draft: Str, id: Text) -> Bool {
  opaque
  every ids: Set<Text> {
    if @has_dependents_of(draft, ids)
        and (every base: Text {
          if @features.row((draft, base))?.at_risk == true { ids.has(base) }
        }) {
      ids.has(id)
    }
  }
}

fn State.exposed_in(self, draft: Str) -> Set<Text> {
  claim every id: Text { result.has(id) == @may_leave(draft, id) }

  outline.exposed(@outline_of(draft))
}

pub fn State.commit_to(edit self, draft: Str, id: Str, added: Commitment) {
  var commitment = @commitments.get((draft, id)) else Commitment {}
  commitment.tests.add_all(added.tests)
  commitment.must_stay = commitment.must_stay or added.must_stay
  @commitments.put((draft, id), commitment)
}

// Since `was`, the commitment at `key` has gained just what its feature asks for, and lost nothing.
spec fn has_committed(was: State, now: State, key: (Text, Text)) -> Bool {
  was.features.row(key) is some(feature)
    and now.commitments.row(key) is some(commitment)
    and commitment.must_stay == (was.must_keep(key) or not was.may_leave(key.0, key.1))
    and every name: TestName {
      commitment.tests.has(name) == (was.owes_test(key, name) or feature.tests.has(name))
    }
}

pub fn State.commit_to_features(edit self, draft: Str) {
  claim identical(self, State { ..old self, commitments: @commitments })
  claim every key: (Text, Text) {
    if key.0 == draft and @features.row(key) is not none {
      has_committed(old self, self, key)
    } else {
      identical(@commitments.row(key), (old self).commitments.row(key))
    }
  }

  (features, exposed) = (@outline_of(draft), @exposed_in(draft))
  for id, feature in features {
    invariant every key: (Text, Text) {
      if key.0 == draft and features.has(key.1) and not _rest.has(key.1) {
        has_committed(old self, self, key)
      } else {
        identical(@commitments.row(key), (old self).commitments.row(key))
      }
    }

    @commit_to(draft, id, Commitment { tests: feature.tests, must_stay: not exposed.has(id) })
  }
}

// The draft was saved out of review by a build that kept no commitments. One that has advanced
// can't fall short, and its record stays closed.
pub fn State.predates_commitments(self, draft: Str) -> Bool {
  @drafts.get(draft)?.stage is some(:candidate | :requested(_))
    and @features.count_under(draft) > 0
    and @commitments.count_under(draft) == 0
}

pub fn State.check_commitment_count(self, draft: Str) {
  var count = 0
  for row in @commitments.all().under(draft) { count += row.read(it => it.tests.size) }
  if count > max_commitments {
    fail error.conflict(
      "A draft is committed to at most {max_commitments} tests.",
      code: "too_many_commitments",
    )
  }
}

pub fn State.shortfall_of(self, draft: Str, id: Str) -> Shortfall? {
  // The routes and the rules both call this, so only this claim would notice a mistake in it.
  claim result == @commitments.row((draft, id))?.shortfall(id, @features.row((draft, id)))

  feature = @features.get((draft, id))
  try @commitments.read((draft, id), commitment => commitment.shortfall(id, feature))
}

pub spec fn State.meets_commitments(self, draft: Str) -> Bool {
  every id: Text {
    if @commitments.row((draft, id)) is some(commitment) {
      commitment.is_met_by(@features.row((draft, id)))
    }
  }
}

// They're in the order of their features' ids.
fn State.shortfalls_of(self, draft: Str) -> List<Shortfall> {
  claim result.is_empty() == @meets_commitments(draft)

  @commitments.all().under(draft).keys().filter_map(key => @shortfall_of(draft, key.1))
}

// The keys of a feature's waivers that have no ruling.
pub fn State.pending_waivers(self, draft: Str, feature: Str) -> List<(Text, Text)> {
  @waivers.all_with_key(it => it.pending, (draft, feature)).keys()
}

// They're in the order that they were asked for.
fn State.grants_of(self, draft: Str) -> List<Grant> {
  granted = @waivers.all_with_key(it => it.granted, draft).to_list()
  granted.map((((_, id), waiver)) => waiver.as_grant(id))
}
