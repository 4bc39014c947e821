// How a draft's commitments are made and ended, and how a waiver may change.
part of state

fn check_commitment_rules(before: State, after: State, edit tx: Tx) {
  kept_commitment = tx.keeps_rule(
    "out of review, a draft is committed to its features",
    features_are_committed(before, after),
  )
  proved require kept_commitment

  kept_owed =
    tx.keeps_rule("only a granted waiver ends a commitment", commitments_stand(before, after))
  proved require kept_owed

  kept_waivers = tx.keeps_rule(
    "a chair's waiver only gains a director's ruling",
    waivers_stand(before, after, tx),
  )
  proved require kept_waivers

  kept_exact_waiver = tx.keeps_rule(
    "a waiver is asked for and granted on a current shortfall, and ends just that",
    waivers_are_exact(before, after),
  )
  proved require kept_exact_waiver

  kept_shortfalls = tx.keeps_rule(
    "a draft with a shortfall is neither put to a director nor advanced",
    shortfalls_hold_drafts_up(before, after),
  )
  proved require kept_shortfalls

  // A commitment only ends by a director's waiver of just that, and a draft only advances if it
  // meets the rest. These are proved, and never run.
  if not tx.skips_proof {
    proved require every key: (Text, Text) { loses_only_what_is_waived(before, after, tx, key) }
    proved require every draft: Text {
      if before.is_open(draft) and not after.is_open(draft) { after.meets_commitments(draft) }
    }
  }
}

fn features_are_committed(before: State, after: State) -> Bool {
  after.drafts.all_changes(before.drafts, (draft, _, _) => {
    not before.is_in_review(draft) or after.is_in_review(draft) or after.is_committed(draft)
  })
    and after.features.all_changes(before.features, (key, _, now) => {
      feature = now else return true
      after.is_in_review(key.0)
        or after.commitments.read(key, it => it.tests.has_all(feature.tests)) == true
    })
}

fn State.is_committed(self, draft: Str) -> Bool {
  claim result == every id: Text {
    if @features.row((draft, id)) is some(feature) {
      @commitments.row((draft, id)) is not none
        and (@must_keep((draft, id)) or @may_leave(draft, id))
        and every name in feature.tests { @owes_test((draft, id), name) }
    }
  }

  exposed = @exposed_in(draft)
  @outline_of(draft).all((id, feature) => {
    commitment = @commitments.get((draft, id)) else return false
    commitment.tests.has_all(feature.tests) and (commitment.must_stay or exposed.has(id))
  })
}

// `waivers_are_exact` says how much the grant may end.
fn commitments_stand(before: State, after: State) -> Bool {
  after.commitments.all_changes(before.commitments, ((draft, id), was, now) => {
    later = now else return false
    earlier = was else return true
    later.includes(earlier)
      or before.pending_waivers(draft, id).any(key => is_granted(after.waivers.get(key)))
  })
}

fn is_granted(waiver: Waiver?) -> Bool { waiver?.ruling?.verdict is some(:granted) }

fn waivers_stand(before: State, after: State, tx: Tx) -> Bool {
  after.waivers.all_changes(before.waivers, ((draft, _), was, now) => {
    later = now else return false
    earlier = was else return later.ruling is none and before.holds(draft, tx.user_id, :chair)
    is_director(tx) and earlier.ruling is none and Waiver { ..later, ruling: none } == earlier
  })
}

fn waivers_are_exact(before: State, after: State) -> Bool {
  after.waivers.all_changes(before.waivers, ((draft, _), was, now) => {
    shown = (now else return true).shortfall.value
    key = (draft, shown.feature)
    is_current = before.shortfall_of(draft, shown.feature) == shown
    if not is_granted(now) { return was is not none or is_current }
    is_current and after.commitments.get(key) == before.commitments.get(key)?.without(shown)
  })
}

fn shortfalls_hold_drafts_up(before: State, after: State) -> Bool {
  after.drafts.all_changes(before.drafts, (draft, _, now) => {
    now?.stage is not some(:requested(_) | :advanced(_)) or before.shortfalls_of(draft).is_empty()
  })
}

// This doesn't call the functions that the routes and the other rules share.
spec fn loses_only_what_is_waived(before: State, after: State, tx: Tx, key: (Text, Text)) -> Bool {
  (if before.must_keep(key) and not after.must_keep(key) {
    any shown: Shortfall {
      grants(before, after, tx, key.0, shown) and shown.feature == key.1 and shown.dropped
    }
  })
    and every name: TestName {
      if before.owes_test(key, name) and not after.owes_test(key, name) {
        any shown: Shortfall {
          grants(before, after, tx, key.0, shown)
            and shown.feature == key.1
            and shown.missing_tests.has(name)
        }
      }
    }
}

// This change is a director's grant of a waiver that shows the shortfall.
spec fn grants(before: State, after: State, tx: Tx, draft: Text, shown: Shortfall) -> Bool {
  is_director(tx) and any id: Text {
    before.waivers.row((draft, id)) is some(asked)
      and asked.ruling is none
      and asked.shortfall.value == shown
      and after.waivers.row((draft, id))?.ruling?.verdict is some(:granted)
  }
}
