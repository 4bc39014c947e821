// How a product's disclosures, strikes and unconfirmed features may change.
part of state

fn check_disclosure_rules(before: State, after: State, edit tx: Tx) {
  kept_disclosures =
    tx.keeps_rule("only a director takes back a disclosure", disclosures_stand(before, after, tx))
  proved require kept_disclosures

  kept_strikes = tx.keeps_rule(
    "a disclosure only leaves with a true and lasting record of its strike",
    strikes_are_recorded(before, after, tx),
  )
  proved require kept_strikes

  kept_disclosers = tx.keeps_rule(
    "a codebase's entry names just those who made or changed it",
    disclosers_are_named(before, after, tx),
  )
  proved require kept_disclosers

  kept_coverage = tx.keeps_rule(
    "a feature that's added or given a test in review doesn't escape a product's disclosures",
    changed_features_stay_covered(before, after),
  )
  proved require kept_coverage

  kept_confirmation = tx.keeps_rule(
    "only such a change makes a feature unconfirmed, and only the product's implementer confirms it",
    implementers_confirm_features(before, after, tx),
  )
  proved require kept_confirmation

  tx.guard_rule("a product stays small enough to report", products_stay_small(before, after))
}

fn disclosures_stand(before: State, after: State, tx: Tx) -> Bool {
  after.products.all_changes(before.products, (_, was, now) => match (was, now) {
    (none, _) => true
    (some(earlier), none) => earlier.shared_code.is_empty()
    (some(earlier), some(later)) => is_director(tx) or sharing.keeps_disclosures(earlier, later)
  })
}

fn strikes_are_recorded(before: State, after: State, tx: Tx) -> Bool {
  after.products.all_changes(before.products, (_, was, now) => {
    later = now else return was is some(gone) and gone.has_never_disclosed()
    earlier = was else return later.struck.is_empty()
    if later.struck.first_items(earlier.struck.size) != earlier.struck { return false }
    added = later.struck[earlier.struck.size..]
    added.all(strike => is_true_strike(strike, earlier, later, tx))
      and earlier.shared_code.all((codebase, scope) => {
        later.still_discloses(codebase, scope) or added.any(strike => strike.codebase == codebase)
      })
  })
}

fn is_true_strike(strike: Strike, was: Product, now: Product, tx: Tx) -> Bool {
  was.shared_code.has(strike.codebase)
    and not now.shared_code.has(strike.codebase)
    and strike.struck_by.id == tx.user_id
    and strike.struck_at == tx.now
}

fn disclosers_are_named(before: State, after: State, tx: Tx) -> Bool {
  after.products.all_changes(before.products, (_, was, now) => {
    later = now else return true
    later.shared_code.all((codebase, scope) => {
      sharing.has_true_names(was?.shared_code.get(codebase), scope, tx.user_id)
    })
  })
}

fn changed_features_stay_covered(before: State, after: State) -> Bool {
  after.features.all_changes(before.features, ((draft, id), _, _) => {
    not grows_in_review(before, after, draft, id)
      or before.products_omitting(draft, id).all(key => after.unconfirmed.has((draft, key.1, id)))
  })
}

// A draft in review has gained this feature, or the feature has gained a test.
fn grows_in_review(before: State, after: State, draft: Str, id: Str) -> Bool {
  now = after.features.get((draft, id)) else return false
  before.is_in_review(draft) and outline.has_grown(before.features.get((draft, id)), now)
}

fn implementers_confirm_features(before: State, after: State, tx: Tx) -> Bool {
  after.unconfirmed.all_changes(before.unconfirmed, ((draft, product, feature), _, now) => {
    if now is not none { return grows_in_review(before, after, draft, feature) }
    before.products.read((draft, product), it => it.implementer.id == tx.user_id) == true
      and before.holds(draft, tx.user_id, :implementer)
  })
}

// Every report copies every product's disclosures. One that was saved when they had no limit may
// stay as large as it is.
fn products_stay_small(before: State, after: State) -> Bool {
  after.products.all_changes(before.products, (_, was, now) => {
    (now?.listed_count() else 0) <= max(sharing.max_listed, was?.listed_count() else 0)
  })
}
