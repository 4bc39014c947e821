// Who registers, edits and removes a product, and files its results.
part of state

fn check_product_rules(before: State, after: State, edit tx: Tx) {
  kept_owner = tx.keeps_rule(
    "an implementer registers their own product, and it stays theirs",
    products_keep_owners(before, after, tx),
  )
  proved require kept_owner

  kept_edit = tx.keeps_rule(
    "only its implementer, a chair or a director edits a product",
    products_are_edited_by_right(before, after, tx),
  )
  proved require kept_edit

  kept_filing = tx.keeps_rule(
    "only a product's implementer files its results, though a chair may withdraw them",
    owners_file_results(before, after, tx),
  )
  proved require kept_filing

  kept_removal = tx.keeps_rule(
    "only its implementer or a chair removes a product",
    products_are_removed_by_right(before, after, tx),
  )
  proved require kept_removal

  kept_named_product = tx.keeps_rule(
    "a product never leaves while another names it",
    named_products_stay(before, after),
  )
  proved require kept_named_product

  kept_results =
    tx.keeps_rule("a product's results leave with it", results_leave_with_products(before, after))
  proved require kept_results
}

fn products_keep_owners(before: State, after: State, tx: Tx) -> Bool {
  after.products.all_changes(before.products, ((draft, _), was, now) => match was {
    some(earlier) => now is none or now?.implementer.id == earlier.implementer.id
    none => now?.implementer.id == tx.user_id and before.holds(draft, tx.user_id, :implementer)
  })
}

// One false disclosure is enough to hold a draft up.
fn products_are_edited_by_right(before: State, after: State, tx: Tx) -> Bool {
  after.products.all_changes(before.products, ((draft, _), _, now) => {
    later = now else return true
    (later.implementer.id == tx.user_id and before.holds(draft, tx.user_id, :implementer))
      or before.holds(draft, tx.user_id, :chair)
      or is_director(tx)
  })
}

fn owners_file_results(before: State, after: State, tx: Tx) -> Bool {
  after.runs.all_changes(before.runs, (key, _, now) => {
    is_owner = before.products.get(key) is some(product) and product.implementer.id == tx.user_id
    if now is none { return is_owner or before.holds(key.0, tx.user_id, :chair) }
    is_owner and before.holds(key.0, tx.user_id, :implementer)
  })
}

fn products_are_removed_by_right(before: State, after: State, tx: Tx) -> Bool {
  after.products.all_changes(before.products, ((draft, _), was, now) => {
    now is not none or was?.implementer.id == tx.user_id or before.holds(draft, tx.user_id, :chair)
  })
}

fn named_products_stay(before: State, after: State) -> Bool {
  after.products.all_changes(before.products, ((draft, id), _, now) => {
    now is not none or after.products_naming(draft, id).is_empty()
  })
}

// `owners_file_results` lets nobody file for a product that isn't there, so a new one has no run.
fn results_leave_with_products(before: State, after: State) -> Bool {
  after.products.all_changes(before.products, (key, _, now) => {
    now is not none or not after.runs.has(key)
  })
}
