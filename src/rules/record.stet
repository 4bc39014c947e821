// That an advanced draft's record is closed, and that every record names its true author.
part of state

fn check_record_rules(before: State, after: State, edit tx: Tx) {
  kept_closed =
    tx.keeps_rule("nothing about an advanced draft changes", records_stay_closed(before, after))
  proved require kept_closed

  kept_authors =
    tx.keeps_rule("nobody writes in another's name", authors_are_true(before, after, tx))
  proved require kept_authors
}

fn records_stay_closed(before: State, after: State) -> Bool {
  // A new table won't compile until it's listed here.
  State {
    drafts,
    seats,
    features,
    dropped,
    products,
    unconfirmed,
    runs,
    objections,
    reports,
    commitments,
    waivers,
  } = after

  drafts.all_changes(before.drafts, (draft, _, _) => before.is_open(draft))
    and reports.all_changes(before.reports, (key, _, _) => before.is_open(key.0))
    and seats.all_changes(before.seats, (key, _, _) => stays_open(before, after, key.0))
    and features.all_changes(before.features, (key, _, _) => stays_open(before, after, key.0))
    and dropped.all_changes(before.dropped, (key, _, _) => stays_open(before, after, key.0))
    and products.all_changes(before.products, (key, _, _) => stays_open(before, after, key.0))
    and unconfirmed.all_changes(before.unconfirmed, (key, _, _) => stays_open(before, after, key.0))
    and runs.all_changes(before.runs, (key, _, _) => stays_open(before, after, key.0))
    and objections.all_changes(before.objections, (key, _, _) => stays_open(before, after, key.0))
    and commitments.all_changes(before.commitments, (key, _, _) => stays_open(before, after, key.0))
    and waivers.all_changes(before.waivers, (key, _, _) => stays_open(before, after, key.0))
}

// The rules on advancing look at the rows as they were, so the change that advances a draft mustn't
// slip in a feature, a disclosure or an objection.
fn stays_open(before: State, after: State, draft: Str) -> Bool {
  before.is_open(draft) and after.is_open(draft)
}

fn authors_are_true(before: State, after: State, tx: Tx) -> Bool {
  after.drafts.all_changes(before.drafts, (_, was, now) => {
    now?.chartered_by.id == (was?.chartered_by.id else tx.user_id)
  })
    and after.objections.all_changes(before.objections, (_, was, now) => {
      is_old_or_signed(was?.complaint, now?.complaint, tx)
        and is_old_or_signed(was?.answer, now?.answer, tx)
        and is_old_or_signed(was?.ruling?.reason, now?.ruling?.reason, tx)
    })
    and after.reports.all_changes(before.reports, (_, was, now) => {
      is_old_or_signed(was?.request, now?.request, tx)
        and is_old_or_signed(was?.ruling?.reason, now?.ruling?.reason, tx)
    })
    and after.waivers.all_changes(before.waivers, (_, was, now) => {
      is_old_or_signed(was?.request, now?.request, tx)
        and is_old_or_signed(was?.ruling?.reason, now?.ruling?.reason, tx)
    })
}

fn is_old_or_signed(was: Statement?, now: Statement?, tx: Tx) -> Bool {
  statement = now else return true
  was == now or (statement.author.id == tx.user_id and statement.made_at == tx.now)
}
