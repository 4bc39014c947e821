// The stored data. The parts in rules/ say how it may change, each for one subject.
part state_commitments, state_lemmas
part rules/drafts
part rules/features
part rules/disclosures
part rules/products
part rules/objections
part rules/reports
part rules/advancing
part rules/record
part rules/commitments

import error
import json { Json }
import server/saved_state { Tx }
import server/store
import ./assessment { Evidence, is_built_twice, pass_apart }
import ./committing { Commitment, max_commitments, Shortfall }
import ./dissent { Objection, Status, Tally }
import ./independence { are_related, Chain, Entrant, is_among }
import ./lifecycle { Draft }
import ./outline { Dropped, Feature, Outline, TestName }
import ./reporting { max_daily_reports, Report }
import ./sharing { Product, Strike }
import ./testing { Run }
import ./waiving { Grant, Waiver }
import ./words { Person, Statement }

// The role that a director's account has.
pub const director_role = 1

pub fn is_director(tx: Tx) -> Bool { tx.role >= director_role }

pub type Role = chair | editor | implementer
pub Role is Json

pub data Seat is Json { person: Person, role: Role }

pub data ObjectionIndexes {
  draft: store.Index<Text>,
  status: store.Index<(Text, Text)>,
  author: store.Index<(Text, Text)>,
}

pub ObjectionIndexes is store.Indexes<(Text, Text), Objection> {
  fn add_keys(edit self, key: (Text, Text), objection: Objection) {
    @draft.add(key.0)
    @status.add((key.0, objection.status().name))
    @author.add((key.0, objection.complaint.author.id))
  }
}

// Waivers that have been refused can pile up, so nothing walks them but their list.
pub data WaiverIndexes {
  pending: store.Index<(Text, Text)>,  // by draft and feature
  granted: store.Index<Text>,          // by draft
}

pub WaiverIndexes is store.Indexes<(Text, Text), Waiver> {
  fn add_keys(edit self, key: (Text, Text), waiver: Waiver) {
    if waiver.status() is :pending { @pending.add((key.0, waiver.shortfall.feature)) }
    if waiver.status() is :granted { @granted.add(key.0) }
  }
}

// The whole record is public, so no row is `Private`. Every key begins with a draft's id.
pub type State {
  pub drafts: store.Table<Text, Draft> = store.Table(),
  pub seats: store.Table<(Text, Text, Text), Seat> = store.Table(),  // then an account and a role
  pub features: store.Table<(Text, Text), Feature> = store.Table(),
  pub dropped: store.Table<(Text, Text), Dropped> = store.Table(),
  pub products: store.Table<(Text, Text), Product> = store.Table(),
  // A row says that a feature is unconfirmed for a product. Its key ends with the product and the
  // feature. These aren't kept in the product's row, which is too large to write again for each new
  // feature.
  pub unconfirmed: store.Table<(Text, Text, Text), ()> = store.Table(),
  pub runs: store.Table<(Text, Text), Frozen<Run>> = store.Table(),  // then a product
  pub objections: store.Table<(Text, Text), Objection, store.InMemory, ObjectionIndexes> =
    store.Table(),
  pub reports: store.Table<(Text, Text), Report> = store.Table(),
  pub commitments: store.Table<(Text, Text), Commitment> = store.Table(),  // then a feature
  pub waivers: store.Table<(Text, Text), Waiver, store.InMemory, WaiverIndexes> = store.Table(),
}

pub State is store.Tables

pub fn State.holds(self, draft: Str, account: Str, role: Role) -> Bool {
  // The rules and the routes both call this, so only this claim would notice a mistake in it.
  claim result == (@seats.row((draft, account, role.name)) is not none)

  @seats.has((draft, account, role.name))
}

pub fn State.outline_of(self, draft: Str) -> Outline {
  claim every id: Text { identical(result.get(id), @features.row((draft, id))) }

  Map.of(@features.all().under(draft).to_list(), (((_, id), feature)) => (id, feature))
}

// The ids of the draft's features, including those that have been dropped.
pub fn State.known_features(self, draft: Str) -> Set<Text> {
  keys = @features.all().under(draft).keys() + @dropped.all().under(draft).keys()
  Set.of(keys.map(((_, id)) => id))
}

// Every stored feature that relies on one in `ids` is in `ids` too.
pub spec fn State.has_dependents_of(self, draft: Str, ids: Set<Text>) -> Bool {
  every id: Text {
    every base in ids {
      if @features.row((draft, id)) is some(feature) and feature.relies_on.has(base) { ids.has(id) }
    }
  }
}

// The feature `id` is `base`, or relies on it, however indirectly.
pub spec fn State.rests_on(self, draft: Str, id: Text, base: Text) -> Bool {
  opaque
  every ids: Set<Text> {
    if ids.has(base) and @has_dependents_of(draft, ids) { ids.has(id) }
  }
}

// The features that leave if `named` is dropped.
pub fn State.falling_with(self, draft: Str, named: Text) -> Set<Text> {
  claim result.has(named) and @has_dependents_of(draft, result)
  claim every id: Text { result.has(id) == @rests_on(draft, id, named) }

  outline.with_dependents(@outline_of(draft), Set.of([named]))
}

// The keys of the products that have a disclosure which doesn't cover the feature.
pub fn State.products_omitting(self, draft: Str, feature: Str) -> List<(Text, Text)> {
  claim every key: (Text, Text) {
    result.has(key)
      == (key.0 == draft and @products.row(key) is some(product) and product.omits(feature))
  }

  keys = @products.all().under(draft).keys()
  keys.filter(key => @products.read(key, product => product.omits(feature)) == true)
}

// The keys of the products that have disclosed the codebase, for any feature.
pub fn State.products_naming(self, draft: Str, codebase: Str) -> List<(Text, Text)> {
  claim every key: (Text, Text) {
    result.has(key)
      == (key.0 == draft
        and @products.row(key) is some(product)
        and product.shared_code.has(codebase))
  }

  keys = @products.all().under(draft).keys()
  keys.filter(key => @products.read(key, product => product.shared_code.has(codebase)) == true)
}

// The features that are unconfirmed for a product, in the order of their ids.
pub fn State.unconfirmed_for(self, draft: Str, product: Str) -> Set<Text> {
  claim every id: Text {
    result.has(id) == (@unconfirmed.row((draft, product, id)) is not none)
  }

  Set.of(@unconfirmed.all().under((draft, product)).keys().map(key => key.2))
}

spec fn State.stores(self, draft: Str, entrant: Entrant) -> Bool {
  identical(@products.row((draft, entrant.id)), some(entrant.product))
    and identical(@runs.row((draft, entrant.id)), entrant.run)
    and every id: Text {
      entrant.unconfirmed.has(id) == (@unconfirmed.row((draft, entrant.id, id)) is not none)
    }
}

spec fn State.stores_just(self, draft: Str, entrants: [Entrant]) -> Bool {
  (every entrant in entrants { @stores(draft, entrant) }) and every entrant: Entrant {
    if @stores(draft, entrant) { is_among(entrant, entrants) }
  }
}

fn State.entrants_of(self, draft: Str) -> List<Entrant> {
  // None is left out. A product with no results still matters, since it may link two that pass.
  claim @stores_just(draft, result)

  @products.all().under(draft).to_list().map(((key, product)) => {
    Entrant { id: key.1, product, unconfirmed: @unconfirmed_for(draft, key.1), run: @runs.get(key) }
  })
}

// A chain of stored products, each sharing the feature's code with the next, joins these two.
spec fn State.links(self, draft: Str, feature: Str, one: Entrant, other: Entrant) -> Bool {
  any chain: Chain {
    chain.joins(feature, one, other) and every link in chain.links { @stores(draft, link) }
  }
}

spec fn State.has_two_implementations(self, draft: Str, id: Str, feature: Feature) -> Bool {
  any one: Entrant {
    any other: Entrant {
      @stores(draft, one)
        and @stores(draft, other)
        and pass_apart(one, other, id, feature)
        and not @links(draft, id, one, other)
    }
  }
}

// The draft has a feature, and each is passed in full by two products that no shared code links.
pub spec fn State.is_built(self, draft: Str) -> Bool {
  (any id: Text { @features.row((draft, id)) is not none }) and every id: Text {
    if @features.row((draft, id)) is some(feature) { @has_two_implementations(draft, id, feature) }
  }
}

pub fn State.evidence_for(self, draft: Str) -> Evidence {
  claim result.is_sufficient == @is_built(draft)
  claim result.shortfalls.is_empty() == @meets_commitments(draft)

  // The director is shown every feature, drop, product, disclosure, unconfirmed feature and strike.
  claim every id: Text {
    if @features.row((draft, id)) is some(feature) {
      any finding in result.features { finding.tells_of(id, feature) }
    }
  }

  claim every id: Text {
    if @dropped.row((draft, id)) is some(record) { result.dropped.has(record) }
  }

  claim every entrant: Entrant {
    if @stores(draft, entrant) {
      any summary in result.products { summary.tells_of(entrant) }
    }
  }

  (features, entrants) = (@outline_of(draft), @entrants_of(draft))
  prove every id, feature in features {
    is_built_twice(entrants, id, feature) == @has_two_implementations(draft, id, feature)
  } by {
    built_twice_as_stored(self, draft, entrants, id, feature)
  }

  Evidence {
    ..assessment.assess(features, entrants, @dropped.all().under(draft).values()),
    shortfalls: @shortfalls_of(draft),
    waivers: @grants_of(draft),
  }
}

// With this name for it, a proof needn't show that two walks of the same tables agree.
pub spec fn State.is_current(self, draft: Str, evidence: Evidence) -> Bool {
  opaque
  evidence == @evidence_for(draft)
}

pub fn State.bears_out(self, draft: Str, report: Report) -> Bool {
  claim result == @is_current(draft, report.evidence.value)
  claim if result and report.evidence.is_sufficient { @is_built(draft) }
  claim if result and report.evidence.shortfalls.is_empty() { @meets_commitments(draft) }

  report.evidence.value == @evidence_for(draft)
}

pub spec fn State.has_no_report_after(self, draft: Str, time: Moment) -> Bool {
  every id: Text {
    if @reports.row((draft, id)) is some(report) { report.request.made_at <= time }
  }
}

// Counts the reports of the 24 hours up to `now`, as far as one over the limit. A report that seems
// to come later isn't counted, so a clock that was wrong can't hold a draft up.
pub fn State.count_recent_reports(self, draft: Str, now: Moment) -> Int {
  claim if @has_no_report_after(draft, now - 24h) { result == 0 }

  latest = @reports.all().under(draft).reversed().limit(max_daily_reports + 1).to_list()
  prove every (key, report) in latest {
    key.0 == draft and identical(@reports.row((draft, key.1)), some(report))
  }

  latest.count(((_, report)) => now - 24h < report.request.made_at <= now)
}

fn State.count_objections(self, draft: Str, status: Status) -> Int {
  @objections.count_by(it => it.status, (draft, status.name))
}

pub fn State.tally_objections(self, draft: Str) -> Tally {
  Tally {
    unanswered: @count_objections(draft, :unanswered),
    answered: @count_objections(draft, :answered),
    sustained: @count_objections(draft, :sustained),
    overruled: @count_objections(draft, :overruled),
  }
}

fn State.has_every_answer(self, draft: Str) -> Bool {
  claim if result {
    every id: Text {
      if @objections.row((draft, id)) is some(objection) {
        objection.answer is not none or objection.ruling is not none
      }
    }
  }

  @count_objections(draft, :unanswered) == 0
}

pub fn State.has_every_ruling(self, draft: Str) -> Bool {
  claim if result {
    every id: Text {
      if @objections.row((draft, id)) is some(objection) { objection.ruling is not none }
    }
  }

  @count_objections(draft, :unanswered) == 0 and @count_objections(draft, :answered) == 0
}

fn State.is_in_review(self, draft: Str) -> Bool { @drafts.get(draft)?.stage is some(:review(_)) }

fn State.is_open(self, draft: Str) -> Bool { @drafts.get(draft)?.stage is not some(:advanced(_)) }

pub const database = saved_state.Database<State>.new()

pub State is saved_state.Stored {
  keeps_members = true

  fn rules(before: State, after: State, edit tx: Tx) {
    check_draft_rules(before, after, edit tx)
    check_feature_rules(before, after, edit tx)
    check_disclosure_rules(before, after, edit tx)
    check_product_rules(before, after, edit tx)
    check_objection_rules(before, after, edit tx)
    check_report_rules(before, after, edit tx)
    check_advancing_rules(before, after, edit tx)
    check_record_rules(before, after, edit tx)
    check_commitment_rules(before, after, edit tx)

    // The central rule is proved, and never runs. Keep a `proved require` here, since it's what
    // passes those in the functions above on to each route to prove.
    if not tx.skips_proof {
      proved require advances_only_if_built(before, after)
    }
  }
}
