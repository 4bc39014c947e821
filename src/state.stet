// The stored data, and the rules that every change to it has to follow.
import json { Json }
import server/saved_state { Tx }
import server/store
import ./assessment { Evidence }
import ./dissent { Objection, Status, Tally }
import ./independence { Entrant }
import ./lifecycle { Draft }
import ./outline { Dropped, Feature, Outline }
import ./reporting { Report }
import ./sharing { Product }
import ./testing { Run }
import ./words { Person }

// The role that a director's account has.
pub const director_role = 1

pub type Role = chair | editor | implementer
pub Role is Json

pub data Seat is Json { person: Person, role: Role }

pub data ObjectionIndexes {
  draft: store.Index<Text>,
  status: store.Index<(Text, Text)>,
  author: store.Index<(Text, Text)>,
}

pub ObjectionIndexes is store.Indexes<(Text, Text), Objection> {
  fn add_keys(edit self, key: (Text, Text), objection: Objection) {
    @draft.add(key.0)
    @status.add((key.0, objection.status().name))
    @author.add((key.0, objection.complaint.author.id))
  }
}

// The whole record is public, so no row is `Private`. Every key begins with a draft's id.
pub type State {
  pub drafts: store.Table<Text, Draft> = store.Table(),
  pub seats: store.Table<(Text, Text, Text), Seat> = store.Table(),  // then an account and a role
  pub features: store.Table<(Text, Text), Feature> = store.Table(),
  pub dropped: store.Table<(Text, Text), Dropped> = store.Table(),
  pub products: store.Table<(Text, Text), Product> = store.Table(),
  pub runs: store.Table<(Text, Text), Frozen<Run>> = store.Table(),  // then a product
  pub objections: store.Table<(Text, Text), Objection, store.InMemory, ObjectionIndexes> =
    store.Table(),
  pub reports: store.Table<(Text, Text), Report> = store.Table(),
}

pub State is store.Tables

pub fn State.holds(self, draft: Str, account: Str, role: Role) -> Bool {
  @seats.has((draft, account, role.name))
}

pub fn State.outline_of(self, draft: Str) -> Outline {
  Map.of_pairs(@features.all().under(draft).map(row => (row.key().1, row.value())))
}

pub fn State.evidence_for(self, draft: Str) -> Evidence {
  entrants = @products.all().under(draft).map(row => {
    Entrant { id: row.key().1, product: row.value(), run: @runs.get(row.key()) }
  })

  assessment.assess(@outline_of(draft), entrants, @dropped.all().under(draft).values())
}

pub fn State.bears_out(self, draft: Str, report: Report) -> Bool {
  report.evidence.value == @evidence_for(draft)
}

fn State.count_objections(self, draft: Str, status: Status) -> Int {
  @objections.count_by(it => it.status, (draft, status.name))
}

pub fn State.tally_objections(self, draft: Str) -> Tally {
  Tally {
    unanswered: @count_objections(draft, :unanswered),
    answered: @count_objections(draft, :answered),
    sustained: @count_objections(draft, :sustained),
    overruled: @count_objections(draft, :overruled),
  }
}

pub fn State.has_every_ruling(self, draft: Str) -> Bool {
  claim if result {
    every id: Text {
      if @objections.row((draft, id)) is some(objection) { objection.ruling is not none }
    }
  }

  @count_objections(draft, :unanswered) == 0 and @count_objections(draft, :answered) == 0
}

fn State.is_in_review(self, draft: Str) -> Bool { @drafts.get(draft)?.stage is some(:review(_)) }

pub const database = saved_state.Database<State>.new()

pub State is saved_state.Stored {
  keeps_members = true

  fn rules(before: State, after: State, edit tx: Tx) {
    // A new table won't compile until it's listed here.
    State { drafts, seats, features, dropped, products, runs, objections, reports } = after
    is_director = tx.role >= director_role

    chartered = drafts.all_changes(before.drafts, (_, was, now) => {
      now is not none and (was is not none or is_director)
    })

    kept_chartered =
      tx.keeps_rule("only a director starts a draft, and nobody removes one", chartered)
    proved require kept_chartered

    appointed = seats.all_changes(before.seats, ((draft, _, _), _, _) => {
      is_director or before.holds(draft, tx.user_id, :chair)
    })

    kept_appointed = tx.keeps_rule("only a director or a chair changes a group", appointed)
    proved require kept_appointed

    mapped = features.all_changes(before.features, ((draft, _), _, now) => {
      now is none or before.holds(draft, tx.user_id, :editor)
    })

    kept_mapped = tx.keeps_rule("only an editor writes a feature", mapped)
    proved require kept_mapped

    fixed = features.all_changes(before.features, ((draft, _), was, now) => match (was, now) {
      (_, none) => true
      (some(earlier), some(later)) if outline.only_adds_tests(earlier, later) => true
      else => before.is_in_review(draft)
    })

    kept_fixed = tx.keeps_rule("outside review, a feature only gains tests", fixed)
    proved require kept_fixed

    reviewed = features.all_changes(before.features, ((draft, id), _, now) => {
      if now is not none { return true }
      record = dropped.get((draft, id)) else return false
      named = before.features.get((draft, record.along_with else id))
      named?.at_risk == true or after.is_in_review(draft)
    })

    kept_reviewed =
      tx.keeps_rule("a drop is recorded, and is reviewed unless it was marked at risk", reviewed)
    proved require kept_reviewed

    disclosed = products.all_changes(before.products, (_, was, now) => match (was, now) {
      (_, none) => false
      (none, _) => true
      (some(earlier), some(later)) => is_director or sharing.keeps_disclosures(earlier, later)
    })

    tx.guard_rule("only a director takes back a disclosure", disclosed)

    filed = runs.all_changes(before.runs, (key, _, now) => {
      now is none
        or (before.products.get(key) is some(product) and product.implementer.id == tx.user_id)
    })

    kept_filed = tx.keeps_rule("only a product's implementer files its results", filed)
    proved require kept_filed

    heard = objections.all_changes(before.objections, ((draft, _), was, now) => {
      later = now else return false
      earlier = was else return later.answer is none and later.ruling is none
      may_answer = earlier.answer is none and before.holds(draft, tx.user_id, :chair)
      may_rule = earlier.ruling is none and is_director
      later.complaint == earlier.complaint
        and (later.answer == earlier.answer or may_answer)
        and (later.ruling == earlier.ruling or may_rule)
    })

    kept_heard =
      tx.keeps_rule("an objection only gains a chair's answer and a director's ruling", heard)
    proved require kept_heard

    reported = reports.all_changes(before.reports, ((draft, _), was, now) => {
      later = now else return false
      earlier = was else return later.ruling is none and before.holds(draft, tx.user_id, :chair)
      is_director and earlier.ruling is none and Report { ..later, ruling: none } == earlier
    })

    kept_reported = tx.keeps_rule("a chair's report only gains a director's ruling", reported)
    proved require kept_reported

    earned = drafts.all_changes(before.drafts, (draft, was, now) => {
      some(:advanced(id)) = now?.stage else return true
      report = before.reports.get((draft, id)) else return false
      is_director
        and was?.stage == some(:requested(id))
        and report.evidence.is_sufficient
        and before.bears_out(draft, report)
        and before.has_every_ruling(draft)
    })

    kept_earned =
      tx.keeps_rule("a draft advances only on current evidence and every ruling", earned)
    proved require kept_earned
  }
}
