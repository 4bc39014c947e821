// The routes for a draft's features.
import error
import json { Json }
import server/http { Anyone, Request, Response, SignedIn }
import server/saved_state { Tx }
import server/verbs { Verbs }
import /src/access
import /src/committing { Commitment }
import /src/lifecycle
import /src/outline {
  Dropped, Feature, FeatureIds, max_feature_ids, max_features, max_tests, Outline, Tests,
  unknown_feature,
}
import /src/state { database, is_true_record, State }
import /src/words { Slug, Title }

pub fn add_routes(edit router: http.Router<Text>) {
  router.read("GET /drafts/:draft/features", list)

  // Dropping all of the largest draft's features takes nearly as long as the default allows.
  router.with(http.Options { cpu: 5s }, group => {
    group.write("DELETE /drafts/:draft/features/:id", drop_feature)
  })

  router.with(http.Options { max_body: 5 << 20, cpu: 5s }, group => {
    group.write("PUT /drafts/:draft/features/:id", save)
  })
}

data FeatureView is Json {
  id: Text,
  title: Text,
  tests: Tests,
  relies_on: FeatureIds,
  at_risk: Bool,
  may_leave_without_review: Bool,
}

fn view_of(id: Str, feature: Feature, may_leave_without_review: Bool) -> FeatureView {
  Feature { title, tests, relies_on, at_risk } = feature
  FeatureView { id, title, tests, relies_on, at_risk, may_leave_without_review }
}

data FeatureList is Json { features: List<FeatureView>, dropped: List<Dropped> }

fn list(_: Anyone, request: Request, draft: Str) -> FeatureList {
  database.read(request, state => {
    _ = error.found(state.drafts.get(draft))
    features = state.outline_of(draft)
    exposed = outline.exposed(features)
    FeatureList {
      features: features.map((id, feature) => view_of(id, feature, exposed.has(id))),
      dropped: state.dropped.all().under(draft).values(),
    }
  })
}

data NewFeature is Json {
  title: Title,
  tests: Tests,
  relies_on: FeatureIds = Set(),
  at_risk: Bool = false,
}

fn save(
  caller: SignedIn<Text>,
  request: Request,
  draft: Str,
  id: Slug,
  new: NewFeature,
) -> Response {
  database.write(request, caller, (state, tx) => {
    // The stored feature is the one that was sent.
    claim if succeeds {
      state.features.row((draft, id)) is some(stored)
        and stored.tests == new.tests
        and stored.relies_on == new.relies_on
        and stored.at_risk == new.at_risk
    }

    stage = access.permit(state, tx, draft, :map_features).stage
    NewFeature { title, tests, relies_on, at_risk } = new
    feature = Feature { title, tests, relies_on, at_risk }
    was = state.features.get((draft, id))
    if stage is :review(_) {
      if outline.has_grown(was, feature) { mark_unconfirmed(edit state, draft, id) }
      put_feature(edit state, draft, id, feature)
    } else if was is some(earlier) and outline.only_adds_tests(earlier, feature) {
      put_feature(edit state, draft, id, feature)
      state.commit_to(draft, id, Commitment { tests })
      state.check_commitment_count(draft)
    } else {
      fail error.conflict("Outside review, a feature can only gain tests.", code: "needs_review")
    }

    http.empty(204)
  })
}

// This restores a dropped feature. It checks the outline that results, so a feature may rely on
// itself, and a failure discards the whole change.
fn put_feature(edit state: State, draft: Str, id: Str, take feature: Feature) {
  state.features.put((draft, id), feature)
  state.dropped.remove((draft, id))
  features = state.outline_of(draft)
  if not features[id].relies_on.all(base => features.has(base)) { fail unknown_feature() }
  check_size(features, state.dropped.count_under(draft))
}

fn check_size(features: Outline, dropped_count: Int) {
  if features.size + dropped_count > max_feature_ids {
    fail error.conflict("A draft uses at most {max_feature_ids} feature ids.", code: "too_many_ids")
  }

  if features.size > max_features {
    fail error.conflict("A draft has at most {max_features} features.", code: "too_many_features")
  }

  if features.map((_, feature) => feature.tests.size).sum() > max_tests {
    fail error.conflict("A draft maps at most {max_tests} tests.", code: "too_many_tests")
  }
}

// Only an implementer knows which code lies behind a changed feature.
fn mark_unconfirmed(edit state: State, draft: Str, feature: Str) {
  // It's marked for just the products with a disclosure that omits it, and nothing is unmarked.
  claim every key: (Text, Text, Text) {
    (state.unconfirmed.row(key) is not none)
      == ((old state).unconfirmed.row(key) is not none
        or (key.0 == draft
          and key.2 == feature
          and state.products.row((key.0, key.1)) is some(product)
          and product.omits(feature)))
  }

  products = state.products_omitting(draft, feature)
  for (_, product) in products { state.unconfirmed.put((draft, product, feature), ()) }
}

data DropOutcome is Json { dropped: List<Text>, stage: Text }

fn drop_feature(caller: SignedIn<Text>, request: Request, draft: Str, id: Str) -> Response {
  database.write(request, caller, (state, tx) => {
    current = access.permit(state, tx, draft, :drop_features)
    named = error.found(state.features.get((draft, id)))
    changed = current.after(if named.at_risk { :drop_at_risk } else { :drop_unmarked })
    fallen = remove_with_dependents(edit state, tx, draft, Text(id))
    state.drafts.put(draft, changed)
    http.json_of(200, DropOutcome { dropped: fallen, stage: lifecycle.stage_name(changed.stage) })
  })
}

// The feature at `key` has left since `was`, with a true record of its fall with `named`.
spec fn has_fallen(was: State, now: State, tx: Tx, key: (Text, Text), named: Text) -> Bool {
  was.features.row(key) is some(feature)
    and now.features.row(key) is none
    and now.dropped.row(key) is some(record)
    and is_true_record(record, key.1, feature, tx)
    and record.along_with == if key.1 == named { none } else { some(named) }
}

spec fn is_untouched(was: State, now: State, key: (Text, Text)) -> Bool {
  identical(now.features.row(key), was.features.row(key))
    and identical(now.dropped.row(key), was.dropped.row(key))
}

fn remove_with_dependents(edit state: State, tx: Tx, draft: Str, named: Text) -> List<Text> {
  // What leaves is exactly the named feature and whatever relies on it.
  claim every key: (Text, Text) {
    if key.0 == draft and (old state).rests_on(draft, key.1, named) {
      has_fallen(old state, state, tx, key, named)
    } else {
      is_untouched(old state, state, key)
    }
  }

  // Nothing that stays relies on what has left.
  claim every id: Text {
    every gone: Text {
      if state.features.row((draft, id)) is some(feature)
          and (old state).rests_on(draft, gone, named) {
        not feature.relies_on.has(gone)
      }
    }
  }

  fallen = state.falling_with(draft, named).keys()
  for done, gone in fallen {
    invariant every key: (Text, Text) {
      if key.0 == draft and fallen[..done].has(key.1) {
        has_fallen(old state, state, tx, key, named)
      } else {
        is_untouched(old state, state, key)
      }
    }

    feature = state.features.get((draft, gone)) else panic("only the draft's features fall")
    record = Dropped {
      id: gone,
      title: feature.title,
      was_at_risk: feature.at_risk,
      along_with: if gone == named { none } else { named },
      dropped_by: access.author(tx),
      dropped_at: tx.now,
    }

    state.features.remove((draft, gone))
    state.dropped.put((draft, gone), record)
  }

  fallen
}
