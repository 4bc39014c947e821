// The routes for a draft's features.
import error
import json { Json }
import server/http { Anyone, Request, Response, SignedIn }
import server/verbs { Verbs }
import /src/access
import /src/outline { Feature, FeatureIds, max_features, max_tests, Outline, Tests }
import /src/state { database }
import /src/words { Slug, Title }

pub fn add_routes(edit router: http.Router<Text>) {
  router.read("GET /drafts/:draft/features", list)
  router.with(http.Options { max_body: 5 << 20 }, group => {
    group.write("PUT /drafts/:draft/features/:id", save)
  })
}

data FeatureView is Json {
  id: Text,
  title: Text,
  tests: Tests,
  relies_on: FeatureIds,
  at_risk: Bool,
}

fn view_of(id: Str, feature: Feature) -> FeatureView {
  Feature { title, tests, relies_on, at_risk } = feature
  FeatureView { id, title, tests, relies_on, at_risk }
}

data FeatureList is Json { features: List<FeatureView> }

fn list(_: Anyone, request: Request, draft: Str) -> FeatureList {
  database.read(request, state => {
    _ = error.found(state.drafts.get(draft))
    features = state.outline_of(draft)
    FeatureList { features: features.map((id, feature) => view_of(id, feature)) }
  })
}

data NewFeature is Json {
  title: Title,
  tests: Tests,
  relies_on: FeatureIds = Set(),
  at_risk: Bool = false,
}

fn save(
  caller: SignedIn<Text>,
  request: Request,
  draft: Str,
  id: Slug,
  new: NewFeature,
) -> Response {
  database.write(request, caller, (state, tx) => {
    stage = access.permit(state, tx, draft, :map_features).stage
    NewFeature { title, tests, relies_on, at_risk } = new
    feature = Feature { title, tests, relies_on, at_risk }
    needs_no_review =
      state.features.get((draft, id)) is some(was) and outline.only_adds_tests(was, feature)
    if stage is not :review(_) and not needs_no_review {
      fail error.conflict("Outside review, a feature can only gain tests.", code: "needs_review")
    }

    state.features.put((draft, id), feature)
    features = state.outline_of(draft)
    check_known(features, relies_on)
    check_size(features)
    http.empty(204)
  })
}

pub fn check_known(features: Outline, ids: FeatureIds) {
  if not ids.all(id => features.has(id)) {
    fail error.conflict("The draft lacks a feature that you named.", code: "unknown_feature")
  }
}

fn check_size(features: Outline) {
  if features.size > max_features {
    fail error.conflict("A draft has at most {max_features} features.", code: "too_many_features")
  }

  if features.map((_, feature) => feature.tests.size).sum() > max_tests {
    fail error.conflict("A draft maps at most {max_tests} tests.", code: "too_many_tests")
  }
}
