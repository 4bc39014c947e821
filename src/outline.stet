// A draft's features, and how they may change.
import error
import json { Json }
import ./words { Person, Slug, Title }

pub const max_features = 500
pub const max_feature_ids = 2_000  // This includes the features that have been dropped.

// The limit for a whole draft, in which a test counts once for each feature that it's mapped to.
pub const max_tests = 20_000

pub type TestName = Text where not it.is_blank() and it.size <= 200, "must have 1 to 200 bytes"
pub type Tests = Set<TestName> where it.size <= max_tests, "must have at most 20,000 tests"
pub type FeatureIds = Set<Slug> where it.size <= max_features, "must have at most 500 features"

pub data Feature { title: Title, tests: Tests, relies_on: FeatureIds, at_risk: Bool }

// A draft's features, by id.
pub type Outline = Map<Text, Feature>

pub fn unknown_feature() -> error.Error {
  error.conflict("The draft lacks a feature that you named.", code: "unknown_feature")
}

// This is the only edit that needs no review, since it can only make a feature harder to pass.
pub fn only_adds_tests(was: Feature, now: Feature) -> Bool {
  claim if result {
    now.at_risk == was.at_risk and now.relies_on == was.relies_on
  }

  claim if result {
    every name in was.tests { now.tests.has(name) }
  }

  now.title == was.title
    and now.at_risk == was.at_risk
    and now.relies_on == was.relies_on
    and now.tests.has_all(was.tests)
}

// The feature is new or has gained a test, so other code may now lie behind it.
pub fn has_grown(was: Feature?, now: Feature) -> Bool {
  // The routes and the rules both call this, so only this claim would notice a mistake in it.
  claim result == (was is none or any name in now.tests { was?.tests.has(name) != true })

  earlier = was else return true
  not earlier.tests.has_all(now.tests)
}

// The record of a feature that has left. `along_with` is the feature that it fell with, unless it
// was dropped by name.
pub data Dropped is Json {
  id: Text,
  title: Title,
  was_at_risk: Bool,
  along_with: Text?,
  dropped_by: Person,
  dropped_at: Moment,
}

// No feature outside `gone` relies on one inside it.
pub spec fn strands_nothing(features: Outline, gone: Set<Text>) -> Bool {
  every id, feature in features {
    every base in gone {
      if feature.relies_on.has(base) { gone.has(id) }
    }
  }
}

// There's no way to drop `roots` and keep `id` that doesn't strand a feature.
pub spec fn has_to_go(features: Outline, roots: Set<Text>, id: Text) -> Bool {
  every gone: Set<Text> {
    if gone.has_all(roots) and strands_nothing(features, gone) { gone.has(id) }
  }
}

proof fn dependent_has_to_go(features: Outline, roots: Set<Text>, base: Text, id: Text) {
  require has_to_go(features, roots, base)
  require features.get(id) is some(feature) and feature.relies_on.has(base)
  claim has_to_go(features, roots, id)
}

fn direct_dependents(features: Outline, base: Text) -> List<Text> {
  claim every id, feature in features {
    if feature.relies_on.has(base) { result.has(id) }
  }

  claim every id in result {
    features.get(id) is some(feature) and feature.relies_on.has(base)
  }

  features.keys().filter(id => features[id].relies_on.has(base))
}

// Returns `roots` and whatever relies on them, however indirectly.
pub fn with_dependents(features: Outline, roots: Set<Text>) -> Set<Text> {
  claim result.has_all(roots) and strands_nothing(features, result)
  claim every id in result { has_to_go(features, roots, id) }

  var found = copy roots, pending = roots.keys()
  while pending.pop() is some(base) {
    invariant every id in found { has_to_go(features, roots, id) }
    invariant every id in pending { found.has(id) }
    invariant every id, feature in features {
      every other in found {
        if feature.relies_on.has(other) { found.has(id) or pending.has(other) }
      }
    }

    fresh = direct_dependents(features, base).filter(id => not found.has(id))
    prove every id in fresh { has_to_go(features, roots, id) } by {
      dependent_has_to_go(features, roots, base, id)
    }

    found.extend(fresh)
    pending.extend(fresh)
  }

  found
}

// The features that could leave without review.
pub fn exposed(features: Outline) -> Set<Text> {
  with_dependents(features, Set.of(features.keys().filter(id => features[id].at_risk)))
}
