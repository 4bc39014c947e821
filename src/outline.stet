// A draft's features, and how they may change.
import ./words { Slug, Title }

pub const max_features = 500

// The limit for a whole draft, in which a test counts once for each feature that it's mapped to.
pub const max_tests = 20_000

pub type TestName = Text where not it.is_blank() and it.size <= 200, "must have 1 to 200 bytes"
pub type Tests = Set<TestName> where it.size <= max_tests, "must have at most 20,000 tests"
pub type FeatureIds = Set<Slug> where it.size <= max_features, "must have at most 500 features"

pub data Feature { title: Title, tests: Tests, relies_on: FeatureIds, at_risk: Bool }

// A draft's features, by id.
pub type Outline = Map<Text, Feature>

// This is the only edit that needs no review, since it can only make a feature harder to pass.
pub fn only_adds_tests(was: Feature, now: Feature) -> Bool {
  claim if result {
    now.at_risk == was.at_risk and now.relies_on == was.relies_on
  }

  claim if result {
    every name in was.tests { now.tests.has(name) }
  }

  now.title == was.title
    and now.at_risk == was.at_risk
    and now.relies_on == was.relies_on
    and now.tests.has_all(was.tests)
}
