// A product's test results.
import json { Json }
import ./outline { Feature, Outline, TestName }
import ./words { Title }

pub type Outcome = passed | failed | skipped
pub type Outcomes = Map<TestName, Outcome>

// One run of one version. A product has only its latest, so passes don't add up across versions.
//
// The outcomes are kept under the features that their tests had at the time. Otherwise an editor
// could give a feature a new id, and keep its passes while losing its disclosures.
pub data Run is Json { version: Title, filed_at: Moment, outcomes: Map<Text, Outcomes> }

// Leaves out the tests that no feature is mapped to.
pub fn by_feature(features: Outline, filed: Outcomes) -> Map<Text, Outcomes> {
  var sorted = Map<Text, Outcomes>()
  for id, feature in features {
    for name in feature.tests {
      if filed.get(name) is some(outcome) { sorted.get_or_insert(id, Map())[name] = outcome }
    }
  }

  sorted
}

pub spec fn Run.passes(self, id: Str, name: TestName) -> Bool {
  @outcomes.get(id) is some(outcomes) and outcomes.get(name) is some(:passed)
}

pub fn Run.count_passes(self, id: Str, feature: Feature) -> Int {
  claim (result == feature.tests.size) == every name in feature.tests { @passes(id, name) }

  outcomes = @outcomes.get(id) else return 0
  feature.tests.count(name => outcomes.get(name) is some(:passed))
}
