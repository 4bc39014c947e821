// A product's test results.
import server/store
import ./outline { Feature, Outline, TestName }
import ./words { Title }

pub type Outcome = passed | failed | skipped
pub type Outcomes = Map<TestName, Outcome>

// One run of one version. A product has only its latest, so passes don't add up across versions.
//
// The outcomes are kept under the features that their tests had at the time. Otherwise an editor
// could give a feature a new id, and keep its passes while losing its disclosures.
//
// The fields are read-only, so that no route can edit a run after it's filed. It has no line for
// Json, since any route could then make one by reading it.
pub type Run {
  pub readonly version: Title,
  pub readonly filed_at: Moment,
  pub readonly outcomes: Map<Text, Outcomes>,
}

pub Run is store.Row

pub fn Run.new(version: Title, filed_at: Moment, features: Outline, filed: Outcomes) -> Run {
  Run { version, filed_at, outcomes: by_feature(features, filed) }
}

// `sorted` has the outcome that was filed for each of a feature's tests, and nothing else.
pub spec fn is_as_filed(
  sorted: Map<Text, Outcomes>,
  id: Text,
  feature: Feature?,
  filed: Outcomes,
) -> Bool {
  every name: TestName {
    sorted.get(id)?.get(name)
      == if feature is some(mapped) and mapped.tests.has(name) { filed.get(name) } else { none }
  }
}

fn outcomes_of(feature: Feature, filed: Outcomes) -> Outcomes {
  claim every name: TestName {
    result.get(name) == if feature.tests.has(name) { filed.get(name) } else { none }
  }

  var outcomes: Outcomes = Map()
  for name in feature.tests {
    if filed.get(name) is some(outcome) { outcomes[name] = outcome }
  }

  outcomes
}

// Leaves out the tests that no feature is mapped to.
fn by_feature(features: Outline, filed: Outcomes) -> Map<Text, Outcomes> {
  claim every id: Text { is_as_filed(result, id, features.get(id), filed) }

  var sorted = Map<Text, Outcomes>()
  for id, feature in features {
    invariant every done: Text {
      if _rest.has(done) {
        not sorted.has(done)
      } else {
        is_as_filed(sorted, done, features.get(done), filed)
      }
    }

    outcomes = outcomes_of(feature, filed)
    if not outcomes.is_empty() { sorted[id] = outcomes }
  }

  sorted
}

pub spec fn Run.passes(self, id: Str, name: TestName) -> Bool {
  @outcomes.get(id) is some(outcomes) and outcomes.get(name) is some(:passed)
}

pub fn Run.count_passes(self, id: Str, feature: Feature) -> Int {
  claim (result == feature.tests.size) == every name in feature.tests { @passes(id, name) }

  outcomes = @outcomes.get(id) else return 0
  feature.tests.count(name => outcomes.get(name) is some(:passed))
}
