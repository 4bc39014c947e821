// What a draft has asked implementers to build, and where it now asks for less.
import json { Json }
import ./outline { Feature, Outline, TestName }

// The limit on a draft's mappings of a test to a feature, including its dropped features'.
pub const max_commitments = 40_000

// What a draft is committed to for one feature's id.
pub data Commitment { tests: Set<TestName> = Set(), must_stay: Bool = false }

pub data Shortfall is Json { feature: Text, dropped: Bool, missing_tests: List<TestName> }

// A feature that has been dropped is none, and owes no tests until it's restored.
pub spec fn Commitment.is_met_by(self, feature: Feature?) -> Bool {
  match feature {
    some(present) => every name in @tests { present.tests.has(name) }
    none => not @must_stay
  }
}

pub fn Commitment.shortfall(self, id: Str, feature: Feature?) -> Shortfall? {
  claim (result is none) == @is_met_by(feature)
  claim if result is some(found) {
    found.feature == id and found.dropped == (feature is none) and every name: TestName {
      found.missing_tests.has(name) == (@tests.has(name) and feature?.tests.has(name) == false)
    }
  }

  missing_tests: List<TestName> = match feature {
    some(present) => @tests.difference(present.tests).into_list().sorted()
    none => []
  }

  dropped = feature is none
  if missing_tests.is_empty() and not (dropped and @must_stay) { return none }
  Shortfall { feature: id, dropped, missing_tests }
}

// Its tests that none of the features has, sorted.
pub fn Commitment.unmapped_in(self, features: Outline) -> List<TestName> {
  claim every name: TestName {
    result.has(name)
      == (@tests.has(name) and every _, feature in features { not feature.tests.has(name) })
  }

  var mapped = Set<TestName>()
  for _, feature in features {
    invariant every name: TestName {
      mapped.has(name) == any id, done in features { not _rest.has(id) and done.tests.has(name) }
    }

    mapped.add_all(feature.tests)
  }

  @tests.difference(mapped).into_list().sorted()
}

pub fn Commitment.includes(self, other: Commitment) -> Bool {
  @tests.has_all(other.tests) and (@must_stay or not other.must_stay)
}

pub fn Commitment.without(self, waived: Shortfall) -> Commitment {
  // The routes and the rules both call this, so only these claims would notice a mistake in it.
  claim result.must_stay == (@must_stay and not waived.dropped)
  claim every name: TestName {
    result.tests.has(name) == (@tests.has(name) and not waived.missing_tests.has(name))
  }

  Commitment {
    tests: @tests.difference(Set.of(waived.missing_tests)),
    must_stay: @must_stay and not waived.dropped,
  }
}
