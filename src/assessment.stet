// Which features have two independent implementations.
import json { Json }
import ./committing { Shortfall }
import ./independence { are_related, Entrant, share_code }
import ./outline { Dropped, Feature, Outline }
import ./sharing { Scope, Strike }
import ./waiving { Grant }
import ./words { Person }

pub data PartialPass { product: Text, tests_passed: Int }

// Each of `implementations` lists the passing products that count as one.
pub data Finding {
  id: Text,
  title: Text,
  at_risk: Bool,
  test_count: Int,
  is_implemented: Bool,
  implementations: List<List<Text>>,
  partial_passes: List<PartialPass>,
}

// `version` is that of its results, if it has any.
pub data ProductSummary {
  id: Text,
  implementer: Person,
  version: Text?,
  shared_code: Map<Text, Scope>,
  unconfirmed: Set<Text> = Set(),
  struck: List<Strike> = [],
}

pub data Evidence is Json {
  is_sufficient: Bool,
  features: List<Finding>,
  dropped: List<Dropped>,
  products: List<ProductSummary>,
  shortfalls: List<Shortfall> = [],
  waivers: List<Grant> = [],
}

pub spec fn Finding.tells_of(self, id: Str, feature: Feature) -> Bool {
  @id == id
    and @title == feature.title
    and @at_risk == feature.at_risk
    and @test_count == feature.tests.size
}

pub spec fn ProductSummary.tells_of(self, entrant: Entrant) -> Bool {
  @id == entrant.id
    and @implementer == entrant.product.implementer
    and identical(@shared_code, entrant.product.shared_code)
    and (every id: Text { @unconfirmed.has(id) == entrant.unconfirmed.has(id) })
    and @struck == entrant.product.struck
    and match entrant.run {
      some(run) => @version is some(version) and version == run.version
      none => @version is none
    }
}

// Nothing passes a feature that has no tests.
pub spec fn passes_fully(entrant: Entrant, id: Str, feature: Feature) -> Bool {
  feature.tests.size > 0
    and entrant.run is some(run)
    and every name in feature.tests { run.value.passes(id, name) }
}

pub spec fn is_built_twice(entrants: [Entrant], id: Str, feature: Feature) -> Bool {
  any i in 0..entrants.size {
    any j in 0..entrants.size {
      passes_fully(entrants[i], id, feature)
        and passes_fully(entrants[j], id, feature)
        and not are_related(entrants, id, i, j)
    }
  }
}

pub spec fn pass_apart(one: Entrant, other: Entrant, id: Str, feature: Feature) -> Bool {
  passes_fully(one, id, feature)
    and passes_fully(other, id, feature)
    and not share_code(one, other, id)
}

fn count_passes(entrant: Entrant, id: Str, feature: Feature) -> Int {
  claim (result > 0 and result == feature.tests.size) == passes_fully(entrant, id, feature)

  if entrant.run is some(run) { run.value.count_passes(id, feature) } else { 0 }
}

// The lineages that have a passing product, each listed once.
fn passing_lineages(lineages: [Int], passes: [Bool]) -> List<Int> {
  require lineages.size == passes.size
  claim (result.size >= 2) == any i in 0..passes.size {
    any j in 0..passes.size { passes[i] and passes[j] and lineages[i] != lineages[j] }
  }

  var found = List<Int>()
  for at, lineage in lineages {
    invariant every i in 0..at {
      if passes[i] { found.has(lineages[i]) }
    }

    invariant every listed in found {
      any i in 0..at { passes[i] and lineages[i] == listed }
    }

    if passes[at] { found.push_unique(lineage) }
  }

  found
}

fn finding_for(entrants: [Entrant], id: Str, feature: Feature) -> Finding {
  claim result.tells_of(id, feature)
  claim result.is_implemented == is_built_twice(entrants, id, feature)

  // One engine under several brands is never enough.
  claim every engine: Text {
    if result.is_implemented {
      any entrant in entrants {
        passes_fully(entrant, id, feature) and not entrant.has_code(engine, id)
      }
    }
  }

  counts = entrants.map(entrant => count_passes(entrant, id, feature))
  passes = counts.map(count => count > 0 and count == feature.tests.size)
  lineages = independence.lineages(entrants, id)
  passing = passing_lineages(lineages, passes)
  Finding {
    id,
    title: feature.title,
    at_risk: feature.at_risk,
    test_count: feature.tests.size,
    is_implemented: passing.size >= 2,
    implementations: passing.map(
      lineage => ids_where(entrants, at => passes[at] and lineages[at] == lineage)
    ),
    partial_passes: partial_passes(entrants, counts, feature.tests.size),
  }
}

fn ids_where(entrants: [Entrant], is_wanted: fn(Int) -> Bool) -> List<Text> {
  var ids = List<Text>()
  for at, entrant in entrants {
    if is_wanted(at) { ids.push(entrant.id) }
  }

  ids
}

fn partial_passes(entrants: [Entrant], counts: [Int], test_count: Int) -> List<PartialPass> {
  var partial = List<PartialPass>()
  for at, tests_passed in counts {
    if 0 < tests_passed < test_count {
      partial.push(PartialPass { product: entrants[at].id, tests_passed })
    }
  }

  partial
}

pub fn assess(features: Outline, entrants: [Entrant], take dropped: List<Dropped>) -> Evidence {
  // A draft can't get through by dropping everything.
  claim result.is_sufficient
    == (features.size > 0
      and every id, feature in features { is_built_twice(entrants, id, feature) })
  claim if result.is_sufficient {
    every id, feature in features {
      any one in entrants {
        any other in entrants { pass_apart(one, other, id, feature) }
      }
    }
  }

  // Nothing is left out of what the director reads.
  claim every id, feature in features {
    any finding in result.features { finding.tells_of(id, feature) }
  }

  claim every entrant in entrants {
    any summary in result.products { summary.tells_of(entrant) }
  }

  claim identical(result.dropped, old dropped)

  findings = features.map((id, feature) => finding_for(entrants, id, feature))
  Evidence {
    is_sufficient: not findings.is_empty() and findings.all(finding => finding.is_implemented),
    features: findings,
    dropped,
    products: entrants.map(entrant => ProductSummary {
      id: entrant.id,
      implementer: entrant.product.implementer,
      version: entrant.run.map(run => Text(run.version)),
      shared_code: entrant.product.shared_code,
      unconfirmed: entrant.unconfirmed,
      struck: entrant.product.struck,
    }),
  }
}
