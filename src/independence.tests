import ./words { Person }

type ProductNumber = Int where 0 <= it < 5

// The first five are products, and the others are libraries.
type CodeNumber = Int where 0 <= it < 7

type Extent = grid | flex | everything

fn entrants_with(disclosures: [(ProductNumber, CodeNumber, Extent)]) -> List<Entrant> {
  product = Product { title: "P", implementer: Person { id: "a", name: "a" }, shared_code: Map() }
  var entrants =
    List.filled_by(5, number => Entrant { id: "c{number}", product, unconfirmed: Set(), run: none })
  for (user, code, extent) in disclosures {
    features = if extent is :everything { none } else { some(Set.of([Text(extent.name)])) }
    entrants[user].product.disclose("c{code}", features, product.implementer)
  }

  entrants
}

test "sharing is by feature, needs only one side's word, and passes along a chain" {
  entrants = entrants_with([(0, 1, :grid), (1, 6, :everything), (3, 6, :everything)])
  expect lineages(entrants, "grid") == [0, 0, 2, 0, 4]
  expect lineages(entrants, "flex") == [0, 1, 2, 1, 4]
  expect lineages([], "grid").is_empty()
}

test "every disclosure covers a feature that's unconfirmed, even in the middle of a chain" {
  var entrants = entrants_with([(0, 6, :grid), (1, 6, :flex), (1, 2, :flex), (3, 2, :flex)])
  expect lineages(entrants, "grid") == [0, 1, 2, 3, 4]
  for number in [1, 4] { entrants[number].unconfirmed.add("grid") }
  expect lineages(entrants, "grid") == [0, 0, 0, 3, 4]
  expect lineages(entrants, "gap") == [0, 1, 2, 3, 4]
}

test "a lineage is whatever a path of disclosures reaches" (
  disclosures: List<(ProductNumber, CodeNumber, Extent)>,
  start: ProductNumber,
) {
  var reached = [false; 7]
  reached[start] = true
  for _ in 0..7 {
    for (user, code, extent) in disclosures {
      if extent is not :flex and (reached[user] or reached[code]) {
        reached[user] = true
        reached[code] = true
      }
    }
  }

  groups = lineages(entrants_with(disclosures), "grid")
  for number in 0..5 { expect (groups[number] == groups[start]) == reached[number] }
}
