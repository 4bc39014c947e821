// Which products count as one implementation of a feature.
import ./sharing { Product }
import ./testing { Run }

// A product, with all that's known about it.
pub data Entrant { id: Text, product: Product, unconfirmed: Set<Text>, run: Frozen<Run>? }

// A product's own code goes by its id, so it's enough for either of two products to name the other.
// Every disclosure counts as covering a feature that's unconfirmed.
pub spec fn Entrant.has_code(self, codebase: Text, feature: Str) -> Bool {
  codebase == @id
    or @product.uses_code(codebase, feature)
    or (@unconfirmed.has(feature) and @product.shared_code.has(codebase))
}

// They differ at most in the order of their unconfirmed features.
pub spec fn are_same(one: Entrant, other: Entrant) -> Bool {
  one.id == other.id
    and identical(one.product, other.product)
    and identical(one.run, other.run)
    and every feature: Text {
      one.unconfirmed.has(feature) == other.unconfirmed.has(feature)
    }
}

pub spec fn share_code(one: Entrant, other: Entrant, feature: Str) -> Bool {
  any codebase: Text {
    one.has_code(codebase, feature) and other.has_code(codebase, feature)
  }
}

// `groups` numbers each entrant, and doesn't separate any two that share the feature's code.
pub spec fn keeps_sharers_together(entrants: [Entrant], feature: Str, groups: [Int]) -> Bool {
  groups.size == entrants.size and every i in 0..entrants.size {
    every j in 0..entrants.size {
      if share_code(entrants[i], entrants[j], feature) { groups[i] == groups[j] }
    }
  }
}

// A chain of shared code links entrants `i` and `j`, so that no such numbering separates them.
pub spec fn are_related(entrants: [Entrant], feature: Str, i: Int, j: Int) -> Bool {
  every groups: List<Int> {
    if keeps_sharers_together(entrants, feature, groups) { groups.get(i) == groups.get(j) }
  }
}

pub spec data Chain { links: List<Entrant> }

// It runs from `one` to `other`, and each link shares the feature's code with the next.
pub spec fn Chain.joins(self, feature: Str, one: Entrant, other: Entrant) -> Bool {
  @links.size > 0
    and are_same(@links[0], one)
    and are_same(@links[@links.size - 1], other)
    and every at in 1..@links.size { share_code(@links[at - 1], @links[at], feature) }
}

pub spec fn is_among(entrant: Entrant, entrants: [Entrant]) -> Bool {
  any listed in entrants { are_same(listed, entrant) }
}

pub proof fn chain_relates(entrants: [Entrant], feature: Str, chain: Chain, i: Int, j: Int) {
  require 0 <= i < entrants.size and 0 <= j < entrants.size
  require chain.joins(feature, entrants[i], entrants[j])
  require every link in chain.links { is_among(link, entrants) }
  claim are_related(entrants, feature, i, j)
  decreases chain.links.size

  rest = chain.links[..chain.links.size - 1]
  if rest.size == 0 {
    prove entrants[i].has_code(entrants[i].id, feature)
  } else if entrants.find_where(it => are_same(it, rest[rest.size - 1])) is some(previous) {
    chain_relates(entrants, feature, Chain { links: rest }, i, previous)
  }
}

fn Entrant.codebases(self, feature: Str) -> Set<Text> {
  claim every codebase: Text { result.has(codebase) == @has_code(codebase, feature) }

  is_unconfirmed = @unconfirmed.has(feature)
  disclosed = @product.shared_code.keys()
  var found = Set.of(disclosed.filter(code => is_unconfirmed or @product.uses_code(code, feature)))
  found.add(@id)
  found
}

// Numbers each entrant. Two get the same number just if they're one implementation of the feature.
pub fn lineages(entrants: [Entrant], feature: Str) -> List<Int> {
  claim keeps_sharers_together(entrants, feature, result)
  claim joins_only_relatives(entrants, feature, result)

  codebases = entrants.map(entrant => entrant.codebases(feature))
  var groups = List.filled_by(entrants.size, i => Int(i))
  for i in 0..entrants.size {
    invariant joins_only_relatives(entrants, feature, groups)
    invariant every a in 0..i {
      every b in 0..a {
        if codebases[a].has_any(codebases[b]) { groups[a] == groups[b] }
      }
    }

    for j in 0..i {
      invariant joins_only_relatives(entrants, feature, groups)
      invariant every a in 0..i {
        every b in 0..a {
          if codebases[a].has_any(codebases[b]) { groups[a] == groups[b] }
        }
      }

      invariant every b in 0..j {
        if codebases[i].has_any(codebases[b]) { groups[i] == groups[b] }
      }

      if groups[i] != groups[j] and codebases[i].has_any(codebases[j]) {
        prove share_code(entrants[i], entrants[j], feature)
        prove are_related(entrants, feature, i, j)
        groups = merged(groups, groups[i], groups[j])
      }
    }
  }

  groups
}

pub spec fn joins_only_relatives(entrants: [Entrant], feature: Str, groups: [Int]) -> Bool {
  groups.size == entrants.size and every i in 0..entrants.size {
    every j in 0..entrants.size {
      if groups[i] == groups[j] { are_related(entrants, feature, i, j) }
    }
  }
}

fn merged(groups: [Int], absorbed: Int, kept: Int) -> List<Int> {
  groups.map(group => if group == absorbed { kept } else { group })
}
