// The products that implement a draft, and the code that they share.
import json { Json }
import ./words { Person, Title }

pub const max_products = 30
pub const max_products_per_implementer = 10
pub const max_codebases = 20
pub const max_listed = 10_000  // That's every feature of the largest draft, for every codebase.

// The features for which a product uses some shared code. `all_features` covers later ones too.
// `disclosed_by` has those whose disclosures made or changed it, oldest first.
pub data Scope is Json { all_features: Bool, features: Set<Text>, disclosed_by: List<Person> = [] }

pub fn Scope.covers(self, feature: Str) -> Bool { @all_features or @features.has(feature) }

// The record that a director removed all that a product had disclosed about a codebase.
pub data Strike is Json { codebase: Text, struck_by: Person, struck_at: Moment }

pub data Product {
  title: Title,
  implementer: Person,
  shared_code: Map<Text, Scope>,  // by codebase, which is another product's id or a library's name
  struck: List<Strike> = [],      // oldest first
}

pub fn Product.uses_code(self, codebase: Str, feature: Str) -> Bool {
  // The code and its claims both call this, so only this claim would notice a mistake in it.
  claim result == any named, scope in @shared_code {
    named == codebase and (scope.all_features or scope.features.has(feature))
  }

  @shared_code.get(codebase) is some(scope) and scope.covers(feature)
}

// One of its disclosures neither lists the feature nor is for all features.
pub fn Product.omits(self, feature: Str) -> Bool {
  // The routes and the rules both call this, so only this claim would notice a mistake in it.
  claim result == any codebase, _ in @shared_code { not @uses_code(codebase, feature) }

  @shared_code.any((_, scope) => not scope.covers(feature))
}

pub fn Product.has_never_disclosed(self) -> Bool {
  // The routes and the rules both call this, so only this claim would notice a mistake in it.
  claim result == (@struck.size == 0 and every codebase: Text { not @shared_code.has(codebase) })

  @shared_code.is_empty() and @struck.is_empty()
}

// How many features its disclosures list in all, including those that have since been dropped.
pub fn Product.listed_count(self) -> Int {
  @shared_code.map((_, scope) => scope.features.size).sum()
}

// With no `features`, it covers them all.
pub fn Product.disclose(edit self, codebase: Str, features: Set<Text>?, author: Person) {
  require features?.is_empty() != true

  // It adds just what was disclosed, and takes nothing back.
  claim every code: Text {
    every feature: Text {
      @uses_code(code, feature)
        == ((old self).uses_code(code, feature)
          or (code == codebase and features?.has(feature) != false))
    }
  }

  claim keeps_disclosures(old self, self) and @implementer == old @implementer
  claim @struck == old @struck
  claim every code, now in @shared_code {
    has_true_names((old self).shared_code.get(code), now, author.id)
  }

  edit scope = @shared_code.get_or_insert(codebase, Scope { all_features: false, features: Set() })
  if features is some(listed) {
    if scope.features.has_all(listed) { return }
    scope.features.add_all(listed)
  } else {
    if scope.all_features { return }
    scope.all_features = true
  }

  if not scope.disclosed_by.any(person => person.id == author.id) {
    scope.disclosed_by.push(author)
  }
}

// The entry keeps its names, and gains the account's just if that has made or changed it and wasn't
// there already.
pub fn has_true_names(was: Scope?, now: Scope, account: Str) -> Bool {
  earlier = was else return now.disclosed_by is [first] and first.id == account
  names = earlier.disclosed_by
  is_unchanged = now.all_features == earlier.all_features and now.features == earlier.features
  if is_unchanged or names.any(person => person.id == account) { return now.disclosed_by == names }
  now.disclosed_by.last() is some(last)
    and last.id == account
    and now.disclosed_by == names + [last]
}

pub fn keeps_disclosures(was: Product, now: Product) -> Bool {
  claim if result {
    every code: Text {
      every feature: Text {
        if was.uses_code(code, feature) { now.uses_code(code, feature) }
      }
    }
  }

  was.shared_code.all((codebase, earlier) => now.still_discloses(codebase, earlier))
}

pub fn Product.still_discloses(self, codebase: Str, earlier: Scope) -> Bool {
  later = @shared_code.get(codebase) else return false
  later.all_features or (not earlier.all_features and later.features.has_all(earlier.features))
}
