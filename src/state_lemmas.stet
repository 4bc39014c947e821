// Lemmas that carry the claims about plain values over to the stored rows.
part of state

proof fn linked_are_related(
  state: State,
  draft: Str,
  entrants: [Entrant],
  id: Str,
  i: Int,
  j: Int,
) {
  require 0 <= i < entrants.size and 0 <= j < entrants.size and state.stores_just(draft, entrants)
  claim if state.links(draft, id, entrants[i], entrants[j]) { are_related(entrants, id, i, j) }

  prove every chain: Chain {
    if chain.joins(id, entrants[i], entrants[j])
        and (every link in chain.links { state.stores(draft, link) }) {
      are_related(entrants, id, i, j)
    }
  } by {
    independence.chain_relates(entrants, id, chain, i, j)
  }
}

proof fn link_extends(
  state: State,
  draft: Str,
  id: Str,
  first: Entrant,
  last: Entrant,
  next: Entrant,
) {
  require state.links(draft, id, first, last)
    and state.stores(draft, last)
    and state.stores(draft, next)
  require independence.share_code(last, next, id)
  claim state.links(draft, id, first, next)

  prove every chain: Chain {
    if chain.joins(id, first, last) and (every link in chain.links { state.stores(draft, link) }) {
      state.links(draft, id, first, next)
    }
  } by {
    spec longer = Chain { links: chain.links + [next] }
    prove longer.joins(id, first, next) and every link in longer.links { state.stores(draft, link) }
  }
}

proof fn related_are_linked(
  state: State,
  draft: Str,
  entrants: [Entrant],
  id: Str,
  i: Int,
  j: Int,
) {
  require 0 <= i < entrants.size and 0 <= j < entrants.size and state.stores_just(draft, entrants)
  claim if are_related(entrants, id, i, j) { state.links(draft, id, entrants[i], entrants[j]) }

  spec groups =
    entrants.map(other => if state.links(draft, id, entrants[i], other) { 1 } else { 0 })
  spec alone = Chain { links: [entrants[i]] }
  prove alone.joins(id, entrants[i], entrants[i])
    and every link in alone.links { state.stores(draft, link) }
  prove groups[i] == 1
  prove every a in 0..entrants.size {
    every b in 0..entrants.size {
      if independence.share_code(entrants[a], entrants[b], id)
          and state.links(draft, id, entrants[i], entrants[a]) {
        state.links(draft, id, entrants[i], entrants[b])
      }
    }
  } by {
    link_extends(state, draft, id, entrants[i], entrants[a], entrants[b])
  }

  prove independence.keeps_sharers_together(entrants, id, groups)
}

proof fn built_twice_as_stored(
  state: State,
  draft: Str,
  entrants: [Entrant],
  id: Str,
  feature: Feature,
) {
  require state.stores_just(draft, entrants)
  claim is_built_twice(entrants, id, feature) == state.has_two_implementations(draft, id, feature)

  prove every i in 0..entrants.size {
    every j in 0..entrants.size {
      are_related(entrants, id, i, j) == state.links(draft, id, entrants[i], entrants[j])
    }
  } by {
    linked_are_related(state, draft, entrants, id, i, j)
    related_are_linked(state, draft, entrants, id, i, j)
  }
}

// `now` is `was` without the product `gone`, which had no disclosure and was named by none.
pub spec fn lacks_just(was: State, now: State, draft: Str, gone: Str) -> Bool {
  was.products.row((draft, gone))?.shared_code.is_empty() == true
    and (every other: Text {
      was.products.row((draft, other))?.shared_code.has(gone) != true
    })
    and now.products.row((draft, gone)) is none
    and now.products.differs_only_at(was.products, (draft, gone))
    and now.runs.differs_only_at(was.runs, (draft, gone))
    and identical(now.unconfirmed, was.unconfirmed)
    and identical(now.features, was.features)
}

// No other product shared code with the removed one, so a chain that starts at one that's left
// never reaches it.
proof fn chain_avoids_removed(
  was: State,
  now: State,
  draft: Str,
  gone: Str,
  id: Str,
  links: [Entrant],
  at: Int,
) {
  require lacks_just(was, now, draft, gone)
  require 0 <= at < links.size and links[0].id != gone
  require every link in links { was.stores(draft, link) }
  require every i in 1..links.size { independence.share_code(links[i - 1], links[i], id) }
  claim now.stores(draft, links[at])
  decreases at

  if at > 0 {
    chain_avoids_removed(was, now, draft, gone, id, links, at - 1)
  }
}

pub proof fn removal_builds_nothing(was: State, now: State, draft: Str, gone: Str) {
  require lacks_just(was, now, draft, gone)
  claim if now.is_built(draft) { was.is_built(draft) }

  prove every id: Text {
    every chain: Chain {
      every at in 0..chain.links.size {
        if chain.links[0].id != gone
            and (every link in chain.links { was.stores(draft, link) })
            and (every i in 1..chain.links.size {
              independence.share_code(chain.links[i - 1], chain.links[i], id)
            }) {
          now.stores(draft, chain.links[at])
        }
      }
    }
  } by {
    chain_avoids_removed(was, now, draft, gone, id, chain.links, at)
  }
}
