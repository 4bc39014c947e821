// Lemmas that carry the claims about plain values over to the stored rows.
part of state

proof fn linked_are_related(
  state: State,
  draft: Str,
  entrants: [Entrant],
  id: Str,
  i: Int,
  j: Int,
) {
  require 0 <= i < entrants.size and 0 <= j < entrants.size and state.stores_just(draft, entrants)
  claim if state.links(draft, id, entrants[i], entrants[j]) { are_related(entrants, id, i, j) }

  prove every chain: Chain {
    if chain.joins(id, entrants[i], entrants[j])
        and (every link in chain.links { state.stores(draft, link) }) {
      are_related(entrants, id, i, j)
    }
  } by {
    independence.chain_relates(entrants, id, chain, i, j)
  }
}

proof fn link_extends(
  state: State,
  draft: Str,
  id: Str,
  first: Entrant,
  last: Entrant,
  next: Entrant,
) {
  require state.links(draft, id, first, last)
    and state.stores(draft, last)
    and state.stores(draft, next)
  require independence.share_code(last, next, id)
  claim state.links(draft, id, first, next)

  prove every chain: Chain {
    if chain.joins(id, first, last) and (every link in chain.links { state.stores(draft, link) }) {
      state.links(draft, id, first, next)
    }
  } by {
    spec longer = Chain { links: chain.links + [next] }
    prove longer.joins(id, first, next) and every link in longer.links { state.stores(draft, link) }
  }
}

proof fn related_are_linked(
  state: State,
  draft: Str,
  entrants: [Entrant],
  id: Str,
  i: Int,
  j: Int,
) {
  require 0 <= i < entrants.size and 0 <= j < entrants.size and state.stores_just(draft, entrants)
  claim if are_related(entrants, id, i, j) { state.links(draft, id, entrants[i], entrants[j]) }

  spec groups =
    entrants.map(other => if state.links(draft, id, entrants[i], other) { 1 } else { 0 })
  spec alone = Chain { links: [entrants[i]] }
  prove alone.joins(id, entrants[i], entrants[i])
    and every link in alone.links { state.stores(draft, link) }
  prove groups[i] == 1
  prove every a in 0..entrants.size {
    every b in 0..entrants.size {
      if independence.share_code(entrants[a], entrants[b], id)
          and state.links(draft, id, entrants[i], entrants[a]) {
        state.links(draft, id, entrants[i], entrants[b])
      }
    }
  } by {
    link_extends(state, draft, id, entrants[i], entrants[a], entrants[b])
  }

  prove independence.keeps_sharers_together(entrants, id, groups)
}

proof fn built_twice_as_stored(
  state: State,
  draft: Str,
  entrants: [Entrant],
  id: Str,
  feature: Feature,
) {
  require state.stores_just(draft, entrants)
  claim is_built_twice(entrants, id, feature) == state.has_two_implementations(draft, id, feature)

  prove every i in 0..entrants.size {
    every j in 0..entrants.size {
      are_related(entrants, id, i, j) == state.links(draft, id, entrants[i], entrants[j])
    }
  } by {
    linked_are_related(state, draft, entrants, id, i, j)
    related_are_linked(state, draft, entrants, id, i, j)
  }
}

// `now` is `was` without the product `gone`, which had no disclosure.
pub spec fn lacks_just(was: State, now: State, draft: Str, gone: Str) -> Bool {
  was.products.row((draft, gone))?.shared_code.is_empty() == true
    and now.products.row((draft, gone)) is none
    and now.products.differs_only_at(was.products, (draft, gone))
    and now.runs.differs_only_at(was.runs, (draft, gone))
    and identical(now.unconfirmed, was.unconfirmed)
    and identical(now.features, was.features)
}

// A chain only passes through the removed product between two that both name it, and so share code
// with each other. This finds a product that's left, to stand for the chain's last link.
proof fn chain_outlasts_removal(
  was: State,
  now: State,
  draft: Str,
  gone: Str,
  id: Str,
  first: Entrant,
  last: Entrant,
  chain: Chain,
) {
  require lacks_just(was, now, draft, gone) and now.stores(draft, first)
  require chain.joins(id, first, last) and every link in chain.links { was.stores(draft, link) }
  claim any kept: Entrant {
    now.stores(draft, kept) and now.links(draft, id, first, kept) and every code: Text {
      if last.has_code(code, id) { kept.has_code(code, id) }
    }
  }

  decreases chain.links.size

  rest = chain.links[..chain.links.size - 1]
  if rest.size > 0 {
    (previous, end) = (rest[rest.size - 1], chain.links[rest.size])
    chain_outlasts_removal(was, now, draft, gone, id, first, previous, Chain { links: rest })
    if end.id != gone {
      prove now.stores(draft, end)
      prove every kept: Entrant {
        if now.stores(draft, kept)
            and now.links(draft, id, first, kept)
            and independence.share_code(kept, end, id) {
          now.links(draft, id, first, end)
        }
      } by {
        link_extends(now, draft, id, first, kept, end)
      }

      prove now.links(draft, id, first, end)
    }
  }
}

proof fn link_outlasts_removal(
  was: State,
  now: State,
  draft: Str,
  gone: Str,
  id: Str,
  one: Entrant,
  other: Entrant,
) {
  require lacks_just(was, now, draft, gone) and now.stores(draft, one) and now.stores(draft, other)
  claim if was.links(draft, id, one, other) { now.links(draft, id, one, other) }

  prove every kept: Entrant {
    if now.stores(draft, kept) and now.links(draft, id, one, kept) and kept.has_code(other.id, id) {
      now.links(draft, id, one, other)
    }
  } by {
    link_extends(now, draft, id, one, kept, other)
  }

  prove every chain: Chain {
    if chain.joins(id, one, other) and (every link in chain.links { was.stores(draft, link) }) {
      now.links(draft, id, one, other)
    }
  } by {
    chain_outlasts_removal(was, now, draft, gone, id, one, other, chain)
  }
}

pub proof fn removal_builds_nothing(was: State, now: State, draft: Str, gone: Str) {
  require lacks_just(was, now, draft, gone)
  claim if now.is_built(draft) { was.is_built(draft) }

  prove every id: Text {
    every one: Entrant {
      every other: Entrant {
        if now.stores(draft, one)
            and now.stores(draft, other)
            and was.links(draft, id, one, other) {
          now.links(draft, id, one, other)
        }
      }
    }
  } by {
    link_outlasts_removal(was, now, draft, gone, id, one, other)
  }
}
