# Reviews

## 2027-01-08, at 9934c8c
**No bug found.** Some gaps that README.md and NOTES.md name can hurt a user, and are listed below.

### What was tried
All of it went through the built server.
- 22,500 random steps against a separate model of the rules, comparing refusals, groups of products, partial passes, unconfirmed features, strikes and shortfalls. They all agreed.
- Every write to a draft as a stranger and with no token, a token after logging out, and a new `DIRECTOR_NAME` that a member already has.
- Approval racing with a removal, an objection, a disclosure, a withdrawal or a drop (150 times), and a removal racing with a run and a new product under its id (200 times).
- Repeats under one idempotency key, kills while busy, data from an old build, and a data file cut short, on which the server refuses to start.
- A full store. Objections, disclosures and an approval got 507, while withdrawing results and removing a product still worked.
- Repeated and unknown JSON fields, nulls, odd names of accounts and tests, and paging while the list changes.
- A draft with 500 features that all rely on each other, 20,000 tests, 30 products that each list 10,000 features, and ten reports, and a waiver of 40,000 tests. The slowest request took about a second, and a restart under three.

### For the owner to decide
The worst come first. Unless it says otherwise, each starts from a candidate draft whose one feature, `grid`, has the test `a`. Imp and Jon are implementers.

1. **Correcting a mistyped id makes shared code count twice.** Imp registers `lnyx`, and Jon registers `q`, disclosing `lnyx`. Both pass, and `grid` has `[["lnyx","q"]]`. Imp removes `lnyx` (204), registers `lynx` and files again. `grid` now has `[["lynx"],["q"]]`, the request gets 201 and the approval 200. Nobody lied and nobody was warned, and a mistyped id is the ticket's own reason for removals. The report still has `q`'s disclosure, but `lnyx` looks like an outside library. Should the report say that a disclosure names a removed product?
2. **A product that has ever disclosed anything can't be removed.** Imp registers `p`, disclosing `lib`, and files nothing. Removing it gets 409 `has_disclosures`, even for a chair after a director's strike. With 30 such products, a newcomer gets `too_many_products` for good, which is what the ticket set out to end. An implementer can block a chair's removal by disclosing the product's own id, and a chair can block an implementer's by disclosing anything. The ticket has no such exception. This is the open question in NOTES.md.
3. **Outside review, a test can be moved away from its disclosure.** At the call, `grid` is at risk and `flex` has no tests. `q` discloses `p` for `grid`. An editor adds `a` to `flex`, a chair drops `grid`, and both products file the same results again. `flex` has `[["p"],["q"]]`, and the draft advances with no review and no confirmation. Should gaining a test make a feature unconfirmed at every stage?
4. **Renaming an at-risk feature sheds its failing tests.** `grid` is at risk, with `a` and `b`. After the call, the group reopens, drops it, writes `grid-2` with just `a`, and calls again. Two products that fail `b` then advance the draft, with no shortfall or waiver. The report shows the drop, but not the lost test.
5. **A rival can block a removal.** Jon's `q` names `p` and 20 libraries. Imp's removal of `p` gets 409 `too_many_codebases`, whose message doesn't say which product is in the way. The ticket gives Imp 204.
6. **A stale report can be approved on a different product.** A report shows `p`, titled "Lynx". A chair removes `p`, and approval gets `stale_report`. Imp registers `p` as "Other", and files the same version and outcomes. Approval of the old report gets 200, since the evidence has no product's title. The ticket calls that a new product, and the report stale.
7. **A newcomer inherits a removed product's links.** `q` discloses `p`, and Imp removes `p`. A third implementer registers an unrelated `p`, and gets `[["p","q"]]` until a director strikes Jon's disclosure.
8. **Products are independent unless their disclosures match exactly.** Imp's own `p` and `q`, with nothing disclosed, are sufficient. So are two products that disclose `webkit` and `web-kit`.
9. **One address shares its limit on objections.** After 200, another person at that address gets 429 for their first. A retry of the 200th under its idempotency key gets 429 too, though it was saved, so its sender may think that it wasn't.
10. **Names can look alike.** Anyone can join as "dаna", with a Cyrillic letter, beside the director "dana".
