# Reviews

## 2027-01-08, at 9934c8c
**No bug found.** Some gaps that README.md and NOTES.md name can hurt a user, and are listed below.

### What was tried
All of it went through the built server.
- 22,500 random steps against a separate model of the rules, comparing refusals, groups of products, partial passes, unconfirmed features, strikes and shortfalls. They all agreed.
- Every write to a draft as a stranger and with no token, a token after logging out, and a new `DIRECTOR_NAME` that a member already has.
- Approval racing with a removal, an objection, a disclosure, a withdrawal or a drop (150 times), and a removal racing with a run and a new product under its id (200 times).
- Repeats under one idempotency key, kills while busy, data from an old build, and a data file cut short, on which the server refuses to start.
- A full store. Objections, disclosures and an approval got 507, while withdrawing results and removing a product still worked.
- Repeated and unknown JSON fields, nulls, odd names of accounts and tests, and paging while the list changes.
- A draft with 500 features that all rely on each other, 20,000 tests, 30 products that each list 10,000 features, and ten reports, and a waiver of 40,000 tests. The slowest request took about a second, and a restart under three.

### For the owner to decide
The worst come first. Unless it says otherwise, each starts from a candidate draft whose one feature, `grid`, has the test `a`. Imp and Jon are implementers.

1. **Correcting a mistyped id makes shared code count twice.** Imp registers `lnyx`, and Jon registers `q`, disclosing `lnyx`. Both pass, and `grid` has `[["lnyx","q"]]`. Imp removes `lnyx` (204), registers `lynx` and files again. `grid` now has `[["lynx"],["q"]]`, the request gets 201 and the approval 200. Nobody lied and nobody was warned, and a mistyped id is the ticket's own reason for removals. The report still has `q`'s disclosure, but `lnyx` looks like an outside library. Should the report say that a disclosure names a removed product?
2. **A product that has ever disclosed anything can't be removed.** Imp registers `p`, disclosing `lib`, and files nothing. Removing it gets 409 `has_disclosures`, even for a chair after a director's strike. With 30 such products, a newcomer gets `too_many_products` for good, which is what the ticket set out to end. An implementer can block a chair's removal by disclosing the product's own id, and a chair can block an implementer's by disclosing anything. The ticket has no such exception. This is the open question in NOTES.md.
3. **Outside review, a test can be moved away from its disclosure.** At the call, `grid` is at risk and `flex` has no tests. `q` discloses `p` for `grid`. An editor adds `a` to `flex`, a chair drops `grid`, and both products file the same results again. `flex` has `[["p"],["q"]]`, and the draft advances with no review and no confirmation. Should gaining a test make a feature unconfirmed at every stage?
4. **Renaming an at-risk feature sheds its failing tests.** `grid` is at risk, with `a` and `b`. After the call, the group reopens, drops it, writes `grid-2` with just `a`, and calls again. Two products that fail `b` then advance the draft, with no shortfall or waiver. The report shows the drop, but not the lost test.
5. **A rival can block a removal.** Jon's `q` names `p` and 20 libraries. Imp's removal of `p` gets 409 `too_many_codebases`, whose message doesn't say which product is in the way. The ticket gives Imp 204.
6. **A stale report can be approved on a different product.** A report shows `p`, titled "Lynx". A chair removes `p`, and approval gets `stale_report`. Imp registers `p` as "Other", and files the same version and outcomes. Approval of the old report gets 200, since the evidence has no product's title. The ticket calls that a new product, and the report stale.
7. **A newcomer inherits a removed product's links.** `q` discloses `p`, and Imp removes `p`. A third implementer registers an unrelated `p`, and gets `[["p","q"]]` until a director strikes Jon's disclosure.
8. **Products are independent unless their disclosures match exactly.** Imp's own `p` and `q`, with nothing disclosed, are sufficient. So are two products that disclose `webkit` and `web-kit`.
9. **One address shares its limit on objections.** After 200, another person at that address gets 429 for their first. A retry of the 200th under its idempotency key gets 429 too, though it was saved, so its sender may think that it wasn't.
10. **Names can look alike.** Anyone can join as "dаna", with a Cyrillic letter, beside the director "dana".

## 2027-01-08, a second review, at 58eed18
**No bug found.** The code is the same as above, and this review looked where that one didn't. Its ten gaps still stand, and nine more are below.

### What was tried
All of it went through the built server.
- README.md's example as it's written, a missing or short `DIRECTOR_PASSWORD`, and running behind a proxy with a forged `X-Forwarded-For`.
- Sixteen callers at once at the limits on objections, reports and products, and two rulings at once on each of 201 objections. No limit was passed, and refused or repeated objections used none of an address's allowance. A waiver's grant raced with an editor 100 times.
- One draft's objection, waiver, report and cursors used in another, drafts named `css` and `css-2`, paths with NULs or 30,000 bytes, broken UTF-8, and one test named twice by way of an escape.
- 300 pending reports saved by the first finished build, with kills during the upgrade. That data also had a draft with 200 reports in a day, and a product with 16,000 listed features.
- A disk that refuses writes, stops and kills while a 4 MB run was filed about 900 times, a second server on the same data, and a data folder that's linked, deleted or replaced while in use. A report and the evidence were byte for byte the same after a restart.
- Lopsided drafts: 499 features that fall beside one with 19,500 tests, a run of 310,000 outcomes, and 30 products that each name all the others. No request that was timed took a second. With 24 readers at once on that last draft, 4 of 72 reads got 503, and another draft's writes took about 20 ms.

### For the owner to decide
The worst come first. They start as those above do, and Cha is the chair.

1. **A director can waive more than they're shown.** `grid` isn't at risk, and has `a` and `b`. Cha drops it, an editor writes `grid-2` with just `a`, and Cha asks for a waiver, saying "renamed". It shows `missing_tests` as `[]`. Once it's granted, two products that never ran `b` advance the draft. README.md tells the director to compare the tests, but `b` is in none of the features, evidence, waivers, results or report. The ticket asked for that empty list. Should a dropped feature's committed tests be shown somewhere?
2. **A leaked password can't be replaced, even a director's.** After a restart with a new `DIRECTOR_PASSWORD`, the old one still logs in (200) and the new one doesn't (401). The log doesn't mention the setting. A director can't be removed either, so whoever has the password can rule on every draft for good.
3. **A chair can keep evidence from the director.** Kim's `r` passes just one of `grid`'s two tests. Cha removes it (204) before any report, and `partial_passes` is `[]`, with no record in the draft. Or Cha requests advancement and takes Jon's seat. His disclosure that `q` shares `p` gets 403, and the approval gets 200. He can still object or withdraw his results, but the refusal doesn't say so.
4. **A chair's disclosure reads as the implementer's.** Cha discloses `p` on Jon's `q`. The product shows that beside Jon's name, and nothing names Cha. Only a director can take it back.
5. **One group can take much of the memory that all share.** With `STET_MEMORY=1G`, a day's ten reports on a draft with nearly the most disclosures took the server from 92 MB to 485 MB, and reports are kept for good. Separately, an implementer who repeats a confirmation that changes nothing, each time under a new idempotency key, reached half of the memory in 617 requests, since each 670 KB reply is kept for a day. That stopped growing there, and other groups' writes still worked.
6. **A report doesn't show what became of the objections.** After a request, one stranger files 50, one at a time, and each blocks approval until it's overruled. The approved report counts zero in every status. And once an objection is sustained, Cha can call and request again with nothing changed. That report counts one as sustained, and its approval gets 200.
7. **A draft within the limits can have no full run.** Two features have 10,000 tests each, with names of 200 bytes that include 60 double quotes. The shortest JSON for a full run is 5.4 MB, and gets 413. Filing it in halves keeps just the second. Neither README.md nor NOTES.md gives the 5 MiB limit on a run's body. Real names are unlikely to reach it.
8. **Replacing the data folder under a running server can strand a write.** Move the folder aside, and put a copy in its place. The next objection got 201, and the one after it 503. After a restart the first is missing, since it's in the folder that was moved.
9. **A product's own id takes room only at registration.** Registering `k` with 20 libraries and `k` itself gets 409 `too_many_codebases`. Registering it with the 20, and then disclosing `k`, gets 200.
