# Notes

## Open questions
- **Should `DIRECTOR_RESET=yes` add a director if no account has the `DIRECTOR_NAME`?** Any other start does, but the ticket says that a reset changes nothing unless the account is a director's, and one who's added by a typo could never be removed. So it adds nobody, and the log says why. A server with no accounts at all still gets its first director.

## Rules that must always hold
1. No draft advances unless each of its features has two independent implementations.
2. Products that share the code for a feature never count as two implementations of it, and no limit stops a chair or their implementer from linking them.
3. A product counts for a feature only if it passes every one of that feature's tests by itself.
4. No draft advances over an objection that has no ruling, and nobody can make an objection disappear.
5. A feature never leaves without review, unless it, or something that it relies on, was marked at risk in advance. Nothing that stays relies on what was dropped.
6. Only a director advances a draft, on a report that a chair requested and whose evidence is still true. A draft that's ready can always be put to a director within a day.
7. Reports, rulings and advanced drafts are never rewritten.
8. Only a chair ends a review, and a sustained objection always sends the draft back for one.
9. The record is true. Results, disclosures and verdicts are stored as they were sent, nobody writes in another's name, and a drop stays on record until its feature is restored.
10. No product grows too large for a report to hold, and neither reports nor one address's objections pile up quickly.
11. A feature that was added or given a test in review escapes a product's earlier disclosures only on its implementer's word, or by a director's strike.
12. Until the draft advances, nobody can stop an implementer from withdrawing their own results.
13. A disclosure never leaves without a lasting record of who struck it.
14. No draft advances without a feature that it committed to keeping, or with a feature that lacks a committed test, unless a director waived exactly that.
15. A waiver is never removed or reworded, only a director rules on it, and the ruling is final.
16. Only its implementer or a chair removes a product.
17. A removed product's results never count again, even for a new product with its id.
18. A product never leaves while another product's disclosure names it.
19. Once a password is replaced by another, neither it nor an earlier token works.
20. `disclosed_by` never names someone who didn't disclose that codebase for that product.

## Other rules
- A feature with no tests has no implementations, and a draft with no features can't advance.
- Sharing code is transitive. If A shares a feature's code with B, and B with C, all three are one implementation of it, even if B fails its tests. One person's two products may be two implementations.
- A run replaces the product's last one. A test that it leaves out hasn't passed.
- A result counts only for the features that its test was mapped to when it was filed. After a new test or feature is added, implementers file again. Otherwise results outlast a return to review, and count again for a feature that's restored.
- Products, results, disclosures, confirmations and objections are taken at every stage until the draft advances.
- A product can't be handed over. If its implementer loses their seat, its results count until they or a chair withdraw them or remove it. Registering, filing, disclosing and confirming take a seat.
- A product can be removed at every stage until the draft advances. That frees its id and its place, among the draft's and its implementer's, and doesn't change the stage.
- A product with a disclosure or a strike is never removed, since its record matters more than its place. That gets 409 `has_disclosures`, after any 404, 403 or `advanced`.
- Removing a product that another names gets 409 `is_named`, after `has_disclosures`, even if the disclosure is older than the product or is for a dropped feature. The message lists the products that name it.
- A report that shows a removed product is stale, unless the same implementer registers the id again and files results that make the evidence just what it was.
- A disclosure adds to the earlier ones about the same codebase. It may name a dropped feature. Listing a new feature changes the entry, and so adds a name, even if the entry is already for all features.
- A confirmation names at least one feature, and may name a dropped one. One that isn't unconfirmed is ignored, and an unknown one refuses the whole request. Confirming takes back no disclosure.
- Features may rely on each other in a circle, and then fall together. In review, an editor restores a dropped feature by writing it again.
- An unmarked feature that falls along with an at-risk one doesn't send the draft back. Dropping it by itself does.
- A chair ends a review by calling for implementations, with no waiting period and no director. A report lists each dropped feature, with who dropped it and when, and each granted waiver. It doesn't say when a feature was marked, or what else was rewritten in review.
- A draft with a shortfall isn't ready. Its request gets `unwaived_shortfalls` only if nothing else refuses it.
- A waiver covers a feature's whole shortfall, and can't be withdrawn. A stale one can be granted if the shortfall comes to match it again. Until it has a ruling, a chair can't ask for another for that feature.
- Strikes and rulings on waivers have no limit, since each takes a director.
- Anyone may make an account, and anyone with one but a director may object. Each objection needs a chair's answer before advancement is requested, and a director's ruling before it's approved. A sustained one has its ruling, and doesn't block the next request.
- An objection can't be withdrawn. One that comes after the request still blocks approval, but needs no new report.
- A report can't be approved while anything in its evidence, even a product's version, differs from what's true now. It lapses on a drop, a return to review or a newer request. Declining it makes the draft a candidate again. Every report keeps its evidence for good, even once it has lapsed.
- A director rules on every draft, and can't sit in a group or be removed. Accounts can't be renamed or deleted, since the record names them. Two names may look alike, as with a Cyrillic letter, and only the ids tell them apart.
- A new password may be one that the account has or had, and still ends its tokens. An unfit one gets its 400 before the old password is checked.
- `DIRECTOR_RESET` has to be exactly `yes`, and any other value is ignored. A server whose reset is refused still starts.
- A draft has at most 500 features (2,000 with the dropped ones), 20,000 mappings of a test to a feature, 30 products (10 from one implementer), 1,000 seats, 10 reports in any 24 hours, and 50 objections from each person. A product names at most 20 codebases besides the draft's products, and its disclosures list at most 10,000 features in all, including dropped ones. Its unconfirmed features don't count toward that.
- A draft is committed to at most 40,000 mappings of a test to a feature. An edit in review commits to nothing, so only the next call can be refused for it. A dropped feature's tests count even once its drop is waived. To free them, an editor restores it without them, and a director waives them.
- One address may file 200 objections to a draft at once, and then about one every seven minutes. Past that it gets 429. A restart resets the count.
- An id or a codebase has up to 64 lower-case letters, digits or hyphens. A title, a version or a test's name has up to 200 bytes, and a `text` up to 10,000.
