# Notes

## Open questions
There are none.

## Rules that must always hold
**Advancing**

1. No draft advances unless each of its features has two independent implementations. A product counts for a feature only if it passes every one of that feature's tests by itself.
2. Products that share the code for a feature never count as two implementations of it, and no limit stops a chair or their implementer from linking them.
3. No draft advances over an objection that has no ruling.
4. Only a director advances a draft, on a report that a chair requested and whose evidence is still true. A draft that's ready can always be put to a director within a day.
5. No draft advances without a feature that it committed to keeping, or with a feature that lacks a committed test, unless a director waived exactly that.

**Reviews and features**

6. Only a chair ends a review, and a sustained objection always sends the draft back for one.
7. A feature never leaves without review, unless it, or something that it relies on, was marked at risk in advance. Nothing that stays relies on what was dropped.
8. A feature that was added or given a test in review escapes a product's earlier disclosures only on its implementer's word, or by a director's strike.

**Products**

9. Until the draft advances, nobody can stop an implementer from withdrawing their own results.
10. Only its implementer or a chair removes a product, and never while another product's disclosure names it. Its results never count again, even for a new product with its id.
11. A disclosure never leaves without a lasting record of who struck it.

**The record**

12. The record is true. Results, disclosures and verdicts are stored as they were sent, and a drop stays on record until its feature is restored. Nobody writes in another's name, and `disclosed_by` never names someone who didn't disclose that codebase for that product.
13. No objection, waiver or report is ever removed or reworded, only a director rules on one, and the ruling is final. An advanced draft never changes.

**The service**

14. No product grows too large for a report to hold, and neither reports nor one address's objections pile up quickly.
15. Once a password is replaced by another, neither it nor an earlier token works.

## Other rules
These are the finer rules that neither SPEC.md nor README.md gives.

**Features**
- A feature with no tests has no implementations.
- Features may rely on each other in a circle, and then fall together. In review, an editor restores a dropped feature by writing it again.
- A chair ends a review with no waiting period.

**Products and results**
- Products, results, disclosures, confirmations, removals and objections are taken at every stage until the draft advances, and don't change the stage.
- A run replaces the product's last one. A test that it leaves out hasn't passed.
- A result counts only for the features that its test was mapped to when it was filed. After a new test or feature is added, implementers file again. Otherwise results outlast a return to review, and count again for a feature that's restored.
- If an implementer loses their seat, their results count until they or a chair withdraw them or remove the product.
- A removal's refusals come in the order 404, 403, `advanced`, `has_disclosures` and `is_named`. The last lists the products that name it, even by a disclosure that's older than the product or is for a dropped feature.

**Disclosures**
- A product links two others even if it fails its tests or has no results.
- A disclosure adds to the earlier ones about the same codebase. It may name a dropped feature. Listing a new feature changes the entry, and so adds a name, even if the entry is already for all features.
- A confirmation names at least one feature, and may name a dropped one. One that isn't unconfirmed is ignored, and an unknown one refuses the whole request.

**Waivers**
- A waiver covers a feature's whole shortfall. A stale one can be granted if the shortfall comes to match it again. Until it has a ruling, a chair can't ask for another for that feature.
- A request for advancement gets `unwaived_shortfalls` only if nothing else refuses it.

**Objections and reports**
- An objection that comes after the request still blocks approval, but needs no new report. A sustained one has its ruling, and doesn't block the next request.
- A report can't be approved while anything in its evidence, even a product's version, differs from what's true now. So one that shows a removed product is stale, unless the same implementer registers the id again and files results that make the evidence just what it was.
- A pending report lapses on a drop, a return to review or a newer request. Declining it makes the draft a candidate again.
- A report says who dropped each feature and when. It doesn't say when a feature was marked, or what else was rewritten in review.

**Accounts**
- Accounts can't be renamed or deleted, since the record names them. Two names may look alike, as with a Cyrillic letter, and only the ids tell them apart.
- Any director may rule on any draft, and none can be removed.
- A new password may be one that the account has or had, and still ends its tokens. An unfit one gets its 400 before the old password is checked.
- `DIRECTOR_RESET` has to be exactly `yes`, and any other value is ignored. A reset that names no account adds no director, except on a server with no accounts. A server whose reset is refused still starts.
