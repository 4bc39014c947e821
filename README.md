# Standard Advancement Evidence

This is an HTTP service for a working group that has to show that its draft web standard can really be built. Editors map the draft's features to tests, and implementers file their products' results and disclose any code that they share. The service works out which features have two independent implementations. Once they all do, a chair asks for the draft to advance, and a director rules on every objection and on the evidence. Anyone may read the whole record.

## Try it
Build the server, and start it with a name and a password for its first director:

```sh
stet build
DIRECTOR_NAME=dana DIRECTOR_PASSWORD='a long password' tmp/main
```

Then run this in a second terminal, with curl 7.82 or later. It takes a new draft all the way, with Ann in each of the group's roles to keep it short. Two browsers pass the tests of `grid`, and `masonry`, which was marked as at risk, is dropped. The last line that it prints is `advanced`.

```sh
api() { curl -s -w '\n' -X "$2" "127.0.0.1:8080$3" ${1:+-H} ${1:+"Authorization: Bearer $1"} --json "${4-}"; }
field() { grep -o "\"$1\":\"[^\"]*" | head -1 | cut -d'"' -f4; }
dana=$(api '' POST /login '{"name":"dana","password":"a long password"}' | field token)
ann=$(api '' POST /join '{"name":"ann","password":"another password"}' | field token)

api $dana POST /drafts '{"id":"css","title":"Layout"}'
for role in chair editor implementer; do api $dana PUT /drafts/css/seats/$role/ann; done
api $ann PUT /drafts/css/features/grid '{"title":"Grid","tests":["a.html","b.html"]}'
api $ann PUT /drafts/css/features/masonry '{"title":"Masonry","tests":["m.html"],"at_risk":true}'
api $ann POST /drafts/css/call-for-implementations
for id in lynx otter; do
  api $ann POST /drafts/css/products '{"id":"'$id'","title":"A browser","shared_code":[]}'
  api $ann PUT /drafts/css/products/$id/results '{"version":"1","outcomes":{"a.html":"passed","b.html":"passed"}}'
done
api $ann DELETE /drafts/css/features/masonry
report=$(api $ann POST /drafts/css/reports '{"text":"Grid is ready."}' | field id)
api $dana POST /drafts/css/reports/$report/ruling '{"verdict":"approved","text":"Agreed."}'
curl -s 127.0.0.1:8080/drafts/css | field stage
```

## How a draft advances
A draft goes through four stages.

1. **review.** A director starts the draft and appoints a chair, who appoints the rest of the group. Editors map features to tests, say which rely on which, and mark some as at risk.
2. **candidate.** A chair calls for implementations. From then on a feature can only gain tests or be dropped, and a drop takes whatever relies on it too. Dropping a feature that wasn't marked sends the draft back for review, unless it only falls with one that was. Implementers file results and disclose shared code.
3. **requested.** Once the evidence is sufficient, the draft has no shortfall and each objection has a chair's answer, a chair requests advancement. That saves an evidence report.
4. **advanced.** A director rules on each objection, and then approves the report, provided that its evidence hasn't changed. The draft's record is then closed.

A report's `objections` counts those of each status at the request. Once it's approved or declined, its `objections_at_ruling` counts them at that ruling, for good.

### Independent implementations
A product implements a feature if its latest run passes all of that feature's tests. Products count as one implementation of a feature if, for that feature, one names the other as a `codebase`, both name the same one, or a chain of those links them. The service takes results and disclosures on trust, and matches codebases by their exact names, so the report lists every disclosure for the director to read.

A chair may disclose too, so each codebase's entry in `shared_code` has `disclosed_by`: the people whose disclosures made or changed it, oldest first, each once. A strike takes the names with the entry.

Only an implementer knows which code lies behind a changed feature. So when an editor adds or restores a feature in review, or gives one a test that it lacks, it becomes **unconfirmed** for each product that then has a disclosure which doesn't cover it. While it's in the product's `unconfirmed` list, every one of that product's disclosures counts as covering it. Its implementer takes it off the list by confirming that the disclosures are complete for it, and nothing else does. **Outside review, gaining a test makes nothing unconfirmed,** so if that test runs shared code, someone has to disclose it.

A director may strike a disclosure, which then links nothing. Each strike stays in the product's `struck` list for good, oldest first, with its `codebase`, `struck_by` and `struck_at`. Both lists are shown wherever `shared_code` is, and a change to either makes a pending report stale.

### Removing a product
Until the draft advances, a product's implementer or a chair may **remove** it, along with its results. That frees its id, and its place among the draft's products and its implementer's. **A removal leaves no record, except in reports that were already saved.** **A product that has a disclosure or a strike can't be removed,** since those have to stay on record, though its results can be withdrawn. Nor can one that another product names as a codebase, until a director has struck those disclosures. To replace it, as when its id is mistyped, withdraw its results and register a product that discloses it. **A replacement that discloses nothing still counts as independent.**

### Commitments and waivers
Lowering the bar takes a director's consent. Whenever a draft is out of review, it becomes **committed** to each test of each feature, and to keeping each feature whose `may_leave_without_review` is false. Commitments outlast later reviews, marks, drops and calls. **They go by a feature's id, so a new id starts with none.** A director who waives the drop of a feature that was only renamed should therefore read its `unmapped_tests` first, and a feature that was free to leave can be renamed and lose tests with no waiver.

`GET /drafts/:draft/commitments/:feature` shows a present or dropped feature's commitments as they now stand: whether it `must_stay`, its committed `tests`, even once its drop is waived, and the `unmapped_tests` among them, which no present feature has.

The evidence lists the `shortfalls`: each feature that lacks committed tests, with their names in `missing_tests`, and each that's `dropped` though the draft is committed to keeping it. A dropped feature owes its tests again if it's restored. A shortfall holds up a request for advancement until the change is undone or waived.

A chair asks for a **waiver** of one feature's shortfall, and a director grants or refuses it. A grant ends just the commitments that the waiver shows, and is only taken while the shortfall is exactly that. They can then be made afresh. The evidence lists the granted `waivers`, each with its `id`, `feature`, `dropped` and `test_count`.

## Routes
Anyone may read everything, make an account and log in. Every other write needs the header `Authorization: Bearer TOKEN`, with the `token` from the reply to `POST /join` or `POST /login`. Bodies are JSON objects with the fields that are listed here, where `?` marks an optional one.

| Route | Who | Body |
|-|-|-|
| `GET /healthz`, which answers `ok` while the server is ready | anyone | |
| `POST /join` | anyone | `name`, `password` (at least 8 characters) |
| `POST /login` | anyone | `name`, `password` |
| `POST /logout`, which ends the token that it's sent with | anyone who's signed in | |
| `POST /password` | anyone who's signed in | `old_password`, `new_password` |
| `GET /drafts` | anyone | |
| `POST /drafts` | director | `id`, `title` |

`POST /password` answers as a login does, and ends all of that account's earlier tokens. The account keeps its id and its seats.

The other routes are under `/drafts/:draft`. A seat's `:role` is `chair`, `editor` or `implementer`, and a director can't have one. A product's implementer needs their seat, except where the table says otherwise.

| Route | Who | Body |
|-|-|-|
| `GET` the draft, `/seats`, `/features`, `/products`, `/products/:id/results`, `/evidence`, `/objections`, `/reports`, `/reports/:id`, `/commitments/:feature`, `/waivers`, `/waivers/:id` | anyone | |
| `PUT`, `DELETE /seats/:role/:name` | chair, director | |
| `PUT /features/:id` | editor | `title`, `tests`, `relies_on?`, `at_risk?` |
| `DELETE /features/:id` | editor, chair | |
| `POST /call-for-implementations`, `/reopen` | chair | |
| `POST /products` | implementer | `id`, `title`, `shared_code` (a list of disclosures) |
| `DELETE /products/:id` | its implementer (even without a seat), chair | |
| `POST /products/:id/shared-code` | its implementer, chair | a disclosure: `codebase`, `features?` (all, if left out) |
| `POST /products/:id/confirm` | its implementer | `features` |
| `DELETE /products/:id/shared-code/:codebase` | director | |
| `PUT /products/:id/results` | its implementer | `version`, `outcomes` (`passed`, `failed` or `skipped`, by test) |
| `DELETE /products/:id/results` | its implementer (even without a seat), chair | |
| `POST /objections` | anyone but a director | `text` |
| `POST /objections/:id/answer` | chair | `text` |
| `POST /objections/:id/ruling` | director | `verdict` (`sustained` or `overruled`), `text` |
| `POST /waivers` | chair | `feature`, `text` |
| `POST /waivers/:id/ruling` | director | `verdict` (`granted` or `refused`), `text` |
| `POST /reports` | chair | `text` |
| `POST /reports/:id/ruling` | director | `verdict` (`approved` or `declined`), `text` |

Drafts, objections, waivers and reports come in pages: pass `limit` (1 to 200), and the last page's `next` as `from`. A page of waivers leaves out their `missing_tests`. Objections can be filtered by `status` (`unanswered`, `answered`, `sustained` or `overruled`). A refusal looks like `{"error":"stale_report","message":"…"}`. To retry a write to a draft without doing it twice, send each try with the same `Idempotency-Key` header. NOTES.md has the finer rules.

## Limits
- A draft has at most 500 features (2,000 with the dropped ones), 20,000 mappings of a test to a feature, 30 products (10 from one implementer), 1,000 seats, 10 reports in any 24 hours, and 50 objections from each person. Strikes and rulings on waivers have no limit, since each takes a director.
- A product names at most 20 codebases besides the draft's products, and its disclosures list at most 10,000 features in all, including dropped ones. Its unconfirmed features don't count toward that.
- A draft is committed to at most 40,000 mappings of a test to a feature. An edit in review commits to nothing, so only the next call can be refused for it. A dropped feature's tests count even once its drop is waived. To free them, an editor restores it without them, and a director waives them.
- An id or a codebase has up to 64 lower-case letters, digits or hyphens. A title, a version or a test's name has up to 200 bytes, and a `text` up to 10,000.
- A run's body has at most 5 MiB, and a larger one gets 413.
- One address may file 200 objections to a draft at once, and then about one every seven minutes. Past that it gets 429, and a restart resets the count. Once an address has no allowance left, a retry of an objection can get 429 though the objection was saved.
- Reports stay in memory for good, with their evidence, even once they have lapsed. The largest draft's take about 40 MB each, and more with many names in `disclosed_by`.

## Running a server
The server listens on `HOST` and `PORT` (127.0.0.1:8080), and keeps its data in the folder `DATA` (data). **Don't replace that folder under a running server,** since accepted writes can go missing. Starting it with a new `DIRECTOR_NAME` adds another director. Behind a proxy, set `STET_BEHIND_PROXY=https` (or `http`), or every caller shares one address's limits on sign-ups and objections.

### Resetting a director's password
If a director's password is lost, or a thief has changed it, start with `DIRECTOR_RESET=yes`. That gives the director named by `DIRECTOR_NAME` the `DIRECTOR_PASSWORD`, and ends their tokens. The log says that it did, or why nothing changed, as when the account isn't a director's or the password is unfit. **Then unset it,** or every start will put that password back. No other start changes a password.

### Data from an earlier build
**Take a backup before any upgrade,** since an earlier build can't open the data afterward. Older data opens as follows.
- If it's from before `unconfirmed` and `struck`, both lists start empty. Changes and strikes from before then aren't in either.
- If it's from before commitments, the first start commits each candidate or requested draft to its features as they stand. A draft in review has none until its next call, and one that had already advanced shows none.
- A disclosure that was saved before `disclosed_by` has no names, and a report that was ruled on before `objections_at_ruling` leaves that out.

## What's proved, and what's tested
It's proved that no draft advances without two independent implementations of each feature, a ruling on every objection and a director's approval. The proofs take people's results and disclosures on trust, and signing in and most of what replies show are only tested. `stet prove --thorough` checks the proofs, and `stet test --thorough --scripts` runs the tests.

### Proved for every route
These hold for every route, including any that's added later. They're in src/rules/, and all but those marked † are also checked on every write.

*Advancing*
- A draft only advances if it has a feature, and each feature has two products that each pass all of its tests and that no chain of disclosures links for it. While a feature is unconfirmed for a product, all of that product's disclosures count for it. †
- A draft advances just when a director approves its pending report. Every saved objection then has a ruling, and the report's evidence equals a fresh assessment. Nothing about the draft changes afterward.
- Requesting advancement takes a chair, a new report whose evidence says that it's sufficient, and an answer to every saved objection. A report that has lapsed is never ruled on, and a drop makes a pending one lapse.
- A draft starts in review, and only a chair ends a review or reopens one. Only a chair, an editor or a director changes a draft's stage. A sustained objection sends the draft back for review.

*Features*
- Only an editor writes a feature, and only an editor or a chair drops one.
- Outside review, no feature is added or loses a test, and neither its at-risk mark nor what it relies on can change.
- After a drop the draft is in review, unless the feature was at risk, or relied (however indirectly) on an at-risk one that was dropped with it. †
- No feature relies on one that's gone. A drop's record is true, including what the feature fell with, and stays as it is until the feature is restored.

*Products*
- A product stays with the implementer who registered it. Only they file its results, only they or a chair withdraw them, and only a director takes back a disclosure. Nobody else edits the product.
- Only its implementer or a chair removes a product, and never one that has a disclosure or a strike, or while another product's disclosure names it. Its results leave with it, and none are stored under its id until a new product's implementer files them.
- A feature that's added or gains a test in review becomes unconfirmed for each product with a disclosure that doesn't cover it. No other change makes a feature unconfirmed. Only the product's implementer takes one off the list, and only while they have a seat.
- A disclosure only leaves with a record of its strike, which has the codebase, the director's id and the time. That record is never changed or removed, and none is added without a strike.

*Commitments and waivers*
- A draft that leaves review is committed to each test of each feature, and to keeping each feature that neither is at risk nor relies on one that is. A test that's added outside review is committed too.
- A commitment only ends when a director grants a pending waiver for that test of that feature, or for that drop. †
- When a draft advances, it has each feature that it's committed to keeping, and none of its features lacks a committed test. †
- A draft with a shortfall is neither put to a director nor advanced.
- A waiver is never removed or reworded. Only a chair asks for one, only a director rules on it, and the ruling is final. It matches the feature's shortfall both when it's asked for and when it's granted, and a grant ends just those commitments.

*The record*
- An objection or a report is never removed or reworded. Only a chair answers, only a director rules, a director doesn't object, and an answer or a ruling is final.
- A report is saved with the draft's count of objections at the request, and gains the count at its ruling just when it's ruled on. Neither changes afterward.
- Only a chair or a director gives or takes away a seat.
- A draft, an objection, an answer, a request, a waiver, a ruling or a drop has the id of the account that made it.
- A codebase's entry gains an account's id in `disclosed_by` just when that account makes or changes the entry and isn't there already. The earlier ones stay, in order, for as long as the entry does.

### Proved of today's routes
These are proved of the routes that exist now, or of the functions that they call.
- A run is stored with just the outcomes that were sent, for the tests that each feature has then. No other route can make a run, since package.stet forbids it.
- Disclosures and verdicts are stored as they were sent. So are a feature's tests, its at-risk mark and what it relies on.
- A confirmation takes just the named features off that product's list, and changes no disclosure.
- A drop removes exactly the named feature and whatever relies on it.
- Removing a product takes it and its results, and changes nothing else. The removal itself never makes insufficient evidence sufficient, but registering the same code again under a new id can, if nobody discloses that.
- Refusing a waiver changes nothing else.
- A commitment's unmapped tests are just those that none of the features has. Fetching and showing them is only tested.
- The evidence says that it's sufficient exactly when the draft has the features and products that the first rule above asks for, and it lists no shortfall exactly when every commitment is met. It lists every feature, drop and product, with each product's version, disclosures, unconfirmed features and strikes.
- Until the draft advances, these are never refused, though they can still fail for lack of memory, time or disk:
  - A disclosure that one of the draft's products shares all features with another, by a chair or by its implementer with a seat, whatever limits the product has reached.
  - Withdrawing a product's results, by whoever registered it, with a seat or without. That removes no other product's results.
  - Removing a product that has no disclosure or strike and that no product names, by a chair or by whoever registered it.
  - A chair's request for advancement, if the draft is out of review, its evidence is sufficient, it has no shortfall, its count of unanswered objections is zero, and it has had no report for a day. The report has the evidence as it then stands.

### Checked on every write
Two limits are checked on every write, but aren't proved. A product's disclosures don't grow past 10,000 listed features, and a draft gains at most 10 reports in 24 hours.

### Where the proofs stop
- They don't say that a result, a disclosure or a confirmation is honest. Two products count as independent unless disclosures link them, even if one person registered both.
- They start at a request that has been parsed and end at the stored rows. They take the store and sign-in on trust, including who is a director.
- They're about each change that the service makes, so they don't vouch for data that was edited in some other way.

### Only tested
- An objection that was accepted is saved. The proofs above cover it from then on.
- Other valid requests are accepted. src/model.tests runs generated steps on the server and on a plain model, and compares what's refused, the stage, which features remain and are implemented, the commitments, shortfalls and granted waivers, each report's counts of objections, which products remain and have results, and each one's `disclosed_by`, unconfirmed features and strikes.
- Replies show what they should. That includes how the evidence groups products and counts partial passes, the order of `unconfirmed`, which shortfalls and waivers are listed and in what order, how objections are counted by status, and the name beside an account's id.
- A director can't be seated, a strike removes just what it names, a feature has one pending waiver at most, and a draft is committed to no more than is listed above. The other changes of stage are only tested too.
- The limits hold on how many features, tests, commitments, products, codebases, seats and objections there can be, and on the size of an id, a version, a `text` and a run's body. test/largest.stet runs a draft with the most features, tests, products and unconfirmed features, and the largest drops. test/largest_waiver.stet runs the largest commitment and waiver, and test/largest_removal.stet the largest removal.
- A refused removal says why, a removal frees a place, and a new product with a removed one's id has no unconfirmed features.
- Data from an earlier build opens, and its pending report can be approved. Each test/upgrade_*.stet runs one of the three upgrades above.
- A token that was logged out no longer works. Nor do a password that was replaced and the tokens from before then, and a reset only touches a director's account. src/routes/accounts.tests tries every password and token after generated changes, resets and power losses.
- The service answers rightly in races, and keeps what it accepted through crashes and disk failures.
