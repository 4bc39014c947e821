# Notes

## Open questions
- **Who rules on an objection?** The spec has chairs "answer" objections, and wants each to have "a ruling". Here those are two steps: a chair answers before advancement is requested, and a director sustains or overrules before it's approved.
- **Does an unmarked feature that falls along with an at-risk one send the draft back?** Here it doesn't, since the spec lets at-risk features go "along with whatever relies on them". Reliance is fixed in review, as the marks are, and the list of features shows who could fall this way. Dropping such a feature by itself does send the draft back.
- **What does a sustained objection do?** Here it sends the draft back for review. It then has its ruling, and doesn't block the next request.
- **Is sharing code transitive?** Here it is. If A shares a feature's code with B, and B with C, all three are one implementation of it, even if B fails its tests.
- **Who may object?** Here anyone with an account but a director, and anyone may make an account. So someone with many accounts can delay a draft.

## Rules that must always hold
1. No draft advances unless each of its features has two independent implementations.
2. Products that share the code for a feature never count as two implementations of it.
3. A product counts for a feature only if it passes every one of that feature's tests by itself.
4. No draft advances over an objection that has no ruling, and nobody can make an objection disappear.
5. A feature never leaves without review, unless it, or something that it relies on, was marked at risk in advance. Nothing that stays relies on what was dropped.
6. Only a director advances a draft, on a report that a chair requested and whose evidence is still true.
7. Reports, rulings and advanced drafts are never rewritten.
