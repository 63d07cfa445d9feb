# Notes

## Open questions
- **Do rules have variables?** The spec speaks of rules "over their own facts", so they don't. A fact is a value of the caller's own type, and a rule that holds for every pump is added once for each pump.
- **Can a cost be negative?** No. It would pay to assume things that explain nothing, which the spec forbids. A cost of 0 is allowed.
- **Which facts can be observed?** The spec doesn't have the user say. So any fact may be suggested, unless the caller lists those that can be checked.

## What must always hold
1. An explanation accounts for everything that I saw, and its derivation shows how, by my own rules.
2. An explanation never leads to something that I ruled out, or to a combination that I forbade.
3. An explanation assumes only what I allowed, and nothing that it could do without.
4. Its cost is the exact sum of its assumptions' costs, with each paid for once.
5. Explanations come from the cheapest up. None is skipped, and none comes twice.
6. An observation that's suggested really does tell the leaders apart.
