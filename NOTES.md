# Notes

## Open questions
- **Do rules have variables?** The spec speaks of rules "over their own facts", so they don't. A fact is a value of the caller's own type, and a rule that holds for every pump is added once for each pump.
- **Can a cost be negative?** No. It would pay to assume things that explain nothing, which the spec forbids. A cost of 0 is allowed.
- **Which facts can be observed?** The spec doesn't have the user say. So any fact may be suggested, unless the caller lists those that can be checked.
- **Which models have to be fast?** The spec speaks of "a handful of symptoms", and gives no sizes. README.md lists five kinds that can take minutes, and a caller's only defense is `next_within`. Two of them can have just one or two symptoms: a conflict between steps on the way, and routes through a network. The alternatives are to branch on derived facts as well as on assumptions, to use a stronger lower bound, and to solve unrelated groups of symptoms apart. Each would be a redesign of part of the search.

## What must always hold
1. An explanation accounts for everything that I saw, and its derivation shows how, by my own rules.
2. An explanation never leads to something that I ruled out, or to a combination that I forbade.
3. An explanation assumes only what I allowed, and nothing that it could do without.
4. Its cost is the exact sum of its assumptions' costs, with each paid for once.
5. Explanations come from the cheapest up. None is skipped, and none comes twice.
6. An observation that's suggested really does tell the leaders apart.
7. I can stop a search on time, since no step takes more than a few passes over my model.

## Other rules
- Explanations that cost the same come in no promised order, but the same calls always give the same order.
- An explanation lists its assumptions in the order in which the model first allowed them.
- Where there are several derivations, an explanation gives one, which needn't be the shortest.
- Allowing a fact a second time replaces its cost.
- A negative cost or an empty forbidden combination is the caller's mistake, and panics.
- A fact that was seen has to be derived like any other, or assumed if the model allows that. It isn't a free premise.
- If what was seen needs no assumptions, the only explanation is the empty one, at a cost of 0.
- Evidence that contradicts itself, or the rules with no premises, has no explanations. Nor does a seen fact that the model never mentions. None of these is an error.
- All leaders count equally toward a suggestion, whatever they cost. In `suggest` a tie goes to an effect over an assumption, and in `suggest_among` to the fact that's listed first.
