# Notes

## Open questions
None.

## What must always hold
1. An explanation accounts for everything that I saw, and its derivation shows how, by my own rules.
2. An explanation never leads to something that I ruled out, or to a combination that I forbade.
3. An explanation assumes only what I allowed, and nothing that it could do without.
4. Its cost is the exact sum of its assumptions' costs, with each paid for once.
5. Explanations come from the cheapest up. None is skipped, and none comes twice.
6. An observation that's suggested really does tell the leaders apart.
7. I can stop a search on time, since no step takes more than a few passes over my model.

## Other rules
- Rules have no variables. A rule that holds for every pump is added once for each pump.
- A cost is never negative, but it may be 0.
- Any fact may be suggested, unless the caller lists those that can be checked.
- A conflict among a few steps must not cost work for each way of deriving those steps. That goes whether they're forbidden together or lead to something that was ruled out, whether the way around is costly or there's none, and however far they are from the symptoms.
- On a network with one symptom and up to about 400 links of varied cost, the first ten explanations must come within 10 seconds, even with a few places ruled out.
- Many equal costs, many unrelated groups of symptoms, and explanations with a thousand assumptions or more may be slow. README.md has to give those limits and any others, with true times.
- Explanations that cost the same come in no promised order, but the same calls always give the same order.
- An explanation lists its assumptions in the order in which the model first allowed them.
- Where there are several derivations, an explanation gives one, which needn't be the shortest.
- Allowing a fact a second time replaces its cost.
- A negative cost or an empty forbidden combination is the caller's mistake, and panics.
- A fact that was seen has to be derived like any other, or assumed if the model allows that. It isn't a free premise.
- If what was seen needs no assumptions, the only explanation is the empty one, at a cost of 0.
- Evidence that contradicts itself, or the rules with no premises, has no explanations. Nor does a seen fact that the model never mentions. None of these is an error.
- All leaders count equally toward a suggestion, whatever they cost. In `suggest` a tie goes to an effect over an assumption, and in `suggest_among` to the fact that's listed first.
