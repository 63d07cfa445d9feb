# Notes

## Open questions
None.

## What must always hold
1. An explanation accounts for everything that I firmly saw. Its derivation shows, by my own rules, how it gets to each seen fact that it keeps and each ruled-out fact that it sets aside.
2. An explanation never leads to something that I firmly ruled out, or to a combination that I forbade.
3. An explanation assumes only what I allowed. Dropping any one assumption loses a seen fact, firm or doubtful, that it derives.
4. An explanation lists exactly the doubtful reports that it disagrees with, in the order in which I gave them.
5. Its cost is the exact sum of its assumptions' costs, with each paid for once, and the prices of those reports.
6. Explanations come from the cheapest total up. None is skipped, and none comes twice.
7. An observation that's suggested really does tell the leaders apart, and has no firm report.
8. I can stop a search on time, however many reports I doubt, since no step takes more than a few passes over my model and my reports.
9. No contender costs more than the margin above the first one, which is the cheapest explanation that the search hadn't given me.
10. If I get fewer contenders than the count, no other explanation that I haven't yet been given is within the margin.

## Other rules
- Rules have no variables. A rule that holds for every pump is added once for each pump.
- A cost, a price or a margin is never negative, but it may be 0.
- Any fact may be suggested, unless the caller lists those that can be checked.
- A conflict among a few steps must not cost work for each way of deriving those steps. That goes whether they're forbidden together or lead to something that was ruled out, whether the way around is costly or there's none, and however far they are from the symptoms. It needn't hold for a conflict that's unavoidable only by coincidence.
- Where the symptoms need some combination of a few states, as with a "two out of three" alarm, choosing the combination must not cost work for each way of deriving those states. With up to six states and about 200 causes at varied costs, the first ten explanations must come within 10 seconds. That holds however few parts a state takes, when its parts or their causes have effects of their own that are firmly or doubtfully ruled out, and when parts are shared between states or forbidden together.
- On a network with one symptom and up to about 400 links that are assumed at varied costs, the first ten explanations must come within 10 seconds, even with a few places ruled out, or with effects that hang off its links and are ruled out. Those reports may be firm or doubtful. The one symptom may need two or three routes that share no link or place. This doesn't cover effects that several links share, when many of those are doubtfully ruled out, or a network in which some links also need a derived fact.
- If the true route is one of such a network's first ten, and I answer each suggestion truthfully, with a firm or a doubtful report, each new search must keep that promise, for five answers at least.
- Doubting every report is ordinary use. The first ten explanations must come within 10 seconds for models like these, with a few of the reports wrong: 200 racks of 40 hosts with a report on each host, and 200 causes that each give 10 of about 300 effects, with a report on each effect and up to ten causes present. A few dozen of the hosts may have reports that contradict each other, in any racks.
- Many equal costs, many unrelated groups of symptoms, many wrong reports, deep fault trees whose every symptom is doubted, explanations with a thousand assumptions or set-aside symptoms or more, more than ten of the 200 causes present at once, a long chain with a doubtful report on every step, a network with seen facts other than those answers, routes whose links are derived, and votes with more than six states or whose causes share parts, effects or many conflicts may be slow. README.md has to give those limits and any others, with true times.
- Explanations that cost the same come in no promised order, but the same calls always give the same order.
- An explanation lists its assumptions in the order in which the model first allowed them.
- Where there are several derivations, an explanation gives one, which needn't be the shortest.
- Allowing a fact a second time replaces its cost.
- A negative cost, price or margin, or an empty forbidden combination, is the caller's mistake, and panics. A negative margin does so even with a count of 0.
- A fact that was seen has to be derived like any other, or assumed if the model allows that. No report is a free premise.
- If what was firmly seen needs no assumptions, the empty explanation counts, at the price of the reports that it sets aside. Any other has to derive a doubtful seen fact that the empty one doesn't.
- An explanation still comes when setting a report aside would have been cheaper than deriving it.
- Firm evidence that contradicts itself, or the rules with no premises, has no explanations. Nor does a firmly seen fact that the model never mentions. None of these is an error.
- Each doubtful report counts by itself, even if it repeats or contradicts another report, contradicts the rules or names a fact that the model never mentions. It never leaves me without explanations.
- Asking for contenders uses up just the explanations that it gives. The search then carries on in its usual order, ties included, from the first that was left out.
- Asking for contenders stops once it's known that nothing else is within the margin. It doesn't go on to find the explanation beyond, which may be far harder.
- All leaders count equally toward a suggestion, whatever they cost. In `suggest` a tie goes to an effect over an assumption, and in `suggest_among` to the fact that's listed first.
