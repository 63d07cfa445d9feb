# Notes

## Open questions
None.

## What must always hold
1. An explanation accounts for everything that I firmly saw. Its derivation shows, by my own rules, how it gets to each seen fact that it keeps and each ruled-out fact that it sets aside.
2. An explanation never leads to something that I firmly ruled out, or to a combination that I forbade.
3. An explanation assumes only what I allowed. Dropping any one assumption loses a seen fact, firm or doubtful, that it derives.
4. An explanation lists exactly the doubtful reports that it disagrees with, in the order in which I gave them.
5. Its cost is the exact sum of its assumptions' costs, with each paid for once, and the prices of those reports.
6. Explanations come from the cheapest total up. None is skipped, and none comes twice.
7. An observation that's suggested really does tell the leaders apart, and has no firm report.
8. I can stop a search on time, however many reports I doubt, since no step takes more than a few passes over my model and my reports.
9. No contender costs more than the margin above the first one, which is the cheapest explanation that the search hadn't given me.
10. If I get fewer contenders than the count, no other explanation that I haven't yet been given is within the margin.

## Other rules
- The first ten explanations must come within 10 seconds for the models below, and a conflict among a few steps, or a choice among a few states, must not cost work for each way of deriving them. README.md has to give every kind of model that's known to be slow, with true times.
  - **Conflicts** are covered at any distance from the symptoms, whether the steps are forbidden together or lead to something that was ruled out, and whether the way around is costly or there's none. They're held to that limit on work, and not to the 10 seconds. One that's unavoidable only by coincidence isn't covered.
  - **Votes,** and other combinations of up to six states, may have about 200 causes at varied costs, however few parts a state takes. Parts and causes may have effects of their own that are firmly or doubtfully ruled out, and parts may be shared between states or forbidden together. Votes whose causes each give several parts, share effects or have many conflicts aren't covered.
  - **Networks** may have up to about 400 links that are assumed at varied costs, and one symptom, which may need two or three routes that share no link or place. A few places, and effects that hang off the links, may be firmly or doubtfully ruled out. If the true route is among the first ten, the promise also holds after each of five true answers to suggestions, firm or doubtful. It doesn't cover other seen facts, links that are derived or also need a derived fact, or many doubtfully ruled-out effects that several links share.
  - **Models with every report in doubt** may have a few reports wrong. They're ones like 200 racks of 40 hosts with a report on each host, where a few dozen hosts in any racks may have reports that contradict each other, and 200 causes that each give 10 of about 300 effects, with a report on each effect and up to ten causes present. Many wrong reports, deep fault trees and long chains aren't covered.
  - No model is covered if it has many equal costs or many unrelated groups of symptoms, or if its explanations have a thousand assumptions or set-aside symptoms or more.
- Explanations that cost the same come in no promised order, but the same calls always give the same order.
- An explanation lists its assumptions in the order in which the model first allowed them. Allowing a fact a second time replaces just its cost.
- Where there are several derivations, an explanation gives one, which needn't be the shortest.
- A fact that was seen has to be derived like any other, or assumed if the model allows that. No report is a free premise.
- If what was firmly seen needs no assumptions, the empty explanation counts, at the price of the reports that it sets aside. Any other has to derive a doubtful seen fact that the empty one doesn't.
- Firm evidence that contradicts itself, or the rules with no premises, has no explanations. Nor does a firmly seen fact that the model never mentions. None of these is an error.
- All leaders count equally toward a suggestion, whatever they cost. In `suggest` a tie goes to an effect over an assumption, and in `suggest_among` to the fact that's listed first.
