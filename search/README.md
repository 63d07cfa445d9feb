# The search
This is a best-first search over branches, each of which stands for the explanations that agree with some decisions. The branch with the lowest bound on its cost is split, until one comes up that's complete. The files are listed in the order in which they take part.

| File | What it does |
|-|-|
| problem.stet | It cuts the model down to what bears on the evidence, and numbers its facts. |
| shape.stet | It guesses what each fact is for, and whether the problem is a network. |
| frontier.stet, decisions.stet | They keep the branches, and split the most promising one. |
| branch.stet | It finds whether a branch has ended, and if not, has it bounded. |
| bound.stet | It has the types that all the bounds share. |
| network.stet, dues.stet, steiner.stet | In a network, they bound a branch by its cheapest tree of routes. |
| pricing.stet, cut.stet, route.stet, ledger.stet | They bound any branch, by paying for one landmark after another. |
| planning.stet | It turns what the pricing paid for into a plan. |
| split.stet, states.stet | They choose what to split on, by trying a plan. |
| world.stet, sweep.stet | They keep track of what follows from some assumptions. |

shape.stet, split.stet and states.stet are guesswork. They can change the speed and the order of ties, but not which explanations there are or what they cost.

## Words
- A **candidate**, or **cause**, is a fact that may be assumed and could help to derive something that was seen. A **basic** one can hold in no other way.
- A **symptom** is a fact that was seen, firmly or doubtfully.
- A **step** in a derivation is a fact that's derived on the way to a symptom. A step of the search is one short piece of its work.
- A candidate or an explanation has a **cost**, and only a report has a **price**. A **penalty** is the prices of the reports that are set aside.
- A **toll** on a fact is a doubtful report that rules out something that the fact leads to. A rule's **dues** in a network are a cost and some tolls, added up.
- A **landmark** is some candidates and reports. Every explanation in the branch assumes one of those candidates, or sets aside one of those reports.
- A **plan** is the candidates that a bound made use of.
- A **state** is a step with so much behind it that it's best to decide whether it holds before deciding how.
- A **place** and a **link** are always a network's, as the package's README.md describes them.
- A branch's **latest** assumption is the one that was made last. Its **tip** is the last one that a rule has made use of.
