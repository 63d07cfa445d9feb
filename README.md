# abduce
Works backward from observations, through if-then rules, to the cheapest sets of assumptions that would account for them. An assumption is paid for once however much it explains, so one cause of several symptoms tends to beat a separate cause for each. It also suggests what to check next.

Add it to your project with `stet add PATH/TO/THIS/FOLDER local/abduce`.

```stet
import local/abduce

fn main() {
  var model = abduce.Model<Text>.new()
  model.may_assume("rain", 5)
  model.may_assume("sprinkler", 3)
  model.may_assume("street cleaning", 4)
  model.add_rule(["rain"], "wet grass")
  model.add_rule(["rain"], "wet road")
  model.add_rule(["rain"], "wet roof")
  model.add_rule(["sprinkler"], "wet grass")
  model.add_rule(["street cleaning"], "wet road")
  model.forbid(["rain", "sprinkler"])

  var search = abduce.explain(model, seen: ["wet grass", "wet road"], ruled_out: [])
  leaders = search.next_few(3)
  for found in leaders {
    Console.print("{found.cost}: {found.assumptions.join(" and ")}")
    for step in found.derivation {
      Console.print("  {step.premises.join(" and ")} -> {step.conclusion}")
    }
  }

  if abduce.suggest(leaders) is some(check) { Console.print("Check for: {check.fact}") }
}
```
```text
5: rain
  rain -> wet grass
  rain -> wet road
7: sprinkler and street cleaning
  sprinkler -> wet grass
  street cleaning -> wet road
Check for: wet roof
```

Add the answer to `seen` or `ruled_out`, and call `explain` again. demo/main.stet does that in a loop, to find out why a car won't start.

A fact can be of any type that can be a Map's key, such as Text or a variant of your own. Rules have no variables and no negation, and may form circles.

| Call | What it does |
|-|-|
| `model.add_rule(premises, conclusion)` | If all the premises hold, so does the conclusion. With no premises, it states something that you already know. |
| `model.may_assume(fact, cost)` | Lets a fact be assumed. The cost is an Int that's 0 or more. Check one from outside with `abduce.Cost.of(n)`. |
| `model.forbid(facts)` | These can't all hold at once, whether assumed or derived. |
| `explain(model, seen, ruled_out)` | Starts a search, which borrows the model. `ruled_out` can be left out. |
| `search.next()`, `search.next_few(count)` | Return the next explanations, from the cheapest up. A `for` loop works too. |
| `search.next_within(max_steps)` | Returns `:found(explanation)`, `:finished` or `:paused`. A paused search can be resumed. |
| `suggest(leaders)` | Returns the `fact` that splits them most evenly, with the positions of those that stand `if_seen` and `if_ruled_out`. |
| `suggest_among(leaders, observable)` | The same, from just the facts that you can check. |

An explanation has its `assumptions`, their total `cost` (an i128, so it can't overflow), its `derivation`, and its `predictions`, which are all the facts that follow from it.

## Speed
The problem is NP-hard, so some models take exponential time and memory. If you can't vouch for a model, call `next_within` in a loop, and stop at your own deadline.

You can overrun that deadline by one call, and each of its steps makes at most a few passes over the model. So the longest `next_within(1)` takes about as long as `explain` itself, or 2 ms for a rule with 8,000 premises. An explanation takes several steps for each of its assumptions.

These are the times for the first ten explanations, on one core. The first four are in test/large_models.stet.

| Model | Time |
|-|-:|
| 2,000 causes, 100,000 rules and 20 symptoms | 0.01 s |
| A 64-bit adder with 8 stuck gates | 0.3 s |
| A chain of 100,000 rules, with a cause at each link | 1 s |
| A random fault tree with 5 layers, 15,000 rules and 5 symptoms | 0.2 s |
| Two lights from states that are forbidden together, with 100 causes behind them | 0.003 s |
| Routes across a 14 by 14 grid, which has 364 links | 0.06 s |
| Routes along a ladder of 400 links | 0.8 s |
| Routes across a 30 by 30 grid, which has 1,740 links | 0.6 s |

A conflict between steps on the way is settled by trying with and without one of those steps, and not once for each way of deriving them.

A model is searched as a network if there's one symptom to get to, and most of what may be assumed is links. A link is a fact that's only ever assumed, and that leads from one place to another, by a rule such as `add_rule([place, link], next_place)` and perhaps one for the way back.

These kinds of model are known to be slow, and some of them are small:
- **Many causes that cost the same.** The table's fault tree took 80 s when every cause cost 1. With 25 symptoms and 500 causes that each cost 1, there was no explanation after 90 s.
- **Many unrelated groups of symptoms,** if each has a conflict or causes that overlap. Their times multiply: 12 groups of three symptoms took 4 s, and 14 groups took 18 s. Where groups share no causes or conflicts, explain each by itself.
- **Explanations with a thousand assumptions or more.** Ten for a 256-bit adder with one stuck gate took 45 s, and one with 8,000 assumptions took 6 s.
- **A conflict that's only unavoidable by coincidence.** If the steps in it aren't on the way to a symptom, but a separate set of rules derives them whenever the symptom holds, the search tries each way to avoid them. With a second copy of a fault tree of four layers and 100 causes, that took over 90 s. Where two steps always hold together, make them one fact.
- **Routes to two or more symptoms.** With two, an 8 by 8 grid took 22 s, and a 10 by 10 grid over 90 s.
- **Routes whose links are derived from other causes.** A 10 by 10 grid took 80 s. Let the links themselves be assumed.

## What's proved, checked and tested
**Checked on every call.** Each explanation is checked against your model before you get it, and one that failed would cause a panic. It's proved that the check can't be skipped, and that whatever passes it:
- derives everything that was seen, nothing that was ruled out and no forbidden combination
- assumes only what may be assumed, and has no assumption that it could do without
- costs exactly the sum of its assumptions, and no less than the explanation before it
- has a derivation that reaches every observation by your rules, with each step resting on assumptions and earlier steps
- predicts exactly what follows from its assumptions

`may_assume` and `forbid` check their arguments too, and panic on a negative cost or an empty combination.

**Proved.**
- No explanation is skipped. When you get one, you've had every cheaper one, so the first is the cheapest.
- No explanation comes twice, even with its assumptions in another order.
- If a search says that there are no more, you've had them all.
- A suggestion tells the leaders apart, and no other fact on offer splits them more evenly. There's one whenever such a fact would split them at all.
- For leaders from one search, it's never something that you've already seen or ruled out. The leaders that are still explanations after each outcome are exactly those that it lists.

The first three cover the whole search, from your model to its answers, and any mix of `next`, `next_few` and `next_within`. `cheapest_few` in proved.stet states them in a few lines, for one call of `next_few`.

The proofs are about calls that return, so they don't rule out a search that panics, runs forever or always pauses. Some are checked for any type of fact, and the rest just for types that this project uses, such as Int or Text.

**Only tested.**
- That a search gets to each explanation, and to its end, without a panic. It's compared with brute force on 6,000 tangled models of up to nine assumable facts, half of them drawn to rule out or forbid symptoms, and on 2,000 small networks.
- The same for the leading explanations of larger models. A second solver, which shares no code with the package, works those out for the table's first and fourth models, and for 120 tangled ones with 40 or more assumable facts. A third does for 48 networks of about 400 links.
- That a step is short. On five models that need thousands of passes for one explanation, test/step_times.stet allows no step more than about ten times as long as `explain` took.
- That a conflict takes little more work for involving what was seen, on 100 fault trees.
- That a conflict between steps takes little more work than ruling out each side of it in turn, on another 100.
- That the first ten routes through each of those 48 networks come within 10 seconds.
- That a derivation has no needless step, the order in which assumptions are listed, and how ties are broken.
