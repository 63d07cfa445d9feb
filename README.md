# abduce
Works backward from observations, through if-then rules, to the cheapest sets of assumptions that would account for them. An assumption is paid for once however much it explains, so one cause of several symptoms tends to beat a separate cause for each. It also suggests what to check next.

Add it to your project with `stet add PATH/TO/THIS/FOLDER local/abduce`.

```stet
import local/abduce

fn main() {
  var model = abduce.Model<Text>.new()
  model.may_assume("rain", 5)
  model.may_assume("sprinkler", 3)
  model.may_assume("street cleaning", 4)
  model.add_rule(["rain"], "wet grass")
  model.add_rule(["rain"], "wet road")
  model.add_rule(["rain"], "wet roof")
  model.add_rule(["sprinkler"], "wet grass")
  model.add_rule(["street cleaning"], "wet road")
  model.forbid(["rain", "sprinkler"])

  var search = abduce.explain(model, seen: ["wet grass", "wet road"], ruled_out: [])
  leaders = search.next_few(3)
  for found in leaders {
    Console.print("{found.cost}: {found.assumptions.join(" and ")}")
    for step in found.derivation {
      Console.print("  {step.premises.join(" and ")} -> {step.conclusion}")
    }
  }

  if abduce.suggest(leaders) is some(check) { Console.print("Check for: {check.fact}") }
}
```
```text
5: rain
  rain -> wet grass
  rain -> wet road
7: sprinkler and street cleaning
  sprinkler -> wet grass
  street cleaning -> wet road
Check for: wet roof
```

Add the answer to `seen` or `ruled_out`, and call `explain` again. demo/main.stet does that in a loop, to find out why a car won't start.

## Doubtful reports
`seen` and `ruled_out` are firm, and no explanation goes against them. A report that may be stale or wrong goes in `doubtful`, with a price for disbelieving it.

```stet
import local/abduce

fn main() {
  var model = abduce.Model<Text>.new()
  model.may_assume("rain", 5)
  model.may_assume("sprinkler", 3)
  model.may_assume("street cleaning", 4)
  for effect in ["wet grass", "wet road", "wet roof"] { model.add_rule(["rain"], effect) }
  model.add_rule(["sprinkler"], "wet grass")
  model.add_rule(["street cleaning"], "wet road")
  model.forbid(["rain", "sprinkler"])

  doubtful: List<abduce.Report<Text>> = [
    abduce.Report { fact: "wet road", side: :seen, price: 6 },
    abduce.Report { fact: "wet roof", side: :ruled_out, price: 3 },
  ]

  for found in abduce.explain(model, seen: ["wet grass"], doubtful: doubtful) {
    Console.print("{found.cost}: {found.assumptions.join(" and ")}")
    for report in found.set_aside {
      Console.print("  sets aside {report.fact} ({report.side.name}) for {report.price}")
    }
  }
}
```
```text
7: sprinkler and street cleaning
8: rain
  sets aside wet roof (ruled_out) for 3
9: sprinkler
  sets aside wet road (seen) for 6
```

Choose a price on the same scale as your costs: it's what you'd charge for assuming "this report is wrong". So if a stale reading is rarer than a crash at 10 but commoner than a dead switch at 30, price it between them. It may be 0, and a negative one panics.

An explanation sets aside a seen fact that doesn't follow from it, and a ruled-out fact that does. Each report counts by itself, even if it repeats or contradicts another, contradicts the rules or names a fact that the model never mentions. An assumption has to be needed for some seen fact, firm or doubtful, but it may cost more than setting that report aside would. If you check a doubtful fact again, add the answer as a firm report.

**When to stop checking.** A doubtful answer removes no explanation, so `next_few` may never run out of rivals. After each answer, call `explain` again, take `search.contenders(margin: 60, count: 8)` as the leaders, and stop when they give no suggestion. The margin is how far behind a rival has to be before you ignore it, and if you got the full count, there may be more within it.

## The calls
A fact can be of any type that can be a Map's key, such as Text or a variant of your own. Rules have no variables and no negation, and may form circles. A rule that holds for every pump is added once for each pump.

| Call | What it does |
|-|-|
| `model.add_rule(premises, conclusion)` | If all the premises hold, so does the conclusion. With no premises, it states something that you already know. |
| `model.may_assume(fact, cost)` | Lets a fact be assumed. The cost is an Int that's 0 or more. Check one from outside with `abduce.Cost.of(n)`. |
| `model.forbid(facts)` | These can't all hold at once, whether assumed or derived. |
| `explain(model, seen, ruled_out, doubtful)` | Starts a search, which borrows the model. `ruled_out` and `doubtful` can be left out. |
| `search.next()`, `search.next_few(count)` | Return the next explanations, from the cheapest up. A `for` loop works too. |
| `search.contenders(margin, count)` | Like `next_few`, but returns only those that cost at most `margin` more than the first of them. The rest are left for later calls, in their usual order, ties included. The margin is an Int that's 0 or more. |
| `search.next_within(max_steps)` | Returns `:found(explanation)`, `:finished` or `:paused`. A paused search can be resumed. |
| `suggest(leaders)` | Returns the `fact`, of any kind, that splits them most evenly, with the positions of those that stand `if_seen` and `if_ruled_out`. |
| `suggest_among(leaders, observable)` | The same, from just the facts that you can check. |

An explanation has its `assumptions`, the reports that it has `set_aside`, the total `cost` of both (an i128, so it can't overflow), its `derivation`, and its `predictions`, which are all the facts that follow from it. The derivation reaches each seen fact that it keeps, and each ruled-out fact that it sets aside.

## Speed
The problem is NP-hard, so some models take exponential time and memory. If you can't vouch for a model, call `next_within` in a loop, and stop at your own deadline.

You can overrun that deadline by one call, and each of its steps makes at most a few passes over the model and the reports. So the longest `next_within(1)` takes about as long as `explain` itself, or 2 ms for a rule with 8,000 premises. An explanation takes several steps for each of its assumptions.

`contenders` has no step limit. It takes the steps that `next_few` would for the same count, but stops once nothing else can be within the margin.

These are the times for the first ten explanations, on one core. The first four are in test/large_models.stet.

| Model | Time |
|-|-:|
| 2,000 causes, 100,000 rules and 20 symptoms | 0.01 s |
| A 64-bit adder with 8 stuck gates | 0.3 s |
| A chain of 100,000 rules, with a cause at each link | 1 s |
| A random fault tree with 5 layers, 15,000 rules and 5 symptoms | 0.2 s |
| Two lights from states that are forbidden together, with 100 causes behind them | 0.003 s |
| A "two out of three" alarm, with 210 causes behind its states | 0.02 s |
| A "three out of four" alarm with 208 causes, and a light on each part that's doubtfully ruled out | 0.002 s |
| A "three out of six" alarm with 204 causes, and every part in two states | 0.002 s |
| Routes across a 14 by 14 grid, which has 364 links | 0.06 s |
| The same, after five suggestions have been answered | 0.05 s |
| An alarm that needs routes along three separate ladders, with 400 links in all | 0.2 s |
| Routes along a ladder of 400 links | 0.8 s |
| Routes across a 30 by 30 grid, which has 1,740 links | 0.6 s |

These have only doubtful reports.

| Model | Time |
|-|-:|
| 200 racks of 40 hosts, with a report on each host, one rack dead and one report stale | 0.02 s |
| The same, with 100 racks dead and a stale report in each | 0.7 s |
| The same, with all 200 dead | 2.5 s |
| The same racks, with two polls that disagree on 24 hosts | 0.03 s |
| 200 causes, with a report on each of 307 effects, and 16 of those wrong | 0.01 s |
| 2,000 causes, with a report on each of 5,000 effects, and 1 in 100 wrong | 0.8 s |
| Routes across a 14 by 14 grid, with three reports | 0.03 s |
| The same, with every place doubtfully ruled out too | 0.06 s |
| The same grid, with its end firmly seen, and an alarm on each link that's doubtfully ruled out | 0.06 s |

A conflict between steps on the way is settled by trying with and without one of those steps, and not once for each way of deriving them. So is the choice of which states hold, where the symptoms need some combination of a few. Such a vote is quick with up to six states and about 200 causes, however few parts a state takes. Its parts and causes may have effects of their own that are ruled out, and its parts may be shared between states or forbidden together.

A model is searched as a network if there are one to ten symptoms to get to, firm or doubtful, and most of what may be assumed is links. A link is a fact that's only ever assumed, and that leads from one place to another, by a rule such as `add_rule([place, link], next_place)` and perhaps one for the way back. It may have other effects too, such as an alarm. A symptom may need several separate routes, and then the end of each counts toward the ten.

These kinds of model are known to be slow, and some of them are small:
- **Many causes that cost the same.** The table's fault tree took 25 s when every cause cost 1. With 25 symptoms and 500 causes that each cost 1, there was no explanation after 90 s.
- **Many unrelated groups of symptoms,** if each has a conflict or causes that overlap. Their times multiply: 12 groups of three symptoms took 2 s, and 14 groups took 10 s. Where groups share no causes or conflicts, explain each by itself.
- **Explanations with a thousand assumptions or more.** Ten for a 256-bit adder with one stuck gate took 45 s, and one with 8,000 assumptions took 6 s.
- **A conflict that's only unavoidable by coincidence.** If the steps in it aren't on the way to a symptom, but a separate set of rules derives them whenever the symptom holds, the search tries each way to avoid them. With a second copy of a fault tree of four layers and 100 causes, that took over 90 s. Where two steps always hold together, make them one fact.
- **Votes whose causes each give several parts.** With "four out of six", about 200 causes and a doubtful report on each part's light, a second part for each cause took over 90 s where a state had four parts. With 8 or 16 parts it took 1 to 5 s.
- **Votes whose causes share dear effects, or have many conflicts.** The same vote with 16 parts to a state took up to 18 s when each five causes shared an effect that was doubtfully ruled out at about a cause's cost, and 0.03 s at a price of 25. With 1,000 pairs of causes forbidden, most drawn votes were quick, but one took 11 s.
- **Votes among many states.** With four parts to a state, "six out of twelve" took 0.1 s, and "eight out of sixteen" took 13 s.
- **Routes to more than ten symptoms.** With ten, at random places in six networks of 400 links, the slowest took about 1 s. The 14 by 14 grid with twelve took over 90 s. A doubtful symptom counts, however low its price. A network of thousands of places allows fewer: eight at 10,000 places, and five at 100,000.
- **Many effects that several links share, if they're doubtfully ruled out.** With an alarm for each four neighboring links, the 14 by 14 grid took 0.7 s, or 10 s with four more places seen, and a long main with 400 links took 58 s. With each alarm's links far apart, the grid took 17 s. An effect of just one link is quick, and so is a firm report.
- **Routes whose links are derived from other causes.** A 10 by 10 grid took 70 s. The 14 by 14 grid took over 90 s with two symptoms, when one link in five also needed a derived fact. Let the links themselves be assumed.
- **More than ten causes present at once, where causes overlap.** With a true, doubtful report on every effect, the 200 causes took 0.1 s with 30 present, 40 s with 40, and over 90 s with 50. With 35 present, and firm reports on just the effects that were seen, it took 23 s.
- **Many wrong reports, where causes overlap.** The 200 causes took 0.1 s with one report in five wrong, 2.6 s with one in four, and over 90 s with one in three. That's with prices of 40 and costs of 10 to 99, and higher prices are slower: at 1,000, one in seven took 0.4 s and one in five over 90 s.
- **Doubtful reports on every symptom of a deep fault tree.** With four layers and 100 symptoms that took up to 3 s, and with five layers and 1,000 symptoms over 90 s. Make the reports that you trust firm.
- **A long chain with a doubtful report on every step.** With 20,000 steps, a cause at each and every report true, that took 17 s.
- **Explanations that set aside a thousand seen facts or more.** The racks took 5 s with about 3,200 hosts seen down at random, at a price below any cause's.

## What's proved, checked and tested
**Checked on every call.** Each explanation is checked against your model before you get it, and one that failed would cause a panic. It's proved that the check can't be skipped, and that whatever passes it:
- derives everything that was firmly seen, nothing that was firmly ruled out and no forbidden combination
- assumes only what may be assumed, and would lose a seen fact, firm or doubtful, without any one assumption
- lists exactly the doubtful reports that it disagrees with, in your order
- costs exactly the sum of its assumptions' costs and those reports' prices, and no less than the explanation before it
- has a derivation that reaches every reported fact that follows from it, by your rules, with each step resting on assumptions and earlier steps
- predicts exactly what follows from its assumptions

`may_assume` and `forbid` check their arguments too, and panic on a negative cost or an empty combination. So does making a `Report` with a negative price, or asking for contenders with a negative margin, even with a count of 0.

**Proved.**
- No explanation is skipped. When you get one, you've had every cheaper one, so the first is the cheapest.
- No explanation comes twice, even with its assumptions in another order.
- If a search says that there are no more, you've had them all.
- No contender costs more than the margin above the first one, and you never get more than you asked for.
- If you get fewer contenders than you asked for, no explanation within the margin is left. If you asked for some and got none, no explanation is left at all.
- Doubtful reports take no explanation away. Each one for your firm reports alone is still one with them.
- A suggestion tells the leaders apart, and no other fact that could have been suggested splits them more evenly. You get one whenever any such fact splits them.
- If the leaders come from one search, a suggestion is never something that you've firmly seen or ruled out. Once you add the answer as a firm report, the leaders that are still explanations are exactly those in `if_seen`, or in `if_ruled_out`.

All of this holds with doubtful reports too. The first five rules cover the whole search, from your model to its answers, and any mix of `next`, `next_few`, `next_within` and `contenders`. In proved.stet, `cheapest_few` and `closest_few` state them in a few lines, for one call of `next_few` or `contenders`.

The proofs are about calls that return, so they don't rule out a search that panics, runs forever or always pauses.

Everything here is proved for facts that are Ints. For Text, the check and the first three rules are proved too, but not the rules about contenders, doubts and suggestions. Facts of your own type run the same code, with the same check on every call, but these proofs don't cover them.

**Only tested.**
- That a search gets to each explanation, and to its end, without a panic. It's compared with brute force on 6,000 tangled models of up to nine assumable facts, half of them drawn to rule out or forbid symptoms, and on 2,000 small networks. With doubtful reports, it's compared on 2,000 more of each. So it is on 4,000 small networks with several symptoms, effects and gates.
- The same for the leading explanations of larger models. A second solver, which shares no code with the package, works those out for the table's first and fourth models, and for 120 tangled ones with 40 or more assumable facts. A third does for 48 networks of about 400 links, each with firm reports and with doubtful ones.
- That contenders which tie come in the usual order, and that asking for them changes nothing in the order of what's left. That's compared on 2,000 small models, along with brute force's costs. That they don't wait for a hard explanation beyond the margin is tested on one model, and that checking by them comes to an end, in 20 trials.
- That a step is short. On thirteen models that need many steps for one explanation, six of them with up to 20,000 doubtful reports, test/step_times.stet allows no step more than about ten times as long as `explain` took.
- That a conflict takes little more work for involving what was seen, on 100 fault trees.
- That a conflict between steps takes little more work than ruling out each side of it in turn, on another 100.
- That the first ten routes through each of those 48 networks come within 10 seconds. So do the first ten explanations for 48 drawn models of racks, or of 200 causes, in which every report is doubtful.
- That they come within 10 seconds, at costs that are worked out separately, for 30 networks whose links have effects that are ruled out, 72 alarms that need separate routes, 108 combinations of a few states, 3,000 votes whose parts may be shared, forbidden together or monitored, and 220 sets of racks on which two polls disagree.
- That they come within 10 seconds after each of five true answers, on 24 networks, and that no leader which still stands is lost.
- That a derivation has no needless step, the order in which assumptions are listed, and how ties are broken.
