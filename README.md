# abduce
This package is for troubleshooting tools that have to say what might be behind some symptoms. You give it if-then rules, the facts that may be assumed and what each costs, and what was seen. It works backward to the sets of assumptions that would account for that, and gives them to you from the cheapest up. An assumption is paid for once however much it explains, so one cause of several symptoms tends to beat a separate cause for each. It also suggests what to check next.

## Finding explanations
Add the package to your project with `stet add PATH/TO/THIS/FOLDER local/abduce`. Then put this in src/main.stet, and run it with `stet run`.

```stet
import local/abduce

fn main() {
  var model = abduce.Model<Text>.new()
  model.may_assume("rain", 5)
  model.may_assume("sprinkler", 3)
  model.may_assume("street cleaning", 4)
  model.add_rule(["rain"], "wet grass")
  model.add_rule(["rain"], "wet road")
  model.add_rule(["rain"], "wet roof")
  model.add_rule(["sprinkler"], "wet grass")
  model.add_rule(["street cleaning"], "wet road")
  model.forbid(["rain", "sprinkler"])

  var search = abduce.explain(model, seen: ["wet grass", "wet road"], ruled_out: [])
  leaders = search.next_few(3)
  for found in leaders {
    Console.print("{found.cost}: {found.assumptions.join(" and ")}")
    for step in found.derivation {
      Console.print("  {step.premises.join(" and ")} -> {step.conclusion}")
    }
  }

  if abduce.suggest(leaders) is some(check) { Console.print("Check for: {check.fact}") }
}
```
```text
5: rain
  rain -> wet grass
  rain -> wet road
7: sprinkler and street cleaning
  sprinkler -> wet grass
  street cleaning -> wet road
Check for: wet roof
```

Add the answer to `seen` or `ruled_out`, and call `explain` again. demo/main.stet does that in a loop, to find out why a car won't start, and `stet run demo/main.stet` runs it from this folder.

## Doubtful reports
`seen` and `ruled_out` are firm, and no explanation goes against them. A report that may be stale or wrong goes in `doubtful`, with a price for disbelieving it.

```stet
import local/abduce

fn main() {
  var model = abduce.Model<Text>.new()
  model.may_assume("rain", 5)
  model.may_assume("sprinkler", 3)
  model.may_assume("street cleaning", 4)
  for effect in ["wet grass", "wet road", "wet roof"] { model.add_rule(["rain"], effect) }
  model.add_rule(["sprinkler"], "wet grass")
  model.add_rule(["street cleaning"], "wet road")
  model.forbid(["rain", "sprinkler"])

  doubtful: List<abduce.Report<Text>> = [
    abduce.Report { fact: "wet road", side: :seen, price: 6 },
    abduce.Report { fact: "wet roof", side: :ruled_out, price: 3 },
  ]

  for found in abduce.explain(model, seen: ["wet grass"], doubtful: doubtful) {
    Console.print("{found.cost}: {found.assumptions.join(" and ")}")
    for report in found.set_aside {
      Console.print("  sets aside {report.fact} ({report.side.name}) for {report.price}")
    }
  }
}
```
```text
7: sprinkler and street cleaning
8: rain
  sets aside wet roof (ruled_out) for 3
9: sprinkler
  sets aside wet road (seen) for 6
```

Choose a price on the same scale as your costs: it's what you'd charge for assuming "this report is wrong". So if a stale reading is rarer than a crash at 10 but commoner than a dead switch at 30, price it between them. It may be 0, and a negative one panics.

An explanation sets aside a seen fact that doesn't follow from it, and a ruled-out fact that does. Each report counts by itself, even if it repeats or contradicts another, contradicts the rules or names a fact that the model never mentions. An assumption has to be needed for some seen fact, firm or doubtful, but it may cost more than setting that report aside would. If you check a doubtful fact again, add the answer as a firm report.

**When to stop checking.** A doubtful answer removes no explanation, so `next_few` may never run out of rivals. After each answer, call `explain` again, take `search.contenders(margin: 60, count: 8)` as the leaders, and stop when they give no suggestion. The margin is how far behind a rival has to be before you ignore it, and if you got the full count, there may be more within it.

## The calls
A fact can be of any type that can be a Map's key, such as Text or a variant of your own. Rules have no variables and no negation, and may form circles. A rule that holds for every pump is added once for each pump.

| Call | What it does |
|-|-|
| `model.add_rule(premises, conclusion)` | It says that if all the premises hold, so does the conclusion. With no premises, it states something that you already know. |
| `model.may_assume(fact, cost)` | It lets a fact be assumed. The cost is an Int that's 0 or more. Check one from outside with `abduce.Cost.of(n)`. |
| `model.forbid(facts)` | It says that these can't all hold at once, whether assumed or derived. |
| `explain(model, seen, ruled_out, doubtful)` | It starts a search, which borrows the model. `ruled_out` and `doubtful` can be left out. |
| `search.next()`, `search.next_few(count)` | They return the next explanations, from the cheapest up. A `for` loop works too. |
| `search.contenders(margin, count)` | It's like `next_few`, but returns only those that cost at most `margin` more than the first of them. The rest are left for later calls, in their usual order, ties included. The margin is an Int that's 0 or more. |
| `search.next_within(max_steps)` | It returns `:found(explanation)`, `:finished` or `:paused`. A paused search can be resumed. |
| `suggest(leaders)` | It returns whichever `fact` splits them most evenly, with the positions of those that stand `if_seen` and `if_ruled_out`. |
| `suggest_among(leaders, observable)` | It does the same, but chooses from just the facts that you can check. |

An explanation has its `assumptions`, the reports that it has `set_aside`, the total `cost` of both (an i128, so it can't overflow), its `derivation`, and its `predictions`, which are all the facts that follow from it. The derivation reaches each seen fact that it keeps, and each ruled-out fact that it sets aside.

## What's proved, and what's only tested
**Checked on every call.** Each explanation is checked against your model before you get it, and one that failed would cause a panic. It's proved that the check can't be skipped, and that whatever passes it:
- derives everything that was firmly seen, nothing that was firmly ruled out and no forbidden combination
- assumes only what may be assumed, and would lose a seen fact, firm or doubtful, without any one assumption
- lists exactly the doubtful reports that it disagrees with, in your order
- costs exactly the sum of its assumptions' costs and those reports' prices, and no less than the explanation before it
- has a derivation that reaches every reported fact that follows from it, by your rules, with each step resting on assumptions and earlier steps
- predicts exactly what follows from its assumptions

`may_assume` and `forbid` check their arguments too, and panic on a negative cost or an empty combination. So does making a `Report` with a negative price, or asking for contenders with a negative margin, even with a count of 0.

**Proved.**
- No explanation is skipped. When you get one, you've had every cheaper one, so the first is the cheapest.
- No explanation comes twice, even with its assumptions in another order.
- If a search says that there are no more, you've had them all.
- No contender costs more than the margin above the first one, and you never get more than you asked for.
- If you get fewer contenders than you asked for, no explanation within the margin is left. If you asked for some and got none, no explanation is left at all.
- Doubtful reports take no explanation away. Each one for your firm reports alone is still one with them.
- A suggestion tells the leaders apart, and no other fact that could have been suggested splits them more evenly. You get one whenever any such fact splits them.
- If the leaders come from one search, a suggestion is never something that you've firmly seen or ruled out. Once you add the answer as a firm report, the leaders that are still explanations are exactly those in `if_seen`, or in `if_ruled_out`.

All of this holds with doubtful reports too. The first five rules cover the whole search, from your model to its answers, and any mix of `next`, `next_few`, `next_within` and `contenders`. In proved.stet, `cheapest_few` and `closest_few` state them in a few lines, for one call of `next_few` or `contenders`.

The proofs are about calls that return, so they don't rule out a search that panics, runs forever or always pauses.

Everything here is proved for facts that are Ints. For Text, the check and the first three rules are proved too, but not all of the rules about contenders, doubts and suggestions. Facts of your own type run the same code, with the same check on every call, but these proofs don't cover them.

**Only tested.**
- **A search gets to each explanation, and to its end, without a panic.** That's compared with brute force on 16,000 small drawn models, which are tangled or are networks, and have firm or doubtful reports. The leading explanations of over 3,500 larger fault trees, networks, votes and racks are compared with solvers that share no code with the package, mostly by their costs alone.
- **The quick kinds of model below are quick.** Each of those networks, votes and racks has to give its first ten explanations within 10 seconds. So do drawn catalogs with every report in doubt, and networks after each of five true answers, where no leader that still stands may be lost. On 200 fault trees, a conflict may take only a little more work than a search without it.
- **A step is short.** On thirteen models with up to 20,000 reports, no step may take more than about ten times as long as `explain` did.
- **Contenders leave a search's order as it was, ties included.** That's compared on 2,000 small models. One test shows that they don't wait for a hard explanation beyond the margin, and 20 trials show that checking by them comes to an end.
- **The details of an answer are right.** Those are that a derivation has no needless step, the order in which assumptions are listed, and how ties are broken.

## Will my model be quick?
The problem is NP-hard, so some models take exponential time and memory, and some of those are small. Find your kind of model here. Its section has the times for the first ten explanations, on one core, and those vary by about a fifth from run to run.

| Kind of model | It's quick | It may be slow |
|-|-|-|
| [Any model](#any-model) | when costs vary | with many equal costs, many unrelated groups of symptoms, or explanations with a thousand parts |
| [Fault trees, chains and circuits](#fault-trees-chains-and-circuits) | with a few firm symptoms, even if there are conflicts | with every symptom or step in doubt, or a conflict that arises by coincidence |
| [Causes that each have many effects](#causes-that-each-have-many-effects) | with up to ten causes present, and a few reports wrong | with more causes present, or many reports wrong |
| [Votes, such as "two out of three"](#votes) | with up to six states and about 200 causes | with more states, or causes that each give several parts, share effects or have many conflicts |
| [Routes through a network](#routes-through-a-network) | with about 400 links, and up to ten symptoms | with more symptoms, links that are derived, or doubtful effects that links share |

If you can't vouch for a model, call `next_within` in a loop, and stop at your own deadline. You can overrun that by one call, and each of its steps makes at most a few passes over the model and the reports. So the longest `next_within(1)` takes about as long as `explain` itself, or 2 ms for a rule with 8,000 premises. An explanation takes several steps for each of its assumptions.

`contenders` has no step limit. It takes the steps that `next_few` would for the same count, but stops once nothing else can be within the margin.

### Any model
These can make a model of any kind slow.
- **Many causes cost the same.** The fault tree below took 9 s when every cause cost 1. With 25 symptoms and 500 causes that each cost 1, there was no explanation after 90 s.
- **There are many unrelated groups of symptoms,** each with a conflict or with causes that overlap. Their times multiply: 12 groups of three symptoms took 0.4 s, 14 took 2 s, and 16 took 10 s. Where groups share no causes or conflicts, explain each by itself.
- **An explanation has a thousand assumptions or more.** Ten for a 256-bit adder with one stuck gate took 22 s, and one with 8,000 assumptions took 4 s.
- **An explanation sets aside a thousand seen facts or more.** The racks below took 4 s with about 3,200 hosts seen down at random, at a price below any cause's.

### Fault trees, chains and circuits
These are quick with firm reports. A conflict between steps is settled once, and not again for each way of deriving them.

| Model | Time |
|-|-:|
| A random fault tree with 5 layers, 15,000 rules and 5 symptoms | 0.2 s |
| A chain of 100,000 rules, with a cause at each step | 0.7 s |
| A 64-bit adder with 8 stuck gates | 0.2 s |
| Two lights from states that are forbidden together, with 100 causes behind them | 0.002 s |

They're slow in these cases.
- **Every symptom of a deep fault tree has a doubtful report.** With four layers and 100 symptoms that took 2 s, and with five layers and 1,000 symptoms over 90 s. Make the reports that you trust firm.
- **Every step of a long chain has a doubtful report.** With 20,000 steps, a cause at each and every report true, that took 16 s.
- **A conflict is only unavoidable by coincidence.** If the steps in it aren't on the way to a symptom, but a separate set of rules derives them whenever the symptom holds, the search tries each way to avoid them. With a second copy of a fault tree of four layers and 100 causes, that took over 90 s. Where two steps always hold together, make them one fact.

### Causes that each have many effects
These are quick even if you doubt every report, as all but the first of these do. In the racks, a host is down because of a fault of its own, of its rack or of the core.

| Model | Time |
|-|-:|
| A catalog of 2,000 causes, with 100,000 rules and 20 firm symptoms | 0.01 s |
| The same, with a report on each of 5,000 effects, and 1 in 100 wrong | 1 s |
| A catalog of 200 causes, with a report on each of 307 effects, and 16 of those wrong | 0.01 s |
| 200 racks of 40 hosts, with a report on each host, one rack dead and one report stale | 0.01 s |
| The same, with 100 racks dead and a stale report in each | 0.6 s |
| The same, with all 200 dead | 2.5 s |
| The same racks, with two polls that disagree on 24 hosts | 0.01 s |

Where the causes overlap, as in a catalog, they're slow in these cases.
- **More than ten causes are present at once.** With a true, doubtful report on every effect, the 200 causes took 0.04 s with 30 present, 21 s with 40, and over 90 s with 50. With 35 present, and firm reports on just the effects that were seen, they took 11 s.
- **Many reports are wrong.** The 200 causes took 0.1 s with one report in five wrong, 2.5 s with one in four, and over 90 s with one in three. That's with prices of 40 and costs of 10 to 99, and higher prices are slower. At 1,000, one in seven took 0.4 s, and one in five over 90 s.

### Votes
In a vote, the symptoms need some combination of a few states, each state takes all of its parts, and each part has causes. That's quick with up to six states and about 200 causes, however few parts a state takes. Parts and causes may have effects of their own that are ruled out, and parts may be shared between states or forbidden together.

| Model | Time |
|-|-:|
| A "two out of three" alarm, with 210 causes behind its states | 0.01 s |
| A "three out of four" alarm with 208 causes, and a light on each part that's doubtfully ruled out | 0.001 s |
| A "three out of six" alarm with 204 causes, and every part in two states | 0.001 s |

Votes are slow in these cases. All but the first were timed on "four out of six", with about 200 causes and a doubtful report on each part's light.
- **There are many states.** With four parts to a state, "six out of twelve" took 0.1 s, and "eight out of sixteen" took 13 s.
- **The causes each give several parts.** A second part for each cause took over 90 s where a state had four parts. With 8 or 16 parts it took 2 to 3 s.
- **The causes share effects whose reports have high prices.** With 16 parts to a state, it took 11 s when each five causes shared an effect that was doubtfully ruled out at about a cause's cost, and 0.02 s at a price of 25.
- **The causes have many conflicts.** With 1,000 pairs of causes forbidden, it took under 0.1 s with four parts to a state, and up to 11 s with eight.

### Routes through a network
A model is searched as a network if there are one to ten symptoms to get to, firm or doubtful, and most of what may be assumed is links. A link is a fact that's only ever assumed, and that leads from one place to another, by a rule such as `add_rule([place, link], next_place)` and perhaps one for the way back. It may have other effects too, such as an alarm. A symptom may need several separate routes, and then the end of each counts toward the ten.

| Model | Time |
|-|-:|
| A 14 by 14 grid, which has 364 links | 0.02 s |
| The same, after five suggestions have been answered | 0.02 s |
| The same grid, with just three doubtful reports, or with every place doubtfully ruled out too | 0.02 s |
| The same grid, with its end firmly seen, and an alarm on each link that's doubtfully ruled out | 0.03 s |
| A 30 by 30 grid, which has 1,740 links | 0.2 s |
| A ladder of 400 links | 0.3 s |
| An alarm that needs routes along three separate ladders, with 400 links in all | 0.2 s |
| Ten symptoms at random places, in the slowest of six networks of 400 links | 0.7 s |

Networks are slow in these cases.
- **There are more than ten symptoms.** The 14 by 14 grid with twelve took over 90 s. A doubtful symptom counts, however low its price. A network of thousands of places allows fewer: eight at 10,000 places, and five at 100,000.
- **Links are derived from other causes.** A 10 by 10 grid took 37 s. The 14 by 14 grid took over 90 s with two symptoms, when one link in five also needed a derived fact. Let the links themselves be assumed.
- **Many effects are shared by several links, and are doubtfully ruled out.** With an alarm for each four neighboring links, the 14 by 14 grid took 0.3 s, or over 90 s with four more places seen, and a long main with 400 links took about 90 s. With each alarm's links far apart, the grid took 10 s. An effect of just one link is quick, and so is a firm report.

## Working on the package
SPEC.md is the owner's brief, and NOTES.md has the rules that a change must keep. A change has to pass `stet prove --thorough` and `stet test --thorough --scripts`.

| Where | What's there |
|-|-|
| abduce.stet | It has the calls that users make. |
| logic/ | It says what an explanation is, and checks each one against the user's own model. |
| search/ | It proposes the explanations, and its own README.md is a guide to it. |
| proved.stet, and each proofs/ | They have the claims that span several calls, and the lemmas. |
| x.tests, beside x.stet | It tests that one module. |
| tests/ | It has the tests that use the package as a caller would, by subject. `stet test` runs them, and they limit a search by its steps. |
| test/ | It has scripts, which are programs that only run with `--scripts`. They're for what needs a real clock or a large model, and they limit a search by its time. |
| test/models/ | It builds and draws the models for both of those folders. |
| test/reference/ | It has the independent solvers. Like the brute force in tests/, they must share no code with the package, however alike they look. |
| test/harness/ | It runs and times a search for the scripts. |
| slow/ | It has a program that measures the times above, which the gate doesn't run. |
