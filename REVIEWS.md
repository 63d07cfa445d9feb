# Reviews

## 2027-01-09, at a5a8001
Two bugs, both of speed. There was no wrong answer and no panic. Times are for `next` called ten times, from a built program that adds the package.

### What was tried
- 200,000 small models against a new brute force, with circles, ties, costs of 0 and near 2^63, and repeated or contradictory reports. Each was also taken by a random mix of `contenders`, `next_within` and `next`. All agreed, in costs, order and reports set aside.
- 2,700 networks of about 400 links in 11 shapes, with one symptom, one or several starts, and places ruled out firmly or doubtfully. Each took under 3 s.
- About 200 outages in the 200 racks, from no rack dead to the core, at prices from 1 to 1,000,000. The slowest took 3.5 s.
- 300 draws of the 200 causes, with 0 to 50 present (bug 2), and about 1,600 small fault trees, with and without conflicts between steps (bug 1).
- README.md's two examples, a variant as the fact, a copy of a paused search, and the largest margin and count.

### Bug 1: a "two out of three" alarm with 210 causes gets no explanation in three minutes
**Input.** There are parts 0 to 104 and causes 0 to 209. Cause c may be assumed at 100 + (379c mod 900), so no two cost the same. Causes 2p and 2p + 1 each give part p. "A" follows by one rule from all of parts 0 to 34, "B" from 35 to 69, and "C" from 70 to 104. Three rules give "alarm": from A and B, from A and C, and from B and C. "Alarm" is firmly seen. There's no other report, and nothing is forbidden.

**Right answer.** 21548, 21561, and then 21927 eight times, within seconds. An explanation is one cause for each part of two states, so the costs can be listed directly. Ruling out A, B or C in turn covers every explanation, and each of those searches takes 0.01 s. A vote is an ordinary gate in a fault tree. The model is none of README.md's slow kinds, and NOTES.md says that README.md has to give them all.

**What it did.** No explanation after 180 s, and no answer from `contenders(margin: 0, count: 8)` either. Random costs from 100 to 999 did the same. With 20, 25 and 30 parts to a state, it took 0.5 s, 5 s and 31 s.

These two, with 25 parts to a state and so 150 causes, are slow as well:
- Costs as above, and three firmly seen symptoms in place of the alarm. A or B gives "red", B or C gives "blue", and A or C gives "green". The costs 15409, 15588, 15759 and 15788 seven times took 154 s.
- The alarm, with A and B forbidden together, and each part's causes at 1 and 2. The costs 50, 50 and 51 eight times took 26 s. Ruling out A or B instead takes 0.01 s.

### Bug 2: the 200 causes take minutes when many are present, even with no report wrong
**Input.** The model is `catalog` in tests/all_in_doubt.tests. Cause c, from 0 to 199, may be assumed at 10 + (37c mod 90). For each j from 0 to 9, it gives effect (c² + 17cj + 31j²) mod 307. Causes 0 to 49 are present. Each of the 307 effects has one true, doubtful report at 40: seen if one of those causes gives it, and else ruled out.

**Right answer.** Ten explanations within 10 seconds. NOTES.md promises that for this model with a few reports wrong, and doesn't limit how many causes are present. README.md lists it as slow only with many wrong reports. The first costs at most 2210, since with the same reports firm, the first ten come in 0.02 s and begin at 2210.

**What it did.** No explanation after 180 s. Smaller outages miss the 10 seconds too. Here "16 wrong" means that the effects whose numbers are multiples of 20 are reported the other way.

| Causes present | Reports | Time |
|-|-|-:|
| 0 to 29 | all true | 0.06 s |
| 0 to 34 | 16 wrong | 57 s |
| 0 to 39 | all true | 21 s |
| 0 to 39 | 16 wrong | none after 180 s |

With only the seen effects of causes 0 to 34 reported, and those firmly, it took 13 s. README.md doesn't list that either.

### For the owner to decide
These are gaps that README.md names, and that could hurt a user.
1. **Following a suggestion can stall a network.** On the 14 by 14 grid of tests/routes.tests, the first ten routes take 0.07 s, and `suggest` says to check (1, 0). Add that to `seen`, as README.md says to, and there's no explanation after 180 s, though five of the ten leaders still stand. It counts as "routes to two or more symptoms", but the package's own advice leads there.
2. **So can a second report that adds nothing to the route.** On that grid, let (0, 0) be assumed at 5 and not given, and report it seen along with (13, 13). Or let (13, 13) give "alarm", and report both. Neither had an explanation after 180 s. Without the second report, each takes under 0.1 s.
3. **`contenders` can't be stopped on time.** It has no step limit, and it's the call that README.md recommends after each answer. A caller with a deadline has to use `next_within`, which doesn't stop at the margin.

## 2027-01-09, second review, at f645a64
Three more bugs, all of speed. There was no wrong answer and no panic. The code hasn't changed since the review above, so its bugs still stand. Times are for the first ten explanations, from a built program that adds the package.

### What was tried
- 200,000 small networks with side effects on links, extra premises, forbidden combinations and doubtful reports, each run to its end or to 5,000 explanations. The 120,000 that were small enough for a new brute force all agreed with it.
- About 90 changes to the 14 by 14 grid, such as free or open links, forbidden pairs, valves and alarms (bug 3), and separate routes that meet at one symptom (bug 4).
- About 600 outages in the racks, with partly dead racks, missing reports, unequal prices and two reports on a host (bug 5).
- 400 draws of the 200 causes with up to 10 present, 64 adders with random inputs and faults, and 60 fault trees with no shared causes. Each took under 3 s.
- 16 kinds of wide, deep or repetitive model at sizes up to 20,000. No step took much longer than `explain`.
- README.md's loop of `contenders` and `suggest` on 40 rack outages. Each ended with one contender, after 10 to 135 checks.
- `suggest` on 10,000 leaders, and lists, tuples, optionals, nested variants and odd text as facts.

### Bug 3: a network gets no route in three minutes if each link has an alarm that's doubtfully ruled out
**Input.** The model is `grid(14)` in tests/routes.tests, which has 364 links. Each link also gives an alarm of its own, by `add_rule([link], "alarm {link}")`. "13,13" is firmly seen. Each alarm is doubtfully ruled out, at 25.

**Right answer.** 1402, 1408, 1417, 1420, 1423, 1426, 1432, 1435, 1435 and 1438, within 10 seconds. An alarm holds just when its link does, and ruling out the links themselves at 25 gives those costs in 0.07 s. NOTES.md promises 10 seconds for a network with one symptom and 400 links, and calls doubting every report ordinary use. These are still links as README.md defines them, and the model is none of its slow kinds.

**What it did.** No explanation after 180 s. An 8 by 8 grid took 11 s. With alarms on just the first 181 links that `grid` adds, it took 0.05 s, and with the first 182 there was no explanation after 180 s.

### Bug 4: an alarm that needs two separate pipes gets no explanation in three minutes, with 120 links
**Input.** Pipes 0 and 1 each have places 0 to 30, and place 0 of each is given by a rule with no premises. In pipe p, place h and either of two links give place h + 1. Those links have the numbers n = 60p + 2h and the next, and link n may be assumed at 100 + (379n mod 900), so no two cost the same. One rule gives "alarm" from place 30 of both pipes. "Alarm" is firmly seen. There's no other report, and nothing is forbidden.

**Right answer.** 18314, and then 18693 nine times, within 10 seconds. The pipes share nothing, so the cheapest explanation takes the cheaper link at each of the 60 hops. The same links laid end to end as one pipe give those costs in 0.01 s. It has one symptom, and all that may be assumed is links, so it's a network by README.md, and within NOTES.md's promise. README.md lists routes to two symptoms as slow, but not this.

**What it did.** No explanation after 180 s. With 20 hops to a pipe it took 3.5 s, and with 25 it took 101 s. Three draws of random costs from 100 to 999 each gave nothing in 20 s.

### Bug 5: the racks take three minutes when a newer poll contradicts an older one on 24 hosts
**Input.** The model is `racks` in tests/all_in_doubt.tests. The older poll doubtfully rules out "down" for all 8,000 hosts, at 10. The newer one doubtfully sees it, at 25, for the first four hosts of each of the first six racks.

**Right answer.** 480, and then 485 nine times, within 10 seconds. Each of the 24 hosts is best explained by its crash, at 10, with its old report set aside, at 10. NOTES.md promises 10 seconds for racks like these with a few reports wrong, and it allows reports that contradict each other. Here 24 of 8,024 are wrong.

**What it did.** It gave those costs after 179 s. `contenders(margin: 0, count: 8)` took 118 s to give the one at 480. Four racks took 2.8 s, and five took 21 s. Ties aren't the whole story, since one of three draws with varied costs gave just one explanation in 20 s. It took 0.01 s if the 24 hosts were in one rack or in 24, if the newer poll was firm, or if the older one's price was 5, 15 or 25.

### For the owner to decide
These come close to gaps that README.md names, and could hurt a user. The numbers carry on from the review above.

4. **An unrelated symptom stalls a network.** On the 14 by 14 grid, let "x" be assumed at 5 and give "y", and report "y" seen along with "13,13". There was no explanation after 180 s, though each is just a route and "x". README.md warns of routes to two symptoms, and of many unrelated groups, but "y" needs no route, and there are only two groups.
5. **Doubting every report on a long chain is slow, even if all are true.** Cause i, from 0 to 19,999, may be assumed at 10 + i and gives step i, which gives step i + 1. Steps 0 to 9,999 are ruled out and steps 10,000 to 19,999 are seen, all doubtfully at 25. That took 127 s, though each explanation has one assumption, and with firm reports the search ends in 1.8 s. It may count as a deep fault tree whose every symptom is doubted, but README.md's only time for a chain is 1 s, for 100,000 rules.
