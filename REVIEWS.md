# Reviews

## 2027-01-09, at a5a8001
Two bugs, both of speed. There was no wrong answer and no panic. Times are for `next` called ten times, from a built program that adds the package.

### What was tried
- 200,000 small models against a new brute force, with circles, ties, costs of 0 and near 2^63, and repeated or contradictory reports. Each was also taken by a random mix of `contenders`, `next_within` and `next`. All agreed, in costs, order and reports set aside.
- 2,700 networks of about 400 links in 11 shapes, with one symptom, one or several starts, and places ruled out firmly or doubtfully. Each took under 3 s.
- About 200 outages in the 200 racks, from no rack dead to the core, at prices from 1 to 1,000,000. The slowest took 3.5 s.
- 300 draws of the 200 causes, with 0 to 50 present (bug 2), and about 1,600 small fault trees, with and without conflicts between steps (bug 1).
- README.md's two examples, a variant as the fact, a copy of a paused search, and the largest margin and count.

### Bug 1: a "two out of three" alarm with 210 causes gets no explanation in three minutes
**Input.** There are parts 0 to 104 and causes 0 to 209. Cause c may be assumed at 100 + (379c mod 900), so no two cost the same. Causes 2p and 2p + 1 each give part p. "A" follows by one rule from all of parts 0 to 34, "B" from 35 to 69, and "C" from 70 to 104. Three rules give "alarm": from A and B, from A and C, and from B and C. "Alarm" is firmly seen. There's no other report, and nothing is forbidden.

**Right answer.** 21548, 21561, and then 21927 eight times, within seconds. An explanation is one cause for each part of two states, so the costs can be listed directly. Ruling out A, B or C in turn covers every explanation, and each of those searches takes 0.01 s. A vote is an ordinary gate in a fault tree. The model is none of README.md's slow kinds, and NOTES.md says that README.md has to give them all.

**What it did.** No explanation after 180 s, and no answer from `contenders(margin: 0, count: 8)` either. Random costs from 100 to 999 did the same. With 20, 25 and 30 parts to a state, it took 0.5 s, 5 s and 31 s.

These two, with 25 parts to a state and so 150 causes, are slow as well:
- Costs as above, and three firmly seen symptoms in place of the alarm. A or B gives "red", B or C gives "blue", and A or C gives "green". The costs 15409, 15588, 15759 and 15788 seven times took 154 s.
- The alarm, with A and B forbidden together, and each part's causes at 1 and 2. The costs 50, 50 and 51 eight times took 26 s. Ruling out A or B instead takes 0.01 s.

### Bug 2: the 200 causes take minutes when many are present, even with no report wrong
**Input.** The model is `catalog` in tests/all_in_doubt.tests. Cause c, from 0 to 199, may be assumed at 10 + (37c mod 90). For each j from 0 to 9, it gives effect (c² + 17cj + 31j²) mod 307. Causes 0 to 49 are present. Each of the 307 effects has one true, doubtful report at 40: seen if one of those causes gives it, and else ruled out.

**Right answer.** Ten explanations within 10 seconds. NOTES.md promises that for this model with a few reports wrong, and doesn't limit how many causes are present. README.md lists it as slow only with many wrong reports. The first costs at most 2210, since with the same reports firm, the first ten come in 0.02 s and begin at 2210.

**What it did.** No explanation after 180 s. Smaller outages miss the 10 seconds too. Here "16 wrong" means that the effects whose numbers are multiples of 20 are reported the other way.

| Causes present | Reports | Time |
|-|-|-:|
| 0 to 29 | all true | 0.06 s |
| 0 to 34 | 16 wrong | 57 s |
| 0 to 39 | all true | 21 s |
| 0 to 39 | 16 wrong | none after 180 s |

With only the seen effects of causes 0 to 34 reported, and those firmly, it took 13 s. README.md doesn't list that either.

### For the owner to decide
These are gaps that README.md names, and that could hurt a user.
1. **Following a suggestion can stall a network.** On the 14 by 14 grid of tests/routes.tests, the first ten routes take 0.07 s, and `suggest` says to check (1, 0). Add that to `seen`, as README.md says to, and there's no explanation after 180 s, though five of the ten leaders still stand. It counts as "routes to two or more symptoms", but the package's own advice leads there.
2. **So can a second report that adds nothing to the route.** On that grid, let (0, 0) be assumed at 5 and not given, and report it seen along with (13, 13). Or let (13, 13) give "alarm", and report both. Neither had an explanation after 180 s. Without the second report, each takes under 0.1 s.
3. **`contenders` can't be stopped on time.** It has no step limit, and it's the call that README.md recommends after each answer. A caller with a deadline has to use `next_within`, which doesn't stop at the margin.
