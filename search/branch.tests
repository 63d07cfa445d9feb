import ./posed { Posed, posed }

fn outlook(
  text: Str,
  seen: Str,
  assumed: Str = "",
  rejected: Str = "",
  doubtful: Str = "",
) -> Outlook {
  case = posed(text, seen, doubtful)
  assess(case, Branch { assumed: case.ids_of(assumed), rejected: case.ids_of(rejected) })
}

fn assess(case: Posed, branch: Branch) -> Outlook {
  var assessment = Assessment.start(case.problem, case.shape, branch)
  loop {
    if assessment.step() is some(found) { return found }
  }
}

test "a branch is open until its assumptions explain everything" {
  expect outlook("a=1 b=1 ab>s", "s", assumed: "a") is :open(_)
  expect outlook("a=1 b=1 ab>s", "s", assumed: "ab") == :complete(0)
}

test "a branch ends if it's contradictory, or has rejected what a goal needs" {
  expect outlook("a=1 b=1 ab>s !ab", "s", assumed: "ab") == :dead_end
  expect outlook("a=1 b=1 ab>s", "s", rejected: "b") == :dead_end
}

test "a branch ends as soon as one of its assumptions is sure to be spare" {
  expect outlook("a=1 b=1 c=1 a>s b>s b>t c>u", "stu", assumed: "ab") == :dead_end
}

test "an assumption that's spare now is kept if a later one could need it" {
  model = "a=1 b=1 c=1 d=1 a>s b>s b>t ac>u d>u"
  expect outlook(model, "stu", assumed: "ab") is :open(_)
  expect outlook(model, "stu", assumed: "ab", rejected: "c") == :dead_end
}

test "a branch stays open while it could still derive a doubtful symptom" {
  model = "a=1 b=9 a>s b>t"
  expect outlook(model, "s", assumed: "a", doubtful: "+t4")
    is :open(Estimate { split_on: :symptoms(_), .. })
  expect outlook(model, "s", assumed: "a", rejected: "b", doubtful: "+t4") == :complete(4)
}

fn bound(text: Str, seen: Str, doubtful: Str = "") -> i128? {
  if outlook(text, seen, doubtful: doubtful) is :open(found) { found.extra_cost } else { none }
}

test "the bound adds up separate causes, and counts a shared one once" {
  expect bound("a=2 b=3 a>s b>t", "st") == 5
  expect bound("a=2 b=3 c=9 ab>s c>s", "s") == 5
  expect bound("a=3 b=3 c=4 a>s b>t c>s c>t", "st") == 4
}

test "the bound pays for a step that's sure to be needed by itself" {
  expect bound("a=4 b=2 c=3 d=9 a>h b>k cd>m hk>s hm>s", "s") == 6
}

test "it does so even if a goal beyond the step has a quicker way" {
  expect bound("a=3 b=3 c=3 k=4 j=2 m=2 n=2 o=1 a>h b>h c>h h>t kjh>s mno>s", "st") == 8
}

test "the bound has the lesser of deriving a doubtful symptom and setting its reports aside" {
  expect bound("a=5 a>s", "", doubtful: "+s3") == 3
  expect bound("a=5 a>s", "", doubtful: "+s3 +s1") == 4
  expect bound("a=5 a>s a>t", "", doubtful: "+s3 +t3") == 5
}

test "the bound has the price of each report that's sure to be set aside" {
  expect bound("a=5 a>s", "s", doubtful: "+z10 -s20 +s40 -z80") == 35
}

test "the bound has the price of what a cause would lead to, once however many lead there" {
  expect bound("a=1 b=9 a>s b>s a>m m>x m>y", "s", doubtful: "-x2 -y3") == 6
  expect bound("a=1 b=9 a>s b>s a>m m>x m>y", "s", doubtful: "-x2 -y30") == 9
  expect bound("a=1 b=2 a>s b>t a>x b>x x>y y>x", "st", doubtful: "-y10") == 13
  expect bound("a=1 a>s", "", doubtful: "+s10 -s4") == 5
}

test "the bound has the price of a step's effects, if that step has just one use" {
  expect bound("a=1 b=1 c=9 ab>m m>s c>s m>x", "s", doubtful: "-x4") == 6
  expect bound("a=1 b=2 c=9 a>m b>m m>s c>s a>x", "s", doubtful: "-m3 -x5") == 5
}

test "the bound has the lesser of two reports that contradict each other, whatever shares a cause" {
  model = "a=2 b=2 c=3 a>s b>t c>s c>t c>x"
  expect bound(model, "", doubtful: "-s2 -t2 -x9 +s5 +t5") == 8
}

test "the bound passes over a cause or a step that would lead to a conflict" {
  expect bound("a=1 b=7 a>s b>s a>m m>x !x", "s") == 7
  expect bound("a=1 b=1 c=7 ab>m m>s c>s m>x !x", "s") == 7
  expect outlook("a=1 b=1 a>s b>t !ab", "st", assumed: "a") == :dead_end
}

// The cheap causes of s and t go by way of h and k, which are forbidden together. This splits that
// problem, and assesses both parts with these assumptions. The ids of a to d are 0 to 3.
fn parts_of_clash(assumed: [FactId]) -> List<Outlook> {
  case = posed("a=1 b=1 c=5 d=7 a>h b>k h>s k>t c>s d>t !hk", "st")
  :open(Estimate { split_on: :step(step), .. }) = assess(case, Branch {}) else return []
  [
    assess(case, Branch { assumed, present: [step] }),
    assess(case, Branch { assumed, absent: [step] }),
  ]
}

test "a conflict between steps is split on one of them, and each part's bound goes around it" {
  bounds = parts_of_clash([]).filter_map(part => {
    if part is :open(found) { found.extra_cost } else { none }
  })

  expect bounds.sorted() == [6, 8]
}

test "an explanation is complete in just one of those parts" {
  (for_s, for_t) = each((0, 3), (2, 1), (2, 3))
  parts = parts_of_clash([for_s, for_t])
  expect parts.has(:complete(0)) and parts.has(:dead_end)
}

test "a vote is split on one of its states, unless that has just one cause" {
  vote = "hk>s hm>s km>s"
  expect outlook("a=2 b=2 c=2 d=2 e=2 f=2 g=2 i=2 j=2 abc>h def>k gij>m {vote}", "s")
    is :open(Estimate { split_on: :step(_), .. })
  expect outlook("a=2 b=2 c=2 a>h b>k c>m {vote}", "s")
    is :open(Estimate { split_on: :candidates(_), .. })
}

test "a state may have just one part, if that has many causes" {
  model = "a=5 b=5 c=5 d=5 e=5 f=4 g=6 a>h b>h c>h d>h e>h f>k g>m hk>s hm>s km>s"
  expect outlook(model, "s") is :open(Estimate { split_on: :step(_), .. })
}

test "in a network, the bound is the cost of going on from the end of the route" {
  // From p, the way on is by q. The link d is cheaper, but it would leave a spare.
  model = "a=1 b=2 c=4 d=3 >s sa>p pa>s pb>q qb>p qc>t tc>q sd>t td>s"
  expect outlook(model, "t", assumed: "a")
    == :open(Estimate { extra_cost: 6, split_on: :candidates([1, 2]) })
}

test "with two places to get to, it's the cost of the cheapest tree" {
  // The links d and e are shortest routes to t and u, but they're dearer than sharing a.
  model = "a=4 b=1 c=2 d=5 e=6 >s sa>p pa>s pb>t tb>p pc>u uc>p sd>t td>s se>u ue>s"
  expect outlook(model, "tu") == :open(Estimate { extra_cost: 7, split_on: :candidates([0, 2, 1]) })
}

test "the tree has the prices of what its links and places would lead to" {
  model = "a=1 b=2 c=4 >s sa>p pa>s pb>q qb>p qc>t tc>q b>x x>y q>z pb>w"
  expect bound(model, "qt", doubtful: "-x10 -y20 -z40 -w80") == 157
}

test "a doubtful symptom is decided on before a tree is sought" {
  model = "a=1 b=2 c=4 >s sa>p pa>s pb>q qb>p pc>t tc>p"
  expect outlook(model, "t", doubtful: "+q9") is :open(Estimate { split_on: :step(_), .. })
}

// Assesses the branch in which the fact of the first report holds.
fn outlook_with_step(text: Str, doubtful: Str) -> Outlook {
  case = posed(text, "s", doubtful)
  assess(case, Branch { present: [case.problem.reports[0].fact] })
}

test "a branch that has a state has its parts, with their effects and conflicts" {
  model = "a=1 b=1 c=1 d=30 ab>p c>q pq>h h>s d>s p>x"
  expect outlook_with_step(model, "-h0 -x10") is :open(Estimate { extra_cost: 13, .. })
  expect outlook_with_step(model + " !pq", "-h0") == :dead_end
}

// Returns the letter of what the whole search is first split on. That has to be one candidate, or
// a step that's in a report.
fn first_split(text: Str, doubtful: Str) -> Char? {
  case = posed(text, "s", doubtful)
  :open(estimate) = assess(case, Branch {}) else return none
  match estimate.split_on {
    :candidates([id]) => case.candidates[id]
    :step(id) => case.reported(id)
    else => none
  }
}

// The state h takes the parts p and q, which have two causes each.
const cheap_state = "a=1 b=1 c=1 d=1 ab>p cd>q pq>h h>s z=90 z>s"

test "a state is decided on before a conflict or a report about one of its parts" {
  expect first_split(cheap_state + " !pq", "-h0 -p0 -q0") == 'h'
  expect first_split(cheap_state + " pq>x", "-h0 -x9") == 'h'
}

test "a conflict comes before a state that has nothing to do with it" {
  model = "a=1 b=1 c=1 d=1 e=9 f=9 ab>g g>h e>h c>k d>m km>n f>n hn>s !km"
  expect first_split(model, "-g0 -k0 -m0") is some('k' | 'm')
}

test "a vote among single causes is split on one of them, and not on a cause of a sure state" {
  model = "a=9 b=9 f=9 g=9 a>h b>h f>h g>h c=2 d=2 e=2 hcd>s hce>s hde>s"
  expect first_split(model, doubtful: "") is some('c'..='e')
}

test "nor on a step beneath a sure state" {
  model = "a=9 b=9 f=9 g=9 ab>m fg>n m>h n>h c=2 d=2 e=2 hcd>s hce>s hde>s"
  expect first_split(model, doubtful: "") is some('c'..='e')
}

test "a cause is blamed for using up tolls only if the plan has to pay one of them" {
  model = "a=0 c=2 d=2 e=2 a>s cd>s ce>s de>s a>x c>u d>v e>w"
  expect first_split(model, "-x9 -u1 -v1 -w1") is some('c'..='e')
  expect first_split(model + " a>v", "-x9 -u1 -v1 -w1") == 'a'
}
