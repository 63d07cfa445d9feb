// Checks that no step of a search takes much longer than a pass over the model, so that a caller
// of `next_within` can keep a deadline. Each model needs thousands of passes for one explanation.
import abduce { Model, Report }
import ./harness/failures { TooSlow, WrongAnswer }
import ./harness/searches { cpu_micros }
import ./models/facts { names, report_each }

const max_passes = 10

// One rule has all the parts as premises.
fn wide_rule(width: Size, cost: Int) -> Model<Text> {
  var model = Model<Text>.new()
  for part in names("part", width) { model.may_assume(part, cost) }
  model.add_rule(names("part", width), "step 0")
  model
}

// A chain of rules leads on from there, and the symptoms all hang from its end.
fn long_chain(parts: Size, length: Size, symptoms: Size) -> Model<Text> {
  var model = wide_rule(parts, cost: 1)
  for at in 0..length { model.add_rule(["step {at}"], "step {at + 1}") }
  for symptom in names("symptom", symptoms) { model.add_rule(["step {length}"], symptom) }

  model
}

// Each symptom has a cause of its own.
fn separate_causes(count: Size) -> Model<Text> {
  var model = Model<Text>.new()
  for n in 0..count {
    model.may_assume("cause {n}", 1)
    model.add_rule(["cause {n}"], "symptom {n}")
  }

  model
}

// A route goes along a line of links, and then by one of many links that lie side by side.
fn network(length: Size, width: Size) -> Model<Text> {
  var model = Model<Text>.new()
  model.add_rule([], "place 0")
  for link in 0..length + width {
    at = min(link, length)
    model.may_assume("link {link}", 1 + link)
    model.add_rule(["place {at}", "link {link}"], "place {at + 1}")
    model.add_rule(["place {at + 1}", "link {link}"], "place {at}")
  }

  model
}

// After a line of ten links, getting to the next place takes all of many more, whichever way it's
// crossed.
fn wide_link(width: Size) -> Model<Text> {
  var model = network(length: 10, width: 0)
  for link in names("strand", width) { model.may_assume(link, 1) }
  for (from, to) in [(10, 11), (11, 10)] {
    model.add_rule(names("strand", width) + ["place {from}"], "place {to}")
  }

  model.add_rule(["place 11"], "place 12")
  model.add_rule(["place 12"], "place 11")
  model
}

// The alarm takes two of three states. Each of their parts takes two causes, and gives a light.
fn wide_vote(width: Size) -> Model<Text> {
  var model = Model<Text>.new()
  parts = names("part", 3 * width)
  for at, part in parts {
    causes = names("{part}, cause", 2)
    for cause in causes { model.may_assume(cause, 1 + at / width) }
    model.add_rule(causes, part)
    model.add_rule([part], "light {at}")
  }

  for state in 0..3 {
    model.add_rule(parts[state * width..(state + 1) * width], "state {state}")
    model.add_rule(["state {state}", "state {(state + 1) % 3}"], "alarm")
  }

  model
}

// Finds the first explanation, and returns the time of the longest step in passes over the model.
// A pass is the time that it takes to start the search, so a slow machine gives the same count.
fn longest_step(
  name: Str,
  model: Model<Text>,
  seen: [Text],
  assumption_count: Size,
  doubtful: [Report<Text>],
) -> Int {
  start = cpu_micros()
  var search = abduce.explain(model, seen, doubtful: doubtful), longest = 0
  pass = cpu_micros() - start
  loop {
    before = cpu_micros()
    progress = search.next_within(1)
    longest = max(longest, cpu_micros() - before)
    match progress {
      :paused => continue
      :found(found) if found.assumptions.size == assumption_count => break
      else => fail WrongAnswer { name }
    }
  }

  Console.print("{name}: {pass} us to start, and {longest} us for the longest step")
  longest / pass
}

// A stray delay is unlikely to strike three times, but a step that's too long always is.
fn check(
  name: Str,
  model: Model<Text>,
  seen: [Text],
  assumption_count: Size,
  doubtful: [Report<Text>] = [],
) {
  for _ in 0..3 {
    if longest_step(name, model, seen, assumption_count, doubtful) <= max_passes { return }
  }

  fail TooSlow { name }
}

fn main() {
  check("free premises", wide_rule(8000, cost: 0), ["step 0"], assumption_count: 8000)
  check("many causes, far away", long_chain(2000, 4000, 1), ["symptom 0"], assumption_count: 2000)
  check(
    "many symptoms, far away",
    long_chain(1, 4000, 4000),
    names("symptom", 4000),
    assumption_count: 1,
  )
  check("separate causes", separate_causes(3000), names("symptom", 3000), assumption_count: 3000)
  check("network", network(1000, 4000), ["place 1001"], assumption_count: 1001)
  check("wide link", wide_link(4000), ["place 12"], assumption_count: 4010)

  on_the_way: List<Text> = List.filled_by(10, n => "place {30 * n + 31}")
  check("ten places to get to", network(300, 2), on_the_way, assumption_count: 301)

  symptoms = names("symptom", 8000)
  check("all set aside", separate_causes(8000), [], 0, report_each(symptoms, :seen, 0))
  check("all kept", separate_causes(2000), [], 2000, report_each(symptoms[..2000], :seen, 2))
  check(
    "many tolls, far away",
    long_chain(500, 4000, 8000),
    ["step 0"],
    500,
    report_each(symptoms, :ruled_out, 1),
  )
  check(
    "tolls along a route",
    network(500, 2000),
    ["place 501"],
    501,
    report_each(names("place", 501), :ruled_out, 1),
  )

  dark = report_each(names("light", 1500), :ruled_out, 1)
  check("tolls in a vote", wide_vote(500), ["alarm"], 2000, dark)

  repeats: List<Text> = List.filled(10_000, "symptom 0")
  both_ways = report_each(repeats, :seen, 1) + report_each(repeats, :ruled_out, 1)
  check("one fact, many reports", separate_causes(1), [], 0, both_ways)
}
