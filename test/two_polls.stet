// Draws 200 racks of 40 hosts, and two doubtful polls that disagree on a few dozen of those. The
// first ten explanations have to come in time, at the costs that are worked out rack by rack.
import random { Rng }
import ./harness/searches { check_costs }
import ./models/cases { Case }
import ./reference/sums { all_of, one_of }

const core_cost = 90

// A host has the prices of the reports that it's up and that it's down.
data Host { crash: Int, cable: Int, up: List<Int> = [], down: List<Int> = [] }
data Rack { switch: Int, power: Int, hosts: List<Host> }

fn case_of(racks: [Rack]) -> Case {
  var case = Case {}
  case.may_assume("core", core_cost)
  for r, rack in racks {
    case.may_assume("switch {r}", rack.switch)
    case.may_assume("power {r}", rack.power)
    for cause in ["switch {r}", "power {r}", "core"] { case.add_rule([cause], "cut {r}") }
    for h, host in rack.hosts {
      case.may_assume("crash {r}/{h}", host.crash)
      case.may_assume("cable {r}/{h}", host.cable)
      for cause in ["cut {r}", "crash {r}/{h}", "cable {r}/{h}"] {
        case.add_rule([cause], "down {r}/{h}")
      }

      for price in host.up { case.doubt("down {r}/{h}", :ruled_out, price) }
      for price in host.down { case.doubt("down {r}/{h}", :seen, price) }
    }
  }

  case
}

// A cause can only be assumed if it's behind a host that was seen to be down.
fn Host.costs(self) -> List<Int> {
  if @down.is_empty() { return [0] }
  [@down.sum(), @crash + @up.sum(), @cable + @up.sum()]
}

fn Rack.price_of_cut(self) -> Int { @hosts.sum(host => host.up.sum()) }

fn Rack.costs(self) -> List<Int> {
  if @hosts.all(host => host.down.is_empty()) { return [0] }
  cut: List<Int> = [@switch + @price_of_cut(), @power + @price_of_cut()]
  one_of([cut, all_of(@hosts.map(host => host.costs()))])
}

fn costs_of(racks: [Rack]) -> List<Int> {
  core: List<Int> = [core_cost + racks.sum(rack => rack.price_of_cut())]
  one_of([core, all_of(racks.map(rack => rack.costs()))])
}

// Each cost and price is up to `jitter` higher than usual. The older poll finds the first few racks
// dead, and the newer one contradicts it on the same number of hosts in each of the first `spread`.
data Polls { older: Int, newer: Int, jitter: Int, dead: Size, spread: Size, is_in_order: Bool }

fn draw(edit rng: Rng, polls: Polls) -> List<Rack> {
  var racks = List<Rack>()
  for r in 0..200 {
    var hosts = List<Host>()
    for h in 0..40 {
      [crash, cable, older, newer] = [10, 15, polls.older, polls.newer].map(
        usual => usual + rng.below(polls.jitter + 1)
      ) else panic("there are four")
      is_disputed = r < polls.spread and h < 48 / polls.spread
      agreeing: List<Int> = [older]
      against: List<Int> = if is_disputed { [newer] } else { [] }
      (up, down) = if r < polls.dead { (against, agreeing) } else { (agreeing, against) }
      hosts.push(Host { crash, cable, up, down })
    }

    if not polls.is_in_order { rng.shuffle(edit hosts) }
    racks.push(Rack {
      switch: 30 + rng.below(polls.jitter + 1),
      power: 40 + rng.below(polls.jitter + 1),
      hosts,
    })
  }

  if not polls.is_in_order { rng.shuffle(edit racks) }
  racks
}

fn main() {
  var rng = random.new(1)
  for spread in [1, 2, 3, 4, 6, 8, 10, 12, 16, 24, 48] {
    for _ in 0..20 {
      polls = Polls {
        older: [1, 5, 8, 10, 12, 15, 25, 100][rng.below(8)],
        newer: [5, 10, 20, 25, 40, 1000][rng.below(6)],
        jitter: [0, 0, 3, 20][rng.below(4)],
        dead: [0, 0, 1, 5][rng.below(4)],
        spread,
        is_in_order: rng.below(2) == 0,
      }

      racks = draw(edit rng, polls)
      check_costs("{polls}", case_of(racks), costs_of(racks))
    }
  }
}
