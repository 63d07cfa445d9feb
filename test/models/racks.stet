// Racks of hosts that share a core. A host is down if it has crashed or lost its cable, or if its
// rack is cut off by the switch, the power or the core.
import ./cases { Case }

pub const rack_count = 200
pub const hosts_per_rack = 40
pub const host_count = rack_count * hosts_per_rack
pub const core_cost = 90

// A host has the costs of its causes, and the prices of the reports that it's up and that it's
// down.
pub data Host { crash: Int = 10, cable: Int = 15, up: List<Int> = [], down: List<Int> = [] }
pub data Rack { switch: Int = 30, power: Int = 40, hosts: List<Host> }

// These have the usual costs, and no reports.
pub fn plain_racks() -> Case {
  case_of(List.filled(rack_count, Rack { hosts: List.filled(hosts_per_rack, Host {}) }))
}

// The hosts are numbered through all the racks.
pub fn case_of(racks: [Rack]) -> Case {
  var case = Case {}
  case.may_assume("core", core_cost)
  for r, rack in racks {
    case.may_assume("switch {r}", rack.switch)
    case.may_assume("power {r}", rack.power)
    for cause in ["switch {r}", "power {r}", "core"] { case.add_rule([cause], "cut {r}") }
    for slot, host in rack.hosts {
      h = r * hosts_per_rack + slot
      case.may_assume("crash {h}", host.crash)
      case.may_assume("cable {h}", host.cable)
      for cause in ["cut {r}", "crash {h}", "cable {h}"] { case.add_rule([cause], "down {h}") }

      for price in host.up { case.doubt("down {h}", :ruled_out, price) }
      for price in host.down { case.doubt("down {h}", :seen, price) }
    }
  }

  case
}
