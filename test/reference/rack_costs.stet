// Works out the ten lowest costs for some racks, one rack at a time. It shares no code with the
// package.
import ../models/racks { Host, Rack, core_cost }
import ./sums { all_of, one_of }

pub fn first_ten_costs(racks: [Rack]) -> List<Int> {
  core: List<Int> = [core_cost + racks.sum(price_of_cut)]
  one_of([core, all_of(racks.map(rack_costs))])
}

fn rack_costs(rack: Rack) -> List<Int> {
  if rack.hosts.all(host => host.down.is_empty()) { return [0] }
  cut: List<Int> = [rack.switch + price_of_cut(rack), rack.power + price_of_cut(rack)]
  one_of([cut, all_of(rack.hosts.map(host_costs))])
}

// A cause can only be assumed if it's behind a host that was seen to be down.
fn host_costs(host: Host) -> List<Int> {
  if host.down.is_empty() { return [0] }
  [host.down.sum(), host.crash + host.up.sum(), host.cable + host.up.sum()]
}

fn price_of_cut(rack: Rack) -> Int { rack.hosts.sum(host => host.up.sum()) }
