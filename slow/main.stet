// Measures the times that README.md gives, and checks nothing. It takes about twenty minutes,
// or you can name the kinds of model to time.
//
//     stet build slow/main.stet -o tmp/times && tmp/times votes networks
import ./doubts { time_catalogs, time_racks }
import ./networks { time_networks }
import ./trees { time_trees }
import ./votes { time_votes }

type Kind = trees | votes | networks | racks | catalogs

data UnknownKind {}

fn main() {
  named =
    Env.args().map(arg => Kind.all.first_where(kind => arg == kind.name) else fail UnknownKind {})
  for kind in Kind.all {
    if not named.is_empty() and not named.has(kind) { continue }
    match kind {
      :trees => time_trees()
      :votes => time_votes()
      :networks => time_networks()
      :racks => time_racks()
      :catalogs => time_catalogs()
    }
  }
}
