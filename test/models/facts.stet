// Short ways to name many facts, and to report on them.
import abduce { Report, Side }

pub fn names(prefix: Str, count: Size) -> List<Text> { List.filled_by(count, n => "{prefix} {n}") }

pub fn report(fact: Str, side: Side, price: Int) -> Report<Text> { Report { fact, side, price } }

pub fn report_each(facts: [Text], side: Side, price: Int) -> List<Report<Text>> {
  facts.map(fact => report(fact, side, price))
}

pub fn side_of(is_seen: Bool) -> Side {
  if is_seen { :seen } else { :ruled_out }
}
