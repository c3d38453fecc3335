// What the loops in ties.stet keep true.
part of ties

spec fn is_own(amendment: Amendment, scope: Scope) -> Bool {
  :change(changes) = amendment.action else return scope is :whole_order
  scope is :some_lines or any change in changes { scope == :line(change.number()) }
}

spec fn is_rival(amendment: Amendment, scope: Scope) -> Bool {
  :change(changes) = amendment.action else return scope is :whole_order | :some_lines
  scope is :whole_order or any change in changes { scope == :line(change.number()) }
}

// Each entry is one of the first `count` amendments, with that order and scope.
spec fn has_sources(
  latest: Map<(OrderKey, Scope), Size>,
  amendments: [Amendment],
  count: Int,
) -> Bool {
  every key, at in latest {
    at < count
      and amendments.get(at) is some(source)
      and source.order_key() == key.0
      and is_own(source, key.1)
  }
}

spec fn covers(latest: Map<(OrderKey, Scope), Size>, amendments: [Amendment], count: Int) -> Bool {
  every at, amendment in amendments {
    every scope: Scope {
      if at < count and is_own(amendment, scope) {
        is_covered(latest, amendments, amendment, scope)
      }
    }
  }
}

spec fn is_covered(
  latest: Map<(OrderKey, Scope), Size>,
  amendments: [Amendment],
  amendment: Amendment,
  scope: Scope,
) -> Bool {
  latest.get((amendment.order_key(), scope)) is some(at)
    and amendments.get(at) is some(known)
    and amendment.latest_time <= known.latest_time
}
