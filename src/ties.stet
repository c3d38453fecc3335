// Refuses amendments whose order would matter, if their times don't give it.
import ./amendments { Amendment }
import ./orders { OrderKey }
import ./problem { Problem }

part proofs/ties

// What an amendment acts on, in its order.
type Scope = whole_order | some_lines | line(Int)

pub fn check_ties(amendments: [Amendment]) {
  proved require are_by_time(amendments)
  claim succeeds == has_no_tie(amendments, amendments.size)

  // For each scope, the position of the amendment so far that may be the latest.
  var latest = Map<(OrderKey, Scope), Size>()
  for at, amendment in amendments {
    invariant has_no_tie(amendments, at)
    invariant has_sources(latest, amendments, at) and covers(latest, amendments, at)

    order = amendment.order_key()
    for scope in rival_scopes(amendment) {
      rival = amendments[latest.get((order, scope)) else continue]
      if amendment.heading.issued <= rival.latest_time { fail tie(rival, amendment) }
    }

    prove every done in 0..at { not are_tied(amendments[done], amendment) }
    scopes = own_scopes(amendment)
    for done, scope in scopes {
      invariant has_sources(latest, amendments, at + 1) and covers(latest, amendments, at)
      invariant every earlier in 0..done {
        is_covered(latest, amendments, amendment, scopes[earlier])
      }

      edit known = latest.get_or_insert((order, scope), at)
      if amendments[known].latest_time < amendment.latest_time { known = at }
    }
  }
}

pub spec fn are_by_time(amendments: [Amendment]) -> Bool {
  every later, second in amendments {
    every earlier in 0..later {
      first = amendments[earlier]
      if first.order_key() == second.order_key() { first.heading.issued <= second.heading.issued }
    }
  }
}

// No two of the first `count` are tied.
pub spec fn has_no_tie(amendments: [Amendment], count: Int) -> Bool {
  every later, second in amendments {
    every earlier in 0..later { later >= count or not are_tied(amendments[earlier], second) }
  }
}

spec fn are_tied(a: Amendment, b: Amendment) -> Bool {
  a.order_key() == b.order_key()
    and a.heading.issued <= b.latest_time
    and b.heading.issued <= a.latest_time
    and not are_apart(a, b)
}

// Both are changes, and they act on no line in common.
pub spec fn are_apart(a: Amendment, b: Amendment) -> Bool {
  a.action is :change(ours) and b.action is :change(theirs) and every our in ours {
    every their in theirs { our.number() != their.number() }
  }
}

fn own_scopes(amendment: Amendment) -> List<Scope> {
  claim every scope: Scope { result.has(scope) == is_own(amendment, scope) }

  :change(changes) = amendment.action else return [:whole_order]
  changes.map(change => Scope.line(change.number())) + [:some_lines]
}

// Returns the scopes of the amendments that can't share a time with this one.
fn rival_scopes(amendment: Amendment) -> List<Scope> {
  claim every scope: Scope { result.has(scope) == is_rival(amendment, scope) }

  :change(changes) = amendment.action else return [:whole_order, :some_lines]
  changes.map(change => Scope.line(change.number())) + [:whole_order]
}

fn tie(first: Amendment, second: Amendment) -> Problem {
  both = "{first.heading.version()} and {second.heading.version()}"
  problem = Problem { message: "{both} may have the same time, so neither is the later one" }
  problem.inside("order {first.order} from {first.heading.buyer.id}")
}
