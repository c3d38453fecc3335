// Refuses amendments whose order would matter, if their times don't give it.
import ./amendments { Amendment }
import ./orders { OrderKey }
import ./problem { Problem }

// What an amendment acts on, in its order.
type Scope = whole_order | some_lines | line(Int)

// Each order's amendments have to be sorted by time.
pub fn check_ties(amendments: [Amendment]) {
  // For each scope, the position of the amendment so far that may be the latest.
  var latest = Map<(OrderKey, Scope), Size>()
  for at, amendment in amendments {
    order = amendment.order_key()
    for scope in rival_scopes(amendment) {
      rival = amendments[latest.get((order, scope)) else continue]
      if amendment.heading.issued <= rival.latest_time { fail tie(rival, amendment) }
    }

    for scope in own_scopes(amendment) {
      edit known = latest.get_or_insert((order, scope), at)
      if amendments[known].latest_time < amendment.latest_time { known = at }
    }
  }
}

fn own_scopes(amendment: Amendment) -> List<Scope> {
  :change(changes) = amendment.action else return [:whole_order]
  changes.map(change => Scope.line(change.number())) + [:some_lines]
}

// Returns the scopes of the amendments that can't share a time with this one.
fn rival_scopes(amendment: Amendment) -> List<Scope> {
  :change(changes) = amendment.action else return [:whole_order, :some_lines]
  changes.map(change => Scope.line(change.number())) + [:whole_order]
}

fn tie(first: Amendment, second: Amendment) -> Problem {
  both = "{first.heading.version()} and {second.heading.version()}"
  problem = Problem { message: "{both} may have the same time, so neither is the later one" }
  problem.inside("order {first.order} from {first.heading.buyer.id}")
}
