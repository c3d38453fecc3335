// An order as it stands between two amendments, and what one amendment does to it.
import ./amendments { Amendment }
import ./fields { Heading }
import ./interchange { Route }
import ./orders { Order, OrderLine }

pub type Draft {
  route: Route,
  heading: Heading,
  lines: Map<Int, OrderLine> = Map(),
  // the numbers of all lines that were taken out, even if they came back
  is_canceled: Bool = false,
  removed: Set<Int> = Set(),
}

pub type Outcome = replaced(is_stand_in: Bool) | canceled(is_stand_in: Bool)

pub fn Draft.of(original: Order) -> Draft {
  Draft {
    route: original.route,
    heading: original.heading,
    lines: Map.of(original.lines, line => (line.item.number, line)),
  }
}

pub fn Draft.finished(self) -> Order {
  deleted = @removed.keys().filter(number => not @lines.has(number))
  Order {
    route: @route,
    heading: @heading,
    lines: @lines.values(),
    deleted,
    is_canceled: @is_canceled,
  }
}

// `order` is none if there's no original, and nothing has stood in for it yet.
pub fn apply(edit order: Draft?, amendment: Amendment) -> Outcome {
  is_stand_in = order is none
  match amendment.action {
    :replace(route, lines) => {
      draft = order.take() else Draft { route, heading: amendment.heading }
      order = draft.reissued(lines, is_canceled: false)
      :replaced(is_stand_in)
    }
    :cancel(route) => {
      draft = order.take() else Draft { route, heading: amendment.heading }
      order = draft.reissued([], is_canceled: true)
      :canceled(is_stand_in)
    }
  }
}

fn Draft.reissued(take self, lines: [OrderLine], is_canceled: Bool) -> Draft {
  @removed.extend(@lines.keys())
  @lines = Map.of(lines, line => (line.item.number, @dated(line)))
  @is_canceled = is_canceled
  self
}

// Returns an amendment's line with the time that it gets in this order.
fn Draft.dated(self, line: OrderLine) -> OrderLine {
  if @lines.get(line.item.number) is some(known) and known.item.code == line.item.code {
    return OrderLine { ..line, ordered_at: known.ordered_at }
  }

  OrderLine { ..line, ordered_at: max(line.ordered_at, @heading.issued) }
}
