// What an amendment has to do to an order, in the terms that claims use.
part of drafts

pub spec fn line_in(order: Draft?, number: Int) -> OrderLine? { (try order).lines.get(number) }
pub spec fn is_open(order: Draft?) -> Bool { order is some(draft) and not draft.is_canceled }

pub spec fn has_no_early_line(order: Draft?) -> Bool {
  draft = order else return true
  every _, line in draft.lines { draft.heading.issued <= line.ordered_at }
}

// A line keeps its date while its number and product stay, under either of that product's codes.
spec fn keeps_dates(before: Draft?, after: Draft?, catalog: Catalog) -> Bool {
  every number: Int {
    if line_in(before, number) is some(had)
        and line_in(after, number) is some(has)
        and catalog.are_one_product(had.item.code, has.item.code) {
      has.ordered_at == had.ordered_at
    }
  }
}

// The order has the draft's lines, and no others.
pub spec fn is_final(finished: Order?, standing: Draft?) -> Bool {
  draft = standing else return finished is none
  finished is some(order)
    and order.route == draft.route
    and order.heading == draft.heading
    and order.is_canceled == draft.is_canceled
    and order.lines == draft.lines.values()
}

// An amendment that fits is applied whole, and any other not at all.
pub spec fn is_step(before: Draft?, amendment: Amendment, after: Draft?, catalog: Catalog) -> Bool {
  if not fits(amendment, before, catalog) { return identical(after, before) }
  after is not none
    and is_open(after) == (amendment.action is not :cancel(_))
    and every number: Int {
      if acts_on(amendment, number) {
        leaves(amendment, number, line_in(after, number))
      } else {
        line_in(after, number) == line_in(before, number)
      }
    }
}

pub spec fn fits(amendment: Amendment, order: Draft?, catalog: Catalog) -> Bool {
  :change(changes) = amendment.action else return true
  is_open(order)
    and every change in changes { fits_line(change, line_in(order, change.number()), catalog) }
}

spec fn fits_line(change: LineChange, line: OrderLine?, catalog: Catalog) -> Bool {
  had = line else return change is :add(_)
  match change {
    :add(_) => false
    :restate(_) | :delete(_, none) => true
    :delete(_, some(code)) => is_named_by(had, code, catalog)
  }
}

// Only final lines have to be in the table, so a line may be named by a code that isn't.
spec fn is_named_by(line: OrderLine, code: Str, catalog: Catalog) -> Bool {
  line.item.code == code or catalog.are_one_product(line.item.code, code)
}

// A line only goes by a deletion of its number, which names its product or none.
spec fn deletes_only_named(
  changes: [LineChange],
  before: Draft?,
  after: Draft?,
  catalog: Catalog,
) -> Bool {
  every number: Int {
    if line_in(before, number) is some(had) and line_in(after, number) is none {
      any change in changes {
        change is :delete(deleted, code)
          and deleted == number
          and (code is none or (code is some(named) and is_named_by(had, named, catalog)))
      }
    }
  }
}

pub spec fn acts_on(amendment: Amendment, number: Int) -> Bool {
  :change(changes) = amendment.action else return true
  any change in changes { change.number() == number }
}

// The line with this number is as the amendment states it, or is gone if that's what it says.
pub spec fn leaves(amendment: Amendment, number: Int, line: OrderLine?) -> Bool {
  match amendment.action {
    :replace(_, lines) => is_as_listed(line, number, lines)
    :cancel(_) => line is none
    :change(changes) => every change in changes {
      if change.number() == number { is_as_changed(line, change) }
    }
  }
}

pub spec fn is_as_listed(line: OrderLine?, number: Int, lines: [OrderLine]) -> Bool {
  if line is none {
    return every stated in lines { stated.item.number != number }
  }

  any stated in lines { stated.item.number == number and is_as_stated(line, stated) }
}

spec fn has_made(
  changes: [LineChange],
  before: Map<Int, OrderLine>,
  after: Map<Int, OrderLine>,
) -> Bool {
  (every change in changes { is_as_changed(after.get(change.number()), change) })
    and every number: Int {
      after.get(number) == before.get(number) or any change in changes { change.number() == number }
    }
}

spec fn is_as_changed(line: OrderLine?, change: LineChange) -> Bool {
  match change {
    :add(stated) | :restate(stated) => is_as_stated(line, stated)
    :delete(_, _) => line is none
  }
}

spec fn is_as_stated(line: OrderLine?, stated: OrderLine) -> Bool {
  line is some(own) and own.item == stated.item and own.quantity == stated.quantity
}

// Changes that may share a time give the same products and quantities, whichever goes first.
pub proof fn either_may_go_first(
  a: Amendment,
  b: Amendment,
  start: Draft?,
  after_a: Draft?,
  after_b: Draft?,
  a_then_b: Draft?,
  b_then_a: Draft?,
  catalog: Catalog,
) {
  require are_apart(a, b)
  require is_step(start, a, after_a, catalog) and is_step(after_a, b, a_then_b, catalog)
  require is_step(start, b, after_b, catalog) and is_step(after_b, a, b_then_a, catalog)
  claim fits(a, start, catalog) == fits(a, after_b, catalog)
    and fits(b, start, catalog) == fits(b, after_a, catalog)
  claim every number: Int {
    (one, other) = (line_in(a_then_b, number), line_in(b_then_a, number))
    one?.item == other?.item and one?.quantity == other?.quantity
  }
}
