// An order as it stands between two amendments, and what one amendment does to it.
import ./amendments { Amendment, LineChange, are_distinct }
import ./headings { Heading }
import ./interchange { Route }
import ./orders { Order, OrderLine }
import ./products { Catalog }
import ./ties { are_apart }

part draft_rules

pub type Draft {
  route: Route,
  heading: Heading,
  lines: Map<Int, OrderLine> = Map(),
  removed: Set<Int> = Set(),  // all lines that were taken out, even if they came back
  is_canceled: Bool = false,
}
  claim every number, line in @lines { line.item.number == number }
  claim if @is_canceled { @lines.is_empty() }

pub type Outcome =
  | replaced(is_stand_in: Bool)
  | canceled(is_stand_in: Bool)
  | changed
  | skipped(Misfit)

// Why a change doesn't fit.
pub type Misfit = no_order | canceled_order | no_line(Int) | line_exists(Int) | other_product(Int)

pub fn Draft.of(original: Order) -> Draft {
  claim is_open(result)
  claim every _, line in result.lines { original.lines.has(line) }
  claim every number: Int {
    is_as_listed(line_in(result, number), number, original.lines)
  }

  Draft {
    route: original.route,
    heading: original.heading,
    lines: Map.of(original.lines, line => (line.item.number, line)),
  }
}

pub fn Draft.finished(self) -> Order {
  claim is_final(result, self)

  deleted = @removed.keys().filter(number => not @lines.has(number))
  Order {
    route: @route,
    heading: @heading,
    lines: @lines.values(),
    deleted,
    is_canceled: @is_canceled,
  }
}

// `order` is none if there's no original, and nothing has stood in for it yet.
pub fn apply(edit order: Draft?, amendment: Amendment, catalog: Catalog) -> Outcome {
  claim is_step(old order, amendment, order, catalog)
  claim (result is :skipped(_)) == not fits(amendment, old order, catalog)
  claim if amendment.action is :change(changes) {
    deletes_only_named(changes, old order, order, catalog)
  }

  claim if has_no_early_line(old order) { has_no_early_line(order) }
  claim keeps_dates(old order, order, catalog)
  claim if old order is some(before) {
    order is some(after) and after.heading == before.heading and after.route == before.route
  }

  is_stand_in = order is none
  match amendment.action {
    :replace(route, lines) => {
      draft = order.take() else Draft { route, heading: amendment.heading }
      order = draft.reissued(lines, catalog, is_canceled: false)
      :replaced(is_stand_in)
    }
    :cancel(route) => {
      draft = order.take() else Draft { route, heading: amendment.heading }
      order = draft.reissued([], catalog, is_canceled: true)
      :canceled(is_stand_in)
    }
    :change(changes) => {
      edit draft = order else return :skipped(:no_order)
      if draft.misfit(changes, catalog) is some(reason) { return :skipped(reason) }
      draft.change(changes, catalog)
      :changed
    }
  }
}

fn Draft.reissued(take self, lines: [OrderLine], catalog: Catalog, is_canceled: Bool) -> Draft {
  proved require lines.is_empty() or not is_canceled
  claim every number: Int { is_as_listed(result.lines.get(number), number, lines) }

  @removed.extend(@lines.keys())
  @lines = Map.of(lines, line => (line.item.number, @dated(line, catalog)))
  @is_canceled = is_canceled
  self
}

fn Draft.change(edit self, changes: [LineChange], catalog: Catalog) {
  proved require are_distinct(changes) and not @is_canceled
  claim has_made(changes, old @lines, @lines)

  for done, change in changes {
    invariant has_made(changes[..done], old @lines, @lines)

    match change {
      :add(line) | :restate(line) => @lines[line.item.number] = @dated(line, catalog)
      :delete(number, _) => {
        @lines.swap_remove(number)
        @removed.add(number)
      }
    }
  }
}

// No two of the changes are to one line, so all can be checked before any is made.
fn Draft.misfit(self, changes: [LineChange], catalog: Catalog) -> Misfit? {
  if @is_canceled { return :canceled_order }

  for change in changes {
    number = change.number()
    match change {
      :add(_) => if @lines.has(number) { return :line_exists(number) }
      :restate(_) | :delete(_, none) => if not @lines.has(number) { return :no_line(number) }
      :delete(_, some(code)) => {
        line = @lines.get(number) else return :no_line(number)
        if not is_for(line, code, catalog) { return :other_product(number) }
      }
    }
  }

  none
}

// Returns an amendment's line with the time that it gets in this order.
fn Draft.dated(self, line: OrderLine, catalog: Catalog) -> OrderLine {
  if @lines.get(line.item.number) is some(known) and is_for(known, line.item.code, catalog) {
    return OrderLine { ..line, ordered_at: known.ordered_at }
  }

  OrderLine { ..line, ordered_at: max(line.ordered_at, @heading.issued) }
}

fn is_for(line: OrderLine, code: Str, catalog: Catalog) -> Bool {
  claim result == is_named_by(line, code, catalog)

  catalog.product_code(line.item.code) == catalog.product_code(code)
}
