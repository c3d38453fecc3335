// The record of which shipped bottles are credited to which order lines. Whatever the matching
// tries, the claims on Ledger hold.
import time { Date }
import ./products { Product }
import ./quantity { Count }
import ./references { Reference }

// An order line, counted in bottles or crates.
pub data Line {
  buyer: Text,
  order: Text,
  order_day: Date,
  number: Int,
  ordered_at: Moment,  // later than the order, if an amendment asked for the product
  product: Product,
  count: Count,
}

pub fn Line.day(self) -> Date { time.date(@ordered_at) }

// A notice's line, counted in bottles or crates.
pub data Shipment {
  buyer: Text,
  notice: Text,
  number: Int,
  day: Date,
  product: Product,
  count: Count,
  reference: Reference,
  substitute_for: Text?,  // a product's own code, and never its case code
}

// `shipment` and `line` are positions in the ledger's lists.
pub data Credit { shipment: Size, line: Size, bottles: Count }

// Returns the code of the ordered product that these goods are meant for.
pub fn Shipment.meant_for(self) -> Str {
  if @substitute_for is some(code) { code } else { @product.code }
}

// The goods are for this line, by name or by product.
pub spec fn fits(shipment: Shipment, line: Line) -> Bool {
  is_wanted = (shipment.substitute_for else shipment.product.code) == line.product.code
  shipment.product.kind is :drink
    and line.product.kind is :drink
    and shipment.buyer == line.buyer
    and match shipment.reference {
      :line(order, number) => line.order == order
        and line.number == number
        and (is_wanted
          or shipment.product.code == line.product.code
          or time.date(line.ordered_at) <= line.order_day
          or time.date(line.ordered_at) <= shipment.day)
      :orders(orders) => is_wanted and orders.has(line.order)
      :unnamed => is_wanted and shipment.day >= time.date(line.ordered_at)
    }
}

pub fn Shipment.may_fill(self, line: Line) -> Bool {
  claim result == fits(self, line)

  if @product.kind is :crate or line.product.kind is :crate or @buyer != line.buyer { return false }

  match @reference {
    :line(order, number) => order == line.order and number == line.number and @may_mean(line)
    :orders(orders) => orders.has(line.order) and @meant_for() == line.product.code
    // Otherwise an old surplus would hide a new order's shortage.
    :unnamed => line.day() <= @day and @meant_for() == line.product.code
  }
}

// If a line got its product after the goods left, its number meant something else to their sender.
fn Shipment.may_mean(self, line: Line) -> Bool {
  if @product.code == line.product.code or @substitute_for == line.product.code { return true }
  line.day() <= line.order_day or line.day() <= @day
}

pub type Ledger {
  pub readonly lines: List<Line>,
  pub readonly shipments: List<Shipment>,
  pub readonly owed: List<Count>,  // for each line
  pub readonly left: List<Count>,  // for each shipment, what isn't credited
  pub readonly credits: List<Credit>,
}
  claim @owed.size == @lines.size and @left.size == @shipments.size

  // Each shipped bottle is either credited once or left over.
  claim every at, shipment in @shipments {
    credited_from(@credits, at) + @left[at] == shipment.count
  }

  // Each ordered bottle is either filled once or still owed.
  claim every at, line in @lines { credited_to(@credits, at) + @owed[at] == line.count }

  claim every credit in @credits {
    credit.bottles > 0
      and credit.shipment < @shipments.size
      and credit.line < @lines.size
      and does_no_harm(@shipments[credit.shipment], @lines[credit.line])
      and fits(@shipments[credit.shipment], @lines[credit.line])
  }

spec fn credited_from(credits: [Credit], shipment: Int) -> Int {
  credits.sum(credit => if credit.shipment == shipment { credit.bottles } else { 0 })
}

pub spec fn credited_to(credits: [Credit], line: Int) -> Int {
  credits.sum(credit => if credit.line == line { credit.bottles } else { 0 })
}

// Only drinks are credited, only to their buyer, and never against what the notice says.
spec fn does_no_harm(shipment: Shipment, line: Line) -> Bool {
  if shipment.product.kind is not :drink or line.product.kind is not :drink { return false }
  if shipment.buyer != line.buyer { return false }
  if shipment.reference is :line(order, number) {
    if order != line.order or number != line.number { return false }

    // An undeclared substitute never settles a product that an amendment asked for after it left.
    asked_for = time.date(line.ordered_at)
    if asked_for <= line.order_day or asked_for <= shipment.day { return true }
  }

  if shipment.reference is :orders(orders) and not orders.has(line.order) { return false }
  shipment.product.code == line.product.code or shipment.substitute_for == line.product.code
}

pub fn Ledger.new(take lines: List<Line>, take shipments: List<Shipment>) -> Ledger {
  owed = lines.map(line => line.count)
  left = shipments.map(shipment => shipment.count)
  Ledger { lines, shipments, owed, left, credits: [] }
}

// Credits as much of the shipment to the line as it can take, which may be nothing.
pub fn Ledger.credit(edit self, shipment: Size, line: Size) {
  require shipment < @shipments.size and line < @lines.size

  bottles = min(@left[shipment], @owed[line])
  if bottles == 0 or not @shipments[shipment].may_fill(@lines[line]) { return }

  @left[shipment] -= bottles
  @owed[line] -= bottles
  @credits.push(Credit { shipment, line, bottles })
}

pub fn Ledger.is_substitution(self, credit: Credit) -> Bool {
  @shipments[credit.shipment].product.code != @lines[credit.line].product.code
}
