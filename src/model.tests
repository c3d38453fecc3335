// Works out what the command should say about a batch, by README.md's rules. Nothing here uses the
// program's code.
import ./batches { Batch, Goods, Purchase, Truck, Wanted }

data Fill { notice: Text, code: Text, count: Int }
data Slot { order: Purchase, line: Wanted, fills: List<Fill> = [] }
data Load { truck: Truck, goods: Goods, left: Int }

pub type Model { batch: Batch, slots: List<Slot>, loads: List<Load> }

fn Slot.shipped(self) -> Int { @fills.sum(fill => fill.count) }

fn Slot.owed(self) -> Int {
  if @line.code == "CRATE" { 0 } else { @line.count - @shipped() }
}

fn Slot.substitutes(self) -> List<Fill> { @fills.filter(fill => fill.code != @line.code) }
fn Slot.notices(self) -> List<Text> { Set.of(@fills.map(fill => fill.notice)).keys() }

fn oldest_first(orders: [Purchase]) -> List<Purchase> {
  orders.sorted_by(order => (order.placed, order.number[..], order.buyer[..]))
}

fn turn(truck: Truck) -> (Int, Int, Str) { (truck.day, truck.hour, truck.number) }

pub fn Model.new(batch: Batch) -> Model {
  var slots = oldest_first(batch.purchases)
    .flat_map(order => order.lines.sorted_by(line => line.number).map(line => Slot { order, line }))
  var loads = batch.trucks
    .sorted_by(truck => turn(truck))
    .flat_map(truck => truck.goods.map(goods => Load { truck, goods, left: goods.count }))
  for round in 0..8 {
    // The last two rounds are for goods that name nothing.
    if round == 6 { slots.sort_by(slot => slot.line.since) }

    for edit load in loads {
      for place in 0..2 {
        for edit slot in slots {
          count = min(load.left, slot.owed())
          if count > 0 and round_and_place(load, slot) == (round, place) {
            slot.fills.push(Fill { notice: load.truck.number, code: load.goods.code, count })
            load.left -= count
          }
        }
      }
    }
  }

  Model { batch, slots, loads }
}

fn names(load: Load, slot: Slot) -> Bool {
  load.truck.buyer == slot.order.buyer
    and load.goods.aim.orders == [slot.order.number]
    and load.goods.aim.line == slot.line.number
}

// The place says which of the goods' orders the line is on.
fn round_and_place(load: Load, slot: Slot) -> (Int, Int)? {
  (goods, aim) = (load.goods, load.goods.aim)
  if load.truck.buyer != slot.order.buyer or goods.code == "CRATE" or slot.line.code == "CRATE" {
    return none
  }

  late = if goods.code == slot.line.code { 0 } else { 1 }
  if aim.line is not none {
    is_newer = slot.line.since.0 > max(slot.order.placed.0, load.truck.day)
    if is_newer and late == 1 and goods.instead_of != slot.line.code { return none }
    return if names(load, slot) { (late, 0) } else { none }
  }

  if (goods.instead_of else goods.code) != slot.line.code { return none }
  if not aim.orders.is_empty() {
    return (2 * aim.orders.size + late, try aim.orders.find(slot.order.number))
  }

  if slot.line.since.0 <= load.truck.day { (6 + late, 0) } else { none }
}

fn Model.slots_of(self, order: Purchase) -> List<Slot> {
  @slots.filter(slot => slot.order == order).sorted_by(slot => slot.line.number)
}

fn Model.owed_on(self, order: Purchase) -> Int { @slots_of(order).sum(slot => slot.owed()) }

// Returns the report's lines that aren't blank, with one space between columns.
pub fn Model.report(self) -> List<Text> {
  orders = oldest_first(@batch.purchases)
  var lines = orders.flat_map(order => @order_report(order))
  if not @batch.amendments.is_empty() { lines.push("Amendments to orders") }
  for one in @batch.amendments.sorted_by(one => (one.buyer[..], one.order[..], one.at)) {
    at = "2027-01-0{one.at.0} 0{one.at.1}:00:00"
    lines.push("{one.order} from {one.buyer}: {one.number} of {at} {one.effect}")
  }

  leftovers = @loads.filter(load => load.left > 0)
  if not leftovers.is_empty() {
    lines += ["Shipped but not credited", "Buyer Notice Line Code Product Count Reason"]
  }

  for load in leftovers {
    what = "{load.goods.number} {product(load.goods.code)} {load.left}"
    lines.push("{load.truck.buyer} {load.truck.number} {what} {@reason(load)}")
  }

  if not @batch.replaced.is_empty() { lines.push("Notices that don't count") }
  for one in @batch.replaced.sorted_by(one => turn(one.truck)) {
    verb = if one.is_canceled { "canceled" } else { "replaced" }
    lines.push("{version(one.truck)} was {verb} by {version(one.by)}")
  }

  if not @batch.orphans.is_empty() { lines.push("Corrections with no original") }
  for one in @batch.orphans.sorted_by(one => turn(one.truck)) {
    verb = if one.is_canceled { "cancels" } else { "replaces" }
    lines.push("{version(one.truck)} from DEPOT {verb} {one.names}")
  }

  short = orders.count(order => @owed_on(order) > 0)
  owed = @slots.sum(slot => slot.owed())
  var totals: List<Text> = [some_of(orders.size, "order"), "{short} short"]
  canceled = orders.count(order => order.is_canceled)
  if canceled > 0 { totals.push("{canceled} canceled") }
  lines + ["{totals.join(", ")}, {some_of(owed, "bottle")} owed"]
}

fn Model.order_report(self, order: Purchase) -> List<Text> {
  title = "Order {order.number} of 2027-01-0{order.placed.0} from {order.buyer}"
  if order.is_canceled { return ["{title}: canceled"] }

  owed = @owed_on(order)
  standing = if owed == 0 { "complete" } else { "{some_of(owed, "bottle")} owed" }
  var notes = List<Text>()
  var lines: List<Text> = [
    "{title}: {standing}",
    "Line Code Product Ordered Shipped Substituted Owed Notices",
  ]

  for slot in @slots_of(order) {
    line = slot.line
    start = "{line.number} {product(line.code)}"
    if line.code == "CRATE" {
      lines.push("{start} {some_of(line.count, "crate")} - - -")
      continue
    }

    swapped = slot.substitutes().sum(fill => fill.count)
    figures = "{start} {line.count} {slot.shipped() - swapped} {swapped} {slot.owed()}"
    lines.push(([figures] + slot.notices()).join(" "))
    for fill in slot.substitutes() {
      what = "{some_of(fill.count, "bottle")} of {name_of(fill.code)} ({fill.code})"
      notes.push("Line {line.number}: {fill.notice} substituted {what}")
    }
  }

  lines + notes
}

fn Model.reason(self, load: Load) -> Text {
  if load.goods.code == "CRATE" { return "returnable crates" }

  aim = load.goods.aim
  for number in aim.orders {
    named = @batch.purchases.first_where(
      order => order.buyer == load.truck.buyer and order.number == number
    ) else return "order {number} wasn't found"
    if named.is_canceled { return "order {number} was canceled" }
    if aim.line is some(line)
        and named.past_lines.any(had => had.number == line)
        and not named.lines.any(has => has.number == line) {
      return "line {line} of order {number} was deleted"
    }
  }

  if @slots.any(slot => round_and_place(load, slot) is not none) { return "more than was ordered" }
  line = aim.line else return "not ordered"
  if @slots.any(slot => names(load, slot) and slot.line.code != "CRATE") {
    "line {line} of order {aim.orders[0]} was amended later"
  } else {
    "order {aim.orders[0]} has no drink on line {line}"
  }
}

// Returns the day and the hour of the buyer's latest message, whether or not it counts.
fn Model.latest_for(self, buyer: Str) -> (Int, Int) {
  trucks = @batch.trucks + @batch.replaced.map(one => one.truck) + @batch.cancellations
  times = @batch.purchases.filter(order => order.buyer == buyer).map(order => order.placed)
    + @batch.amendments.filter(one => one.buyer == buyer).map(one => one.at)
    + trucks.filter(truck => truck.buyer == buyer).map(truck => (truck.day, truck.hour))
  times.max() else panic("the buyer has an order")
}

// Returns the segments of an order's response, from its DTM to its UNS.
pub fn Model.response(self, order: Purchase) -> Text {
  (day, hour) = @latest_for(order.buyer)
  var segments: List<Text> = [
    "DTM+137:2027010{day}0{hour}00:203",
    "RFF+ON:{escaped(order.number)}",
    "NAD+BY+{order.buyer}",
    "NAD+SU+DEPOT",
  ]
  for slot in @slots_of(order) {
    line = slot.line
    if line.code == "CRATE" {
      segments += ["LIN+{line.number}+4+{line.written}:EN", "QTY+21:{line.count}:PCE"]
      continue
    }

    is_exact = slot.owed() == 0 and slot.substitutes().is_empty()
    segments.push("LIN+{line.number}+{if is_exact { 5 } else { 3 }}+{line.written}:EN")

    // There are two drinks.
    segments += slot.substitutes().first_items(1).map(fill => "PIA+3+{fill.code}")
    segments += ["QTY+21:{line.count}:BO", "QTY+12:{slot.shipped()}:BO", "QTY+83:{slot.owed()}:BO"]
    segments += slot.notices().map(number => "RFF+AAK:{escaped(number)}")
  }

  segments.join("'\n") + "'\nUNS+S'"
}

fn escaped(value: Str) -> Text {
  value.replace("?", "??").replace("+", "?+").replace(":", "?:").replace("'", "?'")
}

fn name_of(code: Str) -> Text { code[..1] + code[1..].lower_ascii() }
fn product(code: Str) -> Text { "{code} {name_of(code)}" }
fn some_of(count: Int, noun: Str) -> Text { "{count} {noun}{if count == 1 { "" } else { "s" }}" }
fn version(truck: Truck) -> Text { "{truck.number} of 2027-01-0{truck.day} 0{truck.hour}:00:00" }
