// The report for people. Text from the input may hold control characters, which are never printed.
import printf
import time
import unicode
import ./drafts { Outcome }
import ./history { Entry }
import ./leftovers { Leftover, Reason }
import ./statement { Orphan, Statement, Superseded }
import ./statuses { LineStatus, OrderStatus, adds_up }

pub fn report(statement: Statement) -> Text {
  var sections = statement.orders.map(order => order_section(order))
  if not statement.amendments.is_empty() { sections.push(amendment_section(statement.amendments)) }
  if not statement.leftovers.is_empty() { sections.push(leftover_section(statement.leftovers)) }
  if not statement.superseded.is_empty() { sections.push(superseded_section(statement.superseded)) }
  if not statement.orphans.is_empty() { sections.push(orphan_section(statement.orphans)) }
  sections.push(summary(statement.orders))
  sections.join("\n")
}

fn order_section(order: OrderStatus) -> Text {
  heading = order.heading
  owed = owed_on(order)
  standing = if order.is_canceled {
    "canceled"
  } else if owed == 0 {
    "complete"
  } else {
    "{bottles(owed)} owed"
  }

  var text = plain(
    "Order {heading.number} of {time.date(heading.issued)} from {heading.buyer.id}: {standing}"
  )
  if order.is_canceled { return text }

  var rows: List<List<Text>> = [
    ["Line", "Code", "Product", "Ordered", "Shipped", "Substituted", "Owed", "Notices"],
  ]
  rows.append(order.lines.map(line => line_row(line)))
  text.add(unicode.format_table(rows, [:right, :left, :left, :right, :right, :right, :right]))
  for line in order.lines {
    for delivery in line.deliveries {
      product = delivery.substitute else continue
      text.add(
        plain(
          "Line {line.item.number}: {delivery.notice} substituted {bottles(delivery.bottles)} of {product.name} ({product.code})"
        )
      )
    }
  }

  text
}

fn line_row(line: LineStatus) -> List<Text> {
  // A drink's row has its own figures, and those shipped, substituted and owed make up the order.
  claim if line.product.kind is :drink and adds_up(line) {
    substituted = line.deliveries.filter(one => one.substitute is not none).sum(one => one.bottles)
    result.size == 8
      and result[0] == signed_decimal(line.item.number)
      and result[1] == line.product.code
      and result[3] == signed_decimal(line.ordered)
      and result[4] == signed_decimal(line.ordered - line.owed - substituted)
      and result[5] == signed_decimal(substituted)
      and result[6] == signed_decimal(line.owed)
  }

  start: List<Text> = ["{line.item.number}", line.product.code, line.product.name]
  if line.product.kind is :crate {
    return start + [counted(line.ordered, "crate"), "-", "-", "-"]
  }

  start + [
    "{line.ordered}",
    "{line.delivered() - line.substituted()}",
    "{line.substituted()}",
    "{line.owed}",
    line.notices().join(" "),
  ]
}

fn amendment_section(entries: [Entry]) -> Text {
  lines = entries.map(entry => {
    heading = entry.amendment
    plain("{entry.order} from {heading.buyer.id}: {heading.version()} {effect(entry.outcome)}")
  })

  "Amendments to orders\n" + lines.join("")
}

fn effect(outcome: Outcome) -> Text {
  match outcome {
    :replaced(false) => "replaced it"
    :replaced(true) => "replaced it, with no original"
    :canceled(false) => "canceled it"
    :canceled(true) => "canceled it, with no original"
    :changed => "changed it"
    :skipped(:no_order) => "wasn't applied: no such order"
    :skipped(:canceled_order) => "wasn't applied: the order is canceled"
    :skipped(:no_line(number)) => "wasn't applied: no line {number}"
    :skipped(:line_exists(number)) => "wasn't applied: line {number} already exists"
    :skipped(:other_product(number)) => "wasn't applied: line {number} has another product"
  }
}

fn leftover_section(leftovers: [Leftover]) -> Text {
  var rows: List<List<Text>> = [["Buyer", "Notice", "Line", "Code", "Product", "Count", "Reason"]]
  for leftover in leftovers {
    shipment = leftover.shipment
    rows.push([
      shipment.buyer,
      shipment.notice,
      "{shipment.number}",
      shipment.product.code,
      shipment.product.name,
      "{leftover.count}",
      explanation(leftover.reason),
    ])
  }

  "Shipped but not credited\n"
    + unicode.format_table(rows, [:left, :left, :right, :left, :left, :right])
}

fn explanation(reason: Reason) -> Text {
  match reason {
    :crates => "returnable crates"
    :surplus => "more than was ordered"
    :not_ordered => "not ordered"
    :unknown_order(order) => "order {order} wasn't found"
    :canceled_order(order) => "order {order} was canceled"
    :unknown_line(order, number) => "order {order} has no drink on line {number}"
    :deleted_line(order, number) => "line {number} of order {order} was deleted"
    :amended_line(order, number) => "line {number} of order {order} was amended later"
  }
}

fn superseded_section(superseded: [Superseded]) -> Text {
  lines = superseded.map(one => {
    verb = if one.is_canceled { "canceled" } else { "replaced" }
    plain("{one.notice.version()} was {verb} by {one.by.version()}")
  })

  "Notices that don't count\n" + lines.join("")
}

fn orphan_section(orphans: [Orphan]) -> Text {
  lines = orphans.map(one => {
    verb = if one.is_cancellation { "cancels" } else { "replaces" }
    plain("{one.notice.version()} from {one.notice.supplier.id} {verb} {one.names}")
  })

  "Corrections with no original\n" + lines.join("")
}

fn summary(orders: [OrderStatus]) -> Text {
  short = orders.count(order => owed_on(order) > 0)
  owed = orders.sum(order => owed_on(order))
  canceled = orders.count(order => order.is_canceled)
  any_canceled = if canceled == 0 { "" } else { ", {canceled} canceled" }
  "{counted(orders.size, "order")}, {short} short{any_canceled}, {bottles(owed)} owed\n"
}

// Enough lines of 15 digits would overflow an Int.
fn owed_on(order: OrderStatus) -> i128 { order.lines.sum(line => i128(line.owed)) }

// There are no thousands separators, since a Brazilian reads a comma as a decimal mark.
fn counted(count: i128, noun: Str) -> Text {
  if count == 1 { "1 {noun}" } else { "{count} {noun}s" }
}

fn bottles(count: i128) -> Text { counted(count, "bottle") }

fn plain(line: Str) -> Text { printf.replace_control_chars(line) + "\n" }
