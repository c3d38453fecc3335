// Writes an order's response: an interchange with one ORDRSP message.
import codec
import sha256
import time
import ./headings { Heading, Party }
import ./interchange { Address }
import ./segments { default_advice, encode }
import ./statuses { LineStatus, OrderStatus, adds_up }

const safe_in_name = ascii_set_where(c => c is 'a'..='z' | 'A'..='Z' | '0'..='9' | '-')

// Different orders get different names, since an underscore in either part is encoded.
pub fn file_name(order: Heading) -> Text {
  "{order.buyer.id.percent_encode(safe_in_name)}_{order.number.percent_encode(safe_in_name)}.edi"
}

pub fn response(order: OrderStatus, as_of: Moment) -> List<u8> {
  (date, clock) = (time.date(as_of), time.time_of_day(as_of))
  day = "{date.year.zero_pad(4)}{date.month.zero_pad(2)}{date.day.zero_pad(2)}"
  minute = "{clock.hour.zero_pad(2)}{clock.minute.zero_pad(2)}"
  var body: List<List<u8>> = [
    encode("DTM", [["137", day + minute, "203"]]),
    encode("RFF", [["ON", order.heading.number]]),
    party("BY", order.heading.buyer),
    party("SU", order.heading.supplier),
  ]

  for line in order.lines { body.append(line_segments(line)) }
  body.push(encode("UNS", [["S"]]))
  body.push(encode("CNT", [["2", "{order.lines.size}"]]))
  contents = body.join([])

  // A receiver drops a reference that it has seen, so the reference follows the contents. Those
  // alone don't tell a canceled order from one with no lines.
  hashed = concat([contents, if order.is_canceled { "canceled" } else { "" }])
  reference = codec.hex(sha256.sha256(hashed)).upper_ascii()[..14]
  (from, to) = (address(order.route.recipient), address(order.route.sender))
  concat([
    default_advice,
    encode("UNB", [["UNOC", "3"], from, to, [day[2..], minute], [reference]]),
    encode("UNH", [["1"], ["ORDRSP", "D", "96A", "UN"]]),
    encode("BGM", [["231"], [reference], [function_for(order)]]),
    contents,
    encode("UNT", [["{body.size + 3}"], ["1"]]),  // UNH, BGM and UNT count too.
    encode("UNZ", [["1"], [reference]]),
  ])
}

fn function_for(order: OrderStatus) -> Str {
  if order.is_canceled { return "1" }
  if order.lines.all(line => is_as_ordered(line)) { "29" } else { "4" }
}

fn is_as_ordered(line: LineStatus) -> Bool { line.owed == 0 and line.substituted() == 0 }

fn line_segments(line: LineStatus) -> List<List<u8>> {
  // The buyer is told that all was shipped but what's owed, and is never sent crates as bottles.
  claim if line.product.kind is :drink and adds_up(line) {
    result[0] == item(line, if line.owed == 0 and line.substituted() == 0 { "5" } else { "3" })
      and result.has(quantity("21", line.ordered, "BO"))
      and result.has(quantity("12", line.ordered - line.owed, "BO"))
      and result.has(quantity("83", line.owed, "BO"))
  }

  claim if line.product.kind is :crate {
    result == [item(line, "4"), quantity("21", line.ordered, "PCE")]
  }

  if line.product.kind is :crate {
    return [item(line, "4"), quantity("21", line.ordered, "PCE")]
  }

  var segments: List<List<u8>> = [item(line, if is_as_ordered(line) { "5" } else { "3" })]
  for code in Set.of(line.deliveries.filter_map(delivery => delivery.substitute?.code)) {
    segments.push(encode("PIA", [["3"], [code]]))
  }

  segments.push(quantity("21", line.ordered, "BO"))
  segments.push(quantity("12", line.delivered(), "BO"))
  segments.push(quantity("83", line.owed, "BO"))
  for number in line.notices() { segments.push(encode("RFF", [["AAK", number]])) }
  segments
}

fn item(line: LineStatus, action: Str) -> List<u8> {
  encode("LIN", [["{line.item.number}"], [action], [line.item.code, line.item.code_type]])
}

fn quantity(qualifier: Str, count: Int, unit: Str) -> List<u8> {
  encode("QTY", [[qualifier, "{count}", unit]])
}

fn party(role: Str, who: Party) -> List<u8> { encode("NAD", [[role], [who.id, "", who.agency]]) }

fn address(mailbox: Address) -> List<Text> { [mailbox.id, mailbox.qualifier] }
