import ./headings { Party }
import ./samples { only_message, order_text, reading_refusal, sample_catalog }

const sample =
  order_text("PO1", "LIN+01++COLA:EN'IMD+F++:::Cola'QTY+59:6'QTY+21:10:CS'LIN+5++GIN'QTY+21:3'")

fn order_refusal(from: Str, to: Str) -> Text { reading_refusal(sample.replace(from, to)) }

test "an order is read, and segments that aren't needed are skipped" {
  order = read_order(only_message(sample), sample_catalog())
  expect order.heading.number == "PO1" and "{order.heading.issued}" == "2027-01-04T00:00:00.000Z"
  expect order.heading.buyer == Party { id: "SHOP", agency: "9" }
  expect order.heading.supplier == Party { id: "DEPOT", agency: "9" }
  expect order.lines == [
    OrderLine {
      item: Item { number: 1, code: "COLA", code_type: "EN" },
      quantity: Quantity { numerator: 10, unit: :case },
      ordered_at: order.heading.issued,
    },
    OrderLine {
      item: Item { number: 5, code: "GIN", code_type: "" },
      quantity: Quantity { numerator: 3, unit: :bottle },
      ordered_at: order.heading.issued,
    },
  ]
}

test "an order with no function is an original" {
  expect order_refusal("PO1+9", "PO1") == "accepted"
}

test "an order with a wrong heading is refused" {
  expect order_refusal("BGM", "FTX") == "segment 2 (UNH): expected BGM after it"
  expect order_refusal("PO1+9", "PO1+4")
    == "segment 3 (BGM): an order's function must be 9 (original), 5 (replace) or 1 (cancel)"
  expect order_refusal("PO1", "") == "segment 3 (BGM): it needs a document number"
  expect order_refusal("DTM+137", "DTM+2") == "segment 3 (BGM): it needs DTM+137"
  expect order_refusal(":102", ":718")
    == "segment 4 (DTM): expected a real date, in format 102, 203 or 204"
  expect order_refusal("BY+SHOP", "BY+") == "segment 5 (NAD): it needs an id"
  expect order_refusal("NAD+SU", "NAD+BY") == "segment 6 (NAD): NAD+BY is given twice"
}

test "an order with a wrong line is refused" {
  expect order_refusal("LIN+5", "LIN+1") == "segment 11 (LIN): the order already has a line 1"
  expect order_refusal("LIN+5", "LIN+A")
    == "segment 11 (LIN): the line number must be a whole number"
  expect order_refusal("GIN", "") == "segment 11 (LIN): it needs a product code"
  expect order_refusal("GIN", each("GIN+1:1", "GIN+1", "GIN+:1"))
    == "segment 11 (LIN): sub-lines aren't supported"
  expect order_refusal("QTY+21:3", "QTY+1:3") == "segment 11 (LIN): it needs QTY+21"
  expect order_refusal("QTY+59", "QTY+21") == "segment 10 (QTY): QTY+21 is given twice"
  expect order_refusal(":CS", ":LTR") == `segment 10 (QTY): unknown unit "LTR"`
  expect order_refusal("21:3", "21:-3")
    == "segment 12 (QTY): the quantity must be a number of up to 15 digits, with no sign"
}

test "pieces are cases under a case code" {
  unit = each("", ":EA", ":PCE")
  lines = "LIN+1++COLA6'QTY+21:2{unit}'LIN+2++COLA'QTY+21:2{unit}'LIN+3++COLA6'QTY+21:2:BO'"
  order = read_order(only_message(order_text("PO1", lines)), sample_catalog())
  expect order.lines.map(line => line.quantity.unit) == [:case, :bottle, :bottle]
}
