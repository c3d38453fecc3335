import ./leftovers { Reason }
import ./samples {
  cancellation_text, change_text, notice_text, order_text, product_table, replacement_text,
  statement_for, table_with_cases,
}

const order = order_text("PO1", "LIN+1++COLA'QTY+21:100'LIN+2++GIN'QTY+21:2:CS'")
const cut = replacement_text("PO1", "LIN+1++COLA'QTY+21:60'", "202701050900")

// Returns each final line's number, product and what's owed, or why the files are refused.
fn standing(files: [Text], table_text: Str = product_table) -> Text {
  statement = statement_for(files, table_text) catch problem { return problem.message }
  statement.orders
    .flat_map(status => status.lines.map(line => "{line.item.number} {line.item.code} {line.owed}"))
    .join(", ")
}

test "a replacement takes the place of all lines, even if it's dated before the original" {
  replacement = replacement_text("PO1", "LIN+3++GIN'QTY+21:5'", each("20270101", "20270105"))
  expect standing(each([order, replacement], [replacement, order, replacement])) == "3 GIN 5"
}

test "replacements are applied by time" {
  later = replacement_text("PO1", "LIN+1++COLA'QTY+21:70'", each("20270105090001", "20270106"))
  expect standing(each([order, cut, later], [later, cut, order])) == "1 COLA 70"
}

test "an amendment is only for its own buyer's order" {
  theirs = cut.replace("SHOP", "BAR").replace("21:60", "21:7")
  expect standing([order, theirs]) == "1 COLA 100, 2 GIN 24, 1 COLA 7"
  expect standing([order, theirs, cut]) == "1 COLA 60, 1 COLA 7"
}

test "an order keeps the heading and the addresses of its original, or of its stand-in" {
  first = each(order, cut, cancellation_text("PO1"))
  later = replacement_text("PO1", "", "20270106").replace("DEPOT", "OTHER")
  (before, after) = (statement_for([first]).orders[0], statement_for([later, first]).orders[0])
  expect after.heading == before.heading and after.route == before.route
}

test "two replacements that may have one time are refused, whatever comes later" {
  (at, lines) = each(("202701050900", ""), ("20270105", ""), ("20270105", "LIN+1++COLA'QTY+21:60'"))
  rival = replacement_text("PO1", lines, at)
  refusal = standing([order, cut, rival, replacement_text("PO1", "", "20270109")])
  expect refusal.starts_with("order PO1 from SHOP: PO1 of 2027-01-05 ")
  expect refusal.ends_with("09:00:00 may have the same time, so neither is the later one")
}

test "a replacement doesn't settle two different originals" {
  expect standing([cut, order, order.replace("100", "99")])
    == "segment 3 (BGM): there's already a different order PO1"
}

test "only the final lines are checked against the product table, but all have to be readable" {
  wrong = each("LIN+1++RUM'QTY+21:1'", "LIN+1++COLA'QTY+21:0.5'")
  expect standing([order_text("PO1", wrong), replacement_text("PO1", wrong, "20270104"), cut])
    == "1 COLA 60"
  expect standing([order, replacement_text("PO1", wrong)]).starts_with("order PO1, line 1: ")
  expect standing([order, replacement_text("PO1", "LIN+1++COLA'", "20270104"), cut])
    == "segment 7 (LIN): it needs QTY+21"
}

test "a line keeps its date while its number and product stay" {
  lines = "LIN+1++COLA:EN'QTY+21:60'LIN+2++COLA'QTY+21:6'LIN+3++GIN'QTY+21:24'"
  truck = notice_text("DN1", "LIN+1++COLA'QTY+12:99'LIN+2++GIN'QTY+12:99'")
  expect standing([order, replacement_text("PO1", lines, "20270106"), truck])
    == "1 COLA 0, 2 COLA 6, 3 GIN 24"
  expect standing([order, replacement_text("PO1", lines, "20270105235959"), truck])
    == "1 COLA 0, 2 COLA 0, 3 GIN 0"
}

test "a line is never older than its order" {
  early = replacement_text("PO1", "LIN+3++GIN'QTY+21:5'", "20270101")
  truck = notice_text("DN1", "LIN+1++GIN'QTY+12:5'", at: "20270103")
  expect standing([order, early, truck]) == "3 GIN 5"
}

// Returns why some of 99 bottles of gin for line 2 of PO1 are left over.
fn reason_on_line_2(files: [Text]) -> Reason {
  truck = notice_text("DN1", "LIN+1++GIN'QTY+12:99'RFF+ON:PO1:2'")
  statement_for(files + [truck]).leftovers[0].reason
}

test "a line that a replacement leaves out is deleted, until it comes back" {
  expect reason_on_line_2([order, cut]) == :deleted_line("PO1", 2)
  expect reason_on_line_2([cut]) == :unknown_line("PO1", 2)
  back = replacement_text("PO1", "LIN+2++GIN'QTY+21:1'", "20270106")
  expect reason_on_line_2([order, cut, back]) == :surplus
  expect reason_on_line_2([order, cut, back.replace("GIN", "CRATE")]) == :unknown_line("PO1", 2)
}

test "a cancellation's lines aren't read, so they can't make two copies differ" {
  unreadable = cancellation_text("PO1", contents: "LIN+x+2'LIN+1++RUM'QTY+21:-1'")
  statement = statement_for([unreadable, order, cancellation_text("PO1")])
  expect statement.orders.map(status => (status.is_canceled, status.lines.size)) == [(true, 0)]
  expect statement.amendments.size == 1
}

test "a cancellation ties with a replacement" {
  expect standing([order, cut, cancellation_text("PO1", each("20270105", "202701050900"))])
    .ends_with("neither is the later one")
}

test "a replacement reopens a canceled order, with lines of its own date" {
  files = [order, cancellation_text("PO1", "20270104"), cut]
  truck = notice_text("DN1", "LIN+1++COLA'QTY+12:9'", at: "20270104")
  expect standing(files + [truck]) == "1 COLA 60"
  expect reason_on_line_2(files) == :deleted_line("PO1", 2)
}

fn outcomes(files: [Text]) -> List<Outcome> {
  statement_for(files).amendments.map(entry => entry.outcome)
}

test "a change adds, restates and deletes lines, and leaves the others" {
  change = change_text("CH1", "LIN+0+1+GIN'QTY+21:1:CS'LIN+1+3+COLA'QTY+21:10:CS'LIN+2+4'")
  expect standing([change, order, change]) == "0 GIN 12, 1 COLA 60, 2 GIN 24"
  expect outcomes([change, order, change]) == [:changed]

  deletion = change_text("CH1", "LIN+2+2+GIN'", "20270106")
  expect standing([deletion, order, change]) == "0 GIN 12, 1 COLA 60"
  expect reason_on_line_2([order, deletion]) == :deleted_line("PO1", 2)
}

test "a change is skipped whole, for its first line that doesn't fit" {
  (misfit, reason) = each(
    ("LIN+7+2'", Outcome.skipped(:no_line(7))),
    ("LIN+7+2+GIN'", Outcome.skipped(:no_line(7))),
    ("LIN+1+2+GIN'", Outcome.skipped(:other_product(1))),
    ("LIN+7+3+RUM'QTY+21:1'", Outcome.skipped(:no_line(7))),
    ("LIN+1+1+COLA'QTY+21:1'", Outcome.skipped(:line_exists(1))),
  )
  files = [cut, change_text("CH1", "LIN+2+1+GIN'QTY+21:1'{misfit}LIN+0+2'", "20270106")]
  expect outcomes(files)[1] == reason
  expect standing(files) == "1 COLA 60"
  expect reason_on_line_2(files) == :unknown_line("PO1", 2)
}

test "a change needs an open order" {
  change = change_text("CH1", "LIN+1+2'", "20270103")
  expect outcomes([order, change]) == [:changed]
  expect outcomes([order, change.replace("SHOP", "BAR")]) == [:skipped(:no_order)]
  expect outcomes([cut, change]) == [:skipped(:no_order), :replaced(true)]
  expect outcomes([order, change, cancellation_text("PO1", "20270102"), cut])
    == [:canceled(false), :skipped(:canceled_order), :replaced(false)]
}

test "a restated line keeps its date, unless its product changed or it was deleted in between" {
  truck = notice_text("DN1", "LIN+1++COLA'QTY+12:60'", at: "20270104")
  (first, action, owed) = each(("3+COLA'QTY+21:0", 3, 0), ("3+GIN'QTY+21:1", 3, 60), ("2", 1, 60))
  changes = [
    change_text("CH1", "LIN+1+{first}'"),
    change_text("CH2", "LIN+1+{action}+COLA'QTY+21:60'", "20270106"),
  ]
  expect standing([order, truck] + changes) == "1 COLA {owed}, 2 GIN 24"
}

// Restates line 1 on the day after the truck left, by each kind of amendment in turn.
fn each_restatement(code: Str) -> Text {
  line = "LIN+1+3+{code}'QTY+21:60:BO'"
  each(change_text("CH9", line, "20270106"), replacement_text("PO1", line, "20270106"))
}

test "a line keeps its date when it moves to its product's other code, but not to another's" {
  original = order_text("PO1", "LIN+1++{each("COLA", "COLA6")}'QTY+21:1'")
  truck = notice_text("DN1", "LIN+1++COLA'QTY+12:60'LIN+2++GIN'QTY+12:60'")
  (code, owed) = each(("COLA", 0), ("COLA6", 0), ("GIN", 60), ("GIN12", 60))
  expect standing([original, truck, each_restatement(code)], table_with_cases) == "1 {code} {owed}"
}

test "a line that's mended from an unknown code to a case code is new" {
  original = order_text("PO1", "LIN+1++COLA7'QTY+21:1'")
  truck = notice_text("DN1", "LIN+1++COLA'QTY+12:60'")
  expect standing([original, truck, each_restatement("COLA6")], table_with_cases) == "1 COLA6 60"
}

test "a deletion takes out just the product that it names, as the line then stands" {
  // Each code has its product. The table has neither RUM nor PORT.
  codes: List<(Text, Text)> = [
    ("COLA", "cola"),
    ("COLA6", "cola"),
    ("GIN12", "gin"),
    ("RUM", "rum"),
    ("PORT", "port"),
  ]
  (first, had, named) = (each(codes), each(codes), each(codes))
  files = [
    order_text("PO1", "LIN+1++{first.0}'QTY+21:1'"),
    each_restatement(had.0),
    change_text("CH1", "LIN+1+2+{named.0}:EN'", "20270107"),
    change_text("CH2", "LIN+1+2'", "20270108"),
  ]
  [_, deletion, next] = statement_for(files, table_with_cases).amendments else panic("three")
  expect (deletion.outcome is :changed) == (named.1 == had.1)
  expect (next.outcome is :changed) == (named.1 != had.1)
}

test "another drink fills a named line, unless that's of a later day than the order and the notice" {
  (truck_at, amended_at, reason) = each(
    ("202701050800", "20270105235959", Reason.surplus),
    ("20270105235959", "20270106", Reason.amended_line("PO1", 2)),
    ("20270103", "20270104235959", Reason.surplus),
    ("20270103", "20270105", Reason.amended_line("PO1", 2)),
  )
  line = "LIN+2+3+COLA'QTY+21:6'"
  amendment = each(change_text("CH1", line, amended_at), replacement_text("PO1", line, amended_at))
  truck = notice_text("DN1", "LIN+1++GIN'QTY+12:9'RFF+ON:PO1:2'", at: truck_at)
  expect statement_for([order, amendment, truck]).leftovers[0].reason == reason
  expect statement_for([order, amendment.replace("COLA", "CRATE"), truck]).leftovers[0].reason
    == :unknown_line("PO1", 2)
}
