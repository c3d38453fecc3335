import random { Rng }
import server/scenarios
import ./main { expect_refusal }
import ./samples {
  cancellation_text, change_text, order_text, outcome, replacement_text, statement_for,
}

const order = order_text("PO1", "LIN+1++COLA'QTY+21:100'LIN+2++GIN'QTY+21:24'")

fn is_tie(files: [Text]) -> Bool { outcome(files).ends_with("neither is the later one") }

test "changes may share a time if they act on no line in common" {
  first = change_text("CH1", "LIN+1+2'LIN+2+4'", each("20270105", "202701050900"))
  expect not is_tie([order, first, change_text("CH2", "LIN+1+4'LIN+2+2'")])
  expect not is_tie([order, first, change_text("CH2", "LIN+1+2'", order: "PO2")])
  expect is_tie([order, first, change_text("CH2", "LIN+2+2'LIN+1+2'")])
}

test "a date alone ties with all of its day, whatever is between, and even with no order" {
  untimed = change_text("CH1", "LIN+1+2'", "20270105")
  between = change_text("CH2", "LIN+2+2'")
  (at, ties) = each(("20270104235959", false), ("20270105235959", true), ("20270106", false))
  rival = each(
    change_text("CH3", "LIN+1+2'", at),
    replacement_text("PO1", "", at),
    cancellation_text("PO1", at),
  )
  expect is_tie([rival, between, untimed]) == ties
}

test "two changes to a line that may have one time are refused, despite a later replacement"
    with scenarios {
  expect_refusal(
    change_text("CH1", "LIN+1+3+COLA:EN'QTY+21:80'")
      + change_text("CH2", "LIN+1+3+COLA:EN'QTY+21:60'", "20270105")
      + replacement_text("PO1", "LIN+1++COLA:EN'QTY+21:40'", "202701060900"),
    "order PO1 from SHOP: CH2 of 2027-01-05 00:00:00 and CH1 of 2027-01-05 09:00:00"
      + " may have the same time, so neither is the later one",
  )
}

test "a change of no lines ties with a cancellation, and the refusal names both" {
  expect outcome([order, cancellation_text("PO1"), change_text("CH1", "", "20270105")])
    == "order PO1 from SHOP: CH1 of 2027-01-05 00:00:00 and PO1 of 2027-01-05 09:00:00"
      + " may have the same time, so neither is the later one"
}

test "changes with one number and one time are listed alike, whichever file is first" {
  (fits, misfit) = (change_text("CH1", "LIN+1+2'"), change_text("CH1", "LIN+7+2'"))
  expect outcome(each([order, fits, misfit], [misfit, fits, order]))
    .contains("changed it\nPO1 from SHOP: CH1 of 2027-01-05 09:00:00 wasn't applied: no line 7\n")
}

fn any_amendment(edit rng: Rng, id: Int) -> Text {
  (line, code) = (1 + rng.below(3), ["COLA", "GIN"][rng.below(2)])
  match rng.below(8) {
    0 => cancellation_text("PO1")
    1 => replacement_text("PO1", "LIN+{line}++{code}'QTY+21:{id}'")
    else => change_text("CH{id}", "LIN+{line}+{1 + rng.below(3)}+{code}'QTY+21:{id}'")
  }
}

test "neither the order of the files nor a missing time decides the final lines" (seed: u32) {
  var rng = random.new(seed), sent = List<Text>(), timed = List<Text>()
  for id in 0..2 + rng.below(4) {
    text = any_amendment(edit rng, id)
    (day, clock) = ("2027010{3 + rng.below(3)}", ["000000", "090000", "235959"][rng.below(3)])
    timed.push(text.replace("202701050900:203", "{day}{clock}:204"))
    untimed = text.replace("202701050900:203", "{day}:102")
    sent.push(if rng.below(2) == 0 { timed[id] } else { untimed })
  }

  if rng.below(4) > 0 {
    sent.push(order)
    timed.push(order)
  }

  var shuffled = copy sent
  rng.shuffle(edit shuffled)
  expect is_tie(sent) == is_tie(shuffled)
  if is_tie(sent) { return }

  expect outcome(sent) == outcome(shuffled + sent)
  (final, final_if_timed) = (statement_for(sent).orders, statement_for(timed).orders)
  expect final.map(status => (status.is_canceled, status.lines))
    == final_if_timed.map(status => (status.is_canceled, status.lines))
}
