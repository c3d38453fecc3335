// Which notices count: first by their headings alone, and then in whole runs.
import random
import server/scenarios
import ./headings { Function, Heading, Party }
import ./main { expect_refusal }
import ./samples {
  notice_text, order_text, owed, pallet_order, refusal, short_truck, statement_for,
}

fn version(
  number: Str,
  function: Function,
  hour: Int,
  replaces: Text? = none,
  supplier: Str = "DEPOT",
) -> Notice {
  heading = Heading {
    number,
    issued: Moment.epoch() + 1h * hour,
    buyer: Party { id: "SHOP", agency: "" },
    supplier: Party { id: supplier, agency: "" },
  }

  Notice { heading, function, replaces, latest_time: heading.issued, contents: :readable([]) }
}

fn conflict_among(notices: [Notice]) -> Text {
  _ = fates(notices) catch problem { return problem.message }
  "accepted"
}

const original = version("A", :original, 1)

test "a replacement beats its original, even if it's dated earlier or comes first" {
  replacement = version("A", :replacement, each(0, 1, 2))
  expect fates([original, replacement]) == [:superseded(1), :counts]
  expect fates([replacement, original]) == [:counts, :superseded(0)]
}

test "the latest replacement wins, under the same number or new ones" {
  expect fates([original, version("A", :replacement, 3), version("A", :replacement, 2)])
    == [:superseded(1), :counts, :superseded(1)]
  expect fates([version("B", :replacement, 3, "A"), version("C", :replacement, 2, "A")])
    == [:counts, :superseded(0)]
}

test "a chain is followed, whatever its times" {
  expect fates([
    original,
    version("B", :replacement, 3, "A"),
    version("C", :replacement, each(2, 3, 4), "B"),
  ]) == [:superseded(2), :superseded(2), :counts]
}

test "of two rival chains, only the one that ends later counts" {
  expect fates([
    version("D", :replacement, 3, "B"),
    version("B", :replacement, 9, "A"),
    version("C", :replacement, 4, "A"),
  ]) == [:superseded(2), :superseded(2), :counts]
}

test "canceling a replacement doesn't bring the original back" {
  expect fates([original, version("B", :replacement, 2, "A"), version("B", :cancellation, 3)])
    == [:superseded(2), :superseded(2), :cancels]
}

test "a notice that's sent twice counts once" {
  expect fates([original, original]) == [:counts, :repeats]
}

test "unrelated notices all count" {
  others = [version("B", :replacement, 1), version("A", :replacement, 2, supplier: "OTHER")]
  expect fates([original] + others) == [:counts, :counts, :counts]
  expect fates([]) == []
}

test "a conflict is refused, until a replacement settles it" {
  later = version("A", :replacement, 9)
  twins = [original, version("A", :original, 2)]
  expect conflict_among(twins) == "notice A: two different originals have this number"
  expect fates(twins + [later]) == [:superseded(2), :superseded(2), :counts]

  tied = [version("A", :replacement, 2), version("A", :cancellation, 2)]
  expect conflict_among(tied)
    == "notice A: another replacement has the same time, so neither is the later one"
  expect fates(tied + [later]) == [:superseded(2), :superseded(2), :counts]

  expect conflict_among([version("A", :replacement, 1, "B"), version("B", :replacement, 2, "A")])
    == "notice A: its replacements replace each other in a circle"
}

type Number = a | b | c | d
type Hour = Int where 0 <= it <= 5
data Sketch { number: Number, function: Function, hour: Hour, replaces: Number? }

fn counted(notices: [Notice]) -> List<Notice>? {
  found = fates(notices) catch _ { return none }
  var kept = List<Notice>()
  for at, notice in notices {
    if found[at] is :counts { kept.push(notice) }
  }

  kept.sorted_by(notice => notice.heading.number[..])
}

test "arrival order and resending change nothing, and a number counts at most once" (
  sketches: List<Sketch>,
) {
  notices = sketches.first_items(6).map(sketch => {
    is_linked = sketch.function is not :original and sketch.replaces != sketch.number
    version(
      sketch.number.name,
      sketch.function,
      sketch.hour,
      if is_linked and sketch.replaces is some(other) { other.name } else { none },
    )
  })

  expect counted(notices.reversed()) == counted(notices)
  expect counted(notices + notices) == counted(notices)
  if counted(notices) is some(kept) {
    expect Set.of(kept.map(notice => name_of(notice))).size == kept.size
  }
}

test "nothing on a replaced notice counts, not even a line that the replacement leaves out" {
  truck = notice_text("DN1", "LIN+1++COLA'QTY+12:400'LIN+2++GIN'QTY+12:24'LIN+3++TYPO'QTY+12:1'")
  expect owed([pallet_order, truck, notice_text("DN1", "LIN+1++COLA'QTY+12:80'", "5")]) == [400, 24]
  expect owed([pallet_order, truck, notice_text("DN1", "LIN+1++COLA'QTY+12:80'", "1")]) == [480, 24]
}

test "a mistake in a notice's contents only matters while the notice counts" {
  wrong = notice_text("DN1", "LIN+1++COLA'QTY+12:160:LTR'")
  expect refusal([pallet_order, wrong]) == `notice DN1: segment 8 (QTY): unknown unit "LTR"`
  expect owed([pallet_order, wrong, notice_text("DN1", "LIN+1++COLA'QTY+12:80'", "5")]) == [400, 24]
  expect owed([pallet_order, wrong, notice_text("DN1", "LIN+1++COLA'", "1")]) == [480, 24]
}

test "goods can't stand in for an unknown product, on a notice that counts" {
  wrong = notice_text("DN1", "LIN+7++GIN'PIA+4+COAL'QTY+12:12'")
  expect refusal([pallet_order, wrong])
    == "notice DN1, line 7: product COAL isn't in the product table"
  expect owed([pallet_order, wrong, notice_text("DN1", "LIN+1++COLA'QTY+12:80'", "5")]) == [400, 24]
}

test "a deleted line is refused, in an order or in a notice that counts" with scenarios {
  (text, place) = each(
    (notice_text("DN1", "LIN+1+2+COLA'QTY+12:60'"), "notice DN1"),
    (order_text("PO2", "LIN+1+2+COLA'QTY+21:60'"), "more: order PO2"),
    (order_text("PO2", "LIN+1+2'"), "more: order PO2"),
  )
  expect_refusal(text, "{place}: segment 7 (LIN): the line is marked as deleted")
}

test "a line with another action counts, and a deleted one can be mended or canceled" {
  changed = notice_text("DN1", "LIN+1+{each("1", "3", "24")}+COLA'QTY+12:80'", "5")
  wrong = notice_text("DN1", "CPS+1'LIN+1++GIN'QTY+12:1'LIN+2+2+COLA'QTY+12:400'")
  expect refusal([pallet_order, wrong])
    == "notice DN1: segment 10 (LIN): the line is marked as deleted"
  expect owed([pallet_order, wrong, changed]) == [400, 24]
  expect owed([pallet_order, wrong, notice_text("DN1", "LIN+2+2+COLA'QTY+12:400'", "1")])
    == [480, 24]
}

const clocks: List<Text> = ["000000", "0900", "235959"]

test "a missing time never decides which correction wins" (seed: u32) {
  var rng = random.new(seed), sent = List<Text>(), timed = List<Text>()
  for at in 0..2 + rng.below(3) {
    (number, function) = ("DN{rng.below(2)}", ["9", "5", "5", "1"][rng.below(4)])
    link = if function == "9" { "" } else { "RFF+ACW:DN{rng.below(3)}'" }

    // With powers of two, what's owed shows which notices count.
    contents = "{link}LIN+1++COLA'QTY+12:{2.pow(at)}'"
    (day, clock) = ("2027010{5 + rng.below(2)}", clocks[rng.below(3)])
    timed.push(notice_text(number, contents, function, day + clock))
    sent.push(
      if rng.below(2) == 0 { timed[at] } else { notice_text(number, contents, function, day) }
    )
  }

  is_accepted = refusal(sent) == "accepted"
  expect is_accepted == (refusal(sent.reversed()) == "accepted")
  if is_accepted {
    expect owed([pallet_order] + sent) == owed([pallet_order] + timed)
  }
}

test "a cancellation with no time ties with a replacement of that day" with scenarios {
  replacement = notice_text("DN1", "LIN+1++COLA'QTY+12:50'", "5", "202701050900")
  expect_refusal(
    short_truck + replacement + notice_text("DN1", "", "1", "20270105"),
    "notice DN1: it has no time, and another correction has the same day, so neither is the later one",
  )
}

test "a correction with no time ties all day, until one of a later day settles it" {
  (function, rival_function) = each(("5", "5"), ("5", "1"), ("1", "5"))
  untimed = notice_text("DN2", "RFF+ACW:DN1'", function, "20270105")
  rival = notice_text(each("DN2", "DN3"), "RFF+ACW:DN1'", rival_function, "20270105{each(clocks)}")
  expect refusal(each([untimed, rival], [rival, untimed])).ends_with("neither is the later one")

  next_day = each("20270106", "202701060000")
  later = notice_text("DN2", "RFF+ACW:DN1'LIN+1++COLA'QTY+12:80'", "5", next_day)
  expect owed([pallet_order, untimed, later, rival, later]) == [400, 24]
}

test "a correction with no time beats an original, and a number that it names" {
  (function, link) = each(("9", "DN2"), ("9", "DN1"), ("5", "DN1"))
  at = each("20270105", "202701050900", "202701060900")
  earlier = notice_text(link, "LIN+1++COLA'QTY+12:400'", function, at)
  untimed = notice_text("DN2", "RFF+ACW:{link}'LIN+1++COLA'QTY+12:80'", "5", "20270105")
  expect owed([pallet_order, earlier, untimed]) == [400, 24]
}

test "corrections with no original are sorted by supplier, whoever their buyers are" {
  ours = notice_text("DN2", "RFF+AAK:DN1'", "1")
  theirs = notice_text("DN2", "", "5").replace("SU+DEPOT", "SU+OTHER").replace("BY+SHOP", "BY+BAR")
  expect statement_for(each([ours, theirs, ours], [theirs, ours])).orphans
      .map(one => "{one.notice.supplier.id} {one.names}")
    == ["DEPOT DN1", "OTHER DN2"]
}
