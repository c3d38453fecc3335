// Makes up orders, amendments and trucks, and writes them as EDIFACT. Each line's total and
// reference, what each amendment does and which notices count are known from how they were made.
// Nothing here uses the program's code.
import random { Rng }

pub type DayAndHour = (Int, Int)

// `code` is the product's own, and `written` is the one in its LIN.
pub data Wanted { number: Int, code: Text, written: Text, count: Int, since: DayAndHour }

pub data Purchase {
  buyer: Text,
  number: Text,
  placed: DayAndHour,
  lines: List<Wanted> = [],
  past_lines: List<Wanted> = [],
  is_canceled: Bool = false,
}

pub data Amendment { buyer: Text, order: Text, at: DayAndHour, number: Text, effect: Text }

// With no orders, the goods name nothing.
pub data Aim { orders: List<Text> = [], line: Int? = none }
pub data Goods { number: Int, code: Text, count: Int, aim: Aim, instead_of: Text? }
pub data Truck { buyer: Text, number: Text, day: Int, hour: Int, goods: List<Goods> }
pub data Replaced { truck: Truck, by: Truck, is_canceled: Bool }
pub data Orphan { truck: Truck, names: Text, is_canceled: Bool }

pub data Batch {
  has_case_codes: Bool,
  purchases: List<Purchase> = [],  // as they finally stand
  amendments: List<Amendment> = [],
  trucks: List<Truck> = [],  // those that count
  cancellations: List<Truck> = [],
  replaced: List<Replaced> = [],
  orphans: List<Orphan> = [],  // the last words of dispatches whose original was never sent
  interchanges: List<Text> = [],
}

const buyers: List<Text> = ["SHOP", "BAR"]
const order_numbers: List<Text> = ["PO+1", "PO'2", "PO?*3"]
const codes: List<Text> = ["COLA", "COLA", "GIN", "GIN", "CRATE"]
const default_advice = ":+.? '"

fn pick(edit rng: Rng, choices: [Text]) -> Text { choices[rng.below(choices.size)] }

// A seed gives the same goods with case codes as without.
pub fn Batch.new(seed: u32, has_case_codes: Bool) -> Batch {
  var rng = random.new(seed), batch = Batch { has_case_codes }
  for buyer in buyers {
    for number in order_numbers { batch.add_purchase(edit rng, buyer, number) }
  }

  for dispatch in 0..=rng.below(6) { batch.add_dispatch(edit rng, "DN:{dispatch}") }
  rng.shuffle(edit batch.interchanges)
  batch
}

// Adds an order, which may be lost, and perhaps amendments, which may be dated before it.
fn Batch.add_purchase(edit self, edit rng: Rng, buyer: Str, number: Str) {
  var purchase: Purchase? = none
  if rng.below(4) > 0 {
    blank = Purchase { buyer, number, placed: (1 + rng.below(4), 0) }
    purchase = @send_order(edit rng, blank, "9", blank.placed)
  }

  var day = 1
  for hour in 0..rng.below(2) * rng.below(6) {
    day += rng.below(2)
    var amendment = Amendment { buyer, order: number, at: (day, hour), number, effect: "" }
    if rng.below(2) == 0 {
      amendment.number = "CH{rng.below(9)}"
      amendment.effect = @send_change(edit rng, edit purchase, amendment)
    } else {
      function = pick(edit rng, ["5", "5", "1"])
      amendment.effect = if function == "5" { "replaced it" } else { "canceled it" }
      if purchase is none { amendment.effect += ", with no original" }
      before = purchase else Purchase { buyer, number, placed: amendment.at }
      purchase = @send_order(edit rng, before, function, amendment.at)
    }

    @amendments.push(amendment)
  }

  if purchase is some(final) { @purchases.push(final) }
}

// Sends an ORDERS, and returns the order as it stands after it.
fn Batch.send_order(
  edit self,
  edit rng: Rng,
  before: Purchase,
  function: Str,
  at: DayAndHour,
) -> Purchase {
  var segments = opening(before.number, function, before.buyer, at.0, at.1)
  var lines = List<Wanted>()
  for line in line_numbers(edit rng, 4) { lines.push(@want(edit rng, line, "", at, edit segments)) }
  @send(edit rng, "ORDERS", segments)

  if function == "1" { lines.clear() }
  Purchase { ..before.with_lines(lines), is_canceled: function == "1" }
}

// Sends an ORDCHG, and returns what the report should say of it.
fn Batch.send_change(
  edit self,
  edit rng: Rng,
  edit purchase: Purchase?,
  amendment: Amendment,
) -> Text {
  var segments = opening(amendment.number, "4", amendment.buyer, amendment.at.0, amendment.at.1)
  segments.push("RFF|ON^{amendment.order}")
  var lines: List<Wanted> = copy purchase?.lines else [], misfits = List<Text>()
  for line in line_numbers(edit rng, 3) {
    had: Text? = lines.first_where(wanted => wanted.number == line)?.code
    is_there = had is not none
    is_misfit = rng.below(6) == 0
    if is_misfit {
      misfits.push(if is_there { "line {line} already exists" } else { "no line {line}" })
    }

    action = if is_there == is_misfit { "1" } else { pick(edit rng, ["2", "3"]) }
    lines.retain(wanted => wanted.number != line)
    if action != "2" {
      lines.push(@want(edit rng, line, action, amendment.at, edit segments))
    } else if rng.below(2) == 0 {
      segments.push("LIN|{line}|2")
    } else {
      code = pick(edit rng, codes)
      segments.push("LIN|{line}|2|{@either_code(edit rng, code)}")
      if had != code { misfits.push("line {line} has another product") }
    }

    if rng.below(4) == 0 {
      _ = @want(edit rng, 1 + rng.below(4), "4", amendment.at, edit segments)
    }
  }

  @send(edit rng, "ORDCHG", segments)
  before = purchase else return "wasn't applied: no such order"
  if before.is_canceled { return "wasn't applied: the order is canceled" }
  if misfits.first() is some(misfit) { return "wasn't applied: {misfit}" }

  purchase = before.with_lines(lines)
  "changed it"
}

fn Purchase.with_lines(self, lines: [Wanted]) -> Purchase {
  dated = lines.map(line => {
    same = @lines.first_where(had => had.number == line.number and had.code == line.code)
    Wanted { ..line, since: same?.since else max(line.since, @placed) }
  })

  Purchase { ..self, lines: dated, past_lines: @past_lines + @lines }
}

fn line_numbers(edit rng: Rng, most: Int) -> List<Int> {
  var numbers: List<Int> = [1, 2, 3, 4]
  rng.shuffle(edit numbers)
  numbers.truncate(rng.below(most + 1))
  numbers
}

fn Batch.want(
  self,
  edit rng: Rng,
  number: Int,
  action: Str,
  at: DayAndHour,
  edit segments: List<Text>,
) -> Wanted {
  code = pick(edit rng, codes)
  written = @either_code(edit rng, code)
  (amount, count) = quantity(edit rng, code, written, 40)
  segments += ["LIN|{number}|{action}|{written}^EN", "QTY|21^{amount}"]
  Wanted { number, code, written, count, since: at }
}

fn Batch.either_code(self, edit rng: Rng, code: Str) -> Text {
  is_by_case = rng.below(2) == 0
  if is_by_case and @has_case_codes { "{code}{sizes(code).0}" } else { code }
}

// Adds an original, and up to two replacements, the last of which may be a cancellation. If there
// are any, the original may be lost.
fn Batch.add_dispatch(edit self, edit rng: Rng, first_number: Str) {
  (day, last) = (2 + rng.below(4), rng.below(3))
  is_canceled = last > 0 and rng.below(4) == 0
  first = if last > 0 and rng.below(3) == 0 { 1 } else { 0 }
  var versions = List<Truck>(), number: Text = first_number
  for version in first..=last {
    function = if version == 0 { "9" } else if version == last and is_canceled { "1" } else { "5" }

    // A new number replaces either the version before, or the first, as its rival.
    replaced: Text = if rng.below(2) == 0 { first_number } else { number }
    is_renumbered = version > 0 and rng.below(2) == 0
    if is_renumbered { number = "{first_number}-{version}" }

    buyer = pick(edit rng, buyers)
    var truck = Truck { buyer, number, day, hour: 2 * version + rng.below(2), goods: [] }
    var segments = opening(number, function, buyer, day, truck.hour)
    if is_renumbered { segments.push("RFF|ACW^{replaced}") }
    @load(edit rng, edit truck.goods, edit segments)
    versions.push(truck)
    @send(edit rng, "DESADV", segments)
    if first > 0 and version == last {
      names = if is_renumbered { replaced } else { number }
      @orphans.push(Orphan { truck, names, is_canceled })
    }
  }

  by = versions.remove(last - first)
  @replaced += versions.map(truck => Replaced { truck, by, is_canceled })
  if is_canceled { @cancellations.push(by) } else { @trucks.push(by) }
}

data Level { packs: Int, aim: Aim }

fn Batch.load(self, edit rng: Rng, edit goods: List<Goods>, edit segments: List<Text>) {
  var levels: List<Level> = [Level { packs: 1, aim: aim(edit rng, Aim {}, edit segments) }]
  @add_goods(edit rng, levels[0], false, edit goods, edit segments)
  for id in 1..=rng.below(5) {
    parent = rng.below(id)
    segments.push(if parent == 0 { "CPS|{id}" } else { "CPS|{id}|{parent}" })
    count = rng.below(4)
    if count > 0 { segments.push("PAC|{count}") }

    level = Level {
      packs: levels[parent].packs * max(count, 1),
      aim: aim(edit rng, levels[parent].aim, edit segments),
    }

    @add_goods(edit rng, level, count > 0, edit goods, edit segments)
    levels.push(level)
  }
}

fn Batch.add_goods(
  self,
  edit rng: Rng,
  level: Level,
  has_count: Bool,
  edit goods: List<Goods>,
  edit segments: List<Text>,
) {
  for _ in 0..rng.below(3) {
    (number, code) = (goods.size + 1, pick(edit rng, codes))
    written = @either_code(edit rng, code)
    (amount, count) = quantity(edit rng, code, written, 12)
    is_per_pack = has_count and rng.below(3) > 0
    segments += ["LIN|{number}||{written}", "QTY|{if is_per_pack { 52 } else { 12 }}^{amount}"]

    instead_of = if rng.below(4) == 0 { some(pick(edit rng, codes)) } else { none }
    if instead_of is some(other) { segments.push("PIA|4|{@either_code(edit rng, other)}") }

    goods.push(Goods {
      number,
      code,
      count: if is_per_pack { count * level.packs } else { count },
      aim: aim(edit rng, level.aim, edit segments),
      instead_of,
    })
  }
}

// Sometimes adds a reference, and returns the one that holds after it.
fn aim(edit rng: Rng, inherited: Aim, edit segments: List<Text>) -> Aim {
  (order, other, line) =
    (pick(edit rng, order_numbers), pick(edit rng, order_numbers), 1 + rng.below(4))
  match rng.below(12) {
    0 => {
      segments.push("RFF|ON^{order}")
      Aim { orders: [order] }
    }
    1 => {
      segments += ["RFF|ON^{order}", "RFF|ON^{other}"]
      Aim { orders: if other == order { [order] } else { [order, other] } }
    }
    2 => {
      segments.push("RFF|ON^{order}^{line}")
      Aim { orders: [order], line }
    }
    3 if inherited.orders.size == 1 => {
      segments.push("RFF|LI^{line}")
      Aim { ..inherited, line }
    }
    else => inherited
  }
}

// Returns what a case and a pallet hold, by the tables in samples.tests.
fn sizes(code: Str) -> (Int, Int) {
  match code {
    "COLA" => (6, 480)
    "GIN" => (12, 600)
    else => (1, 40)
  }
}

// Returns an amount with its unit, for a LIN with the code that's `written`, and what that comes
// to.
fn quantity(edit rng: Rng, code: Str, written: Str, most: Int) -> (Text, Int) {
  (in_case, in_pallet) = sizes(code)
  pieces = pick(edit rng, ["", "^EA", "^PCE"])
  n = rng.below(most)
  match rng.below(5) {
    0 => (if written == code { "{n}{pieces}" } else { "{n}^BO" }, n)
    1 => ("{5 * n}^BO", 5 * n)
    2 => ("{n / 20},{(n % 20 * 5).zero_pad(2)}^PF", n * in_pallet / 20)
    3 if written != code => ("{n}{pieces}", n * in_case)
    else => ("{n}^CS", n * in_case)
  }
}

fn opening(number: Str, function: Str, buyer: Str, day: Int, hour: Int) -> List<Text> {
  [
    "BGM||{number}|{function}",
    "DTM|137^2027010{day}0{hour}00^203",
    "NAD|BY|{buyer}",
    "NAD|SU|DEPOT",
  ]
}

// Sends a message once or twice. Until here, | is between elements and ^ between components.
fn Batch.send(edit self, edit rng: Rng, kind: Str, body: [Text]) {
  segments = ["UNB|UNOC^3|SHOP|DEPOT|270101^0900|1", "UNH|1|{kind}"]
    + body
    + ["UNT|{body.size + 2}|1", "UNZ|1|1"]
  for _ in 0..=rng.below(5) / 4 {
    advice = pick(edit rng, [default_advice, "+*.! ~", "?:.' \n"])
    (component, element, escape, end) = (advice[0], advice[1], advice[3], advice[5])

    // Line breaks have their own random numbers, so that a longer code changes no later message.
    var breaks = random.new(rng.below(1_000_000)), text = ""
    if advice != default_advice or rng.below(2) == 0 {
      for byte in "UNA{advice}".bytes { write(edit breaks, byte, end, edit text) }
    }

    for segment in segments {
      for byte in segment.bytes {
        if [component, element, escape, end].has(byte) {
          write(edit breaks, escape, end, edit text)
        }

        sent = if byte == '|' { element } else if byte == '^' { component } else { byte }
        write(edit breaks, sent, end, edit text)
      }

      write(edit breaks, end, end, edit text)
    }

    @interchanges.push(text)
  }
}

// A line may break before any byte, unless a line break is what ends a segment.
fn write(edit rng: Rng, byte: u8, end: u8, edit text: Text) {
  if end != '\n' and rng.below(30) == 0 { text.add(pick(edit rng, ["\r\n", "\n"])) }
  text.push_char(Char(byte))
}
