// Quantities as messages state them, before the product table turns them into bottles.

// EDIFACT gives a quantity up to 15 digits, so a response couldn't state a larger one.
pub const max_count = 999_999_999_999_999

pub type Count = Int where 0 <= it <= max_count
pub type Numerator = i128 where it >= 0
pub type Denominator = Int where 1 <= it <= max_count + 1
pub type Unit = bottle | case | pallet

// The amount is a fraction, so that 2.5 pallets is exact.
pub data Quantity { numerator: Numerator, denominator: Denominator = 1, unit: Unit }

// A piece is whatever the line's bar code is printed on.
pub table unit_for_code(code: Str, is_under_case_code: Bool) -> Unit? {
  "" or "EA" or "PCE" | false => :bottle
  "" or "EA" or "PCE" | true  => :case
  "BO"                | _     => :bottle
  "CS"                | _     => :case
  "PF" or "PX"        | _     => :pallet
  _                   | _     => none
}

// Reads up to 15 digits. EDIFACT allows either a point or a comma as the decimal mark.
pub fn Quantity.parse(amount: Str, unit: Unit) -> Quantity? {
  // The amount is its digits without the mark, over 10 for each digit after it.
  claim if result is some(quantity) {
    mark = amount.bytes.find_where(byte => byte is '.' | ',') else amount.size
    decimals = if mark < amount.size { amount.bytes[mark + 1..] } else { [] }
    quantity.numerator == value_of_digits(amount.bytes[..mark] + decimals, 10)
      and quantity.denominator == 10.power(decimals.size)
      and quantity.unit == unit
  }

  (whole, after_mark) = amount.cut(if amount.has(',') { ',' } else { '.' })
  fraction = after_mark else ""
  digits = whole + fraction
  if digits.size > 15 { return none }

  Quantity { numerator: try digits.parse_digits(10), denominator: 10.pow(fraction.size), unit }
}

pub fn Quantity.times(self, packs: Count) -> Quantity? {
  // It's only refused if the amount is too large, however many decimals it's written with.
  claim (result is none) == (@numerator * packs > max_count * @denominator)

  numerator = try @numerator.checked_mul(packs)
  if numerator > i128(max_count) * @denominator { return none }
  Quantity { ..self, numerator }
}

expect Quantity.parse("0120", :case) == Quantity { numerator: 120, unit: :case }

expect Quantity.parse(each("2.5", "2,5"), :pallet)
  == Quantity { numerator: 25, denominator: 10, unit: :pallet }

expect Quantity.parse(each("999999999999999", ".999999999999999"), :bottle)?.numerator == max_count

expect Quantity.parse(
  each("", ".", "-1", "+1", "1e3", "1 ", "1.000,5", "1.0.0", "1000000000000000"),
  :case,
) is none

expect Quantity { numerator: 4, unit: :case }.times(3)?.numerator == 12
expect Quantity { numerator: max_count, unit: :case }.times(each(2, max_count)) is none
expect unit_for_code(each("", "BO", "EA", "PCE"), false) == :bottle
expect unit_for_code(each("", "CS", "EA", "PCE"), true) == :case
expect unit_for_code("CS", false) == :case and unit_for_code("BO", true) == :bottle
expect unit_for_code(each("PF", "PX"), each(false, true)) == :pallet
expect unit_for_code("CR", each(false, true)) is none
