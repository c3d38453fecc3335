// Builds order lines and shipments for the tests. The code CRATE is a crate, and the rest are
// drinks.
import time { Date }
import ./ledger { Line, Shipment }
import ./products { Product }
import ./quantity { Count }
import ./references { Reference }

fn product(code: Str) -> Product {
  kind = if code == "CRATE" { products.Kind.crate } else { :drink }
  Product { code, name: code, kind, bottles_per_case: none, cases_per_pallet: none }
}

fn january(day: Int) -> Date {
  Date.of(2027, 1, day) else panic("the test gives a real day")
}

pub fn ordered(
  count: Count,
  code: Str,
  order: Str = "A",
  number: Int = 1,
  day: Int = 1,
  buyer: Str = "SHOP",
) -> Line {
  Line {
    buyer,
    order,
    order_day: january(day),
    number,
    ordered_at: january(day).start_of_day(),
    product: product(code),
    count,
  }
}

pub fn shipped(
  count: Count,
  code: Str,
  reference: Reference = :unnamed,
  substitute_for: Text? = none,
  day: Int = 9,
  buyer: Str = "SHOP",
) -> Shipment {
  Shipment {
    buyer,
    notice: "DN",
    number: 1,
    day: january(day),
    product: product(code),
    count,
    reference,
    substitute_for,
  }
}
