// The product table, and conversion from cases and pallets.
import csv
import format { Flat }
import ./problem { Problem }
import ./quantity { Count, Quantity, Unit, max_count }
import ./segments { can_encode }

// EDIFACT gives a number of packs up to 8 digits.
pub type PackSize = Int where 1 <= it <= 99_999_999
pub type Kind = drink | crate

pub data Product {
  code: Text,
  name: Text,
  kind: Kind,
  bottles_per_case: PackSize?,
  cases_per_pallet: PackSize?,
}

pub Product is csv.Csv

// The case code isn't part of the Product, since each line of the ledger has a copy of that.
data Row { product: Flat<Product>, case_code: Text? }

Row is csv.Csv

pub type Catalog {
  by_code: Map<Text, Product>,
  cases: Map<Text, Text>,  // for each case code, its product's code
}
  claim every code, product in @by_code { product.code == code }

  // No code is both a case's and a bottle's.
  claim every case_code, code in @cases { @by_code.has(code) and not @by_code.has(case_code) }

// `stated` is one of the two codes of the row that has `code` in its `code` column.
pub spec fn Catalog.means(self, stated: Str, code: Str) -> Bool {
  @by_code.has(code) and (stated == code or @cases.get(stated) == code)
}

pub spec fn Catalog.are_one_product(self, a: Str, b: Str) -> Bool {
  any code: Text { @means(a, code) and @means(b, code) }
}

pub spec fn Catalog.lists(self, stated: Str, product: Product) -> Bool {
  @means(stated, product.code) and @by_code.get(product.code) == product
}

pub fn Catalog.parse(text: Str) -> Catalog {
  // In Brazil, a spreadsheet saves its cells with semicolons between them.
  rows = csv.decode<Row>(text, csv.guess_separator(text), csv.RecordOptions {
    allow_missing: ["case_code"],
    trim_cells: true,
  }) catch e {
    fail Problem { message: "{e}" }
  }

  Catalog.of(rows)
}

fn Catalog.of(rows: [Row]) -> Catalog {
  // Both of a row's codes mean its product, and no other code is a case's.
  claim if succeeds {
    every row in rows {
      product = row.product.value
      result.lists(product.code, product) and result.lists(row.case_code else product.code, product)
    }
  }

  claim if succeeds {
    every code: Text {
      result.is_case_code(code) == any row in rows { row.case_code == code }
    }
  }

  var by_code = Map<Text, Product>()
  for row in rows {
    product = row.product.value
    if product.code.is_empty() { fail Problem { message: "a product has no code" } }
    if by_code.has(product.code) {
      fail Problem { message: "product {product.code} is listed twice" }
    }

    by_code[product.code] = product
  }

  var cases = Map<Text, Text>()
  for row in rows {
    case_code = row.case_code else continue
    if cases.has(case_code) {
      fail Problem { message: "case code {case_code} is listed twice" }
    }

    if by_code.has(case_code) {
      fail Problem { message: "{case_code} is listed twice, as a code and as a case code" }
    }

    // A PIA+3 may give this code, though no message did.
    code = row.product.value.code
    if not can_encode(code) {
      fail Problem {
        message: "the code for case code {case_code} has a character that a response can't hold",
      }
    }

    cases[case_code] = code
  }

  Catalog { by_code, cases }
}

pub fn Catalog.is_case_code(self, code: Str) -> Bool { @cases.has(code) }

// Returns the code of a case's product. Any other code is returned as it is, even an unknown one.
pub fn Catalog.product_code(self, code: Str) -> Str {
  if @cases.get(code) is some(own) { own } else { code }
}

// Finds a product by either of its codes.
pub fn Catalog.find(self, code: Str) -> read Product {
  from self
  claim succeeds == (@by_code.has(code) or @cases.has(code))

  @by_code.get(@product_code(code))
    else fail Problem { message: "product {code} isn't in the product table" }
}

// Returns the first unit that holds as many of the product as this one does. If the table lacks the
// product or the size, that's just the unit itself.
pub fn Catalog.simplest_unit(self, code: Str, unit: Unit) -> Unit {
  claim @are_one_unit(code, result, unit)

  product = @by_code.get(@product_code(code)) else return unit
  size = product.size_of(unit) else return unit
  Unit.all.first_where(other => product.size_of(other) == size) else unit
}

pub spec fn Catalog.are_one_unit(self, code: Str, a: Unit, b: Unit) -> Bool {
  a == b or any product: Product {
    @lists(code, product)
      and 0 < units_in(product, a)
      and units_in(product, a) == units_in(product, b)
  }
}

// Units that hold equally many can't make two copies differ, and any others do.
pub proof fn equal_units_are_read_alike(catalog: Catalog, code: Str, a: Unit, b: Unit) {
  claim (catalog.simplest_unit(code, a) == catalog.simplest_unit(code, b))
    == catalog.are_one_unit(code, a, b)
}

pub spec fn Product.is_count_of(self, count: Int, quantity: Quantity) -> Bool {
  size = units_in(self, quantity.unit)
  size > 0 and count * quantity.denominator == quantity.numerator * size
}

const too_large = Problem { message: "the quantity comes to more than 15 digits" }

// Returns the number of bottles in the quantity, or for a crate, the number of crates.
pub fn Product.count(self, quantity: Quantity) -> Count {
  // A quantity is converted with no rounding, and is only refused if that can't be done.
  claim if succeeds { @is_count_of(result, quantity) }
  claim succeeds == is_whole_count(quantity, units_in(self, quantity.unit))

  size = @size_of(quantity.unit)
    else fail Problem { message: "the product table gives no {quantity.unit} size for {@code}" }

  scaled = quantity.numerator.checked_mul(size) else fail too_large
  if scaled % quantity.denominator != 0 {
    fail Problem { message: "the quantity isn't a whole number of bottles or crates" }
  }

  count = scaled / quantity.denominator
  if count > max_count { fail too_large }

  Int(count)
}

fn Product.size_of(self, unit: Unit) -> Int? {
  // A case of crates is one crate, however many bottles it has room for.
  case_size = if @kind is :crate { some(1) } else { @bottles_per_case }
  match unit {
    :bottle => 1
    :case => try case_size
    :pallet => (try case_size) * (try @cases_per_pallet)
  }
}

// The bottles or crates in a unit. This is 0 if the table doesn't say.
spec fn units_in(product: Product, unit: Unit) -> Int {
  match (product.kind, unit) {
    (:drink, :bottle) | (:crate, :bottle | :case) => 1
    (:drink, :case) => product.bottles_per_case else 0
    (:drink, :pallet) => (product.bottles_per_case else 0) * (product.cases_per_pallet else 0)
    (:crate, :pallet) => product.cases_per_pallet else 0
  }
}

spec fn is_whole_count(quantity: Quantity, size: Int) -> Bool {
  size > 0
    and (quantity.numerator * size) % quantity.denominator == 0
    and (quantity.numerator * size) / quantity.denominator <= max_count
}
