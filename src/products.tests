const heading = "code,name,kind,bottles_per_case,cases_per_pallet\n"
const sample = heading + "COLA,Cola 2 L,drink,6,80\nGIN,Gin,drink,,\nCRATE,Engradado,crate,24,50\n"

fn converted(code: Str, amount: Str, unit: Unit) -> Text {
  quantity = Quantity.parse(amount, unit) else panic("the test gives a number")
  "{Catalog.parse(sample).find(code).count(quantity)}" catch problem { problem.message }
}

fn refusal(text: Str) -> Text {
  _ = Catalog.parse(text) catch problem { return problem.message }
  "accepted"
}

test "cases and pallets become bottles" {
  expect converted("COLA", "7", :bottle) == "7"
  expect converted("COLA", "7", :case) == "42"
  expect converted("COLA", "2", :pallet) == "960"
  expect converted("COLA", "0,125", :pallet) == "60"
  expect converted("GIN", "3", :bottle) == "3"
}

test "crates are counted as crates, and not by the bottles that they could hold" {
  expect converted("CRATE", "3", each(:bottle, :case)) == "3"
  expect converted("CRATE", "2", :pallet) == "100"
}

test "a quantity that can't be converted exactly is refused" {
  expect converted("COLA", "0.25", :case)
    == "the quantity isn't a whole number of bottles or crates"
  expect converted("COLA", "999999999999999", :case) == "the quantity comes to more than 15 digits"
  expect converted("GIN", "1", :case) == "the product table gives no case size for GIN"
  expect converted("RUM", "1", :bottle) == "product RUM isn't in the product table"
}

test "the largest amount of the largest pallets is refused" {
  huge = Catalog.parse(heading + "A,A,drink,99999999,99999999\n")
  amount = Quantity.parse(".999999999999999", :pallet)?.times(max_count) else panic("it fits")
  expect huge.find("A").count(amount) fails Problem {
    message: "the quantity comes to more than 15 digits",
  }
}

test "a table from a spreadsheet is read" {
  text = "\u{feff}" + (heading + "007, Água ,drink,12,60\n").replace(",", ";").replace("\n", "\r\n")
  expect Catalog.parse(text).find("007") == Product {
    code: "007",
    name: "Água",
    kind: :drink,
    bottles_per_case: 12,
    cases_per_pallet: 60,
  }
}

test "a wrong table is refused" {
  expect refusal(sample + "GIN,Other,drink,1,1\n") == "product GIN is listed twice"
  expect refusal(heading + ",Cola,drink,6,80\n") == "a product has no code"
  expect refusal(heading + "A,Cola,drink,0,80\n")
    == "bottles_per_case: must be 1 to 99999999, on line 2"
  expect refusal(heading + "A,Cola,,6,80\n")
    == "kind: is empty, but must be one of the allowed values (drink, crate), on line 2"
  expect refusal(heading + "A,Cola,keg,6,80\n")
    == "kind: must be one of the allowed values (drink, crate), on line 2"
}

const with_cases = heading.replace("\n", ",case_code\n")

test "the column of case codes may be missing, and any of its cells empty" {
  expect Catalog.parse(sample).cases.is_empty()

  empty = each("", " ", `""`)
  text = with_cases + "A,A,drink,6,80,{empty}\nB,B,drink,,, 017 \nC,C,crate,,,{empty}\n"
  expect Catalog.parse(text.replace(",", each(",", ";"))).cases == Map.of_pairs([("017", "B")])
}

test "a code that could mean two things is refused" {
  expect refusal(with_cases + "A,A,drink,6,80,X\nB,B,drink,6,80,X\n")
    == "case code X is listed twice"

  rows = each(
    "A,A,drink,6,80,A\n",
    "A,A,drink,6,80,\nB,B,drink,6,80,A\n",
    "B,B,drink,6,80,A\nA,A,crate,,,\n",
  )
  expect refusal(with_cases + rows) == "A is listed twice, as a code and as a case code"
}

test "a product is found by either of its codes" {
  catalog = Catalog.parse(with_cases + "A,Cola,drink,6,80,A6\nB,Gin,drink,,,B12\n")
  expect catalog.find(each("A", "A6")).code == "A" and catalog.find(each("B", "B12")).code == "B"
  expect catalog.find("A480") fails Problem { message: "product A480 isn't in the product table" }
}

test "a product with a case code needs a code that a response can hold" {
  code = each("G\u{2013}1", "G\u{100}", "\"G\n1\"", "\"G\r1\"")
  expect refusal(with_cases + "{code},Gin,drink,6,4,G6\n")
    == "the code for case code G6 has a character that a response can't hold"
  expect refusal(with_cases + "{code},Gin,drink,6,4,\nÁ+\u{ff},Água,drink,6,4,A6\n") == "accepted"
}
