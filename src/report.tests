// Whole reports: their layout, and then runs with references, corrections, amendments and case
// codes.
import server/scenarios
import ./main { expect_report }
import ./problem { Problem }
import ./samples {
  cancellation_text, change_text, crated_order, notice_text, order_text, replacement_text,
  report_for, short_truck,
}

const owners_table = """
  code,name,kind,bottles_per_case,cases_per_pallet
  COLA,Cola 2 L,drink,6,4
  GUA,Guaraná 2 L,drink,6,5
  PIL,Pilsen 600 ml,drink,24,2
  AGUA,Água 500 ml,drink,12,
  ENG,Engradado,crate,,10
  """

const owners_table_with_cases = """
  code,name,kind,bottles_per_case,cases_per_pallet,case_code
  COLA,Cola 2 L,drink,6,4,COLA6
  GUA,Guaraná 2 L,drink,6,5,GUA6
  PIL,Pilsen 600 ml,drink,24,2,
  AGUA,Água 500 ml,drink,12,,AGUA12
  ENG,Engradado,crate,,10,
  """

const cola_and_water =
  order_text("PO1", "LIN+1++COLA:EN'QTY+21:60'LIN+2++AGUA:EN'QTY+21:48'", "202701040800")

// The owner's cases have their own products, and call the buyer B1 and the supplier S1.
fn owners_report(files: [Text], table_text: Str = owners_table) -> Text {
  report_for(files.map(file => file.replace("SHOP", "B1").replace("DEPOT", "S1")), table_text)
}

// Layout

test "the report shows shortages and substitutions" with scenarios {
  expected = """
    Order PO1 of 2027-01-04 from SHOP: 1 bottle owed
    Line  Code   Product    Ordered  Shipped  Substituted  Owed  Notices
       1  COLA   Cola            60       47           12     1  DN1
       2  CRATE  Crate    10 crates        -            -     -
    Line 1: DN1 substituted 12 bottles of Gin (GIN)

    1 order, 1 short, 1 bottle owed

    """
  expect_report([crated_order, short_truck], expected)
}

test "the report lists what wasn't credited, and the notices that don't count" with scenarios {
  expected = """
    Order PO1 of 2027-01-04 from SHOP: 60 bottles owed
    Line  Code   Product    Ordered  Shipped  Substituted  Owed  Notices
       1  COLA   Cola            60        0            0    60
       2  CRATE  Crate    10 crates        -            -     -

    Shipped but not credited
    Buyer  Notice  Line  Code  Product  Count  Reason
    SHOP   DN3        1  GIN   Gin          5  not ordered
    SHOP   DN3        2  GIN   Gin          6  order PO7 wasn't found
    SHOP   DN3        3  GIN   Gin          7  order PO1 has no drink on line 2

    Notices that don't count
    DN1 of 2027-01-05 08:00:00 was canceled by DN2 of 2027-01-05 09:15:00

    1 order, 1 short, 60 bottles owed

    """
  strays = "LIN+1++GIN'QTY+12:5'LIN+2++GIN'QTY+12:6'RFF+ON:PO7'LIN+3++GIN'QTY+12:7'RFF+ON:PO1:2'"
  more = notice_text("DN2", "RFF+ACW:DN1'", "1", "202701050915") + notice_text("DN3", strays)
  expect_report([short_truck, more, crated_order, short_truck], expected)
}

test "a total may be larger than an Int" {
  var lines = ""
  for number in 1..=10_000 { lines.add("LIN+{number}++GIN'QTY+21:999999999999999'") }
  expect report_for([order_text("PO1", lines)])
    .ends_with("1 order, 1 short, 9999999999999990000 bottles owed\n")
}

// References

test "goods that name an order go first, and only to their own buyer" {
  files = [
    order_text("PO1", "LIN+1++COLA:EN'QTY+21:30'", "202701040800"),
    order_text("PO2", "LIN+1++COLA:EN'QTY+21:30'", "202701040900"),
    order_text("PO3", "LIN+1++PIL:EN'QTY+21:24'", "202701060900"),
    notice_text(
      "DN1",
      "LIN+1++COLA:EN'QTY+12:25'LIN+2++COLA:EN'QTY+12:20'RFF+ON:PO2'RFF+ON:PO1'"
        + "LIN+3++PIL:EN'QTY+12:1:CS'LIN+4++COLA:EN'QTY+12:6'RFF+ON:PO9'",
      at: "202701051000",
    ),
    notice_text("DN2", "LIN+1++COLA:EN'QTY+12:18'RFF+ON:PO2'", at: "202701051400"),
    notice_text("DN3", "LIN+1++PIL:EN'QTY+12:5'RFF+ON:PO3'", at: "202701061000")
      .replace("SHOP", "B2"),
  ]
  expect owners_report(files, owners_table_with_cases) == """
    Order PO1 of 2027-01-04 from B1: complete
    Line  Code  Product   Ordered  Shipped  Substituted  Owed  Notices
       1  COLA  Cola 2 L       30       30            0     0  DN1

    Order PO2 of 2027-01-04 from B1: complete
    Line  Code  Product   Ordered  Shipped  Substituted  Owed  Notices
       1  COLA  Cola 2 L       30       30            0     0  DN2 DN1

    Order PO3 of 2027-01-06 from B1: 24 bottles owed
    Line  Code  Product        Ordered  Shipped  Substituted  Owed  Notices
       1  PIL   Pilsen 600 ml       24        0            0    24

    Shipped but not credited
    Buyer  Notice  Line  Code  Product        Count  Reason
    B1     DN1        1  COLA  Cola 2 L           3  more than was ordered
    B1     DN1        3  PIL   Pilsen 600 ml     24  not ordered
    B1     DN1        4  COLA  Cola 2 L           6  order PO9 wasn't found
    B2     DN3        1  PIL   Pilsen 600 ml      5  order PO3 wasn't found

    3 orders, 1 short, 24 bottles owed

    """
}

test "a group hands down its line and its packs, under other separators" {
  contents = "RFF+ON:PO1'CPS+1'PAC+2'RFF+LI:1'CPS+2+1'PAC+3'"
    + "LIN+1++COLA:EN'QTY+52:1:CS'LIN+2++GUA:EN'QTY+52:2'LIN+3++AGUA:EN'QTY+12:1:CS'RFF+LI:2'"
    + "CPS+3'PAC+7:1'LIN+4++AGUA:EN'QTY+12:5'"
  truck = notice_text("DN1", contents, at: "202701051000")
  files = [
    cola_and_water,
    "UNA|*,! ~" + truck.replace(":", "|").replace("+", "*").replace("'", "~"),
  ]
  expect owners_report(files, owners_table_with_cases.replace(",", ";")) == """
    Order PO1 of 2027-01-04 from B1: 43 bottles owed
    Line  Code  Product      Ordered  Shipped  Substituted  Owed  Notices
       1  COLA  Cola 2 L          60       36           12    12  DN1
       2  AGUA  Água 500 ml       48       17            0    31  DN1
    Line 1: DN1 substituted 12 bottles of Guaraná 2 L (GUA)

    1 order, 1 short, 43 bottles owed

    """
}

// Corrections and copies

test "a cancellation takes both a replacement and the truck that it replaced" {
  files = [
    notice_text("DN2", "", "1", "20270106"),
    cola_and_water,
    notice_text("DN1", "LIN+1++COLA:EN'QTY+12:60'", at: "202701051000"),
    notice_text("DN2", "RFF+AAK:DN1'LIN+1++COLA:EN'QTY+12:30'", "5", "202701051100"),
  ]
  expect owners_report(files, owners_table_with_cases) == """
    Order PO1 of 2027-01-04 from B1: 108 bottles owed
    Line  Code  Product      Ordered  Shipped  Substituted  Owed  Notices
       1  COLA  Cola 2 L          60        0            0    60
       2  AGUA  Água 500 ml       48        0            0    48

    Notices that don't count
    DN1 of 2027-01-05 10:00:00 was canceled by DN2 of 2027-01-06 00:00:00
    DN2 of 2027-01-05 11:00:00 was canceled by DN2 of 2027-01-06 00:00:00

    1 order, 1 short, 108 bottles owed

    """
}

test "corrections with no original are listed, and the figures are kept" with scenarios {
  expected = """
    Order PO1 of 2027-01-04 from SHOP: 10 bottles owed
    Line  Code  Product  Ordered  Shipped  Substituted  Owed  Notices
       1  COLA  Cola         100       90            0    10  DN1 DN4 DN2 DN5

    Notices that don't count
    DN3 of 2027-01-05 07:00:00 was replaced by DN4 of 2027-01-05 09:00:00
    DN5 of 2027-01-05 12:00:00 was replaced by DN5 of 2027-01-05 13:00:00

    Corrections with no original
    DN2 of 2027-01-05 10:00:00 from DEPOT replaces DN7
    DN1 of 2027-01-05 11:00:00 from OTHER cancels DN1
    DN9 of 2027-01-05 11:00:00 from DEPOT cancels DN9
    DN5 of 2027-01-05 13:00:00 from DEPOT replaces DN5

    1 order, 1 short, 10 bottles owed

    """
  cola = "RFF+ON:PO1'LIN+1++COLA'QTY+12"
  mistyped = notice_text("DN2", "RFF+ACW:DN7'{cola}:20'", "5", "202701051000")
  files = [
    order_text("PO1", "LIN+1++COLA'QTY+21:100'"),
    notice_text("DN9", "{cola}:60'", "1", "202701051100"),
    notice_text("DN1", "{cola}:60'", "1", "202701051100").replace("SU+DEPOT", "SU+OTHER"),
    notice_text("DN1", "{cola}:60'"),
    mistyped,
    mistyped,
    notice_text("DN3", "{cola}:30'", "9", "202701050700"),
    notice_text("DN4", "RFF+ACW:DN3'{cola}:6'", "5", "202701050900"),
    notice_text("DN5", "{cola}:4'", "5", "202701051300"),
    notice_text("DN5", "{cola}:9'", "5", "202701051200"),
  ]
  expect_report(files, expected)
}

test "a later day's replacement settles a tie and a deleted line, in joined files" with scenarios {
  expected = """
    Order PO?1 of 2027-01-04 from SHOP: 25 bottles owed
    Line  Code  Product  Ordered  Shipped  Substituted  Owed  Notices
       1  COLA  Cola         100       75            0    25  DN1 DN2

    Notices that don't count
    DN2 of 2027-01-05 00:00:00 was replaced by DN2 of 2027-01-06 00:00:00
    DN2 of 2027-01-05 08:30:00 was replaced by DN2 of 2027-01-06 00:00:00
    DN2 of 2027-01-05 09:00:00 was replaced by DN2 of 2027-01-06 00:00:00

    1 order, 1 short, 25 bottles owed

    """
  cola = "RFF+ON:PO??1'LIN+1++COLA'QTY+12"
  files = [
    "UNA:+,! '" + order_text("PO?1", "LIN+1++COLA'QTY+21:100,000'"),
    notice_text("DN1", "{cola}:60.000'RFF+ON:PO??1:1'RFF+LI:1'"),
    notice_text("DN2", "RFF+ON:PO??1'LIN+1+2+COLA'QTY+12:30'", "5", "202701050900"),
    notice_text("DN2", "{cola}:60'", "1", "20270105"),
    notice_text("DN2", "{cola}:36'", "9", "202701050830"),
    "UNA:+.? '" + notice_text("DN2", "{cola}:2,5:CS'", "5", "20270106"),
  ]
  expect_report(files, expected)
}

test "copies may give crates as cases or as pieces" {
  lines = "LIN+1++COLA:EN'QTY+21:60'LIN+2++ENG:EN'QTY+21:5"
  goods = "RFF+ON:PO1'LIN+1++COLA:EN'QTY+12:30'LIN+2++ENG:EN'QTY+12:5"
  files = [
    order_text("PO1", "{lines}:CS'", "202701040800"),
    order_text("PO1", "{lines}:PCE'", "202701040800"),
    notice_text("DN1", "{goods}'", "9", "202701051000"),
    notice_text("DN1", "{goods}:CS'", "9", "202701051000"),
  ]
  expect owners_report(files, owners_table_with_cases) == """
    Order PO1 of 2027-01-04 from B1: 30 bottles owed
    Line  Code  Product     Ordered  Shipped  Substituted  Owed  Notices
       1  COLA  Cola 2 L         60       30            0    30  DN1
       2  ENG   Engradado  5 crates        -            -     -

    Shipped but not credited
    Buyer  Notice  Line  Code  Product    Count  Reason
    B1     DN1        2  ENG   Engradado      5  returnable crates

    1 order, 1 short, 30 bottles owed

    """
}

// Amendments

test "each amendment is listed once, by buyer, order and time" with scenarios {
  expected = """
    Order PO1 of 2027-01-04 from SHOP: complete
    Line  Code  Product  Ordered  Shipped  Substituted  Owed  Notices

    Order PO2 of 2027-01-06 from BAR: complete
    Line  Code  Product  Ordered  Shipped  Substituted  Owed  Notices

    Amendments to orders
    PO2 from BAR: PO2 of 2027-01-06 00:00:00 replaced it, with no original
    PO2 from BAR: PO2 of 2027-01-07 00:00:00 replaced it
    PO1 from SHOP: PO1 of 2027-01-05 09:00:00 replaced it

    2 orders, 0 short, 0 bottles owed

    """
  files = [
    crated_order,
    replacement_text("PO1", ""),
    replacement_text("PO2", "", "20270107").replace("SHOP", "BAR"),
    replacement_text("PO2", "", "20270106").replace("SHOP", "BAR"),
    replacement_text("PO1", ""),
  ]
  expect_report(files, expected)
}

test "a canceled order has no table, and is counted in the totals" with scenarios {
  expected = """
    Order PO1 of 2027-01-04 from SHOP: canceled

    Order PO2 of 2027-01-05 from SHOP: canceled

    Amendments to orders
    PO1 from SHOP: PO1 of 2027-01-05 09:00:00 canceled it
    PO2 from SHOP: PO2 of 2027-01-05 09:00:00 canceled it, with no original

    2 orders, 0 short, 2 canceled, 0 bottles owed

    """
  expect_report([crated_order, cancellation_text("PO1"), cancellation_text("PO2")], expected)
}

test "a change that's sent twice cuts, deletes and adds lines" {
  files = [
    change_text(
      "CH1",
      "LIN+1+3+COLA:EN'QTY+21:10:CS'LIN+2+2'LIN+3+4'LIN+4+1+GUA:EN'QTY+21:1:PF'",
      "202701050900",
      "PO1",
    ),
    order_text(
      "PO1",
      "LIN+1++COLA:EN'QTY+21:100'LIN+2++PIL:EN'QTY+21:2:CS'LIN+3++AGUA:EN'QTY+21:24'",
      "202701040800",
    ),
    change_text(
      "CH1",
      "LIN+1+3+COLA:EN'QTY+21:10:CS'LIN+2+2'LIN+3+4'LIN+4+1+GUA:EN'QTY+21:1:PF'",
      "202701050900",
      "PO1",
    ),
    notice_text(
      "DN1",
      "LIN+1++COLA:EN'QTY+12:12:CS'RFF+ON:PO1'LIN+2++PIL:EN'QTY+12:1:CS'RFF+ON:PO1:2'"
        + "LIN+3++GUA:EN'QTY+12:12'RFF+ON:PO1'LIN+4++AGUA:EN'QTY+12:6'RFF+ON:PO1:9'",
      "9",
      "202701050800",
    ),
  ]
  expect owners_report(files) == """
    Order PO1 of 2027-01-04 from B1: 42 bottles owed
    Line  Code  Product      Ordered  Shipped  Substituted  Owed  Notices
       1  COLA  Cola 2 L          60       60            0     0  DN1
       3  AGUA  Água 500 ml       24        0            0    24
       4  GUA   Guaraná 2 L       30       12            0    18  DN1

    Amendments to orders
    PO1 from B1: CH1 of 2027-01-05 09:00:00 changed it

    Shipped but not credited
    Buyer  Notice  Line  Code  Product        Count  Reason
    B1     DN1        1  COLA  Cola 2 L          12  more than was ordered
    B1     DN1        2  PIL   Pilsen 600 ml     24  line 2 of order PO1 was deleted
    B1     DN1        4  AGUA  Água 500 ml        6  order PO1 has no drink on line 9

    1 order, 1 short, 42 bottles owed

    """
}

test "goods pass over a canceled order" {
  files = [
    cancellation_text("PO1", "202701040700", "LIN+1++NOPE:EN'QTY+21:1'"),
    order_text("PO1", "LIN+1++COLA:EN'QTY+21:100'", "202701040800"),
    order_text("PO2", "LIN+1++COLA:EN'QTY+21:100'LIN+2++PIL:EN'QTY+21:24'", "202701041000"),
    notice_text(
      "DN1",
      "LIN+1++COLA:EN'QTY+12:60'LIN+2++COLA:EN'QTY+12:30'RFF+ON:PO1:1'"
        + "LIN+3++PIL:EN'QTY+12:30'RFF+ON:PO1'RFF+ON:PO2'LIN+4++ENG:EN'QTY+12:2'RFF+ON:PO1'",
      "9",
      "202701050800",
    ),
    change_text("CH1", "LIN+2+1+COLA:EN'QTY+21:6'", "202701060900", "PO1"),
  ]
  expect owners_report(files) == """
    Order PO1 of 2027-01-04 from B1: canceled

    Order PO2 of 2027-01-04 from B1: 40 bottles owed
    Line  Code  Product        Ordered  Shipped  Substituted  Owed  Notices
       1  COLA  Cola 2 L           100       60            0    40  DN1
       2  PIL   Pilsen 600 ml       24       24            0     0  DN1

    Amendments to orders
    PO1 from B1: PO1 of 2027-01-04 07:00:00 canceled it
    PO1 from B1: CH1 of 2027-01-06 09:00:00 wasn't applied: the order is canceled

    Shipped but not credited
    Buyer  Notice  Line  Code  Product        Count  Reason
    B1     DN1        2  COLA  Cola 2 L          30  order PO1 was canceled
    B1     DN1        3  PIL   Pilsen 600 ml      6  order PO1 was canceled
    B1     DN1        4  ENG   Engradado          2  returnable crates

    2 orders, 1 short, 1 canceled, 40 bottles owed

    """
}

test "changes that don't fit are skipped, each with its reason" {
  files = [
    change_text(
      "CH3",
      "LIN+2+1+PIL:EN'QTY+21:24'LIN+1+1+GUA:EN'QTY+21:6'LIN+8+2'",
      "202701051100",
      "PO1",
    ),
    order_text("PO1", "LIN+1++COLA:EN'QTY+21:100'", "202701040800"),
    change_text("CH2", "LIN+1+3+COLA:EN'QTY+21:10'LIN+7+2'", "202701051000", "PO1"),
    change_text("CH1", "LIN+1+3+COLA:EN'QTY+21:80'", "202701050900", "PO1"),
    change_text("CH1", "LIN+1+2'", "202701050800", "PO1").replace("SHOP", "B2"),
    notice_text("DN1", "LIN+1++COLA:EN'QTY+12:60'RFF+ON:PO1'", "9", "202701050800"),
  ]
  expect owners_report(files) == """
    Order PO1 of 2027-01-04 from B1: 20 bottles owed
    Line  Code  Product   Ordered  Shipped  Substituted  Owed  Notices
       1  COLA  Cola 2 L       80       60            0    20  DN1

    Amendments to orders
    PO1 from B1: CH1 of 2027-01-05 09:00:00 changed it
    PO1 from B1: CH2 of 2027-01-05 10:00:00 wasn't applied: no line 7
    PO1 from B1: CH3 of 2027-01-05 11:00:00 wasn't applied: line 1 already exists
    PO1 from B2: CH1 of 2027-01-05 08:00:00 wasn't applied: no such order

    1 order, 1 short, 20 bottles owed

    """
}

test "goods that name nothing go by the lines' dates" {
  files = [
    order_text("PO1", "LIN+1++COLA:EN'QTY+21:50'LIN+2++GUA:EN'QTY+21:48'", "202701030800"),
    order_text("PO2", "LIN+1++COLA:EN'QTY+21:50'LIN+2++PIL:EN'QTY+21:24'", "202701040800"),
    replacement_text(
      "PO1",
      "LIN+1++COLA:EN'QTY+21:40'LIN+2++PIL:EN'QTY+21:48'LIN+3++AGUA:EN'QTY+21:12'",
      "202701060900",
    ),
    change_text("CH1", "LIN+3+1+AGUA:EN'QTY+21:12'", "202701060800", "PO2"),
    notice_text("DN1", "LIN+1++COLA:EN'QTY+12:60'LIN+2++PIL:EN'QTY+12:30'", "9", "202701050800"),
    notice_text("DN2", "LIN+1++PIL:EN'QTY+12:10'LIN+2++AGUA:EN'QTY+12:18'", "9", "202701060700"),
  ]
  expect owners_report(files) == """
    Order PO1 of 2027-01-03 from B1: 44 bottles owed
    Line  Code  Product        Ordered  Shipped  Substituted  Owed  Notices
       1  COLA  Cola 2 L            40       40            0     0  DN1
       2  PIL   Pilsen 600 ml       48       10            0    38  DN2
       3  AGUA  Água 500 ml         12        6            0     6  DN2

    Order PO2 of 2027-01-04 from B1: 30 bottles owed
    Line  Code  Product        Ordered  Shipped  Substituted  Owed  Notices
       1  COLA  Cola 2 L            50       20            0    30  DN1
       2  PIL   Pilsen 600 ml       24       24            0     0  DN1
       3  AGUA  Água 500 ml         12       12            0     0  DN2

    Amendments to orders
    PO1 from B1: PO1 of 2027-01-06 09:00:00 replaced it
    PO2 from B1: CH1 of 2027-01-06 08:00:00 changed it

    Shipped but not credited
    Buyer  Notice  Line  Code  Product        Count  Reason
    B1     DN1        2  PIL   Pilsen 600 ml      6  more than was ordered

    2 orders, 2 short, 74 bottles owed

    """
}

test "an order is reopened, and another has no original" {
  files = [
    replacement_text("PO1", "LIN+1++GUA:EN'QTY+21:30'", "202701060900"),
    order_text("PO1", "LIN+1++COLA:EN'QTY+21:100'LIN+2++NOPE:EN'QTY+21:5'", "202701040800"),
    cancellation_text("PO1", "202701050900"),
    replacement_text("PO2", "LIN+1++COLA:EN'QTY+21:12'", "202701050900"),
    cancellation_text("PO2", "202701060900"),
    change_text("CH1", "LIN+1+2'", "202701050800", "PO2"),
    notice_text("DN1", "LIN+1++COLA:EN'QTY+12:60'RFF+ON:PO1:1'", "9", "202701050800"),
    notice_text(
      "DN1",
      "LIN+1++COLA:EN'QTY+12:18'RFF+ON:PO1:1'LIN+2++PIL:EN'QTY+12:5'RFF+ON:PO1:2'",
      "5",
      "202701051000",
    ),
  ]
  expect owners_report(files) == """
    Order PO1 of 2027-01-04 from B1: 30 bottles owed
    Line  Code  Product      Ordered  Shipped  Substituted  Owed  Notices
       1  GUA   Guaraná 2 L       30        0            0    30

    Order PO2 of 2027-01-05 from B1: canceled

    Amendments to orders
    PO1 from B1: PO1 of 2027-01-05 09:00:00 canceled it
    PO1 from B1: PO1 of 2027-01-06 09:00:00 replaced it
    PO2 from B1: CH1 of 2027-01-05 08:00:00 wasn't applied: no such order
    PO2 from B1: PO2 of 2027-01-05 09:00:00 replaced it, with no original
    PO2 from B1: PO2 of 2027-01-06 09:00:00 canceled it

    Shipped but not credited
    Buyer  Notice  Line  Code  Product        Count  Reason
    B1     DN1        1  COLA  Cola 2 L          18  line 1 of order PO1 was amended later
    B1     DN1        2  PIL   Pilsen 600 ml      5  line 2 of order PO1 was deleted

    Notices that don't count
    DN1 of 2027-01-05 08:00:00 was replaced by DN1 of 2027-01-05 10:00:00

    2 orders, 1 short, 1 canceled, 30 bottles owed

    """
}

test "two changes with no time act on different lines" {
  files = [
    order_text("PO1", "LIN+1++COLA:EN'QTY+21:100'LIN+2++NOPE:EN'QTY+21:48'", "202701040800"),
    change_text("CH2", "LIN+1+3+COLA:EN'QTY+21:120'LIN+2+4'", "20270105", "PO1"),
    change_text("CH1", "LIN+1+4'LIN+2+3+PIL:EN'QTY+21:1:PF'", "20270105", "PO1"),
    notice_text("DN1", "LIN+1++COLA:EN'QTY+12:110'RFF+ON:PO1'", "9", "202701050800"),
  ]
  expect owners_report(files) == """
    Order PO1 of 2027-01-04 from B1: 58 bottles owed
    Line  Code  Product        Ordered  Shipped  Substituted  Owed  Notices
       1  COLA  Cola 2 L           120      110            0    10  DN1
       2  PIL   Pilsen 600 ml       48        0            0    48

    Amendments to orders
    PO1 from B1: CH1 of 2027-01-05 00:00:00 changed it
    PO1 from B1: CH2 of 2027-01-05 00:00:00 changed it

    1 order, 1 short, 58 bottles owed

    """
}

test "a change that deletes another product than its line's is skipped" {
  files = [
    order_text(
      "PO1",
      "LIN+1++COLA:EN'QTY+21:60'LIN+2++AGUA:EN'QTY+21:60'LIN+3++GUA:EN'QTY+21:12'"
        + "LIN+4++PIL:EN'QTY+21:24'",
      "202701040800",
    ),
    change_text("CH1", "LIN+4+2'LIN+1+2+AGUA:EN'", "202701040900"),
    change_text("CH2", "LIN+3+2+GUA6:EN'RFF+ON:PO1:3'", "202701041000"),
    notice_text("DN1", "RFF+ON:PO1'LIN+1++AGUA:EN'QTY+12:60'", "9", "202701051000"),
  ]
  expect owners_report(files, owners_table_with_cases) == """
    Order PO1 of 2027-01-04 from B1: 84 bottles owed
    Line  Code  Product        Ordered  Shipped  Substituted  Owed  Notices
       1  COLA  Cola 2 L            60        0            0    60
       2  AGUA  Água 500 ml         60       60            0     0  DN1
       4  PIL   Pilsen 600 ml       24        0            0    24

    Amendments to orders
    PO1 from B1: CH1 of 2027-01-04 09:00:00 wasn't applied: line 1 has another product
    PO1 from B1: CH2 of 2027-01-04 10:00:00 changed it

    1 order, 1 short, 84 bottles owed

    """
}

test "goods don't stand in for a product that their line only got after they left" {
  files = [
    order_text(
      "PO1",
      "LIN+1++COLA:EN'QTY+21:60'LIN+3++PIL:EN'QTY+21:24'LIN+4++PIL:EN'QTY+21:12'"
        + "LIN+5++PIL:EN'QTY+21:48'",
      "202701040800",
    ),
    notice_text(
      "DN1",
      "LIN+1++COLA:EN'QTY+12:60'RFF+ON:PO1:1'LIN+2++GUA:EN'QTY+12:24'RFF+ON:PO1:3'"
        + "LIN+3++GUA:EN'PIA+4+AGUA:EN'QTY+12:12'RFF+ON:PO1:4'LIN+4++GUA:EN'QTY+12:24'RFF+ON:PO1:5'",
      "9",
      "202701051000",
    ),
    replacement_text(
      "PO1",
      "LIN+1++AGUA:EN'QTY+21:60'LIN+2++COLA:EN'QTY+21:60'LIN+3++GUA:EN'QTY+21:24'"
        + "LIN+4++AGUA:EN'QTY+21:12'LIN+5++PIL:EN'QTY+21:24'",
      "202701060900",
    ),
  ]
  expect owners_report(files, owners_table_with_cases) == """
    Order PO1 of 2027-01-04 from B1: 120 bottles owed
    Line  Code  Product        Ordered  Shipped  Substituted  Owed  Notices
       1  AGUA  Água 500 ml         60        0            0    60
       2  COLA  Cola 2 L            60        0            0    60
       3  GUA   Guaraná 2 L         24       24            0     0  DN1
       4  AGUA  Água 500 ml         12        0           12     0  DN1
       5  PIL   Pilsen 600 ml       24        0           24     0  DN1
    Line 4: DN1 substituted 12 bottles of Guaraná 2 L (GUA)
    Line 5: DN1 substituted 24 bottles of Guaraná 2 L (GUA)

    Amendments to orders
    PO1 from B1: PO1 of 2027-01-06 09:00:00 replaced it

    Shipped but not credited
    Buyer  Notice  Line  Code  Product   Count  Reason
    B1     DN1        1  COLA  Cola 2 L     60  line 1 of order PO1 was amended later

    1 order, 1 short, 120 bottles owed

    """
}

test "goods do stand in for a product that their line got later on their own day" {
  files = [
    cola_and_water,
    notice_text("DN1", "LIN+1++COLA:EN'QTY+12:60'RFF+ON:PO1:1'", at: "202701051000"),
    replacement_text("PO1", "LIN+1++AGUA:EN'QTY+21:60'LIN+2++COLA:EN'QTY+21:60'", "202701052300"),
  ]
  expect owners_report(files, owners_table_with_cases) == """
    Order PO1 of 2027-01-04 from B1: 60 bottles owed
    Line  Code  Product      Ordered  Shipped  Substituted  Owed  Notices
       1  AGUA  Água 500 ml       60        0           60     0  DN1
       2  COLA  Cola 2 L          60        0            0    60
    Line 1: DN1 substituted 60 bottles of Cola 2 L (COLA)

    Amendments to orders
    PO1 from B1: PO1 of 2027-01-05 23:00:00 replaced it

    1 order, 1 short, 60 bottles owed

    """
}

// Case codes

test "goods under either code fill lines under either" {
  files = [
    order_text("PO1", "LIN+1++COLA6:EN'QTY+21:10'LIN+2++AGUA:EN'QTY+21:48'", "202701040800"),
    notice_text(
      "DN1",
      "RFF+ON:PO1'LIN+1++COLA:EN'QTY+12:60'RFF+ON:PO1:1'LIN+2++AGUA12:EN'QTY+12:5'",
      "9",
      "202701051000",
    ),
  ]
  expect owners_report(files, owners_table_with_cases) == """
    Order PO1 of 2027-01-04 from B1: complete
    Line  Code  Product      Ordered  Shipped  Substituted  Owed  Notices
       1  COLA  Cola 2 L          60       60            0     0  DN1
       2  AGUA  Água 500 ml       48       48            0     0  DN1

    Shipped but not credited
    Buyer  Notice  Line  Code  Product      Count  Reason
    B1     DN1        2  AGUA  Água 500 ml     12  more than was ordered

    1 order, 0 short, 0 bottles owed

    """
}

test "each unit is converted under a case code" {
  files = [
    order_text(
      "PO1",
      "LIN+1++COLA6:EN'QTY+21:2:EA'LIN+2++COLA6:EN'QTY+21:2.5:PCE'"
        + "LIN+3++COLA6:EN'QTY+21:3:CS'LIN+4++COLA6:EN'QTY+21:7:BO'LIN+5++COLA6:EN'QTY+21:1:PF'"
        + "LIN+6++GUA6:EN'QTY+21:2:PX'LIN+7++COLA:EN'QTY+21:2:EA'",
      "202701040800",
    ),
  ]
  expect owners_report(files, owners_table_with_cases) == """
    Order PO1 of 2027-01-04 from B1: 138 bottles owed
    Line  Code  Product      Ordered  Shipped  Substituted  Owed  Notices
       1  COLA  Cola 2 L          12        0            0    12
       2  COLA  Cola 2 L          15        0            0    15
       3  COLA  Cola 2 L          18        0            0    18
       4  COLA  Cola 2 L           7        0            0     7
       5  COLA  Cola 2 L          24        0            0    24
       6  GUA   Guaraná 2 L       60        0            0    60
       7  COLA  Cola 2 L           2        0            0     2

    1 order, 1 short, 138 bottles owed

    """
}

test "a quantity per pack counts cases under a case code" {
  files = [
    order_text("PO1", "LIN+1++COLA:EN'QTY+21:100'", "202701040800"),
    notice_text("DN1", "CPS+1'PAC+3'CPS+2+1'PAC+2'LIN+1++COLA6:EN'QTY+52:2'", "9", "202701051000"),
  ]
  expect owners_report(files, owners_table_with_cases) == """
    Order PO1 of 2027-01-04 from B1: 28 bottles owed
    Line  Code  Product   Ordered  Shipped  Substituted  Owed  Notices
       1  COLA  Cola 2 L      100       72            0    28  DN1

    1 order, 1 short, 28 bottles owed

    """
}

test "a PIA's case code names a product, and never affects the unit" {
  files = [
    order_text("PO1", "LIN+1++COLA6:EN'QTY+21:10'", "202701040800"),
    notice_text(
      "DN1",
      "RFF+ON:PO1'LIN+1++GUA6:EN'PIA+4+COLA:EN'QTY+12:3'"
        + "LIN+2++AGUA:EN'PIA+4+COLA6:EN'QTY+12:5'LIN+3++COLA:EN'PIA+4+COLA6:EN'QTY+12:12'",
      "9",
      "202701051000",
    ),
  ]
  expect owners_report(files, owners_table_with_cases) == """
    Order PO1 of 2027-01-04 from B1: 25 bottles owed
    Line  Code  Product   Ordered  Shipped  Substituted  Owed  Notices
       1  COLA  Cola 2 L       60       12           23    25  DN1
    Line 1: DN1 substituted 18 bottles of Guaraná 2 L (GUA)
    Line 1: DN1 substituted 5 bottles of Água 500 ml (AGUA)

    1 order, 1 short, 25 bottles owed

    """
}

test "cases of the ordered product go before an earlier substitute" {
  files = [
    order_text("PO1", "LIN+1++COLA:EN'QTY+21:60'", "202701040800"),
    notice_text("DN1", "LIN+1++GUA6:EN'QTY+12:5'RFF+ON:PO1:1'", "9", "202701051000"),
    notice_text("DN2", "LIN+1++COLA6:EN'QTY+12:8'RFF+ON:PO1:1'", "9", "202701051400"),
  ]
  expect owners_report(files, owners_table_with_cases) == """
    Order PO1 of 2027-01-04 from B1: complete
    Line  Code  Product   Ordered  Shipped  Substituted  Owed  Notices
       1  COLA  Cola 2 L       60       48           12     0  DN2 DN1
    Line 1: DN1 substituted 12 bottles of Guaraná 2 L (GUA)

    Shipped but not credited
    Buyer  Notice  Line  Code  Product      Count  Reason
    B1     DN1        1  GUA   Guaraná 2 L     18  more than was ordered

    1 order, 0 short, 0 bottles owed

    """
}

test "a line that's moved to its case code stays the oldest" {
  files = [
    order_text("PO1", "LIN+1++COLA:EN'QTY+21:30'", "202701040800"),
    order_text("PO2", "LIN+1++COLA:EN'QTY+21:30'", "202701041200"),
    change_text("CH1", "LIN+1+3+COLA6:EN'QTY+21:6'", "202701060900", "PO1"),
    notice_text("DN1", "LIN+1++COLA:EN'QTY+12:40'", "9", "202701051000"),
  ]
  expect owners_report(files, owners_table_with_cases) == """
    Order PO1 of 2027-01-04 from B1: complete
    Line  Code  Product   Ordered  Shipped  Substituted  Owed  Notices
       1  COLA  Cola 2 L       36       36            0     0  DN1

    Order PO2 of 2027-01-04 from B1: 26 bottles owed
    Line  Code  Product   Ordered  Shipped  Substituted  Owed  Notices
       1  COLA  Cola 2 L       30        4            0    26  DN1

    Amendments to orders
    PO1 from B1: CH1 of 2027-01-06 09:00:00 changed it

    2 orders, 1 short, 26 bottles owed

    """
}

test "cases under a case code have to come to whole bottles" {
  order = order_text("PO1", "LIN+1++COLA6:EN'QTY+21:1.25'", "202701040800")
  expect owners_report([order], owners_table_with_cases) fails Problem {
    message: "order PO1, line 1: the quantity isn't a whole number of bottles or crates",
  }
}

test "cases under a case code need a size" {
  files = [
    order_text("PO1", "LIN+1++GUA:EN'QTY+21:12'", "202701040800"),
    notice_text("DN1", "RFF+ON:PO1'LIN+1++GUA6:EN'QTY+12:2'", "9", "202701051000"),
  ]
  expect owners_report(files, owners_table_with_cases.replace("6,5,GUA6", ",,GUA6")) fails Problem {
    message: "notice DN1, line 1: the product table gives no case size for GUA",
  }
}
