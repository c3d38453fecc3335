# segmatch

Compares EDIFACT orders with their dispatch notices. It converts pallets and cases to bottles, prints
what is still owed and what was substituted, and writes a response message for each order.

    stet build
    tmp/main --products example/products.csv --out tmp/responses example/*.edi

    Order PO1001 of 2027-01-04 from 7890000000017: 222 bottles owed
    Line  Code           Product        Ordered  Shipped  Substituted  Owed  Notices
       1  7891000000014  Cola 2 L           960      840           90    30  DN2 DN1
       2  7891000000038  Pilsen 600 ml     1200     1008            0   192  DN2
       3  7891000000045  Água 500 ml        240      240            0     0  DN1
    Line 1: DN2 substituted 90 bottles of Guaraná 2 L (7891000000021)

    Shipped but not credited
    Buyer          Notice  Line  Code           Product      Count  Reason
    7890000000017  DN1        2  7891000000045  Água 500 ml     12  more than was ordered
    7890000000017  DN2        2  7891000000090  Engradado       42  returnable crates

    Notices that don't count
    DN2 of 2027-01-05 10:00:00 was replaced by DN2 of 2027-01-05 11:30:00

    1 order, 1 short, 222 bottles owed

It also writes tmp/responses/7890000000017_PO1001.edi, which is the same as example/response.txt.

It keeps nothing between runs, so give it the orders and all of their notices each time, in any
order. It exits with 0 even if goods are owed, with 1 if the input is refused, with 2 for a wrong
command line or a file that can't be read, and with 3 if output couldn't be written. After 1 or 2,
nothing has been written. No input may be inside the `--out` folder.

## The product table
A UTF-8 CSV with commas or semicolons, like example/products.csv. `code` is the bottle's or the
crate's code, and `kind` is `drink` or `crate`. `bottles_per_case` and `cases_per_pallet` may be
empty if no message needs them. For a crate, a case is one crate.

## The messages
Files hold interchanges (`UNB` to `UNZ`, with an optional `UNA`) in UNOA, UNOB or UNOC. Their counts
and references are checked. Within a message, segments that aren't listed here are skipped.

| Where | Segment | Meaning |
|-|-|-|
| Both | `BGM+…+number+function` | 9 is an original. A notice may also be 5, a replacement, or 1, a cancellation |
| | `DTM+137`, `NAD+BY`, `NAD+SU` | the date (format 102, 203 or 204), the buyer and the supplier, all required |
| | `LIN+number++code` | starts a line |
| ORDERS | `QTY+21:amount:unit` | the quantity ordered |
| DESADV | `RFF+ACW:number`, or else `RFF+AAK` | the notice that's replaced or canceled, if its number is different |
| | `CPS+id+parent` | starts a packing group, inside an earlier one if there's a parent |
| | `PAC+count` | how many of this group's packs are in each pack of its parent |
| | `QTY+12:amount:unit` | the line's total |
| | `QTY+52:amount:unit` | without a total, the amount in each pack, which the `PAC`s around it multiply |
| | `RFF+ON:order` | the order, on the header, a group or a line. The innermost wins, and there may be several |
| | `RFF+ON:order:line`, `RFF+LI:line` | the order line |
| | `PIA+4+code` | these goods stand in for that product |

The units are bottles (`BO`, `EA`, `PCE` or none), cases (`CS`) and pallets (`PF` or `PX`). An amount
may have decimals, if it comes to whole bottles.

## Matching
Goods only go to the buyer on their notice, in these rounds:

1. Goods that name a line go to that line. If they're another drink, that's a substitution.
2. Goods that name one order go to its lines for their product, lowest number first.
3. Goods that name several orders do the same, in the order that those are named.
4. Goods that name nothing go to the oldest lines for their product, ordered no later than the notice's day.

In each round the ordered product goes before substitutes, and then earlier notices before later
ones. After the first round, goods with a `PIA+4` are matched by the product that they stand in for.

## The response
Each order gets BUYER_ORDER.edi, an ORDRSP (D.96A) that replaces the last run's. Its `BGM` says 29 if
the order came exactly as ordered, and 4 if not. Each `LIN` says 5 (as ordered), 3 (short or
substituted) or 4 (crates, which aren't tracked). A drink's line gives the bottles ordered (`QTY+21`),
shipped with substitutes included (`QTY+12`) and owed (`QTY+83`), each substitute (`PIA+3`), and the
notices that filled it (`RFF+AAK`).

## What's proved, and what's tested
These are proved of the matching, for the lines and shipments that it's given:
- Each shipped bottle is credited once or left over, and each ordered bottle is filled once or owed.
- Crates are never credited, and nothing is credited to a line for crates.
- Goods never go to another buyer, or to a line or an order other than those that they name. A
  different drink only fills a line if it names the line, or is declared as its product's substitute.
- Drinks that name a drink's line are only left over if that line is full, and a line only gets a
  product match once all the drinks that name it are credited.

It's also proved that:
- A notice is never chosen to count if it's a cancellation, if a replacement or a cancellation names
  it, or if one under its own number supersedes it.
- A drink's quantity becomes exactly its number of bottles, and is refused only if the table lacks
  a size, or the result isn't whole or has more than 15 digits.

The rest is only tested: reading the files, multiplying through packing groups, choosing among rival
replacements, that every other notice counts just once, passing those notices to the matching, and
the figures in the report and the responses. So is that product matches fill all that they can, in
the order above, which is compared with a bottle-by-bottle model. Overflow and indexes are checked at
run time where they aren't proved.

Everything is held in memory. A batch of 10,000 orders and 30,000 notices, with 4 million lines in
117 MB, took 10 seconds and 2.6 GB.
