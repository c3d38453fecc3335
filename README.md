# segmatch

A beverage distributor often fills one supermarket order with several trucks. The order comes as an
EDIFACT message, and so does a dispatch notice for each truck. This command compares them. It converts
pallets and cases to bottles, prints what is still owed and what was substituted, and writes a response
message for each order.

## Running it
Build the command, and give it a product table, a folder for the responses and the EDIFACT files. This
example has one order and two trucks, and the second truck's notice was corrected.

    stet build
    tmp/main --products example/products.csv --out tmp/responses example/*.edi

It prints this report:

    Order PO1001 of 2027-01-04 from 7890000000017: 222 bottles owed
    Line  Code           Product        Ordered  Shipped  Substituted  Owed  Notices
       1  7891000000014  Cola 2 L           960      840           90    30  DN2 DN1
       2  7891000000038  Pilsen 600 ml     1200     1008            0   192  DN2
       3  7891000000045  Água 500 ml        240      240            0     0  DN1
    Line 1: DN2 substituted 90 bottles of Guaraná 2 L (7891000000021)

    Shipped but not credited
    Buyer          Notice  Line  Code           Product      Count  Reason
    7890000000017  DN1        2  7891000000045  Água 500 ml     12  more than was ordered
    7890000000017  DN2        2  7891000000090  Engradado       42  returnable crates

    Notices that don't count
    DN2 of 2027-01-05 10:00:00 was replaced by DN2 of 2027-01-05 11:30:00

    1 order, 1 short, 222 bottles owed

It also writes tmp/responses/7890000000017_PO1001.edi, which is the same as example/response.txt.

A buyer may replace, change or cancel an order, and such a message is an *amendment*. A supplier may
replace or cancel a notice, and such a message is a *correction*. The command keeps nothing between
runs, so give it all of the orders, amendments, notices and corrections each time, in any order. No
input may be inside the `--out` folder.

It exits with 0 even if goods are owed, with 1 if the input is refused, with 2 for a wrong command line
or a file that can't be read, and with 3 if output couldn't be written. After 1 or 2, nothing has been
written.

Read the [limits](#limits) before you rely on a report. The rules come first, and
[what's proved and what's tested](#whats-proved-and-whats-tested) comes last.

## The product table
The table is a UTF-8 CSV file with commas or semicolons, like example/products.csv. `code` is the
bottle's or the crate's code, and `kind` is `drink` or `crate`. `bottles_per_case` and `cases_per_pallet`
may be empty if no message needs them. For a crate, a case is one crate.

A column `case_code` gives the bar code on a product's cases. It may be missing, and any of its cells
empty. No code may be in the table twice, in either column. In a `LIN` or a `PIA+4`, both codes mean the
same product, so goods under either fill lines under either, and that's no substitution. The report
always shows `code`.

## The messages
The command reads orders (ORDERS), changes to orders (ORDCHG) and dispatch notices (DESADV).

Files hold interchanges (`UNB` to `UNZ`, each with an optional `UNA`) in UNOA, UNOB or UNOC. Their counts
and references are checked, and one whose test flag is 1 is refused. Within a message, segments that
aren't listed here are skipped. A `UNA` only holds for its own interchange, so files may be joined.
One with no whole interchange after it is refused.

| Where | Segment | Meaning |
|-|-|-|
| All | `BGM+type+number+function` | 9 or none is an original, 5 a replacement and 1 a cancellation. An ORDCHG has 4, 9 or none. A notice's type must be 351 or empty |
| | `DTM+137`, `NAD+BY`, `NAD+SU` | the date (format 102, 203 or 204), the buyer and the supplier, all required |
| | `LIN+number+action+code` | starts a line. Action 2, deleted, is refused in an original order, its replacements or a notice that counts |
| ORDERS | `QTY+21:amount:unit` | the quantity ordered |
| | `RFF+ON:number`, `RFF+ACW:number` | in a replacement's or a cancellation's header, refused if it isn't the order's own number |
| ORDCHG | `RFF+ON:order` | the order that's changed, once, in the header |
| | `LIN`'s action | 1 adds a line and 3 restates one. 2 deletes one, and needs no code. 4 is skipped. Any other is refused, and so is acting on a line twice |
| | `QTY+21:amount:unit` | the new total of a line that's added or restated |
| | `RFF+ON`, `RFF+LI` | under a `LIN` that acts, read as on a notice. Refused if it names another order than the header's, or another line than the `LIN`'s |
| DESADV | `RFF+ACW:number`, or else `RFF+AAK` | in the header, the notice that's replaced or canceled, if its number is different. An original whose `RFF+ACW` names another is refused |
| | `CPS+id+parent` | starts a packing group, inside an earlier one if there's a parent |
| | `PAC+count` | before the group's lines, how many of its packs are in each pack of its parent |
| | `QTY+12:amount:unit` | the line's total |
| | `QTY+52:amount:unit` | without a total, the amount in each pack, which the `PAC`s around it multiply |
| | `RFF+ON:order` | the order, on the header, a group or a line. The innermost wins, and there may be several |
| | `RFF+ON:order:line`, `RFF+LI:line` | the order line |
| | `PIA+4+code` | these goods stand in for that product |

The units are bottles (`BO`, `EA`, `PCE` or none), cases (`CS`) and pallets (`PF` or `PX`). But under a
`LIN` with a case code, `EA`, `PCE` and none are cases. A `PIA+4`'s code never affects the unit. An amount
may have decimals, after a point or a comma, if it comes to whole bottles. It's refused if its mark
isn't the one that its `UNA` names and exactly three digits follow, as that could mean thousands.

A `:` may have been typed for a `+`. So a segment that's read is refused if there's a nonempty part after
the first in its tag, a `BGM`'s number or function, a `CPS`'s id or parent, a `LIN`'s number or action, a
`PAC`'s count, or a `NAD`'s or `PIA`'s qualifier. That goes by the separators in force, and an escaped
one is text. A `QTY` or an `RFF` that's read is refused if it has a value past its end, as
`QTY+12:5+CS` does.

## Amendments to orders
An amendment only amends its own buyer's order. A replacement takes the place of all lines of the
order with its number, and reopens it if it was canceled. A cancellation's lines aren't read. A change
(ORDCHG) acts on single lines. If it doesn't fit the order as it then stands, it's skipped whole and
the run continues. All must be readable, but only final lines are checked against the product table.

A deletion that gives a code only fits if that's the line's code, or the same product's other one. A
restatement may change the product. The first `LIN` that doesn't fit gives the reason in the report.

The original comes first, whatever its date, and then the amendments by time. With no original, the
earliest replacement or cancellation stands in for it. Two amendments of one order that may have the
same time are refused, whatever comes later, unless both are changes and act on no line in common.
A date alone may be any time of that day.

An order keeps its original's date, parties and addresses. A line keeps its date while its number and
product stay, under either code. Otherwise it dates from its amendment, though never before its order.

A canceled order has no table in the report, and is counted in the totals. The amendments are listed
just after the orders, by buyer, order, time and number:

    Amendments to orders
    PO1 from B1: CH1 of 2027-01-05 09:00:00 changed it
    PO1 from B1: CH2 of 2027-01-05 10:00:00 wasn't applied: no line 7
    PO2 from B1: PO2 of 2027-01-05 09:00:00 replaced it, with no original
    PO2 from B1: PO2 of 2027-01-06 09:00:00 canceled it

## Which notices count
One truck's load may be described by several notices: an original, and corrections that replace or
cancel it. A correction either has the same number as the notice that it corrects, or names that number
in its header. A *dispatch* is all of one supplier's notices that share a number or are linked in that way.

One notice of each dispatch has the *last word*. Its goods count, unless it's a cancellation, and nothing
on the others does. It's chosen by these rules:

1. A notice that's sent twice counts once.
2. A correction beats an original with its number, and all notices with another number that it names,
   whatever their dates. So canceling a replacement doesn't bring back the original.
3. Of the corrections that are left, the latest wins. A date alone may be any time of that day.

The run is refused if that gives no single answer. That happens if two different originals have one
number and no correction, if different corrections may tie for latest, or if corrections replace each
other in a circle. The report lists the notices that lost under "Notices that don't count".

A replacement counts even if its dispatch has no original in the run. The last word of such a dispatch
is listed just before the totals, by time, number and supplier. Check these for a mistyped number: here
DN2 counts, and so does the notice that it was meant to replace.

    Corrections with no original
    DN2 of 2027-01-05 10:00:00 from S1 replaces DN7
    DN9 of 2027-01-05 11:00:00 from S1 cancels DN9

## Matching
Goods only go to the final lines of the buyer on their notice, in these rounds:

1. Goods that name a line go to that line. If they're another drink, that's a substitution.
2. Goods that name one order go to its lines for their product, lowest number first.
3. Goods that name several orders do the same, in the order that those are named.
4. Goods that name nothing go to the oldest lines for their product, ordered no later than the notice's day.

In each round the ordered product goes before substitutes, and then earlier notices before later
ones. After the first round, goods with a `PIA+4` are matched by the product that they stand in for.

If a line dates from a later day than both its order and the notice, goods that name it only fill it if
they're its product, or their `PIA+4` names its product. Other drinks fill nothing, and are left over
with a reason such as `line 1 of order PO1 was amended later`.

Goods that name a canceled order or a deleted line are left over. Those that name several orders fill
the open ones, and the first that's missing or canceled is given as the reason for any rest.

## The response
Each order gets BUYER_ORDER.edi, an ORDRSP (D.96A) that replaces the last run's. Its `BGM` says 29 if
nothing is owed or substituted, and 4 if not. Each `LIN` says 5 (as ordered), 3 (short or
substituted) or 4 (crates, which aren't tracked). A drink's line gives the bottles ordered (`QTY+21`),
credited with substitutes included (`QTY+12`) and owed (`QTY+83`), each substitute (`PIA+3`), and the
notices that filled it (`RFF+AAK`). The lines are the final ones. A canceled order's response has none,
and its `BGM` says 1. A `LIN` repeats the code that the final line used, even a case's, while a `PIA+3`
gives the one in the `code` column.

## Limits
Each of these can make a report or a response misleading, and none stops the run.

**Goods can be counted too often.**
- A truck counts twice if it's resent as an original with a new number, or if its replacement has its
  own number in `RFF+ACW` and the old one in `RFF+AAK`.
- Two lines of a notice with one number both count.
- Goods that are listed on both a pallet and its cases count twice, since a group's lines add to those
  of the groups inside it.
- `QTY+52` under a case code counts cases too. So a sender that gives the bottles in each case there
  has to say `BO`.

**The wrong message can win.**
- A correction or an amendment acts even on a later original with its number.
- One with a mistyped year in the future beats those that are rightly dated.
- A number that's once named as replaced never counts again, even if it was named by mistake.
- Two replacements can't split one load, since only the later one counts.

**Goods can go to the wrong line, or to none.**
- Any supplier's notice may fill an order, as a distributor's depots may have their own ids. So don't
  mix companies in one run. But one depot can't replace or cancel another's notice.
- The store (`NAD+DP`) isn't read, so goods for one store that name no order can fill another's.
- A renumbered line is new, so goods of an earlier day that name nothing no longer fill it.
- A line that gets another product on a notice's own day can show a false substitution. The check goes
  by days, so only an amendment of a later day is caught.
- Goods aren't shared out so as to fill the most. If one truck names orders A and B, and the next A and
  C, B may be short while the second truck's goods are left over.
- Only a `PIA+4`'s first code is read.

**A message can be misread.**
- An order's type isn't checked, so a blanket order is all owed.
- Only a test flag of exactly 1 is refused. An interchange with any other is taken as real.
- `1.000` with no `UNA` is one, and so is `1,000`.
- A slip that spells another valid segment can't be seen. `BGM+351:DN1+1` is an original with the
  number 1, and doesn't cancel DN1. Nor can one that spells a segment that's skipped, as `RFF+:ON` does.

**A response can leave the buyer with the wrong idea.**
- It doesn't show that a change was skipped. Only the report does.
- It can reuse an earlier response's reference when the messages have dates alone, as when a truck is
  sent and canceled on its order's day. A buyer that drops repeats will then miss it.

Everything is held in memory. A batch of 10,000 orders and 30,000 notices, with 4 million lines in
117 MB, took 8 seconds and 2.7 GB. Each line keeps its own list of the orders that it names, so one
notice of 5,000 lines under 5,000 orders took 4 seconds and 2 GB. Two orders with 1.5 million
amendments, in 177 MB, took 7 seconds and 1.6 GB.

## What's proved, and what's tested
The rules below are proved for input that's accepted. Unless a rule says otherwise, it's only tested
that good input is accepted and damaged input is refused. It's also only tested that dates are read
rightly, and that a date alone on an amendment or a correction is taken as any time of that day.

**Reading.** It's proved that:
- A segment's values are just what its bytes spell, with the separators and the escape character in
  force, and the next segment starts where it ends. An interchange's separators depend on its own
  bytes alone, and with no `UNA` they're the defaults.
- The search for a next interchange only finds the file's end if nothing is left but blanks and a
  byte-order mark, so a last `UNA` is never passed over. Refusing a cut further on is only tested.
- A test interchange is refused before its messages are read. No notice is accepted with a type other
  than 351, and no line of an order or a notice comes from a deleted `LIN`.
- If a notice's header names another of its supplier's in an `RFF+ACW`, the two never both count.
- Each `LIN` of an order or a notice gives one line, except in a cancellation. An order line has
  its own `QTY+21`. A notice's line has its `QTY+12`, or else its `QTY+52` times the `PAC` of each
  group around it, with none left out.
- Each `LIN` of a change is read as its action says, and no two act on one line.
- A notice's line gets the innermost reference: its own, a group's or the header's. Where a line,
  a group or the header names an order line, each of its references to a line agrees with that.
- On a notice that counts, each product that's shipped or stood in for is in the product table.
- Both of a row's codes mean its product, and no code is both a case's and a bottle's.
- A quantity's unit holds as many as the one that its `QTY` names, given whether its own `LIN` has a case
  code. Two different units are read as one just when the table makes them hold equally many of that
  product. That messages which differ only so count once is only tested.
- An amount is read exactly, and becomes exactly its number of bottles or crates. Converting is
  refused only if the table lacks a size, or the result isn't whole or has more than 15 digits.

These parts of reading are only tested:
- Reading a `UNA`, the rest of the envelopes and headings, and the product table's cells, and gathering
  the messages from all of the files.
- Telling originals, replacements and cancellations apart, and finding the order that a change names,
  or the notice that an `RFF+AAK` names.
- Reading a `LIN`'s number and product, a `PIA+4`, and which units count cases.
- Keeping several named orders in their order, and refusing an unclear decimal mark or count of packs.
- Picking a value out of a segment, and refusing a misplaced `:` or a value past the end of a `QTY` or
  an `RFF`. A value that's out of place in another way may be ignored.

**Amendments.** It's proved that:
- An order's amendments are taken oldest first. Each is taken once, acts only on its own buyer's order,
  and gets one entry in the list. An order with none stays as it was read.
- A change is skipped just when it doesn't fit, and then alters nothing. Otherwise each line that an
  amendment acts on is as it says, and the other lines and the order's heading and addresses stay.
- A change only removes a line by a deletion of that number, which gives no code, the line's own, or the
  same product's other one.
- A line that was deleted, left out of a replacement or canceled isn't among the final lines, unless a
  later amendment brought it back. So nothing is owed on it or credited to it.
- No line dates from before its order. One that keeps its number and its product in the table keeps its
  date, under either code.
- The check for ties refuses just when two amendments of one order may have the same time, unless
  they're changes to different lines. Those give the same products and quantities whichever goes first.

Dropping copies is only tested, and so is refusing an `RFF` that names another order or line. The same
goes for the exact date of a line that's new or has a new product, the heading of an order with no
original, what an entry says happened, and the rule as a whole that neither the files' order nor a
missing time decides the final lines.

**Which notices count.** It's proved that:
- A cancellation never counts, and nor does a notice that another replaces or cancels.
- At most one notice of a dispatch counts, however often it was sent or replaced.
- The last word does count, unless it's a cancellation.
- Choosing it is refused just when every notice of a dispatch is replaced or canceled, or when those
  that are left differ and either tie for latest or include an original.
- A correction only loses to one that's certainly later, unless another correction names its number.
- The last word of each dispatch with no original is picked out once, and no other notice is.
- The matching gets each final line of each order and each line of each notice that counts, once, and
  nothing else.

It's only tested that the report lists the notices that lost, and the last words with no original.

**Matching.** It's proved that:
- Each shipped bottle is credited once or left over, and each ordered bottle is filled once or owed.
- Crates are never credited, and nothing is credited to a line for crates.
- Goods never go to another buyer, or to a line or an order other than those that they name. A
  different drink only fills a line if it names the line, or is declared as its product's substitute.
- An undeclared substitute never fills a line that dates from a later day than both its order and the
  notice. That a new product gives its line the amendment's date is only tested.
- Goods that name nothing never fill a line or an order of a later day than their notice. For a
  replaced truck that's the replacement's day.
- Goods never fill a line while others with a better right to it are left over. That goes by the four
  rounds, then the ordered product before substitutes, and then earlier notices before later ones.
- No line is short while goods that may fill it are left over.
- A line of an order or a notice reaches the matching just the same under either code, in its `LIN` or
  its `PIA+4`, if it comes to the same number of bottles.

Which line goods go to first when several fit is only tested, as is the order of documents with one time.
So are the rules as a whole that either code gives the same report, and that an empty or unused
column of case codes changes nothing.

**The figures.** It's proved that:
- Each order line gets its own product, quantity, credits and shortage. For a drink, what's delivered
  and what's owed add up to what was ordered. All that isn't credited is kept as left over.
- A drink's row in the report has those figures, and they're handed on for its `QTY`s in the response.
- Values in a response are escaped, so none can end its segment early. That leaves out a value with a
  line break. Those are refused as they're read, which is only tested.
- Nothing is saved but the orders' responses. Neither they nor the report are written until the
  matching has succeeded.

These parts of the output are only tested:
- That each response gets a file of its own, inside the `--out` folder.
- Whether a whole order is called complete, in the report and in the response's `BGM`.
- That a `QTY` is written with the amount and unit that it's handed, and the rest of the response,
  including its product codes, substitutes, notices and date.
- The report's layout, its totals and its lists, including why goods weren't credited.

The tests also run the whole command on made-up batches, with nested packing, rival replacements,
amended orders, lost originals, copies, case codes and other separators, and compare the report and the
responses' dates and lines with a model's (src/batches.tests, src/model.tests). No real partner's files
have been tried. It's checked at run time that no two order lines have the same buyer, order and number,
and so are overflow and indexes where they aren't proved.

## Where the tests are
A module's rules are tested in the .tests file beside it, as src/packing.stet's are in
src/packing.tests. Rules that span modules are tested in these files:

| File | What it tests |
|-|-|
| src/separators.tests | a `:` or a `+` that's out of place |
| src/quantity.tests | decimal marks, in each kind of message |
| src/copies.tests | which messages are copies, and count once |
| src/report.tests | whole reports, by subject |
| src/generated.tests | made-up batches against the model, and damaged input |
| src/main.tests | the command's files, help and exit codes |
| test/ | the built command, on the example above and on large batches |

The helpers that tests share are in src/samples.tests, and those that run the command are in
src/main.tests.
