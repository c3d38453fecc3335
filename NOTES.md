# Notes

## Open questions
None.

## Rules that must always hold
1. No shipped bottle is credited twice, and none goes missing: it's credited or reported as left over.
2. No line is credited beyond its final quantity, and what's owed is exactly the rest. Nothing is owed
   on, or credited to, a canceled order or a deleted line.
3. Goods that name a line get it first, then goods that name its order, and then those that name
   nothing. No line is short while goods that may fill it are left over.
4. Goods never go to another buyer, or to a line or an order other than the ones that they name.
5. Goods never become an undeclared substitute for a product that an amendment asked for on a later day
   than both the order and the notice.
6. Returnable crates never count as drinks delivered, and nothing from a test, a return or a deleted
   line is ever credited.
7. Nothing on a replaced notice counts, and no dispatch counts twice, however often it was sent or
   replaced. Neither the order of the files nor a missing time ever decides which notice counts, or an
   order's final products and quantities.
8. Every dispatch with no original in the run is listed once as such, and no other is, whatever order
   the files come in.
9. Each amendment is applied whole or not at all, and is listed once.
10. A change never deletes a product other than the one that it names.
11. Quantities are converted exactly, and the same goods give the same figures, whichever of their two
    codes they're ordered or shipped under.
12. Input that's damaged or ambiguous is refused, and not guessed at. That includes a file that ends
    inside an interchange. Joining files never changes how an interchange is read.

## Other rules
Reading:
- Messages other than ORDERS, ORDCHG and DESADV, functional groups (`UNG`) and sub-lines are refused.
- The default separators are `:+?'`, even in UNOB.
- Line breaks in a file are ignored, even inside a value, unless `UNA` makes one the terminator.
  Then an escaped one is refused in a number, a code or an id, as a response couldn't repeat it.
- A segment with a misplaced `:` is skipped if its qualifier, in or out of its place, isn't one that's
  read there. So `RFF:CT:7` and `NAD+DP:X` are skipped, and `RFF:ON:PO1` and `PIA+:4` aren't.
- `RFF+LI`'s line number may be its first value or its second. If it's the second, the first has to
  be empty, the same number or the order's.
- A line, a group or the header may name its order line more than once, if the references agree.
- Times are compared as they're written, with no zone. Except in a tie, a date alone is midnight, as when
  documents are sorted or shown, or date a line or a response.
- An unknown product, even in a `PIA+4`, or a quantity that can't be converted refuses the whole run,
  in an order's final lines or a notice that counts. So does a line that can't be read, in any order,
  replacement or change, or a notice that counts. In a notice that doesn't count, only the envelope and
  the heading have to be sound. Those include the test flag, the type and an original's `RFF+ACW`.

Packing:
- Only `LIN`s are goods. A `PAC` is never counted by itself, and a `QTY` before a group's lines is
  skipped. Pallets' bar codes aren't read.
- A group without a `PAC` hands on its parent's count. `QTY+52` is refused in such a group, in or
  under one that has several `PAC`s or one after a line, and in a notice with a `PAC` in no group.
- A `PAC` only has to be sound if a `QTY+52` needs its count.

The product table:
- A row with a case code is refused if its `code` has a line break or isn't Latin-1, since a `PIA+3`
  couldn't give it.
- A crate may have a case code, which counts single crates.

Copies:
- An order is known by its buyer and number. Two different originals of one order are refused, even if
  it's amended.
- Messages are copies, and count once, if all that's read of them is the same. For an ORDERS that
  includes the interchange's addresses. An `RFF` that only repeats its `LIN`'s order or line makes no
  difference to a change.
- An original with a date alone is a copy of one at 00:00, but an amendment or a correction isn't.
- A deletion with a code isn't a copy of one without.
- Copies may spell a unit differently, if it means the same. So `EA` is the same as `BO` under a bottle's
  code, and as `CS` under a case's. Ten cases of six aren't a copy of 60 bottles, `60.0` isn't one of
  `60`, and nor is a message that's resent with a product's other code.

Amendments and corrections:
- An amendment's supplier needn't be its order's, and a correction's buyer needn't be its original's.
- Different changes may share a number. Each is applied and listed.
- Two amendments that tie are refused even if neither would be applied.
- A change that's earlier than a stand-in for the original finds no such order.
- Of a change's `LIN` with action 4, only the tag and the action are read, so it acts on no line.
- A deletion's code needn't be in the product table. A code's type plays no part in a deletion, or in
  whether a line keeps its product.
- A cancellation removes every line. So a reopened order's lines all date from the replacement, and
  those that it doesn't bring back were deleted. A line that's deleted and added again is new too.
- Once a notice is replaced under a new number, canceling its old number leaves the replacement standing.
- A replaced truck has its replacement's day. So if it names no order, it can fill one that was placed
  after the truck left. If it names a line, it can be a substitute for a product that came in between.

Matching:
- Goods for an order or a line that isn't found are reported as not credited, and don't stop the run.
- A substitute settles the line bottle for bottle, whatever the bottles' sizes.
- Crates on an order are shown, but are never owed. An order with no lines is complete.

The response:
- A surplus is only in the report. The response gives the ordered quantity as shipped.
- A response is dated by the latest message for its own buyer, including notices that don't count
  and changes that weren't applied. Its reference is a hash of its contents and of whether the order
  is canceled, so the same input always gives the same response.
- In a response's file name, all but ASCII letters, digits and `-` is percent-encoded. A name that's too
  long for the disk stops the run with code 3. Other files in the `--out` folder are left alone.
