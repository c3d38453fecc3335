# Reviews

## 2027-01-07, at 80c507e
One small bug, on a damaged notice. On sound input, nothing went against SPEC.md, README.md or NOTES.md.
Below, COLA has six bottles in a case, and the case code COLA6.

### Bug: a `CPS` whose parent is out of place is accepted, and the goods go to the wrong order
**Input.** One buyer's PO1 and PO2, both of January 4, each have `LIN+1++COLA'QTY+21:60'`. A notice of
January 5 has `CPS+2:1` where `CPS+2+1` was meant:

    CPS+1'RFF+ON:PO2'PAC+2'CPS+2:1'PAC+5'LIN+1++COLA'QTY+52:6'

**Right answer.** A refusal, with code 1. A group's id has no second part, and rule 7 in NOTES.md says
that damaged input is refused. The same kind of slip in `RFF+ON+PO1` is refused.

**What it did.** It exits with 0 and no warning, credits 30 bottles to PO1, and says that PO2 is owed
all 60. With `CPS+2+1`, PO2 gets 60 and PO1 gets none.

### For the owner to decide
Each of these was seen. The written rules allow them, but they could hurt a user. The worst come first.

1. **A renumbered order makes a false substitution.** Line 1 is 60 cola, and a truck brings it by
   `RFF+ON:PO1:1`. A later replacement has 60 water on line 1 and the cola on line 2. The water is shown
   as settled by the cola, and the cola as owed. Should goods fill a line that took another product
   after they left?
2. **Packing can be overcounted, which hides a shortage.** Each of these orders was called complete:
   - `PAC+10'LIN+1++COLA6'QTY+52:6'` is 360 bottles, as the ticket asks, though a depot may mean 60.
   - A pallet's line and its cases' line both count, so 24 bottles are 48.
   - A top group whose `PAC+2` sums up its two inner groups doubles their `QTY+52`s, so 48 are 96.
3. **`QTY+21:1.000` with no `UNA` is one bottle.** With 600 shipped, the order is complete.
4. **A line can be owed though all was delivered,** while goods are listed as "more than was ordered".
   - PO1 is 60 cola on January 4, and a truck brings 60 guaraná with `PIA+4+COLA` on the 5th. PO2 is
     60 cola on the 6th, and a truck brings it on the 7th. Neither names an order. The second truck
     fills PO1, PO2 is owed 60, and no substitution is shown.
   - The same happens if one truck names PO1 and PO2, and the next PO1 and PO3, which has no cola.
5. **A truck can count twice.** It does if its replacement comes from another depot, mistypes the old
   number, or has its own number in `RFF+ACW` and the old one in `RFF+AAK`. The report lists those under
   "Corrections with no original", but the order is still complete. If it's resent as an original with
   a new number and the old one in `RFF+AAK`, nothing is listed.
6. **A cancellation can hit the wrong truck, or miss.** Each of these is listed in the report:
   - A new DN1 of January 5 is canceled by the cancellation of an older DN1 on the 3rd.
   - A supplier's cancellation of DN1 for buyer B2 cancels its DN1 for B1.
   - Once DN2 has replaced DN1, a later cancellation of DN1 leaves the goods credited.
7. **A response can reuse an old reference.** With dates alone, send an order, then its truck, then the
   truck's cancellation, all on one day, and run after each. The third response has the first one's
   reference, so a buyer that drops repeats still believes the second, which says that all was shipped.
8. **Goods can fill an order that they weren't meant for.** Any supplier's notice counts. `NAD+DP` isn't
   read, so a truck for store B that names no order fills store A's. A truck of January 3 that names no
   order, and is corrected on the 5th, fills an order of the 4th.
9. **Substitutes settle bottle for bottle,** so 60 small waters complete an order for 60 large colas.
10. **A replacement order with no lines is "complete",** and its response says 29.
11. **Only the first code of a `PIA+4` is read.** With `PIA+4+PIL+COLA`, the goods are "not ordered" while
    cola is owed.

### What was tried
- 3,000 random batches against a new model written from README.md, with amendments, replaced notices,
  nested packing, substitutes and crates. Each ran twice, with other codes, units, separators, wrapping,
  copies and file order. All figures agreed, in the report and the responses.
- 15,000 damaged batches gave no panic, and those refused wrote nothing. A notice cut at each byte was
  always refused.
- 30 odd product tables, on this build and the one before case codes. They differ only in that a
  no-break space in `case_code` is now a code, so two such cells refuse the table.
- Years 0000 and 9999, 15-digit quantities, and escapes, control characters and `../` in numbers. A file
  name that's too long stops the run with code 3 and no report, as NOTES.md allows.
- Links, pipes, a response as input, and six runs into one folder. No input was overwritten.
  `/dev/stdin` works as a file, but a shell's `<(...)` gives "access is denied".
- 200,000 each of notices, chained replacements, nested groups, copies and products took about a second
  or less. 20,000 files took 5 seconds, and so did 5,000 lines under 5,000 orders.
