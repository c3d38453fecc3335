# Reviews

## 2027-01-07, at 80c507e
One small bug, on a damaged notice. On sound input, nothing went against SPEC.md, README.md or NOTES.md.
Below, COLA has six bottles in a case, and the case code COLA6.

### Bug: a `CPS` whose parent is out of place is accepted, and the goods go to the wrong order
**Input.** One buyer's PO1 and PO2, both of January 4, each have `LIN+1++COLA'QTY+21:60'`. A notice of
January 5 has `CPS+2:1` where `CPS+2+1` was meant:

    CPS+1'RFF+ON:PO2'PAC+2'CPS+2:1'PAC+5'LIN+1++COLA'QTY+52:6'

**Right answer.** A refusal, with code 1. A group's id has no second part, and rule 7 in NOTES.md says
that damaged input is refused. The same kind of slip in `RFF+ON+PO1` is refused.

**What it did.** It exits with 0 and no warning, credits 30 bottles to PO1, and says that PO2 is owed
all 60. With `CPS+2+1`, PO2 gets 60 and PO1 gets none.

### For the owner to decide
Each of these was seen. The written rules allow them, but they could hurt a user. The worst come first.

1. **A renumbered order makes a false substitution.** Line 1 is 60 cola, and a truck brings it by
   `RFF+ON:PO1:1`. A later replacement has 60 water on line 1 and the cola on line 2. The water is shown
   as settled by the cola, and the cola as owed. Should goods fill a line that took another product
   after they left?
2. **Packing can be overcounted, which hides a shortage.** Each of these orders was called complete:
   - `PAC+10'LIN+1++COLA6'QTY+52:6'` is 360 bottles, as the ticket asks, though a depot may mean 60.
   - A pallet's line and its cases' line both count, so 24 bottles are 48.
   - A top group whose `PAC+2` sums up its two inner groups doubles their `QTY+52`s, so 48 are 96.
3. **`QTY+21:1.000` with no `UNA` is one bottle.** With 600 shipped, the order is complete.
4. **A line can be owed though all was delivered,** while goods are listed as "more than was ordered".
   - PO1 is 60 cola on January 4, and a truck brings 60 guaraná with `PIA+4+COLA` on the 5th. PO2 is
     60 cola on the 6th, and a truck brings it on the 7th. Neither names an order. The second truck
     fills PO1, PO2 is owed 60, and no substitution is shown.
   - The same happens if one truck names PO1 and PO2, and the next PO1 and PO3, which has no cola.
5. **A truck can count twice.** It does if its replacement comes from another depot, mistypes the old
   number, or has its own number in `RFF+ACW` and the old one in `RFF+AAK`. The report lists those under
   "Corrections with no original", but the order is still complete. If it's resent as an original with
   a new number and the old one in `RFF+AAK`, nothing is listed.
6. **A cancellation can hit the wrong truck, or miss.** Each of these is listed in the report:
   - A new DN1 of January 5 is canceled by the cancellation of an older DN1 on the 3rd.
   - A supplier's cancellation of DN1 for buyer B2 cancels its DN1 for B1.
   - Once DN2 has replaced DN1, a later cancellation of DN1 leaves the goods credited.
7. **A response can reuse an old reference.** With dates alone, send an order, then its truck, then the
   truck's cancellation, all on one day, and run after each. The third response has the first one's
   reference, so a buyer that drops repeats still believes the second, which says that all was shipped.
8. **Goods can fill an order that they weren't meant for.** Any supplier's notice counts. `NAD+DP` isn't
   read, so a truck for store B that names no order fills store A's. A truck of January 3 that names no
   order, and is corrected on the 5th, fills an order of the 4th.
9. **Substitutes settle bottle for bottle,** so 60 small waters complete an order for 60 large colas.
10. **A replacement order with no lines is "complete",** and its response says 29.
11. **Only the first code of a `PIA+4` is read.** With `PIA+4+PIL+COLA`, the goods are "not ordered" while
    cola is owed.

### What was tried
- 3,000 random batches against a new model written from README.md, with amendments, replaced notices,
  nested packing, substitutes and crates. Each ran twice, with other codes, units, separators, wrapping,
  copies and file order. All figures agreed, in the report and the responses.
- 15,000 damaged batches gave no panic, and those refused wrote nothing. A notice cut at each byte was
  always refused.
- 30 odd product tables, on this build and the one before case codes. They differ only in that a
  no-break space in `case_code` is now a code, so two such cells refuse the table.
- Years 0000 and 9999, 15-digit quantities, and escapes, control characters and `../` in numbers. A file
  name that's too long stops the run with code 3 and no report, as NOTES.md allows.
- Links, pipes, a response as input, and six runs into one folder. No input was overwritten.
  `/dev/stdin` works as a file, but a shell's `<(...)` gives "access is denied".
- 200,000 each of notices, chained replacements, nested groups, copies and products took about a second
  or less. 20,000 files took 5 seconds, and so did 5,000 lines under 5,000 orders.

## 2027-01-07, second review, at 4ab9ea5
Three small bugs. Two accept damaged input, and one refuses a sound copy. I found no wrong figure on sound
input. The code is the same as in the review above, so its bug and its gaps are still open.

### Bug 1: a misplaced `:` loses a cancellation or a reference
This is the same kind as `CPS+2:1` above, in other segments.

**Input.** PO1 has `LIN+1++COLA'QTY+21:60'`, and DN1 has `LIN+1++COLA'QTY+12:60'`. DN1's cancellation
repeats its date and its line, but has `BGM+351+DN1:1` where `BGM+351+DN1+1` was meant.

**Right answer.** A refusal, with code 1. A D.96A document number has no second part, and rule 7 in
NOTES.md says that damaged input is refused.

**What it did.** It exits with 0, calls PO1 complete, and shows no sign of the cancellation. With
`BGM+351+DN1+1`, 60 are owed. These also exit with 0:
- An order's cancellation with `BGM+220+PO3:1`, which repeats its date and lines, leaves them owed.
- `RFF:ON:PO2` is skipped, so PO2's goods fill PO1. So is `PIA:4+COLA`, which loses the substitute, and
  `RFF:ACW:DN2`, so both the truck and its replacement count.

### Bug 2: a file that's cut just after a later `UNA` is accepted
**Input.** The example, with the corrected notice cut after its first line, and joined to the others:

    head -n 1 example/truck2-corrected.edi > tmp/cut
    cat example/order.edi example/truck1.edi example/truck2.edi tmp/cut > tmp/joined
    tmp/main --products example/products.csv --out tmp/responses tmp/joined

**Right answer.** A refusal, with code 1, as the file ends inside an interchange (rule 7). The same four
files are refused if they're given apart, and joining mustn't change how they're read (rule 8).

**What it did.** It exits with 0 and no warning, and writes a response. The replaced DN2 counts, so 120
bottles are owed, where the whole example has 222.

### Bug 3: a copy that spells a crate's unit differently stops the run
**Input.** CR is a crate. PO1 is sent twice, and differs only in `LIN+1++CR'QTY+21:5:CS'` and
`LIN+1++CR'QTY+21:5:PCE'`.

**Right answer.** One order, for 5 crates. NOTES.md says that copies "may spell a unit differently, if it
means the same", and README.md that "for a crate, a case is one crate".

**What it did.** It exits with 1: "there's already a different order PO1".

### For the owner to decide
Each of these was seen, and isn't in the list above. The written rules allow them. The worst come first.

1. **A change can delete the wrong line, which hides a shortage.** PO1 has cola on line 1 and water on
   line 2, and only the water came. A change numbers its own lines, and says `LIN+1+2+WATER'RFF+ON:PO1:2'`.
   The cola is deleted, and the order is complete. It's also deleted if that `RFF` names another order.
   Should a change be skipped if its product or its `RFF` disagrees with the line?
2. **The buyer isn't told of a skipped change.** One raises line 1 from 60 to 600, and deletes a line 7
   that isn't there. The report lists it as not applied, but the response says 29, with 60 ordered.
3. **A real truck can stop counting,** so delivered goods are owed. The report lists each as replaced
   or canceled:
   - DN3 names DN1 by mistake, and a later DN3 names DN2 instead. Both trucks are gone, and resending DN1
     doesn't bring it back.
   - A load of 120 is split, and DN2 and DN3 each replace DN1 with 60. Only DN3 counts.
   - Cancellation 101, from a series of its own, names truck 102. It cancels truck 101 too.
4. **An old amendment acts on a new order.** A cancellation of PO1 from January 2026 cancels a PO1 of
   January 2027, and a replacement from then takes the place of its lines. Both are listed.
5. **A mistyped year can't be overruled by a rightly dated message.** A replacement of 2072 beats the
   next day's cancellation, so the order stays complete, and its response is dated 2072.
6. **An order's type isn't checked.** A blanket order (`BGM+221`) for 6,000 is all owed, and takes the
   truck of its call-off (`BGM+226`) if that names no order.
7. **A notice may repeat a line.** `LIN+1++COLA'QTY+12:60'` twice, in no group, is 120 bottles. An order
   that repeats a line's number is refused.
8. **Renumbering an order undoes its delivery.** A replacement only moves the cola from line 1 to line
   10. The earlier truck, which names no order, is then "not ordered", and the cola is owed.
9. **Only a test flag of exactly `1` is refused.** Notices with `01`, `2`, `3` or `4` are credited.
10. **A harmless resend can stop the run for every buyer.** An order is "different" if its `UNB` adds a
    qualifier to the sender, or if it says `60.0` for `60`.

### What was tried
- Each `+` and `:` of a batch with every kind of message, swapped, dropped or doubled: 825 runs, with
  each accepted report compared with the sound one. None panicked.
- A joined file, cut at each byte of its last interchange. Only the cuts in bug 2 got through.
- About 40 hand-made cases where corrections, amendments, references and copies meet.
- 23 product tables, with quoted empty cells, blank rows and columns, stray quotes and sizes like `1.000`.
  Control characters in a name or a number never reached the report.
- About 50 command lines, with short options, `..`, links for inputs and `--out`, hard links, a named pipe
  and Latin-1 file names. Each worked or was refused, and no input was overwritten.
- 30 runs killed while writing 5,000 responses. None left part of a response under its real name, though
  a hidden `.saving~` file can stay behind. A rerun gave the right responses.
- 50,000 notices on one line, 50,000 amendments to one large order, 200,000 rival replacements, 200,000
  joined interchanges, a truck for 10,000 orders and a 50 MB value. Each took under 2 seconds.

## Since these reviews
Their four bugs are fixed, and the first gap in each list is closed as README.md describes. The other gaps
are still open.
