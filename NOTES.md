# Notes

## Open questions
The spec is a short brief. These are the guesses that the owner should confirm.

1. **Do pack counts multiply?** Only for a quantity per pack (`QTY+52`), where each `PAC` counts the
   packs inside *each* pack of the group above. A despatched quantity (`QTY+12`) is a total, and is
   never multiplied. A sender who puts an overall pack total in a parent group must use `QTY+12`.
2. **Does a substitute settle the line?** Yes, bottle for bottle, whatever the bottles' sizes. It's
   always shown as a substitute, in the report and in the response.
3. **May the excess over a named line or order fill another?** No. It's reported as not credited.
4. **Is a bottle's code the only code?** Yes. A quantity without a unit counts bottles, and the
   separate bar codes that cases and pallets may carry aren't read.

## Rules that must always hold
1. No shipped bottle is credited twice, and none goes missing: it's credited or reported as left over.
2. No line is credited with more than was ordered, and what's owed is exactly the rest.
3. Goods that name an order line get that line before any goods that only match by product.
4. Goods never go to another buyer, or to a line or an order other than the ones that they name.
5. Nothing on a replaced notice counts, whatever order the files are given in.
6. Returnable crates never count as drinks delivered.
7. Quantities are converted exactly. Input that's damaged or ambiguous is refused, and not guessed at.
