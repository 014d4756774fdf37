# Notes
## Open questions about the spec
- **Which shop and which processor?** SPEC.md names neither, so the command speaks a small API of
  its own, which README.md gives. A real service needs an adapter in front of it.
- **When are two matches equally good?** A few seconds say nothing about who paid, so times are
  compared in bands: within ten minutes, an hour, a day, or the lag. Two matches in one band tie.
- **Which totals?** The shop's is its sales less its refunds, and the processor's is its charges
  less its refunds and fees. Each side counts a record in the month of its own timestamp.

## Rules that must always hold
1. Each payment belongs to at most one order, and no cent of it is counted twice.
2. The bridge leads from the shop's total to the processor's, to the cent, with no balancing line.
3. Two equally good matches are left for a person to settle.
4. No order is called unpaid if the payment listing was cut short.
5. A payment that names an order goes to that order, whatever else its amount and time would fit.
6. Each service's token goes to that service alone, and nothing is changed at either.
