# Notes
## Open questions about the spec
- **Which shop and which processor?** SPEC.md names neither, so the command speaks a small API of
  its own, which README.md gives. A real service needs an adapter in front of it.
- **When are two matches equally good?** A few seconds say nothing about who paid, so times are
  compared in bands: within ten minutes, an hour, a day, or the lag. Two matches in one band tie.
- **Which totals?** The shop's is its sales less its refunds, and the processor's is its charges
  less its refunds and fees. Each side counts a record in the month of its own timestamp.

## Rules that must always hold
1. Each payment belongs to at most one order, and no cent of it is counted twice.
2. The bridge leads from the shop's total to the processor's, to the cent, with no balancing line.
3. Two equally good matches are left for a person to settle.
4. No order is called unpaid if the payment listing was cut short.
5. A payment that names an order goes to that order, whatever else its amount and time would fit.
6. Each service's token goes to that service alone, and nothing is changed at either.

## Other rules that a user would notice
- If either listing is cut short, nothing is matched by amount and time, since an equal match may
  be on a page that wasn't read. Every leftover but an account fee is then unconfirmed.
- A listing is cut short if a page fails five times or can't be understood, if its cursors are
  missing or go in a circle, if 100 pages in a row have nothing new, if it lists one id with two
  different contents, or if it ends short of its own `total_count`. An exact repeat is dropped.
- A reference has to equal an order's id, as it is or else without the spaces around it.
- A payment whose reference names no listed order is never matched. If its whole amount and its
  time fit, a person is asked.
- A refund's own reference wins over its charge's order, even if it names no listed order.
- A refund that fits by amount and time is left for a person if its charge seems not to be that
  order's: the charge is listed and has no order, or other listed charges paid the order in full.
- A worse match never settles a tie. Its order and payments join the same question.
- An order's own payments are set against it in this order: a refund of the right amount within the
  lag, anything else within the lag, what's late, and what's early. The closest goes first in each.
- A charge beyond its order's total is a mismatch at once, however recent it is.
- A charge for an order from before the margin is a mismatch, since the order's other payments
  weren't read. A wider `--margin` explains it.
- A margin is whole local days, but never less than twice the lag, whose days are 24 hours.
- Twice the lag is read beyond each margin, to find the partners and rivals of what's in it. A sale
  or a refund that the shop dates out there only takes payments within the lag.
- If an order has a refund from outside the margins, its other refunds take nothing that was sent
  more than the lag early, or late and after the margin. A wider `--margin` explains those.
- A payment of 0.00 that has a fee and no order is listed with the processor's leftovers.
- What lies wholly in a margin is left to its own month's report.
- A `--currency` that no listed record has is refused, unless neither service lists anything or a
  listing is cut short.
- A payment in another currency is left out even if it names an order, which then shows as unpaid.
