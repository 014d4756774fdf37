# Notes
## Open questions about the spec
- **Which gives way when rules 15 and 16 clash?** They do for a long run of refunds on one order, with
  a payment before each and one more after the last, all within the lag. If no report reads both ends,
  each sees just what a shop with no fault could show. Rule 16 is kept, and README.md names the gap.
- **And when rules 13 and 17 clash?** They do if one order's id is a word of another's, as with `1002`
  and `#1002`, and a month lists only the first. An exact reference raises no question, so it can pay
  for both. README.md names that gap too.

## Rules that must always hold
1. Each payment belongs to at most one order, and no cent of it is counted twice.
2. The bridge leads from the shop's total to the processor's, to the cent, with no balancing line.
3. Two equally good matches are left for a person to settle.
4. No order is called unpaid if the payment listing was cut short.
5. A payment that names an order, and no other, goes to that order, whatever else its amount and time
   would fit, unless a person has decided otherwise. It may still be in a question (README.md,
   "Between two months").
6. Each service's token goes to that service alone, and nothing is changed at either.
7. A month never exits with 0 while a record in it is still waiting for its other side. What a person
   has accepted isn't waiting.
8. No order is called unpaid because its charge names it in another currency.
9. A payment that a person has decided on never goes to any other order.
10. Nothing is accepted but the exact amount that a person wrote, and only once.
11. No decision changes either total, and the decisions file is only ever read.
12. Part of a word never names an order.
13. A reference that's exactly an order's id names that order.
14. How a reference is worded changes neither total.
15. When every payment's reference is its order's id, a charge or a refund that the processor made
    once too often makes some month exit with 1, until a person decides on it.
16. Payments that each name one order, and come once and within the lag, raise no question.
17. No payment with a reference pays for two orders while every month exits with 0.

## Other rules that a user would notice
- Each side counts a record in the month of its own timestamp.
- If either listing is cut short, nothing is matched by amount and time, since an equal match may
  be on a page that wasn't read. Every leftover but an account fee is then unconfirmed.
- A page gets five tries if the connection fails or times out, or on a 429, 500, 502, 503 or 504.
- A listing is cut short if a page fails or can't be understood, if its cursors are missing or go in
  a circle, if 100 pages in a row have nothing new, if it lists one id with two different contents,
  or if it ends short of its own `total_count`. An exact repeat is dropped.
- In a reference, tabs, line breaks and form feeds count as spaces. A no-break space doesn't.
- An order in another currency counts as listed when a reference is read. So a reference that's exactly
  its id names no other order by a word, and one with its id and another order's names both.
- A payment that really paid for several orders takes a `match` to one, and accepting what's then left
  over on the payment and on the other sales.
- A reference that has one order's id twice names just that order.
- A payment that names several orders is in one question with whatever their sales, or for a refund
  their refunds, still lack, whatever the amounts and times. Nothing in that question is matched by
  amount and time. If they lack nothing, it's treated as if it named no listed order.
- A payment in another currency that names several orders counts for each, and so does a refund that
  follows it.
- A payment whose reference names no listed order is never matched. If its whole amount and its
  time fit, a person is asked.
- A refund's own reference wins over its charge's order, even if it names no listed order.
- A refund that fits by amount and time is left for a person if its charge seems not to be that
  order's: the charge is listed and has no order, or other listed charges paid the order in full.
- A worse match never settles a tie. Its order and payments join the same question.
- A sale that's only in a tie for a better match hasn't got one, so a split with a part that it
  wants doesn't stand. Its own split at checkout is a better match, if that stands.
- An order's own payments are set against it in this order: a refund of the right amount within the
  lag, anything else within the lag, what's late, and what's early. The closest goes first in each.
- A late payment is "very late" if an earlier month's report reads its sale or refund, and stops
  before the payment. It comes after its order's early payments, and after any match by amount and
  time that has a payment from before this month.
- A charge beyond its order's total is a mismatch at once, however recent it is.
- A charge for an order from before the margin is a mismatch, since the order's other payments
  may not have been read. A wider `--margin` explains it.
- A margin is whole local days, but never less than twice the lag, whose days are 24 hours.
- Twice the lag is read beyond each margin, to find the partners and rivals of what's in it. A sale
  or a refund that the shop dates out there only takes payments within the lag.
- If an order has a refund from outside the margins, its other refunds take nothing that was sent
  more than the lag early, or late and after the margin. A wider `--margin` explains those.
- An early payment is only asked about in its own month. All of it is then in the question, even a
  part that was within the lag, and so is all that its sale or refund lacks.
- Refunds that are close together aren't asked about if one of the order's is left over in this month,
  or if none is left over and the shop issued them all within the margins.
- A payment that's taken back for a question keeps the order that it names, so it's also under MATCHED.
  Any payment with no order that fits what it had answered joins the question.
- The refund of an old charge "suits" its order if all of it answers refunds within the lag, and those
  lack nothing. If it doesn't, it's only taken from that order while another old order lacks a refund.
  Only refunds within the month and its margins count for that question, on either side.
- A payment of 0.00 that has a fee and no order is listed with the processor's leftovers.
- A payment in another currency is shown in each question that has a sale or a refund that it counts
  for. It doesn't bring a sale or a refund from a margin into this month's report.
- A refund in another currency that has no reference counts for no order if its charge went to none.
- The heading's count of payments that were left out takes in charges, refunds and account fees.
- What lies wholly in a margin is left to its own month's report.
- A `--currency` that no listed record has is refused, unless neither service lists anything or a
  listing is cut short.
- The decisions file is UTF-8, and is checked whole, in every month's rows, before a service is asked.
  Every line at fault is named, up to the first that isn't CSV. Of two rows that clash, it's the later.
- A row's line number is that of the line where it begins, since a note can take several.
- A row with nothing but commas and spaces is empty, and a note with nothing but spaces is no note.
- An amount is digits, with or without a point and its decimals. It has no sign and no commas.
- An amount is never rounded. In yen, `5000.00` is 5,000, and `5000.40` is shown as written and isn't
  applied.
- A month with no records has the decimals of `--currency`, or else two.
- A stray payment is too recent to judge, or to accept, until the lag has passed.
- A charge beyond its order's total can be accepted at once, since it's a mismatch at once.
- A refund doesn't follow a charge that's stray, or whose `match` names no listed order.
- What's accepted for another month can still be shown from a margin, in a question of this month's.
- Another month's `match` or `stray` is shown if its payment is listed in any currency.
