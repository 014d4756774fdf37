# Notes
## Rules that must always hold
1. Each payment belongs to at most one order, and no cent of it is counted twice. Across months, no
   payment with a reference pays for two orders while every month exits with 0. The exception is a
   reference that's exactly one order's id and has another's as a word, as in a shop with both `#1002`
   and `1002`. Rule 5 wins there, so it can pay for both.
2. The bridge leads from the shop's total to the processor's, to the cent, with no balancing line.
   No decision changes either total, and nor does the wording of a reference.
3. Two equally good matches are left for a person to settle.
4. No order is called unpaid if the payment listing was cut short, or because its charge names it in
   another currency.
5. A reference that's exactly an order's id names that order, and part of a word never names one.
6. A payment that a person has decided on never goes to any other order. Any other payment that names
   just one order goes to it, whatever else its amount and time would fit, though it may still be in
   a question (README.md, "Between two months").
7. Nothing is accepted but the exact amount that a person wrote, and only once.
8. A month never exits with 0 while a record in it is still waiting for its other side. What a person
   has accepted isn't waiting.
9. Payments that each name one order, and come once and within the lag, raise no question.
10. When every payment's reference is its order's id, a charge or a refund that the processor made
    once too often makes some month exit with 1, until a person decides on it. The exception is a long
    run of refunds on one order, with a payment before each and one more after the last, all within
    the lag. If no report reads both ends, each sees just what a shop with no fault could show, so
    rule 9 wins.
11. Each service's token goes to that service alone. Both services and the decisions file are only
    ever read.

## Other rules that a user would notice
### Reading the services
- A page gets five tries if the connection fails or times out, or on a 429, 500, 502, 503 or 504.
- A listing is cut short if a page fails or can't be understood, if its cursors are missing or go in
  a circle, if 100 pages in a row have nothing new, if it lists one id with two different contents,
  or if it ends short of its own `total_count`. Every leftover but an account fee is then unconfirmed.
  An exact repeat is dropped.

### The month and its margins
- Each side counts a record in the month of its own timestamp. What lies wholly in a margin is left to
  its own month's report.
- A margin is whole local days, but never less than twice the lag, whose days are 24 hours.
- A sale or a refund that the shop dates beyond the margins only takes payments within the lag. If an
  order has such a refund, its other refunds take nothing that was sent more than the lag early, or
  late and after the margin. Any other charge for an order from before the margin is a mismatch, since
  the order's other payments may not have been read. A wider `--margin` explains all of these.

### References
- Tabs, line breaks and form feeds count as spaces, and a no-break space doesn't. An id that's there
  twice names its order once.
- An order in another currency counts as listed. So a reference that's exactly its id names no other
  order by a word, and one with its id and another order's names both.
- A payment whose reference names no listed order is never matched, and if it's a refund, it doesn't
  follow its charge. If its whole amount and its time fit, a person is asked.
- The question about a payment that names several orders has what their sales lack, or for a refund
  their refunds, whatever the amounts and times. Nothing in it is matched by amount and time. If they
  lack nothing, the payment is treated as if it named no listed order.
- An order's own payments are set against it in this order: a refund of the right amount within the
  lag, anything else within the lag, what's late, and what's early. The closest goes first in each.

### Amount and time
- A worse match never settles a tie. Its order and payments join the same question.
- A sale that's only in a tie for a better match hasn't got one, so a split with a part that it
  wants doesn't stand. Its own split at checkout is a better match, if that stands.
- A refund that fits by amount and time is left for a person if its charge seems not to be that
  order's: the charge is listed and has no order, or other listed charges paid the order in full.

### Between two months
- A very late payment comes after its order's early payments, and after any match by amount and time
  that has a payment from before this month.
- An early payment is only asked about in its own month. All of it is then in the question, even a
  part that was within the lag, and so is all that its sale or refund lacks.
- Close refunds aren't asked about if one of the order's is left over in this month, or if none is
  left over and the shop issued them all within the margins.
- The refund of an old charge suits its order if all of it answers refunds within the lag, and those
  lack nothing. If it doesn't, it's only taken from that order while another old order lacks a refund.
  Only refunds within the month and its margins count for that question, on either side.
- A payment that's taken back for a question keeps the order that it names, so it's also under MATCHED.
  Any payment with no order that fits what it had answered joins the question.

### Leftovers
- A charge beyond its order's total is a mismatch at once, however recent it is, so it can be accepted
  at once too.
- A payment of 0.00 that has a fee and no order is listed with the processor's leftovers.

### Currencies
- A `--currency` that no listed record has is refused, unless neither service lists anything or a
  listing is cut short. A month with no records has the decimals of `--currency`, or else two.
- The heading's count of payments that were left out takes in charges, refunds and account fees.
- A payment that's left out counts for each order that it names, and so does a refund that follows it.
  A left-out refund with no reference counts for no order if its charge went to none.
- Such a payment is shown in each question that has a sale or a refund that it counts for. It doesn't
  bring a sale or a refund from a margin into this month's report.

### Decisions
- The file is checked whole, in every month's rows, before a service is asked. Every line at fault is
  named, up to the first that isn't CSV. Of two rows that clash, it's the later.
- A row's line number is that of the line where it begins, since a note can take several.
- A row with nothing but commas and spaces is empty, and a note with nothing but spaces is no note.
- An amount is digits, with or without a point and its decimals, and has no sign and no commas. It's
  never rounded. In yen, `5000.00` is 5,000, and `5000.40` is shown as written and isn't applied.
- A refund doesn't follow a charge that's stray, or whose `match` names no listed order.
- A payment that really paid for several orders takes a `match` to one, and accepting what's then left
  over on the payment and on the other sales.
- Another month's `match` or `stray` is shown if its payment is listed in any currency. What's accepted
  for another month can still be shown from a margin, in a question of this month's.
