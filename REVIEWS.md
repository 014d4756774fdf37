# Reviews
## 2027-01-07, at c11a3be
I ran the built program against stand-in services. Cases use the default options and USD with no
fees, are in 2026, are at 12:00 unless they say otherwise, and were read on 7 January 2027.

What I tried:
- Odd references (marks, control characters, other spaces, 1,000 words, several ids), alone and with
  decisions, other currencies and partial listings.
- About 40,000 random small shops, each read for four months in a row. No run crashed, every bridge
  added up, and November's matches didn't change with the wording or the order of the listings.
  Looking for shops whose money was off though every month exited with 0 found bugs 1 and 2.
- Pages that fail, break off, go in a circle, are malformed or are too large. Each gave exit code 3
  and no unpaid order.
- Decisions files with a BOM, CRLF, a huge amount or the header twice, and one that's empty, cut off
  in a quote or piped in. The options at their limits, and months of up to 100,000 orders.

### Bugs, worst first
Bugs 1 to 3 only show across two months. Each report adds up by itself, and both exit with 0.

**1. An order is charged twice, and no month says so.**
- Input: order 1002 is sold for 10.00 on 28 November. Charge a of 10.00, at 12:01 that day, has no
  reference. Charge b of 10.00 on 20 December has the reference `Order #1002`, as when a customer
  who paid at checkout pays a reminder too.
- Right answer: the processor took 20.00 for 10.00 of sales, so one month has a mismatch or a question
  of 10.00. December's run reads all three records, and does report it if a has the reference `1002`.
- What it did: 2026-11 shows a `for 1002 by amount and time`. 2026-12 shows b for the same sale, under
  "Matched, but beyond the lag", and never mentions a. Both exit with 0. The same happens to a refund
  that's sent twice on those dates, the first time with no reference and for a charge from October.

**2. A refund is sent twice, and no month says so, though every payment has an exact reference.**
- Input: order 1002 is sold and charged for 50.00 on 3 November. The shop issues refunds of 5.00 on
  13 and 27 November. The processor sends refunds of 5.00 twice on 13 November (r1 and r2), and once on
  18 December (r3). All four payments have the reference `1002`.
- Right answer: 15.00 went out for 10.00 of refunds, so one month has a mismatch of 5.00.
- What it did: 2026-11 sets r2 against the refund of 27 November, and 2026-12 sets r3 against that
  same refund. Both exit with 0, and neither has a leftover.

**3. One charge pays for two orders.**
- Input: order 1002 is sold for 10.00 on 10 November, and 1003 for 10.00 on 15 December. The only
  charge, a, is for 10.00 on 13 December, with the reference `Orders 1002, 1003`.
- Right answer: a payment belongs to at most one order (SPEC.md, and rule 1 in NOTES.md), so 10.00
  is unpaid or in a question. With `--margin 31`, both months do exit with 1.
- What it did: 2026-11 shows a `for 1002 by reference`, and 2026-12 shows a `for 1003 by reference`.
  Both exit with 0.

**4. A month of rounded charges takes minutes.**
- Input: 30,000 orders at random times in November, for random amounts from 5.00 to 299.99. Each has
  one charge about a minute later, with no reference, rounded to the nearest 0.05, as a till that
  rounds would: `(cents + 2) // 5 * 5`.
- Right answer: a report in seconds. README.md gives two seconds for 30,000 unmatched records on each
  side, and the same orders with tax added to each charge took one.
- What it did: it took 188 seconds, and 9 for 10,000 orders. With 30,000 orders that end in .99 and as
  many unrelated charges in whole dollars, both up to 2,000.00, it took 163, on a busier machine.

### For the owner to decide
I saw each of these. They follow the rules as written, or could be wanted, but could hurt a user.
- **A sale that was accepted can be paid again unnoticed.** An order of 28 November is accepted as
  "Paid in cash", and then a charge names it on 20 December. Both months exit with 0.
- **So can one that was paid long before it was placed.** An order of 28 November is charged in full,
  by reference, on both 15 November and 20 December. Both months exit with 0.
- **A chance word can hide an unpaid order.** `Order 1002, 2 mugs` pays for order 2 if 1002 is too old
  to be listed. If the amounts agree it exits with 0, so nothing prompts a look at the row.
- **A partial order listing can settle a tie.** `Orders 1002, 1003` goes to 1002 if 1003 is on a page
  that failed. It exits with 3, but the row looks as sure as any other.
- **An id with a `#` in it is never found among words.** `Order #1002` doesn't name the order `#1002`,
  so a shop with such ids gets nothing from the rule for words.
- **A reason in a refund's reference parts it from its charge.** A refund with the reference `Damaged`
  that reverses 1002's charge, six days after the shop issued it, is two mismatches.
- **A refund can't follow a charge from before the time that's read,** even one with a `match` row. A
  refund of order A's September charge went to order B, whose refund had the same amount and time.
- **A blank `charge` counts as an id,** though a blank `reference` counts as none. A refund with
  `"charge": ""` is then a question where it would have been matched, and rows say `reverses ,`.
