# Reviews
Each review is of the commit that it names. Since then, the first one's bugs 1 to 3 and the second
one's bug 2 have been fixed, as have a charge long before its sale and the decimals of other currencies.

## 2027-01-07, at c11a3be
I ran the built program against stand-in services. Cases use the default options and USD with no
fees, are in 2026, are at 12:00 unless they say otherwise, and were read on 7 January 2027.

What I tried:
- Odd references (marks, control characters, other spaces, 1,000 words, several ids), alone and with
  decisions, other currencies and partial listings.
- About 40,000 random small shops, each read for four months in a row. No run crashed, every bridge
  added up, and November's matches didn't change with the wording or the order of the listings.
  Looking for shops whose money was off though every month exited with 0 found bugs 1 and 2.
- Pages that fail, break off, go in a circle, are malformed or are too large. Each gave exit code 3
  and no unpaid order.
- Decisions files with a BOM, CRLF, a huge amount or the header twice, and one that's empty, cut off
  in a quote or piped in. The options at their limits, and months of up to 100,000 orders.

### Bugs, worst first
Bugs 1 to 3 only show across two months. Each report adds up by itself, and both exit with 0.

**1. An order is charged twice, and no month says so.**
- Input: order 1002 is sold for 10.00 on 28 November. Charge a of 10.00, at 12:01 that day, has no
  reference. Charge b of 10.00 on 20 December has the reference `Order #1002`, as when a customer
  who paid at checkout pays a reminder too.
- Right answer: the processor took 20.00 for 10.00 of sales, so one month has a mismatch or a question
  of 10.00. December's run reads all three records, and does report it if a has the reference `1002`.
- What it did: 2026-11 shows a `for 1002 by amount and time`. 2026-12 shows b for the same sale, under
  "Matched, but beyond the lag", and never mentions a. Both exit with 0. The same happens to a refund
  that's sent twice on those dates, the first time with no reference and for a charge from October.

**2. A refund is sent twice, and no month says so, though every payment has an exact reference.**
- Input: order 1002 is sold and charged for 50.00 on 3 November. The shop issues refunds of 5.00 on
  13 and 27 November. The processor sends refunds of 5.00 twice on 13 November (r1 and r2), and once on
  18 December (r3). All four payments have the reference `1002`.
- Right answer: 15.00 went out for 10.00 of refunds, so one month has a mismatch of 5.00.
- What it did: 2026-11 sets r2 against the refund of 27 November, and 2026-12 sets r3 against that
  same refund. Both exit with 0, and neither has a leftover.

**3. One charge pays for two orders.**
- Input: order 1002 is sold for 10.00 on 10 November, and 1003 for 10.00 on 15 December. The only
  charge, a, is for 10.00 on 13 December, with the reference `Orders 1002, 1003`.
- Right answer: a payment belongs to at most one order (SPEC.md, and rule 1 in NOTES.md), so 10.00
  is unpaid or in a question. With `--margin 31`, both months do exit with 1.
- What it did: 2026-11 shows a `for 1002 by reference`, and 2026-12 shows a `for 1003 by reference`.
  Both exit with 0.

**4. A month of rounded charges takes minutes.**
- Input: 30,000 orders at random times in November, for random amounts from 5.00 to 299.99. Each has
  one charge about a minute later, with no reference, rounded to the nearest 0.05, as a till that
  rounds would: `(cents + 2) // 5 * 5`.
- Right answer: a report in seconds. README.md gives two seconds for 30,000 unmatched records on each
  side, and the same orders with tax added to each charge took one.
- What it did: it took 188 seconds, and 9 for 10,000 orders. With 30,000 orders that end in .99 and as
  many unrelated charges in whole dollars, both up to 2,000.00, it took 163, on a busier machine.

### For the owner to decide
I saw each of these. They follow the rules as written, or could be wanted, but could hurt a user.
- **A sale that was accepted can be paid again unnoticed.** An order of 28 November is accepted as
  "Paid in cash", and then a charge names it on 20 December. Both months exit with 0.
- **So can one that was paid long before it was placed.** An order of 28 November is charged in full,
  by reference, on both 15 November and 20 December. Both months exit with 0.
- **A chance word can hide an unpaid order.** `Order 1002, 2 mugs` pays for order 2 if 1002 is too old
  to be listed. If the amounts agree it exits with 0, so nothing prompts a look at the row.
- **A partial order listing can settle a tie.** `Orders 1002, 1003` goes to 1002 if 1003 is on a page
  that failed. It exits with 3, but the row looks as sure as any other.
- **An id with a `#` in it is never found among words.** `Order #1002` doesn't name the order `#1002`,
  so a shop with such ids gets nothing from the rule for words.
- **A reason in a refund's reference parts it from its charge.** A refund with the reference `Damaged`
  that reverses 1002's charge, six days after the shop issued it, is two mismatches.
- **A refund can't follow a charge from before the time that's read,** even one with a `match` row. A
  refund of order A's September charge went to order B, whose refund had the same amount and time.
- **A blank `charge` counts as an id,** though a blank `reference` counts as none. A refund with
  `"charge": ""` is then a question where it would have been matched, and rows say `reverses ,`.

## 2027-01-07, a second review, at ddef217
The cases are set up and run as above, and the month is 2026-11 unless it's given. I looked for what
the first review didn't find: wrong answers within one report, and false alarms in a healthy shop.

What I tried:
- About 66,000 random small shops in which I knew each payment's order, over half of them with no
  fault. None crashed. The true `match` and `stray` rows closed every healthy one, and accepting the
  printed leftovers closed the rest. Running false alarms again with `--margin 60` found more of bug 2.
- Where three months begin and end in about 600 time zones, against Python's. Thirteen zones differ,
  all in November 2026. Python's data here is older (2025b against 2026f), so I couldn't judge those.
- Service addresses with a path or a query, odd tokens and cursors, gzip, a redirect, `Retry-After`,
  repeated JSON keys, half an emoji, and times with offsets, seven decimals or the years 1 and 9999.
  Each was read rightly or refused with a reason.
- A decisions file behind a link, in UTF-16, with bare CRs or with a stray quote.
- Sales that come in a rush, and an order with thousands of refunds.

### Bugs, worst first
**1. A refund of a charge in another currency covers for another order's refund that was never sent.**
- Input: order E is sold for 10.00 in EUR on 3 November, and charge e of 10.00 in EUR names it then.
  Order B is sold for 10.00 in USD on 3 September, and the shop refunds it in full on 10 November. The
  only refund at the processor, r, is for 10.00 in USD on 10 November, has no reference and reverses e.
- Right answer: r is in a question or is a mismatch, and so is B's refund. The run has read e, which
  names E. NOTES.md leaves a refund for a person "if its charge seems not to be that order's". With
  all of it in USD, both are mismatches.
- What it did: `--currency USD` shows r as `reverses e, for B by amount and time`, and exits with 0.
  `--currency EUR` exits with 0 too. It makes the same match if E is in USD and only e is in EUR.

**2. A refund that was sent is called unsent, if its order was placed just before the time that's read.**
- Input: order A is sold for 10.00 on 18 October, and charge a of 10.00 is made at 08:00 the next day.
  Order B is sold for 10.00 on 21 October, and charged 4.00 at 12:30 and 6.00 at 12:31. The shop refunds
  A in full on 10 November, and refund r of 10.00, at 12:01 that day, reverses a. None has a reference.
- Right answer: nothing is wrong, so it exits with 0, as 2026-10 does, and as 2026-11 does with
  `--margin 8`. The run has read both orders, since A is listed for its refund. A is within a day of a
  and B only within the lag, so by README.md's ranks a is A's.
- What it did: it shows a `for B by amount and time`, and r `for B by its charge`. It has 10.00 under
  "Refunds that the processor didn't send", and again under "Refunds that the shop didn't issue", and
  exits with 1. A bookkeeper who believed the first would refund A twice.
- It settles a tie in the same way. Let A be sold at 23:58 on 18 October and B at 00:03 on the 19th,
  with a, at 00:01, as the only charge. 2026-10 asks a person, but 2026-11 gives a to B with no question.

**3. A rush of sales with no references takes over a minute.** This is the least of the three.
- Input: 100,000 orders at random times in one hour of 10 November, each for one to four tickets at
  45.00. Each has one charge of just its total, 5 to 60 seconds later, with no reference.
- Right answer: a report in seconds. README.md gives up to twenty for 100,000 unmatched records on each
  side, and the same orders spread over 20 days took 8.
- What it did: it took 72 seconds, and 8 for 30,000 orders, where README.md gives two. With 100,000
  orders in one day, for 5.00 to 299.99, and a twelfth added to each charge, it took 84, against 16
  over 20 days. Unlike bug 4 above, it needs no rounded amounts.

### For the owner to decide
I saw each of these. They follow the rules as written, or could be wanted, but could hurt a user.
- **A refund to the wrong customer passes.** A refund with order 1's reference that reverses order 2's
  charge answers order 1's refund. It exits with 0, though the run has read both charges.
- **An order can be refunded more than it was charged.** A sale of 10.00 that's refunded in full twice,
  on both sides, exits with 0.
- **An order that was paid in another currency can hide a double charge.** 1002 is sold for 10.00 on
  10 November, and a charge in EUR names it. 1003 is sold for 10.00 on the 12th, and charged twice, once
  with no reference. That charge goes to 1002, and `--currency USD` exits with 0 and never shows the
  EUR charge. The EUR report does exit with 1.
- **Refunds that are all within the lag can be called missing, even with exact references.** The shop
  issues 5.00 on 12 and 15 November, each two days after the processor sent it. The closest pair goes
  first, so if the order had a refund on 5 October too, the other two are mismatches.
- **A shop that charges two days after each sale gets false unpaid orders.** A is sold on 10 November
  and B at 18:00 on the 12th, for the same amount, with no references. A's charge goes to B, though it
  was made before B was placed. A is then unpaid and B's charge has no sale, with no question.
- **An order that's canceled before it's charged is two mismatches,** an unpaid order and an unsent
  refund, though they come to 0.00.
- **Every currency is shown with two decimals.** An order in JPY with `total_cents` 1000 is shown as
  10.00, and has to be accepted as 10.00.
- **Of two `--decisions` options, the first is dropped without a word,** even if there's no such file.
- **One order with thousands of refunds is slow.** With 3,000 on each side it took 9 seconds, and with
  8,000 it took 94 seconds and 4 GB.
