// Each month's report reads its own stretch of time, and matches it afresh. This keeps a fault from
// slipping between two reports that would match the same records differently. Each rule has the
// name that it has in README.md's "Between two months".
import ./amounts
import ./ledger { Ledger, Link, Movement }
import ./old_charges
import ./period { Period, Span, gap }
import ./questions { Question, asks, is_within_one, merged, spares_rulings }
import ./records { Order }

// Takes back the matches that could be wrong for what wasn't read, and adds their questions.
pub fn ask(edit books: Ledger, edit questions: List<Question>) {
  proved require spares_rulings(questions, books)
  claim books.keeps_records(old books) and spares_rulings(questions, books)

  // Whatever it opens again is in a question, and nothing leaves one.
  claim asks_about_changes(questions, books, old books)
  claim every question in old questions { is_within_one(question, questions) }

  refunded = Refunded(books)
  var doubted = Set.of(early_payments(books, refunded.on_time))
  doubted.extend(close_refunds(books, refunded.off_time))
  doubted.extend(longer_references(books))
  doubted.extend(old_charges.misplaced(books))

  // A person's decision closes any of these questions.
  doubted.retain(at => books.movements[at].ruling is none)

  var raised = reopen(edit books, doubted)
  if old_charges.question(books, questions) is some(question) { raised.push(question) }
  if raised.is_empty() { return }

  all = questions + raised
  prove asks_about_changes(all, books, old books)
  questions = merged(all, books)
}

spec fn asks_about_changes(questions: [Question], books: Ledger, earlier: Ledger) -> Bool {
  books.keeps_records(earlier)
    and (every at, entry in books.entries {
      entry.open == earlier.entries[at].open
        or any question in questions { question.entries.has(at) }
    })
    and every at, movement in books.movements {
      movement.open == earlier.movements[at].open
        or any question in questions { question.movements.has(at) }
    }
}

// Returns a question for each match that it takes back, and for whatever then fits.
fn reopen(edit books: Ledger, doubted: Set<Size>) -> List<Question> {
  proved require every link in books.links {
    if doubted.has(link.movement) { books.movements[link.movement].ruling is none }
  }

  claim asks_about_changes(result, books, old books) and spares_rulings(result, books)

  if doubted.is_empty() { return [] }
  taken = books.links
    .filter(link => doubted.has(link.movement))
    .map(link => Question { entries: [link.entry], movements: [link.movement] })
  prove every link in books.links {
    if doubted.has(link.movement) { asks(taken, link.entry, link.movement) }
  }

  books.take_back(doubted)
  prove asks_about_changes(taken, books, old books)
  taken + amounts.ask_about_loose(books, :charge) + amounts.ask_about_loose(books, :refund)
}

// ## Early payments

// Returns this month's payments that came more than the lag before something in a later month's
// margins, since that month's report could set a late payment against it too.
fn early_payments(books: Ledger, on_time_orders: Set<Size>) -> List<Size> {
  dates = books.period
  early = books.links.filter(link => {
    dates.own.month.has(link.moved_at)
      and link.moved_at < link.booked_at - dates.lag
      and dates.later_months().any(later => later.margins.has(link.booked_at))
  })

  early
    .filter(link => link.kind is :charge or not on_time_orders.has(books.entries[link.entry].order))
    .map(link => link.movement)
}

// ## Close refunds

// Returns this month's payments for refunds that are so close together that one payment is within
// the lag of two, if an extra one of the order's could go unreported.
fn close_refunds(books: Ledger, sent_by_order: Map<Size, List<Movement>>) -> List<Size> {
  dates = books.period
  var shared_by_order = Map<Size, List<Moment>>()
  for order, sent in sent_by_order {
    if may_go_unreported(books.orders[order], sent, dates) {
      shared_by_order[order] = shared_times(books.orders[order], sent, dates.lag)
    }
  }

  close = books.links.filter(link => {
    link.kind is :refund
      and dates.own.month.has(link.moved_at)
      and shared_by_order.get(books.entries[link.entry].order) is some(times)
      and times.any(at => gap(at, link.booked_at) <= dates.lag)
  })

  close.map(link => link.movement)
}

// Returns the time of each payment that's within the lag of two refunds. Which one it answers
// depends on the others that are read, so two reports can each leave an extra payment to the other.
fn shared_times(order: Order, sent: [Movement], lag: Duration) -> List<Moment> {
  sent
    .map(moved => moved.payment.created_at)
    .filter(at => order.refunds.count(refund => gap(refund.issued_at, at) <= lag) > 1)
}

// Whether an extra one of these payments could be left over in no month's own report.
fn may_go_unreported(order: Order, sent: [Movement], dates: Period) -> Bool {
  times = sent.map(moved => moved.payment.created_at)
  is_read_in_part = dates.neighbors.any(
    other => times.any(at => other.month.has(at)) and not times.all(at => other.window.has(at))
  )
  if not is_read_in_part { return false }

  // If nothing is left over, only a refund outside the margins can have had one that wasn't read.
  left_over = sent.filter(moved => moved.open > 0)
  if left_over.is_empty() {
    order.refunds.any(refund => not dates.own.margins.has(refund.issued_at))
  } else {
    not left_over.any(moved => dates.own.month.has(moved.payment.created_at))
  }
}

// ## The exception to both: refunds that could all be within the lag

// The orders that have several refunds. The closest pair goes first, so one of those can be matched
// early though none need be.
data Refunded {
  on_time: Set<Size>,                   // the exception holds for these
  off_time: Map<Size, List<Movement>>,  // the others, with what the processor sent back for each
}

fn Refunded.new(books: Ledger) -> Refunded {
  var sent_by_order = Map<Size, List<Movement>>()
  for movement in books.movements {
    if movement.payment.kind is :refund
        and movement.owner is some(owner)
        and books.orders[owner.order].refunds.size > 1 {
      sent_by_order.get_or_insert(owner.order, []).push(movement)
    }
  }

  var on_time = Set<Size>()
  for order, sent in sent_by_order {
    if could_be_on_time(books.orders[order], sent, books.period.lag) { on_time.add(order) }
  }

  sent_by_order.retain((order, _) => not on_time.has(order))
  Refunded { on_time, off_time: sent_by_order }
}

// Whether all that was sent could answer refunds within the lag. If it can at all, it can in the
// order of time.
fn could_be_on_time(order: Order, sent: [Movement], lag: Duration) -> Bool {
  var owed = order.refunds.sorted_by(refund => refund.issued_at)
  for movement in sent.sorted_by(moved => moved.payment.created_at) {
    var left = movement.payment.amount_cents
    for edit refund in owed {
      if gap(refund.issued_at, movement.payment.created_at) > lag { continue }
      cents = min(left, refund.amount_cents)
      refund.amount_cents -= cents
      left -= cents
    }

    if left > 0 { return false }
  }

  true
}

// ## Longer references

// Returns the other months' payments that answer something in this one, and may pay for another
// order in their own.
fn longer_references(books: Ledger) -> List<Size> {
  books.links.filter(link => may_pay_another(link, books)).map(link => link.movement)
}

// The payment's own month doesn't list the order, so it may find another's id among the words.
fn may_pay_another(link: Link, books: Ledger) -> Bool {
  dates = books.period
  if not dates.own.month.has(link.booked_at) or dates.own.month.has(link.moved_at) { return false }
  order = books.orders[books.entries[link.entry].order]
  payment = books.movements[link.movement].payment
  payment.trimmed_reference() is not none
    and payment.wording_around(order.id) is not none
    and dates.neighbors.any(
      other => other.month.has(link.moved_at) and not is_listed(order, other.window)
    )
}

fn is_listed(order: Order, window: Span) -> Bool {
  window.has(order.placed_at) or order.refunds.any(refund => window.has(refund.issued_at))
}
