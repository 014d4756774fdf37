// Payments in another currency. They pay for nothing and count in no total, but whatever is still
// owed on an order that one of them counts for goes to a person.
import ./ledger { Accepted, Entry, Ledger }
import ./period { Span }
import ./questions { Asked, Question }
import ./records { Kind, LeftOut, Order, Payment }

// The left-out payments that count for an order, by its id and their kind.
pub data LeftOutByOrder { by_key: Map<(Text, Kind), List<Payment>> }

spec fn follows(refund: Payment, charge: Payment) -> Bool {
  refund.kind is :refund
    and not refund.has_reference()
    and charge.kind is :charge
    and refund.charge == charge.id
}

// A payment counts for each order that it names. A refund with no reference counts for the order
// that its charge went to or, if that's left out too, for each that its charge names.
pub spec fn is_for(payment: Payment, entry: Entry, books: Ledger, left_out: LeftOut) -> Bool {
  order = books.orders.get(entry.order) else return false
  payment.kind == entry.kind
    and (payment.names(order.id, books.listed_ids)
      or (any charge in books.movements {
        follows(payment, charge.payment) and charge.owner?.order == entry.order
      })
      or any charge in left_out.payments {
        follows(payment, charge) and charge.names(order.id, books.listed_ids)
      })
}

pub spec fn LeftOutByOrder.has_any_for(self, entry: Entry, orders: [Order]) -> Bool {
  entry.order < orders.size and @by_key.has((orders[entry.order].id, entry.kind))
}

// A payment is filed under this order, and so are its `refunds`.
spec fn has_filed(
  by_key: Map<(Text, Kind), List<Payment>>,
  payment: Payment,
  id: Str,
  refunds: Map<Str, List<Payment>>,
) -> Bool {
  by_key.has((id, payment.kind))
    and if payment.kind is :charge and refunds.has(payment.id) { by_key.has((id, :refund)) }
}

// Each of these payments is filed under each order that it names.
spec fn has_named(
  by_key: Map<(Text, Kind), List<Payment>>,
  payments: [Payment],
  listed_ids: Set<Text>,
  refunds: Map<Str, List<Payment>>,
) -> Bool {
  every payment in payments {
    every id in listed_ids {
      if payment.names(id, listed_ids) { has_filed(by_key, payment, id, refunds) }
    }
  }
}

// The books have to be matched by now, since refunds follow their charges.
pub fn LeftOutByOrder.new(left_out: LeftOut, books: Ledger) -> LeftOutByOrder {
  claim every payment in left_out.payments {
    every entry: Entry {
      if is_for(payment, entry, books, left_out) { result.has_any_for(entry, books.orders) }
    }
  }

  payments = left_out.payments
  var by_key = Map<(Text, Kind), List<Payment>>()
  if payments.is_empty() { return LeftOutByOrder { by_key } }

  unnamed = payments
    .filter(payment => payment.kind is :refund and payment.trimmed_reference() is none)
    .group_by(refund => refund.charge else "")
  prove every refund in payments {
    every charge: Payment {
      if follows(refund, charge) { unnamed.has(charge.id) }
    }
  }

  for done, payment in payments {
    invariant has_named(by_key, payments[..done], books.listed_ids, unnamed)

    ids = payment.named_ids(books.listed_ids)
    for filed_count, id in ids {
      invariant has_named(by_key, payments[..done], books.listed_ids, unnamed)
      invariant every filed in ids[..filed_count] { has_filed(by_key, payment, filed, unnamed) }

      by_key.get_or_insert((id, payment.kind), []).push(payment)
      if payment.kind is :charge and unnamed.get(payment.id) is some(refunds) {
        by_key.get_or_insert((id, :refund), []).extend(refunds)
      }
    }
  }

  for done, movement in books.movements {
    invariant has_named(by_key, payments, books.listed_ids, unnamed)
    invariant every charge in books.movements[..done] {
      if charge.payment.kind is :charge
          and unnamed.has(charge.payment.id)
          and charge.owner is some(owner) {
        by_key.has((books.orders[owner.order].id, :refund))
      }
    }

    owner = movement.owner else continue
    if movement.payment.kind is :charge and unnamed.get(movement.payment.id) is some(refunds) {
      by_key.get_or_insert((books.orders[owner.order].id, :refund), []).extend(refunds)
    }
  }

  LeftOutByOrder { by_key }
}

// Adds a question for each order's sale, or its refunds, that are named, still open, not accepted
// and in none.
pub fn LeftOutByOrder.ask(self, books: Ledger, accepted: Accepted, edit questions: List<Question>) {
  claim every at, entry in books.entries {
    if entry.open > 0 and not accepted.entries.has(at) and @has_any_for(entry, books.orders) {
      any question in questions { question.entries.has(at) }
    }
  }

  claim every question in old questions { questions.has(question) }

  // The questions that are added have nothing that's accepted, and none of the books' payments.
  claim every question in questions {
    (old questions).has(question)
      or (question.movements.is_empty()
        and every at in question.entries { not accepted.entries.has(at) })
  }

  asked = Asked(questions)
  var added = Map<(Text, Kind), Question>()
  for at, entry in books.entries {
    invariant every _, question in added {
      question.movements.is_empty()
        and every member in question.entries { not accepted.entries.has(member) }
    }

    invariant every done, earlier in books.entries[..at] {
      if earlier.open > 0
          and not accepted.entries.has(done)
          and not asked.entries.has(done)
          and @has_any_for(earlier, books.orders) {
        added.get(key_of(books, done)) is some(question) and question.entries.has(done)
      }
    }

    if entry.open == 0 or accepted.entries.has(at) or asked.entries.has(at) { continue }
    key = key_of(books, at)
    if @by_key.has(key) { added.get_or_insert(key, Question {}).entries.push(at) }
  }

  questions.append(added.values())
}

// Returns the payments to show with a question, each once.
pub fn LeftOutByOrder.payments_for(self, books: Ledger, question: Question) -> List<Payment> {
  var found = Map<Text, Payment>()
  for key in Set.of(question.entries.map(at => key_of(books, at))) {
    payments = @by_key.get(key) else continue
    for payment in payments.sorted_by(listed => (listed.created_at, listed.id[..])) {
      found[payment.id] = payment
    }
  }

  found.values()
}

fn key_of(books: Ledger, entry: Size) -> (Text, Kind) {
  (books.orders[books.entries[entry].order].id, books.entries[entry].kind)
}

// Returns a sentence for each currency with an order placed or a payment made in the month.
pub fn sentences(left_out: LeftOut, month: Span) -> List<Text> {
  var orders = Map<Text, Int>(), payments = Map<Text, Int>()
  for order in left_out.orders {
    if month.has(order.placed_at) { orders.increment(order.currency.upper_ascii()) }
  }

  for payment in left_out.payments {
    if month.has(payment.created_at) { payments.increment(payment.currency.upper_ascii()) }
  }

  Set.of(orders.keys() + payments.keys()).keys().sorted().map(code => {
    placed = (orders.get(code) else 0).with_noun("order")
    made = (payments.get(code) else 0).with_noun("payment")
    "Left out: {placed} and {made} in {code}."
  })
}
