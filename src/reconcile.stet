// The whole reconciliation, from the two listings to the bridge.
import ./amounts
import ./bridge { Line }
import ./decisions { Decision }
import ./edges
import ./ledger { Ledger, net_receipts, net_sales }
import ./money { Currency, Unit }
import ./other_currencies { LeftOutByOrder }
import ./period { Period }
import ./questions { Question, spares_rulings }
import ./reasons { Evidence }
import ./records { Kind, LeftOut, Order, Payment }
import ./references
import ./verdicts { Review }
import ./very_late

// All that a month is reconciled from.
pub data Input {
  period: Period,
  currency: Currency,
  orders: List<Order>,      // in that currency
  payments: List<Payment>,  // likewise
  left_out: LeftOut,
  decided: List<Decision>,
  evidence: Evidence,
}

pub data Reconciliation {
  books: Ledger,
  unit: Unit,  // of the books' currency
  questions: List<Question>,
  left_out_by_order: LeftOutByOrder,
  review: Review,
  lines: List<Line>,
  is_final: Bool,  // the month is over, and nothing in it is too recent to judge
}

pub fn run(input: Input) -> Reconciliation {
  proved require decisions.are_distinct(input.decided)
  claim result.books.shop_total
    == input.orders.sum(order => net_sales(order, input.period.own.month))
  claim result.books.processor_total
    == input.payments.sum(payment => net_receipts(payment, input.period.own.month))
  claim result.books.shop_total + result.lines.sum(line => line.cents)
    == result.books.processor_total

  claim every line in result.lines {
    line.is_sum_of_items() and every item in line.items { item.is_backed(result.books) }
  }

  claim every line in result.lines {
    every item in line.items { item.is_timed(result.books) }
  }

  // An unpaid order in complete listings is a mismatch, unless a person is asked about it or has
  // accepted it.
  claim every at, entry in result.books.entries {
    if input.evidence.is_complete and bridge.is_overdue(entry, input.period, input.evidence) {
      bridge.reports(
        result.lines,
        :entry(at),
        bridge.overdue_category(result.questions, result.review.accepted, at),
      )
    }
  }

  // Each of the month's sales is such an entry.
  claim every order in input.orders {
    if input.period.own.month.has(order.placed_at) {
      any entry in result.books.entries {
        entry.is_sale_of(order) and identical(result.books.orders[entry.order], order)
      }
    }
  }

  // A final report leaves nothing waiting for its other side, unless a person is told.
  claim if result.is_final {
    input.evidence.read_at >= input.period.own.month.end
      and (result.books.is_answered(result.review.accepted)
        or any line in result.lines { line.reason.category.needs_person })
  }

  // Nothing is called unpaid or unsent if a payment in another currency counts for its order.
  claim every payment in input.left_out.payments {
    every at, entry in result.books.entries {
      if other_currencies.is_for(payment, entry, result.books, input.left_out) {
        not bridge.reports(result.lines, :entry(at), :mismatch)
      }
    }
  }

  // Nothing is called unpaid, or any other kind of mismatch, on the word of a partial listing.
  claim if not input.evidence.is_complete {
    every line in result.lines {
      line.reason is not :unpaid and line.reason.category is not :mismatch
    }
  }

  // Nor is anything matched by amount and time, since an equal match may not have been read.
  claim if not input.evidence.is_complete {
    not result.books.has_guesses() and result.questions.is_empty()
  }

  // Every payment in the month or a margin is in the books, and goes to any order that it's meant
  // for.
  claim every payment in input.payments {
    if input.period.own.window.has(payment.created_at) {
      any movement in result.books.movements { identical(movement.payment, payment) }
    }
  }

  claim every movement in result.books.movements {
    references.is_placed(movement, input.orders, result.books.listed_ids)
  }

  // It's set against what that order is owed until one side runs out, unless a person is asked.
  claim every entry in 0..result.books.entries.size {
    every at in 0..result.books.movements.size {
      if references.is_due(result.books, entry, at) {
        result.books.is_used_up(entry, at) or any question in result.questions {
          question.entries.has(entry) or question.movements.has(at)
        }
      }
    }
  }

  // A reference is read against the ids of just the orders that are listed, in any currency.
  claim every id: Text {
    result.books.listed_ids.has(id)
      == ((any order in input.orders { order.id == id })
        or any order in input.left_out.orders { order.id == id })
  }

  // No word takes a payment from the order whose id is its whole reference.
  claim every movement in result.books.movements {
    every order in input.orders {
      if movement.payment.reference == order.id
          and movement.payment.has_reference()
          and movement.payment.kind is not :fee
          and movement.ruling is none {
        movement.owner is some(owner) and result.books.orders[owner.order].id == order.id
      }
    }
  }

  // A payment that a person has decided on goes to no other order, and is in no question.
  claim every row in input.decided {
    every at, movement in result.books.movements {
      if not row.action.accepts and row.payment == movement.payment.id {
        movement.ruling == row.ruling()
          and (if movement.owner is some(owner) {
            row.action is :match_payment and result.books.orders[owner.order].id == row.order
          })
          and every question in result.questions { not question.movements.has(at) }
      }
    }
  }

  // A charge or a refund that a person has given to a listed order does go to it.
  claim every row in input.decided {
    every movement in result.books.movements {
      if row.action is :match_payment
          and row.payment == movement.payment.id
          and movement.payment.kind is not :fee
          and any order in input.orders { order.id == row.order } {
        movement.owner is not none
      }
    }
  }

  // Nothing else takes a payment from the order that it names.
  claim every movement in result.books.movements {
    movement.ruling is none or any row in input.decided {
      not row.action.accepts and row.payment == movement.payment.id
    }
  }

  // What's on an accepted line is just what a row asks for, and it's on no other line.
  claim verdicts.is_as_written(
    result.review.accepted, result.books, input.decided, input.currency.unit,
  )
  claim verdicts.is_past_doubt(
    result.review.accepted, result.books, result.questions, input.evidence,
  )
  claim every line in result.lines {
    every item in line.items { item.is_accepted_as(result.review.accepted) }
  }

  Input { period, currency, orders, payments, left_out, decided, evidence } = input

  // Sorting keeps the order in which the services list things out of the report.
  var books = Ledger(
    period,
    orders.sorted_by(order => (order.placed_at, order.id[..])),
    payments.sorted_by(payment => (payment.created_at, payment.id[..])),
    decisions.rulings(decided),
    left_out,
  )
  var questions = match_all(edit books, evidence)
  if evidence.is_complete { edges.ask(edit books, edit questions) }

  review = verdicts.review(books, questions, evidence, left_out, decided, currency.unit)
  left_out_by_order = LeftOutByOrder(left_out, books)
  if evidence.is_complete {
    left_out_by_order.ask(books, review.accepted, edit questions)
  }

  lines = bridge.lines(books, questions, review.accepted, evidence)
  is_final =
    evidence.read_at >= period.own.month.end and not lines.any(line => line.reason.is_too_recent())
  Reconciliation {
    books,
    unit: currency.unit,
    questions,
    left_out_by_order,
    review,
    lines,
    is_final,
  }
}

// A partial listing may lack a match that's just as good, so then only rulings and references
// count. Refunds come after charges, since they follow them.
fn match_all(edit books: Ledger, evidence: Evidence) -> List<Question> {
  proved require every movement in books.movements { movement.owner is none }
  claim books.follows(old books)
  claim every movement in books.movements {
    references.is_placed(movement, books.orders, books.listed_ids)
  }

  claim references.uses_named(books, :charge) and references.uses_named(books, :refund)
  claim if not evidence.is_complete { not books.has_guesses() and result.is_empty() }
  claim spares_rulings(result, books)

  references.assign_named(edit books)
  on_charges = match_kind(edit books, :charge, evidence)
  references.assign_refunds_by_charge(edit books)
  on_charges + match_kind(edit books, :refund, evidence)
}

// Sets payments against the orders that they belong to, and then matches the rest by amount and
// time.
fn match_kind(edit books: Ledger, kind: Kind, evidence: Evidence) -> List<Question> {
  proved require kind is not :fee
  proved require every movement in books.movements {
    references.is_placed(movement, books.orders, books.listed_ids)
  }

  claim books.follows(old books) and references.uses_named(books, kind)
  claim spares_rulings(result, books)
  claim if not evidence.is_complete {
    result.is_empty() and if books.has_guesses() { (old books).has_guesses() }
  }

  pairs = references.ranked_pairs(books, kind)
  very_late.link_in_turn(edit books, kind, pairs, evidence)
  prove references.uses_named(books, kind)
  if evidence.is_complete { amounts.match_loose(edit books, kind) } else { [] }
}

pub fn Reconciliation.needs_person(self) -> Bool {
  claim result
    == ((any line in @lines {
      line.reason.category is not :fees | :lag | :beyond_lag | :accepted
    })
      or any verdict in @review.verdicts {
        verdict.row.month == @books.period.name and verdict.refusal is not none
      })

  @lines.any(line => line.reason.category.needs_person)
    or @review.verdicts.any(
      verdict => verdict.row.month == @books.period.name and verdict.refusal is not none
    )
}
