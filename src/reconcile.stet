// The whole reconciliation, from the two listings to the bridge.
import ./amounts { Cluster }
import ./bridge { Line }
import ./ledger { Ledger, net_receipts, net_sales }
import ./period { Period }
import ./reasons { Evidence }
import ./records { Order, Payment }
import ./references

pub data Reconciliation { books: Ledger, questions: List<Cluster>, lines: List<Line> }

pub fn run(
  period: Period,
  orders: [Order],
  payments: [Payment],
  evidence: Evidence,
) -> Reconciliation {
  claim result.books.shop_total == orders.sum(order => net_sales(order, period.month))
  claim result.books.processor_total == payments.sum(payment => net_receipts(payment, period.month))
  claim result.books.shop_total + result.lines.sum(line => line.cents)
    == result.books.processor_total

  // Nothing is called unpaid, or any other kind of mismatch, on the word of a partial listing.
  claim if not evidence.is_complete {
    every line in result.lines {
      line.reason is not :unpaid and line.reason.category is not :mismatch
    }
  }

  // Sorting keeps the order in which the services list things out of the report.
  var books = Ledger(
    period,
    orders.sorted_by(order => (order.placed_at, order.id[..])),
    payments.sorted_by(payment => (payment.created_at, payment.id[..])),
  )
  questions = match_all(edit books, evidence)
  lines = bridge.lines(books, questions, evidence)
  Reconciliation { books, questions, lines }
}

// A partial listing may lack a match that's just as good, so then only references count. Refunds
// come after charges, since they follow them.
fn match_all(edit books: Ledger, evidence: Evidence) -> List<Cluster> {
  proved require every movement in books.movements { movement.owner is none }
  claim books.follows(old books)
  claim books.shop_total == old books.shop_total
    and books.processor_total == old books.processor_total

  var questions = List<Cluster>()
  references.assign_named(edit books)
  references.link_assigned(edit books, :charge)
  if evidence.is_complete { questions.append(amounts.match_loose(edit books, :charge)) }

  references.assign_refunds_by_charge(edit books)
  references.link_assigned(edit books, :refund)
  if evidence.is_complete { questions.append(amounts.match_loose(edit books, :refund)) }

  questions
}

pub fn Reconciliation.needs_person(self) -> Bool {
  @lines.any(line => line.reason.category.needs_person)
}
