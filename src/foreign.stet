// Payments in another currency. They pay for nothing and count in no total, but whatever is still
// owed on an order that one of them names goes to a person.
import ./amounts { Cluster }
import ./ledger { Entry, Ledger }
import ./records { Kind, Order, Payment }

// The payments that have a reference, by the id that it stands for and their kind.
pub data Foreign { by_key: Map<(Text, Kind), List<Payment>> }

// Of two orders whose ids differ only in spaces, a reference is for the one that it equals.
pub spec fn is_for(payment: Payment, entry: Entry, orders: [Order]) -> Bool {
  entry.order < orders.size
    and payment.kind == entry.kind
    and payment.names(orders[entry.order])
    and (payment.reference == orders[entry.order].id
      or every other in orders { payment.reference != other.id })
}

pub spec fn Foreign.has_any_for(self, entry: Entry, orders: [Order]) -> Bool {
  entry.order < orders.size and @by_key.has((orders[entry.order].id, entry.kind))
}

pub fn Foreign.new(payments: [Payment], orders: [Order]) -> Foreign {
  claim every payment in payments {
    every entry: Entry {
      if is_for(payment, entry, orders) { result.has_any_for(entry, orders) }
    }
  }

  var by_key = Map<(Text, Kind), List<Payment>>()
  if payments.is_empty() { return Foreign { by_key } }

  ids = Set.of(orders.map(order => order.id))
  sorted = payments.sorted_by(payment => (payment.created_at, payment.id[..]))
  for done, payment in sorted {
    invariant every earlier in sorted[..done] {
      every entry: Entry {
        if is_for(earlier, entry, orders) { by_key.has((orders[entry.order].id, entry.kind)) }
      }
    }

    reference = payment.reference else continue
    trimmed = payment.order_id() else continue
    id: Text = if ids.has(reference) { reference } else { trimmed }
    by_key.get_or_insert((id, payment.kind), []).push(payment)
  }

  Foreign { by_key }
}

// Adds a question for each order's sale, or its refunds, that are named, still open and in none.
pub fn Foreign.ask(self, books: Ledger, edit questions: List<Cluster>) {
  claim every at, entry in books.entries {
    if entry.open > 0 and @has_any_for(entry, books.orders) {
      any question in questions { question.entries.has(at) }
    }
  }

  asked = Set.of(questions.flat_map(question => question.entries))
  var added = Map<(Text, Kind), Cluster>()
  for at, entry in books.entries {
    if entry.open == 0 or asked.has(at) { continue }
    key = key_of(books, at)
    if @by_key.has(key) { added.get_or_insert(key, Cluster {}).entries.push(at) }
  }

  questions.append(added.values())
}

// Returns the payments to show with a question, each once.
pub fn Foreign.payments_for(self, books: Ledger, question: Cluster) -> List<Payment> {
  var found = List<Payment>()
  for key in Set.of(question.entries.map(at => key_of(books, at))) {
    if @by_key.get(key) is some(payments) { found.extend(payments) }
  }

  found
}

fn key_of(books: Ledger, entry: Size) -> (Text, Kind) {
  (books.orders[books.entries[entry].order].id, books.entries[entry].kind)
}
