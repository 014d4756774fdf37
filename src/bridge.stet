// The lines that lead from the shop's total to the processor's. Each is added up from the records
// that cause it, and none is worked out as a remainder.
import ./amounts { Cluster }
import ./ledger { Ledger }
import ./reasons { Evidence, Reason }

// A position in one of the ledger's lists.
pub type Source = link(Size) | entry(Size) | movement(Size)

// `cents` is what this adds on the way from the shop's total to the processor's.
pub data Item { reason: Reason, source: Source, cents: Int }
pub data Line { reason: Reason, items: List<Item>, cents: Int }

pub fn lines(books: Ledger, questions: [Cluster], evidence: Evidence) -> List<Line> {
  claim books.shop_total + result.sum(line => line.cents) == books.processor_total
  claim every line in result {
    if line.reason.category is :mismatch { evidence.is_complete }
  }

  asked_entries = Set.of(questions.flat_map(question => question.entries))
  asked_movements = Set.of(questions.flat_map(question => question.movements))
  items = link_items(books)
    + entry_items(books, asked_entries, evidence)
    + movement_items(books, asked_movements, evidence)
  by_reason(items.filter(item => item.cents != 0))
}

fn link_items(books: Ledger) -> List<Item> {
  claim result.sum(item => item.cents)
    == books.links.sum(link => link.moved_in(books.period.month))
      - books.links.sum(link => link.booked_in(books.period.month))
  claim every item in result { item.reason.category is :lag }

  month = books.period.month
  var items = List<Item>()
  for at, link in books.links {
    cents = link.moved_in(month) - link.booked_in(month)
    items.push(Item { reason: reasons.for_link(link, month), source: :link(at), cents })
  }

  items
}

fn entry_items(books: Ledger, asked: Set<Size>, evidence: Evidence) -> List<Item> {
  claim result.sum(item => item.cents)
    == -books.entries.sum(entry => entry.open_in(books.period.month))
  claim every item in result {
    if item.reason.category is :mismatch { evidence.is_complete }
  }

  var items = List<Item>()
  for at, entry in books.entries {
    reason = reasons.for_entry(entry, asked.has(at), books.period, evidence)
    items.push(Item { reason, source: :entry(at), cents: -entry.open_in(books.period.month) })
  }

  items
}

fn movement_items(books: Ledger, asked: Set<Size>, evidence: Evidence) -> List<Item> {
  claim result.sum(item => item.cents) == books.movements.sum(
    movement => movement.open_in(books.period.month) - movement.fee_in(books.period.month)
  )
  claim every item in result {
    if item.reason.category is :mismatch { evidence.is_complete }
  }

  month = books.period.month
  var items = List<Item>()
  for at, movement in books.movements {
    sold_at = movement.owner.map(owner => books.orders[owner.order].placed_at)
    reason = reasons.for_movement(movement, sold_at, asked.has(at), books.period, evidence)
    items.push(Item { reason, source: :movement(at), cents: movement.open_in(month) })
    items.push(Item {
      reason: :payment_fees,
      source: :movement(at),
      cents: -movement.fee_in(month),
    })
  }

  items
}

fn by_reason(items: [Item]) -> List<Line> {
  claim result.sum(line => line.cents) == items.sum(item => item.cents)
  claim every line in result { items.any(item => item.reason == line.reason) }

  var grouped = List<Line>()
  for item in items {
    if grouped.find_where(line => line.reason == item.reason) is some(at) {
      grouped[at].items.push(item)
      grouped[at].cents += item.cents
    } else {
      grouped.push(Line { reason: item.reason, items: [item], cents: item.cents })
    }
  }

  grouped.sort_by(line => Int(line.reason))
  grouped
}
