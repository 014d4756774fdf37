// The lines that lead from the shop's total to the processor's. Each is added up from the records
// that cause it, and none is worked out as a remainder.
import ./ledger { Accepted, Entry, Ledger }
import ./period { Period }
import ./questions { Asked, Question }
import ./reasons { Category, Evidence, Reason }

// A position in one of the ledger's lists.
pub type Source = link(Size) | entry(Size) | movement(Size)

// `cents` is what this adds on the way from the shop's total to the processor's.
pub data Item { reason: Reason, source: Source, cents: Int }
pub data Line { reason: Reason, items: List<Item>, cents: Int }

// An item's figure is what its own record puts in one side's total and not in the other's.
pub spec fn Item.is_backed(self, books: Ledger) -> Bool {
  month = books.period.own.month
  match @source {
    :link(at) => at < books.links.size
      and @cents == books.links[at].moved_in(month) - books.links[at].booked_in(month)
    :entry(at) => at < books.entries.size and @cents == -books.entries[at].open_in(month)
    :movement(at) => at < books.movements.size
      and @cents
        == if @reason is :payment_fees {
          -books.movements[at].fee_in(month)
        } else {
          books.movements[at].open_in(month)
        }
  }
}

// A match is called ordinary lag just when its two sides are within the lag of each other.
pub spec fn Item.is_timed(self, books: Ledger) -> Bool {
  :link(at) = @source else return true
  link = books.links.get(at) else return false
  lag = books.period.lag
  (@reason.category is :lag) == (link.booked_at - lag <= link.moved_at <= link.booked_at + lag)
}

// An item is called accepted just when it's the open part of something that a person has accepted.
pub spec fn Item.is_accepted_as(self, accepted: Accepted) -> Bool {
  (@reason.category is :accepted) == match @source {
    :link(_) => false
    :entry(at) => accepted.entries.has(at)
    :movement(at) => accepted.movements.has(at) and @reason is not :payment_fees
  }
}

pub spec fn Line.is_sum_of_items(self) -> Bool {
  @cents == @items.sum(item => item.cents) and every item in @items { item.reason == @reason }
}

// Some of a sale or a refund in the month has no payment, and the lag has passed.
pub spec fn is_overdue(entry: Entry, period: Period, evidence: Evidence) -> Bool {
  entry.open > 0
    and period.own.month.start <= entry.at < period.own.month.end
    and evidence.read_at > entry.at + period.lag
}

pub spec fn overdue_category(questions: [Question], accepted: Accepted, entry: Size) -> Category {
  is_in_question = questions.any(question => question.entries.has(entry))
  leftover_category(accepted.entries.has(entry), is_in_question)
}

spec fn leftover_category(is_accepted: Bool, is_in_question: Bool) -> Category {
  if is_accepted { :accepted } else if is_in_question { :to_settle } else { :mismatch }
}

// Only what's still open, and isn't in a question, can be called missing.
pub spec fn may_be_missing(books: Ledger, questions: [Question], entry: Size) -> Bool {
  entry < books.entries.size
    and books.entries[entry].open > 0
    and every question in questions { not question.entries.has(entry) }
}

pub spec fn reports(lines: [Line], source: Source, category: Category) -> Bool {
  any line in lines {
    line.reason.category == category and any item in line.items { item.source == source }
  }
}

pub fn lines(
  books: Ledger,
  questions: [Question],
  accepted: Accepted,
  evidence: Evidence,
) -> List<Line> {
  claim books.shop_total + result.sum(line => line.cents) == books.processor_total
  claim every line in result {
    if line.reason.category is :mismatch { evidence.is_complete }
  }

  // No line balances the others. Each reason has one at most, which is the sum of its own records.
  claim result.all_distinct(line => line.reason)
  claim every line in result {
    line.is_sum_of_items() and every item in line.items { item.is_backed(books) }
  }

  claim every line in result {
    every item in line.items { item.is_timed(books) and item.is_accepted_as(accepted) }
  }

  // What's overdue in complete listings is never passed off as lag, or left out.
  claim every at, entry in books.entries {
    if evidence.is_complete and is_overdue(entry, books.period, evidence) {
      reports(result, :entry(at), overdue_category(questions, accepted, at))
    }
  }

  claim every at in 0..books.entries.size {
    if reports(result, :entry(at), :mismatch) { may_be_missing(books, questions, at) }
  }

  claim books.is_answered(accepted) or any line in result { line.reason.is_unsettled() }

  by_reason(all_items(books, questions, accepted, evidence))
}

// Returns an item for each record or link that makes the totals differ.
fn all_items(
  books: Ledger,
  questions: [Question],
  accepted: Accepted,
  evidence: Evidence,
) -> List<Item> {
  claim books.shop_total + result.sum(item => item.cents) == books.processor_total
  claim every item in result {
    item.is_backed(books) and if item.reason.category is :mismatch { evidence.is_complete }
  }

  claim every at, entry in books.entries {
    if evidence.is_complete and is_overdue(entry, books.period, evidence) {
      any item in result {
        item.source == :entry(at)
          and item.reason.category == overdue_category(questions, accepted, at)
      }
    }
  }

  claim every item in result {
    if item.source is :entry(at) and item.reason.category is :mismatch {
      may_be_missing(books, questions, at)
    }
  }

  claim every item in result { item.is_timed(books) and item.is_accepted_as(accepted) }
  claim books.is_answered(accepted) or any item in result { item.reason.is_unsettled() }

  asked = Asked(questions)
  items = link_items(books)
    + entry_items(books, asked, accepted, evidence)
    + movement_items(books, asked, accepted, evidence)
  items.filter(item => item.cents != 0)
}

fn link_items(books: Ledger) -> List<Item> {
  claim result.sum(item => item.cents)
    == books.links.sum(link => link.moved_in(books.period.own.month))
      - books.links.sum(link => link.booked_in(books.period.own.month))
  claim every item in result {
    item.reason.category is :lag | :beyond_lag and item.is_backed(books) and item.is_timed(books)
  }

  claim every item in result { item.source is :link(_) }

  month = books.period.own.month
  var items = List<Item>()
  for at, link in books.links {
    cents = link.moved_in(month) - link.booked_in(month)
    items.push(Item { reason: reasons.for_link(link, books.period), source: :link(at), cents })
  }

  items
}

fn entry_items(books: Ledger, asked: Asked, accepted: Accepted, evidence: Evidence) -> List<Item> {
  claim result.sum(item => item.cents)
    == -books.entries.sum(entry => entry.open_in(books.period.own.month))
  claim every item in result {
    if item.reason.category is :mismatch { evidence.is_complete }
  }

  claim every item in result { item.is_backed(books) and item.is_accepted_as(accepted) }
  claim every at, item in result { accepted.entries.has(at) or item.reason.is_unsettled() }
  claim every at, item in result {
    if item.reason.category is :mismatch { not asked.entries.has(at) }
  }

  claim result.size == books.entries.size
  claim every at, item in result {
    item.source == :entry(at)
      and if evidence.is_complete and is_overdue(books.entries[at], books.period, evidence) {
        item.reason.category == leftover_category(accepted.entries.has(at), asked.entries.has(at))
      }
  }

  var items = List<Item>()
  for at, entry in books.entries {
    reason: Reason = if accepted.entries.has(at) {
      :entry_accepted
    } else {
      reasons.for_entry(entry, asked.entries.has(at), books.period, evidence)
    }

    items.push(Item { reason, source: :entry(at), cents: -entry.open_in(books.period.own.month) })
  }

  items
}

fn movement_items(
  books: Ledger,
  asked: Asked,
  accepted: Accepted,
  evidence: Evidence,
) -> List<Item> {
  claim result.sum(item => item.cents) == books.movements.sum(
    movement => movement.open_in(books.period.own.month) - movement.fee_in(books.period.own.month)
  )
  claim every item in result {
    if item.reason.category is :mismatch { evidence.is_complete }
  }

  claim every item in result { item.is_backed(books) and item.source is :movement(_) }
  claim every item in result { item.is_accepted_as(accepted) }
  claim every at, movement in books.movements {
    if movement.payment.kind is not :fee
        and not accepted.movements.has(at)
        and movement.open_in(books.period.own.month) != 0 {
      any item in result { item.cents != 0 and item.reason.is_unsettled() }
    }
  }

  month = books.period.own.month
  var items = List<Item>()
  for at, movement in books.movements {
    reason: Reason = if accepted.movements.has(at) {
      :payment_accepted
    } else {
      reasons.for_movement(
        movement,
        books.sold_at(movement),
        asked.movements.has(at),
        books.period,
        evidence,
      )
    }

    items.push(Item { reason, source: :movement(at), cents: movement.open_in(month) })
    items.push(Item {
      reason: :payment_fees,
      source: :movement(at),
      cents: -movement.fee_in(month),
    })
  }

  items
}

fn by_reason(items: [Item]) -> List<Line> {
  claim result.sum(line => line.cents) == items.sum(item => item.cents)
  claim every line in result { items.any(item => item.reason == line.reason) }
  claim result.all_distinct(line => line.reason)
  claim every line in result {
    line.is_sum_of_items() and every item in line.items { items.has(item) }
  }

  claim every item in items {
    any line in result { line.items.has(item) }
  }

  var grouped = List<Line>()
  for item in items {
    if grouped.find_where(line => line.reason == item.reason) is some(at) {
      grouped[at].items.push(item)
      grouped[at].cents += item.cents
    } else {
      grouped.push(Line { reason: item.reason, items: [item], cents: item.cents })
    }
  }

  grouped.sort_by(line => Int(line.reason))
  grouped
}
