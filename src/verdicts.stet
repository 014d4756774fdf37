// What becomes of each of a person's decisions, once the matching is done. The books are only read
// here, so accepting something can't change a match or a total.
import ./decisions { Decision }
import ./ledger { Accepted, Entry, Ledger, Movement }
import ./money { Unit }
import ./questions { Asked, Question }
import ./reasons { Evidence, Reason }
import ./records { Kind, LeftOut }

// Why a row isn't applied.
pub type Refusal =
  | no_order
  | no_payment
  | account_fee
  | nothing_left
  | unconfirmed
  | in_question
  | too_recent
  | other_amount(left: Int)

pub data Verdict { row: Decision, refusal: Refusal? }
pub data Review { verdicts: List<Verdict> = [], accepted: Accepted = Accepted {} }

// The entry is the sale or one of the refunds that a row asks to accept, in the row's own month.
spec fn covers(row: Decision, books: Ledger, entry: Entry) -> Bool {
  row.month == books.period.name
    and books.period.own.month.has(entry.at)
    and (row.action, entry.kind) is (:accept_sale, :charge) | (:accept_refund, :refund)
    and entry.order < books.orders.size
    and books.orders[entry.order].id == row.order
}

// All that's left over on a row's sale or refunds is accepted, and comes to just its amount.
spec fn is_met(row: Decision, books: Ledger, accepted: Set<Size>, unit: Unit) -> Bool {
  row.amount.comes_to(
    books.entries.sum(entry => if covers(row, books, entry) { entry.open } else { 0 }),
    unit,
  )
    and every at, entry in books.entries {
      if covers(row, books, entry) and entry.open > 0 { accepted.has(at) }
    }
}

spec fn is_for_payment(row: Decision, books: Ledger, movement: Movement, unit: Unit) -> Bool {
  row.month == books.period.name
    and books.period.own.month.has(movement.payment.created_at)
    and row.action is :accept_payment
    and row.payment == movement.payment.id
    and row.amount.comes_to(movement.open, unit)
}

// Nothing is accepted but the exact amount that a row has for it.
pub spec fn is_as_written(accepted: Accepted, books: Ledger, rows: [Decision], unit: Unit) -> Bool {
  (every at, entry in books.entries {
    if accepted.entries.has(at) {
      any row in rows {
        covers(row, books, entry) and is_met(row, books, accepted.entries, unit)
      }
    }
  })
    and every at, movement in books.movements {
      if accepted.movements.has(at) {
        any row in rows { is_for_payment(row, books, movement, unit) }
      }
    }
}

// Nothing is accepted that's unconfirmed, in a question or too recent, and nor is an account fee.
// A charge that has an order is never too recent.
pub spec fn is_past_doubt(
  accepted: Accepted,
  books: Ledger,
  questions: [Question],
  evidence: Evidence,
) -> Bool {
  (every at, entry in books.entries {
    if accepted.entries.has(at) {
      evidence.is_complete
        and evidence.read_at > entry.at + books.period.lag
        and every question in questions { not question.entries.has(at) }
    }
  })
    and every at, movement in books.movements {
      if accepted.movements.has(at) {
        evidence.is_complete
          and movement.payment.kind is not :fee
          and (evidence.read_at > movement.payment.created_at + books.period.lag
            or (movement.payment.kind is :charge and movement.owner is not none))
          and every question in questions { not question.movements.has(at) }
      }
    }
}

// Judges this month's rows, and other months' rulings on payments that are listed in any currency.
// `questions` are those that the matching left. The ones that only a payment in another currency
// raises are added later, since they don't stand in a row's way.
pub fn review(
  books: Ledger,
  questions: [Question],
  evidence: Evidence,
  left_out: LeftOut,
  rows: [Decision],
  unit: Unit,
) -> Review {
  claim is_as_written(result.accepted, books, rows, unit)
  claim is_past_doubt(result.accepted, books, questions, evidence)

  // Each of this month's rows gets a verdict.
  claim every row in rows {
    if row.month == books.period.name {
      any verdict in result.verdicts { verdict.row == row }
    }
  }

  if rows.is_empty() { return Review {} }

  leftovers = Leftovers(books, questions, evidence, unit)
  left_out_ids = Set.of(left_out.payments.map(payment => "{payment.id}"))
  var verdicts = List<Verdict>(), accepted = Accepted {}
  for row in rows {
    invariant is_as_written(accepted, books, rows, unit)
      and is_past_doubt(accepted, books, questions, evidence)

    is_listed = leftovers.movement_by_id.has(row.payment) or left_out_ids.has(row.payment)
    if row.month != books.period.name and (row.action.accepts or not is_listed) { continue }
    spec before = accepted
    refusal = leftovers.unlisted(row) else leftovers.accept(row, edit accepted)
    prove every at in before.entries { accepted.entries.has(at) }
    prove every other in rows {
      if is_met(other, books, before.entries, unit) { is_met(other, books, accepted.entries, unit) }
    }

    prove every at, entry in books.entries {
      if accepted.entries.has(at) and not before.entries.has(at) {
        covers(row, books, entry) and is_met(row, books, accepted.entries, unit)
      }
    }

    prove is_as_written(accepted, books, rows, unit)
    verdicts.push(Verdict { row, refusal })
  }

  Review { verdicts, accepted }
}

// The matched books, with ways to find what a row names.
type Leftovers {
  books: read Ledger,
  evidence: Evidence,
  unit: Unit,
  order_ids: Set<Text>,
  movement_by_id: Map<Text, Size>,
  open_entries: Map<(Text, Kind), List<Size>>,
  asked: Asked,
}
  claim every id, at in @movement_by_id {
    at < @books.movements.size and @books.movements[at].payment.id == id
  }
  claim are_open_entries(@open_entries, @books, @books.entries.size)

spec fn is_left(books: Ledger, entry: Entry, key: (Text, Kind)) -> Bool {
  entry.open > 0
    and books.period.own.month.has(entry.at)
    and entry.order < books.orders.size
    and books.orders[entry.order].id == key.0
    and entry.kind == key.1
}

spec fn open_of(books: Ledger, at: Size) -> Int {
  if at < books.entries.size { books.entries[at].open } else { 0 }
}

// `found` has just what's left among the first `count` entries, each once.
spec fn are_open_entries(found: Map<(Text, Kind), List<Size>>, books: Ledger, count: Size) -> Bool {
  count <= books.entries.size and every key: (Text, Kind) {
    listed: [Size] = found.get(key) else []
    (every at in listed { at < count and is_left(books, books.entries[at], key) })
      and (every at in 0..count {
        if is_left(books, books.entries[at], key) { listed.has(at) }
      })
      and listed.sum(at => open_of(books, at))
        == books.entries[..count].sum(entry => if is_left(books, entry, key) {
          entry.open
        } else {
          0
        })
  }
}

fn Leftovers.new(
  books: Ledger,
  questions: [Question],
  evidence: Evidence,
  unit: Unit,
) -> Leftovers {
  claim result.unit == unit

  var movement_by_id = Map<Text, Size>()
  for at, movement in books.movements { movement_by_id[movement.payment.id] = at }

  Leftovers {
    books,
    evidence,
    unit,
    order_ids: Set.of(books.orders.map(order => "{order.id}")),
    movement_by_id,
    open_entries: open_entries(books),
    asked: Asked(questions),
  }
}

// Returns the month's open entries, by their order's id and their kind.
fn open_entries(books: Ledger) -> Map<(Text, Kind), List<Size>> {
  claim are_open_entries(result, books, books.entries.size)

  var found = Map<(Text, Kind), List<Size>>()
  for at, entry in books.entries {
    invariant are_open_entries(found, books, at)

    if entry.open > 0 and books.period.own.month.has(entry.at) {
      found.get_or_insert((books.orders[entry.order].id, entry.kind), []).push(at)
    }
  }

  found
}

fn Leftovers.unlisted(self, row: Decision) -> Refusal? {
  if row.action.has_order and not @order_ids.has(row.order) { return :no_order }
  if not row.action.has_payment { return none }
  at = @movement_by_id.get(row.payment) else return :no_payment
  if @books.movements[at].payment.kind is :fee { :account_fee } else { none }
}

fn Leftovers.accept(self, row: Decision, edit accepted: Accepted) -> Refusal? {
  proved require row.month == @books.period.name or not row.action.accepts

  match row.action {
    :match_payment | :stray => none
    :accept_sale => @accept_entries(row, :charge, edit accepted)
    :accept_refund => @accept_entries(row, :refund, edit accepted)
    :accept_payment => @accept_movement(row, edit accepted)
  }
}

fn Leftovers.accept_entries(self, row: Decision, kind: Kind, edit accepted: Accepted) -> Refusal? {
  proved require row.month == @books.period.name
  proved require (row.action, kind) is (:accept_sale, :charge) | (:accept_refund, :refund)
  claim accepted.movements == old accepted.movements
  claim every at in old accepted.entries { accepted.entries.has(at) }
  claim every at, entry in @books.entries {
    if accepted.entries.has(at) and not (old accepted.entries).has(at) {
      covers(row, @books, entry)
        and is_met(row, @books, accepted.entries, @unit)
        and @evidence.is_complete
        and @evidence.read_at > entry.at + @books.period.lag
        and not @asked.entries.has(at)
    }
  }

  open = @open_entries.get((row.order, kind)) else return :nothing_left
  for at in open {
    reason = reasons.for_entry(@books.entries[at], @asked.entries.has(at), @books.period, @evidence)
    if reason.category is not :mismatch { return obstacle(reason) }
  }

  left = open.sum(at => Int(@books.entries[at].open))
  if not row.amount.equals(left, @unit) { return :other_amount(left) }
  accepted.entries.extend(open)
  none
}

fn Leftovers.accept_movement(self, row: Decision, edit accepted: Accepted) -> Refusal? {
  proved require row.month == @books.period.name and row.action is :accept_payment
  claim accepted.entries == old accepted.entries
  claim every at, movement in @books.movements {
    if accepted.movements.has(at) and not (old accepted.movements).has(at) {
      is_for_payment(row, @books, movement, @unit)
        and @evidence.is_complete
        and movement.payment.kind is not :fee
        and (@evidence.read_at > movement.payment.created_at + @books.period.lag
          or (movement.payment.kind is :charge and movement.owner is not none))
        and not @asked.movements.has(at)
    }
  }

  at = @movement_by_id.get(row.payment) else return :no_payment
  movement = @books.movements[at]
  if movement.open_in(@books.period.own.month) == 0 { return :nothing_left }
  reason = reasons.for_movement(
    movement,
    @books.sold_at(movement),
    @asked.movements.has(at),
    @books.period,
    @evidence,
  )
  if reason.category is not :mismatch { return obstacle(reason) }
  if not row.amount.equals(movement.open, @unit) { return :other_amount(movement.open) }
  accepted.movements.add(at)
  none
}

// Says why a leftover that's no mismatch can't be accepted.
fn obstacle(reason: Reason) -> Refusal {
  match reason {
    :entry_unconfirmed | :payment_unconfirmed => :unconfirmed
    :entry_in_question | :payment_in_question => :in_question
    :awaiting_processor | :awaiting_shop => :too_recent
    else => panic("a leftover has no other reason, unless it's an account fee")
  }
}
