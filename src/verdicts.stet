// What becomes of each of a person's decisions, once the matching is done. The books are only read
// here, so accepting something can't change a match or a total.
import ./amounts { Cluster }
import ./decisions { Decision }
import ./ledger { Accepted, Entry, Ledger }
import ./reasons { Evidence, Reason }
import ./records { Kind, Payment }

// Why a row isn't applied.
pub type Refusal =
  | no_order
  | no_payment
  | account_fee
  | nothing_left
  | unconfirmed
  | in_question
  | too_recent
  | other_amount(left: Int)

pub data Verdict { row: Decision, refusal: Refusal? }
pub data Review { verdicts: List<Verdict> = [], accepted: Accepted = Accepted {} }

// Judges this month's rows, and other months' rulings on payments that are listed in any currency.
// `ties` are the questions that the matching left, without those that only a payment in another
// currency raises, since those don't stand in a row's way.
pub fn review(
  books: Ledger,
  ties: [Cluster],
  evidence: Evidence,
  left_out: [Payment],
  rows: [Decision],
) -> Review {
  if rows.is_empty() { return Review {} }

  leftovers = Leftovers(books, ties, evidence)
  left_out_ids = Set.of(left_out.map(payment => "{payment.id}"))
  var verdicts = List<Verdict>(), accepted = Accepted {}
  for row in rows {
    is_listed = leftovers.movement_by_id.has(row.payment) or left_out_ids.has(row.payment)
    if row.month != books.period.name and (row.action.accepts or not is_listed) { continue }
    refusal = leftovers.unlisted(row) else leftovers.accept(row, edit accepted)
    verdicts.push(Verdict { row, refusal })
  }

  Review { verdicts, accepted }
}

// The matched books, with ways to find what a row names.
type Leftovers {
  books: read Ledger,
  evidence: Evidence,
  order_ids: Set<Text>,
  movement_by_id: Map<Text, Size>,
  open_entries: Map<(Text, Kind), List<Size>>,
  tied_entries: Set<Size>,
  tied_movements: Set<Size>,
}

fn Leftovers.new(books: Ledger, ties: [Cluster], evidence: Evidence) -> Leftovers {
  var movement_by_id = Map<Text, Size>()
  for at, movement in books.movements { movement_by_id[movement.payment.id] = at }

  Leftovers {
    books,
    evidence,
    order_ids: Set.of(books.orders.map(order => "{order.id}")),
    movement_by_id,
    open_entries: open_entries(books),
    tied_entries: Set.of(ties.flat_map(tie => tie.entries)),
    tied_movements: Set.of(ties.flat_map(tie => tie.movements)),
  }
}

// Returns the month's open entries, by their order's id and their kind.
fn open_entries(books: Ledger) -> Map<(Text, Kind), List<Size>> {
  var found = Map<(Text, Kind), List<Size>>()
  for at, entry in books.entries {
    if entry.open > 0 and books.period.month.has(entry.at) {
      found.get_or_insert((books.orders[entry.order].id, entry.kind), []).push(at)
    }
  }

  found
}

fn Leftovers.unlisted(self, row: Decision) -> Refusal? {
  if row.action.has_order and not @order_ids.has(row.order) { return :no_order }
  if not row.action.has_payment { return none }
  at = @movement_by_id.get(row.payment) else return :no_payment
  if @books.movements[at].payment.kind is :fee { :account_fee } else { none }
}

fn Leftovers.accept(self, row: Decision, edit accepted: Accepted) -> Refusal? {
  match row.action {
    :match_payment | :stray => none
    :accept_sale => @accept_entries(row, :charge, edit accepted)
    :accept_refund => @accept_entries(row, :refund, edit accepted)
    :accept_payment => @accept_movement(row, edit accepted)
  }
}

fn Leftovers.accept_entries(self, row: Decision, kind: Kind, edit accepted: Accepted) -> Refusal? {
  open = @open_entries.get((row.order, kind)) else return :nothing_left
  for at in open {
    reason = reasons.for_entry(@books.entries[at], @tied_entries.has(at), @books.period, @evidence)
    if reason.category is not :mismatch { return obstacle(reason) }
  }

  left = open.sum(at => Int(@books.entries[at].open))
  if left != row.cents { return :other_amount(left) }
  accepted.entries.extend(open)
  none
}

fn Leftovers.accept_movement(self, row: Decision, edit accepted: Accepted) -> Refusal? {
  at = @movement_by_id.get(row.payment) else return :no_payment
  movement = @books.movements[at]
  if movement.open_in(@books.period.month) == 0 { return :nothing_left }
  reason = reasons.for_movement(
    movement,
    @books.sold_at(movement),
    @tied_movements.has(at),
    @books.period,
    @evidence,
  )
  if reason.category is not :mismatch { return obstacle(reason) }
  if movement.open != row.cents { return :other_amount(movement.open) }
  accepted.movements.add(at)
  none
}

// Says why a leftover that's no mismatch can't be accepted.
fn obstacle(reason: Reason) -> Refusal {
  match reason {
    :entry_unconfirmed | :payment_unconfirmed => :unconfirmed
    :entry_in_question | :payment_in_question => :in_question
    :awaiting_processor | :awaiting_shop => :too_recent
    else => panic("a leftover has no other reason, unless it's an account fee")
  }
}
