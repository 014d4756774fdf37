// README.md's rule for old charges: a refund of an old charge that suits no order is in a question
// with the refunds that old orders lack. What came just before such a charge wasn't read, so amount
// and time may have given it to the wrong order, or to none.
//
// The rule takes two steps. The matches that `misplaced` finds are taken back, and `question` then
// asks about what's left.
import ./ledger { Entry, Ledger, Movement }
import ./period { Period, Span, gap }
import ./questions { Asked, Question }

// A refund of an old charge. `charge` is none if that wasn't read, which makes it old too.
data OldRefund { refund: Size, charge: Size? }

// Returns each old charge with a refund that doesn't suit its order, while another old order lacks
// one, and all the refunds that followed it there.
pub fn misplaced(books: Ledger) -> List<Size> {
  lacking_orders = Set.of(lacked_refunds(books).map(at => books.entries[at].order))
  if lacking_orders.is_empty() { return [] }

  refunds = old_refunds(books)
  unsuited = unsuited_refunds(books)
  var charges = Set<Size>()
  for found in refunds {
    charge = found.charge else continue
    owner = books.movements[charge].owner else continue
    if unsuited.has(found.refund) and lacking_orders.any(order => order != owner.order) {
      charges.add(charge)
    }
  }

  followers = refunds.filter(found => found.charge is some(at) and charges.has(at))
  charges.keys() + followers.map(found => found.refund)
}

// Asks about the refunds of old charges that have no order, together with what old orders lack.
// Whatever is in one of `earlier` is left to that question, if it can be.
pub fn question(books: Ledger, earlier: [Question]) -> Question? {
  claim if result is some(raised) {
    every at in raised.movements {
      at < books.movements.size and books.movements[at].ruling is none
    }
  }

  lacked = lacked_refunds(books)
  if lacked.is_empty() { return none }
  spare = old_refunds(books)
    .map(found => found.refund)
    .filter(at => books.movements[at].is_undecided() and books.movements[at].open > 0)
  if spare.is_empty() { return none }

  asked = Asked(earlier)
  new_lacked = lacked.filter(at => not asked.entries.has(at))
  new_spare = spare.filter(at => not asked.movements.has(at))
  match (new_lacked, new_spare) {
    ([], []) => none
    // If only one side has anything new, it has nothing to go with but all of the other.
    ([], _) => Question { entries: lacked, movements: new_spare }
    (_, []) => Question { entries: new_lacked, movements: spare }
    else => Question { entries: new_lacked, movements: new_spare }
  }
}

// ## The rule's terms

fn is_old_charge(charge: Movement, dates: Period) -> Bool {
  charge.is_anonymous() and charge.payment.created_at < dates.own.margins.start
}

// An old order was sold within the lag of what's read before the margin.
fn is_of_old_order(entry: Entry, books: Ledger) -> Bool {
  dates = books.period
  Span { start: dates.own.window.start - dates.lag, end: dates.own.margins.start + dates.lag }.has(
    books.orders[entry.order].placed_at
  )
}

// Returns the shop's refunds, within the margins, that old orders lack.
fn lacked_refunds(books: Ledger) -> List<Size> {
  var found = List<Size>()
  for at, entry in books.entries {
    if entry.kind is :refund
        and entry.open > 0
        and books.period.own.margins.has(entry.at)
        and is_of_old_order(entry, books) {
      found.push(at)
    }
  }

  found
}

// Returns the processor's refunds, within the margins, that have only an old charge to go by.
fn old_refunds(books: Ledger) -> List<OldRefund> {
  var charges = Map<Str, Size>()
  for at, movement in books.movements {
    if movement.payment.kind is :charge { charges[movement.payment.id] = at }
  }

  var found = List<OldRefund>()
  for refund, movement in books.movements {
    if movement.payment.kind is not :refund or not movement.is_anonymous() { continue }
    if not books.period.own.margins.has(movement.payment.created_at) { continue }
    id = movement.payment.charge else continue
    charge = charges.get(id)
    if charge is some(at) and not is_old_charge(books.movements[at], books.period) { continue }
    found.push(OldRefund { refund, charge })
  }

  found
}

// A refund suits its order if all of it answers refunds within the lag, and those lack nothing.
fn unsuited_refunds(books: Ledger) -> Set<Size> {
  var unsuited = Set<Size>()
  for at, movement in books.movements {
    if movement.payment.kind is :refund and movement.open > 0 { unsuited.add(at) }
  }

  for link in books.links {
    if link.kind is not :refund { continue }
    is_far = gap(link.booked_at, link.moved_at) > books.period.lag
    if is_far or books.entries[link.entry].open > 0 { unsuited.add(link.movement) }
  }

  unsuited
}
