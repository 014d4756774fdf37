// Matches the payments whose order is known, from a person's ruling or from what they say
// themselves, however late they came and whatever their amounts.
import ./ledger { Ledger, Movement, Owner }
import ./period
import ./records { Kind, Order }

// The positions of an entry and a movement.
pub type Pair = (Size, Size)

// A charge or a refund that's meant for a listed order has an order. The ledger sees to it that
// it's that one.
pub spec fn is_placed(movement: Movement, orders: [Order], listed_ids: Set<Text>) -> Bool {
  movement.payment.kind is :fee
    or movement.owner is not none
    or every order in orders { not movement.is_meant_for(order, listed_ids) }
}

// Nothing of this kind is still owed while a payment that's meant for its order, and may answer it,
// has something left.
pub spec fn uses_named(books: Ledger, kind: Kind) -> Bool {
  every entry in 0..books.entries.size {
    every at, movement in books.movements {
      if movement.payment.kind == kind and is_due(books, entry, at) { books.is_used_up(entry, at) }
    }
  }
}

pub spec fn is_due(books: Ledger, entry: Size, movement: Size) -> Bool {
  books.can_link(entry, movement)
    and books.movements[movement].is_spoken_for()
    and may_answer(books, entry, movement)
}

// Two records that are further apart than the lag only answer each other if neither could belong
// to something beyond the margins. Otherwise one that's already settled could be used again.
pub fn may_answer(books: Ledger, entry: Size, movement: Size) -> Bool {
  require entry < books.entries.size and movement < books.movements.size

  // In the month and its margins, no delay is too long, and no charge is too early.
  claim if books.period.own.margins.has(books.entries[entry].at)
      and books.period.own.margins.has(books.movements[movement].payment.created_at)
      and (books.entries[entry].kind is :charge
        or books.entries[entry].at - books.period.lag
          <= books.movements[movement].payment.created_at) {
    result
  }

  // Nor is a refund too early, if all of its order's refunds lie within the month and its margins.
  claim if books.period.own.margins.has(books.entries[entry].at)
      and (every refund in books.orders[books.entries[entry].order].refunds {
        books.period.own.margins.has(refund.issued_at)
      }) {
    result
  }

  dates = books.period
  booked = books.entries[entry]
  moved_at = books.movements[movement].payment.created_at
  if period.gap(booked.at, moved_at) <= dates.lag { return true }
  if not dates.own.margins.has(booked.at) { return false }

  // Only a refund can be for something else of its order's.
  booked.kind is :charge
    or booked.at < moved_at < dates.own.margins.end
    or books.orders[booked.order].refunds.all(refund => dates.own.margins.has(refund.issued_at))
}

// Gives each charge and refund to the order that a person gave it to, or else to the only one
// that it names.
pub fn assign_named(edit books: Ledger) {
  proved require every movement in books.movements { movement.owner is none }
  claim books.follows(old books) and not books.has_guesses()
  claim every movement in books.movements { is_placed(movement, books.orders, books.listed_ids) }

  order_by_id = positions_by_id(books.orders)

  for at in 0..books.movements.size {
    invariant not books.has_guesses()
    invariant every done in 0..at {
      is_placed(books.movements[done], books.orders, books.listed_ids)
    }

    invariant every later in at..books.movements.size { books.movements[later].owner is none }

    payment = books.movements[at].payment
    if payment.kind is :fee { continue }
    if books.movements[at].ruling is some(ruling) {
      if ruling is :given_to(id) and order_by_id.get(id) is some(order) {
        books.assign(at, Owner { order, basis: :decision })
      }

      continue
    }

    [only] = payment.named_ids(books.listed_ids) else continue
    order = order_by_id.get(only) else continue
    books.assign(at, Owner { order, basis: :reference })
  }
}

fn positions_by_id(orders: [Order]) -> Map<Text, Size> {
  claim every id, at in result { at < orders.size and orders[at].id == id }
  claim every order in orders { result.has(order.id) }

  var positions = Map<Text, Size>()
  for at, order in orders { positions[order.id] = at }
  positions
}

// Gives each refund that has no reference to the order of the charge that it reverses.
pub fn assign_refunds_by_charge(edit books: Ledger) {
  claim books.follows(old books)
  claim if books.has_guesses() { (old books).has_guesses() }

  var order_by_charge = Map<Text, Size>()
  for movement in books.movements {
    invariant every _, order in order_by_charge { order < books.orders.size }

    if movement.payment.kind is :charge and movement.owner is some(owner) {
      order_by_charge[movement.payment.id] = owner.order
    }
  }

  for at in 0..books.movements.size {
    movement = books.movements[at]
    if movement.payment.kind is not :refund or not movement.is_undecided() { continue }
    if movement.payment.trimmed_reference() is not none { continue }
    charge = movement.payment.charge else continue
    order = order_by_charge.get(charge) else continue
    books.assign(at, Owner { order, basis: :its_charge })
  }
}

// Returns each order's payments of this kind with the entries that they may answer, best first.
pub fn ranked_pairs(books: Ledger, kind: Kind) -> List<Pair> {
  claim every pair in result { books.can_link(pair.0, pair.1) }
  claim every entry in 0..books.entries.size {
    every at, movement in books.movements {
      if movement.payment.kind == kind and is_due(books, entry, at) { result.has((entry, at)) }
    }
  }

  var pairs = linkable_pairs(books, kind)
  pairs.retain(((entry, movement)) => may_answer(books, entry, movement))
  pairs.sort_by(((entry, movement)) => rank(books, entry, movement))
  pairs
}

// From best to worst. A refund of the right amount is best, so that one that never went out isn't
// covered by a part of another. Beyond the lag only time counts, since each month's report sees
// other refunds, and they all have to make the same choice.
type Fit = equal_refund | within_lag | late | early

fn rank(books: Ledger, entry: Size, movement: Size) -> (Int, Duration) {
  booked = books.entries[entry]
  moved = books.movements[movement].payment
  gap = period.gap(booked.at, moved.created_at)
  fit: Fit = if gap > books.period.lag {
    if moved.created_at > booked.at { :late } else { :early }
  } else if booked.kind is :refund and booked.cents == moved.amount_cents {
    :equal_refund
  } else {
    :within_lag
  }

  (Int(fit), gap)
}

// Pairs each entry of this kind with each such movement that its order owns.
fn linkable_pairs(books: Ledger, kind: Kind) -> List<Pair> {
  claim every pair in result { books.can_link(pair.0, pair.1) }
  claim every entry in 0..books.entries.size {
    every at, movement in books.movements {
      if movement.payment.kind == kind and books.can_link(entry, at) { result.has((entry, at)) }
    }
  }

  var entries_by_order = List.filled(books.orders.size, List<Size>())
  for at, entry in books.entries {
    invariant every order, listed in entries_by_order {
      every each_at in listed {
        each_at < at
          and books.entries[each_at].order == order
          and books.entries[each_at].kind == kind
      }
    }

    invariant every done in 0..at {
      if books.entries[done].kind == kind { entries_by_order[books.entries[done].order].has(done) }
    }

    if entry.kind == kind { entries_by_order[entry.order].push(at) }
  }

  var pairs = List<Pair>()
  for at, movement in books.movements {
    invariant every entry in 0..books.entries.size {
      every done in 0..at {
        if books.movements[done].payment.kind == kind and books.can_link(entry, done) {
          pairs.has((entry, done))
        }
      }
    }

    if movement.payment.kind == kind and movement.owner is some(owner) {
      spec earlier = pairs
      for done, entry in entries_by_order[owner.order] {
        invariant every pair in earlier { pairs.has(pair) }
        invariant every paired in entries_by_order[owner.order][..done] { pairs.has((paired, at)) }

        pairs.push((entry, at))
      }
    }
  }

  pairs
}
