// README.md's rule for very late payments. An earlier month's report read such a payment's sale or
// refund without it, and may have answered that with a payment that has no reference. If the very
// late one displaced that now, neither report would show it. So it only takes what's still owed
// once the earlier months' payments are matched as their own reports matched them.
import ./amounts
import ./ledger { Ledger }
import ./reasons { Evidence }
import ./records { Kind }
import ./references { Pair }

// It came beyond the lag, and an earlier month's report reads the entry but stops before it.
fn is_very_late(books: Ledger, entry: Size, movement: Size) -> Bool {
  (booked_at, moved_at) = (books.entries[entry].at, books.movements[movement].payment.created_at)
  moved_at > booked_at + books.period.lag
    and books.period.earlier_months().any(earlier => booked_at < earlier.window.end <= moved_at)
}

// Links the pairs in their order, except that the very late ones come last.
pub fn link_in_turn(edit books: Ledger, kind: Kind, pairs: [Pair], evidence: Evidence) {
  proved require kind is not :fee
  proved require every pair in pairs { books.can_link(pair.0, pair.1) }
  claim books.follows(old books)
  claim if not evidence.is_complete and books.has_guesses() { (old books).has_guesses() }
  claim every pair in pairs { books.is_used_up(pair.0, pair.1) }

  very_late = link_others(edit books, pairs)
  if evidence.is_complete { match_as_earlier(edit books, kind, very_late) }
  link_all(edit books, very_late)
}

// Returns the pairs that it leaves: each very late one, and any after it that has the same payment.
fn link_others(edit books: Ledger, pairs: [Pair]) -> List<Pair> {
  proved require every pair in pairs { books.can_link(pair.0, pair.1) }
  claim books.follows(old books)
  claim if books.has_guesses() { (old books).has_guesses() }
  claim every pair in pairs { books.is_used_up(pair.0, pair.1) or result.has(pair) }
  claim every pair in result { books.can_link(pair.0, pair.1) }

  var very_late = List<Pair>(), very_late_movements = Set<Size>()
  for (entry, movement) in pairs {
    if books.entries[entry].open == 0 or books.movements[movement].open == 0 { continue }
    if very_late_movements.has(movement) or is_very_late(books, entry, movement) {
      very_late_movements.add(movement)
      very_late.push((entry, movement))
    } else {
      books.link(entry, movement)
    }
  }

  very_late
}

// Matches each earlier month's payments as its own report did, with just the very late ones that it
// read.
fn match_as_earlier(edit books: Ledger, kind: Kind, very_late: [Pair]) {
  proved require kind is not :fee
  proved require every pair in very_late { books.can_link(pair.0, pair.1) }
  claim books.follows(old books)

  for earlier in copy books.period.earlier_months() {
    were_read =
      very_late.filter(pair => books.movements[pair.1].payment.created_at < earlier.window.end)
    if were_read.size == very_late.size { return }
    link_all(edit books, were_read)
    match_before(edit books, kind, earlier.month.end)
  }
}

// Makes just those matches by amount and time that have a payment from before `end`.
fn match_before(edit books: Ledger, kind: Kind, end: Moment) {
  proved require kind is not :fee
  claim books.follows(old books)

  var trial = copy books
  _ = amounts.match_loose(edit trial, kind)
  guesses = trial.links.filter(link => books.movements[link.movement].owner is none)
  kept = Set.of(guesses.filter(link => link.moved_at < end).map(link => link.entry))
  for link in guesses {
    if kept.has(link.entry)
        and books.movements[link.movement].owner is none
        and trial.movements[link.movement].owner is some(owner) {
      books.assign(link.movement, owner)
      books.link(link.entry, link.movement)
    }
  }
}

fn link_all(edit books: Ledger, pairs: [Pair]) {
  proved require every pair in pairs { books.can_link(pair.0, pair.1) }
  claim books.follows(old books)
  claim if books.has_guesses() { (old books).has_guesses() }
  claim every pair in pairs { books.is_used_up(pair.0, pair.1) }

  for (entry, movement) in pairs { books.link(entry, movement) }
}
