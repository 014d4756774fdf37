// What the proofs in amounts.stet say about the sets of entries and movements that are joined.
part of amounts

spec fn loose_at(books: Ledger, at: Size) -> Loose {
  require at < books.movements.size

  movement = books.movements[at]
  Loose { movement: at, at: movement.payment.created_at, cents: movement.open }
}

spec fn is_by_time(payments: [Loose]) -> Bool {
  every later in 0..payments.size {
    every earlier in 0..later { payments[earlier].at <= payments[later].at }
  }
}

spec fn entry_root(joined: UnionFind, at: Size) -> Int { joined.smallest_in_set(at) }

spec fn movement_root(joined: UnionFind, books: Ledger, at: Size) -> Int {
  joined.smallest_in_set(books.entries.size + at)
}

spec fn are_joined(joined: UnionFind, books: Ledger, entry: Size, movement: Size) -> Bool {
  entry_root(joined, entry) == movement_root(joined, books, movement)
}

spec fn keeps_joins(joined: UnionFind, earlier: UnionFind, books: Ledger) -> Bool {
  every entry in 0..books.entries.size {
    every movement: Size {
      if are_joined(earlier, books, entry, movement) { are_joined(joined, books, entry, movement) }
    }
  }
}

spec fn joins_all_fits(joined: UnionFind, books: Ledger, kind: Kind, max_gap: Duration) -> Bool {
  every entry in 0..books.entries.size {
    every movement in 0..books.movements.size {
      if fits(books, kind, entry, movement, max_gap) { are_joined(joined, books, entry, movement) }
    }
  }
}

spec fn joins_all_named(joined: UnionFind, books: Ledger, kind: Kind) -> Bool {
  every entry in 0..books.entries.size {
    every movement in 0..books.movements.size {
      if may_be_for(books, kind, entry, movement) { are_joined(joined, books, entry, movement) }
    }
  }
}

spec fn has_all_named(by_id: Map<Text, List<Loose>>, payments: [Loose], books: Ledger) -> Bool {
  every loose in payments {
    every id in books.listed_ids {
      if loose.movement < books.movements.size
          and books.movements[loose.movement].payment.names(id, books.listed_ids) {
        by_id.get(id) is some(group) and group.has(loose)
      }
    }
  }
}

spec fn joins_near(
  joined: UnionFind,
  books: Ledger,
  entry: Size,
  payments: [Loose],
  max_gap: Duration,
) -> Bool {
  entry < books.entries.size and every loose in payments {
    if books.entries[entry].at - max_gap <= loose.at <= books.entries[entry].at + max_gap {
      are_joined(joined, books, entry, loose.movement)
    }
  }
}

// Each entry is as it was or paid in full, and each movement is as it was or has an order.
spec fn only_closes(books: Ledger, earlier: Ledger) -> Bool {
  books.follows(earlier)
    and (every at, entry in books.entries { entry.open == 0 or entry == earlier.entries[at] })
    and every at, movement in books.movements {
      movement.owner is not none or identical(movement, earlier.movements[at])
    }
}

spec fn Tie.is_kept(self, books: Ledger, earlier: Ledger, kind: Kind) -> Bool {
  not @has_amounts(earlier, kind) or @has_amounts(books, kind)
}

spec fn Tie.has_amounts(self, books: Ledger, kind: Kind) -> Bool {
  (@entry == @rival_entry) != (@movement == @rival_movement)
    and has_amount(books, kind, @entry, @movement)
    and has_amount(books, kind, @rival_entry, @rival_movement)
}

spec fn Tie.is_joined(self, joined: UnionFind, books: Ledger) -> Bool {
  are_joined(joined, books, @entry, @movement)
    and are_joined(joined, books, @rival_entry, @rival_movement)
}

// The question has every open entry and loose movement in the set with this root.
spec fn has_whole_set(
  question: Question,
  root: Int,
  joined: UnionFind,
  books: Ledger,
  kind: Kind,
) -> Bool {
  (every at in 0..books.entries.size {
    if is_open(books, kind, at) and entry_root(joined, at) == root { question.entries.has(at) }
  })
    and every at in 0..books.movements.size {
      if is_loose(books, kind, at) and movement_root(joined, books, at) == root {
        question.movements.has(at)
      }
    }
}

spec fn open_of(books: Ledger, at: Size) -> Int {
  if at < books.movements.size { books.movements[at].open } else { 0 }
}

spec fn total_open(books: Ledger, movements: [Size]) -> Int {
  movements.sum(at => open_of(books, at))
}

// The question has one entry, and its payments add up to what's owed on that.
spec fn is_exact(question: Question, books: Ledger) -> Bool {
  question.entries.size == 1
    and question.entries[0] < books.entries.size
    and total_open(books, question.movements) == books.entries[question.entries[0]].open
}

spec fn is_spare(books: Ledger, kind: Kind, movement: Size) -> Bool {
  every entry in 0..books.entries.size { not fits(books, kind, entry, movement, books.period.lag) }
}

spec fn robs_nobody(question: Question, books: Ledger, kind: Kind) -> Bool {
  question.movements.size == 1 or every at in question.movements { is_spare(books, kind, at) }
}

spec fn is_by_amount(owed: [Owed]) -> Bool {
  every later in 0..owed.size {
    every earlier in 0..later {
      (owed[earlier].cents, owed[earlier].at) <= (owed[later].cents, owed[later].at)
    }
  }
}

spec fn has_all_open(owed: [Owed], books: Ledger, kind: Kind) -> Bool {
  every at, entry in books.entries {
    if is_open(books, kind, at) {
      owed.has(Owed { entry: at, at: entry.at, cents: entry.open })
    }
  }
}

// A tie has two entries, or two payments that add up to twice what's owed.
proof fn no_tie_is_exact(question: Question, books: Ledger, kind: Kind, tie: Tie) {
  require tie.has_amounts(books, kind)
  require question.entries.has(tie.entry) and question.entries.has(tie.rival_entry)
  require question.movements.has(tie.movement) and question.movements.has(tie.rival_movement)
  claim not is_exact(question, books)
}
