// Matches what references didn't, by amount and time.
//
// It searches in rounds, from the best kind of match to the worst. A round joins each entry to
// every payment that could answer it, which makes clusters. A cluster is matched only if there's
// just one way to read it. Any other cluster stays joined, so that a later round can't hand one of
// its members to a worse match, and it ends up as a question for a person.
import graph { UnionFind }
import ./ledger { Entry, Ledger, Owner }
import ./parts
import ./records { Cents, Kind, Payment }

// Positions in a ledger of entries and movements that could belong together.
pub data Cluster { entries: List<Size> = [], movements: List<Size> = [] }

// A payment that has no order yet.
data Loose { movement: Size, at: Moment, cents: Cents }

// A search for one payment or for parts, within some time of an entry. All the matches that a round
// is the first to find are equally good.
type Round = whole(Duration) | in_parts(Duration)

// Matches entries and movements of one kind, and returns the clusters that it couldn't decide.
pub fn match_loose(edit books: Ledger, kind: Kind) -> List<Cluster> {
  proved require kind is not :fee
  claim books.follows(old books)

  doubts = Doubts(books)
  var joined = UnionFind.new()
  for round in rounds(books.period.lag) {
    invariant books.follows(old books)

    match round {
      :whole(reach) => join_whole(edit joined, books, kind, reach)
      :in_parts(reach) => join_parts(edit joined, books, kind, reach)
    }

    accept_certain(edit books, joined, kind, doubts)
  }

  open_clusters(joined, books, kind).values()
}

// What was paid at checkout comes first, even in parts. Further off, payments add up by chance more
// often than one has the right amount by chance, so every whole match comes before any in parts.
fn rounds(lag: Duration) -> List<Round> {
  checkout = min(10m, lag)
  later = [1h, 24h].filter(reach => reach < lag) + [lag]
  at_checkout: List<Round> = [:whole(checkout), :in_parts(checkout)]
  at_checkout + later.map(reach => Round.whole(reach)) + later.map(reach => Round.in_parts(reach))
}

// Joins each open entry to the loose payments within reach that have exactly its open amount.
fn join_whole(edit joined: UnionFind, books: Ledger, kind: Kind, reach: Duration) {
  by_amount = loose_payments(books, kind).group_by(loose => loose.cents)
  for at, entry in books.entries {
    if entry.kind != kind { continue }
    equal = by_amount.get(entry.open) else continue
    for loose in near(equal, entry, reach) { _ = joined.union(at, node_of(loose.movement, books)) }
  }
}

// Joins each open entry to the loose payments within reach that could be one of its parts. Payments
// with an unknown reference are left out, or another shop's on the same account would fit anything.
fn join_parts(edit joined: UnionFind, books: Ledger, kind: Kind, reach: Duration) {
  unnamed = loose_payments(books, kind)
    .filter(loose => books.movements[loose.movement].payment.order_id() is none)
  for at, entry in books.entries {
    if entry.kind != kind or entry.open == 0 { continue }
    candidates = near(unnamed, entry, reach)
    usable = parts.usable_amounts(candidates.map(loose => loose.cents), entry.open)
    for loose in candidates {
      if usable.has(loose.cents) { _ = joined.union(at, node_of(loose.movement, books)) }
    }
  }
}

// Returns them in order of time.
fn loose_payments(books: Ledger, kind: Kind) -> List<Loose> {
  var found = List<Loose>()
  for at, movement in books.movements {
    if movement.payment.kind == kind and movement.owner is none and movement.open > 0 {
      found.push(Loose { movement: at, at: movement.payment.created_at, cents: movement.open })
    }
  }

  found.sort_by(loose => loose.at)
  found
}

fn near(by_time: [Loose], entry: Entry, reach: Duration) -> [Loose] {
  first = by_time.partition_point(loose => loose.at < entry.at - reach)
  end = by_time.partition_point(loose => loose.at <= entry.at + reach)
  by_time[first..end]
}

// Entries and movements share one UnionFind, in which the entries come first.
fn node_of(movement: Size, books: Ledger) -> Size { books.entries.size + movement }

spec fn entry_root(joined: UnionFind, at: Size) -> Int { joined.smallest_in_set(at) }

spec fn movement_root(joined: UnionFind, books: Ledger, at: Size) -> Int {
  joined.smallest_in_set(books.entries.size + at)
}

spec fn is_open(books: Ledger, kind: Kind, at: Size) -> Bool {
  at < books.entries.size and books.entries[at].kind == kind and books.entries[at].open > 0
}

spec fn is_loose(books: Ledger, kind: Kind, at: Size) -> Bool {
  at < books.movements.size
    and books.movements[at].payment.kind == kind
    and books.movements[at].owner is none
}

// Returns the open entries and loose movements of each set that has both, by the set's root.
fn open_clusters(joined: UnionFind, books: Ledger, kind: Kind) -> Map<Size, Cluster> {
  claim every root, cluster in result {
    every at in cluster.entries { is_open(books, kind, at) and entry_root(joined, at) == root }
  }

  claim every root, cluster in result {
    every at in cluster.movements {
      is_loose(books, kind, at) and movement_root(joined, books, at) == root
    }
  }

  claim every _, cluster in result { cluster.movements.all_distinct(at => at) }

  roots = joined.labels(books.entries.size + books.movements.size)
  var clusters = Map<Size, Cluster>()
  for at, entry in books.entries {
    invariant every _, cluster in clusters { cluster.movements.is_empty() }

    if entry.kind == kind and entry.open > 0 {
      clusters.get_or_insert(roots[at], Cluster {}).entries.push(at)
    }
  }

  for at, movement in books.movements {
    invariant every _, cluster in clusters {
      every done in cluster.movements { done < at }
    }

    if movement.payment.kind != kind or movement.owner is not none { continue }
    edit cluster = clusters.get(roots[node_of(at, books)]) else continue
    cluster.movements.push(at)
  }

  clusters.retain((_, cluster) => not cluster.movements.is_empty())
  clusters
}

fn accept_certain(edit books: Ledger, joined: UnionFind, kind: Kind, doubts: Doubts) {
  proved require kind is not :fee
  claim books.follows(old books)

  var certain = open_clusters(joined, books, kind)
  certain.retain((_, cluster) => is_certain(cluster, books, doubts))
  for _, cluster in certain {
    invariant books.follows(old books)
    invariant every at in 0..books.movements.size {
      if _rest.has(movement_root(joined, books, at)) {
        identical(books.movements[at], (old books).movements[at])
      }
    }

    accept(edit books, cluster)
  }
}

// Amounts are positive, so if there were a second way to pay the entry, the payments would add up
// to more than it.
fn is_certain(cluster: Cluster, books: Ledger, doubts: Doubts) -> Bool {
  [only] = cluster.entries else return false
  entry = books.entries[only]
  cluster.movements.sum(at => books.movements[at].open) == entry.open
    and not cluster.movements.any(at => doubts.apply(books.movements[at].payment, entry.order))
}

fn accept(edit books: Ledger, cluster: Cluster) {
  proved require cluster.entries.size == 1 and cluster.entries[0] < books.entries.size
  proved require books.entries[cluster.entries[0]].kind is not :fee
  proved require cluster.movements.all_distinct(at => at)
  proved require every at in cluster.movements {
    is_loose(books, books.entries[cluster.entries[0]].kind, at)
      and not books.movements[at].payment.has_reference()
  }

  claim books.follows(old books)
  claim every at, movement in books.movements {
    cluster.movements.has(at) or identical(movement, (old books).movements[at])
  }

  entry = cluster.entries[0]
  owner = Owner { order: books.entries[entry].order, basis: :amount_and_time }
  for done, movement in cluster.movements {
    invariant books.follows(old books)
    invariant every at, other in books.movements {
      cluster.movements[..done].has(at) or identical(other, (old books).movements[at])
    }

    books.assign(movement, owner)
    books.link(entry, movement)
  }
}

// What's needed to tell that a loose payment says it belongs somewhere else.
type Doubts { listed_charges: Set<Text>, paid_orders: Set<Size> }

fn Doubts.new(books: Ledger) -> Doubts {
  charges = books.movements.filter(movement => movement.payment.kind is :charge)
  paid = books.entries.filter(entry => entry.kind is :charge and entry.open == 0)
  Doubts {
    listed_charges: Set.of(charges.map(movement => "{movement.payment.id}")),
    paid_orders: Set.of(paid.map(entry => entry.order)),
  }
}

// A loose payment's reference names no listed order, so it's either mistyped or for an older one.
// A loose refund's charge can only be this order's if it's from before the margin, and the order
// wasn't paid in full since then.
fn Doubts.apply(self, payment: Payment, order: Size) -> Bool {
  if payment.order_id() is not none { return true }
  if payment.kind is not :refund { return false }
  charge = payment.charge else return false
  @listed_charges.has(charge) or @paid_orders.has(order)
}
