// Matches what references didn't, by amount and time.
//
// It searches in rounds, from the best kind of match to the worst. A round joins each entry to
// every payment that could answer it, and all that's joined makes one question. If that has just
// one answer, it's matched. Any other stays joined, so that a later round can't hand one of its
// members to a worse match, and is left for a person.
part proofs/amounts

import graph { UnionFind }
import ./ledger { Entry, Ledger, Owner }
import ./parts
import ./questions { Question, asks, node_of, spares_rulings }
import ./records { Cents, Kind, Payment }

// A payment that has no order yet, and that no person has ruled on.
data Loose { movement: Size, at: Moment, cents: Cents }

// An entry that's open.
data Owed { entry: Size, at: Moment, cents: Cents }

// A search for one payment or for parts, within some time of an entry. All the matches that a round
// is the first to find are equally good.
type Round = whole(Duration) | in_parts(Duration)

pub spec fn is_open(books: Ledger, kind: Kind, at: Size) -> Bool {
  at < books.entries.size and books.entries[at].kind == kind and books.entries[at].open > 0
}

pub spec fn is_loose(books: Ledger, kind: Kind, at: Size) -> Bool {
  at < books.movements.size
    and books.movements[at].payment.kind == kind
    and books.movements[at].is_undecided()
}

// A payment with no order is exactly what's still owed on an entry.
pub spec fn has_amount(books: Ledger, kind: Kind, entry: Size, movement: Size) -> Bool {
  is_open(books, kind, entry)
    and is_loose(books, kind, movement)
    and books.movements[movement].open == books.entries[entry].open
}

pub spec fn fits(
  books: Ledger,
  kind: Kind,
  entry: Size,
  movement: Size,
  max_gap: Duration,
) -> Bool {
  has_amount(books, kind, entry, movement)
    and books.entries[entry].at - max_gap
      <= books.movements[movement].payment.created_at
      <= books.entries[entry].at + max_gap
}

// Two matches that want the same entry or the same payment. Only claims use it.
pub data Tie { entry: Size, movement: Size, rival_entry: Size, rival_movement: Size }

pub spec fn Tie.stands(self, books: Ledger, kind: Kind, max_gap: Duration) -> Bool {
  (@entry == @rival_entry) != (@movement == @rival_movement)
    and fits(books, kind, @entry, @movement, max_gap)
    and fits(books, kind, @rival_entry, @rival_movement, max_gap)
}

// A payment with no order names one that still lacks something of its kind.
pub spec fn may_be_for(books: Ledger, kind: Kind, entry: Size, movement: Size) -> Bool {
  is_open(books, kind, entry)
    and is_loose(books, kind, movement)
    and books.movements[movement].open > 0
    and books.movements[movement].payment.names(
      books.orders[books.entries[entry].order].id,
      books.listed_ids,
    )
}

// Matches entries and movements of one kind, and returns the questions that it couldn't answer.
pub fn match_loose(edit books: Ledger, kind: Kind) -> List<Question> {
  proved require kind is not :fee
  claim books.follows(old books) and spares_rulings(result, books)

  // Nothing can beat a tie at checkout, so it's always left for a person.
  claim every tie: Tie {
    if tie.stands(old books, kind, min(10m, books.period.lag)) {
      tie.stands(books, kind, min(10m, books.period.lag))
    }
  }

  // Whatever still fits is asked about, and so isn't called missing.
  claim every entry in 0..books.entries.size {
    every movement in 0..books.movements.size {
      if fits(books, kind, entry, movement, books.period.lag) { asks(result, entry, movement) }
    }
  }

  // A payment that names several orders is asked about with what each of them lacks.
  claim every entry in 0..books.entries.size {
    every movement in 0..books.movements.size {
      if may_be_for(books, kind, entry, movement) { asks(result, entry, movement) }
    }
  }

  // What was paid at checkout comes first, even in parts. Further off, payments add up by chance
  // more often than one has the right amount by chance, so every whole match comes before any in
  // parts.
  doubts = Doubts(books)
  lag = books.period.lag
  checkout = min(10m, lag)
  var at_checkout = join_named(books, kind)
  play(edit books, edit at_checkout, kind, :whole(checkout), doubts)
  play(edit books, edit at_checkout, kind, :in_parts(checkout), doubts)

  var joined = match_late_wholes(edit books, at_checkout, kind, doubts)
  for max_gap in later_gaps(lag) {
    invariant joins_all_fits(joined, books, kind, lag) and joins_all_named(joined, books, kind)
    invariant every tie: Tie {
      if tie.stands(old books, kind, checkout) {
        tie.stands(books, kind, checkout) and tie.is_joined(joined, books)
      }
    }

    play(edit books, edit joined, kind, :in_parts(max_gap), doubts)
  }

  open_questions(joined, books, kind).values()
}

// Returns the questions about what could still belong together as a whole, and matches nothing.
pub fn ask_about_loose(books: Ledger, kind: Kind) -> List<Question> {
  claim spares_rulings(result, books)
  claim every entry in 0..books.entries.size {
    every movement in 0..books.movements.size {
      if fits(books, kind, entry, movement, books.period.lag)
          or may_be_for(books, kind, entry, movement) {
        asks(result, entry, movement)
      }
    }
  }

  var joined = join_named(books, kind)
  join_whole(edit joined, books, kind, books.period.lag)
  open_questions(joined, books, kind).values()
}

// Joins each payment that names several orders to their open entries. That comes before any round,
// so that no match by amount and time can settle which of them it's for.
fn join_named(books: Ledger, kind: Kind) -> UnionFind {
  claim joins_all_named(result, books, kind)

  by_id = by_named_id(loose_payments(books, kind), books)
  var joined = UnionFind.new()
  for at, entry in books.entries {
    invariant every done in 0..at {
      every movement in 0..books.movements.size {
        if may_be_for(books, kind, done, movement) { are_joined(joined, books, done, movement) }
      }
    }

    if entry.kind != kind or entry.open == 0 { continue }
    payments = by_id.get(books.orders[entry.order].id) else continue
    join(edit joined, books, at, payments)
  }

  joined
}

fn by_named_id(payments: [Loose], books: Ledger) -> Map<Text, List<Loose>> {
  claim has_all_named(result, payments, books)

  var by_id = Map<Text, List<Loose>>()
  for done, loose in payments {
    invariant has_all_named(by_id, payments[..done], books)

    ids = books.movements[loose.movement].payment.named_ids(books.listed_ids)
    for filed_count, id in ids {
      invariant has_all_named(by_id, payments[..done], books)
      invariant every filed in ids[..filed_count] {
        by_id.get(filed) is some(group) and group.has(loose)
      }

      by_id.get_or_insert(id, []).push(loose)
    }
  }

  by_id
}

// Plays the later rounds for whole payments, and returns all that's then joined.
//
// A split at checkout waits while another entry is owed just one of its parts. If these rounds pay
// that entry, the split stands after all. But by then they may have joined the split's own entry to
// worse matches, so they start again without it.
fn match_late_wholes(
  edit books: Ledger,
  at_checkout: UnionFind,
  kind: Kind,
  doubts: Doubts,
) -> UnionFind {
  proved require kind is not :fee
  claim only_closes(books, old books) and keeps_joins(result, at_checkout, books)
  claim joins_all_fits(result, books, kind, books.period.lag)
  claim every tie: Tie {
    if tie.is_joined(at_checkout, books) { tie.is_kept(books, old books, kind) }
  }

  lag = books.period.lag
  gaps = later_gaps(lag)
  loop {
    invariant only_closes(books, old books)
    invariant every tie: Tie {
      if tie.is_joined(at_checkout, books) { tie.is_kept(books, old books, kind) }
    }

    var joined = copy at_checkout
    for done, max_gap in gaps {
      invariant only_closes(books, old books) and keeps_joins(joined, at_checkout, books)
      invariant if gaps[..done].has(lag) { joins_all_fits(joined, books, kind, lag) }
      invariant every tie: Tie {
        if tie.is_joined(at_checkout, books) { tie.is_kept(books, old books, kind) }
      }

      play(edit books, edit joined, kind, :whole(max_gap), doubts)
    }

    link_count = books.links.size
    accept_certain(edit books, at_checkout, kind, doubts)
    if books.links.size == link_count { return joined }
  }
}

fn play(edit books: Ledger, edit joined: UnionFind, kind: Kind, round: Round, doubts: Doubts) {
  proved require kind is not :fee
  claim only_closes(books, old books) and keeps_joins(joined, old joined, books)
  claim if round is :whole(max_gap) { joins_all_fits(joined, old books, kind, max_gap) }

  // No round settles a tie between whole payments that it or an earlier round found.
  claim every tie: Tie {
    if tie.is_joined(joined, books) { tie.is_kept(books, old books, kind) }
  }

  match round {
    :whole(max_gap) => join_whole(edit joined, books, kind, max_gap)
    :in_parts(max_gap) => join_parts(edit joined, books, kind, max_gap)
  }

  accept_certain(edit books, joined, kind, doubts)
}

fn later_gaps(lag: Duration) -> List<Duration> {
  claim result.has(lag) and every max_gap in result { max_gap <= lag }

  [1h, 24h].filter(max_gap => max_gap < lag) + [lag]
}

// Joins each open entry to the loose payments within `max_gap` that have exactly its open amount.
fn join_whole(edit joined: UnionFind, books: Ledger, kind: Kind, max_gap: Duration) {
  claim keeps_joins(joined, old joined, books) and joins_all_fits(joined, books, kind, max_gap)

  by_amount = loose_payments(books, kind).group_by(loose => loose.cents)
  prove every _, group in by_amount { is_by_time(group) }
  prove every at in 0..books.movements.size {
    if is_loose(books, kind, at) and books.movements[at].open > 0 {
      by_amount.get(books.movements[at].open) is some(group) and group.has(loose_at(books, at))
    }
  }

  var latest = Map<Cents, Size>()
  for at, entry in books.entries {
    invariant keeps_joins(joined, old joined, books)
    invariant every cents, done in latest {
      done < at
        and by_amount.get(cents) is some(group)
        and joins_near(joined, books, done, group, max_gap)
    }

    invariant every done in 0..at {
      every movement in 0..books.movements.size {
        if fits(books, kind, done, movement, max_gap) { are_joined(joined, books, done, movement) }
      }
    }

    if entry.kind != kind { continue }
    equal = by_amount.get(entry.open) else continue
    join_near(edit joined, books, at, equal, max_gap, latest.get(entry.open))
    latest[entry.open] = at
  }
}

// The payments that are also within `max_gap` of `previous` are in one set already, so one of them
// can stand for the rest. Otherwise a shop with one price would take quadratic time.
fn join_near(
  edit joined: UnionFind,
  books: Ledger,
  entry: Size,
  by_time: [Loose],
  max_gap: Duration,
  previous: Size?,
) {
  proved require entry < books.entries.size and is_by_time(by_time)
  proved require if previous is some(at) { joins_near(joined, books, at, by_time, max_gap) }
  claim keeps_joins(joined, old joined, books)
    and joins_near(joined, books, entry, by_time, max_gap)

  nearby = near(by_time, books.entries[entry], max_gap)
  var shared_count = 0
  if previous is some(at) and books.entries[at].at <= books.entries[entry].at {
    shared_count = nearby.partition_point(loose => loose.at <= books.entries[at].at + max_gap)
  }

  join(edit joined, books, entry, nearby[max(shared_count - 1, 0)..])
}

// Joins each open entry to the loose payments within `max_gap` that could be one of its parts.
// Payments with an unknown reference are left out, or another shop's on the same account would fit
// anything.
fn join_parts(edit joined: UnionFind, books: Ledger, kind: Kind, max_gap: Duration) {
  claim keeps_joins(joined, old joined, books)

  unnamed = loose_payments(books, kind)
    .filter(loose => books.movements[loose.movement].payment.trimmed_reference() is none)

  // Entries that are within `max_gap` of each other share one sort.
  var batches = Map<Int, List<Size>>()
  for at, entry in books.entries {
    if entry.kind != kind or entry.open == 0 { continue }
    batches.get_or_insert(entry.at.ms().floor_div(max_gap.ms() + 1), []).push(at)
  }

  for _, batch in batches {
    by_amount =
      near(unnamed, books.entries[batch[0]], max_gap * 2 + 1ms).sorted_by(loose => loose.cents)
    for at in batch {
      entry = books.entries[at]
      smaller = by_amount[..by_amount.partition_point(loose => loose.cents < entry.open)]
      (from, to) = (entry.at - max_gap, entry.at + max_gap)
      join_usable(edit joined, books, at, smaller.filter(loose => from <= loose.at <= to))
    }
  }
}

// Only a payment that isn't in the entry's set yet is worth a search. When many records are
// unmatched, nearly all of them are in one set.
fn join_usable(edit joined: UnionFind, books: Ledger, entry: Size, by_amount: [Loose]) {
  claim keeps_joins(joined, old joined, books)

  choices = parts.Choices(by_amount.map(loose => loose.cents))
  var root = joined.find(entry), unusable = 0
  for loose in by_amount {
    if loose.cents == unusable or joined.find(node_of(loose.movement, books)) == root { continue }
    if choices.completes(loose.cents, books.entries[entry].open) {
      _ = joined.union(entry, node_of(loose.movement, books))
      root = joined.find(entry)
    } else {
      unusable = loose.cents
    }
  }
}

fn join(edit joined: UnionFind, books: Ledger, entry: Size, payments: [Loose]) {
  claim keeps_joins(joined, old joined, books)
  claim every loose in payments { are_joined(joined, books, entry, loose.movement) }

  for loose in payments { _ = joined.union(entry, node_of(loose.movement, books)) }
}

fn loose_payments(books: Ledger, kind: Kind) -> List<Loose> {
  claim is_by_time(result)
  claim every at in 0..books.movements.size {
    if is_loose(books, kind, at) and books.movements[at].open > 0 {
      result.has(loose_at(books, at))
    }
  }

  var found = List<Loose>()
  for at, movement in books.movements {
    if movement.payment.kind == kind and movement.is_undecided() and movement.open > 0 {
      found.push(Loose { movement: at, at: movement.payment.created_at, cents: movement.open })
    }
  }

  found.sort_by(loose => loose.at)
  found
}

fn near(by_time: [Loose], entry: Entry, max_gap: Duration) -> [Loose] {
  claim if is_by_time(by_time) {
    every loose in by_time {
      if entry.at - max_gap <= loose.at <= entry.at + max_gap { result.has(loose) }
    }
  }

  claim if is_by_time(by_time) {
    is_by_time(result) and every loose in result {
      by_time.has(loose) and entry.at - max_gap <= loose.at <= entry.at + max_gap
    }
  }

  first = by_time.partition_point(loose => loose.at < entry.at - max_gap)
  end = by_time.partition_point(loose => loose.at <= entry.at + max_gap)
  by_time[first..end]
}

// Returns the open entries and loose movements of each set that has both, by the set's root.
fn open_questions(joined: UnionFind, books: Ledger, kind: Kind) -> Map<Size, Question> {
  claim every root, question in result {
    every at in question.entries { is_open(books, kind, at) and entry_root(joined, at) == root }
  }

  claim every root, question in result {
    every at in question.movements {
      is_loose(books, kind, at) and movement_root(joined, books, at) == root
    }
  }

  claim every _, question in result { question.movements.all_distinct(at => at) }
  claim every root, question in result { has_whole_set(question, root, joined, books, kind) }
  claim every entry in 0..books.entries.size {
    every movement in 0..books.movements.size {
      if is_open(books, kind, entry)
          and is_loose(books, kind, movement)
          and are_joined(joined, books, entry, movement) {
        result.has(entry_root(joined, entry))
      }
    }
  }

  roots = joined.labels(books.entries.size + books.movements.size)
  var questions = Map<Size, Question>()
  for at, entry in books.entries {
    invariant every _, question in questions { question.movements.is_empty() }
    invariant every done in 0..at {
      if is_open(books, kind, done) {
        questions.get(roots[done]) is some(question) and question.entries.has(done)
      }
    }

    if entry.kind == kind and entry.open > 0 {
      questions.get_or_insert(roots[at], Question {}).entries.push(at)
    }
  }

  for at, movement in books.movements {
    invariant every _, question in questions {
      every done in question.movements { done < at }
    }

    invariant every entry in 0..books.entries.size {
      if is_open(books, kind, entry) {
        questions.get(roots[entry]) is some(question) and question.entries.has(entry)
      }
    }

    invariant every done in 0..at {
      if is_loose(books, kind, done)
          and questions.get(roots[books.entries.size + done]) is some(question) {
        question.movements.has(done)
      }
    }

    if movement.payment.kind != kind or not movement.is_undecided() { continue }
    edit question = questions.get(roots[node_of(at, books)]) else continue
    question.movements.push(at)
  }

  questions.retain((_, question) => not question.movements.is_empty())
  questions
}

fn accept_certain(edit books: Ledger, joined: UnionFind, kind: Kind, doubts: Doubts) {
  proved require kind is not :fee
  claim only_closes(books, old books)
  claim every tie: Tie {
    if tie.is_joined(joined, books) { tie.is_kept(books, old books, kind) }
  }

  var certain = open_questions(joined, books, kind)
  certain.retain((_, question) => is_certain(question, books, doubts))
  certain = smallest_first(certain, books)
  prove every root, question in certain {
    every at in question.entries { is_open(books, kind, at) and entry_root(joined, at) == root }
  }

  prove every root, question in certain {
    every at in question.movements {
      is_loose(books, kind, at)
        and movement_root(joined, books, at) == root
        and not books.movements[at].payment.has_reference()
    }
  }

  prove every _, question in certain { is_exact(question, books) }
  prove every tie: Tie {
    if tie.is_joined(joined, books) and tie.has_amounts(books, kind) {
      not certain.has(entry_root(joined, tie.entry))
    }
  } by {
    if certain.get(entry_root(joined, tie.entry)) is some(question) {
      no_tie_is_exact(question, books, kind, tie)
    }
  }

  owed = owed_by_amount(books, kind)
  for _, question in certain {
    invariant only_closes(books, old books) and has_all_open(owed, books, kind)
    invariant every at in 0..books.movements.size {
      if _rest.has(movement_root(joined, books, at))
          or not certain.has(movement_root(joined, books, at)) {
        identical(books.movements[at], (old books).movements[at])
      }
    }

    invariant every at in 0..books.entries.size {
      if _rest.has(entry_root(joined, at)) or not certain.has(entry_root(joined, at)) {
        books.entries[at] == (old books).entries[at]
      }
    }

    is_split = question.movements.size != 1
    if is_split and question.movements.any(at => is_wanted(books, owed, at)) { continue }

    prove every at in question.movements { open_of(books, at) == open_of(old books, at) }
    proof sum_same(question.movements, at => open_of(books, at), at => open_of(old books, at))
    accept(edit books, question)
  }
}

// An entry that wants a part of a split is smaller than the split. So in this order, one pass
// settles a whole chain of splits that wait for each other.
fn smallest_first(questions: Map<Size, Question>, books: Ledger) -> Map<Size, Question> {
  claim every root, question in result {
    questions.get(root) is some(same) and identical(same, question)
  }

  sorted = questions.entry_list().sorted_by(found => books.entries[found.value.entries[0]].open)
  Map.of(sorted, found => (found.key, found.value))
}

// Returns the open entries by amount, and then by time.
fn owed_by_amount(books: Ledger, kind: Kind) -> List<Owed> {
  claim is_by_amount(result) and has_all_open(result, books, kind)

  var found = List<Owed>()
  for at, entry in books.entries {
    if entry.kind == kind and entry.open > 0 {
      found.push(Owed { entry: at, at: entry.at, cents: entry.open })
    }
  }

  found.sort_by(owed => (owed.cents, owed.at))
  found
}

// Whether a payment is exactly what's still owed on one of these entries, within the lag.
fn is_wanted(books: Ledger, by_amount: [Owed], movement: Size) -> Bool {
  proved require is_by_amount(by_amount)
  claim every kind: Kind {
    if has_all_open(by_amount, books, kind) and not result { is_spare(books, kind, movement) }
  }

  (cents, at) = (books.movements[movement].open, books.movements[movement].payment.created_at)
  lag = books.period.lag
  first = by_amount.partition_point(owed => (owed.cents, owed.at) < (cents, at - lag))
  end = by_amount.partition_point(owed => (owed.cents, owed.at) <= (cents, at + lag))
  by_amount[first..end].any(owed => books.entries[owed.entry].open > 0)
}

// Amounts are positive, so if there were a second way to pay the entry, the payments would add up
// to more than it.
fn is_certain(question: Question, books: Ledger, doubts: Doubts) -> Bool {
  claim if result { is_exact(question, books) }

  [only] = question.entries else return false
  entry = books.entries[only]
  question.movements.sum(at => books.movements[at].open) == entry.open
    and not question.movements.any(at => doubts.apply(books.movements[at].payment, entry.order))
}

fn accept(edit books: Ledger, question: Question) {
  proved require is_exact(question, books)
  proved require books.entries[question.entries[0]].kind is not :fee
  proved require question.movements.all_distinct(at => at)
  proved require every at in question.movements {
    is_loose(books, books.entries[question.entries[0]].kind, at)
      and not books.movements[at].payment.has_reference()
  }

  // No payment is taken as a part while it's exactly what's still owed on something within the lag.
  proved require robs_nobody(question, books, books.entries[question.entries[0]].kind)

  claim only_closes(books, old books)
  claim every at, entry in books.entries {
    at == question.entries[0] or entry == (old books).entries[at]
  }

  claim every at, movement in books.movements {
    question.movements.has(at) or identical(movement, (old books).movements[at])
  }

  entry = question.entries[0]
  owner = Owner { order: books.entries[entry].order, basis: :amount_and_time }
  for done, movement in question.movements {
    invariant books.entries[entry].open == total_open(old books, question.movements[done..])
    invariant every at, other in books.movements {
      question.movements[..done].has(at) or identical(other, (old books).movements[at])
    }

    books.assign(movement, owner)
    books.link(entry, movement)
  }
}

// What's needed to tell that a loose payment says it belongs somewhere else.
type Doubts { listed_charges: Set<Text>, paid_orders: Set<Size> }

fn Doubts.new(books: Ledger) -> Doubts {
  charges = books.movements.filter(movement => movement.payment.kind is :charge)
  paid = books.entries.filter(entry => entry.kind is :charge and entry.open == 0)
  Doubts {
    listed_charges: Set.of(charges.map(movement => "{movement.payment.id}")),
    paid_orders: Set.of(paid.map(entry => entry.order)),
  }
}

// A loose payment's reference names several orders, or else it's mistyped or for an older one.
// A loose refund's charge can only be this order's if it's from before the margin, and the order
// wasn't paid in full since then.
fn Doubts.apply(self, payment: Payment, order: Size) -> Bool {
  if payment.trimmed_reference() is not none { return true }
  if payment.kind is not :refund { return false }
  charge = payment.charge else return false
  @listed_charges.has(charge) or @paid_orders.has(order)
}
