// Both sides' records, and which money at the processor answers which at the shop. The matching
// modules decide what to join, but can only do it through `assign`, `link` and `take_back`.
import ./decisions { Ruling }
import ./period { Period, Span }
import ./records { Cents, Kind, LeftOut, Order, Payment, signed }

// A sale or a refund in the shop's books. `open` is the part that no payment answers yet.
pub data Entry { order: Size, kind: Kind, at: Moment, cents: Cents, open: Cents }

// A record at the processor. `open` is the part that answers no entry yet.
pub data Movement { payment: Payment, open: Cents, owner: Owner? = none, ruling: Ruling? = none }

pub data Owner { order: Size, basis: Basis }
pub type Basis = decision | reference | its_charge | amount_and_time

// Says that some of a movement answers some of an entry.
pub data Link {
  entry: Size,
  movement: Size,
  kind: Kind,
  cents: Cents,
  booked_at: Moment,
  moved_at: Moment,
}

// The entries and movements whose open part a person has accepted as it is.
pub data Accepted { entries: Set<Size> = Set(), movements: Set<Size> = Set() }

pub type Ledger {
  pub readonly period: Period,
  pub readonly orders: List<Order>,
  pub readonly listed_ids: Set<Text>,  // of the orders in any currency
  pub readonly entries: List<Entry>,
  pub readonly movements: List<Movement>,
  pub readonly links: List<Link>,
  pub readonly shop_total: Int,
  pub readonly processor_total: Int,
}
  // A payment only ever goes toward entries of the one order that owns it.
  claim every link in @links {
    link.entry < @entries.size
      and link.movement < @movements.size
      and @movements[link.movement].owner is some(owner)
      and owner.order == @entries[link.entry].order
  }

  // A link has the kind and the times of its two sides.
  claim every link in @links {
    link.entry < @entries.size
      and link.movement < @movements.size
      and link.kind == @entries[link.entry].kind
      and link.kind == @movements[link.movement].payment.kind
      and link.booked_at == @entries[link.entry].at
      and link.moved_at == @movements[link.movement].payment.created_at
  }

  // A payment with a ruling or a reference never belongs to an order that it isn't meant for.
  claim every movement in @movements {
    if movement.owner is some(owner) { may_own(@orders, @listed_ids, owner, movement) }
  }
  claim every entry in @entries { entry.order < @orders.size }

  // Each cent of a payment or an entry is either open or in exactly one link.
  claim every at, movement in @movements {
    movement.open + @links.sum(link => if link.movement == at { link.cents } else { 0 })
      == movement.payment.amount_cents
  }
  claim every at, entry in @entries {
    entry.open + @links.sum(link => if link.entry == at { link.cents } else { 0 }) == entry.cents
  }

  // So each total is made of what's linked and what's open, which is what the bridge relies on.
  claim @shop_total
    == @links.sum(link => link.booked_in(@period.own.month))
      + @entries.sum(entry => entry.open_in(@period.own.month))
  claim @processor_total
    == @links.sum(link => link.moved_in(@period.own.month)) + @movements.sum(
      movement => movement.open_in(@period.own.month) - movement.fee_in(@period.own.month)
    )

  claim every method { @keeps_records(old self) }

pub spec fn may_own(
  orders: [Order],
  listed_ids: Set<Text>,
  owner: Owner,
  movement: Movement,
) -> Bool {
  owner.order < orders.size
    and movement.payment.kind is not :fee
    and (not movement.is_spoken_for() or movement.is_meant_for(orders[owner.order], listed_ids))
}

pub spec fn Movement.is_spoken_for(self) -> Bool { @ruling is not none or @payment.has_reference() }

// A person's ruling outranks the payment's own reference. One that names several orders is meant
// for none of them, since no match is better than the others.
pub spec fn Movement.is_meant_for(self, order: Order, listed_ids: Set<Text>) -> Bool {
  if @ruling is some(ruling) {
    ruling is :given_to(id) and id == order.id
  } else {
    @payment.names_only(order.id, listed_ids)
  }
}

// Whether neither a ruling nor a reference says whose it is.
pub fn Movement.is_anonymous(self) -> Bool {
  claim result == not @is_spoken_for()

  @ruling is none and @payment.trimmed_reference() is none
}

// Whether it has no order and no ruling, so it may still follow a charge or be matched by amount
// and time.
pub fn Movement.is_undecided(self) -> Bool { @owner is none and @ruling is none }

// Whether any payment was matched by amount and time.
pub spec fn Ledger.has_guesses(self) -> Bool {
  any movement in @movements {
    movement.owner is some(owner) and owner.basis is :amount_and_time
  }
}

// Every sale, refund and payment in the month has its other side, to the cent, or is accepted.
pub spec fn Ledger.is_answered(self, accepted: Accepted) -> Bool {
  (every at, entry in @entries {
    entry.open == 0 or accepted.entries.has(at) or not @period.own.month.has(entry.at)
  })
    and every at, movement in @movements {
      movement.open == 0
        or accepted.movements.has(at)
        or movement.payment.kind is :fee
        or not @period.own.month.has(movement.payment.created_at)
    }
}

// No record changes, and no payment is taken from the order that a ruling or its reference gave it.
pub spec fn Ledger.keeps_records(self, earlier: Ledger) -> Bool {
  @period == earlier.period
    and identical(@orders, earlier.orders)
    and identical(@listed_ids, earlier.listed_ids)
    and @shop_total == earlier.shop_total
    and @processor_total == earlier.processor_total
    and @entries.size == earlier.entries.size
    and @movements.size == earlier.movements.size
    and (every at, entry in @entries { entry == Entry { ..earlier.entries[at], open: entry.open } })
    and (every at, movement in @movements {
      identical(movement.payment, earlier.movements[at].payment)
        and movement.ruling == earlier.movements[at].ruling
        and (earlier.movements[at].owner is none
          or not movement.is_spoken_for()
          or movement.owner == earlier.movements[at].owner)
    })
}

// Nothing is opened again, or taken from its order. Only `take_back` does either.
pub spec fn Ledger.follows(self, earlier: Ledger) -> Bool {
  @keeps_records(earlier)
    and (every at, entry in @entries { entry.open <= earlier.entries[at].open })
    and (every at, movement in @movements {
      movement.open <= earlier.movements[at].open
        and (earlier.movements[at].owner is none or movement.owner == earlier.movements[at].owner)
    })
}

pub fn Link.booked_in(self, month: Span) -> Int { month.counted(@booked_at, signed(@kind, @cents)) }
pub fn Link.moved_in(self, month: Span) -> Int { month.counted(@moved_at, signed(@kind, @cents)) }
pub fn Entry.open_in(self, month: Span) -> Int { month.counted(@at, signed(@kind, @open)) }

pub fn Movement.open_in(self, month: Span) -> Int {
  month.counted(@payment.created_at, signed(@payment.kind, @open))
}

pub fn Movement.fee_in(self, month: Span) -> Int {
  month.counted(@payment.created_at, @payment.fee_cents)
}

pub spec fn Entry.is_sale_of(self, order: Order) -> Bool {
  @kind is :charge and @at == order.placed_at and @cents == order.total_cents
}

pub spec fn has_sales(entries: [Entry], orders: [Order], month: Span) -> Bool {
  every at, order in orders {
    if month.has(order.placed_at) {
      any entry in entries { entry.order == at and entry.is_sale_of(order) }
    }
  }
}

// What an order adds to the shop's total for the month.
pub spec fn net_sales(order: Order, month: Span) -> Int {
  (if month.start <= order.placed_at < month.end { order.total_cents } else { 0 })
    - order.refunds.sum(refund => {
      if month.start <= refund.issued_at < month.end { refund.amount_cents } else { 0 }
    })
}

// What a payment adds to the processor's total for the month.
pub spec fn net_receipts(payment: Payment, month: Span) -> Int {
  if not (month.start <= payment.created_at < month.end) { return 0 }
  (if payment.kind is :charge { payment.amount_cents } else { -payment.amount_cents })
    - payment.fee_cents
}

// Starts with nothing matched. Whatever happened outside the window is left out, such as the sale
// of an old order that's listed for its refund, because the other side of it wasn't read.
pub fn Ledger.new(
  period: Period,
  take orders: List<Order>,
  payments: [Payment],
  rulings: Map<Text, Ruling>,
  left_out: LeftOut,
) -> Ledger {
  claim result.shop_total == (old orders).sum(order => net_sales(order, period.own.month))
  claim result.processor_total == payments.sum(payment => net_receipts(payment, period.own.month))
  claim result.period == period and identical(result.orders, old orders)
  claim every id: Text {
    result.listed_ids.has(id)
      == ((any order in old orders { order.id == id })
        or any order in left_out.orders { order.id == id })
  }

  claim has_sales(result.entries, result.orders, period.own.month)
  claim every movement in result.movements {
    movement.owner is none and movement.ruling == rulings.get(movement.payment.id)
  }

  claim every payment in payments {
    if period.own.window.has(payment.created_at) {
      any movement in result.movements { identical(movement.payment, payment) }
    }
  }

  var listed_ids = Set<Text>()
  for order in orders { listed_ids.add(order.id) }
  for order in left_out.orders { listed_ids.add(order.id) }

  entries = entries_of(orders, period)
  movements = payments
    .filter(payment => period.own.window.has(payment.created_at))
    .map(payment => Movement {
      payment,
      open: payment.amount_cents,
      ruling: rulings.get(payment.id),
    })

  month = period.own.month
  shop_total = entries.sum(entry => entry.open_in(month))
  processor_total = movements.sum(movement => movement.open_in(month) - movement.fee_in(month))
  Ledger { period, orders, listed_ids, entries, movements, links: [], shop_total, processor_total }
}

fn entries_of(orders: [Order], period: Period) -> List<Entry> {
  claim every entry in result { entry.open == entry.cents and entry.order < orders.size }
  claim has_sales(result, orders, period.own.month)
  claim result.sum(entry => entry.open_in(period.own.month))
    == orders.sum(order => net_sales(order, period.own.month))

  var entries = List<Entry>()
  for at, order in orders { entries.append(entries_of_order(at, order, period)) }
  entries
}

fn entries_of_order(at: Size, order: Order, period: Period) -> List<Entry> {
  claim every entry in result { entry.open == entry.cents and entry.order == at }
  claim if period.own.month.has(order.placed_at) {
    any entry in result { entry.is_sale_of(order) }
  }

  claim result.sum(entry => entry.open_in(period.own.month)) == net_sales(order, period.own.month)

  var entries = order.refunds.map(refund => {
    open_entry(at, :refund, refund.issued_at, refund.amount_cents)
  })

  entries.insert(0, open_entry(at, :charge, order.placed_at, order.total_cents))
  entries.filter(entry => period.own.window.has(entry.at))
}

fn open_entry(order: Size, kind: Kind, at: Moment, cents: Cents) -> Entry {
  Entry { order, kind, at, cents, open: cents }
}

// Returns when a movement's order was placed, if it has one.
pub fn Ledger.sold_at(self, movement: Movement) -> Moment? {
  movement.owner.map(owner => @orders[owner.order].placed_at)
}

// Gives a movement to an order. Only `take_back` can undo that, and only for an anonymous one.
pub fn Ledger.assign(edit self, movement: Size, owner: Owner) {
  proved require movement < @movements.size and @movements[movement].owner is none
  proved require may_own(@orders, @listed_ids, owner, @movements[movement])
  claim @follows(old self)

  @movements[movement].owner = owner
}

pub spec fn Ledger.can_link(self, entry: Int, movement: Int) -> Bool {
  0 <= entry < @entries.size
    and 0 <= movement < @movements.size
    and @movements[movement].payment.kind == @entries[entry].kind
    and @movements[movement].owner is some(owner)
    and owner.order == @entries[entry].order
}

pub spec fn Ledger.is_used_up(self, entry: Int, movement: Int) -> Bool {
  @can_link(entry, movement) and (@entries[entry].open == 0 or @movements[movement].open == 0)
}

// Sets as much as it can of a movement against an entry of the order that owns it.
pub fn Ledger.link(edit self, entry: Size, movement: Size) {
  proved require @can_link(entry, movement)
  claim @follows(old self) and @is_used_up(entry, movement)

  cents = min(@entries[entry].open, @movements[movement].open)
  if cents == 0 { return }

  @entries[entry].open -= cents
  @movements[movement].open -= cents
  @links.push(Link {
    entry,
    movement,
    kind: @entries[entry].kind,
    cents,
    booked_at: @entries[entry].at,
    moved_at: @movements[movement].payment.created_at,
  })
}

// Opens again all that these movements answer. Each keeps its order only if a ruling or its
// reference gave it that.
pub fn Ledger.take_back(edit self, movements: Set<Size>) {
  claim every link in @links { not movements.has(link.movement) }
  claim every at, movement in @movements {
    movement.open == (old @movements)[at].open
      or any link in old @links { movements.has(link.movement) and link.movement == at }
  }

  claim every at, entry in @entries {
    entry.open == (old @entries)[at].open
      or any link in old @links { movements.has(link.movement) and link.entry == at }
  }

  for at in 0..@links.size {
    invariant @links.size == (old @links).size and every done, link in @links {
      link == Link { ..(old @links)[done], cents: link.cents }
        and if done < at and movements.has(link.movement) { link.cents == 0 }
    }

    if movements.has(@links[at].movement) { @empty_link(at) }
  }

  @links.retain(link => link.cents > 0)
  for at in movements {
    invariant every link in @links { not movements.has(link.movement) }

    if @movements[at].is_anonymous() { @disown(at) }
  }
}

fn Ledger.empty_link(edit self, at: Size) {
  link = @links[at]
  @entries[link.entry].open += link.cents
  @movements[link.movement].open += link.cents
  @links[at].cents = 0
}

fn Ledger.disown(edit self, at: Size) {
  require at < @movements.size
  proved require not @movements[at].is_spoken_for() and every link in @links { link.movement != at }

  @movements[at].owner = none
}
