// A slow, plain reconciliation that's written from README.md and NOTES.md. It calls none of the
// real code, and must stay that way, or one slip would change both.
import ./decisions { Decision }
import ./period { Span }
import ./reasons { Reason }
import ./reconcile { Input }
import ./records { Kind, Payment }
import ./samples { cents_of }

// A sale or a refund at the shop, and a record at the processor.
pub data Booked { order: Text, kind: Kind, at: Moment, cents: Int, open: Int }
pub data Moved { payment: Payment, open: Int, order: Text? = none }

// One way to pay all that's open of something booked. A lower rank is a better match. A payment
// that names several orders is a way for each, with rank -1, whatever its amount and time. A match
// that's taken back is a way with rank -2.
pub data Way { booked: Int, moved: List<Int>, rank: Int }

data SetOff { booked: Int, moved: Int, cents: Int }

pub data Model {
  month: Input,
  booked: List<Booked> = [],
  moved: List<Moved> = [],
  set_offs: List<SetOff> = [],
  undecided: List<Way> = [],
  accepted_booked: List<Int> = [],
  accepted_moved: List<Int> = [],
  verdicts: List<(Int, Bool)> = [],  // a row's line, and whether it's applied
  differences: List<(Reason, Int)> = [],
}

pub fn reconciled(month: Input) -> Model {
  var model = Model { month }
  model.read_window()
  for kind in [Kind.charge, :refund] {
    model.follow_names(kind)
    last = model.set_off_owned(kind)
    if month.evidence.is_complete and last.size > 0 { model.match_before_month(kind) }
    for (booked, moved) in last { model.set_off(booked, moved) }
    if month.evidence.is_complete {
      possible = model.match_amounts(kind)
      model.undecided.append(possible)
    }
  }

  if month.evidence.is_complete { model.take_back_doubtful() }

  for row in month.decided { model.judge(row) }
  for part in copy model.set_offs { model.explain_set_off(part.booked, part.moved, part.cents) }
  model.explain_leftovers()
  model.differences.retain(((_, cents)) => cents != 0)
  model
}

fn within(span: Span, at: Moment) -> Bool { span.start <= at and at < span.end }

fn Model.read_window(edit self) {
  for sale in @month.orders.sorted_by(sale => (sale.placed_at, sale.id[..])) {
    cents = sale.total_cents
    @booked.push(Booked { order: sale.id, kind: :charge, at: sale.placed_at, cents, open: cents })
    for back in sale.refunds {
      owed = back.amount_cents
      @booked.push(Booked {
        order: sale.id,
        kind: :refund,
        at: back.issued_at,
        cents: owed,
        open: owed,
      })
    }
  }

  window = @month.period.own.window
  @booked.retain(booked => within(window, booked.at))
  @moved = @month.payments
    .filter(payment => within(window, payment.created_at))
    .sorted_by(payment => (payment.created_at, payment.id[..]))
    .map(payment => Moved { payment, open: payment.amount_cents })
}

fn Model.follow_names(edit self, kind: Kind) {
  for at in 0..@moved.size {
    payment = @moved[at].payment
    if payment.kind != kind { continue }
    if @row_on(payment) is some(row) {
      if @month.orders.any(sale => sale.id == row.order) { @moved[at].order = row.order }
    } else if payment.reference is not none {
      if @named_by(payment) is [name] and @month.orders.any(sale => sale.id == name) {
        @moved[at].order = name
      }
    } else if kind is :refund {
      @moved[at].order = @charge_of(payment)?.order
    }
  }
}

fn Model.named_by(self, payment: Payment) -> List<Text> {
  reference = payment.reference else return []
  ids = (@month.orders + @month.left_out.orders).map(sale => "{sale.id}")
  for whole in [reference[..], reference.trim()] {
    if ids.any(id => id == whole) { return [whole] }
  }

  ids.filter(id => words_in(reference).has(id))
}

fn words_in(reference: Str) -> List<Text> {
  var words: List<List<Char>> = [[]]
  for c in reference.chars {
    if c is ' ' | '\t' | ',' | '#' { words.push([]) } else { words[words.size - 1].push(c) }
  }

  for edit word in words {
    for _ in 0..2 {
      while word.last() is some('.' | ':' | ';' | '(' | ')') { _ = word.pop() }
      word.reverse()
    }
  }

  words.map(word => word.map(c => "{c}").join(""))
}

fn Model.row_on(self, payment: Payment) -> Decision? {
  @month.decided.first_where(
    row => row.action is :match_payment | :stray and row.payment == payment.id
  )
}

fn Model.charge_of(self, refund: Payment) -> Moved? {
  @moved
    .filter(moved => moved.payment.kind is :charge and refund.charge == moved.payment.id)
    .first()
}

fn Model.apart(self, booked: Int, moved: Int) -> Duration {
  (a, b) = (@booked[booked].at, @moved[moved].payment.created_at)
  max(a, b) - min(a, b)
}

// Within an order, what's inside the lag goes first, with equal refunds ahead of the rest. Then
// comes what's late, and then what's early. The closest goes first in each. It returns the pairs
// that wait for amount and time.
fn Model.set_off_owned(edit self, kind: Kind) -> List<(Int, Int)> {
  var pairs = List<(List<Bool>, Duration, Int, Int)>()
  for m, moved in @moved {
    for b, booked in @booked {
      if moved.order == booked.order and moved.payment.kind == kind and booked.kind == kind {
        is_far = @apart(b, m) > @month.period.lag
        if is_far and @may_have_other_side(booked, moved) { continue }
        is_early = is_far and moved.payment.created_at < booked.at
        is_equal = not is_far and kind is :refund and booked.cents == moved.payment.amount_cents
        pairs.push(([is_far, is_early, not is_equal], @apart(b, m), m, b))
      }
    }
  }

  var last = List<(Int, Int)>()
  for (_, _, m, b) in pairs.sorted() {
    if @booked[b].open == 0 or @moved[m].open == 0 { continue }
    waits = @is_very_late(@booked[b], @moved[m]) or last.any(((_, waiting)) => waiting == m)
    if waits { last.push((b, m)) } else { @set_off(b, m) }
  }

  last
}

fn Model.is_very_late(self, booked: Booked, moved: Moved) -> Bool {
  (paid_at, december) = (moved.payment.created_at, @month.period.own.month.start - 1ms)
  paid_at - booked.at > @month.period.lag
    and @is_read_with(december, booked.at)
    and not @is_read_with(december, paid_at)
}

fn Model.match_before_month(edit self, kind: Kind) {
  var trial = copy self
  _ = trial.match_amounts(kind)
  found = trial.set_offs[@set_offs.size..]
  for part in found {
    paid_times = found
      .filter(other => other.booked == part.booked)
      .map(other => @moved[other.moved].payment.created_at)
    if paid_times.all(at => at >= @month.period.own.month.start) { continue }
    @moved[part.moved].order = @booked[part.booked].order
    @set_off(part.booked, part.moved)
  }
}

fn Model.may_have_other_side(self, booked: Booked, moved: Moved) -> Bool {
  margins = @month.period.own.margins
  if not within(margins, booked.at) { return true }

  sent_at = moved.payment.created_at
  has_outer_refund = @month.orders.any(sale => {
    sale.id == booked.order and sale.refunds.any(back => not within(margins, back.issued_at))
  })

  booked.kind is :refund
    and has_outer_refund
    and (sent_at < booked.at or not within(margins, sent_at))
}

fn Model.set_off(edit self, booked: Int, moved: Int) {
  cents = min(@booked[booked].open, @moved[moved].open)
  @booked[booked].open -= cents
  @moved[moved].open -= cents
  if cents > 0 { @set_offs.push(SetOff { booked, moved, cents }) }
}

fn Model.explain_set_off(edit self, booked: Int, moved: Int, cents: Int) {
  kind = @booked[booked].kind
  (booked_at, moved_at) = (@booked[booked].at, @moved[moved].payment.created_at)
  month = @month.period.own.month
  var reason: Reason = if moved_at < month.start {
    if kind is :charge { :paid_earlier } else { :refund_sent_earlier }
  } else if moved_at >= month.end {
    if kind is :charge { :paid_later } else { :refund_sent_later }
  } else if booked_at < month.start {
    if kind is :charge { :sold_earlier } else { :refund_issued_earlier }
  } else {
    if kind is :charge { :sold_later } else { :refund_issued_later }
  }

  if @apart(booked, moved) > @month.period.lag { reason = beyond_lag(reason.title) }
  @differences.push((reason, @worth(kind, moved_at, cents) - @worth(kind, booked_at, cents)))
}

fn beyond_lag(title: Str) -> Reason {
  Reason.all.first_where(reason => reason.category is :beyond_lag and reason.title == title)
    else panic("both headings have the same titles")
}

fn Model.worth(self, kind: Kind, at: Moment, cents: Int) -> Int {
  if not within(@month.period.own.month, at) { 0 } else if kind is :charge { cents } else { -cents }
}

// A way is matched exactly when no rival that's still possible is as good, nothing casts doubt, and
// it's not a split with a part that could still pay something else in full.
//
// A part is smaller than its split. So if small amounts go first, it's known by a split's turn
// whether the others got a better match.
fn Model.match_amounts(edit self, kind: Kind) -> List<Way> {
  var possible = @every_way(kind)
  @settle(edit possible, 0)
  for cents in Set.of(@booked.map(booked => booked.open)).keys().sorted() {
    for rank in 1..=4 { @settle(edit possible, rank, only: cents) }
  }

  for rank in 5..=7 { @settle(edit possible, rank) }
  possible
}

fn Model.settle(edit self, edit possible: List<Way>, rank: Int, only: Int? = none) {
  good = possible.filter(way => way.rank <= rank)
  winners = good.filter(way => {
    (only is none or only == @booked[way.booked].open)
      and good.count(other => clash(way, other)) == 1
      and not @doubts(way)
      and not possible.any(other => robs(way, other))
  })

  possible.retain(way => not winners.any(winner => clash(way, winner)))
  for way in winners {
    for moved in way.moved {
      @moved[moved].order = @booked[way.booked].order
      @set_off(way.booked, moved)
    }
  }
}

fn robs(split: Way, other: Way) -> Bool {
  split.rank == 1 and other.moved is [whole] and split.moved.has(whole)
}

fn clash(a: Way, b: Way) -> Bool { a.booked == b.booked or a.moved.any(at => b.moved.has(at)) }

fn Model.every_way(self, kind: Kind) -> List<Way> {
  var choices: List<List<Int>> = [[]]
  for at, moved in @moved {
    if moved.payment.kind != kind or moved.order is not none or moved.open == 0 { continue }
    if @row_on(moved.payment) is not none { continue }
    choices.append(choices.filter(chosen => chosen.size < 3).map(chosen => chosen + [at]))
  }

  var ways = List<Way>()
  for at, booked in @booked {
    for chosen in choices[1..] {
      if booked.kind == kind and booked.open > 0 and chosen is [only] {
        is_named = @named_by(@moved[only].payment).has(booked.order)
        if is_named { ways.push(Way { booked: at, moved: chosen, rank: -1 }) }
      }

      if booked.kind != kind or chosen.sum(m => @moved[m].open) != booked.open { continue }
      if chosen.size > 1 and chosen.any(m => @moved[m].payment.reference is not none) { continue }
      furthest = chosen.map(m => @apart(at, m)).max() else panic("one was chosen")
      if furthest > @month.period.lag { continue }
      band = [10m, 1h, 24h].count(limit => furthest > limit)
      ranks = if chosen.size == 1 { [0, 2, 3, 4] } else { [1, 5, 6, 7] }
      ways.push(Way { booked: at, moved: chosen, rank: ranks[band] })
    }
  }

  ways
}

fn Model.doubts(self, way: Way) -> Bool {
  order = @booked[way.booked].order
  is_paid = @booked.any(sale => sale.order == order and sale.kind is :charge and sale.open == 0)
  way.moved.map(at => @moved[at].payment).any(payment => {
    payment.reference is not none
      or (payment.charge is not none and (is_paid or @charge_of(payment) is not none))
  })
}

fn Model.take_back_doubtful(edit self) {
  doubted = @set_offs
      .filter(part => @row_on(@moved[part.moved].payment) is none and @is_doubtful(part))
      .map(part => part.moved)
    + @wrongly_followed()
  asked_before = copy @undecided
  for part in @set_offs.filter(part => doubted.has(part.moved)) {
    @booked[part.booked].open += part.cents
    @moved[part.moved].open += part.cents
    @undecided.push(Way { booked: part.booked, moved: [part.moved], rank: -2 })
  }

  @set_offs.retain(part => not doubted.has(part.moved))
  for at in doubted {
    if @moved[at].payment.reference is none { @moved[at].order = none }
  }

  if doubted.size > 0 {
    @undecided.append(
      (@every_way(:charge) + @every_way(:refund)).filter(way => way.moved.size == 1)
    )
  }

  lacking = positions(@booked.size).filter(at => @is_old_and_lacking(@booked[at]))
  spare = positions(@moved.size).filter(at => {
    back = @moved[at].payment
    is_unread = back.kind is :refund
      and back.reference is none
      and @row_on(back) is none
      and within(@month.period.own.margins, back.created_at)
      and back.charge is not none
      and @charge_of(back) is none
    (is_unread or @old_charge_of(at) is not none)
      and @moved[at].order is none
      and @moved[at].open > 0
  })

  new_lacking = lacking.filter(at => not asked_before.any(way => way.booked == at))
  new_spare = spare.filter(at => not asked_before.any(way => way.moved.has(at)))
  if spare.is_empty() or new_lacking.size + new_spare.size == 0 { return }
  for at in if new_lacking.is_empty() { lacking } else { new_lacking } {
    moved = if new_spare.is_empty() { spare } else { new_spare }
    @undecided.push(Way { booked: at, moved, rank: -2 })
  }
}

fn positions(count: Size) -> List<Int> { List.filled_by(count, at => Int(at)) }

fn Model.old_charge_of(self, refund: Int) -> Int? {
  back = @moved[refund].payment
  if not within(@month.period.own.margins, back.created_at) { return none }
  at = try @moved.find_where(
    moved => moved.payment.kind is :charge and back.charge == moved.payment.id
  )
  paid = @moved[at].payment
  is_bare = [back, paid].all(payment => payment.reference is none and @row_on(payment) is none)
  if back.kind is :refund and is_bare and paid.created_at < @month.period.own.margins.start {
    at
  } else {
    none
  }
}

fn Model.is_old_and_lacking(self, booked: Booked) -> Bool {
  dates = @month.period
  booked.kind is :refund
    and booked.open > 0
    and within(dates.own.margins, booked.at)
    and @month.orders.any(sale => {
      sale.id == booked.order
        and dates.own.window.start - dates.lag
          <= sale.placed_at
          < dates.own.margins.start + dates.lag
    })
}

fn Model.wrongly_followed(self) -> List<Int> {
  all = positions(@moved.size)
  charges = all.filter_map(at => {
    id = try @moved[at].order
    suits = @moved[at].open == 0 and @set_offs.all(part => {
      part.moved != at
        or (@apart(part.booked, at) <= @month.period.lag and @booked[part.booked].open == 0)
    })

    has_rival = @booked.any(booked => booked.order != id and @is_old_and_lacking(booked))
    if has_rival and not suits { @old_charge_of(at) } else { none }
  })

  charges + all.filter(at => @old_charge_of(at) is some(charge) and charges.has(charge))
}

// The month is January, with a margin of 7 days and 13 that are read on either side.
fn Model.is_read_with(self, at: Moment, other: Moment) -> Bool {
  month = @month.period.own.month
  (first_day, end_day) = if at < month.start {
    (-31, 0)
  } else if at < month.end {
    (0, 31)
  } else {
    (31, 59)
  }

  month.start + 24h * (first_day - 13) <= other < month.start + 24h * (end_day + 13)
}

// The payment has a longer reference, and its own month doesn't list the order.
fn Model.is_unlisted_there(self, part: SetOff) -> Bool {
  payment = @moved[part.moved].payment
  sale = @month.orders.first_where(listed => listed.id == @booked[part.booked].order)
    else panic("what's booked has an order")
  times = [sale.placed_at] + sale.refunds.map(back => back.issued_at)
  payment.reference is some(text)
    and text != sale.id
    and text.trim() != sale.id
    and not times.any(at => @is_read_with(payment.created_at, at))
}

fn Model.is_doubtful(self, part: SetOff) -> Bool {
  (booked, paid_at) = (@booked[part.booked], @moved[part.moved].payment.created_at)
  (month, lag) = (@month.period.own.month, @month.period.lag)
  if not within(month, paid_at) { return within(month, booked.at) and @is_unlisted_there(part) }
  is_early = booked.at - paid_at > lag and booked.at >= month.end - 24h * 7
  if booked.kind is :charge { return is_early }

  issued = @month.orders.filter(sale => sale.id == booked.order).flat_map(sale => sale.refunds)
  sent = @moved.filter(moved => moved.order == booked.order and moved.payment.kind is :refund)
  times = sent.map(moved => moved.payment.created_at)

  // They can all be on time just if no stretch of time has more than was issued around it.
  is_off_time = times.any(from => times.any(to => {
    sent
        .filter(moved => from <= moved.payment.created_at <= to)
        .sum(moved => Int(moved.payment.amount_cents))
      > issued
        .filter(back => from - lag <= back.issued_at <= to + lag)
        .sum(back => Int(back.amount_cents))
  }))

  left = sent.filter(moved => moved.open > 0)
  near = times.filter(at => at - lag <= booked.at <= at + lag)
  is_close = near.any(at => issued.count(back => at - lag <= back.issued_at <= at + lag) >= 2)
    and times.any(at => times.any(other => not @is_read_with(at, other)))
    and not left.any(moved => within(month, moved.payment.created_at))
    and (left.size > 0 or issued.any(back => not within(@month.period.own.margins, back.issued_at)))
  is_off_time and (is_early or is_close)
}

fn Model.judge(edit self, row: Decision) {
  is_this_month = row.month == @month.period.name
  if row.action is not :match_payment | :stray {
    if is_this_month { @verdicts.push((row.line, @accept(row))) }
    return
  }

  named = @moved.filter(moved => moved.payment.id == row.payment)
  if is_this_month
      or named.size > 0
      or @month.left_out.payments.any(other => other.id == row.payment) {
    has_order = row.action is :stray or @month.orders.any(sale => sale.id == row.order)
    @verdicts.push((row.line, has_order and named.any(moved => moved.payment.kind is not :fee)))
  }
}

fn Model.accept(edit self, row: Decision) -> Bool {
  month = @month.period.own.month
  if row.action is :accept_payment {
    at = @moved.find_where(moved => moved.payment.id == row.payment) else return false
    is_exact = within(month, @moved[at].payment.created_at) and @moved[at].open == cents_of(row)
    if not is_exact or @why_moved(at).category is not :mismatch { return false }
    @accepted_moved.push(at)
    return true
  }

  kind: Kind = if row.action is :accept_sale { :charge } else { :refund }
  left = List.filled_by(@booked.size, at => Int(at)).filter(at => {
    booked = @booked[at]
    booked.order == row.order
      and booked.kind == kind
      and within(month, booked.at)
      and booked.open > 0
  })

  is_held = left.any(at => @is_recent(@booked[at].at) or @undecided.any(way => way.booked == at))
  if is_held or not @month.evidence.is_complete { return false }
  if left.sum(at => @booked[at].open) != cents_of(row) { return false }
  @accepted_booked.append(left)
  true
}

fn Model.explain_leftovers(edit self) {
  for at, booked in @booked {
    @differences.push((@why_booked(at), -@worth(booked.kind, booked.at, booked.open)))
  }

  for at, moved in @moved {
    payment = moved.payment
    @differences.push((@why_moved(at), @worth(payment.kind, payment.created_at, moved.open)))
    @differences.push((:payment_fees, @worth(:fee, payment.created_at, payment.fee_cents)))
  }
}

fn Model.is_recent(self, at: Moment) -> Bool { @month.evidence.read_at - at <= @month.period.lag }

fn Model.counts_for(self, left_out: Payment) -> List<Text> {
  if left_out.reference is not none or left_out.kind is not :refund { return @named_by(left_out) }
  if @charge_of(left_out) is some(kept) {
    return if kept.order is some(id) { [id] } else { [] }
  }

  charge = @month.left_out.payments.first_where(other => left_out.charge == other.id) else return []
  if charge.kind is :charge { @named_by(charge) } else { [] }
}

pub fn Model.is_asked(self, at: Int) -> Bool {
  if @accepted_booked.has(at) { return false }
  booked = @booked[at]
  is_named = @month.left_out.payments.any(
    other => other.kind == booked.kind and @counts_for(other).has(booked.order)
  )
  @undecided.any(way => way.booked == at)
    or (is_named and booked.open > 0 and @month.evidence.is_complete)
}

fn Model.why_booked(self, at: Int) -> Reason {
  booked = @booked[at]
  if @accepted_booked.has(at) { return :entry_accepted }
  if not @month.evidence.is_complete { return :entry_unconfirmed }
  if @is_asked(at) { return :entry_in_question }
  if @is_recent(booked.at) { return :awaiting_processor }
  if booked.kind is :refund { return :refund_not_sent }
  if booked.open < booked.cents { :underpaid } else { :unpaid }
}

fn Model.why_moved(self, at: Int) -> Reason {
  moved = @moved[at]
  kind = moved.payment.kind
  if @accepted_moved.has(at) { return :payment_accepted }
  if kind is :fee { return :account_fees }
  if not @month.evidence.is_complete { return :payment_unconfirmed }
  if @undecided.any(way => way.moved.has(at)) { return :payment_in_question }
  if kind is :charge and moved.order is not none {
    has_sale = @booked.any(sale => {
      moved.order == sale.order
        and sale.kind is :charge
        and within(@month.period.own.margins, sale.at)
    })

    return if has_sale { :overcharged } else { :charge_without_sale }
  }

  if @is_recent(moved.payment.created_at) { return :awaiting_shop }
  if kind is :refund { :refund_not_issued } else { :charge_without_sale }
}
