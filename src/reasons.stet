// Why money is in one side's total for the month and not in the other's.
import ./ledger { Entry, Link, Movement }
import ./period { Period, gap }

pub table Category | title: Str                               | needs_person: Bool {
  fees             | "Fees"                                   | false
  lag              | "Ordinary lag"                           | false
  beyond_lag       | "Matched, but beyond the lag"            | false
  accepted         | "Accepted by a person"                   | false
  mismatch         | "Mismatches"                             | true
  to_settle        | "For a person to settle"                 | true
  unconfirmed      | "Unconfirmed, as a listing is cut short" | true
}

// The bridge has a line for each of these, in this order.
pub table Reason            | category: Category | title: Str {
  payment_fees              | :fees              | "Fees on payments"
  account_fees              | :fees              | "Account fees"
  paid_earlier              | :lag               | "Sold this month, paid before it"
  paid_later                | :lag               | "Sold this month, paid after it"
  sold_earlier              | :lag               | "Paid this month, sold before it"
  sold_later                | :lag               | "Paid this month, sold after it"
  refund_sent_earlier       | :lag               | "Refund issued this month, sent before it"
  refund_sent_later         | :lag               | "Refund issued this month, sent after it"
  refund_issued_earlier     | :lag               | "Refund sent this month, issued before it"
  refund_issued_later       | :lag               | "Refund sent this month, issued after it"
  awaiting_processor        | :lag               | "Too recent to be at the processor yet"
  awaiting_shop             | :lag               | "Too recent to be in the shop yet"
  far_paid_earlier          | :beyond_lag        | "Sold this month, paid before it"
  far_paid_later            | :beyond_lag        | "Sold this month, paid after it"
  far_sold_earlier          | :beyond_lag        | "Paid this month, sold before it"
  far_sold_later            | :beyond_lag        | "Paid this month, sold after it"
  far_refund_sent_earlier   | :beyond_lag        | "Refund issued this month, sent before it"
  far_refund_sent_later     | :beyond_lag        | "Refund issued this month, sent after it"
  far_refund_issued_earlier | :beyond_lag        | "Refund sent this month, issued before it"
  far_refund_issued_later   | :beyond_lag        | "Refund sent this month, issued after it"
  entry_accepted            | :accepted          | "Sales and refunds"
  payment_accepted          | :accepted          | "Payments"
  unpaid                    | :mismatch          | "Unpaid orders"
  underpaid                 | :mismatch          | "Orders paid only in part"
  refund_not_sent           | :mismatch          | "Refunds that the processor didn't send"
  overcharged               | :mismatch          | "Charged more than the order"
  charge_without_sale       | :mismatch          | "Charges with no sale in the month or its margins"
  refund_not_issued         | :mismatch          | "Refunds that the shop didn't issue"
  entry_in_question         | :to_settle         | "Sales and refunds with an undecided match"
  payment_in_question       | :to_settle         | "Payments with an undecided match"
  entry_unconfirmed         | :unconfirmed       | "Sales and refunds with no match so far"
  payment_unconfirmed       | :unconfirmed       | "Payments with no match so far"
}

pub fn Reason.is_too_recent(self) -> Bool { self is :awaiting_processor | :awaiting_shop }

// A line for this reason keeps a month from passing as explained.
pub spec fn Reason.is_unsettled(self) -> Bool { @is_too_recent() or @category.needs_person }

// How far the listings can be relied on to show that something is missing.
pub data Evidence {
  is_complete: Bool,  // both were read to their ends
  read_at: Moment,    // when the reading began
}

// Explains a link that has just one of its ends in the month.
pub fn for_link(link: Link, period: Period) -> Reason {
  claim result.category is :lag | :beyond_lag

  (ordinary, far) = crossing(
    link.kind is :refund,
    period.own.month.has(link.booked_at),
    link.booked_at < link.moved_at,
  )
  if gap(link.booked_at, link.moved_at) <= period.lag { ordinary } else { far }
}

// Returns the reason within the lag, and the one beyond it.
table crossing(
  is_refund: Bool,
  is_booked_in_month: Bool,
  is_booked_first: Bool,
) -> (Reason, Reason) {
  false | true  | false => (:paid_earlier, :far_paid_earlier)
  false | true  | true  => (:paid_later, :far_paid_later)
  false | false | true  => (:sold_earlier, :far_sold_earlier)
  false | false | false => (:sold_later, :far_sold_later)
  true  | true  | false => (:refund_sent_earlier, :far_refund_sent_earlier)
  true  | true  | true  => (:refund_sent_later, :far_refund_sent_later)
  true  | false | true  => (:refund_issued_earlier, :far_refund_issued_earlier)
  true  | false | false => (:refund_issued_later, :far_refund_issued_later)
}

// Explains the open part of an entry.
pub fn for_entry(entry: Entry, is_in_question: Bool, period: Period, evidence: Evidence) -> Reason {
  claim (result.category is :mismatch)
    == (evidence.is_complete and not is_in_question and evidence.read_at > entry.at + period.lag)

  // A customer who has paid something is never said to have paid nothing.
  claim if result is :unpaid { entry.open == entry.cents }

  if not evidence.is_complete { return :entry_unconfirmed }
  if is_in_question { return :entry_in_question }
  if evidence.read_at <= entry.at + period.lag { return :awaiting_processor }
  if entry.kind is :refund { return :refund_not_sent }
  if entry.open == entry.cents { :unpaid } else { :underpaid }
}

// Explains the open part of a movement. `sold_at` is when its order was placed, if it has one.
pub fn for_movement(
  movement: Movement,
  sold_at: Moment?,
  is_in_question: Bool,
  period: Period,
  evidence: Evidence,
) -> Reason {
  claim if result.category is :mismatch { evidence.is_complete and not is_in_question }

  kind = movement.payment.kind
  if kind is :fee { return :account_fees }
  if not evidence.is_complete { return :payment_unconfirmed }
  if is_in_question { return :payment_in_question }

  // The shop has the order already, so waiting won't explain this charge.
  if kind is :charge and sold_at is some(moment) {
    return if period.own.margins.has(moment) { :overcharged } else { :charge_without_sale }
  }

  if evidence.read_at <= movement.payment.created_at + period.lag { return :awaiting_shop }
  if kind is :refund { :refund_not_issued } else { :charge_without_sale }
}
