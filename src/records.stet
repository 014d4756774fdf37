// What the shop and the processor list, as they send it.
import json { Json }

// A cent is the currency's smallest unit. The limit keeps any sum that fits in memory inside an
// Int.
const max_cents = 100_000_000_000

pub type Cents = Int where 0 <= it <= max_cents

// A fee is negative when the processor gives one back.
pub type Fee = Int where -max_cents <= it <= max_cents

pub type Id = Text where not it.is_empty(), "can't be empty"

pub data Order {
  id: Id,
  placed_at: Moment,
  total_cents: Cents,
  currency: Text,
  refunds: List<Refund> = [],
}

pub data Refund { issued_at: Moment, amount_cents: Cents }

// A `fee` is one that's charged to the whole account, such as a monthly one.
pub type Kind = charge | refund | fee

// Any movement of money at the processor.
pub data Payment {
  id: Id,
  kind: Kind,
  created_at: Moment,
  amount_cents: Cents,
  fee_cents: Fee = 0,
  currency: Text,
  reference: Text? = none,  // the id of an order, alone or among other words
  charge: Text? = none,     // on a refund, the id of the charge that it reverses
}

pub Order is Json
pub Payment is Json

// The records in other currencies than the report's.
pub data LeftOut { orders: List<Order> = [], payments: List<Payment> = [] }

// Returns what an amount of this kind adds to a total.
pub fn signed(kind: Kind, cents: Int) -> Int {
  match kind {
    :charge => cents
    :refund | :fee => -cents
  }
}

// Some services send a blank text for a reference that they don't have.
pub fn Payment.trimmed_reference(self) -> Str? {
  claim (result is not none) == @has_reference()

  id = (try @reference).trim()
  if id.is_empty() { none } else { id }
}

pub spec fn Payment.has_reference(self) -> Bool {
  @reference is some(text) and not text.trim().is_empty()
}

const separators = ascii_set(" \t\n\r\u{c},#")
const marks = ascii_set(".:;()")

// Some of the words may be empty, which no id is.
fn words_of(reference: Str) -> List<Str> {
  reference.split_in(separators).map(part => part.trim_chars(marks))
}

// A reference that's a listed order's id, as it is or else without the spaces around it, names that
// order. Any other names each listed order whose id is one of its words.
pub spec fn Payment.names(self, id: Str, listed_ids: Set<Text>) -> Bool {
  text = @reference else return false
  if not @has_reference() or not listed_ids.has(id) { return false }
  if listed_ids.has(text) { return id == text }
  if listed_ids.has(text.trim()) { return id == text.trim() }
  words_of(text).has(id)
}

pub spec fn Payment.names_only(self, id: Str, listed_ids: Set<Text>) -> Bool {
  @names(id, listed_ids) and every other in listed_ids {
    if @names(other, listed_ids) { other == id }
  }
}

// Returns the whole reference, unless it's just this id.
pub fn Payment.wording_around(self, id: Str) -> Str? {
  reference = try @reference
  if reference == id or reference.trim() == id { none } else { reference }
}

// Returns the id of each order that its reference names, once.
pub fn Payment.named_ids(self, listed_ids: Set<Text>) -> List<Str> {
  claim every id: Text { result.has(id) == @names(id, listed_ids) }
  claim result.all_distinct(id => id)

  reference = @reference else return []
  trimmed = @trimmed_reference() else return []
  if listed_ids.has(reference) { return [reference] }
  if listed_ids.has(trimmed) { return [trimmed] }
  Set.of(words_of(reference).filter(word => listed_ids.has(word))).keys()
}
