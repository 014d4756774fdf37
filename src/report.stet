// The report that the bookkeeper reads.
import printf
import zone { Zone }
import ./bridge { Item, Line }
import ./ledger { Basis, Entry, Ledger, Movement }
import ./money { Unit }
import ./other_currencies
import ./period { Days }
import ./reasons { Category }
import ./reconcile { Input, Reconciliation }
import ./records { Payment }
import ./verdicts { Refusal, Verdict }

const amount_width = 15
const title_width = 62

// What a report shows of the options that it was run with.
pub data Settings {
  zone: Text,  // as it was typed
  local: Zone,
  margin: Days,
  lag: Days,
  has_decisions: Bool,
}

// `warnings` has a sentence for each listing that was cut short.
pub fn heading(
  outcome: Reconciliation,
  input: Input,
  warnings: [Text],
  settings: Settings,
) -> Text {
  lines = scope_lines(input, settings) + caution_lines(outcome, input, warnings, settings.local)
  lines.map(line => "{printf.replace_control_chars(line)}\n").join("") + "\n"
}

// The heading begins with what the report covers.
fn scope_lines(input: Input, settings: Settings) -> List<Text> {
  in_currency = input.currency.code.map(code => ", in {code}") else ""
  margin = settings.margin.with_noun("day", "days")
  lag = settings.lag.with_noun("day", "days")
  var lines: List<Text> = [
    "Orders against payments for {input.period.name} ({settings.zone}){in_currency}",
    "Read with a margin of {margin}, allowing a lag of {lag}.",
  ]
  lines.append(other_currencies.sentences(input.left_out, input.period.own.month))
  lines
}

// It goes on with any reason not to rely on the report yet.
fn caution_lines(
  outcome: Reconciliation,
  input: Input,
  warnings: [Text],
  local: Zone,
) -> List<Text> {
  dates = input.period
  var lines = List<Text>()
  if input.evidence.read_at < dates.own.window.end {
    lines.push("The time that's read isn't over yet, so more records may come.")
  }

  if not outcome.is_final {
    when = local.format("%F %H:%M", dates.own.month.end + dates.lag)
    lines.push("NOT FINAL: run this month again after {when}.")
  }

  for warning in warnings { lines.push("WARNING: {warning}") }
  if not warnings.is_empty() {
    lines.push(
      "The totals are partial, only references are matched, and nothing is called missing."
    )
  }

  lines
}

// Returns every section of the report, with times as they were in `local`.
pub fn sections(outcome: Reconciliation, local: Zone, has_decisions: Bool) -> Text {
  page = Page { books: outcome.books, local, unit: outcome.unit }
  var texts: List<Text> = [
    section("MATCHED", page.groups()),
    section("ACROSS THE MONTH'S EDGES", page.details(outcome.lines, is_crossing)),
    section("LEFT OVER AT THE SHOP", page.details(outcome.lines, is_shop_leftover)),
    section(
      "LEFT OVER AT THE PROCESSOR",
      page.details(outcome.lines, item => is_processor_leftover(item, outcome.books)),
    ),
    section("FOR A PERSON TO SETTLE", page.questions(outcome)),
  ]
  if has_decisions {
    texts.push(section("DECISIONS", verdict_blocks(outcome.review.verdicts, outcome.unit)))
  }

  texts.push(section("BRIDGE", [bridge_table(outcome)]))
  texts.join("\n")
}

fn section(title: Str, blocks: [Text]) -> Text {
  if blocks.is_empty() { "{title}\n  none\n" } else { "{title}\n{blocks.join("\n")}" }
}

fn is_crossing(item: Item) -> Bool { item.source is :link(_) }

fn is_shop_leftover(item: Item) -> Bool {
  item.source is :entry(_) and item.reason.category is not :to_settle
}

fn is_processor_leftover(item: Item, books: Ledger) -> Bool {
  :movement(at) = item.source else return false
  if item.reason is not :payment_fees { return item.reason.category is not :to_settle }

  // A fee is shown on its payment's row, but a payment with no amount and no order has no other.
  movement = books.movements[at]
  movement.payment.amount_cents == 0 and movement.owner is none
}

fn verdict_blocks(verdicts: [Verdict], unit: Unit) -> List<Text> {
  if verdicts.is_empty() {
    []
  } else {
    [verdicts.map(verdict => verdict_row(verdict, unit)).join("")]
  }
}

// The file's own text comes last and is cleaned, so that it can't pass for a verdict or a row.
fn verdict_row(verdict: Verdict, unit: Unit) -> Text {
  row = verdict.row
  var about = "{row.month} {row.action.word}"
  if row.action.has_order { about.add(", order {row.order}") }
  if row.action.has_payment { about.add(", payment {row.payment}") }
  if row.action.accepts { about.add(", {row.amount.format(unit)}") }
  if not row.note.is_blank() { about.add(", note: {row.note}") }
  said = verdict.refusal.map(refusal => "NOT APPLIED ({explain(refusal, unit)})") else "applied"
  "    line {row.line}  {said}  {printf.replace_control_chars(about)}\n"
}

fn explain(refusal: Refusal, unit: Unit) -> Text {
  match refusal {
    :no_order => "the order isn't listed in the report's currency"
    :no_payment => "the payment isn't listed in the report's currency"
    :account_fee => "the payment is an account fee"
    :nothing_left => "nothing is left over on it in this month"
    :unconfirmed => "it's unconfirmed, as a listing is cut short"
    :in_question => "it's in a question that match or stray has to settle first"
    :too_recent => "it's too recent to judge until the lag has passed"
    :other_amount(left) => "what's left over is {unit.format(left)}"
  }
}

fn bridge_table(outcome: Reconciliation) -> Text {
  unit = outcome.unit
  var text = bridge_row("Shop's sales less refunds", outcome.books.shop_total, unit)
  for category in Category.all {
    lines = outcome.lines.filter(line => line.reason.category == category)
    if not lines.is_empty() { text.add("  {category.title}\n") }
    for line in lines {
      text.add(bridge_row("  {line.reason.title} ({line.items.size})", line.cents, unit))
    }
  }

  text
    + bridge_row("Processor's charges less refunds and fees", outcome.books.processor_total, unit)
}

fn bridge_row(title: Str, cents: Int, unit: Unit) -> Text {
  "  {title.pad_end(title_width)} {unit.format(cents).pad_start(amount_width)}\n"
}

type Page { books: read Ledger, local: read Zone, unit: Unit }

// Returns a block for each order that has a payment, unless all of it lies in the margins.
fn Page.groups(self) -> List<Text> {
  var entries = List.filled(@books.orders.size, List<Size>())
  for at, entry in @books.entries { entries[entry.order].push(at) }

  var movements = List.filled(@books.orders.size, List<Size>())
  for at, movement in @books.movements {
    if movement.owner is some(owner) { movements[owner.order].push(at) }
  }

  var blocks = List<Text>()
  for order, owned in movements {
    if owned.is_empty() or not @touches_month(entries[order], owned) { continue }
    var block = ""
    for at in entries[order] {
      entry = @books.entries[at]
      block.add(@entry_row(entry, entry.cents, @unmatched_note(entry.open)))
    }

    for at in owned {
      movement = @books.movements[at]
      block.add(
        @movement_row(movement, movement.payment.amount_cents, @unmatched_note(movement.open))
      )
    }

    blocks.push(block)
  }

  blocks
}

fn Page.questions(self, outcome: Reconciliation) -> List<Text> {
  outcome.questions
    .filter(question => @touches_month(question.entries, question.movements))
    .map(question => {
      var block = "  Which of these belong together, if any?\n"
      for at in question.entries { block.add(@open_entry_row(at)) }
      for at in question.movements { block.add(@open_movement_row(at)) }
      for payment in outcome.left_out_by_order.payments_for(@books, question) {
        block.add(@left_out_row(payment))
      }

      block
    })
}

fn Page.touches_month(self, entries: [Size], movements: [Size]) -> Bool {
  month = @books.period.own.month
  entries.any(at => month.has(@books.entries[at].at))
    or movements.any(at => month.has(@books.movements[at].payment.created_at))
}

// Returns a block for each of the bridge's lines that has such items, with their records.
fn Page.details(self, lines: [Line], is_wanted: fn(Item) -> Bool) -> List<Text> {
  var blocks = List<Text>()
  for line in lines {
    rows = line.items.filter(is_wanted).map(item => @item_rows(item))
    if rows.is_empty() { continue }
    blocks.push("  {line.reason.category.title}: {line.reason.title}\n{rows.join("")}")
  }

  blocks
}

fn Page.item_rows(self, item: Item) -> Text {
  match item.source {
    :entry(at) => @open_entry_row(at)
    :movement(at) => @open_movement_row(at)
    :link(at) => {
      link = @books.links[at]
      entry = @books.entries[link.entry]
      movement = @books.movements[link.movement]
      @entry_row(entry, link.cents, @part_note(link.cents, entry.cents))
        + @movement_row(movement, link.cents, @part_note(link.cents, movement.payment.amount_cents))
    }
  }
}

fn Page.open_entry_row(self, at: Size) -> Text {
  entry = @books.entries[at]
  @entry_row(entry, entry.open, @part_note(entry.open, entry.cents))
}

fn Page.open_movement_row(self, at: Size) -> Text {
  movement = @books.movements[at]
  @movement_row(movement, movement.open, @part_note(movement.open, movement.payment.amount_cents))
}

fn Page.left_out_row(self, payment: Payment) -> Text {
  cents = payment.amount_cents
  page = Page { ..self, unit: money.unit_of(payment.currency) }
  page.movement_row(
    Movement { payment, open: cents },
    cents,
    ", in {payment.currency.upper_ascii()}",
  )
}

fn Page.unmatched_note(self, open: Int) -> Text {
  if open == 0 { "" } else { ", {@unit.format(open)} unmatched" }
}

fn Page.part_note(self, part: Int, whole: Int) -> Text {
  if part == whole { "" } else { ", out of {@unit.format(whole)}" }
}

fn Page.entry_row(self, entry: Entry, cents: Int, note: Str) -> Text {
  label = if entry.kind is :refund { "shop refund" } else { "shop sale" }
  @row(label, entry.at, cents, "order {@books.orders[entry.order].id}{note}")
}

fn Page.movement_row(self, movement: Movement, cents: Int, note: Str) -> Text {
  payment = movement.payment
  var about = "{payment.id}{note}"
  if payment.fee_cents != 0 { about.add(", fee {@unit.format(payment.fee_cents)}") }
  if payment.charge is some(charge) { about.add(", reverses {charge}") }
  if movement.owner is some(owner) {
    id = @books.orders[owner.order].id
    about.add(", for {id} {describe(owner.basis)}")
    if owner.basis is :reference and payment.wording_around(id) is some(wording) {
      about.add(" \"{wording}\"")
    }
  } else if payment.trimmed_reference() is some(id) {
    about.add(", with reference {id}")
  }

  @row("  {payment.kind.name}", payment.created_at, cents, about)
}

table describe(basis: Basis) -> Str {
  :decision        => "by decision"
  :reference       => "by reference"
  :its_charge      => "by its charge"
  :amount_and_time => "by amount and time"
}

// The services' own text comes last and is cleaned, so that it can't pass for a figure or a row.
fn Page.row(self, label: Str, at: Moment, cents: Int, about: Str) -> Text {
  when = @local.format("%F %H:%M", at)
  amount = @unit.format(cents).pad_start(amount_width)
  "    {label.pad_end(11)}  {when} {amount}  {printf.replace_control_chars(about)}\n"
}
