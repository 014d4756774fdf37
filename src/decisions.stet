// What a person has decided, as the rows of a CSV file that's kept for all months.
import csv
import time { YearMonth }
import ./money { Amount, Unit }

const header: List<Text> = ["month", "action", "order", "payment", "amount", "note"]

// An action that accepts something has an amount and a note. The others say whose a payment is.
pub table Action | word: Str        | has_order: Bool | has_payment: Bool | accepts: Bool {
  match_payment  | "match"          | true            | true              | false
  stray          | "stray"          | false           | true              | false
  accept_sale    | "accept-sale"    | true            | false             | true
  accept_refund  | "accept-refund"  | true            | false             | true
  accept_payment | "accept-payment" | false           | true              | true
}

// A column that the action doesn't fill is empty here too, or 0.
pub data Decision {
  line: Size,
  month: YearMonth,
  action: Action,
  order: Text = "",
  payment: Text = "",
  amount: Amount = Amount {},
  note: Text = "",
}

pub data Fault { line: Size, why: Text }
pub data BadFile { faults: List<Fault> }

// Whose a payment is, by a person's word. The order need not be listed.
pub type Ruling = given_to(order: Text) | stray

// What a row decides, which no other row may.
type Subject = owner_of(payment: Text) | leftover(YearMonth, Action, id: Text)

fn Decision.subject(self) -> Subject {
  if not @action.accepts { return :owner_of(@payment) }
  :leftover(@month, @action, if @action.has_order { @order } else { @payment })
}

// No two rows say whose the same payment is, or accept the same thing for one month.
pub spec fn are_distinct(rows: [Decision]) -> Bool { rows.all_distinct(row => row.subject()) }

pub fn Decision.ruling(self) -> Ruling {
  if @action is :stray { :stray } else { :given_to(@order) }
}

// Returns what the rows of every month say, by the payment's id.
pub fn rulings(rows: [Decision]) -> Map<Text, Ruling> {
  proved require are_distinct(rows)
  claim every row in rows {
    row.action.accepts or result.get(row.payment) == row.ruling()
  }

  claim every id, _ in result {
    any row in rows { not row.action.accepts and row.payment == id }
  }

  var found = Map<Text, Ruling>()
  for row in rows {
    if not row.action.accepts { found[row.payment] = row.ruling() }
  }

  found
}

// Returns the rows in the file's order, or fails with every line that's at fault. An amount may
// have two decimals, or as many as `unit` has.
pub fn parse(file: [u8], unit: Unit) -> List<Decision> {
  claim if succeeds { are_distinct(result) }

  text = file.utf8() else fail BadFile { faults: encoding_faults(file) }
  var reader = csv.reader(text, ',')
  var rows = List<Decision>(), faults = List<Fault>(), first_lines = Map<Subject, Size>()
  if not (next_row(edit reader, edit faults) and reader.row == header) {
    if faults.is_empty() {
      faults.push(Fault { line: reader.line, why: "the header has to be {header.join(",")}" })
    }

    fail BadFile { faults }
  }

  while next_row(edit reader, edit faults) {
    invariant are_distinct(rows) and every kept in rows { first_lines.has(kept.subject()) }

    row = parse_row(reader.line, reader.row, unit) catch fault {
      faults.push(fault)
      continue
    }

    if first_lines.get(row.subject()) is some(first) {
      done = if row.action.accepts {
        "accepts this for {row.month}"
      } else {
        "decides this payment"
      }

      faults.push(Fault { line: row.line, why: "line {first} already {done}" })
    } else {
      first_lines[row.subject()] = row.line
      rows.push(row)
    }
  }

  if not faults.is_empty() { fail BadFile { faults } }
  rows
}

fn encoding_faults(file: [u8]) -> List<Fault> {
  var faults = List<Fault>()
  for at, line in file.split('\n').list() {
    if line.utf8() is none {
      faults.push(Fault { line: at + 1, why: "it has to be saved as UTF-8" })
    }
  }

  faults
}

// Skips empty rows, which a spreadsheet saves with their commas. Stops at what isn't CSV, since it
// can't be told where the next row begins.
fn next_row(edit reader: csv.Reader, edit faults: List<Fault>) -> Bool {
  loop {
    has_row = reader.next() catch e {
      faults.push(Fault { line: e.line, why: "{e.kind.message()}" })
      return false
    }

    if not has_row or not reader.row.all(cell => cell.is_blank()) { return has_row }
  }
}

fn parse_row(line: Size, cells: [Text], unit: Unit) -> Decision {
  [month_cell, word, order, payment, amount, note] = cells
    else fail Fault { line, why: "a row needs {header.size} columns, and this has {cells.size}" }
  month = YearMonth.parse(month_cell)
    else fail Fault { line, why: "the month has to be written like 2026-11" }
  action = Action.all.first_where(known => known.word == word) else {
    words = Action.all.map(known => known.word).join(", ")
    fail Fault { line, why: "the action has to be one of {words}" }
  }

  for (column, is_filled, is_wanted) in [
    ("order", order != "", action.has_order),
    ("payment", payment != "", action.has_payment),
    ("amount", amount != "", action.accepts),
  ] {
    if is_filled == is_wanted { continue }
    fail Fault { line, why: "{word} {if is_wanted { "needs its" } else { "takes no" }} {column}" }
  }

  row = Decision { line, month, action, order, payment, note }
  if not action.accepts { return row }
  if note.is_blank() { fail Fault { line, why: "{word} needs a note" } }
  written = Amount.parse(amount) else Amount {}
  if written == Amount {} {
    fail Fault { line, why: "the amount has to be above 0, and written like 1200 or 12.50" }
  }

  if amount.cut('.').1 is some(decimals) and decimals.size > max(unit.places, 2) {
    fail Fault { line, why: "a third decimal needs a --currency that has three" }
  }

  Decision { ..row, amount: written }
}
