// Reads a printed report back.
import server/scenarios { CommandResult }

// Returns the rows of one section, without their padding.
pub fn section_of(run: CommandResult, title: Str) -> List<Text> {
  (_, some(rest)) = run.stdout.cut_text("\n{title}\n") else return []
  rows = rest.lines().filter(row => row != "")
  end = rows.find_where(row => not row.starts_with(" ")) else rows.size
  rows[..end].map(row => row.words().list().join(" "))
}

pub fn bridge_of(run: CommandResult) -> List<Text> { section_of(run, "BRIDGE") }
pub fn questions_of(run: CommandResult) -> List<Text> { section_of(run, "FOR A PERSON TO SETTLE") }
pub fn verdicts_of(run: CommandResult) -> List<Text> { section_of(run, "DECISIONS") }

pub fn bridge(shop: Str, lines: List<Text>, processor: Str) -> List<Text> {
  ["Shop's sales less refunds {shop}"]
    + lines
    + ["Processor's charges less refunds and fees {processor}"]
}

pub const unpaid_and_stray: List<Text> = [
  "Mismatches",
  "Unpaid orders (1) -10.00",
  "Charges with no sale in the month or its margins (1) 10.00",
]

pub const run_again = "\nNOT FINAL: run this month again after 2026-12-04 00:00.\n"
