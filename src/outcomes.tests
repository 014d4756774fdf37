// The whole reconciliation of January, from a few records, for the tests of every module.
import ./reasons { Evidence }
import ./reconcile { Input, Reconciliation }
import ./records { Order, Payment }
import ./samples { day, decided, dollar_input, january }

pub fn read_at(moment: Moment) -> Evidence { Evidence { is_complete: true, read_at: moment } }
pub fn long_after() -> Evidence { read_at(day(60)) }
pub fn cut_short() -> Evidence { Evidence { ..long_after(), is_complete: false } }

// The report is in dollars, so payments in any other currency are left out.
pub fn reconciled(
  orders: [Order],
  payments: [Payment],
  rows: [Str] = [],
  evidence: Evidence = long_after(),
) -> Reconciliation {
  reconcile.run(Input {
    ..dollar_input(january(), orders, payments, evidence),
    decided: decided(rows),
  })
}

// Returns the bridge's lines, as in "unpaid -1000, overcharged 1".
pub fn summary(outcome: Reconciliation) -> Text {
  outcome.lines.map(line => "{line.reason.name} {line.cents}").join(", ")
}
