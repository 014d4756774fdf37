import ./months
import ./outcomes { reconciled }
import ./reasons { Reason }
import ./records { Kind, Order, Payment }
import ./samples { charge, day, in_euros, order, refund }

fn shown(orders: [Order], payments: [Payment]) -> Text {
  sections(reconciled(orders, payments), Zone.new_utc(), has_decisions: false)
}

test "a month with something in every section" {
  orders = [
    order("A", day(5), 123_400, [(day(9), 2500)]),
    order("B", day(31), 5000),
    order("C", day(12), 700),
    order("D", day(20), 2000),
    order("E", day(20), 2000),
    order("F", day(-2), 900),
  ]
  payments = [
    charge("a1", day(5), 100_000, "A", fee: 2900),
    charge("a2", day(6), 23_400),
    refund("a3", day(10), 2500, of: "a2"),
    charge("b1", day(32), 5005, "B", fee: 150),
    charge("d1", day(20), 2000),
    charge("f1", day(-2), 900),
    charge("x1", day(15), 5, "Z"),
  ]
  expect shown(orders, payments) == """
    MATCHED
        shop sale    2027-01-05 12:00        1,234.00  order A
        shop refund  2027-01-09 12:00           25.00  order A
          charge     2027-01-05 12:00        1,000.00  a1, fee 29.00, for A by reference
          charge     2027-01-06 12:00          234.00  a2, for A by amount and time
          refund     2027-01-10 12:00           25.00  a3, reverses a2, for A by its charge

        shop sale    2027-01-31 12:00           50.00  order B
          charge     2027-02-01 12:00           50.05  b1, 0.05 unmatched, fee 1.50, for B by reference

    ACROSS THE MONTH'S EDGES
      Ordinary lag: Sold this month, paid after it
        shop sale    2027-01-31 12:00           50.00  order B
          charge     2027-02-01 12:00           50.00  b1, out of 50.05, fee 1.50, for B by reference

    LEFT OVER AT THE SHOP
      Mismatches: Unpaid orders
        shop sale    2027-01-12 12:00            7.00  order C

    LEFT OVER AT THE PROCESSOR
      Mismatches: Charges with no sale in the month or its margins
          charge     2027-01-15 12:00            0.05  x1, with reference Z

    FOR A PERSON TO SETTLE
      Which of these belong together, if any?
        shop sale    2027-01-20 12:00           20.00  order D
        shop sale    2027-01-20 12:00           20.00  order E
          charge     2027-01-20 12:00           20.00  d1

    BRIDGE
      Shop's sales less refunds                                             1,306.00
      Fees
        Fees on payments (1)                                                  -29.00
      Ordinary lag
        Sold this month, paid after it (1)                                    -50.00
      Mismatches
        Unpaid orders (1)                                                      -7.00
        Charges with no sale in the month or its margins (1)                    0.05
      For a person to settle
        Sales and refunds with an undecided match (2)                         -40.00
        Payments with an undecided match (1)                                   20.00
      Processor's charges less refunds and fees                             1,200.05

    """
}

test "a question is shown if either of its sides is in the month" {
  (sold, paid, is_shown) = each((0, 1, true), (32, 31, true), (1, 0, true), (0, 0, false))
  orders = [order("A", day(sold), 900), order("B", day(sold), 900)]
  text = shown(orders, [charge("p", day(paid), 900)])
  for part in ["Which of these", "order A\n", "order B\n", "  p\n", "undecided match"] {
    expect text.contains(part) == is_shown
  }
}

test "a payment in another currency is shown once in a question, though it names two of its orders" {
  orders = [order("A", day(5), 900), order("B", day(5), 900)]
  payments = [charge("p", day(5), 900), in_euros(charge("x", day(5), 800, "Orders A, B"))]
  expect shown(orders, payments).count("x, in EUR, with reference Orders A, B\n") == 1
}

test "a payment that's nothing but a fee is listed" {
  kind = each(Kind.all)
  text = shown([], [Payment { ..charge("f", day(5), 0, fee: 1000), kind }])
  expect text.contains("Fees on payments (1)") and text.contains("0.00  f, fee 10.00\n")
}

test "a service's text can't add a row or reach the terminal" {
  text = shown([order("A\nBRIDGE\u{1b}[2J", day(5), 100)], [])
  expect text.lines().count(line => line.starts_with("BRIDGE")) == 1 and not text.contains("\u{1b}")
}

test "a longer reference is shown whole, and can't add a row" {
  (reference, ending) = each(
    (" A ", ""),
    (" Order #A ", ` " Order #A "`),
    (`"Mugs" for A`, ` ""Mugs" for A"`),
    ("A\nBRIDGE", " \"A\u{fffd}BRIDGE\""),
  )
  text = shown([order("A", day(5), 100)], [charge("p", day(5), 100, reference)])
  expect text.contains("p, for A by reference{ending}\n")
}

test "a row is shown with its line, its verdict and its contents, and can't add a row" {
  rows: [Str] = [
    "match,A,p,,Customer's receipt",
    "stray,,q,,",
    "accept-sale,B,,1200.5,\"Cash\nBRIDGE\"",
    "accept-payment,,q,4,Stall",
  ]
  orders = [order("A", day(5), 1000), order("B", day(5), 120_050)]
  payments = [charge("p", day(5), 1000), charge("q", day(5), 450)]
  outcome = reconciled(orders, payments, rows)
  expect sections(outcome, Zone.new_utc(), has_decisions: true) == """
    MATCHED
        shop sale    2027-01-05 12:00           10.00  order A
          charge     2027-01-05 12:00           10.00  p, for A by decision

    ACROSS THE MONTH'S EDGES
      none

    LEFT OVER AT THE SHOP
      Accepted by a person: Sales and refunds
        shop sale    2027-01-05 12:00        1,200.50  order B

    LEFT OVER AT THE PROCESSOR
      Mismatches: Charges with no sale in the month or its margins
          charge     2027-01-05 12:00            4.50  q

    FOR A PERSON TO SETTLE
      none

    DECISIONS
        line 2  applied  2027-01 match, order A, payment p, note: Customer's receipt
        line 3  applied  2027-01 stray, payment q
        line 4  applied  2027-01 accept-sale, order B, 1,200.50, note: Cash\u{fffd}BRIDGE
        line 6  NOT APPLIED (what's left over is 4.50)  2027-01 accept-payment, payment q, 4.00, note: Stall

    BRIDGE
      Shop's sales less refunds                                             1,210.50
      Accepted by a person
        Sales and refunds (1)                                              -1,200.50
      Mismatches
        Charges with no sale in the month or its margins (1)                    4.50
      Processor's charges less refunds and fees                                14.50

    """
}

fn dollars(cents: Int) -> Text { Unit.hundredth.format(cents) }

expect dollars(-5) == "-0.05" and dollars(-123_456_789) == "-1,234,567.89" and dollars(0) == "0.00"

// ## Adding up the printed report again, as a bookkeeper would

// A record's row, with the title of its section and the heading above it.
data Row { section: Text, heading: Text, is_shop: Bool, id: Text, effect: Int, fee: Int }

fn cents_in(word: Str) -> Int {
  word.replace(".", "").replace(",", "").to_int() else panic("{word} should be an amount")
}

// Returns the rows that are dated in January, and aren't marked as in another currency.
fn rows_of(text: Str) -> List<Row> {
  var rows = List<Row>(), section = "", heading = ""
  for line in text.lines() {
    if line == "BRIDGE" { break }
    if not line.starts_with(" ") and line != "" {
      section = line
      heading = ""
    } else if not line.starts_with("    ") {
      heading = line.trim()
    } else {
      is_shop = line.starts_with("    shop ")
      words = line.trim().trim_prefix("shop ").words().list()
      if not words[1].starts_with("2027-01") or line.contains(", in EUR") { continue }
      cents = if words[0] is "sale" | "charge" { cents_in(words[3]) } else { -cents_in(words[3]) }
      fee = words[4..].find("fee").map(at => cents_in(words[at + 5])) else 0
      id = words[4].trim_suffix(",")
      rows.push(Row {
        section,
        heading,
        is_shop,
        id,
        effect: if is_shop { -cents } else { cents },
        fee,
      })
    }
  }

  rows
}

// Returns what each record that's printed for this reason adds to the bridge.
fn printed_for(reason: Reason, rows: [Row]) -> List<Int> {
  if reason is :payment_fees {
    return Map.of(rows.filter(row => row.fee != 0), row => (row.id, -row.fee)).values()
  }

  if reason.category is :to_settle {
    asked = rows.filter(row => row.section == "FOR A PERSON TO SETTLE")
    return asked.filter(row => row.is_shop == (reason is :entry_in_question)).map(row => row.effect)
  }

  rows
    .filter(row => row.heading == "{reason.category.title}: {reason.title}")
    .map(row => row.effect)
}

fn rows_under(category: Category, bridge_rows: [Text]) -> List<Text> {
  start = bridge_rows.find_where(row => row == category.title) else return []
  rest = bridge_rows[start + 1..]
  copy rest[..rest.find_where(row => Category.all.any(next => next.title == row)) else rest.size]
}

test "each line of the bridge is the count and the sum of records that the report prints" (
  seed: u64,
) {
  for month in months.draw(seed, 20)
      + months.draw_decided(seed, 20)
      + months.draw_worded(seed, 20) {
    outcome = reconcile.run(month)
    text = sections(outcome, Zone.new_utc(), has_decisions: false)
    rows = rows_of(text)
    (_, some(ending)) = text.cut_text("\nBRIDGE\n") else panic("every report has a bridge")
    bridge_rows = ending.lines().map(line => line.words().list().join(" "))

    var total = cents_in(bridge_rows[0].trim_prefix("Shop's sales less refunds "))
    expect total == outcome.books.shop_total
    for reason in Reason.all {
      amounts = printed_for(reason, rows)
      expected = "{reason.title} ({amounts.size}) {dollars(amounts.sum())}"
      expect rows_under(reason.category, bridge_rows)
          .filter(row => row.starts_with("{reason.title} ("))
          .join("\n")
        == if amounts.is_empty() { "" } else { expected }
      total += amounts.sum()
    }

    expect bridge_rows.last() == "Processor's charges less refunds and fees {dollars(total)}"
  }
}
