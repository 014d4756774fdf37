// Choosing the report's currency, and what becomes of records in the others.
import json
import random
import server/scenarios { CommandResult, Peers, run_command }
import ../main { november, with_services }
import ../months
import ../records { Kind, Order, Payment }
import ../samples { charge, day, in_currency, on, order, refund }
import ./fakes {
  Fakes, add_order_refunded_in_euros, add_paid_january, add_paid_order, fail_after, paid_bridge,
}
import ./printed { bridge, bridge_of, section_of }

with scenarios
with Peers = Fakes()

// ## Choosing

test "two currencies are never added up" {
  with_services(() => {
    add_paid_january()
    Peers.add(Order { ..order("D", day(20), 900), currency: "eur" })
    refused = run_command(each("2027-01", "2027-01 --currency USE"))
    expect refused.exit_code == 2 and refused.stderr.contains("--currency: EUR, USD")
    expect bridge_of(run_command("2027-01 --currency usd")) == paid_bridge
  })
}

test "a currency in small letters is the same currency" {
  with_services(() => {
    add_paid_january()
    Peers.add(Order { ..order("D", day(20), 900), currency: "usd" })
    Peers.add_payment(Payment { ..charge("d", day(20), 900), currency: "Usd" })
    run = run_command("2027-01")
    expect run.exit_code == 0 and run.stdout.contains("d, for D by amount and time")
  })
}

test "a currency that's only on a page that wasn't read isn't called a wrong option" {
  with_services(() => {
    add_paid_january()
    Peers.add(Order { ..order("D", day(20), 900), currency: "EUR" })
    Peers.break_from("shop", 2)
    run = run_command("2027-01 --currency EUR")
    expect run.exit_code == 3 and run.stdout.contains("WARNING: the order listing was cut short")
    expect run.stdout.contains(", in EUR\n") and not run.stdout.contains("order A")
  })
}

test "a partial report is in the chosen currency, though nothing that was read is" {
  with_services(() => {
    fail_after("shop", json.encode(order("1002", on("11-10 12:00"), 1000)))
    run = november("--currency kwd")
    expect run.stdout.starts_with("Orders against payments for 2026-11 (UTC), in KWD\n")
    expect run.stdout.contains("\nLeft out: 1 order and 0 payments in USD.\n")
    expect run.exit_code == 3 and bridge_of(run) == bridge("0.000", [], "0.000")
  })
}

test "a month with no records names no currency, even with --currency" {
  with_services(() => {
    run = november("--currency jpy")
    expect run.stdout.starts_with("Orders against payments for 2026-11 (UTC)\n")
    expect run.exit_code == 0 and bridge_of(run) == bridge("0", [], "0")
  })
}

// ## What is left out

test "the heading counts what each other currency has in the month, in alphabetical order" {
  with_services(() => {
    add_paid_order()
    for (id, code, at) in [
      ("G", "GBP", "11-01 00:00"),
      ("E", "eur", "11-05 12:00"),
      ("F", "EUR", "11-30 23:59"),
    ] {
      Peers.add(Order { ..order(id, on(at), 500), currency: code })
    }

    Peers.add(Order {
      ..order("J", on("10-31 23:59"), 500, [(on("11-02 12:00"), 500)]),
      currency: "JPY",
    })

    Peers.add_payment(in_currency("JPY", charge("j", on("12-01 00:00"), 500)))
    Peers.add_payment(in_currency("Eur", charge("e", on("11-05 12:00"), 500, "E")))
    Peers.add_payment(in_currency("EUR", refund("f", on("11-06 12:00"), 500, "E")))
    Peers.add_payment(in_currency("CHF\nWARNING", Payment {
      ..charge("c", on("11-07 12:00"), 5),
      kind: :fee,
    }))

    run = november("--currency USD")
    counted = run.stdout.lines().filter(line => line.starts_with("Left out"))
    expect run.exit_code == 0 and counted.size == 3 and not run.stdout.contains("\nWARNING")
    expect counted[0].starts_with("Left out: 0 orders and 1 payment in CHF")
    expect counted[1] == "Left out: 2 orders and 2 payments in EUR."
    expect counted[2] == "Left out: 1 order and 0 payments in GBP."
  })
}

test "a payment in another currency pays for nothing, even if it names an order" {
  with_services(() => {
    add_paid_january()
    Peers.add(order("D", day(20), 900))
    (reference, line) =
      each(("D", "Sales and refunds with an undecided match"), ("", "Unpaid orders"))
    Peers.add_payment(Payment { ..charge("d", day(20), 900, reference), currency: "EUR" })
    expect run_command("2027-01").exit_code == 2
    expect bridge_of(run_command("2027-01 --currency USD")).has("{line} (1) -9.00")
  })
}

fn add_order_paid_in_euros() {
  Peers.add(order("A", on("11-10 12:00"), 1000))
  Peers.add_payment(charge("a", on("11-10 12:00"), 1000, "A"))
  Peers.add(order("B", on("11-11 12:00"), 2000))
  Peers.add_payment(in_currency("EUR", charge("b", on("11-11 12:00"), 1850, "B")))
}

test "an order that a charge in another currency names goes to a person" {
  with_services(() => {
    add_order_paid_in_euros()
    run = november("--currency USD")
    expect run.stdout.contains("\nLeft out: 0 orders and 1 payment in EUR.\n")
    expect run.exit_code == 1
      and bridge_of(run) == [
        "Shop's sales less refunds 30.00",
        "For a person to settle",
        "Sales and refunds with an undecided match (1) -20.00",
        "Processor's charges less refunds and fees 10.00",
      ]
    expect section_of(run, "FOR A PERSON TO SETTLE") == [
      "Which of these belong together, if any?",
      "shop sale 2026-11-11 12:00 20.00 order B",
      "charge 2026-11-11 12:00 18.50 b, in EUR, with reference B",
    ]
  })
}

test "a refund in another currency is shown with the refund of its charge's order" {
  with_services(() => {
    add_order_refunded_in_euros()
    run = november("--currency USD")
    expect run.exit_code == 1 and not run.stdout.contains("Mismatches")
    expect section_of(run, "FOR A PERSON TO SETTLE") == [
      "Which of these belong together, if any?",
      "shop sale 2026-11-11 12:00 20.00 order B",
      "charge 2026-11-11 12:00 18.50 b, in EUR, with reference B",
      "Which of these belong together, if any?",
      "shop refund 2026-11-12 12:00 20.00 order B",
      "refund 2026-11-12 12:00 18.50 r, in EUR, reverses b",
    ]
  })
}

test "such an order is unconfirmed if a listing is cut short" {
  with_services(() => {
    add_order_paid_in_euros()
    Peers.add_payment(charge("unread", on("11-12 12:00"), 500))
    Peers.break_from("processor", 2)
    run = november("--currency USD")
    expect run.exit_code == 3 and section_of(run, "FOR A PERSON TO SETTLE") == ["none"]
    expect bridge_of(run).has("Sales and refunds with no match so far (1) -20.00")
  })
}

fn is_owed_on(row: Str, payment: Payment) -> Bool {
  label = match payment.kind {
    :charge => "shop sale "
    :refund => "shop refund "
    :fee => return false
  }

  id = payment.trimmed_reference() else return false
  row.starts_with(label) and row.contains("order {id}")
}

fn shop_rows(run: CommandResult, title: Str) -> List<Text> {
  section_of(run, title).filter(row => row.starts_with("shop ") and row.contains(" 2027-01-"))
}

test "another currency only moves what its payments name from a mismatch to a question" (
  seed: u64,
) {
  with_services(() => {
    add_paid_january()
    month = months.draw(seed, 1)[0]
    for sale in month.orders { Peers.add(sale) }
    for payment in month.payments { Peers.add_payment(payment) }
    before = run_command("2027-01 --currency USD")

    var rng = random.new(seed)
    left_out = List.filled_by(6, number => {
      reference = ["o0", "o1", " o2 ", "o3", ""][rng.below(5)]
      drawn = charge("x{number}", day(rng.below(45) - 6), rng.below(6), reference, fee: 1)
      Payment { ..drawn, kind: Kind.all[rng.below(3)], currency: "eur" }
    })

    for payment in left_out { Peers.add_payment(payment) }
    after = run_command("2027-01 --currency USD")
    expect after.exit_code == before.exit_code
    expect bridge_of(after).first() == bridge_of(before).first()
    expect bridge_of(after).last() == bridge_of(before).last()
    for title in ["MATCHED", "ACROSS THE MONTH'S EDGES", "LEFT OVER AT THE PROCESSOR"] {
      expect section_of(after, title) == section_of(before, title)
    }

    (left, asked) = ("LEFT OVER AT THE SHOP", "FOR A PERSON TO SETTLE")
    named = shop_rows(before, left).filter(row => left_out.any(payment => is_owed_on(row, payment)))
    expect shop_rows(after, left) == shop_rows(before, left).filter(row => not named.has(row))
    expect shop_rows(after, asked).sorted() == (shop_rows(before, asked) + named).sorted()

    // Each question shows just the payments that name something in it, once.
    for question in section_of(after, asked).split_where(row => row.starts_with("Which")) {
      for payment in left_out {
        is_named = question.any(row => is_owed_on(row, payment))
        expect question.count(row => row.contains("{payment.id}, in EUR"))
          == if is_named { 1 } else { 0 }
      }
    }
  })
}
