// What a month's records are matched with, and what's left for a person.
import server/scenarios { Peers, run_command }
import ../main { november, with_services }
import ../samples { charge, day, on, order, refund }
import ./fakes { Fakes, add_paid_january, paid_bridge }
import ./printed { bridge_of, section_of }

with scenarios
with Peers = Fakes()

test "fees and lag explain a month" {
  with_services(() => {
    add_paid_january()
    run = run_command("2027-01")
    expect run.exit_code == 0 and run.stderr == "" and bridge_of(run) == paid_bridge
    expect run.stdout.starts_with("""
      Orders against payments for 2027-01 (UTC), in USD
      Read with a margin of 7 days, allowing a lag of 3 days.

      MATCHED
      """)
  })
}

test "an unpaid order needs a person" {
  with_services(() => {
    add_paid_january()
    Peers.add(order("D", day(20), 900))
    run = run_command("2027-01")
    expect run.exit_code == 1 and bridge_of(run).has("Unpaid orders (1) -9.00")
  })
}

// ## The month and its margins

test "the time zone decides which month a record is in" {
  with_services(() => {
    add_paid_january()
    run = run_command("2027-01 --zone America/New_York")
    expect bridge_of(run).last() == "Processor's charges less refunds and fees 64.70"
    expect run.stdout.contains("2027-01-31 20:00           40.00  c, for C by reference")
  })
}

test "a wider margin explains a charge for an older order" {
  with_services(() => {
    add_paid_january()
    Peers.add(order("D", day(-10), 900))
    Peers.add_payment(charge("d", day(2), 900, "D"))
    expect run_command("2027-01 --margin 10").exit_code == 1
    expect run_command("2027-01 --margin 11").exit_code == 0
  })
}

test "last month's order, paid in parts and then charged again, is a mismatch" {
  with_services(() => {
    add_paid_january()
    Peers.add(order("D", day(-2), 900))
    Peers.add_payment(charge("d1", day(-2), 400, "D"))
    Peers.add_payment(charge("d2", day(-2), 500, "D"))
    Peers.add_payment(charge("again", day(each(1, 20)), 900, "D"))
    run = run_command("2027-01")
    expect run.exit_code == 1 and bridge_of(run).has("Charged more than the order (1) 9.00")
  })
}

// The default margin begins on day -6.
test "an order that was paid just before the margin, and then charged again, is a mismatch" {
  with_services(() => {
    add_paid_january()
    Peers.add(order("D", day(-6), 900))
    Peers.add_payment(charge("d", day(-7), 900, "D"))
    Peers.add_payment(charge("again", day(5), 900, "D"))
    run = run_command("2027-01")
    expect run.exit_code == 1 and bridge_of(run).has("Charged more than the order (1) 9.00")
  })
}

test "a refund that never went out isn't covered by one that was issued before the margin" {
  with_services(() => {
    add_paid_january()
    Peers.add(order("D", day(-20), 900, [(day(-7), 300), (day(20), 300)]))
    Peers.add_payment(refund("d", day(-6), 300, "D"))
    run = run_command("2027-01")
    expect run.exit_code == 1
      and bridge_of(run).has("Refunds that the processor didn't send (1) 3.00")
  })
}

fn add_late_charges(extra_delay: Duration) {
  Peers.add(order("A", on("11-01 12:00"), 1000))
  Peers.add_payment(charge("a", on("12-04 12:00"), 1000, "A"))
  Peers.add(order("B", on("11-30 12:00"), 8000))
  Peers.add_payment(charge("b", on("12-03 12:00") + extra_delay, 8000, "B"))
}

test "a match that's beyond the lag has its own heading, and needs no person" {
  with_services(() => {
    add_late_charges(0s)
    run = november()
    expect run.exit_code == 0
      and bridge_of(run) == [
        "Shop's sales less refunds 90.00",
        "Ordinary lag",
        "Sold this month, paid after it (1) -80.00",
        "Matched, but beyond the lag",
        "Sold this month, paid after it (1) -10.00",
        "Processor's charges less refunds and fees 0.00",
      ]
    expect section_of(run, "ACROSS THE MONTH'S EDGES") == [
      "Ordinary lag: Sold this month, paid after it",
      "shop sale 2026-11-30 12:00 80.00 order B",
      "charge 2026-12-03 12:00 80.00 b, for B by reference",
      "Matched, but beyond the lag: Sold this month, paid after it",
      "shop sale 2026-11-01 12:00 10.00 order A",
      "charge 2026-12-04 12:00 10.00 a, for A by reference",
    ]
  })
}

test "one second more than the lag is beyond it" {
  with_services(() => {
    add_late_charges(1s)
    run = november()
    expect run.exit_code == 0
      and bridge_of(run) == [
        "Shop's sales less refunds 90.00",
        "Matched, but beyond the lag",
        "Sold this month, paid after it (2) -90.00",
        "Processor's charges less refunds and fees 0.00",
      ]
  })
}

test "a refund that's sent early is set against its order's only refund" {
  with_services(() => {
    Peers.add(order("A", on("11-01 12:00"), 1000, [(on("11-20 12:00"), 1000)]))
    Peers.add_payment(charge("a", on("11-01 12:00"), 1000, "A"))
    Peers.add_payment(refund("r", on("11-05 12:00"), 1000, "A"))
    run = november()
    expect section_of(run, "MATCHED") == [
      "shop sale 2026-11-01 12:00 10.00 order A",
      "shop refund 2026-11-20 12:00 10.00 order A",
      "charge 2026-11-01 12:00 10.00 a, for A by reference",
      "refund 2026-11-05 12:00 10.00 r, for A by reference",
    ]
    expect run.exit_code == 0
      and bridge_of(run)
        == ["Shop's sales less refunds 0.00", "Processor's charges less refunds and fees 0.00"]
  })
}

// ## Amount and time

test "a tie needs a person, even if it's the only trouble and its lines cancel out" {
  with_services(() => {
    add_paid_january()
    for id in ["D", "E"] {
      Peers.add(order(id, day(20), 900))
      Peers.add_payment(charge("for {id}", day(20), 900))
    }

    run = run_command("2027-01")
    expect run.exit_code == 1 and not run.stdout.contains("Mismatches")
    expect bridge_of(run).has("Payments with an undecided match (2) 18.00")
  })
}

// Either d1 and d2 paid D, or d2 and e paid E. Each step is just the lag.
test "a tie between parts is seen, however far into the margin it reaches" {
  with_services(() => {
    add_paid_january()
    (first, step) = each((day(1), -72h), (day(31), 72h))
    Peers.add_payment(charge("d1", first, 610))
    Peers.add(order("D", first + step, 910))
    Peers.add_payment(charge("d2", first + step * 2, 300))
    Peers.add(order("E", first + step * 3, 750))
    Peers.add_payment(charge("e", first + step * 4, 450))
    run = run_command("2027-01")
    expect run.exit_code == 1 and bridge_of(run).has("Payments with an undecided match (1) 6.10")
  })
}

test "with no lag, only a payment at the very time of an order is matched by amount" {
  with_services(() => {
    add_paid_january()
    delay = each(0ms, 1ms, 10m, 1h, 24h)
    Peers.add(order("D", day(20), 900))
    Peers.add_payment(charge("d", day(20) + delay, 900))
    run = run_command("2027-01 --lag 0")
    expect run.stdout.contains("d, for D by amount and time") == (delay == 0ms)
    expect bridge_of(run).has("Unpaid orders (1) -9.00") == (delay != 0ms)
  })
}

fn add_split_order() {
  Peers.add(order("C", on("11-10 12:30"), 3000))
  Peers.add_payment(charge("p", on("11-10 12:30"), 1000))
  Peers.add_payment(charge("q", on("11-10 12:31"), 2000))
}

test "an order doesn't take two other orders' charges as its parts" {
  with_services(() => {
    add_split_order()
    Peers.add(order("A", on("11-10 12:00"), 1000))
    Peers.add(order("B", on("11-10 12:01"), 2000))
    Peers.add_payment(charge("r", on("11-10 13:00"), 3000))
    run = november()
    expect run.exit_code == 1 and section_of(run, "MATCHED") == ["none"]
    expect section_of(run, "FOR A PERSON TO SETTLE") == [
      "Which of these belong together, if any?",
      "shop sale 2026-11-10 12:00 10.00 order A",
      "shop sale 2026-11-10 12:01 20.00 order B",
      "shop sale 2026-11-10 12:30 30.00 order C",
      "charge 2026-11-10 12:30 10.00 p",
      "charge 2026-11-10 12:31 20.00 q",
      "charge 2026-11-10 13:00 30.00 r",
    ]
    expect bridge_of(run) == [
      "Shop's sales less refunds 60.00",
      "For a person to settle",
      "Sales and refunds with an undecided match (3) -60.00",
      "Payments with an undecided match (3) 60.00",
      "Processor's charges less refunds and fees 60.00",
    ]
  })
}

const split_rows: List<Text> = [
  "shop sale 2026-11-10 12:30 30.00 order C",
  "charge 2026-11-10 12:30 10.00 p, for C by amount and time",
  "charge 2026-11-10 12:31 20.00 q, for C by amount and time",
]

test "a split stands if the sale that wants a part of it gets a better match" {
  with_services(() => {
    add_split_order()
    Peers.add(order("A", on("11-08 12:00"), 1000))
    Peers.add_payment(charge("a", on("11-08 12:30"), 1000))
    run = november()
    matched = section_of(run, "MATCHED")
    expect run.exit_code == 0 and matched[2..] == split_rows
    expect matched[1] == "charge 2026-11-08 12:30 10.00 a, for A by amount and time"
  })
}

test "a split is a question if a sale with no other match wants a part of it" {
  with_services(() => {
    add_split_order()
    Peers.add(order("A", on("11-08 12:00"), 1000))
    run = november()
    expect run.exit_code == 1
      and section_of(run, "FOR A PERSON TO SETTLE") == [
        "Which of these belong together, if any?",
        "shop sale 2026-11-08 12:00 10.00 order A",
        "shop sale 2026-11-10 12:30 30.00 order C",
        "charge 2026-11-10 12:30 10.00 p",
        "charge 2026-11-10 12:31 20.00 q",
      ]
  })
}

test "a split stands if the sale that has a part's amount is beyond the lag" {
  with_services(() => {
    add_split_order()
    Peers.add(order("A", on("11-06 12:00"), 1000))
    run = november()
    expect run.exit_code == 1 and section_of(run, "MATCHED") == split_rows
    expect bridge_of(run).has("Unpaid orders (1) -10.00")
  })
}
