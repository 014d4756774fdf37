// README.md's rules in "Between two months".
import json
import server/scenarios { Peers }
import ../main { both_months, deciding, november, with_services }
import ../records { Order, Payment }
import ../samples { charge, in_currency, on, order, refund }
import ./fakes { Fakes, add_charge_of_ten, add_sale_of_ten, fail_after }
import ./printed { bridge, bridge_of, questions_of, section_of, verdicts_of }

with scenarios
with Peers = Fakes()

fn exit_codes(rows: [Text] = []) -> List<Int> {
  (first, next) = both_months(rows)
  [first.exit_code, next.exit_code]
}

// ## Very late payments

const charged_twice: List<Text> = ["Mismatches", "Charged more than the order (1) 10.00"]

test "a charge at checkout with no reference, and another with one weeks later, are a mismatch" {
  with_services(() => {
    add_sale_of_ten(at: "11-28 12:00")
    Peers.add_payment(charge("a", on("11-28 12:01"), 1000))
    add_charge_of_ten("b", "12-20 12:00", "Order #1002")
    (first, next) = both_months()
    expect first.exit_code == 0 and next.exit_code == 1
    expect bridge_of(next) == bridge("0.00", charged_twice, "10.00")
    expect section_of(next, "MATCHED") == [
      "shop sale 2026-11-28 12:00 10.00 order 1002",
      "charge 2026-11-28 12:01 10.00 a, for 1002 by amount and time",
      `charge 2026-12-20 12:00 10.00 b, 10.00 unmatched, for 1002 by reference "Order #1002"`,
    ]
    expect both_months(options: "--margin 31").0.exit_code == 1

    decision = "2026-11,match,1002,a,,"
    expect bridge_of(both_months([decision]).1) == bridge("0.00", charged_twice, "10.00")
    expect exit_codes([decision, "2026-12,accept-payment,,b,10.00,Sent back by hand"]) == [0, 0]
  })
}

test "a late charge that's the only one is matched in both months" {
  with_services(() => {
    add_sale_of_ten(at: "11-28 12:00")
    add_charge_of_ten("b", "12-06 12:00", "Order #1002")
    (first, next) = both_months()
    for run in [first, next] {
      expect run.exit_code == 0 and bridge_of(run).has("Matched, but beyond the lag")
      expect run.stdout.contains("b, for 1002 by reference")
    }
  })
}

// ## Early payments

fn add_refunds_of_five(sent: [(Str, Str)]) {
  issued = [(on("11-13 12:00"), 500), (on("11-27 12:00"), 500)]
  Peers.add(order("1002", on("11-03 12:00"), 5000, issued))
  Peers.add_payment(charge("a", on("11-03 12:00"), 5000, "1002"))
  for (id, at) in sent { Peers.add_payment(refund(id, on("{at} 12:00"), 500, "1002")) }
}

test "a refund that's two weeks early for one at the month's end is left for a person" {
  with_services(() => {
    add_refunds_of_five([("r1", "11-13"), ("r2", "11-13"), ("r3", "12-18")])
    (first, next) = both_months()
    expect first.exit_code == 1
      and questions_of(first) == [
        "Which of these belong together, if any?",
        "shop refund 2026-11-27 12:00 5.00 order 1002",
        "refund 2026-11-13 12:00 5.00 r2, for 1002 by reference",
      ]
    expect bridge_of(first) == bridge(
      "40.00",
      [
        "For a person to settle",
        "Sales and refunds with an undecided match (1) 5.00",
        "Payments with an undecided match (1) -5.00",
      ],
      "40.00",
    )
    expect bridge_of(next) == bridge(
      "0.00",
      ["Matched, but beyond the lag", "Refund sent this month, issued before it (1) -5.00"],
      "-5.00",
    )

    expect exit_codes(["2026-11,match,1002,r2,,"]) == [0, 0]
    expect exit_codes([
      "2026-11,stray,,r2,,",
      "2026-11,accept-payment,,r2,5,Sent twice",
      "2026-11,accept-refund,1002,,5,Sent on 18 December",
    ]) == [0, 0]
  })
}

test "a refund that's only late needs no person" {
  with_services(() => {
    add_refunds_of_five([("r1", "11-13"), ("r3", "12-05")])
    expect exit_codes() == [0, 0]
  })
}

// December's report reads back to 18 November.
test "an early charge is left for a person, and a second is a mismatch if its month reads both" {
  with_services(() => {
    (at, december_code) = each(("11-15 12:00", 0), ("11-20 12:00", 1))
    add_sale_of_ten(at: "11-28 12:00")
    add_charge_of_ten("a", at, "1002")
    add_charge_of_ten("b", "12-20 12:00", "1002")
    expect exit_codes() == [1, december_code]
    expect exit_codes(["2026-11,match,1002,a,,"]) == [0, december_code]
  })
}

fn early_charge() -> Payment { charge("a", on("11-15 12:00"), 1000, "1002") }

fn add_early_charge(sold: Str = "11-28 12:00") {
  add_sale_of_ten(at: sold)
  Peers.add_payment(early_charge())
}

const early_question: List<Text> = [
  "Which of these belong together, if any?",
  "shop sale 2026-11-28 12:00 10.00 order 1002",
  "charge 2026-11-15 12:00 10.00 a, for 1002 by reference",
]

test "neither an early charge nor its sale is accepted while they're in a question" {
  with_services(() => {
    add_early_charge()
    run = deciding(["accept-sale,1002,,10.00,Cash", "accept-payment,,a,10.00,Stall"])
    refused = "NOT APPLIED (it's in a question that match or stray has to settle first)"
    expect verdicts_of(run) == [
      "line 2 {refused} 2026-11 accept-sale, order 1002, 10.00, note: Cash",
      "line 3 {refused} 2026-11 accept-payment, payment a, 10.00, note: Stall",
    ]
    expect run.exit_code == 1 and questions_of(run) == early_question
  })
}

test "a charge in another currency joins the question about an early one" {
  with_services(() => {
    add_early_charge()
    Peers.add_payment(in_currency("JPY", charge("e", on("11-28 12:00"), 1500, "1002")))
    run = november("--currency USD")
    expect run.exit_code == 1
      and run.stdout.contains("\nLeft out: 0 orders and 1 payment in JPY.\n")
    expect questions_of(run)
      == early_question + ["charge 2026-11-28 12:00 1,500 e, in JPY, with reference 1002"]
  })
}

test "an early charge stays matched if a listing is cut short" {
  with_services(() => {
    add_sale_of_ten(at: "11-28 12:00")
    fail_after("processor", json.encode(early_charge()))
    run = november()
    expect run.exit_code == 3 and questions_of(run) == ["none"]
    expect section_of(run, "MATCHED") == [
      "shop sale 2026-11-28 12:00 10.00 order 1002",
      "charge 2026-11-15 12:00 10.00 a, for 1002 by reference",
    ]
    expect bridge_of(run) == bridge("10.00", [], "10.00")
  })
}

test "the time zone decides whether an early charge's sale is in the month's last days" {
  with_services(() => {
    add_early_charge(sold: "11-24 03:00")
    (in_utc, in_new_york) = (november(), november("--zone America/New_York"))
    expect in_utc.exit_code == 1
      and questions_of(in_utc) == early_question.map(row => row.replace("28 12:00", "24 03:00"))
    expect in_new_york.exit_code == 0 and questions_of(in_new_york) == ["none"]
  })
}

// ## Longer references

test "a charge that names two orders, of which each month lists one, is left for a person" {
  with_services(() => {
    add_sale_of_ten()
    add_sale_of_ten("1003", "12-15 12:00")
    add_charge_of_ten("a", "12-13 12:00", "Orders 1002, 1003")
    (first, next) = both_months()
    expect first.exit_code == 1 and next.exit_code == 0
    expect questions_of(first) == [
      "Which of these belong together, if any?",
      "shop sale 2026-11-10 12:00 10.00 order 1002",
      `charge 2026-12-13 12:00 10.00 a, for 1002 by reference "Orders 1002, 1003"`,
    ]

    (unpaid, paid) = both_months(["2026-12,match,1003,a,,"])
    expect unpaid.exit_code == 1 and paid.exit_code == 0
    expect bridge_of(unpaid) == bridge("10.00", ["Mismatches", "Unpaid orders (1) -10.00"], "0.00")

    (settled, without) = both_months(["2026-11,match,1002,a,,"])
    expect settled.exit_code == 0 and bridge_of(without).has("Unpaid orders (1) -10.00")
  })
}

// ## Old charges

fn add_old_refund(sold: Str, charged: Str) {
  Peers.add(order("A", on(sold), 1000, [(on("11-10 12:00"), 1000)]))
  Peers.add_payment(charge("a", on(charged), 1000))
  Peers.add_payment(refund("r", on("11-10 12:01"), 1000, of: "a"))
}

test "a refund isn't called unsent because its charge fits a later order too" {
  with_services(() => {
    if each(true, false) {
      add_old_refund("10-18 12:00", "10-19 08:00")
      add_sale_of_ten("B", "10-21 12:00")
      Peers.add_payment(charge("b1", on("10-21 12:30"), 400))
      Peers.add_payment(charge("b2", on("10-21 12:31"), 600))
      expect november("--margin 8").exit_code == 0
    } else {
      add_old_refund("10-18 23:58", "10-19 00:01")
      add_sale_of_ten("B", "10-19 00:03")
    }

    run = november()
    expect run.exit_code == 1 and section_of(run, "MATCHED") == ["none"]
    expect not run.stdout.contains("Mismatches")
    expect questions_of(run) == [
      "Which of these belong together, if any?",
      "shop refund 2026-11-10 12:00 10.00 order A",
      "refund 2026-11-10 12:01 10.00 r, reverses a",
    ]

    expect deciding(["match,A,{each("a", "r")},,"]).exit_code == 0
    expect bridge_of(deciding(["match,B,a,,"]))
      .has("Refunds that the processor didn't send (1) 10.00")
  })
}
