// References that have more than an order's id.
import server/scenarios { Peers }
import ../main { deciding, november, with_services }
import ../records { Order }
import ../samples { charge, on, order, refund }
import ./fakes { Fakes, add_charge_of_ten, add_sale_of_ten }
import ./printed { bridge, bridge_of, questions_of, unpaid_and_stray }

with scenarios
with Peers = Fakes()

test "a word of a reference names an order, and the row shows the whole reference" {
  with_services(() => {
    reference =
      each("Order #1002", "#1002", "1002: two mugs", "mugs,1002", "Thanks (order 1002).", "1002")
    add_sale_of_ten()
    add_charge_of_ten("a", "11-20 12:00", reference)
    run = november()
    ending = if reference == "1002" { "" } else { " \"{reference}\"" }
    expect run.stdout.contains("  a, for 1002 by reference{ending}\n")
    expect run.exit_code == 0 and bridge_of(run) == bridge("10.00", [], "10.00")
  })
}

const parts_of_words = ["Order 10021", "INV-1002", "Paid 1002.50"]

test "part of a word names no order" {
  with_services(() => {
    add_sale_of_ten()
    add_charge_of_ten("a", "11-20 12:00", each(parts_of_words))
    run = november()
    expect run.exit_code == 1 and questions_of(run) == ["none"]
    expect bridge_of(run) == bridge("10.00", unpaid_and_stray, "10.00")
  })
}

test "such a charge is in a question if its amount and time fit" {
  with_services(() => {
    reference = each(parts_of_words)
    add_sale_of_ten()
    add_charge_of_ten("a", "11-10 12:01", reference)
    run = november()
    expect run.exit_code == 1
      and questions_of(run) == [
        "Which of these belong together, if any?",
        "shop sale 2026-11-10 12:00 10.00 order 1002",
        "charge 2026-11-10 12:01 10.00 a, with reference {reference}",
      ]
  })
}

fn add_two_sales(first_reference: Str) {
  add_sale_of_ten()
  add_sale_of_ten("1003", "11-10 12:05")
  add_charge_of_ten("a", "11-10 12:01", first_reference)
  add_charge_of_ten("b", "11-10 12:06", "Order 1002")
}

test "a word outranks amount and time" {
  with_services(() => {
    add_two_sales("Order 1003")
    run = november()
    expect run.exit_code == 0 and questions_of(run) == ["none"]
    expect run.stdout.contains(`a, for 1003 by reference "Order 1003"`)
      and run.stdout.contains(`b, for 1002 by reference "Order 1002"`)
  })
}

test "two charges that name one order both go to it, until a decision moves one" {
  with_services(() => {
    add_two_sales("Order 1002")
    before = november()
    expect before.exit_code == 1
      and bridge_of(before) == bridge(
        "20.00",
        ["Mismatches", "Unpaid orders (1) -10.00", "Charged more than the order (1) 10.00"],
        "20.00",
      )

    run = deciding(["match,1003,b,,"])
    expect run.exit_code == 0 and run.stdout.contains("b, for 1003 by decision\n")
  })
}

test "a deposit, a balance and a refund are each named by a word" {
  with_services(() => {
    Peers.add(order("1002", on("11-10 12:00"), 5000, [(on("11-12 12:00"), 500)]))
    Peers.add_payment(charge("a", on("11-10 12:00"), 2000, "Deposit for 1002"))
    Peers.add_payment(charge("b", on("11-18 12:00"), 3000, "Balance for 1002"))
    Peers.add_payment(refund("r", on("11-12 12:00"), 500, "Refund, order #1002"))
    run = november()
    expect run.exit_code == 0 and bridge_of(run) == bridge("45.00", [], "45.00")
    for id in ["a", "b", "r"] {
      expect run.stdout.contains("  {id}, for 1002 by reference \"")
    }
  })
}

test "a match by a word crosses the month's edge as ordinary lag" {
  with_services(() => {
    add_sale_of_ten(at: "11-30 23:00")
    add_charge_of_ten("a", "12-01 01:00", "Order #1002")
    run = november()
    expect run.exit_code == 0
      and bridge_of(run)
        == bridge("10.00", ["Ordinary lag", "Sold this month, paid after it (1) -10.00"], "0.00")
  })
}

test "a word has to be in the id's own case" {
  with_services(() => {
    (reference, lines, exit_code) =
      each(("Order ab7", List<Text>(), 0), ("Order AB7", unpaid_and_stray, 1))
    add_sale_of_ten("ab7")
    add_charge_of_ten("a", "11-20 12:00", reference)
    run = november()
    expect run.exit_code == exit_code and bridge_of(run) == bridge("10.00", lines, "10.00")
  })
}

test "an id with a # sign is named by a reference that equals it" {
  with_services(() => {
    add_sale_of_ten("#1002")
    add_charge_of_ten("a", "11-20 12:00", "#1002")
    run = november()
    expect run.exit_code == 0 and run.stdout.contains("  a, for #1002 by reference\n")
  })
}

test "a charge that names two orders is left for a person, and a decision settles it" {
  with_services(() => {
    add_sale_of_ten()
    add_sale_of_ten("1003", "11-12 12:00")
    add_charge_of_ten("a", "11-20 12:00", "Orders 1002, 1003")
    before = november()
    expect before.exit_code == 1 and not before.stdout.contains("Mismatches")
    expect questions_of(before) == [
      "Which of these belong together, if any?",
      "shop sale 2026-11-10 12:00 10.00 order 1002",
      "shop sale 2026-11-12 12:00 10.00 order 1003",
      "charge 2026-11-20 12:00 10.00 a, with reference Orders 1002, 1003",
    ]

    run = deciding(["match,1003,a,,", "accept-sale,1002,,10,Cash"])
    expect run.exit_code == 0 and run.stdout.contains("a, for 1003 by decision\n")
  })
}

fn add_order_in_euros(id: Str) {
  Peers.add(Order { ..order(id, on("11-10 12:00"), 1000), currency: "EUR" })
}

test "a reference that's the id of an order in another currency names no other by a word" {
  with_services(() => {
    add_sale_of_ten()
    add_order_in_euros("#1002")
    add_charge_of_ten("a", "11-20 12:00", "#1002")
    run = november("--currency USD")
    expect run.exit_code == 1 and bridge_of(run) == bridge("10.00", unpaid_and_stray, "10.00")
  })
}

test "a charge that names orders in two currencies is left for a person" {
  with_services(() => {
    add_sale_of_ten()
    add_order_in_euros("1003")
    add_charge_of_ten("a", "11-20 12:00", "Orders 1002, 1003")
    for code in ["USD", "EUR"] {
      run = november("--currency {code}")
      expect run.exit_code == 1 and questions_of(run).size == 3
      expect questions_of(run)[2].ends_with("with reference Orders 1002, 1003")
    }
  })
}
