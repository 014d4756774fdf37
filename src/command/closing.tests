// Closing a month with a person's decisions.
import server/scenarios { CommandResult, Peers, write_file }
import ../main { both_months, deciding, decisions_option, november, with_services }
import ../samples { charge, day, decisions_file, on, order, refund }
import ./fakes { Fakes, add_order_refunded_in_euros, add_paid_order }
import ./printed {
  bridge, bridge_of, questions_of, run_again, section_of, unpaid_and_stray, verdicts_of,
}

with scenarios
with Peers = Fakes()

// ## Matches and strays

fn add_tie(refunds: [(Moment, Int)] = []) {
  Peers.add(order("A", on("11-10 12:00"), 1000, refunds))
  Peers.add(order("B", on("11-10 12:05"), 1000))
  Peers.add_payment(charge("a", on("11-10 12:01"), 1000))
  Peers.add_payment(charge("b", on("11-10 12:06"), 1000))
}

test "one match settles a tie, and amount and time go on with the rest" {
  with_services(() => {
    add_tie()
    run = deciding(["match,A,b,,"])
    expect run.exit_code == 0 and questions_of(run) == ["none"]
    expect section_of(run, "MATCHED") == [
      "shop sale 2026-11-10 12:00 10.00 order A",
      "charge 2026-11-10 12:06 10.00 b, for A by decision",
      "shop sale 2026-11-10 12:05 10.00 order B",
      "charge 2026-11-10 12:01 10.00 a, for B by amount and time",
    ]
  })
}

test "a refund follows a charge that was matched by decision" {
  with_services(() => {
    add_tie([(on("11-12 12:00"), 400)])
    Peers.add_payment(refund("r", on("11-12 12:00"), 400, of: "b"))
    run = deciding(["match,A,b,,"])
    expect run.exit_code == 0 and bridge_of(run) == bridge("16.00", [], "16.00")
    expect run.stdout.contains("r, reverses b, for A by its charge")
  })
}

test "a match holds in the next month's run too" {
  with_services(() => {
    Peers.add(order("A", on("11-30 23:55"), 1000))
    Peers.add(order("B", on("12-01 00:02"), 1000))
    Peers.add_payment(charge("a", on("12-01 00:03"), 1000))
    Peers.add_payment(charge("b", on("12-01 00:04"), 1000))
    (first, next) = both_months(["2026-11,match,A,a,,"])
    expect bridge_of(first)
      == bridge("10.00", ["Ordinary lag", "Sold this month, paid after it (1) -10.00"], "0.00")
    expect bridge_of(next)
      == bridge("10.00", ["Ordinary lag", "Paid this month, sold before it (1) 10.00"], "20.00")
    for run in [first, next] {
      expect run.exit_code == 0
        and verdicts_of(run) == ["line 2 applied 2026-11 match, order A, payment a"]
    }
  })
}

test "a match outranks a reference, even if its order isn't listed" {
  with_services(() => {
    for (id, paid, at) in [("A", "a", "11-10 12:00"), ("B", "b", "11-20 12:00")] {
      Peers.add(order(id, on(at), 1000))
      Peers.add_payment(charge(paid, on(at), 1000, "A"))
    }

    listed = deciding(["match,B,b,,"])
    expect listed.exit_code == 0
    expect listed.stdout.contains("a, for A by reference")
      and listed.stdout.contains("b, for B by decision")

    run = deciding(["match,Z,b,,"])
    expect run.exit_code == 1 and questions_of(run) == ["none"]
    expect verdicts_of(run)[0].starts_with("line 2 NOT APPLIED (the order isn't listed")
    expect bridge_of(run) == bridge("20.00", unpaid_and_stray, "20.00")
    expect section_of(run, "LEFT OVER AT THE SHOP")[1].ends_with("order B")
    expect section_of(run, "LEFT OVER AT THE PROCESSOR")[1].ends_with("b, with reference A")
  })
}

test "a stray charge is left over, and it and the sale can then be accepted" {
  with_services(() => {
    Peers.add(order("A", on("11-10 12:00"), 1000))
    Peers.add_payment(charge("x", on("11-10 12:00"), 1000))
    stray = deciding(["stray,,x,,"])
    expect stray.exit_code == 1 and questions_of(stray) == ["none"]
    expect bridge_of(stray) == bridge("10.00", unpaid_and_stray, "10.00")

    run = deciding(["stray,,x,,", "accept-sale,A,,10,Cash", "accept-payment,,x,10.00,Stall"])
    expect run.exit_code == 0
      and bridge_of(run) == bridge(
        "10.00",
        ["Accepted by a person", "Sales and refunds (1) -10.00", "Payments (1) 10.00"],
        "10.00",
      )
    expect section_of(run, "LEFT OVER AT THE PROCESSOR")
      == ["Accepted by a person: Payments", "charge 2026-11-10 12:00 10.00 x"]
  })
}

test "another month's row is only shown if its payment is listed, and never needs a person" {
  with_services(() => {
    add_paid_order()
    Peers.add_payment(charge("p", on("10-30 12:00"), 700))
    run = november(decisions_option([
      "2026-10,stray,,gone,,",
      "2026-10,accept-payment,,p,7,Stall",
      "2026-10,match,Z,p,,",
    ]))
    expect run.exit_code == 0
      and verdicts_of(run) == [
        "line 4 NOT APPLIED (the order isn't listed in the report's currency) 2026-10 match, order Z, payment p",
      ]
  })
}

// ## Accepting

const cash_sale = "accept-sale,A,,30.00,Cash"

fn refuses_cash_sale(run: CommandResult, why: Str) -> Bool {
  verdicts_of(run) == ["line 2 NOT APPLIED ({why}) 2026-11 accept-sale, order A, 30.00, note: Cash"]
}

test "a cash sale is accepted" {
  with_services(() => {
    Peers.add(order("A", on("11-10 12:00"), 3000))
    run = deciding([cash_sale])
    expect run.exit_code == 0
      and bridge_of(run)
        == bridge("30.00", ["Accepted by a person", "Sales and refunds (1) -30.00"], "0.00")
  })
}

test "a cash sale isn't accepted if a part of it was charged" {
  with_services(() => {
    Peers.add(order("A", on("11-10 12:00"), 3000))
    Peers.add_payment(charge("a", on("11-10 12:00"), 1000, "A"))
    run = deciding([cash_sale])
    expect run.exit_code == 1 and refuses_cash_sale(run, "what's left over is 20.00")
    expect bridge_of(run)
      == bridge("30.00", ["Mismatches", "Orders paid only in part (1) -20.00"], "10.00")
  })
}

test "a row that isn't applied needs a person, in place of an exit with 0 or 5" {
  with_services(() => {
    Peers.add(order("A", on("11-10 12:00"), 3000))
    Peers.add_payment(charge("a", on("11-10 12:00"), 3000, "A"))
    (read_at, exit_code) = each((day(7), 0), (on("11-20 12:00"), 5))
    run = deciding([cash_sale], read_at: read_at)
    expect run.exit_code == 1 and refuses_cash_sale(run, "nothing is left over on it in this month")
    expect bridge_of(run) == bridge("30.00", [], "30.00")
      and november(read_at: read_at).exit_code == exit_code
  })
}

test "a cash sale isn't accepted if a listing is cut short" {
  with_services(() => {
    Peers.add(order("A", on("11-10 12:00"), 3000))
    for id in ["p", "q", "r"] { Peers.add_payment(charge(id, on("10-30 12:00"), 100)) }
    Peers.break_from("processor", 2)
    run = deciding([cash_sale])
    expect run.exit_code == 3
      and refuses_cash_sale(run, "it's unconfirmed, as a listing is cut short")
    expect bridge_of(run).has("Sales and refunds with no match so far (1) -30.00")
  })
}

test "a cash sale isn't accepted while it's too recent" {
  with_services(() => {
    Peers.add(order("A", on("11-30 12:00"), 3000))
    run = deciding([cash_sale], read_at: on("12-01 09:00"))
    expect run.exit_code == 1 and run.stdout.contains(run_again)
    expect refuses_cash_sale(run, "it's too recent to judge until the lag has passed")
    expect bridge_of(run).has("Too recent to be at the processor yet (1) -30.00")
  })
}

test "refunds are only accepted in the row's own month" {
  with_services(() => {
    refunds = [(on("11-12 12:00"), 500), (on("11-20 12:00"), 750), (on("12-02 12:00"), 1250)]
    Peers.add(order("A", on("11-10 12:00"), 5000, refunds))
    Peers.add_payment(charge("a", on("11-10 12:00"), 5000, "A"))
    (first, next) = both_months(["2026-11,accept-refund,A,,12.5,Store credit"])
    expect first.exit_code == 0
      and bridge_of(first)
        == bridge("37.50", ["Accepted by a person", "Sales and refunds (2) 12.50"], "50.00")
    expect next.exit_code == 1 and verdicts_of(next) == ["none"]
    expect bridge_of(next) == bridge(
      "-12.50",
      ["Mismatches", "Refunds that the processor didn't send (1) 12.50"],
      "0.00",
    )
  })
}

test "a sale and a refund that went through in another currency are accepted" {
  with_services(() => {
    add_order_refunded_in_euros()
    run = deciding(["accept-sale,B,,20,In euros", "accept-refund,B,,20,In euros"], "--currency USD")
    expect run.exit_code == 0 and questions_of(run) == ["none"]
    expect bridge_of(run)
      == bridge("0.00", ["Accepted by a person", "Sales and refunds (2) 0.00"], "0.00")
  })
}

// ## The file

test "a file with only its header adds an empty section, and changes nothing else" {
  with_services(() => {
    add_tie()
    run = deciding([])
    expect run.exit_code == 1
      and questions_of(run) == [
        "Which of these belong together, if any?",
        "shop sale 2026-11-10 12:00 10.00 order A",
        "shop sale 2026-11-10 12:05 10.00 order B",
        "charge 2026-11-10 12:01 10.00 a",
        "charge 2026-11-10 12:06 10.00 b",
      ]
    expect run.stdout == november().stdout.replace("\nBRIDGE\n", "\nDECISIONS\n  none\n\nBRIDGE\n")
  })
}

test "a bad file is refused with its line, and there's no report" {
  with_services(() => {
    (rows, line) = each(
      ("2026-11,match,A,x,,\n2026-10,stray,,x,,", 3),
      ("2026-11,accept-sale,A,,10.005,Cash", 2),
      ("2026-11,accept-sale,A,,10,", 2),
      ("2026-11,stray,A,x,,", 2),
      ("2026-11,mach,A,x,,", 2),
    )
    run = november(decisions_option([rows]))
    expect run.exit_code == 2
      and run.stdout == ""
      and run.stderr.contains("reconcile: line {line}: ")
  })
}

test "so is a file that can't be read" {
  with_services(() => {
    run = november("--decisions {each("missing.csv", ".")}")
    expect run.exit_code == 2 and run.stdout == "" and run.stderr.contains("can't be read")
  })
}

test "a spreadsheet's file is read, and its note is shown as it was typed" {
  with_services(() => {
    Peers.add(order("A", on("11-10 12:00"), 3000))
    rows = decisions_file([`2026-11,accept-sale,A,,30,"Cash, at the ""Elm"" stall"`])
    write_file("decisions.csv", "\u{feff}" + rows.replace("\n", "\r\n"))
    run = november("--decisions decisions.csv")
    expect run.exit_code == 0
      and verdicts_of(run)
        == [`line 2 applied 2026-11 accept-sale, order A, 30.00, note: Cash, at the "Elm" stall`]
  })
}
