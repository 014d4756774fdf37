// Services that fail, or send what they shouldn't.
import json
import server/scenarios { FakeResponse, Peers, peer_address, run_command, set_peer }
import ../main { november, with_services }
import ../records { Order, Payment }
import ../samples { charge, day, on, order }
import ./fakes { Fakes, add_paid_january, page_with, paid_bridge }
import ./printed { bridge_of }

with scenarios
with Peers = Fakes()

test "a page is given up on after five failures, and no sooner" {
  with_services(() => {
    add_paid_january()
    status = each(429, 500, 502, 503, 504)
    (failures, exit_code) = each((4, 0), (5, 4))
    for _ in 0..failures { Peers.reply_first("processor", FakeResponse { status }) }
    expect run_command("2027-01").exit_code == exit_code
  })
}

test "a redirect doesn't take a token to anyone else" {
  with_services(() => {
    add_paid_january()
    elsewhere = "{peer_address(each("stranger", "shop"))}/payments"
    Peers.reply_first("processor", FakeResponse {
      status: each(302, 307),
      headers: [("location", elsewhere)],
    })

    expect run_command("2027-01").exit_code == 4
  })
}

test "when either listing is cut short, the report says so and has no mismatch" {
  with_services(() => {
    add_paid_january()
    (peer, noun) = each(("processor", "payment"), ("shop", "order"))
    Peers.break_from(peer, 2)
    run = run_command("2027-01 --zone America/New_York")
    expect run.exit_code == 3 and run.stderr.contains("the {noun} listing was cut short: page 2")
    expect run.stdout.contains("WARNING: the {noun} listing was cut short")
    expect run.stdout.contains("Unconfirmed") and not run.stdout.contains("Mismatches")
  })
}

test "a command that works on whole listings says that one was cut short, wherever that happens" {
  with_services(() => {
    add_paid_january()
    Peers.add(Order { ..order("D", day(20), 900), currency: each("USD", "EUR") })
    Peers.add_payment(Payment { ..charge("d", day(20), 900), currency: each("USD", "GBP") })
    command = "2027-01 {each("", "--currency usd", "--currency EUR", "--currency GBP")}"
    if run_command(command).exit_code == 2 { return }

    (peer, position) =
      each(("shop", 0), ("shop", 2), ("processor", 0), ("processor", 2), ("processor", 4))
    Peers.break_from(peer, position)
    run = run_command(command)
    expect run.exit_code == (if position == 0 { 4 } else { 3 }) and run.stderr.contains("cut short")
  })
}

test "there's no report if a service gives nothing" {
  with_services(() => {
    add_paid_january()
    set_peer(each("shop", "processor"), each(:status(401), :down, :stall))
    run = run_command("2027-01")
    expect run.exit_code == 4
      and run.stdout == ""
      and run.stderr.contains("page 1 couldn't be read")
    expect not run.stderr.contains("-token")
  })
}

test "whatever fails, the report is either right or says that it's partial" {
  with_services(() => {
    add_paid_january()
    set_peer("processor", :flaky(each(0, 60)))
    run = simulate(() => run_command("2027-01"))
    expect not run.stdout.contains("Unpaid") and not run.stdout.contains("Mismatches")
    match run.exit_code {
      0 => expect bridge_of(run) == paid_bridge
      3 => expect run.stdout.contains("WARNING")
      4 => expect run.stdout == ""
      else => expect run.exit_code is 137 | 143  // The simulation killed it, or sent SIGTERM.
    }
  })
}

test "a service's text can't add a line to the heading" {
  with_services(() => {
    Peers.add(Order { ..order("D", day(-100), 900), currency: "USD\nWARNING\u{1b}[2J" })
    run = run_command("2026-09")
    expect run.exit_code == 1
      and not run.stdout.contains("\nWARNING")
      and not run.stdout.contains("\u{1b}")
  })
}

test "null refunds are read as none, but a null fee spoils its page" {
  with_services(() => {
    sale = order("1002", on("11-10 12:00"), 1000)
    paid = charge("a", sale.placed_at, 1000, "1002")
    Peers.add(sale)
    Peers.add_payment(paid)
    (peer, record, exit_code) = each(
      ("shop", json.encode(sale).replace(`"refunds":[]`, `"refunds":null`), 0),
      ("processor", json.encode(paid).replace(`"fee_cents":0`, `"fee_cents":null`), 4),
    )
    expect record.contains(`"refunds":null`) or record.contains(`"fee_cents":null`)
    Peers.reply_first(peer, page_with(record))
    run = november()
    expect run.exit_code == exit_code and (run.stdout == "") == (exit_code == 4)
  })
}
