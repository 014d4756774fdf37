// What's too recent to judge, and when a report is final.
import server/scenarios { FakeResponse, Peers, run_command }
import ../main { november, set_clock, with_services }
import ../samples { charge, day, on, order }
import ./fakes { Fakes, add_paid_january, add_paid_order }
import ./printed { bridge_of, run_again }

with scenarios
with Peers = Fakes()

test "an order from yesterday is only lag, and the report says it's early" {
  with_services(() => {
    add_paid_january()
    Peers.add(order("D", day(59), 900))
    run = run_command("2027-02")
    expect run.exit_code == 5 and run.stdout.contains("more records may come")
    expect bridge_of(run).has("Too recent to be at the processor yet (1) -9.00")
  })
}

test "an order isn't called unpaid because its lag ran out during the reading" {
  with_services(() => {
    add_paid_january()
    Peers.add(order("D", Clock.now() - 72h + 10s, 900))
    Peers.reply_first("processor", FakeResponse {
      body: `{"items": [], "has_more": false}`,
      delay_ms: 20_000,
    })

    expect bridge_of(run_command("2027-02")).has("Too recent to be at the processor yet (1) -9.00")
  })
}

test "a month isn't final while an order from its last days is too recent to judge" {
  with_services(() => {
    Peers.add(order("A", on("11-30 12:00"), 1000))
    early = november(read_at: on("12-01 09:00"))
    expect bridge_of(early).has("Too recent to be at the processor yet (1) -10.00")
    expect early.exit_code == 5 and early.stdout.contains(run_again) and early.stderr == ""

    again = november(read_at: on("12-04 00:01"))
    expect bridge_of(again).has("Unpaid orders (1) -10.00")
    expect again.exit_code == 1 and not again.stdout.contains("NOT FINAL")
  })
}

test "a month is final as soon as it's over, if nothing in it is waiting" {
  with_services(() => {
    Peers.add(order("A", on("11-30 12:00"), 1000))
    Peers.add_payment(charge("a", on("11-30 12:00"), 1000))
    run = november(read_at: on(each("12-01 00:00", "12-01 09:00")))
    expect run.exit_code == 0 and not run.stdout.contains("NOT FINAL")
  })
}

test "a month that isn't over isn't final, and only an exit code of 0 changes for that" {
  with_services(() => {
    read_at = on(each("11-20 12:00", "12-01 04:59"))
    add_paid_order()
    paid = november("--zone America/New_York", read_at)
    expect paid.exit_code == 5 and paid.stdout.contains(run_again)

    Peers.add(order("B", on("11-02 12:00"), 2000))
    unpaid = november("--zone America/New_York", read_at)
    expect unpaid.exit_code == 1 and unpaid.stdout.contains(run_again)

    Peers.add(order("C", on("11-03 12:00"), 3000))
    Peers.break_from("shop", 2)
    partial = november("--zone America/New_York", read_at)
    expect partial.exit_code == 3 and partial.stdout.contains(run_again)
  })
}

// New York's clocks go back on 1 November.
test "the time to run a month again is its end plus the lag, whose days are 24 hours" {
  with_services(() => {
    set_clock(on("10-20 12:00"))
    run = run_command("2026-10 --zone America/New_York --lag 2")
    expect run.stdout.contains("\nNOT FINAL: run this month again after 2026-11-02 23:00.\n")
  })
}

// The margin ends on 8 December, and the time that's read on 14 December.
test "more records may come until all the time that's read is over" {
  with_services(() => {
    (when, may_come) = each(
      ("12-10 12:00", true),
      ("12-13 23:59", true),
      ("12-14 00:00", false),
      ("12-15 12:00", false),
    )
    add_paid_order()
    run = november(read_at: on(when))
    expect run.stdout.contains("more records may come") == may_come
    expect run.exit_code == 0 and not run.stdout.contains("NOT FINAL")
  })
}
