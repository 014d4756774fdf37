// The ways to run the real main against two fake services, on a simulated network and clock that
// begins on 2027-03-01. The tests in command/ use them, and have a file for each subject.
import json
import random
import server/scenarios { CommandResult, Peers, move_clock, peer_address, run_command, write_file }
import ./command/fakes {
  Fakes, add_charge_of_ten, add_order_refunded_in_euros, add_paid_january, add_paid_order,
  add_sale_of_ten, fail_after, paid_bridge,
}
import ./command/printed { bridge, bridge_of, questions_of, section_of, verdicts_of }
import ./months
import ./records { Kind, Order, Payment }
import ./samples { cents_of, charge, day, decisions_file, in_currency, on, order, refund }

with scenarios
with Peers = Fakes()

pub fn with_services(story: fn()) {
  variables: [Str] = [
    "SHOP_URL={peer_address("shop")}",
    "SHOP_TOKEN=shop-token",
    "PROCESSOR_URL={peer_address("processor")}",
    "PROCESSOR_TOKEN=processor-token",
  ]
  scenarios.run(main, autostart: false, settings: variables, story)
}

// The clock only moves by whole milliseconds, and mustn't stop just short.
pub fn set_clock(to: Moment) { move_clock(Duration.from_ms(to.ms() - Clock.now().ms())) }

pub fn november(options: Str = "", read_at: Moment = day(7)) -> CommandResult {
  set_clock(read_at)
  run_command("2026-11 {options}")
}

// Writes the decisions file, from rows that begin with their months, and returns its option.
pub fn decisions_option(rows: [Text]) -> Text {
  write_file("decisions.csv", decisions_file(rows))
  "--decisions decisions.csv"
}

// Runs November with these rows, which are for November too.
pub fn deciding(rows: [Str], options: Str = "", read_at: Moment = day(7)) -> CommandResult {
  november("{decisions_option(rows.map(row => "2026-11,{row}"))} {options}", read_at)
}

// Runs both months with these rows, each of which begins with its month.
pub fn both_months(rows: [Text] = [], options: Str = "") -> (CommandResult, CommandResult) {
  flags = "{decisions_option(rows)} {options}"
  (november(flags), run_command("2026-12 {flags}"))
}

test "two currencies are never added up" {
  with_services(() => {
    add_paid_january()
    Peers.add(Order { ..order("D", day(20), 900), currency: "eur" })
    refused = run_command(each("2027-01", "2027-01 --currency USE"))
    expect refused.exit_code == 2 and refused.stderr.contains("--currency: EUR, USD")
    expect bridge_of(run_command("2027-01 --currency usd")) == paid_bridge
  })
}

test "a currency that's only on a page that wasn't read isn't called a wrong option" {
  with_services(() => {
    add_paid_january()
    Peers.add(Order { ..order("D", day(20), 900), currency: "EUR" })
    Peers.break_from("shop", 2)
    run = run_command("2027-01 --currency EUR")
    expect run.exit_code == 3 and run.stdout.contains("WARNING: the order listing was cut short")
    expect run.stdout.contains(", in EUR\n") and not run.stdout.contains("order A")
  })
}

test "a payment in another currency pays for nothing, even if it names an order" {
  with_services(() => {
    add_paid_january()
    Peers.add(order("D", day(20), 900))
    (reference, line) =
      each(("D", "Sales and refunds with an undecided match"), ("", "Unpaid orders"))
    Peers.add_payment(Payment { ..charge("d", day(20), 900, reference), currency: "EUR" })
    expect run_command("2027-01").exit_code == 2
    expect bridge_of(run_command("2027-01 --currency USD")).has("{line} (1) -9.00")
  })
}

test "a currency in small letters is the same currency" {
  with_services(() => {
    add_paid_january()
    Peers.add(Order { ..order("D", day(20), 900), currency: "usd" })
    Peers.add_payment(Payment { ..charge("d", day(20), 900), currency: "Usd" })
    run = run_command("2027-01")
    expect run.exit_code == 0 and run.stdout.contains("d, for D by amount and time")
  })
}

test "a month with no records is explained" {
  with_services(() => {
    run = run_command(each("2020-06", "2020-06 --currency EUR"))
    expect run.exit_code == 0 and bridge_of(run).size == 2
  })
}

test "a wrong argument or setting is refused" {
  with_services(() => {
    run = run_command(
      each(
        "",
        "2027-13",
        "9999-12",
        "2027-01 --zone Mars",
        "2027-01 --margin 5",
        "2027-01 --lag=-1",
        "SHOP_URL=nowhere 2027-01",
        "PROCESSOR_TOKEN= 2027-01",
      )
    )
    expect run.exit_code == 2 and run.stdout == "" and run.stderr != ""
  })
}

fn add_order_paid_in_euros() {
  Peers.add(order("A", on("11-10 12:00"), 1000))
  Peers.add_payment(charge("a", on("11-10 12:00"), 1000, "A"))
  Peers.add(order("B", on("11-11 12:00"), 2000))
  Peers.add_payment(in_currency("EUR", charge("b", on("11-11 12:00"), 1850, "B")))
}

test "an order that a charge in another currency names goes to a person" {
  with_services(() => {
    add_order_paid_in_euros()
    run = november("--currency USD")
    expect run.stdout.contains("\nLeft out: 0 orders and 1 payment in EUR.\n")
    expect run.exit_code == 1
      and bridge_of(run) == [
        "Shop's sales less refunds 30.00",
        "For a person to settle",
        "Sales and refunds with an undecided match (1) -20.00",
        "Processor's charges less refunds and fees 10.00",
      ]
    expect section_of(run, "FOR A PERSON TO SETTLE") == [
      "Which of these belong together, if any?",
      "shop sale 2026-11-11 12:00 20.00 order B",
      "charge 2026-11-11 12:00 18.50 b, in EUR, with reference B",
    ]
  })
}

test "a refund in another currency is shown with the refund of its charge's order" {
  with_services(() => {
    add_order_refunded_in_euros()
    run = november("--currency USD")
    expect run.exit_code == 1 and not run.stdout.contains("Mismatches")
    expect section_of(run, "FOR A PERSON TO SETTLE") == [
      "Which of these belong together, if any?",
      "shop sale 2026-11-11 12:00 20.00 order B",
      "charge 2026-11-11 12:00 18.50 b, in EUR, with reference B",
      "Which of these belong together, if any?",
      "shop refund 2026-11-12 12:00 20.00 order B",
      "refund 2026-11-12 12:00 18.50 r, in EUR, reverses b",
    ]
  })
}

test "such an order is unconfirmed if a listing is cut short" {
  with_services(() => {
    add_order_paid_in_euros()
    Peers.add_payment(charge("unread", on("11-12 12:00"), 500))
    Peers.break_from("processor", 2)
    run = november("--currency USD")
    expect run.exit_code == 3 and section_of(run, "FOR A PERSON TO SETTLE") == ["none"]
    expect bridge_of(run).has("Sales and refunds with no match so far (1) -20.00")
  })
}

test "the heading counts what each other currency has in the month, in alphabetical order" {
  with_services(() => {
    add_paid_order()
    for (id, code, at) in [
      ("G", "GBP", "11-01 00:00"),
      ("E", "eur", "11-05 12:00"),
      ("F", "EUR", "11-30 23:59"),
    ] {
      Peers.add(Order { ..order(id, on(at), 500), currency: code })
    }

    Peers.add(Order {
      ..order("J", on("10-31 23:59"), 500, [(on("11-02 12:00"), 500)]),
      currency: "JPY",
    })

    Peers.add_payment(in_currency("JPY", charge("j", on("12-01 00:00"), 500)))
    Peers.add_payment(in_currency("Eur", charge("e", on("11-05 12:00"), 500, "E")))
    Peers.add_payment(in_currency("EUR", refund("f", on("11-06 12:00"), 500, "E")))
    Peers.add_payment(in_currency("CHF\nWARNING", Payment {
      ..charge("c", on("11-07 12:00"), 5),
      kind: :fee,
    }))

    run = november("--currency USD")
    counted = run.stdout.lines().filter(line => line.starts_with("Left out"))
    expect run.exit_code == 0 and counted.size == 3 and not run.stdout.contains("\nWARNING")
    expect counted[0].starts_with("Left out: 0 orders and 1 payment in CHF")
    expect counted[1] == "Left out: 2 orders and 2 payments in EUR."
    expect counted[2] == "Left out: 1 order and 0 payments in GBP."
  })
}

fn exit_codes(rows: [Text] = []) -> List<Int> {
  (first, next) = both_months(rows)
  [first.exit_code, next.exit_code]
}

const charged_twice: List<Text> = ["Mismatches", "Charged more than the order (1) 10.00"]

test "a charge at checkout with no reference, and another with one weeks later, are a mismatch" {
  with_services(() => {
    add_sale_of_ten(at: "11-28 12:00")
    Peers.add_payment(charge("a", on("11-28 12:01"), 1000))
    add_charge_of_ten("b", "12-20 12:00", "Order #1002")
    (first, next) = both_months()
    expect first.exit_code == 0 and next.exit_code == 1
    expect bridge_of(next) == bridge("0.00", charged_twice, "10.00")
    expect section_of(next, "MATCHED") == [
      "shop sale 2026-11-28 12:00 10.00 order 1002",
      "charge 2026-11-28 12:01 10.00 a, for 1002 by amount and time",
      `charge 2026-12-20 12:00 10.00 b, 10.00 unmatched, for 1002 by reference "Order #1002"`,
    ]
    expect both_months(options: "--margin 31").0.exit_code == 1

    decision = "2026-11,match,1002,a,,"
    expect bridge_of(both_months([decision]).1) == bridge("0.00", charged_twice, "10.00")
    expect exit_codes([decision, "2026-12,accept-payment,,b,10.00,Sent back by hand"]) == [0, 0]
  })
}

test "a late charge that's the only one is matched in both months" {
  with_services(() => {
    add_sale_of_ten(at: "11-28 12:00")
    add_charge_of_ten("b", "12-06 12:00", "Order #1002")
    (first, next) = both_months()
    for run in [first, next] {
      expect run.exit_code == 0 and bridge_of(run).has("Matched, but beyond the lag")
      expect run.stdout.contains("b, for 1002 by reference")
    }
  })
}

fn add_refunds_of_five(sent: [(Str, Str)]) {
  issued = [(on("11-13 12:00"), 500), (on("11-27 12:00"), 500)]
  Peers.add(order("1002", on("11-03 12:00"), 5000, issued))
  Peers.add_payment(charge("a", on("11-03 12:00"), 5000, "1002"))
  for (id, at) in sent { Peers.add_payment(refund(id, on("{at} 12:00"), 500, "1002")) }
}

test "a refund that's two weeks early for one at the month's end is left for a person" {
  with_services(() => {
    add_refunds_of_five([("r1", "11-13"), ("r2", "11-13"), ("r3", "12-18")])
    (first, next) = both_months()
    expect first.exit_code == 1
      and questions_of(first) == [
        "Which of these belong together, if any?",
        "shop refund 2026-11-27 12:00 5.00 order 1002",
        "refund 2026-11-13 12:00 5.00 r2, for 1002 by reference",
      ]
    expect bridge_of(first) == bridge(
      "40.00",
      [
        "For a person to settle",
        "Sales and refunds with an undecided match (1) 5.00",
        "Payments with an undecided match (1) -5.00",
      ],
      "40.00",
    )
    expect bridge_of(next) == bridge(
      "0.00",
      ["Matched, but beyond the lag", "Refund sent this month, issued before it (1) -5.00"],
      "-5.00",
    )

    expect exit_codes(["2026-11,match,1002,r2,,"]) == [0, 0]
    expect exit_codes([
      "2026-11,stray,,r2,,",
      "2026-11,accept-payment,,r2,5,Sent twice",
      "2026-11,accept-refund,1002,,5,Sent on 18 December",
    ]) == [0, 0]
  })
}

test "a refund that's only late needs no person" {
  with_services(() => {
    add_refunds_of_five([("r1", "11-13"), ("r3", "12-05")])
    expect exit_codes() == [0, 0]
  })
}

// December's report reads back to 18 November.
test "an early charge is left for a person, and a second is a mismatch if its month reads both" {
  with_services(() => {
    (at, december_code) = each(("11-15 12:00", 0), ("11-20 12:00", 1))
    add_sale_of_ten(at: "11-28 12:00")
    add_charge_of_ten("a", at, "1002")
    add_charge_of_ten("b", "12-20 12:00", "1002")
    expect exit_codes() == [1, december_code]
    expect exit_codes(["2026-11,match,1002,a,,"]) == [0, december_code]
  })
}

test "a charge that names two orders, of which each month lists one, is left for a person" {
  with_services(() => {
    add_sale_of_ten()
    add_sale_of_ten("1003", "12-15 12:00")
    add_charge_of_ten("a", "12-13 12:00", "Orders 1002, 1003")
    (first, next) = both_months()
    expect first.exit_code == 1 and next.exit_code == 0
    expect questions_of(first) == [
      "Which of these belong together, if any?",
      "shop sale 2026-11-10 12:00 10.00 order 1002",
      `charge 2026-12-13 12:00 10.00 a, for 1002 by reference "Orders 1002, 1003"`,
    ]

    (unpaid, paid) = both_months(["2026-12,match,1003,a,,"])
    expect unpaid.exit_code == 1 and paid.exit_code == 0
    expect bridge_of(unpaid) == bridge("10.00", ["Mismatches", "Unpaid orders (1) -10.00"], "0.00")

    (settled, without) = both_months(["2026-11,match,1002,a,,"])
    expect settled.exit_code == 0 and bridge_of(without).has("Unpaid orders (1) -10.00")
  })
}

fn add_old_refund(sold: Str, charged: Str) {
  Peers.add(order("A", on(sold), 1000, [(on("11-10 12:00"), 1000)]))
  Peers.add_payment(charge("a", on(charged), 1000))
  Peers.add_payment(refund("r", on("11-10 12:01"), 1000, of: "a"))
}

test "a refund isn't called unsent because its charge fits a later order too" {
  with_services(() => {
    if each(true, false) {
      add_old_refund("10-18 12:00", "10-19 08:00")
      add_sale_of_ten("B", "10-21 12:00")
      Peers.add_payment(charge("b1", on("10-21 12:30"), 400))
      Peers.add_payment(charge("b2", on("10-21 12:31"), 600))
      expect november("--margin 8").exit_code == 0
    } else {
      add_old_refund("10-18 23:58", "10-19 00:01")
      add_sale_of_ten("B", "10-19 00:03")
    }

    run = november()
    expect run.exit_code == 1 and section_of(run, "MATCHED") == ["none"]
    expect not run.stdout.contains("Mismatches")
    expect questions_of(run) == [
      "Which of these belong together, if any?",
      "shop refund 2026-11-10 12:00 10.00 order A",
      "refund 2026-11-10 12:01 10.00 r, reverses a",
    ]

    expect deciding(["match,A,{each("a", "r")},,"]).exit_code == 0
    expect bridge_of(deciding(["match,B,a,,"]))
      .has("Refunds that the processor didn't send (1) 10.00")
  })
}

fn add_sale_in(code: Str) {
  Peers.add(Order { ..order("1002", on("11-10 12:00"), 5000), currency: code })
}

test "an amount is shown with its currency's decimals" {
  with_services(() => {
    (code, sold, nothing) =
      each(("JPY", "5,000", "0"), ("KWD", "5.000", "0.000"), ("USD", "50.00", "0.00"))
    add_sale_in(code)
    run = november()
    expect section_of(run, "LEFT OVER AT THE SHOP")[1]
      == "shop sale 2026-11-10 12:00 {sold} order 1002"
    expect bridge_of(run) == bridge(sold, ["Mismatches", "Unpaid orders (1) -{sold}"], nothing)
  })
}

test "a decision's amount is in the units that the report shows, and is never rounded" {
  with_services(() => {
    left = "NOT APPLIED (what's left over is 5,000)"
    (code, written, exit_code, verdict, shown) = each(
      ("JPY", "5000", 0, "applied", "5,000"),
      ("JPY", "5000.00", 0, "applied", "5,000"),
      ("JPY", "50.00", 1, left, "50"),
      ("JPY", "5000.4", 1, left, "5,000.40"),
      ("KWD", "5", 0, "applied", "5.000"),
      ("KWD", "50.00", 1, "NOT APPLIED (what's left over is 5.000)", "50.000"),
    )
    add_sale_in(code)
    run = deciding(["accept-sale,1002,,{written},Cash"])
    expect run.exit_code == exit_code
      and verdicts_of(run)
        == ["line 2 {verdict} 2026-11 accept-sale, order 1002, {shown}, note: Cash"]
  })
}

test "a third decimal is refused unless --currency names a currency that has three" {
  with_services(() => {
    add_sale_in("KWD")
    row = "accept-sale,1002,,5.000,Cash"
    expect deciding([row], "--currency {each("KWD", "kwd")}").exit_code == 0
    run = deciding([row], each("", "--currency USD", "--currency JPY"))
    expect run.exit_code == 2 and run.stdout == "" and run.stderr.contains("line 2: ")
  })
}

test "a payment in another currency is shown with that one's decimals" {
  with_services(() => {
    add_sale_of_ten()
    Peers.add_payment(in_currency("JPY", charge("a", on("11-10 12:00"), 1500, "1002")))
    run = november("--currency USD")
    expect run.exit_code == 1
      and questions_of(run) == [
        "Which of these belong together, if any?",
        "shop sale 2026-11-10 12:00 10.00 order 1002",
        "charge 2026-11-10 12:00 1,500 a, in JPY, with reference 1002",
      ]
  })
}

test "a month with no records has the decimals of --currency" {
  with_services(() => {
    expect bridge_of(november("--currency JPY")) == bridge("0", [], "0")
    expect bridge_of(november()) == bridge("0.00", [], "0.00")
  })
}

fn is_owed_on(row: Str, payment: Payment) -> Bool {
  label = match payment.kind {
    :charge => "shop sale "
    :refund => "shop refund "
    :fee => return false
  }

  id = payment.trimmed_reference() else return false
  row.starts_with(label) and row.contains("order {id}")
}

fn shop_rows(run: CommandResult, title: Str) -> List<Text> {
  section_of(run, title).filter(row => row.starts_with("shop ") and row.contains(" 2027-01-"))
}

test "another currency only moves what its payments name from a mismatch to a question" (
  seed: u64,
) {
  with_services(() => {
    add_paid_january()
    month = months.draw(seed, 1)[0]
    for sale in month.orders { Peers.add(sale) }
    for payment in month.payments { Peers.add_payment(payment) }
    before = run_command("2027-01 --currency USD")

    var rng = random.new(seed)
    left_out = List.filled_by(6, number => {
      reference = ["o0", "o1", " o2 ", "o3", ""][rng.below(5)]
      drawn = charge("x{number}", day(rng.below(45) - 6), rng.below(6), reference, fee: 1)
      Payment { ..drawn, kind: Kind.all[rng.below(3)], currency: "eur" }
    })

    for payment in left_out { Peers.add_payment(payment) }
    after = run_command("2027-01 --currency USD")
    expect after.exit_code == before.exit_code
    expect bridge_of(after).first() == bridge_of(before).first()
    expect bridge_of(after).last() == bridge_of(before).last()
    for title in ["MATCHED", "ACROSS THE MONTH'S EDGES", "LEFT OVER AT THE PROCESSOR"] {
      expect section_of(after, title) == section_of(before, title)
    }

    (left, asked) = ("LEFT OVER AT THE SHOP", "FOR A PERSON TO SETTLE")
    named = shop_rows(before, left).filter(row => left_out.any(payment => is_owed_on(row, payment)))
    expect shop_rows(after, left) == shop_rows(before, left).filter(row => not named.has(row))
    expect shop_rows(after, asked).sorted() == (shop_rows(before, asked) + named).sorted()

    // Each question shows just the payments that name something in it, once.
    for question in section_of(after, asked).split_where(row => row.starts_with("Which")) {
      for payment in left_out {
        is_named = question.any(row => is_owed_on(row, payment))
        expect question.count(row => row.contains("{payment.id}, in EUR"))
          == if is_named { 1 } else { 0 }
      }
    }
  })
}

const no_decimals = "BIF CLP DJF GNF ISK JPY KMF KRW PYG RWF UGX VND VUV XAF XOF XPF"
const three_decimals = "BHD IQD JOD KWD LYD OMR TND"

// Writes a count of a currency's smallest unit, as a decisions file has it.
fn written_in(code: Str, count: Int) -> Text {
  if no_decimals.contains(code) { return "{count}" }
  places = if three_decimals.contains(code) { 3 } else { 2 }
  digits = count.abs().zero_pad(places + 1)
  point = digits.size - places
  "{if count < 0 { "-" } else { "" }}{digits[..point]}.{digits[point..]}"
}

// Returns a row's words, with each figure that has two decimals as it should be in this currency.
fn converted(row: Str, code: Str) -> List<Text> {
  row.words().map(word => {
    figure = word.trim_chars(ascii_set(",)"))
    (_, some(decimals)) = figure.cut('.') else return "{word}"
    count = figure.replace(".", "").to_int() else return "{word}"
    if decimals.size == 2 { word.replace(figure, written_in(code, count)) } else { "{word}" }
  })
}

fn run_in(month: Input, code: Str, left_out_code: Str) -> CommandResult {
  Peers.load(month, code.lower_ascii(), left_out_code.lower_ascii())
  Peers.add(Order { ..order("unpaid", day(20), 789), currency: code })
  rows = month.decided.map(row => {
    amount = if row.action.accepts { written_in(code, cents_of(row)) } else { "" }
    "{row.month},{row.action.word},{row.order},{row.payment},{amount},Why"
  })

  run_command("2027-01 --currency {code} {decisions_option(rows)}")
}

test "a month's currency changes nothing but the decimals of every figure, each by its own" (
  seed: u64,
) {
  with_services(() => {
    codes = "{no_decimals} {three_decimals} CAD GBP HUF".words().list()
    var rng = random.new(seed)
    at = rng.below(codes.size)
    (code, other) = (codes[at], codes[(at + 1 + rng.below(codes.size - 1)) % codes.size])
    month = months.draw_decided(seed, 1)[0]
    (plain, run) = (run_in(month, "USD", "EUR"), run_in(month, code, other))
    expect run.exit_code == plain.exit_code

    expected = plain.stdout.lines().map(row => {
      renamed = row.replace("in USD", "in {code}").replace("in EUR", "in {other}")
      converted(renamed, if row.contains("in EUR") { other } else { code }).join(" ")
    })

    expect run.stdout.lines().map(row => row.words().list().join(" ")) == expected
  })
}

fn early_charge() -> Payment { charge("a", on("11-15 12:00"), 1000, "1002") }

fn add_early_charge(sold: Str = "11-28 12:00") {
  add_sale_of_ten(at: sold)
  Peers.add_payment(early_charge())
}

const early_question: List<Text> = [
  "Which of these belong together, if any?",
  "shop sale 2026-11-28 12:00 10.00 order 1002",
  "charge 2026-11-15 12:00 10.00 a, for 1002 by reference",
]

test "neither an early charge nor its sale is accepted while they're in a question" {
  with_services(() => {
    add_early_charge()
    run = deciding(["accept-sale,1002,,10.00,Cash", "accept-payment,,a,10.00,Stall"])
    refused = "NOT APPLIED (it's in a question that match or stray has to settle first)"
    expect verdicts_of(run) == [
      "line 2 {refused} 2026-11 accept-sale, order 1002, 10.00, note: Cash",
      "line 3 {refused} 2026-11 accept-payment, payment a, 10.00, note: Stall",
    ]
    expect run.exit_code == 1 and questions_of(run) == early_question
  })
}

test "a charge in another currency joins the question about an early one" {
  with_services(() => {
    add_early_charge()
    Peers.add_payment(in_currency("JPY", charge("e", on("11-28 12:00"), 1500, "1002")))
    run = november("--currency USD")
    expect run.exit_code == 1
      and run.stdout.contains("\nLeft out: 0 orders and 1 payment in JPY.\n")
    expect questions_of(run)
      == early_question + ["charge 2026-11-28 12:00 1,500 e, in JPY, with reference 1002"]
  })
}

test "an early charge stays matched if a listing is cut short" {
  with_services(() => {
    add_sale_of_ten(at: "11-28 12:00")
    fail_after("processor", json.encode(early_charge()))
    run = november()
    expect run.exit_code == 3 and questions_of(run) == ["none"]
    expect section_of(run, "MATCHED") == [
      "shop sale 2026-11-28 12:00 10.00 order 1002",
      "charge 2026-11-15 12:00 10.00 a, for 1002 by reference",
    ]
    expect bridge_of(run) == bridge("10.00", [], "10.00")
  })
}

test "the time zone decides whether an early charge's sale is in the month's last days" {
  with_services(() => {
    add_early_charge(sold: "11-24 03:00")
    (in_utc, in_new_york) = (november(), november("--zone America/New_York"))
    expect in_utc.exit_code == 1
      and questions_of(in_utc) == early_question.map(row => row.replace("28 12:00", "24 03:00"))
    expect in_new_york.exit_code == 0 and questions_of(in_new_york) == ["none"]
  })
}

test "a part, a fee and a refund in dinars all have three decimals" {
  with_services(() => {
    sale = order("1002", on("11-10 12:00"), 1_234_567, [(on("11-12 12:00"), 5)])
    Peers.add(Order { ..sale, currency: "KWD" })
    Peers.add_payment(in_currency("KWD", charge("a", sale.placed_at, 1_234_000, "1002", fee: 7)))
    run = november()
    expect run.exit_code == 1
      and section_of(run, "LEFT OVER AT THE SHOP")
        .has("shop sale 2026-11-10 12:00 0.567 order 1002, out of 1,234.567")
    expect bridge_of(run) == bridge(
      "1,234.562",
      [
        "Fees",
        "Fees on payments (1) -0.007",
        "Mismatches",
        "Orders paid only in part (1) -0.567",
        "Refunds that the processor didn't send (1) 0.005",
      ],
      "1,233.993",
    )
  })
}

test "a month with no records names no currency, even with --currency" {
  with_services(() => {
    run = november("--currency jpy")
    expect run.stdout.starts_with("Orders against payments for 2026-11 (UTC)\n")
    expect run.exit_code == 0 and bridge_of(run) == bridge("0", [], "0")
  })
}

test "a partial report is in the chosen currency, though nothing that was read is" {
  with_services(() => {
    fail_after("shop", json.encode(order("1002", on("11-10 12:00"), 1000)))
    run = november("--currency kwd")
    expect run.stdout.starts_with("Orders against payments for 2026-11 (UTC), in KWD\n")
    expect run.stdout.contains("\nLeft out: 1 order and 0 payments in USD.\n")
    expect run.exit_code == 3 and bridge_of(run) == bridge("0.000", [], "0.000")
  })
}
