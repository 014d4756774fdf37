// Currencies with no decimals, or with three.
import random
import server/scenarios { CommandResult, Peers, run_command }
import ../main { deciding, decisions_option, november, with_services }
import ../months
import ../reconcile { Input }
import ../records { Order }
import ../samples { cents_of, charge, day, in_currency, on, order }
import ./fakes { Fakes, add_sale_of_ten }
import ./printed { bridge, bridge_of, questions_of, section_of, verdicts_of }

with scenarios
with Peers = Fakes()

fn add_sale_in(code: Str) {
  Peers.add(Order { ..order("1002", on("11-10 12:00"), 5000), currency: code })
}

test "an amount is shown with its currency's decimals" {
  with_services(() => {
    (code, sold, nothing) =
      each(("JPY", "5,000", "0"), ("KWD", "5.000", "0.000"), ("USD", "50.00", "0.00"))
    add_sale_in(code)
    run = november()
    expect section_of(run, "LEFT OVER AT THE SHOP")[1]
      == "shop sale 2026-11-10 12:00 {sold} order 1002"
    expect bridge_of(run) == bridge(sold, ["Mismatches", "Unpaid orders (1) -{sold}"], nothing)
  })
}

test "a part, a fee and a refund in dinars all have three decimals" {
  with_services(() => {
    sale = order("1002", on("11-10 12:00"), 1_234_567, [(on("11-12 12:00"), 5)])
    Peers.add(Order { ..sale, currency: "KWD" })
    Peers.add_payment(in_currency("KWD", charge("a", sale.placed_at, 1_234_000, "1002", fee: 7)))
    run = november()
    expect run.exit_code == 1
      and section_of(run, "LEFT OVER AT THE SHOP")
        .has("shop sale 2026-11-10 12:00 0.567 order 1002, out of 1,234.567")
    expect bridge_of(run) == bridge(
      "1,234.562",
      [
        "Fees",
        "Fees on payments (1) -0.007",
        "Mismatches",
        "Orders paid only in part (1) -0.567",
        "Refunds that the processor didn't send (1) 0.005",
      ],
      "1,233.993",
    )
  })
}

test "a decision's amount is in the units that the report shows, and is never rounded" {
  with_services(() => {
    left = "NOT APPLIED (what's left over is 5,000)"
    (code, written, exit_code, verdict, shown) = each(
      ("JPY", "5000", 0, "applied", "5,000"),
      ("JPY", "5000.00", 0, "applied", "5,000"),
      ("JPY", "50.00", 1, left, "50"),
      ("JPY", "5000.4", 1, left, "5,000.40"),
      ("KWD", "5", 0, "applied", "5.000"),
      ("KWD", "50.00", 1, "NOT APPLIED (what's left over is 5.000)", "50.000"),
    )
    add_sale_in(code)
    run = deciding(["accept-sale,1002,,{written},Cash"])
    expect run.exit_code == exit_code
      and verdicts_of(run)
        == ["line 2 {verdict} 2026-11 accept-sale, order 1002, {shown}, note: Cash"]
  })
}

test "a third decimal is refused unless --currency names a currency that has three" {
  with_services(() => {
    add_sale_in("KWD")
    row = "accept-sale,1002,,5.000,Cash"
    expect deciding([row], "--currency {each("KWD", "kwd")}").exit_code == 0
    run = deciding([row], each("", "--currency USD", "--currency JPY"))
    expect run.exit_code == 2 and run.stdout == "" and run.stderr.contains("line 2: ")
  })
}

test "a payment in another currency is shown with that one's decimals" {
  with_services(() => {
    add_sale_of_ten()
    Peers.add_payment(in_currency("JPY", charge("a", on("11-10 12:00"), 1500, "1002")))
    run = november("--currency USD")
    expect run.exit_code == 1
      and questions_of(run) == [
        "Which of these belong together, if any?",
        "shop sale 2026-11-10 12:00 10.00 order 1002",
        "charge 2026-11-10 12:00 1,500 a, in JPY, with reference 1002",
      ]
  })
}

test "a month with no records has the decimals of --currency" {
  with_services(() => {
    expect bridge_of(november("--currency JPY")) == bridge("0", [], "0")
    expect bridge_of(november()) == bridge("0.00", [], "0.00")
  })
}

// ## Any month, in any currency

const no_decimals = "BIF CLP DJF GNF ISK JPY KMF KRW PYG RWF UGX VND VUV XAF XOF XPF"
const three_decimals = "BHD IQD JOD KWD LYD OMR TND"

// Writes a count of a currency's smallest unit, as a decisions file has it.
fn written_in(code: Str, count: Int) -> Text {
  if no_decimals.contains(code) { return "{count}" }
  places = if three_decimals.contains(code) { 3 } else { 2 }
  digits = count.abs().zero_pad(places + 1)
  point = digits.size - places
  "{if count < 0 { "-" } else { "" }}{digits[..point]}.{digits[point..]}"
}

// Returns a row's words, with each figure that has two decimals as it should be in this currency.
fn converted(row: Str, code: Str) -> List<Text> {
  row.words().map(word => {
    figure = word.trim_chars(ascii_set(",)"))
    (_, some(decimals)) = figure.cut('.') else return "{word}"
    count = figure.replace(".", "").to_int() else return "{word}"
    if decimals.size == 2 { word.replace(figure, written_in(code, count)) } else { "{word}" }
  })
}

fn run_in(month: Input, code: Str, left_out_code: Str) -> CommandResult {
  Peers.load(month, code.lower_ascii(), left_out_code.lower_ascii())
  Peers.add(Order { ..order("unpaid", day(20), 789), currency: code })
  rows = month.decided.map(row => {
    amount = if row.action.accepts { written_in(code, cents_of(row)) } else { "" }
    "{row.month},{row.action.word},{row.order},{row.payment},{amount},Why"
  })

  run_command("2027-01 --currency {code} {decisions_option(rows)}")
}

test "a month's currency changes nothing but the decimals of every figure, each by its own" (
  seed: u64,
) {
  with_services(() => {
    codes = "{no_decimals} {three_decimals} CAD GBP HUF".words().list()
    var rng = random.new(seed)
    at = rng.below(codes.size)
    (code, other) = (codes[at], codes[(at + 1 + rng.below(codes.size - 1)) % codes.size])
    month = months.draw_decided(seed, 1)[0]
    (plain, run) = (run_in(month, "USD", "EUR"), run_in(month, code, other))
    expect run.exit_code == plain.exit_code

    expected = plain.stdout.lines().map(row => {
      renamed = row.replace("in USD", "in {code}").replace("in EUR", "in {other}")
      converted(renamed, if row.contains("in EUR") { other } else { code }).join(" ")
    })

    expect run.stdout.lines().map(row => row.words().list().join(" ")) == expected
  })
}
