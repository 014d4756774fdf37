// reconcile MONTH [options]
//
// SHOP_URL and PROCESSOR_URL say where the two services are, and SHOP_TOKEN and PROCESSOR_TOKEN are
// their tokens.
import cli
import io
import printf
import system
import time
import tzdata
import web
import ./decisions { Decision }
import ./money { Unit }
import ./other_currencies
import ./period { Days, Period }
import ./reasons { Evidence }
import ./reconcile { Input, Reconciliation }
import ./records { LeftOut }
import ./report
import ./services { Listings }

// Both services are only ever read.
claim never uses network except [web.Client.get_json]

// So is the decisions file.
claim never uses files except [files.read]

// Explains why a shop's sales for a month differ from what its payment processor reports.
data Options {
  month: time.YearMonth,  // such as 2027-01
  zone: Text = "UTC",     // the time zone of the books, such as America/New_York
  lag: Days = 3,          // how long one side may ordinarily take to follow the other
  margin: Days = 7,       // how far to look for a match on either side of the month
  currency: Text?,        // leave out records in any other currency
  decisions: cli.File?,   // a CSV file of your matches, stray payments and accepted leftovers
} where margin >= 2 * lag, "--margin has to be at least twice --lag, or a tie could go unseen"

Options is cli.Cli {
  month as "MONTH",
  zone as "--zone NAME",
  lag as "--lag DAYS",
  margin as "--margin DAYS",
  currency as "--currency CODE",
  decisions as "--decisions FILE"
}

table Exit     | code: u8 {
  explained    | 0
  needs_person | 1
  bad_usage    | 2
  cut_short    | 3
  no_report    | 4
  not_final    | 5
}

type Stop { exit: Exit, message: Text }

fn stop(exit: Exit, message: Str) -> Stop { Stop { exit, message } }

fn main() -> u8 {
  options = cli.read<Options>("reconcile") catch e { return cli.report(e) }
  exit = run(options) catch e {
    return io.report(e.exit.code, "reconcile: {system.unquoted_line(e.message)}")
  }

  exit.code
}

fn run(options: Options) -> Exit {
  // The report on a listing that was cut short calls nothing unpaid.
  claim before report.sections(shown, _, _) {
    last services.Services.read returned listed
      and (listed.is_whole() or every line in shown.lines { line.reason.category is not :mismatch })
  }

  // The month only passes as explained if both listings are whole, and no line or row needs a
  // person.
  claim if succeeds and result is :explained {
    (last services.Services.read returned listed and listed.is_whole())
      and (last explain returned explained and not explained.needs_person())
  }

  // Nor does it pass before it's over, or while a record in it is waiting for its other side.
  claim if succeeds and result is :explained {
    last explain(_, _, span, began, _, _) returned explained
      and began >= span.own.month.end
      and explained.books.is_answered(explained.review.accepted)
  }

  local = tzdata.load(options.zone) else fail stop(:bad_usage, "--zone isn't a known time zone")
  dates = period.of_month(options.month, local, options.margin, options.lag)
    else fail stop(:bad_usage, "the month's margins are outside the calendar")
  apis = services.from_env() catch e { fail stop(:bad_usage, "{e}") }
  chosen_unit = money.unit_of(options.currency else "")
  decided: List<Decision> = if options.decisions is some(file) {
    read_decisions(file, chosen_unit)
  } else {
    []
  }

  read_at = Clock.now()
  var listings = apis.read(dates.own.window)
  warnings = listings.warnings()
  if listings.orders.page_count == 0 or listings.payments.page_count == 0 {
    fail stop(:no_report, warnings.join("; "))
  }

  currency = choose_currency(listings.currencies(), options.currency, warnings.is_empty())
  left_out = if currency is some(code) { listings.keep_currency(code) } else { LeftOut {} }
  unit = if currency is some(code) { money.unit_of(code) } else { chosen_unit }
  outcome = explain(listings, left_out, dates, read_at, decided, unit)

  run_again = if outcome.is_final {
    none
  } else {
    local.format("%F %H:%M", dates.own.month.end + dates.lag)
  }

  text = heading(
    options,
    currency,
    other_currencies.sentences(left_out, dates.own.month),
    warnings,
    read_at < dates.own.window.end,
    run_again,
  ) + report.sections(outcome, local, has_decisions: options.decisions is not none)
  io.write_stdout(text) catch e { fail stop(:no_report, "the report was lost: {e}") }

  if not warnings.is_empty() { fail stop(:cut_short, warnings.join("; ")) }
  if outcome.needs_person() {
    :needs_person
  } else if outcome.is_final {
    :explained
  } else {
    :not_final
  }
}

fn read_decisions(file: cli.File, unit: Unit) -> List<Decision> {
  claim if succeeds { decisions.are_distinct(result) }

  contents = io.read(file.path()) catch e {
    fail stop(:bad_usage, "the decisions can't be read: {e}")
  }

  decisions.parse(contents, unit) catch e {
    for fault in e.faults {
      Log.line("reconcile: line {fault.line}: {system.unquoted_line(fault.why)}")
    }

    fail stop(:bad_usage, "{file} is refused, so there's no report")
  }
}

fn explain(
  listings: Listings,
  left_out: LeftOut,
  dates: Period,
  read_at: Moment,
  decided: [Decision],
  unit: Unit,
) -> Reconciliation {
  proved require decisions.are_distinct(decided)
  claim if listings.payments.cut_short is not none or listings.orders.cut_short is not none {
    every line in result.lines {
      line.reason is not :unpaid and line.reason.category is not :mismatch
    }
  }

  evidence = Evidence { is_complete: listings.warnings().is_empty(), read_at }
  (orders, payments) = (listings.orders.records, listings.payments.records)
  reconcile.run(Input { period: dates, unit, orders, payments, left_out, decided, evidence })
}

// Returns none if there are no records. A mistyped code is refused, since it would leave nothing,
// and nothing reconciles perfectly. But only whole listings can show that a code is mistyped.
fn choose_currency(listed: [Text], chosen: Text?, is_whole: Bool) -> Text? {
  if listed.is_empty() { return none }
  if chosen is some(code) and (listed.has(code.upper_ascii()) or not is_whole) {
    return code.upper_ascii()
  }

  if chosen is none and listed is [only] { return only }
  fail stop(:bad_usage, "choose one of the listed currencies with --currency: {listed.join(", ")}")
}

fn heading(
  options: Options,
  currency: Text?,
  left_out: [Text],
  warnings: [Text],
  is_early: Bool,
  run_again: Text?,
) -> Text {
  unit = currency.map(code => ", in {code}") else ""
  margin = options.margin.with_noun("day", "days")
  lag = options.lag.with_noun("day", "days")
  var lines: List<Text> = [
    "Orders against payments for {options.month} ({options.zone}){unit}",
    "Read with a margin of {margin}, allowing a lag of {lag}.",
  ]
  lines.extend(left_out)
  if is_early {
    lines.push("The time that's read isn't over yet, so more records may come.")
  }

  if run_again is some(when) { lines.push("NOT FINAL: run this month again after {when}.") }
  for warning in warnings { lines.push("WARNING: {warning}") }
  if not warnings.is_empty() {
    lines.push(
      "The totals are partial, only references are matched, and nothing is called missing."
    )
  }

  lines.map(line => "{printf.replace_control_chars(line)}\n").join("") + "\n"
}
